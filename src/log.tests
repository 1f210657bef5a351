const opening = "period,clock,team,event,player,detail\n1,12:00,,start,,\n"
const finals = "1,0:00,A,final,,0\n1,0:00,B,final,,0\n"

fn game_in(text: [u8]) -> Game { read(text).game }

fn refusal(text: [u8]) -> Text {
  _ = read(text) catch e { return "{e.line}: {e.reason}" }
  "accepted"
}

// The player whom each play shows on the court, as a report would spell them.
fn spelled(game: Game) -> List<Text> {
  game.plays.filter_map(play => copy game.names.of(try play.team).spell(try play.player))
}

test "a log is read into plays, with an end for each period" {
  game = game_in("""
    period,clock,team,event,player,detail
    1,12:00,,start,,
    1,11:30,Owls,made,Ann,3
    2,5:00,,start,,
    2,0:01.5,Elks,sub,Bo,Cy
    2,0:00,Elks,final,,0
    2,0:00,Owls,final,,3
    """)
  expect game.names.first.team == "Owls" and game.names.second.team == "Elks"
  expect game.final.first == FinalScore { line: 7, points: 3 }
  expect game.plays.map(play => play.elapsed) == [0, 300, 7200, 7200, 10_185, 10_200]
  expect game.plays[1].action == :basket(3)
  expect game.plays[4].player == "bo" and game.plays[4].action == :substitution("cy")
}

test "a spreadsheet's export is read, with its columns in any order" {
  game = game_in(
    "\u{feff}Event, Period,Clock,Note,Team,Player,Detail\r\nStart,1,12:00,,,,\r\n,,,,,,\r\n"
      + "Made,1,9:00,dunk,A,\"Lee, J.\", 2\r\nfinal,1,0:00,,A,,2\r\nfinal,1,0:00,,B,,0\r\n"
  )
  expect game.plays[1].line == 4 and spelled(game) == ["Lee, J."]
}

test "a cell with only a no-break space names nobody" {
  expect game_in(opening + "1,9:00,A,rebound,\u{a0},\n" + finals).plays[1].player is none
}

test "a stand-in for nobody isn't taken for a player" {
  expect refusal(opening + "1,9:00,A,rebound,TEAM,\n" + finals)
    == "3: 'TEAM' isn't a name: leave an unknown player blank"
  expect game_in(opening + "1,9:00,A,rebound,\u{200b},\n" + finals).plays[1].player is none
}

test "the teams are in the order that the plays first name them, even in a timeout" {
  expect game_in(opening + "1,9:00,B,timeout,,\n1,8:00,A,on,Ann,\n" + finals).names.first.team
    == "B"
}

test "a name keeps its first spelling within its team" {
  game = game_in(opening + "1,9:00,A,on,Éva,\n1,9:00,a,on, éVA ,\n1,9:00,B,on,ÉVA,\n" + finals)
  expect spelled(game) == ["Éva", "Éva", "ÉVA"]
}

test "one player isn't taken for two" {
  (name, again) = each(("J Lee", "J\u{a0}Lee"), ("O'Neal", "O’Neal"), ("Işık", "IŞIK"))
  game = game_in(opening + "1,9:00,A,on,{name},\n1,9:00,A,on,{again},\n" + finals)
  expect game.plays[2].player == game.plays[1].player
}

// Each event of README.md's table that can only happen on the court.
const court_events: List<(Text, Text, Action)> = [
  ("made", "2", :basket(2)),
  ("made", "3", :basket(3)),
  ("missed", "", :other),
  ("assist", "", :other),
  ("block", "", :other),
  ("rebound", "", :other),
  ("steal", "", :other),
  ("turnover", "", :other),
  ("violation", "", :other),
  ("jump", "", :other),
  ("foul", "", :foul(:personal, 0)),
  ("foul", "3", :foul(:personal, 3)),
  ("free_throw", "made", :free_throw(:personal, true)),
  ("free_throw", "Missed", :free_throw(:personal, false)),
  ("technical_free_throw", "made", :free_throw(:technical, true)),
  ("sub", "Bo", :substitution("bo")),
  ("on", "", :other),
]

const bench_events: List<Text> = ["technical", "ejection", "timeout"]

test "each event on the court shows its player to be there" {
  (event, detail, action) = each(court_events)
  play = game_in(opening + "1,9:00,A,{event},Ann,{detail}\n" + finals).plays[1]
  expect play
    == Play { line: 3, period: 1, clock: 5400, elapsed: 1800, team: :first, player: "ann", action }
}

test "every event is tried as one on the court or one on the bench" {
  tried = court_events.map(((event, _, _)) => event) + bench_events + ["start", "final"]
  expect Set.of(tried) == Set.of(Event.all.map(event => "{event.name}"))
}

test "a timeout needs no team, and keeps its place on the clock" {
  game = game_in(opening + "1,9:00,,timeout,,\n" + finals)
  expect game.plays.map(play => (play.clock, play.elapsed)) == [(7200, 0), (5400, 1800), (0, 7200)]
}

test "what can happen on the bench doesn't put anyone on the court" {
  game = game_in(opening + "1,9:00,A,{each(bench_events)},Ann,\n" + finals)
  expect game.plays.all(play => play.player is none)
}

test "an ejection names who's ejected, unless it's blank for a coach" {
  rows = "1,9:00,A,on,Ann,\n1,9:00,A,ejection,ANN,\n1,9:00,A,ejection,,\n"
  plays = game_in(opening + rows + finals).plays
  expect plays[2].action == :ejection("ann") and plays[3].action == :other
}

test "a bad row is refused with its line and the reason" {
  (row, reason) = each(
    ("1,9:00,A,on", "a row has a different number of cells than the header"),
    ("Q1,9:00,A,on,Ann,", "'Q1' isn't a period's number"),
    ("1,9,A,on,Ann,", "'9' isn't a clock time such as 7:05 or 0:03.4"),
    ("1,12:01,A,on,Ann,", "the clock goes back from 12:00 to 12:01"),
    ("2,9:00,A,on,Ann,", "this is in period 2, but the last to start was 1"),
    ("2,0:00,A,final,,0", "this is in period 2, but the last to start was 1"),
    ("1,12:00,,start,,", "the next period to start is 2"),
    ("3,12:00,,start,,", "the next period to start is 2"),
    ("2,0:00,,start,,", "a period starts with its length on the clock"),
    ("1,9:00,,made,Ann,2", "'made' needs a team"),
    ("1,9:00,A,made,Ann,1", "the detail of a made shot is 2 or 3"),
    ("1,9:00,A,foul,Ann,4", "the detail of a foul is how many free throws it awards, from 0 to 3"),
    ("1,9:00,A,free_throw,Ann,1", "the detail of a free throw is 'made' or 'missed'"),
    ("1,9:00,A,on,,", "'on' needs a player"),
    ("1,9:00,A,sub,Ann,?", "'?' isn't a name: leave an unknown player blank"),
    ("1,9:00,A,sub,,Bo", "'sub' needs a player"),
    ("1,9:00,A,sub,Ann,", "the detail of a sub is who comes in"),
    ("1,9:00,A,steal,?,", "'?' isn't a name: leave an unknown player blank"),
    ("1,9:00,A,final,,0", "the final score comes at 0:00"),
    ("1,0:00,A,final,,-1", "the detail of a final score is the team's points"),
  )
  expect refusal("{opening}{row}\n{finals}") == "3: {reason}"
}

test "a quoted cell can have several lines, which all count" {
  game = game_in(opening + "1,6:00,A,missed,Ann,\"long,\nand wide\"\n1,5:00,A,on,Bo,\n" + finals)
  expect game.plays.map(play => play.line) == [2, 3, 5, 7]
}

test "two ditto marks don't hide the rows between them" {
  rows = "1,6:00,A,missed,Ann,\"\n1,5:00,A,sub,Ann,Bo\n1,4:00,A,missed,Cy,\"\n"
  expect refusal(opening + rows + finals)
    == "3: a quoted cell seems to run on into the rows below: look for a stray quote"
}

test "a log with the wrong shape is refused" {
  expect refusal("") == "1: the header has no 'period' column"
  expect refusal(opening + "1,9:00,A,dunk,Ann,\n").starts_with("3: 'dunk' isn't one of start, on,")
  expect refusal("period,clock,team,event,player,detail,note,Note\n")
    == "1: two columns have the same name"
  expect refusal(concat([opening, [0xe9]])) == "3: this isn't UTF-8 text"
  expect refusal("period,clock,team,event,player,detail\n" + finals)
    == "2: the log has to begin with a 'start' row"
  expect refusal(opening + "1,0:00,A,final,,0\n")
    == "3: the log ends without a final score for each team"
  expect refusal(opening + "\n\n1,0:00,A,final,,0\n")
    == "5: the log ends without a final score for each team"
  expect refusal(opening + finals + "1,0:00,C,final,,0")
    == "5: 'C' would be a third team, after A and B"
  expect refusal(opening + finals + "1,0:00,B,final,,0") == "5: B already has a final score"
  expect refusal(opening + finals + "2,5:00,,start,,")
    == "5: the game goes on after its final score"
}

test "wherever two quotes stray, a log is refused or all its rows are read" {
  rows = [
    "period,clock,team,event,player,detail,note",
    "1,12:00,,start,,,",
    "1,6:00,A,missed,Ann,,",
    "1,5:00,A,sub,Ann,Bo,",
    "1,4:00,B,timeout,,,",
    "1,0:00,A,final,,0,",
    "1,0:00,B,final,,0,",
  ]
  var cells = rows.map(row => row.split(',').map(it => "{it}"))
  (first, last, column) = (each(0..7), each(0..7), each(0..7))
  cells[first][column].insert(0, "\"")
  cells[last][column].add("\"")
  game = game_in(cells.map(row => row.join(",")).join("\n")) catch _ { return }
  expect game.plays.map(play => play.line) == [2, 3, 4, 5, 7]
}
