import ./log
import ./helpers { entry_of, game_of, log_of, on, side_in }

// The Ants' side of a game that has these openers.
fn side_of(openers: Str, rows: [Text] = [], final: (Int, Int) = (0, 0)) -> Side {
  side_in(game_of(on(1, "Ants", openers) + rows, final))
}

// Each row's players or kind, its games, its doubt and its plus-minus.
fn brief(team: TeamSeason) -> List<Text> {
  team.rows.map(row => {
    who = if row.spellings.is_empty() { "{row.subject.kind.name}" } else { row.spellings.join("") }
    "{who} {row.games} {row.doubt} {row.tally.plus_minus()}"
  })
}

test "rows add up across spellings, and are shown and ordered by the first" {
  won = side_of("abcdE", ["1,9:00,Ants,made,a,3"], (3, 0))
  lost = side_of("Abcde", ["1,9:00,Bats,made,,2", "1,6:00,Ants,sub,e,f"], (0, 2))
  expect add_up([won, lost]).map(team => brief(team)) == [
    [
      "a 2 0 1", "b 2 0 1", "c 2 0 1", "d 2 0 1", "E 2 0 1", "f 1 0 0", "Eabcd 2 0 1",
      "abcdf 1 0 0",
      "total 2 0 1",
    ],
  ]
  expect brief(add_up([lost, won])[0]).has("Abcde 2 0 1")
}

test "a gap counts against those who could fill it, though its game doesn't list them" {
  expect brief(add_up([side_of("abcde"), side_of("ABCD"), side_of("abcf")])[0]) == [
    "a 3 0 0",
    "b 3 0 0",
    "c 3 0 0",
    "d 2 1 0",
    "e 1 2 0",
    "f 1 1 0",
    "abcde 1 1 0",
    "unestablished 2 0 0",
    "total 3 0 0",
  ]
}

test "points in doubt count against every row" {
  team = add_up([side_of("abcd"), side_of("abcde", [], (0, 2))])[0]
  expect team.rows.map(row => row.doubt) == [1, 1, 1, 1, 2, 2, 1, 1]
}

test "someone who's only ejected from the bench isn't spelled by that game" {
  team = add_up([side_of("abcde", ["1,9:00,Ants,ejection,F,"]), side_of("abcdf")])[0]
  expect brief(team).has("f 1 0 0")
}

test "teams go by most games and then by name, and don't share a player" {
  var counted = List<Side>()
  for name in ["Owls", "Elks", "OWLS", "Bees"] {
    counted.push(side_in(log.read(log_of(on(1, "Ants", "a")).replace(",Ants,", ",{name},")).game))
  }

  expect add_up(counted).map(team => "{team.name} {brief(team)[0]}")
    == ["Owls a 2 0 0", "Bees a 1 0 0", "Elks a 1 0 0"]
}

// The Ants' rows and problems in one game, when x and y are renamed e.
fn renamed(rows: [Text], final: (Int, Int) = (0, 0)) -> (List<Text>, List<Text>) {
  entry = entry_of(game_of(rows, final), ["Ants:x=e", "Ants:y=e"])
  problems = entry.findings.filter(it => it.team == :first).map(it => it.describe(entry.names))
  (brief(add_up([entry.sides.first])[0]), problems)
}

test "two names of one player on the court together count once, and are a problem" {
  rows: List<Text> = [
    "1,9:00,Ants,made,a,3", "1,8:00,Ants,sub,d,X", "1,7:00,Ants,made,x,2", "1,6:00,Ants,sub,c,f",
  ]
  (listed, problems) = renamed(on(1, "Ants", "abcdE") + rows, (6, 0))
  expect problems == [
    "line 10: Ants: E and X are on the court together, but --rename makes them one player, so their "
      + "five isn't established",
    "line 13: Ants: the final score is 6, but the plays add up to 5",
  ]
  expect listed.has("e 1 1 5")

  expect renamed(on(1, "Ants", "abcdE") + rows, (5, 0)).0 == [
    "a 1 1 5",
    "b 1 1 5",
    "e 1 1 5",
    "c 1 1 5",
    "d 1 1 3",
    "f 1 1 0",
    "abcde 1 1 3",
    "unestablished 1 0 2",
    "total 1 0 5",
  ]
}

test "each period in which two old names open is a problem at its start, even in a gap" {
  (_, problems) = renamed(on(1, "Ants", "abcxy") + ["2,12:00,,start,,"] + on(2, "Ants", "xy"))
  expect problems.filter(it => it.contains("x and y are on")).map(it => copy it.cut(':').0)
    == ["line 2", "line 9"]
}

test "names that overlap for no time and no points are a problem, but cost no stint its five" {
  (listed, problems) =
    renamed(on(1, "Ants", "abcde") + ["1,8:00,Ants,sub,d,X", "1,8:00,Ants,sub,e,f"])
  expect problems == [
    "line 9: Ants: e and X are on the court together or change places, but --rename makes them one "
      + "player, so its players and lineups are in doubt",
  ]
  expect listed.has("e 1 1 0") and not listed.any(row => row.starts_with("unestablished"))
}

test "a player may leave under one name and come back under another" {
  rows: List<Text> = ["1,8:00,Ants,sub,e,f", "1,8:00,Ants,sub,d,x"]
  expect renamed(on(1, "Ants", "abcde") + rows).1.is_empty()
}

test "of an overlap and an ejection in one period, only the first is a problem" {
  ejected = on(1, "Ants", "abcdf") + ["1,9:00,Ants,ejection,y,", "1,8:00,Ants,sub,f,e"]
  expect renamed(ejected + ["1,7:00,Ants,sub,e,x"]).1.map(it => copy it.cut(':').0) == ["line 10"]
}

test "a player who's ejected under one name isn't shown on under another" {
  (ejected, returns) = each(("e", "x"), ("x", "e"), ("x", "y"))
  rows: List<Text> = [
    "1,9:00,Ants,made,a,3",
    "1,8:00,Ants,ejection,{ejected},",
    "1,8:00,Ants,sub,{ejected},f",
    "1,4:00,Ants,sub,f,{returns}",
    "1,3:00,Ants,made,a,2",
  ]
  (listed, problems) = renamed(on(1, "Ants", "abcd{ejected}") + rows, (5, 0))
  expect problems == [
    "line 12: Ants: {returns} is on the court, but --rename makes them the player who was ejected at "
      + "line 10, so their five isn't established",
  ]
  expect listed.has("e 1 1 3") and listed.has("a 1 1 5") and listed.has("unestablished 1 0 2")
}

test "an ejection under another name holds in later periods, but not until the clock has run" {
  opening = on(1, "Ants", "abcde") + ["1,0:00,Ants,ejection,x,", "2,12:00,,start,,"]
  expect renamed(opening + on(2, "Ants", "abcde")).1.map(it => copy it.cut(':').0) == ["line 10"]
  expect renamed(opening + on(2, "Ants", "abcde") + ["2,12:00,Ants,sub,e,f"]).1.is_empty()
}

test "an ejection under another name drops the player from that whole stint" {
  rows: List<Text> = ["1,9:00,Ants,made,a,3", "1,1:00,Ants,ejection,x,"]
  (listed, _) = renamed(on(1, "Ants", "abcde") + rows, (3, 0))
  expect listed.has("e 1 1 0") and listed.has("unestablished 1 0 3")
}

test "a period's first stint to lose a player is the problem, though a later one's line is earlier" {
  rows: List<Text> = ["1,9:00,Ants,sub,d,x", "1,8:00,Ants,sub,x,d", "1,7:00,Ants,ejection,y,"]
  expect renamed(on(1, "Ants", "abcde") + rows).1.map(it => copy it.cut(':').0) == ["line 9"]
}

test "three names that are on together are all told, in an order that ignores their spelling" {
  expect renamed(on(1, "Ants", "abYxe")).1[0].starts_with("line 2: Ants: e and x and Y are on")
}
