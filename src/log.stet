// Reads the CSV play-by-play that README.md describes.
import csv
import ./clock
import ./game {
  Action, FinalScore, FoulKind, Game, PerTeam, Play, Player, Team, is_in_order, is_whole_game,
}
import ./names
import ./team_names { TeamNames }

pub data Contents {
  game: Game,
  // The text of its rows, which is the same however its file was saved. It's for spotting copies.
  transcript: Text,
}

// A log that doesn't follow the format. One that follows it may still contradict itself.
pub data Unreadable { line: Int, reason: Text }

const columns: List<Text> = ["period", "clock", "team", "event", "player", "detail"]

// Someone on the bench, or a coach, can get a technical foul, be ejected or call a timeout.
table Event            | shows_player_on_court: Bool {
  start                | false
  on                   | true
  jump                 | true
  made                 | true
  missed               | true
  assist               | true
  block                | true
  rebound              | true
  steal                | true
  turnover             | true
  violation            | true
  foul                 | true
  free_throw           | true
  technical            | false
  technical_free_throw | true
  sub                  | true
  timeout              | false
  ejection             | false
  final                | false
}

data Row {
  line: Int,
  period: Int,
  clock: clock.Reading,
  team: Text,
  event: Event,
  player: Text,
  detail: Text,
}

// The game, as far as it has been read.
type Draft {
  teams: List<TeamNames> = [],
  plays: List<Play> = [],
  finals: Map<Team, FinalScore> = Map(),
}
  claim is_in_order(@plays)
  claim @finals.is_empty() or not @plays.is_empty()

pub fn read(bytes: [u8]) -> Contents {
  claim if succeeds { is_whole_game(result.game.plays) }

  var draft = Draft {}, transcript = "", last_line = 1
  {
    var reader = csv.named_reader(decode(bytes), ',')
    reader.rename_columns(name => name.trim().lower_ascii())
    check_header(reader)
    while reader.next() {
      last_line = reader.line
      check_quotes(reader)
      if reader.row.all(cell => cell.is_blank()) { continue }
      draft.add(parse_row(reader))
      transcribe(edit transcript, reader)
    }
  } catch csv.ParseError(e) {
    fail Unreadable { line: e.line, reason: "{e.kind.message()}" }
  }

  Contents { game: draft.finish(last_line), transcript: with_plain_breaks(transcript) }
}

fn decode(bytes: [u8]) -> Str {
  bytes.utf8() else {
    at = bytes.split('\n').list().find_where(line => line.utf8() is none)
      else panic("a line break is never inside a character")
    fail Unreadable { line: at + 1, reason: "this isn't UTF-8 text" }
  }
}

fn check_header(reader: csv.Reader) {
  for column in columns {
    if not reader.names.any(name => name == column) {
      fail Unreadable { line: reader.line, reason: "the header has no '{column}' column" }
    }
  }
}

// Two stray quotes, such as ditto marks, make one cell of all that's between them. The row only has
// the right length if that cell took in a whole row's commas.
fn check_quotes(reader: csv.Reader) {
  if reader.row.any(cell => cell.has('\n') and cell.count(",") >= reader.row.size - 1) {
    reason = "a quoted cell seems to run on into the rows below: look for a stray quote"
    fail Unreadable { line: reader.line, reason }
  }
}

fn cell(reader: csv.Reader, column: Str) -> Str {
  names.trim(reader.get(column) else panic("the header was checked"))
}

// Adds the row's six cells as CSV.
fn transcribe(edit transcript: Text, reader: csv.Reader) {
  csv.add_exact_row(edit transcript, columns.map(column => cell(reader, column)), ',')
}

// A line break inside a cell changes with the file's own, so a transcript has just one kind.
fn with_plain_breaks(text: Str) -> Text { text.replace("\r\n", "\n").replace("\r", "\n") }

fn parse_row(reader: csv.Reader) -> Row {
  line = reader.line
  period = cell(reader, "period").to_int()
    else fail Unreadable { line, reason: "'{cell(reader, "period")}' isn't a period's number" }
  reading = clock.parse(cell(reader, "clock")) else fail Unreadable {
    line,
    reason: "'{cell(reader, "clock")}' isn't a clock time such as 7:05 or 0:03.4",
  }

  event = Event.from_name(cell(reader, "event").lower_ascii()) else fail Unreadable {
    line,
    reason: "'{cell(reader, "event")}' isn't one of {Event.all.map(known => known.name).join(", ")}",
  }

  Row {
    line,
    period,
    clock: reading,
    team: cell(reader, "team"),
    event,
    player: cell(reader, "player"),
    detail: cell(reader, "detail"),
  }
}

fn Row.refusal(self, reason: Str) -> Unreadable { Unreadable { line: @line, reason } }

fn Draft.add(edit self, row: Row) {
  if not @finals.is_empty() and row.event != :final {
    fail row.refusal("the game goes on after its final score")
  }

  match row.event {
    :start => @start_period(row)
    :final => @add_final(row)
    else => @add_play(row)
  }
}

fn Draft.start_period(edit self, row: Row) {
  next = (@plays.last()?.period else 0) + 1
  if row.period != next { fail row.refusal("the next period to start is {next}") }
  if row.clock == 0 {
    fail row.refusal("a period starts with its length on the clock")
  }

  @end_period(row.line)
  @plays.push(whistle(row.line, row.period, row.clock, @plays.last()?.elapsed else 0))
}

fn Draft.end_period(edit self, line: Int) {
  last = @plays.last() else return
  @plays.push(whistle(line, last.period, 0, last.elapsed + last.clock))
}

fn whistle(line: Int, period: Int, reading: clock.Reading, elapsed: Int) -> Play {
  Play { line, period, clock: reading, elapsed, team: none, player: none, action: :other }
}

// Returns the playing time at this row, which has to follow on from the row before it.
fn Draft.elapsed_at(self, row: Row) -> Int {
  last = @plays.last() else fail row.refusal("the log has to begin with a 'start' row")
  if row.period != last.period {
    fail row.refusal("this is in period {row.period}, but the last to start was {last.period}")
  }

  if row.clock > last.clock {
    fail row.refusal("the clock goes back from {clock.show(last.clock)} to {clock.show(row.clock)}")
  }

  last.elapsed + last.clock - row.clock
}

fn Draft.add_final(edit self, row: Row) {
  _ = @elapsed_at(row)
  if row.clock != 0 { fail row.refusal("the final score comes at 0:00") }
  team = @team(row)
  if @finals.has(team) { fail row.refusal("{row.team} already has a final score") }

  points = row.points() else fail row.refusal("the detail of a final score is the team's points")
  @finals[team] = FinalScore { line: row.line, points }
}

fn Draft.add_play(edit self, row: Row) {
  elapsed = @elapsed_at(row)
  if row.event == :timeout and row.team.is_empty() {
    @plays.push(whistle(row.line, row.period, row.clock, elapsed))
    return
  }

  if row.event is :on | :sub and row.player.is_empty() {
    fail row.refusal("'{row.event.name}' needs a player")
  }

  team = @team(row)
  is_shown = row.event.shows_player_on_court and not row.player.is_empty()
  player: Player? = if is_shown { @player(row, team, row.player) } else { none }
  action = @action(row, team)
  is_charged = row.event == :technical and not row.player.is_empty()
  @plays.push(Play {
    line: row.line,
    period: row.period,
    clock: row.clock,
    elapsed,
    team,
    player,
    action,
    charged: if is_charged { names.key(row.player) } else { none },
  })
}

fn Draft.action(edit self, row: Row, team: Team) -> Action {
  match row.event {
    :made => row.basket()
    :foul => row.foul(:personal)
    :technical => row.foul(:technical)
    :free_throw => row.free_throw(:personal)
    :technical_free_throw => row.free_throw(:technical)
    :sub if row.detail.is_empty() => fail row.refusal("the detail of a sub is who comes in")
    :sub => :substitution(@player(row, team, row.detail))
    :ejection if not row.player.is_empty() => :ejection(@player(row, team, row.player))
    :on | :jump | :missed | :assist | :block | :rebound | :steal | :turnover | :violation => :other
    :start | :timeout | :ejection | :final => :other
  }
}

fn Row.points(self) -> Size? { Size.of(try @detail.to_int()) }

fn Row.basket(self) -> Action {
  if @points() is some(points) and 2 <= points <= 3 { return :basket(points) }
  fail @refusal("the detail of a made shot is 2 or 3")
}

fn Row.foul(self, kind: FoulKind) -> Action {
  if @detail.is_empty() { return :foul(kind, 0) }
  if @detail.to_int() is some(count) and 0 <= count <= 3 { return :foul(kind, count) }
  fail @refusal("the detail of a foul is how many free throws it awards, from 0 to 3")
}

fn Row.free_throw(self, kind: FoulKind) -> Action {
  match @detail.lower_ascii() {
    "made" => :free_throw(kind, true)
    "missed" => :free_throw(kind, false)
    else => fail @refusal("the detail of a free throw is 'made' or 'missed'")
  }
}

fn Draft.team(edit self, row: Row) -> Team {
  if row.team.is_empty() { fail row.refusal("'{row.event.name}' needs a team") }
  at = @teams.find_where(it => it.team == row.team) else @match_team(row)
  Team.all[at]
}

// The position of the team that this is another spelling of, or else of a new one.
fn Draft.match_team(edit self, row: Row) -> Int {
  key = names.key(row.team)
  if @teams.find_where(it => it.team_key == key) is some(at) { return at }
  if @teams is [first, second] {
    fail row.refusal("'{row.team}' would be a third team, after {first.team} and {second.team}")
  }

  @teams.push(TeamNames(row.team))
  @teams.size - 1
}

fn Draft.player(edit self, row: Row, team: Team, name: Str) -> Player {
  @teams[Int(team)].add(name)
    else fail row.refusal("'{name}' isn't a name: leave an unknown player blank")
}

fn Draft.finish(take self, line: Int) -> Game {
  (some(first), some(second)) = (@finals.get(:first), @finals.get(:second))
    else fail Unreadable { line, reason: "the log ends without a final score for each team" }
  final = PerTeam { first, second }

  @end_period(line)
  Game { names: PerTeam { first: @teams[0], second: @teams[1] }, plays: take @plays, final }
}
