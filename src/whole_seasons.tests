// Plays random seasons, many of whose logs are flawed, and checks them against their games' own
// totals. Names here are letters, which each log types in either case.
import random
import ./analysis { Analysis, analyze }
import ./court
import ./ejections { Ejections }
import ./game { Game, Player, Team }
import ./helpers { entry_of, texts_of }
import ./log
import ./season { TeamSeason }
import ./season_report
import ./totals { Tally, Total }

fn typed(edit rng: random.Rng, letters: Str) -> List<Text> {
  var names =
    letters.char_list().map(it => if rng.chance(0.3) { "{it}".upper_ascii() } else { "{it}" })
  rng.shuffle(edit names)
  names
}

// With `respells`, each period calls player a one of a, h and i.
fn random_game(edit rng: random.Rng, respells: Bool) -> Game {
  teams = typed(edit rng, "xyz")
  var squads = [typed(edit rng, "abcdefg"), typed(edit rng, "abcdefg")], points = [0, 0]
  var rows: List<Text> = ["period,clock,team,event,player,detail"]
  for period in 1..=2 {
    rows.push("{period},9:00,,start,,")
    for side in 0..2 {
      for edit name in squads[side] {
        if respells and "ahi".contains(name.lower_ascii()) { name = typed(edit rng, "ahi")[0] }
      }

      openers = if rng.chance(0.25) { [0, 3, 4, 4, 4, 6][rng.below(6)] } else { 5 }
      for name in squads[side][..openers] { rows.push("{period},9:00,{teams[side]},on,{name},") }
    }

    for minute in reverse 1..=rng.below(6) {
      (side, on_court, bench) = (rng.below(2), rng.below(5), 5 + rng.below(2))
      start = "{period},{minute}:00.{rng.below(2) * 5},{teams[side]}"
      match rng.below(20) {
        0 => {
          rows.push("{start},free_throw,,made")
          points[side] += 1
        }
        1 => rows.push("{start},free_throw,,missed")
        2 => rows.push("{start},ejection,{squads[side][bench]},")
        3..=10 => {
          rows.push("{start},sub,{squads[side][on_court]},{squads[side][bench]}")
          squads[side].swap(on_court, bench)
        }
        else => {
          rows.push("{start},made,{squads[side][on_court]},2")
          points[side] += 2
        }
      }
    }
  }

  if rng.chance(0.1) { points[0] += 3 }
  for side in 0..2 { rows.push("2,0:00,{teams[side]},final,,{points[side]}") }
  (log.read(rows.join("\n")).game) catch _ { panic("the log is well formed") }
}

fn random_games(edit rng: random.Rng, respells: Bool = false) -> List<Game> {
  List.filled_by(1 + rng.below(6), _ => random_game(edit rng, respells))
}

fn season_of(games: [Game], only_clean: Bool, renamed: [Text] = []) -> List<TeamSeason> {
  season.add_up(season.counted_sides(games.map(game => entry_of(game, renamed)), only_clean))
}

fn lowered(names: [Text]) -> List<Text> { names.map(name => name.lower_ascii()).sorted() }

// One team's game, worked out as it is without --season. Its `olds` are renamed A.
data Played { game: Game, analysis: Analysis, team: Team, olds: Text = "" }

fn Played.renamed(self, players: [Player]) -> List<Text> {
  lowered(texts_of(players).map(name => if @olds.contains(name) { "a" } else { name }))
}

// In a period that isn't contradicted, player a is on under two names or comes in while on.
fn Played.has_overlap(self) -> Bool {
  @game.plays.chunks_by(play => play.period).any(period => {
    fives = court.follow_own_rows(period, @team, Ejections.of(@game.plays)).fives
    for at, play in period {
      var present = fives[at].names()
      if play.team == @team and play.action is :substitution(enters) { present.push(enters) }
      if @renamed(present).count(name => name == "a") > 1 { return true }
    }

    false
  })
}

// That, or they're on after the clock has run from their ejection.
fn Played.has_clash(self) -> Bool {
  @has_overlap() or @analysis.stints.any(stint => {
    times_on = @renamed(stint.fives.of(@team).names()).count(name => name == "a")
    end = stint.period * 9 * 600 - stint.to
    was_ejected = @game.plays.any(
      play => play.team == @team
        and play.action is :ejection(name)
        and @renamed([name]) == ["a"]
        and play.elapsed < end
    )
    times_on > Int(not was_ejected)
  })
}

fn Played.name(self) -> Text { @game.names.of(@team).team }

fn Played.rows(self, kind: Str) -> List<Total> {
  own = totals.add_up(@game, @analysis, @team)
  tally = match kind {
    "player" => return own.players
    "lineup" => return own.lineups
    "unestablished" => own.unestablished else return []
    else => totals.tally_all(@analysis.stints, @team)
  }

  [Total { players: [], spellings: [], tally, is_certain: @analysis.are_points_certain }]
}

fn Played.names_in(self, period: Int, name: Text) -> Bool {
  players = "abcdefghi".char_list().map(it => Player("{it}")).filter(it => @renamed([it]) == [name])
  @game.plays.any(
    play => play.period == period
      and players.any(it => play.needs(@team, it) or play.brings_in(@team, it))
  )
}

// The rule for marks, from README.md's words.
fn Played.leaves_in_doubt(self, who: [Text]) -> Bool {
  if not @analysis.are_points_certain { return true }
  not who.is_empty() and @analysis.stints.any(stint => {
    five = stint.fives.of(@team)
    known = @renamed(five.names())
    could_fill = who.count(name => five is :disputed(_) or not @names_in(stint.period, name))
    known.size < 5
      and if who.size == 1 {
        could_fill == 1
      } else {
        known.all(name => who.has(name)) and known.size + could_fill == 5
      }
  })
}

fn expected_lines(games: [Played], kind: Str) -> List<Text> {
  var listed = games.flat_map(it => it.rows("player")).map(row => copy row.spellings[0])
  if not games[0].olds.is_empty() { listed.insert(0, "A") }
  var lines = List<(Int, Int, List<Text>, Text)>()
  for who, rows in games
      .flat_map(it => it.rows(kind))
      .group_by(row => games[0].renamed(row.players)) {
    time = rows.sum(row => row.tally.time)
    (scored, allowed) = (rows.sum(row => row.tally.scored), rows.sum(row => row.tally.allowed))
    doubt = games.count(it => it.leaves_in_doubt(who))
    if games[0].olds.is_empty() { expect doubt >= rows.count(row => not row.is_certain) }
    listed_in = games.count(it => it.rows(kind).any(row => it.renamed(row.players) == who))

    var names = who.map(name => listed.filter(it => it.lower_ascii() == name)[0]).sorted()
    names.grow_to(5, "")
    figures = "{listed_in},{doubt},{F64(time) / 10.0},{scored},{allowed},{scored - allowed}"
    lines.push(
      (allowed - scored, -time, names, "{games[0].name()},{kind},{figures},{names.join(",")}")
    )
  }

  lines.sorted().map(line => copy line.3)
}

// Both teams' parts in the game. Only team x has `olds`.
fn parts_in(game: Game, olds: Str) -> List<Played> {
  Team.all.map(team => Played {
    game,
    analysis: analyze(game),
    team,
    olds: if game.names.of(team).team.lower_ascii() == "x" { olds } else { "" },
  })
}

fn renames_of(olds: Str) -> List<Text> { olds.char_list().map(it => "x:{it}=A") }

fn compare_with_model(games: [Game], only_clean: Bool, olds: Str) {
  var counted = games.flat_map(game => parts_in(game, olds))
  if only_clean {
    counted.retain(it => it.analysis.are_points_certain and it.rows("unestablished").is_empty())
  }

  var expected = List<Text>()
  teams = counted.group_by(it => it.name().lower_ascii()).values()
  for played in teams.sorted_by(it => (-it.size, it[0].name())) {
    for kind in ["player", "lineup", "unestablished", "total"] {
      expected += expected_lines(played, kind)
    }
  }

  printed = season_report.spreadsheet(season_of(games, only_clean, renames_of(olds)))
  expect printed.lines()[1..].map(line => "{line}") == expected
}

test "a season's rows are its games' own, added up" (seed: u32, only_clean: Bool) {
  var rng = random.new(seed)
  compare_with_model(random_games(edit rng), only_clean, "")
}

test "unless they clash, renamed rows are their games' own, added up" (
  seed: u32,
  only_clean: Bool,
) {
  var rng = random.new(seed), games = random_games(edit rng, true)
  olds = ["h", "hi", "hig"][rng.below(3)]
  games.retain(game => not parts_in(game, olds).any(it => it.has_clash()))
  compare_with_model(games, only_clean, olds)
}

test "a renaming has a problem just where it clashes, and leaves the log's own" (seed: u32) {
  var rng = random.new(seed)
  game = random_game(edit rng, true)
  olds = ["hi", "hig"][rng.below(2)]
  entry = entry_of(game, renames_of(olds))
  own = entry.findings.filter(it => it.problem is not :clash(_))
  expect own == analyze(game).findings
  expect (entry.findings != own) == parts_in(game, olds).any(it => it.has_clash())
  for part in parts_in(game, olds) {
    if part.has_clash() { expect entry.sides.of(part.team).is_left_out(true) }
  }
}

test "no renaming shows an old name, counts anyone twice or changes someone else" (seed: u32) {
  var rng = random.new(seed)
  games = random_games(edit rng, true)
  (before, after) = (season_of(games, false), season_of(games, false, renames_of("hig")))
  expect after.filter(team => team.key != "x") == before.filter(team => team.key != "x")

  own = before.first_where(team => team.key == "x") else return
  team = after.first_where(it => it.key == "x") else panic("a renaming drops no team")
  total = team.rows[team.rows.size - 1]
  expect total == own.rows[own.rows.size - 1]

  var lineups = Tally {}
  for row in team.rows {
    players = lowered(row.spellings)
    expect not players.any(name => "hig".contains(name)) and Set.of(players).size == players.size
    expect row.games <= total.games and row.tally.time <= total.tally.time
    if row.subject.kind is :lineup | :unestablished { lineups.add(row.tally) }
    if row.subject.kind == :player and players != ["a"] {
      expect own.rows.any(
        it => (it.subject, it.games, it.tally) == (row.subject, row.games, row.tally)
      )
    }
  }

  expect lineups == total.tally
}

fn figures(teams: [TeamSeason]) -> Set<Text> {
  Set.of(
    teams.flat_map(
      team => team.rows.map(
        row => "{team.name.lower_ascii()} {row.subject} {row.games} {row.doubt} {row.tally}"
      )
    )
  )
}

test "no figure depends on the order of the logs" (seed: u32, only_clean: Bool) {
  var rng = random.new(seed), games = random_games(edit rng)
  in_order = figures(season_of(games, only_clean))
  rng.shuffle(edit games)
  expect figures(season_of(games, only_clean)) == in_order
}

test "a team's lineups add up to its total, which is its final scores unless it's marked" (
  seed: u32,
) {
  var rng = random.new(seed)
  games = random_games(edit rng)
  for team in season_of(games, false) {
    var lineups = Tally {}, finals = Tally {}
    for row in team.rows {
      if row.subject.kind is :lineup | :unestablished { lineups.add(row.tally) }
    }

    for game in games {
      side = Team.all.first_where(it => game.names.of(it).team.equals_no_case_ascii(team.name))
        else continue
      (scored, allowed) = (game.final.of(side).points, game.final.of(side.opponent()).points)
      finals.add(Tally { time: 2 * 9 * 600, scored, allowed })
    }

    total = team.rows[team.rows.size - 1]
    expect total.tally == lineups and (total.tally == finals or total.doubt > 0)
  }
}

// One period, whose subs come in bursts with the clock stopped. Returns its rows, and the first
// line at which player a, who's also h and i, is on twice or comes in while on.
fn period_of_bursts(edit rng: random.Rng, period: Int, start_line: Int) -> (List<Text>, Int?) {
  var squad = typed(edit rng, "abcdefghijkl"), minute = 9
  var rows: List<Text> = ["{period},9:00,,start,,"]
  for name in squad[..5] { rows.push("{period},9:00,x,on,{name},") }
  var line: Int? = if times_named(squad[..5]) > 1 { start_line } else { none }
  for _ in 0..rng.below(8) {
    if rng.chance(0.2) { minute -= 1 }
    (on_court, bench) = (rng.below(5), 5 + rng.below(7))
    if line is none and times_named(squad[..5] + [squad[bench]]) > 1 {
      line = start_line + rows.size
    }

    rows.push("{period},{minute}:00,x,sub,{squad[on_court]},{squad[bench]}")
    squad.swap(on_court, bench)
  }

  (rows, line)
}

fn times_named(names: [Text]) -> Int { lowered(names).count(name => "ahi".contains(name)) }

test "however briefly a renaming puts a player on twice, each period's first line is told" (
  seed: u32,
) {
  var rng = random.new(seed), lines = List<Int>()
  var rows: List<Text> = ["period,clock,team,event,player,detail"]
  for period in 1..=2 {
    (more, line) = period_of_bursts(edit rng, period, rows.size + 1)
    rows += more
    if line is some(first) { lines.push(first) }
  }

  game = log.read(rows.join("\n") + "\n2,0:00,x,final,,0\n2,0:00,y,final,,0").game
  entry = entry_of(game, renames_of("hi"))
  expect entry.findings.filter(it => it.team == :first).map(it => it.line) == lines
  expect entry.sides.first.is_left_out(true) == not lines.is_empty()
  for row in season.add_up([entry.sides.first])[0].rows {
    expect row.doubt == Int(not lines.is_empty() and row.subject.kind is :player | :lineup)
  }
}
