// Plays random seasons, many of whose logs are flawed, and checks them against their games' own
// totals. Names here are letters, which each log types in either case.
import random
import ./analysis { Analysis, analyze }
import ./game { Game, Team }
import ./log
import ./season { Entry, TeamSeason }
import ./season_report
import ./totals { Tally, Total }

fn typed(edit rng: random.Rng, letters: Str) -> List<Text> {
  var names =
    letters.char_list().map(it => if rng.chance(0.3) { "{it}".upper_ascii() } else { "{it}" })
  rng.shuffle(edit names)
  names
}

fn random_game(edit rng: random.Rng) -> Game {
  teams = typed(edit rng, "xyz")
  var squads = [typed(edit rng, "abcdefg"), typed(edit rng, "abcdefg")], points = [0, 0]
  var rows: List<Text> = ["period,clock,team,event,player,detail"]
  for period in 1..=2 {
    rows.push("{period},9:00,,start,,")
    for side in 0..2 {
      openers = if rng.chance(0.25) { [0, 3, 4, 4, 4, 6][rng.below(6)] } else { 5 }
      for name in squads[side][..openers] { rows.push("{period},9:00,{teams[side]},on,{name},") }
    }

    for minute in reverse 1..=rng.below(6) {
      (side, on_court, bench) = (rng.below(2), rng.below(5), 5 + rng.below(2))
      start = "{period},{minute}:00.{rng.below(2) * 5},{teams[side]}"
      match rng.below(20) {
        0 => {
          rows.push("{start},free_throw,,made")
          points[side] += 1
        }
        1 => rows.push("{start},free_throw,,missed")
        2 => rows.push("{start},ejection,{squads[side][bench]},")
        3..=10 => {
          rows.push("{start},sub,{squads[side][on_court]},{squads[side][bench]}")
          squads[side].swap(on_court, bench)
        }
        else => {
          rows.push("{start},made,{squads[side][on_court]},2")
          points[side] += 2
        }
      }
    }
  }

  if rng.chance(0.1) { points[0] += 3 }
  for side in 0..2 { rows.push("2,0:00,{teams[side]},final,,{points[side]}") }
  log.read(rows.join("\n")) catch _ { panic("the log is well formed") }
}

fn random_games(edit rng: random.Rng) -> List<Game> {
  List.filled_by(1 + rng.below(6), _ => random_game(edit rng))
}

fn season_of(games: [Game], only_clean: Bool) -> List<TeamSeason> {
  season.add_up(season.counted_sides(games.map(game => Entry.of("log", game)), only_clean))
}

fn lowered(names: [Text]) -> List<Text> { names.map(name => name.lower_ascii()).sorted() }

// One team's game, worked out as it is without --season.
data Played { game: Game, analysis: Analysis, team: Team }

fn Played.name(self) -> Text { @game.names.of(@team) }

fn Played.rows(self, kind: Str) -> List<Total> {
  own = totals.add_up(@game, @analysis, @team)
  tally = match kind {
    "player" => return own.players
    "lineup" => return own.lineups
    "unestablished" => own.unestablished else return []
    else => totals.tally_all(@analysis.stints, @team)
  }

  [Total { players: [], tally, is_certain: @analysis.are_points_certain }]
}

fn Played.names_in(self, period: Int, name: Text) -> Bool {
  @game.plays.any(
    play => play.period == period
      and [name, name.upper_ascii()].any(it => play.needs(@team, it) or play.brings_in(@team, it))
  )
}

// The rule for marks, from README.md's words.
fn Played.leaves_in_doubt(self, who: [Text]) -> Bool {
  if not @analysis.are_points_certain { return true }
  not who.is_empty() and @analysis.stints.any(stint => {
    five = stint.fives.of(@team)
    known = lowered(five.names())
    could_fill = who.count(name => five is :disputed(_) or not @names_in(stint.period, name))
    known.size < 5
      and if who.size == 1 {
        could_fill == 1
      } else {
        known.all(name => who.has(name)) and known.size + could_fill == 5
      }
  })
}

fn expected_lines(games: [Played], kind: Str) -> List<Text> {
  listed = games.flat_map(it => it.rows("player")).map(row => copy row.players[0])
  var lines = List<(Int, Int, List<Text>, Text)>()
  for who, rows in games.flat_map(it => it.rows(kind)).group_by(row => lowered(row.players)) {
    time = rows.sum(row => row.tally.time)
    (scored, allowed) = (rows.sum(row => row.tally.scored), rows.sum(row => row.tally.allowed))
    doubt = games.count(it => it.leaves_in_doubt(who))
    expect doubt >= rows.count(row => not row.is_certain)

    var names = who.map(name => listed.filter(it => it.lower_ascii() == name)[0]).sorted()
    names.grow_to(5, "")
    figures = "{rows.size},{doubt},{F64(time) / 10.0},{scored},{allowed},{scored - allowed}"
    lines.push(
      (allowed - scored, -time, names, "{games[0].name()},{kind},{figures},{names.join(",")}")
    )
  }

  lines.sorted().map(line => copy line.3)
}

test "a season's rows are its games' own, added up" (seed: u32, only_clean: Bool) {
  var rng = random.new(seed)
  games = random_games(edit rng)
  var counted =
    games.flat_map(game => Team.all.map(team => Played { game, analysis: analyze(game), team }))
  if only_clean {
    counted.retain(it => it.analysis.are_points_certain and it.rows("unestablished").is_empty())
  }

  var expected = List<Text>()
  teams = counted.group_by(it => it.name().lower_ascii()).values()
  for played in teams.sorted_by(it => (-it.size, it[0].name())) {
    for kind in ["player", "lineup", "unestablished", "total"] {
      expected += expected_lines(played, kind)
    }
  }

  printed = season_report.spreadsheet(season_of(games, only_clean))
  expect printed.lines()[1..].map(line => "{line}") == expected
}

fn figures(teams: [TeamSeason]) -> Set<Text> {
  Set.of(
    teams.flat_map(
      team => team.rows.map(
        row => "{team.name.lower_ascii()} {row.subject} {row.games} {row.doubt} {row.tally}"
      )
    )
  )
}

test "no figure depends on the order of the logs" (seed: u32, only_clean: Bool) {
  var rng = random.new(seed), games = random_games(edit rng)
  in_order = figures(season_of(games, only_clean))
  rng.shuffle(edit games)
  expect figures(season_of(games, only_clean)) == in_order
}

test "a team's lineups add up to its total, which is its final scores unless it's marked" (
  seed: u32,
) {
  var rng = random.new(seed)
  games = random_games(edit rng)
  for team in season_of(games, false) {
    var lineups = Tally {}, finals = Tally {}
    for row in team.rows {
      if row.subject.kind is :lineup | :unestablished { lineups.add(row.tally) }
    }

    for game in games {
      side =
        Team.all.first_where(it => game.names.of(it).equals_no_case_ascii(team.name)) else continue
      (scored, allowed) = (game.final.of(side).points, game.final.of(side.opponent()).points)
      finals.add(Tally { time: 2 * 9 * 600, scored, allowed })
    }

    total = team.rows[team.rows.size - 1]
    expect total.tally == lineups and (total.tally == finals or total.doubt > 0)
  }
}
