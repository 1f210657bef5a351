// Adds up many games for each team.
part proofs/season

import ./analysis { analyze }
import ./findings { Finding }
import ./game { FinalScore, PerTeam, Player, Team, is_whole_game }
import ./log { Contents }
import ./names { NameKey }
import ./renames { Renames, Renaming }
import ./sides { Figure, Side, Subject, lineups_margin, total_margin }
import ./team_names { TeamNames }
import ./totals { Tally }

// What a season keeps of one log.
pub data Entry {
  log: Text,  // Its name, as typed.
  names: PerTeam<TeamNames>,
  final: PerTeam<FinalScore>,
  findings: List<Finding>,
  sides: PerTeam<Side>,
}

pub fn Entry.of(log: Str, contents: Contents, renames: Renames) -> Entry {
  proved require is_whole_game(contents.game.plays)
  claim every team: Team {
    if analyze(contents.game) returns found
        and Side.of(contents.game, found, team, renames) returns side {
      identical(result.sides.of(team), side)
    }
  }

  // It has the log's own problems and the renames' clashes, and without those just the log's.
  claim if analyze(contents.game) returns found {
    spec clashes = result.sides.first.clashes + result.sides.second.clashes
    is_permutation(result.findings, found.findings + clashes)
      and (not clashes.is_empty() or identical(result.findings, found.findings))
  }

  game = contents.game
  analysis = analyze(game)
  first = Side.of(game, analysis, :first, renames)
  second = Side.of(game, analysis, :second, renames)
  findings = analysis.findings + first.clashes + second.clashes
  Entry {
    log,
    names: game.names,
    final: game.final,
    findings: findings.sorted_by(finding => finding.line),
    sides: PerTeam { first, second },
  }
}

pub fn has_problems(entries: [Entry]) -> Bool {
  entries.any(entry => not entry.findings.is_empty())
}

pub fn counted_sides(entries: [Entry], only_clean: Bool) -> List<Side> {
  claim identical(
    result,
    entries
      .flat_map(entry => [entry.sides.first, entry.sides.second])
      .filter(side => not side.is_left_out(only_clean)),
  )

  entries
    .flat_map(entry => Team.all.map(team => copy entry.sides.of(team)))
    .filter(side => not side.is_left_out(only_clean))
}

pub data Row {
  subject: Subject,
  spellings: List<Text>,  // As the season spells them, in order of that spelling.
  games: Int,             // How many games have the row.
  doubt: Int,             // How many would mark it, whether they have it or not.
  tally: Tally,
}

// The rows are in order of kind, and each kind has the best plus-minus first.
pub data TeamSeason { key: NameKey, name: Text, games: Int, rows: List<Row> }

data Sum { games: Int = 0, tally: Tally = Tally {} }

// The columns that are added up.
type Column = games | time | scored | allowed

spec fn amount(games: Int, tally: Tally, column: Column) -> Int {
  match column {
    :games => games
    :time => tally.time
    :scored => tally.scored
    :allowed => tally.allowed
  }
}

spec fn in_game(figures: [Figure], subject: Subject, column: Column) -> Int {
  figures.sum(it => if it.subject == subject { amount(1, it.tally, column) } else { 0 })
}

spec fn in_games(games: [Side], subject: Subject, column: Column) -> Int {
  games.sum(side => in_game(side.figures, subject, column))
}

spec fn games_of(counted: [Side], key: NameKey) -> [Side] {
  counted.filter(side => side.team_key == key)
}

spec fn is_row_of(row: Row, games: [Side]) -> Bool {
  row.doubt == games.count(side => side.marks(row.subject)) and every column: Column {
    amount(row.games, row.tally, column) == in_games(games, row.subject, column)
  }
}

spec fn margin_of_lineups(rows: [Row]) -> Int {
  rows.sum(row => if row.subject.kind is :lineup | :unestablished { row.tally.margin() } else { 0 })
}

// It has one row for each that any of the games has, with the sum of their figures and doubts.
spec fn is_season_of(team: TeamSeason, games: [Side]) -> Bool {
  team.games == games.size
    and (every row in team.rows { is_row_of(row, games) })
    and (every subject: Subject {
      team.rows.count(row => row.subject == subject) == Int(in_games(games, subject, :games) > 0)
    })
    and margin_of_lineups(team.rows) == games.sum(side => lineups_margin(side.figures))
}

// The teams with the most games come first.
pub fn add_up(counted: [Side]) -> List<TeamSeason> {
  claim every team in result { is_season_of(team, games_of(counted, team.key)) }
  claim every key: NameKey {
    result.count(team => team.key == key) == Int(any side in counted { side.team_key == key })
  }

  by_team = counted.group_by(side => copy side.team_key)
  var teams = List<TeamSeason>()
  for key, games in by_team {
    invariant every team in teams { is_season_of(team, games_of(counted, team.key)) }
    invariant every other: NameKey {
      teams.count(team => team.key == other) == Int(by_team.has(other) and not _rest.has(other))
    }

    teams.push(add_up_team(key, games))
  }

  teams.sorted_by(team => (-team.games, team.name[..]))
}

fn add_up_team(key: NameKey, games: [Side]) -> TeamSeason {
  require games.size > 0
  claim is_season_of(result, games) and result.key == key

  spellings = first_spellings(games)
  sums = sums_of(games)
  var rows = List<Row>()
  for subject, sum in sums {
    invariant every row in rows { is_row_of(row, games) }
    invariant every other: Subject {
      rows.count(row => row.subject == other) == Int(sums.has(other) and not _rest.has(other))
    }

    invariant margin_of_lineups(rows) == summed_lineups(sums.entry_list()[..rows.size])

    rows.push(Row {
      subject,
      spellings: subject.players.map(player => spellings[player]).sorted(),
      games: sum.games,
      doubt: games.count(side => side.marks(subject)),
      tally: sum.tally,
    })
  }

  TeamSeason { key, name: games[0].team, games: games.size, rows: ranked(rows) }
}

fn sums_of(games: [Side]) -> Map<Subject, Sum> {
  claim every subject: Subject, column: Column {
    summed(result, subject, column) == in_games(games, subject, column)
  }

  claim every _, sum in result { sum.games > 0 }
  claim summed_lineups(result.entry_list()) == games.sum(side => lineups_margin(side.figures))

  var sums = Map<Subject, Sum>()
  for done, side in games {
    invariant every subject: Subject, column: Column {
      summed(sums, subject, column) == in_games(games[..done], subject, column)
    }

    invariant every _, sum in sums { sum.games > 0 }
    invariant summed_lineups(sums.entry_list())
      == games[..done].sum(it => lineups_margin(it.figures))

    for at, figure in side.figures {
      invariant every subject: Subject, column: Column {
        summed(sums, subject, column)
          == in_games(games[..done], subject, column) + in_game(side.figures[..at], subject, column)
      }

      invariant every _, sum in sums { sum.games > 0 }
      invariant summed_lineups(sums.entry_list())
        == games[..done].sum(it => lineups_margin(it.figures)) + lineups_margin(side.figures[..at])

      edit sum = sums.get_or_insert(figure.subject, Sum {})
      sum.games += 1
      sum.tally.add(figure.tally)
    }
  }

  sums
}

fn first_spellings(games: [Side]) -> Map<Player, Text> {
  var spellings = Map<Player, Text>()
  for side in games {
    for player, spelling in side.spellings {
      if not spellings.has(player) { spellings[player] = spelling }
    }
  }

  spellings
}

fn ranked(rows: [Row]) -> List<Row> {
  claim is_permutation(result, rows)

  rows.sorted_by(
    row => (Int(row.subject.kind), -row.tally.plus_minus(), -row.tally.time, row.spellings[..])
  )
}

// However the games are ordered, a team's row has the same figures and the same doubt.
pub proof fn order_changes_no_figure(counted: [Side], reordered: [Side], key: NameKey, row: Row) {
  require is_permutation(counted, reordered)
  claim is_row_of(row, games_of(counted, key)) == is_row_of(row, games_of(reordered, key))
  claim in_games(games_of(counted, key), row.subject, :games)
    == in_games(games_of(reordered, key), row.subject, :games)
}

// One game's doubt is never lost among the others.
pub proof fn any_doubt_marks_a_row(row: Row, games: [Side]) {
  require is_row_of(row, games)
  claim (row.doubt != 0) == any side in games { side.marks(row.subject) }
}

// A team's lineups, with its unestablished fives, add up to its total. Unless that's marked, it's
// the sum of the team's final margins.
pub proof fn lineups_add_up(team: TeamSeason, games: [Side], total: Row) {
  require is_season_of(team, games), team.rows.has(total), total.subject == Subject { kind: :total }
  claim margin_of_lineups(team.rows) == total.tally.margin()
  claim total.doubt != 0 or total.tally.margin() == games.sum(side => side.final_margin)

  totals_are_margins(games)
}

// Adding up games that have no OLD makes no row for one.
pub proof fn no_row_has_an_old_name(team: TeamSeason, games: [Side], renaming: Renaming, row: Row) {
  require is_season_of(team, games), team.rows.has(row)
  require every side in games { side.has_no_old(renaming) }
  claim every key in row.subject.players { not renaming.is_old(key) }

  prove in_games(games, row.subject, :games) > 0
}
