// Adds up many games for each team.
import ./analysis { analyze }
import ./findings { Finding }
import ./game { FinalScore, Game, PerTeam, Player, Team, is_whole_game }
import ./names
import ./sides { NameKey, Side, Subject }
import ./totals { Tally }

// What a season keeps of one log.
pub data Entry {
  log: Text,  // Its name, as typed.
  names: PerTeam<Text>,
  final: PerTeam<FinalScore>,
  findings: List<Finding>,
  sides: PerTeam<Side>,
}

pub fn Entry.of(log: Str, game: Game) -> Entry {
  proved require is_whole_game(game.plays)

  // The sides go by keys, but a problem has to name players as its own log spells them.
  findings = analyze(game).findings
  Entry { log, names: game.names, final: game.final, findings, sides: sides.of(game) }
}

pub fn has_problems(entries: [Entry]) -> Bool {
  entries.any(entry => not entry.findings.is_empty())
}

pub fn counted_sides(entries: [Entry], only_clean: Bool) -> List<Side> {
  entries
    .flat_map(entry => Team.all.map(team => copy entry.sides.of(team)))
    .filter(side => not side.is_left_out(only_clean))
}

pub data Row {
  subject: Subject,
  players: List<Player>,  // As the season spells them, in order of that spelling.
  games: Int,             // How many games have the row.
  doubt: Int,             // How many would mark it, whether they have it or not.
  tally: Tally,
}

// The rows are in order of kind, and each kind has the best plus-minus first.
pub data TeamSeason { name: Text, games: Int, rows: List<Row> }

data Sum { games: Int = 0, tally: Tally = Tally {} }

// The teams with the most games come first.
pub fn add_up(counted: [Side]) -> List<TeamSeason> {
  by_team = counted.group_by(side => names.key(side.team))
  by_team.map((_, games) => add_up_team(games)).sorted_by(team => (-team.games, team.name[..]))
}

fn add_up_team(games: [Side]) -> TeamSeason {
  require games.size > 0

  spellings = first_spellings(games)
  rows = sums_of(games).map((subject, sum) => Row {
    subject,
    players: subject.players.map(key => spellings[key]).sorted(),
    games: sum.games,
    doubt: games.count(side => side.marks(subject)),
    tally: sum.tally,
  })

  TeamSeason { name: games[0].team, games: games.size, rows: ranked(rows) }
}

fn sums_of(games: [Side]) -> Map<Subject, Sum> {
  var sums = Map<Subject, Sum>()
  for side in games {
    for figure in side.figures {
      edit sum = sums.get_or_insert(figure.subject, Sum {})
      sum.games += 1
      sum.tally.add(figure.tally)
    }
  }

  sums
}

fn first_spellings(games: [Side]) -> Map<NameKey, Player> {
  var spellings = Map<NameKey, Player>()
  for side in games {
    for key, player in side.spellings {
      if not spellings.has(key) { spellings[key] = player }
    }
  }

  spellings
}

fn ranked(rows: [Row]) -> List<Row> {
  rows.sorted_by(
    row => (Int(row.subject.kind), -row.tally.plus_minus(), -row.tally.time, row.players[..])
  )
}
