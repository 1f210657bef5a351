// One team's part in one game, in terms that match from log to log.
import ./analysis { Analysis, analyze }
import ./game { Action, Game, PerTeam, Play, Player, Team, is_whole_game }
import ./names
import ./totals { Doubts, Tally }

// A name's `names.key`, which is the same however a log spells it.
pub type NameKey = Text

// The kinds of row in a team's tables, in their order.
pub type Kind = player | lineup | unestablished | total

// Who a row is about. A lineup's players are in order, so that it has one Subject.
pub data Subject { kind: Kind, players: List<NameKey> = [] }

pub data Figure { subject: Subject, tally: Tally }

pub type Side {
  pub readonly team: Text,
  pub readonly figures: List<Figure>,  // The rows that the game's own report has for the team.
  pub readonly spellings: Map<NameKey, Player>,  // Of the players who have a row.
  doubts: Doubts,
}

pub fn of(game: Game) -> PerTeam<Side> {
  proved require is_whole_game(game.plays)

  keyed = Game { ..game, plays: game.plays.map(play => with_keys(play)) }
  analysis = analyze(keyed)
  PerTeam {
    first: Side.of(keyed, analysis, :first, spellings_in(game.plays, :first)),
    second: Side.of(keyed, analysis, :second, spellings_in(game.plays, :second)),
  }
}

fn Side.of(
  game: Game,
  analysis: Analysis,
  team: Team,
  take spellings: Map<NameKey, Player>,
) -> Side {
  own = totals.add_up(game, analysis, team)
  var figures = figures_of(:player, own.players) + figures_of(:lineup, own.lineups)
  if own.unestablished is some(tally) {
    figures.push(Figure { subject: Subject { kind: :unestablished }, tally })
  }

  figures.push(Figure {
    subject: Subject { kind: :total },
    tally: totals.tally_all(analysis.stints, team),
  })

  Side { team: game.names.of(team), figures, spellings, doubts: Doubts.of(game, analysis, team) }
}

// Whether `--clean` leaves this game out of the team's tables.
pub fn Side.is_left_out(self, only_clean: Bool) -> Bool { only_clean and not @doubts.is_empty() }

// Whether the game's report would mark this row, whether or not it has it.
pub fn Side.marks(self, subject: Subject) -> Bool {
  match subject.kind {
    :player => subject.players.any(player => @doubts.marks_player(player))
    :lineup => @doubts.marks_lineup(subject.players)
    :unestablished | :total => not @doubts.are_points_certain
  }
}

fn figures_of(kind: Kind, listed: [totals.Total]) -> List<Figure> {
  listed.map(it => Figure { subject: Subject { kind, players: it.players }, tally: it.tally })
}

fn with_keys(play: Play) -> Play {
  action: Action = match play.action {
    :substitution(enters) => :substitution(names.key(enters))
    :ejection(ejected) => :ejection(names.key(ejected))
    :basket(_) | :free_throw(_, _) | :foul(_, _) | :other => play.action
  }

  Play { ..play, player: play.player.map(name => names.key(name)), action }
}

// Someone who's only ejected, from the bench, has no row.
fn spellings_in(plays: [Play], team: Team) -> Map<NameKey, Player> {
  var listed = Set<Player>()
  for play in plays {
    if play.team != team { continue }
    if play.player is some(player) { listed.add(player) }
    if play.action is :substitution(enters) { listed.add(enters) }
  }

  Map.of(listed.keys(), player => (names.key(player), player))
}
