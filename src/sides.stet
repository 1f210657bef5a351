// One team's part in one game, in terms that match from log to log.
import ./analysis { Analysis }
import ./clashes
import ./findings { Finding }
import ./game { Game, Player, Team }
import ./merging
import ./names { NameKey }
import ./renames { Renames, Renaming }
import ./stints { points_in }
import ./totals {
  Doubts, Tally, Total, Totals, are_in_game, is_lineup_in_doubt, is_player_in_doubt, is_tally_of,
}

// The kinds of row in a team's tables, in their order.
pub type Kind = player | lineup | unestablished | total

// Who a row is about. A lineup's players are in order, so that it has one Subject.
pub data Subject { kind: Kind, players: List<Player> = [] }

pub data Figure { subject: Subject, tally: Tally }

pub type Side {
  pub readonly team: Text,
  pub readonly team_key: NameKey,
  pub readonly figures: List<Figure>,  // The rows that the game's own report has for the team.
  pub readonly spellings: Map<Player, Text>,  // Of the players who have a row.
  doubts: Doubts,
  pub readonly clashes: List<Finding>,  // Where `--rename` clashes with the log.
  pub readonly final_margin: Int,
}
  // The lineups, with the unestablished fives, add up to the total. Unless that's marked, it's the
  // final margin.
  claim lineups_margin(@figures) == total_margin(@figures)
  claim not @doubts.are_points_certain or total_margin(@figures) == @final_margin

pub spec fn lineups_margin(figures: [Figure]) -> Int {
  figures.sum(it => if it.subject.kind is :lineup | :unestablished { it.tally.margin() } else { 0 })
}

pub spec fn total_margin(figures: [Figure]) -> Int {
  figures.sum(it => if it.subject == (Subject { kind: :total }) { it.tally.margin() } else { 0 })
}

// The game's own report has this row, with this tally.
spec fn is_listed(figure: Figure, own: Totals, analysis: Analysis, team: Team) -> Bool {
  players = figure.subject.players
  match figure.subject.kind {
    :player => any total in own.players { total.players == players and total.tally == figure.tally }
    :lineup => any total in own.lineups { total.players == players and total.tally == figure.tally }
    :unestablished => players.is_empty() and own.unestablished == figure.tally
    :total => players.is_empty() and is_tally_of(figure.tally, analysis.stints, team, [])
  }
}

spec fn times_listed(subject: Subject, own: Totals) -> Int {
  match subject.kind {
    :player => own.players.count(total => total.players == subject.players)
    :lineup => own.lineups.count(total => total.players == subject.players)
    :unestablished => Int(subject.players.is_empty() and own.unestablished is not none)
    :total => Int(subject.players.is_empty())
  }
}

// It has each row of the game's own report, and no other, and it has that game's doubts.
spec fn Side.is_of(self, game: Game, analysis: Analysis, own: Totals, team: Team) -> Bool {
  (every figure in @figures { is_listed(figure, own, analysis, team) })
    and (every subject: Subject {
      @figures.count(it => it.subject == subject) == times_listed(subject, own)
    })
    and @doubts.are_of(game, analysis, team)
    and @team == game.names.of(team).team
    and @final_margin == game.final.of(team).points - game.final.of(team.opponent()).points
}

pub spec fn Side.has_no_old(self, renaming: Renaming) -> Bool {
  every figure in @figures {
    every key in figure.subject.players { not renaming.is_old(key) }
  }
}

// Points that are certain add up to the final score.
pub spec fn are_points_sound(game: Game, analysis: Analysis) -> Bool {
  every scorer: Team {
    not analysis.are_points_certain
      or points_in(analysis.stints, scorer) == game.final.of(scorer).points
  }
}

pub fn Side.of(game: Game, analysis: Analysis, team: Team, renames: Renames) -> Side {
  proved require are_points_sound(game, analysis)

  // A team that no `--rename` is for has its game's own rows and doubts, whatever is renamed in
  // others.
  claim if renames.of(game.names.of(team).team_key) is none
      and totals.add_up(game, analysis, team) returns own {
    result.is_of(game, analysis, own, team) and result.clashes.is_empty()
  }

  // Any other has those of the merged game, in which no row has an OLD.
  claim if renames.of(game.names.of(team).team_key) is some(renaming)
      and merging.merge(game, analysis, team, renaming) returns merged
      and clashes.find(game, analysis, merged, team, renaming) returns found
      and totals.add_up(merged.game, merged.analysis, team) returns own {
    result.is_of(merged.game, merged.analysis, own, team) and identical(result.clashes, found)
  }

  claim if renames.of(game.names.of(team).team_key) is some(renaming) {
    result.has_no_old(renaming)
  }

  renaming =
    renames.of(game.names.of(team).team_key) else return summarize(game, analysis, team, [])
  merged = merging.merge(game, analysis, team, renaming)
  found = clashes.find(game, analysis, merged, team, renaming)
  summarize(merged.game, merged.analysis, team, found)
}

// Keeps the team's rows and doubts, as the game's own report would have them.
fn summarize(game: Game, analysis: Analysis, team: Team, take found: List<Finding>) -> Side {
  proved require are_points_sound(game, analysis)

  claim if totals.add_up(game, analysis, team) returns listed {
    result.is_of(game, analysis, listed, team)
  }

  claim identical(result.clashes, found)

  // Its rows only have players who are in the game.
  claim every figure in result.figures { are_in_game(figure.subject.players, game, analysis, team) }

  own = totals.add_up(game, analysis, team)
  var figures = figures_of(:player, own.players) + figures_of(:lineup, own.lineups)
  if own.unestablished is some(tally) {
    figures.push(Figure { subject: Subject { kind: :unestablished }, tally })
  }

  figures.push(Figure {
    subject: Subject { kind: :total },
    tally: totals.tally_all(analysis.stints, team),
  })

  prove lineups_margin(figures) == total_margin(figures)
  prove every subject: Subject {
    figures.count(it => it.subject == subject) == times_listed(subject, own)
  }

  final_margin = game.final.of(team).points - game.final.of(team.opponent()).points
  Side {
    team: game.names.of(team).team,
    team_key: game.names.of(team).team_key,
    figures,
    spellings: Map.of(own.players, total => (total.players[0], total.spellings[0])),
    doubts: Doubts.of(game, analysis, team),
    clashes: found,
    final_margin,
  }
}

// Whether `--clean` leaves this game out of the team's tables.
pub fn Side.is_left_out(self, only_clean: Bool) -> Bool {
  claim every game: Game, analysis: Analysis, team: Team {
    if @doubts.are_of(game, analysis, team) {
      result
        == (only_clean
          and (not analysis.are_points_certain
            or not @clashes.is_empty()
            or any stint in analysis.stints { not stint.fives.of(team).is_complete() }))
    }
  }

  only_clean and not (@doubts.is_empty() and @clashes.is_empty())
}

// Whether the game's report would mark this row, whether or not it has it. Like a dispute, a clash
// marks every player and lineup, since nothing shows which of the log's rows is wrong.
pub fn Side.marks(self, subject: Subject) -> Bool {
  claim every game: Game, analysis: Analysis, team: Team {
    if @doubts.are_of(game, analysis, team) {
      result == match subject.kind {
        :player => not @clashes.is_empty()
          or any player in subject.players { is_player_in_doubt(player, game, analysis, team) }
        :lineup =>
          not @clashes.is_empty() or is_lineup_in_doubt(subject.players, game, analysis, team)
        :unestablished | :total => not analysis.are_points_certain
      }
    }
  }

  match subject.kind {
    :player | :lineup if not @clashes.is_empty() => true
    :player => subject.players.any(player => @doubts.marks_player(player))
    :lineup => @doubts.marks_lineup(subject.players)
    :unestablished | :total => not @doubts.are_points_certain
  }
}

fn figures_of(kind: Kind, listed: [Total]) -> List<Figure> {
  claim every subject: Subject {
    result.count(it => it.subject == subject)
      == if subject.kind == kind {
        listed.count(total => total.players == subject.players)
      } else {
        0
      }
  }

  claim if kind == :player { lineups_margin(result) == 0 and total_margin(result) == 0 }
  claim if kind == :lineup {
    lineups_margin(result) == listed.sum(total => total.tally.margin())
      and total_margin(result) == 0
  }

  listed.map(it => Figure { subject: Subject { kind, players: it.players }, tally: it.tally })
}
