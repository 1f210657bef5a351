// The places where a log leaves a gap or contradicts itself.
import ./game { FoulKind, PerTeam, Play, Player, Team }
import ./team_names { TeamNames }

pub data Finding { line: Int, period: Int, team: Team, problem: Problem }

// A player who was on the court when a period opened, and the line that shows it.
pub data Opener { player: Player, line: Int }

// A player who's on the court, or comes in, after the line that ejects them.
pub data Ejected { player: Player, line: Int, comes_in: Bool }

pub type Problem =
  | too_few_openers(List<Opener>)
  | too_many_openers(List<Opener>)
  | not_on_court(Player)
  | already_on_court(Player)
  | on_after_ejection(List<Ejected>)
  // These two are the rows by which the other team's dispute spreads to this one.
  | opponent_plays_late(Player)
  | opponent_subs_namesake(Player)
  | free_throw_not_awarded(FoulKind)
  | free_throw_not_taken(FoulKind)
  | wrong_final_score(stated: Int, from_plays: Int)
  | clash(Clash)

// What only contradicts the log because `--rename` makes one player of several names.
pub type Clash =
  | on_together(List<Player>)  // They're in one stint, which loses its five.
  | overlapping(List<Player>)  // They meet at a play, which may cost no stint its five.
  | ejected_as_another(player: Player, ejection_line: Int)

pub fn Finding.at(play: Play, team: Team, take problem: Problem) -> Finding {
  Finding { line: play.line, period: play.period, team, problem }
}

pub spec fn names_line(findings: [Finding], team: Team, line: Int) -> Bool {
  any finding in findings { finding.team == team and finding.line == line }
}

// Says what's wrong and what it costs the report.
pub fn Finding.describe(self, teams: PerTeam<TeamNames>) -> Text {
  (names, opponents) = (teams.of(@team), teams.of(@team.opponent()))
  disputed = "so none of its players in period {@period} is established"
  detail = match @problem {
    :too_few_openers([]) => "the log shows none of the five who opened period {@period}"
    :too_few_openers(openers) =>
      "the log shows only {openers.size} of the five who opened period {@period}: "
        + list(openers, names)
    :too_many_openers(openers) =>
      "{openers.size} players act or leave without being subbed in, {disputed}: "
        + list(openers, names)
    :not_on_court(player) => "{names.spell(player)} acts or leaves while on the bench, {disputed}"
    :already_on_court(player) => "{names.spell(player)} comes in while on the court, {disputed}"
    :on_after_ejection(ejected) => {
      first = ejected.min_by(it => (it.comes_in, names.spell(it.player)))
        else panic("the problem is about someone")
      "{names.spell(first.player)} is on the court after being ejected at line {first.line}, "
        + disputed
    }
    :opponent_plays_late(player) =>
      "its substitution at this time may belong after this play by its opponent "
        + "{opponents.spell(player)}, who's on the bench, {disputed}"
    :opponent_subs_namesake(player) =>
      "this substitution for {opponents.spell(player)} may be its own, and not its disputed "
        + "opponent's, {disputed}"
    :free_throw_not_awarded(kind) =>
      "no earlier {kind.name} foul at this clock time awards this free throw, {uncredited(kind)}"
    :free_throw_not_taken(kind) =>
      "not all the free throws for this foul are taken at its clock time, {uncredited(kind)}"
    :wrong_final_score(stated, from_plays) =>
      "the final score is {stated}, but the plays add up to {from_plays}"
    :clash(clash) => clash.describe(names)
  }

  "line {@line}: {names.team}: {detail}"
}

fn Clash.describe(self, names: TeamNames) -> Text {
  unestablished = "so their five isn't established"
  match self {
    :on_together(players) =>
      "{join(players, names)} are on the court together, but --rename makes them one player, "
        + unestablished
    :overlapping(players) =>
      "{join(players, names)} are on the court together or change places, but --rename makes them "
        + "one player, so its players and lineups are in doubt"
    :ejected_as_another(player, ejection_line) =>
      "{names.spell(player)} is on the court, but --rename makes them the player who was ejected "
        + "at line {ejection_line}, {unestablished}"
  }
}

fn join(players: [Player], names: TeamNames) -> Text {
  players.map(player => names.spell(player)).join(" and ")
}

fn list(openers: [Opener], names: TeamNames) -> Text {
  openers.map(opener => "{names.spell(opener.player)} (line {opener.line})").join(", ")
}

fn uncredited(kind: FoulKind) -> Text {
  "so its free throws for {kind.name} fouls at that time count for no player"
}
