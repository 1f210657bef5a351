// The places where a log leaves a gap or contradicts itself.
import ./game { FoulKind, Play, Player, Team }

pub data Finding { line: Int, period: Int, team: Team, problem: Problem }

// A player who was on the court when a period opened, and the line that shows it.
pub data Opener { player: Player, line: Int }

pub type Problem =
  | too_few_openers(List<Opener>)
  | too_many_openers(List<Opener>)
  | not_on_court(Player)
  | already_on_court(Player)
  | free_throw_not_awarded(FoulKind)
  | free_throw_not_taken(FoulKind)
  | wrong_final_score(stated: Int, from_plays: Int)

pub fn Finding.at(play: Play, team: Team, take problem: Problem) -> Finding {
  Finding { line: play.line, period: play.period, team, problem }
}
