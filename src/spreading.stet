// A team's dispute spreads to the other team by a row that may have changed its figures too.
import ./clock
import ./findings { Finding }
import ./game { Play, Player, Team }
import ./given_names { GivenNames, is_given }

// Before the play at `at`, the player was subbed out and hasn't come back.
spec fn has_left(period: [Play], team: Team, player: Player, at: Int) -> Bool {
  require 0 <= at <= period.size

  any exit in 0..at {
    period[exit].takes_out(team, player)
      and every later in exit..at { not period[later].brings_in(team, player) }
  }
}

// A basket, or a foul that awards free throws, by someone who has left, after the other team's
// substitution at the same clock time. It may really have come before that substitution.
spec fn is_late(period: [Play], team: Team, at: Int) -> Bool {
  require 0 <= at < period.size

  play = period[at]
  (play.action is :basket(_) or (play.action is :foul(_, awarded) and awarded > 0))
    and play.team == team
    and play.player is some(player)
    and has_left(period, team, player, at)
    and any earlier in 0..at {
      period[earlier].is_sub_by(team.opponent()) and period[earlier].clock == play.clock
    }
}

// A substitution that takes off a name that the game's plays also give the other team.
spec fn may_be_opponents(plays: [Play], play: Play, team: Team) -> Bool {
  play.is_sub_by(team) and play.player is some(player) and is_given(plays, team.opponent(), player)
}

// The team's play is late, or is a substitution that may be the other team's.
pub spec fn spreads_dispute(plays: [Play], period: [Play], team: Team, at: Int) -> Bool {
  require 0 <= at < period.size

  is_late(period, team, at) or may_be_opponents(plays, period[at], team)
}

pub spec fn is_first_to_spread(plays: [Play], period: [Play], team: Team, at: Int) -> Bool {
  0 <= at < period.size
    and spreads_dispute(plays, period, team, at)
    and every earlier in 0..at { not spreads_dispute(plays, period, team, earlier) }
}

// The other team's problem at the first of this team's plays that spreads its dispute.
pub fn find(period: [Play], team: Team, given: GivenNames) -> Finding? {
  claim (result is not none)
    == any at in 0..period.size { spreads_dispute(given.plays, period, team, at) }
  claim if result is some(finding) {
    finding.team == team.opponent() and every at, play in period {
      if is_first_to_spread(given.plays, period, team, at) { finding.line == play.line }
    }
  }

  var benched = Set<Player>(), opponent_subs = Set<clock.Reading>()
  for at, play in period {
    invariant every earlier in 0..at { not spreads_dispute(given.plays, period, team, earlier) }
    invariant every player: Player { benched.has(player) == has_left(period, team, player, at) }
    invariant every reading: clock.Reading {
      opponent_subs.has(reading) == any earlier in 0..at {
        period[earlier].is_sub_by(team.opponent()) and period[earlier].clock == reading
      }
    }

    if play.is_sub_by(team.opponent()) { opponent_subs.add(play.clock) }
    if play.team != team { continue }
    player = play.player else continue
    match play.action {
      :substitution(_) if given.has(team.opponent(), player) =>
        return Finding.at(play, team.opponent(), :opponent_subs_namesake(player))
      :substitution(enters) => {
        benched.add(player)
        benched.swap_remove(enters)
      }
      :basket(_) | :foul(_, 1..=3) if benched.has(player) and opponent_subs.has(play.clock) =>
        return Finding.at(play, team.opponent(), :opponent_plays_late(player))
      :basket(_) | :foul(_, _) | :free_throw(_, _) | :ejection(_) | :other => {}
    }
  }

  none
}
