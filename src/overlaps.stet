// Finds where a renaming has one player on the court twice. It goes play by play, since a five
// that's on for no time and no points has no stint.
import ./court { is_contradicted, is_on }
import ./ejections { Ejections }
import ./findings { Finding }
import ./game { Play, Player, Team }
import ./names { NameKey }
import ./renames { Renaming }

spec fn are_one_player(one: NameKey, other: NameKey, renaming: Renaming) -> Bool {
  one != other and renaming.key_for(one) == renaming.key_for(other)
}

// As this play begins, a player is on under one name, and is on or comes in under another.
spec fn overlaps_at(period: [Play], team: Team, renaming: Renaming, at: Int) -> Bool {
  require 0 <= at < period.size

  any one: NameKey, other: NameKey {
    are_one_player(one, other, renaming)
      and is_on(period, team, one, at)
      and (is_on(period, team, other, at) or period[at].brings_in(team, other))
  }
}

// Rows that contradict each other don't show who's on, and have their own problem.
pub spec fn has_overlap(plays: [Play], period: [Play], team: Team, renaming: Renaming) -> Bool {
  opaque
  not is_contradicted(plays, period, team)
    and any at in 0..period.size { overlaps_at(period, team, renaming, at) }
}

// The period's players have to go by their keys. `spellings` has the log's own.
pub fn find(
  period: [Play],
  team: Team,
  ejections: Ejections,
  renaming: Renaming,
  spellings: Map<NameKey, Player>,
) -> Finding? {
  require period.size > 0
  claim (result is not none) == has_overlap(ejections.plays, period, team, renaming)

  // It names the line of the first.
  claim if result is some(finding) {
    finding.team == team and any at, play in period {
      play.line == finding.line
        and overlaps_at(period, team, renaming, at)
        and every earlier in 0..at { not overlaps_at(period, team, renaming, earlier) }
    }
  }

  fives = court.follow(period, team, ejections).fives
  if fives[0] is :disputed(_) { return none }
  for at, play in period {
    invariant every earlier in 0..at { not overlaps_at(period, team, renaming, earlier) }

    if at > 0 and not play.is_sub_by(team) { continue }
    var keys = fives[at].names()
    if play.team == team and play.action is :substitution(enters) { keys.push(enters) }
    if two_of_one_player(keys, renaming) is some((one, other)) {
      return Finding.at(play, team, :overlaps_as_two(spellings[one], spellings[other]))
    }
  }

  none
}

fn two_of_one_player(keys: [NameKey], renaming: Renaming) -> (NameKey, NameKey)? {
  claim if result is some((one, other)) {
    keys.has(one) and keys.has(other) and are_one_player(one, other, renaming)
  } else {
    every one in keys {
      every other in keys { not are_one_player(one, other, renaming) }
    }
  }

  for key in keys {
    player = renaming.key_for(key)
    if keys.first_where(it => it != key and renaming.key_for(it) == player) is some(other) {
      return (key, other)
    }
  }

  none
}
