// Says when a renaming clashes with a log. There are two ways. A stint may lose a player, who's in
// it under two names or was ejected under another. Or two of a player's names may overlap, which
// needn't show in any stint, since a five that's on for no time and no points has none.
import ./analysis { Analysis }
import ./court { Five, is_contradicted, is_on }
import ./ejections { Ejections }
import ./findings { Clash, Finding }
import ./game { Game, Play, Player, Team }
import ./merging { Merged }
import ./renames { Renaming }
import ./stints { Stint }

spec fn keeps_counts(merged: [Stint], own: [Stint], team: Team) -> Bool {
  every at, stint in merged {
    at < own.size and count(stint.fives.of(team)) >= count(own[at].fives.of(team))
  }
}

spec fn are_one_player(one: Player, other: Player, renaming: Renaming) -> Bool {
  one != other and renaming.key_for(one) == renaming.key_for(other)
}

// As this play begins, a player is on under one name, and is on or comes in under another.
spec fn overlaps_at(period: [Play], team: Team, renaming: Renaming, at: Int) -> Bool {
  require 0 <= at < period.size

  any one: Player, other: Player {
    are_one_player(one, other, renaming)
      and is_on(period, team, one, at)
      and (is_on(period, team, other, at) or period[at].brings_in(team, other))
  }
}

// Rows that contradict each other don't show who's on, and have their own problem.
spec fn has_overlap(plays: [Play], period: [Play], team: Team, renaming: Renaming) -> Bool {
  opaque
  not is_contradicted(plays, period, team)
    and any at in 0..period.size { overlaps_at(period, team, renaming, at) }
}

// The first clash in each period. `merged` is the game after the renaming.
pub fn find(
  game: Game,
  analysis: Analysis,
  merged: Merged,
  team: Team,
  renaming: Renaming,
) -> List<Finding> {
  require merged.analysis.stints.size == analysis.stints.size

  // There's one exactly when some five ends up with fewer players, or a player's names overlap.
  claim result.is_empty()
    == (keeps_counts(merged.analysis.stints, analysis.stints, team)
      and every period in game.plays.chunks_by(play => play.period) {
        not has_overlap(game.plays, period, team, renaming)
      })

  periods = game.plays.chunks_by(play => play.period)
  losses = first_losses(analysis.stints, merged.analysis.stints, team, periods.size)
  (own_ejections, merged_ejections) = (Ejections.of(game.plays), Ejections.of(merged.game.plays))

  var clashes = List<Finding>()
  for at, period in periods {
    invariant clashes.is_empty() == every earlier in 0..at {
      losses[earlier] is none and not has_overlap(game.plays, periods[earlier], team, renaming)
    }

    loss = losses[at].map(stint => explain_loss(stint, period, team, merged_ejections, renaming))
    overlap = first_overlap(period, team, own_ejections, renaming)
    if first_of(loss, overlap) is some(clash) { clashes.push(clash) }
  }

  clashes
}

// At the same line it's the loss, since that says what it costs the stint.
fn first_of(take loss: Finding?, take overlap: Finding?) -> Finding? {
  if loss is some(lost) and overlap is some(brief) and brief.line < lost.line { return overlap }
  loss else overlap
}

// For each period, the first of the log's own stints that the renaming leaves with fewer players.
fn first_losses(own: [Stint], merged: [Stint], team: Team, periods: Size) -> List<Stint?> {
  require merged.size == own.size
  claim result.size == periods
  claim (every loss in result { loss is none }) == keeps_counts(merged, own, team)

  var losses = List<Stint?>.filled(periods, none)
  for at, stint in own {
    is_loss = count(merged[at].fives.of(team)) < count(stint.fives.of(team))
    if is_loss and losses[stint.period - 1] is none { losses[stint.period - 1] = stint }
  }

  losses
}

fn count(five: Five) -> Int {
  if five is :shown(players) { players.size } else { 0 }
}

// Says why the stint loses a player. `ejections` are those of the game after the renaming.
fn explain_loss(
  stint: Stint,
  period: [Play],
  team: Team,
  ejections: Ejections,
  renaming: Renaming,
) -> Finding {
  for new_key, keys in stint.fives.of(team).names().group_by(key => renaming.key_for(key)) {
    clash: Clash = if keys.size > 1 {
      :on_together(keys)
    } else {
      line = ejections.line_before(team, new_key, stint.elapsed_at_end(period)) else continue
      :ejected_as_another(keys[0], line)
    }

    return Finding.at(entrance(period, stint, team, keys), team, :clash(clash))
  }

  panic("a five only loses a player who's in it twice or was ejected")
}

// The play that brought the last of these players in for the stint, or else the period's start.
fn entrance(period: [Play], stint: Stint, team: Team, keys: [Player]) -> read Play {
  period.last_where(play => play.clock >= stint.from and keys.any(key => play.brings_in(team, key)))
    else period[0]
}

// The first play at which two of a player's names overlap. `ejections` are the log's own.
fn first_overlap(period: [Play], team: Team, ejections: Ejections, renaming: Renaming) -> Finding? {
  require period.size > 0
  claim (result is not none) == has_overlap(ejections.plays, period, team, renaming)

  // It names the line of the first.
  claim if result is some(finding) {
    finding.team == team and any at, play in period {
      play.line == finding.line
        and overlaps_at(period, team, renaming, at)
        and every earlier in 0..at { not overlaps_at(period, team, renaming, earlier) }
    }
  }

  fives = court.follow_own_rows(period, team, ejections).fives
  if fives[0] is :disputed(_) { return none }
  for at, play in period {
    invariant every earlier in 0..at { not overlaps_at(period, team, renaming, earlier) }

    if at > 0 and not play.is_sub_by(team) { continue }
    if two_of_one_player(fives[at].with_incoming(play, team), renaming) is some((one, other)) {
      return Finding.at(play, team, :clash(:overlapping([one, other])))
    }
  }

  none
}

fn two_of_one_player(keys: [Player], renaming: Renaming) -> (Player, Player)? {
  claim if result is some((one, other)) {
    keys.has(one) and keys.has(other) and are_one_player(one, other, renaming)
  } else {
    every one in keys {
      every other in keys { not are_one_player(one, other, renaming) }
    }
  }

  for key in keys {
    player = renaming.key_for(key)
    if keys.first_where(it => it != key and renaming.key_for(it) == player) is some(other) {
      return (key, other)
    }
  }

  none
}
