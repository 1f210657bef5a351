// Makes one player of each NEW and its OLDs, in a game that's already been worked out. Renaming the
// plays first would change who the log is taken to put on the court, and so its other figures.
import ./analysis { Analysis }
import ./court { Five }
import ./ejections { Ejections }
import ./findings { Finding, Problem }
import ./game { Game, Play, Player, Team }
import ./names { NameKey }
import ./overlaps { has_overlap }
import ./renames { Renaming }
import ./stints { Stint, points_in, points_with, time_with }

pub data Merged {
  game: Game,
  analysis: Analysis,
  // The first place in each period where the renaming has a player on twice, or after an ejection.
  clashes: List<Finding>,
}

spec fn keeps_counts(merged: [Stint], own: [Stint], team: Team) -> Bool {
  every at, stint in merged {
    at < own.size and count(stint.fives.of(team)) >= count(own[at].fives.of(team))
  }
}

// The game's players have to go by their keys. `spellings` has the log's own, for the clashes.
pub fn merge(
  game: Game,
  analysis: Analysis,
  team: Team,
  renaming: Renaming,
  spellings: Map<NameKey, Player>,
) -> Merged {
  claim result.game.names == game.names and result.game.final == game.final
  claim result.analysis.are_points_certain == analysis.are_points_certain
  claim every scorer: Team {
    points_in(result.analysis.stints, scorer) == points_in(analysis.stints, scorer)
  }

  // There's a clash exactly when some five ends up with fewer players, or a player's names overlap.
  claim result.analysis.stints.size == analysis.stints.size
  claim result.clashes.is_empty()
    == (keeps_counts(result.analysis.stints, analysis.stints, team)
      and every period in game.plays.chunks_by(play => play.period) {
        not has_overlap(game.plays, period, team, renaming)
      })

  // No OLD is left.
  claim every key: NameKey {
    if renaming.is_old(key) {
      (every play in result.game.plays {
        not play.needs(team, key) and not play.brings_in(team, key)
      }) and every stint in result.analysis.stints { not stint.fives.of(team).has(key) }
    }
  }

  // Anyone who's neither an OLD nor a NEW keeps their time and points.
  claim every key: NameKey, scorer: Team {
    if not renaming.is_old(key) and not renaming.is_new(key) {
      time_with(result.analysis.stints, team, [key]) == time_with(analysis.stints, team, [key])
        and points_with(result.analysis.stints, team, [key], scorer)
          == points_with(analysis.stints, team, [key], scorer)
    }
  }

  plays = game.plays.map(play => if play.team == team {
    play.with_names(key => renaming.key_for(key))
  } else {
    play
  })

  ejections = Ejections.of(plays)
  periods = game.plays.chunks_by(play => play.period)

  var stints = List<Stint>(), clashes = List<Finding>()
  for done, stint in analysis.stints {
    invariant stints.size == done
      and clashes.is_empty() == keeps_counts(stints, analysis.stints, team)
    invariant every scorer: Team {
      points_in(stints, scorer) == points_in(analysis.stints[..done], scorer)
    }

    invariant every key: NameKey {
      if renaming.is_old(key) {
        every it in stints { not it.fives.of(team).has(key) }
      }
    }

    invariant every key: NameKey, scorer: Team {
      if not renaming.is_old(key) and not renaming.is_new(key) {
        time_with(stints, team, [key]) == time_with(analysis.stints[..done], team, [key])
          and points_with(stints, team, [key], scorer)
            == points_with(analysis.stints[..done], team, [key], scorer)
      }
    }

    period = periods[stint.period - 1]
    end = period[0].elapsed + period[0].clock - stint.to
    own = stint.fives.of(team)
    five = merge_five(own, team, renaming, ejections, end)
    if count(five) < count(own) and clashes.last()?.period != stint.period {
      (keys, problem) = clash_in(own, team, renaming, ejections, end, spellings)
      clashes.push(Finding.at(entrance(period, stint, team, keys), team, problem))
    }

    stints.push(with_five(stint, team, five))
  }

  // A stint's clash stays ahead of an overlap at the same line, since it says what the stint loses.
  own_ejections = Ejections.of(game.plays)
  clashes += periods.filter_map(
    period => overlaps.find(period, team, own_ejections, renaming, spellings)
  )
  clashes.sort_by(clash => clash.line)
  clashes.dedup_by(clash => clash.period)

  Merged { game: Game { ..game, plays }, analysis: Analysis { ..analysis, stints }, clashes }
}

// A player is in it once, however many of their names were, and not at all if they were ejected
// under another name before the playing time `end`.
fn merge_five(five: Five, team: Team, renaming: Renaming, ejections: Ejections, end: Int) -> Five {
  claim every key: NameKey {
    if renaming.is_old(key) {
      not result.has(key)
    } else {
      renaming.is_new(key) or result.has(key) == five.has(key)
    }
  }

  :shown(players) = five else return five
  merged = players.keys().map(key => renaming.key_for(key))
  :shown(
    Set.of(
      merged.filter(
        key => not renaming.is_new(key) or ejections.line_before(team, key, end) is none
      )
    )
  )
}

fn count(five: Five) -> Int {
  if five is :shown(players) { players.size } else { 0 }
}

// Says why `merge_five` left this five with fewer players, and which of its names that's about.
fn clash_in(
  five: Five,
  team: Team,
  renaming: Renaming,
  ejections: Ejections,
  end: Int,
  spellings: Map<NameKey, Player>,
) -> (List<NameKey>, Problem) {
  for new_key, keys in five.names().group_by(key => renaming.key_for(key)) {
    if keys.size > 1 {
      return (keys, :on_as_two(keys.map(key => copy spellings[key])))
    }

    if ejections.line_before(team, new_key, end) is some(line) {
      return (keys, :ejected_as_another(spellings[keys[0]], line))
    }
  }

  panic("a five only loses a player who's in it twice or was ejected")
}

// The play that brought the last of these players in for the stint, or else the period's start.
fn entrance(period: [Play], stint: Stint, team: Team, keys: [NameKey]) -> read Play {
  period.last_where(play => play.clock >= stint.from and keys.any(key => play.brings_in(team, key)))
    else period[0]
}

fn with_five(take stint: Stint, team: Team, take five: Five) -> Stint {
  match team {
    :first => stint.fives.first = five
    :second => stint.fives.second = five
  }

  stint
}
