// Makes one player of each NEW and its OLDs, in a game that's already been worked out. Renaming the
// plays first would change who the log is taken to put on the court, and so its other figures.
import ./analysis { Analysis }
import ./court { Five }
import ./ejections { Ejections }
import ./game { Game, Player, Team }
import ./renames { Renaming }
import ./stints { Stint, points_in, points_with, time_with }

pub data Merged { game: Game, analysis: Analysis }

// A stint may lose a player, and clashes.stet says why.
pub fn merge(game: Game, analysis: Analysis, team: Team, renaming: Renaming) -> Merged {
  claim result.game.final == game.final
  claim every side: Team { result.game.names.of(side).team == game.names.of(side).team }
  claim result.analysis.are_points_certain == analysis.are_points_certain
  claim every scorer: Team {
    points_in(result.analysis.stints, scorer) == points_in(analysis.stints, scorer)
  }

  claim result.analysis.stints.size == analysis.stints.size

  // No OLD is left.
  claim every key: Player {
    if renaming.is_old(key) {
      (every play in result.game.plays {
        not play.needs(team, key) and not play.brings_in(team, key)
      }) and every stint in result.analysis.stints { not stint.fives.of(team).has(key) }
    }
  }

  // Anyone who's neither an OLD nor a NEW keeps their time and points.
  claim every key: Player, scorer: Team {
    if not renaming.is_old(key) and not renaming.is_new(key) {
      time_with(result.analysis.stints, team, [key]) == time_with(analysis.stints, team, [key])
        and points_with(result.analysis.stints, team, [key], scorer)
          == points_with(analysis.stints, team, [key], scorer)
    }
  }

  plays = game.plays.map(play => if play.team == team {
    play.with_names(key => renaming.key_for(key))
  } else {
    play
  })

  ejections = Ejections.of(plays)
  periods = game.plays.chunks_by(play => play.period)

  var stints = List<Stint>()
  for done, stint in analysis.stints {
    invariant stints.size == done
    invariant every scorer: Team {
      points_in(stints, scorer) == points_in(analysis.stints[..done], scorer)
    }

    invariant every key: Player {
      if renaming.is_old(key) {
        every it in stints { not it.fives.of(team).has(key) }
      }
    }

    invariant every key: Player, scorer: Team {
      if not renaming.is_old(key) and not renaming.is_new(key) {
        time_with(stints, team, [key]) == time_with(analysis.stints[..done], team, [key])
          and points_with(stints, team, [key], scorer)
            == points_with(analysis.stints[..done], team, [key], scorer)
      }
    }

    end = stint.elapsed_at_end(periods[stint.period - 1])
    five = merge_five(stint.fives.of(team), team, renaming, ejections, end)
    stints.push(Stint { ..stint, fives: stint.fives.replacing(team, five) })
  }

  names = game.names.replacing(team, game.names.of(team).renamed(renaming))
  Merged { game: Game { ..game, names, plays }, analysis: Analysis { ..analysis, stints } }
}

// A player is in it once, however many of their names were, and not at all if they were ejected
// under another name before the playing time `end`.
fn merge_five(five: Five, team: Team, renaming: Renaming, ejections: Ejections, end: Int) -> Five {
  claim every key: Player {
    if renaming.is_old(key) {
      not result.has(key)
    } else {
      renaming.is_new(key) or result.has(key) == five.has(key)
    }
  }

  :shown(players) = five else return five
  merged = players.keys().map(key => renaming.key_for(key))
  :shown(
    Set.of(
      merged.filter(
        key => not renaming.is_new(key) or ejections.line_before(team, key, end) is none
      )
    )
  )
}
