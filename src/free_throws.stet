// Matches each free throw to the foul that it was awarded for.
import ./findings { Finding }
import ./game { FoulKind, Play, Team, no_score }

pub data Credits {
  // For each play, the position of the play whose players get its points. That's the foul for a
  // free throw, or none if the log doesn't show which foul, and otherwise the play itself.
  counted_at: List<Size?>,
  findings: List<Finding>,
}

pub fn Credits.cover_every_point(self, plays: [Play]) -> Bool {
  for at, play in plays {
    if @counted_at[at] is none and play.score() != no_score { return false }
  }

  true
}

// The clock doesn't run between a foul and its free throws, so they're matched within a stoppage.
data Stoppage { elapsed: Int, shooting: Team, kind: FoulKind }

// The positions of a stoppage's plays. A foul is listed once for each free throw that it awards.
data Penalties { fouls: List<Size> = [], shots: List<Size> = [] }

spec fn awards(play: Play, stoppage: Stoppage) -> Bool {
  play.action is :foul(kind, awarded)
    and awarded > 0
    and kind == stoppage.kind
    and play.team is some(team)
    and team != stoppage.shooting
    and play.elapsed == stoppage.elapsed
}

spec fn is_shot_in(play: Play, stoppage: Stoppage) -> Bool {
  play.action is :free_throw(kind, _)
    and kind == stoppage.kind
    and play.team == stoppage.shooting
    and play.elapsed == stoppage.elapsed
}

spec fn is_gathered(plays: [Play], stoppages: Map<Stoppage, Penalties>) -> Bool {
  every stoppage, penalties in stoppages {
    (every foul in penalties.fouls { foul < plays.size and awards(plays[foul], stoppage) })
      and every shot in penalties.shots { shot < plays.size and is_shot_in(plays[shot], stoppage) }
  }
}

// Whether the play at `owner` may get the points of the one at `at`. For a free throw, that's only
// an earlier foul of its kind by the other team, which awarded free throws at the same game time.
pub spec fn may_count_at(plays: [Play], at: Int, owner: Int?) -> Bool {
  require 0 <= at < plays.size

  shot = plays[at]
  :free_throw(kind, _) = shot.action else return owner == at
  foul = owner else return true
  0 <= foul < at
    and plays[foul].action is :foul(foul_kind, awarded)
    and foul_kind == kind
    and awarded > 0
    and plays[foul].team is not none
    and plays[foul].team != shot.team
    and plays[foul].elapsed == shot.elapsed
}

pub fn credit(plays: [Play]) -> Credits {
  claim result.counted_at.size == plays.size
  claim every at, owner in result.counted_at { may_count_at(plays, at, owner) }

  var counted_at = List<Size?>(), findings = List<Finding>()
  for at, play in plays {
    counted_at.push(if play.action is :free_throw(_, _) { none } else { at })
  }

  for stoppage, penalties in gather(plays) {
    // With a row missing, any of these shots could belong to another foul, so none is credited.
    if penalties.mismatch(plays, stoppage) is some(finding) {
      findings.push(finding)
      continue
    }

    for nth, shot in penalties.shots { counted_at[shot] = penalties.fouls[nth] }
  }

  Credits { counted_at, findings }
}

fn gather(plays: [Play]) -> Map<Stoppage, Penalties> {
  claim is_gathered(plays, result)

  var stoppages = Map<Stoppage, Penalties>()
  for at, play in plays {
    invariant is_gathered(plays, stoppages)

    team = play.team else continue
    match play.action {
      :foul(kind, awarded) => {
        stoppage = Stoppage { elapsed: play.elapsed, shooting: team.opponent(), kind }
        stoppages.get_or_insert(stoppage, Penalties {}).fouls.grow_by(awarded, at)
      }
      :free_throw(kind, _) => {
        stoppage = Stoppage { elapsed: play.elapsed, shooting: team, kind }
        stoppages.get_or_insert(stoppage, Penalties {}).shots.push(at)
      }
      :basket(_) | :substitution(_) | :other => {}
    }
  }

  stoppages
}

// Free throws are taken in the order of their fouls. Returns the first row that has no partner.
fn Penalties.mismatch(self, plays: [Play], stoppage: Stoppage) -> Finding? {
  claim (result is none)
    == (@fouls.size == @shots.size and every nth, shot in @shots { @fouls[nth] <= shot })

  for nth, shot in @shots {
    if nth >= @fouls.size or @fouls[nth] > shot {
      return Finding.at(plays[shot], stoppage.shooting, :free_throw_not_awarded(stoppage.kind))
    }
  }

  foul = try @fouls.get(@shots.size)
  Finding.at(plays[foul], stoppage.shooting, :free_throw_not_taken(stoppage.kind))
}
