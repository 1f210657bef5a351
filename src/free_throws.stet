// Matches each free throw to the foul that it was awarded for.
import ./findings { Finding }
import ./game { FoulKind, Play, Team, no_score }

pub data Credits {
  // For each play, the position of the play whose players get its points. That's the foul for a
  // free throw, or none if the log doesn't show which foul, and otherwise the play itself.
  counted_at: List<Size?>,
  findings: List<Finding>,
}

pub fn Credits.cover_every_point(self, plays: [Play]) -> Bool {
  for at, play in plays {
    if @counted_at[at] is none and play.score() != no_score { return false }
  }

  true
}

// The clock doesn't run between a foul and its free throws, so they're matched within a stoppage.
data Stoppage { elapsed: Int, shooting: Team, kind: FoulKind }

// The positions of a stoppage's plays. A foul is listed once for each free throw that it awards.
data Penalties { fouls: List<Size> = [], shots: List<Size> = [] }

pub fn credit(plays: [Play]) -> Credits {
  var counted_at = List<Size?>(), findings = List<Finding>()
  for at, play in plays {
    counted_at.push(if play.action is :free_throw(_, _) { none } else { at })
  }

  for stoppage, penalties in gather(plays) {
    // With a row missing, any of these shots could belong to another foul, so none is credited.
    if penalties.mismatch(plays, stoppage) is some(finding) {
      findings.push(finding)
      continue
    }

    for nth, shot in penalties.shots { counted_at[shot] = penalties.fouls[nth] }
  }

  Credits { counted_at, findings }
}

fn gather(plays: [Play]) -> Map<Stoppage, Penalties> {
  var stoppages = Map<Stoppage, Penalties>()
  for at, play in plays {
    team = play.team else continue
    match play.action {
      :foul(kind, awarded) => {
        stoppage = Stoppage { elapsed: play.elapsed, shooting: team.opponent(), kind }
        stoppages.get_or_insert(stoppage, Penalties {}).fouls.grow_by(awarded, at)
      }
      :free_throw(kind, _) => {
        stoppage = Stoppage { elapsed: play.elapsed, shooting: team, kind }
        stoppages.get_or_insert(stoppage, Penalties {}).shots.push(at)
      }
      :basket(_) | :substitution(_) | :other => {}
    }
  }

  stoppages
}

// Free throws are taken in the order of their fouls. Returns the first row that has no partner.
fn Penalties.mismatch(self, plays: [Play], stoppage: Stoppage) -> Finding? {
  for nth, shot in @shots {
    if nth >= @fouls.size or @fouls[nth] > shot {
      return Finding.at(plays[shot], stoppage.shooting, :free_throw_not_awarded(stoppage.kind))
    }
  }

  foul = try @fouls.get(@shots.size)
  Finding.at(plays[foul], stoppage.shooting, :free_throw_not_taken(stoppage.kind))
}
