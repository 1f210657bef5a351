// Cuts a game into stints.
import ./clock
import ./court { Five }
import ./game { PerTeam, Play, Score, add_scores, no_score }

pub data Stint {
  period: Int,
  from: clock.Reading,
  to: clock.Reading,
  fives: PerTeam<Five>,
  score: Score,
}

pub fn Stint.length(self) -> Int { @from - @to }

// `fives` and `counted_at` have an item for each play.
pub fn build(plays: [Play], fives: PerTeam<List<Five>>, counted_at: [Size?]) -> List<Stint> {
  require fives.first.size == plays.size, fives.second.size == plays.size
  require counted_at.size == plays.size

  var spans = List.filled_by(plays.size, at => span_before(plays, fives, at))
  var unplaced = List<Stint>()
  for at, play in plays {
    if counted_at[at] is some(owner) {
      spans[owner].score = add_scores(spans[owner].score, play.score())
    } else if play.score() != no_score {
      unplaced.push(stint_of_nobody(play))
    }
  }

  (join(spans) + unplaced).sorted_by(stint => (stint.period, -stint.from, -stint.to))
}

// The time from the play before this one, with the ten who were on for it.
fn span_before(plays: [Play], fives: PerTeam<List<Five>>, at: Int) -> Stint {
  play = plays[at]
  opens_period = at == 0 or plays[at - 1].period != play.period
  Stint {
    period: play.period,
    from: if opens_period { play.clock } else { plays[at - 1].clock },
    to: play.clock,
    fives: PerTeam { first: fives.first[at], second: fives.second[at] },
    score: no_score,
  }
}

// A free throw whose foul isn't known still counts toward the margin, but for no player.
fn stint_of_nobody(play: Play) -> Stint {
  nobody = Five.disputed(play.line)
  Stint {
    period: play.period,
    from: play.clock,
    to: play.clock,
    fives: PerTeam { first: nobody, second: nobody },
    score: play.score(),
  }
}

// Joins neighbors that have the same ten. A span with no time and no points, as between two
// substitutions in one stoppage, doesn't make a stint or break one.
fn join(spans: [Stint]) -> List<Stint> {
  var stints = List<Stint>()
  for span in spans {
    if span.length() == 0 and span.score == no_score { continue }

    if edit stints.last() is some(last)
        and last.period == span.period
        and last.fives == span.fives {
      last.to = span.to
      last.score = add_scores(last.score, span.score)
    } else {
      stints.push(span)
    }
  }

  stints
}
