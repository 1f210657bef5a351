// Matches each free throw to the foul that it was awarded for.
part proofs/free_throws

import ./findings { Finding }
import ./game { FoulKind, Play, Team, no_score }

pub data Credits {
  // For each play, the position of the play whose players get its points. That's the foul for a
  // free throw, or none if the log doesn't show which foul, and otherwise the play itself.
  counted_at: List<Size?>,
  findings: List<Finding>,
}

pub fn Credits.cover_every_point(self, plays: [Play]) -> Bool {
  for at, play in plays {
    if @counted_at[at] is none and play.score() != no_score { return false }
  }

  true
}

// The clock doesn't run between a foul and its free throws, so they're matched within a stoppage.
pub data Stoppage { elapsed: Int, shooting: Team, kind: FoulKind }

// The positions of a stoppage's plays. A foul is listed once for each free throw that it awards.
data Penalties { fouls: List<Size> = [], shots: List<Size> = [] }

// How many of the stoppage's free throws this play awards.
spec fn awarded_by(play: Play, stoppage: Stoppage) -> Int {
  :foul(kind, awarded) = play.action else return 0
  is_in_stoppage = kind == stoppage.kind
    and play.team is some(team)
    and team != stoppage.shooting
    and play.elapsed == stoppage.elapsed
  if is_in_stoppage { awarded } else { 0 }
}

// The stoppage that a free throw is shot in.
spec fn stoppage_of(play: Play) -> Stoppage? {
  :free_throw(kind, _) = play.action else return none
  Stoppage { elapsed: play.elapsed, shooting: try play.team, kind }
}

spec fn is_shot_in(play: Play, stoppage: Stoppage) -> Bool { stoppage_of(play) == stoppage }

spec fn awarded_before(plays: [Play], stoppage: Stoppage, end: Int) -> Int {
  claim result >= 0

  if end <= 0 or end > plays.size { return 0 }
  awarded_before(plays, stoppage, end - 1) + awarded_by(plays[end - 1], stoppage)
}

spec fn taken_before(plays: [Play], stoppage: Stoppage, end: Int) -> Int {
  claim result >= 0

  if end <= 0 or end > plays.size { return 0 }
  taken_before(plays, stoppage, end - 1) + Int(is_shot_in(plays[end - 1], stoppage))
}

// No free throw is taken before it's awarded, and all that are awarded are taken.
pub spec fn is_balanced(plays: [Play], stoppage: Stoppage) -> Bool {
  taken_before(plays, stoppage, plays.size) == awarded_before(plays, stoppage, plays.size)
    and every at, play in plays {
      if is_shot_in(play, stoppage) {
        taken_before(plays, stoppage, at) < awarded_before(plays, stoppage, at)
      }
    }
}

// Whether this play awards the stoppage's nth free throw, counting from 0.
spec fn awards_nth(plays: [Play], stoppage: Stoppage, foul: Int, nth: Int) -> Bool {
  0 <= foul < plays.size
    and awarded_before(plays, stoppage, foul) <= nth < awarded_before(plays, stoppage, foul + 1)
}

// Where the points of the play at `at` count. The nth free throw that a balanced stoppage takes
// counts at the foul that awarded its nth, and one in any other stoppage counts nowhere.
pub spec fn owner_of(plays: [Play], at: Int) -> Int? {
  require 0 <= at < plays.size

  if plays[at].action is not :free_throw(_, _) { return at }
  stoppage = try stoppage_of(plays[at])
  if not is_balanced(plays, stoppage) { return none }
  nth = taken_before(plays, stoppage, at)
  range_list(0, plays.size).find_where(foul => awards_nth(plays, stoppage, foul, nth))
}

// The finding names the line of one of the stoppage's fouls or free throws.
pub spec fn reports_stoppage(finding: Finding, plays: [Play], stoppage: Stoppage) -> Bool {
  finding.team == stoppage.shooting and any play in plays {
    play.line == finding.line and (is_shot_in(play, stoppage) or awarded_by(play, stoppage) > 0)
  }
}

// These are just the stoppage's fouls and free throws in the first `done` plays.
spec fn is_gathered(penalties: Penalties, plays: [Play], stoppage: Stoppage, done: Int) -> Bool {
  0 <= done <= plays.size
    and penalties.fouls.size == awarded_before(plays, stoppage, done)
    and penalties.shots.size == taken_before(plays, stoppage, done)
    and (every nth, foul in penalties.fouls { awards_nth(plays, stoppage, foul, nth) })
    and (every nth, shot in penalties.shots {
      shot < done
        and is_shot_in(plays[shot], stoppage)
        and taken_before(plays, stoppage, shot) == nth
    })
    and every at in 0..done {
      if is_shot_in(plays[at], stoppage) {
        penalties.shots.get(taken_before(plays, stoppage, at)) == at
      }
    }
}

// Whether the play at `owner` may get the points of the one at `at`. For a free throw, that's only
// an earlier foul of its kind by the other team, which awarded free throws at the same game time.
pub spec fn may_count_at(plays: [Play], at: Int, owner: Int?) -> Bool {
  require 0 <= at < plays.size

  shot = plays[at]
  :free_throw(kind, _) = shot.action else return owner == at
  foul = owner else return true
  0 <= foul < at
    and plays[foul].action is :foul(foul_kind, awarded)
    and foul_kind == kind
    and awarded > 0
    and plays[foul].team is not none
    and plays[foul].team != shot.team
    and plays[foul].elapsed == shot.elapsed
}

pub fn credit(plays: [Play]) -> Credits {
  claim result.counted_at.size == plays.size
  claim every at, owner in result.counted_at { may_count_at(plays, at, owner) }

  // Each free throw finds its own foul, unless its stoppage has a row missing or out of place.
  claim every at, owner in result.counted_at { owner == owner_of(plays, at) }

  // Every such stoppage is reported, and nothing else is.
  claim every stoppage: Stoppage {
    is_balanced(plays, stoppage)
      or any finding in result.findings { reports_stoppage(finding, plays, stoppage) }
  }

  claim if every stoppage: Stoppage { is_balanced(plays, stoppage) } { result.findings.is_empty() }

  var counted_at = List<Size?>(), findings = List<Finding>()
  for at, play in plays {
    counted_at.push(if play.action is :free_throw(_, _) { none } else { at })
  }

  stoppages = gather(plays)
  for stoppage, penalties in stoppages {
    invariant counted_at.size == plays.size
    invariant every at, owner in counted_at {
      owner
        == if stoppage_of(plays[at]) is some(its) and _rest.has(its) {
          none
        } else {
          owner_of(plays, at)
        }
    }

    // With a row missing, any of these shots could belong to another foul, so none is credited.
    if penalties.mismatch(plays, stoppage) is some(finding) {
      findings.push(finding)
      continue
    }

    spec before = counted_at
    for nth, shot in penalties.shots {
      invariant every at, owner in counted_at {
        owner
          == if is_shot_in(plays[at], stoppage) and taken_before(plays, stoppage, at) < nth {
            owner_of(plays, at)
          } else {
            before[at]
          }
      }

      proof finds_its_foul(plays, stoppage, shot, penalties.fouls[nth])
      counted_at[shot] = penalties.fouls[nth]
    }
  }

  Credits { counted_at, findings }
}

fn gather(plays: [Play]) -> Map<Stoppage, Penalties> {
  claim every stoppage: Stoppage {
    is_gathered(result.get(stoppage) else Penalties {}, plays, stoppage, plays.size)
  }

  var stoppages = Map<Stoppage, Penalties>()
  for at, play in plays {
    invariant every stoppage: Stoppage {
      is_gathered(stoppages.get(stoppage) else Penalties {}, plays, stoppage, at)
    }

    team = play.team else continue
    match play.action {
      :foul(kind, awarded) => {
        stoppage = Stoppage { elapsed: play.elapsed, shooting: team.opponent(), kind }
        stoppages.get_or_insert(stoppage, Penalties {}).fouls.grow_by(awarded, at)
      }
      :free_throw(kind, _) => {
        stoppage = Stoppage { elapsed: play.elapsed, shooting: team, kind }
        stoppages.get_or_insert(stoppage, Penalties {}).shots.push(at)
      }
      :basket(_) | :substitution(_) | :ejection(_) | :other => {}
    }
  }

  stoppages
}

// Free throws are taken in the order of their fouls. Returns the first row that has no partner.
fn Penalties.mismatch(self, plays: [Play], stoppage: Stoppage) -> Finding? {
  proved require is_gathered(self, plays, stoppage, plays.size)
  claim (result is none) == is_balanced(plays, stoppage)
  claim if result is some(finding) { reports_stoppage(finding, plays, stoppage) }
  claim (result is none)
    == (@fouls.size == @shots.size and every nth, shot in @shots { @fouls[nth] <= shot })

  for nth, shot in @shots {
    invariant nth <= @fouls.size

    if nth >= @fouls.size or @fouls[nth] > shot {
      return Finding.at(plays[shot], stoppage.shooting, :free_throw_not_awarded(stoppage.kind))
    }
  }

  foul = try @fouls.get(@shots.size)
  Finding.at(plays[foul], stoppage.shooting, :free_throw_not_taken(stoppage.kind))
}

// How many of the stoppage's free throws before `end` count at this foul.
spec fn paid_before(plays: [Play], stoppage: Stoppage, foul: Int, end: Int) -> Int {
  if end <= 0 or end > plays.size { return 0 }
  paid_before(plays, stoppage, foul, end - 1)
    + Int(is_shot_in(plays[end - 1], stoppage) and owner_of(plays, end - 1) == foul)
}

// Those who were on at a foul answer for as many free throws as it awarded, and no more or fewer.
pub proof fn each_foul_is_paid_in_full(plays: [Play], stoppage: Stoppage, foul: Int) {
  require 0 <= foul < plays.size, is_balanced(plays, stoppage)
  claim paid_before(plays, stoppage, foul, plays.size) == awarded_by(plays[foul], stoppage)

  fouls_are_paid_in_turn(plays, stoppage, foul, plays.size)
}
