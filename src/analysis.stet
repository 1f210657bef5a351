// Turns a game into its stints, and lists what's wrong with its log.
part proofs/analysis

import ./court { Five, Rotation, has_five, is_reported, is_shown }
import ./ejections { Ejections }
import ./findings { Finding, Problem, names_line }
import ./free_throws { Stoppage, is_balanced, reports_stoppage }
import ./game {
  Game, PerTeam, Play, Player, Team, is_played, is_whole_game, period_around, period_end,
  period_start, time_before,
}
import ./given_names { GivenNames }
import ./stints { Stint }

pub data Analysis {
  stints: List<Stint>,
  findings: List<Finding>,  // In the order of their lines.
  // False if points are missing, extra or tied to no foul, so that any stint's score may be wrong.
  are_points_certain: Bool,
}

spec fn has_ten_at(stint: Stint, plays: [Play], at: Int) -> Bool {
  opaque
  stint.fives.first.is_true_to(plays, :first, at)
    and stint.fives.second.is_true_to(plays, :second, at)
}

spec fn are_shown(plays: [Play], team: Team, group: [Player], at: Int) -> Bool {
  0 <= at < plays.size and every player in group { is_shown(plays, team, player, at) }
}

// The points of `scorer`, in the first `done` plays, for which the log has all of this group on.
// For a free throw, that's at its foul.
pub spec fn points_in_log(
  plays: [Play],
  team: Team,
  group: [Player],
  scorer: Team,
  done: Int,
) -> Int {
  require done <= plays.size

  if done <= 0 { return 0 }
  is_on =
    free_throws.owner_of(plays, done - 1) is some(owner) and are_shown(plays, team, group, owner)
  points_in_log(plays, team, group, scorer, done - 1)
    + if is_on { plays[done - 1].points(scorer) } else { 0 }
}

// The time, up to the last of the first `done` plays, for which the log has all of this group on.
pub spec fn time_in_log(plays: [Play], team: Team, group: [Player], done: Int) -> Int {
  require done <= plays.size

  if done <= 0 { return 0 }
  time_in_log(plays, team, group, done - 1)
    + if are_shown(plays, team, group, done - 1) { time_before(plays, done - 1) } else { 0 }
}

spec fn reaches_final_score(game: Game, team: Team) -> Bool {
  game.final.of(team).points == game.plays.sum(play => play.points(team))
}

spec fn has_five_throughout(plays: [Play], team: Team) -> Bool {
  every at in 0..plays.size { has_five(plays, period_around(plays, at), team) }
}

spec fn are_reported(findings: [Finding], plays: [Play], team: Team, done: Int) -> Bool {
  done <= plays.size
    and every at in 0..done { is_reported(findings, plays, period_around(plays, at), team) }
}

pub fn analyze(game: Game) -> Analysis {
  proved require is_whole_game(game.plays)

  // Every tenth of a second of the game is in exactly one stint, and no stint has any other time.
  claim every period: Int, tenth: Int {
    stints.count_covering(result.stints, period, tenth) == Int(is_played(game.plays, period, tenth))
  }

  // Whenever the clock runs, its stint names just those whom the log has on the court then.
  claim every at in 0..game.plays.size {
    time_before(game.plays, at) == 0 or any stint in result.stints {
      stint.has_time_before(game.plays, at) and has_ten_at(stint, game.plays, at)
    }
  }

  // Nor does a stint with no time name a ten that wasn't on at one of its plays. It only names
  // nobody for a point that has no foul.
  claim every stint in result.stints {
    (stint.is_of_nobody() and not result.are_points_certain)
      or any at, play in game.plays { stint.reaches(play) and has_ten_at(stint, game.plays, at) }
  }

  // The stints of any player or lineup hold just the time and the points that the log has them on
  // for.
  claim every team: Team, group: List<Player> {
    stints.time_with(result.stints, team, group)
      == time_in_log(game.plays, team, group, game.plays.size)
  }

  claim every team: Team, group: List<Player>, scorer: Team {
    group.is_empty()
      or stints.points_with(result.stints, team, group, scorer)
        == points_in_log(game.plays, team, group, scorer, game.plays.size)
  }

  // Each team's stints add up to its final score, and so to the final margin, or the report says
  // that its figures are in doubt.
  claim every team: Team {
    stints.points_in(result.stints, team) == game.final.of(team).points
      or (not result.findings.is_empty() and not result.are_points_certain)
  }

  // That only happens if the log's own plays miss its final score.
  claim every team: Team {
    stints.points_in(result.stints, team) == game.plays.sum(play => play.points(team))
  }

  // Each gap or contradiction is reported with its line, in order, and a sound log has no problems.
  claim every team: Team {
    every at in 0..game.plays.size {
      is_reported(result.findings, game.plays, period_around(game.plays, at), team)
    }
  }

  claim every stoppage: Stoppage {
    is_balanced(game.plays, stoppage)
      or any finding in result.findings { reports_stoppage(finding, game.plays, stoppage) }
  }

  claim every team: Team {
    reaches_final_score(game, team) or names_line(result.findings, team, game.final.of(team).line)
  }

  claim every at in 1..result.findings.size {
    result.findings[at - 1].line <= result.findings[at].line
  }

  claim result.findings.is_empty()
    == ((every team: Team {
      has_five_throughout(game.plays, team) and reaches_final_score(game, team)
    }) and every stoppage: Stoppage { is_balanced(game.plays, stoppage) })

  // The points are in doubt exactly when the plays miss the final score, or a point has no foul.
  claim result.are_points_certain == every team: Team {
    reaches_final_score(game, team) and every at, play in game.plays {
      play.points(team) == 0 or free_throws.owner_of(game.plays, at) is not none
    }
  }

  PerTeam { first, second } = follow_game(game.plays)
  credits = free_throws.credit(game.plays)
  wrong_finals = check_final_score(game)

  spec of_first = first.findings
  spec of_second = second.findings
  fives = PerTeam { first: first.fives, second: second.fives }
  findings = first.findings + second.findings + credits.findings + wrong_finals

  // The stints are built from these fives and credits, which are the log's own.
  prove every team: Team, group: List<Player> {
    stints.time_counted(game.plays, fives.of(team), group, game.plays.size)
      == time_in_log(game.plays, team, group, game.plays.size)
  }

  prove every team: Team, group: List<Player>, scorer: Team {
    stints.points_counted(
      game.plays,
      fives.of(team),
      credits.counted_at,
      group,
      scorer,
      game.plays.size,
    ) == points_in_log(game.plays, team, group, scorer, game.plays.size)
  }

  // This keeps the proofs about each stint's players short.
  prove every stint: Stint, at: Int {
    if stint.has_ten_of(fives, at) { has_ten_at(stint, game.plays, at) }
  }

  in_order = findings.sorted_by(finding => finding.line)
  proof periods_stay_reported(of_first, in_order, game.plays, :first, game.plays.size)
  proof periods_stay_reported(of_second, in_order, game.plays, :second, game.plays.size)

  Analysis {
    stints: stints.build(game.plays, fives, credits.counted_at),
    findings: in_order,
    are_points_certain: wrong_finals.is_empty() and credits.cover_every_point(game.plays),
  }
}

// Changes between periods aren't logged, so each period is worked out from its own plays.
fn follow_game(plays: [Play]) -> PerTeam<Rotation> {
  claim result.first.fives.size == plays.size and result.second.fives.size == plays.size
  claim every at, five in result.first.fives { five.is_true_to(plays, :first, at) }
  claim every at, five in result.second.fives { five.is_true_to(plays, :second, at) }
  claim (result.first.findings.is_empty() and result.second.findings.is_empty())
    == (has_five_throughout(plays, :first) and has_five_throughout(plays, :second))
  claim are_reported(result.first.findings, plays, :first, plays.size)
  claim are_reported(result.second.findings, plays, :second, plays.size)

  var first = Rotation { fives: [], findings: [] }, second = Rotation { fives: [], findings: [] }
  ejections = Ejections.of(plays)
  given = GivenNames.of(plays)
  periods = plays.chunks_by(play => play.period)
  for nth, period in periods {
    // The fives so far end where a period does, and the periods that are left begin there.
    invariant is_between_periods(plays, first.fives.size)
      and identical(periods[nth..], plays[first.fives.size..].chunks_by(play => play.period))
    invariant second.fives.size == first.fives.size

    // Each team's faults in the periods so far are reported.
    invariant are_reported(first.findings, plays, :first, first.fives.size)
    invariant are_reported(second.findings, plays, :second, first.fives.size)
    invariant (first.findings.is_empty() and second.findings.is_empty())
      == every at in 0..first.fives.size {
        has_five(plays, period_around(plays, at), :first)
          and has_five(plays, period_around(plays, at), :second)
      }

    spec start = first.fives.size
    proof next_chunk_is_a_period(plays, start, periods[nth..])
    prove identical(period_around(plays, start), period)
    both = court.follow(period, ejections, given)
    spec of_first = first.findings
    spec of_second = second.findings
    first.fives += both.first.fives
    first.findings += both.first.findings
    second.fives += both.second.fives
    second.findings += both.second.findings
    proof periods_stay_reported(of_first, first.findings, plays, :first, start)
    proof periods_stay_reported(of_second, second.findings, plays, :second, start)
  }

  PerTeam { first, second }
}

fn check_final_score(game: Game) -> List<Finding> {
  claim result.is_empty() == every team: Team { reaches_final_score(game, team) }
  claim every team: Team {
    reaches_final_score(game, team) or names_line(result, team, game.final.of(team).line)
  }

  last = game.plays.last() else panic("a game has at least one period")
  var findings = List<Finding>()
  for team in Team.all {
    stated = game.final.of(team)
    from_plays = game.plays.sum(play => play.points(team))
    if stated.points != from_plays {
      problem = Problem.wrong_final_score(stated.points, from_plays)
      findings.push(Finding { line: stated.line, period: last.period, team, problem })
    }
  }

  findings
}
