// Turns a game into its stints, and lists what's wrong with its log.
import ./court { Rotation }
import ./findings { Finding, Problem }
import ./free_throws
import ./game { Game, PerTeam, Play, Team, is_played, is_whole_game }
import ./stints { Stint }

pub data Analysis {
  stints: List<Stint>,
  findings: List<Finding>,  // In the order of their lines.
  // False if points are missing, extra or tied to no foul, so that any stint's score may be wrong.
  are_points_certain: Bool,
}

pub fn analyze(game: Game) -> Analysis {
  proved require is_whole_game(game.plays)

  // Every tenth of a second of the game is in exactly one stint, and no stint has any other time.
  claim every period: Int, tenth: Int {
    stints.count_covering(result.stints, period, tenth) == Int(is_played(game.plays, period, tenth))
  }

  // Each team's stints add up to its final score, and so to the final margin, or the report says
  // that its figures are in doubt.
  claim every team: Team {
    stints.points_in(result.stints, team) == game.final.of(team).points
      or (not result.findings.is_empty() and not result.are_points_certain)
  }

  // That only happens if the log's own plays miss its final score.
  claim every team: Team {
    stints.points_in(result.stints, team) == game.plays.sum(play => play.points(team))
  }

  first = follow_game(game.plays, :first)
  second = follow_game(game.plays, :second)
  credits = free_throws.credit(game.plays)
  wrong_finals = check_final_score(game)

  fives = PerTeam { first: first.fives, second: second.fives }
  findings = first.findings + second.findings + credits.findings + wrong_finals
  Analysis {
    stints: stints.build(game.plays, fives, credits.counted_at),
    findings: findings.sorted_by(finding => finding.line),
    are_points_certain: wrong_finals.is_empty() and credits.cover_every_point(game.plays),
  }
}

// Changes between periods aren't logged, so each period is worked out from its own plays.
fn follow_game(plays: [Play], team: Team) -> Rotation {
  var whole = Rotation { fives: [], findings: [] }
  for period in plays.chunks_by(play => play.period) {
    rotation = court.follow(period, team)
    whole.fives += rotation.fives
    whole.findings += rotation.findings
  }

  whole
}

fn check_final_score(game: Game) -> List<Finding> {
  claim result.is_empty() == every team: Team {
    game.final.of(team).points == game.plays.sum(play => play.points(team))
  }

  last = game.plays.last() else panic("a game has at least one period")
  var findings = List<Finding>()
  for team in Team.all {
    stated = game.final.of(team)
    from_plays = game.plays.sum(play => play.points(team))
    if stated.points != from_plays {
      problem = Problem.wrong_final_score(stated.points, from_plays)
      findings.push(Finding { line: stated.line, period: last.period, team, problem })
    }
  }

  findings
}
