// Plays random games in which we know who was really on, and checks what's rebuilt from their logs.
import random
import ./analysis { analyze }
import ./game { Team }
import ./log
import ./totals { Tally }

const period_seconds = 300
const squad: List<Text> = ["a", "b", "c", "d", "e", "f", "g"]  // Both teams use the same names.

// Each team's five, in order of name. Team 0 is A.
type Ten = List<List<Text>>

type Match {
  rng: random.Rng,
  rows: List<Text> = ["period,clock,team,event,player,detail"],
  period: Int = 0,
  seconds_left: Int = 0,
  ten: Ten = [],
  ten_by_second: List<Ten> = [],
  points: List<Int> = [0, 0],
  tallies: Map<(Int, List<Text>), Tally> = Map(),  // By team, and then one name or five.
}

fn Match.write(edit self, team: Int, rest: Str) {
  time = "{@seconds_left / 60}:{(@seconds_left % 60).zero_pad(2)}"
  @rows.push("{@period},{time},{["A", "B"][team]},{rest}")
}

fn Match.anyone(edit self, team: Int) -> Text { @ten[team][@rng.below(5)] }

fn Match.count(edit self, ten: Ten, team: Int, more: Tally) {
  var groups = ten[team].map(name => List.filled(1, name))
  groups.push(ten[team])
  for group in groups {
    edit tally = @tallies.get_or_insert((team, group), Tally {})
    tally.time += more.time
    tally.scored += more.scored
    tally.allowed += more.allowed
  }
}

fn Match.score(edit self, ten: Ten, team: Int, points: Int) {
  @points[team] += points
  @count(ten, team, Tally { scored: points })
  @count(ten, 1 - team, Tally { allowed: points })
}

fn Match.run_clock(edit self, seconds: Int) {
  @seconds_left -= seconds
  @ten_by_second.grow_by(seconds, @ten)
  for team in 0..2 { @count(@ten, team, Tally { time: seconds * 10 }) }
}

fn Match.maybe_substitute(edit self) {
  while @rng.chance(0.3) {
    team = @rng.below(2)
    enters = squad.filter(name => not @ten[team].has(name))[@rng.below(2)]
    leaves = replace(edit @ten[team][@rng.below(5)], enters)
    @ten[team].sort()
    @write(team, "sub,{leaves},{enters}")
  }
}

fn Match.shoot(edit self, event: Str, team: Int, ten_at_foul: Ten) {
  @maybe_substitute()
  is_made = @rng.chance(0.7)
  @write(team, "{event},{@anyone(team)},{if is_made { "made" } else { "missed" }}")
  if is_made { @score(ten_at_foul, team, 1) }
}

fn Match.maybe_technical(edit self) {
  @maybe_substitute()
  if not @rng.chance(0.2) { return }
  team = @rng.below(2)
  @write(team, "technical,{squad[@rng.below(7)]},1")
  @shoot("technical_free_throw", 1 - team, @ten)
}

fn Match.fouls(edit self, team: Int) {
  var owed = List<Ten>()
  for _ in 0..1 + @rng.below(2) {
    awarded = @rng.below(4)
    @write(team, "foul,{@anyone(team)},{awarded}")
    owed.grow_by(awarded, @ten)
    @maybe_technical()
  }

  for ten in owed { @shoot("free_throw", 1 - team, ten) }
}

fn Match.play_period(edit self, is_fully_logged: Bool) {
  @period += 1
  @seconds_left = period_seconds
  @ten = [@rng.sample(squad, 5).sorted(), @rng.sample(squad, 5).sorted()]
  @write(0, "start,,")
  if is_fully_logged {
    for team, five in copy @ten {
      for name in five { @write(team, "on,{name},") }
    }
  }

  while @seconds_left > 0 {
    @run_clock(min(@rng.below(40), @seconds_left))
    team = @rng.below(2)
    points = 2 + @rng.below(2)
    match @rng.below(4) {
      0 => @fouls(team)
      1 => @write(team, "rebound,{@anyone(team)},")
      2 => @maybe_technical()
      else => {
        @write(team, "made,{@anyone(team)},{points}")
        @score(@ten, team, points)
      }
    }
  }
}

fn play(seed: u32, is_fully_logged: Bool) -> Match {
  var played = Match { rng: random.new(seed) }
  for _ in 0..1 + played.rng.below(4) { played.play_period(is_fully_logged) }
  for team in 0..2 { played.write(team, "final,,{played.points[team]}") }
  played
}

// Checks everything that's stated as fact, and returns whether the log had no problems.
fn Match.check_facts(self) -> Bool {
  logged = log.read(@rows.join("\n"))
  found = analyze(logged)
  for team in Team.all {
    at = if logged.names.of(team) == "A" { 0 } else { 1 }
    var second = 0
    for stint in found.stints.filter(it => it.from != it.to) {
      expect stint.period * period_seconds - stint.from / 10 == second
      for _ in 0..(stint.from - stint.to) / 10 {
        expect stint.fives.of(team).names().all(name => @ten_by_second[second][at].has(name))
        second += 1
      }
    }

    expect second == @ten_by_second.size
    if not found.findings.any(it => it.problem is :wrong_final_score(_, _)) {
      expect found.stints.sum(stint => stint.score.of(team)) == @points[at]
    }

    sums = totals.add_up(logged, found, team)
    stated = (sums.players + sums.lineups).filter(total => total.is_certain)
    for total in stated {
      expect total.tally == (@tallies.get((at, total.players)) else Tally {})
    }

    if not found.findings.is_empty() { continue }

    for (side, group), tally in @tallies {
      if side == at and tally != Tally {} { expect stated.any(total => total.players == group) }
    }
  }

  found.findings.is_empty()
}

test "a full log gives the true stints and totals" (seed: u32) {
  expect play(seed, true).check_facts()
}

test "when openers have to be inferred, all that's stated is true" (seed: u32) {
  _ = play(seed, false).check_facts()
}

// A lost substitution is left out, since the rest can be the true log of some other game.
test "when a play is lost from the log, all that's stated is true" (seed: u32, choice: u16) {
  var played = play(seed, each(true, false))
  at = 1 + choice % (played.rows.size - 1)
  if ["start", "sub", "final"].any(event => played.rows[at].contains(",{event},")) { return }
  _ = played.rows.remove(at)
  _ = played.check_facts()
}
