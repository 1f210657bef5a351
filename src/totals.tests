import random
import ./helpers { game_of, on, usual_ten }
import ./openings_model { possible_periods }

// The Ants' totals, in a game that opens with the usual ten.
fn totals_of(rows: [Text], final: (Int, Int)) -> Totals {
  played = game_of(usual_ten(1) + rows, final)
  add_up(played, analysis.analyze(played), :first)
}

fn brief(totals: [Total]) -> Text {
  totals
    .map(
      it => "{it.spellings.join("")} {it.tally.plus_minus()}{if it.is_certain { "" } else { "?" }}"
    )
    .join(", ")
}

const two_lineups: List<Text> = [
  "1,9:00,Ants,made,a,3", "1,8:00,Ants,sub,a,f", "1,7:00,Bats,made,p,2",
]

test "players and lineups get the stints that they were in" {
  totals = totals_of(two_lineups + ["1,2:00,Ants,sub,f,a", "1,1:00,Ants,made,b,2"], (5, 2))
  expect brief(totals.players) == "a 5, b 3, c 3, d 3, e 3, f -2"
  expect brief(totals.lineups) == "abcde 5, bcdef -2"
  expect totals.players[1].tally == Tally { time: 7200, scored: 5, allowed: 2 }
  expect totals.unestablished is none
}

test "an unknown fifth puts only those who could be it in doubt" {
  second = ["2,12:00,,start,,"] + on(2, "Ants", "abcd") + ["2,5:00,Ants,made,a,2"]
  totals = totals_of(two_lineups + second, (5, 2))
  expect brief(totals.players) == "a 5, b 3, c 3, d 3, e 1?, f -2?"
  expect brief(totals.lineups) == "abcde 3?, bcdef -2"
  expect totals.unestablished == Tally { time: 7200, scored: 2, allowed: 0 }
}

test "a disputed period puts the whole team in doubt, and lists those who were only in it" {
  totals = totals_of(["1,9:00,Ants,made,a,3", "2,12:00,,start,,"] + on(2, "Ants", "abcdef"), (3, 0))
  expect brief(totals.players) == "a 3?, b 3?, c 3?, d 3?, e 3?, f 0?"
  expect brief(totals.lineups) == "abcde 3?"
}

test "points that can't be placed put every total in doubt" {
  expect brief(totals_of(two_lineups, (5, 2)).lineups) == "abcde 3?, bcdef -2?"
  expect brief(totals_of(two_lineups + ["1,1:00,Bats,free_throw,p,made"], (3, 3)).lineups)
    == "abcde 3?, bcdef -2?"
  expect brief(totals_of(two_lineups + ["1,1:00,Bats,free_throw,p,missed"], (3, 2)).lineups)
    == "abcde 3, bcdef -2"
}

test "someone who only comes in is known to be on the bench until then, and not in a gap" {
  second = ["2,12:00,,start,,"] + on(2, "Ants", "abcd") + ["2,5:00,Ants,sub,a,e"]
  totals = totals_of(second, (0, 0))
  expect brief(totals.players) == "b 0, c 0, d 0, a 0, e 0"
  expect brief(totals.lineups) == "abcde 0"
  expect totals.unestablished == Tally { time: 7200 }
}

test "ties are listed by most time, and then by name" {
  totals = totals_of(["1,9:00,Ants,sub,a,g", "1,9:00,Ants,sub,b,f"], (0, 0))
  expect brief(totals.players) == "c 0, d 0, e 0, f 0, g 0, a 0, b 0"
  expect brief(totals.lineups) == "cdefg 0, abcde 0"

  halves = totals_of(["1,6:00,Ants,sub,e,Z"], (0, 0))
  expect brief(halves.lineups) == "Zabcd 0, abcde 0"
}

test "a lineup isn't in doubt if its fifth is known to be on the bench during the gap" {
  second = ["2,12:00,,start,,"] + on(2, "Ants", "abcd") + ["2,5:00,Ants,sub,a,f"]
  expect brief(totals_of(["1,9:00,Ants,sub,e,f"] + second, (0, 0)).lineups) == "abcdf 0, abcde 0?"
}

test "someone whom the log never names is in doubt wherever they could fill a gap" {
  played = game_of(on(1, "Ants", "abcd") + on(1, "Bats", "pqrst"))
  with_gap = Doubts.of(played, analysis.analyze(played), :first)
  expect with_gap.marks_player("z") and with_gap.marks_lineup(["a", "b", "c", "d", "z"])
  expect not with_gap.marks_player("a") and not with_gap.marks_lineup(["a", "b", "c", "y", "z"])

  without = Doubts.of(played, analysis.analyze(played), :second)
  expect not without.marks_player("z") and not without.marks_lineup(["p", "q", "r", "s", "z"])
}

// The Ants' rows for a period, which may leave out some of its openers or name a sixth.
fn random_period(edit rng: random.Rng, period: Int) -> List<Text> {
  var squad = "abcdefg".char_list()
  rng.shuffle(edit squad)
  var rows =
    on(period, "Ants", squad[..[2, 4, 4, 4, 5, 5, 5, 6][rng.below(8)]].map(it => "{it}").join(""))
  for minute in reverse 1..=rng.below(4) {
    (leaves, enters) = (rng.below(5), 5 + rng.below(2))
    rows.push("{period},{minute}:00,Ants,sub,{squad[leaves]},{squad[enters]}")
    squad.swap(leaves, enters)
  }

  rows
}

// How long these players were all on, if `fives` were on at the period's plays.
fn time_together(period: [Play], fives: [List<Player>], players: [Player]) -> Int {
  var time = 0
  for at in 1..period.size {
    if players.all(player => fives[at].has(player)) {
      time += period[at - 1].clock - period[at].clock
    }
  }

  time
}

test "a total is unmarked exactly when it's the same whichever fives opened" (seed: u32) {
  var rng = random.new(seed), rows = List<Text>()
  for period in 1..=3 {
    if period > 1 { rows.push("{period},12:00,,start,,") }
    rows += random_period(edit rng, period)
  }

  played = game_of(rows)
  periods = played.plays.chunks_by(play => play.period)
  possible = periods.map(period => possible_periods(period))
  totals = add_up(played, analysis.analyze(played), :first)
  for total in totals.players + totals.lineups {
    var is_settled = true, time = 0
    for at, period in periods {
      times = Set.of(possible[at].map(fives => time_together(period, fives, total.players)))
      if times.keys() is [only] { time += only } else { is_settled = false }
    }

    expect total.is_certain == is_settled
    if is_settled { expect total.tally.time == time }
  }
}
