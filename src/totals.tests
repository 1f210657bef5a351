import ./logs { game_of, on, usual_ten }

// A's totals, in a game that opens with the usual ten.
fn totals_of(rows: [Text], final: (Int, Int)) -> Totals {
  played = game_of(usual_ten(1) + rows, final)
  add_up(played, analysis.analyze(played), :first)
}

fn brief(totals: [Total]) -> Text {
  totals
    .map(
      it => "{it.players.join("")} {it.tally.plus_minus()}{if it.is_certain { "" } else { "?" }}"
    )
    .join(", ")
}

const two_lineups: List<Text> = ["1,9:00,A,made,a,3", "1,8:00,A,sub,a,f", "1,7:00,B,made,p,2"]

test "players and lineups get the stints that they were in" {
  totals = totals_of(two_lineups + ["1,2:00,A,sub,f,a", "1,1:00,A,made,b,2"], (5, 2))
  expect brief(totals.players) == "a 5, b 3, c 3, d 3, e 3, f -2"
  expect brief(totals.lineups) == "abcde 5, bcdef -2"
  expect totals.players[1].tally == Tally { time: 7200, scored: 5, allowed: 2 }
  expect totals.unestablished is none
}

test "an unknown fifth puts only those who could be it in doubt" {
  second = ["2,12:00,,start,,"] + on(2, "A", "abcd") + ["2,5:00,A,made,a,2"]
  totals = totals_of(two_lineups + second, (5, 2))
  expect brief(totals.players) == "a 5, b 3, c 3, d 3, e 1?, f -2?"
  expect brief(totals.lineups) == "abcde 3?, bcdef -2"
  expect totals.unestablished == Tally { time: 7200, scored: 2, allowed: 0 }
}

test "a disputed period puts the whole team in doubt, and lists those who were only in it" {
  totals = totals_of(["1,9:00,A,made,a,3", "2,12:00,,start,,"] + on(2, "A", "abcdef"), (3, 0))
  expect brief(totals.players) == "a 3?, b 3?, c 3?, d 3?, e 3?, f 0?"
  expect brief(totals.lineups) == "abcde 3?"
}

test "points that can't be placed put every total in doubt" {
  expect brief(totals_of(two_lineups, (5, 2)).lineups) == "abcde 3?, bcdef -2?"
  expect brief(totals_of(two_lineups + ["1,1:00,B,free_throw,p,made"], (3, 3)).lineups)
    == "abcde 3?, bcdef -2?"
  expect brief(totals_of(two_lineups + ["1,1:00,B,free_throw,p,missed"], (3, 2)).lineups)
    == "abcde 3, bcdef -2"
}

test "someone who only comes in is known to be on the bench until then, and not in a gap" {
  second = ["2,12:00,,start,,"] + on(2, "A", "abcd") + ["2,5:00,A,sub,a,e"]
  totals = totals_of(second, (0, 0))
  expect brief(totals.players) == "b 0, c 0, d 0, a 0, e 0"
  expect brief(totals.lineups) == "abcde 0"
}

test "ties are listed by most time, and then by name" {
  totals = totals_of(["1,9:00,A,sub,a,g", "1,9:00,A,sub,b,f"], (0, 0))
  expect brief(totals.players) == "c 0, d 0, e 0, f 0, g 0, a 0, b 0"
  expect brief(totals.lineups) == "cdefg 0, abcde 0"

  halves = totals_of(["1,6:00,A,sub,e,Z"], (0, 0))
  expect brief(halves.lineups) == "Zabcd 0, abcde 0"
}
