import random
import ./findings { Problem }
import ./helpers { game_of, letters_of, on }
import ./openings_model { possible_periods }

fn rotation(rows: [Text]) -> Rotation {
  plays = game_of(rows).plays
  follow_own_rows(plays, :first, Ejections.of(plays))
}

fn Rotation.changes(self) -> List<Text> {
  var changes = @fives.map(five => letters_of(five))
  changes.dedup()
  changes
}

fn Rotation.problems(self) -> List<(Int, Problem)> { @findings.map(it => (it.line, it.problem)) }

test "the openers are those who do something, or leave, before they're subbed in" {
  found = rotation([
    "1,11:00,Ants,missed,a,",
    "1,10:00,Ants,sub,b,f",
    "1,9:00,Ants,steal,f,",
    "1,9:00,Bats,turnover,g,",
    "1,8:00,Ants,foul,c,",
    "1,8:00,Ants,technical,g,",
    "1,7:00,Ants,sub,f,b",
    "1,6:00,Ants,block,d,",
    "1,0:01,Ants,rebound,e,",
  ])
  expect found.changes() == ["abcde", "acdef", "abcde"]
  expect found.findings == []
}

test "a player who's never named isn't guessed" {
  found = rotation(on(1, "Ants", "abcd") + ["1,5:00,Ants,sub,a,f"])
  expect found.changes() == ["abcd", "bcdf"]
  expect found.problems() is [(2, :too_few_openers(_))]
}

test "a sixth opener disputes the period" {
  found = rotation(on(1, "Ants", "abcde") + ["1,5:00,Ants,steal,f,"])
  expect found.changes() == ["disputed"]
  expect found.problems() is [(9, :too_many_openers(_))]
}

test "a player who acts or leaves from the bench is reported once" {
  found = rotation(
    on(1, "Ants", "abcde")
      + ["1,5:00,Ants,sub,a,f", "1,4:00,Ants,{each("steal,a,", "sub,a,g")}", "1,3:00,Ants,block,f,"]
  )
  expect found.changes() == ["disputed"]
  expect found.problems() == [(10, :not_on_court("a"))]
}

test "with seven openers, the line of the sixth is named" {
  expect rotation(on(1, "Ants", "abcdefg")).problems() is [(9, :too_many_openers(_))]
}

test "each missing substitution is reported, but not each play that follows from it" {
  changes: List<Text> = ["1,5:00,Ants,sub,a,f", "1,5:00,Ants,sub,b,g"]
  plays: List<Text> = ["1,4:00,Ants,steal,a,", "1,3:00,Ants,block,a,", "1,2:00,Ants,block,b,"]
  expect rotation(on(1, "Ants", "abcde") + changes + plays).problems()
    == [(11, :not_on_court("a")), (13, :not_on_court("b"))]
}

test "a player can't come in while on the court" {
  found = rotation(on(1, "Ants", "abcde") + ["1,5:00,Ants,sub,{each("a", "b")},b"])
  expect found.changes() == ["disputed"]
  expect found.problems() == [(9, :already_on_court("b"))]
}

test "an ejected player is reported at the first play that has them on once the clock has run" {
  ejected = on(1, "Ants", "abcde") + ["1,5:00,Ants,ejection,a,", "1,5:00,Ants,ejection,a,"]
  expect rotation(ejected + ["1,5:00,Ants,foul,a,", "1,4:59.9,Ants,sub,a,f"]).problems()
    == [(12, :on_after_ejection([Ejected { player: "a", line: 9, comes_in: false }]))]
  expect rotation(ejected + ["1,5:00,Ants,sub,a,f", "1,4:00,Ants,sub,b,a"]).problems()
    == [(12, :on_after_ejection([Ejected { player: "a", line: 9, comes_in: true }]))]
}

test "an ejection needs no substitution at the buzzer, from the bench or for a namesake" {
  row = each("1,0:00,Ants,ejection,a,", "1,5:00,Ants,ejection,f,", "1,5:00,Bats,ejection,a,")
  found = rotation(on(1, "Ants", "abcde") + [row])
  expect found.changes() == ["abcde"] and found.findings == []
}

test "a player is named exactly when every opening five that fits has them on" (seed: u32) {
  var rng = random.new(seed), rows = List<Text>()
  for _ in 0..rng.below(12) {
    (player, other) = (Char(u8('a' + rng.below(7))), Char(u8('a' + rng.below(7))))
    rows.push(
      if rng.chance(0.2) { "1,5:00,Ants,sub,{player},{other}" } else { "1,5:00,Ants,on,{player}," }
    )
  }

  plays = game_of(rows).plays
  possible = possible_periods(plays)
  found = rotation(rows)
  expect found.findings.is_empty() == (possible.size == 1)
  for at, five in found.fives {
    if possible.is_empty() {
      expect five is :disputed(_)
    } else {
      certain = possible[0][at].filter(player => possible.all(fives => fives[at].has(player)))
      expect five == :shown(Set.of(certain))
    }
  }
}
