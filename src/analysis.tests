import ./clock
import ./helpers { game_of, letters_of, on, usual_ten }

// The stints of a game that opens with the usual ten.
fn stints_of(rows: [Text]) -> List<Text> {
  analyze(game_of(usual_ten(1) + rows)).stints.map(stint => {
    ten = "{letters_of(stint.fives.first)} {letters_of(stint.fives.second)}"
    time = "{clock.show(stint.from)}-{clock.show(stint.to)}"
    "{stint.period} {time} {ten} {stint.score.first}-{stint.score.second}"
  })
}

test "a stint ends when either team changes" {
  expect stints_of([
    "1,11:00,Ants,made,a,3",
    "1,9:00,Ants,sub,a,f",
    "1,8:00,Bats,made,p,2",
    "1,0:04.5,Bats,sub,p,u",
    "1,0:00,Ants,made,f,2",
  ])
    == [
      "1 12:00-9:00 abcde pqrst 3-0",
      "1 9:00-0:04.5 bcdef pqrst 0-2",
      "1 0:04.5-0:00 bcdef qrstu 2-0",
    ]
}

test "free throws count for those who were on at the foul" {
  expect stints_of([
    "1,5:00,Bats,foul,p,2",
    "1,5:00,Ants,sub,b,f",
    "1,5:00,Ants,free_throw,a,made",
    "1,5:00,Bats,sub,p,u",
    "1,5:00,Ants,sub,a,g",
    "1,5:00,Ants,free_throw,g,made",
    "1,5:00,Bats,made,u,2",
  ]) == ["1 12:00-5:00 abcde pqrst 2-0", "1 5:00-0:00 cdefg qrstu 0-2"]
}

test "a ten that's only on for a foul has a stint if it gives up points" {
  rows: List<Text> = ["1,5:00,Ants,sub,a,f", "1,5:00,Ants,technical,,1", "1,5:00,Ants,sub,f,a"]
  expect stints_of(rows + ["1,5:00,Bats,technical_free_throw,p,made"]) == [
    "1 12:00-5:00 abcde pqrst 0-0",
    "1 5:00-5:00 bcdef pqrst 0-1",
    "1 5:00-0:00 abcde pqrst 0-0",
  ]
  expect stints_of(rows + ["1,5:00,Bats,technical_free_throw,p,missed"])
    == ["1 12:00-0:00 abcde pqrst 0-0"]
}

test "each period has its own stints, and nobody is carried over into the next" {
  expect stints_of(
    ["2,12:00,,start,,"] + usual_ten(2) + ["3,12:00,,start,,"] + on(3, "Ants", "abcd")
  ) == ["1 12:00-0:00 abcde pqrst 0-0", "2 12:00-0:00 abcde pqrst 0-0", "3 12:00-0:00 abcd  0-0"]
}

test "a disputed team still changes at its substitutions, and its opponent stands" {
  expect stints_of(["1,9:00,Ants,made,f,2", "1,5:00,Ants,sub,a,g"])
    == ["1 12:00-5:00 disputed pqrst 2-0", "1 5:00-0:00 disputed pqrst 0-0"]
}

test "a free throw with no foul counts toward the margin, but for nobody" {
  expect stints_of(["1,5:00,Ants,sub,a,f", "1,5:00,Bats,free_throw,p,made"]) == [
    "1 12:00-5:00 abcde pqrst 0-0",
    "1 5:00-5:00 disputed disputed 0-1",
    "1 5:00-0:00 bcdef pqrst 0-0",
  ]
}

test "a free throw with no foul is listed after the stint that it's shot in" {
  expect stints_of(["1,5:00,Bats,free_throw,p,made"])
    == ["1 12:00-0:00 abcde pqrst 0-0", "1 5:00-5:00 disputed disputed 0-1"]
}

test "a disputed team's stint isn't broken by an opponent who goes off and straight back on" {
  expect stints_of(["1,9:00,Ants,steal,f,", "1,5:00,Bats,sub,p,u", "1,5:00,Bats,sub,u,p"])
    == ["1 12:00-0:00 disputed pqrst 0-0"]
}

test "an ejected player who's never subbed out disputes the period" {
  expect stints_of(["1,9:00,Ants,ejection,a,", "1,5:00,Ants,made,b,2"])
    == ["1 12:00-0:00 disputed pqrst 2-0"]
}

test "an ejected player who's back in a later period disputes just that one" {
  rows: List<Text> = ["1,9:00,Ants,ejection,a,", "1,9:00,Ants,sub,a,f", "2,12:00,,start,,"]
  expect stints_of(rows + usual_ten(2)) == [
    "1 12:00-9:00 abcde pqrst 0-0",
    "1 9:00-0:00 bcdef pqrst 0-0",
    "2 12:00-0:00 disputed pqrst 0-0",
  ]
}

test "the plays have to reach the final score, and not just its margin" {
  rows = usual_ten(1) + ["1,5:00,Ants,made,a,2"]
  expect analyze(game_of(rows, (2, 0))).findings == []
  expect analyze(game_of(rows, (4, 2))).findings.map(it => (it.line, it.problem))
    == [(15, :wrong_final_score(4, 2)), (16, :wrong_final_score(2, 0))]
}

test "problems of every kind are listed by line, whichever team or step they come from" {
  rows = on(1, "Ants", "abcde")
    + on(1, "Bats", "pqrs")
    + ["1,9:00,Bats,free_throw,p,missed", "1,8:00,Ants,sub,a,b", "1,7:00,Bats,foul,p,1"]
    + ["2,12:00,,start,,", "2,9:00,Bats,sub,p,p"]
  expect analyze(game_of(rows, (0, 1))).findings.map(it => (it.line, it.period, it.team)) == [
    (2, 1, :second),
    (13, 1, :second),
    (14, 1, :first),
    (15, 1, :first),
    (16, 2, :first),
    (17, 2, :second),
    (19, 2, :second),
  ]
}

// The Bats' problems, in a game that opens with these players. With five for each, `rows` begin at
// line 14.
fn problems_of_bats(rows: [Text], openers: Str = "pqrst") -> List<(Int, Problem)> {
  found = analyze(game_of(on(1, "Ants", "abcde") + on(1, "Bats", openers) + rows))
  found.findings
    .filter(it => it.team == :second and it.problem is not :free_throw_not_taken(_))
    .map(it => (it.line, it.problem))
}

const both_sub: List<Text> = ["1,5:00,Bats,sub,p,u", "1,5:00,Ants,sub,a,f"]

test "a late basket or shooting foul disputes the other team too, in that period alone" {
  late = each("1,5:00,Ants,made,a,2", "1,5:00,Ants,foul,a,1")
  rows = both_sub + ["1,5:00,Ants,steal,a,", late, late, "2,12:00,,start,,"] + usual_ten(2)
  expect problems_of_bats(rows) == [(17, :opponent_plays_late("a"))]
  expect stints_of(rows).map(it => it.contains("disputed disputed")) == [true, true, false]
}

test "any other play from the bench disputes just its own team" {
  rows: List<Text> = each(
    both_sub + ["1,5:00,Ants,foul,a,0"],
    both_sub + ["1,5:00,Ants,missed,a,"],
    both_sub + ["1,5:00,Ants,technical,a,1", "1,5:00,Ants,steal,a,"],
    both_sub + ["1,4:59.9,Ants,made,a,2"],
    both_sub + ["1,5:00,Ants,made,g,2"],
    both_sub + ["1,5:00,Ants,sub,b,a", "1,5:00,Ants,made,a,2", "1,5:00,Ants,steal,b,"],
    ["1,5:00,Ants,sub,a,f", "1,5:00,Ants,made,a,2", "1,5:00,Bats,sub,p,u"],
  )
  expect problems_of_bats(rows) == []
  expect stints_of(rows).all(it => it.contains("disputed") and not it.contains("disputed disputed"))
}

test "a disputed team's sub disputes the other team, if the log ever gives that the name" {
  row = each("Bats,steal,X,", "Bats,sub,p,X", "Bats,technical,X,", "Bats,ejection,X,")
  rows = ["1,5:00,Ants,sub,x,f", "1,4:00,Ants,sub,q,g", "2,12:00,,start,,"] + on(2, "Bats", "pqrs")
  expect problems_of_bats(rows + ["2,9:00,{row}"])[0] == (14, :opponent_subs_namesake("x"))
}

test "a shared name disputes nothing unless a disputed team takes it off" {
  expect problems_of_bats(["1,5:00,Ants,sub,a,f"], "aqrst") == []
  expect problems_of_bats(["1,5:00,Ants,sub,x,p", "1,4:00,Bats,timeout,x,"]) == []
}

test "a team that's disputed already gets no more problems, and one with a gap keeps that" {
  expect problems_of_bats(["1,5:00,Ants,sub,p,f"], "pqrstu") is [(14, :too_many_openers(_))]
  expect problems_of_bats(["1,5:00,Ants,sub,p,f"], "pqrs")
    is [(2, :too_few_openers(_)), (13, :opponent_subs_namesake(_))]
}
