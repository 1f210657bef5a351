import ./findings { Problem }
import ./helpers { game_of }

// For each free throw, the line of its foul.
fn foul_lines(rows: [Text]) -> List<Int?> {
  plays = game_of(rows).plays
  var lines = List<Int?>()
  for at, foul in credit(plays).counted_at {
    if plays[at].action is :free_throw(_, _) { lines.push(foul.map(it => plays[it].line)) }
  }

  lines
}

fn problems(rows: [Text]) -> List<(Int, Problem)> {
  credit(game_of(rows).plays).findings.map(it => (it.line, it.problem))
}

const shot: Text = "1,5:00,Ants,free_throw,a,made"

test "a free throw belongs to the foul that awarded it, and not to the latest" {
  rows: List<Text> = [
    "1,5:00,Bats,foul,p,",
    "1,5:00,Bats,foul,q,2",
    shot,
    "1,5:00,Bats,foul,r,0",
    shot,
  ]
  expect foul_lines(rows) == [5, 5]
  expect problems(rows) == []
}

test "two fouls in one stoppage are paid in order" {
  expect foul_lines(["1,5:00,Bats,foul,p,1", "1,5:00,Bats,foul,q,2", shot, shot, shot]) == [4, 5, 5]
}

test "a technical free throw can go ahead of an earlier foul's" {
  technical: List<Text> = ["1,5:00,Bats,technical,,1", "1,5:00,Ants,technical_free_throw,a,missed"]
  expect foul_lines(["1,5:00,Bats,foul,p,2"] + technical + [shot, shot]) == [5, 4, 4]
}

test "each team shoots for the other's foul" {
  expect foul_lines([
    "1,5:00,Ants,foul,a,1",
    "1,5:00,Bats,foul,p,1",
    shot,
    "1,5:00,Bats,free_throw,p,made",
  ]) == [5, 4]
}

test "a foul at the buzzer can be paid as the next period opens" {
  expect foul_lines(["1,0:00,Bats,foul,p,1", "2,12:00,,start,,", "2,12:00,Ants,free_throw,a,made"])
    == [4]
}

test "a free throw isn't given to a foul that the clock has run on from" {
  rows: List<Text> = ["1,5:01,Bats,foul,p,1", shot]
  expect foul_lines(rows) == [none]
  expect problems(rows)
    == [(4, :free_throw_not_taken(:personal)), (5, :free_throw_not_awarded(:personal))]
}

test "a free throw can't come before its foul" {
  expect problems([shot, "1,5:00,Bats,foul,p,1"]) == [(4, :free_throw_not_awarded(:personal))]
}

test "if a stoppage's free throws don't match its fouls, none is credited" {
  too_few: List<Text> = ["1,5:00,Bats,foul,p,1", "1,5:00,Bats,foul,q,1", shot]
  expect foul_lines(too_few) == [none]
  expect problems(too_few) == [(5, :free_throw_not_taken(:personal))]

  too_many: List<Text> = ["1,5:00,Bats,foul,p,1", shot, shot]
  expect foul_lines(too_many) == [none, none]
  expect problems(too_many) == [(6, :free_throw_not_awarded(:personal))]
}
