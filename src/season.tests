import ./log
import ./logs { game_of, log_of, on }

// A's side of a game that has these openers.
fn side_of(openers: Str, rows: [Text] = [], final: (Int, Int) = (0, 0)) -> Side {
  sides.of(game_of(on(1, "A", openers) + rows, final)).first
}

// Each row's players or kind, its games, its doubt and its plus-minus.
fn brief(team: TeamSeason) -> List<Text> {
  team.rows.map(row => {
    who = if row.players.is_empty() { "{row.subject.kind.name}" } else { row.players.join("") }
    "{who} {row.games} {row.doubt} {row.tally.plus_minus()}"
  })
}

test "rows add up across spellings, and are shown and ordered by the first" {
  won = side_of("abcdE", ["1,9:00,A,made,a,3"], (3, 0))
  lost = side_of("Abcde", ["1,9:00,B,made,,2", "1,6:00,A,sub,e,f"], (0, 2))
  expect add_up([won, lost]).map(team => brief(team)) == [
    [
      "a 2 0 1", "b 2 0 1", "c 2 0 1", "d 2 0 1", "E 2 0 1", "f 1 0 0", "Eabcd 2 0 1",
      "abcdf 1 0 0",
      "total 2 0 1",
    ],
  ]
  expect brief(add_up([lost, won])[0]).has("Abcde 2 0 1")
}

test "a gap counts against those who could fill it, though its game doesn't list them" {
  expect brief(add_up([side_of("abcde"), side_of("ABCD"), side_of("abcf")])[0]) == [
    "a 3 0 0",
    "b 3 0 0",
    "c 3 0 0",
    "d 2 1 0",
    "e 1 2 0",
    "f 1 1 0",
    "abcde 1 1 0",
    "unestablished 2 0 0",
    "total 3 0 0",
  ]
}

test "points in doubt count against every row" {
  team = add_up([side_of("abcd"), side_of("abcde", [], (0, 2))])[0]
  expect team.rows.map(row => row.doubt) == [1, 1, 1, 1, 2, 2, 1, 1]
}

test "someone who's only ejected from the bench isn't spelled by that game" {
  team = add_up([side_of("abcde", ["1,9:00,A,ejection,F,"]), side_of("abcdf")])[0]
  expect brief(team).has("f 1 0 0")
}

test "teams go by most games and then by name, and don't share a player" {
  var counted = List<Side>()
  for name in ["Owls", "Elks", "OWLS", "Bees"] {
    counted.push(sides.of(log.read(log_of(on(1, "A", "a")).replace(",A,", ",{name},"))).first)
  }

  expect add_up(counted).map(team => "{team.name} {brief(team)[0]}")
    == ["Owls a 2 0 0", "Bees a 1 0 0", "Elks a 1 0 0"]
}
