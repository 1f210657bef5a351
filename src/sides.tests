import ./helpers { game_of, on, side_in, texts_of }

fn brief(side: Side) -> List<Text> {
  side.figures.map(
    it => "{it.subject.kind.name} {texts_of(it.subject.players).join("")} {it.tally.plus_minus()}"
  )
}

test "a side has each of the game's rows, under names that don't depend on their spelling" {
  rows: List<Text> = ["1,9:00,Ants,made,a,3", "2,12:00,,start,,", "2,5:00,Bats,made,,2"]
  side = side_in(game_of(on(1, "Ants", "abcdE") + rows, (3, 2)))
  expect brief(side) == [
    "player e 3", "player a 3", "player b 3", "player c 3", "player d 3", "lineup abcde 3",
    "unestablished  -2", "total  1",
  ]
  expect side.spellings["e"] == "E"
}

test "a gap marks those who could fill it, and points in doubt mark every row" {
  subjects = [
    Subject { kind: :player, players: ["d"] },
    Subject { kind: :player, players: ["z"] },
    Subject { kind: :lineup, players: ["a", "b", "c", "d", "z"] },
    Subject { kind: :lineup, players: ["a", "b", "c", "y", "z"] },
    Subject { kind: :unestablished },
    Subject { kind: :total },
  ]
  with_gap = side_in(game_of(on(1, "Ants", "abcD")))
  expect subjects.map(it => with_gap.marks(it)) == [false, true, true, false, false, false]

  short = side_in(game_of(on(1, "Ants", "abcde"), (0, 2)))
  expect subjects.all(it => short.marks(it))
}

test "an ejection still holds under a name's key, and doesn't list a player" {
  played_on = side_in(game_of(on(1, "Ants", "abcdE") + ["1,9:00,Ants,ejection,E,"]))
  expect played_on.marks(Subject { kind: :player, players: ["a"] })

  from_bench = side_in(game_of(on(1, "Ants", "abcde") + ["1,9:00,Ants,ejection,F,"]))
  expect not from_bench.spellings.has("f")
}

test "a game that has both names has one row for them, and one for their lineups" {
  rows: List<Text> = ["1,9:00,Ants,made,a,3", "1,8:00,Ants,sub,e,x", "1,5:00,Ants,made,x,2"]
  game = game_of(on(1, "Ants", "abcde") + on(1, "Bats", "x") + rows, (5, 0))
  side = side_in(game, ["ants:X=E"])
  expect brief(side) == [
    "player e 5", "player a 5", "player b 5", "player c 5", "player d 5", "lineup abcde 5",
    "total  5",
  ]
  expect side.spellings["e"] == "E" and not side.spellings.has("x")
  expect side_in(game, ["ants:X=E"], :second) == side_in(game, [], :second)
}

test "a period that names the old name can't hide the new one in its gap" {
  rows = on(1, "Ants", "abcde") + ["2,12:00,,start,,"] + on(2, "Ants", "abcx")
  subjects = [
    Subject { kind: :player, players: ["e"] },
    Subject { kind: :player, players: ["d"] },
    Subject { kind: :lineup, players: ["a", "b", "c", "d", "e"] },
  ]
  side = side_in(game_of(rows), ["Ants:x=e"])
  expect subjects.map(it => side.marks(it)) == [false, true, true]
}

test "a renaming doesn't mend a dispute" {
  side = side_in(game_of(on(1, "Ants", "abcdex")), ["Ants:x=e"])
  expect brief(side).has("unestablished  0") and side.is_left_out(true)
}
