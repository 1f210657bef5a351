import ./helpers { game_of, on }

fn brief(side: Side) -> List<Text> {
  side.figures.map(
    it => "{it.subject.kind.name} {it.subject.players.join("")} {it.tally.plus_minus()}"
  )
}

test "a side has each of the game's rows, under names that don't depend on their spelling" {
  rows: List<Text> = ["1,9:00,Ants,made,a,3", "2,12:00,,start,,", "2,5:00,Bats,made,,2"]
  side = of(game_of(on(1, "Ants", "abcdE") + rows, (3, 2))).first
  expect brief(side) == [
    "player a 3", "player b 3", "player c 3", "player d 3", "player e 3", "lineup abcde 3",
    "unestablished  -2", "total  1",
  ]
  expect side.spellings["e"] == "E"
}

test "a gap marks those who could fill it, and points in doubt mark every row" {
  subjects = [
    Subject { kind: :player, players: ["d"] },
    Subject { kind: :player, players: ["z"] },
    Subject { kind: :lineup, players: ["a", "b", "c", "d", "z"] },
    Subject { kind: :lineup, players: ["a", "b", "c", "y", "z"] },
    Subject { kind: :unestablished },
    Subject { kind: :total },
  ]
  with_gap = of(game_of(on(1, "Ants", "abcD"))).first
  expect subjects.map(it => with_gap.marks(it)) == [false, true, true, false, false, false]

  short = of(game_of(on(1, "Ants", "abcde"), (0, 2))).first
  expect subjects.all(it => short.marks(it))
}

test "an ejection still holds under a name's key, and doesn't list a player" {
  played_on = of(game_of(on(1, "Ants", "abcdE") + ["1,9:00,Ants,ejection,E,"])).first
  expect played_on.marks(Subject { kind: :player, players: ["a"] })

  from_bench = of(game_of(on(1, "Ants", "abcde") + ["1,9:00,Ants,ejection,F,"])).first
  expect not from_bench.spellings.has("f")
}

test "a game that has both names has one row for them, and one for their lineups" {
  rows: List<Text> = ["1,9:00,Ants,made,a,3", "1,8:00,Ants,sub,e,x", "1,5:00,Ants,made,x,2"]
  game = game_of(on(1, "Ants", "abcde") + on(1, "Bats", "x") + rows, (5, 0))
  both = of(game, renames.parse(["ants:X=E"]))
  expect brief(both.first) == [
    "player a 5", "player b 5", "player c 5", "player d 5", "player e 5", "lineup abcde 5",
    "total  5",
  ]
  expect both.first.spellings["e"] == "E" and not both.first.spellings.has("x")
  expect both.second == of(game).second
}

test "a period that names the old name can't hide the new one in its gap" {
  rows = on(1, "Ants", "abcde") + ["2,12:00,,start,,"] + on(2, "Ants", "abcx")
  subjects = [
    Subject { kind: :player, players: ["e"] },
    Subject { kind: :player, players: ["d"] },
    Subject { kind: :lineup, players: ["a", "b", "c", "d", "e"] },
  ]
  side = of(game_of(rows), renames.parse(["Ants:x=e"])).first
  expect subjects.map(it => side.marks(it)) == [false, true, true]
}

test "a renaming doesn't mend a dispute" {
  side = of(game_of(on(1, "Ants", "abcdex")), renames.parse(["Ants:x=e"])).first
  expect brief(side).has("unestablished  0") and side.is_left_out(true)
}
