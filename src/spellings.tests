// However a log's cells are written, they mustn't make a fifth player out of four.
import random
import ./analysis { analyze }
import ./log
import ./helpers { log_of, on, texts_of }
import ./names
import ./renames

const unseen: List<Text> = ["\u{200b}", "\u{200e}", "\u{feff}", "\u{ad}", "\u{3164}", "\u{1}"]
const spaces: List<Text> = [" ", "  ", "\t", "\u{a0}", "\u{3000}"]
const signs: List<Text> = ["?", "？", "-", "—", ".", "*", "#", "(", ")", "\u{2800}"]
const stand_ins: List<Text> = ["TEAM", "Team", "unknown", "None", "NULL", "n/a", "N/A", "NA"]

fn one_of(edit rng: random.Rng, choices: [Text]) -> Text { choices[rng.below(choices.size)] }

fn run_of(edit rng: random.Rng, choices: [Text]) -> Text {
  var run = ""
  while rng.chance(0.4) { run.add(one_of(edit rng, choices)) }
  run
}

test "a cell that names nobody is refused at its line, or puts nobody on" (seed: u32) {
  var rng = random.new(seed)
  var cell = run_of(edit rng, unseen + spaces + signs)
  if rng.chance(0.5) { cell.add(one_of(edit rng, stand_ins)) }
  cell.add(run_of(edit rng, unseen + spaces + signs))

  row = one_of(edit rng, ["rebound,{cell},", "on,{cell},", "sub,{cell},f", "sub,a,{cell}"])
  game = (log.read(log_of(on(1, "Ants", "abcd") + ["1,5:00,Ants,{row}"])).game) catch e {
    expect e.line == 8
    return
  }

  expect analyze(game).stints.map(stint => texts_of(stint.fives.first.names()).join("/"))
    == ["a/b/c/d"]
}

// Any of its characters may be full-width, or have invisible ones after it.
fn disguised(edit rng: random.Rng, word: Str) -> Text {
  var typed = ""
  for c in word.chars {
    wide = Char.of(u32(Int(c) + 0xfee0)) else panic("each ASCII sign has a full-width form")
    typed.push_char(if rng.chance(0.3) { wide } else { c })
    typed.add(run_of(edit rng, unseen))
  }

  typed
}

test "however it's typed, a stand-in is refused wherever a player is named, and a name isn't" (
  seed: u32,
  is_stand_in: Bool,
) {
  var rng = random.new(seed)
  words: List<Text> = if is_stand_in { stand_ins + ["Ants", "ANTS"] } else { ["Na", "Bats", "Ant"] }
  word = one_of(edit rng, words)
  cell = disguised(edit rng, word)

  for row in ["rebound,{cell},", "on,{cell},", "sub,{cell},f", "sub,a,{cell}", "ejection,{cell},"] {
    var refused_at: Int? = none
    _ = log.read(log_of(["1,5:00,Ants,{row}"])) catch e { refused_at = e.line }
    expect refused_at == if is_stand_in { 4 } else { none }
  }

  for rename in ["ants:{cell}=x", "ants:x={cell}"] {
    var is_refused = false
    _ = renames.parse([rename]) catch _ { is_refused = true }
    expect is_refused == is_stand_in
  }
}

// Each list has ways to type one part of a name.
const letters: List<List<Text>> = [
  ["k", "K", "ｋ"],
  ["é", "É", "e\u{301}"],
  ["ß", "SS"],
  ["i", "I", "İ"],
  ["ı", "I"],
  ["σ", "ς", "Σ"],
  ["7", "７"],
]

const apostrophes: List<Text> = ["'", "’", "‘", "ʼ", "´", "`", "′", "ʻ", "＇", "\u{ff40}"]
const joints: List<List<Text>> = [[""], spaces, apostrophes, ["-", "‑", "–"]]

fn type_out(edit rng: random.Rng, parts: [List<Text>]) -> Text {
  var typed = ""
  for ways in parts {
    typed.add(one_of(edit rng, ways))
    typed.add(run_of(edit rng, unseen))
  }

  typed
}

test "a team or a player is the same however the name is typed" (seed: u32) {
  var rng = random.new(seed), parts = List<List<Text>>()
  for at in 0..1 + rng.below(4) {
    if at > 0 { parts.push(joints[rng.below(joints.size)]) }
    parts.push(letters[rng.below(letters.size)])
  }

  (name, again) = (type_out(edit rng, parts), type_out(edit rng, parts))
  rows = on(1, "Ants", "abc") + ["1,9:00,Ants,steal,{name},", "1,5:00,Ants,sub,{again},f"]
  expect analyze(log.read(log_of(rows)).game).stints.map(it => it.fives.first.names().size)
    == [4, 4]

  renamed = log_of(rows).replace(",Ants,sub", ",The {again},sub").replace(",Ants,", ",The {name},")
  expect analyze(log.read(renamed).game) == analyze(log.read(log_of(rows)).game)
}

test "every apostrophe matches every other, and is never taken for an accent or a name" {
  (mark, other) = (each(apostrophes), each(apostrophes))
  for name in ["O_Neal", "_t Hart", "Jose_", "José_s"] {
    expect names.key(name.replace("_", mark)) == names.key(name.replace("_", other))
  }

  expect names.key("Jose{mark}") != names.key("José") and names.key("a{mark}") != names.key("à")
  expect names.player_key(mark, "ants") is none and names.player_key("{mark}NA{other}", "") is none
}
