// How the team's tables would show this name, if a `--rename` has it.
fn shown(texts: [Text], team: Str, name: Str) -> Text? {
  renames = parse(texts) catch e { panic("{e.reason}") }
  renaming = try renames.of(names.key(team))
  copy try renaming.spelling(renaming.key_for(names.key(name)))
}

fn fault(texts: [Text]) -> Text {
  _ = parse(texts) catch e { return "{e.text} - {e.reason}" }
  "none"
}

test "it's split at the first : and the first = after that, and spaces are dropped" {
  expect shown([" A=1 :\u{a0}b:c\t= d=e:f\u{200b} "], "A=1", "b:c") == "d=e:f"
}

test "its parts match as names in logs do, within their own team" {
  texts: List<Text> = ["OWLS:j.  o’neal=Jo"]
  expect shown(texts, "Owls", "J. O'Neal") == "Jo"
  expect shown(texts, "Owls", "J. O'Néal") is none
  expect shown(texts, "Elks", "J. O'Neal") is none
}

test "several names can have one new name, which the team's first spells" {
  texts: List<Text> = ["B:x=JO", "A:x=Jo", "a:y=jo"]
  expect shown(texts, "A", each("x", "y", "JO")) == "Jo"
}

test "a missing or blank part is refused, and so is a stand-in for a player" {
  (text, reason) = each(
    ("", "it has no ':'"),
    ("x=y", "it has no ':'"),
    ("A:x", "it has no '=' after its ':'"),
    ("A=x:y", "it has no '=' after its ':'"),
    (" \u{200b}:x=y", "its team is blank"),
    ("A: =y", "a player's name is blank"),
    ("A:x=\u{3000}", "a player's name is blank"),
    ("A:TEAM=y", "'TEAM' isn't a name"),
    ("A:x= NA ", "'NA' isn't a name"),
    ("A:?=y", "'?' isn't a name"),
  )
  expect fault(["B:p=q", text]) == "{text} - {reason}"
}

expect fault(["Team:Na=0"]) == "none"

test "in one team, no name is old twice, or both old and new" {
  expect fault(["A:x=y", "a:X=z"]) == "a:X=z - 'X' is renamed twice"
  expect fault(["A:x=y", "A:x=y"]) == "A:x=y - 'x' is renamed twice"
  expect fault(["A:x=y", "a:Y=z"]) == "a:Y=z - 'Y' is both an old name and a new one"
  expect fault(["A:y=z", "a:x=Y"]) == "a:x=Y - 'Y' is both an old name and a new one"
  expect fault(["A:x=X"]) == "A:x=X - 'x' is both an old name and a new one"
  expect fault(["A:x=y", "B:x=z", "C:y=x"]) == "none"
}
