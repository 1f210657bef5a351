// What counts as a name. Taking anything else for one could fill a gap in a five, and hide it.
import unicode

const stand_ins: List<Text> = ["team", "unknown", "none", "null", "n/a"]

// False for what logs write where they have no player, such as "?", "-" or "TEAM".
pub fn is_name(text: Str) -> Bool {
  word = unicode.trim_where(text, c => not is_letter_or_digit(c))

  // R writes NA for a blank, but Na is a surname.
  not word.is_empty() and word != "NA" and not stand_ins.has(word.lower_ascii())
}

fn is_letter_or_digit(c: Char) -> Bool {
  (unicode.is_letter(c) or unicode.is_digit(c)) and not unicode.is_default_ignorable(c)
}

test "numbers, other scripts and names that resemble a stand-in are names" {
  expect is_name(each("0", "#23", "姚明", "Na", "Teamer", "J. Null"))
}
