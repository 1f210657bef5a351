// What counts as a name, and as the same name. A slip in either could hide a gap in a five.
import unicode

// A name's `key`, which is the same however it's typed. It can't be mixed up with a spelling, which
// is a Text.
pub type NameKey = distinct Text

const stand_ins: List<Text> = ["team", "unknown", "none", "null", "n/a"]

// Drops the spaces and invisible characters around the text.
pub fn trim(text: Str) -> Str {
  unicode.trim_where(text, c => c.is_space() or unicode.is_default_ignorable(c))
}

// The key of one of a team's players. It's none for what logs write where they have no player, such
// as "?", "-", "TEAM" or the team's own name.
pub fn player_key(text: Str, team: NameKey) -> NameKey? {
  if is_stand_in(text) { return none }
  player = key(text)
  if player == team { none } else { player }
}

fn is_stand_in(text: Str) -> Bool {
  word = bare_word(text)

  // R writes NA for a blank, but Na is a surname.
  word.is_empty() or word == "NA" or stand_ins.has(word.lower_ascii())
}

// The text in its plain form, with no signs around it.
fn bare_word(text: Str) -> Text {
  // Signs go first, since the plain form of one like ™ has letters.
  plain = plain_form(without_signs(text))

  // The plain form has each accent apart from its letter. NFC joins them again, or a last accent
  // would be dropped as a sign, and Noné would be None.
  composed = unicode.nfc(plain)

  // The plain form of a letter may have signs too, as ŉ has an apostrophe.
  without_signs(composed)
}

// Drops all that's around the text's letters and digits.
fn without_signs(text: Str) -> Text { unicode.trim_where(text, c => not is_letter_or_digit(c)) }

fn is_letter_or_digit(c: Char) -> Bool {
  (unicode.is_letter(c) or unicode.is_digit(c)) and not unicode.is_default_ignorable(c)
}

// It's the same for each way of typing a name. Accents and punctuation still tell names apart.
pub fn key(name: Str) -> NameKey {
  // The Turkish İ folds to an i with a second dot.
  NameKey(unicode.words(unicode.name_key(plain_form(name))).join(" ").replace("i\u{307}", "i"))
}

// It has no invisible characters, and one form for each other character, but keeps its case.
fn plain_form(text: Str) -> Text {
  var plain = ""

  // NFKD turns ´ into a space and an accent.
  for c in unicode.nfkd(text).replace(" \u{301}", "'").chars {
    if not is_unseen(c) { plain.push_char(usual_form(c)) }
  }

  plain
}

fn is_unseen(c: Char) -> Bool {
  unicode.is_default_ignorable(c) or (c.is_unsafe_to_print() and not c.is_space())
}

fn usual_form(c: Char) -> Char {
  match c {
    '’' | '‘' | 'ʼ' | 'ʻ' | '`' | '′' => '\''
    'ı' => 'i'  // I is the capital of both.
    _ if unicode.category(c) == :dash_punctuation => '-'
    else => c
  }
}

test "different names stay apart" {
  (one, other) = each(("0", "00"), ("Li Na", "Lina"), ("Jose", "José"), ("Lee", "Lee*"))
  expect key(one) != key(other)
}

test "numbers, other scripts and names that resemble a stand-in are names" {
  name = each("0", "#23", "姚明", "Na", "Teamer", "J. Null", "Noné", "J. Owls")
  expect player_key(name, "owls") == key(name)
}

test "a sign isn't a name, even if its plain form has letters" {
  expect player_key(each("№", "Team™"), "owls") is none
}
