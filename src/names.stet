// What counts as a name, and as the same name. A slip in either could hide a gap in a five.
import unicode

// A name's `key`, which is the same however it's typed.
pub type NameKey = Text

const stand_ins: List<Text> = ["team", "unknown", "none", "null", "n/a"]

// Drops the spaces and invisible characters around the text.
pub fn trim(text: Str) -> Str {
  unicode.trim_where(text, c => c.is_space() or unicode.is_default_ignorable(c))
}

// False for what logs write where they have no player, such as "?", "-" or "TEAM".
pub fn is_name(text: Str) -> Bool {
  word = unicode.trim_where(text, c => not is_letter_or_digit(c))

  // R writes NA for a blank, but Na is a surname.
  not word.is_empty() and word != "NA" and not stand_ins.has(word.lower_ascii())
}

fn is_letter_or_digit(c: Char) -> Bool {
  (unicode.is_letter(c) or unicode.is_digit(c)) and not unicode.is_default_ignorable(c)
}

// It's the same for each way of typing a name. Accents and punctuation still tell names apart.
pub fn key(name: Str) -> NameKey {
  var plain = ""
  for c in unicode.nfkd(name).chars {
    if not is_unseen(c) { plain.push_char(usual_form(c)) }
  }

  // The Turkish İ folds to an i with a second dot.
  unicode.words(unicode.name_key(plain)).join(" ").replace("i\u{307}", "i")
}

fn is_unseen(c: Char) -> Bool {
  unicode.is_default_ignorable(c) or (c.is_unsafe_to_print() and not c.is_space())
}

fn usual_form(c: Char) -> Char {
  match c {
    '’' | '‘' | 'ʼ' => '\''
    'ı' => 'i'  // I is the capital of both.
    _ if unicode.category(c) == :dash_punctuation => '-'
    else => c
  }
}

test "different names stay apart" {
  (one, other) = each(("0", "00"), ("Li Na", "Lina"), ("Jose", "José"), ("Lee", "Lee*"))
  expect key(one) != key(other)
}

test "numbers, other scripts and names that resemble a stand-in are names" {
  expect is_name(each("0", "#23", "姚明", "Na", "Teamer", "J. Null"))
}
