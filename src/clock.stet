// The game clock, which counts down in tenths of a second.

// A reading of the clock. It has two digits for the minutes.
pub type Reading = Int where 0 <= it < 100 * 600

// Reads "7:05" or "0:03.4".
pub fn parse(text: Str) -> Reading? {
  (minutes, after_colon) = text.cut(':')
  (seconds, after_point) = (try after_colon).cut('.')
  tenths = after_point else "0"
  if minutes.size > 2 or seconds.size != 2 or tenths.size != 1 { return none }

  Reading.of(try below(minutes, 100) * 600 + try below(seconds, 60) * 10 + try below(tenths, 10))
}

fn below(digits: Str, limit: Int) -> Int? {
  number = try Int.of(try digits.parse_digits(10))
  if number < limit { number } else { none }
}

// Shows a reading or a length of time, with its tenths only if it has any.
pub fn show(tenths: Int) -> Text {
  require tenths >= 0

  "{tenths / 600}:{(tenths / 10 % 60).zero_pad(2)}{fraction(tenths)}"
}

// The same, with no minutes.
pub fn show_seconds(tenths: Int) -> Text {
  require tenths >= 0

  "{tenths / 10}{fraction(tenths)}"
}

fn fraction(tenths: Int) -> Text {
  if tenths % 10 == 0 { "" } else { ".{tenths % 10}" }
}

expect parse("12:00") == 7200
expect parse("00:03.4") == 34
expect show(31_805) == "53:00.5"
expect [0, 4, 6030, 6034].map(it => show_seconds(it)) == ["0", "0.4", "603", "603.4"]

test "what isn't a clock is refused" {
  text = each("", "12", ":30", "1:5", "1:60", "-1:00", "100:00", "1:00.", "1:00.25", "12:00:00")
  expect parse(text) is none
}

test "a reading that's shown reads back the same" (reading: Reading) {
  expect parse(show(reading)) == reading
}
