// Verse numbers, such as 12, 1.2 or १.२.
import unicode

// The digits are ASCII and have no leading zeros, so two numbers are equal however they were typed.
pub type VerseNumber { digits: Text }

pub VerseNumber is Shown {
  fn text(self) -> Text { @digits }
}

// Whether `c` can be part of a verse number.
pub fn is_number_char(c: Char) -> Bool { c == '.' or unicode.is_digit(c) }

// Reads groups of digits, in any script, with a full stop between each and the next.
pub fn parse(text: Str) -> VerseNumber? {
  var groups = List<Text>()
  for group in text.split('.') { groups.push(try parse_group(group)) }
  VerseNumber { digits: groups.join(".") }
}

fn parse_group(group: Str) -> Text? {
  if group.is_empty() { return none }

  var digits = ""
  for c in group.chars {
    digit = try unicode.digit_value(c)
    if digit > 0 or not digits.is_empty() { digits.add_int(digit) }
  }

  if digits.is_empty() { "0" } else { digits }
}

test "a number is the same in any script, and with leading zeros" {
  expect parse(each("1.20", "01.020", "१.२०", "૧.૨૦")) == VerseNumber { digits: "1.20" }
  expect parse("00") == VerseNumber { digits: "0" }
  expect parse("1.2") != parse("1.20")
}

test "every group of a long number counts" {
  expect parse("10.02.3.4.123456789012345678901")?.digits == "10.2.3.4.123456789012345678901"
}

test "other text isn't a number" {
  expect parse(each("", ".", "1.", ".1", "1..2", "1a", "-1", "1 2")) is none
}
