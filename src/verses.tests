// Describes each verse as "NUMBER@LINE:text".
fn outline(base: Str) -> List<Text> {
  split(base).map(verse => {
    number = verse.number?.text() else ""
    "{number}@{verse.line}:{verse.text.trim()}"
  })
}

test "a number opens a verse" {
  label = each("1.2", "1.2.", "1.2)", "(1.2)", "[1.2]", "  १.२")
  expect outline("{label} a\nb\n3 c") == ["1.2@1:a\nb", "3@3:c"]
}

test "a number between double dandas closes a verse" {
  label = each("॥१॥", "॥ 1 ॥", "।। १ ।।", "|| 1 ||", "//1//")
  expect outline("a |\nb {label}\nc ॥ 2 ॥\n") == ["1@1:a |\nb", "2@3:c"]
}

test "a blank line ends a verse, and a paragraph needs no number" {
  expect outline("Title\n\n1 a\n\u{a0}\nb ॥ c ॥\n") == ["@1:Title", "1@3:a", "@5:b ॥ c ॥"]
}

test "two verses may share a line" {
  base = "a ॥1॥ b ॥2॥ c\nd ॥3॥\n"
  expect outline(base) == ["1@1:a", "2@1:b", "3@1:c\nd"]
  ends = split(base).map(verse => base[verse.line_end..])
  expect ends == ["d ॥3॥\n", "d ॥3॥\n", ""]
}

test "a verse with two numbers has the closing one" {
  expect outline("1. a ॥ 4.1 ॥") == ["4.1@1:a"]
}

test "a byte order mark and CR LF are skipped" {
  expect outline("\u{feff}1 a\r\n\r\n2 b\r\n") == ["1@1:a", "2@3:b"]
}

test "a joiner doesn't hide a verse's number" {
  expect outline("b ॥२\u{200d}॥\nc ॥३॥") == ["2@1:b", "3@2:c"]
}

expect outline("") == []

table Token | text: Str {
  word      | "jīva"
  number    | "१"
  dandas    | "॥"
  space     | " "
  newline   | "\n"
  mark      | "\u{feff}"
}

test "every word is in one verse, and verses end in order at the ends of lines" (
  tokens: List<Token>,
) {
  base = tokens.map(token => token.text).join("")
  verses = split(base)
  expect verses.sum(verse => verse.text.count("jīva")) == base.count("jīva")
  expect verses.map(verse => verse.line_end).is_sorted()
  for verse in verses {
    expect verse.line_end == base.size or base[verse.line_end - 1] == '\n'
  }
}
