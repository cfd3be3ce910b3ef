// Describes each verse as "NUMBER@LINE:text".
fn outline(base: Str) -> List<Text> {
  split(base).map(verse => {
    number = verse.number?.text() else ""
    "{number}@{verse.line}:{verse.text.trim()}"
  })
}

fn unread_lines(base: Str) -> List<Int> { split(base).flat_map(verse => verse.unread[..]) }

test "a number opens a verse" {
  label = each("1.2", "1.2.", "1.2)", "(1.2)", "[1.2]", "  १.२")
  expect outline("{label} a\nb\n3 c") == ["1.2@1:a\nb", "3@3:c"]
}

test "a number between double dandas closes a verse" {
  label = each("॥१॥", "॥ 1 ॥", "।। १ ।।", "|| 1 ||", "//1//")
  expect outline("a |\nb {label}\nc ॥ 2 ॥\n") == ["1@1:a |\nb", "2@3:c"]
}

test "a blank line ends a verse, and a paragraph needs no number" {
  expect outline("Title\n\n1 a\n\u{a0}\nb ॥ c ॥\n") == ["@1:Title", "1@3:a", "@5:b ॥ c ॥"]
}

test "two verses may share a line" {
  base = "a ॥1॥ b ॥2॥ c\nd ॥3॥\n"
  expect outline(base) == ["1@1:a", "2@1:b", "3@1:c\nd"]
  ends = split(base).map(verse => base[verse.line_end..])
  expect ends == ["d ॥3॥\n", "d ॥3॥\n", ""]
}

test "a verse with two numbers has the closing one" {
  expect outline("1. a ॥ 4.1 ॥") == ["4.1@1:a"]
}

test "a byte order mark and CR LF are skipped" {
  expect outline("\u{feff}1 a\r\n\r\n2 b\r\n") == ["1@1:a", "2@3:b"]
}

test "a joiner doesn't hide a verse's number" {
  expect outline("b ॥२\u{200d}॥\nc ॥३॥") == ["2@1:b", "3@2:c"]
}

test "an unread mark has a digit, and at most 20 characters that can be seen" {
  mark = "{"ā".repeat(17)} \u{200d}1ā"
  expect outline("a ॥ \u{200d} {mark} ॥ b") == ["@1:a", "@1:b"]
  text = each("a ॥ {mark}ā ॥ b", "a ॥ iti ॥ b", "a ॥ 1a\n॥ b")
  expect outline(text) == ["@1:{text}"]
}

test "a number between double dandas may be of any length, and a third danda doesn't hide it" {
  number = "1.".repeat(20)
  expect outline("a ॥ {number}2 ॥") == ["{number}2@1:a"]
  expect outline("a ||| 1 ||") == ["1@1:a |"]
}

test "only a number closes a verse in brackets or single dandas, and only at a line's end" {
  text = each("(2-3)", "| 4a |", "(7) b", "(7).", "[7]", "(7 |", "|| 7 |", "| 7 ||", "()", "(7..)")
  expect outline("a {text}\nc") == ["@1:a {text}\nc"]
  expect outline("a {each("। 7 |", "| 7 ।", "(\u{200d}७)\u{200d} ")}\nc") == ["7@1:a", "@2:c"]
}

test "a line of just a number in brackets opens a verse, and one in dandas closes it" {
  expect outline("a\n(7)\nb") == ["@1:a", "7@2:b"]
  expect outline("a\n| 7 |\nb") == ["7@1:a", "@3:b"]
}

test "marks that overlap each count, and none of their text is in a verse" {
  expect outline("a ॥ 1 ॥ 25 ॥\nb ॥ 2 ॥") == ["1@1:a", "25@1:", "2@2:b"]
  expect outline("1a{each("॥ 1 ॥", "॥1॥x", "( 1 )")}\nb") == ["1@1:", "@2:b"]
}

expect outline("") == []

table Token | text: Str {
  word      | "jīva"
  number    | "१"
  dandas    | "॥"
  space     | " "
  newline   | "\n"
  mark      | "\u{feff}"
}

fn typed(tokens: [Token]) -> Text { tokens.map(token => token.text).join("") }

// Whether the word at this index is part of a mark.
fn is_in_mark(tokens: [Token], at: Int) -> Bool {
  before = typed(tokens[..at]).replace("\u{feff}", "")
  after = typed(tokens[at..]).replace("\u{feff}", "")
  (left, right) = (before.cut_last('\n').1 else before, after.cut('\n').0)
  if left.trim_start().starts_with("१") and not left.trim_start().has(' ') { return true }
  if not left.contains("॥") or not right.contains("॥") { return false }

  inside = "{left.split_text("॥").last() else ""}{right.cut_text("॥").0}"
  inside.contains("१") and inside.trim().char_count() <= 20
}

test "every word is in one verse or a mark, and verses end in order at the ends of lines" (
  tokens: List<Token>,
) {
  base = typed(tokens)
  verses = split(base)
  unmarked = List.filled_by(tokens.size, at => tokens[at] == :word and not is_in_mark(tokens, at))
  expect verses.sum(verse => verse.text.count("jīva")) == unmarked.count(each => each)
  expect verses.map(verse => verse.line_end).is_sorted()
  for verse in verses {
    expect verse.line_end == base.size or base[verse.line_end - 1] == '\n'
  }
}

// These make marks of every kind, which may touch or overlap.
table Scrap | text: Str {
  digit     | "7"
  letter    | "a"
  stop      | "."
  dandas    | "॥"
  danda     | "।"
  bar       | "|"
  left      | "("
  right     | ")"
  space     | " "
  newline   | "\n"
}

fn typed_scraps(scraps: [Scrap]) -> Text { scraps.map(scrap => scrap.text).join("") }

test "a verse never has a mark between double dandas, or a number that wasn't typed" (
  scraps: List<Scrap>,
) {
  base = typed_scraps(scraps)
  for verse in split(base) {
    if verse.number is some(number) { expect base.contains(number.text()) }
    for line in verse.text.lines() {
      stretches = line.replace("||", "॥").replace("।।", "॥").split_text("॥").list()
      for index in 1..stretches.size - 1 {
        expect not stretches[index].has('7') or stretches[index].trim().char_count() > 20
      }
    }
  }
}

const doubled: List<Text> = ["॥", "।।", "||", "//"]

// Ways to type the number 1.20, with what may be around it in a mark.
const spellings: List<Text> = ["1.20", " 1.20 ", "01.20.", " १.२०. ", "\u{a0}૧.\u{200d}૨૦\t"]

test "any number at a line's end is read just as if its last dandas were there" (
  before: List<Scrap>,
  after: List<Scrap>,
) {
  (above, below) = (typed_scraps(before), typed_scraps(after))
  for dandas in doubled {
    for number in spellings {
      for line_end in ["", "\n{below}", "\r\n{below}"] {
        (bare, whole) = ("{above}{dandas}{number}{line_end}", "{above}{dandas}{number}॥{line_end}")
        expect outline(bare) == outline(whole) and unread_lines(bare) == unread_lines(whole)
      }
    }
  }
}

test "any number in double dandas opens a line that has words, and otherwise closes" {
  indent = each("", " \u{feff}")
  mark = "{indent}{each(doubled)}{each(spellings)}{each(doubled)}"
  for rest in ["b", " b c", " । b", " 25 b", " b ॥"] {
    base = "a\n{mark}{rest}\nd"
    expect outline(base) == ["@1:a", "1.20@2:{rest.trim()}\nd"] and unread_lines(base) == []
  }

  for rest in ["", " \u{200d}\r", ".", " * * *", " 25 ॥", " 25", " 2-3 ॥", " (7)", " [7]"] {
    expect outline("a\n{mark}{rest}\nd")[0] == "1.20@1:a\n{indent}".trim()
  }
}

test "a verse that opens with double dandas may have a closing number too" {
  expect outline("॥1॥ a {each("॥ 2 ॥", "॥ 2")}") == ["2@1:a"]
  expect outline("॥1॥ a {each("(2)", "| 2 |", "॥ 2-3 ॥")}") == ["1@1:a"]
}

test "a number opens its line even if the words after it are in an unread mark" {
  expect outline("॥1॥ a\n॥2॥ b 9 c ॥") == ["1@1:a", "2@2:"]
}

test "only a number opens in double dandas, or closes without the last ones" {
  expect outline("a\n॥ 2-3 ॥ b") == ["@1:a", "@2:b"] and unread_lines("a\n॥ 2-3 ॥ b") == [2]
  base = "a {each("॥ 2-3", "॥ 4a", "॥ 3 b", "॥ 3..", "। 3", "॥")}\nc"
  expect outline(base) == ["@1:{base}"] and unread_lines(base) == []
}
