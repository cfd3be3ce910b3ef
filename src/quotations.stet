// Reads what is between a comment's brackets, as in [[samyag- … -mārgaḥ @ bhashya 1.1]].
import unicode
import ./numbers { VerseNumber }
import ./words

pub data Quotation {
  phrases: List<Phrase>,  // Any words may come between one phrase and the next.
  work: Text? = none,     // The name of the file that is quoted.
  verse: VerseNumber? = none,
} where not phrases.is_empty()

// Words that are next to each other in the quoted text.
pub data Phrase {
  keys: Text,  // The words' keys, with a space between each and the next.
  starts_inside_word: Bool = false,
  ends_inside_word: Bool = false,
}

// Why a comment has no quotation to look for.
pub table Defect | message: Str {
  unmarked       | "This text comes before the file's first [[quotation]]."
  unclosed       | "The quotation has no closing ]]."
  no_words       | "The quotation has no words."
}

pub fn parse(marked: Str) -> Quotation {
  (quoted, limit) = marked.cut('@')
  phrases = split_at_gaps(quoted).filter_map(part => parse_phrase(part))
  if phrases.is_empty() { fail Defect.no_words }

  // Whatever isn't understood is taken for a file's name, so a mistyped number is never ignored.
  var terms = unicode.words(limit else "")
  verse = numbers.parse(terms.last() else "")
  if verse is not none { _ = terms.pop() }
  Quotation { phrases, work: if terms.is_empty() { none } else { terms.join(" ") }, verse }
}

// A gap is an ellipsis, or two or more full stops.
fn split_at_gaps(quoted: Str) -> List<Text> {
  dotted = quoted.replace("…", "..").replace(". .", "..")
  dotted.split_text("..").map(part => copy part)
}

const cut_marks: List<Text> = ["-", "°", "॰"]

fn parse_phrase(text: Str) -> Phrase? {
  found = words.split(text)
  before = text[..(try found.first()).start]
  after = text[(try found.last()).end..]
  Phrase {
    keys: found.map(word => words.key(text[word.start..word.end])).join(" "),
    starts_inside_word: cut_marks.any(mark => before.ends_with(mark)),
    ends_inside_word: cut_marks.any(mark => after.starts_with(mark)),
  }
}

test "a gap parts the first words from the last" {
  gap = each("…", " ... ", "..", " . . . ", " ..... ")
  expect parse("A, b{gap}c.").phrases == [Phrase { keys: "a b" }, Phrase { keys: "c" }]
}

test "a gap at either end adds nothing" { expect parse("… a …") == parse("a") }

test "a mark that touches a word says that it's cut" {
  mark = each("-", "°", "॰")
  expect parse("a{mark} … {mark}b").phrases == [
    Phrase { keys: "a", ends_inside_word: true },
    Phrase { keys: "b", starts_inside_word: true },
  ]
  expect parse("- a-b -").phrases == [Phrase { keys: "a b" }]
}

test "a file's name and a verse number follow an @" {
  expect parse("a @ १.२").verse == numbers.parse("1.2")
  expect parse("a 1.2").verse is none
  expect parse("a @ old tika 3") == Quotation { ..parse("a @ 3"), work: "old tika" }
  expect parse("a @ 1-2") == Quotation { ..parse("a"), work: "1-2" }
  expect parse(" … @ 1") fails Defect.no_words
}
