// Reads what is between a comment's brackets, as in [[samyag- … -mārgaḥ @ bhashya 1.1 #2]].
import unicode
import ./naming { Name }
import ./numbers { VerseNumber }
import ./words

pub data Quotation {
  phrases: List<Phrase>,
  work: Name? = none,  // The name of the file that is quoted, if the comment gives it.
  verse: VerseNumber? = none,
  occurrence: Occurrence? = none,  // Which of the passages that match the rest is meant.
  usual_work: Name? = none,        // The name in the "on:" line above the comment.
} where not phrases.is_empty()

pub type Occurrence = Int where it >= 1

// Returns none if the base text is meant by default.
pub fn Quotation.work_name(self) -> Name? { @work else @usual_work }

// Words that are next to each other in the quoted text.
pub data Phrase {
  keys: Text,  // The words' keys, with a space between each and the next.
  starts_inside_word: Bool = false,
  ends_inside_word: Bool = false,
  adjoins: Bool = false,  // No gap comes before it, so no word may be skipped to reach it.
}

// Why a comment has no quotation to look for.
pub table Defect | message: Str {
  unmarked       | "This text comes before the file's first [[quotation]]."
  no_quotation   | "This text has no [[quotation]]."
  unclosed       | "The quotation has no closing ]]."
  no_words       | "The quotation has no words."
}

// `names` are the files' whole names. A short one may end with what looks like a verse number.
pub fn parse(marked: Str, names: [Str] = []) -> Quotation {
  seen = words.visible(marked)
  (quoted, typed_limit) = seen.cut('@')
  phrases = split_at_gaps(quoted).flat_map(part => parse_phrases(part))
  if phrases.is_empty() { fail Defect.no_words }

  // Whatever isn't understood is taken for a file's name, so a mistyped number is never ignored.
  limits = ways_to_read(typed_limit else "")
  short_names = names.map(name => naming.short(name))
  limit = limits.first_where(each => each.work is none or each.is_in(short_names))
    else limits.first_where(each => each.is_in(names))
    else limits[0]
  work = limit.work.map(name => Name(name, names))
  Quotation { phrases, work, verse: limit.verse, occurrence: limit.occurrence }
}

// What follows an @.
type Limit { work: Text?, verse: VerseNumber? = none, occurrence: Occurrence? = none }

fn Limit.is_in(self, names: [Str]) -> Bool {
  @work is some(work) and naming.position(work, names) is not none
}

// Whether "@ name" could be taken to mean the other file, as "@ tika 2" could mean tika.
pub fn could_mean(name: Str, other: Str) -> Bool {
  ways_to_read(words.visible(name)).any(limit => limit.is_in([other]))
}

// The first way takes as little as it can for the name, and the last takes everything.
fn ways_to_read(limit: Str) -> List<Limit> {
  (place, occurrence) = split_occurrence(limit)
  var terms = unicode.words(place)
  verse = numbers.parse(terms.last() else "")
  if verse is not none { _ = terms.pop() }
  [
    Limit { work: name_of(terms), verse, occurrence },
    Limit { work: name_of(unicode.words(place)), occurrence },
    Limit { work: name_of(unicode.words(limit)) },
  ]
}

fn name_of(terms: [Str]) -> Text? {
  if terms.is_empty() { none } else { terms.join(" ") }
}

fn split_occurrence(limit: Str) -> (Str, Occurrence?) {
  (place, some(digits)) = limit.cut_last('#') else return (limit, none)
  occurrence = parse_occurrence(unicode.trim(digits)) else return (limit, none)
  (place, occurrence)
}

fn parse_occurrence(digits: Str) -> Occurrence? {
  number = try numbers.parse(digits)
  Occurrence.of(try number.text().to_int())
}

// What to type at the end of this quotation, in place of any @ that it has, to name one passage.
pub fn Quotation.limit_for(self, verse: VerseNumber?, occurrence: Occurrence?) -> Text {
  var limit = "@"
  if @work is some(name) { limit.add(" {name.typed}") }
  if verse is some(number) { limit.add(" {number}") }
  if occurrence is some(count) { limit.add(" #{count}") }
  limit
}

// A gap is an ellipsis, or two or more full stops.
fn split_at_gaps(quoted: Str) -> List<Text> {
  dotted = quoted.replace("…", "..").replace(". .", "..")
  dotted.split_text("..").map(part => copy part)
}

// The last five are Gujarati's sign, a ring, an en dash and two hyphens.
const cut_marks: List<Text> = [
  "-",
  "°",
  "॰",
  "\u{af0}",
  "\u{2da}",
  "\u{2013}",
  "\u{2010}",
  "\u{2011}",
]

// Reads the words between two gaps. A phrase ends wherever one of them is cut.
fn parse_phrases(text: Str) -> List<Phrase> {
  var phrases = List<Phrase>()
  found = words.split(text)
  for index, word in found {
    is_first = index == 0
    is_last = index == found.size - 1
    before = text[(if is_first { 0 } else { found[index - 1].end })..word.start]
    after = text[word.end..(if is_last { text.size } else { found[index + 1].start })]

    // With no space beside it, a mark between two words is only the hyphen of a compound.
    starts_inside_word =
      (is_first or has_space(before)) and cut_marks.any(mark => before.ends_with(mark))
    ends_inside_word =
      (is_last or has_space(after)) and cut_marks.any(mark => after.starts_with(mark))

    key = words.key(text[word.start..word.end])
    if edit phrases.last() is some(open) and not open.ends_inside_word and not starts_inside_word {
      open.keys.add(" {key}")
      open.ends_inside_word = ends_inside_word
    } else {
      phrases.push(Phrase {
        keys: key,
        starts_inside_word,
        ends_inside_word,
        adjoins: not is_first,
      })
    }
  }

  phrases
}

fn has_space(text: Str) -> Bool { text.chars.any(c => c.is_space()) }

test "a gap parts the first words from the last" {
  gap = each("…", " ... ", "..", " . . . ", " ..... ")
  expect parse("A, b{gap}c.").phrases == [Phrase { keys: "a b" }, Phrase { keys: "c" }]
}

test "every word, phrase and digit of a long quotation is kept" {
  keys = List.filled_by(100, index => "w{index}").join(" ")
  quotation = parse("{"{keys} … ".repeat(20)} @ 12.345.678.90")
  expect quotation.phrases == List.filled(20, Phrase { keys })
  expect quotation.verse?.text() == "12.345.678.90"
}

test "a gap at either end adds nothing" { expect parse("… a …") == parse("a") }

test "a mark that touches a word says that it's cut" {
  mark = each("-", "°", "॰")
  expect parse("a{mark} … {mark}b").phrases == [
    Phrase { keys: "a", ends_inside_word: true },
    Phrase { keys: "b", starts_inside_word: true },
  ]
  expect parse("a b{mark} c {mark}d").phrases == [
    Phrase { keys: "a b", ends_inside_word: true },
    Phrase { keys: "c", adjoins: true },
    Phrase { keys: "d", starts_inside_word: true, adjoins: true },
  ]
  expect parse("- a-b - c -").phrases == [Phrase { keys: "a b c" }]
}

test "each mark of a cut works just as a hyphen does, wherever it is" (picks: List<u8>) {
  pieces: List<Text> = ["a", "जीव", "-", "-", " ", " ", "…", ".", ",", "\u{200d}", "\n"]
  typed = "{picks.map(pick => pieces[pick % pieces.size][..]).join("")}-b"
  for mark in ["°", "॰", "\u{af0}", "\u{2da}", "\u{2013}", "\u{2010}", "\u{2011}"] {
    expect parse(typed.replace("-", mark)) == parse(typed)
  }
}

test "a file's name and a verse number follow an @" {
  expect parse("a @ १.२").verse == numbers.parse("1.2")
  expect parse("a 1.2").verse is none
  expect parse("a @ old tika 3") == Quotation { ..parse("a @ 3"), work: Name("old tika", []) }
  expect parse("a @ 1-2") == Quotation { ..parse("a"), work: Name("1-2", []) }
  expect parse(" … @ 1") fails Defect.no_words
}

test "a number is part of a file's name if it has to be, but one that stands alone is a verse" {
  names = ["tika 2", "2"]
  expect parse("a @ tika 2", names) == Quotation { ..parse("a"), work: Name("tika 2", []) }
  expect parse("a @ tika 3", names) == Quotation { ..parse("a @ 3"), work: Name("tika", []) }
  expect parse("a @ 2", names) == parse("a @ 2")
  expect parse("a @ 2 3", names) == Quotation { ..parse("a @ 3"), work: Name("2", []) }
}

test "an occurrence comes last, and counts from 1" {
  expect parse(each("a @ b 3 #2", "a @b 3#२ ")) == Quotation { ..parse("a @ b 3"), occurrence: 2 }
  typed = each("#0", "#", "#1.2", "#99999999999999999999")
  expect parse("a @ {typed}") == Quotation { ..parse("a"), work: Name(typed, []) }
}
