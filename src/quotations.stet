// Reads what is between a comment's brackets, as in [[samyag- … -mārgaḥ @ bhashya 1.1 #2]].
import unicode
import ./naming { FileName, Name }
import ./numbers { VerseNumber }
import ./words

pub data Quotation {
  phrases: List<Phrase>,
  work: Name? = none,  // The name of the file that is quoted, if the comment gives it.
  verse: VerseNumber? = none,
  occurrence: Occurrence? = none,  // Which of the passages that match the rest is meant.
  usual_work: Name? = none,        // The name in the "on:" line above the comment.
} where not phrases.is_empty()

pub type Occurrence = Int where it >= 1

// Returns none if the base text is meant by default.
pub fn Quotation.work_name(self) -> Name? { @work else @usual_work }

// Words that are next to each other in the quoted text.
pub data Phrase {
  keys: Text,  // The words' keys, with a space between each and the next.
  starts_inside_word: Bool = false,
  ends_inside_word: Bool = false,
  adjoins: Bool = false,  // No gap comes before it, so no word may be skipped to reach it.
}

// Why a comment has no quotation to look for.
pub table Defect | message: Str {
  unmarked       | "This text comes before the file's first [[quotation]]."
  no_quotation   | "This text has no [[quotation]]."
  unclosed       | "The quotation has no closing ]]."
  no_words       | "The quotation has no words."
}

pub fn parse(marked: Str, files: [FileName]) -> Quotation {
  seen = words.visible(marked)
  (quoted, limit) = seen.cut('@')
  phrases = split_at_gaps(quoted).flat_map(part => parse_phrases(part))
  if phrases.is_empty() { fail Defect.no_words }

  // A number that stands alone is a verse, even if a file is called that.
  ways = ways_to_read(limit else "")
  if ways[0].name.is_empty() {
    return Quotation { phrases, verse: ways[0].verse, occurrence: ways[0].occurrence }
  }

  // Whatever isn't understood is taken for a file's name, so a mistyped number is never ignored.
  (index, work) = naming.choose(ways.map(way => way.name[..]), files)
  Quotation { phrases, work, verse: ways[index].verse, occurrence: ways[index].occurrence }
}

// What follows an @. The name is empty if there's none.
type Limit { name: Text, verse: VerseNumber? = none, occurrence: Occurrence? = none }

// Whether "@ name" could be taken to mean the other file, as "@ tika 2" could mean tika.
pub fn could_mean(name: Str, other: Str) -> Bool {
  ways_to_read(words.visible(name))
    .any(way => not way.name.is_empty() and naming.are_same(way.name, other))
}

// A file's name may end with what looks like a verse number or a #. The first way takes as little
// as it can for the name, and the last takes everything.
fn ways_to_read(limit: Str) -> List<Limit> {
  (place, occurrence) = split_occurrence(limit)
  var terms = unicode.words(place)
  verse = numbers.parse(terms.last() else "")
  if verse is not none { _ = terms.pop() }
  [
    Limit { name: terms.join(" "), verse, occurrence },
    Limit { name: unicode.words(place).join(" "), occurrence },
    Limit { name: unicode.words(limit).join(" ") },
  ]
}

fn split_occurrence(limit: Str) -> (Str, Occurrence?) {
  (place, some(digits)) = limit.cut_last('#') else return (limit, none)
  occurrence = parse_occurrence(unicode.trim(digits)) else return (limit, none)
  (place, occurrence)
}

fn parse_occurrence(digits: Str) -> Occurrence? {
  number = try numbers.parse(digits)
  Occurrence.of(try number.text().to_int())
}

// What to type at the end of this quotation, in place of any @ that it has, to name one passage.
pub fn Quotation.limit_for(self, verse: VerseNumber?, occurrence: Occurrence?) -> Text {
  var limit = "@"
  if @work is some(name) { limit.add(" {name.typed}") }
  if verse is some(number) { limit.add(" {number}") }
  if occurrence is some(count) { limit.add(" #{count}") }
  limit
}

// A gap is an ellipsis, or two or more full stops.
fn split_at_gaps(quoted: Str) -> List<Text> {
  dotted = quoted.replace("…", "..").replace(". .", "..")
  dotted.split_text("..").map(part => copy part)
}

// The last five are Gujarati's sign, a ring, an en dash and two hyphens.
const cut_marks: List<Text> = [
  "-",
  "°",
  "॰",
  "\u{af0}",
  "\u{2da}",
  "\u{2013}",
  "\u{2010}",
  "\u{2011}",
]

// Reads the words between two gaps. A phrase ends wherever one of them is cut.
fn parse_phrases(text: Str) -> List<Phrase> {
  var phrases = List<Phrase>()
  found = words.split(text)
  for index, word in found {
    is_first = index == 0
    is_last = index == found.size - 1
    before = text[(if is_first { 0 } else { found[index - 1].end })..word.start]
    after = text[word.end..(if is_last { text.size } else { found[index + 1].start })]

    // With no space beside it, a mark between two words is only the hyphen of a compound.
    starts_inside_word =
      (is_first or has_space(before)) and cut_marks.any(mark => before.ends_with(mark))
    ends_inside_word =
      (is_last or has_space(after)) and cut_marks.any(mark => after.starts_with(mark))

    key = words.key(text[word.start..word.end])
    if edit phrases.last() is some(open) and not open.ends_inside_word and not starts_inside_word {
      open.keys.add(" {key}")
      open.ends_inside_word = ends_inside_word
    } else {
      phrases.push(Phrase {
        keys: key,
        starts_inside_word,
        ends_inside_word,
        adjoins: not is_first,
      })
    }
  }

  phrases
}

fn has_space(text: Str) -> Bool { text.chars.any(c => c.is_space()) }
