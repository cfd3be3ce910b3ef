// Finds the marks that part the base text's verses, such as the 1.2 or the ॥ 2-3 ॥ of a line.
import unicode
import ./numbers { VerseNumber }
import ./words { is_blank_char, split_blanks, visible }

// The offsets are in the mark's line. One that has no number is unread, and only parts the verses.
pub data Mark { kind: Kind, start: Int, end: Int, number: VerseNumber? }

pub type Kind =
  | opening  // The first run of non-spaces in a line, or a number in double dandas that begins one.
  | closing  // Between double dandas, or between one and the end of the line.
  | ending   // It closes a verse too, at the end of a line, in brackets or single dandas.

// Returns the marks in order. One may overlap the next, as both of those in "॥ 1 ॥ 25 ॥" do.
pub fn in_line(line: Str) -> List<Mark> {
  var marks = List<Mark>()
  if opening(line) is some(mark) { marks.push(mark) }

  // A line of just "(7)" opens verse 7, so that number can't end a verse as well.
  taken = if marks is [first] and first.number is not none { first.end } else { 0 }
  marks.append(in_double_dandas(line))
  if ending(line) is some(mark) and mark.start >= taken { marks.push(mark) }
  marks
}

// Reads "1.2", "1.2.", "1.2)", "(1.2)" or "[1.2]", or anything else that begins as they do.
fn opening(line: Str) -> Mark? {
  (blanks, shown) = split_blanks(line)
  (label, rest) = unicode.split_prefix_where(shown, c => not c.is_space())
  seen = visible(label)
  inside = unicode.trim_where(seen, c => c is '(' | ')' | '[' | ']')
  if not unicode.is_digit(try inside.chars.first()) { return none }
  Mark { kind: :opening, start: blanks.size, end: line.size - rest.size, number: number_in(inside) }
}

const double_dandas: List<Text> = ["॥", "।।", "||", "//"]

// Between double dandas, more characters than this are part of a verse, unless they're a number.
const longest_unread = 20

// Finds each "॥ 1.2 ॥" or "॥ TS_1.2 ॥", and a "॥ 1.2" that ends the line.
fn in_double_dandas(line: Str) -> List<Mark> {
  var marks = List<Mark>(), previous: (Int, Int)? = none
  indent = split_blanks(line).0.size
  for at, _ in line.bytes {
    dandas = double_dandas.first_where(each => line.bytes[at..].starts_with(each)) else continue
    end = at + dandas.size
    if previous is some((start, inside_start)) and inside_start < at {
      seen = visible(line[inside_start..at])
      inside = unicode.trim(seen)
      number = number_in(inside)
      is_short = inside.char_count() <= longest_unread
      if number is not none and start == indent and has_words(line[end..]) {
        marks.push(Mark { kind: :opening, start, end, number })
      } else if number is not none or (is_short and inside.chars.any(c => unicode.is_digit(c))) {
        marks.push(Mark { kind: :closing, start, end, number })
      }
    }

    previous = (at, end)
  }

  (start, inside_start) = previous else return marks
  seen = visible(line[inside_start..])
  number = number_in(unicode.trim(seen)) else return marks
  marks + [Mark { kind: :closing, start, end: line.size, number }]
}

// Digits don't count, so that a line of just "॥ 1 ॥ 25 ॥" closes the verse above.
fn has_words(text: Str) -> Bool { visible(text).chars.any(c => unicode.is_letter(c)) }

const enclosures: List<(Text, Text)> = [("(", ")"), ("।", "।"), ("|", "|"), ("।", "|"), ("|", "।")]

// Finds a "(1.2)" or a "। 1.2 ।" that ends the line.
fn ending(line: Str) -> Mark? {
  shown = unicode.split_suffix_where(line, c => is_blank_char(c)).0
  for (left, right) in enclosures {
    unclosed = shown.strip_suffix(right) else continue
    (before, inside) =
      unicode.split_suffix_where(unclosed, c => { numbers.is_number_char(c) or is_blank_char(c) })

    text = before.strip_suffix(left) else continue
    if double_dandas.any(dandas => before.ends_with(dandas)) { continue }

    seen = visible(inside)
    number = try number_in(unicode.trim(seen))
    return Mark { kind: :ending, start: text.size, end: shown.size, number }
  }

  none
}

fn number_in(mark: Str) -> VerseNumber? { numbers.parse(mark.trim_suffix(".")) }
