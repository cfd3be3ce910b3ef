// Finds the verses of the base text. It only reads the text, and says where they are.
import unicode
import ./numbers { VerseNumber }
import ./words { after_blanks, is_blank, visible }

// A verse, or a paragraph with no number, such as a title or a colophon.
pub data Verse {
  number: VerseNumber?,
  text: Str,      // It leaves out the number.
  line: Int,      // The line on which `text` starts, counting from 1.
  line_end: Int,  // The offset in the base text just past the verse's last line.
}

// The verse that is being read.
type Opening { start: Int, line: Int, number: VerseNumber? }

// A number between double dandas, and the offsets of all three in the line.
type Closing { start: Int, end: Int, number: VerseNumber }

const double_dandas: List<Text> = ["॥", "।।", "||", "//"]

// A verse starts at a line that opens with a number, and ends at a closing number or a blank line.
pub fn split(base: Str) -> List<Verse> {
  var verses = List<Verse>(), open: Opening? = none, line_end = 0
  for index, whole_line in base.split_inclusive('\n') {
    line_start = line_end
    line_end += whole_line.size
    var rest = whole_line

    label = opening_number(rest)
    if label is not none or is_blank(rest) {
      if open.take() is some(verse) { verses.push(verse.until(base, line_start, line_start)) }
    }

    if label is some((number, after)) {
      rest = after
      open = Opening { start: line_end - rest.size, line: index + 1, number }
    }

    while not is_blank(rest) {
      start = line_end - rest.size
      if open is none { open = Opening { start, line: index + 1, number: none } }
      closing = closing_number(rest) else break
      verse = open.take() else panic("a verse has just been opened")
      numbered = Opening { ..verse, number: closing.number }
      verses.push(numbered.until(base, start + closing.start, line_end))
      rest = rest[closing.end..]
    }
  }

  if open is some(verse) { verses.push(verse.until(base, base.size, base.size)) }
  verses
}

fn Opening.until(self, base: Str, end: Int, line_end: Int) -> Verse {
  from base

  Verse { number: @number, text: base[@start..end], line: @line, line_end }
}

// Reads "1.2", "1.2.", "1.2)", "(1.2)" or "[1.2]", and returns the rest of the line too.
fn opening_number(line: Str) -> (VerseNumber, Str)? {
  (label, rest) = unicode.split_prefix_where(after_blanks(line), c => not c.is_space())
  seen = visible(label)
  digits = unicode.trim_where(seen, c => c is '(' | ')' | '[' | ']').trim_suffix(".")
  (try numbers.parse(digits), rest)
}

// Finds the first "॥ 1.2 ॥" in a line.
fn closing_number(line: Str) -> Closing? {
  for start, _ in line.bytes {
    inside = after_double_danda(line.slice(start, line.size) else continue) else continue
    (digits, after) = unicode.split_prefix_where(after_blanks(inside), c => {
      numbers.is_number_char(c) or unicode.is_default_ignorable(c)
    })

    number = numbers.parse(visible(digits)) else continue
    rest = after_double_danda(after_blanks(after)) else continue
    return Closing { start, end: line.size - rest.size, number }
  }

  none
}

fn after_double_danda(text: Str) -> Str? {
  for dandas in double_dandas {
    if text.strip_prefix(dandas) is some(rest) { return rest }
  }

  none
}
