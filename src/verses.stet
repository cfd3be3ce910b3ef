// Finds the verses of the base text. It only reads the text, and says where they are.
import ./marks { Mark }
import ./numbers { VerseNumber }
import ./words { is_blank }

// A verse, or a paragraph with no number, such as a title or a colophon.
pub data Verse {
  number: VerseNumber?,
  text: Str,          // It leaves out the marks.
  line: Int,          // The line on which `text` starts, counting from 1.
  line_end: Int,      // The offset in the base text just past the verse's last line.
  unread: List<Int>,  // The line of each of its marks that isn't a number.
}

// The verse that is being read.
type Unfinished { start: Int, line: Int, number: VerseNumber? = none, unread: List<Int> = [] }

// A verse starts at an opening mark, and ends at any other mark or a blank line.
pub fn split(base: Str) -> List<Verse> {
  var verses = List<Verse>(), unfinished: Unfinished? = none, line_end = 0
  for index, line in base.split_inclusive('\n') {
    line_start = line_end
    line_end += line.size
    found = marks.in_line(line)
    if found.first()?.kind == :opening or is_blank(line) {
      if unfinished.take() is some(verse) { verses.push(verse.until(base, line_start, line_start)) }
    }

    var at = line_start
    for mark in found {
      unread: List<Int> = if mark.number is none { [index + 1] } else { [] }
      if mark.kind == :opening {
        unfinished = Unfinished {
          start: line_start + mark.end,
          line: index + 1,
          number: mark.number,
          unread,
        }
      } else {
        verse = unfinished.take() else Unfinished { start: at, line: index + 1 }
        numbered = Unfinished {
          ..verse,
          number: number_of(verse.number, mark),
          unread: verse.unread + unread,
        }

        // No text lies between two marks that overlap.
        verses.push(numbered.until(base, max(at, line_start + mark.start), line_end))
      }

      at = max(at, line_start + mark.end)
    }

    if unfinished is none and not is_blank(base[at..line_end]) {
      unfinished = Unfinished { start: at, line: index + 1 }
    }
  }

  if unfinished is some(verse) { verses.push(verse.until(base, base.size, base.size)) }
  verses
}

// A verse that has both an opening and a closing number gets only one of them.
fn number_of(opening: VerseNumber?, closing: Mark) -> VerseNumber? {
  if closing.kind == :weak_closing {
    opening else closing.number
  } else {
    closing.number else opening
  }
}

fn Unfinished.until(self, base: Str, end: Int, line_end: Int) -> Verse {
  from base

  Verse { number: @number, text: base[@start..end], line: @line, line_end, unread: @unread }
}
