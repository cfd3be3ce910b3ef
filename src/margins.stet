// Draws a line of an entry behind its margin, and fits it to the page.
import ./wrapping { Row }

// How many characters fit on a line of the page, with the margin.
pub data Width { chars: Size } where chars >= 30

pub Width is Shown {
  fn text(self) -> Text { "{@chars}" }
}

pub Width is FromText {
  misfit = "must be a whole number, 30 or more"

  // A number that is too large for a Size is wider than any line, so its exact value can't matter.
  fn read(text: Str) -> Width? {
    chars = try text.bytes.parse_size_clamped()
    if chars >= 30 { Width { chars } } else { none }
  }
}

// What ends the margin of a line, and of the further lines that it's wrapped onto.
pub table Edge | first: Str | further: Str {
  heading      | "  ┌ "     | "  ┆ "
  reason       | "  ├ "     | "  ┆ "
  comment      | "  │ "     | "  │ "
}

// `margin` is the part for the comments that this one is beneath.
pub fn drawn(margin: Str, edge: Edge, line: Str, width: Width?) -> Text {
  claim if width is none { result == "{margin}{edge.first}{line}\n" }

  // Each row is printed once and in order, with nothing added but the margin and the indent.
  claim if width is some(page) {
    indent = line[..line.bytes.skip(0, " ")]
    words = line[indent.size..]
    first = "{margin}{edge.first}{indent}"
    rows = wrapping.rows(words, page.chars - first.char_count())
    result.bytes == laid_out(first, "{margin}{edge.further}{indent}", words, rows)
  }

  page = width else return "{margin}{edge.first}{line}\n"
  indent = line[..line.bytes.skip(0, " ")]
  words = line[indent.size..]
  first = "{margin}{edge.first}{indent}"
  further = "{margin}{edge.further}{indent}"

  var text = ""
  rows = wrapping.rows(words, page.chars - first.char_count())
  for index, row in rows {
    invariant text.bytes == laid_out(first, further, words, rows[..index])

    text.add("{if index == 0 { first[..] } else { further[..] }}{words[row.start..row.end]}\n")
  }

  text
}

spec fn laid_out(first: [u8], further: [u8], words: [u8], rows: [Row]) -> [u8] {
  row = rows.last() else return []
  before = if rows.size == 1 {
    first
  } else {
    laid_out(first, further, words, rows[..rows.size - 1]) + further
  }

  before + (words.slice(row.start, row.end) else []) + ['\n']
}

test "each further line has the margin and the indent, which count towards the width" {
  edge = each(Edge.all)
  expect drawn("  │", edge, "  ten letter ten letter a", Width { chars: 30 })
    == "  │{edge.first}  ten letter ten letter\n  │{edge.further}  a\n"
}

test "a margin or an indent that fills the page leaves a word on each line" {
  (margin, indent) = each(("  │".repeat(9), ""), ("", " ".repeat(40)))
  expect drawn(margin, :heading, "{indent}a b", Width { chars: 30 })
    == "{margin}  ┌ {indent}a\n{margin}  ┆ {indent}b\n"
}
