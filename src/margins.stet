// Draws a line of an entry behind its margin, and fits it to the page.
import ./wrapping

// How many characters fit on a line of the page, with the margin.
pub data Width { chars: Size } where chars >= 30

pub Width is Shown {
  fn text(self) -> Text { "{@chars}" }
}

pub Width is FromText {
  misfit = "must be a whole number, 30 or more"

  // A number that is too large for a Size is wider than any line, so its exact value can't matter.
  fn read(text: Str) -> Width? {
    chars = try text.bytes.parse_size_clamped()
    if chars >= 30 { Width { chars } } else { none }
  }
}

// What ends the margin of a line, and of the further lines that it's wrapped onto.
pub table Edge | first: Str | further: Str {
  heading      | "  ┌ "     | "  ┆ "
  reason       | "  ├ "     | "  ┆ "
  comment      | "  │ "     | "  │ "
}

// `margin` is the part for the comments that this one is beneath.
pub fn drawn(margin: Str, edge: Edge, line: Str, width: Width?) -> Text {
  page = width else return "{margin}{edge.first}{line}\n"
  indent = line[..line.bytes.skip(0, " ")]
  words = line[indent.size..]
  first = "{margin}{edge.first}{indent}"
  further = "{margin}{edge.further}{indent}"

  var text = ""
  for index, row in wrapping.rows(words, page.chars - first.char_count()) {
    text.add("{if index == 0 { first[..] } else { further[..] }}{words[row.start..row.end]}\n")
  }

  text
}

test "each further line has the margin and the indent, which count towards the width" {
  edge = each(Edge.all)
  expect drawn("  │", edge, "  ten letter ten letter a", Width { chars: 30 })
    == "  │{edge.first}  ten letter ten letter\n  │{edge.further}  a\n"
}

test "a margin or an indent that fills the page leaves a word on each line" {
  (margin, indent) = each(("  │".repeat(9), ""), ("", " ".repeat(40)))
  expect drawn(margin, :heading, "{indent}a b", Width { chars: 30 })
    == "{margin}  ┌ {indent}a\n{margin}  ┆ {indent}b\n"
}
