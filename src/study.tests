// Says where each comment went: the line that it's attached to, or "3|5" for a tie, or "-".
fn places(base: Str, comments: Str) -> Text {
  var study = Study(base)
  study.add_commentary("tika", comments)
  study.notes
    .map(note => match note.outcome {
      :attached(passage) => "{study.source.line_of(passage)}"
      :tied(passages) => passages.map(passage => "{study.source.line_of(passage)}").join("|")
      :not_found(_) | :no_such_verse(_) | :unreadable(_) => "-"
    })
    .join(" ")
}

test "a quotation with one location is attached, and one with several is reported" {
  expect places("1 a b\n2 a", "[[b]]") == "1"
  expect places("1 a b\n2 a", "[[a]]") == "1|2"
  expect places("1 a b\n2 a", "[[c]]\n[[") == "- -"
}

test "a verse number is obeyed, even if the words are only somewhere else" {
  expect places("1 a b\n2 a", "[[a @ 2]]\n[[b @ 2]]\n[[b @ 3]]") == "2 - -"
}

const refrains = "1 a r\n2 b r\n3 c r\n4 d r"

test "the comments before and after decide which verse is meant" {
  expect places(refrains, "[[b]]\n[[r]]\n[[c]]") == "2 2 3"
  expect places(refrains, "[[r @ 3]]\n[[r]]") == "3 4"
  expect places(refrains, "[[r]]\n".repeat(4)) == "1 2 3 4"
}

test "only the locations that fit the order are reported" {
  expect places(refrains, "[[b]]\n[[r]]\n[[d]]") == "2 2|3 4"
  expect places(refrains, "[[r]]\n".repeat(3)) == "1|2 2|3 3|4"
}

test "a verse number wins over the order" {
  expect places(refrains, "[[c]]\n[[r @ 1]]\n[[d]]") == "3 1 4"
}

test "a comment that goes back is attached only if it has one location" {
  expect places("1 a r\n2 r\n3 b\n4 c", "[[b]]\n[[c]]\n[[a]]\n[[r]]") == "3 4 1 1|2"
}

test "a mistyped quotation's verse number still guides its neighbors" {
  expect places(refrains, "[[x @ 4]]\n[[r]]") == "- 4"
}

test "a whole verse may be followed by its first word, and the other way round" {
  expect places("1 a b\n2 a c", "[[a … b]]\n[[a]]") == "1 1|2"
  expect places("1 a b\n2 a b", "[[a @ 1]]\n[[a … b]]") == "1 1|2"
}

test "a verse's words may be explained in any order" {
  expect places("1 a b c d\n2 a b", "[[c]]\n[[a]]\n[[b]]\n[[d]]") == "1 1 1 1"
}

test "the order also chooses within a verse, and within a compound" {
  expect places("1 r a\nr b\nr", "[[a]]\n[[r]]\n[[b]]") == "1 2 2"
  expect places("1 xyz\n2 y", "[[x- @ 1]]\n[[-y-]]\n[[-z]]") == "1 1 1"
}

test "the order chooses among verses that share a number" {
  expect places("1 r\n2 a\n1 r", "[[r @ 1]]") == "1|3"
  expect places("1 r\n2 a\n1 r", "[[a]]\n[[r @ 1]]") == "2 3"
}
