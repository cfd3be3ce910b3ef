// Says where each comment went: the line that it's attached to, or "3|5" for a tie, or "-".
fn places(base: Str, comments: Str) -> Text {
  var study = Study(base)
  study.add_commentary("tika", comments)
  study.notes
    .map(note => match note.outcome {
      :attached(passage) => "{study.source.line_of(passage)}"
      :tied(passages) => passages.map(passage => "{study.source.line_of(passage)}").join("|")
      :not_found(_) | :no_such_verse(_) | :unreadable(_) => "-"
    })
    .join(" ")
}

test "a quotation with one location is attached, and one with several is reported" {
  expect places("1 a b\n2 a", "[[b]]") == "1"
  expect places("1 a b\n2 a", "[[a]]") == "1|2"
  expect places("1 a b\n2 a", "[[c]]\n[[") == "- -"
}

test "a verse number is obeyed, even if the words are only somewhere else" {
  expect places("1 a b\n2 a", "[[a @ 2]]\n[[b @ 2]]\n[[b @ 3]]") == "2 - -"
}
