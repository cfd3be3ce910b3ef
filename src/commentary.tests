test "a comment runs until the next line that begins with a quotation" {
  comments = parse("\u{feff}[[a]] One [[b]]\n\n  two.\n\n  [[c …\nd]]\r\nThree.\r\n")
  expect comments.map(comment => comment.line) == [1, 5]
  expect comments.map(comment => comment.explanation) == ["One [[b]]\n\n  two.", "Three."]
  expect comments[1].opening == :quoted(quotations.parse("c … d"))
}

test "text that has no readable quotation is kept" {
  comments = parse("\nHomage.\n[[a] One.\n[[]] Two.")
  expect comments.map(comment => comment.line) == [2, 3, 4]
  expect comments.map(comment => comment.typed) == ["Homage.", "[[a] One.", "[[]] Two."]
  expect comments.map(comment => comment.opening)
    == [:unreadable(:unmarked), :unreadable(:unclosed), :unreadable(:no_words)]
}

test "the opening line may name the file that is quoted, and a comment may name another" {
  comments = parse("\nOn: bhashya\r\nHomage.\n[[a]]\non: x\n[[b @ sutra 1]]")
  expect comments.map(comment => comment.line) == [3, 4, 6]
  expect comments.map(comment => comment.quotation()?.work_name() else "-")
    == ["-", "bhashya", "sutra"]
  expect comments[1].explanation == "on: x" and comments[1].explanation_line() == 5
}

expect parse(" \n\n").is_empty()

table Token | text: Str {
  word      | "jīva"
  open      | "[["
  close     | "]]"
  at        | "@"
  gap       | "…"
  space     | " "
  newline   | "\n"
}

test "the comments have all of the file but the space between them" (tokens: List<Token>) {
  file = tokens.map(token => token.text).join("")
  kept = parse(file).map(comment => comment.typed).join("")
  expect kept.words().list().join("") == file.words().list().join("")
}

test "the byte order mark of a file that was joined on doesn't hide its first comment" {
  expect parse("\u{feff}[[a]] One.\n\u{feff}[[b]] Two.\n").map(comment => comment.explanation)
    == ["One.", "Two."]
}

test "a joiner at the end of a comment is kept, since it shapes the last letter" {
  expect parse("[[a]] क्\u{200d}\n").map(comment => comment.explanation) == ["क्\u{200d}"]
}
