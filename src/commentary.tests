// Reads a commentary that is given along with the files sutra and "old tika".
fn comments_in(text: Str) -> List<Comment> {
  from text

  parse(text, [FileName("sutra"), FileName("old tika")]).flatten()
}

test "a comment runs until the next line that begins with a quotation" {
  comments = comments_in("\u{feff}[[a]] One [[b]]\n\n  two.\n\n  [[c …\nd]]\r\nThree.\r\n")
  expect comments.map(comment => comment.line) == [1, 5]
  expect comments.map(comment => comment.explanation) == ["One [[b]]\n\n  two.", "Three."]
  expect comments[1].reference == :quoted(quotations.parse_alone("c … d"))
}

test "text that has no readable quotation is kept" {
  comments = comments_in("\nHomage.\n[[a] One.\n[[]] Two.")
  expect comments.map(comment => comment.line) == [2, 3, 4]
  expect comments.map(comment => comment.typed) == ["Homage.", "[[a] One.", "[[]] Two."]
  expect comments.map(comment => comment.reference)
    == [:unreadable(:unmarked), :unreadable(:unclosed), :unreadable(:no_words)]
}

test "the first line may name the file that is quoted, and a comment may name another" {
  comments = comments_in("\nOn: bhashya\r\nHomage.\n[[a]]\non: x\n[[b @ sutra 1]]")
  expect comments.map(comment => comment.line) == [3, 4, 6]
  expect comments.map(comment => comment.quotation()?.work_name()?.typed else "-")
    == ["-", "bhashya", "sutra"]
  expect comments[1].explanation == "on: x" and comments[1].explanation_line() == 5
}

expect comments_in(" \n\n").is_empty()

table Token | text: Str {
  word      | "jīva"
  open      | "[["
  close     | "]]"
  at        | "@"
  gap       | "…"
  space     | " "
  newline   | "\n"
}

test "the comments have all of the file but the space between them" (tokens: List<Token>) {
  file = tokens.map(token => token.text).join("")
  kept = comments_in(file).map(comment => comment.typed).join("")
  expect kept.words().list().join("") == file.words().list().join("")
}

test "the byte order mark of a file that was joined on doesn't hide its first comment" {
  expect comments_in("\u{feff}[[a]] One.\n\u{feff}[[b]] Two.\n").map(comment => comment.explanation)
    == ["One.", "Two."]
}

test "a joiner at the end of a comment is kept, since it shapes the last letter" {
  expect comments_in("[[a]] क्\u{200d}\n").map(comment => comment.explanation) == ["क्\u{200d}"]
}

// The lines that a commentary may have.
table Line  | text: Str                   | subject: Str? | names_file: Bool {
  blank     | " \r"                       | none          | false
  prose     | "A title: old tika"         | none          | false
  quoted    | "[[a]] on: sutra"           | none          | false
  limited   | "[[a @ sutra]]"             | none          | false
  unclosed  | "[[a"                       | none          | false
  on_base   | "on:sutra"                  | "sutra"       | true
  on_tika   | "\u{feff} ON : Old  Tika\r" | "Old  Tika"   | true
  on_other  | "on: the sutra."            | "the sutra."  | false
  on_no_one | "on:"                       | ""            | false
}

fn Line.is_quotation(self) -> Bool { self is :quoted | :limited | :unclosed }

fn counts(lines: [Line], at: Int) -> Bool {
  lines[at].subject is not none
    and (lines[at].names_file or not lines[..at].any(line => line.is_quotation()))
}

// The file that a comment starting on this line quotes, or else why it's unplaced.
fn model_reference(lines: [Line], at: Int) -> Text {
  if lines[at] == :limited { return "sutra" }
  if lines[at] == :unclosed { return "The quotation has no closing ]]." }
  if lines[at] == :quoted {
    for above in reverse 0..at {
      if counts(lines, above) and lines[above].subject is some(name) { return name }
    }

    return "the base text"
  }

  if lines[..at].any(line => line.is_quotation()) { return "This text has no [[quotation]]." }
  "This text comes before the file's first [[quotation]]."
}

test "a comment is on the file last named, and only an on: line that counts is left out" (
  lines: List<Line>,
) {
  var expected = List<(Int, Text, Text)>(), is_open = false
  for at, line in lines {
    if counts(lines, at) {
      is_open = false
    } else if is_open and not line.is_quotation() {
      expected[expected.size - 1].2.add("\n{line.text}")
    } else if line != :blank {
      expected.push((at + 1, model_reference(lines, at), copy line.text))
      is_open = true
    }
  }

  comments = comments_in(lines.map(line => line.text).join("\n"))
  expect comments.size == expected.size
  for index, (line, reference, typed) in expected {
    comment = comments[index]
    expect comment.line == line and comment.typed == typed.trim()
    expect reference == match comment.reference {
      :quoted(quotation) => quotation.work_name()?.typed else "the base text"
      :unreadable(defect) => defect.message
    }
  }
}

test "only the first on: line for each file starts a part" {
  text = "on: x\n[[a]]\non: sutra\n[[b]]\non: tika\non: Sutra.txt\n[[c]]\n[[d @ notes]]"
  parts = parse(text, ["sutra.txt", "tika.txt", "notes.txt"].map(path => FileName(path)))
  expect parts.map(part => part.map(comment => comment.line)) == [[2], [4], [7, 8]]
}
