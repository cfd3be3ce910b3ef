// Splits a commentary into its comments. Each starts at a line that begins with [[.
import unicode
import ./quotations { Defect, Quotation }
import ./words

pub data Comment {
  line: Int,
  typed: Str,  // All of the comment, as it was typed.
  opening: Opening,
  explanation: Str,  // The end of `typed`, after the quotation.
}

pub fn Comment.explanation_line(self) -> Int {
  @line + @typed.count("\n") - @explanation.count("\n")
}

pub type Opening = quoted(Quotation) | unreadable(Defect)

pub fn Comment.quotation(self) -> Quotation? {
  if @opening is :quoted(quotation) { quotation } else { none }
}

// No text is dropped. Any that comes before the first quotation is returned as a comment too,
// apart from an opening line such as "on: bhashya", which names the file that the comments quote.
// `names` are those of all the files.
pub fn parse(text: Str, names: [Str] = []) -> List<Comment> {
  from text

  var comments = List<Comment>(), start = 0, first_line = 1, at = 0
  var subject: Text? = none, is_at_top = true
  for index, line in text.split_inclusive('\n') {
    if is_at_top and subject_named(line) is some(name) {
      subject = name
      start = at + line.size
      first_line = index + 2
    } else if words.after_blanks(line).starts_with("[[") {
      if parse_comment(text[start..at], first_line, names) is some(comment) {
        comments.push(comment)
      }

      start = at
      first_line = index + 1
    }

    at += line.size
    is_at_top = is_at_top and words.is_blank(line)
  }

  if parse_comment(text[start..], first_line, names) is some(comment) { comments.push(comment) }
  for edit comment in comments {
    :quoted(quotation) = edit comment.opening else continue
    quotation.usual_work = subject
  }

  comments
}

fn subject_named(line: Str) -> Text? {
  seen = words.visible(line)
  (label, name) = seen.cut(':')
  if unicode.trim(label).equals_no_case_ascii("on") { unicode.trim(try name) } else { none }
}

// Returns none if the text is blank.
fn parse_comment(text: Str, first_line: Int, names: [Str]) -> Comment? {
  from text

  // The comment keeps all of its text, and the explanation is all that follows the quotation.
  claim (result is none) == unicode.trim(words.after_blanks(text)).is_empty()
  claim if result is some(comment) {
    comment.typed == unicode.trim(words.after_blanks(text))
      and if comment.opening is :quoted(_) {
        comment.typed.strip_prefix("[[") is some(marked)
          and marked.cut_text("]]").1 is some(rest)
          and comment.explanation == unicode.trim(rest)
      }
  }

  (blanks, shown) = words.split_blanks(text)
  typed = unicode.trim(shown)
  if typed.is_empty() { return none }

  line = first_line + blanks.count("\n")
  marked = typed.strip_prefix("[[") else return unreadable(typed, line, :unmarked)
  (inside, some(rest)) = marked.cut_text("]]") else return unreadable(typed, line, :unclosed)
  explanation = unicode.trim(rest)
  quotation = quotations.parse(inside, names) catch defect {
    return Comment { line, typed, opening: :unreadable(defect), explanation }
  }

  Comment { line, typed, opening: :quoted(quotation), explanation }
}

fn unreadable(typed: Str, line: Int, defect: Defect) -> Comment {
  Comment { line, typed, opening: :unreadable(defect), explanation: typed }
}
