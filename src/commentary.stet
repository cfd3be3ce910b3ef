// Splits a commentary into its parts and their comments. A comment starts at a line that begins
// with [[, or after an "on:" line.
part proofs/commentary

import unicode
import ./naming { FileName, Name }
import ./quotations { Defect, Quotation }
import ./words

pub data Comment {
  line: Int,
  typed: Str,  // All of the comment, as it was typed.
  reference: Reference,
  explanation: Str,  // The end of `typed`, after the quotation.
}

pub fn Comment.explanation_line(self) -> Int {
  @line + @typed.count("\n") - @explanation.count("\n")
}

// The quotation as it was typed, with its brackets and any @, on one line.
pub fn Comment.typed_quotation(self) -> Text {
  marked = "{@typed.cut_text("]]").0}]]"
  unicode.words(marked).join(" ")
}

// What a comment starts with, to say which passage it explains.
pub type Reference = quoted(Quotation) | unreadable(Defect)

pub fn Comment.quotation(self) -> Quotation? {
  if @reference is :quoted(quotation) { quotation } else { none }
}

// A run of comments that is ordered by itself. The first "on:" line for each file starts one, so it
// may be empty.
pub type Part = List<Comment>

// What the lines above a comment say about it.
type Context {
  line: Int = 1,           // The line on which its text starts.
  subject: Name? = none,   // The name in the last "on:" line that counted.
  is_at_top: Bool = true,  // There has been no quotation yet.
}

// No text is dropped. Any that follows no quotation is returned as a comment too, apart from a line
// such as "on: bhashya", which names the file that the comments below it quote.
pub fn parse(text: Str, files: [FileName]) -> List<Part> {
  from text

  // All of the file is in the comments, in order and once each, apart from blanks and "on:" lines.
  claim is_made_of(text, text.size, comments_of(result))

  var parts = List<Part>(), comments = Part(), named = Set<Size>()
  var context = Context {}, start = 0, at = 0
  lines = text.split_inclusive('\n')
  proof lines_make_up(text)
  for index, line in lines {
    invariant 0 <= at <= text.size
      and lines[index..].flat_map(each => each.bytes) == text.bytes[at..]
    invariant is_made_of(text, start, comments_of(parts) + comments)

    prove appears_at(text.bytes, line.bytes, at)
    proof utf8_match(text.bytes, line.bytes, at)
    prove text.slice(at, at + line.size) == line
    if words.after_blanks(line).starts_with("[[") {
      if parse_comment(text[start..at], context, files) is some(comment) { comments.push(comment) }
      start = at
      context.line = index + 1
      context.is_at_top = false
    } else if subject_named(line).map(typed => Name(typed, files)) is some(name)
        and (context.is_at_top or name.file is not none) {
      if parse_comment(text[start..at], context, files) is some(comment) { comments.push(comment) }
      prove is_made_of(text, at, comments_of(parts) + comments)
      prove may_be_left_out(line)
      prove is_made_of(text, at + line.size, comments_of(parts) + comments)
      start = at + line.size
      context.line = index + 2
      if name.file is some(file) and named.add(file) { parts.push(comments.take()) }
      context.subject = name
    }

    at += line.size
  }

  if parse_comment(text[start..], context, files) is some(comment) { comments.push(comment) }
  parts.push(comments)
  parts
}

pub spec fn comments_of(parts: [Part]) -> [Comment] { parts.flat_map(part => part) }

// Whether the text before `end` can be cut into these comments and pieces that may be left out.
spec fn is_made_of(text: Str, end: Int, comments: [Comment]) -> Bool {
  decreases max(end, 0)

  if end <= 0 { return comments.is_empty() }
  any start in 0..end {
    text.slice(start, end) is some(piece)
      and ((may_be_left_out(piece) and is_made_of(text, start, comments))
        or (comments.last() is some(last)
          and last.typed == unicode.trim(words.after_blanks(piece))
          and is_made_of(text, start, comments[..comments.size - 1])))
  }
}

// Only blanks may be, and a single line that names a file.
spec fn may_be_left_out(piece: Str) -> Bool {
  unicode.trim(words.after_blanks(piece)).is_empty()
    or (not piece.bytes[..piece.size - 1].has('\n') and subject_named(piece) is not none)
}

fn subject_named(line: Str) -> Text? {
  (label, some(name)) = line.cut(':') else return none
  if not unicode.trim(words.visible(label)).equals_no_case_ascii("on") { return none }
  unicode.trim(words.visible(name))
}

// Returns none if the text is blank.
fn parse_comment(text: Str, context: Context, files: [FileName]) -> Comment? {
  from text

  // The comment keeps all of its text, and the explanation is all that follows the quotation.
  claim (result is none) == unicode.trim(words.after_blanks(text)).is_empty()
  claim if result is some(comment) {
    comment.typed == unicode.trim(words.after_blanks(text))
      and if comment.reference is :quoted(_) {
        comment.typed.strip_prefix("[[") is some(marked)
          and marked.cut_text("]]").1 is some(rest)
          and comment.explanation == unicode.trim(rest)
      }
  }

  (blanks, shown) = words.split_blanks(text)
  typed = unicode.trim(shown)
  if typed.is_empty() { return none }

  line = context.line + blanks.count("\n")
  marked = typed.strip_prefix("[[") else {
    defect: Defect = if context.is_at_top { :unmarked } else { :no_quotation }
    return unreadable(typed, line, defect)
  }

  (inside, some(rest)) = marked.cut_text("]]") else return unreadable(typed, line, :unclosed)
  explanation = unicode.trim(rest)
  var quotation = quotations.parse(inside, files) catch defect {
    return Comment { line, typed, reference: :unreadable(defect), explanation }
  }

  quotation.usual_work = context.subject
  Comment { line, typed, reference: :quoted(quotation), explanation }
}

fn unreadable(typed: Str, line: Int, defect: Defect) -> Comment {
  Comment { line, typed, reference: :unreadable(defect), explanation: typed }
}
