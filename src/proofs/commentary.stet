// What it means that splitting a commentary loses none of it.
part of commentary

// Whether the text before `end` can be cut into these comments and pieces that may be left out.
spec fn is_made_of(text: Str, end: Int, comments: [Comment]) -> Bool {
  decreases max(end, 0)

  if end <= 0 { return comments.is_empty() }
  any start in 0..end {
    text.slice(start, end) is some(piece)
      and ((may_be_left_out(piece) and is_made_of(text, start, comments))
        or (comments.last() is some(last)
          and last.typed == unicode.trim(words.after_blanks(piece))
          and is_made_of(text, start, comments[..comments.size - 1])))
  }
}

// Only blanks may be, and a single line that names a file.
spec fn may_be_left_out(piece: Str) -> Bool {
  unicode.trim(words.after_blanks(piece)).is_empty()
    or (not piece.bytes[..piece.size - 1].has('\n') and subject_named(piece) is not none)
}

proof fn lines_make_up(text: Str) {
  claim text.split_inclusive('\n').flat_map(line => line.bytes) == text.bytes
  decreases text.size

  if text.find('\n') is some(at) {
    lines_make_up(text[at + 1..])
    prove text.split_inclusive('\n') == [text[..at + 1]] + text[at + 1..].split_inclusive('\n')
  }
}
