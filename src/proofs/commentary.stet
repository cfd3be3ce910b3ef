// Why going through a commentary's lines goes through all of it.
part of commentary

proof fn lines_make_up(text: Str) {
  claim text.split_inclusive('\n').flat_map(line => line.bytes) == text.bytes
  decreases text.size

  if text.find('\n') is some(at) {
    lines_make_up(text[at + 1..])
    prove text.split_inclusive('\n') == [text[..at + 1]] + text[at + 1..].split_inclusive('\n')
  }
}
