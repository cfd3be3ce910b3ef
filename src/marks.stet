// Finds the marks that part the base text's verses, such as the 1.2 or the ॥ 2-3 ॥ of a line.
import unicode
import ./numbers { VerseNumber }
import ./words { is_blank_char, split_blanks, visible }

// The offsets are in the mark's line. One that has no number is unread, and only parts the verses.
pub data Mark { kind: Kind, start: Int, end: Int, number: VerseNumber? }

// Both kinds of closing mark end a verse. They differ in whether their number beats an opening one.
pub type Kind =
  | opening       // It begins a line, as "1.2" or "॥ 1.2 ॥" may.
  | firm_closing  // It starts with a double danda, and its number wins.
  | weak_closing  // It's like "(1.2)" or "। 1.2 ।", so it could be a footnote's, and gives way.

// Returns the marks in order. One may overlap the next, as both of those in "॥ 1 ॥ 25 ॥" do.
pub fn in_line(line: Str) -> List<Mark> {
  label = opening_label(line)
  dandas = find_double_dandas(line)
  var marks = List<Mark>()
  if label is some(mark) { marks.push(mark) }
  marks.append(marks_between(line, dandas))
  last = unended_number(line, dandas) else weak_closing(line, after_number(label))
  if last is some(mark) { marks.push(mark) }
  marks
}

fn number_in(inside: Str) -> VerseNumber? { numbers.parse(inside.trim_suffix(".")) }

// ── At the start of a line

// Reads a first run of non-spaces that is "1.2", "1.2.", "1.2)", "(1.2)" or "[1.2]", or anything
// else that begins as they do.
fn opening_label(line: Str) -> Mark? {
  (blanks, shown) = split_blanks(line)
  (label, rest) = unicode.split_prefix_where(shown, c => not c.is_space())
  seen = visible(label)
  inside = unicode.trim_where(seen, c => c is '(' | ')' | '[' | ']')
  if not unicode.is_digit(try inside.chars.first()) { return none }
  Mark { kind: :opening, start: blanks.size, end: line.size - rest.size, number: number_in(inside) }
}

// Where a line goes on after its opening number, if it has one. That number can't close a verse as
// well, so a line of just "(7)" only opens verse 7.
fn after_number(label: Mark?) -> Int {
  if label is some(mark) and mark.number is not none { mark.end } else { 0 }
}

// ── In double dandas

const double_dandas: List<Text> = ["॥", "।।", "||", "//"]

// The offsets of a double danda in its line. Two may overlap, as in "|||".
type DoubleDanda { start: Int, end: Int }

fn find_double_dandas(line: Str) -> List<DoubleDanda> {
  var found = List<DoubleDanda>()
  for start, _ in line.bytes {
    typed = double_dandas.first_where(each => line.bytes[start..].starts_with(each)) else continue
    found.push(DoubleDanda { start, end: start + typed.size })
  }

  found
}

// The marks between neighboring double dandas. Each closes a verse, unless it opens the line.
fn marks_between(line: Str, dandas: [DoubleDanda]) -> List<Mark> {
  var marks = List<Mark>()
  for index in 1..dandas.size {
    if mark_between(line, dandas[index - 1], dandas[index]) is some(mark) { marks.push(mark) }
  }

  if edit marks.first() is some(first) and opens_line(line, first) { first.kind = :opening }
  marks
}

// Between double dandas, more characters than this are part of a verse, unless they're a number.
const longest_unread = 20

// Reads a "॥ 1.2 ॥", or an unread mark such as "॥ TS_1.2 ॥".
fn mark_between(line: Str, left: DoubleDanda, right: DoubleDanda) -> Mark? {
  if right.start <= left.end { return none }

  seen = visible(line[left.end..right.start])
  inside = unicode.trim(seen)
  number = number_in(inside)
  is_short = inside.char_count() <= longest_unread
  if number is none and not (is_short and inside.chars.any(c => unicode.is_digit(c))) {
    return none
  }

  Mark { kind: :firm_closing, start: left.start, end: right.end, number }
}

// Whether a number begins its line, and has a letter after it. Digits don't count, so that a line
// of just "॥ 1 ॥ 25 ॥" closes the verse above.
fn opens_line(line: Str, mark: Mark) -> Bool {
  mark.number is not none
    and words.is_blank(line[..mark.start])
    and visible(line[mark.end..]).chars.any(c => unicode.is_letter(c))
}

// ── At the end of a line

// Reads a "॥ 1.2" that has no last dandas.
fn unended_number(line: Str, dandas: [DoubleDanda]) -> Mark? {
  last = try dandas.last()
  number = try number_in(unicode.trim(visible(line[last.end..])))
  Mark { kind: :firm_closing, start: last.start, end: line.size, number }
}

const enclosures: List<(Text, Text)> = [("(", ")"), ("।", "।"), ("|", "|"), ("।", "|"), ("|", "।")]

// Reads a "(1.2)" or a "। 1.2 ।" in the part of the line that begins at `offset`.
fn weak_closing(line: Str, offset: Int) -> Mark? {
  shown = unicode.split_suffix_where(line[offset..], c => is_blank_char(c)).0
  for (left, right) in enclosures {
    unclosed = shown.strip_suffix(right) else continue
    (before, inside) =
      unicode.split_suffix_where(unclosed, c => { numbers.is_number_char(c) or is_blank_char(c) })

    text = before.strip_suffix(left) else continue
    if double_dandas.any(dandas => before.ends_with(dandas)) { continue }

    number = try number_in(unicode.trim(visible(inside)))
    return Mark { kind: :weak_closing, start: offset + text.size, end: offset + shown.size, number }
  }

  none
}
