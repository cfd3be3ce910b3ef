// Breaks a long line into rows that fit a page. It knows nothing of the margins.
import unicode
import ./words

// The offsets of a row in its line.
pub data Row { start: Size, end: Size }

// Each row takes as many words as fit in `room` characters, and at least one. The line has no
// indent. Any spaces at its end aren't at a break, so they stay with the last word.
pub fn rows(line: Str, room: Int) -> List<Row> {
  proved require line.get(0) != ' '

  // The rows are all of the line, in order, apart from the spaces at the breaks.
  claim are_rows_of(line.bytes, result, line.size)

  // A row only runs over if it can't be broken.
  claim every row in result { fits(line.bytes, row.start, row.end, room) }

  is_held = held_offsets(line)
  var found = List<Row>(), start: Size = 0, end = next_stop(line, is_held, 0)
  var used = line[..end].char_count()
  loop {
    invariant start <= end <= line.size and is_stop(line.bytes, end)

    // The finished rows and the one that is being filled have all of the line so far.
    invariant are_rows_of(line.bytes, found + [Row { start, end }], end)
    invariant every row in found { fits(line.bytes, row.start, row.end, room) }
    invariant used == line.bytes[start..end].char_count()
    invariant used <= room or has_no_break(line.bytes, start, end)

    next = line.bytes.skip(end, " ")
    if next == line.size { break }

    stop = next_stop(line, is_held, next)
    proof counts_add_up(line.bytes, start, end, stop)
    used += line[end..stop].char_count()
    if used > room {
      found.push(Row { start, end })
      start = next
      used = line[next..stop].char_count()
    }

    end = stop
  }

  prove every at in end..line.size { line[at] == ' ' }
  prove fits(line.bytes, start, line.size, room)
  found.push(Row { start, end: line.size })
  found
}

// The end of the word at `start`, and of any dandas after it, since no row may start with those.
fn next_stop(line: Str, is_held: [Bool], start: Size) -> Size {
  proved require start <= line.size and line.get(start) != ' ' and are_held(line.bytes, is_held)
  claim start <= result <= line.size and is_stop(line.bytes, result)
  claim has_no_break(line.bytes, start, result)

  var at = start
  loop {
    invariant start <= at <= line.size and line.get(at) != ' '

    // Every space that has been passed had a danda next.
    invariant has_no_break(line.bytes, start, at + 1)

    end = at + line.bytes[at..].find_or_end(' ')
    at = line.bytes.skip(end, " ")
    if not is_held[at] { return end }
  }
}

// For each offset, whether only spaces and invisible characters come before a danda. Looking ahead
// from each space instead would take quadratic time on a long run of those.
fn held_offsets(line: Str) -> List<Bool> {
  claim are_held(line.bytes, result)

  var is_held = List.filled(line.size + 1, false)
  for at in reverse 0..line.size {
    invariant is_held.size == line.size + 1 and every each in 0..=line.size {
      is_held[each] == (each >= at and shows_danda_first(line.bytes, each))
    }

    (c, size) = line.bytes.decode_char(at) else continue
    is_held[at] = c is '।' | '॥' | '|' or (is_held[at + size] and words.is_blank_char(c))
  }

  is_held
}

spec fn are_held(line: [u8], is_held: [Bool]) -> Bool {
  is_held.size == line.size + 1
    and every at in 0..=line.size { is_held[at] == shows_danda_first(line, at) }
}

// Whether these rows are all that a line has before `end`, with just a break between each two.
spec fn are_rows_of(line: [u8], found: [Row], end: Int) -> Bool {
  found.first()?.start == 0
    and found.last()?.end == end
    and (every row in found { row.start <= row.end <= line.size })
    and every index in 1..found.size { is_break(line, found[index - 1].end, found[index].start) }
}

// A break is a whole run of ordinary spaces between two words, with no danda next to be seen.
spec fn is_break(line: [u8], start: Int, end: Int) -> Bool {
  0 < start < end < line.size
    and line[start - 1] != ' '
    and (every at in start..end { line[at] == ' ' })
    and may_start_row(line, end)
}

spec fn may_start_row(line: [u8], at: Int) -> Bool {
  0 < at < line.size and line[at - 1] == ' ' and line[at] != ' ' and not shows_danda_first(line, at)
}

// Whether the first thing that a reader would see, from here on, is a danda.
spec fn shows_danda_first(line: [u8], at: Int) -> Bool {
  decreases max(line.size - at, 0)

  (c, size) = line.decode_char(at) else return false
  c is '।' | '॥' | '|'
    or ((c.is_space() or unicode.is_default_ignorable(c)) and shows_danda_first(line, at + size))
}

spec fn has_no_break(line: [u8], start: Int, end: Int) -> Bool {
  every at in start + 1..end { not may_start_row(line, at) }
}

// Only spaces may follow the part of a row that is within `room`.
spec fn fits(line: [u8], start: Int, end: Int, room: Int) -> Bool {
  0 <= start <= end <= line.size
    and (has_no_break(line, start, end) or any stop in start..=end {
      line[start..stop].char_count() <= room and every at in stop..end { line[at] == ' ' }
    })
}

// Whether a break, or the spaces that end the line, start here.
spec fn is_stop(line: [u8], at: Int) -> Bool {
  0 <= at <= line.size
    and (line.skip(at, " ") == line.size or is_break(line, at, line.skip(at, " ")))
}

proof fn counts_add_up(line: [u8], start: Int, middle: Int, end: Int) {
  require 0 <= start <= middle <= end <= line.size
  claim line[start..end].char_count()
    == line[start..middle].char_count() + line[middle..end].char_count()
  decreases end - middle

  if middle < end { counts_add_up(line, start, middle, end - 1) }
}
