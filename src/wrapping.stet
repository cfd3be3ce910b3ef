// Breaks a long line into rows that fit a page. It knows nothing of the margins.

// The offsets of a row in its line.
pub data Row { start: Size, end: Size }

// Each row takes as many words as fit in `room` characters, and at least one. The line has no
// indent. Any spaces at its end aren't at a break, so they stay with the last word.
pub fn rows(line: Str, room: Int) -> List<Row> {
  var found = List<Row>(), start: Size = 0, end = next_stop(line, 0)
  var used = line[..end].char_count()
  loop {
    next = line.bytes.skip(end, " ")
    if next == line.size { break }

    stop = next_stop(line, next)
    used += line[end..stop].char_count()
    if used > room {
      found.push(Row { start, end })
      start = next
      used = line[next..stop].char_count()
    }

    end = stop
  }

  found.push(Row { start, end: line.size })
  found
}

// The end of the word at `start`, and of any dandas after it, since no row may start with those.
fn next_stop(line: Str, start: Size) -> Size {
  var at = start
  loop {
    end = at + line.bytes[at..].find_or_end(' ')
    at = line.bytes.skip(end, " ")
    if not starts_with_danda(line.bytes[at..]) { return end }
  }
}

fn starts_with_danda(text: [u8]) -> Bool {
  text.starts_with("।") or text.starts_with("॥") or text.starts_with("|")
}
