fn wrapped(line: Str, room: Int) -> List<Text> {
  rows(line, room).map(row => copy line[row.start..row.end])
}

test "a row takes as many words as fit" {
  expect wrapped("ab cd ef", 8) == ["ab cd ef"]
  expect wrapped("ab cd ef", each(5, 7)) == ["ab cd", "ef"]
  expect wrapped("ab cd ef", 4) == ["ab", "cd", "ef"]
}

test "a row has a word even if there's no room for it" {
  expect wrapped("a compound b", each(-5, 0, 1, 7)) == ["a", "compound", "b"]
}

test "vowel signs, accents and invisible characters count as one each" {
  word = each("jīva", "ka\u{304}l", "जीवो", "क्\u{200d}ष", "𑀚𑀻𑀯𑁄")
  expect wrapped("{word} a", 6) == ["{word} a"] and wrapped("{word} a", 5) == [word, "a"]
}

test "only the spaces at a break are dropped" {
  expect wrapped("a  b   c  d", 4) == ["a  b", "c  d"]
  expect wrapped("a b c d   ", 3) == ["a b", "c d   "]
}

test "only an ordinary space is a break" {
  between = each("\t", "\u{a0}", "\u{2003}", "\u{200b}", "\u{ad}", "-", "।")
  expect wrapped("a{between}b c", 1) == ["a{between}b", "c"]
}

test "a danda stays with the word before it" {
  danda = each("।", "॥", "|", "||", "।।", "।x", "| |")
  expect wrapped("a bcd  {danda} e", 5) == ["a", "bcd  {danda}", "e"]
  expect wrapped("{danda} a", 1) == [danda, "a"]
  expect wrapped("a ॥ 3 ॥", 3) == ["a ॥", "3 ॥"]
}

table Stroke   | text: Str {
  space        | " "
  gap          | "   "
  letter       | "a"
  word         | "jīva "
  syllable     | "को"
  accent       | "\u{304}"
  danda        | "।"
  double_danda | "॥ "
  bar          | "|"
  other_spaces | "\t\u{a0}"
  invisible    | "\u{200b}"
  joiners      | " \u{200d}\u{200c}"
}

fn first_seen(text: [Char]) -> Char? {
  text.first_where(c => c is not ' ' | '\t' | '\u{a0}' | '\u{200b}'..='\u{200d}')
}

// NOTES.md's rules for wrapping, by trying every place for each break.
fn model(line: [Char], room: Int) -> List<List<Char>> {
  var ends = List<Int>()
  for at in 1..=line.size {
    if line[at - 1] == ' ' or (line.get(at) else ' ') != ' ' { continue }
    if first_seen(line[at..]) is not some('।' | '॥' | '|') { ends.push(at) }
  }

  end = ends.last_where(at => at <= room) else ends.first() else return [copy line]
  spaces = line[end..].find_where(c => c != ' ') else return [copy line]
  [copy line[..end]] + model(line[end + spaces..], room)
}

type Room = Int where -2 <= it <= 24

test "the rows agree with trying every place for each break" (strokes: List<Stroke>, room: Room) {
  typed = strokes.map(stroke => stroke.text).join("")
  line = typed.trim_start_chars(" ")
  expect wrapped(line, room).map(row => row.char_list()) == model(line.char_list(), room)
}
