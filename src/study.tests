import random
import ./samples

// Says where each comment of the last commentary went: the line that it's attached to, or "3|5" for
// a tie, or "-". The base text is named a, and the commentaries b, c and d.
fn places_among(base: Str, commentaries: [Str], sandhi: Bool = false) -> Text {
  study = Study(samples.documents([base] + commentaries), sandhi)
  notes = study.notes.filter(note => note.work == commentaries.size)
  notes
    .map(note => match note.outcome {
      :attached(work, passage) => place(study, work, passage)
      :tied(work, choices) => choices.map(choice => place(study, work, choice.passage)).join("|")
      :no_location(_) => "-"
    })
    .join(" ")
}

fn places(base: Str, comments: Str) -> Text { places_among(base, [comments]) }

// A line of a commentary has the file's name in front.
fn place(study: Study, work: Size, passage: Passage) -> Text {
  name = if work == 0 { "" } else { study.works[work].name }
  "{name}{study.works[work].source.line_of(passage)}"
}

const refrains = "1 a r\n2 b r\n3 c r\n4 d r"

const glosses = "[[a]] p s\n[[b]] q s\n[[c]] s r\n[[d]] s"

// ── One comment

test "a quotation with one location is attached, and one with several is reported" {
  expect places("1 a b\n2 a", "[[b]]") == "1"
  expect places("1 a b\n2 a", "[[a]]") == "1|2"
  expect places("1 a b\n2 a", "[[c]]\n[[") == "- -"
}

test "a verse number is obeyed, even if the words are only somewhere else" {
  expect places("1 a b\n2 a", "[[a @ 2]]\n[[b @ 2]]\n[[b @ 3]]") == "2 - -"
}

test "typing what a tie suggests attaches the comment to that location" (seed: u64) {
  sandhi = each(false, true)
  var rng = random.new(seed)
  base = samples.base(edit rng, sandhi)
  earlier = samples.file_of(samples.comments(edit rng, 1, sandhi))
  comments = samples.comments(edit rng, 2, sandhi)
  file = samples.file_of(comments)
  study = Study(samples.documents([base, earlier, file]), sandhi)
  first = study.works[2].first_note
  for index, note in study.notes[first..] {
    :tied(work, choices) = note.outcome else continue
    for choice in choices {
      sample = comments[index]
      mended = file.replace(sample.typed(), "[[{sample.quoted} {choice.limit}]]\n")
      settled = Study(samples.documents([base, earlier, mended]), sandhi)
      expect settled.notes[first + index].outcome == :attached(work, choice.passage)
    }
  }
}

// ── The order of a file

test "the comments before and after decide which verse is meant" {
  expect places(refrains, "[[b]]\n[[r]]\n[[c]]") == "2 2 3"
  expect places(refrains, "[[r @ 3]]\n[[r]]") == "3 4"
  expect places(refrains, "[[r]]\n".repeat(4)) == "1 2 3 4"
}

test "only the locations that fit the order are reported" {
  expect places(refrains, "[[b]]\n[[r]]\n[[d]]") == "2 2|3 4"
  expect places(refrains, "[[r]]\n".repeat(3)) == "1|2 2|3 3|4"
}

test "the words only choose among readings that are best by verse" {
  // The middle two are both in verse 1 or both in verse 2, though the words want one in each.
  expect places("1 d\n2 d e a", "[[a]]\n[[d]]\n[[d]]\n[[d @ 1]]") == "2 1|2 1|2 1"

  // The words don't mind the first being in verse 2, but then all three would have to be.
  expect places("1 c\n2 c", "[[c]]\n".repeat(3)) == "1 1|2 2"
}

test "a verse number wins over the order" {
  expect places(refrains, "[[c]]\n[[r @ 1]]\n[[d]]") == "3 1 4"
}

test "a comment that goes back is attached only if it has one location" {
  expect places("1 a r\n2 r\n3 b\n4 c", "[[b]]\n[[c]]\n[[a]]\n[[r]]") == "3 4 1 1|2"
}

test "a mistyped quotation's verse number still guides its neighbors" {
  expect places(refrains, "[[x @ 4]]\n[[r]]") == "- 4"
}

test "a mistyped quotation guides by every verse that has its number, even in a remark" {
  expect places("1 a\n2 r\n3 b\n1 c\n4 r", "[[b]]\n[[x @ 1]]\n[[r]]") == "3 - 5"
  expect places("2 r\n1 a\n2 r\n1 c\n4 b", "[[r]]\n[[x @ 1]]\n[[b]]") == "1|3 - 5"
  expect places_among(refrains, [glosses, "[[x @ b 4]]\n[[r]]"]) == "- 4"
}

test "a whole verse may be followed by its first word, and the other way round" {
  expect places("1 a b\n2 a c", "[[a … b]]\n[[a]]") == "1 1|2"
  expect places("1 a b\n2 a b", "[[a @ 1]]\n[[a … b]]") == "1 1|2"
}

test "a verse's words may be explained in any order" {
  expect places("1 a b c d\n2 a b", "[[c]]\n[[a]]\n[[b]]\n[[d]]") == "1 1 1 1"
}

test "the order also chooses within a verse, and within a compound" {
  expect places("1 r a\nr b\nr", "[[a]]\n[[r]]\n[[b]]") == "1 2 2"
  expect places("1 xyz\n2 y", "[[x- @ 1]]\n[[-y-]]\n[[-z]]") == "1 1 1"
}

test "the order chooses among verses that share a number" {
  expect places("1 r\n2 a\n1 r", "[[r @ 1]]") == "1|3"
  expect places("1 r\n2 a\n1 r", "[[a]]\n[[r @ 1]]") == "2 3"
}

// Quotes about half of the words, in order, and returns each comment with its first word's index.
fn quote_some(edit rng: random.Rng, words: [Text], work: Str, verse: Int) -> List<(Text, Int)> {
  var comments = List<(Text, Int)>()
  for index, word in words {
    if rng.below(2) == 0 { continue }

    rest = if index + 1 < words.size and rng.below(2) == 0 { words[words.size - 1] } else { "" }
    number = if rng.below(4) == 0 { "{verse}" } else { "" }
    comments.push(("[[{word} … {rest} @ {work} {number}]]\n", index))
  }

  comments
}

test "a commentary that is in order is never attached to the wrong place" (
  seed: u64,
  has_remarks: Bool,
) {
  var rng = random.new(seed)

  // Each word has a line to itself, so a line says exactly which was meant.
  var base = "", earlier = "", file = "", meant = List<Text>()
  for verse in 1..=6 {
    words = samples.some_words(edit rng)
    for (comment, index) in quote_some(edit rng, words, "a", verse) {
      file.add(comment)
      meant.push("{base.count("\n") + 1 + index}")
    }

    gloss = samples.some_words(edit rng)
    for (comment, index) in quote_some(edit rng, gloss, "b", verse) {
      if not has_remarks { break }
      file.add(comment)
      meant.push("b{earlier.count("\n") + 1 + index}")
    }

    base.add("{verse} {words.join("\n")}\n")
    earlier.add("[[{words[0]} @ {verse}]] {gloss.join("\n")}\n")
  }

  offered = places_among(base, [earlier, file]).words().map(place => copy place)
  expect offered.size == meant.size
  for index, lines in offered { expect lines.split('|').has(meant[index]) }
}

// ── Remarks

test "a remark is looked for in the file that it names, and otherwise in the base text" {
  expect places_among(refrains, [glosses, "[[q @ B]]\n[[q]]\n[[r @ b]]\n[[r @ 4]]"]) == "b2 - b3 4"
  expect places_among(refrains, [glosses, "on: b\n[[q]]\n[[c]]\n[[c @ a]]"]) == "b2 - 3"
}

test "only an earlier file can be quoted" {
  expect places_among(refrains, ["[[a]] p\n[[p @ b]]\n[[p @ c]]\n[[a @ 1-2]]"]) == "1 - - -"
}

test "order and verse numbers locate remarks too" {
  expect places_among(refrains, [glosses, "on: b\n[[q]]\n[[s]]\n[[s]]\n[[r]]"]) == "b2 b2 b3 b3"
  expect places_among(refrains, [glosses, "on: b\n[[s @ 3]]\n[[s]]\n[[p @ 2]]"]) == "b3 b4 -"
  expect places_among(refrains, [glosses, "on: b\n[[q]]\n[[s]]"]) == "b2 b2|b3|b4"
}

test "comments on the base text and remarks on a commentary guide each other" {
  expect places_among(refrains, [glosses, "[[b]]\n[[s @ b]]\n[[r @ 2]]"]) == "2 b2 2"
  expect places_among(refrains, [glosses, "[[q @ b]]\n[[r]]\n[[s @ b 2]]"]) == "b2 2 b2"
}

test "what word order settles in one file guides the comments on another" {
  expect places_among(refrains, [glosses, "[[s @ b 3]]\n[[s @ b]]\n[[r]]"]) == "b3 b4 4"
}

test "a remark on a remark has the verse of the comment above it" {
  expect places_among(refrains, [glosses, "on: b\n[[p]] t\n[[q]] t", "[[t @ c 2]]"]) == "c3"
}

test "an unplaced comment is ordered by its neighbors, but has only a verse number that is sure" {
  unsure = "[[a]] s\n[[x]] s t\n[[b]] u\n[[x @ 3]] t\n[[d]] s"
  expect places_among(refrains, [unsure, "[[b]]\n[[s @ b]]\n[[c]]"]) == "2 b2 3"
  expect places_among(refrains, [unsure, "on: b\n[[t @ 1]]\n[[t @ 2]]\n[[t @ 3]]"]) == "- - b4"
  expect places_among("1 r r", ["[[r]] s", "[[s @ b 1]]"]) == "b1"
  expect places_among("", ["s", "[[s @ b]]"]) == "b1"
}

test "an unplaced comment lies anywhere between its nearest attached neighbors, and no further" {
  // The remark's neighbors put it in `verse`. It matches a comment there, and the unplaced one.
  base = "1 a\n2 b\n3 c\n4 d\n5 e"
  words = ["a", "b", "c", "d", "e"]
  (before, after, verse) = (each(0..5), each(0..=5), each(0..5))
  next = if after < 5 { "[[{words[after]}]]" } else { "" }
  earlier = "[[{words[verse]}]] s\n[[{words[before]}]]\n[[x]] s\n{next}"
  around = "[[{words[verse]}]]\n".repeat(2)
  is_between = min(before, after) <= verse <= max(before, after)
  found = places_among(base, [earlier, "{around}[[s @ b]]\n{around}"]).words().list()[2]
  expect found == if is_between { "b1|b3" } else { "b1" }
}

test "a comment that is tied between two verses is in neither, and nor is a remark on it" {
  verse = each(1, 2, 3)
  expect places_among("1 r\n2 r", ["[[r]] s", "[[s @ b {verse}]]"]) == "-"
  expect places_among("1 r r\n2 r\n1 r", ["[[r]] s", "[[s @ b {verse}]]"]) == "-"
  expect places_among("1 r\n\nr", ["[[r]] s", "[[s @ b {verse}]]"]) == "-"
  expect places_among("1 r\n2 r", ["[[r]] s", "[[s @ b]] t", "[[t @ c {verse}]]"]) == "-"
}

// ── Parts

// Where each of the comments in `file` went, and which verses a remark on it can count as being in.
// An empty file comes last, so that an on: line can name a later one.
fn fates(base: Str, earlier: Str, file: Str) -> List<(Text, Reach)> {
  study = Study(samples.documents([base, earlier, file, ""]), sandhi: false)
  work = study.works[2]
  List.filled_by(work.reaches.size, index => {
    located = match study.notes[work.first_note + index].outcome {
      :attached(quoted, passage) => "{quoted} {passage}"
      :tied(quoted, choices) => "{quoted} {choices.map(choice => choice.passage)}"
      :no_location(_) => "-"
    }

    (located, work.reaches[index])
  })
}

test "each part of a commentary is placed as if it were a file of its own" (seed: u64) {
  var rng = random.new(seed)
  for _ in 0..10 {
    base = samples.base(edit rng)
    earlier = samples.file_of(samples.comments(edit rng, 1))

    // A part's own file has no on: line, since each of its quotations names a file.
    var whole = "", parts: List<Text> = [""], subject = "a", named = Set<Text>()
    for _ in 0..6 {
      if rng.below(3) > 0 {
        subject = ["a", "b", "a", "b", "c", "d"][rng.below(6)]
        whole.add("on: {if rng.below(2) == 0 { subject.upper_ascii() } else { subject }}\n")
        if named.add(subject) { parts.push("") }
      }

      for sample in samples.comments(edit rng, 2).first_items(2) {
        whole.add(sample.typed())
        parts[parts.size - 1].add(
          samples.Sample { ..sample, work: sample.work else subject }.typed()
        )
      }
    }

    expect fates(base, earlier, whole) == parts.flat_map(file => fates(base, earlier, file))
  }
}

// ── By sound

fn places_by_sound(base: Str, comments: Str) -> Text { places_among(base, [comments], true) }

test "the order has no preference for any try" {
  expect places_by_sound("1 ceti\n2 चेति\n3 ca", "[[ceti]]") == "1|2|3"
  expect places_by_sound("1 ca\n2 ceti\n3 चेति", "[[ceti]]\n".repeat(3)) == "1 2 3"
}

test "the order compares what is found as typed and by sound, even inside one word" {
  (before, after) = (each("॰ख॰", "kha"), each("॰भ॰", "bha"))
  expect places_by_sound("1 प\nपखपभप\nप", "[[{before}]]\n[[pa]]\n[[{after}]]") == "2 2 2"
  expect places_by_sound("1 प\nपखपपभप\nप", "[[{before}]]\n[[pa]]\n[[{after}]]") == "2 2|2 2"
}

test "a refrain goes to the next verse, whichever script quotes it" {
  (first, second) = (each("तत्", "tat"), each("तत्", "tat", "taditi"))
  expect places_by_sound(each("1 तत्\n2 तत्", "1 tat\n2 tat"), "[[{first}]]\n[[{second}]]") == "1 2"
}

test "the option doesn't renumber what is found as typed" (seed: u64) {
  var rng = random.new(seed)
  base = samples.base(edit rng, true)
  quoted = samples.some_words(edit rng, true).first_items(2).join(" … ")
  for verse in ["", "1", "2"] {
    file = List.filled_by(8, index => "[[{quoted} @ {verse} #{index + 1}]]\n").join("")
    documents = samples.documents([base, file])
    plain = Study(documents, sandhi: false)
    heard = Study(documents, sandhi: true)
    for index, note in plain.notes {
      if note.outcome is :attached(_, _) { expect heard.notes[index].outcome == note.outcome }
    }
  }
}

// ── Marks and invisible characters

// Puts invisible characters anywhere, except inside a doubled mark such as [[ or ||.
fn with_invisibles(edit rng: random.Rng, text: Str) -> Text {
  invisibles: List<Text> = ["\u{feff}", "\u{200b}", "\u{200c}", "\u{200d}", "\u{200e}", "\u{ad}"]
  var mixed = "", previous = ' '
  for c in text.chars {
    if (c != previous or c == '\n') and rng.below(8) == 0 {
      mixed.add(invisibles[rng.below(invisibles.size)])
    }

    mixed.push_char(c)
    previous = c
  }

  mixed
}

test "files that look the same are read the same" (seed: u64) {
  var rng = random.new(seed)
  base = "t\n\nr ॥१.२॥\nr || 3 ||\n(4) r\n5. abc r\n\nr\n"
  earlier = "\n[[r @ 1.2]] s\n [[r @ a 3]] s\n[[t @ 1.2]] u\n[[-b- . . . r @ 5]] s\ns\n"
  remarks = "\non: b\n\n[[s @ ३]]\n[[s @ b 5 #2]]\n[[a॰ … ॰c @ a]]\n[[r @ a 4]]\n[[r @ a 5]]\n"
  files = [base, earlier, remarks].map(file => with_invisibles(edit rng, file))
  expect places(files[0], files[1]) == "3 4 - 6"
  expect places_among(files[0], [files[1], files[2]]) == "b3 b6 6 5 6"
}

// Ways to type a verse's number, which takes the place of N.
table Opener | typed: Str  | is_read: Bool {
  absent     | ""          | false
  bare       | "N"         | true
  full_stop  | " N."       | true
  round      | "(N)"       | true
  square     | "[N.]"      | true
  dandas     | "॥N॥"       | true
  bars       | " || N. ||" | true
  range      | "N-N"       | false
  half       | "Na"        | false
  bracketed  | "[(Nb)]"    | false
  joined     | "N.ka"      | false
}

table Closer | typed: Str   | is_read: Bool | is_doubled: Bool {
  absent     | ""           | false         | false
  dandas     | "॥ N ॥"      | true          | true
  full_stop  | "।।N.।।"     | true          | true
  mixed      | "|| N //"    | true          | true
  unended    | "॥ N"        | true          | true
  slashes    | "//N.\r"     | true          | true
  range      | "॥ N-N ॥"    | false         | true
  labeled    | "// TS_N //" | false         | true
  two        | "|| N N ||"  | false         | true
  round      | "(N)"        | true          | false
  spaced     | "( N. ) "    | true          | false
  single     | "। N ।"      | true          | false
  bars       | "|N|\r"      | true          | false
}

// What has a digit or dandas, but is only text in the middle of a line.
table Aside | typed: Str {
  absent    | ""
  digits    | "99"
  round     | "(99)"
  single    | "| 99 |"
  no_digit  | "॥ iti ॥"
  too_long  | "॥ bandha saṃvara 99 mokṣa ॥"
}

type Shape { opener: Opener, aside: Aside, has_two_lines: Bool, closer: Closer, runs_on: Bool }
type Shapes = List<Shape> where it.size <= 6

// What is typed between two verses. Only those with no mark between them get a blank line.
fn Shape.gap_before(self, next: Shape?) -> Str {
  if next?.opener != :absent { return "\n" }
  if @closer == :absent { return "\n\n" }

  must_end_line = not @closer.is_doubled or @closer is :unended | :slashes
  if @runs_on and not must_end_line { " " } else { "\n" }
}

test "however verses are marked, each has just its own words and its own number" (shapes: Shapes) {
  var base = "", comments = "", expected = List<Text>(), unread = List<Int>()
  for index, shape in shapes {
    (letter, next_letter) = ("abcdefg"[index..index + 1], "abcdefg"[index + 1..index + 2])
    (first, last) = ("prathama{letter}", "antima{letter}")
    (opening, closing) = (10 + index, 20 + index)
    line = base.count("\n") + 1
    base.add("{shape.opener.typed.replace("N", "{opening}")} {first} {shape.aside.typed} madhyama")
    base.add(if shape.has_two_lines { " |\n" } else { " " })
    base.add("{last} {shape.closer.typed.replace("N", "{closing}")}")
    if shape.opener != :absent and not shape.opener.is_read { unread.push(line) }
    if shape.closer != :absent and not shape.closer.is_read { unread.push(base.count("\n") + 1) }
    base.add(shape.gap_before(shapes.get(index + 1)))

    has_closing = shape.closer.is_read and (shape.closer.is_doubled or not shape.opener.is_read)
    for (quoted, is_found) in [
      ("{first} … {last}", true),
      ("{first} @ {opening}", shape.opener.is_read and not has_closing),
      ("{first} @ {closing}", has_closing),
      ("{last} … prathama{next_letter}", false),
      ("-{opening}-", false),
      ("-{closing}-", false),
    ] {
      comments.add("[[{quoted}]]\n")
      expected.push(if is_found { "{line}" } else { "-" })
    }
  }

  expect places(base, comments) == expected.join(" ")
  expect verses.split(base).flat_map(verse => verse.unread[..]) == unread
}
