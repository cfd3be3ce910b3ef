import random
import ./samples

// The files are named a, b, c and so on, starting with the base text.
fn edition_of(files: [Text], sandhi: Bool = false, width: Width? = none) -> Text {
  printed = write(Study(samples.documents(files.map(file => file[..])), sandhi), width)
  printed.into_text() else panic("the edition isn't UTF-8")
}

test "comments from every commentary are beneath their verse, in the order of their passages" {
  expect edition_of(["x y |\nz ॥1॥\n\nw ॥2॥", "[[y]] B1\n\n  more\n[[w]]", "[[x]] C1\n[[x…z]] C2"])
    == """
      x y |
      z ॥1॥
        ┌ «x y | z» — c, line 2
        │ C2
        ┌ «x» — c, line 1
        │ C1
        ┌ «y» — b, line 1
        │ B1
        │
        │   more

      w ॥2॥
        ┌ «w» — b, line 4

      """
}

test "the unplaced list has each comment as it was typed, and says why it's there" {
  expect edition_of(["1 x\n2 x\n", "Homage.\n[[x]] B1", "[[y]] C1\n[[y @ 1]] C2\n[[x @ 3]] C3"])
    == """
      1 x
      2 x

      ══ Unplaced comments ══

        ┌ Unplaced — b, line 1
        ├ This text comes before the file's first [[quotation]].
        │ Homage.

        ┌ Unplaced — b, line 2
        ├ These locations are equally good. To choose one, end the quotation with its @.
        ├   @ 1   a, line 1: «x»
        ├   @ 2   a, line 2: «x»
        │ [[x]] B1

        ┌ Unplaced — c, line 1
        ├ The quotation isn't in a.
        │ [[y]] C1

        ┌ Unplaced — c, line 2
        ├ The quotation isn't in a at verse 1.
        │ [[y @ 1]] C2

        ┌ Unplaced — c, line 3
        ├ There is no verse 3 in a.
        │ [[x @ 3]] C3

      """
}

test "with no comments, the edition is the base text" (base: Text) {
  expect edition_of([base, ""]) == base
}

test "the base text keeps its spelling, spaces and line endings" {
  expect edition_of(["\u{feff}1 Ka\u{304}la \t\r\n\r\n\r\n2 kāla", "[[kāla @ 1]] B1\r\nB2\r\n"])
    == "\u{feff}1 Ka\u{304}la \t\r\n  ┌ «Ka\u{304}la» — b, line 1\n  │ B1\n  │ B2\n\r\n\r\n2 kāla"
}

test "a remark is beneath the comment that it quotes, even if that is unplaced" {
  expect edition_of([
    "1 x y\n",
    "[[z]] p\n[[x]] q r\n[[y]] s\n[[w @ c]] t",
    "on: b\n[[p]] C1\n[[r]] C2\n[[y @ a]] C3",
    "[[q @ b]] D1\n[[C2 @ c]] D2",
  ]) == """
      1 x y
        ┌ «x» — b, line 2
        │ q r
        │  ┌ «q» — d, line 1
        │  │ D1
        │  ┌ «r» — c, line 3
        │  │ C2
        │  │  ┌ «C2» — d, line 2
        │  │  │ D2
        ┌ «y» — b, line 3
        │ s
        ┌ «y» — c, line 4
        │ C3

      ══ Unplaced comments ══

        ┌ Unplaced — b, line 1
        ├ The quotation isn't in a.
        │ [[z]] p
        │  ┌ «p» — c, line 2
        │  │ C1

        ┌ Unplaced — b, line 4
        ├ "c" is neither a verse number nor the name of an earlier file.
        │ [[w @ c]] t

      """
}

test "a tie shows each location among its neighbors, and how to choose it" {
  base = "1 x\n\nTitle x\n\n2 p q r s x t\nx u v w y\n"
  expect edition_of([base, "[[x @ a]]", "[[x @ 1 #2]]"]) == base + """

      ══ Unplaced comments ══

        ┌ Unplaced — b, line 1
        ├ These locations are equally good. To choose one, end the quotation with its @.
        ├   @ a 1   a, line 1: «x»
        ├   @ a #2   a, line 3: Title «x»
        ├   @ a 2 #1   a, line 5: q r s «x» t x u
        ├   @ a 2 #2   a, line 6: s x t «x» u v w
        │ [[x @ a]]

        ┌ Unplaced — c, line 1
        ├ The quotation has no occurrence #2 in a at verse 1.
        │ [[x @ 1 #2]]

      """
}

fn before_unplaced(printed: Str) -> Str {
  from printed

  printed.cut_text("\n══ Unplaced comments ══\n").0
}

fn base_text_in(printed: Str) -> Text {
  before_unplaced(printed).split_inclusive('\n').filter(line => not line.starts_with("  ")).join("")
}

fn has_in_order(line: Str, quoted: Str) -> Bool {
  var rest = line
  for word in quoted.split_text(" … ") { rest = rest.cut_text(word).1 else return false }
  true
}

// This reads only what is printed, as a member of the study group would.
test "the printed edition keeps the rules" (seed: u64) {
  var rng = random.new(seed)
  library = samples.draw(edit rng, sandhi: false)
  printed = edition_of(library.files())

  expect base_text_in(printed) == library.base

  // The report of a tie shows a few words around each location, which may include a tag.
  lines = printed.lines().filter(line => not line.starts_with("  ├"))
  for sample in library.samples() {
    expect lines.sum(line => line.count(sample.tag)) == 1
    at = try lines.find_where(line => line.ends_with(sample.tag))
    if lines[at].contains("[[") {
      expect not before_unplaced(printed).contains(sample.tag)
      continue
    }

    // What it quotes is the nearest line above that is one level further out.
    depth = lines[at].count("│")
    above =
      try lines[..at].last_where(line => line.count("│") == depth - 1 and not line.contains("┌"))
    expect has_in_order(above, sample.quoted) and has_in_order(lines[at - 1], sample.quoted)
    work = try samples.names.find(sample.work else "a")
    expect if work == 0 { depth == 1 } else { above.contains("tag{work}") }

    if sample.verse is some(number) and before_unplaced(printed).contains(sample.tag) {
      verse = try lines[..at].last_where(line => not line.starts_with("  "))
      expect verse.ends_with("॥{number}॥")
    }
  }
}

test "a tie is listed in full, however long it is" {
  count = each(2, 6, 11, 101, 1001)
  base = List.filled_by(count, index => "{index + 1} x\n").join("")
  listed = edition_of([base, "[[x]]"]).lines().filter(line => line.starts_with("  ├   @"))
  expect listed.map(line => copy line)
    == List.filled_by(count, index => "  ├   @ {index + 1}   a, line {index + 1}: «x»")
}

// Whether a passage starts and ends with the whole words of a sample's quotation.
fn has_as_typed(passage: Str, quoted: Str) -> Bool {
  shown = passage.words().list()
  wanted = quoted.split_text(" … ").list()
  shown.size >= wanted.size and shown[0] == wanted[0] and shown.last() == wanted.last()
}

fn between(line: Str, left: Str, right: Str) -> Str {
  from line

  (line.cut_text(left).1 else "").cut_text(right).0
}

test "a location has a ≈ just when it lacks the words as typed, and only with the option" (
  seed: u64,
) {
  var rng = random.new(seed)
  library = samples.draw(edit rng, sandhi: true)
  expect not edition_of(library.files()).contains("≈")

  printed = edition_of(library.files(), true)
  expect base_text_in(printed) == library.base

  lines = printed.lines()
  for sample in library.samples() {
    at = try lines.find_where(line => line.ends_with(sample.tag) and not line.starts_with("  ├"))
    heading = try lines[..at].find_last_where(line => line.contains("┌"))
    for line in lines[heading..at].filter(line => line.contains("«")) {
      is_marked = if line.starts_with("  ├") {
        line.ends_with(" ≈")
      } else {
        line.contains("» ≈ [[{sample.quoted} @")
      }

      expect is_marked != has_as_typed(between(line, "«", "»"), sample.quoted)
    }
  }
}

// Parts a printed line into its margin, with any indent, and the rest.
fn split_margin(line: Str) -> (Str, Str) {
  unicode.split_prefix_where(line, c => c is ' ' | '│' | '┌' | '├' | '┆')
}

type Chars = Size where 30 <= it <= 50

test "a wrapped edition is the plain one, with each long line of an entry cut at its spaces" (
  seed: u64,
  sandhi: Bool,
  chars: Chars,
) {
  var rng = random.new(seed)
  var library = samples.draw(edit rng, sandhi)

  // Give the text a long title, and each comment a further paragraph that may be long.
  library.base.insert(0, "{"title ".repeat(10)}\n\n")
  for edit comments in library.commentaries {
    for edit sample in comments {
      more = List.filled_by(rng.below(8), _ => samples.some_words(edit rng, sandhi).join(" "))
      indent = " ".repeat(rng.below(4))
      sample.explanation.add("\n\n{indent}{more.join(["  ", " । "][rng.below(2)])}")
    }
  }

  plain = edition_of(library.files(), sandhi)
  wrapped = edition_of(library.files(), sandhi, Width { chars })
  lines = wrapped.lines()
  var at = 0
  for line in plain.lines() {
    if not line.starts_with("  ") or line.char_count() <= chars {
      expect lines[at] == line
      at += 1
      continue
    }

    (first, text) = split_margin(line)
    further = first.replace("┌", "┆").replace("├", "┆")
    var rest = text
    while not rest.is_empty() {
      (margin, row) = split_margin(lines[at])
      expect margin == if rest == text { first } else { further[..] }
      expect lines[at].char_count() <= chars or not row.trim_suffix(" ।").has(' ')
      expect not row.starts_with("।") and rest.starts_with(row)

      after = rest[row.size..]
      expect after.is_empty() or after.starts_with(" ")
      rest = after.trim_start()
      at += 1
    }
  }

  expect at == lines.size
}
