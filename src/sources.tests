import ./quotations
import ./verses

fn source_of(base: Str) -> Source {
  Source(verses.split(base)
    .map(verse => Unit { text: verse.text, line: verse.line, number: verse.number }))
}

// Describes each passage that is found as "LINE:excerpt".
fn search(base: Str, quoted: Str) -> List<Text> {
  source = source_of(base)
  quotation = quotations.parse_alone(quoted)
  found = source.find(quotation, source.concordance(quotation.phrases))
  found.map(passage => "{source.line_of(passage)}:{source.excerpt(passage)}")
}

fn find_by_sound(source: Source, quotation: Quotation) -> List<Passage> {
  tries = sounds.tries(quotation.phrases)
  known = source.concordance(quotation.phrases, tries.flat_map(each => each[..]))
  source.find(quotation, known, tries)
}

// Like `search`, with a ≈ in place of the colon for a passage that is found by sound.
fn hear(base: Str, quoted: Str) -> List<Text> {
  source = source_of(base)
  find_by_sound(source, quotations.parse_alone(quoted)).map(passage => {
    "{source.line_of(passage)}{if passage.is_by_sound { "≈" } else { ":" }}{source.excerpt(passage)}"
  })
}

test "whole words are found, across lines and punctuation" {
  expect search("1 vacana\nJīva, |\n  ca ca", "ca") == ["3:ca", "3:ca"]
  expect search("1 vacana\nJīva, |\n  ca ca", "jīva ca") == ["2:Jīva, | ca"]
  expect search("1 kāla", "kala") == []
}

test "a gap stands for any words of one verse" {
  expect search("1 a x b y b\n2 b a\n3 b", "a … b") == ["1:a x b", "1:a x b y b"]
  expect search("1 a c b c", "a … b … c") == ["1:a c b c"]
  expect search("1 a", "a … a") == []
  expect search("1 a\n2 b", "a b") == []
}

test "a cut word is found in a compound" {
  base = "सम्यग्दर्शनज्ञानचारित्राणि मोक्षमार्गः ॥१॥"
  expect search(base, "सम्यग्॰ … ॰मार्गः") == ["1:सम्यग्दर्शनज्ञानचारित्राणि मोक्षमार्गः"]
  expect search(base, "॰ज्ञान॰") == ["1:सम्यग्दर्शनज्ञानचारित्राणि"]
  expect search(base, each("ज्ञान॰", "॰ज्ञान", "१")) == []
}

test "a word can be cut in the middle of a quotation, with no gap beside it" {
  base = "1 jīvasya lakṣaṇam\n2 jīva-lakṣaṇam\n3 jīvasya ca lakṣaṇam"
  expect search(base, each("jīva° lakṣaṇam", "jīv- -ṇam"))
    == ["1:jīvasya lakṣaṇam", "2:jīva-lakṣaṇam"]
  expect search(base, "ca °kṣaṇam") == ["3:ca lakṣaṇam"]
  expect search(base, "jīva-lakṣaṇam") == ["2:jīva-lakṣaṇam"]
}

test "a cut doesn't part a letter from its diacritic" {
  expect search("1 pitre\n2 pitr̥bhiḥ", "pitr-") == ["1:pitre"]
  expect search("1 जरा\n2 ज\u{93c}रा", "ज॰") == ["1:जरा"]
}

// Unicode has a single character for some of these pairs, and not for others.
test "a letter with a diacritic is another letter, wherever a word is cut" {
  letter = each("a", "ā", "r", "ṛ", "m", "न", "ज", "જ")
  for mark in "\u{301}\u{304}\u{306}\u{310}\u{323}\u{325}\u{331}\u{951}\u{93c}\u{abc}".chars {
    word = "x{letter}{mark}y"
    for cut in ["x#-", "-#-", "x#- … z", "x#- z", "w … -#- … z"] {
      expect search("1 w {word} z", cut.replace("#", letter)) == []
      expect search("1 w {word} z", cut.replace("#", "{letter}{mark}")).size == 1
    }
  }
}

test "a word can be cut before a vowel sign, which is a letter of its own in other scripts" {
  expect search("1 तत्त्वार्थ", each("तत्त्व॰", "तत्त्॰", "तत्त॰")) == ["1:तत्त्वार्थ"]
}

test "a verse number limits the search" {
  base = "1 a\n2 a b\n\na\n\n1 a"
  expect search(base, "a @ 1") == ["1:a", "6:a"]
  expect search(base, each("b @ 1", "a @ 3", "a @ 1.1")) == []
}

test "a long phrase is compared to its end, and a long excerpt is shortened" {
  long = "jīva ".repeat(30)
  expect search("1 {long}a\n2 {long}b", "{long}b")
    == ["2:{"jīva ".repeat(15)}… {"jīva ".repeat(14)}b"]
}

test "more phrases than fit in a pass, which all start alike, are each found" {
  stem = "a".repeat(needle_size)
  count = needles_per_pass + 2
  phrases = List.filled_by(count, index => Phrase { keys: "{stem}{index}" })
  known = source_of("{stem}0 {stem}7 {stem}{count - 1}").concordance(phrases)
  expect phrases.filter(phrase => known.places_of(phrase).size == 1)
    == [phrases[0], phrases[7], phrases[count - 1]]
}

table Word | text: Str {
  a        | "a"
  b        | "b"
  ab       | "ab"
  aab      | "aab"
}

type Piece {
  first: Word,
  second: Word?,
  is_cut_before: Bool,
  is_cut_after: Bool,
  has_gap_after: Bool,
}

fn Piece.text(self) -> Text {
  if @second is some(second) { "{@first.text} {second.text}" } else { @first.text }
}

fn Piece.typed(self) -> Text {
  before = if @is_cut_before { "-" } else { "" }
  after = if @is_cut_after { "-" } else { "" }
  "{before}{@text()}{after}{if @has_gap_after { " …" } else { "" }}"
}

// Every offset at which the pieces could end, if the first of them starts at `start`.
fn model_ends(verse: Str, pieces: [Piece], start: Int) -> Set<Int> {
  piece = pieces[0]
  end = start + piece.text().size
  fits = verse[start..].starts_with(piece.text())
    and (piece.is_cut_before or start == 0 or verse[start - 1] == ' ')
    and (piece.is_cut_after or end == verse.size or verse[end] == ' ')
  if not fits { return Set() }
  if pieces.size == 1 { return Set.of([end]) }

  var ends = Set<Int>()
  for next in end..verse.size {
    skips_a_word = verse[end..next].count(" ") > 1
    if piece.has_gap_after or not skips_a_word {
      ends.add_all(model_ends(verse, pieces[1..], next))
    }
  }

  ends
}

test "the search agrees with trying every offset" (
  text: [[Word; 4]; 3],
  first: Piece,
  more: [Piece?; 2],
  limit: Bool?,
) {
  pieces = [first] + more.filter_map(piece => piece)
  wanted = limit.map(is_first => if is_first { 0 } else { 1 })
  lines = text.map(verse => verse.map(word => word.text).join(" "))

  var expected = List<(Int, Int, Int)>(), base = "", offset = 1
  for index, verse in lines {
    base.add("{index % 2} {verse}\n")
    if wanted is none or wanted == index % 2 {
      for start in 0..verse.size {
        for end in model_ends(verse, pieces, start).keys().sorted() {
          expected.push((index, offset + start, offset + end))
        }
      }
    }

    offset += verse.size + 3
  }

  var typed = pieces.map(piece => piece.typed()).join(" ")
  if wanted is some(number) { typed.add(" @ {number}") }

  source = source_of(base)
  quotation = quotations.parse_alone(typed)
  found = source.find(quotation, source.concordance(quotation.phrases))
  expect found.map(passage => (Int(passage.unit), Int(passage.start), Int(passage.end))) == expected
}
