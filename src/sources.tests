import random
import ./quotations
import ./verses

fn source_of(base: Str) -> Source {
  Source(verses.split(base)
    .map(verse => Unit { text: verse.text, line: verse.line, number: verse.number }))
}

// Describes each passage that is found as "LINE:excerpt".
fn search(base: Str, quoted: Str) -> List<Text> {
  source = source_of(base)
  quotation = quotations.parse_alone(quoted)
  found = source.find(quotation, source.concordance(quotation.phrases))
  found.map(passage => "{source.line_of(passage)}:{source.excerpt(passage)}")
}

test "whole words are found, across lines and punctuation" {
  expect search("1 vacana\nJīva, |\n  ca ca", "ca") == ["3:ca", "3:ca"]
  expect search("1 vacana\nJīva, |\n  ca ca", "jīva ca") == ["2:Jīva, | ca"]
  expect search("1 kāla", "kala") == []
}

test "a gap stands for any words of one verse" {
  expect search("1 a x b y b\n2 b a\n3 b", "a … b") == ["1:a x b", "1:a x b y b"]
  expect search("1 a c b c", "a … b … c") == ["1:a c b c"]
  expect search("1 a", "a … a") == []
  expect search("1 a\n2 b", "a b") == []
}

test "a cut word is found in a compound" {
  base = "सम्यग्दर्शनज्ञानचारित्राणि मोक्षमार्गः ॥१॥"
  expect search(base, "सम्यग्॰ … ॰मार्गः") == ["1:सम्यग्दर्शनज्ञानचारित्राणि मोक्षमार्गः"]
  expect search(base, "॰ज्ञान॰") == ["1:सम्यग्दर्शनज्ञानचारित्राणि"]
  expect search(base, each("ज्ञान॰", "॰ज्ञान", "१")) == []
}

test "a word can be cut in the middle of a quotation, with no gap beside it" {
  base = "1 jīvasya lakṣaṇam\n2 jīva-lakṣaṇam\n3 jīvasya ca lakṣaṇam"
  expect search(base, each("jīva° lakṣaṇam", "jīv- -ṇam"))
    == ["1:jīvasya lakṣaṇam", "2:jīva-lakṣaṇam"]
  expect search(base, "ca °kṣaṇam") == ["3:ca lakṣaṇam"]
  expect search(base, "jīva-lakṣaṇam") == ["2:jīva-lakṣaṇam"]
}

test "a cut doesn't part a letter from its diacritic" {
  expect search("1 pitre\n2 pitr̥bhiḥ", "pitr-") == ["1:pitre"]
  expect search("1 जरा\n2 ज\u{93c}रा", "ज॰") == ["1:जरा"]
}

// Unicode has a single character for some of these pairs, and not for others.
test "a letter with a diacritic is another letter, wherever a word is cut" {
  letter = each("a", "ā", "r", "ṛ", "m", "न", "ज", "જ")
  for mark in "\u{301}\u{304}\u{306}\u{310}\u{323}\u{325}\u{331}\u{951}\u{93c}\u{abc}".chars {
    word = "x{letter}{mark}y"
    for cut in ["x#-", "-#-", "x#- … z", "x#- z", "w … -#- … z"] {
      expect search("1 w {word} z", cut.replace("#", letter)) == []
      expect search("1 w {word} z", cut.replace("#", "{letter}{mark}")).size == 1
    }
  }
}

test "a word can be cut before a vowel sign, which is a letter of its own in other scripts" {
  expect search("1 तत्त्वार्थ", each("तत्त्व॰", "तत्त्॰", "तत्त॰")) == ["1:तत्त्वार्थ"]
}

test "a verse number limits the search" {
  base = "1 a\n2 a b\n\na\n\n1 a"
  expect search(base, "a @ 1") == ["1:a", "6:a"]
  expect search(base, each("b @ 1", "a @ 3", "a @ 1.1")) == []
}

test "a long phrase is compared to its end, and a long excerpt is shortened" {
  long = "jīva ".repeat(30)
  expect search("1 {long}a\n2 {long}b", "{long}b")
    == ["2:{"jīva ".repeat(15)}… {"jīva ".repeat(14)}b"]
}

test "more phrases than fit in a pass, which all start alike, are each found" {
  stem = "a".repeat(needle_size)
  count = needles_per_pass + 2
  phrases = List.filled_by(count, index => Phrase { keys: "{stem}{index}" })
  known = source_of("{stem}0 {stem}7 {stem}{count - 1}").concordance(phrases)
  expect phrases.filter(phrase => known.places_of(phrase).size == 1)
    == [phrases[0], phrases[7], phrases[count - 1]]
}

table Word | text: Str {
  a        | "a"
  b        | "b"
  ab       | "ab"
  aab      | "aab"
}

type Piece {
  first: Word,
  second: Word?,
  is_cut_before: Bool,
  is_cut_after: Bool,
  has_gap_after: Bool,
}

fn Piece.text(self) -> Text {
  if @second is some(second) { "{@first.text} {second.text}" } else { @first.text }
}

fn Piece.typed(self) -> Text {
  before = if @is_cut_before { "-" } else { "" }
  after = if @is_cut_after { "-" } else { "" }
  "{before}{@text()}{after}{if @has_gap_after { " …" } else { "" }}"
}

// Every offset at which the pieces could end, if the first of them starts at `start`.
fn model_ends(verse: Str, pieces: [Piece], start: Int) -> Set<Int> {
  piece = pieces[0]
  end = start + piece.text().size
  fits = verse[start..].starts_with(piece.text())
    and (piece.is_cut_before or start == 0 or verse[start - 1] == ' ')
    and (piece.is_cut_after or end == verse.size or verse[end] == ' ')
  if not fits { return Set() }
  if pieces.size == 1 { return Set.of([end]) }

  var ends = Set<Int>()
  for next in end..verse.size {
    skips_a_word = verse[end..next].count(" ") > 1
    if piece.has_gap_after or not skips_a_word {
      ends.add_all(model_ends(verse, pieces[1..], next))
    }
  }

  ends
}

test "the search agrees with trying every offset" (
  text: [[Word; 4]; 3],
  first: Piece,
  more: [Piece?; 2],
  limit: Bool?,
) {
  pieces = [first] + more.filter_map(piece => piece)
  wanted = limit.map(is_first => if is_first { 0 } else { 1 })
  lines = text.map(verse => verse.map(word => word.text).join(" "))

  var expected = List<(Int, Int, Int)>(), base = "", offset = 1
  for index, verse in lines {
    base.add("{index % 2} {verse}\n")
    if wanted is none or wanted == index % 2 {
      for start in 0..verse.size {
        for end in model_ends(verse, pieces, start).keys().sorted() {
          expected.push((index, offset + start, offset + end))
        }
      }
    }

    offset += verse.size + 3
  }

  var typed = pieces.map(piece => piece.typed()).join(" ")
  if wanted is some(number) { typed.add(" @ {number}") }

  source = source_of(base)
  quotation = quotations.parse_alone(typed)
  found = source.find(quotation, source.concordance(quotation.phrases))
  expect found.map(passage => (Int(passage.unit), Int(passage.start), Int(passage.end))) == expected
}

test "an occurrence is counted within the verse number, if there is one" {
  base = "1 a\n2 a\na"
  expect search(base, "a @ #2") == ["2:a"] and search(base, "a @ 2 #2") == ["3:a"]
  expect search(base, "a @ 1 #2") == []
}

test "every match in a long verse is found, and each can be asked for" {
  base = "1 {"a\n".repeat(60)}"
  lines = List.filled_by(60, index => "{index + 1}:a")
  expect search(base, "a") == lines and search(base, "a … a").size == 60 * 59 / 2
  for index, line in lines { expect search(base, "a @ 1 #{index + 1}") == [line] }
}

fn find_by_sound(source: Source, quotation: Quotation) -> List<Passage> {
  tries = sounds.tries(quotation.phrases)
  known = source.concordance(quotation.phrases, tries.flat_map(each => each[..]))
  source.find(quotation, known, tries)
}

// Like `search`, with a ≈ in place of the colon for a passage that is found by sound.
fn hear(base: Str, quoted: Str) -> List<Text> {
  source = source_of(base)
  find_by_sound(source, quotations.parse_alone(quoted)).map(passage => {
    "{source.line_of(passage)}{if passage.is_by_sound { "≈" } else { ":" }}{source.excerpt(passage)}"
  })
}

test "by sound, a match may run across words, and start or end inside one" {
  expect hear("1 samyag-darśana-jñāna-cāri-\ntrāṇi", "चारित्राणि") == ["1≈cāri- trāṇi"]
  expect hear("1 तन्निसर्गादधिगमाद्वा", each("adhigamāt", "nisargād iti", "tat ... vā"))
    == ["1≈तन्निसर्गादधिगमाद्वा"]
  expect hear("1 kāla\n2 jīvājīvāḥ", each("kala", "jīvaḥ ajīvaḥ")) == []
}

test "by sound, a match stays in one verse, and in the one that is named" {
  expect hear("1 kāla\n2 saṅkhyā", each("kālasaṅkhyā", "kāl … khyā", "saṁkhyā @ 1")) == []
  expect hear("kāla ॥ 1a ॥ saṅkhyā", each("kālasaṅkhyā", "kāla 1a", "kāl- -khyā")) == []
}

test "each verse has the locations of the first try that matches there" {
  expect hear("1 ceti caiva, ca iti ceti\n2 ceticeti ca\n3 ca vacana", "ceti")
    == ["1:ceti", "1:ceti", "2≈ceticeti", "2≈ceticeti", "3≈ca", "3≈vacana"]
}

test "by sound, phrases don't overlap, and only a gap skips a word" {
  expect hear("1 tattvaṃ tu samyak", "तत्त्व॰ सम्यग्॰") == []
  expect hear("1 tattvaṃ tu samyak", "तत्त्व … सम्यग्") == ["1≈tattvaṃ tu samyak"]
  expect hear("1 jīvājīvāḥ", "jīva … ajīva") == []
  expect hear(each("1 सो ऽ पि", "1 so ' pi"), "sa- -pi").size == 1
}

test "the same letters are the same passage, whether they're found as typed or by sound" {
  source = source_of("1 तत् क ऽजीव खै")
  (typed, heard) = each(("तत्", "tat"), ("क", "ka"), ("ऽजीव", "jīva"), ("ख-", "kh"), ("खै", "khai"))
  [as_typed] = find_by_sound(source, quotations.parse_alone(typed)) else panic("it's there once")
  expect find_by_sound(source, quotations.parse_alone(heard))
    .has(Passage { ..as_typed, is_by_sound: true })
}

test "# counts what is found as typed first" {
  base = "1 jīvo jīvā\n\njīve\n\n1 jīvaḥ\n\njīvaḥ"
  expect [1, 2, 3, 4, 5, 6].flat_map(count => hear(base, "jīvaḥ @ #{count}"))
    == ["5:jīvaḥ", "7:jīvaḥ", "1≈jīvo", "1≈jīvā", "3≈jīve"]
  expect [1, 2, 3, 4].flat_map(count => hear(base, "jīvaḥ @ 1 #{count}"))
    == ["5:jīvaḥ", "1≈jīvo", "1≈jīvā"]

  source = source_of(base)
  expect source.occurrences(find_by_sound(source, quotations.parse_alone("jīvaḥ")))
    == [2, 3, 5, 1, 2]
}

test "more long sounds than fit in a pass, which all start alike, are each compared in full" {
  stem = "k".repeat(needle_size)
  wanted = List.filled_by(needles_per_pass / 2, index => {
    sounds.tries([Phrase { keys: "e{stem}{index}x" }])[0][0]
  })

  known = source_of("i{stem}0x a{stem}7x o{stem}{wanted.size - 1}x").concordance([], wanted)
  expect wanted.filter(sound => known.link_by_sound(sound).places.size == 1)
    == [wanted[0], wanted[7], wanted[wanted.size - 1]]
}

// The rest compares the search by sound with a model of README.md's rules that tries every letter.
// The model is given each word's letters in IAST, and shares no code with the search.
table Term | iast: Str  | devanagari: Str {
  a        | "a"        | "अ"
  ca       | "ca"       | "च"
  ceti     | "ceti"     | "चेति"
  iti      | "iti"      | "इति"
  ityadi   | "ityādinā" | "इत्यादिना"
  tat      | "tat"      | "तत्"
  tan      | "tan"      | "तन्"
  tam      | "taṃ"      | "तं"
  tah      | "taḥ"      | "तः"
  taditi   | "taditi"   | "तदिति"
  sopi     | "sopi"     | "सोऽपि"
  api      | "apy"      | "अप्य्"
  eva      | "eva"      | "एव"
  caiva    | "caiva"    | "चैव"
  anka     | "aṅka"     | "अङ्क"
  amka     | "aṃka"     | "अंक"
  silent   | ""         | "ऽ"
}

type Typed { term: Term, is_devanagari: Bool }

fn Typed.text(self) -> Str {
  if @is_devanagari or @term == :silent { @term.devanagari } else { @term.iast }
}

type Run { terms: List<Typed>, has_gap_before: Bool }

fn draw_terms(edit rng: random.Rng, most: Int) -> List<Typed> {
  List.filled_by(1 + rng.below(most), _ => {
    Typed { term: Term.all[rng.below(Term.all.size)], is_devanagari: rng.below(2) == 0 }
  })
}

// A phrase's letters, and whether words may be skipped to reach it.
type ModelPhrase { chars: List<Char>, has_gap_before: Bool }

fn model_tries(runs: [Run]) -> List<List<ModelPhrase>> {
  var phrases = List<(Text, Bool)>(), has_gap = false
  for run in runs {
    has_gap = has_gap or run.has_gap_before
    text = run.terms.map(each => each.term.iast).join("")
    if text != "" { phrases.push((text, replace(edit has_gap, false))) }
  }

  (last, has_gap_before) = phrases.last() else return []
  var all: List<List<(Text, Bool)>> = [phrases]
  for ending in ["ti", "tyādi", "tyādinā"] {
    for (vowel, left) in [("i", ""), ("e", "e"), ("ī", "ī")] {
      kept = "{last.strip_suffix("{vowel}{ending}") else continue}{left}"
      if kept.char_count() >= 2 {
        all.push(phrases[..phrases.size - 1] + [(kept, has_gap_before)])
      }
    }
  }

  if ["iti", "ityādi", "ityādinā"].has(last)
      and phrases.get(phrases.size - 2) is some((before, _))
      and before.char_count() >= 2 {
    all.push(phrases[..phrases.size - 1])
  }

  all.map(each => each.map(((text, gap)) => {
    var chars = text.char_list()
    if chars.size >= 3 and "ḥsrmṃ".chars.has(chars[chars.size - 1]) { _ = chars.pop() }
    ModelPhrase { chars, has_gap_before: gap }
  }))
}

fn model_allows(chars: [Char], index: Int, heard: Char) -> Bool {
  var groups = List<Text>()
  for nasal in "ṅñṇnm".chars { groups.push("ṃ{nasal}") }
  if chars.size >= 2 and index == 0 { groups.append(["aāeo", "iīe", "uūo", "ṛr"]) }
  if chars.size >= 2 and index == chars.size - 1 {
    groups.append(["aāeo", "iīy", "uūv", "kgṅ", "tdcjln"])
  }

  chars[index] == heard
    or groups.any(group => group.chars.has(chars[index]) and group.chars.has(heard))
}

// `text` has each letter of a verse with the index of its word.
fn model_ends_by_sound(text: [(Char, Int)], phrases: [ModelPhrase], start: Int) -> Set<Int> {
  chars = phrases[0].chars
  end = start + chars.size
  if end > text.size { return Set() }
  for index in 0..chars.size {
    if not model_allows(chars, index, text[start + index].0) { return Set() }
  }

  if phrases.size == 1 { return Set.of([end]) }

  var ends = Set<Int>()
  for next in end..text.size {
    skips_a_word = text[end..next].any(each => text[end - 1].1 < each.1 < text[next].1)
    if phrases[1].has_gap_before or not skips_a_word {
      ends.add_all(model_ends_by_sound(text, phrases[1..], next))
    }
  }

  ends
}

// The indexes of the letters at which each match of the first try that has any starts and ends.
fn model_by_sound(verse: [Typed], runs: [Run]) -> List<(Int, Int)> {
  var text = List<(Char, Int)>(), found = List<(Int, Int)>()
  for index, each in verse { text.append(each.term.iast.chars.map(c => (c, index))) }
  for phrases in model_tries(runs) {
    if not found.is_empty() { break }
    for start in 0..text.size {
      for end in model_ends_by_sound(text, phrases, start).keys().sorted() {
        found.push((start, end))
      }
    }
  }

  found
}

test "the search by sound agrees with trying every letter" (seed: u64, is_limited: Bool) {
  var rng = random.new(seed), base = ""
  text = List.filled_by(6, _ => draw_terms(edit rng, 8))
  for index, verse in text {
    parting = [" ", "-", ",\n"][rng.below(3)]
    base.add("{index % 2} {verse.map(each => each.text()).join(parting)}\n")
  }

  source = source_of(base)
  for _ in 0..10 {
    runs = List.filled_by(1 + rng.below(3), _ => {
      Run { terms: draw_terms(edit rng, 1 + rng.below(2)), has_gap_before: rng.below(2) == 0 }
    })

    var typed = ""
    for run in runs {
      if typed != "" {
        typed.add(if run.has_gap_before { " … " } else { "॰ " })
      }

      typed.add(run.terms.map(each => each.text()).join(" "))
    }

    quotation = quotations.parse_alone(if is_limited { "{typed} @ 1" } else { typed })
    as_typed = source.find(quotation, source.concordance(quotation.phrases))
    var expected = List<Passage>()
    for unit, verse in text {
      expected.extend(as_typed.filter(passage => passage.unit == unit))
      if expected.last()?.unit == unit or (is_limited and unit % 2 == 0) { continue }

      spelled = source.letters_of(unit)
      for (first, after) in model_by_sound(verse, runs) {
        (start, end) = (spelled[first].start, spelled[after - 1].end)
        expected.push(Passage { unit, start, end, is_by_sound: true })
      }
    }

    expect find_by_sound(source, quotation) == expected
  }
}
