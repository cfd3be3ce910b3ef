import random

test "by sound, a match may run across words, and start or end inside one" {
  expect hear("1 samyag-darśana-jñāna-cāri-\ntrāṇi", "चारित्राणि") == ["1≈cāri- trāṇi"]
  expect hear("1 तन्निसर्गादधिगमाद्वा", each("adhigamāt", "nisargād iti", "tat ... vā"))
    == ["1≈तन्निसर्गादधिगमाद्वा"]
  expect hear("1 kāla\n2 jīvājīvāḥ", each("kala", "jīvaḥ ajīvaḥ")) == []
}

test "by sound, a match stays in one verse, and in the one that is named" {
  expect hear("1 kāla\n2 saṅkhyā", each("kālasaṅkhyā", "kāl … khyā", "saṁkhyā @ 1")) == []
  expect hear("kāla ॥ 1a ॥ saṅkhyā", each("kālasaṅkhyā", "kāla 1a", "kāl- -khyā")) == []
}

test "each verse has the locations of the first try that matches there" {
  expect hear("1 ceti caiva, ca iti ceti\n2 ceticeti ca\n3 ca vacana", "ceti")
    == ["1:ceti", "1:ceti", "2≈ceticeti", "2≈ceticeti", "3≈ca", "3≈vacana"]
}

test "by sound, phrases don't overlap, and only a gap skips a word" {
  expect hear("1 tattvaṃ tu samyak", "तत्त्व॰ सम्यग्॰") == []
  expect hear("1 tattvaṃ tu samyak", "तत्त्व … सम्यग्") == ["1≈tattvaṃ tu samyak"]
  expect hear("1 jīvājīvāḥ", "jīva … ajīva") == []
  expect hear(each("1 सो ऽ पि", "1 so ' pi"), "sa- -pi").size == 1
}

test "the same letters are the same passage, whether they're found as typed or by sound" {
  source = source_of("1 तत् क ऽजीव खै")
  (typed, heard) = each(("तत्", "tat"), ("क", "ka"), ("ऽजीव", "jīva"), ("ख-", "kh"), ("खै", "khai"))
  [as_typed] = find_by_sound(source, quotations.parse_alone(typed)) else panic("it's there once")
  expect find_by_sound(source, quotations.parse_alone(heard))
    .has(Passage { ..as_typed, is_by_sound: true })
}

test "more long sounds than fit in a pass, which all start alike, are each compared in full" {
  stem = "k".repeat(needle_size)
  wanted = List.filled_by(needles_per_pass / 2, index => {
    sounds.tries([Phrase { keys: "e{stem}{index}x" }])[0][0]
  })

  known = source_of("i{stem}0x a{stem}7x o{stem}{wanted.size - 1}x").concordance([], wanted)
  expect wanted.filter(sound => known.link_by_sound(sound).places.size == 1)
    == [wanted[0], wanted[7], wanted[wanted.size - 1]]
}

// The rest compares the search by sound with a model of NOTES.md's rules that tries every letter.
// The model is given each word's letters in IAST, and shares no code with the search.
table Term | iast: Str  | devanagari: Str {
  a        | "a"        | "अ"
  ca       | "ca"       | "च"
  ceti     | "ceti"     | "चेति"
  iti      | "iti"      | "इति"
  ityadi   | "ityādinā" | "इत्यादिना"
  tat      | "tat"      | "तत्"
  tan      | "tan"      | "तन्"
  tam      | "taṃ"      | "तं"
  tah      | "taḥ"      | "तः"
  taditi   | "taditi"   | "तदिति"
  sopi     | "sopi"     | "सोऽपि"
  api      | "apy"      | "अप्य्"
  eva      | "eva"      | "एव"
  caiva    | "caiva"    | "चैव"
  anka     | "aṅka"     | "अङ्क"
  amka     | "aṃka"     | "अंक"
  silent   | ""         | "ऽ"
}

type Typed { term: Term, is_devanagari: Bool }

fn Typed.text(self) -> Str {
  if @is_devanagari or @term == :silent { @term.devanagari } else { @term.iast }
}

type Run { terms: List<Typed>, has_gap_before: Bool }

fn draw_terms(edit rng: random.Rng, most: Int) -> List<Typed> {
  List.filled_by(1 + rng.below(most), _ => {
    Typed { term: Term.all[rng.below(Term.all.size)], is_devanagari: rng.below(2) == 0 }
  })
}

// A phrase's letters, and whether words may be skipped to reach it.
type ModelPhrase { chars: List<Char>, has_gap_before: Bool }

fn model_tries(runs: [Run]) -> List<List<ModelPhrase>> {
  var phrases = List<(Text, Bool)>(), has_gap = false
  for run in runs {
    has_gap = has_gap or run.has_gap_before
    text = run.terms.map(each => each.term.iast).join("")
    if text != "" { phrases.push((text, replace(edit has_gap, false))) }
  }

  (last, has_gap_before) = phrases.last() else return []
  var all: List<List<(Text, Bool)>> = [phrases]
  for ending in ["ti", "tyādi", "tyādinā"] {
    for (vowel, left) in [("i", ""), ("e", "e"), ("ī", "ī")] {
      kept = "{last.strip_suffix("{vowel}{ending}") else continue}{left}"
      if kept.char_count() >= 2 {
        all.push(phrases[..phrases.size - 1] + [(kept, has_gap_before)])
      }
    }
  }

  if ["iti", "ityādi", "ityādinā"].has(last)
      and phrases.get(phrases.size - 2) is some((before, _))
      and before.char_count() >= 2 {
    all.push(phrases[..phrases.size - 1])
  }

  all.map(each => each.map(((text, gap)) => {
    var chars = text.char_list()
    if chars.size >= 3 and "ḥsrmṃ".chars.has(chars[chars.size - 1]) { _ = chars.pop() }
    ModelPhrase { chars, has_gap_before: gap }
  }))
}

fn model_allows(chars: [Char], index: Int, heard: Char) -> Bool {
  var groups = List<Text>()
  for nasal in "ṅñṇnm".chars { groups.push("ṃ{nasal}") }
  if chars.size >= 2 and index == 0 { groups.append(["aāeo", "iīe", "uūo", "ṛr"]) }
  if chars.size >= 2 and index == chars.size - 1 {
    groups.append(["aāeo", "iīy", "uūv", "kgṅ", "tdcjln"])
  }

  chars[index] == heard
    or groups.any(group => group.chars.has(chars[index]) and group.chars.has(heard))
}

// `text` has each letter of a verse with the index of its word.
fn model_ends_by_sound(text: [(Char, Int)], phrases: [ModelPhrase], start: Int) -> Set<Int> {
  chars = phrases[0].chars
  end = start + chars.size
  if end > text.size { return Set() }
  for index in 0..chars.size {
    if not model_allows(chars, index, text[start + index].0) { return Set() }
  }

  if phrases.size == 1 { return Set.of([end]) }

  var ends = Set<Int>()
  for next in end..text.size {
    skips_a_word = text[end..next].any(each => text[end - 1].1 < each.1 < text[next].1)
    if phrases[1].has_gap_before or not skips_a_word {
      ends.add_all(model_ends_by_sound(text, phrases[1..], next))
    }
  }

  ends
}

// The indexes of the letters at which each match of the first try that has any starts and ends.
fn model_by_sound(verse: [Typed], runs: [Run]) -> List<(Int, Int)> {
  var text = List<(Char, Int)>(), found = List<(Int, Int)>()
  for index, each in verse { text.append(each.term.iast.chars.map(c => (c, index))) }
  for phrases in model_tries(runs) {
    if not found.is_empty() { break }
    for start in 0..text.size {
      for end in model_ends_by_sound(text, phrases, start).keys().sorted() {
        found.push((start, end))
      }
    }
  }

  found
}

test "the search by sound agrees with trying every letter" (seed: u64, is_limited: Bool) {
  var rng = random.new(seed), base = ""
  text = List.filled_by(6, _ => draw_terms(edit rng, 8))
  for index, verse in text {
    parting = [" ", "-", ",\n"][rng.below(3)]
    base.add("{index % 2} {verse.map(each => each.text()).join(parting)}\n")
  }

  source = source_of(base)
  for _ in 0..10 {
    runs = List.filled_by(1 + rng.below(3), _ => {
      Run { terms: draw_terms(edit rng, 1 + rng.below(2)), has_gap_before: rng.below(2) == 0 }
    })

    var typed = ""
    for run in runs {
      if typed != "" {
        typed.add(if run.has_gap_before { " … " } else { "॰ " })
      }

      typed.add(run.terms.map(each => each.text()).join(" "))
    }

    quotation = quotations.parse_alone(if is_limited { "{typed} @ 1" } else { typed })
    as_typed = source.find(quotation, source.concordance(quotation.phrases))
    var expected = List<Passage>()
    for unit, verse in text {
      expected.extend(as_typed.filter(passage => passage.unit == unit))
      if expected.last()?.unit == unit or (is_limited and unit % 2 == 0) { continue }

      spelled = source.letters_of(unit)
      for (first, after) in model_by_sound(verse, runs) {
        (start, end) = (spelled[first].start, spelled[after - 1].end)
        expected.push(Passage { unit, start, end, is_by_sound: true })
      }
    }

    expect find_by_sound(source, quotation) == expected
  }
}
