fn text_of(letter: Letter) -> Text { "{letter.base}{letter.diacritics}" }

// A word's letters, with a space between each and the next.
fn spaced(word: Str) -> Text {
  read(words.key(word)).map(each => text_of(each.letter)).join(" ")
}

fn joined(word: Str) -> Text { spaced(word).replace(" ", "") }

test "Devanagari is read as IAST" {
  expect joined("तत्त्वार्थश्रद्धानं") == "tattvārthaśraddhānaṃ"
  expect joined("अआइईउऊऋॠऌॡएऐओऔ") == "aāiīuūṛṝḷḹeaioau"
  expect joined("ककाकिकीकुकूकृकॄकॢकॣकेकैकोकौकंकःक्") == "kakākikīkukūkṛkṝkḷkḹkekaikokaukaṃkaḥk"
  expect joined("कखगघङचछजझञटठडढण") == "kakhagaghaṅacachajajhañaṭaṭhaḍaḍhaṇa"
  expect joined("तथदधनपफबभमयरलवशषसह") == "tathadadhanapaphababhamayaralavaśaṣasaha"
  expect joined("ॐळऎकॆऒकॊऍकॅऑकॉ०१२३४५६७८९") == "oṃḷaĕkĕŏkŏêkêôkô0123456789"
}

test "each IAST character is one letter, with its diacritics" {
  expect spaced(each("khaiḥ", "KHAIH\u{323}", "खैः")) == "k h a i ḥ"
  expect spaced(each("saṃ", "saṁ", "sam\u{307}", "सं")) == "s a ṃ"
  expect spaced(each("ham\u{310}", "हँ")) == "h a m\u{310}"
  expect spaced("pitr̥") == "p i t r̥"
}

test "a nukta goes on its consonant, and an accent on its vowel" {
  expect spaced(each("ज\u{93c}रा", "\u{95b}रा")) == "j\u{93c} a r ā"
  expect spaced("ज\u{93c}ि") == "j\u{93c} i" and spaced("न\u{93c}") == "ṉ a"
  expect spaced("क\u{951}का\u{951}") == "k a\u{951} k ā\u{951}"
}

test "an avagraha isn't read" {
  expect spaced(each("सोऽपि", "soʼpi")) == "s o p i" and spaced("कऽ") == "k a"
  expect spaced(each("ऽ", "ऽऽ", "\u{94d}")) == ""
}

test "the letters of one character have places of their own" {
  expect read("ऽखक्कै", 10).map(each => (Int(each.start), Int(each.end)))
    == [(10, 14), (14, 15), (15, 16), (16, 22), (22, 25), (25, 26), (26, 28)]
}

// Any character of the Devanagari block, or now and then one of IAST.
fn char_for(code: u8) -> Char {
  others = "aṁʼ\u{304}\u{325}".char_list()
  if code >= 224 { others[code % others.size] } else { Char.of(0x900 + u32(code % 128)) else 'a' }
}

test "a word's letters lie in order, from its start to its end" (codes: List<u8>) {
  key = words.key(codes.map(code => "{char_for(code)}").join(""))
  found = read(key, 7)
  expect has_any(key) == not found.is_empty()
  expect found.all(each => each.start < each.end)
  for index in 1..found.size { expect found[index - 1].end <= found[index].start }
  if has_any(key) {
    expect found[0].start == 7 and found.last()?.end == 7 + key.size
  }
}
