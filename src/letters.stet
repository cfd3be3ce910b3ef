// Reads a word as IAST letters, whether it was typed in IAST or in Devanagari.
import unicode
import ./words

// `diacritics` are those that Unicode can't join to `base`, as in r̥. So ā has none.
pub data Letter { base: Char, diacritics: Text = "" }

// A letter, and the offsets of what spells it. A Devanagari character has three bytes, and spells
// up to three letters, as ख does. They share out its bytes, so that each has a place of its own.
pub data Spelled { letter: Letter, start: Size, end: Size }

const virama = '\u{94d}'
const nukta = '\u{93c}'

// Reads a word's key, which starts at the offset `start`.
pub fn read(key: Str, start: Size = 0) -> List<Spelled> {
  var found = List<Spelled>(), lacks_vowel = false
  for (at, c) in unicode.char_indices(key) {
    if lacks_vowel and c != nukta and c != virama and not is_vowel_sign(c) { add_a(edit found) }
    lacks_vowel = is_consonant(c) or (lacks_vowel and c == nukta)
    if is_avagraha(c) { continue }

    if iast(c) is some(spelling) {
      for index, each in spelling.char_list() { add(edit found, each, start + at + index) }
    } else {
      add(edit found, c, start + at)
    }

    if edit found.last() is some(last) { last.end = start + at + c.utf8_size() }
  }

  if lacks_vowel { add_a(edit found) }

  // A whole word has the same offsets as it does when it's found as typed, even with an avagraha.
  if edit found.first() is some(first) { first.start = start }
  if edit found.last() is some(last) { last.end = start + key.size }
  found
}

// Whether a word's key has anything to be read.
pub fn has_any(key: Str) -> Bool { key.chars.any(c => c != virama and not is_avagraha(c)) }

fn add(edit found: List<Spelled>, c: Char, at: Size) {
  if words.is_diacritic(c) and edit found.last() is some(last) {
    last.letter.diacritics.push_char(c)
  } else {
    found.push(Spelled { letter: Letter { base: c }, start: at, end: at + 1 })
  }
}

// The a that a consonant has with no vowel sign takes the consonant's last byte.
fn add_a(edit found: List<Spelled>) {
  edit consonant = found.last() else panic("a consonant has just been read")
  consonant.end -= 1
  add(edit found, 'a', consonant.end)
}

// In IAST it's an apostrophe, and ʼ is the only one of those that isn't punctuation.
fn is_avagraha(c: Char) -> Bool { c is 'ऽ' | 'ʼ' }

// A key has the other consonants with a nukta as two characters.
fn is_consonant(c: Char) -> Bool { c is 'क'..='ह' }

fn is_vowel_sign(c: Char) -> Bool { c is '\u{93e}'..='\u{94c}' | '\u{962}' | '\u{963}' }

// Each vowel is given with its sign. It's none for a character that stands for itself.
table iast(c: Char) -> Str? {
  'अ'              => "a"
  'आ' or '\u{93e}' => "ā"
  'इ' or '\u{93f}' => "i"
  'ई' or '\u{940}' => "ī"
  'उ' or '\u{941}' => "u"
  'ऊ' or '\u{942}' => "ū"
  'ऋ' or '\u{943}' => "ṛ"
  'ॠ' or '\u{944}' => "ṝ"
  'ऌ' or '\u{962}' => "ḷ"
  'ॡ' or '\u{963}' => "ḹ"
  'ए' or '\u{947}' => "e"
  'ऐ' or '\u{948}' => "ai"
  'ओ' or '\u{94b}' => "o"
  'औ' or '\u{94c}' => "au"
  'ऎ' or '\u{946}' => "ĕ"
  'ऒ' or '\u{94a}' => "ŏ"
  'ऍ' or '\u{945}' => "ê"
  'ऑ' or '\u{949}' => "ô"
  'क'              => "k"
  'ख'              => "kh"
  'ग'              => "g"
  'घ'              => "gh"
  'ङ'              => "ṅ"
  'च'              => "c"
  'छ'              => "ch"
  'ज'              => "j"
  'झ'              => "jh"
  'ञ'              => "ñ"
  'ट'              => "ṭ"
  'ठ'              => "ṭh"
  'ड'              => "ḍ"
  'ढ'              => "ḍh"
  'ण'              => "ṇ"
  'त'              => "t"
  'थ'              => "th"
  'द'              => "d"
  'ध'              => "dh"
  'न'              => "n"
  'प'              => "p"
  'फ'              => "ph"
  'ब'              => "b"
  'भ'              => "bh"
  'म'              => "m"
  'य'              => "y"
  'र'              => "r"
  'ल'              => "l"
  'व'              => "v"
  'श'              => "ś"
  'ष'              => "ṣ"
  'स'              => "s"
  'ह'              => "h"
  'ळ'              => "ḷ"
  'ऩ'              => "ṉ"
  'ऱ'              => "ṟ"
  'ऴ'              => "ḻ"
  'ṁ' or '\u{902}' => "ṃ"
  '\u{903}'        => "ḥ"
  '\u{901}'        => "m\u{310}"
  'ॐ'              => "oṃ"
  '\u{94d}'        => ""
  '०'              => "0"
  '१'              => "1"
  '२'              => "2"
  '३'              => "3"
  '४'              => "4"
  '५'              => "5"
  '६'              => "6"
  '७'              => "7"
  '८'              => "8"
  '९'              => "9"
  else             => none
}
