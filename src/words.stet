// What counts as a word, and when two words are the same.
import unicode

// The offsets of a word in a text.
pub data Word { start: Size, end: Size }

// Finds the words, which are parted by spaces and punctuation.
pub fn split(text: Str) -> List<Word> {
  var words = List<Word>(), start: Size? = none
  for (at, c) in unicode.char_indices(text) {
    if is_separator(c) {
      if start.take() is some(first) { words.push(Word { start: first, end: at }) }
    } else if start is none and not unicode.is_default_ignorable(c) {
      start = at
    }
  }

  if start is some(first) { words.push(Word { start: first, end: text.size }) }
  words
}

fn is_separator(c: Char) -> Bool {
  c.is_space() or unicode.is_punctuation_or_symbol(c) or unicode.category(c) is :control
}

// The spelling by which a word is compared. It keeps the diacritics, since kāla isn't kala, but not
// case, invisible joiners, or whether an accent was typed as a character of its own.
pub fn key(word: Str) -> Text { unicode.name_key(visible(word)) }

// The nuktas of Devanagari, Bengali, Gurmukhi, Gujarati, Oriya, Telugu and Kannada.
const nuktas: List<Char> = [
  '\u{93c}', '\u{9bc}', '\u{a3c}', '\u{abc}', '\u{b3c}', '\u{c3c}', '\u{cbc}',
]

// Whether `c` makes the letter before it another one, as in r̥ or ज़. A vowel sign doesn't.
pub fn is_diacritic(c: Char) -> Bool { unicode.script(c) is :inherited or nuktas.has(c) }

// Leaves out joiners, byte order marks and the like. A typist can't see them, so they mustn't
// change how a file is read.
pub fn visible(text: Str) -> Text {
  var kept = ""
  for c in text.chars {
    if not unicode.is_default_ignorable(c) { kept.push_char(c) }
  }

  kept
}

pub fn is_blank_char(c: Char) -> Bool { c.is_space() or unicode.is_default_ignorable(c) }

// Returns the spaces and invisible characters that a text starts with, and then the rest.
pub fn split_blanks(text: Str) -> (Str, Str) {
  unicode.split_prefix_where(text, c => is_blank_char(c))
}

pub fn after_blanks(text: Str) -> Str { split_blanks(text).1 }

pub fn is_blank(text: Str) -> Bool { after_blanks(text).is_empty() }

fn keys_of(text: Str) -> List<Text> { split(text).map(word => key(text[word.start..word.end])) }

test "spaces and punctuation part words, and vowel signs don't" {
  expect keys_of("jīva-ajīva,\r\n'ca' |") == ["jīva", "ajīva", "ca"]
  expect keys_of("परस्परोपग्रहो जीवानाम्॥") == ["परस्परोपग्रहो", "जीवानाम्"]
  expect keys_of(" \u{200d} । ") == []
}

test "diacritics count, but not how they were typed" {
  expect key("kāla") != key("kala")
  expect key(each("Kāla", "ka\u{304}la", "kā\u{ad}la")) == "kāla"
  expect key("मोक्\u{200d}ष") == "मोक्ष"
}

test "a long compound is compared to its end" {
  stem = "ज्ञान".repeat(200)
  expect key("{stem}म्") == "{stem}म्"
}

test "a word's key is never empty, and has no space" (text: Text) {
  expect keys_of(text).all(word => not word.is_empty() and not word.has(' '))
}
