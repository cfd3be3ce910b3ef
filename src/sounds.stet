// What a quotation sounds like, and which letters of a text sound the same.
import ./letters { Letter, Spelled }
import ./quotations { Phrase }

// The letters of a phrase that have to be matched.
pub data Sound {
  letters: List<Letter>,
  adjoins: Bool = false,  // No gap comes before it, so no word may be skipped to reach it.
} where not letters.is_empty()

// What to look for in the tries by sound, in order. Each has a sound for each phrase that it keeps.
pub fn tries(phrases: [Phrase]) -> List<List<Sound>> {
  whole = sounds_of(phrases)
  last = whole.last() else return []
  earlier = whole[..whole.size - 1]
  var all: List<List<Sound>> = [whole]
  if without_iti(last.letters) is some(kept) {
    all.push(earlier + [Sound { ..last, letters: kept }])
  } else if is_iti(last.letters) and earlier.last() is some(before) and before.letters.size >= 2 {
    all.push(earlier)
  }

  all.map(sounds => sounds.map(sound => Sound { ..sound, letters: without_final(sound.letters) }))
}

// A phrase that has no letters is left out, but not a gap beside it.
fn sounds_of(phrases: [Phrase]) -> List<Sound> {
  var sounds = List<Sound>(), adjoins = false
  for phrase in phrases {
    adjoins = adjoins and phrase.adjoins
    found = phrase.keys.words().list().flat_map(key => letters.read(key).map(each => each.letter))
    if found.is_empty() { continue }

    sounds.push(Sound { letters: found, adjoins })
    adjoins = true
  }

  sounds
}

// The closing words, without the i that an e or an ī takes in.
const closings: List<Text> = ["ti", "tyādi", "tyādinā"]

fn is_iti(quoted: [Letter]) -> Bool { closings.any(each => quoted == plain("i{each}")) }

fn without_iti(quoted: [Letter]) -> [Letter]? {
  closing = try closings.first_where(each => quoted.ends_with(plain(each)))
  rest = quoted[..quoted.size - closing.char_count()]
  before = try rest.last()
  if not is_among(before, ['i', 'e', 'ī']) { return none }

  kept = if before.base == 'i' { rest[..rest.size - 1] } else { rest }
  if kept.size >= 2 { kept } else { none }
}

fn plain(text: Str) -> List<Letter> { text.chars.map(base => Letter { base }) }

fn without_final(quoted: [Letter]) -> [Letter] {
  if quoted.size >= 3 and is_among(quoted[quoted.size - 1], ['ḥ', 's', 'r', 'm', 'ṃ']) {
    quoted[..quoted.size - 1]
  } else {
    quoted
  }
}

const nasals: List<Char> = ['ṅ', 'ñ', 'ṇ', 'n', 'm', 'ṃ']

const first_groups: List<List<Char>> = [
  ['a', 'ā', 'e', 'o'],
  ['i', 'ī', 'e'],
  ['u', 'ū', 'o'],
  ['ṛ', 'r'],
]

const last_groups: List<List<Char>> = [
  ['a', 'ā', 'e', 'o'],
  ['i', 'ī', 'y'],
  ['u', 'ū', 'v'],
  ['k', 'g', 'ṅ'],
  ['t', 'd', 'c', 'j', 'l', 'n'],
]

fn is_among(letter: Letter, group: [Char]) -> Bool {
  letter.diacritics.is_empty() and group.has(letter.base)
}

fn are_alike(one: Letter, other: Letter) -> Bool {
  one == other
    or (is_among(one, nasals)
      and is_among(other, nasals)
      and (one.base == 'ṃ' or other.base == 'ṃ'))
}

fn share_group(one: Letter, other: Letter, groups: [List<Char>]) -> Bool {
  groups.any(group => is_among(one, group) and is_among(other, group))
}

// Whether these letters of a text are a match, from the first to the last.
pub fn Sound.matches(self, text: [Spelled]) -> Bool {
  claim result == @is_heard_in(text)

  if text.size != @letters.size { return false }
  for index, quoted in @letters {
    heard = text[index].letter
    if are_alike(quoted, heard) { continue }
    if text.size == 1 or 0 < index < text.size - 1 { return false }
    if not share_group(quoted, heard, if index == 0 { first_groups } else { last_groups }) {
      return false
    }
  }

  true
}

// NOTES.md's rules for a match, for the claims. The search calls none of this.
pub spec fn Sound.is_heard_in(self, text: [Spelled]) -> Bool {
  text.size == @letters.size and every index in 0..text.size {
    may_stand_for(
      @letters[index],
      text[index].letter,
      is_first: text.size >= 2 and index == 0,
      is_last: text.size >= 2 and index == text.size - 1,
    )
  }
}

spec fn may_stand_for(quoted: Letter, heard: Letter, is_first: Bool, is_last: Bool) -> Bool {
  if quoted == heard { return true }
  if not quoted.diacritics.is_empty() or not heard.diacritics.is_empty() { return false }

  pair = (quoted.base, heard.base)
  pair is ('ṃ', 'ṅ' | 'ñ' | 'ṇ' | 'n' | 'm') | ('ṅ' | 'ñ' | 'ṇ' | 'n' | 'm', 'ṃ')
    or ((is_first or is_last) and pair is ('a' | 'ā' | 'e' | 'o', 'a' | 'ā' | 'e' | 'o'))
    or (is_first and pair is ('i' | 'ī' | 'e', 'i' | 'ī' | 'e'))
    or (is_first and pair is ('u' | 'ū' | 'o', 'u' | 'ū' | 'o'))
    or (is_first and pair is ('ṛ' | 'r', 'ṛ' | 'r'))
    or (is_last and pair is ('i' | 'ī' | 'y', 'i' | 'ī' | 'y'))
    or (is_last and pair is ('u' | 'ū' | 'v', 'u' | 'ū' | 'v'))
    or (is_last and pair is ('k' | 'g' | 'ṅ', 'k' | 'g' | 'ṅ'))
    or (is_last and pair is ('t' | 'd' | 'c' | 'j' | 'l' | 'n', 't' | 'd' | 'c' | 'j' | 'l' | 'n'))
}

// One byte for a letter, to narrow a search. Letters that are alike have the same, as others may.
pub fn outline(letter: Letter) -> u8 {
  if nasals.has(letter.base) { 'n' } else { u8.wrap(Int(letter.base)) }
}

// The outline of every match starts with just one of these, which are all of one size.
pub fn Sound.outlines(self, max_size: Size) -> List<List<u8>> {
  first = @letters[0]
  if @letters.size == 1 { return [[outline(first)]] }

  var starts = Set.of([outline(first)])
  for group in first_groups {
    if is_among(first, group) { starts.extend(group.map(base => outline(Letter { base }))) }
  }

  middle = @letters[1..@letters.size - 1].first_items(max_size - 1).map(letter => outline(letter))
  starts.map(start => [start] + middle)
}

// A first e or o is in two groups, which have six letters between them.
pub const most_outlines = 6
