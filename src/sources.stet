// A text that quotations are looked for in. This file indexes its words, and those in sources/
// search them, count the matches and word the excerpts.
part sources/concordance, sources/by_sound, sources/batches, sources/finding, sources/counting
part sources/excerpts, rule_of_matching, proofs/sources

import extra/multi_search
import ./letters { Spelled }
import ./numbers { VerseNumber }
import ./quotations { Occurrence, Phrase, Quotation }
import ./sounds { Sound }
import ./words

// A stretch of text that no quotation may run out of, such as a verse.
pub data Unit { text: Str, line: Int, number: VerseNumber? }

// Where a phrase or a quotation is. The offsets are in `Source.keys`, so they put passages in
// order, even two parts of one compound, and however they were found.
pub data Passage { unit: Size, start: Size, end: Size, is_by_sound: Bool = false }

pub type Source {
  pub readonly units: List<Unit>,
  // The words' keys, each between spaces, and a newline after each unit. To find a phrase is then
  // to find a string, whether or not its words are cut.
  keys: Text,
  words: List<IndexedWord>,
  units_by_number: Map<VerseNumber, List<Size>>,
}
  claim every number, indexes in @units_by_number {
    every index in indexes { index < @units.size and @units[index].number == number }
  }
  claim every word in @words { word.unit < @units.size }

// `start` and `end` are offsets in the unit's text.
type IndexedWord { unit: Size, line: Int, start: Size, end: Size, key_start: Size }

pub fn Source.new(take units: List<Unit>) -> Source {
  claim result.units == units

  var keys = "", indexed = List<IndexedWord>(), units_by_number = Map<VerseNumber, List<Size>>()
  for index, unit in units {
    if unit.number is some(number) { units_by_number.get_or_insert(number, []).push(index) }

    var line = unit.line, at = 0
    for word in words.split(unit.text) {
      line += unit.text[at..word.start].count("\n")
      at = word.end
      keys.push(' ')
      indexed.push(IndexedWord {
        unit: index,
        line,
        start: word.start,
        end: word.end,
        key_start: keys.size,
      })

      keys.add(words.key(unit.text[word.start..word.end]))
    }

    keys.add(" \n")
  }

  Source { units, keys, words: indexed, units_by_number }
}

// The indexes of the units that have this number. There are several if each chapter starts at 1.
pub fn Source.numbered(self, number: VerseNumber) -> [Size] {
  from self

  @units_by_number.get(number) else []
}

// The index of the word that has this offset of the keys.
fn Source.word_at(self, offset: Int) -> Int {
  @words.partition_point(word => word.key_start <= offset) - 1
}

pub fn Source.number_of(self, passage: Passage) -> VerseNumber? { @units[passage.unit].number }

// The line of the source's file on which a passage starts.
pub fn Source.line_of(self, passage: Passage) -> Int { @words[@word_at(passage.start)].line }
