// A text that quotations are looked for in, and the search for them.
part by_sound, proofs/sources

import extra/multi_search
import ./letters { Spelled }
import ./numbers { VerseNumber }
import ./quotations { Occurrence, Phrase, Quotation }
import ./sounds { Sound }
import ./words

// A stretch of text that no quotation may run out of, such as a verse.
pub data Unit { text: Str, line: Int, number: VerseNumber? }

pub type Source {
  pub readonly units: List<Unit>,
  // The words' keys, each between spaces, and a newline after each unit. To find a phrase is then
  // to find a string, whether or not its words are cut.
  keys: Text,
  words: List<IndexedWord>,
  units_by_number: Map<VerseNumber, List<Size>>,
}
  claim every number, indexes in @units_by_number {
    every index in indexes { index < @units.size and @units[index].number == number }
  }
  claim every word in @words { word.unit < @units.size }

// Whether a passage is somewhere that a quotation's verse number allows, if it has one.
pub spec fn Source.is_in_verse(self, passage: Passage, verse: VerseNumber?) -> Bool {
  verse is none or (passage.unit < @units.size and @units[passage.unit].number == verse)
}

// A passage has the quoted words, unless it's marked as found by sound. Then it has the sounds of
// one of the tries.
pub spec fn Source.is_match(
  self,
  passage: Passage,
  phrases: [Phrase],
  tries: [List<Sound>],
) -> Bool {
  if passage.is_by_sound {
    passage.unit < @units.size and any wanted in tries { @has_sounds(passage, wanted) }
  } else {
    @has_words(passage, phrases)
  }
}

// Whether a passage starts with the first phrase and ends with the last, and has the others in
// order between them. They all have to be in its unit, and words are only skipped at a gap.
pub spec fn Source.has_words(self, passage: Passage, phrases: [Phrase]) -> Bool {
  passage.unit < @units.size and @runs_through(phrases, passage.unit, passage.start, passage.end)
}

spec fn Source.runs_through(self, phrases: [Phrase], unit: Int, start: Int, end: Int) -> Bool {
  last = phrases.last() else return false
  at = end - last.keys.size
  if not @has_phrase_at(last, unit, at) { return false }
  if phrases.size == 1 { return at == start }
  any reached in start..=at {
    @runs_through(phrases[..phrases.size - 1], unit, start, reached)
      and not (last.adjoins and @skips_word(reached, at))
  }
}

// Unless a word is marked as cut, it has to be a whole word of the source. Even then, its last
// letter has to be whole.
spec fn Source.has_phrase_at(self, phrase: Phrase, unit: Int, at: Int) -> Bool {
  appears_at(@keys.bytes, phrase.keys.bytes, at)
    and (phrase.starts_inside_word or @keys.bytes.get(at - 1) == ' ')
    and (phrase.ends_inside_word or @keys.bytes.get(at + phrase.keys.size) == ' ')
    and not @has_diacritic_at(at + phrase.keys.size)
    and @words.get(@words.partition_point(word => word.key_start <= at) - 1)?.unit == unit
}

spec fn Source.is_place_of(self, place: Passage, phrase: Phrase) -> Bool {
  opaque
  not place.is_by_sound
    and place.end == place.start + phrase.keys.size
    and @has_phrase_at(phrase, place.unit, place.start)
}

spec fn Source.are_places_of(self, places: [Passage], phrase: Phrase) -> Bool {
  are_in_order(places) and every place in places { @is_place_of(place, phrase) }
}

spec fn are_in_order(places: [Passage]) -> Bool {
  every later in 0..places.size {
    every earlier in 0..later {
      places[earlier].unit <= places[later].unit and places[earlier].start <= places[later].start
    }
  }
}

// Whether each phrase and each sound really is wherever the concordance says.
pub spec fn Source.bears_out(self, known: Concordance) -> Bool {
  (every phrase, places in known.places { @are_places_of(places, phrase) })
    and every sound, places in known.heard { @are_places_by_sound(places, sound) }
}

// `start` and `end` are offsets in the unit's text.
type IndexedWord { unit: Size, line: Int, start: Size, end: Size, key_start: Size }

// Where a phrase or a quotation is. The offsets are in the source's keys, so they put passages in
// order, even two parts of one compound, and however they were found.
pub data Passage { unit: Size, start: Size, end: Size, is_by_sound: Bool = false }

pub fn Source.new(take units: List<Unit>) -> Source {
  claim result.units == units

  var keys = "", indexed = List<IndexedWord>(), units_by_number = Map<VerseNumber, List<Size>>()
  for index, unit in units {
    if unit.number is some(number) { units_by_number.get_or_insert(number, []).push(index) }

    var line = unit.line, at = 0
    for word in words.split(unit.text) {
      line += unit.text[at..word.start].count("\n")
      at = word.end
      keys.push(' ')
      indexed.push(IndexedWord {
        unit: index,
        line,
        start: word.start,
        end: word.end,
        key_start: keys.size,
      })

      keys.add(words.key(unit.text[word.start..word.end]))
    }

    keys.add(" \n")
  }

  Source { units, keys, words: indexed, units_by_number }
}

// The indexes of the units that have this number. There are several if each chapter starts at 1.
pub fn Source.numbered(self, number: VerseNumber) -> [Size] {
  from self

  @units_by_number.get(number) else []
}

// The index of the word that has this offset of the keys.
fn Source.word_at(self, offset: Int) -> Int {
  @words.partition_point(word => word.key_start <= offset) - 1
}

fn Source.has_diacritic_at(self, offset: Int) -> Bool {
  @keys.bytes.decode_char(offset) is some((c, _)) and words.is_diacritic(c)
}

// Where each of some phrases and sounds is in a source, in order.
pub type Concordance { places: Map<Phrase, List<Passage>>, heard: Map<Sound, List<Passage>> }

// A searcher's tables can take a kilobyte for each byte that it looks for. So it's given only the
// start of each phrase, and only so many phrases at a time.
const needle_size = 48
const needles_per_pass = 4096

pub fn Source.concordance(self, phrases: [Phrase], wanted: [Sound] = []) -> Concordance {
  claim @bears_out(result)

  var places = Map<Phrase, List<Passage>>()
  for batch in Set.of(phrases).keys().chunks(needles_per_pass) {
    invariant every phrase, each in places { @are_places_of(each, phrase) }

    patterns = batch.map(phrase => pattern_of(phrase))
    needles = patterns.map(pattern => pattern.bytes.first_items(needle_size))
    searcher = multi_search.compile(needles, :overlapping, ignore_case: false)
      else panic("the needles are few and short, and none is empty")

    var found = List.filled(batch.size, List<Passage>())
    searcher.each_end(@keys.bytes, (needle_end, index) => {
      invariant found.size == batch.size
        and every each in 0..batch.size { @are_places_of(found[each], batch[each]) }

      at = needle_end - needles[index].size
      if @keys.bytes[at..].starts_with(patterns[index])
          and @place_at(batch[index], at) is some(place) {
        push_in_order(edit found[index], place)
      }
    })

    for index, passages in take found { places[batch[index]] = passages }
  }

  Concordance { places, heard: @places_by_sound(wanted) }
}

fn push_in_order(edit places: List<Passage>, place: Passage) {
  claim places == old places + [place]
  claim if are_in_order(old places) { are_in_order(places) }

  if places.last() is some(last) and (place.unit < last.unit or place.start < last.start) {
    panic("the searcher reports its matches in order")
  }

  places.push(place)
}

// The place of a phrase whose pattern is at this offset of the keys. It's none if the source has a
// diacritic on the phrase's last letter.
fn Source.place_at(self, phrase: Phrase, at: Size) -> Passage? {
  claim if appears_at(@keys.bytes, pattern_of(phrase).bytes, at) and result is some(place) {
    @is_place_of(place, phrase)
  }

  start = if phrase.starts_inside_word { at } else { at + 1 }
  end = start + phrase.keys.size
  if @has_diacritic_at(end) { return none }
  Passage { unit: @words[@word_at(start)].unit, start, end }
}

fn pattern_of(phrase: Phrase) -> Text {
  before = if phrase.starts_inside_word { "" } else { " " }
  after = if phrase.ends_inside_word { "" } else { " " }
  "{before}{phrase.keys}{after}"
}

// Returns every passage that a quotation could mean, in order. A unit that lacks it as typed gets
// each of the `tries` by sound, until one matches. Its phrases and those sounds must be in `known`.
pub fn Source.find(
  self,
  quotation: Quotation,
  known: Concordance,
  tries: [List<Sound>] = [],
) -> List<Passage> {
  claim every passage in result { @is_in_verse(passage, quotation.verse) }
  claim if @bears_out(known) {
    every passage in result { @is_match(passage, quotation.phrases, tries) }
  }

  var chains: List<List<Link>> = [quotation.phrases.map(phrase => known.link_for(phrase))]
  for wanted in tries { chains.push(wanted.map(sound => known.link_by_sound(sound))) }
  prove if @bears_out(known) { @are_chains_for(chains, quotation.phrases, tries) }

  units = if quotation.verse is some(number) {
    copy @numbered(number)
  } else {
    likely_units(chains)
  }

  var found = List<Passage>()
  for unit in units {
    passages = @first_match(chains, unit)
    prove if @bears_out(known) {
      every passage in passages { @is_match(passage, quotation.phrases, tries) }
    } by {
      stretches_match(self, passages, chains, quotation.phrases, tries)
    }

    found.append(passages)
  }

  occurrence = quotation.occurrence else return found
  if occurrence <= found.size { [found[counting_order(found)[occurrence - 1]]] } else { [] }
}

// The passages of the first chain that has any in this unit.
fn Source.first_match(self, chains: [List<Link>], unit: Size) -> List<Passage> {
  claim every passage in result { passage.unit == unit }
  claim if every chain in chains { is_in_order(chain) } {
    every passage in result {
      any chain in chains { @is_stretch(passage, chain) }
    }
  }

  for chain in chains {
    found = @stretches(chain, unit)
    if not found.is_empty() { return found }
  }

  []
}

// The indexes of the passages, in the order in which # counts them. Those that were found as typed
// come first, so that looking by sound as well doesn't renumber them.
fn counting_order(found: [Passage]) -> List<Size> {
  var indexes = List<Size>()
  for is_by_sound in [false, true] {
    for index, passage in found {
      if passage.is_by_sound == is_by_sound { indexes.push(index) }
    }
  }

  indexes
}

// Takes all that `find` returned, and says which occurrence to ask for, along with a passage's
// verse number, to find just that one. It's none where the number is enough.
pub fn Source.occurrences(self, found: [Passage]) -> List<Occurrence?> {
  var totals = Map<VerseNumber?, Int>(), seen = Map<VerseNumber?, Int>()
  for passage in found { totals.increment(@number_of(passage)) }

  var occurrences: List<Occurrence?> = List.filled(found.size, none)
  for earlier, index in counting_order(found) {
    number = @number_of(found[index]) else {
      occurrences[index] = earlier + 1
      continue
    }

    edit count = seen.get_or_insert(number, 0)
    count += 1
    if totals.get(number) != 1 { occurrences[index] = count }
  }

  occurrences
}

// One try at a quotation is a chain, with a link for each phrase, which says where that is.
type Link { places: [Passage], adjoins: Bool }

fn Concordance.link_for(self, phrase: Phrase) -> Link {
  from self

  Link { places: @places_of(phrase), adjoins: phrase.adjoins }
}

fn Concordance.places_of(self, phrase: Phrase) -> [Passage] {
  from self

  @places.get(phrase) else panic("the concordance has every phrase that is looked for")
}

// The units that have the rarest phrase of any of the chains, in order.
fn likely_units(chains: [List<Link>]) -> List<Size> {
  var units = List<Size>()
  for chain in chains {
    rarest = chain.min_by(link => link.places.size) else panic("a quotation has a phrase")
    for passage in rarest.places {
      if units.last() != passage.unit { units.push(passage.unit) }
    }
  }

  if chains.size > 1 {
    units.sort_by_int(unit => unit)
    units.dedup()
  }

  units
}

fn within(passages: [Passage], unit: Size) -> [Passage] {
  claim if are_in_order(passages) {
    are_in_order(result)
      and every passage in result { passage.unit == unit and passages.has(passage) }
  }

  rest = passages[passages.partition_point(passage => passage.unit < unit)..]
  rest[..rest.partition_point(passage => passage.unit == unit)]
}

fn starting_from(passages: [Passage], offset: Size) -> [Passage] {
  claim if are_in_order(passages) {
    every passage in result { passage.start >= offset and passages.has(passage) }
  }

  passages[passages.partition_point(passage => passage.start < offset)..]
}

// Returns each stretch of a unit that runs from the first phrase to the last, with the others
// between.
fn Source.stretches(self, chain: [Link], unit: Size) -> List<Passage> {
  claim every passage in result { passage.unit == unit }
  claim if is_in_order(chain) {
    every passage in result { @is_stretch(passage, chain) }
  }

  places = chain.map(link => within(link.places, unit))
  var found = List<Passage>()
  for first in places[0] {
    invariant if is_in_order(chain) {
      every passage in found { @is_stretch(passage, chain) }
    }

    // The places of the latest phrase that can be reached from this start.
    var reached: List<Passage> = [first]
    for index in 1..chain.size {
      invariant if is_in_order(chain) {
        every place in reached { @leads_through(chain[..index], first, place.end) }
      }

      earliest = reached.first() else break
      later = starting_from(places[index], earliest.end)
      reached = if chain[index].adjoins { @adjoining(reached, later) } else { copy later }
    }

    for last in reached { found.push(Passage { ..first, unit, end: last.end }) }
  }

  found
}

// Those of the places that come after one of the earlier ones, with no word in between. Both lists
// are in order, so one pass finds them.
fn Source.adjoining(self, earlier: [Passage], places: [Passage]) -> List<Passage> {
  claim every place in result { places.has(place) and @adjoins_any(place, earlier) }

  var found = List<Passage>(), next = 0
  for previous in earlier {
    while places.get(next) is some(place) and not @skips_to(place, previous.end) {
      if previous.end <= place.start { found.push(place) }
      next += 1
    }
  }

  found
}

spec fn Source.adjoins_any(self, place: Passage, earlier: [Passage]) -> Bool {
  any previous in earlier {
    previous.end <= place.start and not @skips_to(place, previous.end)
  }
}

fn Source.skips_to(self, place: Passage, end: Int) -> Bool {
  if place.is_by_sound { @skips_letters(end, place.start) } else { @skips_word(end, place.start) }
}

// Whether there's a whole word between the end of one phrase and the start of another.
fn Source.skips_word(self, end: Int, start: Int) -> Bool { @word_at(start) > @word_at(end - 1) + 1 }

pub fn Source.number_of(self, passage: Passage) -> VerseNumber? { @units[passage.unit].number }

// The line of the source's file on which a passage starts.
pub fn Source.line_of(self, passage: Passage) -> Int { @words[@word_at(passage.start)].line }

// A longer excerpt is shown by this many of its first words, and as many of its last.
const excerpt_edge = 15

// A passage's words on one line, as the source spells them. A word that's cut is given whole.
pub fn Source.excerpt(self, passage: Passage) -> Text {
  first = @word_at(passage.start)
  last = @word_at(passage.end - 1)
  if last - first < 2 * excerpt_edge { return @spelling(first, last) }

  "{@spelling(first, first + excerpt_edge - 1)} … {@spelling(last - excerpt_edge + 1, last)}"
}

const context_words = 3

// A passage's excerpt in « », with a few of the words around it.
pub fn Source.in_context(self, passage: Passage) -> Text {
  first = @word_at(passage.start)
  last = @word_at(passage.end - 1)
  unit_start = @words.partition_point(word => word.unit < passage.unit)
  unit_end = @words.partition_point(word => word.unit <= passage.unit)

  var text = ""
  if first > unit_start {
    text.add("{@spelling(max(unit_start, first - context_words), first - 1)} ")
  }

  text.add("«{@excerpt(passage)}»")
  if last + 1 < unit_end {
    text.add(" {@spelling(last + 1, min(unit_end - 1, last + context_words))}")
  }

  text
}

fn Source.spelling(self, first: Int, last: Int) -> Text {
  text = @units[@words[first].unit].text
  text[@words[first].start..@words[last].end].words().list().join(" ")
}
