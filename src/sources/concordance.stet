// Finds where each of many phrases is in a source, before any quotation is put together from them.
part of sources

// Where each of some phrases and sounds is in a source, in order.
pub type Concordance { places: Map<Phrase, List<Passage>>, heard: Map<Sound, List<Passage>> }

pub fn Source.concordance(self, phrases: [Phrase], wanted: [Sound] = []) -> Concordance {
  claim @bears_out(result)

  Concordance { places: @places_as_typed(phrases), heard: @places_by_sound(wanted) }
}

fn Source.places_as_typed(self, phrases: [Phrase]) -> Map<Phrase, List<Passage>> {
  claim every phrase, places in result { @are_places_of(places, phrase) }

  search_in_batches(
    [@keys.bytes],
    phrases,
    batch_size: needles_per_pass,
    needles_of: phrase => [needle_of(phrase)],
    place_at: (phrase, _, at) => @place_at(phrase, at),
  )
}

// How a phrase starts in the keys. It has a space at each end that isn't cut.
fn needle_of(phrase: Phrase) -> List<u8> {
  before = if phrase.starts_inside_word { "" } else { " " }
  after = if phrase.ends_inside_word { "" } else { " " }
  copy "{before}{phrase.keys}{after}".bytes.first_items(needle_size)
}

// The place of a phrase whose needle is at this offset of the keys. It's none if the rest of the
// phrase isn't there, or the source has a diacritic on its last letter.
fn Source.place_at(self, phrase: Phrase, at: Size) -> Passage? {
  claim if result is some(place) { @is_place_of(place, phrase) }

  start = if phrase.starts_inside_word { at } else { at + 1 }
  end = start + phrase.keys.size
  is_there = (phrase.starts_inside_word or @keys[at] == ' ')
    and @keys.bytes[start..].starts_with(phrase.keys)
    and (phrase.ends_inside_word or @keys.get(end) == ' ')
  if not is_there or @has_diacritic_at(end) { return none }
  Passage { unit: @words[@word_at(start)].unit, start, end }
}

fn Source.has_diacritic_at(self, offset: Int) -> Bool {
  @keys.bytes.decode_char(offset) is some((c, _)) and words.is_diacritic(c)
}

fn Concordance.places_of(self, phrase: Phrase) -> [Passage] {
  from self

  @places.get(phrase) else panic("the concordance has every phrase that is looked for")
}
