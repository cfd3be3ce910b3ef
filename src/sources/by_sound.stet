// Finds where the sounds of phrases are in a source.
part of sources

fn Source.key_of(self, word: IndexedWord) -> Str {
  from self

  @keys[word.key_start..].cut(' ').0
}

// A unit's letters, with their offsets in the keys. They take far more room than its text does, so
// they're only read when they're searched.
fn Source.letters_of(self, unit: Size) -> List<Spelled> {
  first = @words.partition_point(word => word.unit < unit)
  end = @words.partition_point(word => word.unit <= unit)
  @words[first..end].flat_map(word => letters.read(@key_of(word), word.key_start))
}

// The searcher only finds where a sound's outline starts, and each of those is then compared in
// full. It's given one unit at a time, so no match runs out of one.
fn Source.places_by_sound(self, wanted: [Sound]) -> Map<Sound, List<Passage>> {
  claim every sound, places in result { @are_places_by_sound(places, sound) }

  if wanted.is_empty() { return Map() }

  texts = List.filled_by(@units.size, unit => @letters_of(unit))
  outlines = texts.map(text => text.map(each => sounds.outline(each.letter)))
  search_in_batches(
    outlines.map(each => each[..]),
    wanted,
    batch_size: needles_per_pass / sounds.most_outlines,
    needles_of: sound => sound.outlines(needle_size),
    place_at: (sound, unit, at) => place_by_sound(sound, unit, texts[unit], at),
  )
}

// The place of a sound, if it starts at this index of a unit's letters.
fn place_by_sound(sound: Sound, unit: Size, text: [Spelled], at: Size) -> Passage? {
  claim if result is some(place) {
    place.is_by_sound and place.unit == unit and is_sound_at(sound, text, place.start, place.end)
  }

  heard = text[at..].first_items(sound.letters.size)
  if not sound.matches(heard) { return none }
  Passage { unit, start: heard[0].start, end: heard[heard.size - 1].end, is_by_sound: true }
}
