// Finds where the sounds of phrases are in a source.
part of sources

fn Source.key_of(self, word: IndexedWord) -> Str {
  from self

  @keys[word.key_start..].cut(' ').0
}

// A unit's letters, with their offsets in the keys. They take far more room than its text does, so
// they're only read when they're searched.
fn Source.letters_of(self, unit: Size) -> List<Spelled> {
  first = @words.partition_point(word => word.unit < unit)
  end = @words.partition_point(word => word.unit <= unit)
  @words[first..end].flat_map(word => letters.read(@key_of(word), word.key_start))
}

// The searcher only finds where a sound's outline starts, and each of those is then compared in
// full. It's given one unit at a time, so no match runs out of one.
fn Source.places_by_sound(self, wanted: [Sound]) -> Map<Sound, List<Passage>> {
  claim every sound, places in result { @are_places_by_sound(places, sound) }

  var places = Map<Sound, List<Passage>>()
  if wanted.is_empty() { return places }

  texts = List.filled_by(@units.size, unit => @letters_of(unit))
  outlines = texts.map(text => text.map(each => sounds.outline(each.letter)))
  for batch in Set.of(wanted).keys().chunks(needles_per_pass / sounds.most_outlines) {
    invariant every sound, each in places { @are_places_by_sound(each, sound) }

    var needles = List<List<u8>>(), owners = List<Size>()
    for index, sound in batch {
      needles.append(sound.outlines(needle_size))
      owners.grow_to(needles.size, index)
    }

    searcher = multi_search.compile(needles.map(each => each[..]), :overlapping, ignore_case: false)
      else panic("the needles are few and short, and none is empty")

    var found = List.filled(batch.size, List<Passage>())
    for unit, text in texts {
      invariant found.size == batch.size
        and every each in 0..batch.size { @are_places_by_sound(found[each], batch[each]) }

      searcher.each_end(outlines[unit], (needle_end, needle) => {
        invariant found.size == batch.size
          and every each in 0..batch.size { @are_places_by_sound(found[each], batch[each]) }

        index = owners[needle]
        if place_by_sound(batch[index], unit, text, needle_end - needles[needle].size)
            is some(place) {
          push_in_order(edit found[index], place)
        }
      })
    }

    for index, passages in take found { places[batch[index]] = passages }
  }

  places
}

// The place of a sound, if it starts at this index of a unit's letters.
fn place_by_sound(sound: Sound, unit: Size, text: [Spelled], at: Size) -> Passage? {
  claim if result is some(place) {
    place.is_by_sound and place.unit == unit and is_sound_at(sound, text, place.start, place.end)
  }

  heard = text[at..].first_items(sound.letters.size)
  if not sound.matches(heard) { return none }
  Passage { unit, start: heard[0].start, end: heard[heard.size - 1].end, is_by_sound: true }
}
