// What it means for a passage to match a quotation, for the claims. The search calls none of this.
part of sources

// Whether a passage is somewhere that a quotation's verse number allows, if it has one.
pub spec fn Source.is_in_verse(self, passage: Passage, verse: VerseNumber?) -> Bool {
  verse is none or (passage.unit < @units.size and @units[passage.unit].number == verse)
}

// A passage has the quoted words, unless it's marked as found by sound. Then it has the sounds of
// one of the tries.
pub spec fn Source.is_match(
  self,
  passage: Passage,
  phrases: [Phrase],
  tries: [List<Sound>],
) -> Bool {
  if passage.is_by_sound {
    passage.unit < @units.size and any wanted in tries { @has_sounds(passage, wanted) }
  } else {
    @has_words(passage, phrases)
  }
}

// ── As typed

// Whether a passage starts with the first phrase and ends with the last, and has the others in
// order between them. They all have to be in its unit, and words are only skipped at a gap.
pub spec fn Source.has_words(self, passage: Passage, phrases: [Phrase]) -> Bool {
  passage.unit < @units.size and @runs_through(phrases, passage.unit, passage.start, passage.end)
}

spec fn Source.runs_through(self, phrases: [Phrase], unit: Int, start: Int, end: Int) -> Bool {
  last = phrases.last() else return false
  at = end - last.keys.size
  if not @has_phrase_at(last, unit, at) { return false }
  if phrases.size == 1 { return at == start }
  any reached in start..=at {
    @runs_through(phrases[..phrases.size - 1], unit, start, reached)
      and not (last.adjoins and @skips_word(reached, at))
  }
}

// Unless a word is marked as cut, it has to be a whole word of the source. Even then, its last
// letter has to be whole.
spec fn Source.has_phrase_at(self, phrase: Phrase, unit: Int, at: Int) -> Bool {
  appears_at(@keys.bytes, phrase.keys.bytes, at)
    and (phrase.starts_inside_word or @keys.bytes.get(at - 1) == ' ')
    and (phrase.ends_inside_word or @keys.bytes.get(at + phrase.keys.size) == ' ')
    and not @has_diacritic_at(at + phrase.keys.size)
    and @words.get(@words.partition_point(word => word.key_start <= at) - 1)?.unit == unit
}

// ── By sound

// Whether a passage starts with the first sound and ends with the last, and has the others in order
// between them. They all have to be in its unit's letters, and words are only skipped at a gap.
pub spec fn Source.has_sounds(self, passage: Passage, wanted: [Sound]) -> Bool {
  @sounds_through(wanted, passage.unit, passage.start, passage.end)
}

spec fn Source.sounds_through(self, wanted: [Sound], unit: Size, start: Int, end: Int) -> Bool {
  last = wanted.last() else return false
  if wanted.size == 1 { return @has_sound_at(last, unit, start, end) }
  any at: Size {
    @has_sound_at(last, unit, at, end) and any reached in 0..=at {
      @sounds_through(wanted[..wanted.size - 1], unit, start, reached)
        and not (last.adjoins and @skips_letters(reached, at))
    }
  }
}

spec fn Source.has_sound_at(self, sound: Sound, unit: Size, start: Int, end: Int) -> Bool {
  opaque
  unit < @units.size
    and @letters_of(unit) returns _
    and is_sound_at(sound, @letters_of(unit), start, end)
}

spec fn is_sound_at(sound: Sound, text: [Spelled], start: Int, end: Int) -> Bool {
  any first in 0..=text.size - sound.letters.size {
    sound.is_heard_in(text[first..first + sound.letters.size])
      and text[first].start == start
      and text[first + sound.letters.size - 1].end == end
  }
}

// ── A concordance

// Whether each phrase and each sound really is wherever the concordance says.
pub spec fn Source.bears_out(self, known: Concordance) -> Bool {
  (every phrase, places in known.places { @are_places_of(places, phrase) })
    and every sound, places in known.heard { @are_places_by_sound(places, sound) }
}

spec fn Source.are_places_of(self, places: [Passage], phrase: Phrase) -> Bool {
  are_in_order(places) and every place in places { @is_place_of(place, phrase) }
}

spec fn Source.is_place_of(self, place: Passage, phrase: Phrase) -> Bool {
  opaque
  not place.is_by_sound
    and place.end == place.start + phrase.keys.size
    and @has_phrase_at(phrase, place.unit, place.start)
}

spec fn Source.are_places_by_sound(self, places: [Passage], sound: Sound) -> Bool {
  are_in_order(places) and every place in places {
    place.is_by_sound and @has_sound_at(sound, place.unit, place.start, place.end)
  }
}

spec fn are_in_order(places: [Passage]) -> Bool {
  every later in 0..places.size {
    every earlier in 0..later {
      places[earlier].unit <= places[later].unit and places[earlier].start <= places[later].start
    }
  }
}
