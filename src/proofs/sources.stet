// Why the passages that are made from a concordance have a quotation's words.
part of sources

spec fn is_stretch(passage: Passage, unit: Size, places: [[Passage]]) -> Bool {
  passage.unit == unit
    and if places.all(each => are_in_order(each)) {
      is_threaded(places, passage.start, passage.end)
    }
}

// Whether one place from each list can be taken in order, to run from `start` to `end`.
spec fn is_threaded(places: [[Passage]], start: Int, end: Int) -> Bool {
  lasts = places.last() else return false
  any last in lasts {
    last.end == end
      and if places.size == 1 {
        last.start == start
      } else {
        any reached in 0..=last.start { is_threaded(places[..places.size - 1], start, reached) }
      }
  }
}

proof fn threads_have_words(
  source: Source,
  phrases: [Phrase],
  places: [[Passage]],
  unit: Int,
  start: Int,
  end: Int,
) {
  require places.size == phrases.size, is_threaded(places, start, end)
  require every index in 0..places.size {
    every place in places[index] {
      place.unit == unit and source.is_place_of(place, phrases[index])
    }
  }

  claim unit < source.units.size and start <= end and source.runs_through(phrases, unit, start, end)

  count = places.size - 1
  prove every reached in 0..=end {
    if is_threaded(places[..count], start, reached) {
      start <= reached and source.runs_through(phrases[..count], unit, start, reached)
    }
  } by {
    threads_have_words(source, phrases[..count], places[..count], unit, start, reached)
  }
}
