// Finds where each of many phrases is in a source, before any quotation is put together from them.
part of sources

// Where each of some phrases and sounds is in a source, in order.
pub type Concordance { places: Map<Phrase, List<Passage>>, heard: Map<Sound, List<Passage>> }

// A searcher's tables can take a kilobyte for each byte that it looks for. So it's given only the
// start of each phrase, and only so many phrases at a time.
const needle_size = 48
const needles_per_pass = 4096

pub fn Source.concordance(self, phrases: [Phrase], wanted: [Sound] = []) -> Concordance {
  claim @bears_out(result)

  var places = Map<Phrase, List<Passage>>()
  for batch in Set.of(phrases).keys().chunks(needles_per_pass) {
    invariant every phrase, each in places { @are_places_of(each, phrase) }

    patterns = batch.map(phrase => pattern_of(phrase))
    needles = patterns.map(pattern => pattern.bytes.first_items(needle_size))
    searcher = multi_search.compile(needles, :overlapping, ignore_case: false)
      else panic("the needles are few and short, and none is empty")

    var found = List.filled(batch.size, List<Passage>())
    searcher.each_end(@keys.bytes, (needle_end, index) => {
      invariant found.size == batch.size
        and every each in 0..batch.size { @are_places_of(found[each], batch[each]) }

      at = needle_end - needles[index].size
      if @keys.bytes[at..].starts_with(patterns[index])
          and @place_at(batch[index], at) is some(place) {
        push_in_order(edit found[index], place)
      }
    })

    for index, passages in take found { places[batch[index]] = passages }
  }

  Concordance { places, heard: @places_by_sound(wanted) }
}

fn push_in_order(edit places: List<Passage>, place: Passage) {
  claim places == old places + [place]
  claim if are_in_order(old places) { are_in_order(places) }

  if places.last() is some(last) and (place.unit < last.unit or place.start < last.start) {
    panic("the searcher reports its matches in order")
  }

  places.push(place)
}

// The place of a phrase whose pattern is at this offset of the keys. It's none if the source has a
// diacritic on the phrase's last letter.
fn Source.place_at(self, phrase: Phrase, at: Size) -> Passage? {
  claim if appears_at(@keys.bytes, pattern_of(phrase).bytes, at) and result is some(place) {
    @is_place_of(place, phrase)
  }

  start = if phrase.starts_inside_word { at } else { at + 1 }
  end = start + phrase.keys.size
  if @has_diacritic_at(end) { return none }
  Passage { unit: @words[@word_at(start)].unit, start, end }
}

fn pattern_of(phrase: Phrase) -> Text {
  before = if phrase.starts_inside_word { "" } else { " " }
  after = if phrase.ends_inside_word { "" } else { " " }
  "{before}{phrase.keys}{after}"
}

fn Source.has_diacritic_at(self, offset: Int) -> Bool {
  @keys.bytes.decode_char(offset) is some((c, _)) and words.is_diacritic(c)
}

fn Concordance.places_of(self, phrase: Phrase) -> [Passage] {
  from self

  @places.get(phrase) else panic("the concordance has every phrase that is looked for")
}
