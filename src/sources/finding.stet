// Finds the passages that a quotation could mean, from the places of its phrases.
part of sources

// One try at a quotation is a chain, with a link for each phrase, which says where that is.
type Link { places: [Passage], adjoins: Bool }

// Returns every passage that a quotation could mean, in order. A unit that lacks it as typed gets
// each of the `tries` by sound, until one matches. Its phrases and those sounds must be in `known`.
pub fn Source.find(
  self,
  quotation: Quotation,
  known: Concordance,
  tries: [List<Sound>] = [],
) -> List<Passage> {
  claim every passage in result { @is_in_verse(passage, quotation.verse) }
  claim if @bears_out(known) {
    every passage in result { @is_match(passage, quotation.phrases, tries) }
  }

  var chains: List<List<Link>> = [quotation.phrases.map(phrase => known.link_for(phrase))]
  for wanted in tries { chains.push(wanted.map(sound => known.link_by_sound(sound))) }
  prove if @bears_out(known) { @are_chains_for(chains, quotation.phrases, tries) }

  units = if quotation.verse is some(number) {
    copy @numbered(number)
  } else {
    likely_units(chains)
  }

  var found = List<Passage>()
  for unit in units {
    passages = @first_match(chains, unit)
    prove if @bears_out(known) {
      every passage in passages { @is_match(passage, quotation.phrases, tries) }
    } by {
      stretches_match(self, passages, chains, quotation.phrases, tries)
    }

    found.append(passages)
  }

  occurrence = quotation.occurrence else return found
  counted(found, occurrence)
}

fn Concordance.link_for(self, phrase: Phrase) -> Link {
  from self

  Link { places: @places_of(phrase), adjoins: phrase.adjoins }
}

fn Concordance.link_by_sound(self, sound: Sound) -> Link {
  from self

  places = @heard.get(sound) else panic("the concordance has every sound that is looked for")
  Link { places, adjoins: sound.adjoins }
}

// The units that have the rarest phrase of any of the chains, in order.
fn likely_units(chains: [List<Link>]) -> List<Size> {
  var units = List<Size>()
  for chain in chains {
    rarest = chain.min_by(link => link.places.size) else panic("a quotation has a phrase")
    for passage in rarest.places {
      if units.last() != passage.unit { units.push(passage.unit) }
    }
  }

  if chains.size > 1 {
    units.sort_by_int(unit => unit)
    units.dedup()
  }

  units
}

// The passages of the first chain that has any in this unit.
fn Source.first_match(self, chains: [List<Link>], unit: Size) -> List<Passage> {
  claim every passage in result { passage.unit == unit }
  claim if every chain in chains { is_in_order(chain) } {
    every passage in result {
      any chain in chains { @is_stretch(passage, chain) }
    }
  }

  for chain in chains {
    found = @stretches(chain, unit)
    if not found.is_empty() { return found }
  }

  []
}

// Returns each stretch of a unit that runs from the first phrase to the last, with the others
// between.
fn Source.stretches(self, chain: [Link], unit: Size) -> List<Passage> {
  claim every passage in result { passage.unit == unit }
  claim if is_in_order(chain) {
    every passage in result { @is_stretch(passage, chain) }
  }

  places = chain.map(link => within(link.places, unit))
  var found = List<Passage>()
  for first in places[0] {
    invariant if is_in_order(chain) {
      every passage in found { @is_stretch(passage, chain) }
    }

    // The places of the latest phrase that can be reached from this start.
    var reached: List<Passage> = [first]
    for index in 1..chain.size {
      invariant if is_in_order(chain) {
        every place in reached { @leads_through(chain[..index], first, place.end) }
      }

      earliest = reached.first() else break
      later = starting_from(places[index], earliest.end)
      reached = if chain[index].adjoins { @adjoining(reached, later) } else { copy later }
    }

    for last in reached { found.push(Passage { ..first, unit, end: last.end }) }
  }

  found
}

fn within(passages: [Passage], unit: Size) -> [Passage] {
  claim if are_in_order(passages) {
    are_in_order(result)
      and every passage in result { passage.unit == unit and passages.has(passage) }
  }

  rest = passages[passages.partition_point(passage => passage.unit < unit)..]
  rest[..rest.partition_point(passage => passage.unit == unit)]
}

fn starting_from(passages: [Passage], offset: Size) -> [Passage] {
  claim if are_in_order(passages) {
    every passage in result { passage.start >= offset and passages.has(passage) }
  }

  passages[passages.partition_point(passage => passage.start < offset)..]
}

// Those of the places that come after one of the earlier ones, with no word in between. Both lists
// are in order, so one pass finds them.
fn Source.adjoining(self, earlier: [Passage], places: [Passage]) -> List<Passage> {
  claim every place in result { places.has(place) and @adjoins_any(place, earlier) }

  var found = List<Passage>(), next = 0
  for previous in earlier {
    while places.get(next) is some(place) and not @skips_to(place, previous.end) {
      if previous.end <= place.start { found.push(place) }
      next += 1
    }
  }

  found
}

fn Source.skips_to(self, place: Passage, end: Int) -> Bool {
  if place.is_by_sound { @skips_letters(end, place.start) } else { @skips_word(end, place.start) }
}

// Whether there's a whole word between the end of one phrase and the start of another.
fn Source.skips_word(self, end: Int, start: Int) -> Bool { @word_at(start) > @word_at(end - 1) + 1 }

// Whether there's a whole word between two sounds. One with no letters, such as ऽ, doesn't count.
fn Source.skips_letters(self, end: Int, start: Int) -> Bool {
  any index in @word_at(end - 1) + 1..@word_at(start) { letters.has_any(@key_of(@words[index])) }
}
