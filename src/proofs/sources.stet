// Why a stretch through a chain of places has a quotation's words, or its sounds.
part of sources

spec fn is_in_order(chain: [Link]) -> Bool {
  every link in chain { are_in_order(link.places) }
}

spec fn Source.is_stretch(self, passage: Passage, chain: [Link]) -> Bool {
  link = chain.first() else return false
  any first in link.places {
    start_alike(first, passage) and @leads_through(chain, first, passage.end)
  }
}

spec fn start_alike(one: Passage, other: Passage) -> Bool {
  one.unit == other.unit and one.start == other.start and one.is_by_sound == other.is_by_sound
}

// Whether the text from the start of `first` to `end` has a place of each link, in order.
spec fn Source.leads_through(self, chain: [Link], first: Passage, end: Int) -> Bool {
  last = chain.last() else return false
  if chain.size == 1 { return last.places.has(first) and first.end == end }
  any place in last.places {
    place.unit == first.unit and place.end == end and any reached in 0..=place.start {
      @leads_through(chain[..chain.size - 1], first, reached)
        and not (last.adjoins and @skips_to(place, reached))
    }
  }
}

spec fn Source.is_chain_for(self, chain: [Link], phrases: [Phrase]) -> Bool {
  chain.size == phrases.size and every index, link in chain {
    @are_places_of(link.places, phrases[index]) and link.adjoins == phrases[index].adjoins
  }
}

spec fn Source.is_chain_by_sound(self, chain: [Link], wanted: [Sound]) -> Bool {
  chain.size == wanted.size and every index, link in chain {
    @are_places_by_sound(link.places, wanted[index]) and link.adjoins == wanted[index].adjoins
  }
}

spec fn Source.are_chains_for(
  self,
  chains: [List<Link>],
  phrases: [Phrase],
  tries: [List<Sound>],
) -> Bool {
  chains.size == tries.size + 1
    and @is_chain_for(chains[0], phrases)
    and every index in 1..chains.size { @is_chain_by_sound(chains[index], tries[index - 1]) }
}

proof fn stretches_match(
  source: Source,
  passages: [Passage],
  chains: [List<Link>],
  phrases: [Phrase],
  tries: [List<Sound>],
) {
  require source.are_chains_for(chains, phrases, tries)
  require every passage in passages {
    any chain in chains { source.is_stretch(passage, chain) }
  }

  claim every passage in passages { source.is_match(passage, phrases, tries) }

  prove every passage in passages {
    every index in 0..chains.size {
      if source.is_stretch(passage, chains[index]) { source.is_match(passage, phrases, tries) }
    }
  } by {
    prove every first in chains[index][0].places {
      if start_alike(first, passage) and source.leads_through(chains[index], first, passage.end) {
        source.is_match(passage, phrases, tries)
      }
    } by {
      if index == 0 {
        leads_through_words(source, chains[0], phrases, first, passage.end)
      } else {
        leads_through_sounds(source, chains[index], tries[index - 1], first, passage.end)
      }
    }
  }
}

proof fn leads_through_words(
  source: Source,
  chain: [Link],
  phrases: [Phrase],
  first: Passage,
  end: Int,
) {
  require source.is_chain_for(chain, phrases), source.leads_through(chain, first, end)
  claim not first.is_by_sound and first.unit < source.units.size and first.start <= end
  claim source.runs_through(phrases, first.unit, first.start, end)

  if chain.size > 1 {
    earlier = chain[..chain.size - 1]
    prove every reached in 0..=end {
      if source.leads_through(earlier, first, reached) {
        not first.is_by_sound
          and first.unit < source.units.size
          and first.start <= reached
          and source.runs_through(phrases[..earlier.size], first.unit, first.start, reached)
      }
    } by {
      leads_through_words(source, earlier, phrases[..earlier.size], first, reached)
    }
  }
}

proof fn leads_through_sounds(
  source: Source,
  chain: [Link],
  wanted: [Sound],
  first: Passage,
  end: Int,
) {
  require source.is_chain_by_sound(chain, wanted), source.leads_through(chain, first, end)
  claim first.is_by_sound and first.unit < source.units.size
  claim source.sounds_through(wanted, first.unit, first.start, end)

  if chain.size > 1 {
    earlier = chain[..chain.size - 1]
    prove every reached: Size {
      if source.leads_through(earlier, first, reached) {
        first.is_by_sound
          and first.unit < source.units.size
          and source.sounds_through(wanted[..earlier.size], first.unit, first.start, reached)
      }
    } by {
      leads_through_sounds(source, earlier, wanted[..earlier.size], first, reached)
    }
  }
}

spec fn Source.adjoins_any(self, place: Passage, earlier: [Passage]) -> Bool {
  any previous in earlier {
    previous.end <= place.start and not @skips_to(place, previous.end)
  }
}

// Whether the places are in order, and `place_at` gave each of them for one of the texts.
spec fn are_accepted<T: Exact>(
  places: [Passage],
  item: T,
  texts: Int,
  place_at: pure fn(T, Size, Size) -> Passage?,
) -> Bool {
  are_in_order(places) and every place in places {
    any text: Size {
      text < texts and any at: Size { place_at(item, text, at) == place }
    }
  }
}
