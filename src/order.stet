// Uses the order of a file's comments to choose among the verses that each could mean.
//
// A reading gives each comment one of its places. The best readings are those with the longest
// chain of comments that are in order, where no spot starts before the one that it follows. A place
// is ruled out only if no best reading uses it.

pub data Spot { start: Size, end: Size }

// The indexes of the first and the last verse that a unit of text could belong to. They only differ
// for a comment that is unplaced, or is beneath one that is.
pub data Reach { first: Size, last: Size }

pub fn Reach.of(verse: Size) -> Reach { Reach { first: verse, last: verse } }

pub fn Reach.joined(self, other: Reach) -> Reach {
  Reach { first: min(@first, other.first), last: max(@last, other.last) }
}

// A spot for each verse that is in any of the reaches.
pub fn verse_spots(take reaches: List<Reach>) -> List<Spot> {
  claim every reach in old reaches { has_verses(result, reach.first, reach.last + 1) }

  reaches.sort_by_int(reach => reach.first)
  var spots = List<Spot>(), next = 0
  for index, reach in reaches {
    invariant every done in reaches[..index] {
      done.last < next and has_verses(spots, done.first, done.last + 1)
    }

    invariant index == reaches.size or has_verses(spots, reaches[index].first, next)

    spec before = spots
    for verse in max(next, reach.first)..reach.last + 1 {
      invariant has_verses(spots, reach.first, verse) and every spot in before { spots.has(spot) }

      spots.push(verse_spot(verse))
    }

    next = max(next, reach.last + 1)
  }

  spots
}

pub spec fn has_verses(spots: [Spot], first: Size, end: Int) -> Bool {
  every verse in first..min(end, (1 << 56) + 1) { spots.has(Spot { start: verse, end: verse }) }
}

pub fn verse_spot(verse: Size) -> Spot { Spot { start: verse, end: verse } }

pub type Verdict =
  | anywhere  // Some best reading has this comment out of order, and then any place is as good.
  | among(Set<Spot>)

pub fn Verdict.allows(self, spot: Spot) -> Bool {
  match self {
    :anywhere => true
    :among(spots) => spots.has(spot)
  }
}

// Returns a verdict for each comment, given the spots that each could mean.
pub fn judge(choices: [[Spot]]) -> List<Verdict> {
  claim result.size == choices.size

  last_start = choices.map(spots => spots.max_by(spot => spot.start)?.start else 0).max() else 0
  lengths = longest_chains_to(choices, Chains(last_start))
  longest = lengths.map(each => each.max() else 0).max() else 0

  // Going backward finds the spots that are on a longest chain, and how far such a chain can jump.
  var chains = Chains(last_start), verdicts = List.filled(choices.size, Verdict.anywhere)
  var furthest_next = List.filled(choices.size, 0), latest_first = 0
  for comment, spots in reverse choices {
    var kept = Set<Spot>(), found = List<(Spot, Chain)>()
    for index, spot in spots {
      mirrored = Spot { start: last_start - spot.start, end: spot.end }
      rest = chains.best_before(mirrored)
      if lengths[comment][index] + rest.length < longest { continue }

      kept.add(spot)
      found.push((mirrored, Chain { length: rest.length + 1, comment }))
      next = if rest.length == 0 { choices.size } else { rest.comment }
      furthest_next[comment] = max(furthest_next[comment], next)
      if lengths[comment][index] == 1 { latest_first = max(latest_first, comment) }
    }

    for (spot, chain) in found { chains.add(spot, chain) }
    verdicts[comment] = :among(kept)
  }

  var skipped_before = latest_first
  for comment, next in furthest_next {
    if comment < skipped_before { verdicts[comment] = :anywhere }
    skipped_before = max(skipped_before, next)
  }

  verdicts
}

// The length of the longest chain that ends at each spot. These take most of the program's memory
// when common words are quoted, so they're kept in four bytes.
fn longest_chains_to(choices: [[Spot]], take chains: Chains) -> List<List<u32>> {
  var all = List<List<u32>>()
  for comment, spots in choices {
    lengths = spots.map(spot => u32(chains.best_before(spot).length + 1))
    for index, spot in spots { chains.add(spot, Chain { length: lengths[index], comment }) }
    all.push(lengths)
  }

  all
}

// A chain, and the comment that it ends with.
type Chain { length: Int = 0, comment: Int = 0 }

fn Chain.beats(self, other: Chain) -> Bool {
  @length > other.length or (@length == other.length and @comment > other.comment)
}

// The best chains that have been found so far, by the spots that they end at.
type Chains {
  by_start: List<Chain>,  // A Fenwick tree of maximums, whose indexes are one more than the starts.
}

fn Chains.new(last_start: Size) -> Chains {
  Chains { by_start: List.filled(last_start + 2, Chain {}) }
}

// The best chain that this spot can follow.
fn Chains.best_before(self, spot: Spot) -> Chain {
  var best = Chain {}, index: Int = spot.start + 1
  while index > 0 {
    if @by_start[index].beats(best) { best = @by_start[index] }
    index -= index & -index
  }

  best
}

fn Chains.add(edit self, spot: Spot, chain: Chain) {
  var index: Int = spot.start + 1
  while index < @by_start.size and chain.beats(@by_start[index]) {
    @by_start[index] = chain
    index += index & -index
  }
}
