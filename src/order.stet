// Uses the order of a file's comments to choose among the verses that each could mean.
//
// A reading gives each comment one of its verses. The best readings are those with the longest
// chain of comments that are in order, where no verse is before the one that it follows. A verse is
// ruled out only if no best reading uses it. Here a verse is its index in the base text.

// The indexes of the first and the last verse that a unit of text could belong to. They only differ
// for a comment that is unplaced, or is beneath one that is.
pub data Reach { first: Size, last: Size }

pub fn Reach.of(verse: Size) -> Reach { Reach { first: verse, last: verse } }

pub fn Reach.joined(self, other: Reach) -> Reach {
  Reach { first: min(@first, other.first), last: max(@last, other.last) }
}

// Each verse that is in any of the reaches, once and in order.
pub fn verses_in(take reaches: List<Reach>) -> List<Size> {
  claim every reach in old reaches { has_verses(result, reach.first, reach.last + 1) }

  reaches.sort_by_int(reach => reach.first)
  var verses = List<Size>(), next = 0
  for index, reach in reaches {
    invariant every done in reaches[..index] {
      done.last < next and has_verses(verses, done.first, done.last + 1)
    }

    invariant index == reaches.size or has_verses(verses, reaches[index].first, next)

    spec before = verses
    for verse in max(next, reach.first)..reach.last + 1 {
      invariant has_verses(verses, reach.first, verse) and every each in before { verses.has(each) }

      verses.push(verse)
    }

    next = max(next, reach.last + 1)
  }

  verses
}

pub spec fn has_verses(verses: [Size], first: Size, end: Int) -> Bool {
  every verse: Size {
    if first <= verse < end { verses.has(verse) }
  }
}

pub type Verdict =
  | anywhere  // Some best reading has this comment out of order, and then any verse is as good.
  | among(Set<Size>)

pub fn Verdict.allows(self, verse: Size) -> Bool {
  match self {
    :anywhere => true
    :among(verses) => verses.has(verse)
  }
}

// Returns a verdict for each comment, given the verses that each could mean.
pub fn judge(choices: [[Size]]) -> List<Verdict> {
  claim result.size == choices.size

  last_verse = choices.map(verses => verses.max() else 0).max() else 0
  lengths = longest_chains_to(choices, Chains(last_verse))
  longest = lengths.map(each => each.max() else 0).max() else 0

  // Going backward finds the verses that are on a longest chain, and how far such a chain can jump.
  var chains = Chains(last_verse), verdicts = List.filled(choices.size, Verdict.anywhere)
  var furthest_next = List.filled(choices.size, 0), latest_first = 0
  for comment, verses in reverse choices {
    var kept = Set<Size>(), found = List<(Size, Chain)>()
    for index, verse in verses {
      mirrored = last_verse - verse
      rest = chains.best_before(mirrored)
      if lengths[comment][index] + rest.length < longest { continue }

      kept.add(verse)
      found.push((mirrored, Chain { length: rest.length + 1, comment }))
      next = if rest.length == 0 { choices.size } else { rest.comment }
      furthest_next[comment] = max(furthest_next[comment], next)
      if lengths[comment][index] == 1 { latest_first = max(latest_first, comment) }
    }

    for (verse, chain) in found { chains.add(verse, chain) }
    verdicts[comment] = :among(kept)
  }

  var skipped_before = latest_first
  for comment, next in furthest_next {
    if comment < skipped_before { verdicts[comment] = :anywhere }
    skipped_before = max(skipped_before, next)
  }

  verdicts
}

// The length of the longest chain that ends at each verse. These take most of the program's memory
// when common words are quoted, so they're kept in four bytes.
fn longest_chains_to(choices: [[Size]], take chains: Chains) -> List<List<u32>> {
  var all = List<List<u32>>()
  for comment, verses in choices {
    lengths = verses.map(verse => u32(chains.best_before(verse).length + 1))
    for index, verse in verses { chains.add(verse, Chain { length: lengths[index], comment }) }
    all.push(lengths)
  }

  all
}

// A chain, and the comment that it ends with.
type Chain { length: Int = 0, comment: Int = 0 }

fn Chain.beats(self, other: Chain) -> Bool {
  @length > other.length or (@length == other.length and @comment > other.comment)
}

// The best chains that have been found so far, by the verses that they end at.
type Chains {
  by_verse: List<Chain>,  // A Fenwick tree of maximums, whose indexes are one more than the verses.
}

fn Chains.new(last_verse: Size) -> Chains {
  Chains { by_verse: List.filled(last_verse + 2, Chain {}) }
}

// The best chain that this verse can follow.
fn Chains.best_before(self, verse: Size) -> Chain {
  var best = Chain {}, index: Int = verse + 1
  while index > 0 {
    if @by_verse[index].beats(best) { best = @by_verse[index] }
    index -= index & -index
  }

  best
}

fn Chains.add(edit self, verse: Size, chain: Chain) {
  var index: Int = verse + 1
  while index < @by_verse.size and chain.beats(@by_verse[index]) {
    @by_verse[index] = chain
    index += index & -index
  }
}
