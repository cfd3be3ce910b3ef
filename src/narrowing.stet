// Narrows down where a file's comments belong: first by the order of the verses, and then by the
// order of the words. The verses come first because a commentator often takes the words of one
// verse in another order.
import ./order { Reach, Spot, Verdict }
import ./quotations { Occurrence }
import ./sources { Passage }

// What was found for one comment.
pub data Search {
  work: Size = 0,  // The file that was searched.
  passages: List<Passage> = [],
  occurrences: List<Occurrence?> = [],  // One for each passage, as `Source.occurrences` gives.
  verses: List<Spot> = [],              // The verses that it could be about, from `verse_spots`.
}

// Returns the best of each comment's passages. `reaches` has one for each unit of each file.
pub fn narrow(searches: [Frozen<Search>], reaches: [[Reach]]) -> List<List<Passage>> {
  // The order only chooses among the passages that were found.
  claim were_found(result, searches)

  // This first pass is the largest, so it reads the shared searches and copies only what it keeps.
  verdicts = order.judge(searches.map(search => search.verses[..]), :allowed)
  var best = List.filled_by(searches.size, index => {
    search = searches[index]
    search.passages.filter(passage => fits(verdicts[index], reaches[search.work][passage.unit]))
  })

  // What the order of the words settles may say more about the verses, and the other way round.
  loop {
    invariant were_found(best, searches)

    for work in 0..reaches.size { keep_word_order(edit best, searches, work) }

    count = best.sum(passages => passages.size)
    keep_verse_order(edit best, searches, reaches)
    if best.sum(passages => passages.size) == count { return best }
  }
}

spec fn were_found(best: [List<Passage>], searches: [Frozen<Search>]) -> Bool {
  best.size == searches.size and every index in 0..searches.size {
    every passage in best[index] { searches[index].passages.has(passage) }
  }
}

// Words in two files have no order, so this takes just the comments that quote one.
fn keep_word_order(edit best: List<List<Passage>>, searches: [Frozen<Search>], work: Size) {
  claim if were_found(old best, searches) { were_found(best, searches) }

  spots = List.filled_by(searches.size, index => {
    if searches[index].work == work { best[index].map(passage => word_spot(passage)) } else { [] }
  })

  for index, verdict in order.judge(spots.map(each => each[..]), :refused) {
    if searches[index].work != work { continue }
    best[index].retain(passage => verdict.allows(word_spot(passage)))
  }
}

fn keep_verse_order(
  edit best: List<List<Passage>>,
  searches: [Frozen<Search>],
  reaches: [[Reach]],
) {
  claim if were_found(old best, searches) { were_found(best, searches) }

  spots = List.filled_by(searches.size, index => {
    if best[index].is_empty() { return searches[index].verses }
    order.verse_spots(best[index].map(passage => reaches[searches[index].work][passage.unit]))
  })

  for index, verdict in order.judge(spots.map(each => each[..]), :allowed) {
    best[index].retain(passage => fits(verdict, reaches[searches[index].work][passage.unit]))
  }
}

fn fits(verdict: Verdict, reach: Reach) -> Bool {
  if reach.first == reach.last { return verdict.allows(order.verse_spot(reach.first)) }
  :among(spots) = verdict else return true
  spots.any(spot => reach.first <= spot.start <= reach.last)
}

fn word_spot(passage: Passage) -> Spot { Spot { start: passage.start, end: passage.end } }
