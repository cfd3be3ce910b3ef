// Narrows down where the comments of a file, or of one part of it, belong: first by the order of
// the verses, and then by the order of the words. The verses come first because a commentator often
// takes the words of one verse in another order.
import ./order { Reach, Verdict }
import ./quotations { Occurrence }
import ./readings { Candidates }
import ./sources { Passage }

// What was found for one comment.
pub data Search {
  work: Size = 0,  // The file that was searched.
  passages: List<Passage> = [],
  occurrences: List<Occurrence?> = [],  // One for each passage, as `Source.occurrences` gives.
  verses: List<Size> = [],              // The indexes of the verses that it could be about.
}

// The best of each comment's passages, and the orders by which they're the best.
pub data Narrowed { best: List<List<Passage>>, basis: Basis }

pub type Basis = verses_and_words | verses_alone

// A file that is anywhere near in order takes two or three steps for each passage. One that is far
// out of order can take billions in all, so it's given a few seconds' worth.
const steps_per_passage = 16
const spare_steps = 1_000_000_000

// `reaches` has one for each unit of each file.
pub fn narrow(
  searches: [Frozen<Search>],
  reaches: [[Reach]],
  spare: Int = spare_steps,
) -> Narrowed {
  // The order only chooses among the passages that were found.
  claim were_found(result.best, searches)

  // It never rules them all out, which would look as if the quotation weren't there. That's checked
  // on every call.
  claim every index in 0..searches.size {
    result.best[index].is_empty() == searches[index].passages.is_empty()
  }

  // Of the passages that the pass by verse leaves, it keeps each one that is in any best reading.
  claim readings.keeps_best_readings(
    result.best,
    candidates(searches, reaches, best_by_verse(searches, reaches)),
  )

  by_verse = best_by_verse(searches, reaches)
  comments = candidates(searches, reaches, by_verse)

  // If the words can't be weighed, every passage that the verses allow is reported.
  max_steps = spare + steps_per_passage * by_verse.sum(passages => passages.size)
  weighed = some(readings.best_passages(comments, reaches.size, max_steps)) catch _ { none }
  basis: Basis = if weighed is none { :verses_alone } else { :verses_and_words }
  best = weighed else copy by_verse
  for index, search in searches {
    if best[index].is_empty() != search.passages.is_empty() {
      panic("a best reading gives each comment one of its passages")
    }
  }

  Narrowed { best, basis }
}

// This first pass is the largest, so it reads the shared searches and copies only what it keeps.
fn best_by_verse(searches: [Frozen<Search>], reaches: [[Reach]]) -> List<List<Passage>> {
  verdicts = order.judge(searches.map(search => search.verses[..]))
  List.filled_by(searches.size, index => {
    search = searches[index]
    search.passages.filter(passage => fits(verdicts[index], reaches[search.work][passage.unit]))
  })
}

fn candidates(
  searches: [Frozen<Search>],
  reaches: [[Reach]],
  passages: [List<Passage>],
) -> List<Candidates> {
  List.filled_by(searches.size, index => {
    search = searches[index]
    Candidates {
      work: search.work,
      passages: passages[index],
      reaches: reaches[search.work],
      verses: search.verses,
    }
  })
}

spec fn were_found(best: [List<Passage>], searches: [Frozen<Search>]) -> Bool {
  best.size == searches.size and every index in 0..searches.size {
    every passage in best[index] { searches[index].passages.has(passage) }
  }
}

fn fits(verdict: Verdict, reach: Reach) -> Bool {
  if reach.first == reach.last { return verdict.allows(reach.first) }
  :among(verses) = verdict else return true
  verses.any(verse => reach.first <= verse <= reach.last)
}
