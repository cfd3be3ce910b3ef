// Narrows down where a file's comments belong: first by the order of the verses, and then by the
// order of the words. The verses come first because a commentator often takes the words of one
// verse in another order.
import ./order { Spot }
import ./sources { Passage }

// What was found for one comment.
pub data Search {
  passages: List<Passage> = [],
  verses: List<Spot> = [],  // The verses that it could be about, each made by `verse_spot`.
}

pub fn verse_spot(verse: Size) -> Spot { Spot { start: verse, end: verse } }

// Returns the best of each comment's passages.
pub fn narrow(searches: [Frozen<Search>]) -> List<List<Passage>> {
  by_word_order(by_verse_order(searches))
}

fn by_verse_order(searches: [Frozen<Search>]) -> List<List<Passage>> {
  verdicts = order.judge(searches.map(search => search.verses[..]), :allowed)
  List.filled_by(searches.size, index => {
    searches[index].passages.filter(passage => verdicts[index].allows(verse_spot(passage.unit)))
  })
}

fn by_word_order(take candidates: List<List<Passage>>) -> List<List<Passage>> {
  spots = candidates.map(passages => passages.map(passage => word_spot(passage)))
  verdicts = order.judge(spots.map(each => each[..]), :refused)
  for index, verdict in verdicts {
    candidates[index].retain(passage => verdict.allows(word_spot(passage)))
  }

  candidates
}

fn word_spot(passage: Passage) -> Spot { Spot { start: passage.start, end: passage.end } }
