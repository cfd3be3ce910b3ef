// A base text and its commentaries, with each comment located.
import ./commentary { Comment }
import ./narrowing { Search }
import ./numbers { VerseNumber }
import ./quotations { Defect, Quotation }
import ./sources { Concordance, Passage, Source, Unit }
import ./verses { Verse }

pub type Study {
  pub readonly base: Str,
  pub readonly verses: List<Verse>,
  pub readonly source: Source,
  pub readonly notes: List<Note>,  // Every comment, in the order of the files.
}

// A comment, and what became of it.
pub data Note { commentary: Str, comment: Comment, outcome: Outcome }

pub type Outcome =
  | attached(Passage)
  | tied(List<Passage>)
  | not_found(verse: VerseNumber?)
  | no_such_verse(VerseNumber)
  | unreadable(Defect)

pub fn Study.new(base: Str) -> Study {
  found = verses.split(base)
  units = found.map(verse => Unit { text: verse.text, line: verse.line, number: verse.number })
  Study { base, verses: found, source: Source(units), notes: [] }
}

pub fn Study.add_commentary(edit self, name: Str, text: Str) {
  from name, text

  comments = commentary.parse(text)
  best = narrowing.narrow(@search_all(comments))
  for index, comment in comments {
    outcome: Outcome = match comment.opening {
      :unreadable(defect) => :unreadable(defect)
      :quoted(quotation) => @outcome(quotation.verse, best[index])
    }

    @notes.push(Note { commentary: name, comment, outcome })
  }
}

// Comments that quote the same words share a search, since a common word has thousands of places.
fn Study.search_all(self, comments: [Comment]) -> List<Frozen<Search>> {
  quoted = comments.filter_map(comment => comment.quotation())
  known = @source.concordance(quoted.flat_map(quotation => quotation.phrases))
  var done = Map<Quotation, Frozen<Search>>()
  comments.map(comment => {
    quotation = comment.quotation() else return Frozen.of(Search {})
    done.get_or_insert_by(quotation, () => Frozen.of(@search(quotation, known)))
  })
}

fn Study.search(self, quotation: Quotation, known: Concordance) -> Search {
  passages = @source.find(quotation, known)
  var verses = passages.map(passage => passage.unit)
  verses.dedup()

  // Even if its words are mistyped, a comment's number shows how far the commentator has got.
  if verses.is_empty() and quotation.verse is some(number) { verses = @source.numbered(number) }
  Search { passages, verses: verses.map(verse => narrowing.verse_spot(verse)) }
}

fn Study.outcome(self, verse: VerseNumber?, best: [Passage]) -> Outcome {
  if best is [only] { return :attached(only) }
  if not best.is_empty() { return :tied(best) }
  if verse is some(number) and @source.numbered(number).is_empty() { return :no_such_verse(number) }
  :not_found(verse)
}
