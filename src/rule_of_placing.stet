// What has to be true of a study and of each comment's place in it, for the claims. The code that
// places the comments calls none of this.
part of study

// ── Where a comment may be placed

// A comment is only attached to, or offered, a passage that has the words that it quotes, in the
// file that it names. With `sandhi`, a passage that is marked as found by sound has their sounds
// instead. If the comment gives a verse number, the passage is in that verse.
spec fn is_faithful(works: [Work], sandhi: Bool, comment: Comment, outcome: Outcome) -> Bool {
  :quoted(quotation) = comment.reference else return outcome is :no_location(:unreadable(_))
  match outcome {
    :attached(work, passage) => is_allowed(works, sandhi, work, passage, quotation)
    :tied(work, choices) => every choice in choices {
      is_allowed(works, sandhi, work, choice.passage, quotation)
    }
    :no_location(_) => true
  }
}

spec fn is_allowed(
  works: [Work],
  sandhi: Bool,
  work: Size,
  passage: Passage,
  quotation: Quotation,
) -> Bool {
  work < works.size
    and works[work].source.is_in_verse(passage, quotation.verse)
    and (if passage.is_by_sound {
      sandhi
        and sounds.tries(quotation.phrases) returns _
        and works[work].source.is_match(passage, quotation.phrases, sounds.tries(quotation.phrases))
    } else {
      works[work].source.has_words(passage, quotation.phrases)
    })
    and if quotation.work_name() is some(name) { name.file == work } else { work == base_work }
}

spec fn is_limited(works: [Work], sandhi: Bool, search: Search, quotation: Quotation) -> Bool {
  every passage in search.passages { is_allowed(works, sandhi, search.work, passage, quotation) }
}

spec fn reflects(outcome: Outcome, search: Search) -> Bool {
  match outcome {
    :attached(work, passage) => work == search.work and search.passages.has(passage)
    :tied(work, choices) => work == search.work
      and choices.size > 1
      and every choice in choices { search.passages.has(choice.passage) }
    :no_location(_) => search.passages.is_empty()
  }
}

spec fn locations(outcome: Outcome) -> [Passage] {
  match outcome {
    :attached(_, passage) => [passage]
    :tied(_, choices) => choices.map(choice => choice.passage)
    :no_location(_) => []
  }
}

// ── What is searched

pub spec fn are_named_after(works: [Work], documents: [Document]) -> Bool {
  works.size == documents.size
    and every index, work in works { work.name == documents[index].name.short }
}

pub spec fn are_verses(units: [Unit], verses: [Verse]) -> Bool {
  units.size == verses.size and every index, unit in units {
    unit.text == verses[index].text and unit.number == verses[index].number
  }
}

pub spec fn are_explanations(works: [Work], work: Int, notes: [Note]) -> Bool {
  quoted = works.get(work) else return false
  every index, unit in quoted.source.units {
    notes.get(quoted.first_note + index) is some(note)
      and note.work == work
      and unit.text == note.comment.explanation
      and may_be_under(works, note, unit.number)
  }
}

// An unplaced comment is only under a number that it gives, or that all of its locations have.
pub spec fn may_be_under(works: [Work], note: Note, number: VerseNumber?) -> Bool {
  match note.outcome {
    :attached(work, passage) => is_under(works, work, passage, number)
    :tied(work, choices) => number is none
      or every choice in choices { is_under(works, work, choice.passage, number) }
    :no_location(_) => if note.comment.reference is :quoted(quotation) {
      number == quotation.verse
    } else {
      number is none
    }
  }
}

pub spec fn is_under(works: [Work], work: Size, passage: Passage, number: VerseNumber?) -> Bool {
  work < works.size
    and works[work].source.units.get(passage.unit) is some(unit)
    and unit.number == number
}

spec fn bear_out(works: [Work], known: [Concordance]) -> Bool {
  known.size == works.size and every index, work in works { work.source.bears_out(known[index]) }
}
