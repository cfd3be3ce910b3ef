// A base text and its commentaries, with each comment located.
part rule_of_placing

import ./commentary { Comment, Part, comments_of }
import ./naming { FileName }
import ./narrowing { Basis, Narrowed, Search }
import ./numbers { VerseNumber }
import ./order { Reach }
import ./quotations { Defect, Occurrence, Phrase, Quotation }
import ./readings
import ./sounds { Sound }
import ./sources { Concordance, Passage, Source, Unit }
import ./verses { Verse }

pub type Study {
  pub readonly base: Str,
  pub readonly sandhi: Bool,  // Whether quotations are looked for by sound too.
  pub readonly verses: List<Verse>,
  pub readonly works: List<Work>,  // The base text, and then the commentaries.
  pub readonly notes: List<Note>,  // Every comment, in the order of the files.
}
  // What is searched as the base text is its verses, each under its own number.
  claim @works.size > 0 and are_verses(@works[base_work].source.units, @verses)
  // What is searched as a commentary is its explanations, each under a number that is certain.
  claim every work in 1..@works.size { are_explanations(@works, work, @notes) }
  claim every note in @notes { is_faithful(@works, @sandhi, note.comment, note.outcome) }

pub const base_work: Size = 0

// A file that can be quoted. The base text's units are its verses, and a commentary's are the
// explanations of its notes, starting with `first_note`.
pub data Work { name: Str, source: Source, reaches: List<Reach>, first_note: Size }

// A comment, the work that it's from, what became of it, and which orders decided that.
pub data Note { work: Size, comment: Comment, outcome: Outcome, basis: Basis }

// `work` is the one that is quoted.
pub type Outcome =
  | attached(work: Size, Passage)
  | tied(work: Size, List<Choice>)
  | no_location(Miss)

// Why a comment has no location at all.
pub type Miss =
  | not_found(work: Size, Quotation)
  | no_such_verse(VerseNumber)
  | no_such_work(name: Text)
  | unreadable(Defect)

// One of several equally good locations, and what a reader would type to choose it.
pub data Choice { passage: Passage, limit: Text }

// A file that has been read.
pub data Document { name: FileName, text: Text }

pub fn names_of(documents: [Document]) -> List<FileName> {
  documents.map(document => document.name)
}

pub fn Study.new(documents: [Document], sandhi: Bool) -> Study {
  from documents

  // The first document is the base text, and every comment of the others is there once.
  claim result.base == documents[0].text and result.sandhi == sandhi
  claim result.notes.map(note => note.comment) == documents[1..].flat_map(
    document => comments_of(commentary.parse(document.text, names_of(documents)))
  )

  // The works are the documents, in order, so the index that a name has is that of its work.
  claim are_named_after(result.works, documents)

  files = names_of(documents)
  var study = Study.of_base(documents[0].name.short, documents[0].text, sandhi)
  for done, document in documents[1..] {
    // Each document so far has become one work.
    invariant are_named_after(study.works, documents[..done + 1])

    study.add_commentary(document.name.short, commentary.parse(document.text, files))
  }

  study
}

fn Study.of_base(name: Str, base: Str, sandhi: Bool) -> Study {
  claim result.base == base and result.sandhi == sandhi and result.notes.is_empty()
  claim result.works.size == 1 and result.works[base_work].name == name

  found = verses.split(base)
  units = found.map(verse => Unit { text: verse.text, line: verse.line, number: verse.number })
  reaches = List.filled_by(found.size, verse => Reach.of(verse))
  work = Work { name, source: Source(units), reaches, first_note: 0 }
  Study { base, sandhi, verses: found, works: [work], notes: [] }
}

// Locates a commentary's comments in the files that have been added so far.
fn Study.add_commentary(edit self, name: Str, take parts: List<Part>) {
  from name, parts

  claim @base == old @base and @sandhi == old @sandhi
  claim @works.size == (old @works).size + 1 and every index, work in @works {
    work.name == if index < (old @works).size { (old @works)[index].name } else { name }
  }

  // The earlier notes are kept, and each of the file's comments is added once.
  claim @notes.map(note => note.comment)
    == (old @notes).map(note => note.comment) + comments_of(old parts)

  // Each part is located by itself, so that none affects another.
  var notes = List<Note>(), reaches = List<Reach>()
  for done, part in take parts {
    // Each comment of the parts so far has one note.
    invariant notes.map(note => note.comment) == comments_of((old parts)[..done])
    invariant every note in notes {
      note.work == @works.size and is_faithful(@works, @sandhi, note.comment, note.outcome)
    }

    located = @locate(part)
    reaches.append(@reaches(located))
    notes.append(located)
  }

  units = notes.map(note => Unit {
    text: note.comment.explanation,
    line: note.comment.explanation_line(),
    number: @verse_number(note),
  })

  @works.push(Work { name, source: Source(units), reaches, first_note: @notes.size })
  @notes.append(notes)
}

// Locates the comments of one part.
fn Study.locate(self, take comments: Part) -> List<Note> {
  from comments

  // Every comment gets one note.
  claim result.size == (old comments).size
    and every index in 0..(old comments).size { result[index].comment == (old comments)[index] }
  claim every note in result { note.work == @works.size }
  claim every note in result { is_faithful(@works, @sandhi, note.comment, note.outcome) }

  // A comment is attached or tied whenever the search finds it, and only where it was found.
  claim every note in result {
    if note.comment.reference is :quoted(quotation) {
      reflects(note.outcome, @search(quotation, @concordances(old comments)))
    }
  }

  // Its note has all the passages that the order leaves it, so it's attached only if that's one.
  claim every index, best in @best_of(@search_all(old comments, @concordances(old comments))).best {
    locations(result[index].outcome) == best
  }

  searches = @search_all(comments, @concordances(comments))
  Narrowed { best, basis } = @best_of(searches)
  var notes = List<Note>()
  for index, comment in take comments {
    invariant notes.size == index
      and every done in 0..index { locations(notes[done].outcome) == best[done] }

    outcome = @outcome(comment, searches[index], best[index])
    notes.push(Note { work: @works.size, comment, outcome, basis })
  }

  notes
}

fn Study.best_of(self, searches: [Frozen<Search>]) -> Narrowed {
  // The search by word order isn't given up before it has had a billion steps.
  claim before readings.best_passages(_, _, max_steps) { max_steps >= 1_000_000_000 }

  narrowing.narrow(searches, @works.map(work => work.reaches[..]))
}

// Returns none unless the quotation means a file that has been added, and so an earlier one.
fn Study.quoted_work(self, quotation: Quotation) -> Size? {
  name = quotation.work_name() else return base_work
  file = try name.file
  if file < @works.size { file } else { none }
}

fn Study.tries_by_sound(self, quotation: Quotation) -> List<List<Sound>> {
  if @sandhi { sounds.tries(quotation.phrases) } else { [] }
}

// Where the comments' phrases and their sounds are, in each work.
fn Study.concordances(self, comments: [Comment]) -> List<Concordance> {
  claim bear_out(@works, result)

  var phrases = List.filled(@works.size, List<Phrase>())
  var wanted = List.filled(@works.size, List<Sound>())
  for comment in comments {
    quotation = comment.quotation() else continue
    work = @quoted_work(quotation) else continue
    phrases[work].extend(quotation.phrases)
    for each in @tries_by_sound(quotation) { wanted[work].extend(each) }
  }

  List.filled_by(@works.size, work => @works[work].source.concordance(phrases[work], wanted[work]))
}

// Comments that quote the same words share a search, since a common word has thousands of places.
fn Study.search_all(self, comments: [Comment], known: [Concordance]) -> List<Frozen<Search>> {
  proved require bear_out(@works, known)
  claim result.size == comments.size and every index in 0..comments.size {
    if comments[index].reference is :quoted(quotation) {
      is_limited(@works, @sandhi, result[index], quotation)
        and result[index] == @search(quotation, known)
    } else {
      result[index].passages.is_empty()
    }
  }

  var done = Map<Quotation, Frozen<Search>>(), searches = List<Frozen<Search>>()
  for comment in comments {
    invariant every quotation, search in done {
      is_limited(@works, @sandhi, search, quotation) and search == @search(quotation, known)
    }

    searches.push(match comment.reference {
      :quoted(quotation) =>
        done.get_or_insert_by(quotation, () => Frozen.of(@search(quotation, known)))
      :unreadable(_) => Frozen.of(Search {})
    })
  }

  searches
}

fn Study.search(self, quotation: Quotation, known: [Concordance]) -> Search {
  proved require bear_out(@works, known)
  claim is_limited(@works, @sandhi, result, quotation)

  // Nothing that is found in the quoted work is left out.
  claim if @quoted_work(quotation) is some(work) {
    result.work == work
      and result.passages
        == @works[work].source.find(quotation, known[work], @tries_by_sound(quotation))
  } else {
    result.passages.is_empty()
  }

  work = @quoted_work(quotation) else return Search {}
  passages = @works[work].source.find(quotation, known[work], @tries_by_sound(quotation))
  var reaches = passages.map(passage => @works[work].reaches[passage.unit])

  // Even if its words are mistyped, a comment's number shows how far the commentator has got.
  if passages.is_empty() and quotation.verse is some(number) {
    reaches = @works[base_work].source.numbered(number).map(verse => Reach.of(verse))
  }

  occurrences = @works[work].source.occurrences(passages)
  Search { work, passages, occurrences, verses: order.verses_in(reaches) }
}

fn Study.outcome(self, comment: Comment, search: Search, best: [Passage]) -> Outcome {
  claim comment.reference is :quoted(_) or result is :no_location(:unreadable(_))

  // Nothing is picked from several best locations, and none of them goes unreported.
  claim if comment.reference is :quoted(_) {
    match result {
      :attached(work, passage) => work == search.work and best == [passage]
      :tied(work, choices) =>
        work == search.work and best.size > 1 and choices.map(choice => choice.passage) == best
      :no_location(_) => best.is_empty()
    }
  }

  quotation = match comment.reference {
    :quoted(readable) => readable
    :unreadable(defect) => return :no_location(:unreadable(defect))
  }

  if best is [only] { return :attached(search.work, only) }
  if best.is_empty() { return :no_location(@miss(quotation)) }
  :tied(search.work, best.map(passage => @choice(quotation, search, passage)))
}

// Why the search found nothing for a quotation.
fn Study.miss(self, quotation: Quotation) -> Miss {
  work = @quoted_work(quotation) else {
    name = quotation.work_name() else panic("the base text is always there")
    return :no_such_work(name.typed)
  }

  if quotation.verse is some(number) and @works[base_work].source.numbered(number).is_empty() {
    return :no_such_verse(number)
  }

  :not_found(work, quotation)
}

fn Study.choice(self, quotation: Quotation, search: Search, passage: Passage) -> Choice {
  index =
    search.passages.partition_point(each => (each.start, each.end) < (passage.start, passage.end))
  number = @works[search.work].source.number_of(passage)
  Choice { passage, limit: quotation.limit_for(number, search.occurrences[index]) }
}

// The number of the verse that a note is about, if that is certain.
fn Study.verse_number(self, note: Note) -> VerseNumber? {
  claim may_be_under(@works, note, result)

  match note.outcome {
    :attached(work, passage) => @works[work].source.number_of(passage)
    :tied(work, choices) => {
      source = @works[work].source
      number = source.number_of(choices[0].passage)
      if choices.all(choice => source.number_of(choice.passage) == number) { number } else { none }
    }
    :no_location(_) => note.comment.quotation()?.verse
  }
}

// For the order of later remarks, an unplaced note lies between its nearest attached neighbors.
// `notes` are those of one part.
fn Study.reaches(self, notes: [Note]) -> List<Reach> {
  var reaches = List<Reach>(), before = Reach.of(0)
  for index, note in notes {
    :attached(work, passage) = note.outcome else continue
    reach = @works[work].reaches[passage.unit]
    reaches.grow_to(index, before.joined(reach))
    reaches.push(reach)
    before = reach
  }

  // Those that are left may lie anywhere up to the end of the text.
  reaches.grow_to(notes.size, before.joined(Reach.of(@verses.size)))
  reaches
}
