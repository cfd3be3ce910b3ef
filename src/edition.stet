// Writes the study edition: the base text, with each comment beneath its verse and each remark
// beneath its comment, and then the list of unplaced comments.
part proofs/edition

import unicode
import ./commentary { Comment }
import ./margins { Width, drawn }
import ./narrowing { Basis }
import ./quotations { Quotation }
import ./study { Choice, Miss, Note, Study, Work, base_work, is_under }
import ./weaving { Piece, Slot }

// The width only fits the entries to the page. The base text is never wrapped.
pub fn write(study: Study, width: Width? = none) -> List<u8> {
  // The edition is the pieces of the layout, with nothing changed or left out.
  claim result
    == weaving.printed(layout(study, slots_for(study)), entries_for(study, slots_for(study), width))

  slots = slots_for(study)
  entries = entries_for(study, slots, width)
  layout(study, slots).flat_map(piece => match piece {
    :base(bytes) => bytes
    :note(index) => entries[index].bytes
    :line_break => "\n".bytes
  })
}

fn layout(study: Study, slots: [Slot]) -> List<Piece> {
  proved require are_slots_for(study, slots)

  // The base text is all there, in order, and nothing else passes for it.
  claim weaving.base_text(result) == study.base.bytes

  // No comment is lost, and none is printed twice.
  claim every note in 0..study.notes.size { weaving.appearances(result, note) == 1 }

  // A remark is beneath the comment that it quotes.
  claim are_remarks_beneath(study, slots, result)

  // A note follows the last line of its verse, which has any number that the note gives. One that
  // is unplaced, or is beneath one that is, follows the whole text.
  claim every at, piece in result {
    if piece is :note(note) {
      follows_its_verse(study, note, weaving.base_text(result[..at]).size)
    }
  }

  pieces = weaving.weave(study.base.bytes, slots)
  proof remarks_are_beneath(study, slots, pieces)
  pieces
}

spec fn are_remarks_beneath(study: Study, slots: [Slot], pieces: [Piece]) -> Bool {
  every at in 0..pieces.size {
    every above in 0..pieces.size {
      if is_remark_on(study, pieces[at], pieces[above]) { is_beneath(pieces, slots, above, at) }
    }
  }
}

spec fn is_remark_on(study: Study, piece: Piece, other: Piece) -> Bool {
  :note(index) = piece else return false
  :note(parent) = other else return false
  study.notes.get(index) is some(note) and parent_of(study, note) == parent
}

// The index of the note whose explanation this one is attached to, if it's a remark.
spec fn parent_of(study: Study, note: Note) -> Int? {
  :attached(work, passage) = note.outcome else return none
  if work == base_work { none } else { (try study.works.get(work)).first_note + passage.unit }
}

// Whether the note at `at` comes after the one at `above`, one level further in. Only notes that
// are also further in come between them, and none of the base text.
spec fn is_beneath(pieces: [Piece], slots: [Slot], above: Int, at: Int) -> Bool {
  depth = depth_at(pieces, slots, above) else return false
  above < at
    and depth_at(pieces, slots, at) == depth + 1
    and weaving.base_text(pieces[..above]).size == weaving.base_text(pieces[..at]).size
    and every between in above + 1..at {
      if depth_at(pieces, slots, between) is some(other) { other > depth }
    }
}

spec fn depth_at(pieces: [Piece], slots: [Slot], at: Int) -> Int? {
  some(:note(note)) = pieces.get(at) else return none
  (try slots.get(note)).depth
}

// The index of the verse that a note is attached to, itself or through the notes above it.
spec fn verse_above(study: Study, index: Int) -> Int? {
  decreases max(index, 0)

  note = try study.notes.get(index)
  :attached(_, passage) = note.outcome else return none
  parent = parent_of(study, note) else return Int(passage.unit)
  if 0 <= parent < index { verse_above(study, parent) } else { none }
}

// `offset` is how much of the base text is printed before the note.
spec fn follows_its_verse(study: Study, index: Int, offset: Int) -> Bool {
  note = study.notes.get(index) else return false
  at = verse_above(study, index) else return offset == study.base.size
  verse = study.verses.get(at) else return false
  :quoted(quotation) = note.comment.reference else return false
  offset == verse.line_end and (quotation.verse is none or quotation.verse == verse.number)
}

fn entries_for(study: Study, slots: [Slot], width: Width?) -> List<Text> {
  claim result.size == slots.size and every index, slot in slots {
    result[index].ends_with(entry(study, study.notes[slot.note], slot.depth, width))
  }

  var entries = slots.map(slot => entry(study, study.notes[slot.note], slot.depth, width))
  if study.notes.find_where(note => note.outcome is not :attached(_, _)) is some(first) {
    entries[first].insert(0, "\n══ Unplaced comments ══\n")
  }

  entries
}

// A note's address is that of its verse or its parent, and then its own place there. Notes are in
// the order of their passages, with the longer of two first.
fn slots_for(study: Study) -> List<Slot> {
  claim are_slots_for(study, result)

  var slots = List<Slot>()
  for index, note in study.notes {
    invariant slots.size == index and every each in 0..index { is_slot_for(study, slots, each) }

    :attached(work, passage) = note.outcome else {
      address: List<Int> = [study.verses.size, index]
      slots.push(Slot { note: index, address, offset: study.base.size, depth: 0 })
      continue
    }

    place: List<Int> = [passage.start, -passage.end, index]
    if work == base_work {
      offset = study.verses[passage.unit].line_end
      slots.push(Slot { note: index, address: [passage.unit] + place, offset, depth: 0 })
    } else {
      parent = slots[study.works[work].first_note + passage.unit]
      slots.push(Slot {
        note: index,
        address: parent.address + place,
        offset: parent.offset,
        depth: parent.depth + 1,
      })
    }
  }

  slots
}

fn entry(study: Study, note: Note, depth: Size, width: Width?) -> Text {
  // Every location of a tie is printed.
  claim if note.outcome is :tied(work, choices) {
    every choice in choices {
      result.contains(drawn("", :reason, choice_line(study.works[work], choice), width))
    }
  }

  // So is every line of the comment. One that is attached is headed by its passage instead of its
  // quotation.
  claim if note.outcome is :attached(_, _) {
    has_lines(result, note.comment.explanation, "  │".repeat(depth), width)
  } else {
    has_lines(result, note.comment.typed, "", width)
  }

  claim if note.outcome is :attached(_, _) {
    result.starts_with(drawn("  │".repeat(depth), :heading, heading(study, note), width))
  }

  if note.outcome is :attached(_, _) {
    margin = "  │".repeat(depth)
    return drawn(margin, :heading, heading(study, note), width)
      + indented(note.comment.explanation, margin, width)
  }

  var text = "\n{drawn("", :heading, heading(study, note), width)}"
  lines = reason(study, note)
  for done, line in lines {
    invariant every each in lines[..done] { text.contains(drawn("", :reason, each, width)) }

    text.add(drawn("", :reason, line, width))
  }

  text + indented(note.comment.typed, "", width)
}

fn heading(study: Study, note: Note) -> Text {
  // A passage that was found by sound is followed by ≈ and the quotation.
  claim if note.outcome is :attached(_, passage) and passage.is_by_sound {
    result.contains(likeness(note.comment))
  }

  credit = "{study.works[note.work].name}, line {note.comment.line}"
  :attached(work, passage) = note.outcome else return "Unplaced — {credit}"
  mark = if passage.is_by_sound { likeness(note.comment) } else { "" }
  "«{study.works[work].source.excerpt(passage)}»{mark} — {credit}"
}

fn likeness(comment: Comment) -> Text {
  claim result.starts_with(" ≈ ")

  " ≈ {comment.typed_quotation()}"
}

spec fn has_lines(printed: Str, text: Str, margin: Str, width: Width?) -> Bool {
  every line in text.lines() {
    unicode.trim(line).is_empty() or printed.contains(drawn(margin, :comment, line, width))
  }
}

fn indented(text: Str, margin: Str, width: Width?) -> Text {
  claim has_lines(result, text, margin, width)

  var lines = ""
  for line in text.lines() {
    is_blank = unicode.trim(line).is_empty()
    lines.add(if is_blank { "{margin}  │\n" } else { drawn(margin, :comment, line, width) })
  }

  lines
}

// The lines that say why a comment is unplaced.
fn reason(study: Study, note: Note) -> List<Text> {
  claim if note.outcome is :tied(work, choices) {
    every choice in choices { result.has(choice_line(study.works[work], choice)) }
  }

  match note.outcome {
    :attached(_, _) => []
    :tied(work, choices) => [
      "{tie_heading(note.basis)} To choose one, end the quotation with its @.",
    ] + choices.map(choice => choice_line(study.works[work], choice))
    :no_location(miss) => [miss_line(study, miss)]
  }
}

table tie_heading(basis: Basis) -> Str {
  :verses_and_words => "These locations are equally good."
  :verses_alone     => "This file is too far out of order, so these were only compared by verse."
}

fn choice_line(work: Work, choice: Choice) -> Text {
  claim if choice.passage.is_by_sound { result.ends_with(" ≈") }

  line = work.source.line_of(choice.passage)
  mark = if choice.passage.is_by_sound { " ≈" } else { "" }
  "  {choice.limit}   {work.name}, line {line}: {work.source.in_context(choice.passage)}{mark}"
}

fn miss_line(study: Study, miss: Miss) -> Text {
  match miss {
    :not_found(work, quotation) => absence(study.works[work], quotation)
    :no_such_verse(verse) => "There is no verse {verse} in {study.works[base_work].name}."
    :no_such_work(name) => "\"{name}\" is neither a verse number nor the name of an earlier file."
    :unreadable(defect) => defect.message
  }
}

fn absence(work: Work, quotation: Quotation) -> Text {
  verse = if quotation.verse is some(number) { " at verse {number}" } else { "" }
  count = quotation.occurrence else return "The quotation isn't in {work.name}{verse}."
  "The quotation has no occurrence #{count} in {work.name}{verse}."
}
