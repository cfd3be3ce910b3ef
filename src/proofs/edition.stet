// Why sorting the notes by address puts each one in its place.
part of edition

spec fn are_slots_for(study: Study, slots: [Slot]) -> Bool {
  slots.size == study.notes.size
    and every index in 0..slots.size { is_slot_for(study, slots, index) }
}

spec fn is_slot_for(study: Study, slots: [Slot], index: Int) -> Bool {
  slot = slots.get(index) else return false
  note = study.notes.get(index) else return false
  root = slot.address.first() else return false
  slot.note == index
    and slot.address.last() == index
    and slot.address.size == 3 * slot.depth + if root == study.verses.size { 2 } else { 4 }
    and root == (verse_above(study, index) else study.verses.size)
    and follows_its_verse(study, index, slot.offset)
    and if study.verses.get(root) is some(verse) {
      note.outcome is :attached(work, passage)
        and is_under(study.works, work, passage, verse.number)
    }
    and if parent_of(study, note) is some(parent) {
      0 <= parent < index and is_child(slot, slots[parent])
    }
}

spec fn is_child(slot: Slot, parent: Slot) -> Bool {
  parent.address.is_prefix_of(slot.address)
    and slot.offset == parent.offset
    and slot.depth == parent.depth + 1
}

spec fn is_woven(study: Study, slots: [Slot], pieces: [Piece]) -> Bool {
  are_slots_for(study, slots)
    and weaving.are_at_offsets(pieces, slots)
    and weaving.are_in_order(pieces, slots)
    and every note in 0..slots.size { weaving.appearances(pieces, note) == 1 }
}

proof fn remarks_are_beneath(study: Study, slots: [Slot], pieces: [Piece]) {
  require is_woven(study, slots, pieces)
  claim are_remarks_beneath(study, slots, pieces)

  prove every at in 0..pieces.size {
    every above in 0..pieces.size {
      if is_remark_on(study, pieces[at], pieces[above]) { is_beneath(pieces, slots, above, at) }
    }
  } by {
    if pieces[at] is :note(note)
        and pieces[above] is :note(parent)
        and is_remark_on(study, pieces[at], pieces[above]) {
      remark_is_beneath(study, slots, pieces, above, at, parent, note)
    }
  }
}

// What sorts between a note and a remark on it starts with that note's address, so it's further in.
proof fn remark_is_beneath(
  study: Study,
  slots: [Slot],
  pieces: [Piece],
  above: Int,
  at: Int,
  parent: Size,
  note: Size,
) {
  require is_woven(study, slots, pieces), 0 <= above < pieces.size, 0 <= at < pieces.size
  require pieces[above] == :note(parent), pieces[at] == :note(note)
  require is_remark_on(study, pieces[at], pieces[above])
  claim is_beneath(pieces, slots, above, at)

  prove every between in above + 1..at {
    if pieces[between] is :note(other) { slots[other].depth > slots[parent].depth }
  } by {
    if pieces[between] is :note(other) { appears_twice(pieces, above, between, parent) }
  }
}

proof fn appears_twice(pieces: [Piece], first: Int, second: Int, note: Int) {
  require 0 <= first < second < pieces.size
  claim if pieces[first] is :note(a) and pieces[second] is :note(b) and a == note and b == note {
    weaving.appearances(pieces, note) > 1
  }
}
