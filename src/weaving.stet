// Puts the comments between the lines of the base text. It knows nothing of how they look.

// Where a comment goes. Comments are printed in order of their addresses.
pub data Slot {
  note: Size,
  address: List<Int>,
  offset: Size,     // How much of the base text comes first.
  depth: Size = 0,  // How many comments it is beneath.
}

pub type Piece =
  | base([u8])
  | note(Size)
  | line_break  // It ends the base text's last line, if that has no ending and a comment follows.

pub spec fn base_text(pieces: [Piece]) -> [u8] {
  pieces.flat_map(piece => if piece is :base(bytes) { bytes } else { [] })
}

pub spec fn appearances(pieces: [Piece], note: Int) -> Int {
  pieces.count(piece => piece is :note(each) and each == note)
}

// What the pieces look like on the page, given the text of each comment.
pub spec fn printed(pieces: [Piece], entries: [Text]) -> [u8] {
  pieces.flat_map(piece => match piece {
    :base(bytes) => bytes
    :note(index) => if index < entries.size { entries[index].bytes } else { [] }
    :line_break => ['\n']
  })
}

pub spec fn is_indexed(slots: [Slot]) -> Bool {
  every index, slot in slots { slot.note == index }
}

// Each comment comes after just as much of the base text as its slot says.
pub spec fn are_at_offsets(pieces: [Piece], slots: [Slot]) -> Bool {
  every index, piece in pieces {
    if piece is :note(note) {
      note < slots.size and base_text(pieces[..index]).size == slots[note].offset
    }
  }
}

pub spec fn are_in_order(pieces: [Piece], slots: [Slot]) -> Bool {
  every later in 0..pieces.size {
    every earlier in 0..later {
      if pieces[earlier] is :note(a) and pieces[later] is :note(b) {
        a < slots.size and b < slots.size and slots[a].address <= slots[b].address
      }
    }
  }
}

spec fn are_up_to(pieces: [Piece], slots: [Slot], address: [Int]) -> Bool {
  every piece in pieces {
    if piece is :note(note) { note < slots.size and slots[note].address <= address }
  }
}

// The offsets have to be within the base text, and to rise with the addresses.
pub fn weave(base: [u8], slots: [Slot]) -> List<Piece> {
  claim base_text(result) == base
  claim every note: Int {
    appearances(result, note) == slots.count(slot => slot.note == note)
  }

  claim if is_indexed(slots) {
    are_at_offsets(result, slots) and are_in_order(result, slots)
  }

  in_order = slots.sorted_by(slot => slot.address[..])
  prove if is_indexed(slots) {
    every slot in in_order { slots.get(slot.note) == slot }
  }

  var pieces = List<Piece>(), at = 0
  for done, slot in in_order {
    invariant 0 <= at <= base.size and base_text(pieces) == base[..at]
    invariant every note: Int {
      appearances(pieces, note) == in_order[..done].count(each => each.note == note)
    }

    invariant if is_indexed(slots) { are_at_offsets(pieces, slots) }
    invariant if is_indexed(slots) { are_in_order(pieces, slots) }
    invariant if is_indexed(slots) and done < in_order.size {
      are_up_to(pieces, slots, in_order[done].address)
    }

    prove if is_indexed(slots) { slots.get(slot.note) == slot }
    prove if done + 1 < in_order.size { slot.address <= in_order[done + 1].address }
    if slot.offset != at {
      pieces.push(:base(base[at..slot.offset]))
      at = slot.offset
      if base[at - 1] != '\n' { pieces.push(:line_break) }
    }

    pieces.push(:note(slot.note))
    prove if is_indexed(slots) { are_up_to(pieces, slots, slot.address) }
  }

  if at < base.size { pieces.push(:base(base[at..])) }
  pieces
}

test "comments go between the lines, in order of address" {
  slots: List<Slot> = [
    Slot { note: 0, address: [1], offset: 4 },
    Slot { note: 1, address: [0, 5], offset: 2 },
    Slot { note: 2, address: [0], offset: 2 },
  ]
  expect weave("a\nb\nc", slots)
    == [:base("a\n".bytes), :note(2), :note(1), :base("b\n".bytes), :note(0), :base("c".bytes)]
}
