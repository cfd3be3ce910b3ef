// Puts the comments between the lines of the base text. It knows nothing of how they look.

// Where a comment goes. Comments are printed in order of their addresses.
pub data Slot {
  note: Size,
  address: List<Int>,
  offset: Size,     // How much of the base text comes first.
  depth: Size = 0,  // How many comments it is beneath.
}

pub type Piece = base([u8]) | note(Size)

// The offsets have to be within the base text, and to rise with the addresses.
pub fn weave(base: [u8], take slots: List<Slot>) -> List<Piece> {
  slots.sort_by(slot => slot.address[..])

  var pieces = List<Piece>(), at = 0
  for slot in slots {
    if slot.offset != at { pieces.push(:base(base[at..slot.offset])) }
    at = slot.offset
    pieces.push(:note(slot.note))
  }

  if at < base.size { pieces.push(:base(base[at..])) }
  pieces
}

test "comments go between the lines, in order of address" {
  slots: List<Slot> = [
    Slot { note: 0, address: [1], offset: 4 },
    Slot { note: 1, address: [0, 5], offset: 2 },
    Slot { note: 2, address: [0], offset: 2 },
  ]
  expect weave("a\nb\nc", slots)
    == [:base("a\n".bytes), :note(2), :note(1), :base("b\n".bytes), :note(0), :base("c".bytes)]
}
