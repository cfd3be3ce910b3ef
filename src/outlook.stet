// Says how many of the comments that are still to come could be in order, after a given one.
part proofs/outlook

// The offsets of a passage in its file.
pub data Spot { start: Size, end: Size }

// Where a comment is in one of the two orders. In a chain, no position starts before the one that
// it follows. Comments in a row may have the same verse, but not just the same words.
pub type Position = verse(Size) | words(Spot)

fn Position.start(self) -> Size {
  match self {
    :verse(index) => index
    :words(spot) => spot.start
  }
}

pub fn at_words(spot: Spot?) -> Position? { spot.map(each => Position.words(each)) }

// Add a file's comments from the last to the first, and then remove each one as it's reached.
pub type Outlook {
  heads: List<Head> = [],  // The latest that a chain can start, for a length of 1, 2 and so on.
  undos: List<Undo> = [],  // One for each comment.
  // In the order of adding.
  pub readonly choices: ProofOnly<List<List<Position>>> = proof_only([]),
  history: ProofOnly<List<List<Head>>> = proof_only([[]]),  // The heads before and after each.
}
  claim @undos.size == @choices.size and @history.size == @choices.size + 1
  claim @history[0].is_empty()
  claim @heads == @history[@choices.size] and every heads in @history { are_sorted(heads) }
  claim every index in 0..@choices.size {
    undone(@history[index + 1], @undos[index].replaced, @undos[index].size) == @history[index]
      and has_grown(@history[index], @history[index + 1], @choices[index])
  }

// Where a chain starts. It can't follow the words from `start` to `end`. `end` is none if there are
// no such words, since it starts with a verse, or has a choice of spots with this start.
type Head { start: Size, end: Size? }

fn Head.of(position: Position) -> Head {
  Head { start: position.start(), end: if position is :words(spot) { spot.end } else { none } }
}

// How many heads there were before a comment was added, and those that it replaced.
type Undo { size: Size, replaced: List<(Size, Head)> = [] }

pub fn Outlook.new() -> Outlook {
  claim result.choices.is_empty()

  Outlook {}
}

// The length of the longest chain that can follow `last`, or with none, of any chain.
pub fn Outlook.longest_after(self, last: Position?) -> Size {
  claim result == @bound(@choices.size, last)

  longest_after(@heads, last)
}

fn longest_after(heads: [Head], last: Position?) -> Size {
  claim if are_sorted(heads) { result == room(heads, last) }

  position = last else return heads.size
  start = position.start()
  length = heads.partition_point(head => head.start >= start)
  is_repeat = position is :words(_) and length > 0 and heads[length - 1] == Head.of(position)
  if is_repeat { length - 1 } else { length }
}

// Adds a comment that could be at any of these positions. It's quickest if they're in order.
pub fn Outlook.add_first(edit self, positions: [Position]) {
  claim @choices == old @choices + [positions]

  undo = add_heads(edit @heads, positions)
  @undos.push(undo)
  @choices = proof_only(@choices + [positions])
  @history = proof_only(@history + [@heads])
}

fn add_heads(edit heads: List<Head>, positions: [Position]) -> Undo {
  proved require are_sorted(heads)
  claim are_sorted(heads) and has_grown(old heads, heads, positions)
  claim undone(heads, result.replaced, result.size) == old heads

  lengths = positions.map(position => longest_after(heads, position))
  var undo = Undo { size: heads.size }
  for index, position in reverse positions {
    invariant are_sorted(heads) and are_no_earlier(heads, old heads)
    invariant every done in index..positions.size { admits(heads, lengths[done], positions[done]) }

    length = lengths[index]
    if length == heads.size {
      proof undone_after_push(heads, Head.of(position), undo.replaced, undo.size)
      heads.push(Head.of(position))
      continue
    }

    head = heads[length].joined(Head.of(position))
    if head != heads[length] {
      undo.replaced.push((length, replace(edit heads[length], head)))
    }
  }

  undo
}

pub fn Outlook.remove_first(edit self) {
  claim @is_rest_of(old self)

  undo = @undos.pop() else panic("only a comment that was added is removed")
  restore(edit @heads, undo)
  @choices = proof_only(@choices[..@undos.size])
  @history = proof_only(@history[..@undos.size + 1])
}

fn restore(edit heads: List<Head>, undo: Undo) {
  claim heads == undone(old heads, undo.replaced, undo.size)

  for (index, head) in reverse undo.replaced { heads[index] = head }

  heads.truncate(undo.size)
}

fn Head.joined(self, other: Head) -> Head {
  if other.start > @start { return other }
  if other.start == @start and other.end != @end { Head { start: @start, end: none } } else { self }
}
