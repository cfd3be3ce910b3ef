// Says how many of the comments that are still to come could be in order, after a given spot.
part proofs/outlook

import ./order { Spot }

// In a chain, no spot starts before the one that it follows. This says whether it may be the same.
pub type Repeats = allowed | refused

// Add a file's comments from the last to the first, and then remove each one as it's reached.
pub type Outlook {
  pub readonly repeats: Repeats,
  heads: List<Head> = [],  // The latest that a chain can start, for a length of 1, 2 and so on.
  undos: List<Undo> = [],  // One for each comment.
  pub readonly choices: ProofOnly<List<List<Spot>>> = proof_only([]),  // In the order of adding.
  history: ProofOnly<List<List<Head>>> = proof_only([[]]),  // The heads before and after each.
}
  claim @undos.size == @choices.size and @history.size == @choices.size + 1
  claim @history[0].is_empty()
  claim @heads == @history[@choices.size] and every heads in @history { are_sorted(heads) }
  claim every index in 0..@choices.size {
    undone(@history[index + 1], @undos[index].replaced, @undos[index].size) == @history[index]
      and has_grown(@history[index], @history[index + 1], @choices[index], @repeats)
  }

// `end` is none if the chain has a choice of spots with this start.
type Head { start: Size, end: Size? }

// How many heads there were before a comment was added, and those that it replaced.
type Undo { size: Size, replaced: List<(Size, Head)> = [] }

pub fn Outlook.new(repeats: Repeats) -> Outlook {
  claim result.repeats == repeats and result.choices.is_empty()

  Outlook { repeats }
}

// The length of the longest chain that can follow `last`, or with none, of any chain.
pub fn Outlook.longest_after(self, last: Spot?) -> Size {
  claim result == @bound(@choices.size, last)

  longest_after(@heads, last, @repeats)
}

fn longest_after(heads: [Head], last: Spot?, repeats: Repeats) -> Size {
  claim if are_sorted(heads) { result == room(heads, last, repeats) }

  spot = last else return heads.size
  length = heads.partition_point(head => head.start >= spot.start)
  is_repeat = length > 0 and heads[length - 1] == Head { start: spot.start, end: spot.end }
  if is_repeat and repeats is :refused { length - 1 } else { length }
}

// Adds a comment that could be at any of these spots. It's quickest if they're in order.
pub fn Outlook.add_first(edit self, spots: [Spot]) {
  claim @repeats == old @repeats and @choices == old @choices + [spots]

  undo = add_heads(edit @heads, spots, @repeats)
  @undos.push(undo)
  @choices = proof_only(@choices + [spots])
  @history = proof_only(@history + [@heads])
}

fn add_heads(edit heads: List<Head>, spots: [Spot], repeats: Repeats) -> Undo {
  proved require are_sorted(heads)
  claim are_sorted(heads) and has_grown(old heads, heads, spots, repeats)
  claim undone(heads, result.replaced, result.size) == old heads

  lengths = spots.map(spot => longest_after(heads, spot, repeats))
  var undo = Undo { size: heads.size }
  for index, spot in reverse spots {
    invariant are_sorted(heads) and are_no_earlier(heads, old heads)
    invariant every done in index..spots.size { admits(heads, lengths[done], spots[done]) }

    length = lengths[index]
    if length == heads.size {
      proof undone_after_push(
        heads,
        Head { start: spot.start, end: spot.end },
        undo.replaced,
        undo.size,
      )
      heads.push(Head { start: spot.start, end: spot.end })
      continue
    }

    head = heads[length].joined(spot)
    if head != heads[length] {
      undo.replaced.push((length, replace(edit heads[length], head)))
    }
  }

  undo
}

pub fn Outlook.remove_first(edit self) {
  claim @is_rest_of(old self)

  undo = @undos.pop() else panic("only a comment that was added is removed")
  restore(edit @heads, undo)
  @choices = proof_only(@choices[..@undos.size])
  @history = proof_only(@history[..@undos.size + 1])
}

fn restore(edit heads: List<Head>, undo: Undo) {
  claim heads == undone(old heads, undo.replaced, undo.size)

  for (index, head) in reverse undo.replaced { heads[index] = head }

  heads.truncate(undo.size)
}

fn Head.joined(self, spot: Spot) -> Head {
  if spot.start > @start { return Head { start: spot.start, end: spot.end } }
  if spot.start == @start and spot.end != @end { Head { start: @start, end: none } } else { self }
}
