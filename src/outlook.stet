// Says how many of the comments that are still to come could be in order, after a given spot.
import ./order { Spot }

// In a chain, no spot starts before the one that it follows. This says whether it may be the same.
pub type Repeats = allowed | refused

// Add a file's comments from the last to the first, and then remove each one as it's reached.
pub type Outlook {
  repeats: Repeats,
  heads: List<Head> = [],  // The latest that a chain can start, for a length of 1, 2 and so on.
  undos: List<Undo> = [],  // One for each comment.
}

// `end` is none if the chain has a choice of spots with this start.
type Head { start: Size, end: Size? }

// How many heads there were before a comment was added, and those that it replaced.
type Undo { size: Size, replaced: List<(Size, Head)> = [] }

pub fn Outlook.new(repeats: Repeats) -> Outlook { Outlook { repeats } }

// The length of the longest chain that can follow `last`, or with none, of any chain.
pub fn Outlook.longest_after(self, last: Spot?) -> Size {
  spot = last else return @heads.size
  length = @heads.partition_point(head => head.start >= spot.start)
  is_repeat = length > 0 and @heads[length - 1] == Head { start: spot.start, end: spot.end }
  if is_repeat and @repeats is :refused { length - 1 } else { length }
}

// Adds a comment that could be at any of these spots. It's quickest if they're in order.
pub fn Outlook.add_first(edit self, spots: [Spot]) {
  lengths = spots.map(spot => @longest_after(spot))
  var undo = Undo { size: @heads.size }
  for index, spot in reverse spots {
    length = lengths[index]
    if length == @heads.size {
      @heads.push(Head { start: spot.start, end: spot.end })
      continue
    }

    head = @heads[length].joined(spot)
    if head != @heads[length] {
      undo.replaced.push((length, replace(edit @heads[length], head)))
    }
  }

  @undos.push(undo)
}

pub fn Outlook.remove_first(edit self) {
  undo = @undos.pop() else panic("only a comment that was added is removed")
  for (index, head) in reverse undo.replaced { @heads[index] = head }
  @heads.truncate(undo.size)
}

fn Head.joined(self, spot: Spot) -> Head {
  if spot.start > @start { return Head { start: spot.start, end: spot.end } }
  if spot.start == @start and spot.end != @end { Head { start: @start, end: none } } else { self }
}
