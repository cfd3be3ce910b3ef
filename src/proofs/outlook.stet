// Why an outlook never says less than a chain can really do.
part of outlook

// What `longest_after` gave when only the first `count` comments had been added.
pub spec fn Outlook.bound(self, count: Int, last: Position?) -> Int {
  opaque

  claim result >= 0

  if 0 <= count < @history.size { room(@history[count], last) } else { 0 }
}

pub spec fn Outlook.is_rest_of(self, whole: Outlook) -> Bool {
  @choices.size == whole.choices.size - 1 and @choices.is_prefix_of(whole.choices)
}

// With no comments, there's no chain.
pub proof fn bound_starts_at_zero(outlook: Outlook, last: Position?) {
  claim outlook.bound(0, last) == 0
}

// A comment never lowers the bound, and raises it by one if it has a position that can come next.
pub proof fn bound_rises(outlook: Outlook, count: Int, last: Position?, next: Position?) {
  require 0 <= count < outlook.choices.size
  claim outlook.bound(count + 1, last) >= outlook.bound(count, last)
  claim if next is some(position)
      and outlook.choices[count].has(position)
      and may_follow(last, position) {
    outlook.bound(count + 1, last) > outlook.bound(count, position)
  }
}

pub spec fn may_follow(last: Position?, next: Position) -> Bool {
  before = last else return true
  before.start() <= next.start() and (next is :verse(_) or before != next)
}

spec fn room(heads: [Head], last: Position?) -> Int {
  claim 0 <= result <= heads.size

  position = last else return heads.size
  length = heads.find_where(head => head.start < position.start()) else heads.size
  is_repeat = position is :words(spot)
    and length > 0
    and heads[length - 1].start == spot.start
    and heads[length - 1].end == spot.end
  if is_repeat { length - 1 } else { length }
}

spec fn are_sorted(heads: [Head]) -> Bool {
  every longer in 0..heads.size {
    every shorter in 0..longer { heads[shorter].start >= heads[longer].start }
  }
}

spec fn are_no_earlier(heads: [Head], before: [Head]) -> Bool {
  heads.size >= before.size and every index, head in before {
    heads[index].start > head.start
      or (heads[index].start == head.start
        and (heads[index].end is none or heads[index].end == head.end))
  }
}

// Whether the head at this index starts at the position, or later.
spec fn admits(heads: [Head], index: Int, position: Position) -> Bool {
  head = heads.get(index) else return false
  head.start > position.start()
    or (head.start == position.start()
      and (head.end is none or (position is :words(spot) and head.end == spot.end)))
}

spec fn has_grown(before: [Head], after: [Head], positions: [Position]) -> Bool {
  are_no_earlier(after, before)
    and every position in positions { admits(after, room(before, position), position) }
}

spec fn undone(heads: [Head], replaced: [(Size, Head)], size: Size) -> [Head] {
  (index, head) = replaced.last() else return heads.first_items(size)
  undone(
    if index < heads.size { heads.with_item_at(index, head) } else { heads },
    replaced[..replaced.size - 1],
    size,
  )
}

// Heads that are added at the end are cut off again.
proof fn undone_after_push(heads: [Head], added: Head, replaced: [(Size, Head)], size: Size) {
  require size <= heads.size
  claim undone(heads + [added], replaced, size) == undone(heads, replaced, size)

  if replaced.last() is some((index, head)) {
    spec rest = replaced[..replaced.size - 1]
    if index < heads.size {
      undone_after_push(heads.with_item_at(index, head), added, rest, size)
    } else if index == heads.size {
      undone_after_push(heads, head, rest, size)
    } else {
      undone_after_push(heads, added, rest, size)
    }
  }
}
