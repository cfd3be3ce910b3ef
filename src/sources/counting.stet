// Counts the passages that a quotation matches, for its #.
part of sources

// The one passage that a # asks for, or none if there are too few.
fn counted(found: [Passage], occurrence: Occurrence) -> List<Passage> {
  if occurrence <= found.size { [found[counting_order(found)[occurrence - 1]]] } else { [] }
}

// Takes all that `find` returned, and says which occurrence to ask for, along with a passage's
// verse number, to find just that one. It's none where the number is enough.
pub fn Source.occurrences(self, found: [Passage]) -> List<Occurrence?> {
  var totals = Map<VerseNumber?, Int>(), seen = Map<VerseNumber?, Int>()
  for passage in found { totals.increment(@number_of(passage)) }

  var occurrences: List<Occurrence?> = List.filled(found.size, none)
  for earlier, index in counting_order(found) {
    number = @number_of(found[index]) else {
      occurrences[index] = earlier + 1
      continue
    }

    edit count = seen.get_or_insert(number, 0)
    count += 1
    if totals.get(number) != 1 { occurrences[index] = count }
  }

  occurrences
}

// The indexes of the passages, in the order in which # counts them. Those that were found as typed
// come first, so that looking by sound as well doesn't renumber them.
fn counting_order(found: [Passage]) -> List<Size> {
  var indexes = List<Size>()
  for is_by_sound in [false, true] {
    for index, passage in found {
      if passage.is_by_sound == is_by_sound { indexes.push(index) }
    }
  }

  indexes
}
