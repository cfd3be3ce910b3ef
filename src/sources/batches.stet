// Looks for many phrases or sounds in each pass over a source.
part of sources

// A searcher's tables can take a kilobyte for each byte that it looks for. So it's given only the
// start of each phrase, and only so many phrases at a time.
const needle_size = 48
const needles_per_pass = 4096

// Returns the places of each thing that is sought, in order. Each has one or more needles, which
// are all of one size. Wherever one starts, `place_at` is given the index of the text and the
// offset in it, and decides whether that's a match.
fn search_in_batches<T: Key + Copy>(
  texts: [[u8]],
  sought: [T],
  batch_size: Size,
  needles_of: fn(T) -> List<List<u8>>,
  place_at: pure fn(T, Size, Size) -> Passage?,
) -> Map<T, List<Passage>> {
  claim every item, places in result { are_accepted(places, item, texts.size, place_at) }

  var places = Map<T, List<Passage>>()
  for batch in Set.of(sought).keys().chunks(batch_size) {
    invariant every item, each in places { are_accepted(each, item, texts.size, place_at) }

    var needles = List<List<u8>>(), owners = List<Size>()
    for index, item in batch {
      needles.append(needles_of(item))
      owners.grow_to(needles.size, index)
    }

    searcher = multi_search.compile(needles.map(each => each[..]), :overlapping, ignore_case: false)
      else panic("the needles are few and short, and none is empty")

    var found = List.filled(batch.size, List<Passage>())
    for text, bytes in texts {
      invariant found.size == batch.size and every each in 0..batch.size {
        are_accepted(found[each], batch[each], texts.size, place_at)
      }

      searcher.each_end(bytes, (needle_end, needle) => {
        invariant found.size == batch.size and every each in 0..batch.size {
          are_accepted(found[each], batch[each], texts.size, place_at)
        }

        index = owners[needle]
        if place_at(batch[index], text, needle_end - needles[needle].size) is some(place) {
          push_in_order(edit found[index], place)
        }
      })
    }

    for index, passages in take found { places[batch[index]] = passages }
  }

  places
}

fn push_in_order(edit places: List<Passage>, place: Passage) {
  claim places == old places + [place]
  claim if are_in_order(old places) { are_in_order(places) }

  if places.last() is some(last) and (place.unit < last.unit or place.start < last.start) {
    panic("the searcher reports its matches in order")
  }

  places.push(place)
}
