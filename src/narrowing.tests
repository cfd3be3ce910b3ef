// These compare `narrow` with README.md's words: the best readings leave the fewest comments out of
// order, first by verse and then by word. The model shares no code with it.
import random

// One way to read a comment. It has no passage if its words weren't found.
type Pick { work: Size, verse: Int?, passage: Passage? }

fn picks_for(search: Search, reaches: [[Reach]]) -> List<Pick> {
  var picks = List<Pick>()
  for passage in search.passages {
    reach = reaches[search.work][passage.unit]
    for verse in reach.first..=reach.last { picks.push(Pick { work: search.work, verse, passage }) }
  }

  if picks.is_empty() {
    picks = search.verses.map(verse => Pick { work: search.work, verse, passage: none })
  }

  if picks.is_empty() { [Pick { work: search.work, verse: none, passage: none }] } else { picks }
}

fn most_in_order<T: Copy>(items: [T], may_follow: fn(T, T) -> Bool) -> Int {
  var lengths = List<Int>()
  for index, item in items {
    var length = 1
    for earlier in 0..index {
      if may_follow(items[earlier], item) { length = max(length, lengths[earlier] + 1) }
    }

    lengths.push(length)
  }

  lengths.max() else 0
}

fn in_verse_order(reading: [Pick]) -> Int {
  most_in_order(reading.filter_map(pick => pick.verse), (a, b) => a <= b)
}

fn in_word_order(reading: [Pick]) -> Int {
  Set.of(reading.map(pick => pick.work)).keys().sum(work => {
    passages = reading.filter(pick => pick.work == work).filter_map(pick => pick.passage)
    most_in_order(passages, (a, b) => a.start <= b.start and a != b)
  })
}

// Tries every reading.
fn model(searches: [Frozen<Search>], reaches: [[Reach]], use_words: Bool) -> List<List<Passage>> {
  var best: List<List<Pick>> = [[]]
  for search in searches {
    picks = picks_for(search, reaches)
    best = best.flat_map(reading => picks.map(pick => reading + [pick]))
  }

  by_verse = best.map(reading => in_verse_order(reading)).max()
  best.retain(reading => in_verse_order(reading) == by_verse)
  by_word = best.map(reading => in_word_order(reading)).max()
  best.retain(reading => not use_words or in_word_order(reading) == by_word)
  List.filled_by(searches.size, index => {
    searches[index].passages.filter(passage => best.any(each => each[index].passage == passage))
  })
}

fn search_of(work: Size, passages: List<Passage>, reaches: [[Reach]]) -> Frozen<Search> {
  verses = order.verses_in(passages.map(passage => reaches[work][passage.unit]))
  Frozen.of(Search { work, passages, verses })
}

// Takes and returns the words of one verse as digits, with a group of them for each comment.
fn kept_digits(comments: Str) -> Text {
  base = [Reach.of(0)]
  searches = comments.words().map(digits => {
    search_of(0, digits.bytes.map(byte => Passage { unit: 0, start: byte - '0', end: 9 }), [base])
  })

  narrow(searches, [base]).best
    .map(kept => kept.map(passage => "{passage.start}").join(""))
    .join(" ")
}

test "within a verse, a comment is put between its neighbors, and a repeated one moves on" {
  expect kept_digits("2 135 4") == "2 3 4"
  expect kept_digits("2 1345 5") == "2 34 5"
  expect kept_digits("123 123 123") == "1 2 3"
}

test "within a verse, a comment that may be out of order keeps all its places" {
  expect kept_digits("1 89 27 3 4") == "1 89 2 3 4"
  expect kept_digits("3 59 4 6") == "3 59 4 6"
}

// The base text, and two commentaries whose comments may be out of order or unplaced.
fn some_reaches(edit rng: random.Rng) -> List<List<Reach>> {
  verses = 2 + rng.below(2)
  List.filled_by(1 + rng.below(3), work => {
    List.filled_by(verses, unit => {
      first = if work == 0 or rng.below(3) > 0 { unit } else { rng.below(verses) }
      Reach { first, last: if work > 0 and rng.below(5) == 0 { first + 1 } else { first } }
    })
  })
}

fn some_search(edit rng: random.Rng, reaches: [[Reach]]) -> Frozen<Search> {
  work = rng.below(reaches.size)
  units = reaches[work].size
  if rng.below(10) == 0 {
    verses = order.verses_in(List.filled_by(rng.below(3), _ => Reach.of(rng.below(units))))
    return Frozen.of(Search { work, verses })
  }

  passages = List.filled_by(1 + rng.below(3), _ => {
    unit = rng.below(units)
    start = 10 * unit + rng.below(2)
    Passage { unit, start, end: start + if rng.below(4) == 0 { 2 } else { 1 } }
  })

  search_of(work, Set.of(passages).keys().sorted_by(each => (each.start, each.end)), reaches)
}

test "the passages that are kept are those of the best readings" (seed: u64) {
  var rng = random.new(seed)
  for _ in 0..10 {
    world = some_reaches(edit rng)
    reaches = world.map(each => each[..])
    searches = List.filled_by(rng.below(8), _ => some_search(edit rng, reaches))
    expect narrow(searches, reaches).best == model(searches, reaches, use_words: true)
  }
}

test "every file of five comments on two verses of two words agrees with the model" {
  base = [Reach.of(0), Reach.of(1)]
  words = List.filled_by(4, at => Passage { unit: at / 2, start: at, end: at + 1 })
  kinds: List<List<Int>> = [[0], [1], [2], [3], [0, 2], [0, 3], [1, 2], [1, 3]]
  choices = kinds.map(kind => search_of(0, kind.map(at => words[at]), [base]))
  first = each(0..8)
  for rest in 0..8 * 8 * 8 * 8 {
    searches = [first, rest % 8, rest / 8 % 8, rest / 64 % 8, rest / 512].map(at => choices[at])
    expect narrow(searches, [base]).best == model(searches, [base], use_words: true)
  }
}

// Each copy is the verses "1 d" and "2 d a", with the comments a, d, d and d @ 1. The two orders
// pull against each other there.
fn tangle(copies: Int, base: [Reach]) -> List<Frozen<Search>> {
  List.filled_by(copies, index => 2 * index).flat_map(verse => {
    first_d = Passage { unit: verse, start: 10 * verse, end: 10 * verse + 1 }
    second_d = Passage { unit: verse + 1, start: 10 * verse + 2, end: 10 * verse + 3 }
    a = Passage { unit: verse + 1, start: 10 * verse + 4, end: 10 * verse + 5 }
    found: List<List<Passage>> = [[a], [first_d, second_d], [first_d, second_d], [first_d]]
    found.map(passages => search_of(0, passages, [base]))
  })
}

test "a long file with many conflicts is weighed in full, unless the steps run out" {
  base = List.filled_by(202, verse => Reach.of(verse))
  words = List.filled_by(2, at => Passage { unit: 201, start: 3000 + at, end: 3001 + at })
  searches = tangle(100, base) + List.filled(2, search_of(0, words, [base]))
  tied = [1, 2, 2, 1].repeat(100)
  expect narrow(searches, [base]).best.map(kept => kept.size) == tied + [1, 1]
  expect narrow(searches, [base], spare: 0).best.map(kept => kept.size) == tied + [2, 2]
}

test "a file that is in order needs no spare steps, however many passages it has" {
  base = List.filled_by(50, verse => Reach.of(verse))
  refrain = List.filled_by(50, unit => Passage { unit, start: unit, end: unit + 1 })
  searches = List.filled(50, search_of(0, refrain, [base]))
  expect narrow(searches, [base], spare: 0).best.flat_map(kept => kept) == refrain
}

test "if the search runs out of steps, all that is best by verse is kept" (seed: u64) {
  var rng = random.new(seed)
  world = some_reaches(edit rng)
  reaches = world.map(each => each[..])
  searches = List.filled_by(rng.below(7), _ => some_search(edit rng, reaches))
  expect narrow(searches, reaches, spare: -1000).best == model(searches, reaches, use_words: false)
}

test "however many steps there are, the answer says by which orders it's the best" (seed: u64) {
  var rng = random.new(seed)
  world = some_reaches(edit rng)
  reaches = world.map(each => each[..])
  searches = List.filled_by(rng.below(7), _ => some_search(edit rng, reaches))
  narrowed = narrow(searches, reaches, spare: -rng.below(200))
  expect narrowed.best == model(searches, reaches, use_words: narrowed.basis is :verses_and_words)
}
