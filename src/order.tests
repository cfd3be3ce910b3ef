import random

fn kept(choices: [List<Size>]) -> List<List<Size>> {
  verdicts = judge(choices.map(verses => verses[..]))
  List.filled_by(
    choices.size,
    index => choices[index].filter(verse => verdicts[index].allows(verse)),
  )
}

// Takes and returns the verses as digits, with a word for each comment.
fn kept_digits(comments: Str) -> Text {
  choices = comments.words().map(word => word.bytes.map(byte => Size(byte - '0')))
  kept(choices).map(verses => verses.map(verse => "{verse}").join("")).join(" ")
}

test "a comment is put between its neighbors, or with one of them" {
  expect kept_digits("2 135 4") == "2 3 4"
  expect kept_digits("2 1345 5") == "2 345 5"
  expect kept_digits("123 123 123") == "123 123 123"
}

test "a comment that is out of order keeps all its verses, and doesn't disturb the rest" {
  expect kept_digits("1 89 27 3 4") == "1 89 2 3 4"
}

test "of two comments that can't both be in order, neither is guessed at" {
  expect kept_digits("3 59 4 6") == "3 59 4 6"
}

// The model tries every reading, and in each of them, every set of comments.
fn model(choices: [List<Size>]) -> List<List<Size>> {
  var readings: List<List<Size?>> = [[]]
  for verses in choices {
    picks: List<Size?> = if verses.is_empty() { [none] } else { verses.map(verse => some(verse)) }
    readings = readings.flat_map(reading => picks.map(pick => reading + [pick]))
  }

  scores = readings.map(reading => most_in_order(reading, none))
  best = List.filled_by(readings.size, at => at).filter(at => scores[at] == scores.max())
  List.filled_by(choices.size, comment => {
    choices[comment].filter(verse => best.any(at => readings[at][comment] == verse))
  })
}

fn most_in_order(reading: [Size?], previous: Size?) -> Int {
  if reading.is_empty() { return 0 }
  without = most_in_order(reading[1..], previous)
  verse = reading[0] else return without
  if previous is some(before) and verse < before { return without }
  max(without, 1 + most_in_order(reading[1..], verse))
}

test "the verses that are kept are those of the best readings" (seed: u64) {
  var rng = random.new(seed)
  for _ in 0..10 {
    verse_count = 1 + rng.below(9)
    choices = List.filled_by(rng.below(7), _ => {
      List.filled_by(rng.below(4), _ => Size(rng.below(verse_count)))
    })

    expect kept(choices) == model(choices)
  }
}
