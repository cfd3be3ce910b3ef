import random

fn kept(choices: [List<Spot>]) -> List<List<Spot>> {
  verdicts = judge(choices.map(spots => spots[..]))
  List.filled_by(choices.size, index => choices[index].filter(spot => verdicts[index].allows(spot)))
}

// Takes and returns the spots as digits, with a word for each comment.
fn kept_digits(comments: Str) -> Text {
  choices = comments.words().map(word => word.bytes.map(byte => Spot { start: byte - '0', end: 9 }))
  kept(choices).map(spots => spots.map(spot => "{spot.start}").join("")).join(" ")
}

test "a comment is put between its neighbors, or with one of them" {
  expect kept_digits("2 135 4") == "2 3 4"
  expect kept_digits("2 1345 5") == "2 345 5"
  expect kept_digits("123 123 123") == "123 123 123"
}

test "a comment that is out of order keeps all its places, and doesn't disturb the rest" {
  expect kept_digits("1 89 27 3 4") == "1 89 2 3 4"
}

test "of two comments that can't both be in order, neither is guessed at" {
  expect kept_digits("3 59 4 6") == "3 59 4 6"
}

// The model tries every reading, and in each of them, every set of comments.
fn model(choices: [List<Spot>]) -> List<List<Spot>> {
  var readings: List<List<Spot?>> = [[]]
  for spots in choices {
    picks: List<Spot?> = if spots.is_empty() { [none] } else { spots.map(spot => some(spot)) }
    readings = readings.flat_map(reading => picks.map(pick => reading + [pick]))
  }

  scores = readings.map(reading => most_in_order(reading, none))
  best = List.filled_by(readings.size, at => at).filter(at => scores[at] == scores.max())
  List.filled_by(choices.size, comment => {
    choices[comment].filter(spot => best.any(at => readings[at][comment] == spot))
  })
}

fn most_in_order(reading: [Spot?], previous: Spot?) -> Int {
  if reading.is_empty() { return 0 }
  without = most_in_order(reading[1..], previous)
  spot = reading[0] else return without
  if previous is some(before) and spot.start < before.start { return without }
  max(without, 1 + most_in_order(reading[1..], spot))
}

test "the places that are kept are those of the best readings" (seed: u64) {
  var rng = random.new(seed)
  for _ in 0..10 {
    starts = 1 + rng.below(9)
    choices = List.filled_by(rng.below(7), _ => {
      spots =
        List.filled_by(rng.below(4), _ => Spot { start: rng.below(starts), end: 9 + rng.below(3) })
      Set.of(spots).keys()
    })

    expect kept(choices) == model(choices)
  }
}
