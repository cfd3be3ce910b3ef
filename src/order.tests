import random

fn kept(choices: [List<Spot>], repeats: Repeats) -> List<List<Spot>> {
  verdicts = judge(choices.map(spots => spots[..]), repeats)
  List.filled_by(choices.size, index => choices[index].filter(spot => verdicts[index].allows(spot)))
}

// Takes and returns the spots as digits, with a word for each comment.
fn kept_digits(comments: Str, repeats: Repeats) -> Text {
  choices = comments.words().map(word => word.bytes.map(byte => Spot { start: byte - '0', end: 9 }))
  kept(choices, repeats).map(spots => spots.map(spot => "{spot.start}").join("")).join(" ")
}

test "a comment is put between its neighbors" {
  expect kept_digits("2 135 4", each(Repeats.all)) == "2 3 4"
  expect kept_digits("2 1345 5", :refused) == "2 34 5"
}

test "repeated quotations move on, unless repeats are allowed" {
  expect kept_digits("123 123 123", :refused) == "1 2 3"
  expect kept_digits("123 123 123", :allowed) == "123 123 123"
}

test "a comment that is out of order keeps all its places, and doesn't disturb the rest" {
  expect kept_digits("1 89 27 3 4", :refused) == "1 89 2 3 4"
}

test "of two comments that can't both be in order, neither is guessed at" {
  expect kept_digits("3 59 4 6", :refused) == "3 59 4 6"
}

// The model tries every reading, and in each of them, every set of comments.
fn model(choices: [List<Spot>], repeats: Repeats) -> List<List<Spot>> {
  var readings: List<List<Spot?>> = [[]]
  for spots in choices {
    picks: List<Spot?> = if spots.is_empty() { [none] } else { spots.map(spot => some(spot)) }
    readings = readings.flat_map(reading => picks.map(pick => reading + [pick]))
  }

  scores = readings.map(reading => most_in_order(reading, none, repeats))
  best = List.filled_by(readings.size, at => at).filter(at => scores[at] == scores.max())
  List.filled_by(choices.size, comment => {
    choices[comment].filter(spot => best.any(at => readings[at][comment] == spot))
  })
}

fn most_in_order(reading: [Spot?], previous: Spot?, repeats: Repeats) -> Int {
  if reading.is_empty() { return 0 }
  without = most_in_order(reading[1..], previous, repeats)
  spot = reading[0] else return without
  if previous is some(before) {
    if spot.start < before.start or (spot == before and repeats is :refused) { return without }
  }

  max(without, 1 + most_in_order(reading[1..], spot, repeats))
}

test "the places that are kept are those of the best readings" (seed: u64, repeats: Repeats) {
  var rng = random.new(seed)
  for _ in 0..10 {
    starts = 1 + rng.below(9)
    choices = List.filled_by(rng.below(7), _ => {
      spots =
        List.filled_by(rng.below(4), _ => Spot { start: rng.below(starts), end: 9 + rng.below(3) })
      Set.of(spots).keys()
    })

    expect kept(choices, repeats) == model(choices, repeats)
  }
}
