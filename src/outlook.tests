import random

// The model tries every chain.
fn model(choices: [List<Spot>], last: Spot?, repeats: Repeats) -> Int {
  if choices.is_empty() { return 0 }
  var longest = model(choices[1..], last, repeats)
  for spot in choices[0] {
    if last is some(before) {
      if spot.start < before.start or (spot == before and repeats is :refused) { continue }
    }

    longest = max(longest, 1 + model(choices[1..], spot, repeats))
  }

  longest
}

test "at each comment, the outlook is the longest chain that is left" (
  seed: u64,
  repeats: Repeats,
) {
  var rng = random.new(seed)
  starts = 1 + rng.below(5)
  spots = List.filled_by(2 * starts, index => Spot { start: index / 2, end: 9 + index % 2 })
  choices = List.filled_by(rng.below(8), _ => {
    List.filled_by(rng.below(4), _ => spots[rng.below(spots.size)])
  })

  var outlook = Outlook(repeats)
  for each in reverse choices { outlook.add_first(each) }
  for done in 0..=choices.size {
    if done > 0 { outlook.remove_first() }
    expect outlook.longest_after(none) == model(choices[done..], none, repeats)
    for spot in spots {
      expect outlook.longest_after(spot) == model(choices[done..], spot, repeats)
    }
  }
}
