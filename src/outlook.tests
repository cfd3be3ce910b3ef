import random

fn model_follows(last: Position?, next: Position) -> Bool {
  match (last, next) {
    (none, _) => true
    (some(:verse(before)), :verse(verse)) => before <= verse
    (some(:words(before)), :words(spot)) => before.start <= spot.start and before != spot
    else => panic("a chain is of verses or of words")
  }
}

// The model tries every chain.
fn model(choices: [List<Position>], last: Position?) -> Int {
  if choices.is_empty() { return 0 }
  var longest = model(choices[1..], last)
  for position in choices[0] {
    if model_follows(last, position) { longest = max(longest, 1 + model(choices[1..], position)) }
  }

  longest
}

test "at each comment, the outlook is the longest chain that is left" (seed: u64, by_verse: Bool) {
  var rng = random.new(seed)
  starts = 1 + rng.below(5)
  positions = List.filled_by(2 * starts, index => if by_verse {
    Position.verse(index / 2)
  } else {
    Position.words(Spot { start: index / 2, end: 9 + index % 2 })
  })

  choices = List.filled_by(rng.below(8), _ => {
    List.filled_by(rng.below(4), _ => positions[rng.below(positions.size)])
  })

  var outlook = Outlook()
  for each in reverse choices { outlook.add_first(each) }
  for done in 0..=choices.size {
    if done > 0 { outlook.remove_first() }
    expect outlook.longest_after(none) == model(choices[done..], none)
    for position in positions {
      expect outlook.longest_after(position) == model(choices[done..], position)
    }
  }
}
