// README.md's rule of order, for the claims. The search calls none of this.
part of readings

// A reading has a move for each comment, and so says which comments it counts as in order. This is
// whether these moves are a reading of the first `moves.size` comments.
pub spec fn is_reading(comments: [Candidates], moves: [Move]) -> Bool {
  move = moves.last() else return true
  earlier = moves[..moves.size - 1]
  comment = comments.get(earlier.size) else return false
  is_reading(comments, earlier)
    and move.work == comment.work
    and is_offered(comment.possible_places(), move)
    and can_come_after(move, last_verse(earlier), last_spot(earlier, move.work))
}

// No reading has more comments in order by verse, or as many by verse and more by word.
pub spec fn is_best(comments: [Candidates], moves: [Move]) -> Bool {
  moves.size == comments.size and is_reading(comments, moves) and every other: List<Move> {
    if other.size == comments.size and is_reading(comments, other) {
      verse_count(other) < verse_count(moves)
        or (verse_count(other) == verse_count(moves) and word_count(other) <= word_count(moves))
    }
  }
}

// Whether every passage that any best reading can give a comment has been kept.
pub spec fn keeps_best_readings(used: [List<Passage>], comments: [Candidates]) -> Bool {
  every moves: List<Move> {
    if is_best(comments, moves) { keeps(used, comments, moves) }
  }
}

spec fn keeps(used: [List<Passage>], comments: [Candidates], moves: [Move]) -> Bool {
  every index in 0..comments.size { keeps_one(used, comments, moves, index) }
}

spec fn keeps_one(
  used: [List<Passage>],
  comments: [Candidates],
  moves: [Move],
  index: Int,
) -> Bool {
  comment = comments.get(index) else return false
  move = moves.get(index) else return false
  kept = used.get(index) else return false
  every passage in comment.passages {
    if comment.possible_place(passage).offers(move) { kept.has(passage) }
  }
}

pub spec fn are_among(used: [List<Passage>], comments: [Candidates]) -> Bool {
  used.size == comments.size and every index in 0..comments.size {
    every passage in used[index] { comments[index].passages.has(passage) }
  }
}

spec fn Candidates.possible_places(self) -> [Place] {
  if @passages.is_empty() {
    @verses.map(verse => Place { reach: Reach { first: verse, last: verse }, spot: none })
  } else {
    @passages.map(passage => @possible_place(passage))
  }
}

spec fn Candidates.possible_place(self, passage: Passage) -> Place {
  reach = @reaches.get(passage.unit) else Reach { first: 1, last: 0 }
  Place { reach, spot: Spot { start: passage.start, end: passage.end } }
}

spec fn is_offered(places: [Place], move: Move) -> Bool {
  (move.verse is none and move.spot is none) or any place in places { place.offers(move) }
}

spec fn Place.offers(self, move: Move) -> Bool {
  (move.spot is none or move.spot == @spot)
    and if move.verse is some(verse) { @reach.first <= verse <= @reach.last }
}

spec fn can_come_after(move: Move, verse: Size, spot: Spot?) -> Bool {
  (if move.verse is some(next) { verse <= next })
    and if move.spot is some(next) {
      if spot is some(last) { last.start <= next.start and last != next }
    }
}

spec fn last_verse(moves: [Move]) -> Size {
  move = moves.last() else return 0
  move.verse else last_verse(moves[..moves.size - 1])
}

spec fn last_spot(moves: [Move], work: Int) -> Spot? {
  move = try moves.last()
  if move.work == work and move.spot is not none {
    move.spot
  } else {
    last_spot(moves[..moves.size - 1], work)
  }
}

spec fn verse_count(moves: [Move]) -> Int { moves.count(move => move.verse is not none) }
spec fn word_count(moves: [Move]) -> Int { moves.count(move => move.spot is not none) }
