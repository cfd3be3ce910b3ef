// Finds the best readings of a file, by verse and then by word, and the passages that they use.
//
// The two orders can't be judged one after the other, since the passages that suit the words may
// not suit the verses when they're taken together. So this builds whole readings a comment at a
// time, and keeps only the drafts that could still turn out best.
part rule_of_order, proofs/readings

import ./order { Reach }
import ./outlook { Outlook, Position, Spot, at_words }
import ./sources { Passage }

// What one comment could mean.
pub data Candidates {
  work: Size,
  passages: [Passage],
  reaches: [Reach],  // One for each unit of the work.
  verses: [Size],    // The indexes of the verses that it's about, if it has no passages.
}

// Where a comment could be. It has no spot if only its verse is known.
type Place { reach: Reach, spot: Spot? }

fn Candidates.place_of(self, passage: Passage) -> Place {
  Place { reach: @reaches[passage.unit], spot: Spot { start: passage.start, end: passage.end } }
}

// These are made when they're needed, since a file's places can run to gigabytes.
fn Candidates.places(self) -> List<Place> {
  claim result == @possible_places()

  if @passages.is_empty() {
    @verses.map(verse => Place { reach: Reach.of(verse), spot: none })
  } else {
    @passages.map(passage => @place_of(passage))
  }
}

// How many comments are in order.
type Score { by_verse: Int = 0, by_word: Int = 0 }

// A reading of the comments so far. All that matters for the rest is where its chains end.
type Draft {
  score: Score = Score {},
  verse: Size = 0,
  spots: List<Spot?>,  // One for each work, since words in two files have no order.
}

// What a comment adds to the chain of verses, and to its work's chain of words.
pub data Move { work: Size, verse: Size? = none, spot: Spot? = none }

// The search has taken more steps than it was allowed.
pub type TooTangled {}

fn spend(edit steps_left: Int, steps: Int) {
  steps_left -= steps
  if steps_left < 0 { fail TooTangled {} }
}

// Returns the passages of each comment that are in a best reading.
pub fn best_passages(comments: [Candidates], works: Size, max_steps: Int) -> List<List<Passage>> {
  proved require every comment in comments { comment.work < works }
  claim if succeeds { are_among(result, comments) }
  claim if succeeds { keeps_best_readings(result, comments) }

  // The words could nearly always do as well as if the verses didn't matter. The higher the goal
  // is, the fewer drafts there are, so it's only lowered if no reading meets it.
  prospects = Prospects(comments, works)
  first = first_draft(works)
  most = prospects.most_after(first)
  var steps_left = max_steps, shortfall = 0
  loop {
    goal = Score { by_verse: most.by_verse, by_word: most.by_word - shortfall }
    if drafts_toward(goal, comments, copy prospects, edit steps_left) is some(drafts) {
      best = drafts[comments.size].max_by(draft => draft.score.by_word)
        else panic("a reading has met the goal")
      used = used_passages(comments, drafts, works, best.score, edit steps_left)
      prove every moves: List<Move> {
        if is_best(comments, moves) { keeps(used, comments, moves) }
      } by {
        // No reading beats `most` by verse, and `best` is a real reading, so a best one meets both.
        reading_is_bounded(prospects, comments, moves, 0, first)
      }

      return used
    }

    shortfall = 2 * shortfall + 1
  }
}

fn first_draft(works: Size) -> Draft { Draft { spots: List.filled(works, none) } }

// How many of the remaining comments could be in each order, if the others didn't matter.
type Prospects { verses: Outlook, words: List<Outlook> }

fn Prospects.new(comments: [Candidates], works: Size) -> Prospects {
  claim result.words.size == works and result.are_for(comments, 0)

  var verses = Outlook(), words = List.filled(works, Outlook())
  for index, comment in reverse comments {
    invariant words.size == works and foresees_verses(verses, comments, index)
    invariant every work in 0..works { foresees_words(words[work], work, comments, index) }

    places = comment.places()
    verses.add_first(verse_positions(places))
    positions = places.filter_map(place => at_words(place.spot))
    for work in 0..works {
      invariant every each in 0..works {
        foresees_words(words[each], each, comments, if each < work { index } else { index + 1 })
      }

      words[work].add_first(if work == comment.work { positions } else { [] })
    }
  }

  Prospects { verses, words }
}

fn verse_positions(places: [Place]) -> List<Position> {
  claim has_verses(result, places)

  order.verses_in(places.map(place => place.reach)).map(verse => Position.verse(verse))
}

fn Prospects.remove_first(edit self) {
  claim @words.size == (old @words).size
  claim @verses.is_rest_of(old @verses)
  claim every work in 0..@words.size { @words[work].is_rest_of((old @words)[work]) }

  @verses.remove_first()
  for edit each in @words { each.remove_first() }
}

// No reading that starts with this draft scores more, on either count.
fn Prospects.most_after(self, draft: Draft) -> Score {
  claim result.by_verse
    == draft.score.by_verse + @verses.bound(@verses.choices.size, Position.verse(draft.verse))
  claim result.by_word == draft.score.by_word + words_bound(@words, draft.spots, @words.size, 0)

  var by_word = draft.score.by_word
  for work, each in @words { by_word += each.longest_after(at_words(draft.spots[work])) }

  by_verse = draft.score.by_verse + @verses.longest_after(Position.verse(draft.verse))
  Score { by_verse, by_word }
}

fn Score.meets(self, goal: Score) -> Bool {
  @by_verse >= goal.by_verse and @by_word >= goal.by_word
}

// Returns the drafts before each comment and after the last, or none if the goal can't be met.
fn drafts_toward(
  goal: Score,
  comments: [Candidates],
  take prospects: Prospects,
  edit steps_left: Int,
) -> List<List<Draft>>? {
  proved require prospects.are_for(comments, 0)
  proved require every comment in comments { comment.work < prospects.words.size }
  claim if succeeds and result is some(all) {
    all.size == comments.size + 1
      and are_real(all[comments.size], comments, comments.size, (old prospects).words.size)
      and (comments.is_empty() or every draft in all[comments.size] { draft.score.meets(goal) })
      and every moves: List<Move> {
        if scores(comments, moves, goal) { are_traced(all, moves, (old prospects).words.size) }
      }
  }

  works = prospects.words.size
  var all: List<List<Draft>> = [[first_draft(works)]]
  prove is_reading(comments, []) and all[0][0].is_made_by([], works)
  for index, comment in comments {
    invariant all.size == index + 1
      and prospects.words.size == works
      and prospects.are_for(comments, index)
    invariant every moves: List<Move> {
      if scores(comments, moves, goal) { are_traced(all, moves, works) }
    }

    prospects.remove_first()
    prove prospects.are_for(comments, index + 1)
    next = successors(all[index], comment.work, comment.places(), edit steps_left)
    proof successors_are_real(all[index], next, comments, index, works)
    spec tried = next
    drafts = without_outdone(hopeful(next, prospects, goal))
    if drafts.is_empty() { return none }
    prove if index + 1 == comments.size {
      every draft in drafts { draft.score.meets(goal) }
    } by {
      prove every draft in drafts { draft.score.meets(goal) } by {
        nothing_is_left(prospects, comments, draft, works)
      }
    }

    prove every moves: List<Move> {
      if scores(comments, moves, goal) {
        any draft in drafts { draft.matches(moves[..index + 1], works) }
      }
    } by {
      goal_is_traced(all[index], tried, drafts, prospects, comments, moves, index, goal)
    }

    all.push(drafts)
  }

  all
}

// The drafts that could still meet the goal.
fn hopeful(take drafts: List<Draft>, prospects: Prospects, goal: Score) -> List<Draft> {
  claim every draft in result {
    (old drafts).has(draft) and could_meet(draft, prospects, goal)
  }

  claim every draft in old drafts { result.has(draft) or not could_meet(draft, prospects, goal) }

  drafts.retain(draft => prospects.most_after(draft).meets(goal))
  drafts
}

// Goes back from the last comment, with the endings that make one of the drafts a best reading.
// An ending is a draft of the file as it looks in a mirror.
fn used_passages(
  comments: [Candidates],
  drafts: [List<Draft>],
  works: Size,
  best: Score,
  edit steps_left: Int,
) -> List<List<Passage>> {
  proved require every comment in comments { comment.work < works }
  proved require drafts.size == comments.size + 1
  claim if succeeds { are_among(result, comments) }
  claim if succeeds {
    every moves: List<Move> {
      if scores(comments, moves, best) and are_traced(drafts, moves, works) {
        keeps(result, comments, moves)
      }
    }
  }

  var used = List.filled(comments.size, List<Passage>())
  var endings: List<Draft> = [first_draft(works)]
  for index, comment in reverse comments {
    // Some ending is as good as the rest of each best reading.
    invariant every moves: List<Move> {
      if scores(comments, moves, best) and are_traced(drafts, moves, works) {
        trace_rest(endings, moves, index, works)
      }
    }

    invariant every moves: List<Move> {
      if scores(comments, moves, best) and are_traced(drafts, moves, works) {
        every later in index..comments.size { keeps_one(used, comments, moves, later) }
      }
    }

    spec later = endings
    used[index] = comment.passages_between(drafts[index], endings, best, edit steps_left)
    earlier = successors(
      endings,
      comment.work,
      comment.places().map(place => place.mirrored()),
      edit steps_left,
    )
    spec tried = earlier
    endings = without_outdone(completing(earlier, drafts[index], best))
    prove every moves: List<Move> {
      if scores(comments, moves, best) and are_traced(drafts, moves, works) {
        keeps_one(used, comments, moves, index) and trace_rest(endings, moves, index, works)
      }
    } by {
      passage_is_bridged(drafts[index], later, comments, moves, index, works, best)
      rest_is_traced(drafts[index], later, tried, endings, comments, moves, index, works, best)
    }
  }

  used
}

// The passages that join one of the drafts to one of the endings, to make a best reading.
fn Candidates.passages_between(
  self,
  drafts: [Draft],
  endings: [Draft],
  best: Score,
  edit steps_left: Int,
) -> List<Passage> {
  claim if succeeds {
    every passage in result { @passages.has(passage) }
  }

  claim if succeeds {
    every passage in @passages {
      result.has(passage) or not is_bridge(@possible_place(passage), drafts, endings, @work, best)
    }
  }

  gaps =
    drafts.flat_map(draft => endings.filter_map(ending => draft.gap_before(ending, @work, best)))
  spend(edit steps_left, gaps.size * @passages.size)
  @passages.filter(passage => gaps.any(gap => gap.takes(@place_of(passage))))
}

// The endings that make one of the drafts a best reading.
fn completing(take endings: List<Draft>, drafts: [Draft], best: Score) -> List<Draft> {
  claim every ending in old endings {
    result.has(ending) or not completes_one(ending, drafts, best)
  }

  endings.retain(ending => drafts.any(draft => draft.is_completed_by(ending, best)))
  endings
}

// Takes the drafts past one more comment.
fn successors(drafts: [Draft], work: Size, places: [Place], edit steps_left: Int) -> List<Draft> {
  claim if succeeds { are_successors(result, drafts, work, places) }
  claim if succeeds {
    every draft in drafts { outdo_moves(result, draft, work, places) }
  }

  spend(edit steps_left, drafts.size * (drafts.size + places.size))
  var all = List<Draft>()
  for draft in drafts {
    moves = draft.moves(work, places)
    next = moves.map(move => draft.after(move))
    proof moves_give_successors(next, draft, moves, work, places)
    all.append(next)
  }

  all
}

// Leaves out each draft that another is as good as.
fn without_outdone(take drafts: List<Draft>) -> List<Draft> {
  claim are_best_of(result, old drafts)

  var kept = List<Draft>()
  for index, draft in take drafts {
    invariant are_best_of(kept, (old drafts)[..index])

    if kept.any(each => each.is_as_good_as(draft)) { continue }
    kept.retain(each => not draft.is_as_good_as(each))
    kept.push(draft)
  }

  kept
}

// A comment can be in either chain, in both or in neither.
fn Draft.moves(self, work: Size, places: [Place]) -> List<Move> {
  claim are_best_moves(result, self, work, places)

  var moves: List<Move> = [Move { work }]
  for place in places {
    earliest = max(@verse, place.reach.first)
    verse: Size? = if earliest <= place.reach.last { earliest } else { none }
    spot: Spot? = if are_in_order(@spots[work], place.spot) { place.spot } else { none }
    add_move(edit moves, Move { work, verse })
    add_move(edit moves, Move { work, spot })
    add_move(edit moves, Move { work, verse, spot })
  }

  moves
}

fn add_move(edit moves: List<Move>, move: Move) {
  claim every each in moves { each == move or (old moves).has(each) }
  claim every other: Move {
    if move.is_as_good_as(other) or outdo(old moves, other) { outdo(moves, other) }
  }

  if moves.any(each => each.is_as_good_as(move)) { return }
  moves.retain(each => not move.is_as_good_as(each))
  moves.push(move)
}

fn Draft.after(self, move: Move) -> Draft {
  claim result.is_after(self, move)

  var next = copy self
  if move.verse is some(verse) {
    next.verse = verse
    next.score.by_verse += 1
  }

  if move.spot is some(spot) {
    next.spots[move.work] = spot
    next.score.by_word += 1
  }

  next
}

fn Move.is_as_good_as(self, other: Move) -> Bool {
  (@verse is none) == (other.verse is none)
    and (@spot is none) == (other.spot is none)
    and (@verse else 0) <= (other.verse else 0)
    and leaves_as_much_room(@spot, other.spot)
}

fn Draft.is_as_good_as(self, other: Draft) -> Bool {
  @score.by_word >= other.score.by_word
    and @score.by_verse >= other.score.by_verse
    and @verse <= other.verse
    and @spots.size == other.spots.size
    and every work in 0..@spots.size { leaves_as_much_room(@spots[work], other.spots[work]) }
}

// Whether every spot that can follow `other` can follow `spot`.
fn leaves_as_much_room(spot: Spot?, other: Spot?) -> Bool {
  ours = spot else return true
  theirs = other else return false
  ours.start < theirs.start or ours == theirs
}

fn are_in_order(earlier: Spot?, later: Spot?) -> Bool {
  first = earlier else return true
  second = later else return true
  first.start <= second.start and first != second
}

// Whether an ending's chains can follow this draft's, apart from the words of one work.
fn Draft.leads_to(self, ending: Draft, except: Size?) -> Bool {
  claim if @can_join(ending, except) { result }

  @verse <= mirrored(ending.verse) and every work in 0..@spots.size {
    work == except or are_in_order(@spots[work], mirrored_spot(ending.spots[work]))
  }
}

fn Draft.is_completed_by(self, ending: Draft, best: Score) -> Bool {
  @score.by_verse + ending.score.by_verse >= best.by_verse
    and @score.by_word + ending.score.by_word >= best.by_word
    and @leads_to(ending, except: none)
}

// What the comment between a draft and an ending has to do, for the three to be a best reading.
// Each part is none if the comment can be out of that order.
type Gap { verses: Reach?, spots: (Spot?, Spot?)? }

fn Draft.gap_before(self, ending: Draft, work: Size, best: Score) -> Gap? {
  claim every place: Place {
    if place.bridges(self, ending, work, best) { result is some(gap) and gap.takes(place) }
  }

  verses_short = best.by_verse - @score.by_verse - ending.score.by_verse
  words_short = best.by_word - @score.by_word - ending.score.by_word
  if verses_short > 1 or words_short > 1 or not @leads_to(ending, except: work) { return none }

  verses = Reach { first: @verse, last: mirrored(ending.verse) }
  spots = (@spots[work], mirrored_spot(ending.spots[work]))
  Gap {
    verses: if verses_short == 1 { verses } else { none },
    spots: if words_short == 1 or not are_in_order(spots.0, spots.1) { spots } else { none },
  }
}

fn Gap.takes(self, place: Place) -> Bool {
  if @verses is some(verses) {
    if place.reach.last < verses.first or verses.last < place.reach.first { return false }
  }

  (earlier, later) = @spots else return true
  are_in_order(earlier, place.spot) and are_in_order(place.spot, later)
}

// No verse or offset lies beyond this. Counting back from it reverses any file's order, so the code
// that extends a draft can extend an ending too.
const far_end = Size.largest()

fn mirrored(offset: Size) -> Size { far_end - offset }

fn mirrored_spot(spot: Spot?) -> Spot? {
  spot.map(each => Spot { start: mirrored(each.start), end: each.end })
}

fn Place.mirrored(self) -> Place {
  reach = Reach { first: mirrored(@reach.last), last: mirrored(@reach.first) }
  Place { reach, spot: mirrored_spot(@spot) }
}
