// Finds the best readings of a file, by verse and then by word, and the passages that they use.
//
// The two orders can't be judged one after the other, since the passages that suit the words may
// not suit the verses when they're taken together. So this builds whole readings a comment at a
// time, and keeps only the drafts that could still turn out best.
import ./order { Reach, Spot }
import ./outlook { Outlook }
import ./sources { Passage }

// What one comment could mean.
pub data Candidates {
  work: Size,
  passages: [Passage],
  reaches: [Reach],  // One for each unit of the work.
  verses: [Spot],    // The verses that it's about, if it has no passages.
}

// Where a comment could be. It has no spot if only its verse is known.
type Place { reach: Reach, spot: Spot? }

fn Candidates.place_of(self, passage: Passage) -> Place {
  Place { reach: @reaches[passage.unit], spot: Spot { start: passage.start, end: passage.end } }
}

// These are made when they're needed, since a file's places can run to gigabytes.
fn Candidates.places(self) -> List<Place> {
  if @passages.is_empty() {
    @verses.map(verse => Place { reach: Reach.of(verse.start), spot: none })
  } else {
    @passages.map(passage => @place_of(passage))
  }
}

// How many comments are in order.
type Score { by_verse: Int = 0, by_word: Int = 0 }

// A reading of the comments so far. All that matters for the rest is where its chains end.
type Draft {
  score: Score = Score {},
  verse: Size = 0,
  spots: List<Spot?>,  // One for each work, since words in two files have no order.
}

// What a comment adds to the chain of verses, and to its work's chain of words.
type Move { verse: Size? = none, spot: Spot? = none }

// The search has taken more steps than it was allowed.
pub type TooTangled {}

fn spend(edit steps_left: Int, steps: Int) {
  steps_left -= steps
  if steps_left < 0 { fail TooTangled {} }
}

// Returns the passages of each comment that are in a best reading.
pub fn best_passages(comments: [Candidates], works: Size, max_steps: Int) -> List<List<Passage>> {
  claim if succeeds { are_among(result, comments) }

  var verses = Outlook(:allowed), words = List.filled(works, Outlook(:refused))
  for comment in reverse comments {
    places = comment.places()
    verses.add_first(order.verse_spots(places.map(place => place.reach)))
    words[comment.work].add_first(places.filter_map(place => place.spot))
  }

  // The words could nearly always do as well as if the verses didn't matter. The higher the goal
  // is, the fewer drafts there are, so it's only lowered if no reading meets it.
  by_verse = verses.longest_after(none)
  by_word = words.sum(each => each.longest_after(none))
  var steps_left = max_steps, shortfall = 0
  loop {
    goal = Score { by_verse, by_word: by_word - shortfall }
    if drafts_toward(goal, comments, copy verses, copy words, edit steps_left) is some(drafts) {
      return used_passages(comments, drafts, edit steps_left)
    }

    shortfall = 2 * shortfall + 1
  }
}

pub spec fn are_among(used: [List<Passage>], comments: [Candidates]) -> Bool {
  used.size == comments.size and every index in 0..comments.size {
    every passage in used[index] { comments[index].passages.has(passage) }
  }
}

// Returns the drafts before each comment and after the last, or none if the goal can't be met.
fn drafts_toward(
  goal: Score,
  comments: [Candidates],
  take verses: Outlook,
  take words: List<Outlook>,
  edit steps_left: Int,
) -> List<List<Draft>>? {
  var all: List<List<Draft>> = [[Draft { spots: List.filled(words.size, none) }]]
  for index, comment in comments {
    verses.remove_first()
    words[comment.work].remove_first()
    drafts = extended(all[index], comment.work, comment.places(), edit steps_left, draft => {
      draft.could_meet(goal, verses, words)
    })

    if drafts.is_empty() { return none }
    all.push(drafts)
  }

  all
}

fn Draft.could_meet(self, goal: Score, verses: Outlook, words: [Outlook]) -> Bool {
  var by_word = @score.by_word
  for work, spot in @spots { by_word += words[work].longest_after(spot) }
  by_verse = @score.by_verse + verses.longest_after(order.verse_spot(@verse))
  by_verse >= goal.by_verse and by_word >= goal.by_word
}

// Goes back from the last comment, with the endings that make one of the drafts a best reading.
// An ending is a draft of the file as it looks in a mirror.
fn used_passages(
  comments: [Candidates],
  drafts: [List<Draft>],
  edit steps_left: Int,
) -> List<List<Passage>> {
  claim if succeeds { are_among(result, comments) }

  winner = drafts[comments.size].max_by(draft => draft.score.by_word)
    else panic("a reading has met the goal")
  var used = List.filled(comments.size, List<Passage>()), endings = copy drafts[0]
  for index, comment in reverse comments {
    invariant are_among(used, comments)

    gaps = drafts[index].flat_map(draft => {
      endings.filter_map(ending => draft.gap_before(ending, comment.work, winner.score))
    })

    spend(edit steps_left, gaps.size * comment.passages.size)
    used[index] =
      comment.passages.filter(passage => gaps.any(gap => gap.takes(comment.place_of(passage))))
    places = comment.places().map(place => place.mirrored())
    endings = extended(endings, comment.work, places, edit steps_left, ending => {
      drafts[index].any(draft => draft.is_completed_by(ending, winner.score))
    })
  }

  used
}

// Takes the drafts past one more comment. It leaves out any that another does as well as.
fn extended(
  drafts: [Draft],
  work: Size,
  places: [Place],
  edit steps_left: Int,
  is_wanted: fn(Draft) -> Bool,
) -> List<Draft> {
  spend(edit steps_left, drafts.size * (drafts.size + places.size))

  var kept = List<Draft>()
  for draft in drafts {
    for move in draft.moves(work, places) {
      next = draft.after(move, work)
      if not is_wanted(next) or kept.any(each => each.is_as_good_as(next)) { continue }
      kept.retain(each => not next.is_as_good_as(each))
      kept.push(next)
    }
  }

  kept
}

// A comment can be in either chain, in both or in neither.
fn Draft.moves(self, work: Size, places: [Place]) -> List<Move> {
  var moves: List<Move> = [Move {}]
  for place in places {
    verse: Size? = if @verse <= place.reach.last { max(@verse, place.reach.first) } else { none }
    spot: Spot? = if are_in_order(@spots[work], place.spot) { place.spot } else { none }
    add_move(edit moves, Move { verse })
    add_move(edit moves, Move { spot })
    add_move(edit moves, Move { verse, spot })
  }

  moves
}

fn add_move(edit moves: List<Move>, move: Move) {
  if moves.any(each => each.is_as_good_as(move)) { return }
  moves.retain(each => not move.is_as_good_as(each))
  moves.push(move)
}

fn Draft.after(self, move: Move, work: Size) -> Draft {
  var next = copy self
  if move.verse is some(verse) {
    next.verse = verse
    next.score.by_verse += 1
  }

  if move.spot is some(spot) {
    next.spots[work] = spot
    next.score.by_word += 1
  }

  next
}

fn Move.is_as_good_as(self, other: Move) -> Bool {
  (@verse is none) == (other.verse is none)
    and (@spot is none) == (other.spot is none)
    and (@verse else 0) <= (other.verse else 0)
    and leaves_as_much_room(@spot, other.spot)
}

fn Draft.is_as_good_as(self, other: Draft) -> Bool {
  @score.by_word >= other.score.by_word
    and @score.by_verse >= other.score.by_verse
    and @verse <= other.verse
    and every work in 0..@spots.size { leaves_as_much_room(@spots[work], other.spots[work]) }
}

// Whether every spot that can follow `other` can follow `spot`.
fn leaves_as_much_room(spot: Spot?, other: Spot?) -> Bool {
  ours = spot else return true
  theirs = other else return false
  ours.start < theirs.start or ours == theirs
}

fn are_in_order(earlier: Spot?, later: Spot?) -> Bool {
  first = earlier else return true
  second = later else return true
  first.start <= second.start and first != second
}

// Whether an ending's chains can follow this draft's, apart from the words of one work.
fn Draft.leads_to(self, ending: Draft, except: Size? = none) -> Bool {
  @verse <= mirrored(ending.verse) and every work in 0..@spots.size {
    work == except or are_in_order(@spots[work], mirrored_spot(ending.spots[work]))
  }
}

fn Draft.is_completed_by(self, ending: Draft, best: Score) -> Bool {
  @score.by_verse + ending.score.by_verse >= best.by_verse
    and @score.by_word + ending.score.by_word >= best.by_word
    and @leads_to(ending)
}

// What the comment between a draft and an ending has to do, for the three to be a best reading.
// Each part is none if the comment can be out of that order.
type Gap { verses: Reach?, between: (Spot?, Spot?)? }

fn Draft.gap_before(self, ending: Draft, work: Size, best: Score) -> Gap? {
  verses_short = best.by_verse - @score.by_verse - ending.score.by_verse
  words_short = best.by_word - @score.by_word - ending.score.by_word
  if verses_short > 1 or words_short > 1 { return none }
  if not @leads_to(ending, except: if words_short == 1 { work } else { none }) { return none }

  Gap {
    verses: if verses_short == 1 {
      Reach { first: @verse, last: mirrored(ending.verse) }
    } else {
      none
    },
    between: if words_short == 1 {
      (@spots[work], mirrored_spot(ending.spots[work]))
    } else {
      none
    },
  }
}

fn Gap.takes(self, place: Place) -> Bool {
  if @verses is some(verses) {
    if place.reach.last < verses.first or verses.last < place.reach.first { return false }
  }

  (earlier, later) = @between else return true
  are_in_order(earlier, place.spot) and are_in_order(place.spot, later)
}

fn mirrored(offset: Size) -> Size { (1 << 56) - offset }

fn mirrored_spot(spot: Spot?) -> Spot? {
  spot.map(each => Spot { start: mirrored(each.start), end: each.end })
}

fn Place.mirrored(self) -> Place {
  reach = Reach { first: mirrored(@reach.last), last: mirrored(@reach.first) }
  Place { reach, spot: mirrored_spot(@spot) }
}
