// Why the search for the best readings rules none of them out.
//
// Take any best reading. Before each comment, some draft is as good as the reading's start, and
// after it, some ending is as good as the rest. So the gap between those two takes its passage.
part of readings

// ── What the outlooks know

// The outlook has the comments from `first` on.
spec fn foresees_verses(verses: Outlook, comments: [Candidates], first: Int) -> Bool {
  0 <= first
    and verses.choices.size == comments.size - first
    and every index in first..comments.size {
      has_verses(verses.choices[comments.size - 1 - index], comments[index].possible_places())
    }
}

spec fn has_verses(positions: [Position], places: [Place]) -> Bool {
  every place in places {
    every verse: Size {
      if place.reach.first <= verse <= place.reach.last { has_verse(positions, verse) }
    }
  }
}

spec fn has_verse(positions: [Position], verse: Size) -> Bool {
  positions.has(Position.verse(verse))
}

spec fn foresees_words(words: Outlook, work: Int, comments: [Candidates], first: Int) -> Bool {
  0 <= first
    and words.choices.size == comments.size - first
    and every index in first..comments.size {
      comments[index].work != work
        or has_spots(words.choices[comments.size - 1 - index], comments[index].possible_places())
    }
}

spec fn has_spots(positions: [Position], places: [Place]) -> Bool {
  every place in places {
    if place.spot is some(spot) { positions.has(Position.words(spot)) }
  }
}

spec fn Prospects.are_for(self, comments: [Candidates], first: Int) -> Bool {
  foresees_verses(@verses, comments, first)
    and every work in 0..@words.size { foresees_words(@words[work], work, comments, first) }
}

// The total of the first `works` outlooks' bounds, once `skipped` more comments have gone by.
spec fn words_bound(words: [Outlook], spots: [Spot?], works: Int, skipped: Int) -> Int {
  if works <= 0 { return 0 }
  last = words.get(works - 1) else return 0
  spot: Spot? = if works <= spots.size { spots[works - 1] } else { none }
  words_bound(words, spots, works - 1, skipped)
    + last.bound(last.choices.size - skipped, at_words(spot))
}

spec fn could_meet(draft: Draft, prospects: Prospects, goal: Score) -> Bool {
  verses = prospects.verses
  draft.score.by_verse + verses.bound(verses.choices.size, Position.verse(draft.verse))
      >= goal.by_verse
    and draft.score.by_word + words_bound(prospects.words, draft.spots, prospects.words.size, 0)
      >= goal.by_word
}

// ── Drafts and readings

spec fn scores(comments: [Candidates], moves: [Move], goal: Score) -> Bool {
  moves.size == comments.size
    and is_reading(comments, moves)
    and verse_count(moves) >= goal.by_verse
    and word_count(moves) >= goal.by_word
}

// The draft is as good as these moves.
spec fn Draft.matches(self, moves: [Move], works: Int) -> Bool {
  @score.by_verse >= verse_count(moves)
    and @score.by_word >= word_count(moves)
    and @verse <= last_verse(moves)
    and @spots.size == works
    and every work in 0..works { leaves_as_much_room(@spots[work], last_spot(moves, work)) }
}

// The draft is just what these moves make.
spec fn Draft.is_made_by(self, moves: [Move], works: Int) -> Bool {
  @score.by_verse == verse_count(moves)
    and @score.by_word == word_count(moves)
    and @verse == last_verse(moves)
    and @spots.size == works
    and every work in 0..works { @spots[work] == last_spot(moves, work) }
}

spec fn Draft.is_real(self, comments: [Candidates], count: Int, works: Int) -> Bool {
  any moves: List<Move> {
    moves.size == count and is_reading(comments, moves) and @is_made_by(moves, works)
  }
}

spec fn are_real(drafts: [Draft], comments: [Candidates], count: Int, works: Int) -> Bool {
  every draft in drafts { draft.is_real(comments, count, works) }
}

spec fn are_traced(all: [List<Draft>], moves: [Move], works: Int) -> Bool {
  all.size <= moves.size + 1 and every index in 0..all.size {
    any draft in all[index] { draft.matches(moves[..index], works) }
  }
}

// ── One comment

spec fn Draft.can_make(self, move: Move, work: Size, places: [Place]) -> Bool {
  move.work == work
    and is_offered(places, move)
    and can_come_after(move, @verse, if work < @spots.size { @spots[work] } else { none })
}

spec fn outdo(moves: [Move], move: Move) -> Bool {
  any each in moves { each.is_as_good_as(move) }
}

spec fn are_best_moves(moves: [Move], draft: Draft, work: Size, places: [Place]) -> Bool {
  (every move in moves { draft.can_make(move, work, places) }) and every move: Move {
    if draft.can_make(move, work, places) { outdo(moves, move) }
  }
}

spec fn Draft.is_after(self, draft: Draft, move: Move) -> Bool {
  @score.by_verse == draft.score.by_verse + (if move.verse is none { 0 } else { 1 })
    and @score.by_word == draft.score.by_word + (if move.spot is none { 0 } else { 1 })
    and @verse == (move.verse else draft.verse)
    and @spots.size == draft.spots.size
    and every work in 0..@spots.size {
      @spots[work]
        == if work == move.work and move.spot is not none { move.spot } else { draft.spots[work] }
    }
}

// The draft is as good as another one would be after this move.
spec fn Draft.outdoes(self, draft: Draft, move: Move) -> Bool {
  @score.by_verse >= draft.score.by_verse + (if move.verse is none { 0 } else { 1 })
    and @score.by_word >= draft.score.by_word + (if move.spot is none { 0 } else { 1 })
    and @verse <= (move.verse else draft.verse)
    and @spots.size == draft.spots.size
    and every work in 0..@spots.size {
      leaves_as_much_room(
        @spots[work],
        if work == move.work and move.spot is not none { move.spot } else { draft.spots[work] },
      )
    }
}

spec fn Draft.succeeds_to(self, draft: Draft, work: Size, places: [Place]) -> Bool {
  any move: Move {
    draft.can_make(move, work, places) and @is_after(draft, move)
  }
}

spec fn are_successors(next: [Draft], drafts: [Draft], work: Size, places: [Place]) -> Bool {
  every each in next {
    any draft in drafts { each.succeeds_to(draft, work, places) }
  }
}

spec fn outdo_moves(next: [Draft], draft: Draft, work: Size, places: [Place]) -> Bool {
  every move: Move {
    if draft.can_make(move, work, places) {
      any each in next { each.outdoes(draft, move) }
    }
  }
}

spec fn are_best_of(kept: [Draft], drafts: [Draft]) -> Bool {
  (every each in kept { drafts.has(each) }) and every draft in drafts {
    any each in kept { each.is_as_good_as(draft) }
  }
}

proof fn moves_give_successors(
  next: [Draft],
  draft: Draft,
  moves: [Move],
  work: Size,
  places: [Place],
) {
  require are_best_moves(moves, draft, work, places), next.size == moves.size
  require every index in 0..moves.size { next[index].is_after(draft, moves[index]) }
  claim every each in next { each.succeeds_to(draft, work, places) }
  claim outdo_moves(next, draft, work, places)
}

proof fn successors_are_real(
  drafts: [Draft],
  next: [Draft],
  comments: [Candidates],
  index: Int,
  works: Size,
) {
  require 0 <= index < comments.size,
    comments.size <= 1 << 48,
    comments[index].work < works,
    are_real(drafts, comments, index, works)
  require are_successors(next, drafts, comments[index].work, comments[index].possible_places())
  claim are_real(next, comments, index + 1, works)

  prove every each in next { each.is_real(comments, index + 1, works) } by {
    prove every draft in drafts {
      if each.succeeds_to(draft, comments[index].work, comments[index].possible_places()) {
        each.is_real(comments, index + 1, works)
      }
    } by {
      prove every moves: List<Move> {
        if moves.size == index and is_reading(comments, moves) and draft.is_made_by(moves, works) {
          each.is_real(comments, index + 1, works)
        }
      } by {
        prove every move: Move {
          if draft.can_make(move, comments[index].work, comments[index].possible_places())
              and each.is_after(draft, move) {
            each.is_real(comments, index + 1, works)
          }
        } by {
          prove (moves + [move])[..index] == moves
        }
      }
    }
  }
}

// Each move of a reading is one that its comment has, and follows the moves before it.
proof fn move_is_valid(comments: [Candidates], moves: [Move], index: Int) {
  require is_reading(comments, moves), 0 <= index < moves.size
  claim index < comments.size and moves[index].work == comments[index].work
  claim is_offered(comments[index].possible_places(), moves[index])
  claim can_come_after(
    moves[index],
    last_verse(moves[..index]),
    last_spot(moves[..index], moves[index].work),
  )
  decreases moves.size

  if index < moves.size - 1 { move_is_valid(comments, moves[..moves.size - 1], index) }
}

proof fn verses_are_bounded(
  verses: Outlook,
  comments: [Candidates],
  first: Int,
  moves: [Move],
  index: Int,
  verse: Size,
) {
  require foresees_verses(verses, comments, first),
    moves.size == comments.size,
    is_reading(comments, moves)
  require first <= index <= moves.size, verse <= last_verse(moves[..index])
  claim verse_count(moves[index..]) <= verses.bound(moves.size - index, Position.verse(verse))
  decreases moves.size - index

  if index < moves.size {
    move_is_valid(comments, moves, index)
    spec next = moves[index].verse else verse
    verses_are_bounded(verses, comments, first, moves, index + 1, next)
    outlook.bound_rises(verses, moves.size - index - 1, Position.verse(verse), Position.verse(next))
  }
}

spec fn words_in(moves: [Move], work: Int) -> Int {
  moves.count(move => move.work == work and move.spot is not none)
}

spec fn words_below(moves: [Move], works: Int) -> Int {
  moves.count(move => move.work < works and move.spot is not none)
}

proof fn one_work_is_bounded(
  words: Outlook,
  work: Int,
  comments: [Candidates],
  first: Int,
  moves: [Move],
  index: Int,
  spot: Spot?,
) {
  require foresees_words(words, work, comments, first),
    moves.size == comments.size,
    is_reading(comments, moves)
  require first <= index <= moves.size, leaves_as_much_room(spot, last_spot(moves[..index], work))
  claim words_in(moves[index..], work) <= words.bound(moves.size - index, at_words(spot))
  decreases moves.size - index

  if index < moves.size {
    move_is_valid(comments, moves, index)
    spec counts = moves[index].work == work and moves[index].spot is not none
    spec next = if counts { moves[index].spot } else { spot }
    one_work_is_bounded(words, work, comments, first, moves, index + 1, next)
    outlook.bound_rises(words, moves.size - index - 1, at_words(spot), at_words(next))
  }
}

proof fn words_are_bounded(
  prospects: Prospects,
  comments: [Candidates],
  moves: [Move],
  index: Int,
  draft: Draft,
  works: Int,
) {
  require prospects.are_for(comments, index),
    moves.size == comments.size,
    is_reading(comments, moves)
  require 0 <= index <= moves.size,
    draft.matches(moves[..index], prospects.words.size),
    0 <= works <= prospects.words.size
  claim words_below(moves[index..], works) <= words_bound(prospects.words, draft.spots, works, 0)
  decreases works

  if works > 0 {
    words_are_bounded(prospects, comments, moves, index, draft, works - 1)
    one_work_is_bounded(
      prospects.words[works - 1],
      works - 1,
      comments,
      index,
      moves,
      index,
      draft.spots[works - 1],
    )
  }
}

// A draft that's as good as the start of a reading could score as much as the whole of it.
proof fn reading_is_bounded(
  prospects: Prospects,
  comments: [Candidates],
  moves: [Move],
  index: Int,
  draft: Draft,
) {
  require prospects.are_for(comments, index),
    moves.size == comments.size,
    is_reading(comments, moves)
  require 0 <= index <= moves.size, draft.matches(moves[..index], prospects.words.size)
  require every comment in comments { comment.work < prospects.words.size }
  claim verse_count(moves)
    <= draft.score.by_verse
      + prospects.verses.bound(prospects.verses.choices.size, Position.verse(draft.verse))

  claim word_count(moves)
    <= draft.score.by_word + words_bound(prospects.words, draft.spots, prospects.words.size, 0)

  verses_are_bounded(prospects.verses, comments, index, moves, index, draft.verse)
  words_are_bounded(prospects, comments, moves, index, draft, prospects.words.size)
  prove every at in 0..moves.size { moves[at].work < prospects.words.size } by {
    move_is_valid(comments, moves, at)
  }

  prove words_below(moves[index..], prospects.words.size) == word_count(moves[index..])
}

proof fn goal_is_traced(
  drafts: [Draft],
  next: [Draft],
  kept: [Draft],
  prospects: Prospects,
  comments: [Candidates],
  moves: [Move],
  index: Int,
  goal: Score,
) {
  require 0 <= index < comments.size,
    scores(comments, moves, goal),
    prospects.are_for(comments, index + 1)
  require every comment in comments { comment.work < prospects.words.size }
  require any draft in drafts { draft.matches(moves[..index], prospects.words.size) }
  require every draft in drafts {
    outdo_moves(next, draft, comments[index].work, comments[index].possible_places())
  }

  require every draft in next {
    if could_meet(draft, prospects, goal) {
      any each in kept { each.is_as_good_as(draft) }
    }
  }

  claim any draft in kept { draft.matches(moves[..index + 1], prospects.words.size) }

  spec works = prospects.words.size
  move_is_valid(comments, moves, index)
  prove moves[..index + 1][..index] == moves[..index]
  if drafts.first_where(each => each.matches(moves[..index], works)) is some(draft) {
    prove draft.can_make(moves[index], comments[index].work, comments[index].possible_places())
    if next.first_where(each => each.outdoes(draft, moves[index])) is some(after) {
      prove after.matches(moves[..index + 1], works)
      reading_is_bounded(prospects, comments, moves, index + 1, after)
      prove could_meet(after, prospects, goal)
      if kept.first_where(each => each.is_as_good_as(after)) is some(better) {
        prove better.matches(moves[..index + 1], works)
      }
    }
  }
}

// ── Endings

spec fn first_verse(moves: [Move], from: Int) -> Size {
  decreases max(moves.size - from, 0)

  move = moves.get(from) else return far_end
  move.verse else first_verse(moves, from + 1)
}

spec fn first_spot(moves: [Move], from: Int, work: Int) -> Spot? {
  decreases max(moves.size - from, 0)

  move = try moves.get(from)
  if move.work == work and move.spot is not none {
    move.spot
  } else {
    first_spot(moves, from + 1, work)
  }
}

// The ending is as good as the moves from this one on.
spec fn Draft.matches_rest(self, moves: [Move], from: Int, works: Int) -> Bool {
  0 <= from <= moves.size
    and @score.by_verse >= verse_count(moves[from..])
    and @score.by_word >= word_count(moves[from..])
    and @verse <= mirrored(first_verse(moves, from))
    and @spots.size == works
    and every work in 0..works {
      leaves_as_much_room(@spots[work], mirrored_spot(first_spot(moves, from, work)))
    }
}

spec fn trace_rest(endings: [Draft], moves: [Move], from: Int, works: Int) -> Bool {
  any ending in endings { ending.matches_rest(moves, from, works) }
}

spec fn Draft.can_join(self, ending: Draft, except: Size?) -> Bool {
  @verse <= mirrored(ending.verse)
    and @spots.size == ending.spots.size
    and every work in 0..@spots.size {
      work == except or are_in_order(@spots[work], mirrored_spot(ending.spots[work]))
    }
}

spec fn completes_one(ending: Draft, drafts: [Draft], best: Score) -> Bool {
  any draft in drafts {
    draft.score.by_verse + ending.score.by_verse >= best.by_verse
      and draft.score.by_word + ending.score.by_word >= best.by_word
      and draft.can_join(ending, none)
  }
}

// With a comment at this place between them, the draft and the ending score as much as the best.
spec fn Place.bridges(self, draft: Draft, ending: Draft, work: Size, best: Score) -> Bool {
  if work >= draft.spots.size or not draft.can_join(ending, work) { return false }
  verses = draft.score.by_verse + ending.score.by_verse
  words = draft.score.by_word + ending.score.by_word
  earlier = draft.spots[work]
  later = mirrored_spot(ending.spots[work])
  fits_verses = @reach.last >= draft.verse and @reach.first <= mirrored(ending.verse)
  fits_words = are_in_order(earlier, @spot) and are_in_order(@spot, later)
  (verses >= best.by_verse or (verses + 1 >= best.by_verse and fits_verses))
    and ((words >= best.by_word and are_in_order(earlier, later))
      or (words + 1 >= best.by_word and fits_words))
}

spec fn is_bridge(
  place: Place,
  drafts: [Draft],
  endings: [Draft],
  work: Size,
  best: Score,
) -> Bool {
  any draft in drafts {
    any ending in endings { place.bridges(draft, ending, work, best) }
  }
}

proof fn halves_are_in_order(comments: [Candidates], moves: [Move], index: Int, work: Int) {
  require is_reading(comments, moves), 0 <= index <= moves.size
  claim last_verse(moves[..index]) <= first_verse(moves, index)
  claim are_in_order(last_spot(moves[..index], work), first_spot(moves, index, work))
  decreases moves.size - index

  if index < moves.size {
    move_is_valid(comments, moves, index)
    halves_are_in_order(comments, moves, index + 1, work)
  }
}

proof fn halves_bridge(
  draft: Draft,
  ending: Draft,
  place: Place,
  comments: [Candidates],
  moves: [Move],
  index: Int,
  works: Size,
  best: Score,
) {
  require scores(comments, moves, best), 0 <= index < moves.size, comments[index].work < works
  require draft.matches(moves[..index], works),
    ending.matches_rest(moves, index + 1, works),
    place.offers(moves[index])
  claim place.bridges(draft, ending, comments[index].work, best)

  spec work = comments[index].work
  move_is_valid(comments, moves, index)
  halves_are_in_order(comments, moves, index + 1, work)
  prove every each in 0..works {
    (each == work and moves[index].spot is not none)
      or are_in_order(draft.spots[each], mirrored_spot(ending.spots[each]))
  } by {
    halves_are_in_order(comments, moves, index + 1, each)
  }
}

proof fn passage_is_bridged(
  drafts: [Draft],
  endings: [Draft],
  comments: [Candidates],
  moves: [Move],
  index: Int,
  works: Size,
  best: Score,
) {
  require scores(comments, moves, best), 0 <= index < moves.size, comments[index].work < works
  require any draft in drafts { draft.matches(moves[..index], works) }
  require trace_rest(endings, moves, index + 1, works)
  claim every place: Place {
    if place.offers(moves[index]) {
      is_bridge(place, drafts, endings, comments[index].work, best)
    }
  }

  if drafts.first_where(each => each.matches(moves[..index], works)) is some(draft)
      and endings.first_where(each => each.matches_rest(moves, index + 1, works)) is some(ending) {
    prove every place: Place {
      if place.offers(moves[index]) { place.bridges(draft, ending, comments[index].work, best) }
    } by {
      halves_bridge(draft, ending, place, comments, moves, index, works, best)
    }
  }
}

spec fn Move.mirrored(self) -> Move {
  Move {
    work: @work,
    verse: if @verse is some(verse) { mirrored(verse) } else { none },
    spot: mirrored_spot(@spot),
  }
}

proof fn ending_takes_move(
  ending: Draft,
  comments: [Candidates],
  moves: [Move],
  index: Int,
  works: Size,
) {
  require is_reading(comments, moves),
    0 <= index < moves.size,
    moves.size == comments.size,
    comments[index].work < works
  require ending.matches_rest(moves, index + 1, works)
  claim ending.can_make(
    moves[index].mirrored(),
    comments[index].work,
    comments[index].possible_places().map(place => place.mirrored()),
  )
  claim every after: Draft {
    if after.outdoes(ending, moves[index].mirrored()) { after.matches_rest(moves, index, works) }
  }

  move_is_valid(comments, moves, index)
  halves_are_in_order(comments, moves, index + 1, moves[index].work)
}

proof fn halves_complete(
  draft: Draft,
  ending: Draft,
  comments: [Candidates],
  moves: [Move],
  index: Int,
  works: Size,
  best: Score,
) {
  require scores(comments, moves, best), 0 <= index <= moves.size
  require draft.matches(moves[..index], works), ending.matches_rest(moves, index, works)
  claim draft.can_join(ending, none)
  claim draft.score.by_verse + ending.score.by_verse >= best.by_verse
    and draft.score.by_word + ending.score.by_word >= best.by_word

  halves_are_in_order(comments, moves, index, 0)
  prove every each in 0..works {
    are_in_order(draft.spots[each], mirrored_spot(ending.spots[each]))
  } by {
    halves_are_in_order(comments, moves, index, each)
  }
}

proof fn rest_is_traced(
  drafts: [Draft],
  endings: [Draft],
  next: [Draft],
  kept: [Draft],
  comments: [Candidates],
  moves: [Move],
  index: Int,
  works: Size,
  best: Score,
) {
  require scores(comments, moves, best), 0 <= index < moves.size, comments[index].work < works
  require any draft in drafts { draft.matches(moves[..index], works) }
  require trace_rest(endings, moves, index + 1, works)
  require every ending in endings {
    outdo_moves(
      next,
      ending,
      comments[index].work,
      comments[index].possible_places().map(place => place.mirrored()),
    )
  }

  require every ending in next {
    if completes_one(ending, drafts, best) {
      any each in kept { each.is_as_good_as(ending) }
    }
  }

  claim trace_rest(kept, moves, index, works)

  if drafts.first_where(each => each.matches(moves[..index], works)) is some(draft)
      and endings.first_where(each => each.matches_rest(moves, index + 1, works)) is some(ending) {
    ending_takes_move(ending, comments, moves, index, works)
    if next.first_where(each => each.outdoes(ending, moves[index].mirrored())) is some(after) {
      halves_complete(draft, after, comments, moves, index, works, best)
      prove completes_one(after, drafts, best)
      if kept.first_where(each => each.is_as_good_as(after)) is some(better) {
        prove better.matches_rest(moves, index, works)
      }
    }
  }
}

// After the last comment, a draft can't score any more.
proof fn nothing_is_left(prospects: Prospects, comments: [Candidates], draft: Draft, works: Int) {
  require prospects.are_for(comments, comments.size), 0 <= works <= prospects.words.size
  claim prospects.verses.bound(0, Position.verse(draft.verse)) == 0
  claim words_bound(prospects.words, draft.spots, works, 0) == 0
  decreases works

  if works > 0 { nothing_is_left(prospects, comments, draft, works - 1) }
}
