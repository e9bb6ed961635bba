// The arithmetic of a contest that's still coming in. Contestants are known by their positions in
// the list of scores.

import ./quiz { Quiz, line_is_on_top }

part proofs/tally

pub type Points = Int where it >= 0

// What's still to be won. Each point in a pot may go to anyone, or to nobody. In a quiz, everyone
// has points of their own to win.
pub type Remaining = pot(Points) | quiz(Quiz)

pub fn Remaining.is_for(self, contestants: Size) -> Bool {
  self is not :quiz(quiz) or quiz.sheets.size == contestants
}

// Returns the most that `who` can still gain.
pub fn Remaining.room(self, who: Size) -> Points {
  match self {
    :pot(points) => points
    :quiz(quiz) => quiz.rooms[who]
  }
}

pub type Tally { pub readonly scores: List<Points>, pub readonly remaining: Remaining }
  claim @remaining.is_for(@scores.size)

  // No finish has a score that's too large to hold.
  claim every who, score in @scores { score + @remaining.room(who) <= Int.max_value() }

// Everyone's final score. This and the other specs say what the code has to mean.
pub spec data Finish { scores: List<Int> }

// A contest can end in any way in which nobody loses points, and no more are won than remain: by
// everyone together from a pot, or by each contestant in a quiz.
pub spec fn Tally.allows(self, finish: Finish) -> Bool {
  finish.scores.size == @scores.size
    and (every who in 0..@scores.size { finish.scores[who] >= @scores[who] })
    and match @remaining {
      :pot(points) => finish.scores.sum() <= @scores.sum() + points
      :quiz(quiz) => every who in 0..@scores.size {
        finish.scores[who] <= @scores[who] + score_of(quiz.rooms, who)
      }
    }
}

pub spec fn Finish.place(self, who: Int) -> Int {
  1 + @scores.count(score => score > score_of(@scores, who))
}

pub spec fn score_of(scores: [Int], who: Int) -> Int { scores.get(who) else 0 }

pub spec fn Tally.can_finish(self, who: Int, place: Int) -> Bool {
  any finish: Finish { @allows(finish) and finish.place(who) == place }
}

// Every way that `self` can end is a way that `earlier` could have.
pub spec fn Tally.narrows(self, earlier: Tally) -> Bool {
  @scores.size == earlier.scores.size and every finish: Finish {
    if @allows(finish) { earlier.allows(finish) }
  }
}

// Returns none if a score could grow too large to hold.
pub fn Tally.new(scores: [Points], take remaining: Remaining) -> Tally? {
  require remaining.is_for(scores.size)
  claim (result is none)
    == any who in 0..scores.size { scores[who] + remaining.room(who) > Int.max_value() }

  claim if result is some(tally) { tally.scores == scores and tally.remaining == remaining }

  for who, score in scores {
    if score > Int.max_value() - remaining.room(who) { return none }
  }

  Tally { scores: copy scores, remaining }
}

// Returns the highest score that each contestant can still reach.
pub fn Tally.bests(self) -> List<Points> {
  claim result.size == @scores.size
  claim every who, best in result { best == @scores[who] + @remaining.room(who) }

  List.filled_by(@scores.size, who => Points(@scores[who] + @remaining.room(who)))
}

// Returns the place that `who` holds now. Contestants who are level share the better place.
pub fn Tally.place(self, who: Size) -> Int {
  require who < @scores.size
  claim result == Finish { scores: @scores }.place(who)

  1 + @scores.count(score => score > @scores[who])
}

// Returns the contestants from the highest score to the lowest.
pub fn Tally.ranking(self) -> List<Size> {
  claim is_permutation(result, range_list(0, @scores.size))
  claim is_ranked(@scores, result)

  rank(@scores)
}

fn rank(scores: [Points]) -> List<Size> {
  claim is_permutation(result, range_list(0, scores.size))
  claim is_ranked(scores, result)

  everyone = List.filled_by(scores.size, who => Size(who))
  prove everyone == range_list(0, scores.size)
  everyone.sorted_by(who => -scores[who])
}

// Returns the contestants in the top `places` places, best first.
pub fn Tally.within(self, places: Int) -> List<Size> {
  require places >= 1

  // It has each of them once, and nobody else.
  claim every who in result { who < @scores.size }
  claim every who in 0..@scores.size {
    result.has(who) == (Finish { scores: @scores }.place(who) <= places)
  }

  claim result.all_distinct(who => who)
  claim is_ranked(@scores, result)

  ranking = @ranking()
  proof ranking_has_everyone(@scores, ranking)
  prove every who in 0..@scores.size {
    (Finish { scores: @scores }.place(who) <= places)
      == makes_the_cut(@scores, ranking, places, who)
  } by {
    cut_decides(@scores, ranking, places, who)
  }

  last = ranking.get(places - 1) else return ranking
  ranking.filter(who => @scores[who] >= @scores[last])
}

// Returns the contestant who is in front alone, if there is one.
pub fn Tally.leader(self) -> Size? {
  claim if result is some(who) { who < @scores.size }
  claim every who in 0..@scores.size {
    (result == who)
      == every other in 0..@scores.size { other == who or @scores[other] < @scores[who] }
  }

  if @within(1) is [leader] { leader } else { none }
}

// Returns an item for each place, starting with first. It's the fewest of the remaining points that
// would leave `who` in that place, or none if no finish does. In a quiz, only their own points are
// counted. Ties can leave gaps: someone just behind a pack of three can reach first place with a
// point, but not second.
pub fn Tally.wash(self, who: Size) -> List<Points?> {
  require who < @scores.size

  // The wash covers every finish, and nothing else.
  claim result.size == @scores.size
  claim every index, price in result { (price is not none) == @can_finish(who, index + 1) }

  match @remaining {
    :pot(points) => @wash_from_pot(who, points)
    :quiz(_) => @wash_in_quiz(who)
  }
}

fn Tally.wash_from_pot(self, who: Size, pot: Points) -> List<Points?> {
  proved require who < @scores.size and @remaining == :pot(pot)
  claim result.size == @scores.size
  claim every index, price in result { (price is not none) == @can_finish(who, index + 1) }

  own = @scores[who]
  ranking = @ranking()
  rivals = ranking.filter(other => other != who)
  proof ranking_gives_rivals(@scores, who, ranking)

  // The cheapest way to finish behind exactly `ahead` rivals is to draw level with the next one, at
  // the score `level`, while the strongest rivals get the points that they lack to pass it.
  var wash = List<Points?>(), level = Int.max_value(), lacking: i128 = 0
  for ahead in 0..rivals.size + 1 {
    invariant wash.size == ahead
    invariant if ahead > 0 { level == level_for(@scores, who, rivals, ahead - 1) }
    invariant if ahead > 0 { lacking == lack(@scores, rivals[..ahead - 1], level) }

    proof lack_step(@scores, who, rivals, ahead)
    next_level = if ahead < rivals.size { max(own, @scores[rivals[ahead]]) } else { own }
    if ahead == 0 or next_level < level {
      lacking = 0
    } else {
      lacking += max(0, i128(level) + 1 - @scores[rivals[ahead - 1]])
    }

    level = next_level
    price = lacking + (level - own)
    proof price_decides(self, pot, who, rivals, ahead)
    wash.push(if price <= pot { Points(price) } else { none })
  }

  wash
}

fn Tally.wash_in_quiz(self, who: Size) -> List<Points?> {
  proved require who < @scores.size and @remaining is :quiz(_)
  claim result.size == @scores.size
  claim every index, price in result { (price is not none) == @can_finish(who, index + 1) }

  own = @scores[who]
  bests = @bests()
  rivals = @ranking().filter(other => other != who)
  threats = rank(bests).filter(other => other != who)
  proof ranking_gives_rivals(@scores, who, @ranking())
  proof ranking_gives_rivals(bests, who, rank(bests))

  // To finish behind exactly `ahead` rivals, `who` has to draw level with the next one, at the
  // score `level`, and that many have to be able to pass it. A higher score would only leave fewer.
  var wash = List<Points?>()
  for ahead in 0..rivals.size + 1 {
    // Each turn settles one place, and needs nothing from the turns before.
    invariant wash.size == ahead
    invariant every index, price in wash { (price is not none) == @can_finish(who, index + 1) }

    proof level_decides(self, bests, who, rivals, threats, ahead)
    level = if ahead < rivals.size { max(own, @scores[rivals[ahead]]) } else { own }
    is_open = level <= bests[who] and (ahead == 0 or bests[threats[ahead - 1]] > level)
    wash.push(if is_open { Points(level - own) } else { none })
  }

  wash
}

// Points for one contestant, or for nobody if they went unclaimed.
pub data Award { to: Size?, points: Points }

pub data TooManyPoints { remaining: Points }

pub spec fn won(awards: [Award], who: Int) -> Int {
  awards.sum(award => if award.to == who { award.points } else { 0 })
}

pub spec fn spent(awards: [Award]) -> Int { awards.sum(award => award.points) }

pub spec fn Remaining.accepts(self, awards: [Award]) -> Bool {
  match self {
    :pot(points) => spent(awards) <= points
    :quiz(quiz) => quiz.accepts(awards)
  }
}

// This is what's left of `before` once the awards have come out of it.
pub spec fn Remaining.follows(self, before: Remaining, awards: [Award]) -> Bool {
  match before {
    :pot(points) => self is :pot(left) and left == points - spent(awards)
    :quiz(was) => self is :quiz(now) and now.follows(was, awards)
  }
}

// Counts all of the awards, or fails and counts none of them.
pub fn Tally.add(edit self, awards: [Award]) {
  require awards.all(award => award.to is not some(who) or who < @scores.size)

  claim succeeds == (old @remaining).accepts(awards)
  claim if fails { self == old self }
  claim if succeeds { @remaining.follows(old @remaining, awards) }
  claim if succeeds {
    every who, score in @scores { score == (old @scores)[who] + won(awards, who) }
  }

  claim @narrows(old self)
  claim never panics

  match edit @remaining {
    :pot(points) => {
      spending = awards.sum(award => i128(award.points))
      if spending > points { fail TooManyPoints { remaining: points } }
      points -= Points(spending)
    }
    :quiz(quiz) => quiz.mark(awards)
  }

  prove every who in 0..@scores.size {
    @remaining.room(who) + won(awards, who) <= (old @remaining).room(who)
  }

  for at, award in awards {
    invariant every who, score in @scores { score == (old @scores)[who] + won(awards[..at], who) }
    invariant @scores.sum() <= (old @scores).sum() + spent(awards[..at])

    if award.to is some(who) { @scores[who] += award.points }
  }
}

// This is what counting the awards makes of `before`.
pub spec fn Tally.follows(self, before: Tally, awards: [Award]) -> Bool {
  before.remaining.accepts(awards)
    and @remaining.follows(before.remaining, awards)
    and @scores.size == before.scores.size
    and every who, score in @scores { score == before.scores[who] + won(awards, who) }
}

// Takes back the awards that were counted last.
pub fn Tally.take_back(edit self, awards: [Award]) {
  proved require any before: Tally { @follows(before, awards) }
  claim every before: Tally {
    if (old self).follows(before, awards) { self == before }
  }

  for at, award in awards {
    invariant every who, score in @scores { score == (old @scores)[who] - won(awards[..at], who) }

    if award.to is some(who) { @scores[who] -= award.points }
  }

  match edit @remaining {
    :pot(points) => points += awards.sum(award => award.points)
    :quiz(quiz) => quiz.unmark(awards)
  }
}

pub type Question = winner | top_three | whole_order

// All that the question asks about one contestant's place. Sharing first place is winning.
pub spec fn Question.answer(self, place: Int) -> Int {
  match self {
    :winner => if place == 1 { 1 } else { 0 }
    :top_three => if place is 1 | 2 | 3 { 1 } else { 0 }
    :whole_order => place
  }
}

// The question can no longer change its answer: however the contest ends, it's the one it has now.
pub spec fn Tally.is_certain(self, question: Question) -> Bool {
  every who in 0..@scores.size { @is_certain_of(who, question) }
}

pub spec fn Tally.is_certain_of(self, who: Int, question: Question) -> Bool {
  now = Finish { scores: @scores }
  every finish: Finish {
    if @allows(finish) {
      question.answer(finish.place(who)) == question.answer(now.place(who))
    }
  }
}

// Returns true if finishing in one of these places and not the other would change the answer.
fn Question.tells_apart(self, place: Int, other: Int) -> Bool {
  match self {
    :winner => (place == 1) != (other == 1)
    :top_three => (place <= 3) != (other <= 3)
    :whole_order => place != other
  }
}

pub fn Tally.is_settled(self, question: Question) -> Bool {
  claim result == @is_certain(question)

  // A wash is too slow to work out for everyone in a crowd. But `who` can't finish ahead of those
  // who are out of their reach, or behind any but those who can pass them, and those are quick to
  // count. Only if that leaves the answer open is their wash needed.
  bests = @bests()
  sorted_scores = @scores.sorted()
  sorted_bests = bests.sorted()
  for who, score in @scores {
    invariant every earlier in 0..who { @is_certain_of(earlier, question) }

    out_of_reach = count_over(sorted_scores, bests[who])
    can_pass = count_over(sorted_bests, score) - if bests[who] > score { 1 } else { 0 }
    proof place_is_bounded(self, bests, who, out_of_reach, can_pass)
    if question.tells_apart(1 + out_of_reach, 1 + can_pass) and @is_in_doubt(who, question) {
      return false
    }
  }

  true
}

fn count_over(sorted: [Points], level: Points) -> Int {
  proved require sorted.is_sorted()
  claim result == sorted.count(score => score > level)

  sorted.size - sorted.partition_point(score => score <= level)
}

fn Tally.is_in_doubt(self, who: Size, question: Question) -> Bool {
  require who < @scores.size

  claim result == not @is_certain_of(who, question)

  place = @place(who)
  proof places_decide(self, who, question)
  for index, price in @wash(who) {
    if price is not none and question.tells_apart(place, index + 1) { return true }
  }

  false
}

// Once a question is certain it stays so, with the same answer.
pub proof fn certainty_lasts(earlier: Tally, later: Tally, question: Question) {
  require later.narrows(earlier), earlier.is_certain(question)
  claim later.is_certain(question)
  claim every who in 0..later.scores.size {
    question.answer(Finish { scores: later.scores }.place(who))
      == question.answer(Finish { scores: earlier.scores }.place(who))
  }
}

// Those who are named once a question is certain are the ones that every finish would name.
pub proof fn names_hold(tally: Tally, finish: Finish, who: Size) {
  require tally.allows(finish), who < tally.scores.size
  claim if tally.is_certain(:winner) { tally.within(1).has(who) == (finish.place(who) == 1) }
  claim if tally.is_certain(:top_three) { tally.within(3).has(who) == (finish.place(who) <= 3) }
}

// A wash always has the place that's held now, and has no other just when that one is certain.
pub proof fn set_when_one_place_is_left(tally: Tally, who: Size) {
  require who < tally.scores.size
  claim tally.can_finish(who, tally.place(who)) and 1 <= tally.place(who) <= tally.scores.size
  claim (tally.wash(who).count(price => price is not none) == 1)
    == tally.is_certain_of(who, :whole_order)

  places_decide(tally, who, :whole_order)
}

// The scores that someone could finish on run from what they have to that plus all they can gain.
pub proof fn scores_in_reach(tally: Tally, who: Size, score: Int) {
  require who < tally.scores.size
  claim (any finish: Finish {
    tally.allows(finish) and score_of(finish.scores, who) == score
  }) == (tally.scores[who] <= score <= tally.scores[who] + tally.remaining.room(who))

  spec lone_gain = Finish { scores: tally.scores.map(own => Int(own)).with_item_at(who, score) }
  prove if tally.scores[who] <= score <= tally.scores[who] + tally.remaining.room(who) {
    tally.allows(lone_gain)
  }

  prove every finish: Finish {
    if tally.allows(finish) {
      score_of(finish.scores, who) <= tally.scores[who] + tally.remaining.room(who)
    }
  } by {
    gain_is_limited(tally, finish, who)
  }
}

// That range only narrows.
pub proof fn reach_only_narrows(earlier: Tally, later: Tally, who: Size) {
  require later.narrows(earlier), who < later.scores.size
  claim later.scores[who] >= earlier.scores[who]
  claim later.scores[who] + later.remaining.room(who)
    <= earlier.scores[who] + earlier.remaining.room(who)

  scores_in_reach(later, who, later.scores[who])
  scores_in_reach(later, who, later.scores[who] + later.remaining.room(who))
}

// No place ever joins a wash.
pub proof fn washes_only_narrow(earlier: Tally, later: Tally, who: Size) {
  require later.narrows(earlier), who < later.scores.size
  claim every index in 0..later.scores.size {
    if later.wash(who)[index] is not none { earlier.wash(who)[index] is not none }
  }
}

// Going back over a result widens a wash, unless it's no points from a pot.
pub proof fn going_back_widens(before: Tally, after: Tally, awards: [Award]) {
  require after.follows(before, awards), before.scores.size > 0
  claim if awards.any(award => before.remaining is :quiz(_) or award.points > 0) {
    not before.narrows(after)
  } else {
    before == after
  }

  if before.remaining is :quiz(was) and after.remaining is :quiz(now) {
    line_is_on_top(was, now, awards)
    if awards.first()?.to is some(who) and before.narrows(after) {
      reach_only_narrows(after, before, who)
    }
  } else if before.narrows(after) {
    reach_only_narrows(after, before, 0)
  }
}
