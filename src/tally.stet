// The arithmetic of a contest that's still coming in. Contestants are known by their positions in
// the list of scores.

part proofs/tally

pub type Points = Int where it >= 0

// The scores so far, and the points that are still out. Each of those may go to anyone, or to
// nobody.
pub type Tally { pub readonly scores: List<Points>, pub readonly remaining: Points }

// Everyone's final score. This and the other specs say what the code has to mean.
pub spec data Finish { scores: List<Int> }

// A contest can end in any way in which nobody loses points, and no more are won than remain.
pub spec fn Tally.allows(self, finish: Finish) -> Bool {
  finish.scores.size == @scores.size
    and (every who in 0..@scores.size { finish.scores[who] >= @scores[who] })
    and finish.scores.sum() <= @scores.sum() + @remaining
}

pub spec fn Finish.place(self, who: Int) -> Int {
  1 + @scores.count(score => score > score_of(@scores, who))
}

pub spec fn score_of(scores: [Int], who: Int) -> Int { scores.get(who) else 0 }

pub spec fn Tally.can_finish(self, who: Int, place: Int) -> Bool {
  any finish: Finish { @allows(finish) and finish.place(who) == place }
}

// Returns none if a score could grow too large to hold.
pub fn Tally.new(scores: [Points], remaining: Points) -> Tally? {
  if scores.any(score => score > Int.max_value() - remaining) { return none }
  Tally { scores: copy scores, remaining }
}

// Returns the place that `who` holds now. Contestants who are level share the better place.
pub fn Tally.place(self, who: Size) -> Int {
  require who < @scores.size

  1 + @scores.count(score => score > @scores[who])
}

// Returns the contestants from the highest score to the lowest.
pub fn Tally.ranking(self) -> List<Size> {
  claim is_permutation(result, range_list(0, @scores.size))
  claim is_ranked(@scores, result)

  everyone = List.filled_by(@scores.size, who => Size(who))
  prove everyone == range_list(0, @scores.size)
  everyone.sorted_by(who => -@scores[who])
}

// Returns the contestants in the top `places` places, best first.
pub fn Tally.within(self, places: Int) -> List<Size> {
  require places >= 1

  ranking = @ranking()
  last = ranking.get(places - 1) else return ranking
  ranking.filter(who => @scores[who] >= @scores[last])
}

// Returns an item for each place, starting with first. It's the fewest of the remaining points that
// would leave `who` in that place, or none if no finish does. Ties can leave gaps: someone just
// behind a pack of three can reach first place with a point, but not second.
pub fn Tally.wash(self, who: Size) -> List<Points?> {
  require who < @scores.size

  // The wash covers every finish, and nothing else.
  claim result.size == @scores.size
  claim every index, price in result { (price is not none) == @can_finish(who, index + 1) }

  own = @scores[who]
  ranking = @ranking()
  rivals = ranking.filter(other => other != who)
  proof ranking_gives_rivals(@scores, who, ranking)
  prove are_rivals(@scores, who, rivals)

  // The cheapest way to finish behind exactly `ahead` rivals is to draw level with the next one, at
  // the score `level`, while the strongest rivals get the points that they lack to pass it.
  var wash = List<Points?>(), level = Int.max_value(), lacking: i128 = 0
  for ahead in 0..rivals.size + 1 {
    invariant wash.size == ahead
    invariant every index, price in wash { (price is not none) == @can_finish(who, index + 1) }
    invariant if ahead > 0 { level == level_for(@scores, who, rivals, ahead - 1) }
    invariant if ahead > 0 { lacking == lack(@scores, rivals[..ahead - 1], level) }

    proof lack_step(@scores, who, rivals, ahead)
    next_level = if ahead < rivals.size { max(own, @scores[rivals[ahead]]) } else { own }
    if ahead == 0 or next_level < level {
      lacking = 0
    } else {
      lacking += max(0, i128(level) + 1 - @scores[rivals[ahead - 1]])
    }

    level = next_level
    price = lacking + (level - own)
    prove level == level_for(@scores, who, rivals, ahead)
    prove lacking == lack(@scores, rivals[..ahead], level)
    proof price_decides(self, who, rivals, ahead)
    wash.push(if price <= @remaining { Points(price) } else { none })
  }

  wash
}

// Points for one contestant, or for nobody if they went unclaimed.
pub data Award { to: Size?, points: Points }

pub data TooManyPoints { remaining: Points }

// Counts all of the awards, or fails and counts none of them.
pub fn Tally.add(edit self, awards: [Award]) {
  require awards.all(award => award.to is not some(who) or who < @scores.size)

  if awards.sum(award => i128(award.points)) > @remaining {
    fail TooManyPoints { remaining: @remaining }
  }

  for award in awards {
    if award.to is some(who) { @scores[who] += award.points }
    @remaining -= award.points
  }
}

pub type Question = winner | top_three | whole_order

// Returns true if finishing in one of these places and not the other would change the answer.
fn Question.tells_apart(self, place: Int, other: Int) -> Bool {
  match self {
    :winner => (place == 1) != (other == 1)
    :top_three => (place <= 3) != (other <= 3)
    :whole_order => place != other
  }
}

// Returns true if every finish gives the question the answer that it has now.
pub fn Tally.is_settled(self, question: Question) -> Bool {
  // Doubt is usually found near the top, so starting there saves working out most washes.
  @ranking().all(who => not @is_in_doubt(who, question))
}

fn Tally.is_in_doubt(self, who: Size, question: Question) -> Bool {
  require who < @scores.size

  place = @place(who)
  for index, price in @wash(who) {
    if price is not none and question.tells_apart(place, index + 1) { return true }
  }

  false
}
