// The arithmetic of a contest that's still coming in. Contestants are known by their positions in
// the list of scores.

pub type Points = Int where it >= 0

// The scores so far, and the points that are still out. Each of those may go to anyone, or to
// nobody.
pub type Tally { pub readonly scores: List<Points>, pub readonly remaining: Points }

// Returns none if a score could grow too large to hold.
pub fn Tally.new(scores: [Points], remaining: Points) -> Tally? {
  if scores.any(score => score > Int.max_value() - remaining) { return none }
  Tally { scores: copy scores, remaining }
}

// Returns the place that `who` holds now. Contestants who are level share the better place.
pub fn Tally.place(self, who: Size) -> Int {
  require who < @scores.size

  1 + @scores.count(score => score > @scores[who])
}

// Returns the contestants from the highest score to the lowest.
pub fn Tally.ranking(self) -> List<Size> {
  List.filled_by(@scores.size, who => Size(who)).sorted_by(who => -@scores[who])
}

// Returns the contestants in the top `places` places, best first.
pub fn Tally.within(self, places: Int) -> List<Size> {
  require places >= 1

  ranking = @ranking()
  last = ranking.get(places - 1) else return ranking
  ranking.filter(who => @scores[who] >= @scores[last])
}

// Returns an item for each place, starting with first. It's the fewest of the remaining points that
// would leave `who` in that place, or none if no finish does. Ties can leave gaps: someone just
// behind a pack of three can reach first place with a point, but not second.
pub fn Tally.wash(self, who: Size) -> List<Points?> {
  require who < @scores.size

  own = @scores[who]
  rivals = @ranking().filter(other => other != who)

  // The cheapest way to finish behind exactly `ahead` rivals is to draw level with the next one, at
  // the score `level`, while the strongest rivals get the points that they lack to pass it.
  var wash = List<Points?>(), level = Int.max_value(), lacking: i128 = 0
  for ahead in 0..rivals.size + 1 {
    next_level = if ahead < rivals.size { max(own, @scores[rivals[ahead]]) } else { own }
    if ahead == 0 or next_level < level {
      lacking = 0
    } else {
      lacking += max(0, i128(level) + 1 - @scores[rivals[ahead - 1]])
    }

    level = next_level
    price = lacking + (level - own)
    wash.push(if price <= @remaining { Points(price) } else { none })
  }

  wash
}

// Points for one contestant, or for nobody if they went unclaimed.
pub data Award { to: Size?, points: Points }

pub data TooManyPoints { remaining: Points }

// Counts all of the awards, or fails and counts none of them.
pub fn Tally.add(edit self, awards: [Award]) {
  require awards.all(award => award.to is not some(who) or who < @scores.size)

  if awards.sum(award => i128(award.points)) > @remaining {
    fail TooManyPoints { remaining: @remaining }
  }

  for award in awards {
    if award.to is some(who) { @scores[who] += award.points }
    @remaining -= award.points
  }
}

pub type Question = winner | top_three | whole_order

// Returns true if finishing in one of these places and not the other would change the answer.
fn Question.tells_apart(self, place: Int, other: Int) -> Bool {
  match self {
    :winner => (place == 1) != (other == 1)
    :top_three => (place <= 3) != (other <= 3)
    :whole_order => place != other
  }
}

// Returns true if every finish gives the question the answer that it has now.
pub fn Tally.is_settled(self, question: Question) -> Bool {
  // Doubt is usually found near the top, so starting there saves working out most washes.
  @ranking().all(who => not @is_in_doubt(who, question))
}

fn Tally.is_in_doubt(self, who: Size, question: Question) -> Bool {
  require who < @scores.size

  place = @place(who)
  for index, price in @wash(who) {
    if price is not none and question.tells_apart(place, index + 1) { return true }
  }

  false
}
