// The arithmetic of a contest that's still coming in. Contestants are known by their positions in
// the list of scores.

pub type Points = Int where it >= 0

// The scores so far, and the points that are still out. Each of those may go to anyone, or to
// nobody.
pub type Tally { pub readonly scores: List<Points>, pub readonly remaining: Points }

// Returns none if a score could grow too large to hold.
pub fn Tally.new(scores: [Points], remaining: Points) -> Tally? {
  if scores.any(score => score > Int.max_value() - remaining) { return none }
  Tally { scores: copy scores, remaining }
}

// Returns the place that `who` holds now. Contestants who are level share the better place.
pub fn Tally.place(self, who: Size) -> Int {
  require who < @scores.size

  1 + @scores.count(score => score > @scores[who])
}

// Returns the contestants from the highest score to the lowest.
pub fn Tally.ranking(self) -> List<Size> {
  List.filled_by(@scores.size, who => Size(who)).sorted_by(who => -@scores[who])
}

// Returns an item for each place, starting with first. It's the fewest of the remaining points that
// would leave `who` in that place, or none if no finish does. Ties can leave gaps: someone just
// behind a pack of three can reach first place with a point, but not second.
pub fn Tally.wash(self, who: Size) -> List<Points?> {
  require who < @scores.size

  own = @scores[who]
  rivals = @ranking().filter(other => other != who)

  // The cheapest way to finish behind exactly `ahead` rivals is to draw level with the next one, at
  // the score `level`, while the strongest rivals get the points that they lack to pass it.
  var wash = List<Points?>(), level = Int.max_value(), lacking: i128 = 0
  for ahead in 0..rivals.size + 1 {
    next_level = if ahead < rivals.size { max(own, @scores[rivals[ahead]]) } else { own }
    if ahead == 0 or next_level < level {
      lacking = 0
    } else {
      lacking += max(0, i128(level) + 1 - @scores[rivals[ahead - 1]])
    }

    level = next_level
    price = lacking + (level - own)
    wash.push(if price <= @remaining { Points(price) } else { none })
  }

  wash
}
