import ./model { FewPoints, FewScores }
import ./samples { quiz_of }

fn tally_of(scores: [Int], remaining: Points) -> Tally {
  Tally.new(scores.map(score => Points(score)), :pot(remaining))
    else panic("the scores are too large")
}

test "contestants who are level share a place" {
  tally = tally_of([2, 7, 7, 4], 0)
  expect [0, 1, 2, 3].map(who => tally.place(Size(who))) == [4, 1, 1, 3]
  expect tally.ranking() == [1, 2, 3, 0]
  expect [1, 3, 9].map(places => tally.within(places)) == [[1, 2], [1, 2, 3], [1, 2, 3, 0]]
}

test "a wash skips the places that a tie hides" {
  expect tally_of([5, 5, 5, 4], 1).wash(3) == [1, none, none, 0]
}

test "the largest scores don't overflow" {
  most = Int.max_value()
  expect Tally.new([1, 0], :pot(most)) is none
  expect tally_of([0, 0, 0], most).wash(0) == [0, 1, 2]
  expect tally_of([most, most, 0, 0], 0).wash(0) == [0, none, none, none]
}

test "a wash has the cheapest finish for each place" (scores: FewScores, remaining: FewPoints) {
  start = scores.map(score => Int(score))
  finishes = model.finishes(start, remaining)
  for who in 0..start.size {
    wash = tally_of(start, remaining).wash(who)
    expect wash.size == start.size
    for index, price in wash {
      there = finishes.filter(finish => model.place(finish, who) == index + 1)
      expect price == there.map(finish => finish.sum() - start.sum()).min()
    }
  }
}

fn settled(scores: [Int], remaining: Points) -> List<Question> {
  Question.all.filter(question => tally_of(scores, remaining).is_settled(question))
}

test "a lead that could still be tied isn't a win" {
  expect settled([9, 5, 4, 3], 4) == []
  expect settled([9, 5, 4, 3], 3) == [:winner]
}

test "the top three can be known before the winner" {
  expect settled([9, 9, 8, 1], 2) == [:top_three]
  expect settled([0, 0, 0], 50) == [:top_three]
}

test "four who are level are all in the top three until three could pass one" {
  expect settled([5, 5, 5, 5], 2) == [:top_three]
  expect settled([5, 5, 5, 5], 3) == []
}

test "the order can be known with points still out, and a tie only with none" {
  expect settled([12, 9, 6, 3], 2) == [:winner, :top_three, :whole_order]
  expect settled([12, 9, 6, 3, 3], 1) == [:winner, :top_three]
  expect settled([12, 9, 3, 3], 1) == [:winner]  // One of those sharing third could drop out.
  expect settled([3, 3, 3, 3], 0) == [:winner, :top_three, :whole_order]
}

test "a question is settled just when all finishes agree" (
  scores: FewScores,
  remaining: FewPoints,
  spread: Bool,
) {
  start = scores.map(score => if spread { 3 * score } else { Int(score) })
  tally = tally_of(start, remaining)
  expect Question.all.map(question => tally.is_settled(question)) == model.settled(start, remaining)
}

test "a result counts in full or not at all" {
  var tally = tally_of([1, 2], 5)
  too_many: List<Award> = [Award { to: 0, points: 3 }, Award { to: 1, points: 3 }]
  expect tally.add(too_many) fails TooManyPoints { remaining: 5 }
  huge = Award { to: 0, points: Int.max_value() }
  expect tally.add([huge, huge]) fails TooManyPoints { remaining: 5 }
  expect tally == tally_of([1, 2], 5)

  tally.add([Award { to: 0, points: 3 }, Award { to: none, points: 2 }])
  expect tally == tally_of([4, 2], 0)
}

test "taking a result back returns its points to the pot, even the unclaimed ones" {
  most = Int.max_value()
  awards: List<Award> = [
    Award { to: 0, points: 3 },
    Award { to: none, points: Points(most - 6) },
    Award { to: 0, points: 1 },
  ]
  var tally = tally_of([1, 2], Points(most - 2))
  tally.add(awards)
  tally.take_back(awards)
  expect tally == tally_of([1, 2], Points(most - 2))
}

// A vote has no unclaimed points, and allowing for them mustn't make a wash wider than it has to
// be.
test "every place in a wash can be reached with no point unclaimed" (
  scores: FewScores,
  remaining: FewPoints,
) {
  start = scores.map(score => Int(score))
  complete =
    model.finishes(start, remaining).filter(finish => finish.sum() == start.sum() + remaining)
  for who in 0..start.size {
    for index, price in tally_of(start, remaining).wash(who) {
      expect price is none or complete.any(finish => model.place(finish, who) == index + 1)
    }
  }
}

test "those named as winners or as the top three are the model's" (scores: FewScores) {
  start = scores.map(score => Int(score))
  places = each(1, 3)
  named = tally_of(start, 0).within(places)
  expect List.filled_by(start.size, who => named.has(who)) == model.is_in_top(places, start)
}

test "in a quiz, a wash skips the place that a tie hides, and a set score can still be passed" {
  tally = quiz_of("Ana: 5, Ben: 8, Cy: 8", "1 round of 5", ["Ben 0, Cy 0"]).tally
  expect tally.bests() == [10, 8, 8]
  expect tally.wash(0) == [3, none, 0] and tally.wash(1) == [0, 0, none]
}

test "the largest scores of a quiz don't overflow" {
  most = Int.max_value()
  tally = quiz_of("A, B, C", "1 round of {most}", ["A {most}"]).tally
  expect tally.wash(0) == [0, none, none] and tally.wash(1) == [most, 0, 0]
}

// A starting score, and a sheet for the first round if it's been marked.
type Teams = List<(FewPoints, FewPoints?)> where 2 <= it.size <= 5

test "in a quiz, the washes and what's settled are those of the list of finishes" (teams: Teams) {
  (rounds, limits) = each(
    ("1 round of 3", List.filled(1, 3)),
    ("1 round of 2, 1 round of 1", List.filled_by(2, at => 2 - at)),
  )
  entrants = List.filled_by(teams.size, who => "T{who}: {teams[who].0}")
  var tally = quiz_of(entrants.join(", "), rounds).tally
  var scores = teams.map(team => Int(team.0)), unmarked = List.filled(teams.size, limits)
  for who, (_, sheet) in teams {
    points = (sheet else continue) % (unmarked[who].remove(0) + 1)
    tally.add([Award { to: who, points: Points(points) }])
    scores[who] += points
  }

  finishes = model.quiz_finishes(scores, unmarked)
  expect Question.all.map(question => tally.is_settled(question)) == model.agree(finishes)
  for who, score in scores {
    expect tally.wash(who) == List.filled_by(scores.size, index => {
      there = finishes.filter(finish => model.place(finish, who) == index + 1)
      there.map(finish => Points(finish[who] - score)).min()
    })
  }
}
