import ./model { FewPoints, FewScores }

fn tally_of(scores: [Int], remaining: Points) -> Tally {
  Tally.new(scores.map(score => Points(score)), remaining) else panic("the scores are too large")
}

test "contestants who are level share a place" {
  tally = tally_of([2, 7, 7, 4], 0)
  expect [0, 1, 2, 3].map(who => tally.place(Size(who))) == [4, 1, 1, 3]
  expect tally.ranking() == [1, 2, 3, 0]
}

test "a wash skips the places that a tie hides" {
  expect tally_of([5, 5, 5, 4], 1).wash(3) == [1, none, none, 0]
}

test "the largest scores don't overflow" {
  most = Int.max_value()
  expect Tally.new([1, 0], most) is none
  expect tally_of([0, 0, 0], most).wash(0) == [0, 1, 2]
  expect tally_of([most, most, 0, 0], 0).wash(0) == [0, none, none, none]
}

test "a wash has the cheapest finish for each place" (scores: FewScores, remaining: FewPoints) {
  start = scores.map(score => Int(score))
  finishes = model.finishes(start, remaining)
  for who in 0..start.size {
    wash = tally_of(start, remaining).wash(who)
    expect wash.size == start.size
    for index, price in wash {
      there = finishes.filter(finish => model.place(finish, who) == index + 1)
      expect price == there.map(finish => finish.sum() - start.sum()).min()
    }
  }
}
