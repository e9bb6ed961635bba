// A slow and obvious model of a contest, which lists every way that it could finish. It's written
// from the spec's words, and calls none of the program's code.

// These are small, so that ties are common and every finish can be listed.
pub type FewPoints = Int where 0 <= it <= 5
pub type FewScores = List<FewPoints> where 1 <= it.size <= 6

// Returns the final scores of every finish, including those that leave points unclaimed.
pub fn finishes(scores: [Int], remaining: Int) -> List<List<Int>> {
  if scores.is_empty() { return [[]] }
  var found = List<List<Int>>()
  for gain in 0..=remaining {
    for rest in finishes(scores[1..], remaining - gain) { found.push([scores[0] + gain] + rest) }
  }

  found
}

// The same for a quiz. `unmarked` has the limit of each sheet that each contestant has yet to get.
pub fn quiz_finishes(scores: [Int], unmarked: [List<Int>]) -> List<List<Int>> {
  if scores.is_empty() { return [[]] }
  var totals: List<Int> = [scores[0]]
  for limit in unmarked[0] {
    totals =
      Set.of(totals.flat_map(total => List.filled_by(limit + 1, gain => total + gain))).keys()
  }

  quiz_finishes(scores[1..], unmarked[1..]).flat_map(rest => totals.map(total => [total] + rest))
}

pub fn place(scores: [Int], who: Int) -> Int {
  (scores.sorted().reversed().find(scores[who]) else panic("a score is in its own list")) + 1
}

pub fn places(scores: [Int]) -> List<Int> { List.filled_by(scores.size, who => place(scores, who)) }

// Returns whether each contestant is a winner, or whether each is in the top three.
pub fn is_in_top(count: Int, scores: [Int]) -> List<Bool> {
  scores.map(own => scores.count(score => score > own) < count)
}

// Returns whether all the finishes agree on the winner, on the top three and on the whole order.
pub fn settled(scores: [Int], remaining: Int) -> List<Bool> { agree(finishes(scores, remaining)) }

// Returns whether a contest may go back from having the finishes `now` to having those of `before`.
// No settled question may open again, and no finish may come back that a peek has ruled out.
pub fn may_go_back(before: [List<Int>], now: [List<Int>], shown: List<List<Int>>?) -> Bool {
  agree(before) == agree(now) and (shown is not some(seen) or Set.of(seen).has_all(Set.of(before)))
}

pub fn agree(all: [List<Int>]) -> List<Bool> {
  [
    all.all(finish => is_in_top(1, finish) == is_in_top(1, all[0])),
    all.all(finish => is_in_top(3, finish) == is_in_top(3, all[0])),
    all.all(finish => places(finish) == places(all[0])),
  ]
}
