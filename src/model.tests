// A slow and obvious model of a contest, which lists every way that it could finish. It's written
// from the spec's words, and calls none of the program's code.

// These are small, so that ties are common and every finish can be listed.
pub type FewPoints = Int where 0 <= it <= 5
pub type FewScores = List<FewPoints> where 1 <= it.size <= 6

// Returns the final scores of every finish, including those that leave points unclaimed.
pub fn finishes(scores: [Int], remaining: Int) -> List<List<Int>> {
  if scores.is_empty() { return [[]] }
  var found = List<List<Int>>()
  for gain in 0..=remaining {
    for rest in finishes(scores[1..], remaining - gain) { found.push([scores[0] + gain] + rest) }
  }

  found
}

pub fn place(scores: [Int], who: Int) -> Int {
  (scores.sorted().reversed().find(scores[who]) else panic("a score is in its own list")) + 1
}
