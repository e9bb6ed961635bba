// Why the price that `Tally.wash` works out for a place is the least that any finish pays for it,
// which places a quiz leaves open, and why `Tally.within` cuts the ranking in the right place.
part of tally

spec fn is_ranked(scores: [Int], order: [Int]) -> Bool {
  every later in 0..order.size {
    every earlier in 0..later {
      score_of(scores, order[earlier]) >= score_of(scores, order[later])
    }
  }
}

// `rivals` is everyone but `who`, once each, strongest first.
spec fn are_rivals(scores: [Int], who: Int, rivals: [Int]) -> Bool {
  0 <= who < scores.size
    and rivals.size == scores.size - 1
    and (every rival in rivals { 0 <= rival < scores.size and rival != who })
    and rivals.all_distinct(rival => rival)
    and is_permutation(rivals + [who], range_list(0, scores.size))
    and is_ranked(scores, rivals)
}

// The lowest score on which `who` has no more than `ahead` rivals in front.
spec fn level_for(scores: [Int], who: Int, rivals: [Int], ahead: Int) -> Int {
  own = score_of(scores, who)
  if rivals.get(ahead) is some(next) { max(own, score_of(scores, next)) } else { own }
}

// The points that these rivals need, between them, to all be above `level`.
spec fn lack(scores: [Int], rivals: [Int], level: Int) -> Int {
  rivals.sum(rival => max(0, level + 1 - score_of(scores, rival)))
}

spec fn total(scores: [Int], rivals: [Int]) -> Int { rivals.sum(rival => score_of(scores, rival)) }

spec fn count_above(scores: [Int], rivals: [Int], level: Int) -> Int {
  rivals.count(rival => score_of(scores, rival) > level)
}

spec fn price_of(scores: [Int], who: Int, rivals: [Int], ahead: Int) -> Int {
  require 0 <= ahead <= rivals.size

  level = level_for(scores, who, rivals, ahead)
  level - score_of(scores, who) + lack(scores, rivals[..ahead], level)
}

proof fn ranking_gives_rivals(scores: [Int], who: Int, ranking: [Int]) {
  require 0 <= who < scores.size
  require is_permutation(ranking, range_list(0, scores.size)), is_ranked(scores, ranking)
  claim are_rivals(scores, who, ranking.filter(other => other != who))

  everyone = range_list(0, scores.size)
  rivals = ranking.filter(other => other != who)
  permutation_distinct(ranking, everyone, other => other)
  permutation_partition(ranking, other => other != who, other => other == who)
  only_one(scores.size, who)
  prove ranking.filter(other => other == who) == [who]
  prove every rival in rivals { 0 <= rival < scores.size and rival != who }
  prove rivals.all_distinct(rival => rival)
  prove is_ranked(scores, rivals)
}

proof fn only_one(size: Int, who: Int) {
  require 0 <= who
  claim range_list(0, size).filter(other => other == who) == if who < size { [who] } else { [] }
  decreases size

  if size > 0 { only_one(size - 1, who) }
}

// Adding up the scores, or counting those above a level, can be done rival by rival.
proof fn by_rivals(scores: [Int], who: Int, rivals: [Int]) {
  require 0 <= who < scores.size, is_permutation(rivals + [who], range_list(0, scores.size))
  claim scores.sum() == total(scores, rivals) + scores[who]
  claim scores.count(score => score > scores[who]) == count_above(scores, rivals, scores[who])

  everyone = range_list(0, scores.size)
  prove everyone.map(each => score_of(scores, each)) == scores
}

// How the loop in `Tally.wash_from_pot` gets from one place to the next.
proof fn lack_step(scores: [Int], who: Int, rivals: [Int], ahead: Int) {
  require is_ranked(scores, rivals), 0 <= ahead <= rivals.size

  spec level = level_for(scores, who, rivals, ahead)
  spec before = level_for(scores, who, rivals, ahead - 1)
  claim if ahead > 0 { level <= before }
  claim if ahead == 0 or level < before { lack(scores, rivals[..ahead], level) == 0 }
  claim if ahead > 0 {
    lack(scores, rivals[..ahead], level)
      == lack(scores, rivals[..ahead - 1], level)
        + max(0, level + 1 - score_of(scores, rivals[ahead - 1]))
  }
}

// Lifting any `ahead` rivals above a level costs at least as much as lifting the strongest.
proof fn strongest_are_cheapest(
  scores: [Int],
  final: [Int],
  rivals: [Int],
  ahead: Int,
  level: Int,
) {
  require is_ranked(scores, rivals)
  require every rival in rivals { score_of(final, rival) >= score_of(scores, rival) }
  require 0 <= ahead <= count_above(final, rivals, level), ahead <= rivals.size
  claim total(final, rivals) - total(scores, rivals) >= lack(scores, rivals[..ahead], level)
  decreases rivals.size

  if rivals.size > 0 {
    rest = rivals[..rivals.size - 1]
    if ahead <= count_above(final, rest, level) {
      strongest_are_cheapest(scores, final, rest, ahead, level)
    } else {
      // The weakest rival was lifted, and lifting this one in its place would have cost no more.
      prove score_of(scores, rivals[ahead - 1]) >= score_of(scores, rivals[rivals.size - 1])
      strongest_are_cheapest(scores, final, rest, ahead - 1, level)
    }
  }
}

proof fn no_finish_is_cheaper(scores: [Int], final: [Int], who: Int, rivals: [Int], ahead: Int) {
  require are_rivals(scores, who, rivals), 0 <= ahead <= rivals.size
  require final.size == scores.size, every each in 0..scores.size { final[each] >= scores[each] }
  require final.count(score => score > final[who]) == ahead
  claim final.sum() - scores.sum() >= price_of(scores, who, rivals, ahead)

  by_rivals(scores, who, rivals)
  by_rivals(final, who, rivals)
  level = level_for(scores, who, rivals, ahead)

  // `who` can't end below that level, since one rival too many would then be in front.
  if level > final[who] {
    prove every rival in rivals[..ahead + 1] { score_of(final, rival) > final[who] }
    prove count_above(final, rivals[..ahead + 1], final[who]) == ahead + 1
    prove rivals == rivals[..ahead + 1] + rivals[ahead + 1..]
    prove false  // So this case can't arise.
  }

  strongest_are_cheapest(scores, final, rivals, ahead, level)
}

// The finish in which `who` ends on `level`, and the rivals in `front` just get past it.
spec fn cheapest(scores: [Int], who: Int, front: [Int], level: Int) -> List<Int> {
  range_list(0, scores.size).map(each => {
    score = score_of(scores, each)
    if each == who { level } else if front.has(each) { max(score, level + 1) } else { score }
  })
}

proof fn cheapest_pays_the_price(scores: [Int], who: Int, rivals: [Int], ahead: Int) {
  require are_rivals(scores, who, rivals), 0 <= ahead <= rivals.size

  spec level = level_for(scores, who, rivals, ahead)
  spec final = cheapest(scores, who, rivals[..ahead], level)
  claim final.size == scores.size
  claim every each in 0..scores.size { final[each] >= scores[each] }
  claim final.sum() - scores.sum() == price_of(scores, who, rivals, ahead)
  claim final.count(score => score > score_of(final, who)) == ahead

  front = rivals[..ahead]
  back = rivals[ahead..]
  prove rivals == front + back
  prove final[who] == level
  by_rivals(scores, who, rivals)
  by_rivals(final, who, rivals)
  prove every rival in front {
    score_of(final, rival) == max(score_of(scores, rival), level + 1)
  }

  prove every rival in back { not front.has(rival) }
  prove every rival in back { score_of(final, rival) == score_of(scores, rival) }
  prove every rival in back { score_of(final, rival) <= level }
  prove total(final, front) == total(scores, front) + lack(scores, front, level)
  prove total(final, back) == total(scores, back)
  prove count_above(final, front, level) == ahead
  prove count_above(final, back, level) == 0
}

proof fn price_decides(tally: Tally, pot: Points, who: Int, rivals: [Int], ahead: Int) {
  require tally.remaining == :pot(pot)
  require are_rivals(tally.scores, who, rivals), 0 <= ahead <= rivals.size

  spec price = price_of(tally.scores, who, rivals, ahead)
  claim tally.can_finish(who, ahead + 1) == (price <= pot)

  if price <= pot {
    cheapest_pays_the_price(tally.scores, who, rivals, ahead)
  } else {
    prove every finish: Finish {
      if tally.allows(finish) and finish.place(who) == ahead + 1 { false }
    } by {
      no_finish_is_cheaper(tally.scores, finish.scores, who, rivals, ahead)
    }
  }
}

// Scores from `lows` to `highs`, of which just `ahead` are above `level`.
spec fn between(lows: [Int], highs: [Int], level: Int, ahead: Int) -> List<Int> {
  low = lows.last() else return []
  high = highs.last() else return []
  rest = highs[..highs.size - 1]
  last = if rest.count(score => score > level) < ahead { high } else { low }
  between(lows[..lows.size - 1], rest, level, if last > level { ahead - 1 } else { ahead }) + [last]
}

// Rivals in a quiz don't take points from each other, so any number of them can end above a level,
// from those who are there already to all who can get there.
proof fn any_number_can_pass(lows: [Int], highs: [Int], level: Int, ahead: Int) {
  require lows.size == highs.size, every at in 0..lows.size { lows[at] <= highs[at] }
  require lows.count(score => score > level) <= ahead <= highs.count(score => score > level)

  spec final = between(lows, highs, level, ahead)
  claim final.size == lows.size and final.count(score => score > level) == ahead
  claim every at in 0..lows.size { lows[at] <= final[at] <= highs[at] }

  decreases lows.size

  if lows.size > 0 {
    end = lows.size - 1
    last = if highs[..end].count(score => score > level) < ahead { highs[end] } else { lows[end] }
    any_number_can_pass(
      lows[..end],
      highs[..end],
      level,
      if last > level { ahead - 1 } else { ahead },
    )
  }
}

proof fn higher_counts_more(lows: [Int], highs: [Int], low_level: Int, high_level: Int) {
  require lows.size == highs.size
  require every at in 0..lows.size {
    if lows[at] > low_level { highs[at] > high_level }
  }

  claim lows.count(score => score > low_level) <= highs.count(score => score > high_level)
  decreases lows.size

  if lows.size > 0 {
    higher_counts_more(lows[..lows.size - 1], highs[..lows.size - 1], low_level, high_level)
  }
}

// One look at ranked rivals says whether more than `ahead` of them are above a level.
proof fn rank_counts(scores: [Int], who: Int, rivals: [Int], ahead: Int, level: Int) {
  require are_rivals(scores, who, rivals), 0 <= ahead
  claim (scores.with_item_at(who, level).count(score => score > level) > ahead)
    == (ahead < rivals.size and score_of(scores, rivals[ahead]) > level)

  moved = scores.with_item_at(who, level)
  by_rivals(moved, who, rivals)
  prove count_above(moved, rivals, level) == count_above(scores, rivals, level)
  if ahead < rivals.size {
    if score_of(scores, rivals[ahead]) > level {
      prove count_above(scores, rivals[..ahead + 1], level) == ahead + 1
      prove rivals == rivals[..ahead + 1] + rivals[ahead + 1..]
    } else {
      prove count_above(scores, rivals[ahead..], level) == 0
      prove rivals == rivals[..ahead] + rivals[ahead..]
    }
  }
}

// `rivals` are ranked by their scores, and `threats` by their best possible ones.
proof fn level_decides(
  tally: Tally,
  bests: [Int],
  who: Int,
  rivals: [Int],
  threats: [Int],
  ahead: Int,
) {
  require tally.remaining is :quiz(quiz)
    and bests.size == tally.scores.size
    and every each, best in bests { best == tally.scores[each] + score_of(quiz.rooms, each) }
  require are_rivals(tally.scores, who, rivals), are_rivals(bests, who, threats)
  require 0 <= ahead <= rivals.size

  spec level = level_for(tally.scores, who, rivals, ahead)
  spec is_open = level <= bests[who] and (ahead == 0 or score_of(bests, threats[ahead - 1]) > level)
  claim tally.can_finish(who, ahead + 1) == is_open

  scores = tally.scores.map(score => Int(score))
  if is_open {
    lows = scores.with_item_at(who, level)
    highs = bests.with_item_at(who, level)
    rank_counts(scores, who, rivals, ahead, level)
    if ahead > 0 { rank_counts(bests, who, threats, ahead - 1, level) }
    any_number_can_pass(lows, highs, level, ahead)
    finish = Finish { scores: between(lows, highs, level, ahead) }
    prove tally.allows(finish) and finish.place(who) == ahead + 1
  } else {
    prove every finish: Finish {
      if tally.allows(finish) and finish.place(who) == ahead + 1 { false }
    } by {
      own = finish.scores[who]
      higher_counts_more(scores.with_item_at(who, own), finish.scores, own, own)
      higher_counts_more(finish.scores, bests.with_item_at(who, own), own, own)
      rank_counts(scores, who, rivals, ahead, own)
      if ahead > 0 { rank_counts(bests, who, threats, ahead - 1, own) }
    }
  }
}

// Certainty can be checked place by place, with no need to list the finishes.
proof fn places_decide(tally: Tally, who: Int, question: Question) {
  require 0 <= who < tally.scores.size

  spec now = Finish { scores: tally.scores }.place(who)
  claim tally.is_certain_of(who, question) == every place in 1..tally.scores.size + 1 {
    if tally.can_finish(who, place) { question.answer(place) == question.answer(now) }
  }
}

// In every finish, those who are out of reach are in front of `who`, and none but those who can
// pass.
proof fn place_is_bounded(tally: Tally, bests: [Int], who: Size, out_of_reach: Int, can_pass: Int) {
  require who < tally.scores.size and bests.size == tally.scores.size
  require every each, best in bests { best == tally.scores[each] + tally.remaining.room(each) }
  require out_of_reach == tally.scores.count(score => score > bests[who])
  require can_pass
    == bests.count(best => best > tally.scores[who])
      - if bests[who] > tally.scores[who] { 1 } else { 0 }
  claim every finish: Finish {
    if tally.allows(finish) { 1 + out_of_reach <= finish.place(who) <= 1 + can_pass }
  }
}

proof fn ranking_has_everyone(scores: [Int], ranking: [Int]) {
  require is_permutation(ranking, range_list(0, scores.size))
  claim ranking.size == scores.size
  claim ranking.all_distinct(who => who)
  claim every who in ranking { 0 <= who < scores.size }
  claim every who in 0..scores.size { ranking.has(who) }
}

// `who` has at least the score that stands at `places` in the ranking, if it's that long.
spec fn makes_the_cut(scores: [Int], ranking: [Int], places: Int, who: Int) -> Bool {
  ranking.get(places - 1) is not some(last) or score_of(scores, who) >= score_of(scores, last)
}

proof fn cut_decides(scores: [Int], ranking: [Int], places: Int, who: Int) {
  require is_permutation(ranking, range_list(0, scores.size)), is_ranked(scores, ranking)
  require places >= 1, 0 <= who < scores.size
  claim (Finish { scores }.place(who) <= places) == makes_the_cut(scores, ranking, places, who)

  own = score_of(scores, who)
  prove scores.count(score => score > own) == count_above(scores, ranking, own)
  if not makes_the_cut(scores, ranking, places, who) {
    // Everyone before the cut is in front of `who`.
    prove count_above(scores, ranking[..places], own) == places
  } else if places <= ranking.size {
    // Nobody from the cut on is in front of `who`.
    prove ranking == ranking[..places - 1] + ranking[places - 1..]
  }
}

proof fn gain_is_limited(tally: Tally, finish: Finish, who: Size) {
  require tally.allows(finish), 0 <= who < tally.scores.size
  claim finish.scores[who] <= tally.scores[who] + tally.remaining.room(who)
}
