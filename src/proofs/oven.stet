// Why an oven's claims still hold after a result, a peek or an undo.
part of oven

proof fn one_tally(oven: Oven, count: Int, one: Tally, other: Tally) {
  require oven.stood_at(count, one), oven.stood_at(count, other)
  claim one == other

  prove one.scores == other.scores
}

proof fn stands_at_its_tally(oven: Oven) {
  claim every shown: Tally {
    if oven.stood_at(oven.results.size, shown) { shown == oven.tally }
  } by {
    one_tally(oven, oven.results.size, shown, oven.tally)
  }
}

// `now` and `tally` are what counting the awards has made of the oven that `was`.
proof fn holds_after_adding(was: Oven, awards: [Award], now: History, tally: Tally) {
  require now.opening == was.opening, now.results == was.results + [awards]
  require tally.follows(was.tally, awards), tally.narrows(was.tally)
  claim now.stood_at(now.results.size, tally) and now.stood_at(was.results.size, was.tally)
  claim every count in 0..now.results.size { now.was_counted(count) }
  claim every count in 0..=was.results.size {
    every then: Tally { now.stood_at(count, then) == was.stood_at(count, then) }
  }

  claim keeps_nods(now, was.nods)
  claim if tally.remaining is :quiz(quiz) {
    every who, score in tally.scores { score == was.opening.scores[who] + quiz.sheets[who].sum() }
  }

  claim every question: Question {
    if was.tally.is_certain(question) { tally.is_certain(question) }
  } by {
    certainty_lasts(was.tally, tally, question)
  }

  past_is_shared(was.history(), now)
  prove every who in 0..was.names.size { sheets_in(awards, who).sum() == won(awards, who) } by {
    sheets_add_up(awards, who)
  }

  prove now.stood_at(was.results.size, was.tally)
  prove now.results[..now.results.size] == was.results + [awards]
  prove is_left(tally.remaining, now.opening.remaining, now.results)
  prove now.stood_at(now.results.size, tally)
  prove now.was_counted(was.results.size)
}

spec fn keeps_nods(now: History, nods: [Nod]) -> Bool {
  every nod in nods {
    nod.results <= now.results.size
      and now.had_left(nod.results, nod.remaining)
      and now.became_certain(nod.question, nod.results)
  }
}

proof fn one_step(oven: Oven, count: Int, before: Tally, after: Tally) {
  require 0 <= count < oven.results.size
  require oven.stood_at(count, before), oven.stood_at(count + 1, after)
  claim after.follows(before, oven.results[count]) and after.narrows(before)

  prove every then: Tally {
    if oven.stood_at(count, then) { then == before }
  } by {
    one_tally(oven, count, then, before)
  }

  prove every then: Tally {
    if oven.stood_at(count + 1, then) { then == after }
  } by {
    one_tally(oven, count + 1, then, after)
  }
}

proof fn later_is_narrower(oven: Oven, from: Int, to: Int, earlier: Tally, later: Tally) {
  require 0 <= from <= to <= oven.results.size
  require oven.stood_at(from, earlier), oven.stood_at(to, later)
  claim later.narrows(earlier)
  decreases to

  if from == to {
    one_tally(oven, to, earlier, later)
  } else {
    prove every between: Tally {
      if oven.stood_at(to - 1, between) { later.narrows(earlier) }
    } by {
      later_is_narrower(oven, from, to - 1, earlier, between)
      one_step(oven, to - 1, between, later)
    }
  }
}

spec fn Oven.is_held_by_nod(self) -> Bool { @nods.any(nod => nod.results == @results.size) }

spec fn Oven.is_held_by_peek(self) -> Bool {
  @peeks.any(peek => peek.results == @results.size)
    and @results.last() is some(awards)
    and awards.any(award => @tally.remaining is :quiz(_) or award.points > 0)
}

proof fn last_step(oven: Oven, before: Tally) {
  require oven.results.size > 0, oven.stood_at(oven.results.size - 1, before)
  claim oven.tally.follows(before, oven.results[oven.results.size - 1])
    and oven.tally.narrows(before)
  claim every then: Tally {
    oven.stood_at(oven.results.size - 1, then) == (then == before)
  }

  one_step(oven, oven.results.size - 1, before, oven.tally)
  prove every then: Tally {
    if oven.stood_at(oven.results.size - 1, then) { then == before }
  } by {
    one_tally(oven, oven.results.size - 1, then, before)
  }
}

proof fn nod_decides(oven: Oven, before: Tally, nod: Nod) {
  require oven.results.size > 0, oven.stood_at(oven.results.size - 1, before), oven.nods.has(nod)
  claim before.is_certain(nod.question) == (nod.results < oven.results.size)

  last_step(oven, before)
  if nod.results < oven.results.size {
    prove every then: Tally {
      if oven.stood_at(nod.results, then) and then.is_certain(nod.question) {
        before.is_certain(nod.question)
      }
    } by {
      later_is_narrower(oven, nod.results, oven.results.size - 1, then, before)
      certainty_lasts(then, before, nod.question)
    }
  }
}

proof fn nods_decide(oven: Oven, before: Tally) {
  require oven.results.size > 0, oven.stood_at(oven.results.size - 1, before)
  claim oven.is_held_by_nod() != every question: Question {
    if oven.tally.is_certain(question) { before.is_certain(question) }
  }

  prove every nod in oven.nods {
    oven.tally.is_certain(nod.question)
      and before.is_certain(nod.question) == (nod.results < oven.results.size)
  } by {
    nod_decides(oven, before, nod)
  }
}

proof fn peeks_decide(oven: Oven, before: Tally) {
  require oven.results.size > 0, oven.stood_at(oven.results.size - 1, before)
  claim oven.is_held_by_peek() != oven.is_within_peeks(before)
  claim if not oven.is_held_by_peek()
      and oven.peeks.any(peek => peek.results == oven.results.size) {
    before == oven.tally
  }

  going_back_widens(before, oven.tally, oven.results[oven.results.size - 1])
  prove every peek in oven.peeks {
    every shown: Tally {
      if peek.results < oven.results.size and oven.stood_at(peek.results, shown) {
        before.narrows(shown)
      }
    }
  } by {
    later_is_narrower(oven, peek.results, oven.results.size - 1, shown, before)
  }
}

proof fn when_undo_is_allowed(oven: Oven) {
  claim oven.can_undo()
    == (oven.results.size > 0 and not oven.is_held_by_nod() and not oven.is_held_by_peek())

  if oven.results.size > 0 {
    prove every before: Tally {
      if oven.stood_at(oven.results.size - 1, before) {
        oven.is_held_by_peek() != oven.is_within_peeks(before)
          and oven.is_held_by_nod() != every question: Question {
            if oven.tally.is_certain(question) { before.is_certain(question) }
          }
      }
    } by {
      nods_decide(oven, before)
      peeks_decide(oven, before)
    }
  }
}

// The latest result led to the oven's tally from the one that it had before.
proof fn can_take_back(oven: Oven) {
  require oven.results.size > 0
  claim any before: Tally { oven.stood_at(oven.results.size - 1, before) }
  claim every before: Tally {
    if oven.stood_at(oven.results.size - 1, before) {
      oven.tally.follows(before, oven.results[oven.results.size - 1])
    }
  } by {
    last_step(oven, before)
  }
}

// `now` and `tally` are what taking back the latest result has made of the oven that `was`.
proof fn holds_after_undoing(was: Oven, now: History, tally: Tally) {
  require was.results.size > 0, not was.is_held_by_nod(), not was.is_held_by_peek()
  require now.opening == was.opening, now.results == was.results[..was.results.size - 1]
  require was.stood_at(now.results.size, tally)
  claim every then: Tally { was.stood_at(now.results.size, then) == (then == tally) }
  claim now.stood_at(now.results.size, tally)
  claim every count in 0..now.results.size { now.was_counted(count) }
  claim every count in 0..=now.results.size {
    every then: Tally { now.stood_at(count, then) == was.stood_at(count, then) }
  }

  claim keeps_nods(now, was.nods)
  claim every question: Question { tally.is_certain(question) == was.tally.is_certain(question) }

  claim tally.narrows(was.opening) and was.is_within_peeks(tally)
  claim every peek in was.peeks {
    every shown: Tally {
      was.stood_at(peek.results, shown)
        == was.stood_at(min(peek.results, was.results.size - 1), shown)
    }
  }

  claim if tally.remaining is :quiz(quiz) {
    every who, score in tally.scores { score == was.opening.scores[who] + quiz.sheets[who].sum() }
  }

  spec awards = was.results[was.results.size - 1]
  past_is_shared(now, was.history())
  last_step(was, tally)
  nods_decide(was, tally)
  peeks_decide(was, tally)
  prove every question: Question {
    if tally.is_certain(question) { was.tally.is_certain(question) }
  } by {
    certainty_lasts(tally, was.tally, question)
  }

  later_is_narrower(was, 0, was.results.size - 1, was.opening, tally)
  stands_at_its_tally(was)
  prove every who in 0..was.names.size { sheets_in(awards, who).sum() == won(awards, who) } by {
    sheets_add_up(awards, who)
  }
}
