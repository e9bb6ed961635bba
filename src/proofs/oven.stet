// The numbers that an oven had earlier, which an undo goes back to.
part of oven

proof fn one_tally(oven: Oven, count: Int, one: Tally, other: Tally) {
  require oven.stood_at(count, one), oven.stood_at(count, other)
  claim one == other

  prove one.scores == other.scores
  prove one.remaining == other.remaining by {
    unfold is_left(other.remaining, oven.opening.remaining, oven.first_results(count))
  }
}

proof fn one_step(oven: Oven, count: Int, before: Tally, after: Tally) {
  require 0 <= count < oven.results.size
  require oven.stood_at(count, before), oven.stood_at(count + 1, after)
  claim after.follows(before, oven.results[count]) and after.narrows(before)

  prove every then: Tally {
    if oven.stood_at(count, then) { then == before }
  } by {
    one_tally(oven, count, then, before)
  }

  prove every then: Tally {
    if oven.stood_at(count + 1, then) { then == after }
  } by {
    one_tally(oven, count + 1, then, after)
  }
}

proof fn later_is_narrower(oven: Oven, from: Int, to: Int, earlier: Tally, later: Tally) {
  require 0 <= from <= to <= oven.results.size
  require oven.stood_at(from, earlier), oven.stood_at(to, later)
  claim later.narrows(earlier)
  decreases to

  if from == to {
    one_tally(oven, to, earlier, later)
  } else {
    prove every between: Tally {
      if oven.stood_at(to - 1, between) { later.narrows(earlier) }
    } by {
      later_is_narrower(oven, from, to - 1, earlier, between)
      one_step(oven, to - 1, between, later)
    }
  }
}

spec fn Oven.is_held_by_nod(self) -> Bool { @nods.any(nod => nod.results == @results.size) }

spec fn Oven.is_held_by_peek(self) -> Bool {
  @peeks.any(peek => peek.results == @results.size)
    and @results.last() is some(awards)
    and awards.any(award => @tally.remaining is :quiz(_) or award.points > 0)
}

proof fn last_step(oven: Oven, before: Tally) {
  require oven.results.size > 0, oven.stood_at(oven.results.size - 1, before)
  claim oven.tally.follows(before, oven.results[oven.results.size - 1])
    and oven.tally.narrows(before)
  claim every then: Tally {
    oven.stood_at(oven.results.size - 1, then) == (then == before)
  }

  one_step(oven, oven.results.size - 1, before, oven.tally)
  prove every then: Tally {
    if oven.stood_at(oven.results.size - 1, then) { then == before }
  } by {
    one_tally(oven, oven.results.size - 1, then, before)
  }
}

proof fn nod_decides(oven: Oven, before: Tally, nod: Nod) {
  require oven.results.size > 0, oven.stood_at(oven.results.size - 1, before), oven.nods.has(nod)
  claim before.is_certain(nod.question) == (nod.results < oven.results.size)

  last_step(oven, before)
  if nod.results < oven.results.size {
    prove every then: Tally {
      if oven.stood_at(nod.results, then) and then.is_certain(nod.question) {
        before.is_certain(nod.question)
      }
    } by {
      later_is_narrower(oven, nod.results, oven.results.size - 1, then, before)
      certainty_lasts(then, before, nod.question)
    }
  }
}

proof fn nods_decide(oven: Oven, before: Tally) {
  require oven.results.size > 0, oven.stood_at(oven.results.size - 1, before)
  claim oven.is_held_by_nod() != every question: Question {
    if oven.tally.is_certain(question) { before.is_certain(question) }
  }

  prove every nod in oven.nods {
    oven.tally.is_certain(nod.question)
      and before.is_certain(nod.question) == (nod.results < oven.results.size)
  } by {
    nod_decides(oven, before, nod)
  }
}

proof fn peeks_decide(oven: Oven, before: Tally) {
  require oven.results.size > 0, oven.stood_at(oven.results.size - 1, before)
  claim oven.is_held_by_peek() != oven.is_within_peeks(before)
  claim if not oven.is_held_by_peek()
      and oven.peeks.any(peek => peek.results == oven.results.size) {
    before == oven.tally
  }

  going_back_widens(before, oven.tally, oven.results[oven.results.size - 1])
  prove every peek in oven.peeks {
    every shown: Tally {
      if peek.results < oven.results.size and oven.stood_at(peek.results, shown) {
        before.narrows(shown)
      }
    }
  } by {
    later_is_narrower(oven, peek.results, oven.results.size - 1, shown, before)
  }
}

proof fn when_undo_is_allowed(oven: Oven) {
  claim oven.can_undo()
    == (oven.results.size > 0 and not oven.is_held_by_nod() and not oven.is_held_by_peek())

  if oven.results.size > 0 {
    prove every before: Tally {
      if oven.stood_at(oven.results.size - 1, before) {
        oven.is_held_by_peek() != oven.is_within_peeks(before)
          and oven.is_held_by_nod() != every question: Question {
            if oven.tally.is_certain(question) { before.is_certain(question) }
          }
      }
    } by {
      nods_decide(oven, before)
      peeks_decide(oven, before)
    }
  }
}

// What an oven claims of its tally is true of the one before, if it may go back to that.
proof fn all_still_holds(oven: Oven, before: Tally) {
  require oven.results.size > 0, oven.stood_at(oven.results.size - 1, before)
  require not oven.is_held_by_nod(), not oven.is_held_by_peek()
  claim every question: Question {
    before.is_certain(question) == oven.tally.is_certain(question)
  }

  claim before.narrows(oven.opening) and oven.is_within_peeks(before)
  claim every peek in oven.peeks {
    every shown: Tally {
      oven.stood_at(peek.results, shown)
        == oven.stood_at(min(peek.results, oven.results.size - 1), shown)
    }
  }

  claim if before.remaining is :quiz(quiz) {
    every who, score in before.scores { score == oven.opening.scores[who] + quiz.sheets[who].sum() }
  }

  spec awards = oven.results[oven.results.size - 1]
  last_step(oven, before)
  nods_decide(oven, before)
  peeks_decide(oven, before)
  prove every question: Question {
    if before.is_certain(question) { oven.tally.is_certain(question) }
  } by {
    certainty_lasts(before, oven.tally, question)
  }

  later_is_narrower(oven, 0, oven.results.size - 1, oven.opening, before)
  prove every shown: Tally {
    if oven.stood_at(oven.results.size, shown) { shown == oven.tally }
  } by {
    one_tally(oven, oven.results.size, shown, oven.tally)
  }

  prove every who in 0..oven.names.size { sheets_in(awards, who).sum() == won(awards, who) } by {
    sheets_add_up(awards, who)
  }
}
