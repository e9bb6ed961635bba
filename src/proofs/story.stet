// Who holds the lead depends only on the scores at each step.
part of story

proof fn same_holder(one: Oven, other: Oven, step: Int) {
  require one.is_quiz(), one.opening == other.opening, one.tally == other.tally
  claim holder_after(one, step) == holder_after(other, step)
  decreases step + 1

  if step >= 0 { same_holder(one, other, step - 1) }
}

proof fn lead_step(oven: Oven, step: Int, tally: Tally) {
  require step >= 0, had_scores(oven, step, tally)
  claim if tally.leader() is some(who) {
    was_in_front(oven, step, who) and holder_after(oven, step) == who
  } else {
    holder_after(oven, step) == holder_after(oven, step - 1)
  }

  prove every who in 0..oven.names.size { was_in_front(oven, step, who) == (tally.leader() == who) }
}
