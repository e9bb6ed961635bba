// The story that the feast tells: the scores at each step of a contest, and who led when.
import ./history { sheets_for }
import ./oven { Date, Oven }
import ./tally { Tally, score_of }

part proofs/story

pub data LeadChange { from: Size?, to: Size, step: Size }

// A pot's steps are its results. A quiz's are the rounds begun, so that the order of marking can't
// invent a lead.
pub fn steps(oven: Oven) -> Size {
  match oven.tally.remaining {
    :pot(_) => oven.results.size
    :quiz(quiz) => quiz.rounds_begun()
  }
}

pub fn date_of_step(oven: Oven, step: Size) -> Date {
  if step == 0 { return :start }
  match oven.tally.remaining {
    :pot(_) => :after_result(step)
    :quiz(quiz) => if step <= quiz.closed { :after_round(step) } else { :during_round(step) }
  }
}

// A contestant's score at the end of a step. A part-marked round counts as it stands.
pub spec fn score_at(oven: Oven, step: Int, who: Int) -> Int {
  :quiz(quiz) = oven.tally.remaining else return oven.history().score_after(step, who)
  score_of(oven.opening.scores, who) + quiz.scored_by(step, who)
}

spec fn had_scores(oven: Oven, step: Int, tally: Tally) -> Bool {
  tally.scores.size == oven.names.size
    and every who, score in tally.scores { score == score_at(oven, step, who) }
}

// Visits the opening tally and the one after each step, with the number of steps in it.
pub fn replay(oven: Oven, visit: fn(Size, Tally)) {
  var tally = copy oven.opening
  for step in 0..steps(oven) + 1 {
    invariant had_scores(oven, max(step - 1, 0), tally)

    if step > 0 {
      awards = match oven.tally.remaining {
        :pot(_) => copy oven.results[step - 1]
        :quiz(quiz) => quiz.round_after(step - 1)
      }

      tally.add(awards) catch _ { panic("this step was counted before") }
    }

    prove had_scores(oven, step, tally)
    visit(step, tally)
  }
}

pub spec fn was_in_front(oven: Oven, step: Int, who: Int) -> Bool {
  every other in 0..oven.names.size {
    other == who or score_at(oven, step, other) < score_at(oven, step, who)
  }
}

// Whoever was last in front alone, by the end of this step.
pub spec fn holder_after(oven: Oven, step: Int) -> Int? {
  if step < 0 { return none }
  range_list(0, oven.names.size).find_where(who => was_in_front(oven, step, who))
    else holder_after(oven, step - 1)
}

// The steps before `end` at which the lead passed to someone new.
pub spec fn turning_points(oven: Oven, end: Int) -> [Int] {
  range_list(0, end).filter(step => holder_after(oven, step) != holder_after(oven, step - 1))
}

// Returns each time that someone new went in front alone. Drawing level doesn't take the lead.
pub fn lead_changes(oven: Oven) -> List<LeadChange> {
  claim result.map(change => Int(change.step)) == turning_points(oven, steps(oven) + 1)
  claim every change in result {
    change.from == holder_after(oven, change.step - 1)
      and change.to == holder_after(oven, change.step)
  }

  // Nobody is said to have taken the lead while they were level or behind.
  claim every change in result { was_in_front(oven, change.step, change.to) }

  var changes = List<LeadChange>(), holder: Size? = none
  spec var seen = 0
  replay(oven, (step, tally) => {
    invariant holder == holder_after(oven, seen - 1)
    invariant changes.map(change => Int(change.step)) == turning_points(oven, seen)
    invariant every change in changes {
      change.from == holder_after(oven, change.step - 1)
        and change.to == holder_after(oven, change.step)
        and was_in_front(oven, change.step, change.to)
    }

    prove step == seen
    proof lead_step(oven, step, tally)
    if tally.leader() is some(leader) and holder != leader {
      changes.push(LeadChange { from: holder, to: leader, step })
      holder = leader
    }

    spec seen += 1
  })

  changes
}

// Two quizzes in which each contestant was given the same sheets have the same lead changes,
// however the sheets were ordered or put on lines.
pub proof fn marking_order_is_forgotten(one: Oven, other: Oven) {
  require one.is_quiz(), one.opening == other.opening
  require every who in 0..one.names.size {
    sheets_for(one.results, who) == sheets_for(other.results, who)
  }

  claim one.tally == other.tally
  claim if lead_changes(one) returns these and lead_changes(other) returns those { these == those }

  prove one.tally == other.tally
  prove every step in -1..steps(one) + 1 {
    holder_after(one, step) == holder_after(other, step)
  } by {
    same_holder(one, other, step)
  }

  filter_same(
    range_list(0, steps(one) + 1),
    step => holder_after(one, step) != holder_after(one, step - 1),
    step => holder_after(other, step) != holder_after(other, step - 1),
  )
  prove turning_points(one, steps(one) + 1) == turning_points(other, steps(other) + 1)
}
