// Terms for claims about the numbers that a contest had earlier. None of this is built.
import ./quiz { sheets_in }
import ./tally { Award, Points, Question, Remaining, Tally, score_of, spent, won }

// How a contest opened, and the results that are in. It has no claims of its own, so a lemma can
// take one while an oven is partway through a change.
pub spec data History { opening: Tally, results: List<List<Award>> }

pub spec fn History.first_results(self, count: Int) -> [List<Award>] {
  if 0 <= count <= @results.size { @results[..count] } else { [] }
}

// These give the numbers as they were when so many results were in.
pub spec fn History.score_after(self, results: Int, who: Int) -> Int {
  score_of(@opening.scores, who) + @first_results(results).sum(awards => won(awards, who))
}

pub spec fn History.had_left(self, results: Int, remaining: Remaining) -> Bool {
  is_left(remaining, @opening.remaining, @first_results(results))
}

pub spec fn is_left(remaining: Remaining, opening: Remaining, results: [List<Award>]) -> Bool {
  opaque

  match opening {
    :pot(points) => remaining is :pot(left) and left == points - results.sum(each => spent(each))
    :quiz(start) => remaining is :quiz(quiz)
      and quiz.schedule == start.schedule
      and quiz.sheets.size == start.sheets.size
      and every who, own in quiz.sheets { own == sheets_for(results, who) }
  }
}

pub spec fn sheets_for(results: [List<Award>], who: Int) -> List<Points> {
  results.flat_map(awards => sheets_in(awards, who))
}

pub spec fn History.stood_at(self, results: Int, tally: Tally) -> Bool {
  @had_left(results, tally.remaining)
    and tally.scores.size == @opening.scores.size
    and every who, score in tally.scores { score == @score_after(results, who) }
}

// The result that came after `count` others was a fair one, and opened up no finish.
pub spec fn History.was_counted(self, count: Int) -> Bool {
  0 <= count < @results.size and any before: Tally {
    @stood_at(count, before) and any after: Tally {
      @stood_at(count + 1, after)
        and after.follows(before, @results[count])
        and after.narrows(before)
    }
  }
}

// The question was certain when so many results were in, and not before the last of them.
pub spec fn History.became_certain(self, question: Question, results: Int) -> Bool {
  (any then: Tally { @stood_at(results, then) and then.is_certain(question) })
    and (results == 0 or any before: Tally {
      @stood_at(results - 1, before) and not before.is_certain(question)
    })
}

// Later results don't change what happened before them.
pub proof fn past_is_shared(short: History, long: History) {
  require short.opening == long.opening, short.results.is_prefix_of(long.results)
  claim every count in 0..=short.results.size {
    (every then: Tally { short.stood_at(count, then) == long.stood_at(count, then) })
      and (every left: Remaining { short.had_left(count, left) == long.had_left(count, left) })
  }

  claim every count in 0..short.results.size { short.was_counted(count) == long.was_counted(count) }
  claim every count in 0..=short.results.size {
    every question: Question {
      short.became_certain(question, count) == long.became_certain(question, count)
    }
  }
}
