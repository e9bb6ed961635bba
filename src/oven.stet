// A contest from the moment that it's buried: its numbers, and all that has happened to it.
import ./history { History, is_left, past_is_shared }
import ./quiz { sheets_add_up, sheets_in }
import ./tally { Award, Question, Remaining, Tally, certainty_lasts, going_back_widens, won }

part proofs/oven

pub type Date = start | after_result(Size) | after_round(Size) | during_round(Size)

// Returns the date on which so many results were in, and this remained.
fn date_of(results: Size, remaining: Remaining) -> Date {
  match remaining {
    :pot(_) => if results == 0 { :start } else { :after_result(results) }
    :quiz(quiz) if quiz.is_part_marked() => :during_round(quiz.closed + 1)
    :quiz(quiz) => if quiz.closed == 0 { :start } else { :after_round(quiz.closed) }
  }
}

// Both are dated when they happen, and `results` is how many results were in then.
pub data Peek { by: Text?, results: Size, date: Date }
pub data Nod { question: Question, results: Size, date: Date, remaining: Remaining }

pub type Oven {
  pub readonly title: Text,
  pub readonly names: List<Text>,
  pub readonly opening: Tally,
  pub readonly tally: Tally,
  pub readonly results: List<List<Award>> = [],
  pub readonly peeks: List<Peek> = [],
  pub readonly nods: List<Nod> = [],
}
  claim @names.size > 0 and @names.size == @tally.scores.size == @opening.scores.size
  claim @opening.remaining is not :quiz(quiz) or quiz.is_unmarked()

  // The tally is the opening one plus the results, and those only name contestants.
  claim @stood_at(@results.size, @tally)
  claim every awards in @results {
    every award in awards { award.to is not some(who) or who < @names.size }
  }

  claim every count in 0..@results.size { @history().was_counted(count) }

  // In a quiz, the sheets add up to the scores.
  claim if @tally.remaining is :quiz(quiz) {
    every who, score in @tally.scores { score == @opening.scores[who] + quiz.sheets[who].sum() }
  }

  // An auntie has nodded exactly when her question can no longer change its answer.
  claim every question: Question {
    @nods.any(nod => nod.question == question) == @tally.is_certain(question)
  }

  // She nods once, and her nod records the result that made her sure and what then remained.
  claim @nods.all_distinct(nod => nod.question)
  claim every nod in @nods {
    nod.results <= @results.size and @history().had_left(nod.results, nod.remaining)
  }
  claim every nod in @nods { @history().became_certain(nod.question, nod.results) }
  claim every nod in @nods { nod.date == date_of(nod.results, nod.remaining) }

  // No finish is open that a peek has ruled out.
  claim every peek in @peeks { peek.results <= @results.size }
  claim @is_within_peeks(@tally)

  claim @tally.narrows(@opening)
  claim every method { @keeps_faith_with(old self) }

// Nobody has joined or left, and nothing that was said or shown has been taken back.
pub spec fn Oven.keeps_faith_with(self, was: Oven) -> Bool {
  @names == was.names
    and @opening == was.opening
    and was.nods.is_prefix_of(@nods)
    and was.peeks.size <= @peeks.size
    and every at, peek in was.peeks {
      @peeks[at].by == peek.by and every shown: Tally {
        if was.stood_at(peek.results, shown) { @stood_at(@peeks[at].results, shown) }
      }
    }
}

// It has lost no result, and no finish has opened up.
pub spec fn Oven.goes_on_from(self, was: Oven) -> Bool {
  was.results.is_prefix_of(@results) and @tally.narrows(was.tally)
}

// Every finish of this tally is one that each peek left open.
pub spec fn Oven.is_within_peeks(self, tally: Tally) -> Bool {
  every peek in @peeks {
    every shown: Tally {
      if @stood_at(peek.results, shown) { tally.narrows(shown) }
    }
  }
}

pub spec fn Oven.history(self) -> History { History { opening: @opening, results: @results } }

pub spec fn Oven.stood_at(self, results: Int, tally: Tally) -> Bool {
  @history().stood_at(results, tally)
}

pub fn Oven.new(title: Str, names: [Text], tally: Tally) -> Oven {
  require 0 < names.size == tally.scores.size
  require tally.remaining is not :quiz(quiz) or quiz.is_unmarked()
  claim result.names == names and result.opening == tally and result.tally == tally
  claim result.results.is_empty() and result.peeks.is_empty()

  Oven { title, names: copy names, opening: tally, tally, nods: new_nods([], tally, 0) }
}

pub fn Oven.is_quiz(self) -> Bool { @tally.remaining is :quiz(_) }

// Counts one result, or fails and changes nothing.
pub fn Oven.add(edit self, awards: [Award]) {
  claim succeeds == (old @tally.remaining).accepts(awards)
  claim if fails { self == old self }
  claim if succeeds {
    @tally.remaining.follows(old @tally.remaining, awards)
      and every who, score in @tally.scores { score == (old @tally).scores[who] + won(awards, who) }
  }

  claim if succeeds { @results == old @results + [awards] and @peeks == old @peeks }
  claim @tally.narrows(old @tally)

  // An auntie nods at the very result that makes her answer certain, and at no other.
  claim if succeeds {
    every question: Question {
      @has_just_nodded(question)
        == (@tally.is_certain(question) and not (old @tally).is_certain(question))
    }
  }

  @tally.add(awards)
  @results.push(copy awards)
  proof holds_after_adding(old self, awards, @history(), @tally)
  @nods += new_nods(@nods, @tally, @results.size)
}

// Why the latest result can't be taken back.
pub type CantUndo = no_result | nodded(Question) | peeked

// There's a result, and going back to before it would leave every auntie as sure as she is, and
// open no finish that a peek has ruled out.
pub spec fn Oven.can_undo(self) -> Bool {
  opaque

  @results.size > 0 and every before: Tally {
    if @stood_at(@results.size - 1, before) {
      @is_within_peeks(before) and every question: Question {
        if @tally.is_certain(question) { before.is_certain(question) }
      }
    }
  }
}

// Takes back the latest result and returns it, or fails and changes nothing. A nod is never taken
// back, and a wash that has been seen never widens, so a result that either rests on has to stay.
pub fn Oven.undo(edit self) -> List<Award> {
  claim succeeds == (old self).can_undo()
  claim if fails { self == old self }
  claim if succeeds { @results + [result] == old @results }
  claim @nods == old @nods and @peeks.size == (old @peeks).size

  // The scores and all that remains are just as they were before that result.
  claim if succeeds {
    every before: Tally {
      (old self).stood_at(@results.size, before) == (before == @tally)
    }
  }

  proof when_undo_is_allowed(self)
  awards = copy (@results.last() else fail CantUndo.no_result)
  if @nods.last_where(nod => nod.results == @results.size) is some(nod) {
    fail CantUndo.nodded(nod.question)
  }

  // Even a sheet of 0 narrows a wash, but 0 points from a pot don't.
  was_seen = @peeks.any(peek => peek.results == @results.size)
  if was_seen and awards.any(award => @is_quiz() or award.points > 0) { fail CantUndo.peeked }

  proof can_take_back(self)
  @tally.take_back(awards)
  @results.truncate(@results.size - 1)
  move_back(edit @peeks, @results.size, @tally.remaining)
  proof holds_after_undoing(old self, @history(), @tally)
  awards
}

// A peek that came after a result that's been undone now dates from the one before.
fn move_back(edit peeks: List<Peek>, results: Size, remaining: Remaining) {
  claim peeks.size == (old peeks).size
  claim every at, was in old peeks {
    peeks[at].by == was.by and peeks[at].results == min(was.results, results)
  }

  for edit peek in peeks {
    if peek.results > results {
      peek.results = results
      peek.date = date_of(results, remaining)
    }
  }
}

// The numbers depend only on the results that are in, and not on any that were undone.
pub proof fn undone_results_are_forgotten(one: Oven, other: Oven) {
  require one.opening == other.opening, one.results == other.results
  claim one.tally == other.tally

  one_tally(one, one.results.size, one.tally, other.tally)
}

// Returns a nod for each question that's settled and doesn't have one yet.
fn new_nods(nods: [Nod], tally: Tally, results: Size) -> List<Nod> {
  claim every nod in result { nod.results == results and nod.remaining == tally.remaining }
  claim every nod in result { nod.date == date_of(results, tally.remaining) }
  claim result.all_distinct(nod => nod.question)
  claim every question: Question {
    result.any(nod => nod.question == question)
      == (tally.is_certain(question) and not nods.any(nod => nod.question == question))
  }

  Question.all
    .filter(
      question => not nods.any(nod => nod.question == question) and tally.is_settled(question)
    )
    .map(question => Nod {
      question,
      results,
      date: date_of(results, tally.remaining),
      remaining: tally.remaining,
    })
}

pub fn Oven.has_nod(self, question: Question) -> Bool {
  claim result == @tally.is_certain(question)

  @nods.any(nod => nod.question == question)
}

// Returns true if the question was settled by the latest result, or from the start if there's none.
pub fn Oven.has_just_nodded(self, question: Question) -> Bool {
  @nods.any(nod => nod.question == question and nod.results == @results.size)
}

pub fn Oven.is_cooked(self) -> Bool {
  claim result == @tally.is_certain(:whole_order)

  // Nobody nods after the eldest, so the feast doesn't talk over an auntie.
  claim every question: Question {
    if result { @has_nod(question) }
  }

  @has_nod(:whole_order)
}

// Leaves a thumbprint.
pub fn Oven.peek(edit self, by: Text?) {
  claim self == Oven { ..old self, peeks: @peeks }
  claim @peeks
    == old @peeks
      + [Peek { by, results: @results.size, date: date_of(@results.size, @tally.remaining) }]

  proof stands_at_its_tally(self)
  @peeks.push(Peek { by, results: @results.size, date: date_of(@results.size, @tally.remaining) })
}

// Returns how much of the pot or the sheets has been counted, from 0 to `out_of`.
pub fn Oven.progress(self, out_of: Int) -> Int {
  (done, whole) = match @tally.remaining {
    :pot(left) => {
      :pot(full) = @opening.remaining else panic("a pot opens as a pot")
      (i128(full - left), i128(full))
    }
    :quiz(quiz) => (i128(quiz.sheets.sum(own => own.size)), i128(quiz.rounds()) * @names.size)
  }

  if whole == 0 { out_of } else { Int(done * out_of / whole) }
}
