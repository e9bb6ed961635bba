// A contest from the moment that it's buried: its numbers, and all that has happened to it.
import ./quiz { sheets_in }
import ./tally { Award, Points, Question, Remaining, Tally, certainty_lasts, score_of, spent, won }

// In these, `results` is how many results were in at the time.
pub data Peek { by: Text?, results: Size }
pub data Nod { question: Question, results: Size, remaining: Remaining }
pub data LeadChange { from: Size?, to: Size, results: Size }

pub type Oven {
  pub readonly title: Text,
  pub readonly names: List<Text>,
  pub readonly opening: Tally,
  pub readonly tally: Tally,
  pub readonly results: List<List<Award>> = [],
  pub readonly peeks: List<Peek> = [],
  pub readonly nods: List<Nod> = [],
}
  claim @names.size == @tally.scores.size == @opening.scores.size
  claim @opening.remaining is not :quiz(quiz) or quiz.is_unmarked()

  // The tally is the opening one plus the results, and those only name contestants.
  claim @stood_at(@results.size, @tally)
  claim every awards in @results {
    every award in awards { award.to is not some(who) or who < @names.size }
  }

  // An auntie has nodded exactly when her question can no longer change its answer.
  claim every question: Question {
    @nods.any(nod => nod.question == question) == @tally.is_certain(question)
  }

  // She nods once, and her nod records the result that made her sure and what then remained.
  claim @nods.all_distinct(nod => nod.question)
  claim every nod in @nods {
    nod.results <= @results.size and @had_left(nod.results, nod.remaining)
  }
  claim every nod in @nods { @became_certain(nod.question, nod.results) }

  // Nothing that's done to an oven opens up a finish that had been ruled out.
  claim every method { @tally.narrows(old @tally) }
  claim @tally.narrows(@opening)

  // Nobody joins or leaves, and no result, peek or nod is ever taken back.
  claim every method { @names == old @names and @opening == old @opening }
  claim every method {
    (old @results).is_prefix_of(@results)
      and (old @peeks).is_prefix_of(@peeks)
      and (old @nods).is_prefix_of(@nods)
  }

spec fn Oven.first_results(self, count: Int) -> [List<Award>] {
  if 0 <= count <= @results.size { @results[..count] } else { [] }
}

// These give the numbers as they were when so many results were in.
pub spec fn Oven.score_after(self, results: Int, who: Int) -> Int {
  score_of(@opening.scores, who) + @first_results(results).sum(awards => won(awards, who))
}

pub spec fn Oven.sheets_after(self, results: Int, who: Int) -> List<Points> {
  @first_results(results).flat_map(awards => sheets_in(awards, who))
}

pub spec fn Oven.had_left(self, results: Int, remaining: Remaining) -> Bool {
  match @opening.remaining {
    :pot(points) => remaining is :pot(left)
      and left == points - @first_results(results).sum(awards => spent(awards))
    :quiz(start) => remaining is :quiz(quiz)
      and quiz.schedule == start.schedule
      and quiz.sheets.size == start.sheets.size
      and every who, own in quiz.sheets { own == @sheets_after(results, who) }
  }
}

pub spec fn Oven.stood_at(self, results: Int, tally: Tally) -> Bool {
  @had_left(results, tally.remaining)
    and tally.scores.size == @opening.scores.size
    and every who, score in tally.scores { score == @score_after(results, who) }
}

// The question was certain when so many results were in, and not before the last of them.
pub spec fn Oven.became_certain(self, question: Question, results: Int) -> Bool {
  (any then: Tally { @stood_at(results, then) and then.is_certain(question) })
    and (results == 0 or any before: Tally {
      @stood_at(results - 1, before) and not before.is_certain(question)
    })
}

pub fn Oven.new(title: Str, names: [Text], tally: Tally) -> Oven {
  require names.size == tally.scores.size
  require tally.remaining is not :quiz(quiz) or quiz.is_unmarked()
  claim result.names == names and result.opening == tally and result.tally == tally
  claim result.results.is_empty() and result.peeks.is_empty()

  Oven { title, names: copy names, opening: tally, tally, nods: new_nods([], tally, 0) }
}

pub fn Oven.is_quiz(self) -> Bool { @tally.remaining is :quiz(_) }

// Counts one result, or fails and changes nothing.
pub fn Oven.add(edit self, awards: [Award]) {
  claim succeeds == (old @tally.remaining).accepts(awards)
  claim if fails { self == old self }
  claim if succeeds {
    @tally.remaining.follows(old @tally.remaining, awards)
      and every who, score in @tally.scores { score == (old @tally).scores[who] + won(awards, who) }
  }

  claim if succeeds { @results == old @results + [awards] and @peeks == old @peeks }

  // An auntie nods at the very result that makes her answer certain, and at no other.
  claim if succeeds {
    every question: Question {
      @has_just_nodded(question)
        == (@tally.is_certain(question) and not (old @tally).is_certain(question))
    }
  }

  @tally.add(awards)
  @results.push(copy awards)
  prove every question: Question {
    if (old @tally).is_certain(question) { @tally.is_certain(question) }
  } by {
    certainty_lasts(old @tally, @tally, question)
  }

  @nods += new_nods(@nods, @tally, @results.size)
}

// Returns a nod for each question that's settled and doesn't have one yet.
fn new_nods(nods: [Nod], tally: Tally, results: Size) -> List<Nod> {
  claim every nod in result { nod.results == results and nod.remaining == tally.remaining }
  claim result.all_distinct(nod => nod.question)
  claim every question: Question {
    result.any(nod => nod.question == question)
      == (tally.is_certain(question) and not nods.any(nod => nod.question == question))
  }

  Question.all
    .filter(
      question => not nods.any(nod => nod.question == question) and tally.is_settled(question)
    )
    .map(question => Nod { question, results, remaining: tally.remaining })
}

pub fn Oven.has_nod(self, question: Question) -> Bool {
  claim result == @tally.is_certain(question)

  @nods.any(nod => nod.question == question)
}

// Returns true if the question was settled by the latest result, or from the start if there's none.
pub fn Oven.has_just_nodded(self, question: Question) -> Bool {
  @nods.any(nod => nod.question == question and nod.results == @results.size)
}

pub fn Oven.is_cooked(self) -> Bool {
  claim result == @tally.is_certain(:whole_order)

  // Nobody nods after the eldest, so the feast doesn't talk over an auntie.
  claim every question: Question {
    if result { @has_nod(question) }
  }

  @has_nod(:whole_order)
}

// Leaves a thumbprint.
pub fn Oven.peek(edit self, by: Text?) {
  claim self == Oven { ..old self, peeks: @peeks }
  claim @peeks == old @peeks + [Peek { by, results: @results.size }]

  @peeks.push(Peek { by, results: @results.size })
}

// Returns how much of the pot or the sheets has been counted, from 0 to `out_of`.
pub fn Oven.progress(self, out_of: Int) -> Int {
  (done, whole) = match @tally.remaining {
    :pot(left) => (i128(@opening.remaining.room(0) - left), i128(@opening.remaining.room(0)))
    :quiz(quiz) => (i128(quiz.sheets.sum(own => own.size)), i128(quiz.rounds()) * @names.size)
  }

  if whole == 0 { out_of } else { Int(done * out_of / whole) }
}

// Visits the opening tally and the one after each result, with the number of results in it.
pub fn Oven.replay(self, visit: fn(Size, Tally)) {
  var tally = copy @opening
  for results in 0..@results.size + 1 {
    invariant @stood_at(max(results - 1, 0), tally)

    if results > 0 {
      tally.add(@results[results - 1]) catch _ { panic("this result was counted before") }
    }

    prove @stood_at(results, tally)
    visit(results, tally)
  }
}

pub spec fn Oven.was_in_front(self, results: Int, who: Int) -> Bool {
  every other in 0..@names.size {
    other == who or @score_after(results, other) < @score_after(results, who)
  }
}

// Whoever was last in front alone, by the time that so many results were in.
pub spec fn Oven.holder_after(self, results: Int) -> Int? {
  if results < 0 { return none }
  range_list(0, @names.size).find_where(who => @was_in_front(results, who))
    else @holder_after(results - 1)
}

// The moments before `end` at which the lead passed to someone new.
pub spec fn Oven.turning_points(self, end: Int) -> [Int] {
  range_list(0, end).filter(results => @holder_after(results) != @holder_after(results - 1))
}

// Returns each time that someone new went in front alone. Drawing level doesn't take the lead.
pub fn Oven.lead_changes(self) -> List<LeadChange> {
  claim result.map(change => Int(change.results)) == @turning_points(@results.size + 1)
  claim every change in result {
    change.from == @holder_after(change.results - 1) and change.to == @holder_after(change.results)
  }

  // Nobody is said to have taken the lead while they were level or behind.
  claim every change in result { @was_in_front(change.results, change.to) }

  var changes = List<LeadChange>(), holder: Size? = none
  spec var seen = 0
  @replay((results, tally) => {
    invariant holder == @holder_after(seen - 1)
    invariant changes.map(change => Int(change.results)) == @turning_points(seen)
    invariant every change in changes {
      change.from == @holder_after(change.results - 1)
        and change.to == @holder_after(change.results)
        and @was_in_front(change.results, change.to)
    }

    prove results == seen
    proof lead_step(self, results, tally)
    if tally.leader() is some(leader) and holder != leader {
      changes.push(LeadChange { from: holder, to: leader, results })
      holder = leader
    }

    spec seen += 1
  })

  changes
}

proof fn lead_step(oven: Oven, results: Int, tally: Tally) {
  require results >= 0, oven.stood_at(results, tally)
  claim if tally.leader() is some(who) {
    oven.was_in_front(results, who) and oven.holder_after(results) == who
  } else {
    oven.holder_after(results) == oven.holder_after(results - 1)
  }

  prove every who in 0..oven.names.size {
    oven.was_in_front(results, who) == (tally.leader() == who)
  }
}
