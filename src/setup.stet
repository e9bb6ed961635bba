// The three questions that come before a contest is buried.
import ./aunties { Remark }
import ./oven { Oven }
import ./quiz { Quiz }
import ./tally { Remaining, Tally }
import ./typed { Entrant, Mistake }

// The question that's waiting, with the answers so far.
pub type Setup =
  | needs_title
  | needs_names(title: Text)
  | needs_points(title: Text, entrants: List<Entrant>)

// What a line leads to.
pub type Outcome =
  | asks(Setup)
  | loaded(Oven)
  | refused(Mistake)
  | refused_and_asks(Mistake, question: Remark)
  | demo
  | quit

pub fn Setup.question(self) -> Remark {
  match self {
    :needs_title => aunties.ask_for_title()
    :needs_names(_) => aunties.ask_for_names()
    :needs_points(_, _) => aunties.ask_for_points()
  }
}

pub fn Setup.hear(self, line: [u8]) -> Outcome {
  if self is :needs_points(title, entrants) and typed.mentions_rounds(line) {
    // The question shows how to write a list of rounds, so it's worth hearing again.
    load_quiz(title, entrants, line) catch mistake { :refused_and_asks(mistake, @question()) }
  } else {
    @answer(typed.tidy(line)) catch mistake { :refused(mistake) }
  }
}

fn Setup.answer(self, line: Str) -> Outcome {
  aside = typed.aside(line)
  if aside is some(:quit) { return :quit }
  if aside is some(:demo) and self is :needs_title { return :demo }
  if aside is some(:help) or line.is_empty() { return :asks(self) }

  match self {
    :needs_title => :asks(:needs_names(line))
    :needs_names(title) => :asks(:needs_points(title, typed.entrants(line)))
    :needs_points(title, entrants) => :loaded(load(title, entrants, :pot(typed.points(line))))
  }
}

fn load_quiz(title: Str, entrants: [Entrant], line: [u8]) -> Outcome {
  quiz = Quiz.new(typed.rounds(typed.tidy(line)), entrants.size) else fail Mistake.too_large
  :loaded(load(title, entrants, :quiz(quiz)))
}

pub fn load(title: Str, entrants: [Entrant], remaining: Remaining) -> Oven {
  claim if succeeds {
    result.names == entrants.map(entrant => entrant.name)
      and result.tally.scores == entrants.map(entrant => entrant.score)
      and result.tally.remaining == remaining
  }

  tally = Tally.new(entrants.map(entrant => entrant.score), remaining) else fail Mistake.too_large
  Oven.new(title, entrants.map(entrant => entrant.name), tally)
}
