// One conversation at the oven. It takes typed lines and returns the lines to print.
import ./aunties
import ./demo
import ./help
import ./setup { Setup, Outcome }
import ./oven { CantUndo, Oven }
import ./page { Page }
import ./paint
import ./quiz { BadSheet }
import ./replies
import ./tally { TooManyPoints }
import ./typed { Command, Mistake }

type Stage = setting_up(Setup) | cooking(Oven)

pub type Session {
  stage: Stage,
  next_move: Size? = none,  // This is none unless the made-up contest is being played.
  pub readonly is_over: Bool = false,
}

// What a line asks of the oven, or none if it can't be read.
spec fn meaning(line: [u8], oven: Oven) -> Command? {
  if typed.tidy(line) returns text
      and typed.command(text, oven.names, oven.is_quiz()) returns command {
    command
  } else {
    none
  }
}

// The line can't be read, counted or undone.
spec fn Stage.must_refuse(self, line: [u8]) -> Bool {
  :cooking(oven) = self else return typed.tidy(line) fails _
  match meaning(line, oven) {
    none => true
    some(:result(awards)) => not oven.tally.remaining.accepts(awards)
    some(:undo) => not oven.can_undo()
    some(:blank | :peek(_) | :ask | :help | :quit) => false
  }
}

// All that a command may do to the oven. A blank line is the only one that plays the made-up
// contest.
spec fn obeys(now: Oven, command: Command, was: Oven, is_playing: Bool) -> Bool {
  match command {
    :result(awards) if was.tally.remaining.accepts(awards) =>
      now.results == was.results + [awards] and now.peeks == was.peeks
    :undo if was.can_undo() => now.results.size + 1 == was.results.size
      and now.results.is_prefix_of(was.results)
      and now.nods == was.nods
    :peek(_) => now.tally == was.tally and now.results == was.results and now.nods == was.nods
    :blank => is_playing or now == was
    :result(_) | :undo | :ask | :help | :quit => now == was
  }
}

pub fn Session.open(is_demo: Bool, edit page: Page) -> Session {
  page.show(paint.paragraph("THE AUNTIES SAY WHEN", paint.bold, page.width))
  page.gap()
  for remark in aunties.greeting() { page.say(remark) }
  page.gap()
  var session = Session { stage: :setting_up(:needs_title) }
  session.prepare(if is_demo { :demo } else { :asks(:needs_title) }, edit page)
  session
}

pub fn Session.hear(edit self, line: [u8], edit page: Page) {
  // A refused line is marked, and changes nothing. So it doesn't stop the made-up contest.
  claim if (old @stage).must_refuse(line) { page.is_refusal and self == old self }
  claim if page.is_refusal and not old page.is_refusal { self == old self }

  // A line does just what it says. Nothing that was said or shown is taken back, and only an undo
  // loses a result or opens a finish.
  claim if old @stage is :cooking(was) {
    @stage is :cooking(now)
      and now.keeps_faith_with(was)
      and (meaning(line, was) is not some(command)
        or obeys(now, command, was, old @next_move is not none))
      and (meaning(line, was) is some(:undo) or now.goes_on_from(was))
  }

  // The made-up contest's results never turn up in one of your own.
  claim if old @stage is :cooking(_) and old @next_move is none { @next_move is none }

  if @stage is :setting_up(waiting) { return @prepare(waiting.hear(line), edit page) }

  @answer(typed.tidy(line), edit page) catch e {
    page.refuse(match e {
      Mistake(mistake) => aunties.correction(mistake)
      TooManyPoints(limit) => aunties.too_many_points(limit.remaining)
      CantUndo(reason) => aunties.no_undo(reason)
      BadSheet(reason) => {
        :cooking(oven) = @stage else panic("only a buried quiz takes sheets")
        aunties.bad_sheet(reason, oven.names)
      }
    })

    page.tell("Nothing on that line was counted.")
  }
}

pub fn Session.has_buried_quiz(self) -> Bool { @stage is :cooking(oven) and oven.is_quiz() }

pub fn Session.close(edit self, edit page: Page) {
  page.say(aunties.farewell(if @stage is :cooking(oven) { oven } else { none }))
  @is_over = true
}

// Carries out a line that's typed once the contest is buried.
fn Session.answer(edit self, line: Str, edit page: Page) {
  // So it's true that nothing on a refused line was counted.
  claim if fails { self == old self }

  :cooking(oven) = edit @stage else panic("the contest is buried")
  match typed.command(line, oven.names, oven.is_quiz()) {
    :blank => {
      move = @next_move else return
      @next_move = demo.play(move, edit oven, edit page)
      if @next_move is none { @close(edit page) }
    }
    :result(awards) => {
      replies.count(edit oven, awards, edit page)
      @stop_demo(edit page)
    }
    :undo => {
      replies.take_back(edit oven, edit page)
      @stop_demo(edit page)
    }
    :peek(by) => replies.uncover(edit oven, by, edit page)
    :ask => replies.give_verdicts(oven, edit page)
    :help => help.explain(oven, edit page)
    :quit => @close(edit page)
  }
}

// Acts on the answer to one of the opening questions.
fn Session.prepare(edit self, take outcome: Outcome, edit page: Page) {
  match take outcome {
    :asks(next) => {
      page.say(next.question())
      @stage = :setting_up(next)
    }
    :loaded(oven) => {
      replies.bury(oven, edit page)
      @stage = :cooking(oven)
    }
    :refused(mistake) => page.refuse(aunties.correction(mistake))
    :refused_and_asks(mistake, question) => {
      page.refuse(aunties.correction(mistake))
      page.say(question)
    }
    :demo => {
      @stage = :cooking(demo.bury(edit page))
      @next_move = 0
    }
    :quit => @close(edit page)
  }
}

fn Session.stop_demo(edit self, edit page: Page) {
  if @next_move.take() is not none { page.say(aunties.hand_over()) }
}
