// One conversation at the oven. It takes typed lines and returns the lines to print.
import ./aunties { Auntie, Remark }
import ./demo
import ./feast
import ./mound
import ./oven { CantUndo, Oven }
import ./paint { Line, Width }
import ./quiz { Quiz, Refusal }
import ./raw
import ./tally { Award, Remaining, Tally, TooManyPoints }
import ./typed { Command, Entrant, Mistake }
import ./words

type Stage =
  | needs_title
  | needs_names(title: Text)
  | needs_points(title: Text, entrants: List<Entrant>)
  | cooking(Oven)

pub type Session {
  stage: Stage,
  next_move: Size? = none,  // This is none unless the made-up contest is being played.
  pub readonly is_over: Bool = false,
}

// A contest that was buried at `before` is still there, with all that was said and shown of it.
spec fn Stage.follows(self, before: Stage) -> Bool {
  before is not :cooking(was) or self is :cooking(now) and now.keeps_faith_with(was)
}

// It has lost no result, and no finish has opened up.
spec fn Stage.goes_on_from(self, before: Stage) -> Bool {
  before is not :cooking(was)
    or self is :cooking(now)
      and was.results.is_prefix_of(now.results)
      and now.tally.narrows(was.tally)
}

// All that a command may do to the oven. A blank line is the only one that plays the made-up
// contest.
spec fn Stage.obeys(self, command: Command, was: Oven, is_playing: Bool) -> Bool {
  :cooking(now) = self else return false
  match command {
    :result(awards) if was.tally.remaining.accepts(awards) =>
      now.results == was.results + [awards] and now.peeks == was.peeks
    :undo if was.can_undo() => now.results.size + 1 == was.results.size
      and now.results.is_prefix_of(was.results)
      and now.nods == was.nods
    :peek(_) => now.tally == was.tally and now.results == was.results and now.nods == was.nods
    :blank => is_playing or now == was
    :result(_) | :undo | :ask | :help | :quit => now == was
  }
}

spec fn must_refuse(oven: Oven, command: Command) -> Bool {
  match command {
    :result(awards) => not oven.tally.remaining.accepts(awards)
    :undo => not oven.can_undo()
    :blank | :peek(_) | :ask | :help | :quit => false
  }
}

// The lines to print in reply to one that was typed.
pub type Page {
  width: Width,
  pub readonly lines: List<Line> = [],
  pub readonly is_refusal: Bool = false,
}

pub fn Page.new(width: Width) -> Page { Page { width } }

fn Page.say(edit self, remark: Remark) { @lines += remark.lines(@width) }

fn Page.tell(edit self, text: Str) { @lines += paint.paragraph(text, paint.plain, @width) }

fn Page.gap(edit self) { @lines.push(Line {}) }

pub fn Session.open(is_demo: Bool, edit page: Page) -> Session {
  page.lines += paint.paragraph("THE AUNTIES SAY WHEN", paint.bold, page.width)
  page.gap()
  for remark in aunties.greeting() { page.say(remark) }
  page.gap()
  var session = Session { stage: :needs_title }
  if is_demo { session.start_demo(edit page) } else { page.say(aunties.ask_for_title()) }
  session
}

pub fn Session.hear(edit self, line: [u8], edit page: Page) {
  claim @stage.follows(old @stage)
  claim says_undo(line) or @stage.goes_on_from(old @stage)

  // The made-up contest's results never turn up in one of your own.
  claim if old @stage is :cooking(_) and old @next_move is none { @next_move is none }

  // A line that can't be read changes nothing, and one that can does just what it says.
  claim if typed.tidy(line) fails _ { self == old self }
  claim if old @stage is :cooking(was) and typed.tidy(line) returns text {
    (if typed.command(text, was.names, was.is_quiz()) fails _ { self == old self })
      and if typed.command(text, was.names, was.is_quiz()) returns command {
        @stage.obeys(command, was, old @next_move is not none)
      }
  }

  // A refused undo changes nothing, and so doesn't stop the made-up contest.
  claim if old @stage is :cooking(was) and not was.can_undo() and typed.tidy(line) returns text {
    if typed.command(text, was.names, was.is_quiz()) returns :undo { self == old self }
  }

  // A line that can't be read, counted or undone is marked as refused.
  claim if typed.tidy(line) fails _ { page.is_refusal }
  claim if old @stage is :cooking(was) and typed.tidy(line) returns text {
    (if typed.command(text, was.names, was.is_quiz()) fails _ { page.is_refusal })
      and if typed.command(text, was.names, was.is_quiz()) returns command {
        if must_refuse(was, command) { page.is_refusal }
      }
  }

  @answer(typed.tidy(line), edit page) catch e {
    page.is_refusal = true
    page.say(match e {
      Mistake(mistake) => aunties.correction(mistake)
      TooManyPoints(limit) => aunties.overflow(limit.remaining)
      CantUndo(reason) => aunties.no_undo(reason)
      Refusal(reason) => {
        :cooking(oven) = @stage else panic("only a buried quiz takes sheets")
        aunties.refusal(reason, oven.names)
      }
    })

    if @stage is :cooking(_) { page.tell("Nothing on that line was counted.") }
    if @stage is :needs_points(_, _) and typed.mentions_rounds(line) {
      page.say(aunties.ask_for_points())
    }
  }
}

pub fn Session.has_buried_quiz(self) -> Bool { @stage is :cooking(oven) and oven.is_quiz() }

pub fn Session.close(edit self, edit page: Page) {
  page.say(aunties.farewell(if @stage is :cooking(oven) { oven } else { none }))
  @is_over = true
}

fn Session.answer(edit self, line: Str, edit page: Page) {
  claim @stage.follows(old @stage)
  claim typed.key_of(line) == "undo" or @stage.goes_on_from(old @stage)
  claim if old @stage is :cooking(_) and old @next_move is none { @next_move is none }

  // So it's true that nothing on a refused line was counted.
  claim if fails { self == old self }
  claim if old @stage is :cooking(was) {
    (if typed.command(line, was.names, was.is_quiz()) fails _ { fails })
      and if typed.command(line, was.names, was.is_quiz()) returns command {
        @stage.obeys(command, was, old @next_move is not none)
      }
  }

  claim if old @stage is :cooking(was) {
    if typed.command(line, was.names, was.is_quiz()) returns command {
      if must_refuse(was, command) { fails }
    }
  }

  if edit @stage is :cooking(oven) {
    match typed.command(line, oven.names, oven.is_quiz()) {
      :blank => @play_move(edit page)
      :result(awards) => {
        count(edit oven, awards, edit page)
        @stop_demo(edit page)
      }
      :undo => {
        take_back(edit oven, edit page)
        @stop_demo(edit page)
      }
      :peek(by) => uncover(edit oven, by, edit page)
      :ask => {
        for auntie in Auntie.all { page.say(auntie.verdict(oven)) }
        name_missing(oven, edit page)
      }
      :help => explain(oven, edit page)
      :quit => @close(edit page)
    }
  } else {
    @prepare(line, edit page)
  }
}

// Takes the answer to one of the three questions that come before the contest is buried.
fn Session.prepare(edit self, line: Str, edit page: Page) {
  aside = typed.aside(line)
  if aside is some(:quit) { return @close(edit page) }
  if @stage is :needs_title and aside is some(:demo) { return @start_demo(edit page) }

  if not line.is_empty() and aside is not some(:help) {
    @stage = match @stage {
      :needs_title => :needs_names(line)
      :needs_names(title) => :needs_points(title, typed.entrants(line))
      :needs_points(title, entrants) =>
        :cooking(load(title, entrants, read_remaining(line, entrants.size)))
      :cooking(_) => panic("the contest is already buried")
    }
  }

  match @stage {
    :needs_title => page.say(aunties.ask_for_title())
    :needs_names(_) => page.say(aunties.ask_for_names())
    :needs_points(_, _) => page.say(aunties.ask_for_points())
    :cooking(oven) => bury(oven, edit page)
  }
}

fn read_remaining(line: Str, contestants: Size) -> Remaining {
  if not typed.mentions_rounds(line) { return :pot(typed.points(line)) }
  :quiz(Quiz.new(typed.rounds(line), contestants) else fail Mistake.too_large)
}

fn load(title: Str, entrants: [Entrant], remaining: Remaining) -> Oven {
  claim if succeeds {
    result.names == entrants.map(entrant => entrant.name)
      and result.tally.scores == entrants.map(entrant => entrant.score)
      and result.tally.remaining == remaining
  }

  tally = Tally.new(entrants.map(entrant => entrant.score), remaining) else fail Mistake.too_large
  Oven.new(title, entrants.map(entrant => entrant.name), tally)
}

fn Session.start_demo(edit self, edit page: Page) {
  oven = load(demo.title, typed.entrants(demo.entrants), :pot(demo.points)) catch _ {
    panic("the made-up contest is valid")
  }

  bury(oven, edit page)
  page.tell("This contest is made up. Press Enter to move it along, and peek when you like.")
  @stage = :cooking(oven)
  @next_move = 0
}

fn Session.stop_demo(edit self, edit page: Page) {
  if @next_move.take() is not none { page.say(aunties.hand_over()) }
}

// Plays the next line of the made-up contest as if it had been typed. The last one ends the
// session.
fn Session.play_move(edit self, edit page: Page) {
  claim @stage.follows(old @stage)
  claim if old @next_move is none { self == old self }
  claim @stage.goes_on_from(old @stage)

  index = @next_move.take() else return
  (scene, line) = demo.moves[index]
  if says_undo(line) { panic("the script only goes forward") }
  page.tell(scene)
  @hear(line, edit page)
  if index + 1 == demo.moves.size { return @close(edit page) }

  @next_move = index + 1
  page.lines.push(Line.of("Press Enter for more.", paint.faint))
}

fn says_undo(line: [u8]) -> Bool {
  claim result == (typed.tidy(line) returns text and typed.key_of(text) == "undo")

  text = typed.tidy(line) catch _ { return false }
  typed.key_of(text) == "undo"
}

fn bury(oven: Oven, edit page: Page) {
  page.gap()
  page.tell("{oven.title} goes onto the hot stones. Leaves go over it, and then the earth.")
  explain(oven, edit page)
  show_progress(oven, edit page)
}

const pot_forms: List<(Text, Text)> = [
  ("NAME", "one point, or one vote"),
  ("NAME 3", "three points"),
  ("NAME 3, NAME 1", "a whole round"),
  ("nobody 2", "two went unclaimed"),
]

const quiz_forms: List<(Text, Text)> = [
  ("NAME 7", "a sheet for this round"),
  ("NAME 0", "zero is a sheet too"),
  ("NAME 7, NAME 4", "several sheets"),
]

const command_forms: List<(Text, Text)> = [
  ("undo", "take a result back"),
  ("peek, peek WHO", "uncover it early"),
  ("ask", "is it ready yet?"),
  ("help, quit", ""),
]

fn explain(oven: Oven, edit page: Page) {
  var roster = oven.names.map(name => "\"{name}\"")
  for who, score in oven.opening.scores {
    if score > 0 { roster[who].add(" (from {score.with_commas()})") }
  }

  page.tell("In the oven, {roster.size.with_commas()} in all: {words.list(roster)}.")
  if oven.tally.remaining is :quiz(quiz) {
    page.tell("It's {words.schedule(quiz)}. A round closes once everyone has a sheet.")
  }

  page.gap()
  page.tell("Type each result as it comes:")
  for (example, meaning) in (if oven.is_quiz() { quiz_forms } else { pot_forms }) + command_forms {
    page.lines.push(Line.of("  {example.pad_end(16)}{meaning}".trim_end(), paint.plain))
  }

  page.gap()
}

fn count(edit oven: Oven, awards: [Award], edit page: Page) {
  was_cooked = oven.is_cooked()
  oven.add(awards)
  page.tell("Result {oven.results.size} goes in: {spell_out(awards, oven.names)}.")
  name_missing(oven, edit page)
  if was_cooked { serve_seconds(oven, edit page) } else { show_progress(oven, edit page) }
}

// An undo settles nothing, so nobody nods and no feast is served.
fn take_back(edit oven: Oven, edit page: Page) {
  awards = oven.undo()
  page.tell("Result {oven.results.size + 1} has come out: {spell_out(awards, oven.names)}.")
  name_missing(oven, edit page)
  page.lines += if oven.is_cooked() {
    feast.bars(oven, page.width)
  } else {
    mound.draw(oven, page.width)
  }

  page.gap()
  page.say(aunties.fished_out())
  page.gap()
}

fn spell_out(awards: [Award], names: [Text]) -> Text {
  parts = awards.map(award => {
    name = if award.to is some(who) { names[who] } else { "nobody" }
    "{name} +{award.points.with_commas()}"
  })

  parts.join(", ")
}

fn name_missing(oven: Oven, edit page: Page) {
  if oven.tally.remaining is :quiz(quiz) and quiz.is_part_marked() {
    missing = quiz.missing().map(who => oven.names[who])
    page.tell("Sheets missing from round {quiz.closed + 1}: {words.list(missing)}.")
  }
}

// Shows the mound, and lets each auntie speak whose question has just been settled. If the
// eldest is one of them, the feast follows.
fn show_progress(oven: Oven, edit page: Page) {
  page.lines += mound.draw(oven, page.width)
  page.gap()
  nodding = Auntie.all.filter(auntie => oven.has_just_nodded(auntie.watches))
  for auntie in nodding { page.say(auntie.verdict(oven)) }
  if nodding.is_empty() { page.say(aunties.chatter(oven)) }
  page.gap()
  if oven.is_cooked() { serve(oven, edit page) }
}

fn serve(oven: Oven, edit page: Page) {
  proved require oven.tally.is_certain(:whole_order)

  page.lines += feast.draw(oven, page.width)
  page.gap()
  page.say(aunties.grace(oven))
  page.gap()
}

// A result that comes after the feast can only lengthen the bars.
fn serve_seconds(oven: Oven, edit page: Page) {
  proved require oven.tally.is_certain(:whole_order)

  page.lines += feast.bars(oven, page.width)
  page.gap()
  page.say(aunties.leftovers())
  page.gap()
}

fn uncover(edit oven: Oven, by: Text?, edit page: Page) {
  // Peeking never alters the numbers.
  claim oven.tally == old oven.tally
    and oven.results == old oven.results
    and oven.nods == old oven.nods

  // Looking at a feast isn't peeking.
  if oven.is_cooked() { return serve(oven, edit page) }

  oven.peek(by)
  for remark in aunties.objections(oven) { page.say(remark) }
  page.gap()
  page.lines += raw.draw(oven, page.width)
  page.gap()
  page.say(aunties.cover_up(oven))
  page.gap()
}
