// What each command does to a buried contest, and what's said and shown in reply.
import ./aunties { Auntie }
import ./feast
import ./help
import ./mound
import ./oven { Oven }
import ./page { Page }
import ./raw
import ./tally { Award }
import ./words

pub fn bury(oven: Oven, edit page: Page) {
  page.gap()
  page.tell("{oven.title} goes onto the hot stones. Leaves go over it, and then the earth.")
  help.explain(oven, edit page)
  show_progress(oven, edit page)
}

pub fn count(edit oven: Oven, awards: [Award], edit page: Page) {
  was_cooked = oven.is_cooked()
  oven.add(awards)
  page.tell("Result {oven.results.size} goes in: {spell_out(awards, oven.names)}.")
  name_missing(oven, edit page)
  if was_cooked { serve_seconds(oven, edit page) } else { show_progress(oven, edit page) }
}

// An undo settles nothing, so nobody nods and no feast is served.
pub fn take_back(edit oven: Oven, edit page: Page) {
  awards = oven.undo()
  page.tell("Result {oven.results.size + 1} has come out: {spell_out(awards, oven.names)}.")
  name_missing(oven, edit page)
  chart = if oven.is_cooked() { feast.bars(oven, page.width) } else { mound.draw(oven, page.width) }
  page.show(chart)
  page.gap()
  page.say(aunties.fished_out())
  page.gap()
}

pub fn give_verdicts(oven: Oven, edit page: Page) {
  for auntie in Auntie.all { page.say(auntie.verdict(oven)) }
  name_missing(oven, edit page)
}

fn spell_out(awards: [Award], names: [Text]) -> Text {
  parts = awards.map(award => {
    name = if award.to is some(who) { names[who] } else { "nobody" }
    "{name} +{award.points.with_commas()}"
  })

  parts.join(", ")
}

fn name_missing(oven: Oven, edit page: Page) {
  if oven.tally.remaining is :quiz(quiz) and quiz.is_part_marked() {
    missing = quiz.missing().map(who => oven.names[who])
    page.tell("Sheets missing from round {quiz.closed + 1}: {words.list(missing)}.")
  }
}

// Shows the mound, and lets each auntie speak whose question has just been settled. If the
// eldest is one of them, the feast follows.
fn show_progress(oven: Oven, edit page: Page) {
  page.show(mound.draw(oven, page.width))
  page.gap()
  nodding = Auntie.all.filter(auntie => oven.has_just_nodded(auntie.watches))
  for auntie in nodding { page.say(auntie.verdict(oven)) }
  if nodding.is_empty() { page.say(aunties.chatter(oven)) }
  page.gap()
  if oven.is_cooked() { serve(oven, edit page) }
}

fn serve(oven: Oven, edit page: Page) {
  proved require oven.tally.is_certain(:whole_order)

  page.show(feast.draw(oven, page.width))
  page.gap()
  page.say(aunties.grace(oven))
  page.gap()
}

// A result that comes after the feast can only lengthen the bars.
fn serve_seconds(oven: Oven, edit page: Page) {
  proved require oven.tally.is_certain(:whole_order)

  page.show(feast.bars(oven, page.width))
  page.gap()
  page.say(aunties.seconds())
  page.gap()
}

pub fn uncover(edit oven: Oven, by: Text?, edit page: Page) {
  // Peeking never alters the numbers.
  claim oven.tally == old oven.tally
    and oven.results == old oven.results
    and oven.nods == old oven.nods

  // Looking at a feast isn't peeking.
  if oven.is_cooked() { return serve(oven, edit page) }

  oven.peek(by)
  for remark in aunties.objections(oven) { page.say(remark) }
  page.gap()
  page.show(raw.draw(oven, page.width))
  page.gap()
  page.say(aunties.cover_up(oven))
  page.gap()
}
