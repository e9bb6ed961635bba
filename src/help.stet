// Says who's in the oven, and what can be typed.
import ./oven { Oven }
import ./page { Page }
import ./paint { Line }
import ./words

const pot_forms: List<(Text, Text)> = [
  ("NAME", "one point, or one vote"),
  ("NAME 3", "three points"),
  ("NAME 3, NAME 1", "a whole round"),
  ("nobody 2", "two went unclaimed"),
]

const quiz_forms: List<(Text, Text)> = [
  ("NAME 7", "a sheet for this round"),
  ("NAME 0", "zero is a sheet too"),
  ("NAME 7, NAME 4", "several sheets"),
]

const command_forms: List<(Text, Text)> = [
  ("undo", "take a result back"),
  ("peek, peek WHO", "uncover it early"),
  ("ask", "is it ready yet?"),
  ("help, quit", ""),
]

pub fn explain(oven: Oven, edit page: Page) {
  var roster = oven.names.map(name => "\"{name}\"")
  for who, score in oven.opening.scores {
    if score > 0 { roster[who].add(" (from {score.with_commas()})") }
  }

  page.tell("In the oven, {roster.size.with_commas()} in all: {words.list(roster)}.")
  if oven.tally.remaining is :quiz(quiz) {
    page.tell("It's {words.schedule(quiz)}. A round closes once everyone has a sheet.")
  }

  page.gap()
  page.tell("Type each result as it comes:")
  for (example, meaning) in (if oven.is_quiz() { quiz_forms } else { pot_forms }) + command_forms {
    page.show([Line.of("  {example.pad_end(16)}{meaning}".trim_end(), paint.plain)])
  }

  page.gap()
}
