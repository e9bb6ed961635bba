fn unmarked_quiz(schedule: [(Positive, Positive)], contestants: Size) -> Quiz? {
  Quiz.new(schedule.map(((rounds, limit)) => Stretch { rounds, limit }), contestants)
}

// Three contestants play two rounds of 5, and then one of 20.
fn short_quiz() -> Quiz { unmarked_quiz([(2, 5), (1, 20)], 3) else panic("it's small") }

fn sheet(who: Size?, points: Points) -> Award { Award { to: who, points } }

test "a round closes once everyone has a sheet, even one of 0" {
  var quiz = short_quiz()
  expect quiz.rounds() == 3 and quiz.rooms == [30, 30, 30] and not quiz.is_part_marked()
  quiz.mark([sheet(2, 5), sheet(0, 0)])
  expect quiz.closed == 0 and quiz.rooms == [25, 30, 25] and quiz.is_part_marked()
  quiz.mark([sheet(1, 3)])
  expect quiz.closed == 1 and quiz.sheets == [[0], [3], [5]] and not quiz.is_part_marked()
}

test "each round has its own limit, and nothing follows the last" {
  var quiz = short_quiz()
  for limit in [5, 5, 20] {
    expect not quiz.is_over()
    expect quiz.mark([sheet(1, Points(limit + 1))]) fails BadSheet.over_limit(1, limit)
    quiz.mark([sheet(0, 0), sheet(1, Points(limit)), sheet(2, 1)])
  }

  expect quiz.is_over() and quiz.rooms == [0, 0, 0]
  expect quiz.mark([sheet(0, 0)]) fails BadSheet.after_last_round
}

test "a line with a bad sheet marks nothing" {
  var quiz = short_quiz()
  quiz.mark([sheet(0, 4)])
  before = copy quiz
  expect quiz.mark([sheet(1, 2), sheet(0, 1)]) fails BadSheet.second_sheet(0)
  expect quiz.mark([sheet(1, 1), sheet(1, 1)]) fails BadSheet.second_sheet(1)
  expect quiz.mark([sheet(1, 2), sheet(2, 0), sheet(0, 20)]) fails BadSheet.second_sheet(0)
  expect quiz.mark([sheet(1, 2), sheet(2, 6)]) fails BadSheet.over_limit(2, 5)
  expect quiz.mark([sheet(1, 2), sheet(none, 0)]) fails BadSheet.unclaimed
  expect quiz == before
}

test "the rounds may be worth as much as a score can hold, and no more" {
  most = Int.max_value()
  expect unmarked_quiz([(most, 1)], 2)?.rounds() == most
  expect unmarked_quiz([(1, most - 1), (1, 1)], 2)?.rooms == [most, most]
  expect unmarked_quiz([(2, most)], 2) is none
  expect unmarked_quiz([(1, most), (1, 1)], 2) is none
}

test "unmarking each line in turn reopens its round, at that round's own limit" {
  lines: List<List<Award>> = [
    [sheet(0, 5), sheet(1, 0), sheet(2, 3)],
    [],
    [sheet(2, 1)],
    [sheet(1, 4), sheet(0, 0)],
    [sheet(1, 20)],
    [sheet(0, 7)],
    [sheet(2, 0)],
  ]
  var quiz = short_quiz(), history = List<Quiz>()
  for line in lines {
    history.push(quiz)
    quiz.mark(line)
  }

  for at, line in reverse lines {
    quiz.unmark(line)
    expect quiz == history[at]
  }
}
