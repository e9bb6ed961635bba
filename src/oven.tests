import ./model { FewPoints }
import ./samples { Move, oven_of, pot_of, quiz_of }
import ./typed

test "each auntie nods once, at the result that settles her question" {
  oven = oven_of("A, B, C, D", 20, ["A 11", "B 5", "C 3", "D"])
  expect oven.nods == [
    Nod { question: :winner, results: 1, date: :after_result(1), remaining: :pot(9) },
    Nod { question: :top_three, results: 3, date: :after_result(3), remaining: :pot(1) },
    Nod { question: :whole_order, results: 3, date: :after_result(3), remaining: :pot(1) },
  ]
}

test "a contest can be cooked before it's buried" {
  expect oven_of("A: 9, B: 1", 3).is_cooked()
  expect oven_of("A, B", 0).progress(10) == 10
}

test "all through a contest, nods are exact, washes narrow and peeks change nothing" (
  remaining: FewPoints,
  moves: List<Move>,
) {
  var oven = oven_of("A: 6, B: 5, C: 3, D: 1, E", remaining)
  for move in moves {
    before = copy oven.tally
    match typed.command(move.line(), oven.names, oven.is_quiz()) {
      :result(awards) => oven.add(awards) catch _ { expect oven.tally == before }
      else => {
        oven.peek(none)
        expect oven.tally == before
      }
    }

    scores = oven.tally.scores.map(score => Int(score))
    expect Question.all.map(question => oven.has_nod(question))
      == model.settled(scores, pot_of(oven))
    for who in 0..5 {
      for index, price in oven.tally.wash(who) {
        expect price is none or before.wash(who)[index] is not none
      }
    }
  }
}

test "each undo leaves the oven as it was before that result" {
  var oven = oven_of("A: 4, B, C, D", 20, ["A 3", "peek", "B 2, nobody 1", "C"])
  expect oven.undo() == [Award { to: 2, points: 1 }]
  expect oven == oven_of("A: 4, B, C, D", 20, ["A 3", "peek", "B 2, nobody 1"])
  _ = oven.undo()
  expect oven == oven_of("A: 4, B, C, D", 20, ["A 3", "peek"])
}

fn expect_stuck(before: Oven, why: CantUndo) {
  var oven = copy before
  expect oven.undo() fails why
  expect oven == before
}

test "starting scores can't be undone" {
  expect_stuck(oven_of("A: 4, B", 9), :no_result)
  expect_stuck(quiz_of("A: 4, B", "1 round of 5", ["peek"]), :no_result)
}

test "a result that an auntie nodded at stays, but later ones needn't" {
  var oven = oven_of("A, B, C, D", 20, ["A 11", "B 2"])
  _ = oven.undo()
  expect_stuck(oven, :nodded(:winner))
  expect_stuck(quiz_of("A, B", "1 round of 5", ["A 5", "B 4"]), :nodded(:whole_order))
}

test "a result stays once the washes that it narrowed have been seen" {
  expect_stuck(oven_of("A, B", 9, [each("A", "nobody 1", "A 0, B 1"), "peek"]), :peeked)
  expect_stuck(quiz_of("A, B", "2 rounds of 5", [each("A 0", "A 5", "A 1, B 1"), "peek"]), :peeked)
}

test "no points from a pot can be undone after a peek, which then holds the result before" {
  var oven = oven_of("A, B", 9, ["peek Joe", "A 2", "B 0", "peek Sue", "peek"])
  _ = oven.undo()
  expect oven == oven_of("A, B", 9, ["peek Joe", "A 2", "peek Sue", "peek"])
  expect_stuck(oven, :peeked)
}
