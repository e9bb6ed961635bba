import ./chat { Chat }

test "three questions set up a contest" {
  expect Chat([]).said().contains("what are we cooking?")
  expect Chat(["Vote"]).said().contains("Who's in it?")
  expect Chat(["Vote", "Ana, Ben"]).said().contains("How many points remain")
  expect Chat(["Vote", "Ana: 2, Ben", "9"])
    .said()
    .contains(`In the oven, 2 in all: "Ana" (from 2) and "Ben".`)
}

test "a question waits for an answer that makes sense" {
  expect Chat(["Vote", each("", "help")]).said().contains("Who's in it?")
  expect Chat(["Vote", "Ana"]).said().contains("It takes two")
  expect Chat(["Vote", "Ana", "Ana, Ben", "lots", "9"]).said().contains("In the oven")
  expect Chat(["Vote", "Ana: 1, Ben", "{Int.max_value()}"]).said().contains("A smaller number.")
}

test "a bad list of rounds is asked for again, and a huge one is cooked at once" {
  expect Chat(["Quiz", "Ana, Ben"]).said().contains("3 rounds of 10, 1 round of 20")
  var quiz = Chat(["Quiz", "Ana, Ben", ""])
  for line in [
    "0 rounds of 10",
    "3 rounds of 0",
    "3 rounds",
    "3 rounds of 10, 5",
    "2 rounds of 9223372036854775807",
  ] {
    expect quiz.reply_to(line).contains("How many points remain")
  }

  expect quiz.reply_to("1000000000 Round of 10").contains("Round 1 of 1000000000")
  expect quiz.peek_at(each("Ana", "Ben"))[0] == "0 to 10,000,000,000"
  expect Chat(["Quiz", "Ana: 1, Ben", "1 round of {Int.max_value()}"])
    .said()
    .contains("A smaller number. Old Auntie Losa: How many points remain")
}

test "the third question is asked again only after a list of rounds, even one with grit in it" {
  question = "How many points remain"
  expect Chat(["Quiz", "Ana, Ben", "2 ROUNDS of 5\u{1b}"])
    .said()
    .contains("Plain text only, love. Old Auntie Losa: {question}")
  expect not Chat(["Quiz", "Ana, Ben", each("lots", "9\u{1b}")]).said().contains(question)
  expect not Chat(["Quiz", "Rounders"]).said().contains(question)
}

test "before the contest is buried, undo is only an answer" {
  expect Chat(["undo", "Ana, Ben", "9"]).said().contains("undo goes onto the hot stones.")
  expect Chat(["Vote", "Ana, Ben", "undo", "9"])
    .said()
    .contains(`In the oven, 2 in all: "Ana" and "Ben".`)
}

test "a name can't start with nobody, and another is suggested" {
  expect Chat(["Vote", "Nobody Knows, Ana"]).said().contains("Try Team Nobody Knows.")
  expect Chat(["Vote", "Ana, NOBODY'S FOOLS"]).said().contains("Try Team NOBODY'S FOOLS.")
  var vote = Chat(["Vote", "Team Nobody Knows, Ana", "20"])
  expect vote.reply_to("Team 4").contains("Result 1 goes in: Team Nobody Knows +4.")
  expect vote.reply_to("nobody 2").contains(" 14 points still out")
}

test "in an opening answer, only names are read without the characters that show nothing" {
  expect Chat(["{each("quit", "help", "demo")}\u{200b}"]).said().contains("Who's in it?")
  expect Chat(["Vote", "Ana: 1,200\u{200b}, Ben", "9"])
    .said()
    .contains("3 in all: \"Ana\" (from 1), \"200\u{200b}\" and \"Ben\".")
}
