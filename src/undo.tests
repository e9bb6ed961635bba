// What an undo does in a whole session, and what's said of it.
import ./chat { Chat, nodding }

// Returns the points that a peek shows for each of the usual four.
fn ranges(edit vote: Chat) -> List<Text> {
  ["Ana", "Ben", "Cy", "Dee"].map(name => vote.peek_at(name)[0])
}

test "an undo takes back the latest result, and frees its number" {
  var vote = Chat(["Vote", "Ana, Ben, Cy, Dee", "20"])
  for line in ["Ana 3", "Ben 5"] { _ = vote.reply_to(line) }
  said = vote.reply_to("undo")
  expect said.contains("Result 2 has come out: Ben +5.") and said.contains("▄ 17 points still out")
  expect vote.reply_to("Cy 5").contains("Result 2 goes in: Cy +5.")
  expect ranges(edit vote) == ["3 to 15", "0 to 12", "5 to 17", "0 to 12"]
}

test "an undo passes over all that isn't a result, and stops at the starting scores" {
  var vote = Chat(["Vote", "Ana: 4, Ben, Cy, Dee", "10"])
  for line in ["Ben", "Cy 2, nobody 1", "Zed 3", "", "ask"] { _ = vote.reply_to(line) }
  expect vote.reply_to("help").contains("undo take a result back")
  second = vote.reply_to("UNDO")
  expect second.contains("Result 2 has come out: Cy +2, nobody +1.")
  expect second.contains(" 9 points still out")
  first = vote.reply_to("undo")
  expect first.contains("Result 1 has come out: Ben +1.") and first.contains(" 10 points still out")
  vote.expect_refused("undo", "Auntie Sina: There's no result to take back")
  expect ranges(edit vote) == ["4 to 14", "0 to 10", "0 to 10", "0 to 10"]
}

test "an undo opens the round that its sheets closed" {
  var quiz = Chat(["Quiz", "Ana, Ben, Cy, Dee", "2 rounds of 10"])
  _ = quiz.reply_to("Ana 7, Ben 5")
  expect quiz.reply_to("Cy 6, Dee 1").contains("Round 2 of 2")
  said = quiz.reply_to("undo")
  expect said.contains("Round 1 of 2") and said.contains("Sheets missing from round 1: Cy and Dee.")
  quiz.expect_refused("Ana 3", "A second sheet for Ana?")
  expect quiz.reply_to("Cy 6, Dee 10").contains("Round 2 of 2")
  expect quiz.peek_at("Dee")[0] == "10 to 20"
}

test "undone sheets leave no trace in a quiz's feast" {
  var quiz = Chat(["Quiz", "Ana, Ben", "2 rounds of 10"])
  for line in ["Ana 2, Ben 8", "undo", "Ana 8, Ben 2"] {
    said = quiz.reply_to(line)
    expect nodding(said) == [] and not said.contains("F E A S T") and not said.contains("missing")
  }

  served = quiz.reply_to("Ben 5")
  expect served.contains("lanes. ▼ Ana led after round 1. Auntie")
  expect served.contains("─ R1 R2 Total Ana 8 - 8 Ben 2 5 7 ─")
}

test "an undone result leaves no trace in a pot's feast" {
  lines: List<Text> = ["Vote", "Ana, Ben", "9", "Ben 2", "undo", "Ana 2", "Ana 4"]
  expect Chat(lines).rows() == Chat(["Vote", "Ana, Ben", "9", "Ana 2", "Ana 4"]).rows()
  expect Chat(lines).said().contains("lanes. ▼ Ana led after result 1. Auntie")
}

test "an undo takes back no nod and widens no wash, and an auntie says why" {
  var vote = Chat(["Vote", "Ana, Ben, Cy, Dee", "20"])
  expect nodding(vote.reply_to("Ana 11")) == [:mele]
  _ = vote.reply_to("Ben 2")
  expect nodding(vote.reply_to("undo")) == []
  vote.expect_refused("undo", "Auntie Mele: That result stays. I called the winner on it")
  for line in ["Ben 2", "peek"] { _ = vote.reply_to(line) }
  vote.expect_refused("undo", "Somebody peeked after it went in")
}

test "a result from after the feast can be undone, even after another look" {
  var vote = Chat(["Vote", "Ana, Ben", "10"])
  for line in ["Ana 7", "Ben 2", "peek"] { _ = vote.reply_to(line) }
  said = vote.reply_to("undo")
  expect said.contains("Result 2 has come out: Ben +2. ── BARS")
  expect said.contains("2nd Ben 0 The 3 points still out")
  expect nodding(said) == [] and not said.contains("F E A S T")
  vote.expect_refused("undo", "Old Auntie Losa: That result stays. I called the whole order on it")
}
