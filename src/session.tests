// Which lines a session refuses, and what a refusal or an undo leaves as it was.
import ./chat { Chat, nodding, small_vote }
import ./model { FewPoints }

// These favor undo, so that it often goes back several results.
type Keystroke = enters(List<(Seat, FewPoints)>) | undoes(times: FewPoints) | peeks
type Seat = Int where 0 <= it <= 6
type Keystrokes = List<Keystroke> where it.size <= 14

fn Keystroke.lines(self) -> List<Text> {
  match self {
    :enters(parts) => {
      seats = ["Ana", "Ben", "Cy", "Dee", "Ana", "Ben", "nobody"]
      [parts.first_items(2).map(((seat, points)) => "{seats[seat]} {points}").join(", ")]
    }
    :undoes(times) => List.filled(times, Text("undo"))
    :peeks => ["peek"]
  }
}

fn Session.oven(self) -> Oven {
  :cooking(oven) = @stage else panic("it's buried")
  oven
}

test "a refused line counts for nothing" {
  refused = each("Ana 6, Zed 1", "Ana 6, Ben 5", "Ana 6, Ben -1")
  expect Chat(small_vote + [refused]).said().contains("Nothing on that line was counted.")
  expect Chat(small_vote + [refused, "Ben 10"]).said().contains("Result 1 goes in: Ben +10.")
}

test "a line with a bad sheet is refused whole, and the reply says why" {
  var quiz = Chat(["Quiz", "Ana, Ben, Table 7", "1 round of 5, 1 round of 20"])
  quiz.expect_refused("Ana 6", "limit is 5 points")
  expect quiz.reply_to("Ana 5").contains("missing from round 1: Ben and Table 7.")
  quiz.expect_refused("Ben 2, Ana 1", "A second sheet for Ana?")
  quiz.expect_refused("Ben 1, Ben 1", "A second sheet for Ben?")
  quiz.expect_refused("Ben", "a name and no points")
  quiz.expect_refused("Table 7", "a name and no points")
  quiz.expect_refused(each("nobody 2", "nobody", "Ben 1, nobody 0"), "no sheet for nobody")
  quiz.expect_refused("Ben 2, Table 7 0, Ana 20", "A second sheet for Ana?")
  expect quiz.reply_to("Ben 2, Table 7 0").contains("Round 2 of 2")
  expect nodding(quiz.reply_to("Ana 20")) == [:mele]
  expect ["Ana", "Ben", "Table 7"].map(name => quiz.peek_at(name)[0])
    == ["set on 25", "2 to 22", "0 to 20"]
  expect quiz.reply_to("Ben 1, Table 7 3").count("( 2nd )") == 2
  quiz.expect_refused("Ana 0", "The last round is marked")
}

test "a result that follows a peek on its line isn't passed over in silence" {
  line = each("peek Joe, Ana 3", "uncover Joe, Ana", "peek Ana: 3")
  expect Chat(small_vote + [line]).said().contains("Nothing on that line was counted.")
}

test "a peek by a number is refused, as it may be someone's points" {
  var vote = Chat(["Vote", "Peeky Blinders, Ana, Ben, Cy", "20"])
  _ = vote.reply_to("Ana 3")
  expect not Chat(small_vote + ["Peek 7"]).said().contains("RAW")
  vote.expect_refused("Peek 7", "a peek, or somebody's points?")
  undone = vote.reply_to("undo")
  expect undone.contains("Result 1 has come out") and undone.contains(" 20 points still out")
  expect vote.reply_to("Peeky 7").contains("Result 1 goes in: Peeky Blinders +7.")
  expect vote.reply_to("peek Table 7").contains("Table 7! Put that leaf down.")
  expect ["Peeky Blinders", "Ana", "Ben", "Cy"].map(name => vote.peek_at(name)[0])
    == ["7 to 20", "0 to 13", "0 to 13", "0 to 13"]
}

test "undo is no name, and takes nothing after it" {
  expect Chat(["Vote", each("Ana, Undo", "Ana, Undo Button")])
    .said()
    .contains("already means something")
  var vote = Chat(["Vote", "Ana, Undone", "9"])
  _ = vote.reply_to("Ana 2")
  vote.expect_refused(each("undo 2", "undo, Ana 1"), "Just undo")
  said = vote.reply_to("Undone 1")
  expect said.contains("Result 2 goes in: Undone +1.") and said.contains(" 6 points still out")
}

test "a pasted name is the name that it shows" {
  repeat = each("Ana, Ana\u{200b}, Ben", "Ana, A\u{ad}na, Ben")
  expect Chat(["Vote", repeat]).said().contains("Two called")
  var vote = Chat(["Vote", "Ana\u{200b}, Ben", "20"])
  expect vote.reply_to("Ana").contains("Result 1 goes in: Ana\u{200b} +1.")
  said = vote.reply_to("B\u{200b}en 2")
  expect said.contains("Result 2 goes in: Ben +2.") and said.contains(" 17 points still out")
}

test "a short name may leave off a numeral that's written in letters" {
  var vote = Chat(["Vote", "Rounders, Henry VIII, Table 七", "30"])
  expect vote.reply_to("Round 2").contains("goes in: Rounders +2.")
  expect vote.reply_to("Henry 8").contains("goes in: Henry VIII +8.")
  said = vote.reply_to("Table 7")
  expect said.contains("goes in: Table 七 +7.") and said.contains(" 13 points still out")
}

test "case follows Unicode's default rules, and a direction mark is grit" {
  expect Chat(["Vote", "Işık, IŞIK", "9"]).said().contains("In the oven, 2 in all:")
  var vote = Chat(["Vote", "Işık, IŞIK", "9"])
  vote.expect_refused("Işık\u{200e} 2", "There's grit in that line.")
  said = vote.reply_to("IŞIK 2")
  expect said.contains("Result 1 goes in: IŞIK +2.") and said.contains(" 7 points still out")
}

test "whatever is undone, no nod or seen wash goes back, and it's as if it was never typed" (
  keystrokes: Keystrokes,
) {
  start =
    Chat(["Contest", "Ana: 9, Ben: 3, Cy, Dee", each("12", "30", "1 round of 5, 1 round of 3")])
  var chat = copy start, kept = List<Text>(), seen = start.session.oven().tally
  for line in keystrokes.flat_map(keystroke => keystroke.lines()) {
    before = copy chat.session
    said = chat.reply_to(line)
    if said.contains("goes in") or said.contains("RAW") {
      kept.push(line)
    } else if said.contains("has come out") {
      _ = kept.remove(kept.find_last_where(each => each != "peek") else panic("it was typed"))
    } else {
      expect chat.session == before
    }

    now = chat.session.oven().tally
    expect before.oven().nods
      .all(nod => chat.session.oven().has_nod(nod.question) and now.is_settled(nod.question))
    for who, score in now.scores {
      expect score >= seen.scores[who] and now.bests()[who] <= seen.bests()[who]
    }

    if said.contains("RAW") { seen = now }
  }

  var clean = copy start
  for line in kept { _ = clean.reply_to(line) }
  expect chat.session == clean.session
}
