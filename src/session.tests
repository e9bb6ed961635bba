import random
import ./aunties { Auntie }
import ./chat { Chat, nodding, small_vote }
import ./model { FewPoints }

const cousins: List<Text> = ["Ana", "Ben", "Cy", "Dee", "Eti", "Fa"]

test "an auntie says when at the deciding result, and only then" {
  expect not Chat(small_vote + ["Ana 5"]).said().contains("When!")
  expect Chat(small_vote + ["Ana 5", "Ana"])
    .said()
    .contains("Auntie Mele: When! The winner is Ana.")
  expect not Chat(small_vote + ["Ana 5", "Ana", "Ben"]).said().contains("When!")
}

test "the top three are named without giving away an order" {
  expect Chat(small_vote + ["Dee 4, Cy 3, Ben 2"])
    .said()
    .contains("The top three: Ben, Cy and Dee.")
}

test "ties are announced as ties" {
  said = Chat(small_vote + ["Ana 4, Ben 4, Cy, Dee"]).said()
  expect said.contains("It's a tie: Ana and Ben.")
  expect said.contains("The top three: Ana, Ben, Cy and Dee.")
}

test "a question that's settled from the start is answered at once" {
  expect Chat(["Vote", "Ana, Ben", "9"]).said().contains("Auntie Sina: When!")
}

test "asking gets each auntie's verdict" {
  said = Chat(small_vote + ["Ana 6", "ask"]).said()
  expect said.contains("Mele: When!") and said.count("Not yet.") == 2
}

test "a refused line counts for nothing" {
  refused = each("Ana 6, Zed 1", "Ana 6, Ben 5", "Ana 6, Ben -1")
  expect Chat(small_vote + [refused]).said().contains("Nothing on that line was counted.")
  expect Chat(small_vote + [refused, "Ben 10"]).said().contains("Result 1 goes in: Ben +10.")
}

test "a peek is objected to by those still waiting, and then shown" {
  said = Chat(small_vote + ["Ana 3", "peek Uncle Joe"]).said()
  expect said.contains("Uncle Joe! Put that leaf down.")
    and said.contains("Vote, RAW, with 7 points")
  expect not Chat(small_vote + ["Ana 6", "peek"]).said().contains("Mele")
}

test "peeking doesn't change what's said about later results" {
  expect Chat(small_vote + ["peek", "Ana 3", "peek", "peek", "Ana 3"]).said()
    == Chat(small_vote + ["Ana 3", "Ana 3"]).said()
}

test "the feast is served when the eldest nods, and not before" {
  expect not Chat(small_vote + ["Ana 6", each("Ben 3", "peek")]).said().contains("F E A S T")
  said = Chat(small_vote + ["Ana 6", "Ben 3", "Cy"]).said()
  expect said.contains("Old Auntie Losa: When!") and said.contains("F E A S T")
}

test "results that come after the feast still count, and a look then leaves no thumbprint" {
  cooked: List<Text> = ["Vote", "Ana, Ben", "10", "Ana 7"]
  expect Chat(cooked + ["Ben 3"]).said().contains("█▌ 3 Auntie Sina: Seconds!")
  expect Chat(cooked + ["Ben 4"]).said().contains("more than the 3 points still out")
  expect Chat(cooked + ["peek", "peek"]).said().contains("None. The aunties find this suspicious.")
}

test "a result that follows a peek on its line isn't passed over in silence" {
  line = each("peek Joe, Ana 3", "uncover Joe, Ana", "peek Ana: 3")
  expect Chat(small_vote + [line]).said().contains("Nothing on that line was counted.")
}

test "a quiz is cooked round by round" {
  var quiz = Chat(["Quiz", "Ana, Ben", "3 rounds of 10"])
  closing = quiz.reply_to("Ana 10, Ben 2")
  expect closing.contains("Round 2 of 3") and not closing.contains("missing")
  expect not quiz.reply_to("ask").contains("missing")
  expect quiz.reply_to("Ana 6").contains("Sheets missing from round 2: Ben.")
  expect quiz.reply_to("ask").contains("Sheets missing from round 2: Ben.")
  expect quiz.peek_at("Ana")[0] == "16 to 26" and quiz.peek_at("Ben")[0] == "2 to 22"
  said = quiz.reply_to("Ben 3")
  expect nodding(said) == [:mele, :losa] and said.contains("The winner is Ana.")
  expect said.contains("the winner after round 2.") and said.contains("whole order after round 2.")
}

test "nobody nods while a rival could draw level, and then they nod in mid-round" {
  var quiz = Chat(["Quiz", "Ana, Ben", "3 rounds of 10"])
  for line in ["Ana 10, Ben 2", "Ana 6", "Ben 4"] { expect nodding(quiz.reply_to(line)) == [] }
  said = quiz.reply_to("Ana 1")
  expect nodding(said) == [:mele, :losa] and said.contains("Sheets missing from round 3: Ben.")
  expect said.contains("winner during round 3.") and said.contains("whole order during round 3.")
}

test "a score can be set while its place isn't" {
  var quiz = Chat(["Quiz", "Ana: 5, Ben: 8, Cy: 8", "1 round of 5"])
  _ = quiz.reply_to("Ben 0, Cy 0")
  expect quiz.peek_at("Ana") == ["5 to 10", "1st to 3rd"]
  expect quiz.peek_at(each("Ben", "Cy")) == ["set on 8", "1st to 2nd"]
  expect quiz.reply_to("Ana 3").count("( 1st )") == 3
}

test "the top three of a quiz wait on a tie for third" {
  teams = "Ana: 20, Ben: 18, Cy: 17, Dee: 9"
  said = Chat(["Quiz", teams, "1 round of 10", "Dee 7"]).said()
  expect nodding(said) == [:sina] and said.contains("The top three: Ana, Ben and Cy.")
  expect nodding(Chat(["Quiz", teams, "1 round of 10", "Dee 8"]).said()) == []
  expect nodding(Chat(["Quiz", teams, "1 round of 10", "Dee 8", "Cy 1"]).said()) == [:sina]
}

test "a line with a bad sheet is refused whole, and the reply says why" {
  var quiz = Chat(["Quiz", "Ana, Ben, Table 7", "1 round of 5, 1 round of 20"])
  quiz.expect_refused("Ana 6", "limit is 5 points")
  expect quiz.reply_to("Ana 5").contains("missing from round 1: Ben and Table 7.")
  quiz.expect_refused("Ben 2, Ana 1", "A second sheet for Ana?")
  quiz.expect_refused("Ben 1, Ben 1", "A second sheet for Ben?")
  quiz.expect_refused("Ben", "a name and no points")
  quiz.expect_refused("Table 7", "a name and no points")
  quiz.expect_refused(each("nobody 2", "nobody", "Ben 1, nobody 0"), "no sheet for nobody")
  quiz.expect_refused("Ben 2, Table 7 0, Ana 20", "A second sheet for Ana?")
  expect quiz.reply_to("Ben 2, Table 7 0").contains("Round 2 of 2")
  expect nodding(quiz.reply_to("Ana 20")) == [:mele]
  expect ["Ana", "Ben", "Table 7"].map(name => quiz.peek_at(name)[0])
    == ["set on 25", "2 to 22", "0 to 20"]
  expect quiz.reply_to("Ben 1, Table 7 3").count("( 2nd )") == 2
  quiz.expect_refused("Ana 0", "The last round is marked")
}

test "a quiz's feast is told by rounds" {
  var quiz = Chat(["Quiz", "Ana, Ben, Cy", "2 rounds of 10"])
  for line in ["Ben 4", "Cy 5", "Ana 6", "peek Joe", "Cy 8", "peek Sue", "Ana 2"] {
    expect not quiz.reply_to(line).contains("F E A S T")
  }

  said = quiz.reply_to("Ben 10")
  expect said.contains(
    "lanes. ▼ Ana led after round 1. ▼ Ben took the lead from Ana after round 2. Auntie"
  )
  expect said.contains("Joe Sue after round 1 during round 2")
  expect said.contains("─ R1 R2 Total Ben 4 10 14 Cy 5 8 13 Ana 6 2 8 ─")
}

test "a part-marked round counts as it stands, and the nods keep their dates when it closes" {
  var quiz = Chat(["Quiz", "Ana: 12, Ben: 10, Cy", "1 round of 5"])
  expect nodding(quiz.reply_to("Ben 5")) == []
  early = quiz.reply_to("Ana 1")
  expect early.contains("▼ Ana led at the start. ▼ Ben took the lead from Ana during round 1.")
  expect early.contains("─ Start R1 Total Ben 10 5 15 Ana 12 1 13 Cy 0 - 0 ─")
  expect quiz.reply_to("Cy 5").contains("Seconds!")
  late = quiz.reply_to("peek")
  expect late.contains("▼ Ana led at the start. ▼ Ben took the lead from Ana after round 1.")
  expect late.contains("Ana 12 1 13 Cy 0 5 5 ─")
  expect late.contains("winner during round 1.") and late.contains("whole order during round 1.")
}

// Types the rounds in some order and grouping, and returns the feast without its nods.
fn feast_of(rounds: [[FewPoints; 4]], seed: u64) -> List<Text> {
  var rng = random.new(seed)
  var lines: List<Text> = ["Quiz", "Ana, Ben: 1, Cy, Dee: 1", "{rounds.size} rounds of 5"]
  for round in rounds {
    var sheets = List.filled_by(round.size, who => "{cousins[who]} {round[who]}")
    rng.shuffle(edit sheets)
    while not sheets.is_empty() {
      lines.push(sheets.split_off(rng.below(sheets.size)).join(", "))
    }
  }

  Chat(lines + ["peek"]).rows().filter(row => not row.contains(" knew "))
}

type Rounds = List<[FewPoints; 4]> where 1 <= it.size <= 12

test "the order of marking makes no difference to the feast, apart from the nods" (
  rounds: Rounds,
  seed: u64,
) {
  served = feast_of(rounds, seed)
  expect served.any(row => row.contains("SCORE TABLE")) and served == feast_of(rounds, seed +% 1)
}

test "undo is no name, and takes nothing after it" {
  expect Chat(["Vote", each("Ana, Undo", "Ana, Undo Button")])
    .said()
    .contains("already means something")
  var vote = Chat(["Vote", "Ana, Undone", "9"])
  _ = vote.reply_to("Ana 2")
  vote.expect_refused(each("undo 2", "undo, Ana 1"), "Just undo")
  said = vote.reply_to("Undone 1")
  expect said.contains("Result 2 goes in: Undone +1.") and said.contains(" 6 points still out")
}

// These favor undo, so that it often goes back several results.
type Keystroke = enters(List<(Seat, FewPoints)>) | undoes(times: FewPoints) | peeks
type Seat = Int where 0 <= it <= 6
type Keystrokes = List<Keystroke> where it.size <= 14

fn Keystroke.lines(self) -> List<Text> {
  match self {
    :enters(parts) => {
      seats = ["Ana", "Ben", "Cy", "Dee", "Ana", "Ben", "nobody"]
      [parts.first_items(2).map(((seat, points)) => "{seats[seat]} {points}").join(", ")]
    }
    :undoes(times) => List.filled(times, Text("undo"))
    :peeks => ["peek"]
  }
}

fn Session.oven(self) -> Oven {
  :cooking(oven) = @stage else panic("it's buried")
  oven
}

test "whatever is undone, no nod or seen wash goes back, and it's as if it was never typed" (
  keystrokes: Keystrokes,
) {
  start =
    Chat(["Contest", "Ana: 9, Ben: 3, Cy, Dee", each("12", "30", "1 round of 5, 1 round of 3")])
  var chat = copy start, kept = List<Text>(), seen = start.session.oven().tally
  for line in keystrokes.flat_map(keystroke => keystroke.lines()) {
    before = copy chat.session
    said = chat.reply_to(line)
    if said.contains("goes in") or said.contains("RAW") {
      kept.push(line)
    } else if said.contains("has come out") {
      _ = kept.remove(kept.find_last_where(each => each != "peek") else panic("it was typed"))
    } else {
      expect chat.session == before
    }

    now = chat.session.oven().tally
    expect before.oven().nods
      .all(nod => chat.session.oven().has_nod(nod.question) and now.is_settled(nod.question))
    for who, score in now.scores {
      expect score >= seen.scores[who] and now.bests()[who] <= seen.bests()[who]
    }

    if said.contains("RAW") { seen = now }
  }

  var clean = copy start
  for line in kept { _ = clean.reply_to(line) }
  expect chat.session == clean.session
}

test "a peek by a number is refused, as it may be someone's points" {
  var vote = Chat(["Vote", "Peeky Blinders, Ana, Ben, Cy", "20"])
  _ = vote.reply_to("Ana 3")
  expect not Chat(small_vote + ["Peek 7"]).said().contains("RAW")
  vote.expect_refused("Peek 7", "a peek, or somebody's points?")
  undone = vote.reply_to("undo")
  expect undone.contains("Result 1 has come out") and undone.contains(" 20 points still out")
  expect vote.reply_to("Peeky 7").contains("Result 1 goes in: Peeky Blinders +7.")
  expect vote.reply_to("peek Table 7").contains("Table 7! Put that leaf down.")
  expect ["Peeky Blinders", "Ana", "Ben", "Cy"].map(name => vote.peek_at(name)[0])
    == ["7 to 20", "0 to 13", "0 to 13", "0 to 13"]
}

test "a pasted name is the name that it shows" {
  repeat = each("Ana, Ana\u{200b}, Ben", "Ana, A\u{ad}na, Ben")
  expect Chat(["Vote", repeat]).said().contains("Two called")
  var vote = Chat(["Vote", "Ana\u{200b}, Ben", "20"])
  expect vote.reply_to("Ana").contains("Result 1 goes in: Ana\u{200b} +1.")
  said = vote.reply_to("B\u{200b}en 2")
  expect said.contains("Result 2 goes in: Ben +2.") and said.contains(" 17 points still out")
}

test "a quiz that's settled from the start is served at its burial" {
  buried: List<Text> = ["Quiz", "Ana: 30, Ben", "2 rounds of 5"]
  note = "Round 1 of 2 is open, but no sheet can change anyone's place."
  served = Chat(buried).said()
  expect served.contains("F E A S T") and served.contains("2nd Ben 0 {note}")
  for auntie in Auntie.all {
    expect served.contains("knew {auntie.subject()} at the start.")
  }

  later = Chat(buried + ["Ana 1"]).said()
  expect later.contains("█ 31 2nd Ben 0 {note}") and later.count("── ") == 2
  expect later.contains("── BARS") and not later.contains("F E A S T")
}

test "each peek gets new objections, and is runny until somebody has nodded" {
  var vote = Chat(["Vote", "Ana, Ben, Cy, Dee", "10"])
  first = vote.reply_to("peek")
  expect first.starts_with("Auntie Mele: You there! Put that leaf down.")
  second = vote.reply_to("peek Joe")
  expect second.starts_with("Auntie Mele: Joe! Lifting the leaf doesn't cook it.")
  for said in [first, second] { expect said.contains("takes more Old Auntie Losa: Runny.") }

  _ = vote.reply_to("Ana 6")
  (objections, some(chart)) = vote.reply_to("peek").cut_text("RAW") else panic("it's shown")
  expect Auntie.all.filter(auntie => objections.contains(auntie.title)) == [:sina, :losa]
  expect chart.contains("takes more Old Auntie Losa: Firm in places")
}

test "after the feast, uncover serves it again, unless a number follows" {
  var vote = Chat(["Vote", "Ana, Ben", "10"])
  expect vote.reply_to("Ana 7").contains("F E A S T")
  vote.expect_refused("uncover 7", "a peek, or somebody's points?")
  expect not vote.reply_to("uncover 7").contains("█")
  again = vote.reply_to("uncover")
  expect again.contains("F E A S T") and again.contains("None. The aunties find this suspicious.")
}

test "a short name may leave off a numeral that's written in letters" {
  var vote = Chat(["Vote", "Rounders, Henry VIII, Table 七", "30"])
  expect vote.reply_to("Round 2").contains("goes in: Rounders +2.")
  expect vote.reply_to("Henry 8").contains("goes in: Henry VIII +8.")
  said = vote.reply_to("Table 7")
  expect said.contains("goes in: Table 七 +7.") and said.contains(" 13 points still out")
}

test "case follows Unicode's default rules, and a direction mark is grit" {
  expect Chat(["Vote", "Işık, IŞIK", "9"]).said().contains("In the oven, 2 in all:")
  var vote = Chat(["Vote", "Işık, IŞIK", "9"])
  vote.expect_refused("Işık\u{200e} 2", "There's grit in that line.")
  said = vote.reply_to("IŞIK 2")
  expect said.contains("Result 1 goes in: IŞIK +2.") and said.contains(" 7 points still out")
}
