import random
import ./chat { Chat, nodding, small_vote }
import ./model { FewPoints }

// Types the rounds in some order and grouping, and returns the feast without its nods.
fn feast_of(rounds: [[FewPoints; 4]], seed: u64) -> List<Text> {
  teams = ["Ana", "Ben", "Cy", "Dee"]
  var rng = random.new(seed)
  var lines: List<Text> = ["Quiz", "Ana, Ben: 1, Cy, Dee: 1", "{rounds.size} rounds of 5"]
  for round in rounds {
    var sheets = List.filled_by(round.size, who => "{teams[who]} {round[who]}")
    rng.shuffle(edit sheets)
    while not sheets.is_empty() {
      lines.push(sheets.split_off(rng.below(sheets.size)).join(", "))
    }
  }

  Chat(lines + ["peek"]).rows().filter(row => not row.contains(" knew "))
}

type Rounds = List<[FewPoints; 4]> where 1 <= it.size <= 12

test "an auntie says when at the deciding result, and only then" {
  expect not Chat(small_vote + ["Ana 5"]).said().contains("When!")
  expect Chat(small_vote + ["Ana 5", "Ana"])
    .said()
    .contains("Auntie Mele: When! The winner is Ana.")
  expect not Chat(small_vote + ["Ana 5", "Ana", "Ben"]).said().contains("When!")
}

test "the top three are named without giving away an order" {
  expect Chat(small_vote + ["Dee 4, Cy 3, Ben 2"])
    .said()
    .contains("The top three: Ben, Cy and Dee.")
}

test "ties are announced as ties" {
  said = Chat(small_vote + ["Ana 4, Ben 4, Cy, Dee"]).said()
  expect said.contains("It's a tie: Ana and Ben.")
  expect said.contains("The top three: Ana, Ben, Cy and Dee.")
}

test "a question that's settled from the start is answered at once" {
  expect Chat(["Vote", "Ana, Ben", "9"]).said().contains("Auntie Sina: When!")
}

test "asking gets each auntie's verdict" {
  said = Chat(small_vote + ["Ana 6", "ask"]).said()
  expect said.contains("Mele: When!") and said.count("Not yet.") == 2
}

test "nobody nods while a rival could draw level, and then they nod in mid-round" {
  var quiz = Chat(["Quiz", "Ana, Ben", "3 rounds of 10"])
  for line in ["Ana 10, Ben 2", "Ana 6", "Ben 4"] { expect nodding(quiz.reply_to(line)) == [] }
  said = quiz.reply_to("Ana 1")
  expect nodding(said) == [:mele, :losa] and said.contains("Sheets missing from round 3: Ben.")
  expect said.contains("winner during round 3.") and said.contains("whole order during round 3.")
}

test "the top three of a quiz wait on a tie for third" {
  teams = "Ana: 20, Ben: 18, Cy: 17, Dee: 9"
  said = Chat(["Quiz", teams, "1 round of 10", "Dee 7"]).said()
  expect nodding(said) == [:sina] and said.contains("The top three: Ana, Ben and Cy.")
  expect nodding(Chat(["Quiz", teams, "1 round of 10", "Dee 8"]).said()) == []
  expect nodding(Chat(["Quiz", teams, "1 round of 10", "Dee 8", "Cy 1"]).said()) == [:sina]
}

test "a quiz is cooked round by round" {
  var quiz = Chat(["Quiz", "Ana, Ben", "3 rounds of 10"])
  closing = quiz.reply_to("Ana 10, Ben 2")
  expect closing.contains("Round 2 of 3") and not closing.contains("missing")
  expect not quiz.reply_to("ask").contains("missing")
  expect quiz.reply_to("Ana 6").contains("Sheets missing from round 2: Ben.")
  expect quiz.reply_to("ask").contains("Sheets missing from round 2: Ben.")
  expect quiz.peek_at("Ana")[0] == "16 to 26" and quiz.peek_at("Ben")[0] == "2 to 22"
  said = quiz.reply_to("Ben 3")
  expect nodding(said) == [:mele, :losa] and said.contains("The winner is Ana.")
  expect said.contains("the winner after round 2.") and said.contains("whole order after round 2.")
}

test "a score can be set while its place isn't" {
  var quiz = Chat(["Quiz", "Ana: 5, Ben: 8, Cy: 8", "1 round of 5"])
  _ = quiz.reply_to("Ben 0, Cy 0")
  expect quiz.peek_at("Ana") == ["5 to 10", "1st to 3rd"]
  expect quiz.peek_at(each("Ben", "Cy")) == ["set on 8", "1st to 2nd"]
  expect quiz.reply_to("Ana 3").count("( 1st )") == 3
}

test "a peek is objected to by those still waiting, and then shown" {
  said = Chat(small_vote + ["Ana 3", "peek Uncle Joe"]).said()
  expect said.contains("Uncle Joe! Put that leaf down.")
    and said.contains("Vote, RAW, with 7 points")
  expect not Chat(small_vote + ["Ana 6", "peek"]).said().contains("Mele")
}

test "peeking doesn't change what's said about later results" {
  expect Chat(small_vote + ["peek", "Ana 3", "peek", "peek", "Ana 3"]).said()
    == Chat(small_vote + ["Ana 3", "Ana 3"]).said()
}

test "each peek gets new objections, and is runny until somebody has nodded" {
  var vote = Chat(["Vote", "Ana, Ben, Cy, Dee", "10"])
  first = vote.reply_to("peek")
  expect first.starts_with("Auntie Mele: You there! Put that leaf down.")
  second = vote.reply_to("peek Joe")
  expect second.starts_with("Auntie Mele: Joe! Lifting the leaf doesn't cook it.")
  for said in [first, second] { expect said.contains("takes more Old Auntie Losa: Runny.") }

  _ = vote.reply_to("Ana 6")
  (objections, some(chart)) = vote.reply_to("peek").cut_text("RAW") else panic("it's shown")
  expect Auntie.all.filter(auntie => objections.contains(auntie.title)) == [:sina, :losa]
  expect chart.contains("takes more Old Auntie Losa: Firm in places")
}

test "the feast is served when the eldest nods, and not before" {
  expect not Chat(small_vote + ["Ana 6", each("Ben 3", "peek")]).said().contains("F E A S T")
  said = Chat(small_vote + ["Ana 6", "Ben 3", "Cy"]).said()
  expect said.contains("Old Auntie Losa: When!") and said.contains("F E A S T")
}

test "results that come after the feast still count, and a look then leaves no thumbprint" {
  cooked: List<Text> = ["Vote", "Ana, Ben", "10", "Ana 7"]
  expect Chat(cooked + ["Ben 3"]).said().contains("█▌ 3 Auntie Sina: Seconds!")
  expect Chat(cooked + ["Ben 4"]).said().contains("more than the 3 points still out")
  expect Chat(cooked + ["peek", "peek"]).said().contains("None. The aunties find this suspicious.")
}

test "after the feast, uncover serves it again, unless a number follows" {
  var vote = Chat(["Vote", "Ana, Ben", "10"])
  expect vote.reply_to("Ana 7").contains("F E A S T")
  vote.expect_refused("uncover 7", "a peek, or somebody's points?")
  expect not vote.reply_to("uncover 7").contains("█")
  again = vote.reply_to("uncover")
  expect again.contains("F E A S T") and again.contains("None. The aunties find this suspicious.")
}

test "a quiz that's settled from the start is served at its burial" {
  buried: List<Text> = ["Quiz", "Ana: 30, Ben", "2 rounds of 5"]
  note = "Round 1 of 2 is open, but no sheet can change anyone's place."
  served = Chat(buried).said()
  expect served.contains("F E A S T") and served.contains("2nd Ben 0 {note}")
  for auntie in Auntie.all {
    expect served.contains("knew {auntie.subject()} at the start.")
  }

  later = Chat(buried + ["Ana 1"]).said()
  expect later.contains("█ 31 2nd Ben 0 {note}") and later.count("── ") == 2
  expect later.contains("── BARS") and not later.contains("F E A S T")
}

test "a quiz's feast is told by rounds" {
  var quiz = Chat(["Quiz", "Ana, Ben, Cy", "2 rounds of 10"])
  for line in ["Ben 4", "Cy 5", "Ana 6", "peek Joe", "Cy 8", "peek Sue", "Ana 2"] {
    expect not quiz.reply_to(line).contains("F E A S T")
  }

  said = quiz.reply_to("Ben 10")
  expect said.contains(
    "lanes. ▼ Ana led after round 1. ▼ Ben took the lead from Ana after round 2. Auntie"
  )
  expect said.contains("Joe Sue after round 1 during round 2")
  expect said.contains("─ R1 R2 Total Ben 4 10 14 Cy 5 8 13 Ana 6 2 8 ─")
}

test "a part-marked round counts as it stands, and the nods keep their dates when it closes" {
  var quiz = Chat(["Quiz", "Ana: 12, Ben: 10, Cy", "1 round of 5"])
  expect nodding(quiz.reply_to("Ben 5")) == []
  early = quiz.reply_to("Ana 1")
  expect early.contains("▼ Ana led at the start. ▼ Ben took the lead from Ana during round 1.")
  expect early.contains("─ Start R1 Total Ben 10 5 15 Ana 12 1 13 Cy 0 - 0 ─")
  expect quiz.reply_to("Cy 5").contains("Seconds!")
  late = quiz.reply_to("peek")
  expect late.contains("▼ Ana led at the start. ▼ Ben took the lead from Ana after round 1.")
  expect late.contains("Ana 12 1 13 Cy 0 5 5 ─")
  expect late.contains("winner during round 1.") and late.contains("whole order during round 1.")
}

test "the order of marking makes no difference to the feast, apart from the nods" (
  rounds: Rounds,
  seed: u64,
) {
  served = feast_of(rounds, seed)
  expect served.any(row => row.contains("SCORE TABLE")) and served == feast_of(rounds, seed +% 1)
}
