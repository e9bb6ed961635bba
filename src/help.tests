import ./chat { Chat }
import ./model { FewPoints }

// These words look like the roster's own.
table Filler  | text: Str {
  plain       | "Earth"
  conjunction | "and"
  ampersand   | "&"
  score       | "(from 2)"
  stop        | "Co."
}

type Lineup = List<(List<Filler>, FewPoints)> where 2 <= it.size <= 6

test "the roster shows that a comma has split a name in two" {
  (entrants, roster) = each(
    ("Earth, Wind & Fire, Abba", `In the oven, 3 in all: "Earth", "Wind & Fire" and "Abba".`),
    ("Earth Wind & Fire, Abba", `In the oven, 2 in all: "Earth Wind & Fire" and "Abba".`),
  )
  expect Chat(["Bands", entrants, "5"]).said().contains(roster)
  expect Chat(["Bands", entrants, "5", "help"]).said().contains(roster)
}

test "whatever the names, the roster says how many there are and where each ends" (lineup: Lineup) {
  owners: List<Text> = ["Ana", "Ben", "Cy", "Dee", "Eti", "Fa"]
  names = List.filled_by(lineup.size, who => {
    (lineup[who].0.first_items(3).map(filler => Text(filler.text)) + [owners[who]]).join(" ")
  })

  entrants = List.filled_by(names.size, who => "{names[who]}: {lineup[who].1}").join(", ")
  buried: List<Text> = ["Vote", entrants, each("20", "2 rounds of 10")]
  for said in [Chat(buried).said(), Chat(buried + ["help"]).said()] {
    (_, roster) = said.cut_text("In the oven, {names.size} in all: ")
    parts = (roster else "").split('"').list()
    expect parts.size == 2 * names.size + 1
    for who, name in names {
      expect parts[2 * who + 1] == name
      expect parts[2 * who + 2].starts_with(" (from {lineup[who].1})") == (lineup[who].1 > 0)
    }
  }
}

test "help shows a quiz's forms, and nothing in a quiz speaks of a pot" {
  var quiz = Chat(["Quiz", "Ana, Ben, Cy", "1 round of 5, 2 rounds of 1"])
  expect quiz.reply_to("help").contains("It's 1 round of 5, then 2 rounds of 1.")
  expect quiz.reply_to("help").contains("NAME 0 zero is a sheet too")
  for line in [
    "help", "peek", "Ana 5", "ask", "Ben 9", "quit", "Ben 0, Cy 3", "Ana 1", "Cy 0", "Ben 0",
    "peek", "Ana 0, Ben 0, Cy 0", "peek",
  ] {
    said = quiz.reply_to(line)
    for phrase in ["still out", "points out", "points left", "unclaimed", "vote", "Every point"] {
      expect not said.contains(phrase)
    }
  }
}
