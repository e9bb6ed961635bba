const names: List<Text> = ["Ana", "Anaru", "Table 7", "Mālia"]

fn to(who: Size?, points: Points) -> Award { Award { to: who, points } }

fn one(who: Size?, points: Points) -> Command { :result([to(who, points)]) }

// Reads a line that's typed into a pot.
fn in_pot(line: Str, teams: [Text]) -> Command { command(line, teams, is_quiz: false) }

test "a line is tidied, and refused if it isn't safe to print" {
  expect tidy("  Ana \t 3 ") == "Ana 3"
  expect tidy("Ana\u{1b}[2J") fails Mistake.not_text
  expect tidy([0xff]) fails Mistake.not_text
}

test "points are whole numbers from zero up" {
  expect ["0", "+12", "1,200"].map(text => points(text)) == [0, 12, 1200]
  expect points(each("", "-3", "2.5", "1,20", "ten", "++1")) fails Mistake.not_points(_)
  expect points("9223372036854775808") fails Mistake.too_large
}

test "a comma that can't be marking thousands isn't dropped" {
  expect in_pot("Ana 0,500", names) fails Mistake.not_points("0,500")
  expect entrants("Ana: 1200,101,Ben") fails Mistake.not_points("1200,101")
}

test "a number with commas is read just when they mark its thousands" {
  digits = each("0000000", "0500000", "1200101").first_bytes(each(1..8))

  // Each bit puts a comma before one of the digits, counting from the last.
  commas = each(1..1 << digits.size)
  var text = ""
  for at, digit in digits.bytes {
    if (commas >> (digits.size - 1 - at)) % 2 == 1 { text.push(',') }
    text.push_char(Char(digit))
  }

  thousands = if digits.size > 6 { 0b100100 } else if digits.size > 3 { 0b100 } else { 0 }
  if commas == thousands and not digits.starts_with("0") {
    expect points(text) == digits.to_int()
  } else {
    expect points(text) fails Mistake.not_points(_)
  }
}

test "a starting score follows a colon" {
  expect entrants("Ana: 1,200, Table 7,Ben :3,") == [
    Entrant { name: "Ana", score: 1200 },
    Entrant { name: "Table 7", score: 0 },
    Entrant { name: "Ben", score: 3 },
  ]
  expect entrants("Ana: 1,5, Ben") fails Mistake.not_points("1,5")
}

test "names have to be told apart from each other and from commands" {
  expect entrants("Ana, ANA") fails Mistake.repeated_name("ANA")
  expect entrants("Ana, Nobody") fails Mistake.reserved_name("Nobody")
  expect entrants("Ana, Peek Frean") fails Mistake.reserved_name("Peek Frean")
  expect entrants("Ana, UNDO: 3") fails Mistake.reserved_name("UNDO")
  expect entrants("Ana, : 3") fails Mistake.missing_name
  expect entrants(each("", "Ana")) fails Mistake.too_few_names
}

test "a result is a name, with points if there's more than one" {
  expect in_pot("ana", names) == one(0, 1)
  expect in_pot(each("Ana 3", "Ana +3", "Ana:3", "ANA : 3"), names) == one(0, 3)
  expect in_pot("Table 7", names) == one(2, 1)
  expect in_pot("Table 7 2", names) == one(2, 2)
  expect in_pot("nobody 4", names) == one(none, 4)
  expect in_pot("Anaru 1,000, MĀLIA, nobody", names)
    == :result([to(1, 1000), to(3, 1), to(none, 1)])
}

test "a whole name is one vote, even if it could be another name and points" {
  expect in_pot("Ana 2", ["Ana", "Ana 2"]) == one(1, 1)
  expect in_pot("Ana: 2", ["Ana", "Ana 2"]) == one(0, 2)
}

test "a name may be cut short only if that's clear" {
  expect in_pot("anar 2", names) == one(1, 2)
  expect in_pot("an 2", names) fails Mistake.ambiguous_name("an")
  expect in_pot("anar", names) fails Mistake.unknown_name("anar")
  expect in_pot("Table 8", names) fails Mistake.unknown_name("Table")
}

test "one mistake refuses the whole line" {
  expect in_pot("Ana 2, Zed 1", names) fails Mistake.unknown_name("Zed")
  expect in_pot("Ana 2, Anaru -1", names) fails Mistake.not_points("-1")
  expect in_pot(": 2", names) fails Mistake.missing_name
}

test "commands" {
  expect in_pot(each("", ","), names) == :blank
  expect in_pot("Peek", names) == :peek(none)
  expect in_pot("uncover Uncle Joe", names) == :peek("Uncle Joe")
  expect ["ask", "?", "quit"].map(line => in_pot(line, names)) == [:ask, :help, :quit]
}

test "undo has its line to itself, and isn't short for a name that starts it" {
  teams: List<Text> = ["Ana", "Undone"]
  expect in_pot(each("undo", "UNDO", "Undo"), teams) == :undo
  crowded = each("undo 2", "Undo: 2", "undo:2", "undo : 2", "undo, Ana 1", "undo,", "undo Ana")
  expect command(crowded, teams, is_quiz: each(false, true)) fails Mistake.crowded_undo
  expect in_pot("Undone 2", teams) == one(1, 2)
  expect in_pot("Ana 1, undo 2", teams) == :result([to(0, 1), to(1, 2)])
}

test "any line is read or refused" (line: Text) {
  _ = entrants(line) catch _ { [] }
  _ = rounds("{line} rounds of {line}") catch _ { [] }
  _ = in_pot(line, names) catch _ { :blank }
}

test "a name never holds a comma, even between digits" {
  expect entrants("Table 1,2,3, Ben").map(entrant => entrant.name) == ["Table 1", "2", "3", "Ben"]
  expect entrants("101,102,103").map(entrant => entrant.name) == ["101", "102", "103"]
}

test "a number in a name that's cut short isn't taken for points" {
  classes: List<Text> = ["Year 7 Blue", "Staff"]
  expect in_pot(each("Year 7", "Year 8"), classes) fails Mistake.unknown_name("Year")
  expect in_pot(each("Year 7 3", "year 7 b 3", "Year 7: 3"), classes) == one(0, 3)
}

test "nor is a number in a name that's written in another script" {
  expect in_pot("Table 7", ["Table ７", "Staff"]) fails Mistake.unknown_name("Table")
  expect in_pot("فريق 7", ["فريق ٧", "Staff"]) fails Mistake.unknown_name("فريق")
}

test "a comma that could be in a number or before a name is refused" {
  rooms: List<Text> = ["101", "102"]
  expect in_pot("101 5,102", rooms) fails Mistake.unclear_comma("101 5,102")
  expect in_pot("101 5, 102", rooms) == :result([to(0, 5), to(1, 1)])
  expect in_pot("101 5102", rooms) == one(0, 5102)
  expect in_pot("101 102,000", rooms) == one(0, 102_000)
}

// Ways to write each of these names, and nobody's, that are easy to mistake for one another.
const lookalikes: List<Text> = [
  "Ana", "Anaru", "Table 7", "Table 70", "Nob", "Ask Me", "Mālia", "12",
]

table Spelling | text: Str      | who: Size? | is_whole: Bool {
  ana          | "ana"          | 0          | true
  anaru        | "ANARU"        | 1          | true
  anar         | "Anar"         | 1          | false
  table_7      | "Table 7"      | 2          | true
  table_70     | "table 70"     | 3          | true
  nob          | "Nob"          | 4          | true
  ask_me       | "ask me"       | 5          | true
  ask          | "ask"          | 5          | false
  malia        | "Ma\u{304}lia" | 6          | true
  twelve       | "12"           | 7          | true
  unclaimed    | "Nobody"       | none       | true
}

type Form = bare | spaced | signed | colon | grouped
type Round = List<(Spelling, Form, Points)> where 1 <= it.size <= 4

test "a round that's written in any of the allowed ways is read as it was meant" (round: Round) {
  var parts = List<Text>(), meant = List<Award>()
  for (name, form, amount) in round {
    is_vote = form == :bare and name.is_whole
    meant.push(to(name.who, if is_vote { 1 } else { amount }))
    parts.push(match form {
      :bare if is_vote => "{name.text}"
      :bare | :spaced => "{name.text}  {amount}"
      :signed => "{name.text} +{amount}"
      :colon => " {name.text} :{amount}"
      :grouped => "{name.text} {amount.with_commas()}"
    })
  }

  expect in_pot(tidy(parts.join(", ")), lookalikes) == :result(meant)
}

fn stretch(count: Positive, limit: Positive) -> Stretch { Stretch { rounds: count, limit } }

test "rounds are listed in order, in any case, singular or plural" {
  expect rounds(each("8 rounds of 10", "8 ROUND Of 10")) == [stretch(8, 10)]
  expect rounds("3 rounds of 10{each(", ", ",", " , ")}1 rounds of 200")
    == [stretch(3, 10), stretch(1, 200)]
}

test "a bad list of rounds is refused" {
  line = each(
    "0 rounds of 10",
    "3 rounds of 0",
    "3 rounds",
    "3 rounds of",
    "rounds of 10",
    "3 rounds of -1",
    "3 rounds of 10, 5",
    "5, 3 rounds of 10",
    "3 rounds of 10,",
    "3 rounds of 10 1 round of 5",
    "3 rounds of 10, 0 rounds of 5",
    "3 rounds of rounds of 5",
    "3 roundss of 10",
  )
  expect mentions_rounds(line)
  expect rounds(line) fails Mistake.not_rounds
  expect rounds("1 round of 9223372036854775808") fails Mistake.too_large
}

test "a comma that could be in either number of a list of rounds is refused" {
  expect rounds("1 round of 1,100,200 rounds of 5") fails Mistake.not_rounds
  expect rounds("1 round of 1, 100,200 rounds of 5") == [stretch(1, 1), stretch(100_200, 5)]
}

type Schedule = List<Stretch> where 1 <= it.size <= 4

test "any list of rounds is read as it was meant" (schedule: Schedule, is_grouped: Bool) {
  parts = schedule.map(each => {
    if is_grouped {
      "{each.rounds.with_commas()} Rounds of {each.limit.with_commas()}"
    } else {
      "{each.rounds} round of {each.limit}"
    }
  })

  expect rounds(parts.join(", ")) == schedule
}

test "a sheet needs its points, even if the name ends in a number" {
  expect command("Table 7 0, anar 1", names, is_quiz: true) == :result([to(2, 0), to(1, 1)])
  bare = each("ana", "Table 7")
  expect command("Mālia 2, {bare}", names, is_quiz: true) fails Mistake.bare_name(bare)
}

test "a name that's cut short, and points, are counted for its owner or refused" {
  word = each("Nobody", "Peek", "Uncover", "Undo", "Ask", "Help", "?", "Quit", "Exit", "Demo")
  name = word + each("", "y Blinders", "'s Fools", " Knows")
  is_quiz = each(false, true)
  _ = entrants("{name}, Zed") catch Mistake.reserved_name(_) { return }
  for end in 1..=name.size {
    for gap in [" ", ": "] {
      for amount in [
        "7", "+7", "007", "1,200", "-7", "7.5", ".5", "７", "٧", "9223372036854775808",
      ] {
        line = tidy(name[..end].upper_ascii() + gap + amount)
        reading = command(line, [name, "Zed"], is_quiz) catch _ { continue }
        expect reading == one(0, points(amount))
      }
    }
  }
}

test "a peeker's name may have a number in it" {
  by = each("Table 7", "7 Up", "7th", "7-11", "R2", "...")
  expect in_pot("peek {by}", names) == :peek(by)
}

// Those that change the direction of text are left out, since `tidy` refuses them.
const invisibles: List<Char> = all_invisibles()

fn all_invisibles() -> List<Char> {
  var found: List<Char> = ['\u{2800}', '\u{fff9}', '\u{fffa}', '\u{fffb}']
  for (from, to) in [(0, 0x1_0000), (0x1_bca0, 0x1_d180), (0xe_0000, 0xe_0022)] {
    for code in from..to {
      char = Char.of(u32(code)) else continue
      if unicode.is_default_ignorable(char) and not char.is_unsafe_to_print() { found.push(char) }
    }
  }

  found
}

// Returns the text with that character in each of its places, alone or as a word of its own.
fn hidings(text: Str, hidden: Char) -> List<Text> {
  var found: List<Text> = ["{text}{hidden}", "{text} {hidden}", "{hidden} {text}"]
  for at in 0..text.size {
    before = text.slice(0, at) else continue
    found.push("{before}{hidden}{text[at..]}")
    if text[at] == ' ' { found.push("{before} {hidden}{text[at..]}") }
  }

  found
}

// Returns none if the line is refused.
fn reading_of(line: Str, teams: [Text], is_quiz: Bool) -> Command? {
  command(tidy(line), teams, is_quiz) catch _ { none }
}

test "a character that shows nothing never changes what a line means" {
  hidden = invisibles[each(0..invisibles.size)]
  teams: List<Text> = ["Ana", "Anaru", "Table 7", "Mālia", "Peeky", "Undone", "102"]
  for is_quiz in [false, true] {
    for line in [
      "Ana",
      "an 2",
      "Anar 1,200",
      "Table 7",
      "Table 8",
      "Table 7 3, Ana: 2,",
      "Ma\u{304}lia 1",
      "Ana 5,102",
      "nobody 2",
      "peek",
      "Peek 7",
      "peek Joe, Ana: 1",
      "undo",
      "undo 2",
      "quit",
      ": 2",
      "",
    ] {
      meant = reading_of(line, teams, is_quiz)
      for pasted in hidings(line, hidden) { expect reading_of(pasted, teams, is_quiz) == meant }
      for pasted in hidings(teams[2], hidden) {
        expect reading_of(line, teams[..2] + [pasted] + teams[3..], is_quiz) == meant
      }
    }
  }
}

test "a character that shows nothing never makes a name a new one" {
  hidden = invisibles[each(0..invisibles.size)]
  for pasted in hidings("ma\u{304}lia lee", hidden) {
    expect entrants(tidy("Mālia Lee, {pasted}")) fails Mistake.repeated_name(_)
    expect entrants(tidy("{pasted}, Mālia Lee")) fails Mistake.repeated_name(_)
  }

  for name in ["Nobody Knows", "Peek Frean", "undo", "ask"] {
    for pasted in hidings(name, hidden) {
      expect entrants(tidy("Ana, {pasted}")) fails Mistake.reserved_name(_)
    }
  }

  expect entrants("Ana, {hidden}, Ben") fails Mistake.missing_name
}

test "a name keeps the characters that join its emoji" {
  family = "👩\u{200d}👩\u{200d}👧 Lee"
  expect entrants("{family}, Ben")[0].name == family
  expect in_pot("{each("", "\u{200b}", "\u{200b} ")}peek {family}", names) == :peek(family)
}
