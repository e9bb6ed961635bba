// However odd the names, the numbers and the width, all that's printed fits and can be read.
import ./chat { Chat }
import ./feast
import ./paint { Width }
import ./raw
import ./samples { AnyWidth, Move }
import ./typed
import ./words

table Cast | entrants: Str {
  short    | "A, B, C, D, E"
  long     | "A: 2, B, C, D, E, The Second Cousins from over the Hill Who Came Late: 9"
  wide     | "A, B, C, D, E, 芋芋芋芋芋芋芋芋芋芋芋芋芋芋芋芋芋芋芋芋芋芋芋芋芋芋: 1, 🥥👩‍👩‍👧 e\u{301}: 1,000"
}

// Expects all that's printed for these lines to fit the width, and some row to show that text.
fn expect_to_fit(lines: [Text], width: Width, showing: Str) {
  var chat = Chat([], width)
  var rows = chat.rows()
  for line in lines {
    _ = chat.reply_to(line)
    rows += chat.rows()
  }

  expect rows.any(row => row.contains(showing))
  for row in rows { expect paint.width_of(row) <= width }
}

// Returns the name that a reader would take a row to start with. If it's been cut and numbered,
// that's the one which a note under the chart gives for the number.
fn name_on(row: Str, chart: [Text]) -> Text {
  (label, _) = row.cut_text("  ")
  (_, some(mark)) = label.cut_text("…[") else return label
  note = chart.find_where(line => line.starts_with("[{mark} ")) else panic("it has no note")
  (name, _) = chart[note..].join(" ").trim_prefix("[{mark} ").cut('[')
  name.trim()
}

type NameLength = Int where 0 <= it <= 12
type NameLengths = List<NameLength> where 2 <= it.size <= 12

test "whatever is typed, every line fits the width" (
  cast: Cast,
  width: AnyWidth,
  moves: List<Move>,
  noise: Text,
) {
  var lines: List<Text> = [cast.entrants, cast.entrants, "20", "peek {noise}", noise]
  lines += moves.first_items(12).map(move => move.line())
  lines += ["ask", "help"] + List.filled(20, Text("A")) + ["peek"]
  expect_to_fit(lines, width, showing: "F E A S T")
}

test "in a quiz too, every line fits the width" (cast: Cast, width: AnyWidth, moves: List<Move>) {
  var lines: List<Text> = ["Quiz", cast.entrants, "0 rounds", "1 round of 2, 8 rounds of 1", "peek"]
  lines += moves.first_items(12).map(move => move.line()) + ["ask", "help"]
  for _ in 0..9 {
    lines += typed.entrants(cast.entrants).map(entrant => "{entrant.name}: 1")
  }

  expect_to_fit(lines + ["peek"], width, showing: " R9")
}

test "the largest numbers are shown whole" {
  huge: List<Text> = ["Vote", "Ana, Ben", "{Int.max_value()}", "Ana 1,000"]
  expect Chat(huge + ["peek"], 40)
    .rows()
    .any(row => row.ends_with("0 to 9,223,372,036,854,774,807"))
  expect Chat(huge + ["Ben {Int.max_value() - 1000}"], 40)
    .rows()
    .any(row => row.ends_with("█ 9,223,372,036,854,774,807"))
}

test "the charts say who is who, though the names only differ at their ends" {
  days = ["Monday: 6", "Tuesday: 4", "Friday: 2", "Thursday"]
  motions = days.map(day => "Move the meeting to {day}").join(", ")

  // With one point out this shows the feast, and with nine the raw chart.
  (chart, _) = Chat(["When?", motions, each("1", "9"), "peek"]).said().cut_text("LEAD CHANGES")
  expect chart.contains("Thursday")
}

test "whatever the names and the width, each bar can be traced to its owner" (
  lengths: NameLengths,
  width: AnyWidth,
) {
  // Each has two points more than the one before, and that score stands beside their bars.
  word = each("Team ", "芋芋 ")
  names = List.filled_by(lengths.size, who => "{word.repeat(lengths[who])}No. {who}")
  entrants = List.filled_by(names.size, who => "{names[who]}: {100 + 2 * who}")
  oven = samples.oven_of(entrants.join(", "), 1)
  raw_chart = raw.draw(oven, width).map(line => line.text())
  bars = feast.bars(samples.oven_of(entrants.join(", "), 0), width).map(line => line.text())
  for who, name in names {
    score = 100 + 2 * who
    place = words.ordinal(names.size - who)
    for ending in [" {score} to {score + 1}", " {place}, set"] {
      row = raw_chart.first_where(line => line.ends_with(ending)) else panic("it has a row")
      expect name_on(row, raw_chart) == name
    }

    bar = bars.first_where(line => line.ends_with(" {score}")) else panic("it has a bar")
    expect name_on(bar.trim_prefix(place).trim_start(), bars) == name
  }
}
