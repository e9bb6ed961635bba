import ./model { FewPoints }
import ./samples { AnyWidth, Move, oven_of, pot_of, quiz_of }
import ./tally { Award }
import ./typed

// One row of a printed chart: the cells of its bar, and the words beside them.
data Row { cells: List<Char>, note: Text }

// A printed chart, with its rows in the order that the contestants were entered.
data Chart { points: List<Row> = [], places: List<Row> = [] }

fn read_chart(oven: Oven, width: Width) -> Chart {
  layout = Layout(oven, width)
  lines = draw(oven, width).map(line => line.text())
  var chart = Chart {}
  for name in oven.names {
    rows = lines.filter(line => line.starts_with("{name} ")).map(line => Row {
      cells: copy line.char_list()[layout.left..layout.left + layout.columns],
      note: line.char_list()[layout.left + layout.columns + 1..].map(char => "{char}").join(""),
    })

    expect rows.size == 2
    chart.points.push(rows[0])
    chart.places.push(rows[1])
  }

  chart
}

test "a half-cooked chart" {
  oven = oven_of("Ana, Ben, Cy, Dee", 20, ["Ana 10, Ben 3, Cy 2, Dee 2"])
  rows = draw(oven, 40).map(line => line.text())
  expect rows.filter(row => row.starts_with("Ana") or row.starts_with("Dee")) == [
    "Ana  ████████████▒▒░░         10 to 13",
    "Dee  ██▒▒▒░                   2 to 5",
    "Ana  ██████                   1st, set",
    "Dee        ▒▒▒▒▒▒▓▓▓▓▓▓▒▒▒▒▒▒ 2nd to 4th",
  ]
}

test "a column that several places share is washed if any of them is" {
  expect spread([:bare, :far, :soft, :near, :bare, :bare], 3) == [:far, :soft, :bare]
}

test "the drawn washes cover every finish, and only narrow" (
  remaining: FewPoints,
  moves: List<Move>,
  is_wide: Bool,
) {
  width: Width = if is_wide { 97 } else { 40 }
  var oven = oven_of("A: 6, B: 5, C: 3, D: 1, E", remaining + 1)
  for move in moves.first_items(6) {
    before = copy oven
    if typed.command(move.line(), oven.names, oven.is_quiz()) is :result(awards) {
      oven.add(awards) catch _ {}
    }

    if oven.is_cooked() { return }

    finishes = model.finishes(oven.tally.scores.map(score => Int(score)), pot_of(oven))
    ceiling = 6 + remaining + 1
    chart = read_chart(oven, width)
    old_chart = read_chart(before, width)
    for who in 0..oven.names.size {
      (points, places) = (chart.points[who].cells, chart.places[who].cells)
      (old_points, old_places) = (old_chart.points[who].cells, old_chart.places[who].cells)
      for column in 0..points.size {
        expect points[column] is not ('░' | '▒') or old_points[column] is '░' | '▒'
        expect places[column] == ' ' or old_places[column] != ' '
      }

      for place in 1..=5 {
        middle = (2 * place - 1) * places.size / 10
        expect (places[middle] != ' ') == finishes.any(finish => model.place(finish, who) == place)
      }

      for finish in finishes {
        tip = (finish[who] * points.size).ceil_div(ceiling)
        expect points[..tip].all(cell => cell != ' ')
      }
    }
  }
}

// The names are as long as a chart 40 wide can show, to leave it few columns.
fn bury(scores: [Int], remaining: Int) -> Oven {
  entrants = List.filled_by(scores.size, who => "Cousin {100 + who}: {scores[who]}")
  oven_of(entrants.join(", "), Points(remaining))
}

// Gives `points` to one of the contestants or to nobody, if that many remain.
fn play(edit oven: Oven, seat: Int, points: Int) {
  who = Size(seat % (oven.names.size + 1))
  award = Award { to: if who < oven.names.size { who } else { none }, points: Points(points) }
  oven.add([award]) catch _ { expect points > pot_of(oven) }
}

// Expects `row` to show the scores from `low` to `high` of `ceiling`, to the column.
fn expect_scores(row: Row, low: Int, high: Int, ceiling: Int) {
  range = "{low.with_commas()} to {high.with_commas()}"
  expect row.note == if low == high { "set on {low.with_commas()}" } else { range }
  full = Int(i128(low) * row.cells.size / ceiling)
  tip = Int((i128(high) * row.cells.size + ceiling - 1) / ceiling)
  expect row.cells[..full].all(cell => cell == '█')
  expect row.cells[full..tip].all(cell => if low == high { cell == '▌' } else { cell is '░' | '▒' })
  expect row.cells[tip..].all(cell => cell == ' ')
}

// Returns the best and the worst place that the words beside a wash allow.
fn noted_places(row: Row) -> (Int, Int) {
  numbers = row.note.words().filter_map(word => word.trim_chars(ascii_set("stndrh,")).to_int())
  (numbers[0], numbers[numbers.size - 1])
}

fn expect_covered(row: Row, place: Int, places: Int) {
  expect row.cells[(place - 1) * row.cells.size / places] != ' '
  (best, worst) = noted_places(row)
  expect best <= place <= worst
}

fn expect_narrower(chart: Chart, before: Chart) {
  for who in 0..chart.points.size {
    for column, was in before.points[who].cells {
      expect was is not (' ' | '█') or chart.points[who].cells[column] == was
      expect before.places[who].cells[column] != ' ' or chart.places[who].cells[column] == ' '
    }

    (best, worst) = noted_places(chart.places[who])
    (old_best, old_worst) = noted_places(before.places[who])
    expect old_best <= best <= worst <= old_worst
  }
}

// Expects the chart to show all that any finish does, and nothing else.
fn expect_exact(chart: Chart, oven: Oven, ceiling: Int) {
  finishes = model.finishes(oven.tally.scores.map(score => Int(score)), pot_of(oven))
  expect_finishes(chart, oven, finishes, ceiling)
}

fn expect_finishes(chart: Chart, oven: Oven, finishes: [List<Int>], ceiling: Int) {
  orders = finishes.map(finish => model.places(finish))
  for who, row in chart.places {
    scores = finishes.map(finish => finish[who]).sorted()
    expect_scores(chart.points[who], scores[0], scores[scores.size - 1], ceiling)

    reached = Set.of(orders.map(order => order[who])).keys().sorted()
    for place in reached { expect_covered(row, place, oven.names.size) }
    for column, cell in row.cells {
      // A washed column overlaps the share of the bar that belongs to one of those places.
      expect cell == ' ' or reached.any(place => {
        (place - 1) * row.cells.size < (column + 1) * oven.names.size
          and column * oven.names.size < place * row.cells.size
      })
    }

    best = words.ordinal(reached[0])
    worst = words.ordinal(reached[reached.size - 1])
    expect row.note == if reached.size == 1 { "{best}, set" } else { "{best} to {worst}" }
    expect row.cells.has('█') == (reached.size == 1)
  }
}

type Cast = List<FewPoints> where 2 <= it.size <= 6
type Results = List<(u8, FewPoints)> where it.size <= 3

// Draws a chart before each result and after the last, for as long as any points remain.
fn expect_exact_charts(scores: [Int], remaining: Int, results: Results, width: Width) {
  ceiling = (scores.max() else 0) + remaining
  var oven = bury(scores, remaining)
  var before = read_chart(oven, width)
  expect_exact(before, oven, ceiling)
  for (seat, points) in results {
    play(edit oven, seat, points % 3)
    if pot_of(oven) == 0 { return }
    chart = read_chart(oven, width)
    expect_exact(chart, oven, ceiling)
    expect_narrower(chart, before)
    before = chart
  }
}

test "for any cast and width, the washes and their words are those of the list of finishes" (
  cast: Cast,
  remaining: FewPoints,
  results: Results,
  width: AnyWidth,
) {
  expect_exact_charts(cast.map(score => Int(score)), 1 + remaining % 4, results, width)
}

test "the same holds with more places than columns" (seed: u64, results: Results) {
  set_time_limit(120s)
  var rng = random.new(seed)
  size = 9 + rng.below(10)
  spread = 1 + rng.below(2 * size)
  scores = List.filled_by(size, _ => 1_000_000 + rng.below(spread))
  expect Layout(bury(scores, 2), 40).columns < size
  expect_exact_charts(scores, 2, results, 40)
}

// There are too many finishes to list, so this tries those that hand out whole units, and the one
// that the contest really has.
test "with scores far larger than the width, the washes still cover and only narrow" (
  cast: Cast,
  seed: u64,
  width: AnyWidth,
) {
  var rng = random.new(seed)
  unit = [1009, 1_000_000_007, Int.max_value() / 9][rng.below(3)]
  opening = cast.map(units => units * unit + rng.below(3))
  ceiling = (opening.max() else 0) + 3 * unit
  var oven = bury(opening, 3 * unit), charts = List<Chart>()
  for _ in 0..3 {
    chart = read_chart(oven, width)
    if charts.last() is some(before) { expect_narrower(chart, before) }
    scores = oven.tally.scores
    for who, score in scores {
      expect_scores(chart.points[who], score, score + pot_of(oven), ceiling)
    }

    for gains in model.finishes(List.filled(cast.size, 0), pot_of(oven) / unit) {
      finish = List.filled_by(cast.size, who => scores[who] + gains[who] * unit)
      for who, place in model.places(finish) { expect_covered(chart.places[who], place, cast.size) }
    }

    charts.push(chart)
    play(edit oven, rng.below(cast.size + 1), rng.below(unit))
  }

  play(edit oven, rng.below(cast.size), pot_of(oven))
  for who, place in model.places(oven.tally.scores.map(score => Int(score))) {
    for chart in charts { expect_covered(chart.places[who], place, cast.size) }
  }
}

test "a place's name stands over the column that shows it" {
  size = each(2, 5, 9, 23, 120)
  width: Width = each(40, 80)
  oven = bury(List.filled_by(size, who => 10 * (size - who)), 1)
  layout = Layout(oven, width)
  chart = read_chart(oven, width)
  heading = draw_places(oven, layout)[0].text()
  expect heading.words().first() == "1st"
  for who, row in chart.places {
    expect row.note == "{words.ordinal(who + 1)}, set"
    name = " {words.ordinal(who + 1)}"
    if heading.find_bytes(name) is some(space) { expect row.cells[space + 1 - layout.left] == '█' }
  }
}

test "a half-marked quiz" {
  oven = quiz_of("Ana: 5, Ben: 8, Cy: 8", "1 round of 5", ["Ben 0, Cy 0"])
  rows = draw(oven, 40).map(line => line.text())
  expect rows.filter(row => row.starts_with("Ana") or row.starts_with("Ben")) == [
    "Ben  ██████████████▌          set on 8",
    "Ana  █████████▒▒▒▒▒░░░░░      5 to 10",
    "Ben  ▓▓▓▓▓▓▓▓▒▒▒▒▒▒▒▒         1st to 2nd",
    "Ana  ░░░░░░░░        ▓▓▓▓▓▓▓▓ 1st to 3rd",
  ]
}

type Teams = List<FewPoints> where 2 <= it.size <= 4

test "after each sheet of a quiz, the washes are those of the list of finishes, and only narrow" (
  teams: Teams,
  seed: u64,
  width: AnyWidth,
) {
  var rng = random.new(seed), scores = teams.map(score => Int(score))
  entrants = List.filled_by(scores.size, who => "Cousin {100 + who}: {scores[who]}")
  var oven = quiz_of(entrants.join(", "), "1 round of 1, 1 round of 2")
  var unmarked = List.filled(scores.size, List.filled_by(2, at => at + 1))
  var before = read_chart(oven, width)
  ceiling = (scores.max() else 0) + 3
  for limit in [1, 2] {
    var order = List.filled_by(scores.size, who => Size(who))
    rng.shuffle(edit order)
    for who in order {
      points = rng.below(limit + 1)
      oven.add([Award { to: who, points: Points(points) }])
      scores[who] += points
      _ = unmarked[who].remove(0)
      chart = read_chart(oven, width)
      expect_finishes(chart, oven, model.quiz_finishes(scores, unmarked), ceiling)
      expect_narrower(chart, before)
      before = chart
    }
  }
}
