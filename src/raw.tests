import ./model { FewPoints }
import ./samples { Move, oven_of }
import ./typed

// Returns the bars of the contestant called `name`: first the points, and then the places.
fn bars(oven: Oven, name: Str, width: Width) -> List<List<Char>> {
  layout = Layout(oven, width)
  rows = draw(oven, width).map(line => line.text()).filter(row => row.starts_with("{name} "))
  expect rows.size == 2
  rows.map(row => copy row.char_list()[layout.left..layout.left + layout.columns])
}

test "a half-cooked chart" {
  oven = oven_of("Ana, Ben, Cy, Dee", 20, ["Ana 10, Ben 3, Cy 2, Dee 2"])
  rows = draw(oven, 40).map(line => line.text())
  expect rows.filter(row => row.starts_with("Ana") or row.starts_with("Dee")) == [
    "Ana  ████████████▒▒░░         10 to 13",
    "Dee  ██▒▒▒░                   2 to 5",
    "Ana  ██████                   1st, set",
    "Dee        ▒▒▒▒▒▒▓▓▓▓▓▓▒▒▒▒▒▒ 2nd to 4th",
  ]
}

test "a column that several places share is washed if any of them is" {
  expect spread([:bare, :far, :soft, :near, :bare, :bare], 3) == [:far, :soft, :bare]
}

test "the drawn washes cover every finish, and only narrow" (
  remaining: FewPoints,
  moves: List<Move>,
  is_wide: Bool,
) {
  width: Width = if is_wide { 97 } else { 40 }
  var oven = oven_of("A: 6, B: 5, C: 3, D: 1, E", remaining + 1)
  for move in moves.first_items(6) {
    before = copy oven
    if typed.command(move.line(), oven.names) is :result(awards) {
      oven.add(awards) catch _ {}
    }

    if oven.is_cooked() { return }

    finishes = model.finishes(oven.tally.scores.map(score => Int(score)), oven.tally.remaining)
    ceiling = 6 + remaining + 1
    for who, name in oven.names {
      [points, places] = bars(oven, name, width) else panic("there are two")
      [old_points, old_places] = bars(before, name, width) else panic("there are two")
      for column in 0..points.size {
        expect points[column] is not ('░' | '▒') or old_points[column] is '░' | '▒'
        expect places[column] == ' ' or old_places[column] != ' '
      }

      for place in 1..=5 {
        middle = (2 * place - 1) * places.size / 10
        expect (places[middle] != ' ') == finishes.any(finish => model.place(finish, who) == place)
      }

      for finish in finishes {
        tip = (finish[who] * points.size).ceil_div(ceiling)
        expect points[..tip].all(cell => cell != ' ')
      }
    }
  }
}
