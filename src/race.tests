import ./samples { AnyWidth, Move, oven_of, quiz_of }
import ./tally { Award }

fn rows(oven: Oven) -> List<Text> { draw(oven, 40).map(line => line.text()) }

test "ribbons cross where the lead changes, over a thumbprint where someone peeked" {
  expect rows(oven_of("Ana, Ben", 4, ["Ana", "peek", "Ben 3"]))[..6] == [
    "                 ▼              ▼",
    "█████████Ana█████████▄▄▄  ▄▄▄██Ben██ Ben",
    "                 ┊   ▀▀▀██▀▀▀",
    "█████████Ben█████████▀▀▀  ▀▀▀██Ana██ Ana",
    "               ((@))",
    " start           1              2",
  ]
}

test "the story has each lead change and each nod" {
  told = rows(oven_of("Ana, Ben", 4, ["Ana", "Ben 3"])).join(" ")
  expect told.contains("▼ Ana led after result 1. ▼ Ben took the lead from Ana after result 2.")
  expect told.contains("Auntie Sina knew the top three at the start, with 4 points out.")
  expect told.contains("Auntie Mele knew the winner after result 2, with 0 points out.")
}

test "those who draw level keep their lanes" {
  oven = oven_of("A, B", 2, ["B", "A"])
  expect lanes_at_stops(oven, Track(60, 2)) == [[0, 1], [1, 0], [1, 0]]
}

test "a long contest is drawn at even stops, and no lead change is left out of its story" {
  var lines: List<Str> = ["A"]
  for _ in 0..100 { lines += ["B 2", "A 2"] }
  drawn = rows(oven_of("A, B", 401, lines))
  expect drawn[5].words().list() == ["start", "50", "100", "150", "201"]
  expect drawn.count(row => row.contains("took the lead")) == 200
}

test "the first result's number doesn't run into the word before it" {
  drawn = draw(oven_of("Grandkids, Ben", 17, List.filled(17, "Ben"[..])), 80)
  expect drawn[5].text().words().first() == "start"
}

test "a contest with no results has straight ribbons" {
  expect rows(oven_of("Ana: 1, Ben: 2", 0))[1] == "████████████████Ben█████████████████ Ben"
}

// Returns all that's written on the ribbon of `who`.
fn labels_on(oven: Oven, who: Size, width: Width) -> List<Text> {
  style = Style { color: :black, background: paint.dye_of(who).color() }
  draw(oven, width)
    .flat_map(line => line.runs.filter(run => run.style == style).map(run => run.text))
}

test "Anaru's ribbon isn't labeled Ana" {
  oven = oven_of("Ana, Anaru", 7, ["Ana", "Anaru 2", "Ana 2", "Anaru 2"])
  expect not labels_on(oven, 1, each(40, 44, 48)).has("Ana")
}

type FewColumns = Int where 30 <= it <= 90

test "each number on the axis is whole, stands apart, and is under its own stop" (
  columns: FewColumns,
  count: u8,
) {
  track = Track(columns, Size(each(1, 1000, 1_000_000) * Int(count)))
  var canvas = Canvas()
  draw_axis(edit canvas, 0, track)
  axis = canvas.lines()[0].text()
  labels = axis.words().list()
  expect labels[0] == "start" and (track.steps == 0 or labels.last() == "{track.steps}")

  stops = List.filled_by(track.legs, leg => track.steps_at(Size(leg + 1)))
  for label in labels[1..] {
    results = stops.first_where(each => "{each}" == label) else panic("{label} isn't a stop")
    left = "{axis} ".find_bytes(" {label} ") else panic("it's on the axis")
    expect left < track.column_of(results) <= left + label.size
  }
}

test "a ribbon says its owner's whole name, or shows that it's been cut" (
  width: AnyWidth,
  moves: List<Move>,
) {
  var oven = oven_of("Ana, Anaru, Table 1, Table 12, 芋芋芋芋芋", 3 * moves.size)
  for move in moves {
    :score(seat, gain) = move else continue
    oven.add([Award { to: Size(seat % oven.names.size), points: gain }])
  }

  for who, name in oven.names {
    for label in labels_on(oven, who, width) {
      expect label == name or (label.strip_suffix("…") is some(start) and name.starts_with(start))
    }
  }
}

test "at each stop, the ribbons are in the order of the scores then" (
  columns: FewColumns,
  moves: List<Move>,
) {
  var lines = List<Text>(), history: List<List<Int>> = [[1, 3, 0, 3, 2]]
  for move in moves {
    :score(seat, gain) = move else continue
    var scores = copy history[history.size - 1]
    if seat < scores.size { scores[seat] += gain }
    history.push(scores)
    lines.push(move.line())
  }

  oven = oven_of("A: 1, B: 3, C, D: 3, E: 2", 3 * lines.size, lines.map(line => line[..]))
  track = Track(columns, lines.size)
  stops = lanes_at_stops(oven, track)
  expect stops.size == track.legs + 1 and track.steps_at(track.legs) == lines.size
  for stop, lanes in stops {
    scores = history[track.steps_at(stop)]
    expect lanes.sorted() == [0, 1, 2, 3, 4]
    for who in 0..5 {
      for other in 0..5 {
        expect scores[who] <= scores[other] or lanes[who] < lanes[other]
      }
    }
  }
}

test "a quiz's ribbons stop at each round, with a peek in mid-round between two stops" {
  lines: List<Str> = ["Ben 1", "peek", "Ana 2", "peek", "Ben 5"]
  drawn = rows(quiz_of("Ana, Ben", "2 rounds of 5", lines))
  expect drawn[..6] == [
    "                 ▼              ▼",
    "█████████Ana█████████▄▄▄  ▄▄▄██Ben██ Ben",
    "          ┊      ┊   ▀▀▀██▀▀▀",
    "█████████Ben█████████▀▀▀  ▀▀▀██Ana██ Ana",
    "        ((@))  ((@))",
    " start           1              2",
  ]
  expect drawn.join(" ").contains("each numbered round, with round 2 as it stands.")
}

test "a lead that's only in the order of marking isn't told, and moves no ribbon" {
  oven = quiz_of("A, B, C", "1 round of 5", ["C 3", "B 3", "A 3"])
  expect rows(oven).has("Nobody was ever in front alone.")
  expect lanes_at_stops(oven, Track(60, 1)) == [[0, 1, 2], [0, 1, 2]]
}
