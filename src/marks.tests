import ./samples { AnyWidth, quiz_of }

fn rows(oven: Oven, width: Width) -> List<Text> {
  :quiz(quiz) = oven.tally.remaining else panic("it's a quiz")
  draw(oven, quiz, width).map(line => line.text())
}

test "the table is in order of place, with starting scores if anyone has one" {
  expect rows(quiz_of("Ana: 1,200, Ben", "9 rounds of 2,000", ["Ana 0, Ben 1500", "Ben 7"]), 40)
    == [
      "     Start     R1  R2  Total",
      "Ben      0  1,500   7  1,507",
      "Ana  1,200      0   -  1,200",
    ]
  expect rows(quiz_of("Ana, Ben", "9 rounds of 5", ["Ana 1, Ben 2"]), 40)
    == ["     R1  Total", "Ben   2      2", "Ana   1      1"]
}

test "a name that's cut is given in full, and a number is never cut" {
  most = Int.max_value()
  drawn = rows(quiz_of("The Second Cousins, Ben", "1 round of {most}", ["The {most}"]), 40)
  expect drawn.count(row => row == "The Se…[1]  {most.with_commas()}") == 2
  expect drawn.last() == "[1] The Second Cousins"
}

test "a table that's too wide goes on in blocks, with no round left out" (
  sheets: List<(u8, u32)>,
  width: AnyWidth,
) {
  lines = sheets.map(((ana, ben)) => "Ben {ben}, Ana {ana}")
  drawn =
    rows(quiz_of("Ana, Ben", "1000000 rounds of 5000000000", lines.map(line => line[..])), width)
  expect drawn.all(row => row.size <= width)

  headings = List.filled_by(sheets.size, played => "R{played + 1}") + ["Total"]
  expect words_after(" ", drawn) == headings
  for (name, own) in [
    ("Ana", sheets.map(both => Int(both.0))),
    ("Ben", sheets.map(both => Int(both.1))),
  ] {
    expect words_after(name, drawn) == (own + [own.sum()]).map(points => points.with_commas())
  }
}

// Reads across all the blocks, along the rows that have this start.
fn words_after(start: Str, drawn: [Text]) -> List<Text> {
  drawn
    .filter_map(row => row.strip_prefix(start))
    .flat_map(row => row.words().map(word => Text(word)))
}
