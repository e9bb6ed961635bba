import ./samples { AnyWidth, oven_of }

fn rows(lines: [Line]) -> List<Text> { lines.map(line => line.text()) }

fn served(oven: Oven) -> Text { rows(draw(oven, 80)).join("\n") }

test "the bars are to scale, and fill the width" {
  expect rows(bars(oven_of("Ana: 3, Ben: 12, Cy", 2), 40))[3..] == [
    "1st Ben  ████████████████████████████ 12",
    "",
    "2nd Ana  ███████ 3",
    "",
    "3rd Cy    0",
    "",
    "The 2 points still out can't change",
    "anyone's place.",
  ]
}

test "those who tie get the same ribbon" {
  feast = served(oven_of("A: 5, B: 5, C: 2, D: 2, E: 1", 0))
  expect ["1st", "2nd", "3rd", "5th"].map(place => feast.count("(  {place}  )")) == [2, 0, 2, 0]
}

test "a contest in which nobody scored can be served" {
  expect served(oven_of("A, B", 1, ["nobody"])).count("(  1st  )") == 2
}

test "each peek leaves a thumbprint" {
  feast = served(oven_of("A, B", 3, ["peek", "A", "peek Joe", "peek Joe", "A"]))
  expect feast.count("|((@))|") == 3 and feast.count("Joe") == 2
  expect feast.count(" ((@))") == 2  // Under the ribbons, peeks at the same moment share one.
  expect served(oven_of("A, B", 0)).contains("None.")
}

test "a thumbprint says which result it came after, even in the millions" {
  caption = words.moment(:after_result(1_100_000))
  print = Card { picture: ["@"], dye: paint.earth, caption: [caption] }
  expect rows(cards(List.filled(4, print), 80)).join(" ").count("1100000") == 4
}

test "a card shows every word of its caption whole" (numbers: List<u32>, width: AnyWidth) {
  captions =
    numbers.map(number => words.moment(if number == 0 { :start } else { :after_result(number) }))
  dealt = captions.map(caption => Card { picture: [], dye: paint.earth, caption: [caption] })
  shown = rows(cards(dealt, width)).join(" ")
  expect shown.words().list().sorted() == captions.join(" ").words().list().sorted()
}
