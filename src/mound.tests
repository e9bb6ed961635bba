import ./samples { oven_of }

fn picture(results: [Str]) -> Text {
  draw(oven_of("A, B, C, D", 20, results), 80).map(line => line.text()).join("\n")
}

fn steam_in(results: [Str]) -> Int { picture(results).count("(") + picture(results).count(")") }

test "the steam moves with each result, and thickens" {
  expect picture(["A 0"]) != picture([])
  expect 0 < steam_in([]) < steam_in(["nobody 10"]) < steam_in(["nobody 19"])
}

test "the mound hides who is ahead" { expect picture(["A 5"]) == picture(["B 3, C 2"]) }

test "the mound shows what's left and what's done" {
  shown = picture(["A 11"])
  expect shown.contains("9 points still out")
  expect shown.contains("the winner       done") and shown.count("cooking") == 2
}
