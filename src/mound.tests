import ./samples { oven_of, quiz_of }

fn picture(results: [Str]) -> Text {
  draw(oven_of("A, B, C, D", 20, results), 80).map(line => line.text()).join("\n")
}

fn steam_in(results: [Str]) -> Int { picture(results).count("(") + picture(results).count(")") }

test "the steam moves with each result, and thickens" {
  expect picture(["A 0"]) != picture([])
  expect 0 < steam_in([]) < steam_in(["nobody 10"]) < steam_in(["nobody 19"])
}

test "the mound hides who is ahead" { expect picture(["A 5"]) == picture(["B 3, C 2"]) }

test "the mound shows what's left and what's done" {
  shown = picture(["A 11"])
  expect shown.contains("9 points still out")
  expect shown.contains("the winner       done") and shown.count("cooking") == 2
}

test "a quiz's mound shows the open round" {
  lines: List<Str> = ["A 1", "B 2", "A 0, B 0"]
  (count, heading) = each(
    (0, "Round 1 of 2"),
    (1, "Round 1 of 2"),
    (2, "Round 2 of 2"),
    (3, "Every round is marked"),
  )
  drawn = draw(quiz_of("A, B", "2 rounds of 5", lines[..count]), 80)
  expect drawn.any(line => line.text().ends_with(heading))
}
