import ./samples { oven_of }

test "drawing level isn't a lead change" {
  oven = oven_of("A, B, C", 20, ["A", "B", "A", "B", "B", "C 9"])
  expect lead_changes(oven) == [
    LeadChange { from: none, to: 0, step: 1 },
    LeadChange { from: 0, to: 1, step: 5 },
    LeadChange { from: 1, to: 2, step: 6 },
  ]
}
