import ./aunties { Auntie }
import ./chat { Chat }

test "in the made-up contest, each auntie has a moment of her own" {
  replies =
    List.filled_by(moves.size, index => Chat(["demo"] + List.filled(index + 1, Text(""))).said())
  expect not replies.any(said => said.contains("Nothing on that line was counted."))
  expect Auntie.all.map(
    auntie => replies.find_where(said => said.contains("{auntie.title}: When!"))
  ) == [8, 7, 10]
}

test "a result of your own takes over the made-up contest, and a peek or a slip doesn't" {
  expect Chat(["demo", "Choir 3", ""]).said() == ""
  expect Chat(["demo", each("peek", "Zed 3", "Choir 99"), ""]).said().contains("Round 1")
}

test "an undo stops the made-up contest, unless it's refused" {
  said = Chat(["demo", "", "undo"]).said()
  expect said.contains("Result 1 has come out: Uncles +5,")
    and said.contains(" 70 points still out")
  expect said.contains("you're cooking now?") and Chat(["demo", "", "undo", ""]).said() == ""
  expect Chat(["demo", each("undo", "undo 2"), ""]).said().contains("Round 1")
  expect Chat(["demo", "", "", "undo", ""]).said().contains("Result 2 goes in")
}
