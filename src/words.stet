// Small pieces of English.
import ./oven { Date }
import ./quiz { Quiz }
import ./tally { Remaining }

pub fn ordinal(place: Int) -> Text {
  suffix = match (place % 100, place % 10) {
    (11..=13, _) => "th"
    (_, 1) => "st"
    (_, 2) => "nd"
    (_, 3) => "rd"
    else => "th"
  }

  "{place}{suffix}"
}

pub fn points(count: Int) -> Text { count.with_noun("point", "points") }

pub fn schedule(quiz: Quiz) -> Text {
  quiz.schedule
    .map(each => "{each.rounds.with_noun("round", "rounds")} of {each.limit.with_commas()}")
    .join(", then ")
}

// Says which round is open, as in "3 of 8".
pub fn open_round(quiz: Quiz) -> Text { "{quiz.closed + 1} of {quiz.rounds()}" }

// Says what's still to come in a contest that isn't over.
pub fn outstanding(remaining: Remaining) -> Text {
  match remaining {
    :pot(left) => "{points(left)} still out"
    :quiz(quiz) => "round {open_round(quiz)} still open"
  }
}

pub fn moment(date: Date) -> Text {
  match date {
    :start => "at the start"
    :after_result(number) => "after result {number}"
    :after_round(number) => "after round {number}"
    :during_round(number) => "during round {number}"
  }
}

pub fn list(items: [Text]) -> Text {
  if items.size < 2 { return items.join("") }
  last = items.size - 1
  items[..last].join(", ") + " and " + items[last]
}

expect [1, 2, 3, 4, 11, 22, 113].map(ordinal).join(" ") == "1st 2nd 3rd 4th 11th 22nd 113th"
expect points(1) == "1 point" and points(1200) == "1,200 points"
expect list(["A"]) == "A" and list(["A", "B", "C"]) == "A, B and C"
