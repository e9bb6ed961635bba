// Contests for the tests to cook.
import ./oven { Oven }
import ./quiz { Quiz }
import ./tally { Points, Remaining, Tally }
import ./typed

// Buries these entrants and plays the lines, which are results and peeks.
pub fn oven_of(entrants: Str, remaining: Points, lines: [Str] = []) -> Oven {
  cook(entrants, :pot(remaining), lines)
}

// The same, for a quiz of these rounds.
pub fn quiz_of(entrants: Str, rounds: Str, lines: [Str] = []) -> Oven {
  quiz = Quiz.new(typed.rounds(rounds), typed.entrants(entrants).size) else panic("too large")
  cook(entrants, :quiz(quiz), lines)
}

pub fn pot_of(oven: Oven) -> Points {
  :pot(points) = oven.tally.remaining else panic("a quiz has no pot")
  points
}

fn cook(entrants: Str, remaining: Remaining, lines: [Str]) -> Oven {
  list = typed.entrants(entrants)
  tally = Tally.new(list.map(entrant => entrant.score), remaining) else panic("too large")
  var oven = Oven.new("Test", list.map(entrant => entrant.name), tally)
  for line in lines {
    match typed.command(line, oven.names, oven.is_quiz()) {
      :result(awards) => oven.add(awards)
      :peek(by) => oven.peek(by)
      else => panic("expected a result or a peek")
    }
  }

  oven
}

pub type AnyWidth = Int where 40 <= it <= 130

// One move of a generated contest between A, B, C, D and E. The last seat is nobody's.
pub type Move = score(Seat, Gain) | peek
type Seat = Int where 0 <= it <= 5
type Gain = Int where 0 <= it <= 3

pub fn Move.line(self) -> Text {
  seats = ["A", "B", "C", "D", "E", "nobody"]
  match self {
    :score(seat, gain) => "{seats[seat]} {gain}"
    :peek => "peek"
  }
}
