// The rounds of a quiz, and the sheets that have been marked in them. In each round, everyone
// scores from 0 to its limit, whatever the others score.
import ./tally { Award, Points, score_of, won }

pub type Positive = Int where it >= 1

// Rounds in a row that have the same limit. There may be billions, so they're never listed singly.
pub data Stretch { rounds: Positive, limit: Positive }

// The limit of the round that comes after `played` others, or 0 if there's no such round.
pub spec fn limit_after(schedule: [Stretch], played: Int) -> Int {
  claim result >= 0

  first = schedule.first() else return 0
  if played < first.rounds {
    first.limit
  } else {
    limit_after(schedule[1..], played - first.rounds)
  }
}

// The most that one contestant can score in all the rounds that come after `played` others.
pub spec fn worth_after(schedule: [Stretch], played: Int) -> Int {
  claim result >= 0

  first = schedule.first() else return 0
  max(first.rounds - played, 0) * first.limit
    + worth_after(schedule[1..], max(played - first.rounds, 0))
}

// So the worth of the rounds is the sum of their limits.
proof fn worth_step(schedule: [Stretch], played: Int) {
  require played >= 0
  claim worth_after(schedule, played)
    == limit_after(schedule, played) + worth_after(schedule, played + 1)
  claim if limit_after(schedule, played) == 0 { worth_after(schedule, played) == 0 }
  decreases schedule.size

  if schedule.first() is some(first) and played >= first.rounds {
    worth_step(schedule[1..], played - first.rounds)
  }
}

pub type Quiz {
  pub readonly schedule: List<Stretch>,
  pub readonly sheets: List<List<Points>>,  // Each contestant's, starting with round 1.
  pub readonly rooms: List<Points>,         // The most that each can still score.
  pub readonly closed: Size = 0,            // The number of rounds that everyone has a sheet for.
}
  // Nobody has two sheets in the open round, and somebody has none.
  claim every own in @sheets { @closed <= own.size <= @closed + 1 }
  claim any own in @sheets { own.size == @closed }

  // Each sheet is for a round of the quiz, and is within that round's limit.
  claim every own in @sheets {
    every played, points in own {
      limit_after(@schedule, played) > 0 and points <= limit_after(@schedule, played)
    }
  }

  claim @rooms.size == @sheets.size
  claim every who, own in @sheets { @rooms[who] == worth_after(@schedule, own.size) }

// Returns none if the rounds are worth more than a score can hold.
pub fn Quiz.new(schedule: [Stretch], contestants: Size) -> Quiz? {
  require contestants >= 1
  claim (result is none) == (worth_after(schedule, 0) > Int.max_value())
  claim if result is some(quiz) {
    quiz.schedule == schedule and quiz.sheets.size == contestants and quiz.is_unmarked()
  }

  var worth: Points = 0
  for at, stretch in schedule {
    invariant worth + worth_after(schedule[at..], 0) == worth_after(schedule, 0)

    worth = try worth.checked_add(try stretch.rounds.checked_mul(stretch.limit))
  }

  Quiz {
    schedule: copy schedule,
    sheets: List.filled(contestants, []),
    rooms: List.filled(contestants, worth),
  }
}

pub fn Quiz.is_unmarked(self) -> Bool { @sheets.all(own => own.is_empty()) }

pub fn Quiz.rounds(self) -> Int { @schedule.sum(stretch => stretch.rounds) }

// Returns the limit of the round that comes after `earlier` others, or none if there's no such
// round.
fn Quiz.limit(self, earlier: Size) -> Positive? {
  claim (result else 0) == limit_after(@schedule, earlier)

  var played: Points = earlier
  for at, stretch in @schedule {
    invariant limit_after(@schedule[at..], played) == limit_after(@schedule, earlier)

    if played < stretch.rounds { return stretch.limit }
    played -= stretch.rounds
  }

  none
}

pub fn Quiz.is_over(self) -> Bool { @limit(@closed) is none }

fn Quiz.has_sheet(self, who: Size) -> Bool { @sheets[who].size > @closed }

// Returns those who have no sheet in the open round.
pub fn Quiz.missing(self) -> List<Size> {
  claim every who in result { who < @sheets.size }
  claim every who, own in @sheets { result.has(who) == (own.size == @closed) }

  List.filled_by(@sheets.size, who => Size(who)).filter(who => not @has_sheet(who))
}

pub fn Quiz.is_part_marked(self) -> Bool { @sheets.any(own => own.size > @closed) }

pub fn Quiz.rounds_begun(self) -> Size {
  // No sheet is left out, and no round is empty.
  claim every own in @sheets { own.size <= result }
  claim any own in @sheets { own.size == result }

  if @is_part_marked() { @closed + 1 } else { @closed }
}

// What `who` scored in the first so many rounds.
pub spec fn Quiz.scored_by(self, rounds: Int, who: Int) -> Int {
  own = @sheets.get(who) else return 0
  own[..rounds.clamp(0, own.size)].sum()
}

// Returns the sheets of the round that comes after `played` others. They're in the order that the
// contestants were entered, whatever order they were marked in.
pub fn Quiz.round_after(self, played: Size) -> List<Award> {
  claim every who, own in @sheets { won(result, who) == score_of(own, played) }

  var awards = List<Award>()
  for who, own in @sheets {
    invariant every other, theirs in @sheets {
      won(awards, other) == if other < who { score_of(theirs, played) } else { 0 }
    }

    if own.get(played) is some(points) { awards.push(Award { to: who, points }) }
  }

  awards
}

// Why a line of sheets can't be marked.
pub type BadSheet =
  | after_last_round
  | unclaimed
  | second_sheet(who: Size)
  | over_limit(who: Size, limit: Points)

// Each award is the first sheet of a contestant in the open round, and is within its limit.
pub spec fn Quiz.accepts(self, awards: [Award]) -> Bool {
  limit = limit_after(@schedule, @closed)
  limit > 0 and awards.all_distinct(award => award.to) and every award in awards {
    award.to is some(who)
      and who < @sheets.size
      and @sheets[who].size == @closed
      and award.points <= limit
  }
}

pub spec fn sheets_in(awards: [Award], who: Int) -> List<Points> {
  awards.filter(award => award.to == who).map(award => award.points)
}

pub proof fn sheets_add_up(awards: [Award], who: Int) {
  claim sheets_in(awards, who).sum() == won(awards, who)
}

pub spec fn Quiz.follows(self, before: Quiz, awards: [Award]) -> Bool {
  @schedule == before.schedule
    and @sheets.size == before.sheets.size
    and every who, own in @sheets { own == before.sheets[who] + sheets_in(awards, who) }
}

spec fn as_list(sheet: Points?) -> List<Points> {
  if sheet is some(points) { [points] } else { [] }
}

// Marks all of the sheets, or fails and marks none of them.
pub fn Quiz.mark(edit self, awards: [Award]) {
  require awards.all(award => award.to is not some(who) or who < @sheets.size)

  claim succeeds == (old self).accepts(awards)
  claim if fails { self == old self }
  claim if succeeds { @follows(old self, awards) }

  // Nobody's best possible score ever goes up.
  claim if succeeds {
    every who, room in @rooms { room + won(awards, who) <= (old @rooms)[who] }
  }

  limit = @limit(@closed) else fail BadSheet.after_last_round
  var line = List<Points?>.filled(@sheets.size, none)
  for at, award in awards {
    invariant line.size == @sheets.size and @accepts(awards[..at])
    invariant every who, sheet in line {
      sheets_in(awards[..at], who) == as_list(sheet) and won(awards[..at], who) == (sheet else 0)
    }

    invariant every who, sheet in line {
      (sheet is not none) == awards[..at].any(earlier => earlier.to == who)
    }

    who = award.to else fail BadSheet.unclaimed
    if @has_sheet(who) or line[who] is not none { fail BadSheet.second_sheet(who) }
    if award.points > limit { fail BadSheet.over_limit(who, limit) }
    line[who] = award.points
  }

  proof worth_step(@schedule, @closed)
  for who, sheet in line {
    invariant @sheets.size == line.size and @rooms.size == line.size
    invariant every other, own in @sheets {
      own == (old @sheets)[other] + if other < who { as_list(line[other]) } else { [] }
    }

    invariant every other, room in @rooms {
      room == (old @rooms)[other] - if other < who and line[other] is not none { limit } else { 0 }
    }

    points = sheet else continue
    @sheets[who].push(points)
    @rooms[who] -= limit
  }

  if @sheets.all(own => own.size > @closed) { @closed += 1 }
}

// Takes back the line of sheets that was marked last. If it closed a round, that's open again.
pub fn Quiz.unmark(edit self, awards: [Award]) {
  proved require any before: Quiz { before.accepts(awards) and @follows(before, awards) }
  claim every before: Quiz {
    if before.accepts(awards) and (old self).follows(before, awards) { self == before }
  }

  prove every before: Quiz {
    if before.accepts(awards) and @follows(before, awards) { @has_on_top(before, awards) }
  } by {
    line_is_on_top(before, self, awards)
  }

  if awards.is_empty() { return }

  played = Size(@rounds_begun() - 1)
  limit = @limit(played) else panic("a round that was begun has a limit")
  for at, award in awards {
    invariant @sheets.size == (old @sheets).size and @rooms.size == @sheets.size
    invariant every other, own in old @sheets {
      if awards[..at].any(done => done.to == other) {
        @sheets[other] == own[..played] and @rooms[other] == (old @rooms)[other] + limit
      } else {
        @sheets[other] == own and @rooms[other] == (old @rooms)[other]
      }
    }

    who = award.to else panic("a sheet is somebody's")
    @sheets[who].truncate(played)
    @rooms[who] += limit
  }

  @closed = played
}

// Those who have an award have one more sheet than they had `before`, and the rest are the same.
pub spec fn Quiz.has_on_top(self, before: Quiz, awards: [Award]) -> Bool {
  @sheets.size == before.sheets.size and every who, own in @sheets {
    if awards.any(award => award.to == who) {
      own.size == before.closed + 1
        and own[..before.closed] == before.sheets[who]
        and @rooms[who] + limit_after(@schedule, before.closed) == before.rooms[who]
    } else {
      own == before.sheets[who] and @rooms[who] == before.rooms[who]
    }
  }
}

pub proof fn line_is_on_top(before: Quiz, after: Quiz, awards: [Award]) {
  require before.accepts(awards), after.follows(before, awards)
  claim after.has_on_top(before, awards)

  worth_step(before.schedule, before.closed)
  prove every who in 0..before.sheets.size {
    sheets_in(awards, who).size == if awards.any(award => award.to == who) { 1 } else { 0 }
  } by {
    one_sheet_each(awards, who)
  }
}

proof fn one_sheet_each(awards: [Award], who: Int) {
  require awards.all_distinct(award => award.to)
  claim sheets_in(awards, who).size == if awards.any(award => award.to == who) { 1 } else { 0 }
}
