// Whole sessions are compared with contests that are kept on paper, by way of the slow model.
import random
import ./aunties { Auntie }
import ./chat { Chat, nodding }
import ./model { FewPoints }
import ./words

const cousins: List<Text> = ["Ana", "Ben", "Cy", "Dee", "Eti", "Fa"]

// The scores at the end of a result or a round, and how that moment is dated.
data Step { scores: List<Int>, date: Text }

// Tells of each time that someone new was in front alone.
fn story_of(steps: [Step]) -> Text {
  var story = "", holder: Int? = none
  for step in steps {
    places = model.places(step.scores)
    leader = places.find(1) else panic("someone is first")
    if places.count(place => place == 1) > 1 or holder == leader { continue }
    deed = if holder is some(who) { "took the lead from {cousins[who]}" } else { "led" }
    story.add("▼ {cousins[leader]} {deed} {step.date}. ")
    holder = leader
  }

  if story.is_empty() { "Nobody was ever in front alone. " } else { story }
}

// A contest as someone would keep it on paper, to compare with all that a session prints.
data Paper {
  scores: List<Int>,
  remaining: Int,
  results: Int = 0,
  steps: List<Step> = [],
  nods: Text = "",
}

// Notes the scores as they stand, and a nod for each question that has just been settled.
fn Paper.note_step(edit self) {
  @steps.push(Step { scores: @scores, date: @moment() })
  knew = [
    "Auntie Mele knew the winner",
    "Auntie Sina knew the top three",
    "Old Auntie Losa knew the whole order",
  ]
  for index, is_settled in model.settled(@scores, @remaining) {
    if is_settled and not @nods.contains(knew[index]) {
      @nods.add("{knew[index]} {@moment()}, with {words.points(@remaining)} out. ")
    }
  }
}

fn Paper.finishes(self) -> List<List<Int>> { model.finishes(@scores, @remaining) }

fn Paper.moment(self) -> Text {
  if @results == 0 { "at the start" } else { "after result {@results}" }
}

// Returns how each auntie's verdict has to start, or none if some finish could still change it.
fn Paper.verdicts(self) -> List<Text?> {
  [winner, top_three, whole_order] =
    model.settled(@scores, @remaining) else panic("there are three")
  winners = @names_in_top(1)
  win = if winners.size == 1 { "The winner is" } else { "It's a tie:" }
  [
    if winner { "Auntie Mele: When! {win} {words.list(winners)}." } else { none },
    if top_three {
      "Auntie Sina: When! The top three: {words.list(@names_in_top(3))}."
    } else {
      none
    },
    if whole_order { "Old Auntie Losa: When!" } else { none },
  ]
}

fn Paper.names_in_top(self, count: Int) -> List<Text> {
  var names = List<Text>()
  for who, is_in in model.is_in_top(count, @scores) {
    if is_in { names.push(cousins[who]) }
  }

  names
}

fn Paper.expect_feast(self, said: Str) {
  places = model.places(@scores)
  bars = said.chars.filter(char => char is not '█'..='▏').map(char => "{char}").join("")
  for who, place in places {
    expect bars.words()
      .list()
      .join(" ")
      .contains(" {words.ordinal(place)} {cousins[who]} {@scores[who]} ")
  }

  for place in 1..=@scores.size {
    rosettes = if place <= 3 { places.count(held => held == place) } else { 0 }
    expect said.count("( {words.ordinal(place)} )") == rosettes
  }

  expect said.contains("keep their lanes. {story_of(@steps)}{@nods}── RIBBONS")
}

type Turn = gives(Seat, FewPoints) | slips(Seat) | undoes | peeks | asks | helps | waits
type Seat = Int where 0 <= it <= 6
type StartingScores = List<FewPoints> where 2 <= it.size <= cousins.size
type Turns = List<Turn> where it.size <= 8

// A quiz as someone would keep it on paper. Each round that's been begun has a box for everyone.
data Markbook { opening: List<Int>, limits: List<Int>, rounds: List<List<Int?>> = [] }

fn Markbook.scores(self, rounds: Int) -> List<Int> {
  List.filled_by(@opening.size, who => {
    @opening[who] + @rounds[..rounds].sum(boxes => boxes[who] else 0)
  })
}

fn Markbook.date(self, round: Int) -> Text {
  if round == 0 { return "at the start" }
  if @rounds[round - 1].has(none) { "during round {round}" } else { "after round {round}" }
}

fn Markbook.finishes(self) -> List<List<Int>> {
  unmarked = List.filled_by(@opening.size, who => {
    @limits[@rounds.count(boxes => boxes[who] is not none)..].map(limit => limit)
  })

  model.quiz_finishes(@scores(@rounds.size), unmarked)
}

fn Markbook.steps(self) -> List<Step> {
  List.filled_by(@rounds.size + 1, round => Step { scores: @scores(round), date: @date(round) })
}

fn Markbook.score_table(self) -> Text {
  totals = @scores(@rounds.size)
  var rows = List<Text>()
  for who in List.filled_by(totals.size, at => at).sorted_by(at => model.place(totals, at)) {
    start = if @opening.sum() > 0 { " {@opening[who]}" } else { "" }
    sheets = @rounds.map(boxes => if boxes[who] is some(points) { " {points}" } else { " -" })
    rows.push("{cousins[who]}{start}{sheets.join("")} {totals[who]}")
  }

  rows.join(" ")
}

type QuizOpening = List<FewPoints> where 2 <= it.size <= 4

test "all that's said of who won, who led and when agrees with a contest kept on paper" (
  opening: StartingScores,
  remaining: FewPoints,
  turns: Turns,
) {
  var paper = Paper { scores: opening.map(score => Int(score)), remaining }
  paper.note_step()
  entrants = List.filled_by(opening.size, who => "{cousins[who]}: {opening[who]}")
  var vote = Chat(["Vote", entrants.join(", "), "{remaining}"])
  var said = vote.said(), known: List<Text?> = [none, none, none]
  var drafts = List<Paper>(), shown: List<List<Int>>? = none

  // The last points go one by one, so that every contest reaches its feast.
  for turn in turns + List.filled_by(6, at => Turn.gives(Seat(at), 1)) + [:waits] {
    // Each auntie speaks up just once, as soon as she can, and never changes her answer.
    verdicts = paper.verdicts()
    news = verdicts.filter(verdict => not known.has(verdict)).filter_map(verdict => verdict)
    expect said.count("When!") == news.size and news.all(verdict => said.contains(verdict))
    expect known.all(verdict => verdict is none or verdicts.has(verdict))
    if known[2] is none {
      expect said.contains("F E A S T") == (verdicts[2] is not none)
      if verdicts[2] is not none { paper.expect_feast(said) }
    }

    known = verdicts
    said = match turn {
      :gives(seat, points) => {
        who = seat % (opening.size + 1)
        if points <= paper.remaining {
          drafts.push(paper)
          if who < opening.size { paper.scores[who] += points }
          paper.remaining -= points
          paper.results += 1
          paper.note_step()
        }

        vote.reply_to("{if who < opening.size { cousins[who][..] } else { "nobody" }} {points}")
      }
      :slips(seat) => vote.reply_to("{cousins[seat % opening.size]} 1, Zed 1")
      :undoes => {
        undone = vote.reply_to("undo")
        is_allowed = drafts.last() is some(draft)
          and model.may_go_back(draft.finishes(), paper.finishes(), shown)
        expect undone.contains("Result {paper.results} has come out") == is_allowed
        if is_allowed { paper = drafts.pop() else panic("it was just there") }
        undone
      }
      :peeks => {
        if known[2] is none { shown = paper.finishes() }
        vote.reply_to("peek Ana 1")
      }
      :helps => vote.reply_to("help")
      :waits => vote.reply_to("")
      :asks => {
        asked = vote.reply_to("ask")
        expect asked.count("Not yet.") == known.count(verdict => verdict is none)
        expect known.all(verdict => verdict is not some(text) or asked.contains(text))
        ""
      }
    }
  }

  paper.expect_feast(vote.reply_to("peek"))
}

test "all that's said of a quiz agrees with one kept on paper" (opening: QuizOpening, seed: u64) {
  var rng = random.new(seed)
  var book = Markbook { opening: opening.map(score => Int(score)), limits: [2, 1, 1] }
  entrants = List.filled_by(opening.size, who => "{cousins[who]}: {opening[who]}")
  var quiz = Chat(["Quiz", entrants.join(", "), "1 round of 2, 2 rounds of 1"])
  var said = quiz.said(), nods = "", waiting = List<Int>()
  var known = List<Auntie>()
  loop {
    // Each auntie speaks up just once, as soon as she can.
    settled = model.agree(book.finishes())
    news = Auntie.all.filter(auntie => settled[Int(auntie)] and not known.has(auntie))
    expect nodding(said) == news and said.contains("F E A S T") == news.has(:losa)
    known += news
    for auntie in news {
      nods.add("{auntie.title} knew {auntie.subject()} {book.date(book.rounds.size)}. ")
    }

    missing = words.list(waiting.sorted().map(who => cousins[who]))
    expect said.contains("Sheets missing") == not waiting.is_empty()
    expect waiting.is_empty() or said.contains("from round {book.rounds.size}: {missing}.")
    if known.has(:losa) {
      served = quiz.reply_to("peek")
      expect served.contains("Total {book.score_table()} ── LEAD")
      expect served.contains("keep their lanes. {story_of(book.steps())}{nods}── RIBBONS")
    }

    if waiting.is_empty() {
      if book.rounds.size == book.limits.size { break }
      book.rounds.push(List.filled(opening.size, none))
      waiting = List.filled_by(opening.size, who => who)
      rng.shuffle(edit waiting)
    }

    round = book.rounds.size - 1
    before = copy book
    var sheets = List<Text>()
    for who in waiting.split_off(rng.below(waiting.size)) {
      points = rng.below(book.limits[round] + 1)
      book.rounds[round][who] = points
      sheets.push("{cousins[who]} {points}")
      quiz.expect_refused("{cousins[who]} {book.limits[round] + 1}", "limit is")
      quiz.expect_refused("{sheets.join(", ")}, {cousins[who]} 0", "second sheet")
    }

    said = quiz.reply_to(sheets.join(", "))

    // A copy is undone, so that the quiz goes on.
    var other = copy quiz, shown: List<List<Int>>? = none
    if rng.below(3) == 0 and other.reply_to("peek").contains("RAW") { shown = book.finishes() }
    expect other.reply_to("undo").contains("has come out")
      == model.may_go_back(before.finishes(), book.finishes(), shown)
  }

  expect known.size == 3
}
