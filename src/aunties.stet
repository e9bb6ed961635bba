// Who the aunties are, and all that they say.
import unicode
import extra/tui { Run }
import ./oven { CantUndo, Oven }
import ./paint { Dye, Line }
import ./quiz { BadSheet }
import ./tally { Finish, Points, Question }
import ./typed { Mistake }
import ./words

pub table Auntie | title: Str        | watches: Question | dye: Dye {
  mele           | "Auntie Mele"     | :winner           | Dye { red: 240, green: 110, blue: 130 }
  sina           | "Auntie Sina"     | :top_three        | Dye { red: 60, green: 180, blue: 175 }
  losa           | "Old Auntie Losa" | :whole_order      | Dye { red: 215, green: 160, blue: 50 }
}

pub table Auntie.subject(self) -> Str {
  :mele => "the winner"
  :sina => "the top three"
  :losa => "the whole order"
}

pub fn Auntie.watching(question: Question) -> Auntie {
  Auntie.all.first_where(auntie => auntie.watches == question) else panic("unwatched")
}

pub data Remark { by: Auntie, text: Text }

pub fn Auntie.says(self, text: Str) -> Remark { Remark { by: self, text } }

pub fn Remark.lines(self, width: paint.Width) -> List<Line> {
  margin = Auntie.losa.title.size + 2
  var lines = List<Line>()
  for index, row in paint.wrap(@text, width - margin) {
    speaker = unicode.pad_end(if index == 0 { "{@by.title}:" } else { "" }, margin)
    lines.push(Line { runs: [Run { text: speaker, style: @by.dye.bold_ink() }, Run { text: row }] })
  }

  lines
}

pub fn greeting() -> List<Remark> {
  [
    Auntie.mele.says(
      "There you are! The stones are hot. I watch for the winner, and I haven't "
        + "called one early in forty years."
    ),
    Auntie.sina.says(
      "I watch for who's in the top three. They can sort out the order themselves, "
        + "I just warm three plates."
    ),
    Auntie.losa.says("I watch the whole order. When I nod, we eat."),
  ]
}

pub fn ask_for_title() -> Remark {
  Auntie.mele.says("Now, what are we cooking? Name the contest, or type demo to taste ours.")
}

pub fn ask_for_names() -> Remark {
  Auntie.sina.says(
    "Who's in it? Commas between them, and a colon for any points so far, like "
      + "this: Ana, Ben: 3, Table 7"
  )
}

pub fn ask_for_points() -> Remark {
  Auntie.losa.says(
    "How many points remain, all told? Or for a quiz where every team can score, list the rounds "
      + "that are still to be played, like this: 3 rounds of 10, 1 round of 20"
  )
}

pub fn correction(mistake: Mistake) -> Remark {
  match mistake {
    :not_text => Auntie.sina.says("There's grit in that line. Plain text only, love.")
    :not_points(text) => Auntie.losa.says("\"{text}\" is not points. Whole numbers, from 0 up.")
    :too_large => Auntie.losa.says("Nobody has dug a pit that big. A smaller number.")
    :not_rounds => Auntie.losa.says(
      "Those are not rounds. Each lot needs how many and out of what, both from 1 up, with a "
        + "comma and a space before the next lot."
    )
    :bare_name(name) => Auntie.sina.says(
      "That sheet has a name and no points, love. Even a zero gets written down, like {name}: 0"
    )
    :missing_name => Auntie.sina.says("Somebody there has no name. Everybody gets a name.")
    :unknown_name(name) => Auntie.mele.says(
      "I don't know any \"{name}\", and I know everybody. Type help to see who's in."
    )
    :ambiguous_name(name) => Auntie.mele.says(
      "Shout \"{name}\" here and half the yard turns round. More of the name, please."
    )
    :unclear_comma(item) => Auntie.losa.says(
      "Is \"{item}\" one big number, or a number and a name? Drop the comma, or put a space after."
    )
    :crowded_peek => Auntie.mele.says(
      "Peek or score, darling, not both at once. A peek gets its own line, with no comma or colon."
    )
    :unclear_peek(line) => Auntie.mele.says(
      "Is \"{line}\" a peek, or somebody's points? For points, more of the name, darling. For a "
        + "peek, leave off the number."
    )
    :crowded_undo =>
      Auntie.mele.says("Just undo, darling, on a line of its own. They come out one at a time.")
    :repeated_name(name) =>
      Auntie.sina.says("Two called {name}? Make one of them Little {name}, like we always do.")
    :reserved_name(name) =>
      Auntie.sina.says("\"{name}\" already means something at this oven. Try Team {name}.")
    :too_few_names =>
      Auntie.mele.says("It takes two, darling, with a comma between. One is just lunch.")
  }
}

pub fn too_many_points(remaining: Points) -> Remark {
  Auntie.losa.says(
    "That is more than the {words.points(remaining)} still out. I counted. I always count."
  )
}

pub fn bad_sheet(reason: BadSheet, names: [Text]) -> Remark {
  match reason {
    :after_last_round =>
      Auntie.mele.says("The last round is marked, darling. That sheet can light the next fire.")
    :unclaimed => Auntie.sina.says(
      "There's no sheet for nobody in a quiz, love. If a team got nothing, give them a 0."
    )
    :second_sheet(who) => Auntie.mele.says(
      "A second sheet for {names[who]}? One each in a round, and a new round gets a new line."
    )
    :over_limit(who, limit) => Auntie.losa.says(
      "This round's limit is {words.points(limit)}, even for {names[who]}. I always count."
    )
  }
}

pub fn no_undo(reason: CantUndo) -> Remark {
  match reason {
    :no_result => Auntie.sina.says("There's no result to take back, love. That's just the stones.")
    :nodded(question) => {
      auntie = Auntie.watching(question)
      auntie.says(
        "That result stays. I called {auntie.subject()} on it, and a nod is never taken back."
      )
    }
    :peeked => Auntie.losa.says(
      "That result stays. Somebody peeked after it went in, and colors that have been seen to draw "
        + "in do not run out again."
    )
  }
}

pub fn fished_out() -> Remark {
  Auntie.sina.says("Out it comes, and not even warm. We'll say that the dog typed it.")
}

// What she says when she's asked, and when she nods.
pub fn Auntie.verdict(self, oven: Oven) -> Remark {
  claim result.by == self
  claim result.text.starts_with("When!") == oven.tally.is_certain(@watches)

  @says(if oven.has_nod(@watches) { "When! {@answer(oven)}" } else { "Not yet. {@doubt()}" })
}

fn Auntie.answer(self, oven: Oven) -> Text {
  match self {
    :mele => match names_within(oven, 1) {
      [winner] => "The winner is {winner}. I knew from the smell, but I like to be sure."
      winners => "It's a tie: {words.list(winners)}. Somebody fetch the big knife, we're sharing."
    }
    :sina => {
      // They're in the order that they were entered, since she doesn't vouch for any other.
      top = names_within(oven, 3)
      aside = if oven.names.size <= 3 {
        "Well, that's everybody. Easiest job I ever had."
      } else if top.size > 3 {
        "Yes, I can count. There's a tie, so fetch more plates."
      } else {
        "Don't ask me in what order. Their plates are warming."
      }

      "The top three: {words.list(top)}. {aside}"
    }
    :losa => "Every place is set. Lift the leaves."
  }
}

fn names_within(oven: Oven, places: Int) -> List<Text> {
  require places >= 1

  // These are the names of all who hold such a place, in the order that they were entered.
  spec now = Finish { scores: oven.tally.scores }
  spec holders = range_list(0, oven.names.size).filter(who => now.place(who) <= places)
  claim result.size == holders.size
  claim every index, who in holders { result[index] == oven.names[who] }

  named = oven.tally.within(places).sorted()
  prove holders.strictly_sorted((a, b) => a < b)
  prove every who in named { holders.has(who) }
  prove every who in holders { named.has(who) }
  proof same_members_sorted<Int>(named, holders, (a, b) => a < b)
  named.map(who => oven.names[who])
}

table Auntie.doubt(self) -> Str {
  :mele => "First place still wobbles when I poke it."
  :sina => "Somebody could still slide on or off my plates."
  :losa => "Sit down."
}

pub fn farewell(oven: Oven?) -> Remark {
  if oven is some(buried) and not buried.is_cooked() {
    Auntie.losa.says(
      "Leaving with {words.outstanding(buried.tally.remaining)}? Then we'll "
        + "never know. Take some bread for the road."
    )
  } else {
    Auntie.sina.says("Off you go, then. Take a plate for your mother, and bring the plate back.")
  }
}

// Small talk for the first, middle and last third of a contest. None of it says who is ahead.
const small_talk: List<List<Remark>> = [
  [
    Auntie.mele.says("Hear that hiss? That's a rumor. We don't serve rumors."),
    Auntie.sina.says("Early days. Your uncle once led a whole quiz for one question."),
    Auntie.losa.says("More earth on that corner. The suspense is getting out."),
    Auntie.mele.says("Banana leaf, wet sack, earth. My mother did elections this way."),
    Auntie.sina.says("If you've time to stand there guessing, you've time to grate a coconut."),
  ],
  [
    Auntie.sina.says("Now it smells like something. I won't say what. I have a reputation."),
    Auntie.losa.says("The television would have called it by now. The television eats it raw."),
    Auntie.mele.says("Good steam. You can't rush arithmetic, it goes tough."),
    Auntie.sina.says("Somebody get the dog off the mound. He's not a pollster."),
    Auntie.losa.says("I am not asleep. I am subtracting."),
  ],
  [
    Auntie.mele.says("Nearly is how your cousin ruined a christening. We wait."),
    Auntie.losa.says("That was not a nod. That was a mosquito."),
    Auntie.sina.says("Children, wash your hands. No, it's not ready. You're just filthy."),
    Auntie.mele.says("Put the shovel down, darling. I can see you holding it."),
    Auntie.losa.says("Probably is not a flavor."),
  ],
]

pub fn chatter(oven: Oven) -> Remark {
  remarks = small_talk[min(oven.progress(small_talk.size), small_talk.size - 1)]
  remarks[oven.results.size % remarks.size]
}

// Each auntie who is still waiting objects to the latest peek.
pub fn objections(oven: Oven) -> List<Remark> {
  require not oven.peeks.is_empty()

  earlier = oven.peeks.size - 1
  culprit = oven.peeks[earlier].by else "You there"
  Auntie.all.filter(auntie => not oven.has_nod(auntie.watches)).map(auntie => {
    auntie.says(match (auntie, earlier % 3) {
      (:mele, 0) => "{culprit}! Put that leaf down. There's no winner in there yet, only soup."
      (:mele, 1) => "{culprit}! Lifting the leaf doesn't cook it. We've tested this."
      (:mele, _) => "{culprit}! At this rate I'll put a window in it."
      (:sina, 0) => "It'll run all over my three good plates."
      (:sina, 1) => "Well, hold a bowl under it, at least."
      (:sina, _) => "I'm not looking. I'm only standing where I can see."
      (:losa, 0) => "Let the child look. It is the only way they learn."
      (:losa, 1) => "I had not nodded. You would have noticed."
      (:losa, _) => "I knew your father. He peeked too."
    })
  })
}

pub fn cover_up(oven: Oven) -> Remark {
  Auntie.losa.says(
    if oven.has_nod(:winner) or (oven.has_nod(:top_three) and oven.names.size > 3) {
      "Firm in places, runny in others. Leaves back on. That thumbprint stays."
    } else {
      "Runny. Leaves back on. The numbers are unharmed, but that thumbprint stays."
    }
  )
}

pub fn grace(oven: Oven) -> Remark {
  rule = "Last place eats first. That is the rule."
  Auntie.losa.says(match oven.tally.remaining {
    :pot(0) => "Every point is in. {rule} Type quit when you are full."
    :quiz(quiz) if quiz.is_over() => "Every sheet is in. {rule} Type quit when you are full."
    :pot(_) | :quiz(_) => "{rule} Bring the other results if you like a tidy number."
  })
}

pub fn seconds() -> Remark {
  Auntie.sina.says("Seconds! Nobody moves, but it's nice to have.")
}

pub fn hand_over() -> Remark {
  Auntie.mele.says("Oh, you're cooking now? Good. Then the rest of the results are yours to type.")
}
