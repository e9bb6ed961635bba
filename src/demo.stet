// A made-up contest, and its playback. Despite its title it's a pot, since the teams buzz in and
// each point goes to one of them at most.
import ./setup
import ./oven { Oven }
import ./page { Page }
import ./paint { Line }
import ./replies
import ./typed

const title = "The Family Reunion Quiz"
const entrants = "Cousins, Uncles, In-Laws, Grandkids, Choir"
const points = 70

// Each move is what was going on, and the line that somebody typed for it.
pub const moves: List<(Text, Text)> = [
  ("Round 1 is Rugby Scores of the Last Century.", "Uncles 5, Cousins 2, Choir 1, In-Laws 1"),
  ("Uncle Pita likes how this is going.", "peek Uncle Pita"),
  ("Round 2 is Hymns, Second Verses.", "Choir 8, In-Laws 1"),
  ("Round 3 is Whose Baby Photo Is This?", "Cousins 9, Grandkids 1"),
  ("Round 4 is Fixing Nana's Phone.", "Grandkids 11"),
  ("Round 5 is Who Still Has Our Cooler?", "Cousins 6, Choir 4, nobody 1"),
  ("Little Teuila says that she dropped something in there.", "peek Little Teuila"),
  ("Round 6 is Songs from This Year.", "Grandkids 9, Choir 2"),
  ("Round 7 is What Nana Really Said.", "Grandkids 3, Cousins 1"),
  ("Pastor Ioane is only checking on the fire.", "peek Pastor Ioane"),
  ("Round 8 is Name That Chicken.", "Cousins 2, Choir 1"),
  ("The last question is how old Auntie Losa is. Nobody dares.", "nobody 2"),
]

pub fn bury(edit page: Page) -> Oven {
  oven = setup.load(title, typed.entrants(entrants), :pot(points)) catch _ {
    panic("the made-up contest is valid")
  }

  replies.bury(oven, edit page)
  page.tell("This contest is made up. Press Enter to move it along, and peek when you like.")
  oven
}

// Plays one move as if it had been typed. Returns the next, or none if that was the last.
pub fn play(move: Size, edit oven: Oven, edit page: Page) -> Size? {
  claim oven.keeps_faith_with(old oven) and oven.goes_on_from(old oven)

  (scene, line) = moves[move]
  page.tell(scene)
  play_line(line, edit oven, edit page) catch _ { panic("the script is valid") }
  if move + 1 == moves.size { return none }

  page.show([Line.of("Press Enter for more.", paint.faint)])
  move + 1
}

fn play_line(line: Str, edit oven: Oven, edit page: Page) {
  match typed.command(line, oven.names, oven.is_quiz()) {
    :result(awards) => replies.count(edit oven, awards, edit page)
    :peek(by) => replies.uncover(edit oven, by, edit page)
    :blank | :undo | :ask | :help | :quit => panic("the script has only results and peeks")
  }
}
