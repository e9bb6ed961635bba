// A made-up contest: a buzzer quiz, in which each point goes to one team at most.

pub const title = "The Family Reunion Quiz"
pub const entrants = "Cousins, Uncles, In-Laws, Grandkids, Choir"
pub const points = 70

// Each move is what was going on, and the line that somebody typed for it.
pub const moves: List<(Text, Text)> = [
  ("Round 1 is Rugby Scores of the Last Century.", "Uncles 5, Cousins 2, Choir 1, In-Laws 1"),
  ("Uncle Pita likes how this is going.", "peek Uncle Pita"),
  ("Round 2 is Hymns, Second Verses.", "Choir 8, In-Laws 1"),
  ("Round 3 is Whose Baby Photo Is This?", "Cousins 9, Grandkids 1"),
  ("Round 4 is Fixing Nana's Phone.", "Grandkids 11"),
  ("Round 5 is Who Still Has Our Cooler?", "Cousins 6, Choir 4, nobody 1"),
  ("Little Teuila says that she dropped something in there.", "peek Little Teuila"),
  ("Round 6 is Songs from This Year.", "Grandkids 9, Choir 2"),
  ("Round 7 is What Nana Really Said.", "Grandkids 3, Cousins 1"),
  ("Pastor Ioane is only checking on the fire.", "peek Pastor Ioane"),
  ("Round 8 is Name That Chicken.", "Cousins 2, Choir 1"),
  ("The last question is how old Auntie Losa is. Nobody dares.", "nobody 2"),
]
