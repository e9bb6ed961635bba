// The chart that's uncovered too early. Its scales depend only on how the contest opened, so the
// washes of a later peek lie inside those of an earlier one on the screen too.
import random
import unicode
import ./oven { Oven }
import ./paint { Canvas, Dye, Line, Width }
import ./tally { Finish, Points, Tally, reach_only_narrows, scores_in_reach }
import ./words

// How strongly a cell is dyed, from the weakest up.
table Stain | glyph: Str | paleness: Int {
  bare      | " "        | 100
  far       | "░"        | 35
  near      | "▒"        | 25
  soft      | "▓"        | 10
  set       | "█"        | 0
}

// The bars start at `left` and are `columns` wide. `ceiling` is the highest score that was ever
// possible.
data Layout { left: Int, columns: Int, ceiling: Points }

const min_columns = 8

fn Layout.new(oven: Oven, width: Width) -> Layout {
  claim result.columns >= min_columns

  // No finish runs off the end of its bar.
  claim every score in oven.tally.scores { score + oven.tally.remaining <= result.ceiling }

  prove every who in 0..oven.names.size {
    oven.tally.scores[who] + oven.tally.remaining
      <= oven.opening.scores[who] + oven.opening.remaining
  } by {
    reach_only_narrows(oven.opening, oven.tally, who)
  }

  ceiling = (oven.opening.scores.max() else 0) + oven.opening.remaining
  left = paint.name_columns(oven.names, width) + 2
  widest = max(ceiling.with_commas().size, words.ordinal(oven.names.size).size)
  Layout { left, columns: max(width - left - (2 * widest + 5), min_columns), ceiling }
}

// The scales stay as they are all through a contest.
pub proof fn layout_holds_still(earlier: Oven, later: Oven, width: Width) {
  require later.names == earlier.names, later.opening == earlier.opening
  claim Layout(later, width) == Layout(earlier, width)
}

pub fn draw(oven: Oven, width: Width) -> List<Line> {
  layout = Layout(oven, width)
  heading = "{oven.title}, RAW, with {words.points(oven.tally.remaining)} still out"
  key = "█ set, ▓ there for now, ▒ takes up to half of the points left, ░ takes more"
  paint.paragraph(heading, paint.bold, width)
    + [Line {}, Line.of("Points they could finish on", paint.faint)]
    + draw_points(oven, layout)
    + [Line {}, Line.of("Places they could finish in", paint.faint)]
    + draw_places(oven, layout)
    + paint.paragraph(key, paint.faint, width)
}

fn draw_points(oven: Oven, layout: Layout) -> List<Line> {
  var canvas = Canvas()
  for row, who in oven.tally.ranking() {
    score = oven.tally.scores[who]
    note = "{score.with_commas()} to {(score + oven.tally.remaining).with_commas()}"
    stains = point_stains(score, oven.tally.remaining, layout)
    draw_bar(edit canvas, row, oven, who, layout, stains, note)
  }

  canvas.lines()
}

// A bar of this score would reach into the column.
spec fn Layout.reaches(self, score: Int, column: Int) -> Bool {
  column * @ceiling < score * @columns
}

// A bar of this score would fill the column.
spec fn Layout.fills(self, score: Int, column: Int) -> Bool {
  (column + 1) * @ceiling <= score * @columns
}

// The wash is rounded outward, so that it covers every score from `score` to the best possible.
fn point_stains(score: Points, remaining: Points, layout: Layout) -> List<Stain> {
  claim result.size == layout.columns
  claim every column, stain in result { (stain == :set) == layout.fills(score, column) }
  claim every column, stain in result {
    if layout.ceiling > 0 {
      (stain != :bare) == layout.reaches(score + remaining, column)
    }
  }

  List.filled_by(layout.columns, column => {
    // These are all multiplied by the number of columns, to keep them exact.
    held = i128(score) * layout.columns
    pot = i128(remaining) * layout.columns
    start = i128(column) * layout.ceiling
    if start + layout.ceiling <= held {
      Stain.set
    } else if start < held + pot {
      wash_stain(start - held, pot)
    } else {
      Stain.bare
    }
  })
}

// The bar of any finish lies inside the wash, and fills all that's shown as set.
pub proof fn point_washes_cover(tally: Tally, finish: Finish, who: Size, layout: Layout) {
  require tally.allows(finish), who < tally.scores.size, layout.columns > 0
  claim every column, stain in point_stains(tally.scores[who], tally.remaining, layout) {
    (if layout.reaches(finish.scores[who], column) { stain != :bare })
      and (if stain == :set { layout.fills(finish.scores[who], column) })
  }

  scores_in_reach(tally, who, finish.scores[who])
}

// A column that's bare stays bare, and one that has set stays set.
pub proof fn point_washes_narrow(earlier: Tally, later: Tally, who: Size, layout: Layout) {
  require later.narrows(earlier), who < later.scores.size, layout.columns > 0
  claim if point_stains(later.scores[who], later.remaining, layout) returns now {
    every column, was in point_stains(earlier.scores[who], earlier.remaining, layout) {
      if was is :bare | :set { now[column] == was }
    }
  }

  reach_only_narrows(earlier, later, who)
}

fn wash_stain(price: i128, pot: i128) -> Stain {
  if 2 * price <= pot { :near } else { :far }
}

fn draw_places(oven: Oven, layout: Layout) -> List<Line> {
  var canvas = Canvas()
  draw_place_names(edit canvas, oven.names.size, layout)
  for rank, who in oven.tally.ranking() {
    row = 1 + 2 * rank
    by_place = place_stains(oven.tally, who)
    stains = spread(by_place, layout.columns)
    draw_bar(edit canvas, row, oven, who, layout, stains, place_note(by_place))
    draw_drips(edit canvas, row + 1, who, layout, stains)
  }

  canvas.lines()
}

// Returns a stain for each place, starting with first.
fn place_stains(tally: Tally, who: Size) -> List<Stain> {
  wash = tally.wash(who)
  var stains = wash.map(price => {
    if price is some(points) { wash_stain(points, tally.remaining) } else { Stain.bare }
  })

  stains[tally.place(who) - 1] = if wash.count(price => price is not none) == 1 {
    :set
  } else {
    :soft
  }

  stains
}

fn place_note(by_place: [Stain]) -> Text {
  best = by_place.find_where(stain => stain != :bare) else panic("everyone has a place")
  worst = by_place.find_last_where(stain => stain != :bare) else panic("everyone has a place")
  first = words.ordinal(best + 1)
  if best == worst { "{first}, set" } else { "{first} to {words.ordinal(worst + 1)}" }
}

// Returns the columns that show the place at `index`, as a start and an end. When there are more
// places than columns, neighbors share one.
fn span(index: Int, places: Int, columns: Int) -> (Int, Int) {
  start = index * columns / places
  (start, max((index + 1) * columns / places, start + 1))
}

// Turns a stain for each place into one for each column. A shared column shows the strongest.
fn spread(by_place: [Stain], columns: Int) -> List<Stain> {
  var stains = List.filled(columns, Stain.bare)
  for index, stain in by_place {
    (start, end) = span(index, by_place.size, columns)
    for column in start..end {
      if Int(stain) > Int(stains[column]) { stains[column] = stain }
    }
  }

  stains
}

// Names as many places as there's room for.
fn draw_place_names(edit canvas: Canvas, places: Int, layout: Layout) {
  var free_from = 0
  for index in 0..places {
    (start, end) = span(index, places, layout.columns)
    name = words.ordinal(index + 1)
    column = start + max(end - start - name.size, 0) / 2
    if column >= free_from {
      canvas.put(layout.left + column, 0, name, paint.plain)
      free_from = column + name.size + 1
    }
  }
}

fn draw_bar(
  edit canvas: Canvas,
  row: Int,
  oven: Oven,
  who: Size,
  layout: Layout,
  stains: [Stain],
  note: Str,
) {
  dye = paint.dye_of(who)
  canvas.put(0, row, unicode.truncate(oven.names[who], layout.left - 2), dye.bold_ink())
  for column, stain in stains {
    canvas.put(layout.left + column, row, stain.glyph, dye.paled(stain.paleness).ink())
  }

  canvas.put(layout.left + layout.columns + 1, row, note, paint.plain)
}

const drips: List<Text> = ["╵", "·", "╎", "'"]

// Whatever hasn't set drips onto the row below, in about one column of five.
fn draw_drips(edit canvas: Canvas, row: Int, who: Size, layout: Layout, stains: [Stain]) {
  var spatter = random.new(u64(who))
  for column, stain in stains {
    scatter = spatter.below(5 * drips.size)
    glyph = if stain is :bare | :set or scatter >= drips.size { " " } else { drips[scatter][..] }
    canvas.put(layout.left + column, row, glyph, paint.dye_of(who).paled(Stain.near.paleness).ink())
  }
}
