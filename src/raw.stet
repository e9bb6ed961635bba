// The chart that's uncovered too early. Its scales depend only on how the contest opened, so the
// washes of a later peek lie inside those of an earlier one on the screen too.
import random
import ./oven { Oven }
import ./paint { Canvas, Dye, Line, Width }
import ./tally {
  Finish, Points, Tally, reach_only_narrows, scores_in_reach, set_when_one_place_is_left,
}
import ./words

part proofs/raw

// How strongly a cell is dyed, from the weakest up.
table Stain | glyph: Str | paleness: Int {
  bare      | " "        | 100
  far       | "░"        | 35
  near      | "▒"        | 25
  soft      | "▓"        | 10
  tip       | "▌"        | 0  // A score that has set ends in this column.
  set       | "█"        | 0
}

// The bars start at `left` and are `columns` wide. `ceiling` is the highest score that was ever
// possible.
data Layout { left: Int, columns: Columns, ceiling: Points }

type Columns = Int where 1 <= it <= paint.max_width

const min_columns = 8

fn Layout.new(oven: Oven, width: Width) -> Layout {
  // No finish runs off the end of its bar.
  claim every who, score in oven.tally.scores {
    score + oven.tally.remaining.room(who) <= result.ceiling
  }

  prove every who in 0..oven.names.size {
    oven.tally.scores[who] + oven.tally.remaining.room(who)
      <= oven.opening.scores[who] + oven.opening.remaining.room(who)
  } by {
    reach_only_narrows(oven.opening, oven.tally, who)
  }

  ceiling = oven.opening.bests().max() else 0
  left = paint.name_columns(oven.names, width) + 2
  widest = max(ceiling.with_commas().size, words.ordinal(oven.names.size).size)
  Layout { left, columns: max(width - left - (2 * widest + 5), min_columns), ceiling }
}

pub fn draw(oven: Oven, width: Width) -> List<Line> {
  layout = Layout(oven, width)
  heading = "{oven.title}, RAW, with {words.outstanding(oven.tally.remaining)}"
  whole = match oven.tally.remaining {
    :pot(_) => "the points left"
    :quiz(_) => "what they can still score"
  }

  key = "█ set, ▓ there for now, ▒ takes up to half of {whole}, ░ takes more"
  paint.paragraph(heading, paint.bold, width)
    + [Line {}, Line.of("Points they could finish on", paint.faint)]
    + draw_points(oven, layout)
    + [Line {}, Line.of("Places they could finish in", paint.faint)]
    + draw_places(oven, layout)
    + paint.paragraph(key, paint.faint, width)
    + paint.name_footnotes(oven.names, layout.left - 2, width)
}

fn draw_points(oven: Oven, layout: Layout) -> List<Line> {
  var canvas = Canvas()
  for row, who in oven.tally.ranking() {
    score = oven.tally.scores[who]
    room = oven.tally.remaining.room(who)
    note = if room == 0 {
      "set on {score.with_commas()}"
    } else {
      "{score.with_commas()} to {(score + room).with_commas()}"
    }

    stains = point_stains(score, room, layout)
    draw_bar(edit canvas, row, oven, who, layout, stains, note)
  }

  canvas.lines()
}

// A bar of this score would reach into the column.
spec fn Layout.reaches(self, score: Int, column: Int) -> Bool {
  column * @ceiling < score * @columns
}

// A bar of this score would fill the column.
spec fn Layout.fills(self, score: Int, column: Int) -> Bool {
  (column + 1) * @ceiling <= score * @columns
}

// The wash is rounded outward, so that it covers every score from `score` to the best possible.
fn point_stains(score: Points, room: Points, layout: Layout) -> List<Stain> {
  claim result.size == layout.columns
  claim every column, stain in result { (stain == :set) == layout.fills(score, column) }
  claim every column, stain in result {
    if layout.ceiling > 0 { (stain != :bare) == layout.reaches(score + room, column) }
  }

  List.filled_by(layout.columns, column => {
    // These are all multiplied by the number of columns, to keep them exact.
    held = i128(score) * layout.columns
    spare = i128(room) * layout.columns
    start = i128(column) * layout.ceiling
    if start + layout.ceiling <= held {
      Stain.set
    } else if start < held + spare {
      if room == 0 { Stain.tip } else { wash_stain(start - held, spare) }
    } else {
      Stain.bare
    }
  })
}

fn wash_stain(price: i128, room: i128) -> Stain {
  if 2 * price <= room { :near } else { :far }
}

fn draw_places(oven: Oven, layout: Layout) -> List<Line> {
  var canvas = Canvas()
  draw_place_names(edit canvas, oven.names.size, layout)
  for rank, who in oven.tally.ranking() {
    row = 1 + 2 * rank
    by_place = place_stains(oven.tally, who)
    stains = spread(by_place, layout.columns)
    draw_bar(edit canvas, row, oven, who, layout, stains, place_note(by_place))
    draw_drips(edit canvas, row + 1, who, layout, stains)
  }

  canvas.lines()
}

// Returns a stain for each place, starting with first.
fn place_stains(tally: Tally, who: Size) -> List<Stain> {
  require who < tally.scores.size
  claim result.size == tally.scores.size
  claim every index, stain in result { (stain != :bare) == tally.can_finish(who, index + 1) }

  // A place is shown as set just when it's the only one left.
  claim every index, stain in result {
    (stain == :set) == (index + 1 == tally.place(who) and tally.is_certain_of(who, :whole_order))
  }

  proof set_when_one_place_is_left(tally, who)
  wash = tally.wash(who)
  var stains = wash.map(price => {
    if price is some(points) { wash_stain(points, tally.remaining.room(who)) } else { Stain.bare }
  })

  stains[tally.place(who) - 1] = if wash.count(price => price is not none) == 1 {
    :set
  } else {
    :soft
  }

  stains
}

spec fn is_stained_between(by_place: [Stain], first: Int, last: Int) -> Bool {
  every index, stain in by_place {
    if index == first or index == last {
      stain != :bare
    } else {
      first < index < last or stain == :bare
    }
  }
}

fn place_note(by_place: [Stain]) -> Text {
  // It names the first and the last place that's stained.
  claim every from in 0..by_place.size {
    every to in from..by_place.size {
      if is_stained_between(by_place, from, to) {
        result
          == if from == to {
            "{words.ordinal(from + 1)}, set"
          } else {
            "{words.ordinal(from + 1)} to {words.ordinal(to + 1)}"
          }
      }
    }
  }

  best = by_place.find_where(stain => stain != :bare) else panic("everyone has a place")
  worst = by_place.find_last_where(stain => stain != :bare) else panic("everyone has a place")
  first = words.ordinal(best + 1)
  if best == worst { "{first}, set" } else { "{first} to {words.ordinal(worst + 1)}" }
}

// The column is the one in which the place's share of the bar starts, or lies inside that share.
spec fn shows(column: Int, columns: Int, index: Int, places: Int) -> Bool {
  index * columns < (column + 1) * places
    and (column * places <= index * columns or (column + 1) * places <= (index + 1) * columns)
}

// Returns the columns that show the place at `index`, as a start and an end. When there are more
// places than columns, neighbors share one.
fn span(index: Int, places: Int, columns: Columns) -> (Int, Int) {
  require 0 <= index < places

  // Every place has a column, however many there are.
  claim 0 <= result.0 < result.1 <= columns
  claim every column in 0..columns {
    (result.0 <= column < result.1) == shows(column, columns, index, places)
  }

  start = index * columns / places
  (start, max((index + 1) * columns / places, start + 1))
}

// Turns a stain for each place into one for each column. A shared column shows the strongest.
fn spread(by_place: [Stain], columns: Columns) -> List<Stain> {
  claim result.size == columns
  claim every column, stain in result {
    (stain != :bare) == any index in 0..by_place.size {
      by_place[index] != :bare and shows(column, columns, index, by_place.size)
    }
  }

  var stains = List.filled(columns, Stain.bare)
  for index, stain in by_place {
    (start, end) = span(index, by_place.size, columns)
    for column in start..end {
      if Int(stain) > Int(stains[column]) { stains[column] = stain }
    }
  }

  stains
}

// Names as many places as there's room for.
fn draw_place_names(edit canvas: Canvas, places: Int, layout: Layout) {
  var free_from = 0
  for index in 0..places {
    (start, end) = span(index, places, layout.columns)
    name = words.ordinal(index + 1)
    column = start + max(end - start - name.size, 0) / 2
    if column >= free_from {
      canvas.put(layout.left + column, 0, name, paint.plain)
      free_from = column + name.size + 1
    }
  }
}

fn draw_bar(
  edit canvas: Canvas,
  row: Int,
  oven: Oven,
  who: Size,
  layout: Layout,
  stains: [Stain],
  note: Str,
) {
  dye = paint.dye_of(who)
  canvas.put(0, row, paint.name_label(oven.names, who, layout.left - 2), dye.bold_ink())
  for column, stain in stains {
    canvas.put(layout.left + column, row, stain.glyph, dye.paled(stain.paleness).ink())
  }

  canvas.put(layout.left + layout.columns + 1, row, note, paint.plain)
}

const drips: List<Text> = ["╵", "·", "╎", "'"]

// Whatever hasn't set drips onto the row below, in about one column of five.
fn draw_drips(edit canvas: Canvas, row: Int, who: Size, layout: Layout, stains: [Stain]) {
  var spatter = random.new(u64(who))
  for column, stain in stains {
    scatter = spatter.below(5 * drips.size)
    glyph = if stain is :bare | :set or scatter >= drips.size { " " } else { drips[scatter][..] }
    canvas.put(layout.left + column, row, glyph, paint.dye_of(who).paled(Stain.near.paleness).ink())
  }
}
