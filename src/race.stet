// How the contest went: a ribbon for each contestant that weaves through the order from step to
// step, with the lead changes marked above and the thumbprints below.
import unicode
import extra/tui { Style }
import ./aunties { Auntie }
import ./oven { Date, Oven }
import ./paint { Canvas, Dye, Line, Width }
import ./story { LeadChange }
import ./words

// The ribbons are drawn in pixels that are half a row high. A lane is a ribbon and the gap below
// it.
const lane_pixels = 4
const ribbon_pixels = 2

// The ribbons run straight for this many columns at each end.
const margin = 3
const min_leg_columns = 7
const min_label_columns = 3

// The ribbons show the order at `legs + 1` stops. That's after every step if there's room, and
// otherwise after evenly spaced ones.
data Track { columns: Int, steps: Size, legs: Size }

fn Track.new(columns: Int, steps: Size) -> Track {
  Track { columns, steps, legs: min(steps, (columns - 2 * margin - 1) / min_leg_columns) }
}

fn Track.steps_at(self, stop: Size) -> Size {
  if stop == 0 { 0 } else { stop * @steps / @legs }
}

fn Track.column_of(self, steps: Size) -> Int {
  if steps == 0 { margin } else { margin + steps * (@columns - 2 * margin - 1) / @steps }
}

fn Track.column_on(self, date: Date) -> Int {
  match date {
    :start => @column_of(0)
    :after_result(steps) | :after_round(steps) => @column_of(steps)
    :during_round(round) => (@column_of(round - 1) + @column_of(round)) / 2
  }
}

pub fn draw(oven: Oven, width: Width) -> List<Line> {
  name_columns = paint.name_columns(oven.names, width)
  track = Track(width - name_columns - 1, story.steps(oven))
  stops = lanes_at_stops(oven, track)
  changes = story.lead_changes(oven)
  bottom = 2 * oven.names.size

  var canvas = Canvas()
  for change in changes {
    canvas.put(track.column_of(change.step), 0, "▼", paint.dye_of(change.to).ink())
  }

  draw_thumbprints(edit canvas, bottom, oven, track)
  draw_ribbons(edit canvas, weave(stops, track), oven.names)
  for who, lane in stops[track.legs] {
    name = paint.name_label(oven.names, who, name_columns)
    canvas.put(track.columns + 1, 1 + 2 * lane, name, paint.dye_of(who).bold_ink())
  }

  draw_axis(edit canvas, bottom + 1, track)
  canvas.lines()
    + paint.paragraph(key(oven), paint.faint, width)
    + [Line {}]
    + narrate(oven, changes, width)
}

fn key(oven: Oven) -> Text {
  stops = match oven.tally.remaining {
    :pot(_) => "result"
    :quiz(quiz) if quiz.is_part_marked() => "round, with round {quiz.rounds_begun()} as it stands"
    :quiz(_) => "round"
  }

  "The order after each numbered {stops}. Those who are level keep their lanes."
}

// Returns each contestant's lane at each stop. Those who are level stay in the order that they
// were in, so that ribbons only cross when someone is passed.
fn lanes_at_stops(oven: Oven, track: Track) -> List<List<Int>> {
  var stops = List<List<Int>>(), order = oven.opening.ranking()
  story.replay(oven, (steps, tally) => {
    order.sort_by(who => -tally.scores[who])
    if stops.size <= track.legs and steps == track.steps_at(stops.size) {
      var lanes = List.filled(order.size, 0)
      for lane, who in order { lanes[who] = lane }
      stops.push(lanes)
    }
  })

  stops
}

// Returns the top pixel of a ribbon in each column, easing from each stop to the next.
fn path(stops: [List<Int>], who: Size, track: Track) -> List<Int> {
  var tops = List.filled(margin, stops[0][who] * lane_pixels)
  for leg in 0..track.legs {
    from = stops[leg][who] * lane_pixels
    drop = stops[leg + 1][who] * lane_pixels - from
    length = track.column_of(track.steps_at(leg + 1)) - tops.size
    for column in 0..length {
      eased = drop * column * column * (3 * length - 2 * column)
      whole = length * length * length
      tops.push(from + (2 * eased + whole).floor_div(2 * whole))
    }
  }

  tops.grow_to(track.columns, stops[track.legs][who] * lane_pixels)
  tops
}

// Returns rows of pixels, each with whose ribbon is there. A better finisher's passes in front.
fn weave(stops: [List<Int>], track: Track) -> List<List<Size?>> {
  final_lanes = stops[track.legs]
  height = (final_lanes.size - 1) * lane_pixels + ribbon_pixels
  var pixels = List.filled(height, List<Size?>.filled(track.columns, none))
  for who in List.filled_by(final_lanes.size, at => Size(at)).sorted_by(at => -final_lanes[at]) {
    tops = path(stops, who, track)
    for column, top in tops {
      // On a steep stretch, the ribbon reaches back to join the column before.
      before = tops[max(column - 1, 0)]
      for y in min(top, before + ribbon_pixels)..max(top + ribbon_pixels, before) {
        pixels[y][column] = who
      }
    }
  }

  pixels
}

fn draw_ribbons(edit canvas: Canvas, pixels: [List<Size?>], names: [Text]) {
  for index, rows in pixels.chunks(2).list() {
    halves = List.filled_by(rows[0].size, column => (rows[0][column], rows[1][column]))
    var column = 0
    for run in halves.chunks_by(pair => pair) {
      (upper, lower) = run[0]
      if glyph(upper, lower) is some((text, style)) {
        canvas.put(column, 1 + index, text.repeat(run.size), style)
      }

      if upper is some(who) and lower == who and run.size >= min_label_columns {
        draw_label(edit canvas, column, 1 + index, run.size, names[who], paint.dye_of(who))
      }

      column += run.size
    }
  }
}

// Returns how to draw a cell that has these ribbons in its upper and lower halves.
fn glyph(upper: Size?, lower: Size?) -> (Text, Style)? {
  match (upper, lower) {
    (none, none) => none
    (some(who), none) => ("▀", paint.dye_of(who).ink())
    (none, some(who)) => ("▄", paint.dye_of(who).ink())
    (some(who), some(other)) if who == other => ("█", paint.dye_of(who).ink())
    (some(who), some(other)) =>
      ("▀", Style { color: paint.dye_of(who).color(), background: paint.dye_of(other).color() })
  }
}

// Writes as much of the name as fits on a level stretch, so that it can be followed without color.
fn draw_label(edit canvas: Canvas, left: Int, row: Int, columns: Int, name: Str, dye: Dye) {
  label = unicode.truncate(name, columns)
  style = Style { color: :black, background: dye.color() }
  canvas.put(left + (columns - paint.width_of(label)) / 2, row, label, style)
}

// A thumbprint sits under the ribbons, and its smear runs up between them.
fn draw_thumbprints(edit canvas: Canvas, bottom: Int, oven: Oven, track: Track) {
  columns = Set.of(oven.peeks.map(peek => track.column_on(peek.date)))
  for column in columns {
    for row in 1..bottom { canvas.put(column, row, "┊", paint.earth.ink()) }
    canvas.put(column - 2, bottom, "(( ))", paint.earth.bold_ink())
  }

  // The centers go on last, so that a print can't hide its neighbor.
  for column in columns { canvas.put(column, bottom, "@", paint.earth.bold_ink()) }
}

// Returns what the axis says under a stop, and the column in which that starts.
fn Track.label_at(self, stop: Size) -> (Text, Int) {
  steps = @steps_at(stop)
  label = if steps == 0 { "start" } else { "{steps}" }
  (label, @column_of(steps) - label.size / 2)
}

// Labels the first and the last stop, and those between whose labels wouldn't touch another.
fn draw_axis(edit canvas: Canvas, row: Int, track: Track) {
  (_, last_left) = track.label_at(track.legs)
  var free_from = 0
  for stop in 0..=track.legs {
    (label, left) = track.label_at(stop)
    if stop == track.legs or (free_from <= left and left + label.size < last_left) {
      canvas.put(left, row, label, paint.faint)
      free_from = left + label.size + 1
    }
  }
}

// Tells of each lead change, and then of each nod.
fn narrate(oven: Oven, changes: [LeadChange], width: Width) -> List<Line> {
  var lines = List<Line>()
  for change in changes {
    name = oven.names[change.to]
    deed = if change.from is some(who) { "took the lead from {oven.names[who]}" } else { "led" }
    sentence = "▼ {name} {deed} {words.moment(story.date_of_step(oven, change.step))}."
    lines += paint.paragraph(sentence, paint.dye_of(change.to).ink(), width)
  }

  if changes.is_empty() {
    lines.push(Line.of("Nobody was ever in front alone.", paint.plain))
  }

  lines.push(Line {})
  for nod in oven.nods {
    auntie = Auntie.watching(nod.question)
    out = if nod.remaining is :pot(points) { ", with {words.points(points)} out" } else { "" }
    sentence = "{auntie.title} knew {auntie.subject()} {words.moment(nod.date)}{out}."
    lines += paint.paragraph(sentence, auntie.dye.ink(), width)
  }

  lines
}
