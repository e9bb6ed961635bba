// The chart that's served once the whole order is set.
import unicode
import extra/tui { Style }
import ./marks
import ./oven { Oven }
import ./paint { Canvas, Dye, Line, Width }
import ./race
import ./words

pub fn draw(oven: Oven, width: Width) -> List<Line> {
  proved require oven.tally.is_certain(:whole_order)
  require oven.is_cooked()

  peeling_leaves(oven.title, width)
    + bars(oven, width)
    + score_table(oven, width)
    + course("LEAD CHANGES", race.draw(oven, width), width)
    + course("RIBBONS", cards(rosettes(oven), width), width)
    + course("THUMBPRINTS", thumbprints(oven, width), width)
    + [Line {}, leaf_row(width)]
}

fn course(name: Str, lines: [Line], width: Width) -> List<Line> {
  [Line {}, Line.of(unicode.pad_end("── {name} ", width, '─'), paint.bold), Line {}] + lines
}

fn score_table(oven: Oven, width: Width) -> List<Line> {
  :quiz(quiz) = oven.tally.remaining else return []
  course("SCORE TABLE", marks.draw(oven, quiz, width), width)
}

fn leaf_row(width: Width) -> Line {
  Line.of("<".repeat(width / 2) + ">".repeat(width - width / 2), paint.leaf.bold_ink())
}

// On each row the leaves have been pulled further back, and the last of the steam gets out.
fn peeling_leaves(title: Str, width: Width) -> List<Line> {
  var canvas = Canvas()
  for row, inside in ["(   )   (", ")   (   )   (   )", "T H E   F E A S T", title] {
    length = (4 - row) * width / 10 - 3
    canvas.put(0, row, "<".repeat(length) + "╯", paint.leaf.bold_ink())
    canvas.put(width - length - 1, row, "╰" + ">".repeat(length), paint.leaf.bold_ink())
    put_centered(edit canvas, length + 1, width - 2 * length - 2, row, inside, paint.bold)
  }

  [leaf_row(width)] + canvas.lines()
}

fn put_centered(edit canvas: Canvas, left: Int, columns: Int, row: Int, text: Str, style: Style) {
  shown = unicode.truncate(text, columns)
  canvas.put(left + (columns - paint.width_of(shown)) / 2, row, shown, style)
}

const eighths: List<Text> = ["", "▏", "▎", "▍", "▌", "▋", "▊", "▉"]

// The winner's bar and score reach the right edge.
pub fn bars(oven: Oven, width: Width) -> List<Line> {
  proved require oven.tally.is_certain(:whole_order)

  top = oven.tally.scores.max() else 0
  place_columns = words.ordinal(oven.names.size).size + 1
  name_columns = paint.name_columns(oven.names, width)
  left = place_columns + name_columns + 2
  columns = max(width - left - top.with_commas().size - 1, 1)

  var canvas = Canvas()
  for rank, who in oven.tally.ranking() {
    row = 2 * rank
    score = oven.tally.scores[who]
    dye = paint.dye_of(who)
    length = if top == 0 { 0 } else { Int(i128(score) * columns * 8 / top) }
    bar = "█".repeat(length / 8) + eighths[length % 8]
    canvas.put(0, row, words.ordinal(oven.tally.place(who)), paint.bold)
    canvas.put(place_columns, row, paint.name_label(oven.names, who, name_columns), dye.bold_ink())
    canvas.put(left, row, bar, dye.ink())
    canvas.put(left + paint.width_of(bar) + 1, row, score.with_commas(), paint.bold)
  }

  footnotes = paint.name_footnotes(oven.names, name_columns, width)
  course("BARS", canvas.lines() + footnotes, width) + note_on_remaining(oven, width)
}

fn note_on_remaining(oven: Oven, width: Width) -> List<Line> {
  note = match oven.tally.remaining {
    :pot(0) => return []
    :pot(points) => "The {words.points(points)} still out can't change anyone's place."
    :quiz(quiz) if quiz.is_over() => return []
    :quiz(quiz) => "Round {words.open_round(quiz)} is open, but no sheet can change anyone's place."
  }

  [Line {}] + paint.paragraph(note, paint.faint, width)
}

// A small picture with a caption.
data Card { picture: List<Text>, dye: Dye, caption: List<Text> }

const card_columns = 20

// Deals the cards out across the width, in as many rows as they need.
fn cards(all: [Card], width: Width) -> List<Line> {
  var lines = List<Line>()
  for dealt in all.chunks(width / card_columns) {
    var canvas = Canvas()
    columns = width / dealt.size
    for index, card in dealt {
      caption = card.caption.flat_map(text => paint.wrap(text, columns - 1))
      for row, text in card.picture + caption {
        style = if row < card.picture.size { card.dye.bold_ink() } else { paint.plain }
        put_centered(edit canvas, index * columns, columns - 1, row, text, style)
      }
    }

    if not lines.is_empty() { lines.push(Line {}) }
    lines += canvas.lines()
  }

  lines
}

// Gold, silver and bronze.
const medals: List<Dye> = [
  Dye { red: 235, green: 185, blue: 30 },
  Dye { red: 160, green: 170, blue: 185 },
  Dye { red: 195, green: 120, blue: 60 },
]

fn rosettes(oven: Oven) -> List<Card> {
  // Each of the top three gets one, with their own name and the place that they hold.
  spec top = oven.tally.within(3)
  claim result.size == top.size
  claim every index, who in top {
    held = oven.tally.place(who)
    result[index].caption == [oven.names[who]]
      and result[index].picture[1] == "(  {words.ordinal(held)}  )"
      and result[index].dye == medals[held - 1]
  }

  oven.tally.within(3).map(who => {
    place = oven.tally.place(who)
    Card {
      picture: [".-***-.", "(  {words.ordinal(place)}  )", "'-***-'", `// \\`, `//   \\`],
      dye: medals[place - 1],
      caption: [oven.names[who]],
    }
  })
}

fn thumbprints(oven: Oven, width: Width) -> List<Line> {
  if oven.peeks.is_empty() {
    return paint.paragraph("None. The aunties find this suspicious.", paint.plain, width)
  }

  prints = oven.peeks.map(peek => Card {
    picture: [".-=-.", `//.-.\\`, "|((@))|", `\\'-'//`],
    dye: paint.earth,
    caption: [peek.by else "Somebody", words.moment(peek.date)],
  })

  cards(prints, width)
}
