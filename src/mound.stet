// The buried chart. It shows how far the cooking has gone, and nothing of the scores.
import random
import ./aunties { Auntie }
import ./oven { Oven }
import ./paint { Canvas, Dye, Line, Width }
import ./words

const steam = Dye { red: 170, green: 185, blue: 200 }
const stone = Dye { red: 235, green: 105, blue: 45 }

const steam_rows = 3
const mound_width = 36
const status_width = 32

pub fn draw(oven: Oven, width: Width) -> List<Line> {
  var canvas = Canvas()
  draw_steam(edit canvas, oven)
  canvas.put(11, steam_rows, "▄▄▄▄██████▄▄▄▄", paint.earth.ink())
  canvas.put(5, steam_rows + 1, "▄▄▄███▓██████▓████▓████▄▄▄", paint.earth.ink())
  canvas.put(1, steam_rows + 2, "<<<<<<<<<<<<<<<<<>>>>>>>>>>>>>>>>>", paint.leaf.bold_ink())
  canvas.put(5, steam_rows + 3, "oOoOOoOoOOooOoOOoOoOOoOoOo", stone.ink())

  if width >= mound_width + 3 + status_width {
    draw_status(edit canvas, mound_width + 3, steam_rows, oven)
  } else {
    draw_status(edit canvas, 1, steam_rows + 4, oven)
  }

  canvas.lines()
}

// More wisps rise as the points come in, and they drift with each result.
fn draw_steam(edit canvas: Canvas, oven: Oven) {
  var drift = random.new(u64(oven.results.size))
  var vents: List<Int> = [5, 8, 11, 14, 17, 20, 23, 26, 29]
  drift.shuffle(edit vents)
  for vent in vents[..2 + oven.progress(vents.size - 2)] {
    curl = drift.below(2)
    height = 1 + drift.below(2) + oven.progress(2)
    for rise in 0..min(height, steam_rows) {
      lean = (curl + rise) % 2
      canvas.put(vent + lean, steam_rows - 1 - rise, if lean == 0 { "(" } else { ")" }, steam.ink())
    }
  }
}

fn draw_status(edit canvas: Canvas, column: Int, row: Int, oven: Oven) {
  heading = match oven.tally.remaining {
    :pot(_) => words.outstanding(oven.tally.remaining)
    :quiz(quiz) if quiz.is_over() => "Every round is marked"
    :quiz(quiz) => "Round {words.open_round(quiz)}"
  }

  canvas.put(column, row, heading, paint.bold)
  for index, auntie in Auntie.all {
    (state, style) = if oven.has_nod(auntie.watches) {
      ("done", auntie.dye.bold_ink())
    } else {
      ("cooking", paint.faint)
    }

    canvas.put(column, row + 1 + index, "{auntie.subject().pad_end(17)}{state}", style)
  }
}
