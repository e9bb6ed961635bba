// A quiz's score table, for the teams to check their marks.
import ./oven { Oven }
import ./paint { Canvas, Line, Width }
import ./quiz { Quiz }

// It has a cell for each contestant, in the order that they were entered.
data Column { heading: Text, cells: List<Text> }

const gap = 2

fn Column.width(self) -> Int {
  max(@heading.size, @cells.map(cell => cell.size).max() else 0)
}

pub fn draw(oven: Oven, quiz: Quiz, width: Width) -> List<Line> {
  name_columns = paint.name_columns(oven.names, width)
  var lines = List<Line>()
  for block in blocks(columns(oven, quiz), width - name_columns) {
    if not lines.is_empty() { lines.push(Line {}) }
    lines += draw_block(oven, block, name_columns)
  }

  lines + paint.name_footnotes(oven.names, name_columns, width)
}

fn columns(oven: Oven, quiz: Quiz) -> List<Column> {
  var all = List<Column>()
  if oven.opening.scores.any(score => score > 0) {
    all.push(Column { heading: "Start", cells: oven.opening.scores.map(n => n.with_commas()) })
  }

  for played in 0..quiz.rounds_begun() {
    cells = quiz.sheets.map(own => own.get(played).map(points => points.with_commas()) else "-")
    all.push(Column { heading: "R{played + 1}", cells })
  }

  all + [Column { heading: "Total", cells: oven.tally.scores.map(n => n.with_commas()) }]
}

// Groups the columns so that each group fits in `room`. One that's too wide by itself runs over.
fn blocks(all: [Column], room: Int) -> List<List<Column>> {
  // No column is left out, repeated or moved.
  claim result.flat_map(block => block) == all

  var found = List<List<Column>>(), used = 0
  for at, column in all {
    invariant found.flat_map(block => block) == all[..at]

    needed = gap + column.width()
    if edit found.last() is some(block) and used + needed <= room {
      block.push(column)
      used += needed
    } else {
      found.push([column])
      used = needed
    }
  }

  found
}

fn draw_block(oven: Oven, block: [Column], name_columns: Int) -> List<Line> {
  ranking = oven.tally.ranking()
  var canvas = Canvas(), right = name_columns
  for rank, who in ranking {
    name = paint.name_label(oven.names, who, name_columns)
    canvas.put(0, 1 + rank, name, paint.dye_of(who).bold_ink())
  }

  for column in block {
    right += gap + column.width()
    canvas.put(right - column.heading.size, 0, column.heading, paint.faint)
    for rank, who in ranking {
      canvas.put(right - column.cells[who].size, 1 + rank, column.cells[who], paint.plain)
    }
  }

  canvas.lines()
}
