// Styled lines of text, and a canvas to draw them on.
import unicode
import extra/tui { Run, Style }
import unicode/wrapping

pub data Line { runs: List<Run> = [] }

// The columns that there are to draw in.
pub const min_width = 40
pub const max_width = 10_000
pub type Width = Int where min_width <= it <= max_width

pub const plain = Style {}
pub const bold = Style { bold: true }
pub const faint = Style { dim: true }

pub data Dye { red: u8, green: u8, blue: u8 }

pub const earth = Dye { red: 175, green: 120, blue: 65 }
pub const leaf = Dye { red: 70, green: 160, blue: 70 }

const contestant_dyes: List<Dye> = [
  Dye { red: 230, green: 70, blue: 70 },
  Dye { red: 50, green: 140, blue: 230 },
  Dye { red: 235, green: 175, blue: 20 },
  Dye { red: 160, green: 95, blue: 220 },
  Dye { red: 45, green: 175, blue: 100 },
  Dye { red: 240, green: 120, blue: 35 },
  Dye { red: 230, green: 95, blue: 175 },
  Dye { red: 25, green: 180, blue: 195 },
  Dye { red: 150, green: 175, blue: 45 },
  Dye { red: 170, green: 120, blue: 85 },
]

pub fn dye_of(who: Size) -> Dye { contestant_dyes[who % contestant_dyes.size] }

// Mixes in this percentage of white.
pub fn Dye.paled(self, percent: Int) -> Dye {
  require 0 <= percent <= 100

  Dye { red: pale(@red, percent), green: pale(@green, percent), blue: pale(@blue, percent) }
}

fn pale(channel: u8, percent: Int) -> u8 { u8(channel + (255 - Int(channel)) * percent / 100) }

pub fn Dye.color(self) -> tui.Color { :rgb(@red, @green, @blue) }

pub fn Dye.ink(self) -> Style { Style { color: @color() } }

pub fn Dye.bold_ink(self) -> Style { Style { color: @color(), bold: true } }

pub fn width_of(text: Str) -> Int { unicode.display_width(text) }

// Returns the columns to give a list of names. Longer ones are cut, to leave room for the chart.
pub fn name_columns(names: [Text], width: Width) -> Int {
  min(names.map(name => width_of(name)).max() else 0, width / 4)
}

// Fits a contestant's name into so many columns. Two that are cut could look the same, so each
// gets the number of its footnote.
pub fn name_label(names: [Text], who: Size, columns: Int) -> Text {
  unicode.truncate(names[who], columns, "…{footnote_mark(who)}")
}

// Gives in full the names that don't fit in so many columns, after a blank line.
pub fn name_footnotes(names: [Text], columns: Int, width: Width) -> List<Line> {
  var lines = List<Line>()
  for who, name in names {
    if width_of(name) > columns {
      lines += paragraph("{footnote_mark(who)} {name}", dye_of(who).ink(), width)
    }
  }

  if lines.is_empty() { [] } else { [Line {}] + lines }
}

fn footnote_mark(who: Size) -> Text { "[{who + 1}]" }

pub fn Line.of(text: Str, style: Style) -> Line { Line { runs: [Run { text, style }] } }

pub fn Line.text(self) -> Text { @runs.map(run => run.text).join("") }

// Breaks text at its spaces, and inside any word that's too wide for a row.
pub fn wrap(text: Str, width: Int) -> List<Text> {
  var rows = List<Text>()
  for wrapped in wrapping.at_spaces(text, F64(width), word => F64(width_of(word))) {
    var row = "", used = 0
    for glyph in unicode.graphemes(wrapped) {
      if used + width_of(glyph) > width {
        rows.push(replace(edit row, ""))
        used = 0
      }

      row.add(glyph)
      used += width_of(glyph)
    }

    rows.push(row)
  }

  rows
}

pub fn paragraph(text: Str, style: Style, width: Int) -> List<Line> {
  wrap(text, width).map(row => Line.of(row, style))
}

// A wide character is in its first cell, and the cell after it is empty.
data Cell { glyph: Text = " ", style: Style = plain }

// A grid that grows to hold whatever is put on it.
pub type Canvas { rows: List<List<Cell>> }

pub fn Canvas.new() -> Canvas { Canvas { rows: [] } }

pub fn Canvas.put(edit self, column: Int, row: Int, text: Str, style: Style) {
  require column >= 0 and row >= 0

  if row >= @rows.size { @rows.grow_to(row + 1, []) }
  edit cells = @rows[row]
  var at = column
  for glyph in unicode.graphemes(text) {
    end = at + width_of(glyph)
    if end > cells.size { cells.grow_to(end, Cell {}) }
    for covered in at..end {
      cells[covered] = Cell { glyph: if covered == at { glyph } else { "" }, style }
    }

    at = end
  }
}

// Returns the rows, without spaces at their ends.
pub fn Canvas.lines(self) -> List<Line> {
  @rows.map(cells => {
    end = (cells.find_last_where(cell => cell.glyph != " ") else -1) + 1
    var runs = List<Run>()
    for cell in cells[..end] {
      if edit runs.last() is some(run) and run.style == cell.style {
        run.text.add(cell.glyph)
      } else {
        runs.push(Run { text: cell.glyph, style: cell.style })
      }
    }

    Line { runs }
  })
}

test "text wraps at spaces, or inside a word that's too wide" {
  expect wrap("hot stones and leaves", 10) == ["hot stones", "and leaves"]
  expect wrap("a 芋芋芋芋", 5) == ["a", "芋芋", "芋芋"]
}

test "a canvas counts a wide character as two columns" {
  var canvas = Canvas()
  canvas.put(0, 1, "芋", bold)
  canvas.put(3, 1, "taro  ", plain)
  expect canvas.lines().map(line => line.text()) == ["", "芋 taro"]
}
