// The command: it passes typed lines to a session, and prints the replies.
import cli
import colors { ColorSupport }
import io
import terminal
import extra/tui
import ./page { Page }
import ./paint { Width }
import ./session { Session }

// Cooks a vote or a contest in an earth oven. Run it, and answer the aunties.
data Options {
  demo: Bool,           // play a made-up contest
  width: Width?,        // draw N columns wide, and not as wide as the terminal
  color: When = :auto,  // whether to print in color
}

type When = auto | always | off

Options is cli.Cli { color as "--color" }

fn palette(when: When) -> ColorSupport {
  match when {
    :auto => terminal.palette(:output)
    :always => :ansi256
    :off => :plain
  }
}

// The terminal is measured for each page, since it may have been resized.
fn new_page(options: Options) -> Page {
  if options.width is some(width) { return Page(width) }
  :ok(columns, _) = Terminal.size(:output) else return Page(80)
  Page(columns.clamp(paint.min_width, paint.max_width))
}

fn print(page: Page, colors: ColorSupport) {
  for line in page.lines { Console.print(tui.format_runs(line.runs, colors)) }
}

// Returns the numbers of the lines that were refused after a quiz was buried.
fn converse(options: Options) -> List<Int> {
  colors = palette(options.color)
  var input = io.stdin(), page = new_page(options)
  var session = Session.open(options.demo, edit page)
  print(page, colors)

  var line_number = 0, refused = List<Int>()
  while not session.is_over {
    typed = input.read_line()
    line_number += 1
    page = new_page(options)
    if typed is some(line) { session.hear(line, edit page) } else { session.close(edit page) }
    if page.is_refusal and session.has_buried_quiz() { refused.push(line_number) }
    print(page, colors)
  }

  refused
}

fn main() -> u8 {
  options = cli.read<Options>("aunties") catch e { return cli.report(e) }
  refused = converse(options) catch e { return io.report(2, "aunties: {e}") }
  if refused.is_empty() or Terminal.is_terminal(:input) { return 0 }

  // Nobody was there to type those sheets again, so later ones may have taken their places.
  io.print_error(
    "aunties: {refused.size.with_noun("line was", "lines were")} refused, and the first was line "
      + "{refused[0]}. Sheets may be missing or in the wrong round."
  )
  1
}
