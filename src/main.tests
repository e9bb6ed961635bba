// These tests run the real main on a simulated machine.
import server/scenarios { becomes_true, run_command, start_command }

fn with_tool(scene: fn()) { scenarios.run(main, autostart: false, scene) }

test "it answers each line as it's typed" with scenarios {
  with_tool(() => {
    process = start_command("")
    process.type_text("Pudding\nTrifle, Pie, Jelly, Cake\n5\nPie 3\n")
    expect becomes_true(1s, () => process.stdout().contains("When! The winner is Pie."))
    process.type_text("quit\n")
    expect process.wait_for_exit(1s) == 0
  })
}

test "it says goodbye when the input ends" with scenarios {
  with_tool(() => {
    run = run_command("", input: "Pudding\nTrifle, Pie\n5")
    expect run.exit_code == 0 and run.stderr == ""
    expect run.stdout.contains("Leaving with 5 points still out?")
  })
}

test "color is for a terminal, unless it's asked for" with scenarios {
  with_tool(() => {
    expect not run_command("").stdout.contains("\u{1b}")
    expect run_command("--color always").stdout.contains("\u{1b}[")
  })
}

test "options are checked" with scenarios {
  with_tool(() => {
    expect run_command("--width 39").exit_code == 2
    expect run_command("--help").stdout.contains("usage")
  })
}

test "the made-up contest plays through to the feast, and ends" with scenarios {
  with_tool(() => {
    process = start_command("--demo")
    process.type_text("\n".repeat(12))
    expect process.wait_for_exit(1s) == 0
    expect process.stdout().count("F E A S T") == 1
  })
}

const quiz_with_typo = "Quiz\nAna, Ben\n1 round of 20, 1 round of 5\nAna 10\nBne 20\nAna 0\nBen 1\n"

test "a piped quiz with a typo carries on, and ends with a warning" with scenarios {
  with_tool(() => {
    run = run_command("", input: quiz_with_typo + each("", "quit\n"))
    expect run.exit_code == 1 and run.stdout.contains("The winner is Ana.")
    expect run.stderr
      == "aunties: 2 lines were refused, and the first was line 5. "
        + "Sheets may be missing or in the wrong round.\n"
  })
}

test "without the typo, it ends well" with scenarios {
  with_tool(() => {
    run = run_command("", input: quiz_with_typo.replace("Bne", "Ben"))
    expect run.exit_code == 0 and run.stderr == "" and run.stdout.contains("The winner is Ben.")
  })
}

test "a typo in a piped pot gets no warning" with scenarios {
  with_tool(() => {
    run = run_command("", input: "Pudding\nPie, Jelly\n9\nPei 2\nPie 5\n")
    expect run.exit_code == 0 and run.stderr == "" and run.stdout.contains("The winner is Pie.")
  })
}

test "the warning goes by where the lines come from, and not where the replies go" with scenarios {
  with_tool(() => {
    typing = start_command("", has_piped_output: each(false, true), has_terminal: true)
    typing.type_text(quiz_with_typo + "quit\n")
    expect typing.wait_for_exit(1s) == 0 and typing.stderr() == ""
    expect not typing.terminal_output().contains("were refused")

    piping = start_command("", piped_input: quiz_with_typo.bytes, has_terminal: true)
    expect piping.wait_for_exit(1s) == 1
  })
}

// A line of each kind, for a long quiz between Ana and Ben, or a large pot.
table Typing   | line: Str                 | is_refused_in_quiz: Bool {
  round        | "Ana 1, Ben 1"            | false
  blank        | ""                        | false
  ask          | "ask"                     | false
  help         | "help"                    | false
  peek         | "peek Joe"                | false
  undo         | "undo"                    | false
  unknown_name | "Bne 1"                   | true
  bare_name    | "Ana"                     | true
  not_points   | "Ana -1"                  | true
  too_large    | "Ana 9999999999999999999" | true
  over_limit   | "Ana 1000"                | true
  second_sheet | "Ana 1, Ana 1"            | true
  unclaimed    | "nobody 1"                | true
  crowded_peek | "peek Joe, Ana 1"         | true
  unclear_peek | "peek 7"                  | true
  crowded_undo | "undo 2"                  | true
  grit         | "Ana\u{1b} 1"             | true
}

type Typings = List<Typing> where it.size <= 8

test "a piped contest ends with a warning just when a buried quiz refused a line" (
  typings: Typings,
  is_quiz: Bool,
  quits: Bool,
) with scenarios {
  // Two of the opening answers are refused, and one is blank.
  var lines: List<Text> = ["Quiz", "Ana", "", "Ana, Ben", "0 rounds"]
  lines.push(if is_quiz { "99 rounds of 5" } else { "500" })
  var refused = List<Int>(), undoable = 0
  for typing in typings {
    lines.push(typing.line)
    if typing.is_refused_in_quiz or (typing == :undo and undoable == 0) { refused.push(lines.size) }
    undoable = match typing {
      :round => undoable + 1
      :undo => max(undoable - 1, 0)
      :peek => 0
      else => undoable
    }
  }

  if quits { lines += ["quit", "Bne 1"] }
  with_tool(() => {
    run = run_command("", input: lines.join("\n"))
    if is_quiz and refused.first() is some(first) {
      expect run.exit_code == 1 and run.stderr.lines().size == 1
      expect run.stderr.contains(" {refused.size} line") and run.stderr.contains(" line {first}.")
    } else {
      expect run.exit_code == 0 and run.stderr == ""
    }
  })
}

test "exit leaves before the contest is buried" with scenarios {
  with_tool(() => {
    run = run_command("", input: "Vote\nAna, Ben\nEXIT\n9\n")
    expect run.exit_code == 0 and run.stdout.contains("Auntie Sina:     Off you go, then.")
    expect not run.stdout.contains("goes onto the hot stones")
  })
}

test "a line may end in a carriage return and a line feed" with scenarios {
  with_tool(() => {
    input = "Quiz\nAna, Ben\n1 round of 5\nAna 5\nBen 2\n"
    run = run_command("", input: input.replace("\n", "\r\n"))
    expect run == run_command("", input: input)
    expect run.exit_code == 0 and run.stdout.contains("The winner is Ana.")
    expect run.stdout.contains("Old Auntie Losa: Every sheet is in.")
  })
}

test "a byte that isn't text is refused, and counts toward a quiz's warning" with scenarios {
  with_tool(() => {
    input = concat(["Quiz\nAna, Ben\n2 rounds of 5\nAna ", [0xff]])
    process = start_command("", piped_input: input)
    expect process.wait_for_exit(1s) == 1
    expect process.stdout().contains("Auntie Sina:     There's grit in that line.")
    expect process.stdout().contains("Old Auntie Losa: Leaving with round 1 of 2 still open?")
    expect process.stderr().contains("1 line was refused, and the first was line 4.")
  })
}
