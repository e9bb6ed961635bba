// These tests run the real main on a simulated machine.
import server/scenarios { becomes_true, run_command, start_command }

fn with_tool(scene: fn()) { scenarios.run(main, autostart: false, scene) }

test "it answers each line as it's typed" with scenarios {
  with_tool(() => {
    process = start_command("")
    process.type_text("Pudding\nTrifle, Pie, Jelly, Cake\n5\nPie 3\n")
    expect becomes_true(1s, () => process.stdout().contains("When! The winner is Pie."))
    process.type_text("quit\n")
    expect process.wait_for_exit(1s) == 0
  })
}

test "it says goodbye when the input ends" with scenarios {
  with_tool(() => {
    run = run_command("", input: "Pudding\nTrifle, Pie\n5")
    expect run.exit_code == 0 and run.stderr == ""
    expect run.stdout.contains("Leaving with 5 points still out?")
  })
}

test "color is for a terminal, unless it's asked for" with scenarios {
  with_tool(() => {
    expect not run_command("").stdout.contains("\u{1b}")
    expect run_command("--color always").stdout.contains("\u{1b}[")
  })
}

test "options are checked" with scenarios {
  with_tool(() => {
    expect run_command("--width 39").exit_code == 2
    expect run_command("--help").stdout.contains("usage")
  })
}

test "the made-up contest plays through to the feast, and ends" with scenarios {
  with_tool(() => {
    process = start_command("--demo")
    process.type_text("\n".repeat(12))
    expect process.wait_for_exit(1s) == 0
    expect process.stdout().count("F E A S T") == 1
  })
}
