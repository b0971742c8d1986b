// These tests run the real main on a simulated machine. The scripts in test/ use real processes.
import exec { Script }
import server/scenarios { CommandResult, run_command }

fn with_tool(scene: fn()) { scenarios.run(main, autostart: false, scene) }

test "the converter gets its arguments, and its output and exit code pass through" with scenarios {
  with_tool(() => {
    Exec.register("convert", Script { code: 7, steps: [:stdout("converted\n")] })
    outcome = run_command("convert --high -x in.raw")
    expect outcome.exit_code == 7 and outcome.stdout == "converted\n"
    expect Exec.calls.last() == ["convert", "--high", "-x", "in.raw"]
  })
}

test "a converter that can't be run" with scenarios {
  with_tool(() => {
    Exec.only_scripts = true
    Exec.register("notes.txt", Script { runnable: false })
    expect run_command("nowhere") == CommandResult {
      exit_code: 127,
      stderr: "backpause: can't run nowhere: no such file or folder\n",
    }

    expect run_command("notes.txt").exit_code == 126
  })
}

test "a mistake on the command line" with scenarios {
  with_tool(() => {
    expect run_command("").exit_code == 125
    expect run_command("--help").stdout.contains("usage")
  })
}
