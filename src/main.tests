// Runs the real main on a simulated machine. This file has the helpers for that, and tests the
// command line and the wrapper's own failures. The rest is in runs/, and the scripts in test/ use
// real processes.
import exec { Script }
import io
import sim
import tasks
import unix
import server/scenarios {
  CommandResult, HostProcess, main_host, remove_file, run_command, start_command, write_file,
}

with scenarios

pub const marks = "--folder stage --high 1000 --low 500"
pub const parts = "--unfinished *.part"

pub fn with_tool(scene: fn()) {
  // A real read of changes that are already queued returns at once. By default a fake one is late.
  sim.set_max_delay(0ms)
  scenarios.run(main, autostart: false, files: [("stage/.keep", ""), ("/proc/1/stat", "")], scene)
}

// Starts a run that scans once a second, and returns halfway to its second scan.
pub fn start_run(length: Duration, options: Str = "") -> HostProcess {
  Exec.register("convert", Script { steps: [:sleep(length)] })
  process = start_command("{marks} --interval 1s {options} convert")
  pass(500ms)
  process
}

pub fn pass(time: Duration) { _ = tasks.sleep(time) }
pub fn stage(name: Str, size: Size) { write_file("stage/{name}", List.filled(size, u8(0))) }
pub fn is_stopped() -> Bool { Exec.signals.last() == :stop }
pub fn last_line(process: HostProcess) -> Text { process.stderr().lines().last() else "" }

// A sync would take time, and shift the scans against the test's clock.
pub fn rename(from: Path, to: Path) {
  main_host().run_function(() => io.rename(from, to, durable: false) catch e { panic("{e}") })
}

// Makes the next scan incomplete, by ending its watch on the staging folder.
pub fn spoil_next_scan() {
  id = 7777  // The fake's own ids are small.
  Watch.add.answer_next(:ok(id))
  Watch.read.answer_next(:ok([unix.Change { id, kind: :watch_ended }]))
}

pub type Visibility = whole | incomplete | unreadable

// Lets the next scan happen, and go this way.
pub fn pass_second(visibility: Visibility) {
  if visibility is :incomplete { spoil_next_scan() }
  if visibility is :unreadable { rename("stage", "away") }
  pass(1s)
  if visibility is :unreadable { rename("away", "stage") }
}

test "the converter gets its arguments, and its output and exit code pass through" {
  with_tool(() => {
    Exec.register("convert", Script { code: 7, steps: [:stdout("converted\n")] })
    outcome = run_command("{marks} convert --high -x in.raw")
    expect outcome.exit_code == 7 and outcome.stdout == "converted\n"
    expect Exec.calls.last() == ["convert", "--high", "-x", "in.raw"]
  })
}

test "there's still a report, and the converter's exit code, if the last scan fails" {
  with_tool(() => {
    process = start_run(1.75s)
    stage("a", 10)
    pass(1s)
    rename("stage", "away")
    expect process.wait_for_exit(1s) == 0
    expect process.stderr().contains("can't scan, so the report is as of an earlier scan")
    expect process.stderr().contains("final backlog: 10 bytes")
  })
}

test "a converter that can't be signaled is killed, and there's still a report" {
  with_tool(() => {
    process = start_run(1h)
    stage("a", 2000)
    pass(1.25s)
    Exec.signal.answer_next(:failed(:other))
    is_canceled = each(false, true)
    if is_canceled { process.signal(:term) } else if each(false, true) { remove_file("stage/a") }
    expect process.wait_for_exit(1s) == 125 and Exec.signals.has(:kill)
    expect process.stderr().contains("time lost: {if is_canceled { "0.75" } else { "1.00" }} s")
    expect process.stderr().contains("largest overshoot: 1000 bytes")
    expect last_line(process).contains("can't signal convert")
  })
}

test "a converter that can't be run" {
  with_tool(() => {
    Exec.only_scripts = true
    Exec.register("notes.txt", Script { runnable: false })
    expect run_command("{marks} notes.txt") == CommandResult {
      exit_code: 126,
      stderr: "backpause: can't run notes.txt: access is denied\n",
    }

    // Only starting it shows that a file with the right mode isn't a program.
    Exec.find.answer_next(:found)
    outcome = run_command("{marks} notes.txt")
    expect outcome.exit_code == 126
    expect outcome.stderr.ends_with("can't run notes.txt: it isn't a binary or a #! script\n")

    // A missing one is reported without waiting for room.
    stage("old", 2000)
    expect run_command("{marks} nowhere") == CommandResult {
      exit_code: 127,
      stderr: "backpause: can't run nowhere: no such file or folder\n",
    }
  })
}

test "a mistake on the command line" {
  with_tool(() => {
    Exec.register("convert", Script {})
    expect run_command("--folder typo --high 2 --low 1 convert") == CommandResult {
      exit_code: 125,
      stderr: "backpause: can't scan: \"typo\": no such file or folder\n",
    }

    for mistake in ["--low 1000", "--low 0", "--high lots", "--interval 0s", "--lookahead=-1s"] {
      expect run_command("{marks} {mistake} convert").exit_code == 125
    }

    expect run_command(marks).exit_code == 125
    expect run_command("--help").stdout.contains("usage")
    expect not Exec.calls.any(words => words[0] == "convert")
  })
}
