// Tests --ignore.
import exec { Script }
import file_details
import server/scenarios { main_host, remove_file, run_command }
import ../main {
  is_stopped, last_line, marks, parts, pass, rename, spoil_next_scan, stage, start_run, with_tool,
}

with scenarios

const logs = "--ignore *.log"

test "an ignored file causes no pause, and leaves no trace in the log or the report" {
  with_tool(() => {
    stage("run.log", 2000)
    stage("notes/old", 2000)
    process = start_run(2.75s, "--verbose {logs} --ignore notes")
    stage("run.log", 9000)
    stage("notes/new", 9000)
    pass(1s)
    stage("run.log", 1)
    remove_file("stage/notes/old")
    expect process.wait_for_exit(2s) == 0 and not Exec.signals.has(:stop)
    line = "backpause: running: backlog 0 B, projected 0 B, filling 0 B/s, draining 0 B/s\n"
    expect process.stderr() == line.repeat(3) + """
      backpause: time lost: 0.00 s of 2.75 s, in 0 pauses
      backpause: largest overshoot: 0 bytes (0 B)
      backpause: peak backlog: 0 bytes (0 B)
      backpause: final backlog: 0 bytes (0 B)
      backpause: produced: 0 bytes (0 B)
      backpause: drained: 0 bytes (0 B)

      """
  })
}

test "an ignored file doesn't keep a pause from ending, or make a run stuck" {
  with_tool(() => {
    process = start_run(1h, "{logs} {parts} --give-up 0s")
    stage("a.fits", 2000)
    stage("set.part/table", 499)
    for second in 1..=3 {
      stage("set.part/write.log", 1000 * second)
      pass(1s)
      expect is_stopped()
    }

    remove_file("stage/a.fits")
    pass(1s)
    expect Exec.signals.last() == :cont and not process.stderr().contains("stuck")
  })
}

test "a rename to or from an ignored name changes the backlog, but adds no flow" {
  with_tool(() => {
    stage("a.log", 10)
    stage("night/b", 200)
    process = start_run(2.75s, "--verbose {logs} --ignore notes")
    rename("stage/a.log", "stage/a.fits")
    pass(1s)
    rename("stage/night", "stage/notes")
    expect process.wait_for_exit(2s) == 0
    for scan, size in [200, 210, 10] {
      expect process.stderr().lines()[scan]
        == "backpause: running: backlog {size} B, projected {size} B, filling 0 B/s, draining 0 B/s"
    }

    expect process.stderr().contains("produced: 0 bytes")
    expect process.stderr().contains("drained: 0 bytes")
  })
}

test "a file stays in the backlog and its piece, at its old size, until it's known to be ignored" {
  with_tool(() => {
    stage("a.part", 10)
    process = start_run(1h, "--verbose {logs} {parts}")
    rename("stage/a.part", "stage/a.log")
    stage("a.log", 5000)
    spoil_next_scan()
    pass(1s)
    expect last_line(process).contains("running: backlog 10 B (scan incomplete), projected 10 B,")
    expect last_line(process).ends_with(", unfinished 10 B")
    pass(1s)
    expect last_line(process).contains("running: backlog 0 B, projected 0 B,")
    expect last_line(process).ends_with("draining 0 B/s, unfinished 0 B")
  })
}

test "a log doesn't make a piece of a folder, or wake a leftover, and may become one" {
  with_tool(() => {
    stage("old.part/a", 10)
    stage("b.log", 20)
    process = start_run(1h, "--verbose {logs} {parts} --piece-size 100")
    stage("old.part/write.log", 5)
    stage("new.part/write.log", 5)
    rename("stage/b.log", "stage/b.part")
    pass(1s)
    expect last_line(process).contains("backlog 30 B, projected 30 B,")
    expect last_line(process).ends_with(", unfinished 30 B")
  })
}

fn make_unreadable(path: Path) {
  main_host().run_function(() => file_details.chmod(path, 0) catch e { panic("{e}") })
}

test "an ignored folder that can't be read doesn't keep a run from starting, or hold it" {
  with_tool(() => {
    stage("notes/old", 2000)
    is_from_start = each(true, false)
    if is_from_start { make_unreadable("stage/notes") }
    process = start_run(2.75s, "--ignore notes")
    make_unreadable("stage/notes")
    expect process.wait_for_exit(3s) == 0 and Exec.signals.is_empty()
    expect process.stderr().contains("in 0 pauses") and not process.stderr().contains("can't")
  })
}

test "a pattern to ignore is refused just as one for unfinished files is" {
  with_tool(() => {
    Exec.register("convert", Script {})
    source = each("", "logs/*", "*.[ab")
    outcome = run_command("{marks} {logs} --ignore={source} convert")
    expect outcome.exit_code == 125 and Exec.calls.is_empty()
    expect outcome.stderr.contains("--ignore has to be a shell pattern")
  })
}
