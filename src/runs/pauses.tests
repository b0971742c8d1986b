// Tests when a run pauses and resumes, and what it logs and reports of that.
import exec { Script }
import server/scenarios { remove_file, start_command }
import ../main {
  is_stopped, last_line, marks, pass, rename, spoil_next_scan, stage, start_run, with_tool,
}

with scenarios

test "the converter is paused ahead of the high mark, and resumed below the low one" {
  with_tool(() => {
    process = start_run(1h)
    for number in 1..=8 {
      expect not is_stopped()
      stage("{number}", 100)
      pass(1s)
    }

    for number in 1..=4 {
      expect is_stopped()
      remove_file("stage/{number}")
      pass(1s)
    }

    expect Exec.signals.last() == :cont
    expect process.stderr() == """
      backpause: running: backlog 0 B, projected 0 B, filling 0 B/s, draining 0 B/s
      backpause: paused: backlog 800 B, projected 1.0 KiB, filling 100 B/s, draining 0 B/s
      backpause: running: backlog 400 B, projected 634 B, filling 100 B/s, draining 33 B/s

      """
  })
}

test "a burst is allowed for until it leaves the window" {
  with_tool(() => {
    (option, seconds) = each(("--window 3s", 3), ("", 30), ("--window 45s", 45))
    process = start_run(1h, "--verbose --lookahead 0s {option}")
    stage("burst", 300)
    for _ in 0..seconds {
      pass(1s)
      expect last_line(process).contains("backlog 300 B, projected 600 B")
    }

    pass(1s)
    expect last_line(process).contains("backlog 300 B, projected 300 B")
  })
}

test "the lookahead says how far the rates are projected" {
  with_tool(() => {
    (option, projected) = each(("--lookahead 500ms", 250), ("", 400), ("--lookahead 7s", 900))
    process = start_run(1h, "--verbose {option}")
    stage("a", 100)
    pass(1s)
    expect last_line(process).contains("backlog 100 B, projected {projected} B")
  })
}

test "the interval is the wait between scans" {
  with_tool(() => {
    (option, scans) = each(("", 41), ("--interval 2s", 6))
    Exec.register("convert", Script { steps: [:sleep(1h)] })
    process = start_command("{marks} --verbose {option} convert")
    pass(10.1s)
    expect process.stderr().lines().size == scans
  })
}

type Step = Int where 0 <= it <= 240
type Takings = List<Step?> where it.size <= 40

// The harm, whatever the forecast says. A none is a second in which the carrier stalls.
test "a steady converter never passes the high mark, and pauses last until the low one" (
  step: Step,
  takings: Takings,
) {
  with_tool(() => {
    _ = start_run(1h)
    var files = Deque<(Text, Size)>(), usage = 0
    for second, taking in takings {
      was_stopped = is_stopped()
      if taking is some(bytes) and files.first() is some((name, size)) and size <= bytes * 4 {
        remove_file("stage/{name}")
        usage -= size
        files.pop_front()
      }

      if not was_stopped {
        stage("{second}", step)
        files.push_back(("{second}", step))
        usage += step
      }

      pass(1s)
      expect usage <= 1000
      if was_stopped { expect is_stopped() == (usage >= 500) }
    }
  })
}

test "files from before the run, and their renames, aren't in the rates" {
  with_tool(() => {
    stage("night/a.part", 900)
    process = start_run(1h, "--verbose")
    rename("stage/night/a.part", "stage/night/a")
    pass(1s)
    rename("stage/night", "stage/ready")
    pass(1s)
    line = "backpause: running: backlog 900 B, projected 900 B, filling 0 B/s, draining 0 B/s\n"
    expect process.stderr() == line.repeat(3)
  })
}

test "the converter is held while the folder can't be scanned" {
  with_tool(() => {
    stage("a", 700)
    process = start_run(1h)
    rename("stage", "away")
    pass(3s)
    expect is_stopped()
    expect process.stderr().count("can't scan: \"stage\": no such file or folder") == 1
    rename("away", "stage")
    pass(1s)
    expect Exec.signals.last() == :cont

    // The same failure is news again once a scan has worked.
    rename("stage", "away")
    pass(3s)
    expect process.stderr().count("can't scan: \"stage\": no such file or folder") == 2
  })
}

test "an incomplete scan doesn't start the converter" {
  with_tool(() => {
    spoil_next_scan()
    process = start_run(2s)
    expect not Exec.calls.any(words => words[0] == "convert")
    pass(1s)
    expect Exec.calls.last() == ["convert"]
    expect process.wait_for_exit(2s) == 0
    expect process.stderr().contains("time lost: 1.00 s of 3.00 s")
  })
}

test "an incomplete scan doesn't end a pause, however little it saw" {
  with_tool(() => {
    process = start_run(1h, "--verbose")
    stage("a", 2000)
    pass(1s)
    stage("a", 1)
    spoil_next_scan()
    pass(1s)
    expect process.stderr().contains("paused: backlog 1 B (scan incomplete)")
    expect Exec.signals == [:stop, :stop]
    pass(1s)
    expect Exec.signals == [:stop, :stop, :cont]
  })
}

test "the report has the time lost, and an overshoot that comes with the last write" {
  with_tool(() => {
    stage("old", 1100)
    process = start_run(2.75s)
    pass(3s)
    expect not Exec.calls.any(words => words[0] == "convert")
    remove_file("stage/old")
    pass(3.1s)
    stage("last", 1300)
    expect process.wait_for_exit(1s) == 0
    expect process.stderr().ends_with("""
      backpause: time lost: 4.00 s of 6.75 s, in 1 pause
      backpause: largest overshoot: 300 bytes (300 B)
      backpause: peak backlog: 1300 bytes (1.2 KiB)
      backpause: final backlog: 1300 bytes (1.2 KiB)
      backpause: produced: 1300 bytes (1.2 KiB)
      backpause: drained: 1100 bytes (1.0 KiB)

      """)
  })
}

test "a pause in which nothing drains goes on, with one line in the log for each stall" {
  with_tool(() => {
    line = "still paused, and nothing has drained for 60s"
    process = start_run(1h)
    pass(each(0s, 2m))
    stage("a", 2000)
    pass(59s)
    expect process.stderr().count(line) == 0
    pass(2m)
    expect process.stderr().count(line) == 1
    stage("a", 1500)
    pass(59s)
    expect process.stderr().count(line) == 1
    pass(5s)
    expect process.stderr().count(line) == 2 and not Exec.signals.has(:cont)
  })
}
