// Tests --unfinished, --piece-size and --give-up.
import exec { Script }
import file_details
import sockets { Signals }
import unix
import server/scenarios { main_host, remove_file, run_command, start_command }
import ../main {
  is_stopped, last_line, marks, parts, pass, pass_second, rename, spoil_next_scan, stage, start_run,
  with_tool,
}

with scenarios

test "unfinished bytes are in the log and the report, and finishing a piece adds no flow" {
  with_tool(() => {
    stage("a.part", 10)
    stage("night/obs1.tmp/table/f0", 20)
    stage("b.fits", 40)
    process = start_run(2.75s, "--verbose {parts} --unfinished obs?.tmp")
    rename("stage/a.part", "stage/a.fits")
    pass(1s)
    rename("stage/night/obs1.tmp", "stage/night/obs1.ms")
    expect process.wait_for_exit(2s) == 0
    line = "backpause: running: backlog 70 B, projected 70 B, filling 0 B/s, draining 0 B/s"
    expect process.stderr() == """
      {line}, unfinished 30 B
      {line}, unfinished 20 B
      {line}, unfinished 0 B
      backpause: time lost: 0.00 s of 2.75 s, in 0 pauses
      backpause: largest overshoot: 0 bytes (0 B)
      backpause: peak backlog: 70 bytes (70 B)
      backpause: final backlog: 70 bytes (70 B)
      backpause: produced: 0 bytes (0 B)
      backpause: drained: 0 bytes (0 B)
      backpause: peak unfinished: 30 bytes (30 B)

      """
  })
}

test "an unfinished file that an incomplete scan misses stays as it was last seen" {
  with_tool(() => {
    stage("missed.part", 10)
    stage("seen.part", 20)
    process = start_run(1h, "--verbose {parts}")
    remove_file("stage/missed.part")
    rename("stage/seen.part", "stage/seen.fits")
    spoil_next_scan()
    pass(1s)
    expect last_line(process).ends_with(", unfinished 10 B")
    pass(1s)
    expect last_line(process).ends_with(", unfinished 0 B")
  })
}

test "the peak of unfinished bytes may be none at all, or come with the last write" {
  with_tool(() => {
    process = start_run(750ms, parts)
    size = each(0, 7)
    stage(if size == 0 { "a.fits" } else { "a.part" }, 7)
    expect process.wait_for_exit(1s) == 0
    expect last_line(process) == "backpause: peak unfinished: {size} bytes ({size} B)"
  })
}

test "the projection adds what each piece lacks, so a pause comes while it's small" {
  with_tool(() => {
    process = start_run(1h, "--lookahead 0s {parts} --piece-size 1000")
    stage("a.part", 10)
    pass(1s)
    expect last_line(process).contains("paused: backlog 10 B, projected 1010 B,") and is_stopped()
  })
}

test "a folder lacks the piece size once, an empty file all of it, and a large file nothing" {
  with_tool(() => {
    process = start_run(1h, "--verbose --lookahead 0s {parts} --piece-size 100")
    for (name, size) in [
      ("set.part/a", 10),
      ("set.part/deep/b.part", 20),
      ("c.part", 0),
      ("d.part", 150),
    ] {
      stage(name, size)
    }

    pass(1s)
    expect last_line(process).contains("backlog 180 B, projected {180 + 70 + 100 + 180} B,")
  })
}

test "a leftover adds nothing under any name, until it grows or gets a new file" {
  with_tool(() => {
    stage("old.part/a", 10)
    stage("done.fits", 20)
    process = start_run(1h, "--verbose --lookahead 0s --window 1s {parts} --piece-size 100")
    rename("stage/old.part", "stage/older.part")
    rename("stage/done.fits", "stage/redo.part")
    stage("older.part/a", 5)
    pass(1s)
    expect last_line(process).contains("backlog 25 B, projected 25 B,")

    // It's still smaller than it was at the start, and has left the window by the second scan.
    (name, size, backlog) = each(("older.part/a", 6, 26), ("older.part/b", 0, 25))
    stage(name, size)
    pass(2s)
    expect last_line(process).contains("backlog {backlog} B, projected 120 B,")
  })
}

test "a piece that comes while the converter waits to start is a leftover" {
  with_tool(() => {
    stage("old", 2000)
    process = start_run(1h, "--verbose {parts} --piece-size 100")
    stage("a.part", 10)
    pass(1s)
    remove_file("stage/old")
    pass(2s)

    // The 10 bytes did arrive during the last pause.
    expect last_line(process).contains("running: backlog 10 B, projected 20 B,")
  })
}

test "with a piece size, there's no lookahead while the unfinished bytes reach the low mark" {
  with_tool(() => {
    (option, size, projected) = each(
      ("--piece-size 300", 199, 300 + 199 + 2 * 199),
      ("--piece-size 300", 200, 300 + 200),
      ("", 200, 200 + 200 + 2 * 200),
    )

    process = start_run(1h, "--low 200 --verbose {parts} {option}")
    stage("a.part", size)
    pass(1s)
    expect last_line(process).contains("running: backlog {size} B, projected {projected} B,")
  })
}

test "a stuck run says so once in each pause, which goes on until the piece is cleared away" {
  with_tool(() => {
    line = "backpause: stuck: unfinished 500 B, low mark 500 B\n"
    process = start_run(1h, parts)
    for pause in 0..2 {
      stage("a.part", 500)
      stage("b.fits", 600)

      // The scan that starts the pause didn't begin in it, and the next one is incomplete.
      pass(1s)
      spoil_next_scan()
      pass(1s)
      expect is_stopped() and process.stderr().count(line) == pause
      pass(1s)
      expect process.stderr().ends_with(line)
      spoil_next_scan()
      remove_file("stage/b.fits")
      pass(10s)
      expect is_stopped() and process.stderr().count(line) == pause + 1
      remove_file("stage/a.part")
      pass(1s)
      expect not is_stopped()
    }
  })
}

test "a converter that's running or held isn't stuck" {
  with_tool(() => {
    stage("a.part", 600)
    process = start_run(1h, parts)
    pass(2s)
    rename("stage", "away")
    pass(2s)
    rename("away", "stage")
    pass(2s)
    expect Exec.signals.last() == :cont and not process.stderr().contains("stuck")
  })
}

test "giving up cancels the converter as SIGTERM does, once every scan for that long was stuck" {
  with_tool(() => {
    seconds = each(0, 3)
    process = start_run(1h, "{parts} --give-up {seconds}s")
    stage("a.part", 2000)
    expect process.wait_for_exit(1.4s + 1s * seconds) is none
    expect process.wait_for_exit(200ms) == 124
    expect Exec.signals == List.filled(seconds + 2, unix.SignalKind.stop) + [:term, :cont]
    expect process.stderr().lines()[2..5] == [
      "backpause: stuck: unfinished 1.9 KiB, low mark 500 B",
      "backpause: gave up",
      "backpause: time lost: {seconds + 1}.00 s of {seconds + 2}.00 s, in 1 pause",
    ]
  })
}

test "a converter that's given up on has its grace period, and the scans go on" {
  with_tool(() => {
    Exec.register("convert", Script { steps: [:sleep(1h)], ignores_signals: true })
    process = start_command("{marks} --interval 1s --grace 5s {parts} --give-up 0s convert")
    pass(500ms)
    stage("a.part", 2000)
    pass(2s)
    stage("a.part", 3000)
    pass(1s)
    remove_file("stage/a.part")
    expect process.wait_for_exit(3.4s) is none and not Exec.signals.has(:kill)
    expect process.wait_for_exit(200ms) == 124 and Exec.signals.has(:kill)
    expect process.stderr().contains("time lost: 1.00 s of 7.00 s")
    expect last_line(process).contains("peak unfinished: 3000 bytes")
  })
}

test "a run can give up on leftovers without starting the converter" {
  with_tool(() => {
    stage("old.part", 2000)
    process = start_run(1h, "{parts} --give-up 0s")
    expect process.wait_for_exit(600ms) == 124 and Exec.calls.is_empty()
  })
}

test "any scan that isn't stuck, or a Ctrl-Z, starts the wait to give up over" {
  with_tool(() => {
    process = start_run(1h, "{parts} --give-up 3s")
    stage("a.part", 2000)
    pass(4s)
    match each(0..4) {
      0 => pass_second(:incomplete)
      1 => pass_second(:unreadable)
      2 => {
        rename("stage/a.part", "stage/a.fits")
        pass(1s)
        rename("stage/a.fits", "stage/a.part")
      }
      else => {
        process.signal(:tstp)
        pass(10s)
        process.signal(:cont)
        expect process.wait_for_exit(2.9s) is none and process.wait_for_exit(200ms) == 124
        return
      }
    }

    expect process.wait_for_exit(3.4s) is none and process.wait_for_exit(200ms) == 124
    expect process.stderr().count("stuck") == 1
  })
}

test "a signal that comes during the scan that would give up is acted on first" {
  with_tool(() => {
    process = start_run(1h, "{parts} --give-up 0s")
    stage("a.part", 2000)
    pass(1s)
    (signal, exit_code): (unix.SignalKind, Int?) = each((:int, 130), (:tstp, none), (:cont, 124))
    Signals.received.answer_next(:ok(signal))
    expect process.wait_for_exit(1s) == exit_code and process.stderr().contains("stuck")
  })
}

test "a pause that the carrier could end is never given up on, however slow the carrier is" {
  with_tool(() => {
    process = start_run(1h, "--interval 1m {parts} --give-up 0s")
    stage("a.part", 499)
    stage("b.fits", 2000)
    main_host().run_function(() => {
      file_details.make_hard_link("stage/b.fits", "stage/b.part") catch e { panic("{e}") }
    })

    pass(30m)
    expect is_stopped() and not process.stderr().contains("stuck")
    for name in ["b.part", "b.fits"] { remove_file("stage/{name}") }
    pass(1m)
    expect Exec.signals.last() == :cont
  })
}

test "a mistake in the options for unfinished files" {
  with_tool(() => {
    Exec.register("convert", Script {})
    (mistake, named) = each(
      ("--unfinished=", "--unfinished"),
      ("--unfinished a/*.part", "--unfinished"),
      ("{parts} --unfinished *.[ab", "--unfinished"),
      ("--piece-size 10", "--piece-size needs --unfinished"),
      ("{parts} --piece-size 1001", "--piece-size can't be over --high"),
      ("--give-up 1m", "--give-up needs --unfinished"),
      ("{parts} --give-up=-1s", "--give-up"),
    )

    outcome = run_command("{marks} {mistake} convert")
    expect outcome.exit_code == 125 and outcome.stderr.lines()[0].contains(named)
    expect Exec.calls.is_empty()
  })
}
