// These tests, and those in runs/, run the real main on a simulated machine. The scripts in test/
// use real processes.
import exec { Script }
import file_details
import io
import sim
import sockets { Signals }
import tasks
import unix
import server/scenarios {
  CommandResult, HostProcess, main_host, read_file_bytes, remove_file, run_command, start_command,
  write_file,
}

with scenarios

pub const marks = "--folder stage --high 1000 --low 500"

pub fn with_tool(scene: fn()) {
  // A real read of changes that are already queued returns at once. By default a fake one is late.
  sim.set_max_delay(0ms)
  scenarios.run(main, autostart: false, files: [("stage/.keep", ""), ("/proc/1/stat", "")], scene)
}

// Starts a run that scans once a second, and returns halfway to its second scan.
pub fn start_run(length: Duration, options: Str = "") -> HostProcess {
  Exec.register("convert", Script { steps: [:sleep(length)] })
  process = start_command("{marks} --interval 1s {options} convert")
  pass(500ms)
  process
}

pub fn pass(time: Duration) { _ = tasks.sleep(time) }
pub fn stage(name: Str, size: Size) { write_file("stage/{name}", List.filled(size, u8(0))) }
pub fn is_stopped() -> Bool { Exec.signals.last() == :stop }
pub fn last_line(process: HostProcess) -> Text { process.stderr().lines().last() else "" }

// A sync would take time, and shift the scans against the test's clock.
pub fn rename(from: Path, to: Path) {
  main_host().run_function(() => io.rename(from, to, durable: false) catch e { panic("{e}") })
}

// Makes the next scan incomplete, by ending its watch on the staging folder.
pub fn spoil_next_scan() {
  id = 7777  // The fake's own ids are small.
  Watch.add.answer_next(:ok(id))
  Watch.read.answer_next(:ok([unix.Change { id, kind: :watch_ended }]))
}

pub type Visibility = whole | incomplete | unreadable

// Lets the next scan happen, and go this way.
pub fn pass_second(visibility: Visibility) {
  if visibility is :incomplete { spoil_next_scan() }
  if visibility is :unreadable { rename("stage", "away") }
  pass(1s)
  if visibility is :unreadable { rename("away", "stage") }
}

test "the converter gets its arguments, and its output and exit code pass through" {
  with_tool(() => {
    Exec.register("convert", Script { code: 7, steps: [:stdout("converted\n")] })
    outcome = run_command("{marks} convert --high -x in.raw")
    expect outcome.exit_code == 7 and outcome.stdout == "converted\n"
    expect Exec.calls.last() == ["convert", "--high", "-x", "in.raw"]
  })
}

test "the converter is paused ahead of the high mark, and resumed below the low one" {
  with_tool(() => {
    process = start_run(1h)
    for number in 1..=8 {
      expect not is_stopped()
      stage("{number}", 100)
      pass(1s)
    }

    for number in 1..=4 {
      expect is_stopped()
      remove_file("stage/{number}")
      pass(1s)
    }

    expect Exec.signals.last() == :cont
    expect process.stderr() == """
      backpause: running: backlog 0 B, projected 0 B, filling 0 B/s, draining 0 B/s
      backpause: paused: backlog 800 B, projected 1.0 KiB, filling 100 B/s, draining 0 B/s
      backpause: running: backlog 400 B, projected 634 B, filling 100 B/s, draining 33 B/s

      """
  })
}

test "a burst is allowed for until it leaves the window" {
  with_tool(() => {
    (option, seconds) = each(("--window 3s", 3), ("", 30), ("--window 45s", 45))
    process = start_run(1h, "--verbose --lookahead 0s {option}")
    stage("burst", 300)
    for _ in 0..seconds {
      pass(1s)
      expect last_line(process).contains("backlog 300 B, projected 600 B")
    }

    pass(1s)
    expect last_line(process).contains("backlog 300 B, projected 300 B")
  })
}

test "the lookahead says how far the rates are projected" {
  with_tool(() => {
    (option, projected) = each(("--lookahead 500ms", 250), ("", 400), ("--lookahead 7s", 900))
    process = start_run(1h, "--verbose {option}")
    stage("a", 100)
    pass(1s)
    expect last_line(process).contains("backlog 100 B, projected {projected} B")
  })
}

test "the interval is the wait between scans" {
  with_tool(() => {
    (option, scans) = each(("", 41), ("--interval 2s", 6))
    Exec.register("convert", Script { steps: [:sleep(1h)] })
    process = start_command("{marks} --verbose {option} convert")
    pass(10.1s)
    expect process.stderr().lines().size == scans
  })
}

type Step = Int where 0 <= it <= 240
type Takings = List<Step?> where it.size <= 40

// The harm, whatever the forecast says. A none is a second in which the carrier stalls.
test "a steady converter never passes the high mark, and pauses last until the low one" (
  step: Step,
  takings: Takings,
) {
  with_tool(() => {
    _ = start_run(1h)
    var files = Deque<(Text, Size)>(), usage = 0
    for second, taking in takings {
      was_stopped = is_stopped()
      if taking is some(bytes) and files.first() is some((name, size)) and size <= bytes * 4 {
        remove_file("stage/{name}")
        usage -= size
        files.pop_front()
      }

      if not was_stopped {
        stage("{second}", step)
        files.push_back(("{second}", step))
        usage += step
      }

      pass(1s)
      expect usage <= 1000
      if was_stopped { expect is_stopped() == (usage >= 500) }
    }
  })
}

test "files from before the run, and their renames, aren't in the rates" {
  with_tool(() => {
    stage("night/a.part", 900)
    process = start_run(1h, "--verbose")
    rename("stage/night/a.part", "stage/night/a")
    pass(1s)
    rename("stage/night", "stage/ready")
    pass(1s)
    line = "backpause: running: backlog 900 B, projected 900 B, filling 0 B/s, draining 0 B/s\n"
    expect process.stderr() == line.repeat(3)
  })
}

test "the converter is held while the folder can't be scanned" {
  with_tool(() => {
    stage("a", 700)
    process = start_run(1h)
    rename("stage", "away")
    pass(3s)
    expect is_stopped()
    expect process.stderr().count("can't scan: \"stage\": no such file or folder") == 1
    rename("away", "stage")
    pass(1s)
    expect Exec.signals.last() == :cont

    // The same failure is news again once a scan has worked.
    rename("stage", "away")
    pass(3s)
    expect process.stderr().count("can't scan: \"stage\": no such file or folder") == 2
  })
}

test "an incomplete scan doesn't start the converter" {
  with_tool(() => {
    spoil_next_scan()
    process = start_run(2s)
    expect not Exec.calls.any(words => words[0] == "convert")
    pass(1s)
    expect Exec.calls.last() == ["convert"]
    expect process.wait_for_exit(2s) == 0
    expect process.stderr().contains("time lost: 1.00 s of 3.00 s")
  })
}

test "an incomplete scan doesn't end a pause, however little it saw" {
  with_tool(() => {
    process = start_run(1h, "--verbose")
    stage("a", 2000)
    pass(1s)
    stage("a", 1)
    spoil_next_scan()
    pass(1s)
    expect process.stderr().contains("paused: backlog 1 B (scan incomplete)")
    expect Exec.signals == [:stop, :stop]
    pass(1s)
    expect Exec.signals == [:stop, :stop, :cont]
  })
}

test "the report has the time lost, and an overshoot that comes with the last write" {
  with_tool(() => {
    stage("old", 1100)
    process = start_run(2.75s)
    pass(3s)
    expect not Exec.calls.any(words => words[0] == "convert")
    remove_file("stage/old")
    pass(3.1s)
    stage("last", 1300)
    expect process.wait_for_exit(1s) == 0
    expect process.stderr().ends_with("""
      backpause: time lost: 4.00 s of 6.75 s, in 1 pause
      backpause: largest overshoot: 300 bytes (300 B)
      backpause: peak backlog: 1300 bytes (1.2 KiB)
      backpause: final backlog: 1300 bytes (1.2 KiB)
      backpause: produced: 1300 bytes (1.2 KiB)
      backpause: drained: 1100 bytes (1.0 KiB)

      """)
  })
}

test "there's still a report, and the converter's exit code, if the last scan fails" {
  with_tool(() => {
    process = start_run(1.75s)
    stage("a", 10)
    pass(1s)
    rename("stage", "away")
    expect process.wait_for_exit(1s) == 0
    expect process.stderr().contains("can't scan, so the report is as of an earlier scan")
    expect process.stderr().contains("final backlog: 10 bytes")
  })
}

test "a converter that can't be signaled is killed, and there's still a report" {
  with_tool(() => {
    process = start_run(1h)
    stage("a", 2000)
    pass(1.25s)
    Exec.signal.answer_next(:failed(:other))
    is_canceled = each(false, true)
    if is_canceled { process.signal(:term) } else if each(false, true) { remove_file("stage/a") }
    expect process.wait_for_exit(1s) == 125 and Exec.signals.has(:kill)
    expect process.stderr().contains("time lost: {if is_canceled { "0.75" } else { "1.00" }} s")
    expect process.stderr().contains("largest overshoot: 1000 bytes")
    expect last_line(process).contains("can't signal convert")
  })
}

test "a cancel reaches a paused converter, and there's still a report" {
  with_tool(() => {
    signal: unix.SignalKind = each(:term, :int, :hup, :quit)
    process = start_run(1h)
    stage("a", 2000)
    pass(1s)
    process.signal(signal)
    expect process.wait_for_exit(1s) == 128 + signal.number
    expect Exec.signals == [:stop, signal, :cont]
    expect process.stderr().contains("time lost: 0.50 s of 1.50 s, in 1 pause\n")
  })
}

test "a converter that ignores a cancel is killed after the grace period" {
  with_tool(() => {
    Exec.register("convert", Script { steps: [:sleep(1h)], ignores_signals: true })
    (option, grace) = each(("--grace 5s", 5s), ("", 10s))
    process = start_command("{marks} {option} convert")
    pass(1s)
    process.signal(:term)
    expect process.wait_for_exit(grace - 100ms) is none and not Exec.signals.has(:kill)
    expect process.wait_for_exit(200ms) == 143 and Exec.signals.has(:kill)

    // The grace period is part of the run, and isn't time lost.
    expect process.stderr().contains("time lost: 0.00 s of {grace.seconds() + 1}.00 s")
  })
}

test "an overshoot during a cancel's grace period is in the report" {
  with_tool(() => {
    Exec.register("convert", Script { steps: [:sleep(1h)], ignores_signals: true })
    process = start_command("{marks} --interval 1s convert")
    pass(500ms)
    process.signal(:term)
    pass(500ms)
    stage("flushed", 5000)
    pass(1s)
    remove_file("stage/flushed")
    expect process.wait_for_exit(10s) == 143
    expect process.stderr().contains("largest overshoot: 4000 bytes")
  })
}

test "an overshoot that lasts for an interval is reported, at any time in the converter's life" {
  with_tool(() => {
    Exec.register("convert", Script { steps: [:sleep(1h)], ignores_signals: true })
    process = start_command("{marks} --interval 1s --grace 4s convert")
    pass(250ms)
    (base, burst_second) = (each(0, 2000), each(0..6))
    stage("base", base)
    for second in 0..6 {
      stage("burst", if second == burst_second { 5000 } else { 0 })
      pass(500ms)
      if second == 2 { process.signal(:term) }
      pass(500ms)
    }

    remove_file("stage/burst")
    expect process.wait_for_exit(1s) == 143
    expect process.stderr().contains("largest overshoot: {base + 4000} bytes")
  })
}

test "a run can be canceled before the converter has started" {
  with_tool(() => {
    stage("old", 2000)
    process = start_run(1h)
    process.signal(:int)
    expect process.wait_for_exit(1s) == 130
    expect not Exec.calls.any(words => words[0] == "convert")
  })
}

test "a cancel that comes during a scan keeps that scan from starting the converter" {
  with_tool(() => {
    was_waiting = each(false, true)
    if was_waiting { stage("old", 2000) } else { Signals.received.answer_next(:ok(:int)) }
    process = start_run(1h)
    if was_waiting {
      remove_file("stage/old")
      Signals.received.answer_next(:ok(:int))
    }

    expect process.wait_for_exit(1s) == 130
    expect not Exec.calls.any(words => words[0] == "convert")
    expect process.stderr().contains(if was_waiting { "in 1 pause\n" } else { "in 0 pauses\n" })
  })
}

test "Ctrl-Z holds the converter too, and isn't a way out of a pause" {
  with_tool(() => {
    was_paused = each(false, true)
    process = start_run(1h)
    stage("a", if was_paused { 2000 } else { 10 })
    pass(1s)
    process.signal(:tstp)
    pass(5s)
    expect is_stopped()
    if was_paused { stage("a", 600) }
    process.signal(:cont)
    pass(100ms)
    expect is_stopped() == was_paused

    // The time that it's held is lost too.
    process.signal(:term)
    expect process.wait_for_exit(1s) == 143
    lost = if was_paused { "5.60" } else { "5.00" }
    expect process.stderr().contains("time lost: {lost} s of 6.60 s, in 1 pause\n")
  })
}

test "a Ctrl-Z that's been followed by SIGCONT by the time it's read doesn't stop the run" {
  with_tool(() => {
    process = start_run(5s)
    process.signal(:tstp)
    process.signal(:cont)
    expect process.wait_for_exit(10s) == 0
    expect ProcessControl.signal never called
  })
}

test "the wrapper only stops itself if no signal that has come asks for anything else" {
  with_tool(() => {
    signals: List<unix.SignalKind> = List.filled_by(3, _ => each(:tstp, :cont, :term))
    process = start_run(5s)
    for signal in signals { process.signal(signal) }
    is_suspended = signals.all(signal => signal is :tstp)
    exit_code = process.wait_for_exit(10s)
    expect ProcessControl.signal.calls.size == if is_suspended { 1 } else { 0 }
    expect exit_code == if is_suspended { none } else if signals.has(:term) { 143 } else { 0 }
  })
}

type Phase = waiting_to_start | running | paused | held | suspended | canceled

// This isn't the program's own list, which could have lost one.
table Warning | signal: unix.SignalKind {
  usr1        | :usr1
  usr2        | :usr2
  alarm       | :alrm
  cpu_time    | :xcpu
}

// The Bool says whether the signal has a moment to itself, or piles up with the next one.
type Warnings = List<(Warning, Bool)> where it.size <= 5

test "whenever warnings come, they go to the converter's first process and change nothing else" (
  phase: Phase,
  warnings: Warnings,
) {
  with_tool(() => {
    Exec.register("convert", Script { code: 7, steps: [:sleep(8s)], ignores_signals: true })
    stage("a", if phase is :waiting_to_start { 2000 } else { 0 })
    process = start_command("{marks} --interval 1s convert")
    pass(500ms)
    if phase is :paused { stage("a", 2000) }
    if phase is :held { rename("stage", "away") }
    pass(1s)
    if phase is :suspended { process.signal(:tstp) }
    if phase is :canceled { process.signal(:term) }
    for (warning, is_alone) in warnings {
      process.signal(warning.signal)
      if is_alone { pass(100ms) }
    }

    expect process.wait_for_exit(2s) is none
    to_group = Exec.signal.calls.filter(call => call.args.group).map(call => call.args.kind)
    expect Set.of(to_group) == Set.of(match phase {
      :waiting_to_start | :running => List<unix.SignalKind>()
      :paused | :held | :suspended => [:stop]
      :canceled => [:term, :cont]
    })

    if phase is :held { rename("away", "stage") }
    if phase is :suspended { process.signal(:cont) }
    remove_file("stage/a")
    expect process.wait_for_exit(2m) == if phase is :canceled { 143 } else { 7 }
    expect last_line(process).contains("drained: ")

    // The system merges a signal with the same one that's still waiting.
    sent = Exec.signal.calls.filter(call => not call.args.group).map(call => call.args.kind)
    due = if phase is :waiting_to_start { [] } else { warnings.map(warning => warning.0.signal) }
    expect Set.of(sent) == Set.of(due) and sent.size <= due.size
    if warnings.all(warning => warning.1) and phase is not :suspended { expect sent == due }
  })
}

test "a pause in which nothing drains goes on, with one line in the log for each stall" {
  with_tool(() => {
    line = "still paused, and nothing has drained for 60s"
    process = start_run(1h)
    pass(each(0s, 2m))
    stage("a", 2000)
    pass(59s)
    expect process.stderr().count(line) == 0
    pass(2m)
    expect process.stderr().count(line) == 1
    stage("a", 1500)
    pass(59s)
    expect process.stderr().count(line) == 1
    pass(5s)
    expect process.stderr().count(line) == 2 and not Exec.signals.has(:cont)
  })
}

test "a converter that can't be run" {
  with_tool(() => {
    Exec.only_scripts = true
    Exec.register("notes.txt", Script { runnable: false })
    expect run_command("{marks} notes.txt") == CommandResult {
      exit_code: 126,
      stderr: "backpause: can't run notes.txt: access is denied\n",
    }

    // Only starting it shows that a file with the right mode isn't a program.
    Exec.find.answer_next(:found)
    outcome = run_command("{marks} notes.txt")
    expect outcome.exit_code == 126
    expect outcome.stderr.ends_with("can't run notes.txt: it isn't a binary or a #! script\n")

    // A missing one is reported without waiting for room.
    stage("old", 2000)
    expect run_command("{marks} nowhere") == CommandResult {
      exit_code: 127,
      stderr: "backpause: can't run nowhere: no such file or folder\n",
    }
  })
}

test "a mistake on the command line" {
  with_tool(() => {
    Exec.register("convert", Script {})
    expect run_command("--folder typo --high 2 --low 1 convert") == CommandResult {
      exit_code: 125,
      stderr: "backpause: can't scan: \"typo\": no such file or folder\n",
    }

    for mistake in ["--low 1000", "--low 0", "--high lots", "--interval 0s", "--lookahead=-1s"] {
      expect run_command("{marks} {mistake} convert").exit_code == 125
    }

    expect run_command(marks).exit_code == 125
    expect run_command("--help").stdout.contains("usage")
    expect not Exec.calls.any(words => words[0] == "convert")
  })
}

const parts = "--unfinished *.part"

test "unfinished bytes are in the log and the report, and finishing a piece adds no flow" {
  with_tool(() => {
    stage("a.part", 10)
    stage("night/obs1.tmp/table/f0", 20)
    stage("b.fits", 40)
    process = start_run(2.75s, "--verbose {parts} --unfinished obs?.tmp")
    rename("stage/a.part", "stage/a.fits")
    pass(1s)
    rename("stage/night/obs1.tmp", "stage/night/obs1.ms")
    expect process.wait_for_exit(2s) == 0
    line = "backpause: running: backlog 70 B, projected 70 B, filling 0 B/s, draining 0 B/s"
    expect process.stderr() == """
      {line}, unfinished 30 B
      {line}, unfinished 20 B
      {line}, unfinished 0 B
      backpause: time lost: 0.00 s of 2.75 s, in 0 pauses
      backpause: largest overshoot: 0 bytes (0 B)
      backpause: peak backlog: 70 bytes (70 B)
      backpause: final backlog: 70 bytes (70 B)
      backpause: produced: 0 bytes (0 B)
      backpause: drained: 0 bytes (0 B)
      backpause: peak unfinished: 30 bytes (30 B)

      """
  })
}

test "an unfinished file that an incomplete scan misses stays as it was last seen" {
  with_tool(() => {
    stage("missed.part", 10)
    stage("seen.part", 20)
    process = start_run(1h, "--verbose {parts}")
    remove_file("stage/missed.part")
    rename("stage/seen.part", "stage/seen.fits")
    spoil_next_scan()
    pass(1s)
    expect last_line(process).ends_with(", unfinished 10 B")
    pass(1s)
    expect last_line(process).ends_with(", unfinished 0 B")
  })
}

test "the peak of unfinished bytes may be none at all, or come with the last write" {
  with_tool(() => {
    process = start_run(750ms, parts)
    size = each(0, 7)
    stage(if size == 0 { "a.fits" } else { "a.part" }, 7)
    expect process.wait_for_exit(1s) == 0
    expect last_line(process) == "backpause: peak unfinished: {size} bytes ({size} B)"
  })
}

test "the projection adds what each piece lacks, so a pause comes while it's small" {
  with_tool(() => {
    process = start_run(1h, "--lookahead 0s {parts} --piece-size 1000")
    stage("a.part", 10)
    pass(1s)
    expect last_line(process).contains("paused: backlog 10 B, projected 1010 B,") and is_stopped()
  })
}

test "a folder lacks the piece size once, an empty file all of it, and a large file nothing" {
  with_tool(() => {
    process = start_run(1h, "--verbose --lookahead 0s {parts} --piece-size 100")
    for (name, size) in [
      ("set.part/a", 10),
      ("set.part/deep/b.part", 20),
      ("c.part", 0),
      ("d.part", 150),
    ] {
      stage(name, size)
    }

    pass(1s)
    expect last_line(process).contains("backlog 180 B, projected {180 + 70 + 100 + 180} B,")
  })
}

test "a leftover adds nothing under any name, until it grows or gets a new file" {
  with_tool(() => {
    stage("old.part/a", 10)
    stage("done.fits", 20)
    process = start_run(1h, "--verbose --lookahead 0s --window 1s {parts} --piece-size 100")
    rename("stage/old.part", "stage/older.part")
    rename("stage/done.fits", "stage/redo.part")
    stage("older.part/a", 5)
    pass(1s)
    expect last_line(process).contains("backlog 25 B, projected 25 B,")

    // It's still smaller than it was at the start, and has left the window by the second scan.
    (name, size, backlog) = each(("older.part/a", 6, 26), ("older.part/b", 0, 25))
    stage(name, size)
    pass(2s)
    expect last_line(process).contains("backlog {backlog} B, projected 120 B,")
  })
}

test "a piece that comes while the converter waits to start is a leftover" {
  with_tool(() => {
    stage("old", 2000)
    process = start_run(1h, "--verbose {parts} --piece-size 100")
    stage("a.part", 10)
    pass(1s)
    remove_file("stage/old")
    pass(2s)

    // The 10 bytes did arrive during the last pause.
    expect last_line(process).contains("running: backlog 10 B, projected 20 B,")
  })
}

test "with a piece size, there's no lookahead while the unfinished bytes reach the low mark" {
  with_tool(() => {
    (option, size, projected) = each(
      ("--piece-size 300", 199, 300 + 199 + 2 * 199),
      ("--piece-size 300", 200, 300 + 200),
      ("", 200, 200 + 200 + 2 * 200),
    )

    process = start_run(1h, "--low 200 --verbose {parts} {option}")
    stage("a.part", size)
    pass(1s)
    expect last_line(process).contains("running: backlog {size} B, projected {projected} B,")
  })
}

test "a stuck run says so once in each pause, which goes on until the piece is cleared away" {
  with_tool(() => {
    line = "backpause: stuck: unfinished 500 B, low mark 500 B\n"
    process = start_run(1h, parts)
    for pause in 0..2 {
      stage("a.part", 500)
      stage("b.fits", 600)

      // The scan that starts the pause didn't begin in it, and the next one is incomplete.
      pass(1s)
      spoil_next_scan()
      pass(1s)
      expect is_stopped() and process.stderr().count(line) == pause
      pass(1s)
      expect process.stderr().ends_with(line)
      spoil_next_scan()
      remove_file("stage/b.fits")
      pass(10s)
      expect is_stopped() and process.stderr().count(line) == pause + 1
      remove_file("stage/a.part")
      pass(1s)
      expect not is_stopped()
    }
  })
}

test "a converter that's running or held isn't stuck" {
  with_tool(() => {
    stage("a.part", 600)
    process = start_run(1h, parts)
    pass(2s)
    rename("stage", "away")
    pass(2s)
    rename("away", "stage")
    pass(2s)
    expect Exec.signals.last() == :cont and not process.stderr().contains("stuck")
  })
}

test "giving up cancels the converter as SIGTERM does, once every scan for that long was stuck" {
  with_tool(() => {
    seconds = each(0, 3)
    process = start_run(1h, "{parts} --give-up {seconds}s")
    stage("a.part", 2000)
    expect process.wait_for_exit(1.4s + 1s * seconds) is none
    expect process.wait_for_exit(200ms) == 124
    expect Exec.signals == List.filled(seconds + 2, unix.SignalKind.stop) + [:term, :cont]
    expect process.stderr().lines()[2..5] == [
      "backpause: stuck: unfinished 1.9 KiB, low mark 500 B",
      "backpause: gave up",
      "backpause: time lost: {seconds + 1}.00 s of {seconds + 2}.00 s, in 1 pause",
    ]
  })
}

test "a converter that's given up on has its grace period, and the scans go on" {
  with_tool(() => {
    Exec.register("convert", Script { steps: [:sleep(1h)], ignores_signals: true })
    process = start_command("{marks} --interval 1s --grace 5s {parts} --give-up 0s convert")
    pass(500ms)
    stage("a.part", 2000)
    pass(2s)
    stage("a.part", 3000)
    pass(1s)
    remove_file("stage/a.part")
    expect process.wait_for_exit(3.4s) is none and not Exec.signals.has(:kill)
    expect process.wait_for_exit(200ms) == 124 and Exec.signals.has(:kill)
    expect process.stderr().contains("time lost: 1.00 s of 7.00 s")
    expect last_line(process).contains("peak unfinished: 3000 bytes")
  })
}

test "a run can give up on leftovers without starting the converter" {
  with_tool(() => {
    stage("old.part", 2000)
    process = start_run(1h, "{parts} --give-up 0s")
    expect process.wait_for_exit(600ms) == 124 and Exec.calls.is_empty()
  })
}

test "any scan that isn't stuck, or a Ctrl-Z, starts the wait to give up over" {
  with_tool(() => {
    process = start_run(1h, "{parts} --give-up 3s")
    stage("a.part", 2000)
    pass(4s)
    match each(0..4) {
      0 => pass_second(:incomplete)
      1 => pass_second(:unreadable)
      2 => {
        rename("stage/a.part", "stage/a.fits")
        pass(1s)
        rename("stage/a.fits", "stage/a.part")
      }
      else => {
        process.signal(:tstp)
        pass(10s)
        process.signal(:cont)
        expect process.wait_for_exit(2.9s) is none and process.wait_for_exit(200ms) == 124
        return
      }
    }

    expect process.wait_for_exit(3.4s) is none and process.wait_for_exit(200ms) == 124
    expect process.stderr().count("stuck") == 1
  })
}

test "a signal that comes during the scan that would give up is acted on first" {
  with_tool(() => {
    process = start_run(1h, "{parts} --give-up 0s")
    stage("a.part", 2000)
    pass(1s)
    (signal, exit_code): (unix.SignalKind, Int?) = each((:int, 130), (:tstp, none), (:cont, 124))
    Signals.received.answer_next(:ok(signal))
    expect process.wait_for_exit(1s) == exit_code and process.stderr().contains("stuck")
  })
}

test "a pause that the carrier could end is never given up on, however slow the carrier is" {
  with_tool(() => {
    process = start_run(1h, "--interval 1m {parts} --give-up 0s")
    stage("a.part", 499)
    stage("b.fits", 2000)
    main_host().run_function(() => {
      file_details.make_hard_link("stage/b.fits", "stage/b.part") catch e { panic("{e}") }
    })

    pass(30m)
    expect is_stopped() and not process.stderr().contains("stuck")
    for name in ["b.part", "b.fits"] { remove_file("stage/{name}") }
    pass(1m)
    expect Exec.signals.last() == :cont
  })
}

test "a mistake in the options for unfinished files" {
  with_tool(() => {
    Exec.register("convert", Script {})
    (mistake, named) = each(
      ("--unfinished=", "--unfinished"),
      ("--unfinished a/*.part", "--unfinished"),
      ("{parts} --unfinished *.[ab", "--unfinished"),
      ("--piece-size 10", "--piece-size needs --unfinished"),
      ("{parts} --piece-size 1001", "--piece-size can't be over --high"),
      ("--give-up 1m", "--give-up needs --unfinished"),
      ("{parts} --give-up=-1s", "--give-up"),
    )

    outcome = run_command("{marks} {mistake} convert")
    expect outcome.exit_code == 125 and outcome.stderr.lines()[0].contains(named)
    expect Exec.calls.is_empty()
  })
}

const logs = "--ignore *.log"

test "an ignored file causes no pause, and leaves no trace in the log or the report" {
  with_tool(() => {
    stage("run.log", 2000)
    stage("notes/old", 2000)
    process = start_run(2.75s, "--verbose {logs} --ignore notes")
    stage("run.log", 9000)
    stage("notes/new", 9000)
    pass(1s)
    stage("run.log", 1)
    remove_file("stage/notes/old")
    expect process.wait_for_exit(2s) == 0 and not Exec.signals.has(:stop)
    line = "backpause: running: backlog 0 B, projected 0 B, filling 0 B/s, draining 0 B/s\n"
    expect process.stderr() == line.repeat(3) + """
      backpause: time lost: 0.00 s of 2.75 s, in 0 pauses
      backpause: largest overshoot: 0 bytes (0 B)
      backpause: peak backlog: 0 bytes (0 B)
      backpause: final backlog: 0 bytes (0 B)
      backpause: produced: 0 bytes (0 B)
      backpause: drained: 0 bytes (0 B)

      """
  })
}

test "an ignored file doesn't keep a pause from ending, or make a run stuck" {
  with_tool(() => {
    process = start_run(1h, "{logs} {parts} --give-up 0s")
    stage("a.fits", 2000)
    stage("set.part/table", 499)
    for second in 1..=3 {
      stage("set.part/write.log", 1000 * second)
      pass(1s)
      expect is_stopped()
    }

    remove_file("stage/a.fits")
    pass(1s)
    expect Exec.signals.last() == :cont and not process.stderr().contains("stuck")
  })
}

test "a rename to or from an ignored name changes the backlog, but adds no flow" {
  with_tool(() => {
    stage("a.log", 10)
    stage("night/b", 200)
    process = start_run(2.75s, "--verbose {logs} --ignore notes")
    rename("stage/a.log", "stage/a.fits")
    pass(1s)
    rename("stage/night", "stage/notes")
    expect process.wait_for_exit(2s) == 0
    for scan, size in [200, 210, 10] {
      expect process.stderr().lines()[scan]
        == "backpause: running: backlog {size} B, projected {size} B, filling 0 B/s, draining 0 B/s"
    }

    expect process.stderr().contains("produced: 0 bytes")
    expect process.stderr().contains("drained: 0 bytes")
  })
}

test "a file stays in the backlog and its piece, at its old size, until it's known to be ignored" {
  with_tool(() => {
    stage("a.part", 10)
    process = start_run(1h, "--verbose {logs} {parts}")
    rename("stage/a.part", "stage/a.log")
    stage("a.log", 5000)
    spoil_next_scan()
    pass(1s)
    expect last_line(process).contains("running: backlog 10 B (scan incomplete), projected 10 B,")
    expect last_line(process).ends_with(", unfinished 10 B")
    pass(1s)
    expect last_line(process).contains("running: backlog 0 B, projected 0 B,")
    expect last_line(process).ends_with("draining 0 B/s, unfinished 0 B")
  })
}

test "a log doesn't make a piece of a folder, or wake a leftover, and may become one" {
  with_tool(() => {
    stage("old.part/a", 10)
    stage("b.log", 20)
    process = start_run(1h, "--verbose {logs} {parts} --piece-size 100")
    stage("old.part/write.log", 5)
    stage("new.part/write.log", 5)
    rename("stage/b.log", "stage/b.part")
    pass(1s)
    expect last_line(process).contains("backlog 30 B, projected 30 B,")
    expect last_line(process).ends_with(", unfinished 30 B")
  })
}

fn make_unreadable(path: Path) {
  main_host().run_function(() => file_details.chmod(path, 0) catch e { panic("{e}") })
}

test "an ignored folder that can't be read doesn't keep a run from starting, or hold it" {
  with_tool(() => {
    stage("notes/old", 2000)
    is_from_start = each(true, false)
    if is_from_start { make_unreadable("stage/notes") }
    process = start_run(2.75s, "--ignore notes")
    make_unreadable("stage/notes")
    expect process.wait_for_exit(3s) == 0 and Exec.signals.is_empty()
    expect process.stderr().contains("in 0 pauses") and not process.stderr().contains("can't")
  })
}

test "a pattern to ignore is refused just as one for unfinished files is" {
  with_tool(() => {
    Exec.register("convert", Script {})
    source = each("", "logs/*", "*.[ab")
    outcome = run_command("{marks} {logs} --ignore={source} convert")
    expect outcome.exit_code == 125 and Exec.calls.is_empty()
    expect outcome.stderr.contains("--ignore has to be a shell pattern")
  })
}
