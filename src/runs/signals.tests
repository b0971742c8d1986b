// Tests cancels, Ctrl-Z and warnings.
import exec { Script }
import sockets { Signals }
import unix
import server/scenarios { remove_file, start_command }
import ../main { is_stopped, last_line, marks, pass, rename, stage, start_run, with_tool }

with scenarios

test "a cancel reaches a paused converter, and there's still a report" {
  with_tool(() => {
    signal: unix.SignalKind = each(:term, :int, :hup, :quit)
    process = start_run(1h)
    stage("a", 2000)
    pass(1s)
    process.signal(signal)
    expect process.wait_for_exit(1s) == 128 + signal.number
    expect Exec.signals == [:stop, signal, :cont]
    expect process.stderr().contains("time lost: 0.50 s of 1.50 s, in 1 pause\n")
  })
}

test "a converter that ignores a cancel is killed after the grace period" {
  with_tool(() => {
    Exec.register("convert", Script { steps: [:sleep(1h)], ignores_signals: true })
    (option, grace) = each(("--grace 5s", 5s), ("", 10s))
    process = start_command("{marks} {option} convert")
    pass(1s)
    process.signal(:term)
    expect process.wait_for_exit(grace - 100ms) is none and not Exec.signals.has(:kill)
    expect process.wait_for_exit(200ms) == 143 and Exec.signals.has(:kill)

    // The grace period is part of the run, and isn't time lost.
    expect process.stderr().contains("time lost: 0.00 s of {grace.seconds() + 1}.00 s")
  })
}

test "an overshoot during a cancel's grace period is in the report" {
  with_tool(() => {
    Exec.register("convert", Script { steps: [:sleep(1h)], ignores_signals: true })
    process = start_command("{marks} --interval 1s convert")
    pass(500ms)
    process.signal(:term)
    pass(500ms)
    stage("flushed", 5000)
    pass(1s)
    remove_file("stage/flushed")
    expect process.wait_for_exit(10s) == 143
    expect process.stderr().contains("largest overshoot: 4000 bytes")
  })
}

test "an overshoot that lasts for an interval is reported, at any time in the converter's life" {
  with_tool(() => {
    Exec.register("convert", Script { steps: [:sleep(1h)], ignores_signals: true })
    process = start_command("{marks} --interval 1s --grace 4s convert")
    pass(250ms)
    (base, burst_second) = (each(0, 2000), each(0..6))
    stage("base", base)
    for second in 0..6 {
      stage("burst", if second == burst_second { 5000 } else { 0 })
      pass(500ms)
      if second == 2 { process.signal(:term) }
      pass(500ms)
    }

    remove_file("stage/burst")
    expect process.wait_for_exit(1s) == 143
    expect process.stderr().contains("largest overshoot: {base + 4000} bytes")
  })
}

test "a run can be canceled before the converter has started" {
  with_tool(() => {
    stage("old", 2000)
    process = start_run(1h)
    process.signal(:int)
    expect process.wait_for_exit(1s) == 130
    expect not Exec.calls.any(words => words[0] == "convert")
  })
}

test "a cancel that comes during a scan keeps that scan from starting the converter" {
  with_tool(() => {
    was_waiting = each(false, true)
    if was_waiting { stage("old", 2000) } else { Signals.received.answer_next(:ok(:int)) }
    process = start_run(1h)
    if was_waiting {
      remove_file("stage/old")
      Signals.received.answer_next(:ok(:int))
    }

    expect process.wait_for_exit(1s) == 130
    expect not Exec.calls.any(words => words[0] == "convert")
    expect process.stderr().contains(if was_waiting { "in 1 pause\n" } else { "in 0 pauses\n" })
  })
}

test "Ctrl-Z holds the converter too, and isn't a way out of a pause" {
  with_tool(() => {
    was_paused = each(false, true)
    process = start_run(1h)
    stage("a", if was_paused { 2000 } else { 10 })
    pass(1s)
    process.signal(:tstp)
    pass(5s)
    expect is_stopped()
    if was_paused { stage("a", 600) }
    process.signal(:cont)
    pass(100ms)
    expect is_stopped() == was_paused

    // The time that it's held is lost too.
    process.signal(:term)
    expect process.wait_for_exit(1s) == 143
    lost = if was_paused { "5.60" } else { "5.00" }
    expect process.stderr().contains("time lost: {lost} s of 6.60 s, in 1 pause\n")
  })
}

test "a Ctrl-Z that's been followed by SIGCONT by the time it's read doesn't stop the run" {
  with_tool(() => {
    process = start_run(5s)
    process.signal(:tstp)
    process.signal(:cont)
    expect process.wait_for_exit(10s) == 0
    expect ProcessControl.signal never called
  })
}

test "the wrapper only stops itself if no signal that has come asks for anything else" {
  with_tool(() => {
    signals: List<unix.SignalKind> = List.filled_by(3, _ => each(:tstp, :cont, :term))
    process = start_run(5s)
    for signal in signals { process.signal(signal) }
    is_suspended = signals.all(signal => signal is :tstp)
    exit_code = process.wait_for_exit(10s)
    expect ProcessControl.signal.calls.size == if is_suspended { 1 } else { 0 }
    expect exit_code == if is_suspended { none } else if signals.has(:term) { 143 } else { 0 }
  })
}

type Phase = waiting_to_start | running | paused | held | suspended | canceled

// This isn't the program's own list, which could have lost one.
table Warning | signal: unix.SignalKind {
  usr1        | :usr1
  usr2        | :usr2
  alarm       | :alrm
  cpu_time    | :xcpu
}

// The Bool says whether the signal has a moment to itself, or piles up with the next one.
type Warnings = List<(Warning, Bool)> where it.size <= 5

test "whenever warnings come, they go to the converter's first process and change nothing else" (
  phase: Phase,
  warnings: Warnings,
) {
  with_tool(() => {
    Exec.register("convert", Script { code: 7, steps: [:sleep(8s)], ignores_signals: true })
    stage("a", if phase is :waiting_to_start { 2000 } else { 0 })
    process = start_command("{marks} --interval 1s convert")
    pass(500ms)
    if phase is :paused { stage("a", 2000) }
    if phase is :held { rename("stage", "away") }
    pass(1s)
    if phase is :suspended { process.signal(:tstp) }
    if phase is :canceled { process.signal(:term) }
    for (warning, is_alone) in warnings {
      process.signal(warning.signal)
      if is_alone { pass(100ms) }
    }

    expect process.wait_for_exit(2s) is none
    to_group = Exec.signal.calls.filter(call => call.args.group).map(call => call.args.kind)
    expect Set.of(to_group) == Set.of(match phase {
      :waiting_to_start | :running => List<unix.SignalKind>()
      :paused | :held | :suspended => [:stop]
      :canceled => [:term, :cont]
    })

    if phase is :held { rename("away", "stage") }
    if phase is :suspended { process.signal(:cont) }
    remove_file("stage/a")
    expect process.wait_for_exit(2m) == if phase is :canceled { 143 } else { 7 }
    expect last_line(process).contains("drained: ")

    // The system merges a signal with the same one that's still waiting.
    sent = Exec.signal.calls.filter(call => not call.args.group).map(call => call.args.kind)
    due = if phase is :waiting_to_start { [] } else { warnings.map(warning => warning.0.signal) }
    expect Set.of(sent) == Set.of(due) and sent.size <= due.size
    if warnings.all(warning => warning.1) and phase is not :suspended { expect sent == due }
  })
}
