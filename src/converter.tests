import exec { FakeExec, FakeStreams, Script, Scripts }
import system { FakeDisk }
import unix { FakeProcess, FakeTerminal }

with Exec, Scripts = FakeExec.new(),
  Net = FakeStreams.new(),
  Terminal = FakeTerminal.new(),
  Process, ProcessControl = FakeProcess.new(),
  Fs, Disk, FileInfo, FileControl = FakeDisk.new()

fn add_process(pid: Int, parent: Int, group: Int) {
  Fs.files["/proc/{pid}/stat"] = "{pid} (x) S {parent} {group} {"0 ".repeat(16)}77 0\n".bytes
  ProcessControl.live_pids.push(pid)
}

// Its strays are 30 and that one's child, 20. 40 is in its group, and 50 is someone else's.
fn start_family() -> Converter {
  add_process(50, parent: 1, group: 50)
  Exec.register("convert", Script { steps: [:sleep(1h)] })
  var family = Converter.start(exec.any_program("convert"))
  family.root = 10
  add_process(40, parent: 10, group: family.group)
  add_process(30, parent: 40, group: 30)
  add_process(20, parent: 30, group: 30)
  family
}

fn sent_to_strays() -> List<(Int, unix.SignalKind)> {
  ProcessControl.signal_exact.calls.map(call => (call.args.pid, call.args.what))
}

test "strays are stopped parents first, and continued parents last" {
  family = start_family()
  family.pause()
  family.resume()
  expect sent_to_strays() == [(30, :stop), (20, :stop), (20, :cont), (30, :cont)]
  expect Exec.signals == [:stop, :cont]
}

// Stands for a stray that starts another just before its signal arrives.
data Spawner {}

Spawner is ProcessControl {
  fn signal_exact(
    self,
    pid: Int,
    start_time: Int,
    what: unix.SignalKind,
  ) -> ProcessControl.signal_exact {
    if 20 <= pid < 23 { add_process(pid + 1, parent: pid, group: 30) }
    ProcessControl.signal_exact(pid, start_time, what)
  }

  forward signal, signal_group, wait_for_exit, set_resource_limit, nice, set_affinity, lock_memory
  forward umask
}

test "a stray that's started during a pause is stopped too" {
  family = start_family()
  with ProcessControl = Spawner {} { family.pause() }
  expect sent_to_strays().map(sent => sent.0) == [30, 20, 21, 22, 23]
}

test "a stray that has exited or is another user's doesn't keep the rest from being signaled" {
  family = start_family()
  ProcessControl.signal_exact.answer_next(:failed(each(:missing, :denied)))
  family.resume()
  expect sent_to_strays() == [(20, :cont), (30, :cont)] and Exec.signals == [:cont]
}

test "a signal that can't be sent isn't taken for a pause" {
  family = start_family()
  if each(true, false) {
    Exec.signal.answer_next(:failed(:other))
  } else {
    ProcessControl.signal_exact.answer_next(:failed(:other))
  }

  expect family.pause() fails CannotSignal { reason: :other }
}

test "a group that has just ended is no failure" {
  family = start_family()
  Exec.signal.answer_next(:failed(each(:missing, :closed)))
  expect family.pause() succeeds
}

test "a cancel reaches every stray before any is continued" {
  start_family().cancel(:term)
  expect sent_to_strays() == [(30, :term), (20, :term), (20, :cont), (30, :cont)]
}
