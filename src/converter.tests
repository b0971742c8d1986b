import exec { FakeExec, FakeStreams, Script, Scripts }
import io
import sim
import system { FakeDisk }
import unix { FakeProcess, FakeTerminal }

with Exec, Scripts = FakeExec.new(),
  Net = FakeStreams.new(),
  Terminal = FakeTerminal.new(),
  Process, ProcessControl = FakeProcess.new(),
  Fs, Disk, FileInfo, FileControl = FakeDisk.new()

fn add_process(pid: Int, parent: Int, group: Int, state: Str = "S", start_time: Int = 77) {
  line = "{pid} (x) {state} {parent} {group} {"0 ".repeat(16)}{start_time} 0\n"
  Fs.files["/proc/{pid}/stat"] = line.bytes
  ProcessControl.live_pids.push(pid)
}

// Its strays are 30 and that one's child, 20. 40 is in its group, and 50 is someone else's.
fn start_family() -> Converter {
  add_process(50, parent: 1, group: 50)
  Exec.register("convert", Script { steps: [:sleep(1h)] })
  var family = Converter.start(exec.any_program("convert"))
  family.root = 10
  add_process(40, parent: 10, group: family.group)
  add_process(30, parent: 40, group: 30)
  add_process(20, parent: 30, group: 30)
  family
}

fn sent_singly() -> List<(Int, unix.SignalKind)> {
  ProcessControl.signal_exact.calls.map(call => (call.args.pid, call.args.what))
}

test "processes are stopped parents first, and continued parents last" {
  var family = start_family()
  family.pause()
  family.resume()
  expect sent_singly() == [(40, :stop), (30, :stop), (20, :stop), (20, :cont), (30, :cont)]
  expect Exec.signals == [:stop, :cont]
}

test "parents that never stop only hold up a pause for a second in all" {
  sim.set_max_delay(0ms)
  family = start_family()
  for pid in [40, 30] {
    Fs.files["/proc/{pid}/task/{pid}/stat"] = io.read("/proc/{pid}/stat")
  }

  started = Clock.monotonic()
  family.pause()
  expect Clock.monotonic() - started == 1s
  expect sent_singly() == [(40, :stop), (30, :stop), (20, :stop)] and Exec.signals == [:stop]
}

// Stands for a stray that starts another just before its signal arrives.
data Spawner {}

Spawner is ProcessControl {
  fn signal_exact(
    self,
    pid: Int,
    start_time: Int,
    what: unix.SignalKind,
  ) -> ProcessControl.signal_exact {
    if 20 <= pid < 23 { add_process(pid + 1, parent: pid, group: 30) }
    ProcessControl.signal_exact(pid, start_time, what)
  }

  forward signal, signal_group, wait_for_exit, set_resource_limit, nice, set_affinity, lock_memory
  forward umask
}

test "a stray that's started during a pause is stopped too" {
  family = start_family()
  with ProcessControl = Spawner {} { family.pause() }
  expect sent_singly().map(sent => sent.0) == [40, 30, 20, 21, 22, 23]
}

test "a stray that has exited or is another user's doesn't keep the rest from being signaled" {
  var family = start_family()
  ProcessControl.signal_exact.answer_next(:failed(each(:missing, :denied)))
  family.resume()
  expect sent_singly() == [(20, :cont), (30, :cont)] and Exec.signals == [:cont]
}

test "a signal that can't be sent isn't taken for a pause" {
  family = start_family()
  if each(true, false) {
    Exec.signal.answer_next(:failed(:other))
  } else {
    ProcessControl.signal_exact.answer_next(:failed(:other))
  }

  expect family.pause() fails CannotSignal { reason: :other }
}

test "a group that has just ended is no failure" {
  family = start_family()
  Exec.signal.answer_next(:failed(each(:missing, :closed)))
  expect family.pause() succeeds
}

test "a cancel reaches every stray before any is continued" {
  var family = start_family()
  family.cancel(:term)
  expect sent_singly() == [(30, :term), (20, :term), (20, :cont), (30, :cont)]
}

test "after a pause, a stop is only taken for an echo while a child isn't stopped" {
  var family = start_family()
  (was_paused, child_state, start_time) = (each(false, true), each("S", "Z", "T"), each(77, 78))
  if was_paused { family.resume() }
  sent = sent_singly()
  add_process(30, parent: 40, group: 30, state: "T", start_time: start_time)
  add_process(20, parent: 30, group: 30, state: child_state)
  family.end_echoes()
  is_echo = was_paused and child_state != "T" and start_time == 77
  expect sent_singly()[sent.size..] == if is_echo { [(30, :cont)] } else { [] }
}

// The rest runs drawn families on a model of the kernel, in which a signal takes time to act.

type Lag = Int where 0 <= it <= 20  // in milliseconds
type Lags = List<Lag> where 1 <= it.size <= 2

data Relative {
  parent: u8,  // picks the helper or an earlier relative
  has_own_group: Bool,
  lags: Lags,  // how long each of its threads takes to stop
  echo: Lag?,  // how soon it stops itself, as `script` does, once it can read that a child stopped
}

type Relatives = List<Relative> where it.size <= 6

data ModelProcess {
  parent: Int,
  group: Int,
  lags: Lags,
  echo: Lag?,
  stop_sent_at: Int? = none,
  has_news: Bool = false,  // of the stop of a child
  echo_due: Int? = none,
}

type Kernel {
  processes: Map<Int, ModelProcess> = Map(),
  now: Int = 0,
  main_group: Int,
  group_signals_seen: Size = 0,
  has_shown_a_stop: Bool = false,  // to a parent that was able to act on it
}

fn Kernel.new(relatives: [Relative], main_group: Int) -> Kernel {
  var kernel = Kernel { main_group }
  for index, relative in relatives {
    choice = Int(relative.parent) % (index + 1)

    // Pids wrap around, so a child's needn't be above its parent's.
    (pid, parent) = (99 - index, if choice == index { 10 } else { 99 - choice })
    inherited = kernel.processes.get(parent)?.group else main_group
    group = if relative.has_own_group { pid } else { inherited }
    kernel.processes[pid] = ModelProcess { parent, group, lags: relative.lags, echo: relative.echo }
  }

  kernel.update()
  kernel
}

fn Kernel.is_thread_stopped(self, process: ModelProcess, lag: Lag) -> Bool {
  process.stop_sent_at is some(time) and @now >= time + lag
}

fn Kernel.is_stopped(self, pid: Int) -> Bool {
  process = @processes.get(pid) else panic("no such process")
  process.lags.all(lag => @is_thread_stopped(process, lag))
}

fn Kernel.deliver(edit self, pid: Int, signal: unix.SignalKind) {
  edit process = @processes.get(pid) else panic("no such process")
  if signal is :stop { process.stop_sent_at = process.stop_sent_at else @now }
  if signal is :cont { process.stop_sent_at = none }
  if signal is :cont and process.echo is some(lag) and replace(edit process.has_news, false) {
    process.echo_due = @now + lag
  }
}

// Delivers what's been sent to the group, looks for the harm, and writes /proc.
fn Kernel.update(edit self) {
  for signal in Exec.signals[replace(edit @group_signals_seen, Exec.signals.size)..] {
    for pid in @processes.keys() {
      if @processes.get(pid)?.group == @main_group { @deliver(pid, signal) }
    }
  }

  for _, edit process in @processes {
    if process.echo_due is some(time) and @now >= time {
      process.stop_sent_at = @now - (process.lags.max() else 0)
      process.echo_due = none
    }
  }

  for pid in @processes.keys() {
    parent = @processes.get(pid)?.parent else panic("no such process")
    if @is_stopped(pid) and parent != 10 {
      if not @is_stopped(parent) { @has_shown_a_stop = true }
      if edit @processes.get(parent) is some(listener) { listener.has_news = true }
    }
  }

  for pid, process in @processes {
    is_busy = process.stop_sent_at is not none or process.echo_due is not none
    blocked = if process.echo is none { 0 } else { 1 << 16 }  // SIGCHLD, which it reads for itself
    rest = "{process.parent} {process.group} {"0 ".repeat(16)}77 {"0 ".repeat(9)}{blocked} 0 0\n"
    for thread, lag in process.lags {
      awake = if thread == 0 and is_busy { "R" } else { "S" }
      line = "{pid} (x) {if @is_thread_stopped(process, lag) { "T" } else { awake }} {rest}"
      Fs.write_file("/proc/{pid}/task/{pid + 1000 * thread}/stat", line)
      if thread == 0 { Fs.write_file("/proc/{pid}/stat", line) }
    }
  }
}

fn Kernel.pass(edit self, milliseconds: Int) {
  @update()
  for _ in 0..milliseconds {
    @now += 1
    @update()
  }
}

Kernel is ProcessControl {
  fn signal_exact(
    edit self,
    pid: Int,
    _start_time: Int,
    what: unix.SignalKind,
  ) -> ProcessControl.signal_exact {
    @update()
    @deliver(pid, what)
    @update()
    :done
  }

  forward signal, signal_group, wait_for_exit, set_resource_limit, nice, set_affinity, lock_memory
  forward umask
}

Kernel is Timer {
  fn sleep(edit self, time: Duration) -> Timer.sleep {
    @pass(time.ms())
    Timer.sleep(time)
  }

  forward block_core
}

fn start_on_kernel(relatives: [Relative]) -> (Converter, Kernel) {
  Fs.files["/proc/1/stat"] = []
  Exec.register("convert", Script { steps: [:sleep(1h)] })
  var family = Converter.start(exec.any_program("convert"))
  family.root = 10
  kernel = Kernel.new(relatives, family.group)
  (family, kernel)
}

test "a pause stops every process, none stays stopped, and no parent can see its child stopped" (
  relatives: Relatives,
) {
  var (family, kernel) = start_on_kernel(relatives)
  with ProcessControl, Timer = edit kernel { family.pause() }
  kernel.pass(20)
  expect kernel.processes.keys().all(pid => kernel.is_stopped(pid))
  with ProcessControl, Timer = edit kernel { family.resume() }
  kernel.pass(20)
  expect not kernel.processes.keys().any(pid => kernel.is_stopped(pid))
  expect not kernel.has_shown_a_stop
}
