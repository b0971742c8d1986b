// The command that fills the staging folder, along with every process that it starts.
//
// They're found in /proc. Most are in its process group, and the rest are *strays*, such as a
// command under `timeout`, `setsid` or `mpirun`.
import exec
import io
import system
import unix
import ./processes
import ./requests { Warning }

// How long a pause or a resume waits for parents to act on it, while the writers run unwatched.
const max_wait = 1s

pub type Converter {
  child: exec.Child,
  group: Int,
  // The runtime's helper process, which starts the child and adopts its orphans. It's none if /proc
  // hides it.
  root: Int?,
  resumed: List<processes.Entry> = [],  // those that are left of the last pause, parents first
}

pub type CannotStart = not_a_program | failed(system.FsError)

pub data CannotSignal { reason: system.FsError }

pub type Exit = exited(u8) | killed(signal_number: Int)

// Finds a mistyped name at once, since the start itself may have to wait hours for room.
pub fn check_exists(command: exec.Command) {
  exec.check_exists(command) catch reason { fail CannotStart.failed(reason) }
}

pub fn Converter.start(command: exec.Command) -> Converter {
  options = exec.Start {
    // A group in the background is stopped if it reads the terminal.
    input: if Terminal.is_terminal(:input) { :discard } else { :inherit },
    output: :inherit,
    error: :inherit,
    passes_inherited_fds: true,
    // A process that the command leaves running may be halfway through a file, so the run waits for
    // it. A tree is also killed if the wrapper is, so none of it can be left paused for good.
    group: :tree(forever),
  }

  // After `carrier & exec backpause …`, the carrier is this process's child too.
  inherited = own_children()
  child = match exec.start(command, options) {
    :started(started) => started
    :not_runnable => fail CannotStart.not_a_program
    :failed(reason) => fail CannotStart.failed(reason)
  }

  root = own_children().first_where(pid => not inherited.has(pid))
  Converter { group: Exec.pid(child), child, root }
}

fn own_children() -> List<Int> {
  own_pid = Process.pid()
  process_table().filter(entry => entry.parent == own_pid).map(entry => entry.pid)
}

fn process_table() -> List<processes.Entry> {
  processes.list() catch e { fail CannotSignal { reason: e.reason } }
}

// SIGSTOP can't be caught or ignored, as SIGTSTP can. A shell with job control would take its job's
// stop for its end, so no process is stopped until its parent has been seen to stop.
pub fn Converter.pause(self) {
  claim before Exec.signal(_, kind, is_to_group) { kind is :stop and is_to_group }
  claim before ProcessControl.signal_exact(_, _, kind) { kind is :stop }
  claim if succeeds { Exec.signal called }

  deadline = Clock.monotonic() + max_wait

  // A process may start another before it stops, so this looks again until there are no new ones.
  var signaled = Set<Int>()
  loop {
    count = signaled.size
    for process in @family() {
      if process.activity is :stopped or signaled.has(process.pid) { continue }
      if signaled.has(process.parent) {
        wait_until(deadline, () => processes.has_halted(process.parent))
      }

      if signal_one(process, :stop) { signaled.add(process.pid) }
    }

    if signaled.size == count { break }
  }

  // This is for any that /proc didn't show.
  @signal_group(:stop)
}

// Parents are continued last. SIGCONT takes effect as it's sent, so none finds its child stopped.
//
// But a parent such as `script` still reads that its child had stopped, and stops itself in turn.
// That's an *echo*, and it has to be over before that one's own parent can look.
pub fn Converter.resume(edit self) {
  claim before Exec.signal(_, kind, is_to_group) { kind is :cont and is_to_group }
  claim before ProcessControl.signal_exact(_, _, kind) { kind is :cont }
  claim if succeeds { Exec.signal called }

  deadline = Clock.monotonic() + max_wait
  @resumed = @family()
  parents = Set.of(@resumed.map(process => process.parent))
  for process in reverse @resumed {
    may_echo = process.reads_sigchld and parents.has(process.pid)

    // The group's signal is enough for one that has no parent in the family.
    if process.parent == @root and process.group == @group and not may_echo { continue }
    if signal_one(process, :cont) and may_echo { wait_out_echo(process, deadline) }
  }

  @signal_group(:cont)
}

// Waits for a process that's just been continued to go back to sleep, and continues it again
// whenever it stops instead.
fn wait_out_echo(process: processes.Entry, deadline: MonotonicTime) {
  wait_until(deadline, () => match process.refreshed()?.activity else :ended {
    :asleep | :ended => true
    :running | :blocked => false
    :stopped => not signal_one(process, :cont)
  })
}

// An echo may come at any time after a resume. It's taken to be one if a process that was paused
// is stopped while a child that was paused with it isn't.
pub fn Converter.end_echoes(edit self) {
  claim before ProcessControl.signal_exact(_, _, kind) { kind is :cont }

  @resumed = @resumed.filter_map(process => process.refreshed()) catch e {
    fail CannotSignal { reason: e.reason }
  }

  active = @resumed.filter(process => process.activity is not :stopped)
  parents = Set.of(active.map(child => child.parent))
  for process in reverse @resumed {
    if process.activity is :stopped and parents.has(process.pid) { signal_one(process, :cont) }
  }
}

fn wait_until(deadline: MonotonicTime, is_done: fn() -> Bool fails io.Error | CannotSignal) {
  while Clock.monotonic() < deadline {
    is_over = is_done() catch io.Error(e) { fail CannotSignal { reason: e.reason } }
    if is_over { return }
    _ = Timer.sleep(1ms)
  }
}

// Passes `signal` on, and lets the converter act on it.
pub fn Converter.cancel(edit self, signal: unix.SignalKind) {
  claim before Converter.resume(_) { Exec.signal(kind: signal, group: true) called }
  claim if succeeds { Converter.resume called }

  // A stopped process only acts on a signal once it's continued. In this order, it can't get back
  // to work between the two.
  strays = @family().filter(process => process.group != @group)
  @signal_group(signal)
  for stray in strays { signal_one(stray, signal) }
  @resume()
}

// Passes it on to the first process alone. If that's paused, it acts on it once it's resumed.
pub fn Converter.warn(self, warning: Warning) {
  claim before Exec.signal(_, kind, is_to_group) { kind == warning and not is_to_group }

  // This fails if that process has ended or become another user's, and the run goes on.
  _ = Exec.signal(@child, warning, false)
}

pub fn Converter.kill(self) { _ = exec.stop(@child, :kill, 0s) }

// Returns all of its processes, with each parent ahead of its children.
fn Converter.family(self) -> List<processes.Entry> {
  root = @root else return []
  processes.descendants(process_table(), root)
}

fn Converter.signal_group(self, signal: unix.SignalKind) {
  // A group that's missing has just ended, which `wait` will tell.
  if Exec.signal(@child, signal, true) is :failed(reason) and reason is not :missing | :closed {
    fail CannotSignal { reason }
  }
}

// Returns false if the process has exited or has become another user's. A signal to a group passes
// over such members too.
fn signal_one(process: processes.Entry, signal: unix.SignalKind) -> ignorable Bool {
  match ProcessControl.signal_exact(process.pid, process.start_time, signal) {
    :done => true
    :failed(:missing | :denied) => false
    :failed(reason) => fail CannotSignal { reason }
  }
}

// Waits for all of its processes to end. Returns none if the wait is canceled.
pub fn Converter.wait(self) -> Exit? {
  match exec.wait_for_end(@child) {
    :exited(code) => :exited(u8(code))
    :killed(number) => :killed(number)
    :timed_out => none
    :gone => panic("the converter's exit was already collected")
  }
}
