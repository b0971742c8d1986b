// The command that fills the staging folder, along with every process that it starts.
//
// Most of those are in its process group, which takes one signal. The rest are *strays*, such as a
// command under `timeout`, `setsid` or `mpirun`, and are found in /proc.
import exec
import system
import unix
import ./processes

pub type Converter {
  child: exec.Child,
  group: Int,
  // The runtime's helper process, which starts the child and adopts its orphans. It's none if /proc
  // hides it.
  root: Int?,
}

pub type CannotStart = not_a_program | failed(system.FsError)

pub data CannotSignal { reason: system.FsError }

pub type Exit = exited(u8) | killed(signal_number: Int)

// Finds a mistyped name at once, since the start itself may have to wait hours for room.
pub fn check_exists(command: exec.Command) {
  exec.check_exists(command) catch reason { fail CannotStart.failed(reason) }
}

pub fn Converter.start(command: exec.Command) -> Converter {
  options = exec.Start {
    // A group in the background is stopped if it reads the terminal.
    input: if Terminal.is_terminal(:input) { :discard } else { :inherit },
    output: :inherit,
    error: :inherit,
    passes_inherited_fds: true,
    // A process that the command leaves running may be halfway through a file, so the run waits for
    // it. A tree is also killed if the wrapper is, so none of it can be left paused for good.
    group: :tree(forever),
  }

  // After `carrier & exec backpause …`, the carrier is this process's child too.
  inherited = own_children()
  child = match exec.start(command, options) {
    :started(started) => started
    :not_runnable => fail CannotStart.not_a_program
    :failed(reason) => fail CannotStart.failed(reason)
  }

  root = own_children().first_where(pid => not inherited.has(pid))
  Converter { group: Exec.pid(child), child, root }
}

fn own_children() -> List<Int> {
  own_pid = Process.pid()
  process_table().filter(entry => entry.parent == own_pid).map(entry => entry.pid)
}

fn process_table() -> List<processes.Entry> {
  processes.list() catch e { fail CannotSignal { reason: e.reason } }
}

// SIGSTOP can't be caught or ignored, as SIGTSTP can. Parents are stopped first and continued last,
// so that a shell with job control never sees its job stop.
pub fn Converter.pause(self) {
  claim before Exec.signal(_, kind, is_to_group) { kind is :stop and is_to_group }
  claim before ProcessControl.signal_exact(_, _, kind) { kind is :stop }
  claim if succeeds { Exec.signal called }

  @signal_group(:stop)

  // A stray may start another before it stops, so this looks again until there are no new ones.
  var stopped = Set<Int>()
  loop {
    count = stopped.size
    for stray in @strays() {
      if not stopped.has(stray.pid) and signal_stray(stray, :stop) { stopped.add(stray.pid) }
    }

    if stopped.size == count { return }
  }
}

pub fn Converter.resume(self) {
  claim before Exec.signal(_, kind, is_to_group) { kind is :cont and is_to_group }
  claim before ProcessControl.signal_exact(_, _, kind) { kind is :cont }
  claim if succeeds { Exec.signal called }

  for stray in reverse @strays() { signal_stray(stray, :cont) }
  @signal_group(:cont)
}

// Passes `signal` on, and lets the converter act on it.
pub fn Converter.cancel(self, signal: unix.SignalKind) {
  claim before Converter.resume(_) { Exec.signal(kind: signal, group: true) called }
  claim if succeeds { Converter.resume called }

  // A stopped process only acts on a signal once it's continued. In this order, it can't get back
  // to work between the two.
  strays = @strays()
  @signal_group(signal)
  for stray in strays { signal_stray(stray, signal) }
  @resume()
}

pub fn Converter.kill(self) { _ = exec.stop(@child, :kill, 0s) }

fn Converter.strays(self) -> List<processes.Entry> {
  root = @root else return []
  processes.descendants(process_table(), root).filter(entry => entry.group != @group)
}

fn Converter.signal_group(self, signal: unix.SignalKind) {
  // A group that's missing has just ended, which `wait` will tell.
  if Exec.signal(@child, signal, true) is :failed(reason) and reason is not :missing | :closed {
    fail CannotSignal { reason }
  }
}

// Returns false if the process has exited or has become another user's. A signal to a group passes
// over such members too.
fn signal_stray(stray: processes.Entry, signal: unix.SignalKind) -> ignorable Bool {
  match ProcessControl.signal_exact(stray.pid, stray.start_time, signal) {
    :done => true
    :failed(:missing | :denied) => false
    :failed(reason) => fail CannotSignal { reason }
  }
}

// Waits for all of its processes to end. Returns none if the wait is canceled.
pub fn Converter.wait(self) -> Exit? {
  match exec.wait_for_end(@child) {
    :exited(code) => :exited(u8(code))
    :killed(number) => :killed(number)
    :timed_out => none
    :gone => panic("the converter's exit was already collected")
  }
}
