// The command that fills the staging folder, along with every process that it starts.
import exec
import system
import tasks
import unix

pub type Converter { child: exec.Child }

pub data CannotStart { reason: system.FsError }

pub data CannotSignal { reason: system.FsError }

pub type Exit = exited(u8) | killed(signal_number: Int)

pub fn Converter.start(command: exec.Command) -> Converter {
  options = exec.Start {
    // A group in the background is stopped if it reads the terminal.
    input: if Terminal.is_terminal(:input) { :discard } else { :inherit },
    output: :inherit,
    error: :inherit,
    passes_inherited_fds: true,
    // A process that the command leaves running may be halfway through a file, so the run waits for
    // it. A tree is also killed if the wrapper is, so none of it can be left paused for good.
    group: :tree(forever),
  }

  match exec.start(command, options) {
    :started(child) => Converter { child }
    :not_runnable => fail CannotStart { reason: :invalid }
    :failed(reason) => fail CannotStart { reason }
  }
}

// SIGSTOP can't be caught or ignored, as SIGTSTP can.
pub fn Converter.pause(self) { @signal_group(:stop) }

pub fn Converter.resume(self) { @signal_group(:cont) }

// Passes `signal` on, and kills whatever is still running after `grace`.
pub fn Converter.cancel(self, signal: unix.SignalKind, grace: Duration) {
  // A stopped process only acts on a signal once it's continued. In this order, it can't get back
  // to work between the two.
  @signal_group(signal)
  @resume()
  if tasks.limit_waits(grace, () => @wait()) is none { _ = exec.stop(@child, :kill, 0s) }
}

fn Converter.signal_group(self, signal: unix.SignalKind) {
  // A group that's missing has just ended, which `wait` will tell.
  if Exec.signal(@child, signal, true) is :failed(reason) and reason is not :missing | :closed {
    fail CannotSignal { reason }
  }
}

// Waits for all of its processes to end. Returns none if the wait is canceled.
pub fn Converter.wait(self) -> Exit? {
  match exec.wait_for_end(@child) {
    :exited(code) => :exited(u8(code))
    :killed(number) => :killed(number)
    :timed_out => none
    :gone => panic("the converter's exit was already collected")
  }
}
