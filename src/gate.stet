// Owns the converter, and starts, pauses and resumes it as the policy says.
import exec
import tasks
import unix
import ./converter { Converter, Exit }
import ./policy { Marks, Reading, State }
import ./requests { Warning }

pub type Gate {
  command: exec.Command,
  pub readonly marks: Marks,
  pub readonly state: State = :starting,
  child: Converter? = none,
}

pub fn Gate.new(take command: exec.Command, marks: Marks) -> Gate {
  claim result.marks == marks and result.state is :starting and not result.has_started()

  Gate { command, marks }
}

pub fn Gate.has_started(self) -> Bool { @child is not none }

// This is only false after a start has failed, which ends the run.
pub spec fn Gate.has_child_if_due(self) -> Bool {
  @state is :starting | :paused or @child is not none
}

// `reading` is none if the folder couldn't be scanned. `announce` is only called while the
// converter isn't running, so what it logs is in order with the converter's own output.
pub fn Gate.steer(edit self, reading: Reading?, announce: fn(State)) {
  claim @state == policy.next_state(old @state, reading, @marks) and @marks == old @marks

  // A converter that's paused for backlog isn't let go until usage is below the low mark.
  claim if old @state is :paused and not policy.is_below_low(reading, old @marks) {
    Converter.resume never called and Converter.start never called
  }

  claim if Converter.end_echoes called { old @state is :running and @state is :running }

  // What's done to the converter matches the state.
  claim if succeeds and (old self).has_child_if_due() { @has_child_if_due() }
  claim if succeeds and @state is not :running and @child is not none { Converter.pause called }
  claim if @state is :running { Converter.pause never called }
  claim if succeeds and @state is :running and old @state is not :running {
    Converter.resume called or Converter.start called
  }

  // A resume never starts it over.
  claim Converter.start.calls.size <= if (old self).has_started() { 0 } else { 1 }

  previous = @state
  @state = policy.next_state(previous, reading, @marks)
  if @state is not :running {
    // This is repeated after every scan, in case someone else has sent SIGCONT.
    if @child is some(child) { child.pause() }
    if @state != previous { announce(@state) }
  } else if previous is not :running {
    announce(@state)
    if edit @child is some(child) { child.resume() } else { @child = Converter.start(@command) }
  } else if edit @child is some(child) {
    child.end_echoes()
  }
}

pub fn Gate.cancel(edit self, signal: unix.SignalKind) {
  claim if @child is not none { Converter.cancel called }
  claim @has_started() == (old self).has_started()

  if edit @child is some(child) { child.cancel(signal) }
}

pub fn Gate.warn(self, warning: Warning) {
  if @child is some(child) { child.warn(warning) }
}

pub fn Gate.kill(self) {
  if @child is some(child) { child.kill() }
}

// Waits for the converter to end. Returns none if the wait is canceled.
pub fn Gate.wait(self) -> Exit? {
  if @child is some(child) { return child.wait() }
  _ = tasks.sleep(forever)
  none
}
