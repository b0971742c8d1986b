// The main loop: scan the folder, steer the converter, and wait.
import exec
import sockets
import tasks
import unix
import ./config { Settings }
import ./converter { Converter }
import ./forecast { Forecast, Span }
import ./gate { Gate }
import ./gauge { Gauge }
import ./ledger { Ledger }
import ./logbook { Logbook }
import ./narrator { Hold, Narrator }
import ./outcome { Outcome }
import ./pieces { Pieces }
import ./policy { Marks, Reading, State }
import ./requests { Request }
import ./scanner { Scanner }
import ./tally { Tally }

type Supervisor {
  settings: Settings,
  gauge: Gauge,
  gate: Gate,
  tally: Tally,
  narrator: Narrator,
  stuck_since: MonotonicTime? = none,  // every scan since then has found the run stuck
}

pub fn run(folder: Path, take command: exec.Command, settings: Settings) -> Outcome {
  // Each part gets its settings.
  claim before Scanner.open(top, unfinished, ignored) {
    top == folder and unfinished == settings.unfinished and ignored == settings.ignored
  }

  claim before Forecast.new(window, lookahead) {
    window == settings.window and lookahead == settings.lookahead
  }

  claim before Gate.new(_, marks) { marks == settings.marks }
  claim before Tally.new(high_mark, _) { high_mark == settings.marks.high }
  claim before Supervisor.cancel(_, _, grace, _) { grace == settings.grace }
  claim before Supervisor.supervise(supervisor, _) {
    supervisor.settings == settings and supervisor.gauge.settings == settings
  }

  // No part is replaced by a new one, which would forget a pause or the files that were seen.
  claim Gate.new.calls.size <= 1 and Ledger.new.calls.size <= 1
  claim Forecast.new.calls.size <= 1 and Tally.new.calls.size <= 1 and Pieces.new.calls.size <= 1

  // The converter is canceled if that's how the run ends, and not otherwise.
  claim before Gate.cancel(_, signal) {
    Supervisor.supervise returned :canceled(signal)
      or (signal is :term and Supervisor.supervise returned :gave_up)
  }

  claim if succeeds {
    Supervisor.supervise returned result and (result is :ended(_) or Gate.cancel called)
  }

  claim before Converter.kill(_) { Gate.cancel called or Supervisor.supervise failed _ }
  claim if succeeds { Supervisor.finish called }

  // Once the converter has started there's a report, even if the wrapper fails.
  claim after Converter.start returned _ { Logbook.close called }

  converter.check_exists(command)
  var supervisor = Supervisor {
    settings,
    gauge: Gauge.open(folder, settings),
    gate: Gate.new(command, settings.marks),
    tally: Tally.new(settings.marks.high, Clock.monotonic()),
    narrator: Narrator.open(settings.is_verbose),
  }

  sockets.receive_signals(requests.signal_kinds, signals => {
    {
      outcome = supervisor.supervise(signals)
      supervisor.finish(outcome, signals)
      outcome
    } catch e {
      if supervisor.gate.has_started() { supervisor.finish(none, signals) }
      fail e
    }
  })
}

fn Supervisor.supervise(edit self, signals: sockets.SignalQueue) -> Outcome {
  proved require @gate.has_child_if_due()

  claim if Converter.start returned _ { @gate.has_started() }

  // The run goes on until the converter has ended, a signal asks for a cancel, or it gives up.
  claim if succeeds and result is :ended(status) { Converter.wait returned some(status) }
  claim if succeeds and result is :canceled(signal) {
    requests.is_cancel(signal) and sockets.SignalQueue.next returned some(signal)
  }

  // It only gives up if it was asked to, on a pause that taking every finished file wouldn't end.
  claim if succeeds and result is :gave_up {
    old @settings.give_up is not none
      and @gate.state is :paused
      and scan_blocks_resume(old @gate.marks)
  }

  claim if succeeds and result is :gave_up {
    @stuck_since is some(since)
      and old @settings.give_up is some(time)
      and @gauge.scanned_at - since >= time
  }

  // It only waits longer than the interval for a signal once it has held the converter.
  claim before sockets.SignalQueue.next(_, wait) {
    wait <= old @settings.interval
      or (last Gate.steer(_, reading, _) returned _ and reading is none)
  }

  claim before requests.next(_, wait, _) {
    wait == old @settings.interval
      or (wait == 0s and Converter.start never called)
      or (wait == 0s and last Supervisor.is_out_of_patience returned true)
      or (last Gate.steer(_, reading, _) returned _ and reading is none)
  }

  // Nothing here waits for the log's reader, unless standard error can't be written any other way.
  claim never uses Log except [Logbook.add, Logbook.send]

  loop {
    invariant @gate.has_child_if_due()
    invariant @gate.marks == old @gate.marks
    invariant @gate.has_started() or Converter.start never called

    @narrator.send()
    var request = @step(signals)
    if request is none | some(:carry_on) {
      @tally.note_state(Clock.monotonic(), is_stopped: @gate.state is not :running)

      // Even a run that's about to give up looks for what happened during the scan.
      wait = if @is_out_of_patience() { 0s } else { @settings.interval }
      (exit, received) = tasks.race(() => @gate.wait(), () => @next_request(signals, wait))
      if exit is some(status) { return :ended(status) }
      request = received
    }

    if request == :suspend { request = @suspend(signals) }
    if request is some(:cancel(signal)) { return :canceled(signal) }
    if @is_out_of_patience() { return :gave_up }
  }
}

fn Supervisor.next_request(self, signals: sockets.SignalQueue, wait: Duration) -> Request? {
  requests.next(signals, wait, warning => @gate.warn(warning))
}

fn Supervisor.is_out_of_patience(self) -> Bool {
  @settings.give_up is some(time)
    and @stuck_since is some(since)
    and @gauge.scanned_at - since >= time
}

// Handles Ctrl-Z, which would otherwise leave the converter running with nobody watching. Returns
// the request that ends the suspension.
fn Supervisor.suspend(edit self, signals: sockets.SignalQueue) -> Request? {
  claim before Gate.steer(_, reading, _) { reading is none }
  claim if succeeds and (old @gate).has_child_if_due() { @gate.has_child_if_due() }
  claim if succeeds { result != :suspend and @stuck_since is none }
  claim if succeeds and result is some(:cancel(signal)) {
    requests.is_cancel(signal) and sockets.SignalQueue.next returned some(signal)
  }

  @hold(:suspended)
  @tally.note_state(Clock.monotonic(), is_stopped: true)

  // Holding the converter takes a while, in which SIGCONT may have come.
  if @next_request(signals, 0s) is some(request) and request is not :suspend { return request }

  // A container's first process can't stop itself, so it only waits.
  pid = Process.pid()
  if pid > 1 and ProcessControl.signal(pid, :stop) is :failed(reason) {
    @narrator.tell_failed_stop(reason)
  }

  loop {
    if @next_request(signals, forever) is some(request) and request is not :suspend {
      return request
    }
  }
}

// `outcome` is none if the wrapper itself has failed.
fn Supervisor.finish(edit self, outcome: Outcome?, signals: sockets.SignalQueue) {
  // There's always a report, and it comes after one last scan.
  claim if succeeds or outcome is none { Logbook.close called }
  claim before Tally.report(_) { Gauge.measure called }
  claim before Logbook.close(_, lines) { last Tally.report returned report and lines == report }
  claim @gate.has_started() == (old @gate).has_started()

  @tally.note_state(Clock.monotonic(), is_stopped: false)
  if outcome is some(ending) {
    if ending.cancel_signal() is some(signal) {
      @cancel(signal, @settings.grace, signals)
      @tally.note_state(Clock.monotonic(), is_stopped: false)
    }

    @narrator.tell_outcome(ending)
  } else {
    // The report may have to wait for its reader, so this isn't left until the wrapper exits.
    @gate.kill()
  }

  // The converter's last writes may be its largest overshoot.
  _ = @measure() catch e { @narrator.tell_failed_last_scan("{e}") }
  @narrator.close(@tally.report())
}

// Passes `signal` on, and kills whatever is still running after `grace`.
fn Supervisor.cancel(
  edit self,
  signal: unix.SignalKind,
  grace: Span,
  signals: sockets.SignalQueue,
) {
  claim if succeeds and (old @gate).has_started() {
    Converter.wait returned some(_) or Exec.signal(kind: :kill, group: true) called
  }

  claim @gate.has_started() == (old @gate).has_started()

  @gate.cancel(signal)
  if not @gate.has_started() { return }
  deadline = Clock.monotonic() + grace
  while Clock.monotonic() < deadline {
    // The converter may still be writing. These scans are only for the report, and the last one
    // says so if the folder can't be read.
    _ = @measure() catch _ {}
    wait = min(@settings.interval, deadline - Clock.monotonic())

    // Warnings are still passed on, but it's too late for any request.
    (exit, _) = tasks.race(() => @gate.wait(), () => @next_request(signals, wait))
    if exit is not none { return }
  }

  @gate.kill()
}

// Whether the latest scan was complete, and what it saw comes to less than the low mark.
spec fn scan_is_below_low(marks: Marks) -> Bool {
  last Scanner.scan returned scan and scan.is_complete and scan.total_size() < marks.low
}

// Whether the latest scan was complete, and the files that it saw in pieces reach the low mark.
spec fn scan_blocks_resume(marks: Marks) -> Bool {
  last Scanner.scan returned scan
    and scan.is_complete
    and pieces.bytes_in(scan.piece_of, scan.files) >= marks.low
}

spec fn is_canceled() -> Bool { requests.next returned some(:cancel(_)) }

// Until the converter has started, this also reads and returns any request that came during the
// scan.
fn Supervisor.step(edit self, signals: sockets.SignalQueue) -> Request? {
  proved require @gate.has_child_if_due()
  spec marks = old @gate.marks

  // A cancel is passed on, and only cuts a step short if there's no converter to steer.
  claim if succeeds and is_canceled() { result is some(:cancel(_)) }
  claim if (old @gate).has_started() { requests.next never called }

  // A converter that has started is never lost track of.
  claim if succeeds { @gate.has_child_if_due() }
  claim if (old @gate).has_started() or Converter.start returned _ { @gate.has_started() }
  claim if succeeds and Converter.start called { @gate.has_started() }

  // The gate is told of every scan, and of nothing else.
  claim if succeeds and not is_canceled() {
    Gauge.measure.calls.size == 1 and Gate.steer.calls.size == 1
  }

  claim before Gate.steer(_, told, _) {
    if told is some(reading) { last Gauge.measure returned reading } else { Gauge.measure failed _ }
  }

  // A pause for backlog ends if a scan of the whole folder is below the low mark, and not
  // otherwise.
  claim if old @gate.state is :paused and succeeds and not is_canceled() {
    @gate.state == if scan_is_below_low(marks) { State.running } else { State.paused }
  }

  claim before Converter.resume(_) { old @gate.state is not :paused or scan_is_below_low(marks) }
  claim before Converter.start(_) { last Scanner.scan returned scan and scan.is_complete }

  // A run that was canceled by the end of the scan starts nothing.
  claim before Converter.start(_) {
    not is_canceled() and after Gauge.measure returned _ { requests.next called }
  }

  // The wait to give up starts or goes on if this scan finds the run stuck, and is over otherwise.
  claim if succeeds {
    is_stuck = old @gate.state is :paused
      and not (old @gauge).settings.unfinished.is_empty()
      and scan_blocks_resume(marks)
      and not is_canceled()
    if is_stuck {
      @stuck_since == (old @stuck_since else @gauge.scanned_at)
    } else {
      @stuck_since is none
    }
  }

  claim if succeeds and @stuck_since is not none { @gate.state is :paused }

  reading = @measure() catch e {
    // Before anything has started, this is most likely a mistake on the command line.
    if @gate.state is :starting { fail e }
    @hold(:blind)
    @narrator.tell_failed_scan("{e}")
    return none
  }

  request = if @gate.has_started() { none } else { @next_request(signals, 0s) }
  goes_on = request is not some(:cancel(_))
  previous = @gate.state
  is_stuck = goes_on and policy.is_stuck(previous, reading, @gate.marks)
  @stuck_since = if is_stuck { @stuck_since else @gauge.scanned_at } else { none }
  if goes_on {
    @gate.steer(reading, state => @narrator.tell_state(state, reading, @gauge.forecast))
    @narrator.tell_scan(previous, @gate.state, reading, @gauge)
  }

  request
}

// Stops the converter without a reading. Nothing shows that the run is still stuck, so the wait to
// give up starts over.
fn Supervisor.hold(edit self, hold: Hold) {
  @stuck_since = none
  @gate.steer(none, state => @narrator.tell_hold(state, hold))
}

fn Supervisor.measure(edit self) -> Reading { @gauge.measure(@gate, edit @tally) }
