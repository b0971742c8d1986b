// The main loop: scan the folder, steer the converter, and wait.
import exec
import system
import tasks
import ./converter { Exit }
import ./forecast { Forecast, Span }
import ./gate { Gate }
import ./ledger { Ledger }
import ./policy { Marks, Reading, State }
import ./scanner { Scanner }
import ./sizes
import ./tally { Tally }

pub data Settings { marks: Marks, interval: Span, window: Span, lookahead: Span, is_verbose: Bool }

type Supervisor {
  settings: Settings,
  scanner: Scanner,
  ledger: Ledger,
  forecast: Forecast,
  gate: Gate,
  tally: Tally,
  scanned_at: MonotonicTime,
  scan_failure: Text? = none,  // why the latest scan failed, so that it's only logged once
}

pub fn run(folder: Path, take command: exec.Command, settings: Settings) -> Exit {
  var supervisor = Supervisor {
    settings,
    scanner: Scanner.open(folder),
    ledger: Ledger.new(),
    forecast: Forecast.new(settings.window, settings.lookahead),
    gate: Gate.new(command, settings.marks),
    tally: Tally.new(settings.marks.high, Clock.monotonic()),
    scanned_at: Clock.monotonic(),
  }

  exit = supervisor.supervise()
  supervisor.report()
  exit
}

fn Supervisor.supervise(edit self) -> Exit {
  loop {
    @step()
    @tally.note_state(Clock.monotonic(), is_stopped: @gate.state is not :running)
    (exit, _) = tasks.race(() => @gate.wait(), () => tasks.sleep(@settings.interval))
    if exit is some(status) { return status }
  }
}

fn Supervisor.report(edit self) {
  @tally.note_state(Clock.monotonic(), is_stopped: false)

  // The converter's last writes may be its largest overshoot.
  _ = @measure() catch e {
    log("can't scan, so the report is as of an earlier scan: {e}")
  }

  for line in @tally.report() { log(line) }
}

fn Supervisor.step(edit self) {
  reading = @measure() catch e {
    // Before anything has started, this is most likely a mistake on the command line.
    if @gate.state is :starting { fail e }
    @step_blind("{e}")
    return
  }

  @scan_failure = none
  previous = @gate.state
  details = describe(reading, @forecast)
  @gate.steer(reading, state => log_state(state, details))
  if @settings.is_verbose and @gate.state == previous { log_state(@gate.state, details) }
}

fn Supervisor.step_blind(edit self, failure: Str) {
  @gate.steer(none, state => log_state(state, "the backlog isn't known"))
  if @scan_failure != failure { log("can't scan: {failure}") }
  @scan_failure = failure
}

fn Supervisor.measure(edit self) -> Reading {
  scan = @scanner.scan(@ledger.files)
  flow = @ledger.record(scan)
  now = Clock.monotonic()
  elapsed = now - replace(edit @scanned_at, now)

  // What's found before the first complete scan has ended was there already.
  if @gate.state is not :starting {
    @forecast.record(elapsed, flow, @gate.state is :running)
    @tally.note_flow(flow)
  }

  backlog = @ledger.backlog
  @tally.note_backlog(backlog)
  Reading { backlog, projected: @forecast.project(backlog), is_complete: scan.is_complete }
}

fn describe(reading: Reading, rates: Forecast) -> Text {
  caveat = if reading.is_complete { "" } else { " (scan incomplete)" }
  "backlog {sizes.show(reading.backlog)}{caveat}, projected {sizes.show(reading.projected)}, "
    + "filling {sizes.show(rates.fill_rate())}/s, draining {sizes.show(rates.drain_rate())}/s"
}

fn log_state(state: State, details: Str) { log("{state.name}: {details}") }

fn log(message: Str) { Log.line("backpause: {system.unquoted_line(message)}") }
