// Words the log, and keeps it from repeating itself.
import system
import ./forecast { Forecast }
import ./gauge { Gauge }
import ./logbook { Logbook }
import ./outcome { Outcome }
import ./policy { Reading, State }
import ./sizes

// How long the converter waits, with nothing draining, before the log says so.
const stall_time = 1m

pub type Narrator {
  log: Logbook,
  is_verbose: Bool,
  // Only `tell_scan` and `tell_failed_scan` change the rest.
  scan_failure: Text? = none,      // why the latest scan failed, which has been logged
  has_logged_stuck: Bool = false,  // in this pause
  stall_line_due: MonotonicTime?,  // none once this stall has been logged
}

// Why the converter is stopped without a reading.
pub table Hold | reason: Str {
  blind        | "the backlog isn't known"
  suspended    | "the wrapper is suspended"
}

pub fn Narrator.open(is_verbose: Bool) -> Narrator {
  Narrator { log: Logbook.open(), is_verbose, stall_line_due: Clock.monotonic() + stall_time }
}

pub fn Narrator.tell_state(edit self, state: State, reading: Reading, rates: Forecast) {
  @log.add("{state.name}: {describe(reading, rates)}")
}

pub fn Narrator.tell_hold(edit self, state: State, hold: Hold) {
  @log.add("{state.name}: {hold.reason}")
}

// Call this once the gate has acted on a reading, and gone from `previous` to `state`. A change of
// state has been told by then.
pub fn Narrator.tell_scan(
  edit self,
  previous: State,
  state: State,
  reading: Reading,
  gauge: Gauge,
) {
  @scan_failure = none
  if @is_verbose and state == previous { @tell_state(state, reading, gauge.forecast) }

  marks = gauge.settings.marks
  if state is not :paused {
    @has_logged_stuck = false
  } else if policy.is_stuck(previous, reading, marks) and not @has_logged_stuck {
    unfinished = reading.unfinished else panic("only unfinished files make a run stuck")
    @log.add("stuck: unfinished {sizes.show(unfinished)}, low mark {sizes.show(marks.low)}")
    @has_logged_stuck = true
  }

  // In a stall the carrier may be down, or the backlog may be files that only the converter can
  // finish.
  if state is :running or gauge.has_drained {
    @stall_line_due = gauge.scanned_at + stall_time
  } else if @stall_line_due is some(due) and gauge.scanned_at >= due {
    details = describe(reading, gauge.forecast)
    @log.add("still {state.name}, and nothing has drained for {stall_time}: {details}")
    @stall_line_due = none
  }
}

pub fn Narrator.tell_failed_scan(edit self, failure: Str) {
  if @scan_failure != failure { @log.add("can't scan: {failure}") }
  @scan_failure = failure
}

pub fn Narrator.tell_failed_stop(edit self, reason: system.FsError) {
  @log.add("can't stop the wrapper, so it's waiting for SIGCONT: {reason}")
}

pub fn Narrator.tell_outcome(edit self, outcome: Outcome) {
  match outcome {
    :ended(_) => {}
    :canceled(signal) => @log.add("canceled by SIG{signal.name.upper_ascii()}")
    :gave_up => @log.add("gave up")
  }
}

pub fn Narrator.tell_failed_last_scan(edit self, failure: Str) {
  @log.add("can't scan, so the report is as of an earlier scan: {failure}")
}

// Writes as much as the reader has room for, of the lines that had to wait.
pub fn Narrator.send(edit self) { @log.send() }

pub fn Narrator.close(edit self, report: [Text]) { @log.close(report) }

fn describe(reading: Reading, rates: Forecast) -> Text {
  caveat = if reading.is_complete { "" } else { " (scan incomplete)" }
  unfinished = if reading.unfinished is some(bytes) {
    ", unfinished {sizes.show(bytes)}"
  } else {
    ""
  }

  "backlog {sizes.show(reading.backlog)}{caveat}, projected {sizes.show(reading.projected)}, "
    + "filling {sizes.show(rates.fill_rate())}/s, draining {sizes.show(rates.drain_rate())}/s"
    + unfinished
}
