// Keeps the totals for the report at the end of a run.
import ./ledger { ByteCount, Flow }
import ./sizes

pub type Tally {
  high_mark: ByteCount,
  started: MonotonicTime,
  updated: MonotonicTime,
  is_stopped: Bool = false,
  time_lost: Duration = 0s,
  pauses: Size = 0,
  backlog: ByteCount = 0,
  peak: ByteCount = 0,
  peak_unfinished: ByteCount? = none,
  total: Flow = Flow {},
}
  // An overshoot is never forgotten.
  claim every method { @high_mark == old @high_mark and @peak >= old @peak }

pub fn Tally.new(high_mark: ByteCount, now: MonotonicTime) -> Tally {
  claim result.high_mark == high_mark and result.peak == 0 and result.time_lost == 0s

  Tally { high_mark, started: now, updated: now }
}

// Notes whether the converter is being kept from running, from `now` on.
pub fn Tally.note_state(edit self, now: MonotonicTime, is_stopped: Bool) {
  claim @time_lost == old @time_lost + if old @is_stopped { now - old @updated } else { 0s }
  claim @updated == now and @is_stopped == is_stopped
  claim @pauses == old @pauses + if is_stopped and not old @is_stopped { 1 } else { 0 }

  if @is_stopped { @time_lost += now - @updated } else if is_stopped { @pauses += 1 }
  @updated = now
  @is_stopped = is_stopped
}

pub fn Tally.note_backlog(edit self, backlog: ByteCount) {
  claim @overshoot() == max(old @overshoot(), backlog - @high_mark)

  @backlog = backlog
  @peak = max(@peak, backlog)
}

pub fn Tally.note_unfinished(edit self, bytes: ByteCount) {
  claim @peak_unfinished == max(old @peak_unfinished else 0, bytes)

  @peak_unfinished = max(@peak_unfinished else 0, bytes)
}

pub fn Tally.note_flow(edit self, flow: Flow) {
  claim @total.produced == old @total.produced + flow.produced
  claim @total.drained == old @total.drained + flow.drained

  @total.produced += flow.produced
  @total.drained += flow.drained
}

fn Tally.overshoot(self) -> ByteCount { max(@peak - @high_mark, 0) }

// Covers the run up to the last `note_state`.
pub fn Tally.report(self) -> List<Text> {
  var lines: List<Text> = [
    "time lost: {seconds(@time_lost)} of {seconds(@updated - @started)}, in "
      + @pauses.with_noun("pause", "pauses"),
    "largest overshoot: {exact(@overshoot())}",
    "peak backlog: {exact(@peak)}",
    "final backlog: {exact(@backlog)}",
    "produced: {exact(@total.produced)}",
    "drained: {exact(@total.drained)}",
  ]

  if @peak_unfinished is some(bytes) { lines.push("peak unfinished: {exact(bytes)}") }
  lines
}

fn seconds(time: Duration) -> Text { "{time.float_seconds().to_fixed(2)} s" }
fn exact(bytes: ByteCount) -> Text { "{bytes} bytes ({sizes.show(bytes)})" }
