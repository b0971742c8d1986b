// Turns each scan into a reading: the backlog, its projection and the unfinished bytes.
import ./config { Settings }
import ./forecast { Forecast }
import ./gate { Gate }
import ./ledger { ByteCount, Ledger }
import ./pieces { Pieces }
import ./policy { Reading }
import ./scanner { Scanner }
import ./tally { Tally }

pub type Gauge {
  pub readonly settings: Settings,
  scanner: Scanner,
  ledger: Ledger,
  pieces: Pieces,
  pub readonly forecast: Forecast,
  pub readonly scanned_at: MonotonicTime,  // when the latest scan that worked ended
  pub readonly has_drained: Bool = false,  // whether that scan found any drainage
}

pub fn Gauge.open(folder: Path, settings: Settings) -> Gauge {
  Gauge {
    settings,
    scanner: Scanner.open(folder, settings.unfinished, settings.ignored),
    ledger: Ledger.new(),
    pieces: Pieces.new(),
    forecast: Forecast.new(settings.window, settings.lookahead),
    scanned_at: Clock.monotonic(),
  }
}

// Scans the folder, and tells `tally` what it found.
pub fn Gauge.measure(edit self, gate: Gate, edit tally: Tally) -> Reading {
  // The reading comes from one fresh scan. Its backlog is all that a complete one saw.
  claim Scanner.scan.calls.size == 1 and (if succeeds { Ledger.record.calls.size == 1 })
  claim fails == (Scanner.scan failed _)
  claim before Ledger.record(_, recorded) {
    last Scanner.scan returned scan and identical(recorded, scan)
  }

  claim if succeeds {
    last Scanner.scan returned scan
      and result.is_complete == scan.is_complete
      and (if scan.is_complete { result.backlog == scan.total_size() })
  }

  claim if succeeds { result.backlog == @ledger.backlog }

  // Only a piece size changes the projection.
  claim if succeeds {
    result.projected
      == if @settings.piece_size is some(size) {
        lacking = @pieces.lacking_bytes(@ledger.files, size)
        @forecast.project(result.backlog, lacking, (result.unfinished else 0) < @settings.marks.low)
      } else {
        @forecast.project(result.backlog, 0, true)
      }
  }

  // Once the first complete scan is past, the rates and the report get each scan's flow, once.
  spec times = if gate.state is :starting { 0 } else { 1 }
  claim if succeeds {
    Forecast.record.calls.size == times and Tally.note_flow.calls.size == times
  }

  claim before Tally.note_flow(_, noted) { last Ledger.record returned noted }
  claim before Forecast.record(_, time, noted, is_running) {
    last Ledger.record returned noted
      and is_running == (gate.state is :running)
      and last Clock.monotonic returned clock
      and time == clock - old @scanned_at
  }

  claim if succeeds { last Clock.monotonic returned clock and @scanned_at == clock }

  // No scan's overshoot is missed, and nothing else passes for one.
  claim Tally.note_backlog.calls.size <= 1
  claim if succeeds { Tally.note_backlog(backlog: result.backlog) called }

  // The unfinished bytes are those that a complete scan saw, and the report hears of them.
  claim if succeeds {
    (result.unfinished is none) == (old @settings).unfinished.is_empty()
  }

  claim if succeeds and result.unfinished is some(bytes) {
    Tally.note_unfinished(_, bytes) called
      and last Scanner.scan returned scan
      and (if scan.is_complete { bytes == pieces.bytes_in(scan.piece_of, scan.files) })
  }

  scan = @scanner.scan(@ledger.files)
  @pieces.record(scan)
  if @settings.piece_size is not none and gate.has_started() {
    @pieces.note_growth(@ledger.files, scan)
  }

  flow = @ledger.record(scan)
  now = Clock.monotonic()
  elapsed = now - replace(edit @scanned_at, now)

  // What's found before the first complete scan has ended was there already.
  if gate.state is not :starting {
    @forecast.record(elapsed, flow, gate.state is :running)
    tally.note_flow(flow)
  }

  @has_drained = flow.drained > 0
  backlog = @ledger.backlog
  tally.note_backlog(backlog)
  unfinished = @unfinished_bytes()
  if unfinished is some(bytes) { tally.note_unfinished(bytes) }
  Reading { backlog, projected: @project(unfinished), is_complete: scan.is_complete, unfinished }
}

fn Gauge.project(self, unfinished: ByteCount?) -> ByteCount {
  piece_size = @settings.piece_size else return @forecast.project(@ledger.backlog)
  lacking = @pieces.lacking_bytes(@ledger.files, piece_size)

  // A pause that began now could never end, so it isn't worth one to allow for a trend.
  looks_ahead = not policy.blocks_resume(unfinished, @settings.marks)
  @forecast.project(@ledger.backlog, lacking, looks_ahead)
}

fn Gauge.unfinished_bytes(self) -> ByteCount? {
  if @settings.unfinished.is_empty() { none } else { @pieces.unfinished_bytes(@ledger.files) }
}
