// Estimates the filling and draining rates from recent scans, and projects the backlog.
import ./ledger { ByteCount, Flow }

pub type Span = Duration where it >= 0s

// The bytes that came or went between two scans.
data Sample { time: Span, bytes: ByteCount }

// The latest samples, as few as cover `span`.
type Window { span: Span, samples: List<Sample> = [] }

// A sum of Durations stops here, at 36,000 years.
const max_micros = 1 << 60

spec fn micros_in(samples: [Sample]) -> Int { samples.sum(sample => sample.time.micros()) }

// Whether this is `earlier` with `sample` added. Only the oldest samples are forgotten, and just
// those that the span can do without.
spec fn Window.follows(self, earlier: Window, sample: Sample) -> Bool {
  all = earlier.samples + [sample]
  @span == earlier.span
    and 1 <= @samples.size <= all.size
    and @samples == all[all.size - @samples.size..]
    and (@samples.size == all.size or micros_in(@samples) >= @span.micros())
    and (@samples.size == 1
      or micros_in(@samples[1..]) < @span.micros()
      or micros_in(all) > max_micros)
}

fn Window.add(edit self, sample: Sample) {
  spec all = old @samples + [sample]
  claim @samples.last() == sample
  claim @follows(old self, sample)

  @samples.push(sample)
  var covered = @time()
  while @samples.size > 1 and covered - @samples[0].time >= @span {
    invariant 0 <= covered.micros() <= micros_in(@samples)
    invariant covered.micros() == micros_in(@samples) or micros_in(all) > max_micros

    covered -= @samples.remove(0).time
  }
}

fn Window.time(self) -> Duration {
  claim result.micros() == min(micros_in(@samples), max_micros)

  var total = 0s
  for sample in @samples { total += sample.time }
  total
}

fn Window.bytes_per_second(self) -> ByteCount {
  spec micros_covered = @time().micros()
  claim result
    == if micros_covered > 0 {
      @samples.sum(sample => sample.bytes) * 1_000_000 / micros_covered
    } else {
      0
    }

  var total: ByteCount = 0
  for sample in @samples { total += sample.bytes }
  micros = @time().micros()
  if micros > 0 { total * 1_000_000 / micros } else { 0 }
}

fn Window.largest(self) -> ByteCount {
  claim every sample in @samples { sample.bytes <= result }
  claim result == 0 or any sample in @samples { sample.bytes == result }

  var most: ByteCount = 0
  for sample in @samples { most = max(most, sample.bytes) }
  most
}

pub type Forecast {
  lookahead: Span,
  // This only covers time in which the converter ran, so that a pause doesn't make it look slow.
  filling: Window,
  draining: Window,
  // What arrived during the latest pause, such as the rest of a write that was under way.
  late_bytes: ByteCount = 0,
  was_running: Bool = false,
}

pub fn Forecast.new(window: Span, lookahead: Span) -> Forecast {
  claim result.lookahead == lookahead
    and result.filling.span == window
    and result.draining.span == window

  Forecast { lookahead, filling: Window { span: window }, draining: Window { span: window } }
}

// Notes what happened in the `time` since the scan before.
pub fn Forecast.record(edit self, time: Span, flow: Flow, is_running: Bool) {
  claim @was_running == is_running and @lookahead == old @lookahead
  claim @draining.follows(old @draining, Sample { time, bytes: flow.drained })
  claim if is_running {
    @filling.follows(old @filling, Sample { time, bytes: flow.produced })
  }

  claim if is_running {
    @filling.samples.last()?.bytes == flow.produced and @late_bytes == old @late_bytes
  } else {
    @filling == old @filling
      and @late_bytes == flow.produced + if old @was_running { 0 } else { old @late_bytes }
  }

  @draining.add(Sample { time, bytes: flow.drained })
  if is_running {
    @filling.add(Sample { time, bytes: flow.produced })
  } else {
    if @was_running { @late_bytes = 0 }
    @late_bytes += flow.produced
  }

  @was_running = is_running
}

// Both rates are in bytes per second.
pub fn Forecast.fill_rate(self) -> ByteCount { @filling.bytes_per_second() }
pub fn Forecast.drain_rate(self) -> ByteCount { @draining.bytes_per_second() }

// Returns what the backlog could reach if the converter isn't paused now. `lacking` is how much the
// unfinished pieces still have to grow.
pub fn Forecast.project(
  self,
  backlog: ByteCount,
  lacking: ByteCount = 0,
  looks_ahead: Bool = true,
) -> ByteCount {
  // There's room for the converter to finish its pieces and repeat any recent step, and for the
  // writes that outlast a pause, even if the carrier stops dead. The equation below covers this,
  // but it repeats the code, so one mistake in the formula could be in both.
  claim every sample in @filling.samples {
    result >= backlog + lacking + sample.bytes + @late_bytes
  }

  // On top of that comes the folder's growth over the lookahead, and nothing else.
  spec growth_rate = max(@filling.bytes_per_second() - @draining.bytes_per_second(), 0)
  spec growth = if looks_ahead { growth_rate * @lookahead.micros() / 1_000_000 } else { 0 }
  claim result == backlog + lacking + @filling.largest() + @late_bytes + growth

  net_rate = if looks_ahead { max(@fill_rate() - @drain_rate(), 0) } else { 0 }
  backlog + lacking + @filling.largest() + @late_bytes + net_rate * @lookahead.micros() / 1_000_000
}
