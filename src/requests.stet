// What the signals that the wrapper receives ask of it.
import sockets
import unix

pub const signal_kinds: List<unix.SignalKind> = [:int, :term, :hup, :quit, :tstp, :cont]

pub type Request = suspend | carry_on | cancel(unix.SignalKind)

// Waits for a signal, and reads any others that have piled up with it, as they do during a scan.
// The queue merges repeats, so it can't tell whether SIGTSTP or SIGCONT came last. SIGCONT wins,
// since nothing would wake a wrapper that stopped after it.
pub fn next(signals: sockets.SignalQueue, wait: Duration) -> Request? {
  claim if result is some(:cancel(signal)) {
    signal is not :cont | :tstp and sockets.SignalQueue.next returned some(signal)
  }

  claim before sockets.SignalQueue.next(_, limit) { limit == wait or limit == 0s }

  var signal = try signals.next(wait), request = Request.suspend
  loop {
    match signal {
      :tstp => {}
      :cont => request = :carry_on
      else => return :cancel(signal)
    }

    signal = signals.next(wait: 0s) else return request
  }
}
