// What the signals that the wrapper receives ask of it.
import sockets
import unix

// A scheduler sends one of these ahead of a time limit. It's meant for the converter.
const warning_kinds: List<unix.SignalKind> = [:usr1, :usr2, :alrm, :xcpu]

pub type Warning = unix.SignalKind where warning_kinds.has(it)

const request_kinds: List<unix.SignalKind> = [:int, :term, :hup, :quit, :tstp, :cont]

pub const signal_kinds = request_kinds + warning_kinds

pub type Request = suspend | carry_on | cancel(unix.SignalKind)

// Waits for a signal, and reads any others that have piled up with it, as they do during a scan.
// The queue merges repeats, so it can't tell whether SIGTSTP or SIGCONT came last. SIGCONT wins,
// since nothing would wake a wrapper that stopped after it. A warning asks for nothing, and only
// goes to `pass_on`.
pub fn next(signals: sockets.SignalQueue, wait: Duration, pass_on: fn(Warning)) -> Request? {
  claim if result is some(:cancel(signal)) {
    is_cancel(signal) and sockets.SignalQueue.next returned some(signal)
  }

  claim before sockets.SignalQueue.next(_, limit) { limit == wait or limit == 0s }

  var signal = try signals.next(wait), request: Request? = none, warnings = Set<unix.SignalKind>()
  loop {
    match signal {
      :tstp => request = request else :suspend
      :cont => request = :carry_on
      _ if warning_kinds.has(signal) => {
        pass_on(signal)

        // A repeat came after the pile. A stream of them mustn't keep the wrapper from scanning.
        if not warnings.add(signal) { return request }
      }
      else => return :cancel(signal)
    }

    signal = signals.next(wait: 0s) else return request
  }
}

// This has its own list, so that a slip in `warning_kinds` can't change the claims too.
pub spec fn is_cancel(signal: unix.SignalKind) -> Bool {
  signal is not :cont | :tstp | :usr1 | :usr2 | :alrm | :xcpu
}
