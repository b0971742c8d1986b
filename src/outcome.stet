// How a run ends, unless the wrapper itself fails.
import unix
import ./converter { Exit }

pub type Outcome = ended(Exit) | canceled(unix.SignalKind) | gave_up

// The signal that the converter is canceled with, or none if it has ended.
pub fn Outcome.cancel_signal(self) -> unix.SignalKind? {
  match self {
    :ended(_) => none
    :canceled(signal) => signal
    :gave_up => :term
  }
}
