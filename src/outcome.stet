// How a run ends, unless the wrapper itself fails.
import unix
import ./converter { Exit }

pub type Outcome = ended(Exit) | canceled(unix.SignalKind) | gave_up
