// What the command line asks of a run.
import ./forecast { Span }
import ./ledger { ByteCount }
import ./patterns { Pattern }
import ./policy { Marks }

pub data Settings {
  marks: Marks,
  interval: Span,
  window: Span,
  lookahead: Span,
  grace: Span,
  is_verbose: Bool,
  unfinished: List<Pattern>,
  piece_size: ByteCount?,
  give_up: Span?,
  ignored: List<Pattern>,
}
