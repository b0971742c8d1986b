// backpause --folder FOLDER --high SIZE --low SIZE [OPTIONS] PROGRAM [ARGUMENT...]
//
// Reads the command line, and turns the way that the run ended into an exit code.
import cli
import exec
import io
import ./config { Settings }
import ./converter { CannotSignal, CannotStart, Converter }
import ./gate { Gate }
import ./gauge { Gauge }
import ./ledger { Ledger }
import ./patterns { Pattern }
import ./pieces { Pieces }
import ./policy { Marks }
import ./scanner { Scanner }
import ./sizes { Amount }
import ./supervisor
import ./tally { Tally }

// The wrapper never creates, changes, moves or removes a file. Starting a program only could by
// sending its output to one.
claim never uses files except [files.read, exec.start]

claim before exec.start(_, start) {
  start.input is :inherit | :discard and start.output is :inherit and start.error is :inherit
}

// The run waits for all that the converter starts, and the runtime kills it all if the wrapper
// ends.
claim before exec.start(_, start) { start.group == :tree(forever) }

// Nothing gets around the gate to start or continue the converter, apart from a cancel.
claim never uses Converter.resume except [Gate.steer, Converter.cancel]
claim never uses Converter.end_echoes except [Gate.steer]
claim never uses exec.start except [Gate.steer]

claim never uses Exec.signal except [
  Converter.pause,
  Converter.resume,
  Converter.cancel,
  Converter.warn,
  Converter.kill,
]

claim never uses ProcessControl.signal_exact except [
  Converter.pause,
  Converter.resume,
  Converter.end_echoes,
  Converter.cancel,
]

claim never uses ProcessControl.signal_group
claim before ProcessControl.signal(_, kind) { kind is :stop }

// The gate only hears of a scan or a Ctrl-Z, and a cancel only comes at the end of the run.
claim never uses Gate.steer except [supervisor.Supervisor.step, supervisor.Supervisor.suspend]
claim never uses Converter.cancel except [supervisor.Supervisor.finish]
claim never uses Converter.kill except [supervisor.Supervisor.finish]

// No scan is made behind the back of the rates, the report or, until the run is over, the gate.
claim never uses Scanner.scan except [supervisor.Supervisor.step, supervisor.Supervisor.finish]
claim never uses Ledger.record except [Gauge.measure]
claim never uses Pieces.record except [Gauge.measure]
claim never uses Pieces.note_growth except [Gauge.measure]
claim never uses Tally.note_backlog except [Gauge.measure]
claim never uses Tally.note_unfinished except [Gauge.measure]

// Each part is set up as the command line says.
claim before supervisor.run(folder, _, settings) {
  any cli.read<Options>(_, _, _, _, _) returned options {
    folder == options.folder.path()
      and settings.marks.low == options.low.bytes
      and settings.marks.high == options.high.bytes
      and settings.interval == options.interval
      and settings.window == options.window
      and settings.lookahead == options.lookahead
      and settings.grace == options.grace
      and settings.is_verbose == options.verbose
      and settings.unfinished == options.unfinished
      and settings.piece_size == options.piece_size?.bytes
      and settings.give_up == options.give_up
      and settings.ignored == options.ignore
  }
}

// Runs PROGRAM, and pauses it while the folder that it fills has too large a backlog.
data Options {
  folder: cli.File,           // the staging folder
  high: Amount,               // pause when the backlog is projected to pass this, such as 500G
  low: Amount,                // resume when the backlog is below this
  interval: Period = 250ms,   // the wait between scans
  lookahead: Allowance = 2s,  // how far to project the rates, beyond the next scan
  window: Period = 30s,       // how far back the rates are measured
  grace: Allowance = 10s,     // how long a canceled converter has to exit
  unfinished: List<Pattern>,  // the names of unfinished files and folders, such as '*.part'
  piece_size: Amount?,        // how large an unfinished file or folder gets
  give_up: Allowance?,        // end a run that unfinished files have kept paused for this long
  ignore: List<Pattern>,      // the names of files and folders to leave out of the backlog
  verbose: Bool,              // log every scan
  program: cli.Setting,       // the converter
  arguments: cli.Rest,        // its arguments
}
  where low.bytes < high.bytes, "--low has to be below --high",
    piece_size is none or not unfinished.is_empty(), "--piece-size needs --unfinished",
    give_up is none or not unfinished.is_empty(), "--give-up needs --unfinished",
    (piece_size?.bytes else 0) <= high.bytes, "--piece-size can't be over --high"

Options is cli.Cli {
  folder as "--folder FOLDER"
  high as "--high SIZE"
  low as "--low SIZE"
  interval as "--interval TIME"
  lookahead as "--lookahead TIME"
  window as "--window TIME"
  grace as "--grace TIME"
  unfinished as "--unfinished PATTERN"
  piece_size as "--piece-size SIZE"
  give_up as "--give-up TIME"
  ignore as "--ignore PATTERN"
  verbose as "-v --verbose"
  program as "PROGRAM"
  arguments as "ARGUMENT"
}

type Period = Duration where it > 0s, "has to be more than 0s"
type Allowance = Duration where it >= 0s, "can't be negative"

// The wrapper's own exit codes are those of env and timeout, which a converter is unlikely to use.
const gave_up: u8 = 124
const wrapper_failed: u8 = 125
const not_runnable: u8 = 126
const not_found: u8 = 127

fn main() -> u8 {
  options = cli.read<Options>("backpause") catch e {
    _ = cli.report(e)
    return wrapper_failed
  }

  command = exec.any_program(options.program.setting(), options.arguments.texts())
  settings = Settings {
    marks: Marks { low: options.low.bytes, high: options.high.bytes },
    interval: options.interval,
    window: options.window,
    lookahead: options.lookahead,
    grace: options.grace,
    is_verbose: options.verbose,
    unfinished: options.unfinished,
    piece_size: options.piece_size?.bytes,
    give_up: options.give_up,
    ignored: options.ignore,
  }

  program = options.program.text()
  outcome = supervisor.run(options.folder.path(), command, settings) catch e {
    return match e {
      CannotStart(:not_a_program) =>
        io.report(not_runnable, "backpause: can't run {program}: it isn't a binary or a #! script")
      CannotStart(:failed(reason)) => {
        code = if reason is :missing { not_found } else { not_runnable }
        io.report(code, "backpause: can't run {program}: {reason}")
      }
      CannotSignal { reason } =>
        io.report(wrapper_failed, "backpause: can't signal {program}: {reason}")
      else => io.report(wrapper_failed, "backpause: can't scan: {e}")
    }
  }

  match outcome {
    :ended(:exited(code)) => code
    :ended(:killed(number)) => u8(128 + number)
    :gave_up => gave_up
    :canceled(signal) => {
      // Shells expect a program to end by the signal that it received.
      Signals.exit_with_signal(signal)
      signal.exit_code()
    }
  }
}
