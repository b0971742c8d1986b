// backpause [OPTIONS] PROGRAM [ARGUMENT...]
//
// Reads the command line, and turns the way that the run ended into an exit code.
import cli
import exec
import io
import ./converter { CannotStart, Converter }

// Runs PROGRAM, and pauses it while the folder that it fills has too large a backlog.
data Options {
  program: cli.Setting,  // the converter
  arguments: cli.Rest,   // its arguments
}

Options is cli.Cli { program as "PROGRAM", arguments as "ARGUMENT" }

// The wrapper's own exit codes are those of env and timeout, which a converter is unlikely to use.
const wrapper_failed: u8 = 125
const not_runnable: u8 = 126
const not_found: u8 = 127

fn main() -> u8 {
  options = cli.read<Options>("backpause") catch e {
    _ = cli.report(e)
    return wrapper_failed
  }

  command = exec.any_program(options.program.setting(), options.arguments.texts())
  child = Converter.start(command) catch CannotStart { reason } {
    code = if reason is :missing { not_found } else { not_runnable }
    return io.report(code, "backpause: can't run {options.program.text()}: {reason}")
  }

  match child.wait() else panic("nothing cancels the wait") {
    :exited(code) => code
    :killed(number) => u8(128 + number)
  }
}
