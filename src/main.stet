// shrink-trace [FILE]
//
// Reads an allocation trace, and counts its events.
import cli
import io
import system
import ./traces

// Reads an allocation trace.
data Options { file: cli.FileOrDash? }

Options is cli.Cli { file as "FILE" }

const exit_bad_input: u8 = 2
const exit_lost_output: u8 = 3

fn main() -> u8 {
  options = cli.read<Options>("shrink-trace") catch e { return cli.report(e) }
  text = io.reader_or_stdin(options.file?.path()).read_all() catch e {
    return complain(exit_bad_input, "{e}")
  }

  trace = traces.parse(text) catch bad {
    return complain(exit_bad_input, "line {bad.line}: {bad.problem.message}")
  }

  io.with_stdout(add => add("{trace.events.size} events\n")) catch e {
    return complain(exit_lost_output, "the output is incomplete: {e}")
  }

  0
}

fn complain(exit_code: u8, message: Str) -> u8 {
  io.report(exit_code, "shrink-trace: {system.unquoted_line(message)}")
}
