// Checks the syntax of a trace file.
import cli
import io
import system
import ./trace

// Audits the recorded submissions and completions of an I/O ring.
data Options { file: cli.File }

Options is cli.Cli { file as "FILE" }

fn main() -> u8 {
  options = cli.read<Options>("ring-audit") catch e { return cli.report(e) }
  io.reader(options.file.path()).each_line(line => { _ = trace.parse_line(line) }) catch e {
    return match e {
      trace.SyntaxError(problem) => report_error(3, problem.message)
      io.Error(problem) => report_error(2, problem.unquoted())
    }
  }

  0
}

// Prints the message on standard error, with any control characters escaped, and returns the code.
fn report_error(exit_code: u8, message: Str) -> u8 {
  io.report(exit_code, "ring-audit: {system.unquoted_line(message)}")
}
