// The command line, its messages and its exit codes.
import cli
import error
import io
import system
import ./ingest { RefusedLine }
import ./report
import ./store

// Audits the recorded submissions and completions of an I/O ring.
type Command =
  | ingest(store: cli.File, traces: Traces)  // add trace files to a store, or - for standard input

Command is cli.Cli

type Traces = List<cli.FileOrDash> where it.size > 0, "needs a trace file"

const exit_ok: u8 = 0
const exit_failed: u8 = 2
const exit_trace_refused: u8 = 3

fn main() -> u8 {
  command = cli.read<Command>("ring-audit") catch e { return cli.report(e) }
  run(command) catch e {
    match e {
      io.Error(problem) => report_error(exit_failed, problem.unquoted())
      error.Error(problem) => report_error(exit_failed, problem.operator_message())
    }
  }
}

fn run(command: Command) -> u8 {
  match command {
    :ingest(folder, traces) => ingest_traces(folder.path(), traces)
  }
}

fn ingest_traces(folder: Path, traces: [cli.FileOrDash]) -> u8 {
  var opened = store.open(folder)
  for trace in traces {
    name = trace.text()
    summary = ingest.ingest(edit opened, io.reader_or_stdin(trace.path())) catch RefusedLine(line) {
      message = report.refusal_message(line.refusal)
      return report_error(exit_trace_refused, "{name}:{line.line_number}: {message}")
    }

    added = summary.new_events.with_noun("new event", "new events")
    io.print_error("{name}: {added}, {summary.repeated_events} already ingested")
    if summary.has_unfinished_line {
      io.print_error("{name}: the last line has no newline yet, so it wasn't ingested")
    }
  }

  exit_ok
}

// Prints the message on standard error, with any control characters escaped, and returns the code.
fn report_error(exit_code: u8, message: Str) -> u8 {
  io.report(exit_code, "ring-audit: {system.unquoted_line(message)}")
}
