// The command line and its exit codes.
import cli
import error
import io
import ./history { History }
import ./ingest { Outcome, Traces }
import ./query { Filter, UnknownName }
import ./report
import ./store { LostEvents }

// Audits the recorded submissions and completions of an I/O ring.
type Command =
  // add trace files to a store, or - for standard input
  | ingest(store: cli.File, traces: Traces, IngestOptions)
  | findings(store: cli.File, Filter)  // list the findings, and exit with 1 if there are any
  | history(store: cli.File, Filter, HistoryOptions)  // list the operations
  | status(store: cli.File)  // count what a store holds

Command is cli.Cli

data IngestOptions {
  finished: Bool,  // no input will grow, so take a last line that has no newline
}

IngestOptions is cli.Cli { finished as "--finished" }

data HistoryOptions {
  failed: Bool,  // only those with a failed completion
}

HistoryOptions is cli.Cli { failed as "--failed" }

const exit_ok: u8 = 0
const exit_has_findings: u8 = 1
const exit_failed: u8 = 2
const exit_trace_refused: u8 = 3
const exit_line_left: u8 = 4

fn main() -> u8 {
  command = cli.read<Command>(report.program_name, reject_repeats: true) catch e {
    return cli.report(e)
  }

  run(command) catch e {
    match e {
      io.Error(problem) => report.print_io_error(problem)
      error.Error(problem) => report.print_store_error(command.store_name(), problem)
      LostEvents(lost) => report.print_lost_events(command.store_name(), lost)
      UnknownName(unknown) => report.print_unknown_name(unknown)
    }

    exit_failed
  }
}

fn Command.store_name(self) -> Str {
  match self {
    :ingest(folder, _, _) | :findings(folder, _) | :history(folder, _, _) | :status(folder) =>
      folder.text()
  }
}

fn run(command: Command) -> u8 {
  match command {
    :ingest(folder, traces, options) =>
      exit_code_for(ingest.ingest_traces(folder.path(), traces, options.finished))
    :findings(folder, filter) => list_findings(store.read(folder.path()), filter)
    :history(folder, filter, options) =>
      list_operations(store.read(folder.path()), filter, options.failed)
    :status(folder) => show_status(store.read(folder.path()))
  }
}

table exit_code_for(outcome: Outcome) -> u8 {
  :all_taken    => exit_ok
  :line_left    => exit_line_left
  :line_refused => exit_trace_refused
}

fn list_findings(history: History, filter: Filter) -> u8 {
  // This comes first, since a closed pipe ends the program.
  report.warn_of_doubtful_events(history)

  findings = query.findings(history, filter)
  report.print_findings(history, findings)
  if findings.is_empty() { exit_ok } else { exit_has_findings }
}

fn list_operations(history: History, filter: Filter, only_failed: Bool) -> u8 {
  report.print_operations(history, query.operations(history, filter, only_failed))
  exit_ok
}

fn show_status(history: History) -> u8 {
  report.print_totals(query.totals(history))
  exit_ok
}
