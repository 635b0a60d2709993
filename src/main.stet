// The command line and its exit codes.
import cli
import error
import io
import ./history { History }
import ./ingest { RefusedLine }
import ./query { Filter, UnknownName }
import ./report
import ./store { LostEvents, Store }

// Audits the recorded submissions and completions of an I/O ring.
type Command =
  // add trace files to a store, or - for standard input
  | ingest(store: cli.File, traces: Traces, IngestOptions)
  | findings(store: cli.File, Filter)  // list the findings, and exit with 1 if there are any
  | history(store: cli.File, Filter, HistoryOptions)  // list the operations
  | status(store: cli.File)  // count what a store holds

Command is cli.Cli

type Traces = List<cli.FileOrDash> where it.size > 0, "needs a trace file"

data IngestOptions {
  finished: Bool,  // no input will grow, so take a last line that has no newline
}

IngestOptions is cli.Cli { finished as "--finished" }

data HistoryOptions {
  failed: Bool,  // only those with a failed completion
}

HistoryOptions is cli.Cli { failed as "--failed" }

const exit_ok: u8 = 0
const exit_has_findings: u8 = 1
const exit_failed: u8 = 2
const exit_trace_refused: u8 = 3
const exit_line_left: u8 = 4

fn main() -> u8 {
  command = cli.read<Command>(report.program_name, reject_repeats: true) catch e {
    return cli.report(e)
  }

  run(command) catch e {
    match e {
      io.Error(problem) => report.print_io_error(problem)
      error.Error(problem) => report.print_store_error(command.store_name(), problem)
      LostEvents(lost) => report.print_lost_events(command.store_name(), lost)
      UnknownName(unknown) => report.print_unknown_name(unknown)
    }

    exit_failed
  }
}

fn Command.store_name(self) -> Str {
  match self {
    :ingest(folder, _, _) | :findings(folder, _) | :history(folder, _, _) | :status(folder) =>
      folder.text()
  }
}

fn run(command: Command) -> u8 {
  match command {
    :ingest(folder, traces, options) => ingest_traces(folder.path(), traces, options.finished)
    :findings(folder, filter) => list_findings(store.read(folder.path()), filter)
    :history(folder, filter, options) =>
      list_operations(store.read(folder.path()), filter, options.failed)
    :status(folder) => show_status(store.read(folder.path()))
  }
}

fn ingest_traces(folder: Path, traces: Traces, is_finished: Bool) -> u8 {
  // Opening a store creates it, and one that no trace was read into would pass for a clean audit.
  claim before store.open(_) { io.reader_or_stdin returned _ }

  // However the traces went, a store that's left with lost events is a failure.
  claim if succeeds and result != exit_failed {
    last add_traces(left, _, _, _) returned _ and left.is_whole()
  }

  first = open_trace(traces[0])
  var opened = store.open(folder)
  if opened.lost_events() is some(lost) { report.warn_of_lost_events(lost) }

  // A failure of the log itself isn't caught, since it isn't known then which events the log has.
  exit_code = add_traces(edit opened, first, traces, is_finished) catch io.Error(problem) {
    report.print_io_error(problem)
    exit_failed
  }

  if opened.lost_events() is some(lost) { fail lost }
  if exit_code != exit_failed {
    report.warn_of_doubtful_events(opened.history)
    report.mention_all_findings(opened.history)
  }

  exit_code
}

// Reads nothing, since a pipe may be idle, or be feeding another ingestion that has the store.
fn open_trace(trace: cli.FileOrDash) -> io.Reader {
  input = io.reader_or_stdin(trace.path())

  // A folder opens like a file, and would fail only when it's read.
  if trace.path() is some(path) and io.stat(path)?.kind is some(:folder) {
    fail io.error(path, :is_folder)
  }

  input
}

// `first` is the first of the traces, which is open already.
fn add_traces(edit opened: Store, take first: io.Reader, traces: Traces, is_finished: Bool) -> u8 {
  var exit_code = exit_ok, unread = some(first)
  for trace in traces {
    name = trace.text()
    input = unread.take() else open_trace(trace)
    summary = ingest.ingest(edit opened, input, is_finished) catch RefusedLine(line) {
      report.print_refusal(name, line.line_number, line.refusal)
      return exit_trace_refused
    }

    report.print_summary(name, summary.new_events, summary.repeated_events)
    if summary.has_unfinished_line {
      report.warn_of_line_left(name)
      exit_code = exit_line_left
    }
  }

  exit_code
}

fn list_findings(history: History, filter: Filter) -> u8 {
  // This comes first, since a closed pipe ends the program.
  report.warn_of_doubtful_events(history)

  findings = query.findings(history, filter)
  report.print_findings(history, findings)
  if findings.is_empty() { exit_ok } else { exit_has_findings }
}

fn list_operations(history: History, filter: Filter, only_failed: Bool) -> u8 {
  var operations = query.operations(history, filter)
  if only_failed { operations.retain(id => query.has_failed(history, id)) }
  report.print_operations(history, operations)
  exit_ok
}

fn show_status(history: History) -> u8 {
  report.print_totals(query.totals(history))
  exit_ok
}
