// Reads trace files into a store, a chunk at a time, and reports on them as it goes.
import cli
import io
import ./audit
import ./report
import ./store { Store }
import ./trace

// How much of a file is saved by one sync.
const chunk_size = 1 << 20

pub type Traces = List<cli.FileOrDash> where it.size > 0, "needs a trace file"

// How an ingestion ended, if it didn't fail.
pub type Outcome =
  | all_taken     // Every event in the traces is in the store.
  | line_left     // A last line had no newline, and was left for a later run.
  | line_refused  // It stopped at a line that it couldn't accept.

type OpenTrace { name: Text, input: io.Reader }

// A finished trace won't grow, so its last line needs no newline.
pub fn ingest_traces(folder: Path, traces: Traces, is_finished: Bool) -> Outcome {
  // Opening a store creates it, and one that no trace was read into would pass for a clean audit.
  claim before store.open(_) { io.reader_or_stdin returned _ }

  // However the traces went, a store that's left with lost events is a failure.
  claim if succeeds {
    last add_traces(left, _, _, _) returned _ and left.is_whole()
  }

  first = open_trace(traces[0])
  var opened = store.open(folder)
  if opened.lost_events() is some(lost) { report.warn_of_lost_events(lost) }

  // Events that are still lost are named last, even after another error. A failure of the log
  // itself isn't caught, since it isn't known then which events the log has.
  outcome = add_traces(edit opened, first, traces[1..], is_finished) catch io.Error(problem) {
    lost = opened.lost_events() else fail problem
    report.print_io_error(problem)
    fail lost
  }

  if opened.lost_events() is some(lost) { fail lost }
  report.warn_of_doubtful_events(opened.history)
  report.mention_all_findings(opened.history)
  outcome
}

// Reads nothing, since a pipe may be idle, or be feeding another ingestion that has the store.
fn open_trace(file: cli.FileOrDash) -> OpenTrace {
  input = io.reader_or_stdin(file.path())

  // A folder opens like a file, and would fail only when it's read.
  if file.path() is some(path) and io.stat(path)?.kind is some(:folder) {
    fail io.error(path, :is_folder)
  }

  OpenTrace { name: file.text(), input }
}

// Opens each later trace only when its turn comes. The outcome is the worst of the traces'.
fn add_traces(
  edit opened: Store,
  take first: OpenTrace,
  later: [cli.FileOrDash],
  is_finished: Bool,
) -> Outcome {
  var outcome = add_trace(edit opened, first, is_finished)
  for file in later {
    if outcome is :line_refused { break }
    next = add_trace(edit opened, open_trace(file), is_finished)
    if next is not :all_taken { outcome = next }
  }

  outcome
}

fn add_trace(edit opened: Store, take source: OpenTrace, is_finished: Bool) -> Outcome {
  start = opened.history.next_number()
  var line_number = 1, repeated_events = 0
  while buffer_lines(edit source.input, is_finished) is some(size) {
    chunk_start = opened.history.next_number()
    applied = opened.add_chunk(source.input.buffered()[..size])
    source.input.skip(size)

    report.print_findings(opened.history, audit.findings_from(opened.history, chunk_start))

    line_number += applied.accepted_lines
    repeated_events += applied.repeated_events
    if applied.refusal is some(refusal) {
      report.print_refusal(source.name, line_number, refusal)
      return :line_refused
    }
  }

  report.print_summary(source.name, opened.history.next_number() - start, repeated_events)
  if trace.is_blank_or_comment(source.input.buffered()) { return :all_taken }

  // The recorder may still be writing this line, and "complete 12" may become "complete 123".
  report.warn_of_line_left(source.name)
  :line_left
}

// Reads until there's a whole line in the buffer, and returns the size of all its whole lines.
// If the input ends first, what's left counts as a line only in a finished input.
fn buffer_lines(edit input: io.Reader, is_finished: Bool) -> Size? {
  // A pipe's lines are saved as they arrive, since the next ones may take a long time.
  least = if input.size() is none { 1 } else { chunk_size }
  var searched = 0
  while input.fill(max(least, searched + 1)) > searched {
    if input.buffered()[searched..].find_last('\n') is some(at) { return searched + at + 1 }
    searched = input.buffered().size
  }

  if is_finished and searched > 0 { searched } else { none }
}
