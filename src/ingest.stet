// Reads a trace file into a store, a chunk at a time, and prints the findings as it goes.
import io
import ./audit
import ./chunk { Refusal }
import ./report
import ./store { Store }
import ./trace

// How much of a file is saved by one sync.
const chunk_size = 1 << 20

pub data RefusedLine { line_number: Int, refusal: Refusal }

pub data Summary {
  new_events: Int = 0,
  repeated_events: Int = 0,
  has_unfinished_line: Bool = false,
}

// A finished input won't grow, so its last line needs no newline.
pub fn ingest(edit store: Store, take input: io.Reader, is_finished: Bool) -> Summary {
  var summary = Summary {}, line_number = 1
  while buffer_lines(edit input, is_finished) is some(size) {
    first = store.history.next_number()
    applied = store.add_chunk(input.buffered()[..size])
    input.skip(size)

    report.print_findings(store.history, audit.findings_from(store.history, first))

    line_number += applied.accepted_lines
    if applied.refusal is some(refusal) { fail RefusedLine { line_number, refusal } }
    summary.new_events += store.history.next_number() - first
    summary.repeated_events += applied.repeated_events
  }

  // The recorder may still be writing this line, and "complete 12" may become "complete 123".
  summary.has_unfinished_line = not trace.is_blank_or_comment(input.buffered())
  summary
}

// Reads until there's a whole line in the buffer, and returns the size of all its whole lines.
// If the input ends first, what's left counts as a line only in a finished input.
fn buffer_lines(edit input: io.Reader, is_finished: Bool) -> Size? {
  // A pipe's lines are saved as they arrive, since the next ones may take a long time.
  least = if input.size() is none { 1 } else { chunk_size }
  var searched = 0
  while input.fill(max(least, searched + 1)) > searched {
    if input.buffered()[searched..].find_last('\n') is some(at) { return searched + at + 1 }
    searched = input.buffered().size
  }

  if is_finished and searched > 0 { searched } else { none }
}
