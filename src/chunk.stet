// Applies a chunk of a trace to the history. Ingesting a chunk and replaying it from the log both
// come through here, so they can't disagree.
import ./history { History, OutOfSequence }
import ./trace { SyntaxError }

pub type Refusal = malformed(SyntaxError) | out_of_sequence(OutOfSequence)

pub data Applied {
  new_lines: List<u8> = [],  // the lines that changed the history, which are all that needs saving
  accepted_lines: Size = 0,
  repeated_events: Size = 0,
  refusal: Refusal? = none,  // why it stopped at the line after the accepted ones
}

// True if the line is blank, a comment or an event that's in the history.
spec fn is_ingested(history: History, line: [u8]) -> Bool {
  parsed = trace.parse_line(line) catch _ { return false }
  if parsed is some(event) { history.has_event(event) } else { true }
}

// Stops at the first line that's refused, and keeps the events before it.
pub fn apply(edit history: History, chunk: [u8]) -> Applied {
  // After a chunk has been accepted, applying it again changes nothing and saves nothing, whatever
  // else has been applied in between.
  claim if result.refusal is none {
    every line in lines(chunk) { is_ingested(history, line) }
  }

  claim every line: [u8] {
    if is_ingested(old history, line) { is_ingested(history, line) }
  }

  claim if every line in lines(chunk) { is_ingested(old history, line) } {
    identical(history, old history) and result.new_lines.is_empty() and result.refusal is none
  }

  var applied = Applied {}
  for line in lines(chunk) {
    apply_line(edit history, line, edit applied) catch e {
      applied.refusal = match e {
        SyntaxError(problem) => :malformed(problem)
        OutOfSequence(problem) => :out_of_sequence(problem)
      }

      break
    }

    applied.accepted_lines += 1
  }

  applied
}

fn lines(chunk: [u8]) -> List<[u8]> {
  if chunk.is_empty() { [] } else { (chunk.strip_suffix("\n") else chunk).split('\n').list() }
}

fn apply_line(edit history: History, line: [u8], edit applied: Applied) {
  claim applied.refusal == old applied.refusal
  claim if succeeds { is_ingested(history, line) }
  claim every other: [u8] {
    if is_ingested(old history, other) { is_ingested(history, other) }
  }

  claim if is_ingested(old history, line) {
    succeeds and identical(history, old history) and applied.new_lines == old applied.new_lines
  }

  event = trace.parse_line(line) else return
  match history.record(event) {
    :repeated => applied.repeated_events += 1
    :added => {
      applied.new_lines.extend(line)
      applied.new_lines.push('\n')
    }
  }
}
