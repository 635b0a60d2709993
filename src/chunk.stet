// Applies a chunk of a trace to the history. Ingesting a chunk and replaying it from the log both
// come through here, so they can't disagree.
import ./history { History, OutOfSequence }
import ./trace { SyntaxError }

pub type Refusal = malformed(SyntaxError) | out_of_sequence(OutOfSequence)

pub data Applied {
  new_lines: List<u8> = [],  // the lines that changed the history, which are all that needs saving
  accepted_lines: Size = 0,
  repeated_events: Size = 0,
  refusal: Refusal? = none,  // why it stopped at the line after the accepted ones
}

// Stops at the first line that's refused, and keeps the events before it.
pub fn apply(edit history: History, chunk: [u8]) -> Applied {
  var applied = Applied {}
  if chunk.is_empty() { return applied }

  for line in (chunk.strip_suffix("\n") else chunk).split('\n') {
    apply_line(edit history, line, edit applied) catch e {
      applied.refusal = match e {
        SyntaxError(problem) => :malformed(problem)
        OutOfSequence(problem) => :out_of_sequence(problem)
      }

      break
    }

    applied.accepted_lines += 1
  }

  applied
}

fn apply_line(edit history: History, line: [u8], edit applied: Applied) {
  event = trace.parse_line(line) else return
  match history.record(event) {
    :repeated => applied.repeated_events += 1
    :added => {
      applied.new_lines.extend(line)
      applied.new_lines.push('\n')
    }
  }
}
