// Applies a chunk of a trace to the history. Ingesting a chunk and replaying it from the log both
// come through here, so they can't disagree.
part chunk_rules

import ./history { History, OutOfSequence }
import ./trace { SyntaxError }

pub type Refusal = malformed(SyntaxError) | out_of_sequence(OutOfSequence)

pub data Applied {
  new_lines: List<u8> = [],  // the lines that changed the history, which are all that needs saving
  accepted_lines: Size = 0,
  repeated_events: Size = 0,
  refusal: Refusal? = none,  // why it stopped at the line after the accepted ones
}

// Stops at the first line that's refused, and keeps the events before it.
pub fn apply(edit history: History, chunk: [u8]) -> Applied {
  // After a chunk has been accepted, applying it again changes nothing and saves nothing, whatever
  // else has been applied in between.
  claim if result.refusal is none {
    every line in lines(chunk) { is_ingested(history, line) }
  }

  claim every line: [u8] {
    if is_ingested(old history, line) { is_ingested(history, line) }
  }

  claim if every line in lines(chunk) { is_ingested(old history, line) } {
    identical(history, old history) and result.new_lines.is_empty() and result.refusal is none
  }

  // A chunk of valid next events is accepted, even among comments and events that were ingested.
  claim if carries_on(old history, lines(chunk)) { result.refusal is none }

  // It stops only at a line that can't be accepted, and counts the lines and events before that.
  claim result.accepted_lines <= lines(chunk).size
  claim (result.refusal is none) == (result.accepted_lines == lines(chunk).size)
  claim if lines(chunk).get(result.accepted_lines) is some(line) {
    not is_acceptable(history, line)
  }

  claim every line in lines(chunk)[..result.accepted_lines] { is_ingested(history, line) }
  claim count_events(lines(chunk)[..result.accepted_lines])
    == result.repeated_events + history.entries.size - old history.entries.size

  // The lines to save are those of the events that were added, and they lead to the same history.
  claim are_lines_of_events(history, (old history).next_number(), split_lines(result.new_lines))
  claim identical(replayed(old history, split_lines(result.new_lines)), some(history))

  // This is what makes `apply` a replay, when it's given those lines.
  claim identical(
    replayed(old history, split_lines(chunk)),
    if result.refusal is none { some(history) } else { none },
  )

  var applied = Applied {}
  all = lines(chunk)
  for at, line in all {
    invariant applied.accepted_lines == at and applied.refusal is none
    invariant applied.new_lines.is_empty() or applied.new_lines.last() == '\n'
    invariant are_lines_of_events(
      history,
      (old history).next_number(),
      split_lines(applied.new_lines),
    )
    invariant identical(replayed(old history, split_lines(applied.new_lines)), some(history))
    invariant identical(replayed(old history, all[..at]), some(history))
    invariant every done in all[..at] { is_ingested(history, done) }
    invariant every other: [u8] {
      if is_ingested(old history, other) { is_ingested(history, other) }
    }

    invariant count_events(all[..at])
      == applied.repeated_events + history.entries.size - old history.entries.size
    invariant if carries_on(old history, all) {
      history.entries.size
        == old history.entries.size + all[..at].count(each => not is_ingested(old history, each))
    }

    apply_line(edit history, line, edit applied) catch e {
      applied.refusal = match e {
        SyntaxError(problem) => :malformed(problem)
        OutOfSequence(problem) => :out_of_sequence(problem)
      }

      proof a_refusal_ends_a_replay(old history, all, at + 1)
      break
    }

    applied.accepted_lines += 1
  }

  applied
}

fn lines(chunk: [u8]) -> List<[u8]> {
  claim result == split_lines(chunk)
  claim every line in result { not line.has('\n') }

  proof parts_join(chunk[..max(chunk.size - 1, 0)], '\n', [])
  if chunk.is_empty() { [] } else { (chunk.strip_suffix("\n") else chunk).split('\n').list() }
}

fn apply_line(edit history: History, line: [u8], edit applied: Applied) {
  proved require applied.new_lines.is_empty() or applied.new_lines.last() == '\n'
  proved require not line.has('\n')
  claim applied.new_lines.is_empty() or applied.new_lines.last() == '\n'
  claim if succeeds and not is_ingested(old history, line) {
    split_lines(applied.new_lines) == split_lines(old applied.new_lines) + [line]
  }

  claim identical(with_line(old history, line), if succeeds { some(history) } else { none })
  claim applied.refusal == old applied.refusal
  claim applied.accepted_lines == old applied.accepted_lines
  claim succeeds == is_acceptable(old history, line)
  claim history.entries.size
    == old history.entries.size
      + if succeeds and not is_ingested(old history, line) { 1 } else { 0 }
  claim applied.repeated_events
    == old applied.repeated_events
      + if is_ingested(old history, line) and number_of(line) is not none { 1 } else { 0 }
  claim if fails {
    identical(history, old history) and applied.new_lines == old applied.new_lines
  }

  claim if succeeds { is_ingested(history, line) }
  claim every other: [u8] {
    if is_ingested(old history, other) { is_ingested(history, other) }
  }

  claim if is_ingested(old history, line) {
    succeeds and identical(history, old history) and applied.new_lines == old applied.new_lines
  }

  event = trace.parse_line(line) else return
  match history.record(event) {
    :repeated => applied.repeated_events += 1
    :added => {
      proof adding_a_line(applied.new_lines, line)
      applied.new_lines.extend(line)
      applied.new_lines.push('\n')
    }
  }
}
