// The text that the commands print.
import idmap { Id }
import ./audit { Finding }
import ./chunk { Refusal }
import ./history { History, Operation }

pub fn finding_line(history: History, finding: Finding) -> Text {
  operation = label(history, finding.operation)
  other = label(history, finding.other)
  match finding.kind {
    :early_completion => "{finding.event}: early completion: {operation} completed before {other}\n"
    :buffer_reuse(buffer) => {
      name = history.buffers.name_of(buffer)
      "{finding.event}: buffer reuse: {operation} took {name} before {other} released it\n"
    }
  }
}

pub fn refusal_message(refusal: Refusal) -> Text {
  match refusal {
    :malformed(problem) => problem.message
    :out_of_sequence(:gap(expected, found)) => "expected event {expected}, but found event {found}"
    :out_of_sequence(:conflict(number)) => "event {number} differs from the one that was ingested"
  }
}

// A tag may be used many times, so an operation is also named by the event that submitted it.
fn label(history: History, id: Id<Operation>) -> Text {
  tag = history.tag_of(id)
  if history.operations.at(id).submitted is some(number) { "{tag}@{number}" } else { "{tag}@?" }
}
