// The text that the commands print.
import error
import idmap { Id }
import io
import ./audit { Finding }
import ./chunk { Refusal }
import ./history { History, Operation }
import ./query { UnknownName }

pub fn print_findings(history: History, findings: [Finding]) {
  io.with_stdout(add => for finding in findings { add(finding_line(history, finding)) })
}

fn finding_line(history: History, finding: Finding) -> Text {
  operation = label(history, finding.operation)
  other = label(history, finding.other)
  match finding.kind {
    :early_completion => "{finding.event}: early completion: {operation} completed before {other}\n"
    :buffer_reuse(buffer) => {
      name = history.buffers.name_of(buffer)
      "{finding.event}: buffer reuse: {operation} took {name} before {other} released it\n"
    }
  }
}

pub fn refusal_message(refusal: Refusal) -> Text {
  match refusal {
    :malformed(problem) => problem.message
    :out_of_sequence(:gap(expected, found)) => "expected event {expected}, but found event {found}"
    :out_of_sequence(:conflict(number)) => "event {number} differs from the one that was ingested"
  }
}

pub fn store_message(problem: error.Error) -> Text {
  match problem.cause {
    :missing => "there's no store here"
    :busy => "another process is ingesting into this store"
    :damaged => "this store is damaged, so ingest the trace into a new one"
    else => problem.operator_message()
  }
}

pub fn unknown_name_message(unknown: UnknownName) -> Text {
  match unknown {
    :tag(name) => "the history has no tag named {name}"
    :buffer(name) => "the history has no buffer named {name}"
  }
}

// A tag may be used many times, so an operation is also named by the event that submitted it.
fn label(history: History, id: Id<Operation>) -> Text {
  tag = history.tag_of(id)
  if history.operations.at(id).submitted is some(number) { "{tag}@{number}" } else { "{tag}@?" }
}
