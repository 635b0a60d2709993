// The three checks. Findings aren't stored: they're worked out from the history, by comparing event
// numbers, so they can't be lost or doubled apart from it.
must only panic explicitly

part audit_rules

import idmap { Id }
import ./history { Buffer, History, Operation, has_used, is_last_user }
import ./trace { Event, EventNumber }

// At this event, `operation` did something before `other` was ready for it.
pub data Finding { event: EventNumber, operation: Id<Operation>, other: Id<Operation>, kind: Kind }

pub type Kind =
  | early_completion          // `other` is a predecessor that hadn't completed.
  | ignored_failure(i32)      // `other` is an ordinary predecessor that failed with this result.
  | buffer_reuse(Id<Buffer>)  // `other` is the buffer's last user, and hadn't been released.

// Keeps only one event's findings at a time, since a long trace may have millions. The count is an
// i128 because nothing bounds this sum of sizes, so it can't be proved to fit in an Int.
pub fn count_findings(history: History) -> i128 {
  claim same as count_by_listing

  var count: i128 = 0
  for event in 1..history.next_number() { count += findings_at(history, event).size }
  count
}

// Returns the findings of this event and all later ones, in order.
pub fn findings_from(history: History, first: EventNumber) -> List<Finding> {
  claim every finding in result { finding.resolves_in(history) }
  claim every finding: Finding {
    result.has(finding) == (finding.event >= first and finding.is_true_of(history))
  }

  claim is_in_order(history, result)

  var findings = List<Finding>()
  for event in first..history.next_number() {
    invariant every finding: Finding {
      findings.has(finding) == (first <= finding.event < event and finding.is_true_of(history))
    }

    findings.append(findings_at(history, event))
  }

  findings
}

fn findings_at(history: History, event: EventNumber) -> List<Finding> {
  proved require event < history.next_number()
  claim every finding: Finding {
    result.has(finding) == (finding.event == event and finding.is_true_of(history))
  }

  claim is_in_order(history, result)

  match history.entries[event - 1] {
    :submission(id) => buffer_reuses(history, id, event)
    :completion(id) => dependency_findings(history, id, event)
    :later_completion(_) | :release(_) | :unmatched_release(_) => []
  }
}

fn dependency_findings(
  history: History,
  operation: Id<Operation>,
  event: EventNumber,
) -> List<Finding> {
  proved require history.operations.has(operation)
  proved require history.operations.at(operation).completed == event
  claim every finding: Finding {
    result.has(finding) == (finding.event == event and finding.is_true_of(history))
  }

  claim is_in_order(history, result)

  var findings = List<Finding>()
  predecessors = history.operations.at(operation).predecessors
  for at, other in predecessors {
    invariant every found in findings {
      found.event == event
        and found.operation == operation
        and predecessors[..at].has(found.other)
        and dependency_problem(history, found.other, event) == found.kind
    }

    invariant every done in predecessors[..at] {
      if dependency_problem(history, done, event) is some(kind) {
        findings.has(Finding { event, operation, other: done, kind })
      }
    }

    if dependency_problem(history, other, event) is some(kind) {
      findings.push(Finding { event, operation, other, kind })
    }
  }

  findings
}

// What's wrong, if anything, with a first completion at this event that depends on `predecessor`.
fn dependency_problem(history: History, predecessor: Id<Operation>, event: EventNumber) -> Kind? {
  proved require history.operations.has(predecessor)

  other = history.operations.at(predecessor)
  completed = other.completed else return :early_completion
  if completed >= event { return :early_completion }

  // An optional predecessor may fail, but it still has to complete first.
  if other.is_optional or not history.completion_at(event).has_succeeded() { return none }
  :ignored_failure(try history.completion_at(completed).failure())
}

fn buffer_reuses(history: History, operation: Id<Operation>, event: EventNumber) -> List<Finding> {
  proved require history.operations.has(operation)
  proved require history.operations.at(operation).submitted == event
  claim every finding: Finding {
    result.has(finding) == (finding.event == event and finding.is_true_of(history))
  }

  claim is_in_order(history, result)

  var findings = List<Finding>()
  uses = history.operations.at(operation).buffer_uses
  for at, use in uses {
    invariant every found in findings {
      found.event == event
        and found.resolves_in(history)
        and any done in uses[..at] { found.kind == :buffer_reuse(done.buffer) }
    }

    invariant every done in uses[..at] {
      if done.previous_user is some(other) {
        is_before(history.operations.at(other).released, event)
          or findings.has(Finding { event, operation, other, kind: :buffer_reuse(done.buffer) })
      }
    }

    other = use.previous_user else continue
    if not is_before(history.operations.at(other).released, event) {
      findings.push(Finding { event, operation, other, kind: :buffer_reuse(use.buffer) })
    }
  }

  findings
}

fn is_before(happened: EventNumber?, event: EventNumber) -> Bool {
  happened is some(number) and number < event
}
