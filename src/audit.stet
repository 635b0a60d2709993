// The two checks. Findings aren't stored: they're worked out from the history, by comparing event
// numbers, so they can't be lost or doubled apart from it.
must only panic explicitly

import idmap { Id }
import ./history { Buffer, History, Operation }
import ./trace { EventNumber }

// At this event, `operation` did something before `other` was ready for it.
pub data Finding { event: EventNumber, operation: Id<Operation>, other: Id<Operation>, kind: Kind }

pub type Kind =
  | early_completion          // `other` is a predecessor that hadn't completed.
  | buffer_reuse(Id<Buffer>)  // `other` is the buffer's last user, and hadn't been released.

pub spec fn Finding.resolves_in(self, history: History) -> Bool {
  history.operations.has(@operation)
    and history.operations.has(@other)
    and if @kind is :buffer_reuse(buffer) { history.buffers.has(buffer) }
}

// Returns the findings of this event and all later ones, in order.
pub fn findings_from(history: History, first: EventNumber) -> List<Finding> {
  claim every finding in result { finding.resolves_in(history) }

  var findings = List<Finding>()
  for event in first..history.next_number() { findings.append(findings_at(history, event)) }
  findings
}

fn findings_at(history: History, event: EventNumber) -> List<Finding> {
  proved require event < history.next_number()

  match history.entries[event - 1] {
    :submission(id) => buffer_reuses(history, id, event)
    :completion(id) => early_completions(history, id, event)
    :release(_) | :unmatched_release(_) => []
  }
}

fn early_completions(
  history: History,
  operation: Id<Operation>,
  event: EventNumber,
) -> List<Finding> {
  proved require history.operations.has(operation)

  var findings = List<Finding>()
  for other in history.operations.at(operation).predecessors {
    if not is_before(history.operations.at(other).completed, event) {
      findings.push(Finding { event, operation, other, kind: :early_completion })
    }
  }

  findings
}

fn buffer_reuses(history: History, operation: Id<Operation>, event: EventNumber) -> List<Finding> {
  proved require history.operations.has(operation)

  var findings = List<Finding>()
  for use in history.operations.at(operation).buffer_uses {
    other = use.previous_user else continue
    if not is_before(history.operations.at(other).released, event) {
      findings.push(Finding { event, operation, other, kind: :buffer_reuse(use.buffer) })
    }
  }

  findings
}

fn is_before(happened: EventNumber?, event: EventNumber) -> Bool {
  happened is some(number) and number < event
}
