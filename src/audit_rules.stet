// The terms that the claims about findings use, and the theorems that follow. None of this is part
// of the running program.
part of audit

pub spec fn Finding.resolves_in(self, history: History) -> Bool {
  history.operations.has(@operation)
    and history.operations.has(@other)
    and if @kind is :buffer_reuse(buffer) { history.buffers.has(buffer) }
}

// The three rules, stated apart from the code that applies them.
pub spec fn Finding.is_true_of(self, history: History) -> Bool {
  operation = history.operations.get(@operation) else return false
  other = history.operations.get(@other) else return false
  match @kind {
    :early_completion => operation.completed == @event
      and operation.predecessors.has(@other)
      and not (other.completed is some(number) and number < @event)
    :ignored_failure(failure) => operation.completed == @event
      and (history.completion_at(@event).result is some(success) and success >= 0)
      and operation.predecessors.has(@other)
      and not other.is_optional
      and other.completed is some(number)
      and number < @event
      and history.completion_at(number).result == failure
      and failure < 0
    :buffer_reuse(buffer) => operation.submitted == @event
      and (any use in operation.buffer_uses { use.buffer == buffer })
      and is_last_user(history.operations, @other, buffer, @event)
      and not (other.released is some(number) and number < @event)
  }
}

// Findings are ordered by event, and one event's by the name of the predecessor or the buffer.
pub spec fn Finding.comes_before(self, later: Finding, history: History) -> Bool {
  opaque
  if @event != later.event { return @event < later.event }
  if not @resolves_in(history) or not later.resolves_in(history) { return false }
  match (@kind, later.kind) {
    (:buffer_reuse(first), :buffer_reuse(second)) =>
      history.buffers.name_of(first) < history.buffers.name_of(second)
    (:buffer_reuse(_), _) | (_, :buffer_reuse(_)) => false
    else => history.tag_of(@other) < history.tag_of(later.other)
  }
}

// No finding comes before itself, so this also says that none is listed twice.
pub spec fn is_in_order(history: History, findings: [Finding]) -> Bool {
  every later in 0..findings.size {
    every earlier in 0..later { findings[earlier].comes_before(findings[later], history) }
  }
}

// What `count_findings` is proved to return. It holds every finding in memory at once, so only that
// claim uses it. It has to stay separate from the code that it checks.
fn count_by_listing(history: History) -> i128 { findings_from(history, 1).size }

// The harm is that a buffer is written while the kernel still reads it. The rule looks only at the
// last use, but if any earlier one was still unreleased, some finding names it and the buffer.
pub proof fn no_overlap_goes_unreported(
  history: History,
  buffer: Id<Buffer>,
  holder: Id<Operation>,
  taker: Id<Operation>,
  event: EventNumber,
) {
  require history.operations.has(taker) and history.operations.at(taker).submitted == event
  require any use in history.operations.at(taker).buffer_uses { use.buffer == buffer }
  require has_used(history.operations, holder, buffer, event)
  require not is_before(history.operations.at(holder).released, event)
  claim any finding: Finding {
    finding.is_true_of(history)
      and finding.other == holder
      and finding.kind == :buffer_reuse(buffer)
  }

  decreases event

  use = history.operations.at(taker).buffer_uses.first_where(each => each.buffer == buffer)
    else return
  previous = use.previous_user else return
  if previous == holder {
    prove Finding {
      event,
      operation: taker,
      other: holder,
      kind: :buffer_reuse(buffer),
    }.is_true_of(history)
  } else if history.operations.at(previous).submitted is some(earlier) {
    no_overlap_goes_unreported(history, buffer, holder, previous, earlier)
  }
}

// The harm is that an older or a later operation with a reused tag hides an early completion. So
// this starts from a line's `after`, and not from the link that the history made for it. It takes
// the history's word for which of a tag's operations each completion belongs to.
pub proof fn no_reused_tag_hides_a_finding(
  history: History,
  line: Event,
  waiter: Id<Operation>,
  awaited: Id<Operation>,
  finding: Finding,
) {
  require history.has_event(line)
  require history.operations.has(waiter) and history.operations.has(awaited)
  require history.operations.at(waiter).submitted == line.number
  require line.action is :submit(submission)
    and submission.predecessors.has(history.tag_of(awaited))
  require is_latest_with_tag(history, awaited, line.number)
  require finding.operation == waiter and finding.other == awaited
  require finding.kind is :early_completion
  require history.operations.at(waiter).completed == finding.event
  claim finding.is_true_of(history)
    == not is_before(history.operations.at(awaited).completed, finding.event)
}

// The harm is that a flush passes as clean though its write failed. So this starts from what the
// lines say, and not from what the history kept of them. The only excuse is the word `optional` on
// the line that submitted the write, if there was one, and that excuses no early completion.
pub proof fn no_success_hides_a_failure(
  history: History,
  submitted: Event?,
  failure: Event,
  success: Event,
  finding: Finding,
) {
  require history.has_event(failure) and history.has_event(success)
  require if submitted is some(line) { history.has_event(line) }
  require history.operations.get(finding.other)?.submitted == submitted?.number
  require history.operations.get(finding.other)?.completed == failure.number
  require history.operations.get(finding.operation) is some(operation)
    and operation.completed == success.number
    and operation.predecessors.has(finding.other)
  require failure.action is :complete(said)
    and said.result is some(number)
    and number < 0
    and finding.kind
      == if failure.number < success.number {
        Kind.ignored_failure(number)
      } else {
        Kind.early_completion
      }

  require success.action is :complete(said) and said.result is some(number) and number >= 0
  require finding.event == success.number

  spec is_excused = submitted is some(line) and says_optional(line)
  claim if not is_excused or finding.kind is :early_completion { finding.is_true_of(history) }
}

// The harm is that failures which the recorder expects bury the one that matters.
pub proof fn no_optional_failure_is_reported(history: History, line: Event, finding: Finding) {
  require history.has_event(line) and says_optional(line)
  require history.operations.get(finding.other)?.submitted == line.number
  claim if finding.is_true_of(history) { finding.kind is not :ignored_failure(_) }
}

spec fn says_optional(line: Event) -> Bool {
  line.action is :submit(submission) and submission.is_optional
}

// True if it was submitted before the event, and no other with its tag started in between.
pub spec fn is_latest_with_tag(history: History, id: Id<Operation>, event: Int) -> Bool {
  history.operations.get(id) is some(operation)
    and operation.submitted is some(submitted)
    and submitted < event
    and every other: Id<Operation> {
      if history.operations.get(other) is some(rival) and rival.start() is some(start) {
        rival.tag != operation.tag or not (submitted < start < event)
      }
    }
}
