// The text that the commands print.
must only panic explicitly

import error
import idmap { Id }
import io
import system
import ./audit { Finding }
import ./chunk { Refusal }
import ./history { History, Operation }
import ./query { Totals, UnknownName }
import ./store { LostEvents }
import ./trace { EventNumber }

pub const program_name = "ring-audit"

pub fn print_findings(history: History, findings: [Finding]) {
  proved require every finding in findings { finding.resolves_in(history) }

  io.with_stdout(add => for finding in findings { add(finding_line(history, finding)) })
}

fn finding_line(history: History, finding: Finding) -> Text {
  proved require finding.resolves_in(history)

  operation = label(history, finding.operation)
  other = label_as_of(history, finding.other, finding.event)
  match finding.kind {
    :early_completion => "{finding.event}: early completion: {operation} completed before {other}\n"
    :ignored_failure(result) =>
      "{finding.event}: ignored failure: {operation} succeeded after {other} failed with {result}\n"
    :buffer_reuse(buffer) => {
      name = history.buffers.name_of(buffer)
      "{finding.event}: buffer reuse: {operation} took {name} before {other} released it\n"
    }
  }
}

pub fn print_operations(history: History, operations: [Id<Operation>]) {
  proved require every id in operations { history.operations.has(id) }

  io.with_stdout(add => for id in operations { add(operation_line(history, id)) })
}

fn operation_line(history: History, id: Id<Operation>) -> Text {
  proved require history.operations.has(id)

  operation = history.operations.at(id)
  var line = label(history, id)
  if not operation.predecessors.is_empty() {
    line.add(" after={operation.predecessors.map(other => label(history, other)).join(",")}")
  }

  if not operation.buffer_uses.is_empty() {
    names = operation.buffer_uses.map(use => history.buffers.name_of(use.buffer)[..])
    line.add(" buffers={names.join(",")}")
  }

  if operation.is_optional { line.add(" optional") }
  add_completions(edit line, history, history.completion_events(id))
  if operation.has_more { line.add(" more") }
  if operation.released is some(number) { line.add(" released={number}") }
  line + "\n"
}

fn add_completions(edit line: Text, history: History, events: [EventNumber]) {
  for at, event in events {
    line.add(if at == 0 { " completed=" } else { "," })
    line.add_int(event)
  }

  if events.all(event => history.completion_at(event).result is none) { return }
  for at, event in events {
    line.add(if at == 0 { " results=" } else { "," })
    if history.completion_at(event).result is some(result) {
      line.add_int(result)
    } else {
      line.add("?")
    }
  }
}

pub fn print_totals(totals: Totals) {
  text = """
    events: {totals.events}
    submissions: {totals.submissions}
    in flight: {totals.in_flight}
    unmatched completions: {totals.unmatched_completions}
    unmatched releases: {totals.unmatched_releases}
    buffers: {totals.buffers}
    buffers not free: {totals.held_buffers}
    findings: {totals.findings}
    guessed matches: {totals.guessed_matches}
    failed completions: {totals.failed_completions}

    """

  io.with_stdout(add => add(text))
}

pub fn print_summary(trace_name: Str, new_events: Int, repeated_events: Int) {
  added = new_events.with_noun("new event", "new events")
  io.print_error("{trace_name}: {added}, {repeated_events.with_commas()} already ingested")
}

pub fn warn_of_line_left(trace_name: Str) {
  reason = "the last line has no newline yet, so it wasn't ingested (use --finished if it's whole)"
  io.print_error("{trace_name}: {reason}")
}

// Either kind of event can hide a finding or cause one.
pub fn warn_of_doubtful_events(history: History) {
  warn_of(history, history.guessed_matches, "guessed match", "guessed matches")
  unmatched = query.unmatched_completions(history)
  warn_of(history, unmatched, "unmatched completion", "unmatched completions")
}

fn warn_of(history: History, events: [EventNumber], singular: Str, plural: Str) {
  proved require every event in events { event < history.next_number() }

  first = events.min() else return
  count = counted(events.size, singular, plural)
  tag = history.tag_at(first)
  print_notice("warning: {count}, the first at event {first} (tag {tag})")
}

// An earlier ingestion may have saved a finding's event, and stopped before it could print it.
pub fn mention_all_findings(history: History) {
  total = audit.count_findings(history)
  if total == 0 { return }
  print_notice("the store has {counted(total, "finding", "findings")} in all")
}

// Unlike `with_noun`, this puts no commas in the number.
fn counted(count: i128, singular: Str, plural: Str) -> Text {
  "{count} {if count == 1 { singular } else { plural }}"
}

pub fn print_refusal(trace_name: Str, line_number: Int, refusal: Refusal) {
  print_failure("{trace_name}:{line_number}: {refusal_message(refusal)}")
}

fn refusal_message(refusal: Refusal) -> Text {
  match refusal {
    :malformed(problem) => problem.message
    :out_of_sequence(:gap(expected, found)) => "expected event {expected}, but found event {found}"
    :out_of_sequence(:conflict(number)) => "event {number} differs from the one that was ingested"
  }
}

pub fn print_io_error(problem: io.Error) { print_failure(problem.unquoted()) }

pub fn print_store_error(store_name: Str, problem: error.Error) {
  print_failure("{store_name}: {store_message(problem)}")
}

fn store_message(problem: error.Error) -> Text {
  match problem.cause {
    :missing => "there's no store here"
    :busy => "another process is ingesting into this store"
    :damaged => "this store is damaged, so ingest the trace into a new one"
    else => problem.operator_message()
  }
}

pub fn print_lost_events(store_name: Str, lost: LostEvents) {
  print_failure("{store_name}: {loss(lost)}, so ingest the trace again")
}

pub fn warn_of_lost_events(lost: LostEvents) {
  print_notice("warning: {loss(lost)}, so what replaces them can't be compared")
}

fn loss(lost: LostEvents) -> Text {
  "this store has lost events {lost.found + 1} to {lost.saved}"
}

pub fn print_unknown_name(unknown: UnknownName) {
  match unknown {
    :tag(name) => print_failure("the history has no tag named {name}")
    :buffer(name) => print_failure("the history has no buffer named {name}")
  }
}

fn print_notice(message: Str) { io.print_error("{program_name}: {message}") }

// A failure may quote a name from the command line, so this escapes even a line break.
fn print_failure(message: Str) {
  Log.line("{system.unquoted_line(program_name)}: {system.unquoted_line(message)}")
}

// A tag may be used many times, so an operation is also named by the event that submitted it.
fn label(history: History, id: Id<Operation>) -> Text {
  proved require history.operations.has(id)

  tag = history.tag_of(id)
  if history.operations.at(id).submitted is some(number) { "{tag}@{number}" } else { "{tag}@?" }
}

// Leaves out a submission that came after the event, so that a finding reads the same however much
// of the trace has been ingested.
fn label_as_of(history: History, id: Id<Operation>, event: EventNumber) -> Text {
  proved require history.operations.has(id)

  if history.operations.at(id).submitted is some(number) and number > event {
    return "{history.tag_of(id)}@?"
  }

  label(history, id)
}
