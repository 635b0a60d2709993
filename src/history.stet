// What a trace's events say about its operations, indexed by tag and by buffer.
must only panic explicitly

part history_rules

import idmap { Id, IdMap, NamedIdMap }
import ./trace { Completion, Event, EventNumber, Submission }

// An operation enters the history when it's first mentioned. So it has no submission if it has only
// been named as a predecessor, or if its completion matched none.
pub data Operation {
  tag: Id<Tag>,
  submitted: EventNumber? = none,
  completed: EventNumber? = none,  // its first completion
  has_more: Bool = false,          // what its latest completion said
  is_optional: Bool = false,       // what its submission said
  released: EventNumber? = none,
  predecessors: List<Id<Operation>> = [],
  buffer_uses: List<BufferUse> = [],
}

pub data BufferUse { buffer: Id<Buffer>, previous_user: Id<Operation>? }

pub data Tag {
  operations: List<Id<Operation>> = [],  // oldest first
  next_to_complete: Size = 0,            // Those before this position take no more completions.
  next_to_release: Size = 0,             // Those before this one will never need a release notice.
}

pub data Buffer { users: List<Id<Operation>> = [] }  // oldest first

type Operations = IdMap<Operation>
type Tags = NamedIdMap<Text, Tag>
type Buffers = NamedIdMap<Text, Buffer>

// What an event turned out to be about.
pub type Entry =
  | submission(Id<Operation>)
  | completion(Id<Operation>)  // its first
  | later_completion(Id<Operation>)
  | release(Id<Operation>)
  | unmatched_release(Id<Tag>)

pub type History {
  pub readonly entries: List<Entry> = [],  // Event n is at position n - 1.
  pub readonly operations: Operations = IdMap.new(),
  pub readonly tags: Tags = NamedIdMap.new(),
  pub readonly buffers: Buffers = NamedIdMap.new(),

  // The completions and release notices that more than one submission could have taken, in order.
  pub readonly guessed_matches: List<EventNumber> = [],

  // What each completion said, at the same position as its entry. It stops at the last that said
  // anything, so that a trace of bare completions takes no memory here.
  pub readonly completion_fields: List<Completion> = [],

  // The numbers of each operation's completions after its first, in order. Most have none, and
  // aren't listed.
  later_completion_events: Map<Id<Operation>, List<EventNumber>> = Map(),
}
  // history_rules.stet defines these.
  claim ids_resolve(@operations, @tags, @buffers)
  claim tags_list_their_operations(@operations, @tags)
  claim entries_agree(@operations, @tags, @entries)
  claim submission_comes_first(@operations)
  claim tags_are_in_order(@operations, @tags)
  claim nothing_waiting_is_passed(@operations, @tags)
  claim uses_are_linked(@operations, @buffers, @entries.size + 1)
  claim predecessors_are_linked(@operations)
  claim lists_are_sorted(@operations, @tags, @buffers)
  claim every event in @guessed_matches { event <= @entries.size }
  claim @completion_fields.size <= @entries.size
  claim nothing_follows_an_end(@entries, @completion_fields)
  claim has_more_until_ended(@operations, @entries, @completion_fields)

pub type Outcome = added | repeated

pub type OutOfSequence = gap(expected: EventNumber, found: EventNumber) | conflict(EventNumber)

pub fn History.new() -> History { History {} }

pub fn History.next_number(self) -> EventNumber { @entries.size + 1 }

// Adds the trace's next event, or recognizes an earlier one. It fails on any other.
pub fn History.record(edit self, event: Event) -> Outcome {
  spec was_known = (old self).has_event(event)
  claim succeeds == (was_known or event.number == (old self).next_number())
  claim if succeeds { @has_event(event) and (result is :repeated) == was_known }
  claim @entries.size == old @entries.size + if succeeds and not was_known { 1 } else { 0 }
  claim if fails or was_known { identical(self, old self) }
  claim every earlier: Event {
    if (old self).has_event(earlier) { @has_event(earlier) }
  }

  // A new event is counted as a guess exactly when two different submissions could have taken it.
  spec is_guess = succeeds and not was_known and (old self).has_two_takers(event)
  claim @guessed_matches
    == if is_guess { old @guessed_matches + [event.number] } else { old @guessed_matches }

  if event.number > @next_number() { fail OutOfSequence.gap(@next_number(), event.number) }
  if event.number < @next_number() {
    if not @has_event(event) { fail OutOfSequence.conflict(event.number) }
    return :repeated
  }

  tag = @intern_tag(event.tag)
  match event.action {
    :submit(submission) => @submit(tag, submission)
    :complete(completion) => @complete(tag, completion)
    :release => @release(tag)
  }

  prove @extends(old self)
  prove every earlier: Event {
    if (old self).has_event(earlier) { @has_event(earlier) }
  } by {
    extending_keeps_event(old self, self, earlier)
  }

  :added
}

// True if the event with this number is in the history, and is the same in every part.
pub fn History.has_event(self, event: Event) -> Bool {
  entry = @entries.get(event.number - 1) else return false
  match (event.action, entry) {
    (:submit(submission), :submission(id)) => @tag_of(id) == event.tag
      and @has_predecessors(@operations.at(id).predecessors, submission.predecessors)
      and has_buffers(@buffers, @operations.at(id).buffer_uses, submission.buffers)
      and @operations.at(id).is_optional == submission.is_optional
    (:complete(completion), :completion(id) | :later_completion(id)) =>
      @tag_of(id) == event.tag and @completion_at(event.number) == completion
    (:release, :release(id)) => @tag_of(id) == event.tag
    (:release, :unmatched_release(tag)) => @tags.name_of(tag) == event.tag
    else => false
  }
}

pub fn History.is_free(self, buffer: Id<Buffer>) -> Bool {
  proved require @buffers.has(buffer)
  claim result == every id: Id<Operation> {
    if is_last_user(@operations, id, buffer, @next_number()) {
      @operations.at(id).released is not none
    }
  }

  latest = @buffers.at(buffer).users.last() else return true
  @operations.at(latest).released is not none
}

pub fn History.tag_of(self, id: Id<Operation>) -> Str {
  proved require @operations.has(id)

  @tags.name_of(@operations.at(id).tag)
}

pub fn History.tag_at(self, event: EventNumber) -> Str {
  proved require event < @next_number()

  match @entries[event - 1] {
    :submission(id) | :completion(id) | :later_completion(id) | :release(id) => @tag_of(id)
    :unmatched_release(tag) => @tags.name_of(tag)
  }
}

// An event that isn't a completion reads as one with no fields.
pub fn History.completion_at(self, event: EventNumber) -> Completion {
  @completion_fields.get(event - 1) else Completion {}
}

// The numbers of all of an operation's completions, in order.
pub fn History.completion_events(self, id: Id<Operation>) -> List<EventNumber> {
  proved require @operations.has(id)

  var events: List<EventNumber> = [@operations.at(id).completed else return []]
  if @later_completion_events.get(id) is some(later) { events.extend(later) }
  events
}

fn History.has_predecessors(self, predecessors: [Id<Operation>], names: [Str]) -> Bool {
  proved require every id in predecessors { @operations.has(id) }

  predecessors.size == names.size and every at, id in predecessors { @tag_of(id) == names[at] }
}

fn has_buffers(buffers: Buffers, uses: [BufferUse], names: [Str]) -> Bool {
  proved require every use in uses { buffers.has(use.buffer) }

  uses.size == names.size and every at, use in uses { buffers.name_of(use.buffer) == names[at] }
}

fn History.submit(edit self, tag: Id<Tag>, submission: Submission) {
  proved require @tags.has(tag)

  claim @extends(old self) and @entries.size == old @entries.size + 1
  claim @entries.last() is some(:submission(id))
    and @operations.at(id).tag == tag
    and @has_predecessors(@operations.at(id).predecessors, submission.predecessors)
    and has_buffers(@buffers, @operations.at(id).buffer_uses, submission.buffers)
    and @operations.at(id).is_optional == submission.is_optional

  claim @guessed_matches == old @guessed_matches

  // These are found first, so that an operation can depend on the last one that had its own tag.
  predecessors = @predecessors_named(submission.predecessors)
  number = @next_number()
  id = @announced_operation(tag) else add_operation(edit @operations, edit @tags, tag)

  buffer_uses = next_uses(edit @buffers, submission.buffers)
  add_user(edit @buffers, buffer_uses, id)
  edit operation = @operations.at(id)
  operation.submitted = number
  operation.predecessors = predecessors
  operation.buffer_uses = buffer_uses
  operation.is_optional = submission.is_optional
  @entries.push(:submission(id))
}

fn History.complete(edit self, tag: Id<Tag>, completion: Completion) {
  proved require @tags.has(tag)

  claim @extends(old self) and @entries.size == old @entries.size + 1
  claim @entries.last() is some(:completion(id) | :later_completion(id))
    and @operations.at(id).tag == tag
  claim @completion_at(@entries.size) == completion

  // If any submissions with this tag haven't ended, the completion goes to the oldest.
  claim every id: Id<Operation> {
    if (old @operations).get(id) is some(waiting)
        and waiting.tag == tag
        and (waiting.completed is none or waiting.has_more)
        and waiting.submitted is some(number) {
      @entries.last() is some(:completion(matched) | :later_completion(matched))
        and @operations.at(matched).submitted is some(oldest)
        and oldest <= number
    }
  }

  claim @guessed_matches
    == if has_two_in_flight(old @operations, tag) {
      old @guessed_matches + [@entries.size]
    } else {
      old @guessed_matches
    }

  number = @next_number()
  id = @oldest_unended(tag) else add_operation(edit @operations, edit @tags, tag)

  // Any newer operation with this tag is still waiting, and could have taken this completion too.
  if @tags.at(tag).operations.last() != id { @guessed_matches.push(number) }

  edit operation = @operations.at(id)
  operation.has_more = completion.has_more
  if operation.completed is none {
    operation.completed = number
    @entries.push(:completion(id))
  } else {
    @later_completion_events.get_or_insert(id, []).push(number)
    @entries.push(:later_completion(id))
  }

  if completion != Completion {} {
    @completion_fields.grow_to(number - 1, Completion {})
    @completion_fields.push(completion)
  }
}

fn History.release(edit self, tag: Id<Tag>) {
  proved require @tags.has(tag)

  claim @extends(old self) and @entries.size == old @entries.size + 1
  claim @entries.last() == Entry.unmatched_release(tag)
    or (@entries.last() is some(:release(id)) and @operations.at(id).tag == tag)

  // An operation that holds no buffers never uses up a notice.
  claim if @entries.last() is some(:release(id)) {
    (old @operations).get(id) is some(holder) and holder.awaits_release()
  }

  // If any submissions with this tag hold buffers, the notice goes to the oldest.
  claim every id: Id<Operation> {
    if (old @operations).get(id) is some(waiting)
        and waiting.tag == tag
        and waiting.awaits_release()
        and waiting.submitted is some(number) {
      @entries.last() is some(:release(matched))
        and @operations.at(matched).submitted is some(oldest)
        and oldest <= number
    }
  }

  claim @guessed_matches
    == if has_two_holders(old @operations, tag) {
      old @guessed_matches + [@entries.size]
    } else {
      old @guessed_matches
    }

  id = @oldest_holder(tag) else return @entries.push(:unmatched_release(tag))
  number = @next_number()
  @operations.at(id).released = number
  @entries.push(:release(id))

  // If another still holds buffers, it could have taken this notice too.
  if @oldest_holder(tag) is not none { @guessed_matches.push(number) }
}

// Returns the newest operation with each tag.
fn History.predecessors_named(edit self, names: [Str]) -> List<Id<Operation>> {
  claim every found in result { @operations.has(found) }
  claim @has_predecessors(result, names)
  claim every found in result { @is_newest(found) }
  claim @extends(old self) and @entries == old @entries
  claim @guessed_matches == old @guessed_matches

  var predecessors = List<Id<Operation>>()
  for at, name in names {
    invariant every found in predecessors { @operations.has(found) }
    invariant @has_predecessors(predecessors, names[..at])
    invariant every found in predecessors { @is_newest(found) }
    invariant @extends(old self) and @entries == old @entries

    predecessors.push(@newest_named(name))
  }

  predecessors
}

// If no operation has the tag yet, this announces its first one.
fn History.newest_named(edit self, name: Str) -> Id<Operation> {
  claim @is_newest(result) and @tag_of(result) == name
  claim @extends(old self) and @entries == old @entries
  claim every id: Id<Operation> {
    if (old self).is_newest(id) { @is_newest(id) }
  }

  tag = @intern_tag(name)
  @tags.at(tag).operations.last() else add_operation(edit @operations, edit @tags, tag)
}

// Adds any buffers that are new, and notes who used each one last.
fn next_uses(edit buffers: Buffers, names: [Str]) -> List<BufferUse> {
  claim keeps_names(old buffers, buffers)
  claim every buffer: Id<Buffer> { users(buffers, buffer) == users(old buffers, buffer) }
  claim every use in result {
    buffers.has(use.buffer) and use.previous_user == users(buffers, use.buffer).last()
  }

  claim has_buffers(buffers, result, names)

  var uses = List<BufferUse>()
  for at, name in names {
    invariant keeps_names(old buffers, buffers)
    invariant every buffer: Id<Buffer> { users(buffers, buffer) == users(old buffers, buffer) }
    invariant every use in uses {
      buffers.has(use.buffer) and use.previous_user == users(buffers, use.buffer).last()
    }

    invariant has_buffers(buffers, uses, names[..at])

    buffer = buffers.find_or_add_by(name, _ => Buffer {})
    uses.push(BufferUse { buffer, previous_user: buffers.at(buffer).users.last() })
  }

  uses
}

fn add_user(edit buffers: Buffers, uses: [BufferUse], user: Id<Operation>) {
  proved require every use in uses { buffers.has(use.buffer) }
  claim keeps_names(old buffers, buffers)
  claim every buffer: Id<Buffer> {
    every id in users(buffers, buffer) { id == user or users(old buffers, buffer).has(id) }
  }

  claim every buffer: Id<Buffer> {
    users(buffers, buffer).last()
      == if any use in uses { use.buffer == buffer } {
        some(user)
      } else {
        users(old buffers, buffer).last()
      }
  }

  for use in uses { buffers.at(use.buffer).users.push(user) }
}

fn History.announced_operation(self, tag: Id<Tag>) -> Id<Operation>? {
  proved require @tags.has(tag)

  id = try @tags.at(tag).operations.last()
  if @operations.at(id).is_only_announced() { id } else { none }
}

fn History.oldest_unended(edit self, tag_id: Id<Tag>) -> Id<Operation>? {
  proved require @tags.has(tag_id)

  edit tag = @tags.at(tag_id)
  while tag.operations.get(tag.next_to_complete) is some(id) {
    if @operations.at(id).awaits_completion() { return id }
    tag.next_to_complete += 1
  }

  none
}

fn History.oldest_holder(edit self, tag_id: Id<Tag>) -> Id<Operation>? {
  proved require @tags.has(tag_id)

  edit tag = @tags.at(tag_id)
  while tag.operations.get(tag.next_to_release) is some(id) {
    operation = @operations.at(id)
    if operation.awaits_release() { return id }
    if operation.is_only_announced() { break }  // It may yet be submitted with buffers.
    tag.next_to_release += 1
  }

  none
}

fn History.intern_tag(edit self, name: Str) -> Id<Tag> {
  tag = @tags.find_or_add_by(name, _ => Tag {})
  prove keeps_names(old @tags, @tags)
  proof names_stay_sorted(old @operations, old @tags, old @buffers, @operations, @tags, @buffers)
  tag
}

fn add_operation(edit operations: Operations, edit tags: Tags, tag: Id<Tag>) -> Id<Operation> {
  proved require tags.has(tag)

  id = operations.add(Operation { tag })
  tags.at(tag).operations.push(id)
  id
}

// An operation with no submission takes only one completion, even if that says `more`.
pub fn Operation.awaits_completion(self) -> Bool {
  @completed is none or (@has_more and @submitted is not none)
}

pub fn Operation.unmatched_completion(self) -> EventNumber? {
  if @submitted is none { @completed } else { none }
}

pub fn Operation.awaits_release(self) -> Bool { not @buffer_uses.is_empty() and @released is none }

// True if it has been named as a predecessor, and nothing else is known of it.
fn Operation.is_only_announced(self) -> Bool { @submitted is none and @completed is none }
