// What a trace's events say about its operations, indexed by tag and by buffer.
import idmap { Id, IdMap, NamedIdMap }
import ./trace { Event, EventNumber, Submission }

// An operation enters the history when it's first mentioned. So it has no submission if it has only
// been named as a predecessor, or if its completion matched none.
pub data Operation {
  tag: Id<Tag>,
  submitted: EventNumber? = none,
  completed: EventNumber? = none,
  released: EventNumber? = none,
  predecessors: List<Id<Operation>> = [],
  buffer_uses: List<BufferUse> = [],
}

pub data BufferUse { buffer: Id<Buffer>, previous_user: Id<Operation>? }

pub data Tag {
  operations: List<Id<Operation>> = [],  // oldest first
  next_to_complete: Size = 0,            // The operations before this position have all completed.
  next_to_release: Size = 0,             // Those before this one will never need a release notice.
}

pub data Buffer { users: List<Id<Operation>> = [] }  // oldest first

// What an event turned out to be about.
pub type Entry =
  | submission(Id<Operation>)
  | completion(Id<Operation>)
  | release(Id<Operation>)
  | unmatched_release(Id<Tag>)

pub type History {
  pub readonly entries: List<Entry> = [],  // Event n is at position n - 1.
  pub readonly operations: IdMap<Operation> = IdMap.new(),
  pub readonly tags: NamedIdMap<Text, Tag> = NamedIdMap.new(),
  pub readonly buffers: NamedIdMap<Text, Buffer> = NamedIdMap.new(),
}

pub type Outcome = added | repeated

pub type OutOfSequence = gap(expected: EventNumber, found: EventNumber) | conflict(EventNumber)

pub fn History.new() -> History { History {} }

pub fn History.next_number(self) -> EventNumber { @entries.size + 1 }

// Adds the trace's next event, or recognizes an earlier one. It fails on any other.
pub fn History.record(edit self, event: Event) -> Outcome {
  if event.number > @next_number() { fail OutOfSequence.gap(@next_number(), event.number) }
  if event.number < @next_number() {
    if not @has_event(event) { fail OutOfSequence.conflict(event.number) }
    return :repeated
  }

  tag = @intern_tag(event.tag)
  match event.action {
    :submit(submission) => @submit(tag, submission)
    :complete => @complete(tag)
    :release => @release(tag)
  }

  :added
}

// True if the event with this number is in the history, and is the same in every part.
pub fn History.has_event(self, event: Event) -> Bool {
  entry = @entries.get(event.number - 1) else return false
  match (event.action, entry) {
    (:submit(submission), :submission(id)) => @tag_of(id) == event.tag
      and @predecessor_names(id) == submission.predecessors
      and @buffer_names(id) == submission.buffers
    (:complete, :completion(id)) | (:release, :release(id)) => @tag_of(id) == event.tag
    (:release, :unmatched_release(tag)) => @tags.name_of(tag) == event.tag
    else => false
  }
}

pub fn History.is_free(self, buffer: Id<Buffer>) -> Bool {
  latest = @buffers.at(buffer).users.last() else return true
  @operations.at(latest).released is not none
}

pub fn History.tag_of(self, id: Id<Operation>) -> Str { @tags.name_of(@operations.at(id).tag) }

fn History.predecessor_names(self, id: Id<Operation>) -> List<Str> {
  @operations.at(id).predecessors.map(predecessor => @tag_of(predecessor))
}

pub fn History.buffer_names(self, id: Id<Operation>) -> List<Str> {
  @operations.at(id).buffer_uses.map(use => @buffers.name_of(use.buffer)[..])
}

fn History.submit(edit self, tag: Id<Tag>, submission: Submission) {
  // These are found first, so that an operation can depend on the last one that had its own tag.
  var predecessors = List<Id<Operation>>()
  for name in submission.predecessors { predecessors.push(@predecessor_named(name)) }

  var buffer_uses = List<BufferUse>()
  for name in submission.buffers {
    buffer = @buffers.find_or_add_by(name, _ => Buffer {})
    buffer_uses.push(BufferUse { buffer, previous_user: @buffers.at(buffer).users.last() })
  }

  id = @announced_operation(tag) else @add_operation(tag)
  for use in buffer_uses { @buffers.at(use.buffer).users.push(id) }

  number = @next_number()
  edit operation = @operations.at(id)
  operation.submitted = number
  operation.predecessors = predecessors
  operation.buffer_uses = buffer_uses
  @entries.push(:submission(id))
}

fn History.complete(edit self, tag: Id<Tag>) {
  id = @oldest_incomplete(tag) else @add_operation(tag)
  @operations.at(id).completed = @next_number()
  @entries.push(:completion(id))
}

fn History.release(edit self, tag: Id<Tag>) {
  id = @oldest_holder(tag) else return @entries.push(:unmatched_release(tag))
  @operations.at(id).released = @next_number()
  @entries.push(:release(id))
}

// Returns the newest operation with this tag. If there's none, it announces the tag's first one.
fn History.predecessor_named(edit self, name: Str) -> Id<Operation> {
  tag = @intern_tag(name)
  @tags.at(tag).operations.last() else @add_operation(tag)
}

fn History.announced_operation(self, tag: Id<Tag>) -> Id<Operation>? {
  id = try @tags.at(tag).operations.last()
  if @operations.at(id).is_only_announced() { id } else { none }
}

fn History.oldest_incomplete(edit self, tag_id: Id<Tag>) -> Id<Operation>? {
  edit tag = @tags.at(tag_id)
  while tag.operations.get(tag.next_to_complete) is some(id) {
    if @operations.at(id).completed is none { return id }
    tag.next_to_complete += 1
  }

  none
}

fn History.oldest_holder(edit self, tag_id: Id<Tag>) -> Id<Operation>? {
  edit tag = @tags.at(tag_id)
  while tag.operations.get(tag.next_to_release) is some(id) {
    operation = @operations.at(id)
    if operation.awaits_release() { return id }
    if operation.is_only_announced() { break }  // It may yet be submitted with buffers.
    tag.next_to_release += 1
  }

  none
}

fn History.intern_tag(edit self, name: Str) -> Id<Tag> { @tags.find_or_add_by(name, _ => Tag {}) }

fn History.add_operation(edit self, tag: Id<Tag>) -> Id<Operation> {
  id = @operations.add(Operation { tag })
  @tags.at(tag).operations.push(id)
  id
}

pub fn Operation.awaits_release(self) -> Bool { not @buffer_uses.is_empty() and @released is none }

// True if it has been named as a predecessor, and nothing else is known of it.
fn Operation.is_only_announced(self) -> Bool { @submitted is none and @completed is none }
