// What's always true of a History, and the terms that its claims use. None of this is compiled.
part of history

spec fn ids_resolve(operations: Operations, tags: Tags, buffers: Buffers) -> Bool {
  (every id: Id<Operation> {
    if operations.get(id) is some(operation) {
      tags.has(operation.tag)
        and every other in operation.predecessors { operations.has(other) }
        and every use in operation.buffer_uses {
          buffers.has(use.buffer) and if use.previous_user is some(user) { operations.has(user) }
        }
    }
  })
    and every buffer: Id<Buffer> {
      if buffers.has(buffer) {
        every id in buffers.at(buffer).users { operations.has(id) }
      }
    }
}

spec fn tags_list_their_operations(operations: Operations, tags: Tags) -> Bool {
  (every tag: Id<Tag> {
    if tags.has(tag) {
      every id in tags.at(tag).operations { operations.has(id) and operations.at(id).tag == tag }
    }
  })
    and every id: Id<Operation> {
      if operations.get(id) is some(operation) { tags.at(operation.tag).operations.has(id) }
    }
}

// Each event belongs to at most one operation, which has at most one of each kind but the later
// completions.
spec fn entries_agree(operations: Operations, tags: Tags, entries: [Entry]) -> Bool {
  (every at, entry in entries {
    match entry {
      :submission(id) => operations.has(id) and operations.at(id).submitted == at + 1
      :completion(id) => operations.has(id) and operations.at(id).completed == at + 1
      :later_completion(id) => operations.has(id)
        and operations.at(id).submitted is not none
        and operations.at(id).completed is some(first)
        and first <= at
      :release(id) => operations.has(id) and operations.at(id).released == at + 1
      :unmatched_release(tag) => tags.has(tag)
    }
  })
    and every id: Id<Operation> {
      if operations.get(id) is some(operation) {
        (if operation.submitted is some(n) { entries.get(n - 1) == Entry.submission(id) })
          and (if operation.completed is some(n) { entries.get(n - 1) == Entry.completion(id) })
          and (if operation.released is some(n) { entries.get(n - 1) == Entry.release(id) })
      }
    }
}

// True if this event is one of the operation's completions.
spec fn completes(entries: [Entry], event: Int, id: Id<Operation>) -> Bool {
  entries.get(event - 1) is some(:completion(owner) | :later_completion(owner)) and owner == id
}

spec fn says_more(fields: [Completion], event: Int) -> Bool {
  fields.get(event - 1) is some(completion) and completion.has_more
}

// An operation takes no completion after one that has no `more`.
spec fn nothing_follows_an_end(entries: [Entry], fields: [Completion]) -> Bool {
  every at, entry in entries {
    if entry is :later_completion(id) {
      every earlier in 1..=at {
        if completes(entries, earlier, id) { says_more(fields, earlier) }
      }
    }
  }
}

// An operation has more to come exactly when it has completions, and they all said so.
spec fn has_more_until_ended(
  operations: Operations,
  entries: [Entry],
  fields: [Completion],
) -> Bool {
  every id: Id<Operation> {
    if operations.get(id) is some(operation) {
      operation.has_more
        == (operation.completed is not none and every event in 1..=entries.size {
          if completes(entries, event, id) { says_more(fields, event) }
        })
    }
  }
}

// No completion or release notice is matched to a later submission, and an operation with no
// submission has none of a submission's fields.
spec fn submission_comes_first(operations: Operations) -> Bool {
  every id: Id<Operation> {
    if operations.get(id) is some(operation) {
      if operation.submitted is some(submitted) {
        (if operation.completed is some(n) { submitted < n })
          and (if operation.released is some(n) { submitted < n })
      } else {
        operation.released is none
          and operation.predecessors.is_empty()
          and operation.buffer_uses.is_empty()
          and not operation.is_optional
      }
    }
  }
}

// A tag lists its operations oldest first, and one that's merely announced is its only one.
spec fn tags_are_in_order(operations: Operations, tags: Tags) -> Bool {
  every tag_id: Id<Tag> {
    if tags.get(tag_id) is some(tag) {
      (every at, id in tag.operations {
        if operations.at(id).is_only_announced() { at == 0 and tag.operations.size == 1 }
      })
        and every later in 0..tag.operations.size {
          every earlier in 0..later {
            if operations.at(tag.operations[earlier]).start() is some(first)
                and operations.at(tag.operations[later]).start() is some(second) {
              first < second
            }
          }
        }
    }
  }
}

// Neither of a tag's two positions has passed an operation that may still need its event, and no
// completion has gone to an operation that's still to have its turn.
spec fn nothing_waiting_is_passed(operations: Operations, tags: Tags) -> Bool {
  every tag_id: Id<Tag> {
    if tags.get(tag_id) is some(tag) {
      tag.next_to_complete <= tag.operations.size
        and tag.next_to_release <= tag.operations.size
        and every at, id in tag.operations {
          (if at < tag.next_to_complete { not operations.at(id).awaits_completion() })
            and (if at > tag.next_to_complete { operations.at(id).completed is none })
            and (if at < tag.next_to_release {
              not operations.at(id).awaits_release() and not operations.at(id).is_only_announced()
            })
        }
    }
  }
}

// True if two or more submissions could take this event.
spec fn History.has_two_takers(self, event: Event) -> Bool {
  tag = @tags.find(event.tag) else return false
  match event.action {
    :submit(_) => false
    :complete(_) => has_two_in_flight(@operations, tag)
    :release => has_two_holders(@operations, tag)
  }
}

spec fn has_two_in_flight(operations: Operations, tag: Id<Tag>) -> Bool {
  any one: Id<Operation> {
    is_in_flight(operations, one, tag)
      and any other: Id<Operation> { other != one and is_in_flight(operations, other, tag) }
  }
}

spec fn is_in_flight(operations: Operations, id: Id<Operation>, tag: Id<Tag>) -> Bool {
  operations.get(id) is some(operation)
    and operation.tag == tag
    and operation.submitted is not none
    and (operation.completed is none or operation.has_more)
}

spec fn has_two_holders(operations: Operations, tag: Id<Tag>) -> Bool {
  any one: Id<Operation> {
    is_holder(operations, one, tag)
      and any other: Id<Operation> { other != one and is_holder(operations, other, tag) }
  }
}

spec fn is_holder(operations: Operations, id: Id<Operation>, tag: Id<Tag>) -> Bool {
  operations.get(id) is some(operation)
    and operation.tag == tag
    and operation.submitted is not none
    and operation.buffer_uses.size > 0
    and operation.released is none
}

// An operation starts with its submission, or with a completion that matched none.
pub spec fn Operation.start(self) -> EventNumber? { @submitted else @completed }

// Each name in a submission's `after` is linked to the operation that it means.
spec fn predecessors_are_linked(operations: Operations) -> Bool {
  every id: Id<Operation> {
    if operations.get(id) is some(operation) and operation.submitted is some(number) {
      every predecessor in operation.predecessors { is_meant_at(operations, predecessor, number) }
    }
  }
}

// True if this is the newest operation with its tag that started before the event, or if there was
// none, the first to start from then on.
spec fn is_meant_at(operations: Operations, id: Id<Operation>, event: Int) -> Bool {
  operations.get(id) is some(meant) and every other: Id<Operation> {
    if other != id and operations.get(other) is some(rival) and rival.tag == meant.tag {
      meant.start() is some(start)
        and rival.start() is some(rival_start)
        and if rival_start < event { rival_start < start < event } else { start < rival_start }
    }
  }
}

spec fn History.is_newest(self, id: Id<Operation>) -> Bool {
  @operations.get(id) is some(operation) and @tags.at(operation.tag).operations.last() == id
}

// An operation's predecessors and buffers are sorted by name, and none is listed twice.
spec fn lists_are_sorted(operations: Operations, tags: Tags, buffers: Buffers) -> Bool {
  every id: Id<Operation> {
    if operations.get(id) is some(operation) {
      (every at, later in operation.predecessors {
        every before in 0..at {
          tags.name_of(operations.at(operation.predecessors[before]).tag)
            < tags.name_of(operations.at(later).tag)
        }
      })
        and every at, later in operation.buffer_uses {
          every before in 0..at {
            buffers.name_of(operation.buffer_uses[before].buffer) < buffers.name_of(later.buffer)
          }
        }
    }
  }
}

proof fn names_stay_sorted(
  old_operations: Operations,
  old_tags: Tags,
  old_buffers: Buffers,
  operations: Operations,
  tags: Tags,
  buffers: Buffers,
) {
  require ids_resolve(old_operations, old_tags, old_buffers)
  require lists_are_sorted(old_operations, old_tags, old_buffers)
  require keeps_names(old_tags, tags) and keeps_names(old_buffers, buffers)
  require identical(operations, old_operations)
  claim lists_are_sorted(operations, tags, buffers)
}

// A buffer knows its latest use, and each use knows the one before it.
spec fn uses_are_linked(operations: Operations, buffers: Buffers, next_event: Int) -> Bool {
  (every buffer: Id<Buffer> {
    is_last_user(operations, users(buffers, buffer).last(), buffer, next_event)
  })
    and every id: Id<Operation> {
      if operations.get(id) is some(operation) and operation.submitted is some(number) {
        every use in operation.buffer_uses {
          is_last_user(operations, use.previous_user, use.buffer, number)
        }
      }
    }
}

// True if this operation was submitted with the buffer before this event.
pub spec fn has_used(
  operations: IdMap<Operation>,
  id: Id<Operation>,
  buffer: Id<Buffer>,
  event: Int,
) -> Bool {
  operations.get(id) is some(operation)
    and operation.submitted is some(number)
    and number < event
    and any use in operation.buffer_uses { use.buffer == buffer }
}

// True if `user` was the last to be submitted with the buffer before this event, or is none and
// nothing was.
pub spec fn is_last_user(
  operations: IdMap<Operation>,
  user: Id<Operation>?,
  buffer: Id<Buffer>,
  event: Int,
) -> Bool {
  (if user is some(id) { has_used(operations, id, buffer, event) }) and every other: Id<Operation> {
    if has_used(operations, other, buffer, event) {
      user is some(id)
        and (operations.at(other).submitted else 0) <= (operations.at(id).submitted else 0)
    }
  }
}

spec fn users(buffers: Buffers, buffer: Id<Buffer>) -> [Id<Operation>] {
  if buffers.has(buffer) { buffers.at(buffer).users } else { [] }
}

// True if all that `earlier` knew of its events, operations and names is still here.
spec fn History.extends(self, earlier: History) -> Bool {
  @entries.size >= earlier.entries.size
    and (every at, entry in earlier.entries { @entries[at] == entry })
    and (every event in 1..=earlier.entries.size {
      @completion_at(event) == earlier.completion_at(event)
    })
    and keeps_names(earlier.tags, @tags)
    and keeps_names(earlier.buffers, @buffers)
    and every id: Id<Operation> {
      if earlier.operations.get(id) is some(was) {
        @operations.get(id) is some(now)
          and now.tag == was.tag
          and if was.submitted is not none {
            now.predecessors == was.predecessors
              and now.buffer_uses == was.buffer_uses
              and now.is_optional == was.is_optional
          }
      }
    }
}

proof fn extending_keeps_event(before: History, after: History, event: Event) {
  require after.extends(before)
  claim if before.has_event(event) { after.has_event(event) }
}

spec fn keeps_names<T>(before: NamedIdMap<Text, T>, after: NamedIdMap<Text, T>) -> Bool {
  every id: Id<T> {
    if before.has(id) { after.has(id) and after.name_of(id) == before.name_of(id) }
  }
}
