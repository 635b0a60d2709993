// Selects findings and operations by the filters of the command line, and counts them.
must only panic explicitly

import cli
import idmap { Id }
import ./audit { Finding }
import ./history { Buffer, History, Operation, Tag }
import ./trace { EventNumber }

pub data Filter {
  tag: Text?,     // only those that involve this tag
  buffer: Text?,  // only those that involve this buffer
}

pub Filter is cli.Cli { tag as "--tag TAG", buffer as "--buffer NAME" }

// This is a failure, so that a mistyped name doesn't look like one that has no findings.
pub type UnknownName = tag(Text) | buffer(Text)

pub data Totals {
  events: Size,
  submissions: Size,
  in_flight: Size,
  unmatched_completions: Size,
  unmatched_releases: Size,
  buffers: Size,
  held_buffers: Size,
  findings: i128,
  guessed_matches: Size,
  failed_completions: Size,
}

spec fn Filter.admits(self, history: History, finding: Finding) -> Bool {
  (if @tag is some(name) {
    history.tag_of(finding.operation) == name or history.tag_of(finding.other) == name
  })
    and if @buffer is some(name) {
      finding.kind is :buffer_reuse(buffer) and history.buffers.name_of(buffer) == name
    }
}

spec fn Filter.has_known_names(self, history: History) -> Bool {
  (if @tag is some(name) { history.tags.find(name) is not none })
    and if @buffer is some(name) { history.buffers.find(name) is not none }
}

pub fn findings(history: History, filter: Filter) -> List<Finding> {
  claim if succeeds {
    every finding in result { finding.resolves_in(history) }
  }

  claim if succeeds {
    every finding: Finding {
      result.has(finding) == (finding.is_true_of(history) and filter.admits(history, finding))
    }
  }

  claim if succeeds { audit.is_in_order(history, result) }
  claim if succeeds {
    every later in 0..result.size {
      every earlier in 0..later { result[earlier] != result[later] }
    }
  }

  claim succeeds == filter.has_known_names(history)
  claim if succeeds and filter.tag is none and filter.buffer is none {
    result.size == audit.count_findings(history)
  }

  var selected = audit.findings_from(history, 1)
  if filter.tag is some(name) {
    keep_with_tag(edit selected, history, find_tag(history, name))
  }

  if filter.buffer is some(name) {
    keep_with_buffer(edit selected, history, find_buffer(history, name))
  }

  selected
}

fn keep_with_tag(edit selected: List<Finding>, history: History, tag: Id<Tag>) {
  proved require audit.is_in_order(history, selected)
  claim audit.is_in_order(history, selected)
  claim every finding: Finding {
    selected.has(finding) == ((old selected).has(finding) and involves(history, finding, tag))
  }

  selected.retain(finding => involves(history, finding, tag))
}

fn involves(history: History, finding: Finding, tag: Id<Tag>) -> Bool {
  history.operations.get(finding.operation)?.tag == tag
    or history.operations.get(finding.other)?.tag == tag
}

fn keep_with_buffer(edit selected: List<Finding>, history: History, buffer: Id<Buffer>) {
  proved require audit.is_in_order(history, selected)
  claim audit.is_in_order(history, selected)
  claim every finding: Finding {
    selected.has(finding) == ((old selected).has(finding) and finding.kind == :buffer_reuse(buffer))
  }

  selected.retain(finding => finding.kind == :buffer_reuse(buffer))
}

pub fn operations(history: History, filter: Filter, only_failed: Bool) -> List<Id<Operation>> {
  claim if succeeds {
    every id in result { history.operations.has(id) }
  }

  var selected = match (filter.tag, filter.buffer) {
    (none, none) => history.operations.ids()
    (some(tag), none) => history.tags.at(find_tag(history, tag)).operations
    (none, some(buffer)) => history.buffers.at(find_buffer(history, buffer)).users
    (some(name), some(buffer)) => {
      tag = find_tag(history, name)
      users = history.buffers.at(find_buffer(history, buffer)).users
      users.filter(id => history.operations.at(id).tag == tag)
    }
  }

  if only_failed { selected = selected.filter(id => has_failed(history, id)) }
  selected
}

// True if any of its completions failed, first or later.
fn has_failed(history: History, id: Id<Operation>) -> Bool {
  proved require history.operations.has(id)

  history.completion_events(id).any(event => history.completion_at(event).failure() is not none)
}

// Returns the completions that matched no submission, in no set order.
pub fn unmatched_completions(history: History) -> List<EventNumber> {
  claim every event in result { event < history.next_number() }
  claim every at, entry in history.entries {
    result.has(at + 1)
      == (entry is :completion(id) | :later_completion(id)
        and history.operations.at(id).submitted is none)
  }

  all = history.operations.values

  // The history's claims know an operation by its id, and this list only by its position. The
  // prover needs to be shown that each position has an id before it can use those claims here.
  prove every at in 0..all.size {
    history.operations.get(history.operations.id_at(at)) == all[at]
  }

  all.filter_map(each => each.unmatched_completion())
}

pub fn totals(history: History) -> Totals {
  all = history.operations.values
  Totals {
    events: history.entries.size,
    submissions: all.count(each => each.submitted is not none),
    in_flight: all.count(each => each.submitted is not none and each.awaits_completion()),
    unmatched_completions: unmatched_completions(history).size,
    unmatched_releases: history.entries.count(entry => entry is :unmatched_release(_)),
    buffers: history.buffers.by_id.size(),
    held_buffers: history.buffers.by_id.ids().count(buffer => not history.is_free(buffer)),
    findings: audit.count_findings(history),
    guessed_matches: history.guessed_matches.size,
    failed_completions: history.completion_fields.count(each => each.failure() is not none),
  }
}

fn find_tag(history: History, name: Str) -> Id<Tag> {
  claim succeeds == (history.tags.find(name) is not none)
  claim if succeeds {
    history.tags.has(result) and every tag: Id<Tag> {
      if history.tags.has(tag) { (tag == result) == (history.tags.name_of(tag) == name) }
    }
  }

  history.tags.find(name) else fail UnknownName.tag(name)
}

fn find_buffer(history: History, name: Str) -> Id<Buffer> {
  history.buffers.find(name) else fail UnknownName.buffer(name)
}
