// Selects findings by tag and by buffer.
import cli
import idmap { Id }
import ./audit { Finding }
import ./history { Buffer, History, Tag }

pub data Filter {
  tag: Text?,     // only those that involve this tag
  buffer: Text?,  // only those that involve this buffer
}

pub Filter is cli.Cli { tag as "--tag TAG", buffer as "--buffer NAME" }

// This is a failure, so that a mistyped name doesn't look like one that has no findings.
pub type UnknownName = tag(Text) | buffer(Text)

// A finding involves the tags of both its operations.
pub fn findings(history: History, filter: Filter) -> List<Finding> {
  var selected = audit.findings_from(history, 1)
  if filter.tag is some(name) {
    tag = find_tag(history, name)
    selected.retain(finding => {
      [finding.operation, finding.other].any(id => history.operations.at(id).tag == tag)
    })
  }

  if filter.buffer is some(name) {
    buffer = find_buffer(history, name)
    selected.retain(finding => finding.kind == :buffer_reuse(buffer))
  }

  selected
}

fn find_tag(history: History, name: Str) -> Id<Tag> {
  history.tags.find(name) else fail UnknownName.tag(name)
}

fn find_buffer(history: History, name: Str) -> Id<Buffer> {
  history.buffers.find(name) else fail UnknownName.buffer(name)
}
