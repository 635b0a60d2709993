// The terms that the claims about chunks use, then two steps of their proofs, and last the three
// theorems about chunks. None of this is part of the running program.
part of chunk

// True if the line is blank, a comment or an event that's in the history.
spec fn is_ingested(history: History, line: [u8]) -> Bool {
  parsed = trace.parse_line(line) catch _ { return false }
  if parsed is some(event) { history.has_event(event) } else { true }
}

// The number of the line's event, if it has one.
spec fn number_of(line: [u8]) -> Int? {
  parsed = trace.parse_line(line) catch _ { return none }
  if parsed is some(event) { event.number } else { none }
}

// True if the line is blank, a comment, an event that's in the history, or the next event.
spec fn is_acceptable(history: History, line: [u8]) -> Bool {
  is_ingested(history, line) or number_of(line) == history.next_number()
}

spec fn count_events(lines: [[u8]]) -> Int { lines.count(line => number_of(line) is not none) }

// True if the lines carry on from the history: each is one that it has, or the next new event.
spec fn carries_on(history: History, lines: [[u8]]) -> Bool {
  every at, line in lines {
    is_ingested(history, line)
      or number_of(line)
        == history.next_number() + lines[..at].count(each => not is_ingested(history, each))
  }
}

// What's between the newlines. The last line needn't end with one.
pub spec fn split_lines(text: [u8]) -> [[u8]] {
  parts = text.parts('\n')
  if parts.last() is some(last) and last.is_empty() { parts[..parts.size - 1] } else { parts }
}

// True if each of the history's events from `first` on has one of these lines, in order, and
// there are no others.
spec fn are_lines_of_events(history: History, first: Int, lines: [[u8]]) -> Bool {
  first + lines.size == history.next_number()
    and every at, line in lines { number_of(line) == first + at and is_ingested(history, line) }
}

// The history after these lines, or none if one of them is refused.
pub spec fn replayed(history: History, lines: [[u8]]) -> History? {
  last = lines.last() else return history
  with_line(try replayed(history, lines[..lines.size - 1]), last)
}

// This isn't a spec function, since those can't call a method that edits.
fn with_line(history: History, line: [u8]) -> History? {
  var next = copy history
  parsed = trace.parse_line(line) catch _ { return none }
  if parsed is some(event) {
    _ = next.record(event) catch _ { return none }
  }

  next
}

proof fn adding_a_line(text: [u8], line: [u8]) {
  require text.is_empty() or text.last() == '\n'
  require not line.has('\n')
  claim split_lines(text + line + ['\n']) == split_lines(text) + [line]

  if not text.is_empty() {
    body = text[..text.size - 1]
    prove text == body + ['\n'] + []
  }
}

proof fn a_refusal_ends_a_replay(history: History, lines: [[u8]], count: Int) {
  require 0 <= count <= lines.size
  claim if replayed(history, lines[..count]) is none { replayed(history, lines) is none }

  if count < lines.size {
    rest = lines[..lines.size - 1]
    a_refusal_ends_a_replay(history, rest, count)
  }
}

// The harm is that where a trace is split changes its history, as it would if a chunk's end made
// the history forget that an operation has more to come.
pub proof fn splitting_changes_nothing(history: History, first: [[u8]], second: [[u8]]) {
  claim identical(
    replayed(history, first + second),
    if replayed(history, first) is some(between) { replayed(between, second) } else { none },
  )

  if not second.is_empty() {
    rest = second[..second.size - 1]
    splitting_changes_nothing(history, first, rest)
  }
}

// The harm is that a finished file's last line is read differently for want of its newline.
// Nothing calls this, since it's here for its claim.
pub fn last_newline_changes_nothing(before: History, chunk: [u8]) -> ProofOnly<Bool> {
  require not chunk.is_empty() and chunk.last() != '\n'
  claim result

  var cut = copy before, whole = copy before
  from_cut = apply(edit cut, chunk)
  from_whole = apply(edit whole, concat([chunk, "\n"]))
  proof_only(
    (from_cut.refusal is none) == (from_whole.refusal is none)
      and (from_cut.refusal is not none or identical(cut, whole)),
  )
}

// The harm is that a restart rebuilds another history than the one that was reported on. This holds
// even if the chunk was refused partway. Nothing calls it, since it's here for its claim.
pub fn saved_lines_rebuild_the_history(before: History, chunk: [u8]) -> ProofOnly<Bool> {
  claim result

  var ingested = copy before, rebuilt = copy before
  saved = apply(edit ingested, chunk).new_lines
  replay = apply(edit rebuilt, saved)
  proof_only(replay.refusal is none and identical(rebuilt, ingested))
}
