// The terms that the claims about chunks use.
part of chunk

// True if the line is blank, a comment or an event that's in the history.
spec fn is_ingested(history: History, line: [u8]) -> Bool {
  parsed = trace.parse_line(line) catch _ { return false }
  if parsed is some(event) { history.has_event(event) } else { true }
}

// The number of the line's event, if it has one.
spec fn number_of(line: [u8]) -> Int? {
  parsed = trace.parse_line(line) catch _ { return none }
  if parsed is some(event) { event.number } else { none }
}

// True if the line is blank, a comment, an event that's in the history, or the next event.
spec fn is_acceptable(history: History, line: [u8]) -> Bool {
  is_ingested(history, line) or number_of(line) == history.next_number()
}

spec fn event_count(lines: [[u8]]) -> Int { lines.count(line => number_of(line) is not none) }

// True if the lines carry on from the history: each is one that it has, or the next new event.
spec fn carries_on(history: History, lines: [[u8]]) -> Bool {
  every at, line in lines {
    is_ingested(history, line)
      or number_of(line)
        == history.next_number() + lines[..at].count(each => not is_ingested(history, each))
  }
}
