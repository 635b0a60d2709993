import ./history { History }
import ./trace

// Turns "submit a; complete a" into the lines of a trace, numbered from `first`.
pub fn numbered(events: Str, first: Int = 1) -> Text {
  var text = ""
  for index, event in events.split(';').list() { text.add("{first + index} {event.trim()}\n") }
  text
}

pub fn history_of(events: Str) -> History {
  var history = History.new()
  for line in numbered(events).lines() {
    history.record(trace.parse_line(line) else panic("each line has an event"))
  }

  history
}
