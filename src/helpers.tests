import ./history { History }
import ./chunk

// Turns "submit a; complete a" into the lines of a trace, numbered from `first`.
pub fn numbered(events: Str, first: Int = 1) -> Text {
  var text = ""
  for index, event in events.split(';').list() { text.add("{first + index} {event.trim()}\n") }
  text
}

pub fn history_of(events: Str) -> History {
  var history = History.new()
  expect chunk.apply(edit history, numbered(events)).refusal is none
  history
}
