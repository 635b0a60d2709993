import ./helpers { history_of, numbered }

const sample = "submit a buffers=x; submit b after=a buffers=y; complete a; release a; release c"

test "only the lines with new events are kept for saving" {
  var history = history_of("submit a")
  applied = apply(edit history, "# a comment\n1 submit a\n\n2 complete a\n2 complete a\n")
  expect applied == Applied { new_lines: "2 complete a\n", accepted_lines: 5, repeated_events: 2 }
  expect history.entries.size == 2
}

test "a chunk that's applied again changes nothing" {
  var history = history_of(sample)
  expect apply(edit history, numbered(sample)) == Applied { accepted_lines: 5, repeated_events: 5 }
  expect history.entries == history_of(sample).entries
}

test "a missing event is refused, and the events before it are kept" {
  var history = History.new()
  applied = apply(edit history, "1 submit a\n3 complete a\n2 submit b\n")
  refusal = Refusal.out_of_sequence(:gap(2, 3))
  expect applied == Applied { new_lines: "1 submit a\n", accepted_lines: 1, refusal }
  expect history.entries.size == 1
}

test "an event that differs in any part from the recorded one is refused" {
  (number, event) = each(
    (1, "submit b buffers=x"),
    (1, "submit a"),
    (1, "submit a buffers=x,y"),
    (2, "submit b after=c buffers=y"),
    (2, "submit b after=a buffers=x"),
    (3, "complete b"),
    (3, "release a"),
    (4, "release b"),
    (4, "complete a"),
    (5, "release a"),
  )

  var history = history_of(sample)
  expect apply(edit history, numbered(event, number))
    == Applied { refusal: :out_of_sequence(:conflict(number)) }
}

test "a repeated completion has to have the same fields, however they're written" {
  fields = ["", "result=0", "result=5", "result=-5", "more", "result=5 more"]
  stored = each(fields)
  again = each(fields)

  // The completion is a submission's first, a later one or unmatched.
  before = each("submit b; submit a", "submit a; complete a more", "submit a; complete a")
  var history = history_of("{before}; complete a {stored}; complete a")
  expect apply(edit history, "3 complete a {again.replace("5", "005")}\n")
    == if again == stored {
      Applied { accepted_lines: 1, repeated_events: 1 }
    } else {
      Applied { refusal: :out_of_sequence(:conflict(3)) }
    }
}

test "a repeated submission can't add `optional` or leave it out, but may move it" {
  stored = each("", "optional")
  again = each("", "optional")
  var history = history_of("submit a buffers=x {stored}")
  expect apply(edit history, "1 submit a {again} buffers=x\n")
    == if again == stored {
      Applied { accepted_lines: 1, repeated_events: 1 }
    } else {
      Applied { refusal: :out_of_sequence(:conflict(1)) }
    }
}

test "a malformed line stops the chunk" {
  var history = History.new()
  expect apply(edit history, "\n1 submit\n1 submit a\n")
    == Applied { accepted_lines: 1, refusal: :malformed(:bad_tag) }
}
