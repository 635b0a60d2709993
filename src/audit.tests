import ./helpers { history_of }

// Each finding as its event, the tags of its two operations, and any buffer or failed result.
fn found(events: Str) -> List<Text> {
  history = history_of(events)
  findings_from(history, 1).map(finding => {
    tag = history.tag_of(finding.operation)
    other = history.tag_of(finding.other)
    match finding.kind {
      :early_completion => "{finding.event} {tag} {other}"
      :ignored_failure(result) => "{finding.event} {tag} {other} {result}"
      :buffer_reuse(buffer) => "{finding.event} {tag} {other} {history.buffers.name_of(buffer)}"
    }
  })
}

test "a completion is reported once for each predecessor that hasn't completed" {
  expect found("submit a; submit b after=a; complete a; complete b") == []
  expect found("submit a; submit b after=a; complete b; complete a") == ["3 b a"]
  expect found("submit a; submit b; submit c after=a,b; complete c") == ["4 c a", "4 c b"]
  expect found("submit a; submit b; submit c after=a,b; complete a; complete c") == ["5 c b"]
}

test "an operation that hasn't completed isn't reported" {
  expect found("submit a; submit b after=a") == []
}

test "only declared predecessors count" {
  expect found("submit a; submit b after=a; submit c after=b; complete b; complete c") == ["4 b a"]
}

test "a predecessor needs an earlier completion, whether or not it was submitted" {
  expect found("submit b after=a; complete b") == ["2 b a"]
  expect found("complete a; submit b after=a; complete b") == []
  expect found("submit b after=a; submit a; complete a; complete b") == []
  expect found("submit a after=a; complete a") == ["2 a a"]
}

test "an older operation with the predecessor's tag doesn't stand in for it" {
  expect found("submit a; complete a; submit a; submit b after=a; complete b") == ["5 b a"]
}

test "only a success after a failure is an ignored failure" {
  fields = ["", "result=-2147483648", "result=-1", "result=0", "result=1"]
  a = each(0..5)
  b = each(0..5)
  expect found("submit a; submit b after=a; complete a {fields[a]}; complete b {fields[b]}")
    == if a is 1 | 2 and b is 3 | 4 { ["4 b a {fields[a].trim_prefix("result=")}"] } else { [] }
}

test "a predecessor that fails only afterwards gives just an early completion, whatever its result" {
  result = each("", "result=0", "result=-125")
  expect found("submit a; submit b after=a; complete b {result}; complete a result=-5") == ["3 b a"]
  expect found("submit a after=a; complete a {result}") == ["2 a a"]
}

test "a predecessor's failure counts whether or not it was submitted, and however early" {
  expect found("complete a result=-5; submit b after=a; complete b result=0") == ["3 b a -5"]
  expect found("submit b after=a; complete a result=-5; complete b result=0") == ["3 b a -5"]
}

test "only the failure of the declared operation itself counts" {
  failed = "submit a; complete a result=-5"
  expect found("{failed}; submit a; submit b after=a; complete a; complete b result=0") == []
  expect found("{failed}; submit b after=a; submit c after=b; complete b; complete c result=0")
    == []
}

test "only first completions count, the operation's and its predecessor's" {
  pair = "submit a; submit b after=a"
  expect found("{pair}; complete b more; complete b more; complete b") == ["3 b a"]
  expect found("{pair}; complete a more; complete b") == []
  expect found("{pair}; complete a result=1 more; complete a result=-5; complete b result=0") == []
  expect found("{pair}; complete a result=-5; complete b more; complete b result=0") == []
  expect found("{pair}; complete b result=0 more; complete a result=-5; complete b result=0")
    == ["3 b a"]
  expect found("{pair}; complete a result=-5 more; complete a result=1; complete b result=0")
    == ["5 b a -5"]
  expect found("{pair}; complete a result=-5; complete b result=0 more; complete b result=0")
    == ["4 b a -5"]
}

test "an optional predecessor's failure isn't reported, and the others' still are" {
  outcome = "complete a result=-95; complete b result=-5; complete c result=0"
  expect found("submit a optional; submit b; submit c after=a,b; {outcome}") == ["6 c b -5"]
  expect found("submit a; submit b optional; submit c after=a,b; {outcome}") == ["6 c a -95"]
  expect found("submit c after=a,b; submit a optional; submit b optional; {outcome}") == []
}

test "an optional operation is reported for a failure that it ignores" {
  expect found("submit a; submit b after=a optional; complete a result=-5; complete b result=0")
    == ["4 b a -5"]
}

test "another operation's mark doesn't excuse a failure, even under the same tag" {
  failure = "complete a result=-5"
  success = "complete b result=0"
  expect found("submit a optional; complete a; submit a; submit b after=a; {failure}; {success}")
    == ["6 b a -5"]
  expect found("submit a; submit b after=a; submit a optional; {failure}; {success}")
    == ["5 b a -5"]
  expect found("submit b after=a; {failure}; submit a optional; {success}") == ["4 b a -5"]
  expect found("submit a optional; complete a; {failure}; submit b after=a; {success}")
    == ["5 b a -5"]
}

test "an optional operation still has to complete first, and still holds its buffers" {
  expect found("submit a optional; submit b after=a; complete b result=0; complete a result=-95")
    == ["3 b a"]
  expect found("submit b after=a; complete b; submit a optional") == ["2 b a"]
  expect found("submit a buffers=x optional; complete a result=-95; submit b after=a buffers=x")
    == ["3 b a x"]
}

test "neither field frees a buffer" {
  fields = each("result=-5", "result=0", "more")
  expect found("submit a buffers=x; complete a {fields}; submit b buffers=x") == ["3 b a x"]
}

test "a release notice frees a buffer, and a completion doesn't" {
  expect found("submit a buffers=x; complete a; release a; submit b buffers=x") == []
  expect found("submit a buffers=x; complete a; submit b buffers=x; release a") == ["3 b a x"]
  expect found("submit a buffers=x,y; submit b buffers=x,y,z") == ["2 b a x", "2 b a y"]
}

test "only the notice for a buffer's latest use frees it" {
  reused = "submit a buffers=x; submit b buffers=x"
  expect found("{reused}; release a; submit c buffers=x") == ["2 b a x", "4 c b x"]
  expect found("{reused}; release b; submit c buffers=x") == ["2 b a x"]
  expect found("submit a buffers=x; submit a buffers=x; release a; submit c buffers=x")
    == ["2 a a x", "4 c a x"]
}

test "naming a buffer twice in one submission isn't a reuse" {
  expect found("submit a buffers=x,x") == []
}

test "earlier events' findings can be left out" {
  history = history_of("submit a buffers=x; submit b buffers=x; submit c buffers=x")
  expect findings_from(history, 3).map(finding => finding.event) == [3]
  expect findings_from(history, 4) == []
}
