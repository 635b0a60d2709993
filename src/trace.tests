test "each kind of event is read" {
  submission = Submission { predecessors: ["a", "b"], buffers: ["0x7f00"] }
  expect parse_line("3 submit c after=a,b buffers=0x7f00")
    == Event { number: 3, tag: "c", action: :submit(submission) }
  expect parse_line("1 submit a") == Event { number: 1, tag: "a", action: :submit(Submission {}) }
  expect parse_line("4 complete c")
    == Event { number: 4, tag: "c", action: :complete(Completion {}) }
  expect parse_line("5 release c") == Event { number: 5, tag: "c", action: :release }
}

test "blank lines and comments hold no event" {
  expect parse_line(each("", " \t", "\r", "# naïve", "  #1 submit a")) is none
}

// This tries every line of up to six of these characters.
test "a line is skipped exactly when it's blank or one comment, if a carriage return ends a line" {
  var line = ""
  for _ in 0..each(0..=6) { line.add(each("#", "x", " ", "\r")) }

  is_skipped = match line.split('\r').filter(part => not part.is_blank()) {
    [] => true
    [only] => only.trim().starts_with("#")
    else => false
  }

  expect is_blank_or_comment(line) == is_skipped
  has_no_event = (parse_line(line) is none) catch _ { false }
  expect has_no_event == is_skipped
}

test "spacing, order and repeats don't change a submission" {
  line = each(
    " 1\tsubmit  c after=a,b buffers=x\r",
    "1 submit c buffers=x,x after=b,a",
    "1 submit c after=b buffers=x after=a,b",
  )

  expect parse_line(line) == parse_line("1 submit c after=a,b buffers=x")
}

test "a malformed line says what's wrong" {
  expect parse_line(each("1 submit é", "1 submit a\u{1b}[2J")) fails :bad_character
  expect parse_line("# a\r1 submit a") fails :bad_comment
  expect parse_line(each("submit a", "0 submit a", "-1 submit a", "+1 submit a")) fails :bad_number
  expect parse_line("9223372036854775808 submit a") fails :bad_number
  expect parse_line(each("1", "1 Submit a")) fails :bad_action
  expect parse_line(each("1 submit", "1 submit after=a", "1 release a,b")) fails :bad_tag
  expect parse_line(each("1 submit a b", "1 submit a c=d", "1 complete a after=b")) fails :bad_field
  expect parse_line("1 submit a {each("after=", "after=b,", "buffers=x=y")}") fails :bad_list
}

fn completion_in(line: Str) -> Completion {
  some(:complete(completion)) = parse_line(line)?.action else panic("the line is a completion")
  completion
}

test "a result is read as a number" (result: i32, zeros: u8) {
  sign = if result < 0 { "-" } else { "" }
  line = "1 complete a result={sign}{"0".repeat(zeros)}{Int(result).abs()}"
  expect completion_in(line) == Completion { result }
}

test "a result is decimal digits with an optional minus, and fits in 32 bits" {
  expect completion_in("1 complete a result=-2147483648").result == -2147483648
  expect completion_in("1 complete a result=2147483647").result == 2147483647
  expect completion_in("1 complete a result=-0").result == 0

  too_large = ["2147483648", "-2147483649", "4294967291", "18446744073709551616"]
  misspelled = ["", "-", "+5", "--5", "-+5", "5-", "0x10", "1e3", "1.0", "1_000", "1,2", "=1", "?"]
  for number in too_large {
    expect parse_line("1 complete a result={number}") fails :bad_result
  }

  for number in misspelled {
    expect parse_line("1 complete a result={number}") fails :bad_result
  }
}

test "only a completion has a result, and only one" {
  expect parse_line("1 {each("submit", "release")} a result=0") fails :bad_field
  expect parse_line("1 complete a {each("result", "Result=0", "0")}") fails :bad_field
  expect parse_line("1 complete result=0") fails :bad_tag
  expect parse_line("1 complete a result=0 result={each(0, 1)}") fails :repeated_result
}

test "only a completion has `more`, once, before or after its result" {
  expect completion_in("1 complete a more") == Completion { has_more: true }
  expect completion_in("1 complete a {each("more result=7", "result=7\tmore\r")}")
    == Completion { result: 7, has_more: true }
  expect completion_in("1 complete more") == Completion {}
  expect parse_line("1 {each("submit", "release")} a more") fails :bad_field
  expect parse_line("1 complete a {each("more=", "more=1", "More")}") fails :bad_field
  expect parse_line("1 complete a more {each("", "result=0")} more") fails :repeated_more
}

test "a submission may be marked optional anywhere among its fields" {
  fields = each(
    "optional after=a,b buffers=x",
    "after=a optional after=b buffers=x",
    "buffers=x after=a,b\toptional\r",
  )

  submission = Submission { predecessors: ["a", "b"], buffers: ["x"], is_optional: true }
  expect parse_line("1 submit c {fields}")
    == Event { number: 1, tag: "c", action: :submit(submission) }
}

test "only a submission has `optional`, once, with no value" {
  expect parse_line("1 {each("complete", "release")} a optional") fails :bad_field
  expect parse_line("1 submit a {each("optional=", "optional=1", "Optional")}") fails :bad_field
  expect parse_line("1 submit a optional {each("", "after=b")} optional") fails :repeated_optional
}

test "a tag or a buffer that's named `optional` isn't the mark" {
  is_optional = each(false, true)
  mark = if is_optional { "optional" } else { "" }
  submission = Submission { predecessors: ["optional"], buffers: ["optional"], is_optional }
  expect parse_line("1 submit optional {mark} after=optional buffers=optional")
    == Event { number: 1, tag: "optional", action: :submit(submission) }
  expect completion_in("1 complete optional") == Completion {}
  expect parse_line("1 release optional") == Event { number: 1, tag: "optional", action: :release }
}

test "a name may hold any printable ASCII character but a space, a comma or an equals sign" {
  for byte in 0..256 {
    name = concat(["a", [u8(byte)], "z"])
    is_allowed = '!' <= byte <= '~' and byte != ',' and byte != '='
    line = concat(["1 complete ", name])
    parsed = parse_line(line) catch _ { none }
    expect parsed.map(event => copy event.tag.bytes) == if is_allowed { some(name) } else { none }
  }
}

// These look like other parts of a line, or like each other.
const odd_names: List<Text> = ["#", "0x10", "16", "016", "A", "a", "a@1", "after", "ab", "submit"]

type NameIndex = Int where 0 <= it < 10

test "a submission is read as the sets of names that were written" (
  number: EventNumber,
  tag: NameIndex,
  names: List<(NameIndex, Bool, Bool)>,
) {
  var line = "{number} submit {odd_names[tag]}", field = ""
  var predecessors = Set<Text>(), buffers = Set<Text>()
  for (index, is_buffer, is_joined) in names {
    name = odd_names[index]
    wanted = if is_buffer { "buffers" } else { "after" }
    line.add(if is_joined and field == wanted { ",{name}" } else { " {wanted}={name}" })
    field = wanted
    _ = if is_buffer { buffers.add(name) } else { predecessors.add(name) }
  }

  event = parse_line(line) else panic("the line holds an event")
  :submit(submission) = event.action else panic("the event is a submission")
  expect event.number == number and event.tag == odd_names[tag]
  expect submission.predecessors.join(" ") == predecessors.keys().sorted().join(" ")
  expect submission.buffers.join(" ") == buffers.keys().sorted().join(" ")
}
