test "each kind of event is read" {
  submission = Submission { predecessors: ["a", "b"], buffers: ["0x7f00"] }
  expect parse_line("3 submit c after=a,b buffers=0x7f00")
    == Event { number: 3, tag: "c", action: :submit(submission) }
  expect parse_line("1 submit a") == Event { number: 1, tag: "a", action: :submit(Submission {}) }
  expect parse_line("4 complete c") == Event { number: 4, tag: "c", action: :complete }
  expect parse_line("5 release c") == Event { number: 5, tag: "c", action: :release }
}

test "blank lines and comments hold no event" {
  expect parse_line(each("", " \t", "\r", "# naïve", "  #1 submit a")) is none
}

test "spacing, order and repeats don't change a submission" {
  line = each(
    " 1\tsubmit  c after=a,b buffers=x\r",
    "1 submit c buffers=x,x after=b,a",
    "1 submit c after=b buffers=x after=a,b",
  )

  expect parse_line(line) == parse_line("1 submit c after=a,b buffers=x")
}

test "a malformed line says what's wrong" {
  expect parse_line(each("1 submit é", "1 submit a\u{1b}[2J")) fails :bad_character
  expect parse_line(each("submit a", "0 submit a", "-1 submit a", "+1 submit a")) fails :bad_number
  expect parse_line("9223372036854775808 submit a") fails :bad_number
  expect parse_line(each("1", "1 Submit a")) fails :bad_action
  expect parse_line(each("1 submit", "1 submit after=a", "1 release a,b")) fails :bad_tag
  expect parse_line(each("1 submit a b", "1 submit a c=d", "1 complete a after=b")) fails :bad_field
  expect parse_line("1 submit a {each("after=", "after=b,", "buffers=x=y")}") fails :bad_list
}
