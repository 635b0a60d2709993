// The trace format, which has one event on each line:
//
//     1 submit reserve optional
//     2 submit recv after=reserve buffers=page-0
//     3 complete reserve result=-95
//     4 complete recv result=4096 more
//     5 complete recv result=0
//     6 release recv

// An event's place in the whole trace, however that is split into files.
pub type EventNumber = Int where it >= 1

// An event borrows its names from the line that it was read from.
pub data Event { number: EventNumber, tag: Str, action: Action }

pub type Action = submit(Submission) | complete(Completion) | release

// The word that names an action, before its tag and its fields are read.
type Verb = submit | complete | release

// What a completion says, besides its tag.
pub data Completion { result: i32? = none, has_more: Bool = false }

// With no result, a completion neither failed nor succeeded.
pub fn Completion.failure(self) -> i32? {
  if @result is some(number) and number < 0 { number } else { none }
}

pub fn Completion.has_succeeded(self) -> Bool { @result is some(number) and number >= 0 }

pub type Submission {
  pub readonly predecessors: List<Str> = [],
  pub readonly buffers: List<Str> = [],
  pub readonly is_optional: Bool = false,
}
  claim is_ascending(@predecessors) and is_ascending(@buffers)

// True if the names are sorted, and none is repeated.
pub spec fn is_ascending(names: [Str]) -> Bool {
  every later in 0..names.size {
    every earlier in 0..later { names[earlier] < names[later] }
  }
}

pub table SyntaxError | message: Str {
  bad_character       | "an event may hold only printable ASCII characters"
  bad_comment         | "a comment may hold a carriage return only at its end"
  bad_number          | "expected an event number, from 1 up"
  bad_action          | "expected submit, complete or release after the event number"
  bad_tag             | "expected a tag, with no comma or equals sign"
  bad_field           | "a submission takes after=, buffers= and optional, a completion result= and more"
  repeated_result     | "a completion may have each field only once"
  repeated_more       | "a completion may have each field only once"
  repeated_optional   | "a submission may be marked optional only once"
  bad_result          | "expected a result from -2147483648 to 2147483647"
  bad_list            | "expected names with commas between them, and no equals sign"
}

const printable = ascii_set_where(c => c is ' '..='~' | '\t')
const punctuation = ascii_set(",=")

// What follows a carriage return may be an event, in a trace that ends its lines with one.
pub fn is_blank_or_comment(line: [u8]) -> Bool {
  content = line.trim()
  content.is_empty() or (content.starts_with("#") and not content.has('\r'))
}

// Returns none for a blank line or a comment.
pub fn parse_line(line: [u8]) -> Event? {
  if is_blank_or_comment(line) { return none }
  content = line.trim()
  if content.starts_with("#") { fail SyntaxError.bad_comment }
  if content.skip(0, printable) < content.size { fail SyntaxError.bad_character }
  text = content.utf8() else panic("ASCII is valid UTF-8")

  var words = text.words()
  number = parse_number(words.next()) else fail SyntaxError.bad_number
  verb = parse_verb(words.next()) else fail SyntaxError.bad_action
  tag = words.next() else fail SyntaxError.bad_tag
  if not is_name(tag) { fail SyntaxError.bad_tag }

  action: Action = match verb {
    :submit => :submit(parse_submission(words))
    :complete => :complete(parse_completion(words))
    :release => if words.next() is none { :release } else { fail SyntaxError.bad_field }
  }

  Event { number, tag, action }
}

fn parse_number(word: Str?) -> EventNumber? {
  digits = try word
  EventNumber.of(try digits.parse_digits(10))
}

fn parse_verb(word: Str?) -> Verb? { Verb.from_name(try word) }

fn parse_submission(take fields: WordParts) -> Submission {
  var predecessors = List<Str>(), buffers = List<Str>(), is_optional = false
  while fields.next() is some(field) {
    match field.cut('=') {
      ("after", some(list)) => add_names(edit predecessors, list)
      ("buffers", some(list)) => add_names(edit buffers, list)
      ("optional", none) => {
        if is_optional { fail SyntaxError.repeated_optional }
        is_optional = true
      }
      else => fail SyntaxError.bad_field
    }
  }

  // A vectored write may name one buffer twice, and that isn't a reuse.
  sort_unique(edit predecessors)
  sort_unique(edit buffers)
  Submission { predecessors, buffers, is_optional }
}

fn parse_completion(take fields: WordParts) -> Completion {
  var result: i32? = none, has_more = false
  while fields.next() is some(field) {
    match field.cut('=') {
      ("result", some(number)) => {
        if result is not none { fail SyntaxError.repeated_result }
        result = parse_result(number) else fail SyntaxError.bad_result
      }
      ("more", none) => {
        if has_more { fail SyntaxError.repeated_more }
        has_more = true
      }
      else => fail SyntaxError.bad_field
    }
  }

  Completion { result, has_more }
}

fn parse_result(number: Str) -> i32? {
  if number.starts_with("+") { return none }
  i32.of(try number.to_int())
}

fn is_name(word: Str) -> Bool { not word.is_empty() and word.find_in(punctuation) is none }

fn add_names(edit names: List<Str>, list: Str) {
  from list

  for name in list.split(',') {
    if not is_name(name) { fail SyntaxError.bad_list }
    names.push(name)
  }
}

fn sort_unique(edit names: List<Str>) {
  claim is_ascending(names)
  claim every name in old names { names.has(name) }
  claim every name in names { (old names).has(name) }

  names.sort()
  names.dedup()
}
