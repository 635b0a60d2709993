// A slow, plain auditor for the tests to compare with. It has no indexes, and calls nothing of the
// program's. A position in a list of steps is one less than that event's number.
import random

// There are few names, so that steps often share one.
pub type Tag = a | b | c
pub type Buffer = x | y

pub type Step =
  | submit(Tag, after: List<Tag>, buffers: List<Buffer>, optional: Bool)
  | complete(Tag, result: i32?, more: Bool)
  | release(Tag)

const results: List<i32?> = [none, none, 0, 512, -1, -105]

pub fn random_steps(seed: u32, count: Size) -> List<Step> {
  var rng = random.new(seed), steps = List<Step>()
  for _ in 0..count {
    tag = Tag.all[rng.below(3)]
    steps.push(match rng.below(3) {
      0 => :submit(
        tag,
        Tag.all.filter(_ => rng.below(3) == 0),
        Buffer.all.filter(_ => rng.below(2) == 0),
        rng.below(4) == 0,
      )
      1 => :complete(tag, results[rng.below(results.size)], rng.below(4) == 0)
      else => :release(tag)
    })
  }

  steps
}

// The trace's lines for the steps from `start` up to `end`.
pub fn lines(steps: [Step], start: Int, end: Int) -> Text {
  var text = ""
  for at in start..end {
    text.add("{at + 1} ")
    match steps[at] {
      :complete(tag, result, more) => {
        text.add("complete {tag.name}")
        if result is some(number) { text.add(" result={number}") }
        if more { text.add(" more") }
      }
      :release(tag) => text.add("release {tag.name}")
      :submit(tag, after, buffers, optional) => {
        text.add("submit {tag.name}")
        for predecessor in after { text.add(" after={predecessor.name}") }
        if optional { text.add(" optional") }
        for buffer in buffers { text.add(" buffers={buffer.name}") }
      }
    }

    text.add("\n")
  }

  text
}

// What `findings` should print. A filter that's none lets everything through.
pub fn findings(steps: [Step], only_tag: Tag? = none, only_buffer: Buffer? = none) -> Text {
  var text = ""
  for at, step in steps {
    if step is :complete(tag, result, _)
        and completed_by(steps, at) is some(submitted)
        and completions(steps[..at], submitted).is_empty() {
      :submit(_, after, _, _) = steps[submitted] else panic("only a submission is completed")
      for other in Tag.all.filter(each => after.has(each)) {
        start = predecessor(steps, submitted, other)
        if only_buffer is not none or (only_tag is some(only) and only != tag and only != other) {
          continue
        }

        submission = if start is some(i) and i < at and steps[i] is :submit(_, _, _, _) {
          "{i + 1}"
        } else {
          "?"
        }

        earlier = if start is some(begun) { completions(steps[..at], begun).first() } else { none }
        if earlier is none {
          text.add("{at + 1}: early completion: {tag.name}@{submitted + 1} ")
          text.add("completed before {other.name}@{submission}\n")
        }

        is_optional = start is some(begun) and steps[begun] is :submit(_, _, _, true)
        if earlier is some(first)
            and not is_optional
            and result_of(steps[first]) is some(failure)
            and failure < 0
            and result is some(success)
            and success >= 0 {
          text.add("{at + 1}: ignored failure: {tag.name}@{submitted + 1} ")
          text.add("succeeded after {other.name}@{submission} failed with {failure}\n")
        }
      }
    }

    :submit(tag, _, buffers, _) = step else continue
    for buffer in Buffer.all.filter(each => buffers.has(each)) {
      last_use = last_use_of(steps[..at], buffer) else continue
      :submit(other, _, _, _) = steps[last_use] else panic("only a submission uses a buffer")
      if is_released(steps[..at], last_use) { continue }
      if only_buffer is some(only) and only != buffer { continue }
      if only_tag is some(only) and only != tag and only != other { continue }

      text.add("{at + 1}: buffer reuse: {tag.name}@{at + 1} took {buffer.name} ")
      text.add("before {other.name}@{last_use + 1} released it\n")
    }
  }

  text
}

// An operation is its tag and where it begins, which is none if it has only been named.
data Operation { tag: Tag, start: Int? }

// What `history` should print.
pub fn history(
  steps: [Step],
  only_tag: Tag? = none,
  only_buffer: Buffer? = none,
  only_failed: Bool = false,
) -> Text {
  var operations = List<Operation>()
  for at, step in steps {
    match step {
      :submit(tag, _, buffers, _) => if only_buffer is some(only) {
        if buffers.has(only) { operations.push(Operation { tag, start: at }) }
      } else {
        for other in predecessors(steps, at) { operations.push_unique(other) }
        operations.push_unique(Operation { tag, start: at })
      }
      :complete(tag, _, _) => if only_buffer is none and completed_by(steps, at) is none {
        operations.push_unique(Operation { tag, start: at })
      }
      :release(_) => {}
    }
  }

  if only_tag is some(only) { operations.retain(operation => operation.tag == only) }
  if only_failed {
    operations.retain(
      operation => operation.start is some(start)
        and completions(steps, start).any(at => has_failed(steps[at]))
    )
  }

  operations.map(operation => "{label(steps, operation)}{details(steps, operation)}\n").join("")
}

fn label(steps: [Step], operation: Operation) -> Text {
  if operation.start is some(at) and steps[at] is :submit(_, _, _, _) {
    "{operation.tag.name}@{at + 1}"
  } else {
    "{operation.tag.name}@?"
  }
}

fn details(steps: [Step], operation: Operation) -> Text {
  start = operation.start else return ""
  :submit(_, after, buffers, optional) = steps[start] else return completion_details(steps, start)

  var text = ""
  if not after.is_empty() {
    text.add(" after={predecessors(steps, start).map(other => label(steps, other)).join(",")}")
  }

  if not buffers.is_empty() {
    names = Buffer.all.filter(each => buffers.has(each)).map(each => "{each.name}")
    text.add(" buffers={names.join(",")}")
  }

  if optional { text.add(" optional") }
  text.add(completion_details(steps, start))
  for at in 0..steps.size {
    if released_by(steps, at) == start { text.add(" released={at + 1}") }
  }

  text
}

fn completion_details(steps: [Step], start: Int) -> Text {
  all = completions(steps, start)
  last = all.last() else return ""
  var text = " completed={all.map(at => "{at + 1}").join(",")}"
  shown = all.map(at => result_of(steps[at]).map(result => "{result}") else "?")
  if shown.any(result => result != "?") { text.add(" results={shown.join(",")}") }
  if has_more(steps[last]) { text.add(" more") }
  text
}

// What `status` should print.
pub fn status(steps: [Step]) -> Text {
  var submissions = 0, in_flight = 0, unmatched_releases = 0
  for at, step in steps {
    match step {
      :submit(_, _, _, _) => {
        submissions += 1
        if not has_ended(steps, at) { in_flight += 1 }
      }
      :complete(_, _, _) => {}
      :release(_) => if released_by(steps, at) is none { unmatched_releases += 1 }
    }
  }

  last_uses = Buffer.all.filter_map(buffer => last_use_of(steps, buffer))
  """
    events: {steps.size}
    submissions: {submissions}
    in flight: {in_flight}
    unmatched completions: {unmatched_completions(steps).size}
    unmatched releases: {unmatched_releases}
    buffers: {last_uses.size}
    buffers not free: {last_uses.count(at => not is_released(steps, at))}
    findings: {findings(steps).count("\n")}
    guessed matches: {guessed_matches(steps).size}
    failed completions: {steps.count(step => has_failed(step))}

    """
}

// What an `ingest` should say last on standard error, unless it exits with 2.
pub fn closing_lines(steps: [Step]) -> Text {
  warnings(steps) + match findings(steps).count("\n") {
    0 => ""
    1 => "ring-audit: the store has 1 finding in all\n"
    total => "ring-audit: the store has {total} findings in all\n"
  }
}

// What `findings` and `ingest` should warn of, on standard error.
pub fn warnings(steps: [Step]) -> Text {
  warning(guessed_matches(steps), "guessed match", "es")
    + warning(unmatched_completions(steps), "unmatched completion", "s")
}

fn warning(found: [(Int, Tag)], noun: Str, plural_ending: Str) -> Text {
  (at, tag) = found.first() else return ""
  ending = if found.size > 1 { plural_ending } else { "" }
  "ring-audit: warning: {found.size} {noun}{ending}, "
    + "the first at event {at + 1} (tag {tag.name})\n"
}

// The completions that no submission could take, each with its tag.
fn unmatched_completions(steps: [Step]) -> List<(Int, Tag)> {
  var unmatched = List<(Int, Tag)>()
  for at, step in steps {
    if step is :complete(tag, _, _) and completed_by(steps, at) is none {
      unmatched.push((at, tag))
    }
  }

  unmatched
}

// The steps that two or more submissions could have taken, each with its tag.
fn guessed_matches(steps: [Step]) -> List<(Int, Tag)> {
  var guessed = List<(Int, Tag)>()
  for at, step in steps {
    match step {
      :complete(tag, _, _) => if unended(steps[..at], tag).size >= 2 { guessed.push((at, tag)) }
      :release(tag) => if holders(steps[..at], tag).size >= 2 { guessed.push((at, tag)) }
      :submit(_, _, _, _) => {}
    }
  }

  guessed
}

pub fn mentions_tag(steps: [Step], tag: Tag) -> Bool {
  steps.any(step => match step {
    :submit(submitted, after, _, _) => submitted == tag or after.has(tag)
    :complete(named, _, _) | :release(named) => named == tag
  })
}

pub fn last_use_of(steps: [Step], buffer: Buffer) -> Int? {
  steps.find_last_where(step => step is :submit(_, _, used, _) and used.has(buffer))
}

fn predecessors(steps: [Step], submitted: Int) -> List<Operation> {
  :submit(_, after, _, _) = steps[submitted] else panic("only a submission has predecessors")
  tags = Tag.all.filter(each => after.has(each))
  tags.map(tag => Operation { tag, start: predecessor(steps, submitted, tag) })
}

// The completions of the operation that begins at `start`.
fn completions(steps: [Step], start: Int) -> List<Int> {
  if steps.get(start) is some(:complete(_, _, _)) { return [start] }
  var found = List<Int>()
  for at in 0..steps.size {
    if completed_by(steps, at) == start { found.push(at) }
  }

  found
}

fn result_of(step: Step) -> i32? {
  if step is :complete(_, result, _) { result } else { none }
}

fn has_failed(step: Step) -> Bool { result_of(step) is some(result) and result < 0 }

fn has_more(step: Step) -> Bool { step is :complete(_, _, true) }

fn has_ended(steps: [Step], submitted: Int) -> Bool {
  completions(steps, submitted).any(at => not has_more(steps[at]))
}

fn is_released(steps: [Step], submitted: Int) -> Bool {
  any at in 0..steps.size { released_by(steps, at) == submitted }
}

// The submission that this step completes.
fn completed_by(steps: [Step], at: Int) -> Int? {
  :complete(tag, _, _) = steps[at] else return none
  unended(steps[..at], tag).first()
}

// The submissions with this tag that haven't ended, oldest first.
fn unended(steps: [Step], tag: Tag) -> Deque<Int> {
  var waiting = Deque<Int>()
  for i, step in steps {
    if step is :submit(submitted, _, _, _) and submitted == tag { waiting.push_back(i) }
    if step is :complete(completed, _, false) and completed == tag { _ = waiting.pop_front() }
  }

  waiting
}

// The submission that this step releases.
fn released_by(steps: [Step], at: Int) -> Int? {
  :release(tag) = steps[at] else return none
  holders(steps[..at], tag).first()
}

// The submissions with this tag that still hold buffers, oldest first.
fn holders(steps: [Step], tag: Tag) -> Deque<Int> {
  var waiting = Deque<Int>()
  for i, step in steps {
    if step is :submit(submitted, _, buffers, _) and submitted == tag and not buffers.is_empty() {
      waiting.push_back(i)
    }

    if step == :release(tag) { _ = waiting.pop_front() }
  }

  waiting
}

// Where the operation begins that the submission at `declared` means by this tag. One begins with
// its submission, or with a completion that has none.
fn predecessor(steps: [Step], declared: Int, tag: Tag) -> Int? {
  var starts = List<Int>()
  for i, step in steps {
    if step is :submit(submitted, _, _, _) and submitted == tag { starts.push(i) }
    if step is :complete(completed, _, _) and completed == tag and completed_by(steps, i) is none {
      starts.push(i)
    }
  }

  starts.filter(start => start < declared).last() else starts.first()
}
