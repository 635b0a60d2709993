// A slow, plain auditor for the tests to compare with. It has no indexes, and calls nothing of the
// program's. A position in a list of steps is one less than that event's number.
import random

// There are few names, so that steps often share one.
pub type Tag = a | b | c
pub type Buffer = x | y
pub type Step = submit(Tag, after: List<Tag>, buffers: List<Buffer>) | complete(Tag) | release(Tag)

pub fn random_steps(seed: u32, count: Size) -> List<Step> {
  var rng = random.new(seed), steps = List<Step>()
  for _ in 0..count {
    tag = Tag.all[rng.below(3)]
    steps.push(match rng.below(3) {
      0 => :submit(
        tag,
        Tag.all.filter(_ => rng.below(3) == 0),
        Buffer.all.filter(_ => rng.below(2) == 0),
      )
      1 => :complete(tag)
      else => :release(tag)
    })
  }

  steps
}

// The trace's lines for the steps from `start` up to `end`.
pub fn lines(steps: [Step], start: Int, end: Int) -> Text {
  var text = ""
  for at in start..end {
    text.add("{at + 1} ")
    match steps[at] {
      :complete(tag) => text.add("complete {tag.name}")
      :release(tag) => text.add("release {tag.name}")
      :submit(tag, after, buffers) => {
        text.add("submit {tag.name}")
        for predecessor in after { text.add(" after={predecessor.name}") }
        for buffer in buffers { text.add(" buffers={buffer.name}") }
      }
    }

    text.add("\n")
  }

  text
}

// What `findings` should print. A filter that's none lets everything through.
pub fn findings(steps: [Step], only_tag: Tag? = none, only_buffer: Buffer? = none) -> Text {
  var text = ""
  for at, step in steps {
    if step is :complete(tag) and completed_by(steps, at) is some(submitted) {
      :submit(_, after, _) = steps[submitted] else panic("only a submission is completed")
      for other in Tag.all.filter(each => after.has(each)) {
        start = predecessor(steps, submitted, other)
        if start is some(begun) and is_completed(steps[..at], begun) { continue }
        if only_buffer is not none or (only_tag is some(only) and only != tag and only != other) {
          continue
        }

        label = if start is some(i) and i < at and steps[i] is :submit(_, _, _) {
          "{i + 1}"
        } else {
          "?"
        }

        text.add("{at + 1}: early completion: {tag.name}@{submitted + 1} ")
        text.add("completed before {other.name}@{label}\n")
      }
    }

    :submit(tag, _, buffers) = step else continue
    for buffer in Buffer.all.filter(each => buffers.has(each)) {
      last_use = steps[..at].find_last_where(
        each => each is :submit(_, _, used) and used.has(buffer)
      ) else continue
      :submit(other, _, _) = steps[last_use] else panic("only a submission uses a buffer")
      if is_released(steps[..at], last_use) { continue }
      if only_buffer is some(only) and only != buffer { continue }
      if only_tag is some(only) and only != tag and only != other { continue }

      text.add("{at + 1}: buffer reuse: {tag.name}@{at + 1} took {buffer.name} ")
      text.add("before {other.name}@{last_use + 1} released it\n")
    }
  }

  text
}

fn is_completed(steps: [Step], start: Int) -> Bool {
  steps.get(start) is some(:complete(_))
    or any at in 0..steps.size { completed_by(steps, at) == start }
}

fn is_released(steps: [Step], submitted: Int) -> Bool {
  any at in 0..steps.size { released_by(steps, at) == submitted }
}

// The submission that this step completes.
fn completed_by(steps: [Step], at: Int) -> Int? {
  :complete(tag) = steps[at] else return none
  var waiting = Deque<Int>()
  for i, step in steps[..at] {
    if step is :submit(submitted, _, _) and submitted == tag { waiting.push_back(i) }
    if step == :complete(tag) { _ = waiting.pop_front() }
  }

  waiting.pop_front()
}

// The submission that this step releases.
fn released_by(steps: [Step], at: Int) -> Int? {
  :release(tag) = steps[at] else return none
  var waiting = Deque<Int>()
  for i, step in steps[..at] {
    if step is :submit(submitted, _, buffers) and submitted == tag and not buffers.is_empty() {
      waiting.push_back(i)
    }

    if step == :release(tag) { _ = waiting.pop_front() }
  }

  waiting.pop_front()
}

// Where the operation begins that the submission at `declared` means by this tag. One begins with
// its submission, or with a completion that has none.
fn predecessor(steps: [Step], declared: Int, tag: Tag) -> Int? {
  var starts = List<Int>()
  for i, step in steps {
    if step is :submit(submitted, _, _) and submitted == tag { starts.push(i) }
    if step == :complete(tag) and completed_by(steps, i) is none { starts.push(i) }
  }

  starts.filter(start => start < declared).last() else starts.first()
}
