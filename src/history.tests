import ./helpers { history_of }

fn History.tagged(self, name: Str) -> List<Operation> {
  tag = @tags.find(name) else return []
  @tags.at(tag).operations.map(id => copy @operations.at(id))
}

// When each operation with the tag `a` was submitted and completed.
fn spans(events: Str) -> List<(EventNumber?, EventNumber?)> {
  history_of(events).tagged("a").map(operation => (operation.submitted, operation.completed))
}

// When each predecessor of the newest operation with the tag `b` was submitted.
fn predecessors(events: Str) -> List<EventNumber?> {
  history = history_of(events)
  operation = history.tagged("b").pop() else panic("the trace has a b")
  operation.predecessors.map(id => history.operations.at(id).submitted)
}

test "a completion goes to the oldest incomplete submission with its tag" {
  expect spans("submit a; submit b; complete b") == [(1, none)]
  expect spans("submit a; complete a; submit a; complete a") == [(1, 2), (3, 4)]
  expect spans("submit a; submit a; complete a") == [(1, 3), (2, none)]
}

test "a completion that matches nothing isn't given to an earlier or a later submission" {
  expect spans("submit a; complete a; complete a") == [(1, 2), (none, 3)]
  expect spans("complete a; submit a") == [(none, 1), (2, none)]
  expect spans("submit b after=a; complete a; submit a") == [(none, 2), (3, none)]
}

// All the completions of each operation with the tag `a`.
fn completions(events: Str) -> List<List<EventNumber>> {
  history = history_of(events)
  tag = history.tags.find("a") else panic("the trace has an a")
  history.tags.at(tag).operations.map(id => history.completion_events(id))
}

test "a submission takes completions up to the first without `more`, whatever their results" {
  expect completions("submit a; submit a; complete a more; complete a more") == [[3, 4], []]
  expect completions("submit a; complete a more; submit a; complete a; complete a") == [[2, 4], [5]]
  expect completions("submit a; complete a result=-5 more; complete a; complete a") == [[2, 3], [4]]
  expect completions("submit a buffers=x; complete a more; release a; complete a") == [[2, 4]]
}

test "a completion that matches nothing is its operation's only one, even with `more`" {
  expect completions("complete a more; complete a") == [[1], [2]]
  expect completions("complete a more; submit a; complete a") == [[1], [3]]
  expect completions("submit b after=a; complete a more; complete a more") == [[2], [3]]
}

test "a predecessor is the newest operation with its tag" {
  expect predecessors("submit a; submit a; submit b after=a; submit a") == [2]
  expect predecessors("submit b; submit b after=b") == [1]
}

test "a predecessor that hasn't been seen is the first operation to get its tag" {
  expect predecessors("submit b after=a") == [none]
  expect predecessors("submit b after=a; submit a; submit a") == [2]
  expect predecessors("submit b after=b") == [1]
}

// Whether each operation with the tag `a` is optional.
fn marks(events: Str) -> List<Bool> {
  history_of(events).tagged("a").map(operation => operation.is_optional)
}

test "`optional` belongs to one submission, and not to its tag" {
  expect marks("submit a; submit a optional; submit a") == [false, true, false]
  expect marks("submit a optional; complete a; complete a") == [true, false]
  expect marks("submit b after=a optional") == [false]
  expect marks("submit b after=a; submit a optional") == [true]
  expect marks("submit b after=a; complete a; submit a optional") == [false, true]
}

// When each operation with the tag `a` was released.
fn releases(events: Str) -> List<EventNumber?> {
  history_of(events).tagged("a").map(operation => operation.released)
}

test "a release notice goes to the oldest operation with its tag that holds buffers" {
  expect releases("submit a buffers=x; submit a buffers=y; release a") == [3, none]
  expect releases("submit a; submit a buffers=x; release a") == [none, 3]
  expect releases("submit a buffers=x; complete a; release b") == [none]
}

test "a release notice that matches nothing isn't saved up for a later submission" {
  expect releases("release a; submit a buffers=x") == [none]
  expect releases("submit a buffers=x; release a; release a; submit a buffers=x") == [2, none]
  expect releases("submit b after=a; release a; submit a buffers=x; release a") == [4]
}

fn guesses(events: Str) -> List<EventNumber> { history_of(events).guessed_matches }

test "a completion is a guess if two or more submissions with its tag haven't ended" {
  expect guesses("submit a; submit a; complete a; complete a; complete a") == [3]
  expect guesses("submit a; submit a; submit a; complete a; complete a; complete a") == [4, 5]
  expect guesses("submit a; complete a; submit a; complete a") == []
  expect guesses("submit a; submit b; complete a") == []
  expect guesses("submit a buffers=x; complete a; submit a buffers=y; complete a") == []
  expect guesses("submit a; complete a more; complete a more; complete a") == []
  expect guesses("submit a; complete a more; submit a; complete a more; complete a; complete a")
    == [4, 5]
  expect guesses("complete a more; submit a; complete a more") == []
}

test "a release notice is a guess if two or more with its tag hold buffers, completed or not" {
  expect guesses("submit a buffers=x; submit a buffers=y; release a; release a; release a") == [3]
  expect guesses("submit a buffers=x; complete a; submit a buffers=y; release a") == [4]
  expect guesses("submit a buffers=x; submit a; submit a buffers=y; release a") == [4]
  expect guesses("submit a; submit a buffers=x,y; submit a; release a") == []
  expect guesses("submit a buffers=x; release a; submit a buffers=x; release a") == []
}

test "a submission holds its buffers until its notice, even if another has taken them" {
  expect guesses("submit a buffers=x; submit b buffers=x; submit a buffers=y; release a") == [4]
}

test "only a submission can make a match a guess" {
  expect guesses("complete a; complete a; submit a; complete a") == []
  expect guesses("submit b after=a; complete a; submit a; complete a") == []
  expect guesses("submit b after=a; release a; submit a buffers=x; release a; complete a") == []
}

test "each use of a buffer is linked to the one before it" {
  history = history_of("submit a buffers=x; submit b buffers=y; submit c buffers=x,y,z")
  [a, b, c] = history.operations.ids() else panic("three operations were submitted")
  expect history.operations.at(c).buffer_uses.map(use => use.previous_user) == [a, b, none]
  expect history.buffers.by_id.values.map(buffer => copy buffer.users) == [[a, c], [b, c], [c]]
}
