# Ring Completion Auditor

`ring-audit` finds ordering bugs in the recorded submissions and completions of an I/O ring. It
flags an operation that completes before one that it depends on, or succeeds after that one failed,
and a buffer that's submitted again before the zero-copy release notice for its last use.

Build it with `stet build -o ring-audit`, and try the sample:

    $ ./ring-audit ingest store sample.trace
    3: early completion: flush@2 completed before send-a@1
    5: buffer reuse: send-b@5 took page-0 before send-a@1 released it
    $ ./ring-audit findings store --tag flush
    3: early completion: flush@2 completed before send-a@1
    $ ./ring-audit history store --buffer page-0
    send-a@1 buffers=page-0 completed=4 released=6
    send-b@5 buffers=page-0,page-1

A finding begins with the number of the event that caused it. `flush@2` is the operation that event
2 submitted with the tag `flush`, and `flush@?` is one whose submission hadn't been seen.

## Commands
| Command | What it does |
|-|-|
| `ingest STORE TRACE... [--finished]` | Adds trace files, in order, to the folder STORE, which it creates if need be. Prints the new findings, and a summary on standard error. `-` is standard input |
| `findings STORE [--tag TAG] [--buffer NAME]` | Lists the findings. A tag matches either of a finding's two operations |
| `history STORE [--tag TAG] [--buffer NAME] [--failed]` | Lists the operations, with their predecessors, buffers and completions. `--failed` keeps those with a failed completion, first or later |
| `status STORE` | Counts the events, the operations in flight, the events that matched nothing, the guessed matches, the failed completions and so on |

The exit code is 1 if `findings` listed any, 3 if a line of a trace was refused, and 2 for any other
failure, such as a tag or a buffer that the history doesn't have. Failing those, it's 4 if `ingest`
left a last line that has no newline. Otherwise it's 0, so after an `ingest` that exits with 0,
every event in its inputs is in the store. A closed output pipe, as with `| head`, ends any command
with 141, even an `ingest` that hasn't finished.

Events that the store already has are skipped. So after a crash, or when a file has grown, just run
the same `ingest` again. It prints only the findings of new events, and `findings` has them all. If
the store has any, an `ingest` that ends with 0, 3 or 4 says so last, on standard error:

    ring-audit: the store has 2 findings in all

To follow a trace as it's written, use `tail -n +1 -f TRACE | ./ring-audit ingest STORE -`. One
`ingest` can use a store at a time, and the other commands can run beside it.

If a store's log has lost its end, as after an interrupted copy, the queries refuse it and name the
lost events. Ingest the trace again to mend it. `ingest` can't tell whether it's given the same
events, so it warns before it adds any:

    ring-audit: warning: this store has lost events 3 to 4, so what replaces them can't be compared

It keeps what it adds. If some are still lost as it ends, it names them, and exits with 2 in place
of 0, 3 or 4.

Give a store a folder of its own, since it uses the names `trace.*` and `event-count` there. If the
first trace can't be opened or is a folder, `ingest` creates nothing. An empty trace makes an empty
store.

## The trace format
Each line is an event, a comment that begins with `#`, or blank.

    NUMBER submit TAG [after=TAG,...] [buffers=NAME,...] [optional]
    NUMBER complete TAG [result=R] [more]
    NUMBER release TAG

- Events are numbered 1, 2, 3 and so on through the whole trace. It can be split into files between
  any two lines, and the files may overlap.
- A line ends with LF or CRLF, and not with a carriage return alone. A comment that holds a carriage
  return with more than blank space after it is a malformed line, and no longer a comment.
- Tags and buffer names are printable ASCII, with no space, comma or equals sign. They're compared
  as text, so `0x10` isn't `16`.
- `optional` comes anywhere among a submission's fields, at most once and with no value. A tag or a
  buffer may still be named `optional`.
- `result=` and `more` come in either order, each at most once. R is decimal digits with an optional
  minus, from -2147483648 to 2147483647.
- `release` is the kernel's notice for all of an operation's buffers.
- A tag can be used again. `complete` and `release` go to the oldest operation with that tag that
  waits for one. `after` means the newest, or if there's none yet, the first to come.
- Ingestion stops at a malformed line, a gap in the numbers, or an event that differs from the one
  that the store has under its number, even by adding a field or leaving one out. The events before
  that line are kept.
- A last line with no newline may be half written, so it's left for a later run, unless it's blank
  or a comment. `ingest` warns, reads any later files, and exits with 4.
- `--finished` says that none of the inputs will grow, standard input included. The last line of
  each is then added, skipped or refused as if it had its newline. Don't give it for a trace that
  was cut off, where `complete 12` may be the start of `complete 123`, or of
  `complete 12 result=-5`.
- **Give `ingest` the files, rather than joining them with `cat`.** If one ends in a comment with no
  newline, `cat` joins the next one's first event onto it, and that can't be told from the comment's
  text. The event is left out, and only a later one shows the gap.

## Results
A completion *failed* if its result is negative, and *succeeded* if it's 0 or more. With no result,
it did neither. When an operation's first completion succeeds, it's reported once for each declared
predecessor that isn't optional, and whose first completion came earlier and failed:

    $ cat lost.trace
    1 submit write
    2 submit flush after=write
    3 complete write result=-5
    4 complete flush result=0
    $ ./ring-audit ingest lost lost.trace
    4: ignored failure: flush@2 succeeded after write@1 failed with -5

A predecessor that fails only afterwards gives just an early completion, which is reported whatever
its result. Neither a result nor `more` frees a buffer.

## Optional operations
Mark a submission `optional` if it's only best effort, as when space is reserved before a write. Its
failure is then never reported as ignored, while other predecessors count as usual:

    $ cat append.trace
    1 submit reserve optional
    2 submit write after=reserve
    3 submit flush after=write,reserve
    4 complete reserve result=-95
    5 complete write result=-5
    6 complete flush result=0
    $ ./ring-audit ingest append append.trace
    6: ignored failure: flush@3 succeeded after write@2 failed with -5
    $ ./ring-audit history append --failed
    reserve@1 optional completed=4 results=-95
    write@2 after=reserve@1 completed=5 results=-5

- The mark belongs to that one submission, and not to its tag. An operation with no submission never
  has it.
- An optional operation's failures still show in `history --failed`, and count in `status`.
- It's still reported if it succeeds after an ordinary predecessor failed.
- **The mark doesn't excuse a wrong order.** An operation that completes before an optional
  predecessor is still reported as early, and one that takes its buffer before the release notice is
  still reported for that.

## Several completions
A completion with `more` leaves its submission in flight, as for a multishot receive, and the first
without `more` *ends* it. Only first completions are checked, the operation's and its predecessor's.
A completion that matches no submission is its operation's only one, even with `more`.

`history` lists all of an operation's completions, then their results if any has one, with `?` for
none, and then `more` if the last had it:

    recv@2 buffers=p completed=4,5 results=512,? more released=6

**Recorders: don't write the kernel's "more" flag on a zero-copy send as `more`.** There it only
announces the release notice, which is written as `release`. With `more`, the send would stay in
flight, and take the completion of the next operation with its tag.

## Guessed matches
A completion is a *guessed match* if two or more submissions with its tag haven't ended. A release
notice is one if two or more still hold buffers, whether or not they've ended. It goes to the
oldest, and a wrong guess can hide a finding or cause one. With pooled tags, one dropped notice can
cause thousands.

`status` counts them. If the store has any, `findings` warns on standard error under any filter, and
so does `ingest` as it ends with 0, 3 or 4. The warning changes no exit code.

    ring-audit: warning: 2 guessed matches, the first at event 4 (tag a)

An `after` that was meant for a later operation with a reused tag can't be told from the input. It's
taken to mean the earlier one, and is **not** counted or warned of. A new tag for each operation
rules out both kinds of guess.

## Unmatched completions
A completion is *unmatched* if no submission with its tag is in flight. It isn't a finding, but it
can hide one. If a recorder submits `0x10` and completes `16`, that operation's dependencies are
never checked. And after a stray second completion of a failed write, `after` means the stray one,
so the failure is missed.

`status` counts them. They bring a warning on the same occasions as guessed matches, and after that
one. It changes no exit code.

    ring-audit: warning: 2 unmatched completions, the first at event 3 (tag 32)

## Size and speed
The store is a log of the ingested lines, with a count of them that shows if the log has been cut
short. Each command rebuilds the indexed history from the log, in memory.

For 15 million events (570 MB, with a new tag for each operation), ingestion took about 8 seconds
and a query about 6, with 1.7 GB of memory. So give a long trace's files to one `ingest`, rather
than running it for each.

## What's proved, and what's tested
The proofs take the parser's reading of each line as given, and stop before anything is printed.

These are proved of the history in memory, for every sequence of events:
- A completion is matched to at most one submission, which is earlier and has its tag, and never
  to one that has ended. If any with that tag haven't ended, it's matched to the oldest.
- Each name in `after` means the newest earlier operation with that tag, or if there was none, the
  first that comes. A completion that matched nothing counts as an operation here.
- An operation's first completion is reported as early exactly when one of those predecessors has no
  completion yet, even if that one is optional.
- An operation is optional exactly when its own submission said so.
- An ignored failure is reported exactly when an operation's first completion succeeded and the
  first completion of one of those predecessors had already failed, unless that predecessor is
  optional. The finding gives the result that the predecessor failed with.
- A release notice goes to the oldest operation with its tag that still holds buffers, if any does.
- A buffer that has been used is free only after a release notice for its latest use, and a
  submission is reported exactly when it takes a buffer that isn't free. If an operation's buffer is
  taken before its release, some finding names that operation and the buffer.
- A new event counts as a guessed match exactly when two or more submissions could have taken it. An
  event that's repeated or refused adds no guess.
- A completion is taken as unmatched exactly when it was matched to no submission.
- Each finding names both of its operations, and a query by tag or buffer selects exactly the
  findings that involve it. They're in order of event, and then of the predecessor's or the
  buffer's name, and none is listed twice.
- The total of findings is the number that a query with no filter selects.
- Every operation, tag and buffer that an event or a finding refers to is in the history.

These rules may pick another operation than the recorder meant, when a tag is used again or a
completion matches nothing. That can hide a finding or cause one. NOTES.md and REVIEWS.md have
examples.

`ingest` reads and saves its input in *chunks*, which are runs of whole lines. These are proved of
each chunk:
- A chunk is accepted if its new events are the next ones, in order, and its other lines are blank,
  comments or events that the history had. It stops only at a line that's malformed, leaves a gap or
  conflicts, and its counts of lines and of repeated events are right.
- Once a chunk has been accepted, its events stay in the history. Ingesting it again changes nothing
  and adds nothing to the log.
- Accepted lines give the same history, with its results, `more` and `optional`, wherever they're
  split into chunks.
- A last line that's taken without its newline, as with `--finished`, is accepted exactly when it
  would be with one, and gives the same history.
- The lines that are saved are those of the new events, each once and in order. Replaying them
  rebuilds the same history, even if the chunk was refused partway.
- A chunk counts as ingested only after the log has accepted exactly those lines, as one record.
  Reading the log back, as every command does when it starts, is only tested.

These are proved of a whole `ingest`:
- It opens or creates the store only after it has opened a trace. Refusing a folder is only tested.
- It fails if it leaves the history with fewer events than the store's count. Reading that count,
  and that the queries then agree, are only tested.

The rest is only tested:
- **Parsing,** on examples, on generated submissions and results, on every byte in a name, and on
  generated mixes of comments and line ends. All that's proved is that a submission's names come out
  sorted, with no repeats.
- **What the commands print,** which operations and completions `history` lists, and what `status`
  counts. The output and exit codes of all four commands, the warnings of guessed matches and
  unmatched completions, and the total of findings are compared with a plain model's on generated
  traces, split and repeated, under every filter.
- **Cutting an input into chunks,** and adding up their line numbers and counts. The tests use files
  of several chunks, and pipes whose data arrives in random pieces.
- **An input's last line:** that `--finished` takes it, and that `ingest` otherwise exits with 0
  only if it left no event out. The tests cut a trace at every byte, and ingest generated files
  again and again, with and without their last newlines.
- **Recovery.** The tests try a kill, a power loss and a failing disk at each file operation of an
  ingestion, two commands at once, and queries beside an ingestion that resumes. test/long_trace.sh kills
  and resumes the built program, and slow/huge.sh does that with 15 million events.
- **Damage.** The tests cut a small log at every byte, and change each byte of it. They also ingest
  generated traces into logs that were cut, and compare what `ingest` and the queries say is lost.
  Checksums and the store's count of its events are checked at run time, and NOTES.md says what they
  can miss.
