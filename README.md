# Ring Completion Auditor

`ring-audit` is for developers of storage software that uses an asynchronous I/O ring. You record
the ring's submissions and completions in a text file, called a *trace*, and it finds the ordering
bugs in them afterwards. It reports three kinds of *finding*:

- An *early completion* is an operation that completes before one that it depends on.
- An *ignored failure* is an operation that succeeds after one that it depends on has failed.
- A *buffer reuse* is a buffer that's submitted again before the kernel's zero-copy release notice
  for its last use.

## Auditing a trace
Build the program with `stet build -o ring-audit`. Then use `ingest` to add a trace to a *store*,
which is a folder that keeps the trace's history:

    $ cat sample.trace
    # The flush overtakes the send that it depends on, and page-0 is sent again too soon.
    1 submit send-a buffers=page-0
    2 submit flush after=send-a
    3 complete flush
    4 complete send-a
    5 submit send-b buffers=page-0,page-1
    6 release send-a
    $ ./ring-audit ingest store sample.trace
    journal: trace wasn't in store, so a new empty one was created there
    3: early completion: flush@2 completed before send-a@1
    5: buffer reuse: send-b@5 took page-0 before send-a@1 released it
    sample.trace: 6 new events, 0 already ingested
    ring-audit: the store has 2 findings in all

The two findings come on standard output, and the other three lines on standard error. A finding
begins with the number of the event that caused it. `flush@2` is the operation that event 2
submitted with the tag `flush`, and `flush@?` would be one whose submission hadn't been seen.

You can then query the store by tag or by buffer:

    $ ./ring-audit findings store --tag flush
    3: early completion: flush@2 completed before send-a@1
    $ ./ring-audit history store --buffer page-0
    send-a@1 buffers=page-0 completed=4 released=6
    send-b@5 buffers=page-0,page-1

## The trace format
Each line is an event, a comment that begins with `#`, or blank. An event has one of these forms:

    NUMBER submit TAG [after=TAG,...] [buffers=NAME,...] [optional]
    NUMBER complete TAG [result=R] [more]
    NUMBER release TAG

- Events are numbered 1, 2, 3 and so on through the whole trace, since nothing else tells a line
  that's ingested twice from a program that did the same thing twice. A trace can be split into
  files between any two lines, and the files may overlap.
- `after` names the operation's *predecessors*, which have to complete before it does.
- `buffers` names its zero-copy buffers, and `release` is the kernel's notice for all of them.
  Nothing else frees a buffer, not even a failure. So leave other buffers out, or write the notice
  yourself when the operation completes.
- A tag can be used again, even while it's in use. `complete` and `release` go to the oldest
  operation with that tag that waits for one. `after` means the newest, or if there's none yet, the
  first to come.
- Tags and buffer names are printable ASCII, with no space, comma or equals sign. They're compared
  as text, so `0x10` isn't `16`.
- `optional` comes anywhere among a submission's fields, at most once and with no value. A tag or a
  buffer may still be named `optional`.
- `result=` and `more` come in either order, each at most once. R is decimal digits with an optional
  minus, from -2147483648 to 2147483647.
- A line ends with LF or CRLF, and not with a carriage return alone. A comment that holds a carriage
  return with more than blank space after it is a malformed line.

### Results
A completion *failed* if its result is negative, and *succeeded* if it's 0 or more. With no result,
it did neither. When an operation's first completion succeeds, it's reported once for each
predecessor that isn't optional, and whose first completion came earlier and failed. In this
example, `-` reads the trace from standard input, and `2> /dev/null` leaves just the finding:

    $ ./ring-audit ingest lost - 2> /dev/null <<END
    1 submit write
    2 submit flush after=write
    3 complete write result=-5
    4 complete flush result=0
    END
    4: ignored failure: flush@2 succeeded after write@1 failed with -5

A predecessor that fails only afterwards gives just an early completion. That's reported once for
each predecessor that hasn't completed, whatever the results.

### Optional operations
Mark a submission `optional` if it's only best effort, as when space is reserved before a write. Its
failure is then never reported as ignored, while other predecessors count as usual:

    $ ./ring-audit ingest append - 2> /dev/null <<END
    1 submit reserve optional
    2 submit write after=reserve
    3 submit flush after=write,reserve
    4 complete reserve result=-95
    5 complete write result=-5
    6 complete flush result=0
    END
    6: ignored failure: flush@3 succeeded after write@2 failed with -5
    $ ./ring-audit history append --failed
    reserve@1 optional completed=4 results=-95
    write@2 after=reserve@1 completed=5 results=-5

- The mark belongs to that one submission, and not to its tag. An operation with no submission never
  has it.
- An optional operation's failures still show in `history --failed`, and count in `status`.
- It's still reported if it succeeds after an ordinary predecessor failed.
- The mark doesn't excuse a wrong order. An operation that completes before an optional predecessor
  is still reported as early, and one that takes its buffer before the release notice is still
  reported for that.

### Several completions
A completion with `more` leaves its submission in flight, as for a multishot receive, and the first
without `more` *ends* it. Only first completions are checked, the operation's and its predecessor's.
A completion that matches no submission is its operation's only one, even with `more`.

`history` lists all of an operation's completions, then their results if any has one, with `?` for
none, and then `more` if the last had it:

    recv@2 buffers=p completed=4,5 results=512,? more released=6

**Don't write the kernel's "more" flag on a zero-copy send as `more`.** There it only announces the
release notice, which is written as `release`. With `more`, the send would stay in flight, and take
the completion of the next operation with its tag.

## Commands
- `ingest STORE TRACE... [--finished]` adds trace files to the store, in order, and prints the new
  findings. It creates the store if need be, even for an empty trace, but not if the first trace
  can't be opened or is a folder. A TRACE of `-` is standard input.
- `findings STORE [--tag TAG] [--buffer NAME]` lists the findings. A tag matches either of a
  finding's two operations.
- `history STORE [--tag TAG] [--buffer NAME] [--failed]` lists the operations, with their
  predecessors, buffers and completions. `--failed` keeps those with a failed completion, first or
  later.
- `status STORE` counts the events, the operations in flight, the events that matched nothing, the
  guessed matches, the failed completions and so on.

### Resuming, and traces that grow
`ingest` skips the events that the store already has. So after a crash, or when a file has grown,
just run it again. It prints only the findings of new events, and `findings` has them all. To follow
a trace as it's written, pipe it in, and press Ctrl-C to stop:

    tail -n +1 -f sample.trace | ./ring-audit ingest store -

`ingest` *refuses* a malformed line, a gap in the numbers, and an event that differs from the one
that the store has under its number, even by adding a field or leaving one out. It stops there, and
keeps the events before that line.

A last line with no newline may be half written, so it's left for a later run, unless it's blank or
a comment. `ingest` warns of it, and reads any later files. `--finished` says that none of the
inputs will grow, standard input included. The last line of each is then added, skipped or refused
as if it had its newline.

### Exit codes
| Code | What it means |
|-|-|
| 0 | All went well. After an `ingest`, every event in its inputs is in the store. |
| 1 | `findings` listed at least one finding. |
| 2 | The command failed, as it does for a tag or a buffer that the history doesn't have. |
| 3 | `ingest` refused a line. |
| 4 | `ingest` left a last line that has no newline. |
| 141 | The output pipe was closed, as with `\| head`. That ends even an unfinished `ingest`. |

If more than one applies, 2 outranks 3, and both outrank 4.

### Warnings
Two kinds of event can hide a finding or cause one, and `status` counts each:

- A completion is a *guessed match* if two or more submissions with its tag haven't ended. A release
  notice is one if two or more still hold buffers, whether or not they've ended.
- A completion is *unmatched* if no submission with its tag is in flight. It's kept in the history,
  but it isn't a finding.

If the store has any, `findings` warns of them on standard error, under any filter. So does an
`ingest` that ends with 0, 3 or 4, and it then gives the store's total of findings, unless that's 0.
None of these lines changes the exit code. They come in this order:

    ring-audit: warning: 2 guessed matches, the first at event 4 (tag a)
    ring-audit: warning: 2 unmatched completions, the first at event 3 (tag 32)
    ring-audit: the store has 2 findings in all

### Lost events and damage
A store is a log of the ingested lines, and a count of them in the file `event-count`. If the log
has lost its end, as after an interrupted copy, the queries refuse the store and name the lost
events. Ingest the trace again to mend it. `ingest` can't tell whether it's given the same events,
so it warns before it adds any:

    ring-audit: warning: this store has lost events 3 to 4, so what replaces them can't be compared

It keeps what it adds. If some events are still lost as it ends, it names them and exits with 2.

Every command refuses a store whose log is damaged in another way, and the trace has to go in a new
one.

## Limits
In the examples here, a `;` separates events, and their numbers are left out.

### What a clean audit can miss
- `findings` covers only what was ingested, and doesn't know that an ingestion stopped short. So
  check the exit code of `ingest` too.
- Only declared predecessors count, and not theirs in turn. So an optional step doesn't pass on a
  failure before it. With `submit w; submit r after=w optional; submit f after=r`, the flush `f` can
  succeed unreported after both `w` and `r` fail. It has to name the write in its own `after` too.
- A predecessor that succeeds at first and fails in a later completion brings no finding. It shows
  only in `history --failed` and in `status`.
- An unmatched completion can hide a finding. If a recorder submits `0x10` and completes `16`, that
  operation's dependencies are never checked. And after a stray second completion of a failed write,
  `after` means the stray one, so the failure is missed.
- A release notice that matches nothing is counted by `status`, but brings no warning.

### Tags that are used again
A new tag for each operation avoids all of these.
- A guessed match goes to the oldest operation, which may be the wrong one. So
  `submit a; submit b after=a; submit a; complete a; complete b` has no finding, even if it was the
  second `a` that completed.
- If the recorder drops a notice, or a completion that ends its operation, each later one with that
  tag goes to the operation before its own. That can cause thousands of guesses and findings.
- An `after` that was meant for a later operation is taken to mean an earlier one with that tag, and
  this isn't counted or warned of. In `submit b after=a; submit a; complete b; complete a`, `b` is
  reported, but if those four events repeat, the second `b` isn't.
- The first of a chain under one tag, as in `submit log after=log`, depends on itself, and so is
  reported as early when it completes. Leave `after` off the first.

### Input
- Don't give `--finished` for a trace that was cut off, where `complete 12` may be the start of
  `complete 123`. A half line that it took can't be replaced, so the trace then needs a new store.
- Give `ingest` the files, rather than joining them with `cat`. If one ends in a comment with no
  newline, `cat` joins the next one's first event onto that comment. The event is left out, and only
  a later one shows the gap.

### Stores
- A store holds one trace, so a recorder that restarts must go on numbering, or be given a new
  store.
- Give a store a folder of its own, since it uses the names `trace.*` and `event-count` there.
  Mending a cut log can leave a file `trace.torn`, with the bytes that were removed from its end.
- One `ingest` can use a store at a time, though the other commands can run beside it.
- A lost end isn't noticed if `event-count` is missing, is damaged, or counts no more events than
  are left. The store then reads as a shorter trace, with no warning. So check a copy by its
  `status`, since one that was interrupted may not have reached that file.
- An older version of the program may call a newer store damaged. Try the newer version before you
  delete the store.

### Size and speed
Each command rebuilds the indexed history from the log, in memory. For 15 million events (570 MB,
with a new tag for each operation), ingestion took about 8 seconds and a query about 6, with 1.7 GB
of memory. So give a long trace's files to one `ingest`, rather than running it for each.

## What's proved, and what's tested
The proofs take the parser's reading of each line as given, and stop before anything is printed.

These are proved of the history in memory, for every sequence of events:
- A completion is matched to at most one submission, which is earlier and has its tag, and never
  to one that has ended. If any with that tag haven't ended, it's matched to the oldest.
- Each name in `after` means the newest earlier operation with that tag, or if there was none, the
  first that comes. A completion that matched nothing counts as an operation here.
- An operation's first completion is reported as early exactly when one of those predecessors has no
  completion yet, even if that one is optional.
- An operation is optional exactly when its own submission said so.
- An ignored failure is reported exactly when an operation's first completion succeeded and the
  first completion of one of those predecessors had already failed, unless that predecessor is
  optional. The finding gives the result that the predecessor failed with.
- A release notice goes to the oldest operation with its tag that still holds buffers, if any does.
- A buffer that has been used is free only after a release notice for its latest use, and a
  submission is reported exactly when it takes a buffer that isn't free. If an operation's buffer is
  taken before its release, some finding names that operation and the buffer.
- A new event counts as a guessed match exactly when two or more submissions could have taken it. An
  event that's repeated or refused adds no guess.
- A completion is taken as unmatched exactly when it was matched to no submission.
- Each finding names both of its operations, and a query by tag or buffer selects exactly the
  findings that involve it. They're in order of event, and then of the predecessor's or the
  buffer's name, and none is listed twice.
- The total of findings is the number that a query with no filter selects.
- Every operation, tag and buffer that an event or a finding refers to is in the history.

These rules may pick another operation than the recorder meant, when a tag is used again or a
completion matches nothing. [Limits](#limits) has examples.

`ingest` reads and saves its input in *chunks*, which are runs of whole lines. These are proved of
each chunk:
- A chunk is accepted if its new events are the next ones, in order, and its other lines are blank,
  comments or events that the history had. It stops only at a line that's malformed, leaves a gap or
  conflicts, and its counts of lines and of repeated events are right.
- Once a chunk has been accepted, its events stay in the history. Ingesting it again changes nothing
  and adds nothing to the log.
- Accepted lines give the same history, with its results, `more` and `optional`, wherever they're
  split into chunks.
- A last line that's taken without its newline, as with `--finished`, is accepted exactly when it
  would be with one, and gives the same history.
- The lines that are saved are those of the new events, each once and in order. Replaying them
  rebuilds the same history, even if the chunk was refused partway.
- A chunk counts as ingested only after the log has accepted exactly those lines, as one record.
  Reading the log back, as every command does when it starts, is only tested.

These are proved of a whole `ingest`:
- It opens or creates the store only after it has opened a trace. Refusing a folder is only tested.
- It fails if it leaves the history with fewer events than the store's count. Reading that count,
  and that the queries then agree, are only tested.

The rest is only tested:
- **Parsing** is tested on examples, on generated submissions and results, on every byte in a name,
  and on generated mixes of comments and line ends. All that's proved is that a submission's names
  come out sorted, with no repeats.
- **What the commands print** is compared with a plain model's answers, on generated traces that are
  split and repeated, under every filter. That covers which operations and completions `history`
  lists, what `status` counts, the exit codes, the warnings and the total of findings.
- **Cutting an input into chunks,** and adding up their line numbers and counts, is tested on files
  of several chunks, and on pipes whose data arrives in random pieces.
- **An input's last line** is tested by cutting a trace at every byte, and by ingesting generated
  files again and again, with and without their last newlines. That checks that `--finished` takes
  the line, and that `ingest` otherwise exits with 0 only if it left no event out.
- **Recovery** is tested with a kill, a power loss and a failing disk at each file operation of an
  ingestion, with two commands at once, and with queries beside an ingestion that resumes.
  test/long_trace.sh kills and resumes the built program, and slow/huge.sh does that with 15 million
  events.
- **Damage** is tested by cutting a small log at every byte, and by changing each byte of it. The
  tests also ingest generated traces into logs that were cut, and compare what `ingest` and the
  queries say is lost. Checksums and the store's count of its events are checked at run time, and
  [Limits](#limits) says what they can miss.

`stet prove` checks the proofs, and `stet test --scripts` runs the tests.
