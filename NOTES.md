# Notes

## Open questions
None.

## Rules that must always hold
1. A completion is matched to at most one submission, which has its tag, and never to one that has
   ended. A submission ends with its first completion that has no `more`.
2. An operation is reported as early exactly when one of its declared predecessors has no completion
   before the operation's first, whatever their results, and even if that one is optional.
3. A buffer is free only after a release notice for its latest use, and each submission of a buffer
   that isn't free is reported, even if either operation is optional.
4. A finding always names both operations involved.
5. Ingesting the same chunk twice leaves the history unchanged.
6. A crash loses nothing that was reported as ingested, and running the same command again ends
   with the history that one undisturbed run would have made.
7. When `ingest` exits with 0, every event in its inputs is in the store.
8. With `--finished`, a file gives the same history with or without its last newline, however often
   it's ingested.
9. An event is counted as a guessed match exactly when more than one submission could have taken
   it, however the trace was split or repeated.
10. An ignored failure is reported exactly when an operation's first completion succeeded and a
    declared predecessor's first completion had already failed, unless that predecessor was
    submitted as `optional`. It names both.
11. Results, `more` and `optional` give the same answers however the trace was split, repeated or
    resumed.
12. `findings` warns of unmatched completions exactly when `status` counts any, however the trace
    was split, repeated or resumed.
13. `ingest` never exits with 0 on a store that queries would then refuse for lost events.
14. The total that `ingest` gives is the number of lines that an unfiltered `findings` then prints.

## Other rules
- The trace format is the one in README.md. Its events are numbered from 1, because nothing else
  tells a chunk that is ingested twice from a program that did the same thing twice.
- A store holds one trace, so a recorder that restarts must go on numbering, or be given a new
  store.
- A tag may be used again, even while it's in use. Completions and release notices go to the oldest
  operation that waits for one, and a dependency means the newest operation with that tag. That may
  not be what the recorder meant:
  - Two are in flight with one tag. `submit a; submit b after=a; submit a; complete a; complete b`
    has no finding, even if it was the second `a` that completed. Event 4 is a guessed match.
  - The recorder drops a notice, or a completion that ends its operation. Each later one with that
    tag then goes to the operation before its own, for the rest of the trace. Each is a guessed
    match.
  - `after` names an operation that's still to come. In
    `submit b after=a; submit a; complete b; complete a`, `b` is reported. If those four repeat,
    the second `b` isn't, since its `after` means the first `a`. This isn't counted as a guess.
- A completion is a guessed match if two or more submissions with its tag haven't ended. A release
  notice is one if two or more still hold buffers, whether or not they've ended.
- `status` counts the guessed matches and the unmatched completions. For each kind that the store
  has, in that order, `findings` warns once, and so does an `ingest` that ends with 0, 3 or 4. The
  warnings change no exit code and no standard output. An unmatched release notice brings none.
- `findings` gives those warnings before anything else, so they come under any filter, even an
  unknown name, and when the output is cut short. Their counts are in plain digits, as in `status`.
- Every buffer is a zero-copy buffer, which only a release notice frees. A recorder leaves other
  buffers out, or writes the notice itself when the operation completes. No result frees a buffer,
  not even a failure.
- A completion or a release notice that matches nothing isn't a finding, since a finding names two
  operations. It's kept in the history and counted. Even with `more`, such a completion's operation
  isn't in flight and takes no second completion, though `history` shows the `more`.
- A result is a number, so `-005` repeats `-5`, and `-0` is 0 and succeeded. `+5` is malformed.
- `optional` marks one submission, and not its tag, so an operation with no submission never has
  it. It excuses that operation's own failure, and not a failure that it ignores. Its failures still
  count in `history --failed` and in `status`.
- Only first completions bring findings. So a predecessor that succeeds at first and fails later
  gives none, and shows only in `history --failed` and in `status`.
- With `--finished`, an input's last line is treated as if it had its newline. Otherwise a last line
  with no newline is left, later files are still read, and `ingest` warns and exits with 4, unless
  it exits with 2 or 3. That's so even if the store has the line's event, but not if the line is
  blank or a comment.
- Blank space is spaces, tabs, form feeds and carriage returns. So a carriage return before a
  comment's `#` is harmless, and two comments with only one between them are a malformed line.
- An operation's predecessors and buffers are sorted by name, and a name given twice counts once.
- An operation has a finding for each predecessor that's incomplete, and for each that isn't
  optional and whose failure it ignored.
- Findings are listed once each, by event, and one event's by the predecessor's or buffer's name,
  whatever their kind.
- Only declared predecessors count, and not theirs in turn. A predecessor's completion counts even
  if it matched no submission.
- A release notice may come before its operation's completion.
- `history` lists operations in the order they were first mentioned, or with `--buffer`, submitted.
- What's listed has to match all of `--tag`, `--buffer` and `--failed` that are given. A second
  `--tag` or `--buffer` is refused, and so is `--failed` in any command but `history`.
- A query beside an `ingest` answers for the trace up to the end of some chunk. If an `ingest` moves
  the log as it starts, the query reads it again, and gives up with 2 only after 20 tries.
- `ingest` opens its first trace before the store, but reads it only afterwards, since a pipe may be
  idle. So a store is still made if only the read fails, or if `-` is redirected from a folder.
- A store whose log is damaged is refused by every command, and the trace has to go in a new one.
  So is a log that's cut inside the part that an `ingest` moved, as one does after a crash and
  sometimes after a clean run.
- Any other cut, or damage that runs from the last chunk to the log's end, is a lost end. That's
  noticed by the store's file `event-count`, which is raised after each chunk is saved. `findings`,
  `history` and `status` then refuse the store, and say which events are lost. To query what's
  left, remove `event-count`.
- An `ingest` that leaves events lost names them last, even after a refused line or a trace that
  can't be read. It then exits with 2, so it gives none of the closing warnings. If the log itself
  can't be written, it says only that. It reads the log just once, as it starts, so a cut that's
  made while it runs may be noticed only by the next command.
- A store with no `event-count` is accepted, since a power loss or an older version can leave a
  whole store without one.
- A lost end is **not** noticed if `event-count` is missing, is damaged, or counts no more events
  than are left. The store then reads as a shorter trace, with no warning. So check a copy by its
  `status`, since one that was interrupted may not have reached that file. The count can also lag
  after a crash, and a store from before there was one has none. The next `ingest` of any line
  raises it to what the log then has.
