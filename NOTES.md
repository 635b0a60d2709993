# Notes

## Rules that must always hold
1. A completion is matched to at most one submission, which has its tag, and never to one that has
   ended. A submission ends with its first completion that has no `more`.
2. An operation is reported as early exactly when one of its declared predecessors, optional or not,
   has no completion before the operation's first, whatever their results.
3. An ignored failure is reported exactly when an operation's first completion succeeded and a
   declared predecessor's first completion had already failed, unless that predecessor was
   submitted as `optional`.
4. A buffer is free only after a release notice for its latest use, and each submission of a buffer
   that isn't free is reported.
5. A finding always names both operations involved.
6. A trace gives the same history, findings, counts and warnings however it was split, repeated or
   resumed, and with `--finished`, whether or not its files have their last newlines. So ingesting
   the same chunk twice changes nothing.
7. A crash loses nothing that was reported as ingested, and the same command can then be run again
   to finish the job.
8. When `ingest` exits with 0, every event in its inputs is in the store, and the queries don't
   refuse the store for lost events.
9. An event is counted as a guessed match exactly when more than one submission could have taken it.
10. `findings` warns of unmatched completions exactly when `status` counts any.
11. The total that `ingest` gives is the number of lines that an unfiltered `findings` then prints.

## Other rules
These are the ones that neither SPEC.md nor README.md gives.

### Traces
- A result is a number, so `-005` repeats `-5`, and `-0` is 0 and succeeded. `+5` is malformed.
- Blank space is spaces, tabs, form feeds and carriage returns. So a carriage return before a
  comment's `#` is harmless, and two comments with only one between them are a malformed line.
- An operation's predecessors and buffers are sorted by name, and a name given twice counts once.
- A release notice may come before its operation's completion.
- Without `--finished`, a last line with no newline is left even if the store has its event.

### Queries
- What's listed has to match all of `--tag`, `--buffer` and `--failed` that are given. A second
  `--tag` or `--buffer` is refused, and so is `--failed` in any command but `history`.
- `history` lists operations in the order they were first mentioned, or with `--buffer`, submitted.
- An unmatched completion's operation isn't in flight, though `history` shows any `more` on it.
- `findings` gives its warnings before anything else, so they come even for an unknown name, and
  when the output is cut short. Their counts are in plain digits, as in `status`.
- A query beside an `ingest` answers for the trace up to the end of some chunk. If an `ingest` moves
  the log as it starts, the query reads it again, and gives up with 2 only after 20 tries.

### Stores
- `ingest` opens its first trace before the store, but reads it only afterwards, since a pipe may be
  idle. So a store is still made if only the read fails, or if `-` is redirected from a folder.
- A cut counts as damage if it's inside the part of the log that an `ingest` moved, as one does
  after a crash and sometimes after a clean run. Any other cut is a lost end, and so is damage that
  runs from the last chunk to the log's end.
- To query what's left of a store that has lost events, remove `event-count`.
- An `ingest` that leaves events lost names them last, even after a refused line or a trace that
  can't be read. If the log itself can't be written, it says only that.
- `ingest` reads the log just once, as it starts, so a cut that's made while it runs may be noticed
  only by the next command.
- `event-count` is raised after each chunk is saved, so it can lag after a crash, and a power loss
  or an older version can leave a whole store without one. The next `ingest` of any line raises it
  to what the log then has.
