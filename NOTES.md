# Notes

## Open questions
The spec is a short brief, so these were decided without its owner.

- **What is the trace format?** The spec gives none, so README.md defines one. Its events are
  numbered from 1, because nothing else tells a chunk that is ingested twice from a program that
  did the same thing twice.
- **What does "split across runs" mean?** It's read as runs of the auditor. A store holds one
  trace, so a recorder that restarts must go on numbering, or be given a new store.
- **May a tag be used again?** Yes, since ring tags are often addresses. Completions and release
  notices then go to the oldest operation that waits for one, and a dependency means the newest
  operation with that tag. That's a guess, and in these cases a wrong one gets no warning. Should
  they get one, or should a tag that's still in use be refused?
  - Two are in flight with one tag. `submit a; submit b after=a; submit a; complete a; complete b`
    has no finding, even if it was the second `a` that completed.
  - The recorder drops a completion or a notice. Each later one with that tag then goes to the
    operation before its own, for the rest of the trace.
  - `after` names an operation that's still to come. In
    `submit b after=a; submit a; complete b; complete a`, `b` is reported. If those four repeat,
    the second `b` isn't, since its `after` means the first `a`.
- **Is every buffer a zero-copy buffer?** Yes: the spec frees a buffer only by a release notice. A
  recorder leaves other buffers out, or writes the notice itself when the operation completes.
- **Is a completion or a release notice that matches nothing a finding?** No, since a finding names
  two operations. It's kept in the history and counted.
- **Should a store with no `event-count` be refused?** It isn't, since a power loss or an older
  version can leave a whole store without one. But so can an interrupted copy, which then reads as
  a shorter trace with no warning (see the last rule below).
- **Should a last line with no newline fail the `ingest`?** It doesn't, since the file may still be
  growing. `ingest` warns and exits with 0. If the file was finished, that event is never audited,
  and `findings` can exit with 0 though the line held one.

## Rules that must always hold
1. A completion is matched to at most one submission, which has its tag, and no submission is
   completed twice.
2. An operation is reported as early exactly when one of its declared predecessors has no earlier
   completion.
3. A buffer is free only after a release notice for its latest use, and each submission of a buffer
   that isn't free is reported.
4. A finding always names both operations involved.
5. Ingesting the same chunk twice leaves the history unchanged.
6. A crash loses nothing that was reported as ingested, and running the same command again ends
   with the history that one undisturbed run would have made.

## Other rules
- An operation's predecessors and buffers are sorted by name, and a name given twice counts once.
- An operation with several incomplete predecessors has a finding for each.
- Findings are listed once each, by event, and one event's by the predecessor's or buffer's name.
- Only declared predecessors count, and not theirs in turn. A predecessor's completion counts even
  if it matched no submission.
- A release notice may come before its operation's completion.
- `history` lists operations in the order they were first mentioned, or with `--buffer`, submitted.
- With both `--tag` and `--buffer`, a result has to match both. Giving either twice is refused.
- A query beside an `ingest` answers for the trace up to the end of some chunk. If an `ingest` moves
  the log as it starts, the query reads it again, and gives up with 2 only after 20 tries.
- A store whose log is damaged is refused by every command, and the trace has to go in a new one.
  So is a log that's cut inside the part that an `ingest` moved, as one does after a crash and
  sometimes after a clean run.
- Any other cut, or damage that runs from the last chunk to the log's end, is a lost end. That's
  noticed by the store's file `event-count`, which is raised after each chunk is saved. `findings`,
  `history` and `status` then refuse the store, and say which events are lost. `ingest` doesn't
  refuse it, and takes the trace again from the first that's lost. To query what's left, remove
  `event-count`.
- A lost end is **not** noticed if `event-count` is missing, is damaged, or counts no more events
  than are left. The store then reads as a shorter trace, with no warning. So check a copy by its
  `status`, since one that was interrupted may not have reached that file. The count can also lag
  after a crash, and a store from before there was one has none. The next `ingest` of any line
  raises it to what the log then has.
