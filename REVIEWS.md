# Reviews
Each review describes the commit that it names. The owner has since settled gap 1 as built, and
decided 2, 3, 10, 12 and 13 as README.md now says.

## 2027-01-07, of commit 7f1e15a
**No bug found.**

### What was tried, on the built program
- **The rules.** About 5,500 random traces matched a model that was written for this review, in what
  all four commands print. They had reused tags, `optional`, `more`, extreme results, odd names and
  CRLF, and came in overlapping pieces. The 24 given cases pass.
- **Odd input.** Malformed numbers and fields, a byte order mark, NUL bytes, pipes, links, the
  program's own output, and a trace that's replaced or emptied while it's read.
- **Crashes.** About 750 rounds of killing one or two ingestions, with queries beside them. Each
  store resumed to the same history, and no query failed or went backwards.
- **The store.** Cut short, removed, replaced or emptied during an ingestion, and with no room to
  grow. Each lost event or failed write brought an error, except as in 7 below.
- **Size.** 15 million events (10 seconds and 1.9 GB), a 4.6 GB log, a 1.1 GB line, a million
  predecessors of one operation, and a million operations under one tag. Nothing was unduly slow.

### For the owner to decide
Each of these follows README.md and NOTES.md, but could hurt a user. A `;` separates events, which
are numbered from 1. In 2 to 7, `findings` prints nothing, gives no warning and exits with 0.

1. **An operation can still be reported on an optional one's account.**
   `submit reserve optional; submit write after=reserve; complete write result=0` gives
   `3: early completion: write@2 completed before reserve@1`. The ticket says that such operations
   "aren't reported on its account", and SPEC.md says "exactly when". If writes don't wait for their
   reservations, the flood of findings that the ticket complains of remains. This is the open
   question in NOTES.md.
2. **Completions that match nothing bring no warning.** If a recorder writes tags in two ways, as in
   `submit 0x10; submit 0x20 after=0x10; complete 32; complete 16`, no dependency is checked and the
   trace passes as clean. Only the counts in `status` show it. Should `findings` warn, as it does of
   guessed matches?
3. **A stray completion hides a failure.** In
   `submit w; complete w result=-5; complete w result=0; submit f after=w; complete f result=0`,
   event 3 matches nothing, and `after=w` then means it and not the failed write. Without event 3,
   the ignored failure is reported. A recorder that writes a zero-copy notice as `complete` would
   make this trace.
4. **An `after` that names a later operation is checked only until its tag has been used.** In
   `submit b after=a; submit a; complete a; complete b; submit b after=a; submit a; complete b;
   complete a`, the second `b` is early, but is taken to depend on the first `a`. No guess is
   counted.
5. **A predecessor's later failure is never reported,** even if it comes before the success:
   `submit w; submit f after=w; complete w result=512 more; complete w result=-5;
   complete f result=0`.
6. **An optional step in a chain hides an ordinary failure before it.** In
   `submit w; submit r after=w optional; submit f after=r; complete w result=-5;
   complete r result=-125; complete f result=0`, the write is lost and the flush succeeds. The
   recorder has to name `w` in the flush's `after` too, and README.md doesn't warn of that.
7. **A cut log with no `event-count` reads as a shorter trace.** A store of 300,002 events, whose
   last had a finding, was cut to 5 MB and lost that file, as an interrupted copy might. It then
   read as 103,052 clean events. With the file, it was refused.
8. **The first of a chain under one tag depends on itself.** `submit log after=log; complete log`
   gives `2: early completion: log@1 completed before log@1`, which names one operation twice. Later
   ones depend on the one before, so a recorder has to leave `after` off the first.

## 2027-01-07, a second review, of commit e2c671c
**No bug found.** This one looked where the first didn't.

### What was tried, on the built program
- **Power loss.** 3,000 stores were rebuilt from an ingestion's recorded writes and syncs, with a
  random choice of the sectors that weren't synced. They came three in a row, so some fell during a
  recovery. None lost what was reported as ingested, and each series resumed to the same history.
- **Failing system calls.** About 3,900 runs had an I/O error, a full disk, an interruption or a
  kill at one file operation, reads included. They used new, clean, killed and recovered stores.
  None lost a reported event or gave a wrong answer.
- **Damage by the sector,** zeroed, dropped or doubled. Each store was refused, or lost only a chunk
  that had never been reported as ingested.
- **Older versions.** 300 stores were each written in turn by the last three versions and this one,
  and answered as if this one had written it all. On 3 million events, memory is the same as before
  `optional`, and times are close (ingestion 1.6 seconds in both, `findings` 1.3 against 1.1).
- **Streams.** Closed and non-blocking standard streams, a terminal, a socket that's reset, a reader
  that stalls, a pipe that's idle for 70 seconds, a file that grows while it's read, and signals.
- **Names.** Odd paths for the store, tags that look like options, and traces named `trace.0` and
  `trace.1` in a new store's folder, which were refused and left unharmed.
- **Shapes of work.** 20,000 files in one `ingest`, 1,500 runs on one store, pipes, 2 million
  findings, and a million tags that are addresses or differ only in the middle. None was slow.

### For the owner to decide
These go on from the list above. None breaks a rule of README.md or NOTES.md. They use this trace,
whose last event is an ignored failure:

    1 submit w
    2 submit f after=w
    3 complete w result=-5
    4 complete f result=0

9. **`findings` doesn't know that an ingestion stopped short.** Without the last newline, `ingest`
   exits with 4, and without line 3 it exits with 3. In both cases `findings` then prints nothing,
   gives no warning and exits with 0. Whoever sees only the query takes the trace for clean.
10. **`ingest` may never print a finding.** If it's killed just after it writes the chunk, or its
    output can't be written, running it again says `0 new events, 4 already ingested` and exits with
    0. Only `findings` shows event 4. Should `ingest` end by saying how many findings the store has?
11. **A wrong `--finished` can't be undone.** If the file is cut after `4 complete f`,
    `ingest --finished` and `findings` both exit with 0 and report nothing. The whole file is then
    refused with `event 4 differs`, so the trace has to go in a new store.
12. **`ingest` doesn't say that a store has lost events.** With events 3 and 4 cut from the log,
    ingesting lines 1 and 2 exits with 0 and mentions only a torn end. Event 5 gets
    `expected event 3, but found event 5`, as if the trace were at fault. A different event 3, with
    `result=0`, is accepted along with event 4, and `findings` then passes the store as clean.
13. **A comment can swallow events.** If one file ends in `# end of run 1` with no newline, and the
    next holds only event 4, `cat one two | ring-audit ingest STORE - --finished` leaves that event
    out and exits with 0. A later event would show the gap. A trace that begins with a comment and
    ends its lines with a carriage return alone is all one comment: 0 events, and exit code 0.
14. **An older version calls a sound store damaged.** Given a store with an `optional` submission,
    the version before that word says `this store is damaged, so ingest the trace into a new one`.
    It changes nothing, but a user who believes it may delete the store. No page covers this.
