# Reviews

## 2027-01-07, of commit 7f1e15a
**No bug found.**

### What was tried, on the built program
- **The rules.** About 5,500 random traces matched a model that was written for this review, in what
  all four commands print. They had reused tags, `optional`, `more`, extreme results, odd names and
  CRLF, and came in overlapping pieces. The 24 given cases pass.
- **Odd input.** Malformed numbers and fields, a byte order mark, NUL bytes, pipes, links, the
  program's own output, and a trace that's replaced or emptied while it's read.
- **Crashes.** About 750 rounds of killing one or two ingestions, with queries beside them. Each
  store resumed to the same history, and no query failed or went backwards.
- **The store.** Cut short, removed, replaced or emptied during an ingestion, and with no room to
  grow. Each lost event or failed write brought an error, except as in 7 below.
- **Size.** 15 million events (10 seconds and 1.9 GB), a 4.6 GB log, a 1.1 GB line, a million
  predecessors of one operation, and a million operations under one tag. Nothing was unduly slow.

### For the owner to decide
Each of these follows README.md and NOTES.md, but could hurt a user. A `;` separates events, which
are numbered from 1. In 2 to 7, `findings` prints nothing, gives no warning and exits with 0.

1. **An operation can still be reported on an optional one's account.**
   `submit reserve optional; submit write after=reserve; complete write result=0` gives
   `3: early completion: write@2 completed before reserve@1`. The ticket says that such operations
   "aren't reported on its account", and SPEC.md says "exactly when". If writes don't wait for their
   reservations, the flood of findings that the ticket complains of remains. This is the open
   question in NOTES.md.
2. **Completions that match nothing bring no warning.** If a recorder writes tags in two ways, as in
   `submit 0x10; submit 0x20 after=0x10; complete 32; complete 16`, no dependency is checked and the
   trace passes as clean. Only the counts in `status` show it. Should `findings` warn, as it does of
   guessed matches?
3. **A stray completion hides a failure.** In
   `submit w; complete w result=-5; complete w result=0; submit f after=w; complete f result=0`,
   event 3 matches nothing, and `after=w` then means it and not the failed write. Without event 3,
   the ignored failure is reported. A recorder that writes a zero-copy notice as `complete` would
   make this trace.
4. **An `after` that names a later operation is checked only until its tag has been used.** In
   `submit b after=a; submit a; complete a; complete b; submit b after=a; submit a; complete b;
   complete a`, the second `b` is early, but is taken to depend on the first `a`. No guess is
   counted.
5. **A predecessor's later failure is never reported,** even if it comes before the success:
   `submit w; submit f after=w; complete w result=512 more; complete w result=-5;
   complete f result=0`.
6. **An optional step in a chain hides an ordinary failure before it.** In
   `submit w; submit r after=w optional; submit f after=r; complete w result=-5;
   complete r result=-125; complete f result=0`, the write is lost and the flush succeeds. The
   recorder has to name `w` in the flush's `after` too, and README.md doesn't warn of that.
7. **A cut log with no `event-count` reads as a shorter trace.** A store of 300,002 events, whose
   last had a finding, was cut to 5 MB and lost that file, as an interrupted copy might. It then
   read as 103,052 clean events. With the file, it was refused.
8. **The first of a chain under one tag depends on itself.** `submit log after=log; complete log`
   gives `2: early completion: log@1 completed before log@1`, which names one operation twice. Later
   ones depend on the one before, so a recorder has to leave `after` off the first.
