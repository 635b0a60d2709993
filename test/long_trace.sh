#!/bin/sh
# A long trace is ingested by a run that's killed partway, and by others that resume it. Then a copy
# of its store is cut short and mended.
. "$(dirname "$0")/helpers.sh"

# The sends take turns with 64 buffers. Each 1,000th waits for a flush that never completes, and
# each 5,000th gets no release notice. The findings are written down as they're made.
awk -v sends="$size" 'BEGIN {
  for (i = 0; i < sends; i++) {
    page = "page-" i % 64
    early = i % 1000 == 0
    printf "%d submit send-%d after=%s buffers=%s\n", ++n, i, early ? "flush" : "send-" (i - 1), page
    label = "send-" i "@" n
    if (holder[page]) {
      print n ": buffer reuse: " label " took " page " before " holder[page] " released it" > "expected"
    }

    printf "%d complete send-%d\n", ++n, i
    if (early) print n ": early completion: " label " completed before flush@?" > "expected"
    holder[page] = i % 5000 == 0 ? label : ""
    if (!holder[page]) printf "%d release send-%d\n", ++n, i
  }
}' > trace
events=$(($(wc -l < trace)))

# The first run is fed part of the trace through a pipe that stays open, and is killed as it works.
mkfifo pipe
"$PROGRAM" ingest store pipe > /dev/null &
auditor=$!
exec 3> pipe
head -n "$size" trace >&3
kill -9 "$auditor"
wait "$auditor" || true
exec 3>&-

saved=$(count store events)
[ "$saved" -gt 0 ] && [ "$saved" -lt "$events" ] || fail "$saved events were saved"

# The later runs get the whole trace in several files, twice.
split -l "$size" trace part.
"$PROGRAM" ingest store part.* > /dev/null
expect_same "$("$PROGRAM" ingest store trace)" ""
expect_same "$(count store events)" "$events"

expect_exit 1 findings store > found
cmp found expected
expect_exit 1 findings store --buffer page-8 > found
grep ' page-8 ' expected | cmp - found
expect_exit 1 findings store --tag send-5000 > found
grep ' send-5000@' expected | cmp - found
expect_same "$("$PROGRAM" history store --tag send-1)" \
  "send-1@3 after=send-0@1 buffers=page-1 completed=4 released=5"

# A copy whose log was cut short is refused, until the trace has been ingested again.
cp -R store copy
log=$(ls -S copy/trace.[01] | head -n 1)
head -c $(($(wc -c < "$log") / 3)) "$log" > cut-log
mv cut-log "$log"
expect_exit 2 status copy
grep -q "has lost events [0-9]* to $events," message
"$PROGRAM" ingest copy trace > /dev/null
expect_exit 1 findings copy > found
cmp found expected
