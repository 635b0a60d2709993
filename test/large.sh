#!/bin/sh
# Runs the built program, $PROGRAM, on a long trace, kills it partway and resumes it. It also tries
# a line that's longer than a chunk, many operations with one tag, many completions of one
# operation, and many optional operations. It runs in an empty folder.
set -eu

# This is modest, because a development build checks all of an IdMap at each addition to it.
# slow/huge.sh runs the same test at full size.
sends=${SENDS:-50000}

expect_same() {
  [ "$1" = "$2" ] || { echo "expected '$2', but got '$1'"; exit 1; }
}

count() { "$PROGRAM" status "$1" | sed -n "s/^$2: //p"; }

# `findings` exits with 1 when it lists any.
findings() {
  code=0
  "$PROGRAM" findings "$@" > found || code=$?
  expect_same "$code" 1
}

# The sends take turns with 64 buffers. Each 1,000th waits for a flush that never completes, and
# each 5,000th gets no release notice. The findings are written down as they're made.
awk -v sends="$sends" 'BEGIN {
  for (i = 0; i < sends; i++) {
    page = "page-" i % 64
    early = i % 1000 == 0
    printf "%d submit send-%d after=%s buffers=%s\n", ++n, i, early ? "flush" : "send-" (i - 1), page
    label = "send-" i "@" n
    if (holder[page]) {
      print n ": buffer reuse: " label " took " page " before " holder[page] " released it" > "expected"
    }

    printf "%d complete send-%d\n", ++n, i
    if (early) print n ": early completion: " label " completed before flush@?" > "expected"
    holder[page] = i % 5000 == 0 ? label : ""
    if (!holder[page]) printf "%d release send-%d\n", ++n, i
  }
}' > trace
events=$(($(wc -l < trace)))

# The first run is fed part of the trace through a pipe that stays open, and is killed as it works.
mkfifo pipe
"$PROGRAM" ingest store pipe > /dev/null &
auditor=$!
exec 3> pipe
head -n "$sends" trace >&3
kill -9 "$auditor"
wait "$auditor" || true
exec 3>&-

saved=$(count store events)
[ "$saved" -gt 0 ] && [ "$saved" -lt "$events" ] || { echo "$saved events were saved"; exit 1; }

# The later runs get the whole trace in several files, twice.
split -l "$sends" trace part.
"$PROGRAM" ingest store part.* > /dev/null
expect_same "$("$PROGRAM" ingest store trace)" ""
expect_same "$(count store events)" "$events"

findings store
cmp found expected
findings store --buffer page-8
grep ' page-8 ' expected | cmp - found
findings store --tag send-5000
grep ' send-5000@' expected | cmp - found
expect_same "$("$PROGRAM" history store --tag send-1)" \
  "send-1@3 after=send-0@1 buffers=page-1 completed=4 released=5"

# A copy whose log was cut short is refused, until the trace has been ingested again.
cp -R store copy
log=$(ls -S copy/trace.[01] | head -n 1)
head -c $(($(wc -c < "$log") / 3)) "$log" > start
mv start "$log"
code=0
"$PROGRAM" status copy 2> message || code=$?
expect_same "$code" 2
grep -q "has lost events [0-9]* to $events," message
"$PROGRAM" ingest copy trace > /dev/null
findings copy
cmp found expected

# One operation with as many predecessors as there were sends, each in a field of its own.
awk -v sends="$sends" 'BEGIN {
  printf "1 submit barrier"
  for (i = 0; i < sends; i++) printf " after=journal-write-%d", i
  print "\n2 complete journal-write-7\n3 complete barrier"
}' | "$PROGRAM" ingest wide - > /dev/null 2> message
expect_same "$(count wide findings)" $((sends - 1))
expect_same "$(tail -n 1 message)" "ring-audit: the store has $((sends - 1)) findings in all"

# All the operations have one tag and are in flight at once, and only the first and the last hold
# buffers. So every completion but the last is a guess, and so is the first notice. The other
# notices would take very long if each searched the tag's operations. The last line has no newline.
pooled=$((sends / 5))
awk -v pooled="$pooled" 'BEGIN {
  printf "%d submit pool buffers=first", ++n
  for (i = 2; i < pooled; i++) printf "\n%d submit pool", ++n
  printf "\n%d submit pool buffers=last", ++n
  for (i = 0; i < pooled; i++) {
    printf "\n%d complete pool", ++n
    printf "\n%d release pool", ++n
  }
}' > pool
warning="ring-audit: warning: $pooled guessed matches, the first at event $((pooled + 1)) (tag pool)"
code=0
"$PROGRAM" ingest one-tag pool 2> message || code=$?
expect_same "$code" 4
expect_same "$(tail -n 1 message)" "$warning"
"$PROGRAM" ingest --finished one-tag pool 2> /dev/null
expect_same "$(count one-tag events)" $((3 * pooled))
expect_same "$(count one-tag 'guessed matches')" "$pooled"
expect_same "$("$PROGRAM" findings one-tag 2>&1)" "$warning"

# 64 multishot receives share 100,000 deliveries, and are all still running.
awk 'BEGIN {
  for (i = 0; i < 64; i++) printf "%d submit recv-%d\n", ++n, i
  for (i = 0; i < 100000; i++) printf "%d complete recv-%d result=512 more\n", ++n, i % 64
}' | "$PROGRAM" ingest receives -
expect_same "$(count receives 'in flight')" 64
expect_same "$(count receives 'unmatched completions')" 0

# One operation has 10,000 predecessors and a million completions, and only the last fails. This
# would take very long if each completion, or its repeat, looked at the others or the predecessors.
awk 'BEGIN {
  printf "1 submit recv"
  for (i = 0; i < 10000; i++) printf " after=open-%d", i
  for (n = 2; n <= 1000000; n++) printf "\n%d complete recv result=%d more", n, n
  print "\n1000001 complete recv result=-105"
}' > multishot
expect_same $(($("$PROGRAM" ingest one-operation multishot multishot | wc -l))) 10000
expect_same "$(count one-operation 'in flight')" 0
expect_same "$(count one-operation 'failed completions')" 1
awk 'BEGIN {
  printf "completed="
  for (n = 2; n <= 1000000; n++) printf "%d,", n
  printf "1000001 results="
  for (n = 2; n <= 1000000; n++) printf "%d,", n
  print "-105"
}' > expected
"$PROGRAM" history one-operation --failed | cut -d ' ' -f 3- | cmp - expected

# Each append's reservation is optional and fails, and only the write of the 7th is lost.
appends=$((sends / 5))
awk -v appends="$appends" 'BEGIN {
  for (i = 1; i <= appends; i++) {
    printf "%d submit reserve optional\n", ++n
    printf "%d submit write after=reserve\n", ++n
    printf "%d submit flush after=write,reserve\n", ++n
    printf "%d complete reserve result=-95\n", ++n
    printf "%d complete write result=%d\n", ++n, i == 7 ? -5 : 4096
    printf "%d complete flush result=0\n", ++n
  }
}' > appends
lost="42: ignored failure: flush@39 succeeded after write@38 failed with -5"
expect_same "$("$PROGRAM" ingest best-effort appends appends)" "$lost"
findings best-effort
expect_same "$(cat found)" "$lost"
expect_same "$(count best-effort 'failed completions')" $((appends + 1))
expect_same "$("$PROGRAM" history best-effort --failed | grep -c ' optional completed=')" "$appends"

# Output that can't be written is a failure like any other.
if [ -w /dev/full ]; then
  for command in findings history status; do
    code=0
    "$PROGRAM" "$command" wide > /dev/full || code=$?
    expect_same "$code" 2
  done

  # The finding's event is saved all the same, so only the total tells the next run's user of it.
  head -n 42 appends > start
  code=0
  "$PROGRAM" ingest unprinted start > /dev/full || code=$?
  expect_same "$code" 2
  expect_same "$("$PROGRAM" ingest unprinted start 2> message)" ""
  expect_same "$(tail -n 1 message)" "ring-audit: the store has 1 finding in all"
fi
