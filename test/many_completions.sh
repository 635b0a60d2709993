#!/bin/sh
# One operation has 10,000 predecessors and a million completions, and only the last fails. This
# would take very long if each completion, or its repeat, looked at the others or the predecessors.
. "$(dirname "$0")/helpers.sh"

awk 'BEGIN {
  printf "1 submit recv"
  for (i = 0; i < 10000; i++) printf " after=open-%d", i
  for (n = 2; n <= 1000000; n++) printf "\n%d complete recv result=%d more", n, n
  print "\n1000001 complete recv result=-105"
}' > trace

expect_same $(($("$PROGRAM" ingest store trace trace | wc -l))) 10000
expect_same "$(count store 'in flight')" 0
expect_same "$(count store 'failed completions')" 1

awk 'BEGIN {
  printf "completed="
  for (n = 2; n <= 1000000; n++) printf "%d,", n
  printf "1000001 results="
  for (n = 2; n <= 1000000; n++) printf "%d,", n
  print "-105"
}' > expected
"$PROGRAM" history store --failed | cut -d ' ' -f 3- | cmp - expected
