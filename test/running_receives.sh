#!/bin/sh
# 64 multishot receives share 100,000 deliveries, and are all still running.
. "$(dirname "$0")/helpers.sh"

awk 'BEGIN {
  for (i = 0; i < 64; i++) printf "%d submit recv-%d\n", ++n, i
  for (i = 0; i < 100000; i++) printf "%d complete recv-%d result=512 more\n", ++n, i % 64
}' | "$PROGRAM" ingest store -
expect_same "$(count store 'in flight')" 64
expect_same "$(count store 'unmatched completions')" 0
