#!/bin/sh
# All the operations have one tag and are in flight at once, and only the first and the last hold
# buffers. So every completion but the last is a guess, and so is the first notice. The other
# notices would take very long if each searched the tag's operations. The last line has no newline.
. "$(dirname "$0")/helpers.sh"

pooled=$((size / 5))
awk -v pooled="$pooled" 'BEGIN {
  printf "%d submit pool buffers=first", ++n
  for (i = 2; i < pooled; i++) printf "\n%d submit pool", ++n
  printf "\n%d submit pool buffers=last", ++n
  for (i = 0; i < pooled; i++) {
    printf "\n%d complete pool", ++n
    printf "\n%d release pool", ++n
  }
}' > trace

warning="ring-audit: warning: $pooled guessed matches, the first at event $((pooled + 1)) (tag pool)"
expect_exit 4 ingest store trace
expect_last_message "$warning"
expect_exit 0 ingest --finished store trace
expect_same "$(count store events)" $((3 * pooled))
expect_same "$(count store 'guessed matches')" "$pooled"
expect_same "$("$PROGRAM" findings store 2>&1)" "$warning"
