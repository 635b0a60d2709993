#!/bin/sh
# One operation has so many predecessors that its line is longer than a chunk.
. "$(dirname "$0")/helpers.sh"

barrier_trace "$size" | expect_exit 0 ingest store - > /dev/null
expect_last_message "ring-audit: the store has $((size - 1)) findings in all"
expect_same "$(count store findings)" $((size - 1))
