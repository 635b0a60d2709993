#!/bin/sh
# Output that can't be written is a failure like any other.
. "$(dirname "$0")/helpers.sh"

if [ ! -w /dev/full ]; then
  echo "there's no /dev/full to write to" > "${SKIP_FILE:-/dev/stderr}"
  exit 0
fi

barrier_trace "$size" | expect_exit 0 ingest wide - > /dev/null
for command in findings history status; do
  expect_exit 2 "$command" wide > /dev/full
done

# The finding's event is saved all the same, so only the total tells the next run's user of it.
appends_trace 7 > trace
expect_exit 2 ingest unprinted trace > /dev/full
expect_exit 0 ingest unprinted trace > printed
expect_same "$(cat printed)" ""
expect_last_message "ring-audit: the store has 1 finding in all"
