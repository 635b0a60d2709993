#!/bin/sh
# Many optional steps fail, and only the one failure that matters is reported.
. "$(dirname "$0")/helpers.sh"

appends=$((size / 5))
appends_trace "$appends" > trace

lost="42: ignored failure: flush@39 succeeded after write@38 failed with -5"
expect_same "$("$PROGRAM" ingest store trace trace)" "$lost"
expect_exit 1 findings store > found
expect_same "$(cat found)" "$lost"
expect_same "$(count store 'failed completions')" $((appends + 1))
expect_same "$("$PROGRAM" history store --failed | grep -c ' optional completed=')" "$appends"
