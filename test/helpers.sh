# What the scripts in this folder share. Each of them is one trial of the built program, $PROGRAM,
# and runs in an empty folder of its own.
set -eu

# This is modest, because a development build checks all of an IdMap at each addition to it.
# slow/huge.sh runs the same trials at full size.
size=${SIZE:-50000}

fail() {
  echo "$1" >&2
  exit 1
}

expect_same() { [ "$1" = "$2" ] || fail "expected '$2', but got '$1'"; }

# expect_exit CODE ARGUMENT... runs the program, and keeps its standard error in the file `message`.
expect_exit() {
  expected_code=$1
  shift
  code=0
  "$PROGRAM" "$@" 2> message || code=$?
  [ "$code" = "$expected_code" ] || fail "$*: exit code $code, not $expected_code: $(cat message)"
}

expect_last_message() { expect_same "$(tail -n 1 message)" "$1"; }

# count STORE NAME prints one of the counts that `status` gives.
count() { "$PROGRAM" status "$1" | sed -n "s/^$2: //p"; }

# barrier_trace N prints an operation with N predecessors, each in a field of its own. It completes
# after only one of them.
barrier_trace() {
  awk -v predecessors="$1" 'BEGIN {
    printf "1 submit barrier"
    for (i = 0; i < predecessors; i++) printf " after=journal-write-%d", i
    print "\n2 complete journal-write-7\n3 complete barrier"
  }'
}

# appends_trace N prints N appends. Each one's reservation is optional and fails, and only the write
# of the 7th is lost.
appends_trace() {
  awk -v appends="$1" 'BEGIN {
    for (i = 1; i <= appends; i++) {
      printf "%d submit reserve optional\n", ++n
      printf "%d submit write after=reserve\n", ++n
      printf "%d submit flush after=write,reserve\n", ++n
      printf "%d complete reserve result=-95\n", ++n
      printf "%d complete write result=%d\n", ++n, i == 7 ? -5 : 4096
      printf "%d complete flush result=0\n", ++n
    }
  }'
}
