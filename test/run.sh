#!/bin/sh
# Tests the output and exit codes of the built program, $PROGRAM. It runs in an empty folder.
set -eu

# Runs a command, saves what it prints in the files out and err, and checks its exit code.
expect_exit() {
  expected_code=$1
  shift
  code=0
  "$@" > out 2> err || code=$?
  if [ "$code" != "$expected_code" ]; then
    echo "$*: expected exit code $expected_code, but got $code: $(cat err)"
    exit 1
  fi
}

expect_text() {
  grep -qF -- "$2" "$1" || { echo "expected '$2' in $1, but got: $(cat "$1")"; exit 1; }
}

cat > counters <<END
pier,off_reliability,on_reliability
A,1,1
B,2,1
END

cat > counts <<END
trip,capacity,pier,off,on,head_count,km_to_next
t,60,A,0,50,,2
t,60,B,44,0,,
END

expect_exit 0 "$PROGRAM" correct counts counters
expect_text out 't,60,A,0,46,,2,46,0,-4,46'
expect_text out 't,60,B,46,0,,,0,2,0,0'

expect_exit 0 "$PROGRAM" compare counts counters
expect_text out 'Old:  busiest A - B with 50, crowded, 100 passenger-km'
expect_text out 't  crowded (50 of 60)  ->  comfortable (46 of 60)'

expect_exit 2 "$PROGRAM" correct missing counters
expect_text err 'no such file or folder'

expect_exit 0 "$PROGRAM" --help
expect_text out usage
