#!/bin/sh
# Tests the output and exit codes of the built program, $PROGRAM. It runs in an empty folder.
set -eu

# Runs a command, saves what it prints in the files out and err, and checks its exit code.
expect_exit() {
  expected_code=$1
  shift
  code=0
  "$@" > out 2> err || code=$?
  if [ "$code" != "$expected_code" ]; then
    echo "$*: expected exit code $expected_code, but got $code: $(cat err)"
    exit 1
  fi
}

expect_text() {
  grep -qF -- "$2" "$1" || { echo "expected '$2' in $1, but got: $(cat "$1")"; exit 1; }
}

cat > log.csv <<END
time,device,event,version,trigger
2027-01-08T09:00:00Z,ann,disconnect,,
2027-01-08T09:00:01Z,ann,attempt,4.1,auto
END
expect_exit 0 "$PROGRAM" log.csv
expect_text out '2 events from 1 device'

echo '2027-01-08T09:00:02Z,ann,ping,,' >> log.csv
expect_exit 1 "$PROGRAM" log.csv
expect_text err 'line 4'

cat > late.csv <<END
time,device,event,version,trigger
2027-01-08T09:00:00Z,ann,disconnect,,
2027-01-08T09:00:00Z,bob,disconnect,,
2027-01-08T09:00:01Z,ann,heartbeat,,
2027-01-08T09:00:01Z,bob,heartbeat,,
END
expect_exit 0 "$PROGRAM" late.csv --crowd 2 --episodes
expect_text err 'Disconnect rows are ignored'

# If the user can't be told that, there are no episodes either.
expect_exit 3 sh -c '"$PROGRAM" late.csv --crowd 2 --episodes 2> /dev/full'
[ ! -s out ]

# The same goes for a replay.
for device in ann bob; do
  echo "2027-01-08T09:00:30Z,$device,attempt,4.1,auto"
  echo "2027-01-08T09:00:32Z,$device,attempt,4.1,auto"
done >> late.csv
expect_exit 0 "$PROGRAM" late.csv --crowd 2 --replay D1 --down 1s
expect_exit 3 sh -c '"$PROGRAM" late.csv --crowd 2 --replay D1 --down 1s 2> /dev/full'
[ ! -s out ]

expect_exit 2 "$PROGRAM" missing
expect_text err 'no such file or folder'

expect_exit 0 "$PROGRAM" --help
expect_text out usage
