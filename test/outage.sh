#!/bin/sh
# Checks that the built program finds what examples/simulate.py put into a log. With arguments,
# it tries just the log that simulate.py makes of them.
set -eu
simulate="$(dirname "$0")/../examples/simulate.py"

expect_line() {
  grep -qE -- "$1" report || { echo "expected '$1' in:"; cat report; exit 1; }
}

expect_count() {
  [ "$(grep -cE -- "$2" report)" = "$1" ] || { echo "expected $1 of '$2' in:"; cat report; exit 1; }
}

check_outage() {
  python3 "$simulate" "$@" > log.csv
  "$PROGRAM" log.csv > report

  # The server fell twice, and the second time was the work of version 4.1.
  expect_count 2 '^  D[0-9]+  '
  expect_line '^  D1  09:01:00\.'
  expect_count 1 'began to bring'
  expect_line '^  D2 at 09:01:32\.'
  expect_count 1 'were from crowd'
  expect_line 'were from crowd C1 \([0-9,]+ devices on 4\.1\)'
  expect_count 0 '^  C[0-9]+  .* 4\.2'

  expect_line 'never spread out: 3\.9, 4\.1$'
  expect_line 'waits [12](\.0[12])?s, growing x2 each time, up to 16s'

  # Every attempt was counted.
  attempts=$(sed -n 's/.*episodes, with \(.*\) attempts/\1/p' report | tr -d ,)
  [ "$attempts" = "$(grep -c ,attempt, log.csv)" ]
  [ "$attempts" = "$("$PROGRAM" log.csv --episodes | awk -F, '{ sum += $5 } END { print sum }')" ]

  # Replayed as logged, all of version 4.1 comes back at once, as it did. With jitter it doesn't.
  "$PROGRAM" log.csv --replay D1 --down 20s --backoff 4.1=1s..30s > replay
  grep -q '^In the log, D2 came after a peak of' replay
  tr -d , < replay | awk '
    $1 == "4.1" { devices = $2; peak[++tables] = $4; half_in[tables] = $5 }
    END { exit !(peak[1] == devices && half_in[1] ~ /^3[12]/ && peak[2] * 5 < devices) }
  ' || { echo "version 4.1 isn't as expected in:"; cat replay; exit 1; }

  # The order of the rows makes no difference.
  (head -n 1 log.csv; tail -n +2 log.csv | sort -r) | "$PROGRAM" | diff report -

  # Nor does an overlap between two exports.
  awk -F, '{ print } $1 >= "2027-01-08T09:01:00" && $1 < "2027-01-08T09:01:05"' log.csv |
    "$PROGRAM" | diff report -

  # Nor does a stretch that takes in the whole log.
  "$PROGRAM" log.csv --from 2027-01-08T09:00:00Z --until 2027-01-09T00:00:00Z | diff report -

  # A stretch that ends before the second fault has only the first, and the whole log's notice.
  "$PROGRAM" log.csv --until 2027-01-08T09:01:32Z > stretch
  [ "$(grep -cE '^  D[0-9]+  ' stretch)" = 1 ]
  [ "$(sed -n 3p stretch)" = "$(sed -n 3p report)" ]

  # An export that begins five seconds before the first fault still blames only the second.
  awk -F, 'NR == 1 || $1 >= "2027-01-08T09:00:55"' log.csv | "$PROGRAM" > report
  expect_count 1 'began to bring'
  expect_line '^  D2 at 09:01:32\.'

  # --from gives that same report, but for how many devices show lateness.
  "$PROGRAM" log.csv --from 2027-01-08T09:00:55Z | diff -I '^Disconnect rows are ignored' report -
}

if [ $# -gt 0 ]; then
  check_outage "$@"
  exit
fi

check_outage 2000
check_outage 2000 --no-disconnects
check_outage 30000
check_outage 30000 --no-disconnects

check_outage 2000 --late-disconnects
expect_line '^Disconnect rows are ignored, since they came late for 1,322 devices\.$'
expect_line '^  1,994  recovered$'

# A server that's never back takes the most attempts that a replay can have, a thousand a device.
"$PROGRAM" log.csv --replay D1 --down 24h > report
expect_line '^  all +1,999 +1,999,000 +0 +never +never +never +1,999$'
