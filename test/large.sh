#!/bin/sh
# Runs the built program, $PROGRAM, on very long chains and on many meters.
set -eu

expect_line() {
  grep -qxF -- "$1" out || { echo "expected '$1', but the output ends:"; tail out; exit 1; }
}

# Two chains of half a million placeholders are saved. Then one is read, and the other is dropped.
"$PROGRAM" init deep --depth-limit 9223372036854775807
awk 'BEGIN {
  print "install ann north 0"
  for (n = 1; n <= 500000; n++) print "update ann " n
}' | "$PROGRAM" run deep > out
expect_line 'committed 500001'
printf 'report\nread usage ann\nreset north\nreport\n' | "$PROGRAM" run deep > out
expect_line 'longest chain: 500000'
expect_line 'usage ann 500000 (evaluated 500000)'
expect_line '  made unnecessary: 500000'

# Each of 100,000 meters is updated five times, which takes the journal through several snapshots.
"$PROGRAM" init wide
awk 'BEGIN {
  for (m = 0; m < 100000; m++) print "install m" m " p" m % 100 " 0"
  for (n = 1; n <= 5; n++) for (m = 0; m < 100000; m++) print "update m" m " " n * 3
}' | "$PROGRAM" run wide > out
expect_line 'committed 600000'
printf 'report\nread usage m7\nread total p7\n' | "$PROGRAM" run wide > out
expect_line 'longest chain: 100'
expect_line 'usage m7 15 (evaluated 5)'
expect_line 'total p7 15000 (evaluated 100)'
