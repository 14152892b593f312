#!/bin/sh
# Runs the built program, $PROGRAM, on very long chains and on many meters.
set -eu

expect_line() {
  grep -qxF -- "$1" out || { echo "expected '$1', but the output ends:"; tail out; exit 1; }
}

# Two chains of half a million placeholders are saved. Then one is read, and the other is dropped.
"$PROGRAM" init deep --depth-limit 9223372036854775807
awk 'BEGIN {
  print "install ann north 0"
  for (n = 1; n <= 500000; n++) print "update ann " n
}' | "$PROGRAM" run deep > out
expect_line 'committed 500001'
cp -R deep lowered
printf 'report\nread usage ann\nreset north\nreport\n' | "$PROGRAM" run deep > out
expect_line 'longest chain: 500000'
expect_line 'usage ann 500000 (evaluated 500000)'
expect_line '  made unnecessary: 500000'

# In a copy of those two chains, a lower limit leaves just the newest placeholders.
printf 'limit 1000\nreport\nread total north\n' | "$PROGRAM" run lowered > out
expect_line '  done for the depth limit: 998000'
expect_line 'longest chain: 1000'
expect_line 'total north 500000 (evaluated 1000)'

# Each of 100,000 meters is updated five times, which takes the journal through several snapshots.
"$PROGRAM" init wide
awk 'BEGIN {
  for (m = 0; m < 100000; m++) print "install m" m " p" m % 100 " 0"
  for (n = 1; n <= 5; n++) for (m = 0; m < 100000; m++) print "update m" m " " n * 3
}' | "$PROGRAM" run wide > out
expect_line 'committed 600000'
printf 'report\nread usage m7\nread total p7\n' | "$PROGRAM" run wide > out
expect_line 'longest chain: 100'
expect_line 'usage m7 15 (evaluated 5)'
expect_line 'total p7 15000 (evaluated 100)'

# Two years of monthly periods are closed for 20,000 meters, and then read and forgotten.
"$PROGRAM" init years
awk 'BEGIN { for (m = 0; m < 20000; m++) print "install m" m " p" m % 2000 " 0" }' |
  "$PROGRAM" run years > out
size_at_first=$(wc -c < years/journal)
awk 'BEGIN {
  for (n = 1; n <= 24; n++) {
    for (m = 0; m < 20000; m++) print "update m" m " " n * n
    for (p = 0; p < 2000; p++) print "close p" p " month" n
  }
  print "report"
}' | "$PROGRAM" run years > out
expect_line 'placeholders: 960000'
expect_line '  postponed: 960000'
awk 'BEGIN {
  for (m = 0; m < 20000; m++) print "read usage m" m " month2"
  for (p = 0; p < 2000; p++) print "read bills p" p " month24"
  for (n = 1; n <= 24; n++) for (p = 0; p < 2000; p++) print "forget p" p " month" n
  print "report"
}' | "$PROGRAM" run years > out
expect_line 'usage m7 month2 3 (evaluated 1)'
expect_line 'bill m7 month24 47 (evaluated 1)'
expect_line 'total p7 month24 470 (evaluated 10)'
expect_line '  made unnecessary: 900000'

# Only the readings and the counts have grown.
[ "$(wc -c < years/journal)" -lt $((size_at_first * 11 / 10)) ] || { echo 'no room was freed'; exit 1; }
