#!/bin/sh
# Runs a day's traffic through the built program: 100,000 cars on 20 separate roads, each of which
# has three units and an hourly report.
set -eu

# The first car leaves at this second.
day() {
  awk -v from="$1" 'BEGIN {
    print "expire-after 3600"
    for (r = 0; r < 20; r++) {
      print "junction a" r, 0, r * 5000
      print "junction b" r, 2000, r * 5000
      print "road a" r, "b" r
      print "ice i" r, "on a" r, "b" r, 0
      for (u = 0; u < 3; u++) print "unit u" r "-" u, "on a" r, "b" r, u * 290
      for (h = 0; h < 24; h++) print "report i" r, "by u" r "-0 at", h * 3600
    }
    for (c = 0; c < 100000; c++)
      print "car c" c, "leaves", from + int(c * 86400 / 100000), "speed 72 via b" c % 20, "a" c % 20
  }'
}

# Each run takes seconds. This limit is on the processor's time, and leaves room for a slow one.
ulimit -t 40

day 0 | "$PROGRAM" - > busy
grep -E '^(Warned|Used)' busy
grep -qx 'Warned before 99931 of 99,943 crossings of reported ice.' busy
grep -qx 'Used 691,680 transmissions. Receptions: 1612089 heard, 0 lost.' busy

# Every car leaves after the last warning has expired.
day 90000 | "$PROGRAM" - > late
grep -E '^(Warned|Used)' late
grep -q '^Used 691,680 transmissions' late
test "$(grep -c 'no live report$' late)" = 100000
