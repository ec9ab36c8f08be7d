#!/bin/sh
# Checks that the time of a run grows only with its length, whatever the traffic. Eight times as
# long a stretch may take up to 24 times as long, to allow for a noisy machine. Work that grew with
# the whole scenario would take 64 times as long.
set -eu

# So many hours on four roads, with vehicles of this kind, which set out so many hours late. The
# observations come so many seconds apart, and every other one is a `report` or a `clear`.
traffic() {
  awk -v hours="$1" -v kind="$2" -v late="$3" -v every="$4" -v other="$5" 'BEGIN {
    print "expire-after", every
    for (r = 0; r < 4; r++) {
      print "junction a" r, 0, r * 9000
      print "junction b" r, 1200, r * 9000 + 500
      print "road a" r, "b" r
      print "ice i" r, "on a" r, "b" r, 0
      for (u = 0; u < 3; u++) print "unit u" r "-" u, "on a" r, "b" r, u * 290
      for (n = 0; n * every < hours * 3600; n++)
        print (n % 2 ? other : "report"), "i" r, "by u" r "-0 at", 1000000 + n * every
    }
    # The last to leave is declared first.
    for (v = hours * (kind == "car" ? 1800 : 360) - 1; v >= 0; v--) {
      leaves = 1000000 + late * 3600 + v * (kind == "car" ? 2 : 10)
      print kind, "v" v, "leaves", leaves, "speed 72 via b" v % 4, "a" v % 4
    }
  }'
}

# The processor's time for one run, in seconds.
cost() {
  traffic "$@" > scenario.txt
  (ulimit -t 60; "$PROGRAM" scenario.txt > out; times > spent)
  awk -F '[ms ]' 'NR == 2 { print 60 * ($1 + $4) + $2 + $5 }' spent
}

expect_in_proportion() {
  short=$(cost 8 "$@")
  long=$(cost 64 "$@")
  echo "$*: $short s, and then $long s"
  awk -v short="$short" -v long="$long" 'BEGIN { exit !(short > 0 && long < 24 * short) }'
}

expect_in_proportion car 0 3600 report
expect_in_proportion car 100 3600 report
expect_in_proportion car -100 3600 report
expect_in_proportion truck 0 3600 clear
expect_in_proportion car 0 20 clear
expect_in_proportion car 100 20 report
