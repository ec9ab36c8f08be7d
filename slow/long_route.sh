#!/bin/sh
# A route that's too long to add up is a mistake in the scenario, like any other that's too long.
# This takes about 2 GB, so the gate leaves it out. Run it as: PROGRAM=tmp/main slow/long_route.sh
set -eu

code=0
message=$({
  printf 'junction A 0 0\njunction B 1 0\nroad A B 1000000000\ncar ann leaves 0 speed 50 via '
  yes 'A B' | head -n 36100000 | tr '\n' ' '
} | "$PROGRAM" - 2>&1) || code=$?

echo "$code: $message"
test "$code: $message" = '1: icewarn: line 4: a route can be at most 1000000000 m long'
