#!/bin/sh
# Runs test/large.sh, and then its town once more with all-clears that expire after two minutes.
# Run it in an empty folder, with $PROGRAM set to the built program.
set -eu

. "$(dirname "$0")/../test/large.sh"

echo 'clear-expire-after 120' >> town.txt
"$PROGRAM" town.txt > brief
grep -E '^(Warned|False|Used)' brief

# Only what became of an alert on cleared ice may differ, and a third of the transmissions are saved.
crossings() { sed -E '/^False/,$d; s/(FALSE ALARM|alert lifted|cleared)$//' "$1" | tr -s ' '; }
used() { awk '/^Used/ { gsub(",", ""); print $2 }' "$1"; }
crossings gritted > expected
crossings brief | diff expected -
test $((3 * $(used brief))) -lt $((2 * $(used gritted)))
