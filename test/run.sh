#!/bin/sh
# Tries the built program's streams and exit codes.
set -eu

cat > gap.txt <<'END'
junction bridge 0 0
junction village 3000 0
road bridge village
ice black on bridge village 0
truck gritter leaves 0 speed 36 via bridge village
report black by gritter
car ann leaves 0 speed 72 via village bridge
END

"$PROGRAM" gap.txt > from-file
grep -E '^ann +black +150.0 s +1000 m' from-file
cat gap.txt | "$PROGRAM" - | diff from-file -
"$PROGRAM" gap.txt --trace > traced
grep -qF 'gritter carries black (seen at 0.0 s)' traced

expect_exit() {
  expected=$1
  shift
  code=0
  "$@" || code=$?
  [ "$code" = "$expected" ] || { echo "$*: expected exit code $expected, but got $code" >&2; exit 1; }
}

echo 'road bridge nowhere' >> gap.txt
expect_exit 1 "$PROGRAM" gap.txt
expect_exit 2 "$PROGRAM" missing.txt
if [ -w /dev/full ]; then expect_exit 3 "$PROGRAM" /dev/null > /dev/full; fi
