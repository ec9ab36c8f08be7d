#!/bin/sh
# Runs a whole municipality through the built program: a grid of 60 by 60 junctions, 200 m apart,
# with 900 units, 60 trucks, 3,000 cars and 20 patches of ice.
set -eu

awk 'BEGIN {
  size = 60
  print "warn-within 1500\nexpire-after 600\nradio-range 450\nradio-loss 20"
  for (y = 0; y < size; y++) for (x = 0; x < size; x++) print "junction", x "," y, x * 200, y * 200
  for (y = 0; y < size; y++) for (x = 0; x < size; x++) {
    if (x > 0) print "road", (x - 1) "," y, x "," y
    if (y > 0) print "road", x "," (y - 1), x "," y
  }
  for (y = 0; y < size; y += 2) for (x = 0; x < size; x += 2)
    print "unit", "u" x "," y, "on", x "," y, (x + 1) "," y, 50
  for (n = 0; n < 3060; n++) {
    line = (n < size ? "truck" : "car") " v" n " leaves " int(n / size) * 10 " speed " 40 + n % 37 " via"
    for (x = 0; x < size; x++) line = line " " (int(n / size) % 2 ? size - 1 - x : x) "," n % size
    print line
  }
  for (n = 0; n < 20; n++) {
    x = 5 + n * 7 % 30
    print "ice", "i" n, "on", x "," n * 3, (x + 1) "," n * 3, 120
    print "report", "i" n, "by", "v" n * 3
  }
}' > town.txt

"$PROGRAM" town.txt > out
grep -E '^(Warned|Used)' out

# Every vehicle has a row, most of those that meet ice are warned, and none from too far away.
test "$(awk '/^Warned/ { exit } /^v/ { rows++ } END { print rows }' out)" = 3060
awk '/^Warned/ { exit !($5 > 500 && $3 >= 0.95 * $5) }' out
awk '$6 == "m" && ($5 < 1 || $5 > 1500) { print; exit 1 }' out

# At 650 s, after the last report, a unit near each patch gives the all-clear.
awk 'BEGIN {
  for (n = 0; n < 20; n++) {
    x = 5 + n * 7 % 30
    y = n * 3
    print "clear", "i" n, "by", "u" (x - x % 2) "," (y - y % 2), "at", 650
  }
}' >> town.txt

"$PROGRAM" town.txt > gritted
grep -E '^(Warned|False|Used)' gritted

# The crossings until then are as they were. All later ones are of cleared ice, with few false alarms.
awk '$4 == "s" && $3 < 650 { $1 = $1; print }' out > before
awk '$4 == "s" && $3 < 650 { $1 = $1; print }' gritted | diff before -
awk '$4 == "s" && $3 > 650 && !/(FALSE ALARM|alert lifted|cleared)$/ { print; exit 1 }' gritted
awk '/^False/ { is_few = $6 > 400 && $4 <= 0.01 * $6 } END { exit !is_few }' gritted
