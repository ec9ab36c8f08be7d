# Reviews

## 2027-01-08, at fb7673a
I found two bugs. Neither is in `clear-expire-after`.

**What I tried.** I read the code and its claims, apart from src/proofs/, and ran the built program on:
- 76,600 random traced towns with loops, U-turns, ice and units at junctions, ties between reports and all-clears,
  outages, losses and short all-clears. A checker of my own compared each alert, lifting, expiry and driver's row
  with the rules, and found no difference and no panic. It didn't judge silencing, which I tried by hand.
- Empty input, CR LF, odd names and numbers, repeated lines, the edges of `clear-expire-after`, the program's own
  output as input, a folder, and a full or closed output. Each was handled or plainly refused.
- A day's traffic, long lifetimes, long warning distances, and the gaps that README.md and NOTES.md name.

### Bug 1. With ice at a junction, a unit just past it silences the one before it, and a driver isn't warned
    junction W -400 0
    junction A 0 0
    junction B 300 0
    junction C 0 100
    one-way W A
    one-way A B
    one-way B C
    one-way C W
    warn-within 1500
    ice black on A B 0
    unit sensor on W A 390
    unit past on A B 280
    report black by sensor at 0
    car ann leaves 12 speed 72 via W A B

**The right answer** is that `sensor` repeats 119 times, and `ann` is warned at 238 m. `past` is in the lane from the
ice on to the next junction. NOTES.md says that this lane is no approach, "even if a way round leads back", as the
owner settled in the ticket on carrying. By rule 8, a repeat from there silences nobody. The program gives that
answer without `past`, or without `one-way C W`, and 239 m with the ice at `A B 1`.

**The program** has `past` silence `sensor` in all 119 rounds, and `ann` is `NOT WARNED`.

### Bug 2. A day's traffic takes minutes, even if no car is on the road while anything is sent
This is 20 separate roads, each with three units, an hourly report and 5,000 cars in the day:

    awk -v from=0 'BEGIN { print "expire-after 3600"
      for (r = 0; r < 20; r++) {
        print "junction a" r, 0, r * 5000; print "junction b" r, 2000, r * 5000
        print "road a" r, "b" r; print "ice i" r, "on a" r, "b" r, 0
        for (u = 0; u < 3; u++) print "unit u" r "-" u, "on a" r, "b" r, u * 290
        for (h = 0; h < 24; h++) print "report i" r, "by u" r "-0 at", h * 3600 }
      for (c = 0; c < 100000; c++)
        print "car c" c, "leaves", from + int(c * 86400 / 100000), "speed 72 via b" c % 20, "a" c % 20 }' | tmp/main -

**The right answer** is a few seconds. Only about 116 cars are on the road at once, and the roads are out of each
other's range. One of the roads alone takes 0.5 s, and all 20 with no cars take 0.6 s for the same 691,680
transmissions.

**The program** took 206 s. With `from=90000`, every car leaves after the last warning has expired, and it still took
102 s. Twice as long a stretch of the same traffic takes about four times as long: 5, 22 and 80 s for 6, 12 and
24 hours at 40,000 cars a day.

### For the owner to decide
These follow the rules as written, but could hurt a user.

1. **A very short all-clear can be lost for good.** Take units at 0, 290 and 580 m, `expire-after 3600`, a report at
   0 s, an all-clear at 100 s, and a car that sets out at 200 s. If `clear-expire-after` is no longer than a round,
   each relay has one chance. With 5, a one-second outage of the reporter leaves the warning repeated for the
   whole hour, and the car has a `FALSE ALARM`. With 10, it doesn't. With 120, the same happens if the farthest unit
   is down from 90 to 220 s, though its neighbor holds the all-clear and hears every stale repeat. Should a
   setting of a round or less be refused, or should a stale warning be answered?
2. **A unit beyond the next junction does the same harm as in bug 1.** With the ice at `W A 399`, `past` is on an
   approach by the way round, so it silences `sensor` by the rules, and `ann` is `NOT WARNED`. Should a relay that's
   behind another only by a way round past the ice silence it?
3. **A report from far back never gets nearer the ice.** With units at 100, 350 and 600 m and a report by the last,
   the first never hears it, and a car from the other side is `NOT WARNED`. The owner has settled this before.
4. **The wait has no limit,** as the owner has also settled. With `warn-within 200000`, a sensor repeats only every
   25 s, and a car that passes it at 72 km/h can be `NOT WARNED`. It now meets the new setting too: with
   `warn-within 11000` and `clear-expire-after 1`, the units of item 1 pass no all-clear on, with no loss at all.
5. **Where two drives are equally short, a relay may wait for a branch that no relay is on.** Take a two-way
   square A, B, J, C with sides of 50 m, ice beyond A, and a road from J to T. A unit halfway along B to J repeats in
   every round, even after it has heard one on J to T, and ones all along C to J. Without the street from C to J,
   it's silenced in every round. This costs only transmissions, but such ties are everywhere in a grid.
6. **Large settings cost a lot, with no warning.** The town in test/large.sh with `warn-within 6000` took 105 s and
   5.2 GB. A run goes on after the last vehicle has arrived, so three units with `expire-after 10000000` take 1.3 s.
   At that rate, 1000000000, as someone might write for "never", would take over two minutes.

## 2027-01-08, second review, at a5298d4
I found three more bugs, all smaller than the first two. The numbers go on from the review above.

**What I tried.** I read the code and its claims, apart from src/proofs/. I looked hardest at silencing, slanting
roads and the relays' table, which the first review's checker left out or doesn't mention. I ran the built program on:
- 10,000 random towns with no loops or losses, each compared with itself written in other ways: turned by a right
  angle and moved to the edge of the coordinates, with places measured from the street's other end, with a street
  cut in two by a junction, and without the other patch's reports. The traces, silencings included, differed only by bug 5.
- 20,000 random towns with no losses and a sensor on the ice, some with loops. No driver who had been on the road
  for over 5.3 s was `NOT WARNED`. Item 7 is a case that I then built by hand.
- examples/valley.txt cut short at each byte, control characters in names, and extreme seeds. There was no panic.
- 80 patches at once among 400 junctions (10 s), a report every 10 s for an hour (1 s), and 50 m blocks (1 s).

### Bug 3. On a slanting road, a unit that's in range hears nothing, and a driver isn't warned
    junction A 0 0
    junction B 500 1200
    road A B
    ice black on A B 600
    unit sign on A B 600
    unit sensor on A B 900
    report black by sensor at 0
    car ann leaves 10 speed 72 via A B

**The right answer** is that `sign` repeats 120 times, and `ann` is warned at about 298 m. The road is straight and
exactly 1,300 m long, so the units are exactly 300 m apart. That's the default range, which includes its edge. The
program gives that answer for the same road laid east to west, with `junction B 1300 0`. A planner might well space
units by the radio's range, and neither README.md nor NOTES.md says that the range depends on the direction.

**The program** has `sign` hear none of the 120 messages, with none counted as lost, and `ann` is `NOT WARNED`. It
isn't only the very edge. With `junction B 1200 1100`, `sign` at 28 m never hears `sensor` at 327 m, 299.2 m away. With
`junction B 600 800`, `sign` at 600 m hears every message from 901 m, which is out of range.

### Bug 4. A road in many short pieces comes out too short, so a driver is alerted beyond the set distance
This is one straight road with a junction about every 20 m, as a map traced from survey points might have:

    awk 'BEGIN { print "radio-range 2000"
      for (i = 0; i <= 52; i++) {
        print "junction j" i, 13 * i, 15 * i; if (i) print "road j" i - 1, "j" i; route = " j" i route }
      print "ice black on j0 j1 0\nunit sensor on j0 j1 0\nreport black by sensor at 0"
      print "car ann leaves 0 speed 72 via" route }' | tmp/main -

**The right answer** is an alert at 1000 m, 1.6 s after `ann` sets out, and the ice reached at 51.6 s. She starts
1,032 m from the ice in a straight line, and NOTES.md says that a street is no shorter than that. The program gives
that answer for a single street from `j0` to `j52`, and refuses a length of 988 for it as impossible.

**The program** alerts her at once, calls the distance 988 m, and has her reach the ice at 49.4 s. Each piece is
short by less than a metre, but here that adds up to 4% of the distance and the time.

### Bug 5. A truck that's driving toward the ice on an approach has a repeat counted as `carried`
    junction A 0 0
    junction B 1000 0
    junction C 1200 0
    road A B
    road B C
    ice black on A B 0
    truck t leaves 0 speed 72 via C B A
    report black by t at 0

**The right answer** is 10 repeats and 1 carried. At 10 s the truck is just 1,000 m before the ice and heading for it.
By README.md, `carried` is only for a truck that drives away from the ice or is on no approach. The program gives that
answer for a single street from A to C.

**The program** gives 9 and 2. The trace has `10.0001  t carries`, though that's the wait of a relay on an approach.
Only the count and that word are wrong.

### For the owner to decide
7. **On a hairpin, a unit that the driver has already passed silences the sensor at the ice.** Take one road through
   A (0, 0), B (350, 0), C (350, 295) and D (0, 295). The ice and a sensor are at A, and a unit is at D, which is 995 m
   back by road but in the sensor's range. A car leaves D at 0 s at 72 km/h, and the sensor reports at 20 s. The unit
   silences it in all 119 rounds, so the car drives up to it 30 s later and is `NOT WARNED`, with no loss at all.
   Without the unit, the car is warned at 293 m. This follows the spec, and unlike item 2, it needs no loop. Should a
   repeat silence a relay when the road between them leaves the sender's range?
8. **With `radio-loss`, a car that takes no part changes the other drivers' results.** In examples/valley.txt, put
   `car extra leaves 100000 speed 50 via town fork` before the units. With `--seed 4`, `from-town` goes from 170 m to
   73 m, and some other driver's row changes for 53 of the seeds from 1 to 100. At the end of the file, the line
   changes none. Someone who compares two layouts with one seed could take such luck for an effect. Should a node's
   losses be independent of its place in the file, or should README.md say to compare over many seeds?
9. **A scenario that comes to nothing is a success.** With CR alone for its line ends, examples/valley.txt is read as
   one comment, and gives `Warned before 0 of 0 crossings` and exit code 0. Should a scenario with no nodes be refused?
