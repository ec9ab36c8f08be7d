# Reviews

## 2027-01-08, at fb7673a
I found two bugs. Neither is in `clear-expire-after`.

**What I tried.** I read the code and its claims, apart from src/proofs/, and ran the built program on:
- 76,600 random traced towns with loops, U-turns, ice and units at junctions, ties between reports and all-clears,
  outages, losses and short all-clears. A checker of my own compared each alert, lifting, expiry and driver's row
  with the rules, and found no difference and no panic. It didn't judge silencing, which I tried by hand.
- Empty input, CR LF, odd names and numbers, repeated lines, the edges of `clear-expire-after`, the program's own
  output as input, a folder, and a full or closed output. Each was handled or plainly refused.
- A day's traffic, long lifetimes, long warning distances, and the gaps that README.md and NOTES.md name.

### Bug 1. With ice at a junction, a unit just past it silences the one before it, and a driver isn't warned
    junction W -400 0
    junction A 0 0
    junction B 300 0
    junction C 0 100
    one-way W A
    one-way A B
    one-way B C
    one-way C W
    warn-within 1500
    ice black on A B 0
    unit sensor on W A 390
    unit past on A B 280
    report black by sensor at 0
    car ann leaves 12 speed 72 via W A B

**The right answer** is that `sensor` repeats 119 times, and `ann` is warned at 238 m. `past` is in the lane from the
ice on to the next junction. NOTES.md says that this lane is no approach, "even if a way round leads back", as the
owner settled in the ticket on carrying. By rule 8, a repeat from there silences nobody. The program gives that
answer without `past`, or without `one-way C W`, and 239 m with the ice at `A B 1`.

**The program** has `past` silence `sensor` in all 119 rounds, and `ann` is `NOT WARNED`.

### Bug 2. A day's traffic takes minutes, even if no car is on the road while anything is sent
This is 20 separate roads, each with three units, an hourly report and 5,000 cars in the day:

    awk -v from=0 'BEGIN { print "expire-after 3600"
      for (r = 0; r < 20; r++) {
        print "junction a" r, 0, r * 5000; print "junction b" r, 2000, r * 5000
        print "road a" r, "b" r; print "ice i" r, "on a" r, "b" r, 0
        for (u = 0; u < 3; u++) print "unit u" r "-" u, "on a" r, "b" r, u * 290
        for (h = 0; h < 24; h++) print "report i" r, "by u" r "-0 at", h * 3600 }
      for (c = 0; c < 100000; c++)
        print "car c" c, "leaves", from + int(c * 86400 / 100000), "speed 72 via b" c % 20, "a" c % 20 }' | tmp/main -

**The right answer** is a few seconds. Only about 116 cars are on the road at once, and the roads are out of each
other's range. One of the roads alone takes 0.5 s, and all 20 with no cars take 0.6 s for the same 691,680
transmissions.

**The program** took 206 s. With `from=90000`, every car leaves after the last warning has expired, and it still took
102 s. Twice as long a stretch of the same traffic takes about four times as long: 5, 22 and 80 s for 6, 12 and
24 hours at 40,000 cars a day.

### For the owner to decide
These follow the rules as written, but could hurt a user.

1. **A very short all-clear can be lost for good.** Take units at 0, 290 and 580 m, `expire-after 3600`, a report at
   0 s, an all-clear at 100 s, and a car that sets out at 200 s. If `clear-expire-after` is no longer than a round,
   each relay has one chance. With 5, a one-second outage of the reporter leaves the warning repeated for the
   whole hour, and the car has a `FALSE ALARM`. With 10, it doesn't. With 120, the same happens if the farthest unit
   is down from 90 to 220 s, though its neighbor holds the all-clear and hears every stale repeat. Should a
   setting of a round or less be refused, or should a stale warning be answered?
2. **A unit beyond the next junction does the same harm as in bug 1.** With the ice at `W A 399`, `past` is on an
   approach by the way round, so it silences `sensor` by the rules, and `ann` is `NOT WARNED`. Should a relay that's
   behind another only by a way round past the ice silence it?
3. **A report from far back never gets nearer the ice.** With units at 100, 350 and 600 m and a report by the last,
   the first never hears it, and a car from the other side is `NOT WARNED`. The owner has settled this before.
4. **The wait has no limit,** as the owner has also settled. With `warn-within 200000`, a sensor repeats only every
   25 s, and a car that passes it at 72 km/h can be `NOT WARNED`. It now meets the new setting too: with
   `warn-within 11000` and `clear-expire-after 1`, the units of item 1 pass no all-clear on, with no loss at all.
5. **Where two drives are equally short, a relay may wait for a branch that no relay is on.** Take a two-way
   square A, B, J, C with sides of 50 m, ice beyond A, and a road from J to T. A unit halfway along B to J repeats in
   every round, even after it has heard one on J to T, and ones all along C to J. Without the street from C to J,
   it's silenced in every round. This costs only transmissions, but such ties are everywhere in a grid.
6. **Large settings cost a lot, with no warning.** The town in test/large.sh with `warn-within 6000` took 105 s and
   5.2 GB. A run goes on after the last vehicle has arrived, so three units with `expire-after 10000000` take 1.3 s.
   At that rate, 1000000000, as someone might write for "never", would take over two minutes.
