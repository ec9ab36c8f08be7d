# icewarn

Simulates gritting trucks and roadside units that relay ice warnings backward, toward the traffic
that's approaching the ice. Given a road map, routes, ice reports and radio losses, it shows each
driver's warning distance and the transmissions used.

    stet build
    tmp/main examples/valley.txt

```text
driver     ice     reached at  warning distance  notice  report's age
gritter    bridge     144.0 s    no live report
early      bridge      90.0 s    no live report
from-hill  bridge     275.5 s            1196 m  61.5 s        70.0 s
from-lake  bridge     299.1 s            1200 m  61.7 s        93.4 s
from-town  bridge     252.9 s             170 m   8.7 s       100.1 s
turns-off  -                -      no ice ahead
Warned before 3 of 3 crossings of reported ice.

relay     reports  repeats  carried  silenced
bridge-1        0       58        0         2
bridge-2        0       16        0        44
fork            0       55        0         5
hill-1          0       55        0         5
hill-2          0        7        0        53
hill-3          0       60        0         0
gritter         1        0       37         4
Used 289 transmissions. Receptions: 695 heard, 75 lost.
```

A driver has a row for each time that the route crosses ice. The notice is the time from the alert to
the ice, and the report's age is as of the alert. `NOT WARNED` means that there was a live report,
which didn't reach the driver in time. `carried` counts a truck's repeats while it drives away from the
ice or is on no approach, and `silenced` counts the repeats that a relay left out because others had served
its approaches.

`--trace` first lists every transmission, reception, alert and lifting, and `--seed N` chooses other random
losses. The file `-` is standard input. The exit code is 1 for a mistake in the scenario, 2 for a wrong
option or an unreadable file, and 3 if output was lost. A closed pipe ends it quietly with 141.

## The all-clear
A `clear` line withdraws the warning once the road is gritted. examples/gritted.txt has:

    report black by sensor at 0
    clear black by sensor at 150

```text
driver  ice    reached at  warning distance  notice  report's age
early   black     100.0 s             800 m  40.0 s        60.0 s
told    black     180.0 s      alert lifted
deaf    black     180.0 s       FALSE ALARM
later   black     220.0 s           cleared
Warned before 1 of 1 crossing of reported ice.
False alarms at 1 of 3 crossings of cleared ice.

relay   reports  repeats  carried  silenced
sensor        2       88        0         0
mid           0        2        0        88
back          0       91        0         0
Used 183 transmissions. Receptions: 215 heard, 8 lost.
```

Until it expires, an all-clear travels just as a warning does, and counts in the same columns. Each node keeps
only the newest observation of each patch, so a later report of ice overrides an all-clear. Of two from the
same instant, the warning is newer, and a node that already holds that warning makes no all-clear.

A vehicle that holds an all-clear raises no alert for that patch, and lifts those that are still ahead. A
newer warning alerts its driver again. The trace shows a lifting with the distance that's left:

    150.1132  told has an alert LIFTED for black (clear at 150.0 s), 598 m ahead

A crossing is of cleared ice if the newest observation that anyone made of the patch, strictly before the
driver reached it, is an all-clear, however old. Its row says `FALSE ALARM` if an alert still stood, as for
`deaf`, whose radio was down. It says `alert lifted` if there had been one, and `cleared` if there never was.
These crossings are left out of `Warned before`, and have their own line if the scenario has a `clear`. At
any other crossing, a lifted alert counts as none, so a driver who misses a later report is `NOT WARNED`.

### A shorter life for all-clears
An all-clear lasts as long as a warning, unless `clear-expire-after` is shorter than `expire-after`. From the
instant when it expires, nobody repeats it and it lifts no alert. A node that heard it in time still ignores
the older warnings of that patch. Warnings go by `expire-after` alone.

A short one saves the transmissions of all the later rounds. It costs false alarms. A driver whom it didn't
reach in time keeps an alert that already stands. A truck or a unit that missed it goes on repeating the old
warning until that expires, and so can alert other drivers who missed it too, such as those who set out later.

| With `clear-expire-after` | Not set | 120 | 30 | 10 |
|-|-:|-:|-:|-:|
| examples/gritted.txt: transmissions | 183 | 111 | 75 | 67 |
| False alarms, at 3 crossings | 1 | 1 | 1 | 1 |
| The gritted town in test/large.sh: transmissions | 156,611 | 99,372 | 88,470 | 86,251 |
| False alarms, at 460 crossings | 0 | 24 | 76 | 100 |

## The rules that the nodes follow
- **Approaches** (src/approaches.stet). From its map, a relay builds the tree of shortest drives to the
  ice, as far back as the warning distance. Each way from a tip of that tree to the ice is an approach,
  so the road after a merge is on several. Where a street leads to the ice both ways round, a relay on it
  goes by the shorter way.
- **Repeating** (src/watch.stet). A relay that hears news waits, and the farther back it is by road, the
  shorter its wait. It then repeats, unless every approach that it serves has had a repeat from at least
  as far back, and from no more than `radio-range` away by road. That road is the difference between the
  two drives to the ice, or the sum from opposite sides of it. A repeat from farther away, as across a
  hairpin, is heard but cancels nothing. A relay on an approach also serves those from across the ice, if
  its drive to the ice is shorter than the radio's range. No rule sends a warning toward the ice, so a
  report from far back may miss the other branches and the other side.
- **Carrying.** The contest is held again in every round, from wherever each relay is by then. That makes
  up for losses, warns later traffic, and lets an oncoming truck take a warning over an empty stretch of an
  approach.
- **On no approach,** such as beyond the warning distance or on a separate carriageway, a truck still takes
  a turn if the ice is within `carry-within`, and a unit does if it's within `radio-range`. Both are straight
  lines. The relay waits as long as one at the ice would. Nothing silences it, and it silences nobody.
- **Age** (src/relay.stet). A warning holds the time of its observation, and expires by that.
- **Alerts** (src/driver.stet). A vehicle keeps what it hears, and alerts its driver when the ice is within
  the warning distance along its own route. Only an all-clear lifts an alert, and expiry doesn't.

## Scenarios
Numbers are whole, and times are seconds from the start. `#` begins a comment. Declare a name before you
use it.

| Line | Meaning |
|-|-|
| `warn-within METRES` | The warning distance, by road. The default is 1000 |
| `expire-after SECONDS` | How long an observation stays live. The default is 600 |
| `clear-expire-after SECONDS` | How long an all-clear stays live, if that's shorter than `expire-after`. By default, it lasts as long as a warning |
| `repeat-every SECONDS` | The length of a round. The default is 5 |
| `radio-range METRES` | In a straight line. The default is 300 |
| `radio-loss PERCENT` | The chance that a receiver in range misses a message. The default is 0 |
| `carry-within METRES` | How far from the ice a truck on no approach still repeats, in a straight line. The default is 5000 |
| `junction NAME X Y` | A point of the map, in metres |
| `road FROM TO [METRES]` | A two-way street. Give its length if it winds |
| `one-way FROM TO [METRES]` | A one-way street |
| `unit NAME on FROM TO METRES` | A roadside unit, that far along the road from FROM to TO |
| `ice NAME on FROM TO METRES` | A patch of ice, across the whole street |
| `truck NAME leaves SECONDS speed KMH via JUNCTION JUNCTION...` | A truck, which relays and has a driver |
| `car NAME leaves SECONDS speed KMH via JUNCTION JUNCTION...` | A car, which only listens |
| `report ICE by NODE [at SECONDS]` | An observation of ice. With no time, it's when the truck first drives over the ice |
| `clear ICE by NODE [at SECONDS]` | An all-clear, which needs no earlier report. With no time, it's when the truck last drives over the ice |
| `outage NODE from SECONDS to SECONDS` | A time when every message to or from that node is lost |

A street with no given length is its straight line rounded up to a whole metre. So each street can be up to a metre
too long, and that adds up along a road in many short pieces. A given length that's short of the exact straight
line, even by a fraction, is refused.

Places along a road are whole metres, spread evenly along the straight line between its ends. `radio-range` and
`carry-within` go by the exact points on the ground, and include the edge. The radio has no delay and no
collisions, and all clocks agree.

A larger `carry-within` costs transmissions. Each truck that's within it, and on no approach, sends each
live warning that it has once a round, whether or not anyone hears. With the default round and lifetime,
that's up to 120 for each truck and observation, or 20 for each further kilometre that a truck drives at
36 km/h. Trucks side by side all send, and more trucks get to hear the warning.

| Transmissions with `carry-within` | 0 | 5000 | 1000000000 |
|-|-:|-:|-:|
| examples/valley.txt, with 1 truck | 265 | 289 | 289 |
| The town in test/large.sh, with 60 | 73,796 | 109,918 | 143,729 |

## What's proved
The proofs cover the rules inside one node, the map's distances, and the rows of the drivers' table. They don't say
that a warning will reach a driver. The simulation around the nodes is only tested: that it gives each one the
scenario's map and settings, tells it where it is and whether it's a truck, passes on what it hears, and wakes it on
time.

Below, a *turn* is a relay's plan to repeat once its wait is over. What's said of a relay's warnings goes for its
all-clears too. A relay is *before the ice* if a driver could get from its spot to the ice within the warning
distance, with no U-turn. The lane from the ice on to the next junction doesn't count, even if a way round leads
back, and with ice at a junction, nor does any lane that leaves it. That a relay on the ice takes a turn is only
tested.

- **Alerts.** A driver is alerted only to ice that's ahead on the route and within the warning distance, and is
  told the exact distance. The alert rests on a live warning, which is the newest observation of that patch that
  the vehicle has heard. Each time a vehicle checks, it raises every such alert that doesn't already stand, and asks
  to check again in time for the next. While an alert stands, its crossing has no second one.
- **Lifting.** An alert is lifted only while the ice is ahead, and only by a live all-clear of that patch,
  observed strictly later than every live warning of it that the vehicle ever heard. When a vehicle that holds a
  live all-clear checks, it lifts every such alert.
- **Withdrawn warnings.** Once a node has heard a live all-clear, no older warning of that patch alerts its
  driver or is repeated by it, even after the all-clear has expired.
- **Expiry.** A warning is live for just `expire-after`, whatever `clear-expire-after` is. An all-clear is live
  for just the shorter of the two. From then on no relay repeats it, and it lifts no alert.
- **Branches.** A repeat on one branch never silences a relay on another. It cancels a turn for an approach that
  the relay is on only if the sender is *behind* the relay: a shortest drive from the sender to the ice passes the
  spot where the relay then is, and does so within `radio-range` metres.
- **Hearing.** A relay keeps each live warning that's news to it. If it's before the ice, it takes a turn,
  unless the sender is behind it.
- **Waiting.** On an approach that it's on, a relay's wait goes by its shortest drive to the ice. Of two that start
  waiting together, the farther is due first. While a warning is live, no message makes one of its turns later,
  even with a newer observation. The relay asks to be woken in time, and when a turn is due, it sends the warning
  if that's still live. A long wait can outlast a short-lived one.
- **Carrying.** A relay keeps its newest observation while that's live. Once it has repeated or been silenced, it
  asks to be woken for the very next round, and further repeats don't put that off. If it's before the ice by
  then, it takes a turn again. That a truck meets the cars is only tested.
- **On no approach.** Take a relay that's neither on the ice nor before it. When it hears news, or a round begins
  while it isn't waiting, it takes a turn just if the ice is within `carry-within` for a truck, or `radio-range` for
  a unit. It waits as long as one at the ice. While the warning is live, no message cancels or moves that turn. A
  message from such a spot silences nobody, and cancels no turn for a live warning.
- **Range.** Two places count as within `radio-range` or `carry-within` just if the exact straight line between
  them is no longer than that. That the simulation asks this for each node on the road is only tested.
- **Lengths.** No street is shorter than the straight line between its ends. That no whole drive is either, and that
  a street with no given length is less than a metre too long, is only tested.
- **Age.** A relay repeats only the very observation that it heard or reported, with the same time and
  kind, and never once that has expired. The compiler also refuses any code in a node that makes an
  observation or changes one.
- **The drivers' table** has a row for every crossing ahead of a driver, and for no others. A row is of
  cleared ice just if, before the arrival, that patch had a `clear` that was later than every `report` of it.
  Any other row with no standing alert is `NOT WARNED` just if a report of ice was live at some moment while
  that ice was within the warning distance. Collecting the alerts and liftings, turning a row into text, and the
  totals are only tested.

The proofs are about calls that return, so they don't rule out a crash. They define spots and drives by the roads'
ends and lengths alone (src/roads.stet and src/drives.stet), and not by the code's own lookups. Those about rounds
and the table leave out times some 18,000 years away, which no scenario can give.

## What's only tested
That a repeat from farther back does silence a relay, and that a relay before a fork takes a turn for each
branch, are proved only in terms of the code's own lookup of approaches. The same goes for turns from across
the ice, and the road between relays that cancels them. Tests check all of these against models that share nothing
with it:

- The approaches are compared with a map that's walked metre by metre.
- Generated towns have loops, one-way streets, trucks, losses, outages and several reports, and most have
  all-clears, which often expire sooner than the warnings. In each, the tests check every alert and lifting, who
  is in range of each message, every repeat, carry and silencing, and every word of both tables. Where two
  drives are equally short, either may be taken, if all relays agree.
- Other generated runs check that the farthest unit of each hop repeats, that every branch is reached, that
  no unit on a winding road keeps a driver from being warned, and that an oncoming truck warns the cars that
  it meets, on an approach or beyond it.

The radio's losses, where a vehicle is on its route, the order of events, reading scenarios and the trace are tested
too, and not proved. test/large.sh runs 3,600 junctions and about 4,000 nodes, which takes some 5 seconds
and 270 MB. Each relay that hears of a patch keeps its own tree, so that town takes 70 MB with
`carry-within 0`, and 5 GB with a warning distance of 6 km. The script then runs it again with an all-clear
for each patch, which takes about 6 seconds and the same memory.
A message costs time only for the nodes that are on the road. test/day.sh runs a day with 100,000 cars, which takes
about 2 seconds, and test/growth.sh checks that a run's time grows in step with its length.
Two scripts are run by hand. slow/short_all_clear.sh adds a run of that town with `clear-expire-after 120`, and
slow/long_route.sh tries a route whose length would overflow.

That a place lies on its road is checked at run time, besides when the scenario is read.
