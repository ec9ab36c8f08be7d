# icewarn

Simulates gritting trucks and roadside units that relay ice warnings backward, toward the traffic
that's approaching the ice. Given a road map, routes, ice reports and radio losses, it shows each
driver's warning distance and the transmissions used.

    stet build
    tmp/main examples/valley.txt

```text
driver     ice     reached at  warning distance  notice  report's age
gritter    bridge     144.0 s    no live report
early      bridge      90.0 s    no live report
from-hill  bridge     275.4 s            1195 m  61.4 s        70.0 s
from-lake  bridge     299.1 s            1200 m  61.7 s        93.4 s
from-town  bridge     252.9 s             170 m   8.7 s       100.1 s
turns-off  -                -      no ice ahead
Warned before 3 of 3 crossings of reported ice.

relay     reports  repeats  carried  silenced
bridge-1        0       58        0         2
bridge-2        0       16        0        44
fork            0       55        0         5
hill-1          0       55        0         5
hill-2          0        7        0        53
hill-3          0       60        0         0
gritter         1        0       13         4
Used 265 transmissions. Receptions: 693 heard, 75 lost.
```

A driver has a row for each time that the route crosses ice. The notice is the time from the alert to
the ice, and the report's age is as of the alert. `NOT WARNED` means that there was a live report,
which didn't reach the driver in time. `carried` counts a truck's repeats while it drives away from the
ice, and `silenced` counts the repeats that a relay left out because others had served its approaches.

`--trace` first lists every transmission, reception and alert, and `--seed N` chooses other random
losses. The file `-` is standard input. The exit code is 1 for a mistake in the scenario, 2 for a wrong
option or an unreadable file, and 3 if output was lost.

## The rules that the nodes follow
- **Approaches** (src/approaches.stet). From its map, a relay builds the tree of shortest drives to the
  ice, as far back as the warning distance. Each way from a tip of that tree to the ice is an approach,
  so the road after a merge is on several.
- **Repeating** (src/watch.stet). A relay that hears news waits, and the farther back it is by road, the
  shorter its wait. It then repeats, unless every approach that it serves has had a repeat from at least
  as far back. A relay within radio range of the ice also serves the approaches from across it.
- **Carrying.** The contest is held again in every round, from wherever each relay is by then. That makes
  up for losses, warns later traffic, and lets an oncoming truck take a warning over an empty stretch.
- **Age** (src/relay.stet). A warning holds the time of its observation, and expires by that.
- **Alerts** (src/driver.stet). A vehicle keeps what it hears, and alerts its driver when the ice is within
  the warning distance along its own route.

## Scenarios
Numbers are whole, and times are seconds from the start. `#` begins a comment. Declare a name before you
use it.

| Line | Meaning |
|-|-|
| `warn-within METRES` | The warning distance, by road. The default is 1000 |
| `expire-after SECONDS` | How long an observation stays live. The default is 600 |
| `repeat-every SECONDS` | The length of a round. The default is 5 |
| `radio-range METRES` | In a straight line. The default is 300 |
| `radio-loss PERCENT` | The chance that a receiver in range misses a message. The default is 0 |
| `junction NAME X Y` | A point of the map, in metres |
| `road FROM TO [METRES]` | A two-way street. Give its length if it winds |
| `one-way FROM TO [METRES]` | A one-way street |
| `unit NAME on FROM TO METRES` | A roadside unit, that far along the road from FROM to TO |
| `ice NAME on FROM TO METRES` | A patch of ice, across the whole street |
| `truck NAME leaves SECONDS speed KMH via JUNCTION JUNCTION...` | A truck, which relays and has a driver |
| `car NAME leaves SECONDS speed KMH via JUNCTION JUNCTION...` | A car, which only listens |
| `report ICE by NODE [at SECONDS]` | An observation. With no time, it's when the truck first drives over the ice |
| `outage NODE from SECONDS to SECONDS` | A time when that node's radio neither sends nor receives |

The radio has no delay and no collisions, and all clocks agree.

## What's proved
These are about one node's rules, in calls that return.
- An alert gives the exact distance to ice that's ahead on the driver's route and within the warning
  distance, and rests on a live warning that was heard. Each check raises every such alert that hasn't been
  raised yet, and the next check that it asks for isn't too late. Which lanes a patch covers is only tested.
- A repeat of the warning that a relay is waiting to send never cancels its turn for an approach that it's
  on, unless the sender is on that approach too. Which approaches a spot is on, and how far back, is only
  tested.
- Of two relays that start waiting together, the one farther back on an approach is due first for it, and a
  repeat cancels just the turns of those that are no farther back. When a turn is due, a live warning is sent.
- A relay repeats only the very observation that it heard or reported, and never once that has expired. The
  compiler also refuses any code in a node that makes a warning or changes its time.

## What's only tested
The approaches are compared with a map that's walked metre by metre. Generated runs check the alerts
against a model, that the farthest unit of each hop repeats, that every branch is reached, and that an
oncoming truck warns the cars that it meets. The rounds, the radio, the vehicles' movement, the order of
events, reading scenarios and the printed tables are tested too, and not proved. test/large.sh runs 3,600
junctions and about 4,000 nodes, which takes some 10 seconds and 60 MB.
