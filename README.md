# icewarn

icewarn helps a municipality to plan how its drivers are warned of black ice where there's no mobile coverage. It
simulates roadside units and gritting trucks that pass a warning by radio back along the road, toward the traffic
that's approaching the ice. You describe the roads, the vehicles and the reports of ice. It tells you how far before
the ice each driver was warned, and how many transmissions that took.

## A first scenario
A scenario is a text file, and this one is examples/first.txt. A road runs 2 km from a bridge to a village. A sensor
reports ice on the bridge, two more units stand beside the road, and Ann drives toward them at 72 km/h.

```text
junction bridge 0 0
junction village 2000 0
road bridge village
ice black on bridge village 0

unit sensor on bridge village 0
unit near on bridge village 150
unit far on bridge village 290
report black by sensor at 0

car ann leaves 0 speed 72 via village bridge
```

Build the program and run it:

    stet build
    tmp/main examples/first.txt

```text
driver  ice    reached at  warning distance  notice  report's age
ann     black     100.0 s             499 m  24.9 s        75.1 s
Warned before 1 of 1 crossing of reported ice.

relay   reports  repeats  carried  silenced
sensor        1        0        0       119
near          0        0        0       120
far           0      120        0         0
Used 121 transmissions. Receptions: 247 heard, 0 lost.
```

Ann was alerted 499 m before the ice, which gave her 24.9 s of notice. The report was 75.1 s old by then. The unit
`far` repeated it every 5 s until it expired, and the other two were *silenced*, because they heard that the job was
done. If you delete `near` and `far`, Ann is warned at only 298 m.

Next, try examples/valley.txt, which has a fork, a truck and radio losses, and examples/gritted.txt, in which the
warning is withdrawn.

## Reading the results
The first table has a row for each time that a driver crosses ice. In place of a distance, a row may have one of these:

| The row says | Meaning |
|-|-|
| `NOT WARNED` | A report was live while the ice was within the warning distance, but the driver had no alert |
| `no live report` | There was nothing to warn the driver of in that time |
| `no ice ahead` | The route doesn't cross any ice |
| `FALSE ALARM` | The ice had been cleared, but the driver's alert still stood |
| `alert lifted` | The ice had been cleared, and the alert was lifted in time |
| `cleared` | The ice had been cleared, and the driver was never alerted |

The second table counts each relay's transmissions, and the repeats that it left out because it was silenced. A
truck's repeat counts as `carried` if the truck is driving away from the ice, or is on no approach to it.

Add `--trace` to list every transmission, reception, alert and lifting first, or `--seed N` to choose other random
losses. The file `-` is standard input. The exit code is 1 for a mistake in the scenario, 2 for a wrong option or an
unreadable file, and 3 if output was lost. A closed pipe ends the program quietly with 141.

## Writing a scenario
Numbers are whole, and times are seconds from the start. `#` begins a comment. Declare a name before you use it.

| Line | Meaning |
|-|-|
| `warn-within METRES` | The warning distance, by road. The default is 1000 |
| `expire-after SECONDS` | How long an observation stays live. The default is 600 |
| `clear-expire-after SECONDS` | How long an all-clear stays live, if that's shorter than `expire-after`. By default, it lasts as long as a warning |
| `repeat-every SECONDS` | The length of a round. The default is 5 |
| `radio-range METRES` | In a straight line. The default is 300 |
| `radio-loss PERCENT` | The chance that a receiver in range misses a message. The default is 0 |
| `carry-within METRES` | How far from the ice a truck on no approach still repeats, in a straight line. The default is 5000 |
| `junction NAME X Y` | A point of the map, in metres |
| `road FROM TO [METRES]` | A two-way street. Give its length if it winds |
| `one-way FROM TO [METRES]` | A one-way street |
| `unit NAME on FROM TO METRES` | A roadside unit, that far along the road from FROM to TO |
| `ice NAME on FROM TO METRES` | A patch of ice, across the whole street |
| `truck NAME leaves SECONDS speed KMH via JUNCTION JUNCTION...` | A truck, which relays and has a driver |
| `car NAME leaves SECONDS speed KMH via JUNCTION JUNCTION...` | A car, which only listens |
| `report ICE by NODE [at SECONDS]` | An observation of ice. With no time, it's when the truck first drives over the ice |
| `clear ICE by NODE [at SECONDS]` | An all-clear, which needs no earlier report. With no time, it's when the truck last drives over the ice |
| `outage NODE from SECONDS to SECONDS` | A time when every message to or from that node is lost |

## How a warning travels
Units and trucks are *relays*, and they and the cars are all *nodes*. An *approach* is a shortest way to the ice, as
far back as the warning distance. Each branch of the road has its own.

A relay that hears a new warning takes a *turn*, which means that it waits and then repeats. The farther back it is by
road, the shorter it waits. The nearer relays on the same approach hear it and stay silent, if they're within
`radio-range` of it by road. This happens again in every round, from wherever each relay is by then. That makes up for
lost messages, and lets a truck carry the warning over a stretch with no units. On no approach, a truck still repeats
if the ice is within `carry-within`, and a unit does if it's within `radio-range`.

A vehicle keeps what it hears, and alerts its driver when the ice is within the warning distance along its own route.

An *all-clear* says that the road has been gritted. It travels as a warning does, and lifts the alerts that are still
ahead. Each node keeps only the newest observation of each patch, so a later report of ice overrides it. A short
`clear-expire-after` saves transmissions, but leaves more false alarms.

NOTES.md has the exact rules.

## Limits
- One run is one draw of losses, and a node's losses go by its position in the file. Compare layouts over many seeds.
- An all-clear that lasts a round or less can be lost to a one-second outage.
- A relay's wait has no limit. With `warn-within 200000`, a sensor at the ice repeats only every 25 s.
- A large warning distance or lifetime costs time and memory.
- On a bend, a unit can silence one that would have reached farther back, so adding a unit can shorten a warning.
- A truck that heads for the ice, and repeats at a junction just at the warning distance, has that repeat counted as
  `carried`.
- No rule sends a warning toward the ice, so a report from far back may miss the other branches and the other side.
- The simulated radio has no delay and no collisions, and all clocks agree.

## What's proved
`stet prove` checks these rules for every input. They're about what one node does, the map's distances and the rows of
the drivers' table. They don't say that a warning will reach a driver, and they don't rule out a crash. Those about
times leave out dates some 18,000 years away. What's said of relaying a warning goes for an all-clear too.

- **Alerts.** A driver is alerted only to ice that's ahead on the route and within the warning distance, and is told
  the exact distance. The alert rests on a live warning, which is the newest that the vehicle has heard of that patch.
  Each time a vehicle checks, it raises every such alert that doesn't already stand, and asks to check again in time
  for the next.
- **Lifting.** An alert is lifted only while the ice is ahead, and only by a live all-clear that's later than every
  live warning of that patch that the vehicle has heard. A vehicle that holds one lifts those alerts when it checks.
- **Withdrawn warnings.** Once a node has heard a live all-clear, no older warning of that patch alerts its driver or
  is repeated by it, even after the all-clear has expired.
- **Age.** A relay repeats only the very observation that it heard or reported, and never once that has expired. A
  warning is live for just `expire-after`, and an all-clear for the shorter of that and `clear-expire-after`.
- **Branches.** A turn for an approach that a relay is on is cancelled only by a sender *behind* it, whose shortest
  drive to the ice passes the relay within `radio-range` metres. So one branch never silences another.
- **Hearing.** A relay keeps each live warning that's news to it. On an approach it takes a turn, unless the sender is
  behind it.
- **Waiting.** Of two relays on an approach that start waiting together, the farther is due first. While a warning is
  live, no message makes a turn later. The relay asks to be woken in time, and then repeats if the warning is still live.
- **Carrying.** Once a relay has repeated or been silenced, it asks to be woken for the very next round. If it's on an
  approach by then, and the warning is live, it takes a turn again.
- **On no approach,** news or a new round gives a relay a turn just if the ice is within `carry-within` for a truck, or
  `radio-range` for a unit. No message cancels that turn while the warning is live, and a message from there silences
  nobody.
- **Distances.** Two places count as in range just if the exact straight line between them is short enough. No street
  is shorter than the straight line between its ends.
- **The drivers' table** has a row for every crossing ahead of a driver, and for no others. A row is of cleared ice
  just if, before the arrival, that patch had a `clear` that was later than every `report` of it. Any other row with no
  standing alert is `NOT WARNED` just if a report was live while the ice was within the warning distance.

## What's only tested
`stet test --scripts` runs the tests. The following are tested, and not proved:

- The simulation gives each node the right map, settings and place, passes on what's in range and isn't lost, and wakes
  the node on time.
- A repeat from farther back does silence a relay, a relay on the ice takes a turn, and one before a fork takes a turn
  for each branch. These, and the rules for serving the other side of the ice, are proved only in terms of the
  program's own lookup of approaches.
- Every branch is reached, and an oncoming truck warns the cars that it meets.
- No whole drive is shorter than its straight line, and a street with no given length is under a metre too long.
- Scenarios are read correctly, and the trace, the counts and the tables' text say what happened.

Most of this is checked against slow models that are written apart from the program. One walks a map metre by metre.
Others follow every alert, repeat and silencing in generated towns with loops, trucks, losses and all-clears.

## Time and memory
These figures depend on the machine. The town in test/large.sh, with 3,600 junctions and about 4,000 nodes, took 3 s
and 270 MB. With a warning distance of 6 km it needed 5 GB, since each relay works out its own approaches. The day of
100,000 cars in test/day.sh took 1 s.
