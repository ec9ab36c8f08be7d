# Notes

## Open questions
- **Should a truck go on repeating beyond the warning distance?** We say no. So with the default settings
  and no units, a car that meets the truck 2 km from the ice isn't warned. If it did, the car would keep
  the warning until 1 km, at the cost of a transmission in each round until the warning expires.
- **Should a relay that's beside an approach, but not on one, repeat?** We say no. So an oncoming truck
  carries nothing on a divided road, and a sensor 1 m past the ice on a one-way street sends only its
  report. The alternative is to let a relay serve any approach that its radio reaches.
- **Is the lane just past the ice an approach, if a way round leads back?** We say no, so on a one-way
  ring, the units between the ice and the next junction pass nothing on. If it were, a unit 1 m past the
  ice would be the farthest, and would silence those before the ice that hear it.
- **Should a warning also travel toward the ice?** We say no. A report from far back silences the next
  relay nearer the ice in every round, so it may never reach the other branches or the other side.
- **Should the wait have a limit?** It has none, and grows with the warning distance: up to 0.1 s a hop
  at 1 km, but 5 s at 50 km. A limit would leave less time between the turns of neighboring relays.
- **Does a node use transmissions during an outage?** We say yes: it doesn't know, and they're all lost.
  If an outage is a radio that's switched off, they shouldn't count.
- **Whose "ahead"?** We take it to mean along the driver's own route. A driver who will turn off
  before the ice isn't alerted, and neither is one whose route reaches it only after more than the
  set distance, even if the map has a shorter way. Relays know nobody's route, and go by the map.
- **Do cars relay?** The spec names only trucks and roadside units, so cars just listen.
- **Is a relay before a fork silenced by a repeat from one of the branches?** Only for that branch.
  It still repeats unless every other branch behind it has been served too.
- **May a relay that's silenced for its own side still repeat for the other side of the ice?** We say
  yes, if its drive to the ice is shorter than the radio's range. A repeat from that other side, or from
  nearer the ice, silences it for that side too. We don't do the same across a fork, so a branch is served
  only by relays on it or between it and the ice.

## Rules that must always hold
1. I'm alerted only when the ice lies ahead of me, within the set road distance.
2. If I've heard a warning that's still live, I'm alerted as soon as its ice is within that distance.
3. A repeat on one branch never silences the relay for another.
4. Repeating a warning never makes its observation newer, and once the observation is too old, nobody
   repeats it or is alerted by it.
5. Of the relays on an approach that hear a warning, the one farthest from the ice by road repeats
   first, and the nearer ones that hear it stay silent for that approach.
6. An oncoming truck carries a live warning over an empty stretch of an approach.

## Other rules
- A driver is alerted once for each crossing. A newer observation of the same ice doesn't alert again.
- Ice under the wheels isn't ahead, so ice at the very start of a route has no row.
- Ice at a junction is on every road that meets there, and so is a relay.
- An approach has no U-turn, and doesn't include the lane from the ice on to the next junction, even if a
  way round leads back. On a two-way street, a relay there serves the other lane.
- A relay that's on no approach, such as one beyond the warning distance or on a separate carriageway
  that leads away, keeps the warning but takes no turn to repeat it.
- A relay waits 0.1 ms for each metre that it's short of the warning distance, and 0.1 ms more.
- A truck judges a repeat from where it is when it hears it, and first takes a turn for any approach that
  it has come onto while waiting. Nothing cancels its turn for an approach that it no longer serves.
- Rounds are counted from the observation. A newer observation of a patch replaces the older one, whose
  repeats then silence nobody. A turn that's still waiting keeps its time, unless its warning has expired.
- A reporter sends at once, wherever it is. A vehicle has to be on the road when it reports.
- A vehicle has a steady speed, and takes part only from its departure to its arrival.
- A run lasts until the last warning has expired, and transmissions count even if nobody hears them.
- Two junctions are joined by at most one street, which is no shorter than the straight line.
- To rule out overflow, distances, routes and times are at most 1,000,000,000, coordinates are within
  100,000,000 of zero, and speeds are from 1 to 1,000 km/h.
