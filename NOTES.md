# Notes

## Rules that must always hold
1. A driver is alerted only by a live warning, and only when its ice lies ahead within the set road distance. However
   far it's carried, no repeat makes an observation newer or changes its kind. Once it has expired, nobody repeats it,
   and it neither raises nor lifts an alert. A warning expires by `expire-after` alone.
2. A driver who has heard a warning that's still live, and no newer all-clear of its patch, is alerted as soon as its
   ice is within that distance.
3. Of the relays on an approach that hear a warning, the one farthest from the ice by road repeats first. The nearer
   ones that hear it stay silent for that approach, if the road between them is no longer than `radio-range`. A repeat
   from farther away, from another branch or from no approach cancels no turn for that approach. The road between two
   relays on one side of the ice is the difference between their drives to it, even if they're on two branches of that
   side. Between two sides, it's the sum.
4. An oncoming truck carries a live warning over an empty stretch of an approach. A truck that's on no approach, but
   within `carry-within` of the ice, takes its turn too, and no message stops it from repeating.
5. Once a node has heard a live all-clear, no older warning of that patch alerts its driver or is repeated by it,
   whichever truck brings it, and however late, even after the all-clear has expired.
6. An alert is lifted only by an all-clear of that same patch, observed strictly later than every warning of it that
   the vehicle has heard.
7. Whether two nodes are in range depends only on how far apart they are.
8. No drive is shorter than the straight line between its ends.

Until it expires, an all-clear travels exactly as a warning does, so the rules for relays, above and below, hold
for both.

## Other rules

### Drivers
- A driver whose route reaches the ice only after more than the set distance isn't alerted yet, even if the map has a
  shorter way. Relays know nobody's route, and go by the map.
- While an alert stands for a crossing, there's no second one. Only an all-clear lifts it, and expiry doesn't. After a
  lifting, a newer warning alerts again.
- A vehicle checks its alerts when it's woken, and lifts before it raises. So an all-clear lifts nothing if a newer
  warning arrives in the same instant, before that check.
- Ice under the wheels isn't ahead, so ice at the very start of a route has no row.
- A crossing is of cleared ice if the newest observation that anyone made of the patch, strictly before the arrival, is
  an all-clear, however old. Such crossings are left out of `Warned before`, and have their own line if the scenario has
  a `clear`. At any other crossing, a lifted alert counts as none.

### Approaches
- Ice at a junction is on every road that meets there, and so is a relay.
- An approach has no U-turn, and doesn't include the lane from the ice on to the next junction, even if a way round
  leads back. With ice at a junction, that goes for every lane that leaves it. On a two-way street, a relay there serves
  the other lane.
- The road after a merge is on the approaches of all the branches that feed it. Where a street leads to the ice both
  ways round, a relay on it goes by the shorter way. Where two drives are equally short, all relays take the same one.
- Each road that runs onto the ice is a side of it. Any two different sides count as opposite, even when it's two
  relays' turns for a third side that are in question. A sender that's equally far from the ice by two sides counts as
  on the side of the approach in question.
- A relay on an approach also serves the other sides, if its drive to the ice is shorter than `radio-range`. For one of
  those, it's silenced by a repeat from that side, or from nearer the ice, within the limit of rule 3. No relay serves
  another branch across a fork.

### Turns
- A relay looks at where it is when it hears news, and at the start of each round. One that's still waiting when a round
  begins keeps the turns that it has, and takes none for that round. Rounds are counted from the observation.
- A relay waits 0.1 ms for each metre that it's short of the warning distance, and 0.1 ms more. One repeat serves all of
  its turns for a patch, and it's silent only once all of them are cancelled.
- On no approach, a relay waits as long as one at the ice, whichever way it's driving. Too far out to take a turn, it
  keeps the warning. Nothing cancels or puts off a turn from no approach, even if the truck has come onto an approach or
  passed the limit meanwhile.
- A truck judges a repeat from where it is when it hears it, and first takes a turn for any approach that it has come
  onto while waiting. Nothing cancels its turn for an approach that it no longer serves.
- Once a newer observation has replaced an older one, repeats of the older one silence nobody. A turn that's still
  waiting keeps its time, unless its observation has expired.
- An observation is expired from the very instant when its time is up. A turn that falls due from then on sends nothing,
  even one that an all-clear took over from a warning.
- A node that an all-clear didn't reach in time goes on with the older warning until that expires.

### Reports and runs
- A reporter sends at once, wherever it is, and takes its first turn in the next round. A vehicle has to be on the road
  when it reports.
- Of a warning and an all-clear from the same instant, the warning is newer. A node that holds such a warning makes no
  all-clear: nothing is sent, counted or traced, and it keeps its turns.
- Within one instant, reports of ice come first, then all-clears, and then the nodes are woken in the file's order.
- Whether a truck's repeat counts as `carried` goes by where it's sent from, wherever the truck took its turn. A unit's
  always counts under `repeats`.
- A vehicle has a steady speed, and takes part only from its departure to its arrival.
- A run lasts until the last observation has expired, and transmissions count even if nobody hears them. What a node
  sends during an outage counts as used.

### The map
- A street with no given length is its straight line rounded up to a whole metre, which adds up along a road in many
  short pieces. A given length that's short of the exact straight line, even by a fraction, is refused.
- Places along a road are whole metres, spread evenly along the straight line between its ends. `radio-range` and
  `carry-within` go by the exact points on the ground, and include the edge.
- Two junctions are joined by at most one street. One between two junctions at the same point needs a length.
- To rule out overflow, distances, routes and times are at most 1,000,000,000, coordinates are within 100,000,000 of
  zero, and speeds are from 1 to 1,000 km/h.
