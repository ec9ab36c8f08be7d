# Notes

## Open questions
- Two relays on different branches of one side may both serve the other side of the ice. For that side, the road
  between them is taken as the difference between their drives to the ice, as the owner defined it, though the
  way by the fork is longer. Should it be the way by the fork? Their own branches aren't affected.
- A truck that's heading for the ice, at a junction just at the warning distance, has its repeat counted as
  `carried` (bug 5 in REVIEWS.md). The owner has asked for the other answers to stay. Should this one change?

## Rules that must always hold
1. I'm alerted only when the ice lies ahead of me, within the set road distance.
2. If I've heard a warning that's still live, and no newer all-clear of its patch, I'm alerted as soon as its
   ice is within that distance.
3. A repeat on one branch never silences the relay for another.
4. Repeating a warning never makes its observation newer, and once the observation is too old, nobody
   repeats it or is alerted by it.
5. Of the relays on an approach that hear a warning, the one farthest from the ice by road repeats
   first, and the nearer ones that hear it stay silent for that approach, if they're within `radio-range` of it
   by road.
6. An oncoming truck carries a live warning over an empty stretch of an approach.
7. A truck that's on no approach, but within `carry-within` of the ice, takes its turn with a live
   warning, and no message stops it from repeating.
8. A repeat that's sent from no approach, such as the lane just past the ice, never silences a relay.
9. However far a warning is carried, its observation gets no newer, and I'm alerted only when the ice lies
   ahead of me within the warning distance.
10. Once a node has heard a live all-clear, no older warning of that patch alerts its driver or is repeated by
    it, whichever truck brings it, and however late, even after the all-clear has expired.
11. My alert is lifted only by an all-clear of that same patch, observed strictly later than every warning of
    it that I've heard.
12. Repeating an all-clear never makes it newer, and no repeat turns one kind of observation into the other.
13. Once an all-clear has expired, nobody repeats it, and it lifts no alert.
14. `clear-expire-after` never makes a warning expire sooner or later.
15. A repeat from more than `radio-range` away by road silences nobody, and cancels no turn.
16. Whether two nodes are in range depends only on how far apart they are.
17. No drive is shorter than the straight line between its ends.

Until it expires, an all-clear travels exactly as a warning does, so the rules for relays, above and below, hold
for both.

## Other rules
- "Ahead" is along the driver's own route. A driver who will turn off before the ice isn't alerted, and
  neither is one whose route reaches it only after more than the set distance, even if the map has a
  shorter way. Relays know nobody's route, and go by the map.
- Cars only listen.
- While an alert stands for a crossing, there's no second one. After a lifting, a newer warning alerts again.
- A live all-clear that's news lifts the alerts for its patch that are still ahead, unless the vehicle holds
  a newer warning by its turn in that instant. Nothing else lifts an alert, not even expiry.
- A vehicle that lifts some alerts and raises others in one turn lifts first.
- Ice under the wheels isn't ahead, so ice at the very start of a route has no row.
- An all-clear from the very instant of arrival doesn't count for that crossing. So the crossing on which a
  truck gives the all-clear is shown as it would be without it.
- Ice at a junction is on every road that meets there, and so is a relay.
- An approach has no U-turn, and doesn't include the lane from the ice on to the next junction, even if a
  way round leads back. With ice at a junction, that goes for every lane that leaves it. On a two-way street, a
  relay there serves the other lane.
- A relay looks at where it is when it hears news, and at the start of each round. One that's still
  waiting when a round begins keeps the turns that it has, and takes none for that round.
- If it's then on no approach, it takes a turn if the ice is within `carry-within` for a truck, whichever
  way it's driving, or within `radio-range` for a unit. Both are straight lines, and include the edge.
  Farther out, it keeps the warning and takes no turn.
- Nothing that a relay hears cancels a turn that it took on no approach, or puts it off, even if it has
  come onto an approach or passed the limit meanwhile. One repeat serves all of its turns for a patch.
- A relay waits 0.1 ms for each metre that it's short of the warning distance, and 0.1 ms more. On no
  approach, it waits as long as one at the ice. The wait has no limit.
- A relay before a fork is silent only once every branch behind it has been served.
- A relay on an approach also serves the other side of the ice, if its drive to the ice is shorter than the
  radio's range. A repeat from that side, or from nearer the ice, silences it for that side, within the limit
  of rule 15. There's no such rule across a fork.
- Each road that runs onto the ice is a side of it. The road between two relays is the sum of their drives for
  any two different sides, even when it's their turns for a third side that are in question. A sender
  that's equally far from the ice by two sides counts as on the side of the approach in question.
- No rule sends a warning toward the ice.
- A truck judges a repeat from where it is when it hears it, and first takes a turn for any approach that
  it has come onto while waiting. Nothing cancels its turn for an approach that it no longer serves.
- Rounds are counted from the observation. A newer observation of a patch, of either kind, replaces the older
  one, whose repeats then silence nobody. A turn that's still waiting keeps its time, unless its observation
  has expired.
- An all-clear expires after `clear-expire-after` or `expire-after`, whichever is sooner, and from that very
  instant. A turn that falls due from then on sends nothing, even one that it took over from a warning.
- A node that an all-clear didn't reach in time goes on with the older warning until that expires.
- Of a warning and an all-clear from the same instant, the warning is newer. A node that holds such a warning
  makes no all-clear: nothing is sent, counted or traced, and its turns stay as they were.
- A reporter sends at once, wherever it is, and takes its first turn in the next round. A vehicle has to be
  on the road when it reports.
- A truck's repeat counts as `carried` if it's sent from no approach, wherever the truck took its turn. A
  unit's always counts under `repeats`.
- A vehicle has a steady speed, and takes part only from its departure to its arrival.
- A run lasts until the last observation has expired, and transmissions count even if nobody hears them. What
  a node sends during an outage counts as used.
- Two junctions are joined by at most one street. One between two junctions at the same point needs a length.
- To rule out overflow, distances, routes and times are at most 1,000,000,000, coordinates are within
  100,000,000 of zero, and speeds are from 1 to 1,000 km/h.
