# Notes

## Open questions
- **Whose "ahead"?** We take it to mean along the driver's own route. A driver who will turn off
  before the ice isn't alerted, and neither is one whose route reaches it only after more than the
  set distance, even if the map has a shorter way. Relays know nobody's route, and go by the map.
- **Do cars relay?** The spec names only trucks and roadside units, so cars just listen.
- **Is a relay before a fork silenced by a repeat from one of the branches?** Only for that branch.
  It still repeats unless every other branch behind it has been served too.

## Rules that must always hold
1. I'm alerted only when the ice lies ahead of me, within the set road distance.
2. If I've heard a warning that's still live, I'm alerted as soon as its ice is within that distance.
3. A repeat on one branch never silences the relay for another.
4. Repeating a warning never makes its observation newer, and once the observation is too old, nobody
   repeats it or is alerted by it.
5. Of the relays on an approach that hear a warning, the one farthest from the ice by road repeats
   first, and the nearer ones that hear it stay silent for that approach.
6. A warning crosses an empty stretch if an oncoming truck drives across it.
