// The rules in every truck and roadside unit, which keep a watch for each patch that they know of.
import ./roads { Place, RoadMap }
import ./warnings { Patch, Settings, Warning }
import ./watch { Watch }

// All that goes over the air. A repeat has a new sender and the same warning.
pub data Message { warning: Warning, sender: Place }

pub type Relay { pub readonly watches: Map<Patch, Watch> = Map() }

pub fn Relay.new() -> Relay { Relay {} }

// Announces the relay's own observation. The message is to be sent at once.
pub fn Relay.report(
  edit self,
  map: RoadMap,
  settings: Settings,
  place: Place,
  warning: Warning,
) -> Message {
  @watches[warning.patch] = Watch(map, settings, warning.observed_at, warning)
  Message { warning, sender: place }
}

// Returns whether the message silenced this relay until the next round.
pub fn Relay.hear(
  edit self,
  map: RoadMap,
  settings: Settings,
  now: Moment,
  place: Place,
  message: Message,
) -> Bool {
  warning = message.warning
  if not warning.is_live(settings, now) { return false }

  if not (@watches.get(warning.patch) is some(known) and not warning.is_newer_than(known.warning)) {
    var fresh = Watch(map, settings, now, warning)
    fresh.contend(map, settings, now, place)
    @watches[warning.patch] = fresh
  }

  // An older observation can't stand in for the newer one that this relay has to pass on.
  edit held = @watches[warning.patch]
  held.warning == warning and held.hear_repeat(map, settings, now, message.sender)
}

// When to call `wake` next. Any other call may change this.
pub fn Relay.next_wake(self) -> Moment? { @watches.map((_, held) => held.next_wake()).min() }

// Forgets expired warnings, and returns the repeats that are due.
pub fn Relay.wake(
  edit self,
  map: RoadMap,
  settings: Settings,
  now: Moment,
  place: Place,
) -> List<Message> {
  @watches.retain((_, held) => held.warning.is_live(settings, now))

  var repeats = List<Message>()
  for _, edit held in @watches {
    if held.wake(map, settings, now, place) {
      repeats.push(Message { warning: held.warning, sender: place })
    }
  }

  repeats
}
