// The rules in every truck and roadside unit, which keep a watch for each patch that they know of.
import ./roads { Place, RoadMap }
import ./warnings { Patch, Settings, Warning }
import ./watch { Watch }

// All that goes over the air. A repeat has a new sender and the same warning.
pub data Message { warning: Warning, sender: Place }

pub type Relay { pub readonly watches: Map<Patch, Watch> = Map() }
  claim every patch, held in @watches { held.warning.patch == patch }

pub fn Relay.new() -> Relay { Relay {} }

spec fn Relay.holds(self, warning: Warning) -> Bool {
  @watches.get(warning.patch) is some(held) and held.warning == warning
}

// Announces the relay's own observation. The message is to be sent at once.
pub fn Relay.report(
  edit self,
  map: RoadMap,
  settings: Settings,
  place: Place,
  warning: Warning,
) -> Message {
  claim result.warning == warning
  claim every _, held in @watches { held.warning == warning or (old self).holds(held.warning) }

  @watches[warning.patch] = Watch(map, settings, warning.observed_at, warning)
  Message { warning, sender: place }
}

// Returns whether the message silenced this relay until the next round.
pub fn Relay.hear(
  edit self,
  map: RoadMap,
  settings: Settings,
  now: Moment,
  place: Place,
  message: Message,
) -> Bool {
  // No observation is made up or changed on its way in.
  claim every _, held in @watches {
    held.warning == message.warning or (old self).holds(held.warning)
  }

  // Short of a newer observation, a message only cancels duties for its own warning, on approaches
  // that its sender is on or that come from across the ice.
  claim every patch, before in old @watches {
    if patch != message.warning.patch or message.warning.observed_at <= before.warning.observed_at {
      every duty in before.duties {
        (before.warning == message.warning
            and (duty.distance < 0 or before.approaches.at(map, message.sender).has(duty.approach)))
          or (@watches.get(patch) is some(after) and after.duties.has(duty))
      }
    }
  }

  warning = message.warning
  if not warning.is_live(settings, now) { return false }

  if not (@watches.get(warning.patch) is some(known) and not warning.is_newer_than(known.warning)) {
    var fresh = Watch(map, settings, now, warning)
    fresh.contend(map, settings, now, place)
    @watches[warning.patch] = fresh
  }

  // An older observation can't stand in for the newer one that this relay has to pass on.
  edit held = @watches[warning.patch]
  held.warning == warning and held.hear_repeat(map, settings, now, message.sender)
}

// When to call `wake` next. Any other call may change this.
pub fn Relay.next_wake(self) -> Moment? { @watches.map((_, held) => held.next_wake()).min() }

// Forgets expired warnings, and returns the repeats that are due.
pub fn Relay.wake(
  edit self,
  map: RoadMap,
  settings: Settings,
  now: Moment,
  place: Place,
) -> List<Message> {
  // A repeat has the very observation that was heard, and only while that isn't too old.
  claim every message in result {
    (old self).holds(message.warning) and now - message.warning.observed_at < settings.lifetime
  }

  claim every _, held in @watches { (old self).holds(held.warning) }

  // A live warning is repeated if any of its duties is due.
  claim every _, held in old @watches {
    if held.warning.is_live(settings, now) and held.duties.any(duty => duty.due <= now) {
      result.has(Message { warning: held.warning, sender: place })
    }
  }

  @watches.retain((_, held) => held.warning.is_live(settings, now))

  var repeats = List<Message>()
  spec live = @watches
  for _, edit held in @watches {
    invariant every patch, before in live {
      if not _rest.has(patch) and before.duties.any(duty => duty.due <= now) {
        repeats.has(Message { warning: before.warning, sender: place })
      }
    }

    if held.wake(map, settings, now, place) {
      repeats.push(Message { warning: held.warning, sender: place })
    }
  }

  repeats
}
