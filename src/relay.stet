// The rules in every truck and roadside unit, which keep a watch for each patch that they know of.
import ./roads { Place, RoadMap }
import ./warnings { Observation, Patch, Settings }
import ./watch { RelayKind, Turns, Watch }

// All that goes over the air. A repeat has a new sender and the same observation.
pub data Message { observation: Observation, sender: Place }

// A watch ends when its observation expires. The observation then moves to `expired`, since an
// all-clear has to keep out the older warnings for as long as they're live.
pub type Relay {
  pub readonly kind: RelayKind,
  pub readonly watches: Map<Patch, Watch> = Map(),
  pub readonly expired: Map<Patch, Observation> = Map(),
}
  claim every patch, held in @watches {
    held.observation.patch == patch and not @expired.has(patch)
  }
  claim every method { @kind == old @kind }

  // The relay never goes back to an older observation, whatever its clock says.
  claim every method {
    every past: Observation {
      if (old self).is_up_to(past) { @is_up_to(past) }
    }
  }

pub fn Relay.new(kind: RelayKind) -> Relay {
  claim result.kind == kind and result.watches.is_empty() and result.expired.is_empty()

  Relay { kind }
}

// The newest observation that the relay has had of a patch, whether or not it's still live.
fn Relay.newest(self, patch: Patch) -> Observation? {
  claim result == @newest_known(patch)

  if @watches.get(patch) is some(held) { held.observation } else { @expired.get(patch) }
}

// Announces the relay's own observation, unless it holds a newer one, as a warning from the instant
// of an all-clear is. The message is to be sent at once.
pub fn Relay.report(
  edit self,
  map: RoadMap,
  settings: Settings,
  place: Place,
  observation: Observation,
) -> Message? {
  claim if (old self).newest_known(observation.patch) is some(before)
      and warnings.is_newer(before, observation) {
    result is none and identical(self, old self)
  } else {
    result == Message { observation, sender: place }
  }

  claim every _, held in @watches {
    held.observation == observation or (old self).holds(held.observation)
  }

  // The reporter then takes part in the rounds.
  claim if result is not none {
    @watches.get(observation.patch) is some(held)
      and held.observation == observation
      and held.turns.is_empty()
      and held.awaits_round_after(settings, observation.observed_at)
  }

  claim @differs_only_for(old self, observation.patch)
  claim if (old self).follows(map, settings) { @follows(map, settings) }

  if @newest(observation.patch) is some(known) and known.is_newer_than(observation) { return none }

  @keep(Watch(map, settings, observation.observed_at, observation))
  Message { observation, sender: place }
}

// Returns whether the message silenced this relay until the next round.
pub fn Relay.hear(
  edit self,
  map: RoadMap,
  settings: Settings,
  now: Moment,
  place: Place,
  message: Message,
) -> Bool {
  // Hearing: news is taken up, a live repeat is judged by its watch, and all else is ignored.
  claim if (old self).is_news(settings, now, message.observation) {
    @has_taken_up(old self, map, settings, now, place, message)
  } else if (old self).holds(message.observation)
      and warnings.is_in_date(message.observation, settings, now) {
    @has_heard_repeat(old self, map, settings, now, place, message)
  } else {
    not result and identical(self, old self)
  }

  // Waiting: no message puts off a live turn, even with a newer observation.
  claim @keeps_live_turns(old self, map, settings, now, place, message)

  // Branches: a relay is silenced only by a sender that may cancel one of its turns.
  claim if result {
    @watches.get(message.observation.patch) is some(after)
      and after.is_silenced_by(map, settings, place, message.sender)
  }

  claim @differs_only_for(old self, message.observation.patch)
  claim if (old self).follows(map, settings) { @follows(map, settings) }

  observation = message.observation
  if observation.is_news(settings, now, @newest(observation.patch)) {
    var fresh = Watch(map, settings, now, observation)
    fresh.contend(map, settings, @kind, now, place, @pending(settings, now, observation.patch))

    // So if one of these is gone after the repeat, the sender may cancel it.
    prove every approach, _ in fresh.served_from(map, settings, place).positions {
      fresh.turns.has(:serve(approach))
    }

    @keep(fresh)
  }

  // An older observation can't stand in for the newer one that this relay has to pass on.
  edit held = @watches.get(observation.patch) else return false
  held.observation == observation
    and observation.is_live(settings, now)
    and held.hear_repeat(map, settings, now, place, message.sender)
}

// Replaces all that the relay had for this watch's patch.
fn Relay.keep(edit self, take fresh: Watch) {
  proved require not (@newest_known(fresh.observation.patch) is some(known)
    and warnings.is_newer(known, fresh.observation))

  patch = fresh.observation.patch
  _ = @expired.swap_remove(patch)
  @watches[patch] = fresh
}

// The turns that a newer observation takes over. If it started the wait again, frequent reports
// could keep the relay from ever repeating.
fn Relay.pending(self, settings: Settings, now: Moment, patch: Patch) -> Turns {
  if @watches.get(patch) is some(held) and held.observation.is_live(settings, now) {
    held.turns
  } else {
    Map()
  }
}

// When to call `wake` next. Any other call may change this.
pub fn Relay.next_wake(self) -> Moment? {
  // It's in time for every turn, and for every round that's to begin.
  claim every _, held in @watches { result is some(at) and at <= held.next_wake() }
  claim if result is some(at) {
    any _, held in @watches { at == held.next_wake() }
  }

  @watches.map((_, held) => held.next_wake()).min()
}

// Ends the watches of expired observations, and returns the repeats that are due.
pub fn Relay.wake(
  edit self,
  map: RoadMap,
  settings: Settings,
  now: Moment,
  place: Place,
) -> List<Message> {
  // A repeat has the very observation that was heard, and only while that isn't too old.
  claim every message in result {
    (old self).holds(message.observation)
      and warnings.is_in_date(message.observation, settings, now)
  }

  claim every _, held in @watches { (old self).holds(held.observation) }

  // No warning is repeated after a newer all-clear was heard, even once that has expired.
  claim every patch: Patch { @newest_known(patch) == (old self).newest_known(patch) }
  claim every past: Observation {
    if (old self).is_up_to(past) {
      every message in result {
        message.observation.patch != past.patch or not warnings.is_newer(past, message.observation)
      }
    }
  }

  // A live observation is repeated if any of its turns is due.
  claim every _, held in old @watches {
    if held.observation.is_live(settings, now) and held.has_turn_due(now) {
      result.has(Message { observation: held.observation, sender: place })
    }
  }

  claim every message in result {
    message.sender == place
      and (old @watches).get(message.observation.patch) is some(held)
      and held.has_turn_due(now)
  }

  // A live observation is kept, and each of its rounds begins from wherever the relay is by then.
  // That's what carries it over a gap.
  claim every patch, before in old @watches {
    if before.observation.is_live(settings, now) {
      @watches.get(patch) is some(after)
        and after.observation == before.observation
        and after.has_woken(before, map, settings, @kind, now, place)
    }
  }

  // So it takes a turn in a round that finds it on no approach, but near enough to the ice.
  claim every patch, before in old @watches {
    if before.follows(map, settings)
        and before.observation.is_live(settings, now)
        and before.turns.is_empty()
        and before.next_round <= now
        and watch.is_near_off_approach(map, settings, @kind, place, patch.place) {
      @watches.get(patch) is some(after) and after.turns.has(:off_approach)
    }
  }

  claim if (old self).follows(map, settings) { @follows(map, settings) }

  @end_expired_watches(settings, now)

  var repeats = List<Message>()
  spec live = @watches
  for _, edit held in @watches {
    invariant every patch, before in live {
      if not _rest.has(patch) and before.has_turn_due(now) {
        repeats.has(Message { observation: before.observation, sender: place })
      }
    }

    invariant every patch, before in live {
      @watches.get(patch) is some(after)
        and if _rest.has(patch) {
          identical(after, before)
        } else {
          after.observation == before.observation
            and after.has_woken(before, map, settings, @kind, now, place)
        }
    }

    if held.wake(map, settings, @kind, now, place) {
      repeats.push(Message { observation: held.observation, sender: place })
    }
  }

  repeats
}

// Whether a repeat that `wake` has just returned counts as carried, as a truck's does when it's on
// no approach, or is driving against the traffic on one.
pub fn Relay.is_carrying(self, map: RoadMap, repeat: Message) -> Bool {
  @kind is :truck and not @watches[repeat.observation.patch].heads_for_the_ice(map, repeat.sender)
}

fn Relay.end_expired_watches(edit self, settings: Settings, now: Moment) {
  claim every patch: Patch { @newest_known(patch) == (old self).newest_known(patch) }
  claim every patch, held in @watches {
    held.observation.is_live(settings, now) and identical((old @watches).get(patch), some(held))
  }

  claim every patch, before in old @watches {
    if before.observation.is_live(settings, now) { @watches.has(patch) }
  }

  for patch, held in @watches {
    invariant every other: Patch {
      @expired.get(other)
        == if not _rest.has(other)
            and @watches.get(other) is some(done)
            and not done.observation.is_live(settings, now) {
              some(done.observation)
            } else {
              (old @expired).get(other)
            }
    }

    if not held.observation.is_live(settings, now) { @expired[patch] = held.observation }
  }

  @watches.retain((_, held) => held.observation.is_live(settings, now))
}

spec fn Relay.newest_known(self, patch: Patch) -> Observation? {
  @watches.get(patch)?.observation else @expired.get(patch)
}

// Whether the relay has been given this map and these settings all along.
spec fn Relay.follows(self, map: RoadMap, settings: Settings) -> Bool {
  every _, held in @watches { held.follows(map, settings) }
}

spec fn Relay.holds(self, observation: Observation) -> Bool {
  @watches.get(observation.patch) is some(held) and held.observation == observation
}

// Whether an observation is live, and newer than any that the relay has had of its patch.
spec fn Relay.is_news(self, settings: Settings, now: Moment, observation: Observation) -> Bool {
  warnings.is_in_date(observation, settings, now) and not @is_up_to(observation)
}

// Whether the relay has had this observation, or a newer one of its patch.
spec fn Relay.is_up_to(self, past: Observation) -> Bool {
  warnings.is_up_to(@newest_known(past.patch), past)
}

spec fn Relay.differs_only_for(self, before: Relay, changed: Patch) -> Bool {
  every patch: Patch {
    patch == changed
      or (identical(@watches.get(patch), before.watches.get(patch))
        and @expired.get(patch) == before.expired.get(patch))
  }
}

// The relay has a new watch for the message's observation, which takes over the pending turns.
spec fn Relay.has_taken_up(
  self,
  before: Relay,
  map: RoadMap,
  settings: Settings,
  now: Moment,
  place: Place,
  message: Message,
) -> Bool {
  patch = message.observation.patch
  @watches.get(patch) is some(after)
    and after.observation == message.observation
    and before.pending(settings, now, patch) returns _
    and after.has_begun(
      before.pending(settings, now, patch),
      map,
      settings,
      @kind,
      now,
      place,
      message.sender,
    )
}

// The watch that the relay already had for the message's observation has heard it again.
spec fn Relay.has_heard_repeat(
  self,
  before: Relay,
  map: RoadMap,
  settings: Settings,
  now: Moment,
  place: Place,
  message: Message,
) -> Bool {
  before.watches.get(message.observation.patch) is some(held)
    and @watches.get(message.observation.patch) is some(after)
    and after.observation == held.observation
    and after.has_heard(held, map, settings, now, place, message.sender)
}

// If the relay had a live observation of the message's patch, its turns are kept.
spec fn Relay.keeps_live_turns(
  self,
  before: Relay,
  map: RoadMap,
  settings: Settings,
  now: Moment,
  place: Place,
  message: Message,
) -> Bool {
  held = before.watches.get(message.observation.patch) else return true
  if not warnings.is_in_date(held.observation, settings, now) { return true }

  @watches.get(message.observation.patch) is some(after)
    and after.keeps(held.turns, map, settings, place, message.sender)
}
