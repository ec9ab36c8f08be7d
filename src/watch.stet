// What one relay does about one warning: when it repeats it, and when it stays silent.
//
// A relay contends when it first hears a warning, and again at the start of every round. It takes a
// duty for each approach that it can serve, which falls due sooner the farther it is from the ice.
// A repeat from farther back on an approach cancels the duty for that approach alone. If any duty
// is left when its time comes, the relay repeats, and that serves them all.
//
// The rounds are also what carry a warning over a gap. A truck contends from wherever it has got
// to, and in an empty stretch there's nobody to silence it.
import ./approaches { ApproachId, Approaches, Position }
import ./drives
import ./roads { Place, RoadMap }
import ./warnings { Settings, Warning }

// Relays a few metres apart differ by more than the time that a short message takes to send.
const wait_per_metre = 100us

// `distance` is how far back on the approach the relay was when it took the duty. It's negative
// for an approach from across the ice.
pub data Duty { approach: ApproachId, distance: Position, due: Moment }

pub type Watch {
  pub readonly warning: Warning,
  pub readonly approaches: Approaches,
  pub readonly duties: List<Duty> = [],
  pub readonly post: ProofOnly<Place>,  // Where the relay was when it took those duties.
  pub readonly next_round: Moment,      // It only applies while there are no duties.
}
  claim every method {
    @warning == old @warning and identical(@approaches, old @approaches)
  }

// A watch with nothing to do until the next round.
pub fn Watch.new(map: RoadMap, settings: Settings, now: Moment, warning: Warning) -> Watch {
  claim result.warning == warning and result.duties.is_empty()
  claim result.awaits_round_after(settings, now) and result.follows(map, settings)

  Watch {
    warning,
    approaches: Approaches.to(map, warning.patch.place, settings.warning_distance),
    post: proof_only(warning.patch.place),
    next_round: round_after(settings, warning, now),
  }
}

// Rounds are counted from the observation, so all relays begin them together.
fn round_after(settings: Settings, warning: Warning, now: Moment) -> Moment {
  claim is_next_round(result, settings, warning, now)

  warning.observed_at
    + (now - warning.observed_at).round_down(settings.round_length)
    + settings.round_length
}

fn wait_at(settings: Settings, distance: Position) -> Duration {
  // The other claims go by this wait, and would all hold for one that outlasts the warning.
  claim result.micros() == 100 * (settings.warning_distance - distance) + 100

  (settings.warning_distance - distance + 1) * wait_per_metre
}

// Nobody repeats without listening first, and even one metre farther back is sooner.
pub proof fn farthest_is_first(settings: Settings, nearer: Position, farther: Position) {
  require nearer < farther <= settings.warning_distance

  claim 0s < wait_at(settings, farther) < wait_at(settings, nearer)
}

pub fn Watch.served_from(
  self,
  map: RoadMap,
  settings: Settings,
  place: Place,
) -> Map<ApproachId, Position> {
  @approaches.served_from(map, place, settings.radio_range)
}

// A relay that's on no approach is of no use there, and takes no duty.
pub fn Watch.contend(edit self, map: RoadMap, settings: Settings, now: Moment, place: Place) {
  claim @is_contending(map, settings, now, place)
  claim @awaits_round_after(settings, now)
  claim if (old self).follows(map, settings) {
    @follows(map, settings) and @stands_by(map, settings, now, place)
  }

  spec (ice, reach) = (@warning.patch.place, settings.warning_distance)
  prove if @follows(map, settings) and drives.is_approaching(map, place, reach, ice) {
    @approaches.includes(map, place, reach)
  } by {
    approaches.no_approach_is_missed(@approaches, map, ice, reach, place, reach)
  }

  @post = proof_only(place)
  @duties = @served_from(map, settings, place).map((approach, distance) => {
    Duty { approach, distance, due: now + wait_at(settings, distance) }
  })

  @next_round = round_after(settings, @warning, now)
  prove every duty in @duties {
    if (old self).follows(map, settings) and duty.distance >= 0 {
      duty.distance <= reach and drives.is_before(map, place, duty.distance, ice)
    }
  } by {
    approaches.distance_is_by_road(
      @approaches, map, ice, reach, duty.approach, place, duty.distance,
    )
  }
}

// Returns whether this repeat cancelled the relay's last duty.
pub fn Watch.hear_repeat(
  edit self,
  map: RoadMap,
  settings: Settings,
  now: Moment,
  sender: Place,
) -> Bool {
  // A repeat never silences a relay that's on an approach, unless its sender is on that one too.
  claim every duty in old @duties {
    if duty.distance >= 0 and not @approaches.at(map, sender).has(duty.approach) {
      @duties.has(duty)
    }
  }

  // The same, without the lookup that the code uses: a driver at the sender would pass the relay.
  claim if (old self).follows(map, settings) {
    every duty in old @duties {
      duty.distance < 0 or @duties.has(duty) or @has_behind(map, sender, duty)
    }
  }

  claim @post == old @post
  claim if (old self).follows(map, settings) { @follows(map, settings) }

  // It cancels just the duties that the sender serves from at least as far back.
  claim every duty: Duty {
    @duties.has(duty)
      == ((old @duties).has(duty) and not is_served_by(duty, @served_from(map, settings, sender)))
  }

  claim result == (not (old @duties).is_empty() and @duties.is_empty())

  // Silence lasts only until the next round, and later repeats don't put that off.
  claim if (old @duties).is_empty() {
    identical(self, old self)
  } else {
    @awaits_round_after(settings, now)
  }

  if @duties.is_empty() { return false }

  served = @served_from(map, settings, sender)
  prove every duty in @duties {
    if @follows(map, settings) and duty.distance >= 0 and is_served_by(duty, served) {
      @has_behind(map, sender, duty)
    }
  } by {
    approaches.one_approach_is_one_drive(
      @approaches,
      map,
      @warning.patch.place,
      settings.warning_distance,
      duty.approach,
      sender,
      served[duty.approach],
      @post,
      duty.distance,
    )
  }

  @duties.retain(
    duty => not (served.get(duty.approach) is some(distance) and distance >= duty.distance)
  )
  @next_round = round_after(settings, @warning, now)
  @duties.is_empty()
}

pub fn Watch.next_wake(self) -> Moment {
  claim every duty in @duties { result <= duty.due }
  claim if @duties.is_empty() {
    result == @next_round
  } else {
    @duties.any(duty => duty.due == result)
  }

  @duties.map(duty => duty.due).min() else @next_round
}

// Returns whether to repeat the warning now.
pub fn Watch.wake(edit self, map: RoadMap, settings: Settings, now: Moment, place: Place) -> Bool {
  claim result == (old self).has_duty_due(now)
  claim @has_woken(old self, map, settings, now, place)
  claim if (old self).follows(map, settings) { @follows(map, settings) }

  if now < @next_wake() { return false }
  if @duties.is_empty() {
    @contend(map, settings, now, place)
    return false
  }

  @duties.clear()
  @next_round = round_after(settings, @warning, now)
  true
}

// Whether the watch has been given this map and these settings all along.
pub spec fn Watch.follows(self, map: RoadMap, settings: Settings) -> Bool {
  @approaches.are_to(map, @warning.patch.place, settings.warning_distance)
    and every duty in @duties {
      duty.distance < 0 or @approaches.has_spot(map, @post, duty.approach, duty.distance)
    }
}

// Whether a sender is behind the relay, on the map itself, for a duty on one of its own approaches.
pub spec fn Watch.has_behind(self, map: RoadMap, sender: Place, duty: Duty) -> Bool {
  drives.is_behind(map, sender, @post, duty.distance, @warning.patch.place)
}

// Whether a relay that began to wait `now`, at this place, does as the map calls for. On a way to
// the ice it has a duty there, and it waits by its true distance from the ice.
pub spec fn Watch.stands_by(
  self,
  map: RoadMap,
  settings: Settings,
  now: Moment,
  place: Place,
) -> Bool {
  ice = @warning.patch.place
  (not drives.is_approaching(map, place, settings.warning_distance, ice)
      or @duties.any(duty => duty.distance >= 0))
    and @waits_by_road(map, settings, now, place)
}

pub spec fn Watch.waits_by_road(
  self,
  map: RoadMap,
  settings: Settings,
  now: Moment,
  place: Place,
) -> Bool {
  every duty in @duties {
    duty.due == now + wait_at(settings, duty.distance)
      and (duty.distance < 0
        or (duty.distance <= settings.warning_distance
          and drives.is_before(map, place, duty.distance, @warning.patch.place)))
  }
}

// Whether `start` is the first round to begin after `now`. It says nothing before the observation,
// or within a round of the last Moment, some 18,000 years from now.
spec fn is_next_round(start: Moment, settings: Settings, warning: Warning, now: Moment) -> Bool {
  opaque

  length = settings.round_length.micros()
  now < warning.observed_at
    or now.micros() + length > 1 << 59
    or (0 < start.micros() - now.micros() <= length
      and (start.micros() - warning.observed_at.micros()) % length == 0)
}

pub spec fn Watch.awaits_round_after(self, settings: Settings, now: Moment) -> Bool {
  is_next_round(@next_round, settings, @warning, now)
}

pub spec fn Watch.has_duty_due(self, now: Moment) -> Bool { @duties.any(duty => duty.due <= now) }

// The duties are just those of a relay that began to wait `now`, at this place.
spec fn Watch.is_contending(
  self,
  map: RoadMap,
  settings: Settings,
  now: Moment,
  place: Place,
) -> Bool {
  @post == place and @served_from(map, settings, place) returns _ and every duty: Duty {
    @duties.has(duty) == is_taken(duty, settings, now, @served_from(map, settings, place))
  }
}

// What waking does. One repeat serves all the duties. With none left, a new round begins on time,
// from wherever the relay is by then. Otherwise it goes on waiting.
pub spec fn Watch.has_woken(
  self,
  before: Watch,
  map: RoadMap,
  settings: Settings,
  now: Moment,
  place: Place,
) -> Bool {
  if before.has_duty_due(now) {
    @duties.is_empty() and @awaits_round_after(settings, now)
  } else if before.duties.is_empty() and before.next_round <= now {
    @is_contending(map, settings, now, place)
      and @awaits_round_after(settings, now)
      and (not before.follows(map, settings) or @stands_by(map, settings, now, place))
  } else {
    identical(self, before)
  }
}

// Whether a relay that begins to wait `now`, at these positions, takes this duty.
pub spec fn is_taken(
  duty: Duty,
  settings: Settings,
  now: Moment,
  relay: Map<ApproachId, Position>,
) -> Bool {
  relay.get(duty.approach) == duty.distance and duty.due == now + wait_at(settings, duty.distance)
}

// Whether a repeat from these positions is from at least as far back on the duty's approach.
pub spec fn is_served_by(duty: Duty, sender: Map<ApproachId, Position>) -> Bool {
  sender.get(duty.approach) is some(distance) and distance >= duty.distance
}
