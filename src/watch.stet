// What one relay does about one warning: when it repeats it, and when it stays silent.
//
// A relay contends when it first hears a warning, and again at the start of every round. It takes a
// duty for each approach that it can serve, which falls due sooner the farther it is from the ice.
// A repeat from farther back on an approach cancels the duty for that approach alone. If any duty
// is left when its time comes, the relay repeats, and that serves them all.
//
// The rounds are also what carry a warning over a gap. A truck contends from wherever it has got
// to, and in an empty stretch there's nobody to silence it.
import ./approaches { ApproachId, Approaches, Position }
import ./roads { Place, RoadMap }
import ./warnings { Settings, Warning }

// Relays a few metres apart differ by more than the time that a short message takes to send.
const wait_per_metre = 100us

// `distance` is how far back on the approach the relay was when it took the duty. It's negative
// for an approach from across the ice.
pub data Duty { approach: ApproachId, distance: Position, due: Moment }

pub type Watch {
  pub readonly warning: Warning,
  pub readonly approaches: Approaches,
  pub readonly duties: List<Duty> = [],
  next_round: Moment,  // It only applies while there are no duties.
}

// A watch with nothing to do until the next round.
pub fn Watch.new(map: RoadMap, settings: Settings, now: Moment, warning: Warning) -> Watch {
  Watch {
    warning,
    approaches: Approaches.to(map, warning.patch.place, settings.warning_distance),
    next_round: round_after(settings, warning, now),
  }
}

// Rounds are counted from the observation, so all relays begin them together.
fn round_after(settings: Settings, warning: Warning, now: Moment) -> Moment {
  warning.observed_at
    + (now - warning.observed_at).round_down(settings.round_length)
    + settings.round_length
}

fn wait_at(settings: Settings, distance: Position) -> Duration {
  (settings.warning_distance - distance + 1) * wait_per_metre
}

// Nobody repeats without listening first, and even one metre farther back is sooner.
pub proof fn farthest_is_first(settings: Settings, nearer: Position, farther: Position) {
  require nearer < farther <= settings.warning_distance

  claim 0s < wait_at(settings, farther) < wait_at(settings, nearer)
}

fn Watch.served_from(
  self,
  map: RoadMap,
  settings: Settings,
  place: Place,
) -> Map<ApproachId, Position> {
  @approaches.served_from(map, place, settings.radio_range)
}

// A relay that's on no approach is of no use there, and takes no duty.
pub fn Watch.contend(edit self, map: RoadMap, settings: Settings, now: Moment, place: Place) {
  claim @warning == old @warning
  claim every approach, distance in @served_from(map, settings, place) {
    @duties.has(Duty { approach, distance, due: now + wait_at(settings, distance) })
  }

  claim every duty in @duties {
    @served_from(map, settings, place).get(duty.approach) == duty.distance
      and duty.due == now + wait_at(settings, duty.distance)
  }

  @duties = @served_from(map, settings, place).map((approach, distance) => {
    Duty { approach, distance, due: now + wait_at(settings, distance) }
  })

  @next_round = round_after(settings, @warning, now)
}

// Returns whether this repeat cancelled the relay's last duty.
pub fn Watch.hear_repeat(
  edit self,
  map: RoadMap,
  settings: Settings,
  now: Moment,
  sender: Place,
) -> Bool {
  claim @warning == old @warning

  // A repeat never silences a relay that's on an approach, unless its sender is on that one too.
  claim every duty in old @duties {
    if duty.distance >= 0 and not @approaches.at(map, sender).has(duty.approach) {
      @duties.has(duty)
    }
  }

  // Where the sender does serve, it cancels just the duties of relays that are no farther back.
  claim every duty in old @duties {
    if @served_from(map, settings, sender).get(duty.approach) is some(distance) {
      @duties.has(duty) == (duty.distance > distance)
    }
  }

  claim every duty in @duties { (old @duties).has(duty) }

  if @duties.is_empty() { return false }

  served = @served_from(map, settings, sender)
  @duties.retain(
    duty => not (served.get(duty.approach) is some(distance) and distance >= duty.distance)
  )
  @next_round = round_after(settings, @warning, now)
  @duties.is_empty()
}

pub fn Watch.next_wake(self) -> Moment {
  claim every duty in @duties { result <= duty.due }

  @duties.map(duty => duty.due).min() else @next_round
}

// Returns whether to repeat the warning now.
pub fn Watch.wake(edit self, map: RoadMap, settings: Settings, now: Moment, place: Place) -> Bool {
  claim result == (old @duties).any(duty => duty.due <= now)
  claim @warning == old @warning

  // A duty isn't dropped while it waits.
  claim if not result {
    every duty in old @duties { @duties.has(duty) }
  }

  if now < @next_wake() { return false }
  if @duties.is_empty() {
    @contend(map, settings, now, place)
    return false
  }

  @duties.clear()
  @next_round = round_after(settings, @warning, now)
  true
}
