// What one relay does about one warning: when it repeats it, and when it stays silent.
//
// A relay contends when it first hears a warning, and again at the start of every round. It takes a
// duty for each approach that it's on, which falls due sooner the farther it is from the ice. A
// repeat from farther back on an approach cancels the duty for that approach alone. If any duty is
// left when its time comes, the relay repeats, and that serves them all.
//
// The rounds are also what carry a warning over a gap. A truck contends from wherever it has got
// to, and in an empty stretch there's nobody to silence it.
import ./approaches { ApproachId, Approaches }
import ./roads { Metres, Place, RoadMap }
import ./warnings { Settings, Warning }

// Relays a few metres apart differ by more than the time that a short message takes to send.
const wait_per_metre = 100us

// `distance` is how far back on the approach the relay was when it took the duty.
pub data Duty { approach: ApproachId, distance: Metres, due: Moment }

pub type Watch {
  pub readonly warning: Warning,
  pub readonly approaches: Approaches,
  pub readonly duties: List<Duty> = [],
  next_round: Moment,  // It only applies while there are no duties.
}

// A watch with nothing to do until the next round.
pub fn Watch.new(map: RoadMap, settings: Settings, now: Moment, warning: Warning) -> Watch {
  Watch {
    warning,
    approaches: Approaches.to(map, warning.patch.place, settings.warning_distance),
    next_round: round_after(settings, warning, now),
  }
}

// Rounds are counted from the observation, so all relays begin them together.
fn round_after(settings: Settings, warning: Warning, now: Moment) -> Moment {
  warning.observed_at
    + (now - warning.observed_at).round_down(settings.round_length)
    + settings.round_length
}

fn wait_at(settings: Settings, distance: Metres) -> Duration {
  (settings.warning_distance - distance + 1) * wait_per_metre
}

// Nobody repeats without listening first, and even one metre farther back is sooner.
pub proof fn farthest_is_first(settings: Settings, nearer: Metres, farther: Metres) {
  require nearer < farther <= settings.warning_distance

  claim 0s < wait_at(settings, farther) < wait_at(settings, nearer)
}

// A relay that's on no approach is of no use there, and takes no duty.
pub fn Watch.contend(edit self, map: RoadMap, settings: Settings, now: Moment, place: Place) {
  claim @warning == old @warning
  claim every approach, distance in @approaches.at(map, place) {
    @duties.has(Duty { approach, distance, due: now + wait_at(settings, distance) })
  }

  claim every duty in @duties {
    @approaches.at(map, place).get(duty.approach) == duty.distance
      and duty.due == now + wait_at(settings, duty.distance)
  }

  @duties = @approaches.at(map, place).map((approach, distance) => {
    Duty { approach, distance, due: now + wait_at(settings, distance) }
  })

  @next_round = round_after(settings, @warning, now)
}

// Returns whether this repeat cancelled the relay's last duty.
pub fn Watch.hear_repeat(
  edit self,
  map: RoadMap,
  settings: Settings,
  now: Moment,
  sender: Place,
) -> Bool {
  claim @warning == old @warning

  // A repeat never cancels the duty for an approach that its sender isn't on.
  claim every duty in old @duties {
    if not @approaches.at(map, sender).has(duty.approach) { @duties.has(duty) }
  }

  // On the sender's own approaches, it cancels just the duties of relays that are no farther back.
  claim every duty in old @duties {
    if @approaches.at(map, sender).get(duty.approach) is some(distance) {
      @duties.has(duty) == (duty.distance > distance)
    }
  }

  claim every duty in @duties { (old @duties).has(duty) }

  if @duties.is_empty() { return false }

  served = @approaches.at(map, sender)
  @duties.retain(
    duty => not (served.get(duty.approach) is some(distance) and distance >= duty.distance)
  )
  @next_round = round_after(settings, @warning, now)
  @duties.is_empty()
}

pub fn Watch.next_wake(self) -> Moment {
  claim every duty in @duties { result <= duty.due }

  @duties.map(duty => duty.due).min() else @next_round
}

// Returns whether to repeat the warning now.
pub fn Watch.wake(edit self, map: RoadMap, settings: Settings, now: Moment, place: Place) -> Bool {
  claim result == (old @duties).any(duty => duty.due <= now)
  claim @warning == old @warning

  // A duty isn't dropped while it waits.
  claim if not result {
    every duty in old @duties { @duties.has(duty) }
  }

  if now < @next_wake() { return false }
  if @duties.is_empty() {
    @contend(map, settings, now, place)
    return false
  }

  @duties.clear()
  @next_round = round_after(settings, @warning, now)
  true
}
