// What one relay does about one warning: when it repeats it, and when it stays silent.
//
// A relay contends when it first hears a warning, and again at the start of every round. It takes a
// duty for each approach that it's on, which falls due sooner the farther it is from the ice. A
// repeat from farther back on an approach cancels the duty for that approach alone. If any duty is
// left when its time comes, the relay repeats, and that serves them all.
//
// The rounds are also what carry a warning over a gap. A truck contends from wherever it has got
// to, and in an empty stretch there's nobody to silence it.
import ./approaches { ApproachId, Approaches }
import ./roads { Metres, Place, RoadMap }
import ./warnings { Settings, Warning }

// Relays a few metres apart differ by more than the time that a short message takes to send.
const wait_per_metre = 100us

// `distance` is how far back on the approach the relay was when it took the duty.
pub data Duty { approach: ApproachId, distance: Metres, due: Moment }

pub type Watch {
  pub readonly warning: Warning,
  pub readonly approaches: Approaches,
  pub readonly duties: List<Duty> = [],
  next_round: Moment,  // It only applies while there are no duties.
}

// A watch with nothing to do until the next round.
pub fn Watch.new(map: RoadMap, settings: Settings, now: Moment, warning: Warning) -> Watch {
  Watch {
    warning,
    approaches: Approaches.to(map, warning.patch.place, settings.warning_distance),
    next_round: round_after(settings, warning, now),
  }
}

// Rounds are counted from the observation, so all relays begin them together.
fn round_after(settings: Settings, warning: Warning, now: Moment) -> Moment {
  warning.observed_at
    + (now - warning.observed_at).round_down(settings.round_length)
    + settings.round_length
}

fn wait_at(settings: Settings, distance: Metres) -> Duration {
  (settings.warning_distance - distance + 1) * wait_per_metre
}

// A relay that's on no approach is of no use there, and takes no duty.
pub fn Watch.contend(edit self, map: RoadMap, settings: Settings, now: Moment, place: Place) {
  @duties = @approaches.at(map, place).map((approach, distance) => {
    Duty { approach, distance, due: now + wait_at(settings, distance) }
  })

  @next_round = round_after(settings, @warning, now)
}

// Returns whether this repeat cancelled the relay's last duty.
pub fn Watch.hear_repeat(
  edit self,
  map: RoadMap,
  settings: Settings,
  now: Moment,
  sender: Place,
) -> Bool {
  if @duties.is_empty() { return false }

  served = @approaches.at(map, sender)
  @duties.retain(
    duty => not (served.get(duty.approach) is some(distance) and distance >= duty.distance)
  )
  @next_round = round_after(settings, @warning, now)
  @duties.is_empty()
}

pub fn Watch.next_wake(self) -> Moment { @duties.map(duty => duty.due).min() else @next_round }

// Returns whether to repeat the warning now.
pub fn Watch.wake(edit self, map: RoadMap, settings: Settings, now: Moment, place: Place) -> Bool {
  if now < @next_wake() { return false }
  if @duties.is_empty() {
    @contend(map, settings, now, place)
    return false
  }

  @duties.clear()
  @next_round = round_after(settings, @warning, now)
  true
}
