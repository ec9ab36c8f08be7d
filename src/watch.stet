// What one relay does about one observation: when it repeats it, and when it stays silent.
//
// A relay contends when it first hears an observation, and again at the start of every round. It
// takes a turn for each approach that it can serve, which falls due sooner the farther it is from
// the ice. A repeat from farther back on an approach cancels the turn for that approach alone, and
// only if the road between them is no longer than the radio's range. Round a bend, a longer one may
// have drivers who can't hear the sender. If any turn is left when its time comes, the relay
// repeats, and that serves them all. A truck moves while it waits, so it judges each repeat from
// where it is when it hears it.
//
// The rounds are also what carry an observation over a gap. A truck contends from wherever it has
// got to, and in an empty stretch there's nobody to silence it. A relay that's on no approach, but
// near enough to the ice, takes a turn that belongs to none, and so nothing cancels it.
import ./approaches { ApproachId, Approaches, Coverage, Position }
import ./drives
import ./geometry { Metres }
import ./moments
import ./roads { Place, RoadMap }
import ./warnings { Observation, Settings }

// Relays a few metres apart differ by more than the time that a short message takes to send.
const wait_per_metre = 100us

pub type RelayKind = truck | unit

// A relay's plan to repeat, once its wait is over.
pub type Turn = serve(ApproachId) | off_approach

// When the relay is to repeat, for each turn that it's still waiting for.
pub type Turns = Map<Turn, Moment>

pub type Watch {
  pub readonly observation: Observation,
  approaches: Approaches,
  pub readonly turns: Turns = Map(),
  pub readonly cancelled: Set<ApproachId> = Set(),  // Since the relay last began to wait.
  pub readonly next_round: Moment,                  // It only applies while there are no turns.
}
  claim every approach in @cancelled { not @turns.has(:serve(approach)) }
  claim every method {
    @observation == old @observation and identical(@approaches, old @approaches)
  }

// A watch with nothing to do until the next round.
pub fn Watch.new(map: RoadMap, settings: Settings, now: Moment, observation: Observation) -> Watch {
  claim result.observation == observation and result.turns.is_empty()
  claim result.awaits_round_after(settings, now) and result.follows(map, settings)

  Watch {
    observation,
    approaches: Approaches.to(map, observation.patch.place, settings.warning_distance),
    next_round: round_after(settings, observation, now),
  }
}

// Rounds are counted from the observation, so all relays begin them together.
fn round_after(settings: Settings, observation: Observation, now: Moment) -> Moment {
  claim is_next_round(result, settings, observation, now)

  observation.observed_at
    + (now - observation.observed_at).round_down(settings.round_length)
    + settings.round_length
}

// From across the ice, a relay is that much farther from the start of the approach.
fn wait_at(settings: Settings, position: Position) -> Duration {
  // The other claims go by this wait, and would all hold for one that outlasts the observation.
  claim result.micros() == match position {
    :on(distance) => 100 * (settings.warning_distance - distance) + 100
    :across(distance) => 100 * (settings.warning_distance + distance) + 100
  }

  from_start = match position {
    :on(distance) => settings.warning_distance - distance
    :across(distance) => settings.warning_distance + distance
  }

  (from_start + 1) * wait_per_metre
}

// Nobody repeats without listening first, and even one metre farther back is sooner.
pub proof fn farthest_is_first(settings: Settings, nearer: Position, farther: Position) {
  require is_farther_back(farther, nearer)
  require not (farther is :on(distance) and distance > settings.warning_distance)

  claim 0s < wait_at(settings, farther) < wait_at(settings, nearer)
}

pub fn Watch.served_from(self, map: RoadMap, settings: Settings, place: Place) -> Coverage {
  @approaches.served_from(map, place, settings.radio_range)
}

// Whether traffic in this lane is on a shortest drive to the ice, within the warning distance.
pub fn Watch.heads_for_the_ice(self, map: RoadMap, lane: Place) -> Bool {
  @approaches.has_lane(map, lane)
}

// Whether a relay that's on no approach is near enough to the ice to take a turn.
fn is_near_enough(
  map: RoadMap,
  settings: Settings,
  kind: RelayKind,
  place: Place,
  ice: Place,
) -> Bool {
  claim result == is_within_limit(map, settings, kind, place, ice)

  limit: Metres = match kind {
    :truck => settings.carry_distance
    :unit => settings.radio_range
  }

  map.is_in_range(limit, place, ice)
}

// Takes the turns that this place calls for. The `pending` ones, which the relay still had for an
// older observation, keep their times.
pub fn Watch.contend(
  edit self,
  map: RoadMap,
  settings: Settings,
  kind: RelayKind,
  now: Moment,
  place: Place,
  take pending: Turns = Map(),
) {
  claim @is_contending(map, settings, kind, now, place, pending)
  claim @awaits_round_after(settings, now)

  own = @served_from(map, settings, place)
  spec (ice, reach) = (@observation.patch.place, settings.warning_distance)
  prove if @follows(map, settings) and drives.is_approaching(map, place, reach, ice) {
    @approaches.includes(map, place, reach)
  } by {
    approaches.no_approach_is_missed(@approaches, map, ice, reach, place, reach)
  }

  prove every approach, position in own.positions {
    if @follows(map, settings) and position is :on(distance) {
      distance <= reach and drives.is_before(map, place, distance, ice)
    }
  } by {
    approaches.distance_is_by_road(
      @approaches,
      map,
      ice,
      reach,
      approach,
      place,
      drive_from(position),
    )
  }

  prove if @follows(map, settings) and drives.is_on_no_approach(map, place, reach, ice) {
    own.positions.is_empty()
  } by {
    // The tree has no spot that the map doesn't put on a way to the ice.
    approaches.no_approach_is_made_up(@approaches, map, ice, reach, place)
  }

  @turns = pending
  @cancelled.clear()
  @take_turns(settings, now, own)
  if own.positions.is_empty()
      and not @turns.has(:off_approach)
      and is_near_enough(map, settings, kind, place, @observation.patch.place) {
    @turns[:off_approach] = now + wait_at(settings, :on(0))
  }

  @next_round = round_after(settings, @observation, now)
}

// Starts to wait for each of these approaches that's new to the relay.
fn Watch.take_turns(edit self, settings: Settings, now: Moment, own: Coverage) {
  claim every approach: ApproachId {
    @cancelled.has(approach)
      or @turns.get(:serve(approach)) == due_for(approach, old @turns, settings, now, own)
  }

  claim @turns.get(:off_approach) == (old @turns).get(:off_approach)

  for approach, position in own.positions {
    if not @turns.has(:serve(approach)) and not @cancelled.has(approach) {
      @turns[:serve(approach)] = now + wait_at(settings, position)
    }
  }
}

// Returns whether this repeat cancelled the relay's last turn.
pub fn Watch.hear_repeat(
  edit self,
  map: RoadMap,
  settings: Settings,
  now: Moment,
  place: Place,
  sender: Place,
) -> Bool {
  claim @has_heard(old self, map, settings, now, place, sender)
  claim result == (not (old @turns).is_empty() and @turns.is_empty())

  // Those go by the code's own lookup of approaches, and these by the map itself.
  claim @keeps(old @turns, map, settings, place, sender)
  claim if result { @is_silenced_by(map, settings, place, sender) }

  if @turns.is_empty() { return false }

  (own, senders) = (@served_from(map, settings, place), @served_from(map, settings, sender))
  prove every approach, position in own.positions {
    if @follows(map, settings)
        and position is :on(distance)
        and is_served(approach, settings, own, senders) {
      drives.is_behind(map, sender, place, distance, settings.radio_range, @observation.patch.place)
    }
  } by {
    approaches.one_approach_is_one_drive(
      @approaches,
      map,
      @observation.patch.place,
      settings.warning_distance,
      approach,
      sender,
      drive_from(senders.positions[approach]),
      place,
      drive_from(position),
      settings.radio_range,
    )
  }

  prove if @follows(map, settings)
      and drives.is_on_no_approach(
        map, sender, settings.warning_distance, @observation.patch.place,
      ) {
    senders.positions.is_empty()
  } by {
    approaches.no_approach_is_made_up(
      @approaches, map, @observation.patch.place, settings.warning_distance, sender,
    )
  }

  @take_turns(settings, now, own)  // A truck may have passed a junction since it began to wait.
  share_a_side = is_on_own_side(own, senders)
  for approach, position in own.positions {
    invariant every other: ApproachId {
      @cancelled.has(other)
        == ((old @cancelled).has(other)
          or (not _rest.has(other) and is_served(other, settings, own, senders)))
    }

    back = senders.positions.get(approach) else continue
    if road_back(position, back, share_a_side) is some(road) and road <= settings.radio_range {
      @cancelled.add(approach)
    }
  }

  @turns.retain((turn, _) => not (turn is :serve(approach) and @cancelled.has(approach)))
  spec first = (old @turns).keys()[0]
  prove if senders.positions.is_empty() { @turns.has(first) }
  prove @turns.has(first)
    or (first is :serve(approach) and is_served(approach, settings, own, senders))
  @next_round = round_after(settings, @observation, now)
  @turns.is_empty()
}

// The road between a relay and a sender that's at least as far back on an approach that both serve.
// It's none if the sender is farther forward.
fn road_back(relay: Position, sender: Position, share_a_side: Bool) -> Int? {
  match (relay, sender) {
    (:on(own), :on(other)) if other >= own => other - own
    (:across(own), :on(other)) => own + other
    (:across(own), :across(other)) if other <= own => if share_a_side {
      own - other
    } else {
      own + other
    }
    else => none
  }
}

// Where three or more roads meet at the ice, two relays may both be across it from one approach,
// and still be on different sides. In a tie, the relay is on each of its sides, and the sender on
// its first.
fn is_on_own_side(relay: Coverage, sender: Coverage) -> Bool {
  claim result == are_on_one_side(relay, sender)

  sender.sides.first() is some(side) and relay.sides.has(side)
}

pub fn Watch.next_wake(self) -> Moment {
  claim every _, due in @turns { result <= due }
  claim if @turns.is_empty() {
    result == @next_round
  } else {
    any _, due in @turns { due == result }
  }

  @turns.values().min() else @next_round
}

// Returns whether to repeat the observation now.
pub fn Watch.wake(
  edit self,
  map: RoadMap,
  settings: Settings,
  kind: RelayKind,
  now: Moment,
  place: Place,
) -> Bool {
  claim result == (old self).has_turn_due(now)
  claim @has_woken(old self, map, settings, kind, now, place)

  if now < @next_wake() { return false }
  if @turns.is_empty() {
    @contend(map, settings, kind, now, place)
    return false
  }

  @turns.clear()
  @next_round = round_after(settings, @observation, now)
  true
}

// Whether the watch has been given this map and these settings all along.
pub spec fn Watch.follows(self, map: RoadMap, settings: Settings) -> Bool {
  @approaches.are_to(map, @observation.patch.place, settings.warning_distance)
}

// Whether this coverage is what the map calls for. On a way to the ice, the relay is on an
// approach, at its true distance. On no approach, it serves none.
spec fn is_by_road(
  own: Coverage,
  map: RoadMap,
  settings: Settings,
  place: Place,
  ice: Place,
) -> Bool {
  reach = settings.warning_distance
  (not drives.is_approaching(map, place, reach, ice)
      or any _, position in own.positions { position is :on(_) })
    and (not drives.is_on_no_approach(map, place, reach, ice) or own.positions.is_empty())
    and every _, position in own.positions {
      if position is :on(distance) {
        distance <= reach and drives.is_before(map, place, distance, ice)
      }
    }
}

// Whether the map lets a sender cancel a relay's turn for an approach. One that's on no approach
// never may. On an approach that the relay is on, a driver at the sender has to pass it within the
// radio's range by road, which rules out the other branches.
spec fn Watch.may_cancel(
  self,
  approach: ApproachId,
  map: RoadMap,
  settings: Settings,
  place: Place,
  sender: Place,
) -> Bool {
  if not @follows(map, settings) { return true }

  ice = @observation.patch.place
  not drives.is_on_no_approach(map, sender, settings.warning_distance, ice)
    and @served_from(map, settings, place) returns _
    and @served_from(map, settings, place).positions.get(approach) is some(position)
    and match position {
      :on(distance) => drives.is_behind(map, sender, place, distance, settings.radio_range, ice)
      :across(_) => true
    }
}

// Whether each of these turns is still due at the same time, unless the sender may cancel it. No
// sender may cancel one from no approach, wherever the relay is by now.
pub spec fn Watch.keeps(
  self,
  turns: Turns,
  map: RoadMap,
  settings: Settings,
  place: Place,
  sender: Place,
) -> Bool {
  every turn, due in turns {
    @turns.get(turn) == due
      or (turn is :serve(approach) and @may_cancel(approach, map, settings, place, sender))
  }
}

// Whether the relay has no turn left, and the sender may cancel one.
pub spec fn Watch.is_silenced_by(
  self,
  map: RoadMap,
  settings: Settings,
  place: Place,
  sender: Place,
) -> Bool {
  @turns.is_empty()
    and any approach: ApproachId { @may_cancel(approach, map, settings, place, sender) }
}

// Whether `start` is the first round to begin after `now`. It says nothing before the observation,
// or within a round of the last Moment.
spec fn is_next_round(
  start: Moment,
  settings: Settings,
  observation: Observation,
  now: Moment,
) -> Bool {
  opaque

  length = settings.round_length.micros()
  now < observation.observed_at
    or now.micros() + length > moments.last.micros()
    or (0 < start.micros() - now.micros() <= length
      and (start.micros() - observation.observed_at.micros()) % length == 0)
}

pub spec fn Watch.awaits_round_after(self, settings: Settings, now: Moment) -> Bool {
  is_next_round(@next_round, settings, @observation, now)
}

pub spec fn Watch.has_turn_due(self, now: Moment) -> Bool {
  any _, due in @turns { due <= now }
}

// The turns are just the pending ones, and those of a relay that began to wait `now`, at this
// place.
spec fn Watch.is_contending(
  self,
  map: RoadMap,
  settings: Settings,
  kind: RelayKind,
  now: Moment,
  place: Place,
  pending: Turns,
) -> Bool {
  if not (@served_from(map, settings, place) returns _) { return false }

  own = @served_from(map, settings, place)
  (not @follows(map, settings) or is_by_road(own, map, settings, place, @observation.patch.place))
    and @cancelled.is_empty()
    and @turns.get(:off_approach) == @due_off_approach(pending, map, settings, kind, now, place)
    and every approach: ApproachId {
      @turns.get(:serve(approach)) == due_for(approach, pending, settings, now, own)
    }
}

// What news does. The relay takes every turn that it can from here, but those that the sender
// served.
pub spec fn Watch.has_begun(
  self,
  pending: Turns,
  map: RoadMap,
  settings: Settings,
  kind: RelayKind,
  now: Moment,
  place: Place,
  sender: Place,
) -> Bool {
  if not (@served_from(map, settings, place) returns _) { return false }

  (own, ice) = (@served_from(map, settings, place), @observation.patch.place)
  @follows(map, settings)
    and is_by_road(own, map, settings, place, ice)
    and @awaits_round_after(settings, now)
    and @turns.get(:off_approach) == @due_off_approach(pending, map, settings, kind, now, place)
    and (not is_near_off_approach(map, settings, kind, place, ice) or @turns.has(:off_approach))
    and (own.positions.is_empty() or @served_from(map, settings, sender) returns _)
    and every approach: ApproachId {
      if own.positions.has(approach)
          and is_served(approach, settings, own, @served_from(map, settings, sender)) {
        @cancelled.has(approach) and @may_cancel(approach, map, settings, place, sender)
      } else {
        not @cancelled.has(approach)
          and @turns.get(:serve(approach)) == due_for(approach, pending, settings, now, own)
      }
    }
}

// What a repeat does to a relay that's waiting. It cancels the turns that the sender serves, as
// judged from where the relay now is. The relay waits on for the rest, and for any approach that it
// has come onto. Silence lasts only until the next round, and later repeats don't put that off.
pub spec fn Watch.has_heard(
  self,
  before: Watch,
  map: RoadMap,
  settings: Settings,
  now: Moment,
  place: Place,
  sender: Place,
) -> Bool {
  if before.turns.is_empty() { return identical(self, before) }

  @served_from(map, settings, place) returns _
    and @served_from(map, settings, sender) returns _
    and @awaits_round_after(settings, now)
    and @turns.get(:off_approach) == before.turns.get(:off_approach)
    and every approach: ApproachId {
      (own, senders) = (@served_from(map, settings, place), @served_from(map, settings, sender))
      is_cancelled = before.cancelled.has(approach) or is_served(approach, settings, own, senders)
      @cancelled.has(approach) == is_cancelled
        and (is_cancelled
          or @turns.get(:serve(approach)) == due_for(approach, before.turns, settings, now, own))
    }
}

// What waking does. One repeat serves all the turns. With none left, a new round begins on time,
// from wherever the relay is by then. Otherwise it goes on waiting.
pub spec fn Watch.has_woken(
  self,
  before: Watch,
  map: RoadMap,
  settings: Settings,
  kind: RelayKind,
  now: Moment,
  place: Place,
) -> Bool {
  if before.has_turn_due(now) {
    @turns.is_empty() and @awaits_round_after(settings, now)
  } else if before.turns.is_empty() and before.next_round <= now {
    @is_contending(map, settings, kind, now, place, Map()) and @awaits_round_after(settings, now)
  } else {
    identical(self, before)
  }
}

// When a relay with this coverage is due for an approach. Its wait begins `now`, unless it has a
// turn pending.
spec fn due_for(
  approach: ApproachId,
  pending: Turns,
  settings: Settings,
  now: Moment,
  relay: Coverage,
) -> Moment? {
  pending.get(:serve(approach)) else (now + wait_at(settings, try relay.positions.get(approach)))
}

// The same for the turn of a relay that's on no approach, which waits as long as one at the ice.
spec fn Watch.due_off_approach(
  self,
  pending: Turns,
  map: RoadMap,
  settings: Settings,
  kind: RelayKind,
  now: Moment,
  place: Place,
) -> Moment? {
  takes_one = @served_from(map, settings, place) returns _
    and @served_from(map, settings, place).positions.is_empty()
    and is_within_limit(map, settings, kind, place, @observation.patch.place)
  pending.get(:off_approach)
    else if takes_one { some(now + wait_at(settings, :on(0))) } else { none }
}

// Whether the map puts a relay on no approach, but near enough to the ice to repeat.
pub spec fn is_near_off_approach(
  map: RoadMap,
  settings: Settings,
  kind: RelayKind,
  place: Place,
  ice: Place,
) -> Bool {
  drives.is_on_no_approach(map, place, settings.warning_distance, ice)
    and is_within_limit(map, settings, kind, place, ice)
}

// Whether the straight line to the ice is at most `carry-within` for a truck, or `radio-range` for
// a unit.
spec fn is_within_limit(
  map: RoadMap,
  settings: Settings,
  kind: RelayKind,
  place: Place,
  ice: Place,
) -> Bool {
  (kind is :truck and map.are_within(settings.carry_distance, place, ice))
    or (kind is :unit and map.are_within(settings.radio_range, place, ice))
}

// Whether a sender is at least as far back on an approach as the relay, and within the radio's
// range of it by road. That road is the difference between their drives to the ice, or the sum if
// they're on different sides of it.
spec fn is_served(
  approach: ApproachId,
  settings: Settings,
  relay: Coverage,
  sender: Coverage,
) -> Bool {
  own = relay.positions.get(approach) else return false
  back = sender.positions.get(approach) else return false
  is_one_side = own is :on(_) or (back is :across(_) and are_on_one_side(relay, sender))
  road = if is_one_side {
    (drive_from(back) - drive_from(own)).abs()
  } else {
    drive_from(back) + drive_from(own)
  }

  not is_farther_back(own, back) and road <= settings.radio_range
}

spec fn are_on_one_side(relay: Coverage, sender: Coverage) -> Bool {
  any side in relay.sides { sender.sides.get(0) == side }
}

spec fn drive_from(position: Position) -> Int {
  match position {
    :on(distance) => distance
    :across(distance) => distance
  }
}

// Whether a driver on the approach, who goes on over the ice, comes to `first` before `second`.
spec fn is_farther_back(first: Position, second: Position) -> Bool {
  match first {
    :on(distance) => second is :across(_) or distance > drive_from(second)
    :across(distance) => second is :across(other) and distance < other
  }
}
