// Checks who repeats and who is silenced in generated towns, against a slow model of the rules in
// README.md and NOTES.md. Given what a relay heard, the model says all that it should have done.
import ./simulation { Entry }
import ./test_runs { run_of }
import ./test_towns { Seen, Spot, Town, seen_in, town_of }

// A street in one direction, as far as `end`, from where it's `left` metres to the ice.
data Stretch { from: Int, to: Int, end: Int, left: Int }

// A whole drive from a tip of the tree, written out from the ice backward.
type Approach = List<Stretch>

// For each junction, the junction that its traffic heads for next.
type Ways = Map<Int, Int>

// How far along the street from one junction to another a spot is, if it's on that street.
fn Town.offset_on(self, from: Int, to: Int, spot: Spot) -> Int? {
  if (spot.from, spot.to) == (from, to) { return spot.offset }

  to_end = @lengths[(spot.from, spot.to)] - spot.offset
  if (spot.from, spot.to) == (to, from) { return to_end }

  junction = if spot.offset == 0 { spot.from } else if to_end == 0 { spot.to } else { return none }
  if junction == from { 0 } else if junction == to { @lengths[(from, to)] } else { none }
}

// The stretch from one junction to the next, if that runs onto the ice.
fn Town.onto_ice(self, from: Int, to: Int, ice: Spot) -> Stretch? {
  end = try @offset_on(from, to, ice)
  if end > 0 { Stretch { from, to, end, left: 0 } } else { none }
}

// Every way to choose a shortest drive from each junction that's in reach. The rules leave ties
// open.
fn Town.shortest_ways(self, ice: Spot) -> List<Ways> {
  var drives = Map<(Int, Int), Int>()  // The length of the shortest that begins with each street.
  for _ in 0..9 {
    for (from, to), length in @lengths {
      if @onto_ice(from, to, ice) is some(stretch) {
        drives[(from, to)] = stretch.end
      } else if shortest_from(to, drives) is some(onward) {
        drives[(from, to)] = length + onward
      }
    }
  }

  var choices: List<Ways> = [Map()]
  for junction in 0..9 {
    shortest = shortest_from(junction, drives) else continue
    if shortest >= @reach { continue }

    nexts = drives.filter_map(((from, to), metres) => if from == junction and metres == shortest {
      to
    } else {
      none
    })

    choices = choices.flat_map(ways => nexts.map(next => {
      var chosen = ways
      chosen[junction] = next
      chosen
    }))
  }

  choices
}

fn shortest_from(junction: Int, drives: Map<(Int, Int), Int>) -> Int? {
  drives.filter_map(((from, _), metres) => if from == junction { metres } else { none }).min()
}

fn Town.approaches(self, ice: Spot, ways: Ways) -> List<Approach> {
  @lengths
    .filter_map(((from, to), _) => @onto_ice(from, to, ice))
    .flat_map(stretch => @extended([stretch], ice, ways))
}

// All the approaches that end with this drive. None begins on a street that has been over the ice.
fn Town.extended(self, drive: Approach, ice: Spot, ways: Ways) -> List<Approach> {
  first = drive[drive.size - 1]
  var found = List<Approach>()
  for (from, to), length in @lengths {
    if to == first.from
        and ways.get(to) == first.to
        and from != first.to
        and @offset_on(from, to, ice) is none {
      stretch = Stretch { from, to, end: length, left: first.left + first.end }
      found.append(@extended(drive + [stretch], ice, ways))
    }
  }

  if found.is_empty() { [drive] } else { found }
}

fn Town.distance_on(self, stretch: Stretch, spot: Spot) -> Int? {
  offset = try @offset_on(stretch.from, stretch.to, spot)
  distance = stretch.left + stretch.end - offset
  if offset <= stretch.end and distance <= @reach { distance } else { none }
}

// How far back a spot is for each approach that it serves, by the approach's index. From across the
// ice, that's negative. A way round takes 1,000 m, so within radio range, one side is the nearest.
fn Town.positions(self, approaches: [Approach], spot: Spot) -> Map<Int, Int> {
  var positions = Map<Int, Int>()
  for index, approach in approaches {
    positions[index] =
      approach.filter_map(stretch => @distance_on(stretch, spot)).min() else continue
  }

  nearest = positions.keys().min_by(index => positions[index]) else return positions
  distance = positions[nearest]
  positions.retain((_, position) => position == distance)
  for index, approach in approaches {
    if 0 < distance < @range
        and approach[0] != approaches[nearest][0]
        and not positions.has(index) {
      positions[index] = -distance
    }
  }

  positions
}

// The road between two spots that both serve an approach: the difference between their drives to
// the ice, or the sum if they meet it on different sides.
fn Town.road_between(self, approaches: [Approach], served: Int, first: Spot, second: Spot) -> Int {
  (first_drive, first_side) = @drive_from(approaches, served, first)
  (second_drive, second_side) = @drive_from(approaches, served, second)
  if first_side == second_side {
    (first_drive - second_drive).abs()
  } else {
    first_drive + second_drive
  }
}

// The length of the shortest drive to the ice, and the stretch by which it meets the ice. A spot
// that's equally far by two sides counts as on that of the approach in question.
fn Town.drive_from(self, approaches: [Approach], served: Int, spot: Spot) -> (Int, Stretch) {
  positions = @positions(approaches, spot)
  own = positions.keys().max_by(index => (positions[index], index == served))
    else panic("the spot is on an approach")
  (positions[own], approaches[own][0])
}

type Deed = repeats | carries | is_silenced_by(Int)

// What a relay did at some time, about one observation.
data Act { at: Moment, seen: Seen, deed: Deed }

// Stands in for an approach's index, for the turn that a relay takes when it's on none.
const no_approach = -1

// One relay's part in the observations of one patch.
data Model {
  node: Int,
  ice: Spot,
  approaches: List<Approach>,
  seen: Seen? = none,
  since: Moment = Moment.epoch(),   // When it last began to wait, or its turns ran out.
  turns: Map<Int, Moment> = Map(),  // When it's to repeat, for each approach that it's waiting for.
  taken: Set<Int> = Set(),          // The approaches for which it has taken a turn in this wait.
  acts: List<Act> = [],
}

fn Model.begin_waiting(edit self, town: Town, now: Moment, spot: Spot) {
  @since = now
  @taken = Set.of(@turns.keys())
  @take_turns(town, now, spot)

  limit = if @node < town.vehicles.size { town.carry } else { town.range }
  if town.positions(@approaches, spot).is_empty() and town.are_within(limit, spot, @ice) {
    @turns[no_approach] = @turns.get(no_approach) else (now + (town.reach + 1) * 100us)
  }
}

fn Model.take_turns(edit self, town: Town, now: Moment, spot: Spot) {
  for approach, position in town.positions(@approaches, spot) {
    if not @taken.has(approach) { @turns[approach] = now + (town.reach - position + 1) * 100us }
    @taken.add(approach)
  }
}

// Takes the relay's turns and rounds that come before `until`.
fn Model.run_until(edit self, town: Town, until: Moment) {
  seen = @seen else return
  loop {
    now = @turns.values().min() else (seen.at + ((@since - seen.at) / town.round + 1) * town.round)
    if now >= until or now >= town.expiry_of(seen) { return }
    spot = town.spot_of(@node, now) else return
    if @turns.is_empty() {
      @begin_waiting(town, now, spot)
      continue
    }

    to_ice = town.positions(@approaches, spot).values().max()
    is_with_traffic = @node >= town.vehicles.size or @approaches.any(approach => {
      approach.any(
        stretch => (stretch.from, stretch.to) == (spot.from, spot.to)
          and town.distance_on(stretch, spot) is some(distance)
          and distance == to_ice
      )
    })

    @acts.push(Act { at: now, seen, deed: if is_with_traffic { :repeats } else { :carries } })
    @since = now
    @turns.clear()
  }
}

fn Model.report(edit self, town: Town, seen: Seen) {
  @run_until(town, seen.at)
  @seen = seen
  @since = seen.at
  @turns.clear()
}

fn Model.hear(edit self, town: Town, now: Moment, seen: Seen, sender: Int) {
  // Within one instant, reports come first, and then the nodes in order.
  was_woken_first = seen.at < now and @node < sender
  @run_until(town, if was_woken_first { now + 1us } else { now })

  spot = town.spot_of(@node, now) else panic("a listener is on the road")
  if not (@seen is some(known) and known.rank() >= seen.rank()) {
    if @seen is some(older) and now >= town.expiry_of(older) { @turns.clear() }
    @seen = seen
    @begin_waiting(town, now, spot)
  }

  if @seen != seen or @turns.is_empty() { return }

  origin = town.spot_of(sender, now) else panic("a sender is on the road")
  served = town.positions(@approaches, origin)
  @take_turns(town, now, spot)
  for approach, position in town.positions(@approaches, spot) {
    if served.get(approach) is some(back)
        and back >= position
        and town.road_between(@approaches, approach, spot, origin) <= town.range {
      _ = @turns.swap_remove(approach)
    }
  }

  if @turns.is_empty() {
    @since = now
    @acts.push(Act { at: now, seen, deed: :is_silenced_by(sender) })
  }
}

fn expected_acts(
  town: Town,
  approaches: List<Approach>,
  node: Int,
  ice: Int,
  entries: [Entry],
) -> List<Act> {
  if town.vehicles.get(node)?.is_truck == false { return [] }

  var model = Model { node, ice: town.ice[ice], approaches }
  for entry in entries {
    match entry.event {
      :sent(message, :report) if message.observation.patch.number == ice =>
        model.report(town, seen_in(message.observation))
      :heard(observation, sender) if observation.patch.number == ice =>
        model.hear(town, entry.at, seen_in(observation), Int(sender))
      else => {}
    }
  }

  model.run_until(town, Moment.epoch() + 24h)
  model.acts
}

fn acts_in(entries: [Entry], ice: Int) -> List<Act> {
  entries.filter_map(entry => {
    (observation, deed) = match entry.event {
      :sent(message, :repeat) => (message.observation, Deed.repeats)
      :sent(message, :carry) => (message.observation, Deed.carries)
      :silenced(held, sender) => (held, Deed.is_silenced_by(Int(sender)))
      else => return none
    }

    if observation.patch.number == ice {
      Act { at: entry.at, seen: seen_in(observation), deed }
    } else {
      none
    }
  })
}

fn expect_acts_by_the_rules(seed: u32) {
  town = town_of(seed)
  entries = run_of(town.text, seed: seed).entries
  by_node =
    List.filled_by(town.node_count(), node => entries.filter(entry => Int(entry.node) == node))
  for ice, spot in town.ice {
    // However the ties are settled, every relay has to settle them in the same way.
    allowed = town.shortest_ways(spot).map(ways => {
      approaches = town.approaches(spot, ways)
      List.filled_by(
        by_node.size,
        node => expected_acts(town, approaches, node, ice, by_node[node]),
      )
    })

    expect allowed.has(by_node.map(own => acts_in(own, ice)))
  }
}

test "each relay repeats, carries and is silenced just when the rules say" (seed: u32) {
  expect_acts_by_the_rules(seed)
}

// Junction 4 is 600 m from ice i1 by either side, and its unit is 346 m behind another on one.
test "a sender that's equally far by two sides is across the ice for the other side's approach" {
  expect_acts_by_the_rules(4208818772)
}
