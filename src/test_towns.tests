// Generated towns, for tests of whole runs. What a town says of itself is worked out from the
// generated values, and calls nothing of the map's, the routes' or the nodes'.
import random
import ./simulation { Entry }
import ./warnings { Observation }

// The town is a grid of 3 by 3 junctions, with winding streets of which some are one-way.
const block = 250

// Every place on a street of 250, 300, 350 or 400 m is at a whole number of these parts of a metre.
const parts = 6 * 7 * 8

// A point on the street between two neighboring junctions.
pub data Spot { from: Int, to: Int, offset: Int }

pub data Vehicle { stops: List<Int>, departure: Int, speed: Int, is_truck: Bool }

pub data Sighting { ice: Int, node: Int, at: Moment, is_clear: Bool = false }

// What was observed of a patch, and when.
pub data Seen { at: Moment, is_clear: Bool }

pub fn seen_in(observation: Observation) -> Seen {
  Seen { at: observation.observed_at, is_clear: observation.kind is :all_clear }
}

// The newer of two has the higher rank.
pub fn Seen.rank(self) -> Int {
  2 * @at.micros() + if @is_clear { 0 } else { 1 }
}

// The vehicles are the first nodes, and the units follow. Node 3 is named n3, and ice 1 is i1.
pub data Town {
  reach: Int,
  lifetime: Duration,
  round: Duration,
  range: Int,
  loss: Int,
  carry: Int,
  clear_lifetime: Duration? = none,
  lengths: Map<(Int, Int), Int> = Map(),  // For each direction that can be driven.
  ice: List<Spot> = [],
  vehicles: List<Vehicle> = [],
  units: List<Spot> = [],
  reports: List<Sighting> = [],
  // Which node's radio is down, from when and until when.
  outages: List<(Int, Moment, Moment)> = [],
  text: Text = "",
}

fn Town.add(edit self, line: Str) { @text.add("{line}\n") }

fn Town.pick_spot(self, edit rng: random.Rng) -> Spot {
  (from, to) = rng.choice(@lengths.keys()) else panic("a town has streets")
  length = @lengths[(from, to)]
  Spot {
    from,
    to,
    offset: if rng.chance(0.25) { length * rng.below(2) } else { rng.below(length) },
  }
}

fn Spot.text(self) -> Text { "on {@from} {@to} {@offset}" }

fn Town.add_streets(edit self, edit rng: random.Rng) {
  for junction in 0..9 {
    @add("junction {junction} {junction % 3 * block} {junction / 3 * block}")
  }

  for a in 0..9 {
    for b in [a + 1, a + 3] {
      if b >= 9 or (b == a + 1 and b % 3 == 0) { continue }
      (from, to) = if rng.chance(0.5) { (a, b) } else { (b, a) }
      (length, is_one_way) = (block + 50 * rng.below(4), rng.chance(0.3))
      @add("{if is_one_way { "one-way" } else { "road" }} {from} {to} {length}")
      @lengths[(from, to)] = length
      if not is_one_way { @lengths[(to, from)] = length }
    }
  }
}

fn Town.add_vehicle(edit self, edit rng: random.Rng) {
  start = @pick_spot(edit rng)
  var stops: List<Int> = [start.from, start.to]
  for _ in 0..rng.below(8) {
    ways = @lengths.keys().filter(((from, _)) => from == stops.last())
    stops.push((rng.choice(ways) else break).1)
  }

  vehicle = Vehicle {
    stops,
    departure: rng.below(40),
    speed: 30 + rng.below(90),
    is_truck: rng.chance(0.4),
  }

  @add(
    "{if vehicle.is_truck { "truck" } else { "car" }} n{@vehicles.size} leaves {vehicle.departure} speed {vehicle.speed} via {stops.map(stop => "{stop}").join(" ")}"
  )
  @vehicles.push(vehicle)
}

fn Town.add_unit(edit self, spot: Spot) {
  @add("unit n{@node_count()} {spot.text()}")
  @units.push(spot)
}

fn Town.add_report(edit self, ice: Int, node: Int, second: Int) {
  @add("report i{ice} by n{node} at {second}")
  @reports.push(Sighting { ice, node, at: Moment.from_seconds(second) })
}

// A sensor at the ice reports it. So may any other unit, and the trucks that drive over it.
fn Town.add_ice(edit self, edit rng: random.Rng) {
  (ice, spot) = (@ice.size, @pick_spot(edit rng))
  @ice.push(spot)
  @add("ice i{ice} {spot.text()}")
  @add_unit(spot)
  for _ in 0..=rng.below(2) { @add_report(ice, @node_count() - 1, rng.below(60)) }
  if rng.chance(0.3) {
    @add_report(ice, @vehicles.size + rng.below(@units.size), rng.below(60))
  }

  for node in 0..@vehicles.size {
    vehicle = @vehicles[node]
    metre = @metres_on(vehicle, spot).keys().min() else continue
    if vehicle.is_truck and rng.chance(0.5) {
      @add("report i{ice} by n{node}")
      @reports.push(Sighting { ice, node, at: vehicle.time_at(metre) })
    }
  }
}

// Any unit may give the all-clear, often at the very instant of another line. So may the trucks
// that drive over the ice.
fn Town.add_all_clears(edit self, ice: Int, edit rng: random.Rng) {
  for _ in 0..rng.below(4) {
    node = @vehicles.size + rng.below(@units.size)
    other = rng.choice(@reports.filter(report => report.ice == ice)) else panic("ice is reported")
    second = if rng.chance(0.4) { other.at.seconds() } else { rng.below(90) }
    @add("clear i{ice} by n{node} at {second}")
    @reports.push(Sighting { ice, node, at: Moment.from_seconds(second), is_clear: true })
  }

  for node in 0..@vehicles.size {
    vehicle = @vehicles[node]
    metre = @metres_on(vehicle, @ice[ice]).keys().max() else continue
    if vehicle.is_truck and rng.chance(0.4) {
      @add("clear i{ice} by n{node}")
      @reports.push(Sighting { ice, node, at: vehicle.time_at(metre), is_clear: true })
    }
  }
}

fn Town.add_outage(edit self, edit rng: random.Rng) {
  (node, from) = (rng.below(@node_count()), rng.below(60))
  until = from + 1 + rng.below(60)
  @add("outage n{node} from {from} to {until}")
  @outages.push((node, Moment.from_seconds(from), Moment.from_seconds(until)))
}

pub fn town_of(seed: u32) -> Town {
  var rng = random.new(seed)
  var town = Town {
    reach: 100 + 50 * rng.below(16),
    lifetime: (5 + rng.below(60)) * 1s,
    round: (3 + rng.below(10)) * 1s,
    range: 100 + 50 * rng.below(9),
    loss: 20 * rng.below(4),
    carry: 50 * rng.below(16),
  }

  town.add("""
    warn-within {town.reach}
    expire-after {town.lifetime.seconds()}
    repeat-every {town.round.seconds()}
    radio-range {town.range}
    radio-loss {town.loss}
    carry-within {town.carry}
    """)
  town.add_streets(edit rng)
  for _ in 0..6 { town.add_vehicle(edit rng) }
  for _ in 0..4 + rng.below(8) { town.add_unit(town.pick_spot(edit rng)) }
  for _ in 0..2 { town.add_ice(edit rng) }
  for _ in 0..rng.below(4) { town.add_outage(edit rng) }
  if rng.chance(0.7) {
    for ice in 0..2 { town.add_all_clears(ice, edit rng) }
  }

  // It's often a whole number of rounds, and sometimes longer than the lifetime.
  if rng.chance(0.6) {
    limit = if rng.chance(0.3) { (1 + rng.below(3)) * town.round } else { (1 + rng.below(20)) * 1s }
    town.add("clear-expire-after {limit.seconds()}")
    town.clear_lifetime = limit
  }

  town
}

// The first instant at which an observation is expired.
pub fn Town.expiry_of(self, seen: Seen) -> Moment {
  usual = seen.at + @lifetime
  if seen.is_clear and @clear_lifetime is some(limit) { min(seen.at + limit, usual) } else { usual }
}

// In order. A node that has heard or reported a warning from that instant makes no all-clear.
pub fn Town.reports_made(self, entries: [Entry]) -> List<Sighting> {
  all_clears = @reports.filter(
    report => report.is_clear and not entries.any(entry => {
      observation = match entry.event {
        :heard(heard, _) => heard
        :sent(message, :report) => message.observation
        else => return false
      }

      (Int(entry.node), entry.at) == (report.node, report.at)
        and observation.patch.number == report.ice
        and seen_in(observation) == Seen { at: report.at, is_clear: false }
    })
  )

  (@reports.filter(report => not report.is_clear) + all_clears).sorted_by(report => report.at)
}

pub fn Town.node_count(self) -> Int { @vehicles.size + @units.size }

// The metres of a vehicle's route at which it's on this spot.
pub fn Town.metres_on(self, vehicle: Vehicle, spot: Spot) -> Set<Int> {
  spot_length = @lengths[(spot.from, spot.to)]
  junction = if spot.offset == 0 {
    spot.from
  } else if spot.offset == spot_length {
    spot.to
  } else {
    -1
  }

  var metres = Set<Int>(), start = 0
  for index, stop in vehicle.stops {
    if stop == junction { metres.add(start) }
    next = vehicle.stops.get(index + 1) else break
    if (stop, next) == (spot.from, spot.to) { metres.add(start + spot.offset) }
    if (next, stop) == (spot.from, spot.to) { metres.add(start + spot_length - spot.offset) }
    start += @lengths[(stop, next)]
  }

  metres
}

pub fn Vehicle.metres_at(self, now: Moment) -> Int {
  (now.micros() - @departure * 1_000_000) * @speed / 3_600_000
}

pub fn Vehicle.time_at(self, metres: Int) -> Moment {
  Moment.from_seconds(@departure) + (metres * 3_600_000).ceil_div(@speed) * 1us
}

// Where a node is, if it's on the road. At a junction, a vehicle is still on the street that it
// came by.
pub fn Town.spot_of(self, node: Int, now: Moment) -> Spot? {
  vehicle = @vehicles.get(node) else return @units[node - @vehicles.size]
  if now < vehicle.time_at(0) { return none }

  var start = 0
  for index in 1..vehicle.stops.size {
    (from, to) = (vehicle.stops[index - 1], vehicle.stops[index])
    (offset, length) = (vehicle.metres_at(now) - start, @lengths[(from, to)])
    is_last = index == vehicle.stops.size - 1
    if is_last and now > vehicle.time_at(start + length) { break }
    if offset <= length { return Spot { from, to, offset } }
    start += length
  }

  none
}

pub fn Town.are_within(self, metres: Int, first: Spot, second: Spot) -> Bool {
  ((x1, y1), (x2, y2)) = (@point_of(first), @point_of(second))
  (x1 - x2).pow(2) + (y1 - y2).pow(2) <= (metres * parts).pow(2)
}

// In parts of a metre.
fn Town.point_of(self, spot: Spot) -> (Int, Int) {
  length = @lengths[(spot.from, spot.to)]
  (before, after) = (spot.offset, length - spot.offset)
  (
    (spot.from % 3 * after + spot.to % 3 * before) * block * parts / length,
    (spot.from / 3 * after + spot.to / 3 * before) * block * parts / length,
  )
}

pub fn Town.is_down(self, node: Int, now: Moment) -> Bool {
  @outages.any(((down, from, until)) => down == node and from <= now < until)
}

// With no all-clears, when a driver is due an alert for the ice at this metre of the route: the
// first moment at which it's near enough and a warning is live. Each warning is given by when it
// was learned, and when it was seen.
pub fn Town.alert_time(self, vehicle: Vehicle, metre: Int, learned: [(Moment, Moment)]) -> Moment? {
  learned
    .filter_map(((at, seen_at)) => {
      time = max(at, vehicle.time_at(max(metre - @reach, 0)))
      if time < seen_at + @lifetime and vehicle.metres_at(time) < metre { time } else { none }
    })
    .min()
}
