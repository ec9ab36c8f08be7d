// Checks the rules on whole runs of generated towns. The checks work from the generated values, and
// call nothing of the map's, the routes' or the nodes'.
import random
import ./scenario_file
import ./simulation { Entry }

// The town is a grid of 3 by 3 junctions, with winding streets of which some are one-way.
const block = 250

// A point on the street between two neighboring junctions.
data Spot { from: Int, to: Int, offset: Int }

data Vehicle { stops: List<Int>, departure: Int, speed: Int, is_truck: Bool }

data Town {
  reach: Int,
  lifetime: Int,
  lengths: Map<(Int, Int), Int> = Map(),  // For each direction that can be driven.
  ice: List<Spot> = [],
  vehicles: List<Vehicle> = [],    // They are the first nodes.
  reports: List<(Int, Int)> = [],  // Which ice was seen, and in which second.
  text: Text = "",
}

fn Town.add(edit self, line: Str) { @text.add("{line}\n") }

fn Town.pick_spot(self, edit rng: random.Rng) -> Spot {
  (from, to) = rng.choice(@lengths.keys()) else panic("a town has streets")
  length = @lengths[(from, to)]
  Spot {
    from,
    to,
    offset: if rng.chance(0.25) { length * rng.below(2) } else { rng.below(length) },
  }
}

fn Spot.text(self) -> Text { "on {@from} {@to} {@offset}" }

fn Town.add_streets(edit self, edit rng: random.Rng) {
  for junction in 0..9 {
    @add("junction {junction} {junction % 3 * block} {junction / 3 * block}")
  }

  for a in 0..9 {
    for b in [a + 1, a + 3] {
      if b >= 9 or (b == a + 1 and b % 3 == 0) { continue }
      (from, to) = if rng.chance(0.5) { (a, b) } else { (b, a) }
      (length, is_one_way) = (block + 50 * rng.below(4), rng.chance(0.3))
      @add("{if is_one_way { "one-way" } else { "road" }} {from} {to} {length}")
      @lengths[(from, to)] = length
      if not is_one_way { @lengths[(to, from)] = length }
    }
  }
}

fn Town.add_vehicle(edit self, edit rng: random.Rng) {
  start = @pick_spot(edit rng)
  var stops: List<Int> = [start.from, start.to]
  for _ in 0..rng.below(8) {
    ways = @lengths.keys().filter(((from, _)) => from == stops.last())
    stops.push((rng.choice(ways) else break).1)
  }

  vehicle = Vehicle {
    stops,
    departure: rng.below(40),
    speed: 30 + rng.below(90),
    is_truck: rng.chance(0.4),
  }

  @add(
    "{if vehicle.is_truck { "truck" } else { "car" }} v{@vehicles.size} leaves {vehicle.departure} speed {vehicle.speed} via {stops.map(stop => "{stop}").join(" ")}"
  )
  @vehicles.push(vehicle)
}

fn town_of(seed: u32) -> Town {
  var rng = random.new(seed)
  var town = Town { reach: 100 + 50 * rng.below(16), lifetime: 5 + rng.below(60) }
  town.add("warn-within {town.reach}\nexpire-after {town.lifetime}\nradio-loss {20 * rng.below(4)}")
  town.add_streets(edit rng)
  for _ in 0..6 { town.add_vehicle(edit rng) }
  for unit in 0..4 { town.add("unit u{unit} {town.pick_spot(edit rng).text()}") }
  for number in 0..2 {
    spot = town.pick_spot(edit rng)
    town.ice.push(spot)
    town.add("ice i{number} {spot.text()}\nunit sensor{number} {spot.text()}")
    for _ in 0..=rng.below(2) {
      second = rng.below(60)
      town.reports.push((number, second))
      town.add("report i{number} by sensor{number} at {second}")
    }
  }

  town
}

fn entries_of(text: Str, seed: Int = 1) -> List<Entry> {
  scenario = scenario_file.parse(text) catch e { panic("line {e.number}: {e.reason}") }
  var entries = List<Entry>()
  simulation.run(scenario, seed, entry => entries.push(entry))
  entries
}

// The metres of a vehicle's route at which it's on this spot.
fn Town.metres_on(self, vehicle: Vehicle, spot: Spot) -> Set<Int> {
  spot_length = @lengths[(spot.from, spot.to)]
  junction = if spot.offset == 0 {
    spot.from
  } else if spot.offset == spot_length {
    spot.to
  } else {
    -1
  }

  var metres = Set<Int>(), start = 0
  for index, stop in vehicle.stops {
    if stop == junction { metres.add(start) }
    next = vehicle.stops.get(index + 1) else break
    if (stop, next) == (spot.from, spot.to) { metres.add(start + spot.offset) }
    if (next, stop) == (spot.from, spot.to) { metres.add(start + spot_length - spot.offset) }
    start += @lengths[(stop, next)]
  }

  metres
}

fn Vehicle.metres_at(self, now: Moment) -> Int {
  (now.micros() - @departure * 1_000_000) * @speed / 3_600_000
}

fn Vehicle.time_at(self, metres: Int) -> Moment {
  Moment.from_seconds(@departure) + (metres * 3_600_000).ceil_div(@speed) * 1us
}

test "each driver gets just the alerts that what it heard calls for" (seed: u32) {
  town = town_of(seed)
  entries = entries_of(town.text, seed)
  for node, vehicle in town.vehicles {
    own = entries.filter(entry => Int(entry.node) == node)
    var expected = List<(Moment, Int, Int)>()
    for number, spot in town.ice {
      for metre in town.metres_on(vehicle, spot) {
        // The first moment at which the ice is near enough and a warning that was heard is live.
        first = own
          .filter_map(entry => {
            :heard(warning, _) = entry.event else return none
            time = max(entry.at, vehicle.time_at(metre - town.reach))
            is_live = time < warning.observed_at + town.lifetime * 1s
            if warning.patch.number == number and is_live { time } else { none }
          })
          .min()
        if first is some(time) and vehicle.metres_at(time) < metre {
          expected.push((time, number, metre - vehicle.metres_at(time)))
        }
      }
    }

    alerts = own.filter_map(entry => {
      :alerted(alert) = entry.event else return none
      (entry.at, Int(alert.warning.patch.number), alert.distance)
    })

    expect alerts.sorted() == expected.sorted()
  }
}

test "all that's sent is a live observation that someone reported" (seed: u32) {
  town = town_of(seed)
  entries = entries_of(town.text, seed)
  expect entries.map(entry => entry.at).is_sorted()
  for entry in entries {
    :sent(message, purpose) = entry.event else continue
    warning = message.warning
    expect town.reports.any(((number, second)) => {
      warning.patch.number == number and warning.observed_at == Moment.from_seconds(second)
    })

    expect 0s <= entry.at - warning.observed_at < town.lifetime * 1s
    expect (purpose is :report) == (entry.at == warning.observed_at)
    expect town.vehicles.get(Int(entry.node))?.is_truck != false
  }
}

// Straight branches fan out from the end of a trunk road, at any angle, so they overhear each
// other. Each unit is within range of the one before it, so none has an excuse for missing the
// warning.
test "with no losses, the first wave reaches every unit on every branch" (seed: u32) {
  var rng = random.new(seed)
  trunk = 1 + rng.below(500)
  var text = """
    warn-within 2500
    expire-after 5
    junction ice 0 0
    junction fork {trunk} 0
    road ice fork
    ice dip on ice fork 0
    unit sensor on ice fork 0
    report dip by sensor at 0
    unit middle on ice fork {trunk / 2}
    unit fork on ice fork {trunk}

    """
  var unit_count = 3
  for branch in 0..2 + rng.below(3) {
    text.add("junction {branch} {trunk + 1500} {rng.below(2000) - 1000}\nroad fork {branch}\n")
    var offset = 0
    for _ in 0..5 {
      offset += 1 + rng.below(295)
      text.add("unit {unit_count} on fork {branch} {offset}\n")
      unit_count += 1
    }
  }

  reached = Set.of(
    entries_of(text).filter(entry => entry.event is :heard(_, _)).map(entry => Int(entry.node))
  )
  for node in 1..unit_count { expect reached.has(node) }
}

type Gap = Int where 1 <= it <= 320
type Gaps = List<Gap> where it.size <= 12

test "on one road, the senders are the farthest unit in range of each hop" (gaps: Gaps) {
  var text = "warn-within 1500\nexpire-after 5\njunction A 0 0\njunction B 4000 0\none-way B A\n"
  var distances: List<Int> = [0]
  for index, gap in gaps { distances.push(distances[index] + gap) }
  for index, distance in distances { text.add("unit {index} on B A {4000 - distance}\n") }
  text.add("ice dip on B A 4000\nreport dip by 0 at 0")

  var expected: List<Int> = [0], last = 0
  while distances.filter(distance => last < distance <= min(last + 300, 1500)).max() is some(next) {
    expected.push(next)
    last = next
  }

  senders = entries_of(text).filter(entry => entry.event is :sent(_, _))
  expect senders.map(entry => distances[Int(entry.node)]) == expected
}

type Speed = Int where 20 <= it <= 100

// There are no units, so the car is warned by the truck or not at all.
test "a truck warns an oncoming car that it meets on the approach" (
  truck_speed: Speed,
  car_speed: Speed,
  head_start: u8,
) {
  car_start = 3000 + 10 * Int(head_start)
  alerts = entries_of("""
    warn-within 6000
    expire-after 1000
    junction A 0 0
    junction B {car_start} 0
    road A B
    ice dip on A B 0
    truck gritter leaves 0 speed {truck_speed} via A B
    report dip by gritter
    car ann leaves 0 speed {car_speed} via B A
    """)
    .filter_map(entry => if entry.event is :alerted(alert) { alert.distance } else { none })

  meeting = car_start * truck_speed / (truck_speed + car_speed)
  expect alerts.size == 1 and alerts[0] >= meeting
}
