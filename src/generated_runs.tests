// Checks the rules on whole runs of generated towns. The checks work from the generated values, and
// call nothing of the map's, the routes' or the nodes'.
import random
import ./simulation { Entry }
import ./test_runs { run_of }
import ./test_towns { Seen, Sighting, Town, Vehicle, seen_in, town_of }

// An observation that a node heard or made. Within one instant, reports come first, and then the
// nodes in order, so the node may have been woken just before.
data Learned { at: Moment, seen: Seen, was_woken_first: Bool }

fn learned_of(ice: Int, entries: [Entry]) -> List<Learned> {
  entries.filter_map(entry => {
    (observation, sender) = match entry.event {
      :heard(heard, from) => (heard, from)
      :sent(message, :report) => (message.observation, entry.node)
      else => return none
    }

    if observation.patch.number != ice { return none }
    was_woken_first = observation.observed_at < entry.at and Int(entry.node) < Int(sender)
    Learned { at: entry.at, seen: seen_in(observation), was_woken_first }
  })
}

fn newest(learned: [Learned]) -> Seen? { learned.map(one => one.seen).max_by(seen => seen.rank()) }

// An alert or, if it rests on an all-clear, a lifting.
data Told { at: Moment, seen: Seen, distance: Int }

// All that a driver should be told of the ice at this metre of the route.
fn told_of(town: Town, vehicle: Vehicle, metre: Int, learned: [Learned]) -> List<Told> {
  // The time of each check that could matter, and how much had been learned by then.
  near_from = vehicle.time_at(max(metre - town.reach, 0))
  var checks = List<(Moment, Int)>()
  for at in learned.map(one => one.at) + [near_from] {
    checks.push((at, learned.count(one => one.at <= at)))
  }

  for index, one in learned {
    if one.was_woken_first { checks.push((one.at, index)) }
  }

  var told = List<Told>(), stands = false
  for (at, count) in checks.sorted() {
    seen = newest(learned[..count]) else continue
    distance = metre - vehicle.metres_at(at)
    is_due = if seen.is_clear { stands } else { not stands and at >= near_from }
    if is_due and distance > 0 and at < town.expiry_of(seen) {
      told.push(Told { at, seen, distance })
      stands = not stands
    }
  }

  told
}

test "each driver gets just the alerts that what it heard calls for" (seed: u32) {
  town = town_of(seed)
  entries = run_of(town.text, seed: seed).entries
  for node, vehicle in town.vehicles {
    own = entries.filter(entry => Int(entry.node) == node)
    for ice, spot in town.ice {
      var told = List<Told>()
      for index, entry in own {
        :alerted(ahead) | :lifted(ahead) = entry.event else continue
        if ahead.observation.patch.number != ice { continue }
        seen = seen_in(ahead.observation)
        told.push(Told { at: entry.at, seen, distance: ahead.distance })

        // An alert or a lifting rests on the newest observation that's known.
        expect seen == newest(learned_of(ice, own[..index]))
        expect seen.is_clear == (entry.event is :lifted(_))
      }

      expected = town.metres_on(vehicle, spot)
        .keys()
        .sorted()
        .flat_map(metre => { told_of(town, vehicle, metre, learned_of(ice, own)) })

      expect told.sorted_by(one => vehicle.metres_at(one.at) + one.distance) == expected
    }
  }
}

test "no node acts on a warning that it knows to be withdrawn, or lifts an alert too soon" (
  seed: u32,
) {
  // For each node and patch, the latest time of each kind of observation that it has had.
  var warned = Map<(Int, Int), Moment>(), cleared = Map<(Int, Int), Moment>()
  for entry in run_of(town_of(seed).text, seed: seed).entries {
    observation = match entry.event {
      :heard(heard, _) => heard
      :sent(message, _) => message.observation
      :alerted(ahead) | :lifted(ahead) => ahead.observation
      :lost(_, _) | :silenced(_, _) => continue
    }

    key = (Int(entry.node), Int(observation.patch.number))
    at = observation.observed_at
    if observation.kind is :warning {
      expect entry.event is :heard(_, _) or not (cleared.get(key) is some(later) and later > at)
      warned[key] = max(at, warned.get(key) else at)
    } else {
      expect entry.event is not :lifted(_) or at > warned[key]
      cleared[key] = max(at, cleared.get(key) else at)
    }
  }
}

test "all that's sent is a live observation that someone reported" (seed: u32) {
  town = town_of(seed)
  entries = run_of(town.text, seed: seed).entries
  expect entries.map(entry => entry.at).is_sorted()
  for entry in entries {
    :sent(message, purpose) = entry.event else continue
    observation = message.observation
    expect town.reports.any(report => {
      observation.patch.number == report.ice
        and seen_in(observation) == Seen { at: report.at, is_clear: report.is_clear }
    })

    expect observation.observed_at <= entry.at < town.expiry_of(seen_in(observation))
    expect (purpose is :report) == (entry.at == observation.observed_at)
    expect town.vehicles.get(Int(entry.node))?.is_truck != false
  }
}

test "with no all-clear, clear-expire-after changes nothing" (seed: u32) {
  text = town_of(seed).text.lines().filter(line => not line.starts_with("clear")).join("\n")
  expect run_of("{text}\nclear-expire-after 1", seed: seed).entries
    == run_of(text, seed: seed).entries
}

test "each report is sent, and each message reaches just the nodes that are in range" (seed: u32) {
  town = town_of(seed)
  entries = run_of(town.text, seed: seed).entries
  var reports = List<Sighting>()
  var expected = List<(Moment, Int, Int)>()
  var reached = List<(Moment, Int, Int)>()
  for entry in entries {
    (now, node) = (entry.at, Int(entry.node))
    match entry.event {
      :sent(message, purpose) => {
        if purpose is :report {
          is_clear = message.observation.kind is :all_clear
          reports.push(Sighting { ice: message.observation.patch.number, node, at: now, is_clear })
        }

        origin = town.spot_of(node, now) else panic("a sender is on the road")
        for other in 0..town.node_count() {
          if other != node
              and town.spot_of(other, now) is some(spot)
              and town.are_within(town.range, origin, spot) {
            expected.push((now, node, other))
          }
        }
      }
      :heard(_, sender) | :lost(_, sender) => {
        reached.push((now, Int(sender), node))
        is_down = town.is_down(node, now) or town.is_down(Int(sender), now)
        if is_down or town.loss == 0 { expect (entry.event is :lost(_, _)) == is_down }
      }
      :silenced(_, _) | :alerted(_) | :lifted(_) => {}
    }
  }

  expect reports == town.reports_made(entries)
  expect reached == expected
}

// A right triangle with whole sides gives the road an exact length, so the units are just as far
// apart as their places. The larger roads run for thousands of kilometres.
test "whether a unit is in range depends only on how far away it is" (seed: u32) {
  var rng = random.new(seed)
  largest = each(100, 300_000)
  for _ in 0..20 {
    (m, n) = (1 + rng.below(9), rng.below(9))
    scale = 10 + rng.below(largest)
    (across, along) = ((m * m - n * n) * scale, 2 * m * n * scale * (2 * rng.below(2) - 1))
    length = (m * m + n * n) * scale
    (x, y) = (rng.below(100_000_000) - 50_000_000, rng.below(100_000_000) - 50_000_000)
    range = 1 + rng.below(length - 1)
    start = rng.below(length - range)
    heard = run_of("""
      expire-after 1
      radio-range {range}
      junction A {x} {y}
      junction B {x + across} {y + along}
      road A B
      unit sensor on A B {start}
      unit inside on A B {start + range - 1}
      unit edge on B A {length - start - range}
      unit outside on A B {start + range + 1}
      ice dip on A B {start}
      report dip by sensor at 0
      """).entries
      .filter(entry => entry.at == Moment.epoch() and entry.event is :heard(_, _))
    expect heard.map(entry => Int(entry.node)) == [1, 2]
  }
}

// Straight branches fan out from the end of a trunk road, at any angle, so they overhear each
// other. Each unit is within range of the one before it, so none has an excuse for missing the
// warning.
test "with no losses, the first wave reaches every unit on every branch" (seed: u32) {
  var rng = random.new(seed)
  trunk = 1 + rng.below(500)
  var text = """
    warn-within 2500
    expire-after 5
    junction ice 0 0
    junction fork {trunk} 0
    road ice fork
    ice dip on ice fork 0
    unit sensor on ice fork 0
    report dip by sensor at 0
    unit middle on ice fork {trunk / 2}
    unit fork on ice fork {trunk}

    """
  var unit_count = 3
  for branch in 0..2 + rng.below(3) {
    text.add("junction {branch} {trunk + 1500} {rng.below(2000) - 1000}\nroad fork {branch}\n")
    var offset = 0
    for _ in 0..5 {
      offset += 1 + rng.below(295)
      text.add("unit {unit_count} on fork {branch} {offset}\n")
      unit_count += 1
    }
  }

  reached = Set.of(
    run_of(text).entries.filter(entry => entry.event is :heard(_, _)).map(entry => Int(entry.node))
  )
  for node in 1..unit_count { expect reached.has(node) }
}

// The road wanders to and fro, so units that are far apart on it hear each other. The car misses
// the report, 300 m from the ice. It drives 100 m until the next round, and up to 6 m while relays
// wait.
test "however the road bends, no unit keeps a driver from the sensor's warning" (seed: u32) {
  var rng = random.new(seed)
  for _ in 0..20 {
    var text = "warn-within 3000\nexpire-after 20\njunction 0 0 0\n", route = "0", length = 0
    var x = 0, y = 0
    for end in 1..=3 + rng.below(4) {
      metres = 100 + 20 * rng.below(16)
      edit moved = if end % 2 == 0 { x } else { y }
      moved += if moved > 0 { -metres } else { metres }
      text.add("junction {end} {x} {y}\nroad {end} {end - 1}\n")
      if rng.chance(0.5) {
        text.add("unit u{end} on {end} {end - 1} {rng.below(metres)}\n")
      }

      route = "{end} {route}"
      length += metres
    }

    text.add("""
      ice dip on 0 1 0
      unit sensor on 0 1 0
      report dip by sensor at {(length - 300) / 20}
      car ann leaves 0 speed 72 via {route}
      outage ann from 0 to {(length - 300) / 20 + 1}
      """)
    alerts = run_of(text).alert_distances()
    expect alerts.size == 1 and alerts[0] >= 194
  }
}

type Gap = Int where 1 <= it <= 320
type Gaps = List<Gap> where it.size <= 12

test "on one road, the senders are the farthest unit in range of each hop" (gaps: Gaps) {
  var text = "warn-within 1500\nexpire-after 5\njunction A 0 0\njunction B 4000 0\none-way B A\n"
  var distances: List<Int> = [0]
  for index, gap in gaps { distances.push(distances[index] + gap) }
  for index, distance in distances { text.add("unit {index} on B A {4000 - distance}\n") }
  text.add("ice dip on B A 4000\nreport dip by 0 at 0")

  var expected: List<Int> = [0], last = 0
  while distances.filter(distance => last < distance <= min(last + 300, 1500)).max() is some(next) {
    expected.push(next)
    last = next
  }

  senders = run_of(text).entries.filter(entry => entry.event is :sent(_, _))
  expect senders.map(entry => distances[Int(entry.node)]) == expected
}

type Speed = Int where 20 <= it <= 100

// There are no units, so the car is warned by the truck or not at all.
test "a truck warns an oncoming car that it meets on the approach" (
  truck_speed: Speed,
  car_speed: Speed,
  head_start: u8,
) {
  car_start = 3000 + 10 * Int(head_start)
  alerts = run_of("""
    warn-within 6000
    expire-after 1000
    junction A 0 0
    junction B {car_start} 0
    road A B
    ice dip on A B 0
    truck gritter leaves 0 speed {truck_speed} via A B
    report dip by gritter
    car ann leaves 0 speed {car_speed} via B A
    """)
    .alert_distances()

  meeting = car_start * truck_speed / (truck_speed + car_speed)
  expect alerts.size == 1 and alerts[0] >= meeting
}

// They meet from 1.5 to 4.1 km before the ice, and the warning distance is the default 1 km.
test "a truck warns an oncoming car that it meets beyond the approach" (
  truck_speed: Speed,
  car_speed: Speed,
  farther: u8,
) {
  meeting = 1500 + 10 * Int(farther)
  alerts = run_of("""
    expire-after 2000
    junction A 0 0
    junction B {meeting * (truck_speed + car_speed) / truck_speed} 0
    road A B
    ice dip on A B 0
    truck gritter leaves 0 speed {truck_speed} via A B
    report dip by gritter
    car ann leaves 0 speed {car_speed} via B A
    """)
    .alert_distances()

  expect alerts == [1000]
}
