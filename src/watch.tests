import ./geometry { Metres }
import ./test_maps { at_second, fork, junction, place }
import ./warnings { Patch }

const settings = Settings { warning_distance: 1000, round_length: 5s }

// A relay, with its map, its settings and where it is.
data Waiting { watch: Watch, map: RoadMap, rules: Settings, kind: RelayKind, place: Place }

// A relay that has just heard a warning from the start of the run. Unless it's given another place,
// the ice is on the trunk road, 200 m from the fork at B.
fn contending_at(
  ends: Str,
  offset: Metres,
  map: RoadMap = fork(),
  ice: (Str, Metres) = ("BA", 200),
  rules: Settings = settings,
  kind: RelayKind = :truck,
  second: Int = 1,
) -> Waiting {
  patch = Patch { number: 0, place: place(map, ice.0, ice.1) }
  var watch = Watch(map, rules, at_second(second), warnings.observe(patch, :warning, at_second(0)))
  watch.contend(map, rules, kind, at_second(second), place(map, ends, offset))
  Waiting { watch, map, rules, kind, place: place(map, ends, offset) }
}

fn Waiting.next_wake(self) -> Moment { @watch.next_wake() }

fn Waiting.is_silenced_from(edit self, ends: Str, offset: Metres) -> Bool {
  @watch.hear_repeat(@map, @rules, at_second(1), @place, place(@map, ends, offset))
}

fn Waiting.repeats_at(edit self, now: Moment, ends: Str, offset: Metres) -> Bool {
  @watch.wake(@map, @rules, @kind, now, place(@map, ends, offset))
}

test "the farthest relay is due first, whichever way it faces" {
  expect contending_at("CB", 200).next_wake() == at_second(1) + 100us
  expect contending_at("BC", 799).next_wake() == at_second(1) + 200us
  expect contending_at("CB", 900).next_wake() == at_second(1) + 70100us
}

test "a relay is silenced from up to a radio's range farther back, but not from nearer the ice" {
  var relay = contending_at("CB", 700)
  expect not relay.is_silenced_from("CB", 701)
  expect not relay.is_silenced_from("BA", 100)
  expect not relay.is_silenced_from("CB", 399) and not relay.is_silenced_from("CB", 200)
  expect relay.is_silenced_from("CB", each(700, 699, 400))
  expect relay.next_wake() == at_second(5)
}

test "a repeat from another branch, from across the ice or from out of reach silences nobody" {
  var relay = contending_at("CB", 900)
  due = relay.next_wake()
  expect not relay.is_silenced_from("DB", 500)
  expect not relay.is_silenced_from("AB", 100)
  expect not relay.is_silenced_from("CB", 199)
  expect relay.repeats_at(due, "CB", 900)
}

test "a relay on the trunk still repeats for the branch that wasn't served" {
  var relay = contending_at("BA", 50)
  due = relay.next_wake()
  expect not relay.is_silenced_from("CB", 900)
  expect not relay.is_silenced_from("CB", 800)
  expect relay.repeats_at(due, "BA", 50)
}

test "a relay on the trunk is silent once both branches and the other side of the ice are served" {
  var relay = contending_at("BA", 50)
  due = relay.next_wake()
  expect not relay.is_silenced_from("CB", 900) and not relay.is_silenced_from("DB", 900)
  expect relay.is_silenced_from("AB", 700)
  expect not relay.repeats_at(due, "BA", 50)
}

test "across the ice, the relay that's nearest to it is the farthest back" {
  var relay = contending_at("BA", 50)
  expect not relay.is_silenced_from("CB", 900) and not relay.is_silenced_from("DB", 900)
  expect relay.next_wake() == at_second(1) + 115100us
  expect not relay.is_silenced_from("BA", 49) and relay.is_silenced_from("BA", 51)
}

test "a truck that has driven past a unit isn't silenced by it" {
  var relay = contending_at("BC", 300)
  relay.place = place(fork(), "BC", 302)
  expect not relay.is_silenced_from("BC", 301) and relay.is_silenced_from("BC", 302)
}

test "a truck still repeats for a branch that it has left" {
  var relay = contending_at("CB", 999)
  due = relay.next_wake()
  relay.place = place(fork(), "BD", 1)
  for ends in ["AB", "CB", "DB"] { expect not relay.is_silenced_from(ends, 700) }
  expect relay.repeats_at(due, "BD", 1)
}

// The street from C to D is 1,200 m long, and so is the drive to the ice from each of its ends.
test "a relay that can reach the ice both ways round goes by the shorter" {
  (map, far) = (fork("A-B B-C B-D C-D"), Settings { warning_distance: 3000 })
  relay = contending_at("CD", 100, map, rules: far, second: 0)
  expect relay.watch.served_from(map, far, relay.place).positions.values() == [:on(1300)]
  expect relay.next_wake() == at_second(0) + 170100us
}

test "a relay on a road that doesn't lead to the ice serves none, and waits as if at the ice" {
  relay = contending_at("BD", 100, fork("A-B C>B B>D"))
  expect relay.watch.turns.keys() == [:off_approach]
  expect relay.next_wake() == at_second(1) + 100_100us
}

// The street is one-way, and winds for twice its straight line. The ice is at its start.
test "on no approach, a truck goes by carry-within and a unit by its radio, up to the very edge" {
  (kind, limit) = each((RelayKind.truck, 700), (RelayKind.unit, 300))
  beyond = each(0, 1)
  near = Settings { carry_distance: 700, radio_range: 300 }
  var map = fork("B-C")
  map.add_street(junction(map, 'A'), junction(map, 'B'), :one_way, 2000)
  relay = contending_at("AB", 2 * (limit + beyond), map, ("AB", 0), near, kind)
  expect relay.watch.turns.is_empty() == (beyond == 1)
}

test "a truck that comes onto an approach while it waits is silenced only for that approach" {
  var relay = contending_at("CB", 199)
  due = relay.next_wake()
  relay.place = place(fork(), "CB", 201)
  expect not relay.is_silenced_from("CB", 200) and relay.next_wake() == due
  expect relay.repeats_at(due, "CB", 201)
}

test "one repeat serves the turn from no approach, and one for an approach that came after it" {
  var relay = contending_at("CB", 199)
  relay.place = place(fork(), "CB", 201)
  expect not relay.is_silenced_from("CB", 900)
  expect relay.repeats_at(at_second(1) + 200us, "CB", 201)
  expect relay.next_wake() == at_second(5)
}

test "a relay repeats once a round, from wherever it is by then" {
  var relay = contending_at("BC", 100)
  due = relay.next_wake()
  expect not relay.repeats_at(due - 1us, "BC", 100)
  expect relay.repeats_at(due, "BC", 100) and not relay.repeats_at(due, "BC", 100)

  expect relay.next_wake() == at_second(5) and not relay.repeats_at(at_second(5), "BC", 800)
  expect relay.repeats_at(at_second(5) + 100us, "BC", 800)

  expect not relay.repeats_at(at_second(10), "BC", 801)
  expect relay.next_wake() == at_second(10) + 100_100us
  expect relay.repeats_at(at_second(10) + 100_100us, "BC", 801)
  expect relay.next_wake() == at_second(15)
}

test "a wait that's longer than a round isn't cut short by the next one" {
  far = Settings { warning_distance: 100_000, round_length: 5s }
  var relay = contending_at("BA", 200, rules: far, second: 0)
  expect not relay.repeats_at(at_second(5), "BA", 200)
  expect relay.repeats_at(at_second(10) + 100us, "BA", 200)
  expect relay.next_wake() == at_second(15)
}

// The ice is at the fork, so each of the three streets is a side. The relay is 200 m down the
// trunk.
test "from another side, the road between them is the sum of their drives, for a third side too" {
  beyond = each(0, 1)
  var relay = contending_at("BA", 200, ice: ("BA", 0), kind: :unit)
  expect relay.watch.turns.size == 3
  expect not relay.is_silenced_from("BC", 100 + beyond)
  expect relay.watch.turns.size == if beyond == 0 { 1 } else { 3 }
}

// The ice is at A. D is 140 m from it by B or by C, and E is on a third side. The sender is 70 m
// from the ice, so the road between them is 70 m on one side, but would be 210 m across the ice.
test "a relay that's equally far by two sides is on the same side as a sender on either" {
  points = [(0, 0), (70, 0), (0, 70), (70, 70), (-500, 0)].map(((x, y)) => geometry.Point { x, y })
  (map, near) = (test_maps.map_of(points, "A-B A-C B-D C-D A-E"), Settings { radio_range: 150 })
  var relay = contending_at("BD", 70, map, ("AE", 0), near, :unit)
  third_side = relay.watch.served_from(map, near, place(map, "AE", 200)).positions.keys()[0]
  expect not relay.is_silenced_from(each("AB", "AC"), 70)
  expect relay.watch.cancelled.has(third_side)
}

// The street is one-way and 1,300 m long, and the ice is 600 m along it.
test "the limits on no approach are exact on a slanting road too" {
  (kind, beyond) = (each(RelayKind.truck, RelayKind.unit), each(0, 1))
  near = Settings { carry_distance: 300, radio_range: 300 }
  map = test_maps.map_of([geometry.Point { x: 0, y: 0 }, geometry.Point { x: 500, y: 1200 }], "A>B")
  relay = contending_at("AB", 900 + beyond, map, ("AB", 600), near, kind)
  expect relay.watch.turns.is_empty() == (beyond == 1)
}
