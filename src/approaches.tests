import ./geometry { Point }
import ./test_maps { fork, junction, place, road }

// The approaches that a spot is on, each with its distance, whatever its radio also reaches.
fn Approaches.at(self, map: RoadMap, place: Place) -> Map<ApproachId, Metres> {
  Map.of_pairs(@served_from(map, place, 300).positions.filter_map((approach, position) => {
    if position is :on(distance) { (approach, distance) } else { none }
  }))
}

// The distances to ice on the trunk road, 200 m from the fork.
fn distances_at(map: RoadMap, ends: Str, offset: Metres) -> Map<ApproachId, Metres> {
  Approaches.to(map, place(map, "BA", 200), 1000).at(map, place(map, ends, offset))
}

test "each branch has its own approach, and the trunk is on both" {
  (left, right) = (distances_at(fork(), "CB", 700), distances_at(fork(), "DB", 900))
  trunk = distances_at(fork(), "BA", 50)
  expect left.values() == [500] and right.values() == [300] and trunk.values() == [150, 150]
  expect left.keys() != right.keys()
  expect Set.of(trunk.keys()) == Set.of(left.keys() + right.keys())
}

test "the two sides of the ice are different approaches" {
  far_side = distances_at(fork(), "AB", 700)
  expect far_side.values() == [100]
  expect not distances_at(fork(), "BA", 100).has(far_side.keys()[0])
  expect distances_at(fork(), "BA", 200).values() == [0, 0, 0]
}

test "a spot serves the other side of the ice only if its radio reaches across" {
  map = fork()
  found = Approaches.to(map, place(map, "BA", 200), 1000)
  far_side = distances_at(map, "AB", 700).keys()[0]
  near = found.served_from(map, place(map, "CB", 901), 300)
  expect near.positions.values() == [:across(299), :on(299)] and near.sides == [road(map, "BA")]
  expect found.served_from(map, place(map, "BC", 99), 300).positions.get(far_side)
    == Position.across(299)
  expect found.served_from(map, place(map, "CB", 900), 300).positions.values() == [:on(300)]
}

test "a one-way road that leads away from the ice is no approach" {
  map = fork("B>A C>B B>D")
  expect distances_at(map, "CB", 900).values() == [300]
  expect distances_at(map, "BD", 100).is_empty()
  expect distances_at(map, "BA", 201).is_empty()
}

// The model below can't reach this, since none of its streets is longer than a way round.
test "the lane just past the ice is no approach, even if a way round leads back to it" {
  var map = fork("B>C C>D")
  (b, d) = (junction(map, 'B'), junction(map, 'D'))
  map.add_street(d, b, :two_way, 9000)
  offset = each(0, 100)
  found = Approaches.to(map, place(map, "DB", offset), 5000)
  expect found.at(map, place(map, "DB", 9000)).values() == [2200 + offset]
  expect found.at(map, place(map, "DB", 8999)).is_empty()
}

test "an approach ends at the set distance" {
  expect distances_at(fork(), "CB", 200).values() == [1000]
  expect distances_at(fork(), "CB", 199).is_empty()
}

// The model knows nothing of lanes or legs. It cuts every street into single metres.
type Corner = Int where 0 <= it < 6
type Short = Int where 1 <= it <= 4
data Street { from: Corner, to: Corner, length: Short, is_one_way: Bool }
type Streets = List<Street> where it.size <= 12

// `spots` has a place for each metre of the map, and `steps` says which leads to which.
data Model { map: RoadMap, spots: List<Place?>, steps: List<(Int, Int)> }

fn model_of(streets: [Street]) -> Model {
  var model = Model { map: RoadMap(), spots: List.filled(6, none), steps: [] }
  ids = List.filled_by(6, _ => model.map.add_junction(Point { x: 0, y: 0 }))
  for street in streets {
    (from, to) = (ids[street.from], ids[street.to])
    model.map.add_street(
      from,
      to,
      if street.is_one_way { :one_way } else { :two_way },
      street.length,
    ) catch _ {
      continue
    }

    road = model.map.road_between(from, to) else panic("it was just added")

    model.spots[street.from] = Place { road, offset: 0 }
    model.spots[street.to] = Place { road, offset: street.length }
    var chain: List<Int> = [street.from]
    for offset in 1..street.length {
      chain.push(model.spots.size)
      model.spots.push(Place { road, offset })
    }

    chain.push(street.to)
    for i in 1..chain.size {
      model.steps.push((chain[i - 1], chain[i]))
      if not street.is_one_way { model.steps.push((chain[i], chain[i - 1])) }
    }
  }

  model
}

fn Model.distances_to(self, goal: Int, reach: Int) -> Map<Int, Int> {
  var distances = Map.of_pairs([(goal, 0)])
  for distance in 1..=reach {
    for (from, to) in @steps {
      if distances.get(to) == distance - 1 and not distances.has(from) {
        distances[from] = distance
      }
    }
  }

  distances
}

// Whether a spot is on a one-way street, between the goal and the next junction.
fn Model.is_just_past(self, spot: Int, goal: Int) -> Bool {
  ways_in = @steps.filter(((_, to)) => to == spot)
  [(before, _)] = ways_in else return false
  is_junction = spot < 6
  not is_junction and (before == goal or @is_just_past(before, goal))
}

test "approaches agree with a map that's walked metre by metre" (
  streets: Streets,
  choice: u8,
  reach: u8,
) {
  model = model_of(streets)
  goal = Int(choice) % model.spots.size
  ice = model.spots[goal] else return
  limit = Int(reach) % 12 + 1
  approaches = Approaches.to(model.map, ice, limit)
  found = model.spots.map(spot => if spot is some(place) {
    approaches.at(model.map, place)
  } else {
    Map()
  })

  shortest = model.distances_to(goal, limit)

  var taken = Set<(ApproachId, Int)>()
  for spot, distances in found {
    if model.spots[spot] is none { continue }
    if model.is_just_past(spot, goal) {
      expect distances.is_empty()
    } else if spot != goal {
      expect distances.values().map(distance => Int(distance)).min() == shortest.get(spot)
    }

    for approach, distance in distances {
      expect distance == shortest[spot]

      // An approach never forks, and each metre of it can be driven toward the ice.
      expect not taken.has((approach, distance))
      taken.add((approach, distance))
      expect spot == goal or model.steps.any(((from, to)) => {
        from == spot and found[to].get(approach) == distance - 1
      })
    }
  }
}
