// Small maps for tests, whose junctions are named by letters: A is the first, B the second.
import ./geometry { Point }
import ./roads { JunctionId, Place, RoadId, RoadMap }
import ./routes { Route }

// Each street is written as "A-B" if it's two-way, or "A>B" if it's one-way.
pub fn map_of(points: [Point], streets: Str) -> RoadMap {
  var map = RoadMap()
  for point in points { _ = map.add_junction(point) }
  for street in streets.words() {
    traffic: roads.Traffic = if street[1] == '>' { :one_way } else { :two_way }
    map.add_street(junction(map, street[0]), junction(map, street[2]), traffic) catch e {
      panic("{street}: {e.message}")
    }
  }

  map
}

pub fn junction(map: RoadMap, letter: u8) -> JunctionId {
  JunctionId.at(map.junctions, Int(letter - 'A'))
}

// The road "AB" leads from A to B.
pub fn road(map: RoadMap, ends: Str) -> RoadId {
  map.road_between(junction(map, ends[0]), junction(map, ends[1])) else panic("no road {ends}")
}

pub fn place(map: RoadMap, ends: Str, offset: geometry.Metres) -> Place {
  Place { road: road(map, ends), offset }
}

// A trunk road from A to B, where it forks to C and D. Each street is 1,000 m long.
pub fn fork(streets: Str = "A-B B-C B-D") -> RoadMap {
  map_of(
    [
      Point { x: 0, y: 0 },
      Point { x: 1000, y: 0 },
      Point { x: 1800, y: 600 },
      Point { x: 1800, y: -600 },
    ],
    streets,
  )
}

// The route "ABC" leads from A through B to C.
pub fn route(map: RoadMap, letters: Str) -> Route {
  Route.through(map, letters.bytes.map(letter => junction(map, letter))) catch _ {
    panic("no route {letters}")
  }
}

pub fn at_second(seconds: Int) -> Moment { Moment.epoch() + seconds * 1s }
