// The roads that a vehicle drives, and where it is on them at a given time.
import ./moments
import ./roads { JunctionId, Place, RoadId, RoadMap }

pub const max_length = 1_000_000_000

// `ends` says how far along the route each road ends, in metres.
pub type Route { pub readonly roads: List<RoadId>, ends: List<Size> }
  claim every end in @ends { end <= max_length }

// There's no road from the junction at this position in a route to the next.
pub data NoRoad { position: Size }

pub data TooLong {}

pub fn Route.through(map: RoadMap, junctions: [JunctionId]) -> Route {
  require junctions.size >= 2

  var route = Route { roads: [], ends: [] }, length = 0
  for position in 0..junctions.size - 1 {
    road = map.road_between(junctions[position], junctions[position + 1])
      else fail NoRoad { position }
    length += map.roads[road].length
    if length > max_length { fail TooLong {} }
    route.roads.push(road)
    route.ends.push(length)
  }

  route
}

pub fn Route.length(self) -> Size { @ends[@ends.size - 1] }

pub fn Route.place_at(self, travelled: Size) -> Place {
  require travelled <= @length()

  index = @ends.partition_point(end => end < travelled)
  start = if index == 0 { 0 } else { @ends[index - 1] }
  Place { road: @roads[index], offset: travelled - start }
}

spec fn length_of(map: RoadMap, route: [RoadId]) -> Int {
  route.sum(id => if map.roads.get(Int(id)) is some(road) { road.length } else { 0 })
}

// Whether a vehicle that has driven `along` metres of these roads is on this spot.
pub spec fn is_at(map: RoadMap, route: [RoadId], along: Int, spot: Place) -> Bool {
  last = route.last() else return false
  before = route[..route.size - 1]
  is_at(map, before, along, spot) or map.is_on_spot(last, along - length_of(map, before), spot)
}

// How far along the route it drives over a spot, in order, each time that it does.
pub fn Route.crossings(self, map: RoadMap, spot: Place) -> List<Size> {
  claim every along: Size { result.has(along) == is_at(map, @roads, along, spot) }

  claim result.all_distinct(along => along) and result.is_sorted()

  lanes = map.lanes_at(spot)
  var found = List<Size>(), start: Size = 0
  for index, road in @roads {
    invariant start == length_of(map, @roads[..index])
    invariant every along in found { along <= start }

    for lane_index, lane in lanes {
      invariant every along: Size {
        found.has(along)
          == (is_at(map, @roads[..index], along, spot)
            or lanes[..lane_index].any(done => done.road == road and along == start + done.offset))
      }

      invariant found.is_sorted()

      // A spot at a junction is at the end of one road and the start of the next, and counts once.
      if lane.road == road and found.last() != start + lane.offset {
        found.push(start + lane.offset)
      }
    }

    start += map.roads[road].length
  }

  found
}

// In kilometres an hour.
pub type Speed = Int where 1 <= it <= 1000

const metre_at_one_kmh = 3.6s

// A route that's driven at a steady speed. The vehicle exists from its departure to its arrival.
pub data Trip { route: Route, departure: Moment, speed: Speed }

// The whole metres that the speed comes to since the departure.
pub spec fn Trip.metres_by(self, now: Moment) -> Int {
  (now.micros() - @departure.micros()) * @speed * 1000 / 1h.micros()
}

// When the vehicle has driven this many metres, rounded up to a microsecond.
pub fn Trip.time_at(self, travelled: Size) -> Moment {
  // It's the very first moment, unless that's past the last Moment.
  claim result >= @departure
  claim result == moments.last or @metres_by(result) == travelled
  claim every now: Moment {
    if now >= @departure and now < moments.last {
      (now >= result) == (@metres_by(now) >= travelled)
    }
  }

  @departure + (travelled * metre_at_one_kmh.micros()).ceil_div(@speed) * 1us
}

// The whole metres driven so far, or none if the vehicle isn't on the road.
pub fn Trip.travelled_at(self, now: Moment) -> Size? {
  claim if result is some(metres) { now >= @departure and metres == @metres_by(now) }

  if now < @departure or now > @time_at(@route.length()) { return none }
  Size((now - @departure).micros() * @speed / metre_at_one_kmh.micros())
}
