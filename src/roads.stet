// The directed road map that every node carries. A two-way street is two roads, one each way.
import ./geometry { ExactPoint, Length, Metres, Point }

pub type JunctionId = index of RoadMap.junctions
pub type RoadId = index of RoadMap.roads

pub data Junction { point: Point, arriving: List<RoadId> = [], leaving: List<RoadId> = [] }

// `opposite` is the other direction of the same street, if it has one.
pub data Road { from: JunctionId, to: JunctionId, length: Length, opposite: RoadId? = none }

// A position in one direction of travel, `offset` metres from the start of its road.
pub data Place { road: RoadId, offset: Metres }

pub type Traffic = one_way | two_way

pub table RoadError | message: Str {
  same_junction     | "a road has to join two different junctions"
  already_joined    | "these junctions are already joined"
  too_short         | "a road can't be shorter than the straight line between its ends"
}

pub type RoadMap {
  pub readonly junctions: List<Junction> = [],
  pub readonly roads: List<Road> = [],
}
  claim @roads.size <= 1 << 32  // So every road has an id.
  claim every road in @roads {
    Int(road.from) < @junctions.size and Int(road.to) < @junctions.size and road.from != road.to
  }

  // No road is shorter than the straight line between its ends.
  claim every road in @roads { spans_its_ends(@junctions, road) }

  // A junction lists just the roads that end or start there.
  claim every at, junction in @junctions {
    every id: RoadId {
      junction.arriving.has(id) == (@roads.get(Int(id)) is some(road) and Int(road.to) == at)
        and junction.leaving.has(id) == (@roads.get(Int(id)) is some(road) and Int(road.from) == at)
    }
  }

  // Two junctions are joined by at most one street, whose two directions name each other.
  claim every a, first in @roads {
    every b, second in @roads { a == b or first.from != second.from or first.to != second.to }
  }
  claim every road in @roads {
    every id: RoadId {
      (road.opposite == id) == (@roads.get(Int(id)) is some(other) and is_reverse(road, other))
    }
  }
  claim every first in @roads {
    every second in @roads {
      not is_reverse(first, second) or first.length == second.length
    }
  }

spec fn spans_its_ends(junctions: [Junction], road: Road) -> Bool {
  start = junctions.get(Int(road.from)) else return false
  end = junctions.get(Int(road.to)) else return false
  geometry.hypotenuse_fits(end.point.x - start.point.x, end.point.y - start.point.y, road.length)
}

pub spec fn is_reverse(first: Road, second: Road) -> Bool {
  first.from == second.to and first.to == second.from
}

// Whether a vehicle that's `offset` metres along a road is on this spot of the ground. It goes by
// the roads' ends and lengths alone, so that the claims don't share the code's lookups.
pub spec fn RoadMap.is_on_spot(self, id: RoadId, offset: Int, spot: Place) -> Bool {
  road = @roads.get(Int(id)) else return false
  spot_road = @roads.get(Int(spot.road)) else return false
  if not 0 <= offset <= road.length { return false }

  (id == spot.road and offset == spot.offset)
    or (is_reverse(road, spot_road) and offset + spot.offset == road.length)
    or (junction_at(road, offset) is some(junction)
      and junction_at(spot_road, spot.offset) == junction)
}

spec fn junction_at(road: Road, offset: Int) -> JunctionId? {
  if offset == 0 { road.from } else if offset == road.length { road.to } else { none }
}

// Whether the straight line between two places is at most so long, with nothing rounded. Places are
// spread evenly along the straight line between their road's ends.
pub spec fn RoadMap.are_within(self, metres: Int, first: Place, second: Place) -> Bool {
  (x1, y1, parts1) = @fraction_at(first) else return false
  (x2, y2, parts2) = @fraction_at(second) else return false
  geometry.hypotenuse_fits(
    x1 * parts2 - x2 * parts1,
    y1 * parts2 - y2 * parts1,
    metres * parts1 * parts2,
  )
}

// A place's two coordinates, and the number that they're to be divided by.
spec fn RoadMap.fraction_at(self, place: Place) -> (Int, Int, Int)? {
  road = try @roads.get(Int(place.road))
  start = (try @junctions.get(Int(road.from))).point
  end = (try @junctions.get(Int(road.to))).point
  (behind, ahead) = (place.offset, road.length - place.offset)
  (start.x * ahead + end.x * behind, start.y * ahead + end.y * behind, road.length)
}

pub fn RoadMap.new() -> RoadMap { RoadMap {} }

pub fn RoadMap.add_junction(edit self, point: Point) -> JunctionId {
  @junctions.push(Junction { point })
  JunctionId.at(@junctions, @junctions.size - 1)
}

// Joins two junctions. The street is straight unless it's given a length.
pub fn RoadMap.add_street(
  edit self,
  from: JunctionId,
  to: JunctionId,
  traffic: Traffic,
  length: Length? = none,
) {
  if from == to { fail RoadError.same_junction }
  if @road_between(from, to) is not none or @road_between(to, from) is not none {
    fail RoadError.already_joined
  }

  straight = @junctions[from].point.metres_to(@junctions[to].point)
  metres = Length.of(length else straight) else fail RoadError.too_short
  if metres < straight { fail RoadError.too_short }

  forward = @add_road(Road { from, to, length: metres })
  if traffic is :two_way {
    _ = @add_road(Road { from: to, to: from, length: metres, opposite: forward })
  }
}

fn RoadMap.add_road(edit self, road: Road) -> RoadId {
  proved require road.from != road.to and spans_its_ends(@junctions, road)
  proved require every other in @roads { other.from != road.from or other.to != road.to }
  proved require every id: RoadId {
    (road.opposite == id) == (@roads.get(Int(id)) is some(other) and is_reverse(road, other))
  }

  proved require every other in @roads {
    not is_reverse(road, other) or other.length == road.length
  }

  @roads.push(road)
  id = RoadId.at(@roads, @roads.size - 1)
  @junctions[road.from].leaving.push(id)
  @junctions[road.to].arriving.push(id)
  if road.opposite is some(other) { @roads[other].opposite = id }
  id
}

pub fn RoadMap.road_between(self, from: JunctionId, to: JunctionId) -> RoadId? {
  claim match result {
    some(id) => @roads.get(Int(id)) is some(road) and road.from == from and road.to == to
    none => every road in @roads { road.from != from or road.to != to }
  }

  @junctions[from].leaving.first_where(id => @roads[id].to == to)
}

// Whether the straight line between two places is at most so long.
pub fn RoadMap.is_in_range(self, metres: Metres, first: Place, second: Place) -> Bool {
  claim result == @are_within(metres, first, second)

  geometry.line_is_at_most(metres, @point_at(first), @point_at(second))
}

// Where a place is on the ground. A road's metres are spread evenly along the straight line between
// its ends, even if it winds.
fn RoadMap.point_at(self, place: Place) -> ExactPoint {
  road = @roads[place.road]
  (start, end) = (@junctions[road.from].point, @junctions[road.to].point)
  ExactPoint {
    x: start.x * road.length + (end.x - start.x) * place.offset,
    y: start.y * road.length + (end.y - start.y) * place.offset,
    parts: road.length,
  }
}

// All the places that share this one's spot on the ground: both directions of a two-way street, or
// at a junction, the ends of all the roads that meet there.
pub fn RoadMap.lanes_at(self, place: Place) -> List<Place> {
  require place.offset <= @roads[place.road].length

  claim every lane: Place {
    result.has(lane) == @is_on_spot(lane.road, lane.offset, place)
  }

  road = @roads[place.road]
  if place.offset == 0 { return @lanes_at_junction(road.from) }
  if place.offset == road.length { return @lanes_at_junction(road.to) }

  opposite = road.opposite else return [place]
  [place, Place { road: opposite, offset: road.length - place.offset }]
}

fn RoadMap.lanes_at_junction(self, id: JunctionId) -> List<Place> {
  junction = @junctions[id]
  junction.arriving.map(road => Place { road, offset: @roads[road].length })
    + junction.leaving.map(road => Place { road, offset: 0 })
}
