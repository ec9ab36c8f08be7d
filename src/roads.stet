// The directed road map that every node carries. A two-way street is two roads, one each way.

// These ranges are far beyond any real map. They keep sums and squares from overflowing.
pub type Metres = Int where 0 <= it <= 1_000_000_000
pub type Length = Int where 1 <= it <= 1_000_000_000
pub type Coordinate = Int where -100_000_000 <= it <= 100_000_000

pub type JunctionId = index of RoadMap.junctions
pub type RoadId = index of RoadMap.roads

pub data Point { x: Coordinate, y: Coordinate }

pub data Junction { point: Point, arriving: List<RoadId> = [], leaving: List<RoadId> = [] }

// `opposite` is the other direction of the same street, if it has one.
pub data Road { from: JunctionId, to: JunctionId, length: Length, opposite: RoadId? = none }

// A position in one direction of travel, `offset` metres from the start of its road.
pub data Place { road: RoadId, offset: Metres }

pub type Traffic = one_way | two_way

pub table RoadError | message: Str {
  same_junction     | "a road has to join two different junctions"
  already_joined    | "these junctions are already joined"
  too_short         | "a road can't be shorter than the straight line between its ends"
}

pub type RoadMap {
  pub readonly junctions: List<Junction> = [],
  pub readonly roads: List<Road> = [],
}

pub fn RoadMap.new() -> RoadMap { RoadMap {} }

pub fn Point.squared_distance_to(self, other: Point) -> Int {
  (across, along) = (@x - other.x, @y - other.y)
  across * across + along * along
}

pub fn RoadMap.add_junction(edit self, point: Point) -> JunctionId {
  @junctions.push(Junction { point })
  JunctionId.at(@junctions, @junctions.size - 1)
}

// Joins two junctions. The street is straight unless it's given a length.
pub fn RoadMap.add_street(
  edit self,
  from: JunctionId,
  to: JunctionId,
  traffic: Traffic,
  length: Length? = none,
) {
  if from == to { fail RoadError.same_junction }
  if @road_between(from, to) is not none or @road_between(to, from) is not none {
    fail RoadError.already_joined
  }

  straight = @junctions[from].point.squared_distance_to(@junctions[to].point).isqrt()
  metres = Length.of(length else straight) else fail RoadError.too_short
  if metres < straight { fail RoadError.too_short }

  forward = @add_road(Road { from, to, length: metres })
  if traffic is :two_way {
    backward = @add_road(Road { from: to, to: from, length: metres, opposite: forward })
    @roads[forward].opposite = backward
  }
}

fn RoadMap.add_road(edit self, road: Road) -> RoadId {
  @roads.push(road)
  id = RoadId.at(@roads, @roads.size - 1)
  @junctions[road.from].leaving.push(id)
  @junctions[road.to].arriving.push(id)
  id
}

pub fn RoadMap.road_between(self, from: JunctionId, to: JunctionId) -> RoadId? {
  @junctions[from].leaving.first_where(id => @roads[id].to == to)
}

// Where a place is on the ground, to the metre. A winding road is spread evenly along the straight
// line between its ends.
pub fn RoadMap.point_at(self, place: Place) -> Point {
  road = @roads[place.road]
  (start, end) = (@junctions[road.from].point, @junctions[road.to].point)
  Point {
    x: start.x + ((end.x - start.x) * place.offset).floor_div(road.length),
    y: start.y + ((end.y - start.y) * place.offset).floor_div(road.length),
  }
}

// All the places that share this one's spot on the ground: both directions of a two-way street, or
// at a junction, the ends of all the roads that meet there.
pub fn RoadMap.lanes_at(self, place: Place) -> List<Place> {
  road = @roads[place.road]
  if place.offset == 0 { return @lanes_at_junction(road.from) }
  if place.offset == road.length { return @lanes_at_junction(road.to) }

  opposite = road.opposite else return [place]
  [place, Place { road: opposite, offset: road.length - place.offset }]
}

fn RoadMap.lanes_at_junction(self, id: JunctionId) -> List<Place> {
  junction = @junctions[id]
  junction.arriving.map(road => Place { road, offset: @roads[road].length })
    + junction.leaving.map(road => Place { road, offset: 0 })
}
