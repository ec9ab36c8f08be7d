// Keeps track of which nodes are on the road, so that a message costs nothing for the vehicles that
// haven't left yet, or have arrived, and little for the nodes whose roads are all far away.
import ./geometry { Coordinate, Metres }
import ./roads { Place, RoadId, RoadMap }
import ./scenario { NodeId, Scenario }

// A rectangle that has every place on some roads.
data Bounds { west: Coordinate, east: Coordinate, south: Coordinate, north: Coordinate }

pub type Roster {
  bounds: SideTable<NodeId, Bounds>,
  present: List<NodeId>,               // In the order that they were declared.
  departures: Heap<(Moment, NodeId)>,  // Those that are still to come.
  arrivals: Heap<Moment>,              // Those of the vehicles that are present.
}

// The roster before any vehicle has left.
pub fn Roster.new(scenario: Scenario) -> Roster {
  bounds = SideTable<NodeId, Bounds>.filled_by(scenario.nodes, node => match node.body {
    :unit(place) => bounds_of(scenario.map, [place.road])
    :truck(trip) | :car(trip) => bounds_of(scenario.map, trip.route.roads)
  })

  var roster = Roster { bounds, present: [], departures: Heap(), arrivals: Heap() }
  for id: NodeId, node in scenario.nodes {
    match node.trip() {
      some(trip) => roster.departures.push((trip.departure, id), (a, b) => a < b)
      none => roster.present.push(id)
    }
  }

  roster
}

// Brings `present` up to this moment, which can't be earlier than the last.
pub fn Roster.advance(edit self, scenario: Scenario, now: Moment) {
  var has_changed = false
  while @departures.peek() is some((departure, id)) and departure <= now {
    _ = @departures.pop((a, b) => a < b)
    trip = scenario.nodes[id].trip() else panic("only a vehicle departs")
    @present.push(id)
    @arrivals.push(trip.time_at(trip.route.length()), (a, b) => a < b)
    has_changed = true
  }

  while @arrivals.peek() is some(arrival) and arrival < now {
    _ = @arrivals.pop((a, b) => a < b)
    has_changed = true
  }

  if not has_changed { return }
  @present.retain(id => scenario.nodes[id].place_at(now) is not none)
  @present.sort()
}

// The nodes that are present and may be within range of a place, in the order that they were
// declared.
pub fn Roster.near(self, map: RoadMap, place: Place, range: Metres) -> List<NodeId> {
  origin = bounds_of(map, [place.road])
  @present.filter(id => {
    other = @bounds[id]
    max(other.west - origin.east, origin.west - other.east) <= range
      and max(other.south - origin.north, origin.south - other.north) <= range
  })
}

// Each of the roads has to lead into the next.
fn bounds_of(map: RoadMap, ids: [RoadId]) -> Bounds {
  start = map.junctions[map.roads[ids[0]].from].point
  var bounds = Bounds { west: start.x, east: start.x, south: start.y, north: start.y }
  for id in ids {
    end = map.junctions[map.roads[id].to].point
    bounds = Bounds {
      west: min(bounds.west, end.x),
      east: max(bounds.east, end.x),
      south: min(bounds.south, end.y),
      north: max(bounds.north, end.y),
    }
  }

  bounds
}
