// Keeps track of which nodes are on the road, so that a message costs nothing for the vehicles that
// haven't left yet, or have arrived.
import ./scenario { NodeId, Scenario }

pub type Roster {
  pub readonly present: List<NodeId>,  // In the order that they were declared.
  departures: Heap<(Moment, NodeId)>,  // Those that are still to come.
  arrivals: Heap<Moment>,              // Those of the vehicles that are present.
}

// The roster before any vehicle has left.
pub fn Roster.new(scenario: Scenario) -> Roster {
  var roster = Roster { present: [], departures: Heap(), arrivals: Heap() }
  for id: NodeId, node in scenario.nodes {
    match node.trip() {
      some(trip) => roster.departures.push((trip.departure, id), (a, b) => a < b)
      none => roster.present.push(id)
    }
  }

  roster
}

// Brings `present` up to this moment, which can't be earlier than the last.
pub fn Roster.advance(edit self, scenario: Scenario, now: Moment) {
  var has_changed = false
  while @departures.peek() is some((departure, id)) and departure <= now {
    _ = @departures.pop((a, b) => a < b)
    trip = scenario.nodes[id].trip() else panic("only a vehicle departs")
    @present.push(id)
    @arrivals.push(trip.time_at(trip.route.length()), (a, b) => a < b)
    has_changed = true
  }

  while @arrivals.peek() is some(arrival) and arrival < now {
    _ = @arrivals.pop((a, b) => a < b)
    has_changed = true
  }

  if not has_changed { return }
  @present.retain(id => scenario.nodes[id].place_at(now) is not none)
  @present.sort()
}
