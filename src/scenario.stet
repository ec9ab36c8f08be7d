// All that a run is given: the map, the nodes, the ice reports and the radio.
import ./radio { Outage, Percent }
import ./roads { Place, RoadMap }
import ./routes { Trip }
import ./warnings { Kind, Patch, Settings }

pub type NodeId = index of Scenario.nodes

// A unit relays, a car has a driver to alert, and a truck does both.
pub type Body = unit(Place) | truck(Trip) | car(Trip)

pub data Node { name: Text, body: Body, outages: List<Outage> = [] }

pub data Ice { name: Text, patch: Patch }

// A `report` or a `clear` line. The reporter is a truck or a unit, and is on the road at that time.
pub data Report { patch: Patch, kind: Kind, reporter: NodeId, at: Moment }

pub data Scenario {
  settings: Settings = Settings {},
  radio_loss: Percent = 0,
  map: RoadMap = RoadMap(),
  nodes: List<Node> = [],
  ice: List<Ice> = [],  // A patch's number is its position here.
  reports: List<Report> = [],
}

pub fn Node.trip(self) -> read Trip? {
  match @body {
    :unit(_) => none
    :truck(trip) | :car(trip) => trip
  }
}

// This is none for a vehicle that hasn't left yet, or has arrived.
pub fn Node.place_at(self, now: Moment) -> Place? {
  match @body {
    :unit(place) => place
    :truck(trip) | :car(trip) => trip.route.place_at(try trip.travelled_at(now))
  }
}
