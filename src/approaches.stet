// Works out from the map which roads lead to a patch.
//
// The shortest drives to the patch form a tree, with the patch at its root. An approach is the way
// from one of its tips to the patch. So each branch has approaches of its own, and the road after a
// merge is on the approaches of all the branches that feed it. Nodes with the same map build the
// same tree.
import ./roads { JunctionId, Metres, Place, RoadId, RoadMap }

pub type ApproachId = distinct Size

// How far before the ice a spot is, by road. It's negative for one that's past the ice.
pub type Position = Int where -1_000_000_000 <= it <= 1_000_000_000

// One road of the tree, as far as `end`, which is the whole road unless the ice is on it.
data Leg {
  road: RoadId,
  end: Metres,
  distance: Metres,  // From `end` to the ice.
  side: RoadId,      // The road on which its traffic meets the ice.
  next: Size?,       // The index of the leg that it leads into, which comes before it.
}

// The approaches through a leg are numbered in a row, so that a large tree stays small.
data Span { first: Size, count: Size }

pub type Approaches { reach: Metres, legs: Map<RoadId, (Leg, Span)>, sides: List<(RoadId, Span)> }

// The approaches, as far back as `reach` metres by road.
pub fn Approaches.to(map: RoadMap, ice: Place, reach: Metres) -> Approaches {
  legs = grow_tree(map, ice, reach)
  spans = number_approaches(legs)
  var found = Approaches { reach, legs: Map(), sides: [] }
  for index, leg in legs {
    found.legs[leg.road] = (leg, spans[index])
    if leg.next is none { found.sides.push((leg.side, spans[index])) }
  }

  found
}

// The approaches that pass a spot, each with its road distance from there to the ice. It doesn't
// matter which way `place` faces, so an oncoming truck is on the approach that it drives against.
pub fn Approaches.at(self, map: RoadMap, place: Place) -> Map<ApproachId, Metres> {
  var distances = Map<ApproachId, Metres>()
  for lane in map.lanes_at(place) {
    (distance, _, span) = @locate(lane) else continue
    for number in span.first..span.first + span.count {
      // An approach that loops passes its first junction twice.
      edit nearest = distances.get_or_insert(ApproachId(number), distance)
      nearest = min(nearest, distance)
    }
  }

  distances
}

// The approaches that a relay can serve from a spot. Besides its own, it can serve those from the
// other sides of the ice if its radio reaches across. Otherwise one lost report could leave a whole
// side unwarned, while the relays that could reach it were silenced for their own side.
pub fn Approaches.served_from(
  self,
  map: RoadMap,
  place: Place,
  radio_range: Metres,
) -> Map<ApproachId, Position> {
  claim every approach, distance in @at(map, place) { result.get(approach) == distance }
  claim every approach, position in result { position < 0 or @at(map, place).has(approach) }

  var positions = Map<ApproachId, Position>()
  nearest =
    map.lanes_at(place).filter_map(lane => @locate(lane)).min_by(((distance, _, _)) => distance)
  if nearest is some((distance, own_side, _)) and 0 < distance < radio_range {
    for (side, span) in @sides {
      if side == own_side { continue }
      for number in span.first..span.first + span.count {
        positions[ApproachId(number)] = -distance
      }
    }
  }

  for approach, distance in @at(map, place) { positions[approach] = distance }

  positions
}

// Whether traffic in this very direction is approaching the ice.
pub fn Approaches.has_lane(self, lane: Place) -> Bool { @locate(lane) is not none }

fn Approaches.locate(self, lane: Place) -> (Metres, RoadId, Span)? {
  (leg, span) = try @legs.get(lane.road)
  distance = leg.distance + leg.end - lane.offset
  if lane.offset > leg.end or distance > @reach { return none }
  (Metres(distance), leg.side, span)
}

// Dijkstra's algorithm, backward from the ice. The first leg to reach a junction is the way on from
// it, and the other roads that arrive there lead into that leg.
fn grow_tree(map: RoadMap, ice: Place, reach: Metres) -> List<Leg> {
  ice_lanes = map.lanes_at(ice).filter(lane => lane.offset > 0)
  var legs = ice_lanes.map(lane => Leg {
    road: lane.road,
    end: lane.offset,
    distance: 0,
    side: lane.road,
    next: none,
  })

  var settled = Set<JunctionId>()
  var starts = Heap<(Int, Size)>()  // The distance from a leg's start, and the leg's index.
  for index, leg in legs { starts.push((leg.end, index), (a, b) => a < b) }

  while starts.pop((a, b) => a < b) is some((distance, index)) and distance < reach {
    onward = map.roads[legs[index].road]
    if settled.has(onward.from) { continue }
    settled.add(onward.from)

    for road in map.junctions[onward.from].arriving {
      // Traffic that would need a U-turn, or that has just crossed the ice, is leaving.
      if road == onward.opposite or ice_lanes.any(lane => lane.road == road) { continue }

      length = map.roads[road].length
      starts.push((distance + length, legs.size), (a, b) => a < b)
      legs.push(Leg { road, end: length, distance, side: legs[index].side, next: index })
    }
  }

  legs
}

// Gives each tip of the tree a number, and each leg the numbers of the tips behind it.
fn number_approaches(legs: [Leg]) -> List<Span> {
  var spans = List.filled(legs.size, Span { first: 0, count: 0 })
  for index, leg in reverse legs {
    is_tip = spans[index].count == 0
    if is_tip { spans[index].count = 1 }
    if leg.next is some(next) { spans[next].count += spans[index].count }
  }

  // Each leg takes the next unused numbers of the leg that it leads into.
  var unused = List<Size>(), unused_at_ice: Size = 0
  for index, leg in legs {
    edit source = if leg.next is some(next) { unused[next] } else { unused_at_ice }
    spans[index].first = source
    source += spans[index].count
    unused.push(spans[index].first)
  }

  spans
}
