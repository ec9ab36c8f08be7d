// Works out from the map which roads lead to a patch.
//
// The shortest drives to the patch form a tree, with the patch at its root. An approach is the way
// from one of its tips to the patch. So each branch has approaches of its own, and the road after a
// merge is on the approaches of all the branches that feed it. Nodes with the same map build the
// same tree.
//
// A street in a loop leads to the patch both ways round. Each spot on it is only on the approaches
// by which it's nearest, or a relay beside the ice could pass for the farthest on another branch.
part proofs/approaches

import ./drives
import ./geometry { Length, Metres }
import ./roads { JunctionId, Place, RoadId, RoadMap }

pub type ApproachId = distinct Int

// Each road that runs onto the ice is a side of it.
pub type Side = RoadId

// Where a spot is, for one approach that it serves: on that approach, or across the ice from it.
// Both have the length of the spot's own shortest drive to the ice.
pub type Position = on(Metres) | across(Length)

// What a relay can serve from one spot. On no approach, both fields are empty.
pub data Coverage {
  positions: Map<ApproachId, Position>,
  sides: List<Side>,  // Those by which the spot is nearest to the ice. Only a tie gives several.
}

// One road of the tree, as far as `end`, which is the whole road unless the ice is on it.
data Leg {
  road: RoadId,
  end: Metres,
  distance: Metres,  // From `end` to the ice.
  side: Side,        // Where its traffic meets the ice.
  next: Size?,       // The index of the leg that it leads into, which comes before it.
}

// The approaches through a leg are numbered in a row, so that a large tree stays small.
data Span { first: Size, count: Size }

// The tree's drive from one lane to the ice, and the approaches that it's on.
data Way { distance: Metres, side: Side, span: Span }

pub type Approaches {
  reach: Metres,
  legs: List<Leg>,
  spans: List<Span>,  // One for each leg.
  leg_on: Map<RoadId, Size>,
  sides: List<(Side, Span)>,
}
  claim are_numbered(@legs, @spans)
  claim every road, index in @leg_on { @legs.get(index) is some(leg) and leg.road == road }
  claim every leg in @legs { @leg_on.has(leg.road) }

// Whether these are the approaches to this ice on this map. The four lemmas below say what follows
// from that.
pub spec fn Approaches.are_to(self, map: RoadMap, ice: Place, reach: Metres) -> Bool {
  @reach == reach and is_grown(map, ice, reach, @legs)
}

// Whether a spot is on this approach, so many metres before the ice.
pub spec fn Approaches.has_spot(
  self,
  map: RoadMap,
  spot: Place,
  approach: ApproachId,
  distance: Int,
) -> Bool {
  not @includes(map, spot, distance - 1) and any lane: Place {
    map.is_on_spot(lane.road, lane.offset, spot) and @is_lane_of(lane, approach, distance)
  }
}

// Whether a spot is on any approach, within so many metres of the ice.
pub spec fn Approaches.includes(self, map: RoadMap, spot: Place, metres: Int) -> Bool {
  any lane: Place {
    map.is_on_spot(lane.road, lane.offset, spot) and @is_within(lane, metres)
  }
}

// Of two spots on one approach, the one that's farther back really is behind the other on the map.
// So two branches never have an approach in common.
pub proof fn one_approach_is_one_drive(
  found: Approaches,
  map: RoadMap,
  ice: Place,
  reach: Metres,
  approach: ApproachId,
  back: Place,
  back_distance: Int,
  front: Place,
  front_distance: Int,
  gap: Int,
) {
  require found.are_to(map, ice, reach) and 0 <= back_distance - front_distance <= gap
  require found.has_spot(map, back, approach, back_distance)
  require found.has_spot(map, front, approach, front_distance)

  claim drives.is_behind(map, back, front, front_distance, gap, ice)

  no_approach_is_missed(found, map, ice, reach, back, back_distance - 1)
  prove every back_lane: Place {
    every front_lane: Place {
      if map.is_on_spot(back_lane.road, back_lane.offset, back)
          and found.is_lane_of(back_lane, approach, back_distance)
          and map.is_on_spot(front_lane.road, front_lane.offset, front)
          and found.is_lane_of(front_lane, approach, front_distance) {
        drives.is_behind(map, back, front, front_distance, gap, ice)
      }
    }
  } by {
    lane_is_behind(
      found, map, ice, approach, back, back_lane, back_distance, front, front_lane, front_distance,
      gap,
    )
  }
}

// A distance on an approach is that of the shortest drive from there.
pub proof fn distance_is_by_road(
  found: Approaches,
  map: RoadMap,
  ice: Place,
  reach: Metres,
  approach: ApproachId,
  spot: Place,
  distance: Int,
) {
  require found.are_to(map, ice, reach) and found.has_spot(map, spot, approach, distance)

  claim 0 <= distance <= reach and drives.is_before(map, spot, distance, ice)

  no_approach_is_missed(found, map, ice, reach, spot, distance - 1)
  prove every lane: Place {
    if found.is_lane_of(lane, approach, distance) { drives.is_shortest(map, lane, distance, ice) }
  } by {
    lane_is_shortest(found, map, ice, approach, lane, distance)
  }
}

// Every spot from which a driver can reach the ice in time is on an approach, and no farther back.
pub proof fn no_approach_is_missed(
  found: Approaches,
  map: RoadMap,
  ice: Place,
  reach: Metres,
  spot: Place,
  metres: Int,
) {
  require found.are_to(map, ice, reach) and metres <= reach

  claim if drives.is_approaching(map, spot, metres, ice) { found.includes(map, spot, metres) }

  prove every lane: Place {
    every to_ice in 0..=metres {
      if map.is_on_spot(lane.road, lane.offset, spot)
          and not drives.is_leaving(map, lane, ice)
          and drives.leads_to(map, lane.road, lane.offset + to_ice, ice) {
        found.includes(map, spot, metres)
      }
    }
  } by {
    lane_is_included(found, map, ice, spot, lane, to_ice)
  }
}

// And apart from the ice itself, no other spot is on one.
pub proof fn no_approach_is_made_up(
  found: Approaches,
  map: RoadMap,
  ice: Place,
  reach: Metres,
  spot: Place,
) {
  require found.are_to(map, ice, reach)

  claim if drives.is_on_no_approach(map, spot, reach, ice) { not found.includes(map, spot, reach) }

  prove every lane: Place {
    if map.is_on_spot(lane.road, lane.offset, spot) and found.is_within(lane, reach) {
      not drives.is_on_no_approach(map, spot, reach, ice)
    }
  } by {
    included_lane_is_approaching(found, map, ice, spot, lane)
  }
}

// The approaches, as far back as `reach` metres by road.
pub fn Approaches.to(map: RoadMap, ice: Place, reach: Metres) -> Approaches {
  claim result.are_to(map, ice, reach)

  legs = grow_tree(map, ice, reach)
  spans = number_approaches(legs)
  var leg_on = Map<RoadId, Size>(), sides = List<(Side, Span)>()
  for index, leg in legs {
    leg_on[leg.road] = index
    if leg.next is none { sides.push((leg.side, spans[index])) }
  }

  Approaches { reach, legs, spans, leg_on, sides }
}

// The approaches that a relay can serve from a spot. It's on those by which the spot is nearest to
// the ice. It doesn't matter which way `place` faces, so an oncoming truck is on the approach that
// it drives against.
//
// It can also serve those from the other sides of the ice, if its radio reaches across. Otherwise
// one lost report could leave a whole side unwarned, while the relays that could reach it were
// silenced for their own side.
pub fn Approaches.served_from(self, map: RoadMap, place: Place, radio_range: Metres) -> Coverage {
  claim are_on(result.positions, @shortest_ways(map, place))
  claim every approach, position in result.positions {
    if position is :on(distance) { @has_spot(map, place, approach, distance) }
  }

  claim if @includes(map, place, @reach) {
    any _, position in result.positions { position is :on(_) }
  } else {
    result.positions.is_empty()
  }

  ways = @shortest_ways(map, place)
  var positions = Map<ApproachId, Position>()
  if ways.first() is some(own) and 0 < own.distance < radio_range {
    for (side, span) in @sides {
      if side == own.side { continue }
      for number in span.first..span.first + span.count {
        positions[ApproachId(number)] = :across(own.distance)
      }
    }
  }

  for index, way in ways {
    invariant are_on(positions, ways[..index])

    for number in way.span.first..way.span.first + way.span.count {
      invariant every approach: ApproachId {
        (positions.get(approach) is some(:on(_)))
          == (way.span.first <= Int(approach) < number or is_on_any(ways[..index], approach))
      }

      positions[ApproachId(number)] = :on(way.distance)
    }
  }

  prove if ways.first() is some(own) { positions.get(ApproachId(own.span.first)) is some(:on(_)) }
  Coverage { positions, sides: ways.map(way => way.side) }
}

// Whether the positions are on just the approaches of these ways.
spec fn are_on(positions: Map<ApproachId, Position>, ways: [Way]) -> Bool {
  every approach: ApproachId {
    (positions.get(approach) is some(:on(_))) == is_on_any(ways, approach)
  }
}

spec fn is_on_any(ways: [Way], approach: ApproachId) -> Bool {
  any way in ways {
    way.span.first <= Int(approach) < way.span.first + way.span.count
  }
}

// Whether traffic in this very direction is on a shortest drive to the ice.
pub fn Approaches.has_lane(self, map: RoadMap, lane: Place) -> Bool {
  @way_along(lane) is some(way) and @shortest_ways(map, lane).has(way)
}

// The ways from those of a spot's lanes by which it's nearest to the ice.
fn Approaches.shortest_ways(self, map: RoadMap, place: Place) -> List<Way> {
  claim result.is_empty() == not @includes(map, place, @reach)
  claim every way in result {
    not @includes(map, place, way.distance - 1)
      and any lane in map.lanes_at(place) { @way_along(lane) == way }
  }

  ways = map.lanes_at(place).filter_map(lane => @way_along(lane))
  nearest = ways.min_by(way => way.distance) else return []
  prove every metres: Int {
    @includes(map, place, metres) == (nearest.distance <= metres)
  }

  ways.filter(way => way.distance == nearest.distance)
}

fn Approaches.way_along(self, lane: Place) -> Way? {
  index = try @leg_on.get(lane.road)
  leg = @legs[index]
  distance = leg.distance + leg.end - lane.offset
  if lane.offset > leg.end or distance > @reach { return none }
  Way { distance, side: leg.side, span: @spans[index] }
}

// Dijkstra's algorithm, backward from the ice. The first leg to reach a junction is the way on from
// it, and the other roads that arrive there lead into that leg.
fn grow_tree(map: RoadMap, ice: Place, reach: Metres) -> List<Leg> {
  claim is_grown(map, ice, reach, result)

  ice_lanes = map.lanes_at(ice)
  var legs = ice_lanes.filter(lane => lane.offset > 0).map(lane => Leg {
    road: lane.road,
    end: lane.offset,
    distance: 0,
    side: lane.road,
    next: none,
  })

  var ways_on = Map<JunctionId, Size>()
  var starts = Heap<(Int, Size)>()  // The distance from a leg's start, and the leg's index.
  for index, leg in legs {
    invariant are_starts(legs, starts.items())
    invariant every at in 0..index {
      any (_, waiting) in starts.items() { waiting == at }
    }

    starts.push((leg.end, index), (a, b) => a < b)
  }

  while starts.pop((a, b) => a < b) is some((distance, index)) and distance < reach {
    invariant is_growing(map, ice, reach, legs, ways_on, starts.items())
    invariant every _, way in ways_on {
      every (start, _) in starts.items() { legs[way].start() <= start }
    }

    invariant every junction, way in ways_on {
      are_fed_in(map, ice, legs, map.junctions[junction].arriving, legs[way].road)
    }

    onward = map.roads[legs[index].road]
    if ways_on.has(onward.from) { continue }
    ways_on[onward.from] = index

    for done, road in map.junctions[onward.from].arriving {
      invariant is_growing(map, ice, reach, legs, ways_on, starts.items())
      invariant every _, way in ways_on { legs[way].start() <= distance }
      invariant every (start, _) in starts.items() { distance <= start }
      invariant index < legs.size
        and legs[index].start() == distance
        and map.roads[legs[index].road] == onward
      invariant every junction, way in ways_on {
        junction == onward.from
          or are_fed_in(map, ice, legs, map.junctions[junction].arriving, legs[way].road)
      }

      invariant are_fed_in(
        map,
        ice,
        legs,
        map.junctions[onward.from].arriving[..done],
        legs[index].road,
      )

      // Traffic that would need a U-turn, or that has just crossed the ice, is leaving.
      if road == onward.opposite or ice_lanes.any(lane => lane.road == road) { continue }

      length = map.roads[road].length
      starts.push((distance + length, legs.size), (a, b) => a < b)
      legs.push(Leg { road, end: length, distance, side: legs[index].side, next: index })
    }
  }

  prove every leg in legs {
    leg.start() >= reach or ways_on.has(map.roads[leg.road].from)
  }

  proof settled_tree_is_complete(map, ice, reach, legs, ways_on)

  legs
}

// Gives each tip of the tree a number, and each leg the numbers of the tips behind it.
fn number_approaches(legs: [Leg]) -> List<Span> {
  proved require is_in_order(legs)

  claim are_numbered(legs, result)

  // Each leg takes the next unused numbers of the leg that it leads into.
  counts = count_tips(legs)
  var spans = List<Span>(), unused = List<Size>(), unused_at_ice: Size = 0
  for index, leg in legs {
    invariant spans.size == index and unused.size == index
    invariant are_numbered(legs[..index], spans)
    invariant every at, span in spans {
      span.count == counts[at]
        and span.first <= unused[at]
        and unused[at] + tips_feeding(legs, counts, at, index)
          <= span.first + span.count
          <= unused_at_ice
    }

    // No later leg has one of a leg's unused numbers.
    invariant every later, span in spans {
      every at in 0..later {
        span.first + span.count <= unused[at] or spans[at].first + spans[at].count <= span.first
      }
    }

    edit source = if leg.next is some(next) { unused[next] } else { unused_at_ice }
    spans.push(Span { first: source, count: counts[index] })
    source += counts[index]
    unused.push(spans[index].first)
  }

  spans
}

// How many tips are behind each leg. A tip counts itself.
fn count_tips(legs: [Leg]) -> List<Size> {
  proved require is_in_order(legs)

  claim result.size == legs.size
  claim every at, count in result {
    count >= 1 and count >= tips_feeding(legs, result, at, at + 1)
  }

  var counts = List.filled(legs.size, Size(0))
  for index, leg in reverse legs {
    invariant every at, count in counts {
      count >= tips_feeding(legs, counts, at, max(index, at + 1))
    }

    is_tip = counts[index] == 0
    if is_tip { counts[index] = 1 }
    if leg.next is some(next) { counts[next] += counts[index] }
  }

  counts
}
