// Why the tree and its numbers mean what drives.stet says.
part of approaches

spec fn is_in_order(legs: [Leg]) -> Bool {
  every index, leg in legs { not (leg.next is some(next) and next >= index) }
}

// Each leg ends on the ice, or leads into an earlier one that's nearer by its own length.
spec fn is_tree(map: RoadMap, ice: Place, legs: [Leg]) -> Bool {
  every index, leg in legs {
    map.roads.get(Int(leg.road)) is some(road) and 0 < leg.end <= road.length and match leg.next {
      none => leg.distance == 0 and map.is_on_spot(leg.road, leg.end, ice)
      some(next) => next < index
        and leg.end == road.length
        and drives.can_turn(map, leg.road, legs[next].road)
        and leg.distance == legs[next].distance + legs[next].end
    }
  }
}

spec fn Span.overlaps(self, other: Span) -> Bool {
  @first < other.first + other.count and other.first < @first + @count
}

spec fn Span.is_within(self, other: Span) -> Bool {
  other.first <= @first and @first + @count <= other.first + other.count
}

// A leg's approaches go on through the leg that it leads into, and through none in between.
spec fn are_numbered(legs: [Leg], spans: [Span]) -> Bool {
  spans.size == legs.size
    and (every index, leg in legs {
      spans[index].count >= 1
        and if leg.next is some(next) {
          next < index and spans[index].is_within(spans[next])
        } else {
          true
        }
    })
    and every index, leg in legs {
      every earlier in 0..index {
        if spans[index].overlaps(spans[earlier]) { leg.next is some(next) and earlier <= next }
      }
    }
}

// The tips that come into the leg at `target` through the legs from `from` on.
spec fn tips_feeding(legs: [Leg], counts: [Size], target: Int, from: Int) -> Int {
  decreases legs.size - from

  claim result >= 0

  leg = legs.get(from) else return 0
  count = counts.get(from) else return 0
  tips_feeding(legs, counts, target, from + 1)
    + if leg.next is some(next) and next == target { count } else { 0 }
}

spec fn Approaches.is_lane_of(self, lane: Place, approach: ApproachId, distance: Int) -> Bool {
  index = @leg_on.get(lane.road) else return false
  leg = @legs.get(index) else return false
  span = @spans.get(index) else return false
  span.first <= Int(approach) < span.first + span.count
    and lane.offset <= leg.end
    and distance == leg.distance + leg.end - lane.offset
    and distance <= @reach
}

proof fn leg_leads_to_ice(map: RoadMap, ice: Place, legs: [Leg], index: Size) {
  require is_tree(map, ice, legs) and index < legs.size
  decreases index

  claim drives.leads_to(map, legs[index].road, legs[index].distance + legs[index].end, ice)

  if legs[index].next is some(next) { leg_leads_to_ice(map, ice, legs, next) }
}

// If two legs share an approach, the later one leads through the whole of the earlier one.
proof fn later_leg_leads_past(
  map: RoadMap,
  ice: Place,
  legs: [Leg],
  spans: [Span],
  later: Size,
  earlier: Size,
  offset: Metres,
  spot: Place,
) {
  require is_tree(map, ice, legs) and are_numbered(legs, spans)
  require earlier <= later < legs.size and spans[later].overlaps(spans[earlier])
  require offset <= legs[earlier].end and map.is_on_spot(legs[earlier].road, offset, spot)
  decreases later

  spec start = legs[later].distance + legs[later].end
  spec distance = legs[earlier].distance + legs[earlier].end - offset
  claim drives.leads_past(map, legs[later].road, start - distance, spot, start, ice)
  claim distance <= start

  leg_leads_to_ice(map, ice, legs, later)
  if earlier < later and legs[later].next is some(next) {
    later_leg_leads_past(map, ice, legs, spans, next, earlier, offset, spot)
  }
}

proof fn later_leg_is_farther(
  map: RoadMap,
  ice: Place,
  legs: [Leg],
  spans: [Span],
  later: Size,
  earlier: Size,
) {
  require is_tree(map, ice, legs) and are_numbered(legs, spans)
  require earlier < later < legs.size and spans[later].overlaps(spans[earlier])
  decreases later

  claim legs[later].next == earlier
    or legs[later].distance > legs[earlier].distance + legs[earlier].end

  if legs[later].next is some(next) and earlier < next {
    later_leg_is_farther(map, ice, legs, spans, next, earlier)
  }
}

proof fn lane_is_behind(
  found: Approaches,
  map: RoadMap,
  ice: Place,
  approach: ApproachId,
  back: Place,
  back_lane: Place,
  back_distance: Int,
  front: Place,
  front_lane: Place,
  front_distance: Int,
  gap: Int,
) {
  require is_grown(map, ice, found.reach, found.legs) and 0 <= back_distance - front_distance <= gap
  require map.is_on_spot(back_lane.road, back_lane.offset, back)
  require map.is_on_spot(front_lane.road, front_lane.offset, front)
  require found.is_lane_of(back_lane, approach, back_distance)
  require found.is_lane_of(front_lane, approach, front_distance)
  require not drives.is_approaching(map, back, back_distance - 1, ice)

  claim drives.is_behind(map, back, front, front_distance, gap, ice)

  (back_leg, front_leg) = (found.leg_on[back_lane.road], found.leg_on[front_lane.road])
  if front_leg <= back_leg {
    later_leg_leads_past(
      map, ice, found.legs, found.spans, back_leg, front_leg, front_lane.offset, front,
    )
  } else {
    // Both spots are the junction where the one leg leads into the other.
    later_leg_is_farther(map, ice, found.legs, found.spans, front_leg, back_leg)
  }

  lane_is_shortest(found, map, ice, approach, back_lane, back_distance)
}

spec fn Leg.start(self) -> Int { @distance + @end }

spec fn has_leg_on(legs: [Leg], id: RoadId) -> Bool {
  any leg in legs { leg.road == id }
}

spec fn begins_at(map: RoadMap, id: RoadId, junction: JunctionId) -> Bool {
  map.roads.get(Int(id)) is some(road) and road.from == junction
}

// Each road that runs onto the ice has a leg that ends there. The other legs end within reach, and
// their roads don't touch the ice.
spec fn meets_the_ice(map: RoadMap, ice: Place, reach: Metres, legs: [Leg]) -> Bool {
  (every lane: Place {
    if lane.offset > 0 and map.is_on_spot(lane.road, lane.offset, ice) {
      has_leg_on(legs, lane.road)
    }
  })
    and every leg in legs {
      leg.next is none
        or (leg.distance < reach
          and every offset: Metres { not map.is_on_spot(leg.road, offset, ice) })
    }
}

// No leg from a junction is a shorter way on than the one that's taken.
spec fn takes_shortest_ways(map: RoadMap, legs: [Leg]) -> Bool {
  every leg in legs {
    every other in legs {
      if map.roads.get(Int(leg.road)) is some(road) and begins_at(map, other.road, road.to) {
        leg.distance <= other.start()
      }
    }
  }
}

// Each road into a junction that's within reach has a leg, unless it starts on the ice or is the
// reverse of the way on.
spec fn is_complete(map: RoadMap, ice: Place, reach: Metres, legs: [Leg]) -> Bool {
  every leg in legs {
    every id: RoadId {
      if leg.start() < reach
          and map.roads.get(Int(id)) is some(road)
          and begins_at(map, leg.road, road.to) {
        has_leg_on(legs, id)
          or map.is_on_spot(id, 0, ice)
          or any way in legs { road.opposite == way.road and way.start() <= leg.start() }
      }
    }
  }
}

// What holds all through Dijkstra's algorithm. `starts` is the heap of legs that are still waiting.
spec fn is_growing(
  map: RoadMap,
  ice: Place,
  reach: Metres,
  legs: [Leg],
  ways_on: Map<JunctionId, Size>,
  starts: [(Int, Size)],
) -> Bool {
  is_tree(map, ice, legs)
    and meets_the_ice(map, ice, reach, legs)
    and are_starts(legs, starts)
    and are_waiting_or_settled(map, legs, ways_on, starts)
    and are_ways_on(map, legs, ways_on)
}

spec fn are_starts(legs: [Leg], starts: [(Int, Size)]) -> Bool {
  is_heap(starts, (a, b) => a < b)
    and every (start, index) in starts { legs.get(index) is some(leg) and start == leg.start() }
}

spec fn are_waiting_or_settled(
  map: RoadMap,
  legs: [Leg],
  ways_on: Map<JunctionId, Size>,
  starts: [(Int, Size)],
) -> Bool {
  every index, leg in legs {
    (any (_, waiting) in starts { waiting == index })
      or (map.roads.get(Int(leg.road)) is some(road) and ways_on.has(road.from))
  }
}

// Each junction's way on is the shortest leg from it, and it's the one that other legs lead into.
spec fn are_ways_on(map: RoadMap, legs: [Leg], ways_on: Map<JunctionId, Size>) -> Bool {
  (every junction, index in ways_on {
    legs.get(index) is some(way) and begins_at(map, way.road, junction) and every other in legs {
      if begins_at(map, other.road, junction) { way.start() <= other.start() }
    }
  })
    and every leg in legs {
      leg.next is none
        or (map.roads.get(Int(leg.road)) is some(road) and ways_on.get(road.to) == leg.next)
    }
}

spec fn are_fed_in(
  map: RoadMap,
  ice: Place,
  legs: [Leg],
  arriving: [RoadId],
  way_on: RoadId,
) -> Bool {
  every id in arriving {
    has_leg_on(legs, id)
      or map.is_on_spot(id, 0, ice)
      or (map.roads.get(Int(way_on)) is some(onward) and onward.opposite == id)
  }
}

spec fn is_grown(map: RoadMap, ice: Place, reach: Metres, legs: [Leg]) -> Bool {
  is_tree(map, ice, legs)
    and meets_the_ice(map, ice, reach, legs)
    and takes_shortest_ways(map, legs)
    and is_complete(map, ice, reach, legs)
}

proof fn settled_tree_is_complete(
  map: RoadMap,
  ice: Place,
  reach: Metres,
  legs: [Leg],
  ways_on: Map<JunctionId, Size>,
) {
  require are_ways_on(map, legs, ways_on)
  require every leg in legs {
    leg.start() >= reach or (map.roads.get(Int(leg.road)) is some(road) and ways_on.has(road.from))
  }

  require every junction, way in ways_on {
    are_fed_in(map, ice, legs, map.junctions[junction].arriving, legs[way].road)
  }

  claim is_complete(map, ice, reach, legs)
}

// Whether some leg from this junction is at most so far from the ice.
spec fn has_way_from(map: RoadMap, legs: [Leg], junction: JunctionId, metres: Int) -> Bool {
  any leg in legs { begins_at(map, leg.road, junction) and leg.start() <= metres }
}

// No drive to the ice is shorter than the tree's.
proof fn drive_is_no_shorter(
  map: RoadMap,
  ice: Place,
  reach: Metres,
  legs: [Leg],
  id: RoadId,
  metres: Int,
) {
  require is_grown(map, ice, reach, legs)
  require metres <= reach and drives.leads_to(map, id, metres, ice)
  decreases metres

  claim metres >= 0
    and (map.is_on_spot(id, 0, ice) or has_way_from(map, legs, map.roads[id].from, metres))

  road = map.roads[id]
  if map.is_on_spot(id, metres, ice) { return }

  prove every next: RoadId {
    if drives.can_turn(map, id, next) and drives.leads_to(map, next, metres - road.length, ice) {
      map.is_on_spot(id, road.length, ice) or has_way_from(map, legs, road.to, metres - road.length)
    }
  } by {
    drive_is_no_shorter(map, ice, reach, legs, next, metres - road.length)
  }

  if map.is_on_spot(id, road.length, ice) { return }

  // If the tree has the reverse of this road, that leads on from here, or has the ice on it.
  road_is_on_tree(map, ice, reach, legs, id, metres - road.length)
  if legs.find_where(way => road.opposite == way.road and way.start() <= metres - road.length)
        is some(index)
      and legs[index].end < road.length {
    ice_has_leg(map, ice, reach, legs, id, road.length - legs[index].end)
  }
}

proof fn ice_has_leg(
  map: RoadMap,
  ice: Place,
  reach: Metres,
  legs: [Leg],
  id: RoadId,
  offset: Int,
) {
  require is_grown(map, ice, reach, legs)
  require offset > 0 and map.is_on_spot(id, offset, ice)

  claim has_leg_on(legs, id)
  claim every leg in legs { leg.road != id or (leg.distance == 0 and leg.end == offset) }
}

// A road into a junction that's within reach is on the tree, in one direction or the other, unless
// it starts on the ice.
proof fn road_is_on_tree(
  map: RoadMap,
  ice: Place,
  reach: Metres,
  legs: [Leg],
  id: RoadId,
  metres: Int,
) {
  require is_grown(map, ice, reach, legs) and Int(id) < map.roads.size
  require metres < reach and has_way_from(map, legs, map.roads[id].to, metres)

  claim every leg in legs { leg.road != id or leg.distance <= metres }
  claim has_leg_on(legs, id)
    or map.is_on_spot(id, 0, ice)
    or any way in legs { map.roads[id].opposite == way.road and way.start() <= metres }
}

// A drive that leaves this road at its end goes on by a junction that's on the ice or on the tree.
proof fn onward_is_no_shorter(
  map: RoadMap,
  ice: Place,
  reach: Metres,
  legs: [Leg],
  id: RoadId,
  metres: Int,
) {
  require is_grown(map, ice, reach, legs)
  require drives.leads_to(map, id, metres, ice) and not map.is_on_spot(id, metres, ice)
  require metres - map.roads[id].length <= reach

  claim metres >= map.roads[id].length
  claim map.is_on_spot(id, map.roads[id].length, ice)
    or has_way_from(map, legs, map.roads[id].to, metres - map.roads[id].length)

  road = map.roads[id]
  prove every next: RoadId {
    if drives.can_turn(map, id, next) and drives.leads_to(map, next, metres - road.length, ice) {
      map.is_on_spot(id, road.length, ice) or has_way_from(map, legs, road.to, metres - road.length)
    }
  } by {
    drive_is_no_shorter(map, ice, reach, legs, next, metres - road.length)
  }
}

proof fn lane_is_shortest(
  found: Approaches,
  map: RoadMap,
  ice: Place,
  approach: ApproachId,
  lane: Place,
  distance: Int,
) {
  require is_grown(map, ice, found.reach, found.legs) and found.is_lane_of(lane, approach, distance)

  claim drives.is_shortest(map, lane, distance, ice)

  leg_leads_to_ice(map, ice, found.legs, found.leg_on[lane.road])
  prove every fewer in 1..distance {
    not drives.leads_to(map, lane.road, lane.offset + fewer, ice)
  } by {
    leg_is_shortest(map, ice, found.reach, found.legs, found.leg_on[lane.road], lane.offset + fewer)
  }
}

proof fn leg_is_shortest(
  map: RoadMap,
  ice: Place,
  reach: Metres,
  legs: [Leg],
  index: Size,
  metres: Int,
) {
  require is_grown(map, ice, reach, legs) and index < legs.size and 0 < metres < legs[index].start()

  claim not drives.leads_to(map, legs[index].road, metres, ice)

  id = legs[index].road
  if not map.is_on_spot(id, metres, ice) and drives.leads_to(map, id, metres, ice) {
    onward_is_no_shorter(map, ice, reach, legs, id, metres)
  }
}

spec fn Approaches.is_within(self, lane: Place, metres: Int) -> Bool {
  index = @leg_on.get(lane.road) else return false
  leg = @legs.get(index) else return false
  lane.offset <= leg.end and leg.start() - lane.offset <= min(metres, @reach)
}

// All the legs on one road are alike, so it doesn't matter which of them `leg_on` has.
proof fn leg_is_included(
  found: Approaches,
  map: RoadMap,
  ice: Place,
  spot: Place,
  leg: Leg,
  offset: Metres,
) {
  require is_grown(map, ice, found.reach, found.legs) and found.legs.has(leg)
  require map.is_on_spot(leg.road, offset, spot)
  require offset <= leg.end and leg.start() - offset <= found.reach

  claim found.includes(map, spot, leg.start() - offset)
}

proof fn lane_is_included(
  found: Approaches,
  map: RoadMap,
  ice: Place,
  spot: Place,
  lane: Place,
  to_ice: Int,
) {
  require is_grown(map, ice, found.reach, found.legs) and 0 <= to_ice <= found.reach
  require map.is_on_spot(lane.road, lane.offset, spot) and not drives.is_leaving(map, lane, ice)
  require drives.leads_to(map, lane.road, lane.offset + to_ice, ice)

  claim found.includes(map, spot, to_ice)

  (reach, legs, road) = (found.reach, found.legs, map.roads[lane.road])
  left = lane.offset + to_ice - road.length
  if map.is_on_spot(lane.road, lane.offset + to_ice, ice) { return }

  onward_is_no_shorter(map, ice, reach, legs, lane.road, lane.offset + to_ice)
  if map.is_on_spot(lane.road, road.length, ice) { return }

  if lane.offset == road.length {
    // At a junction, the spot is at the start of the way on.
    if legs.find_where(way => begins_at(map, way.road, road.to) and way.start() <= left)
        is some(index) {
      leg_is_included(found, map, ice, spot, legs[index], 0)
    }
  } else if not has_leg_on(legs, lane.road)
      and legs.find_where(way => road.opposite == way.road and way.start() <= left) is some(index) {
    // The lane isn't on the tree, but the other lane of its street is.
    way = legs[index]
    if way.end < road.length {
      ice_has_leg(map, ice, reach, legs, lane.road, road.length - way.end)
    }

    leg_is_included(found, map, ice, spot, way, road.length - lane.offset)
  }
}

proof fn included_lane_is_approaching(
  found: Approaches,
  map: RoadMap,
  ice: Place,
  spot: Place,
  lane: Place,
) {
  require is_grown(map, ice, found.reach, found.legs)
  require map.is_on_spot(lane.road, lane.offset, spot) and found.is_within(lane, found.reach)

  claim map.is_on_spot(lane.road, lane.offset, ice)
    or drives.is_approaching(map, spot, found.reach, ice)

  index = found.leg_on[lane.road]
  leg_leads_to_ice(map, ice, found.legs, index)
}
