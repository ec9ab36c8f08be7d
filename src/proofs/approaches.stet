// Why the tree and its numbers mean what drives.stet says.
part of approaches

spec fn is_in_order(legs: [Leg]) -> Bool {
  every index, leg in legs { not (leg.next is some(next) and next >= index) }
}

// Each leg ends on the ice, or leads into an earlier one that's nearer by its own length.
spec fn is_tree(map: RoadMap, ice: Place, legs: [Leg]) -> Bool {
  every index, leg in legs {
    map.roads.get(Int(leg.road)) is some(road) and 0 < leg.end <= road.length and match leg.next {
      none => leg.distance == 0 and map.is_on_spot(leg.road, leg.end, ice)
      some(next) => next < index
        and leg.end == road.length
        and drives.can_turn(map, leg.road, legs[next].road)
        and leg.distance == legs[next].distance + legs[next].end
    }
  }
}

spec fn Span.overlaps(self, other: Span) -> Bool {
  @first < other.first + other.count and other.first < @first + @count
}

spec fn Span.is_within(self, other: Span) -> Bool {
  other.first <= @first and @first + @count <= other.first + other.count
}

// A leg's approaches go on through the leg that it leads into, and through none in between.
spec fn are_numbered(legs: [Leg], spans: [Span]) -> Bool {
  spans.size == legs.size
    and (every index, leg in legs {
      spans[index].count >= 1
        and if leg.next is some(next) {
          next < index and spans[index].is_within(spans[next])
        } else {
          true
        }
    })
    and every index, leg in legs {
      every earlier in 0..index {
        if spans[index].overlaps(spans[earlier]) { leg.next is some(next) and earlier <= next }
      }
    }
}

// The tips that come into the leg at `target` through the legs from `from` on.
spec fn tips_feeding(legs: [Leg], counts: [Size], target: Int, from: Int) -> Int {
  decreases legs.size - from

  claim result >= 0

  leg = legs.get(from) else return 0
  count = counts.get(from) else return 0
  tips_feeding(legs, counts, target, from + 1)
    + if leg.next is some(next) and next == target { count } else { 0 }
}

proof fn earlier_counts_are_ignored(
  legs: [Leg],
  before: [Size],
  after: [Size],
  target: Int,
  from: Int,
) {
  require 0 <= from and before.size == after.size
  require every at in from..after.size { before[at] == after[at] }
  decreases legs.size - from

  claim tips_feeding(legs, before, target, from) == tips_feeding(legs, after, target, from)

  if from < legs.size {
    earlier_counts_are_ignored(legs, before, after, target, from + 1)
  }
}

spec fn Approaches.is_lane_of(self, lane: Place, approach: ApproachId, distance: Int) -> Bool {
  index = @leg_on.get(lane.road) else return false
  leg = @legs.get(index) else return false
  span = @spans.get(index) else return false
  span.first <= Int(approach) < span.first + span.count
    and lane.offset <= leg.end
    and distance == leg.distance + leg.end - lane.offset
    and distance <= @reach
}

proof fn leg_leads_to_ice(map: RoadMap, ice: Place, legs: [Leg], index: Size) {
  require is_tree(map, ice, legs) and index < legs.size
  decreases index

  claim drives.leads_to(map, legs[index].road, legs[index].distance + legs[index].end, ice)

  if legs[index].next is some(next) { leg_leads_to_ice(map, ice, legs, next) }
}

// If two legs share an approach, the later one leads through the whole of the earlier one.
proof fn later_leg_leads_past(
  map: RoadMap,
  ice: Place,
  legs: [Leg],
  spans: [Span],
  later: Size,
  earlier: Size,
  offset: Metres,
  spot: Place,
) {
  require is_tree(map, ice, legs) and are_numbered(legs, spans)
  require earlier <= later < legs.size and spans[later].overlaps(spans[earlier])
  require offset <= legs[earlier].end and map.is_on_spot(legs[earlier].road, offset, spot)
  decreases later

  spec start = legs[later].distance + legs[later].end
  spec distance = legs[earlier].distance + legs[earlier].end - offset
  claim drives.leads_past(map, legs[later].road, start - distance, spot, start, ice)
  claim distance <= start

  leg_leads_to_ice(map, ice, legs, later)
  if earlier < later and legs[later].next is some(next) {
    later_leg_leads_past(map, ice, legs, spans, next, earlier, offset, spot)
  }
}

proof fn later_leg_is_farther(
  map: RoadMap,
  ice: Place,
  legs: [Leg],
  spans: [Span],
  later: Size,
  earlier: Size,
) {
  require is_tree(map, ice, legs) and are_numbered(legs, spans)
  require earlier < later < legs.size and spans[later].overlaps(spans[earlier])
  decreases later

  claim legs[later].next == earlier
    or legs[later].distance > legs[earlier].distance + legs[earlier].end

  if legs[later].next is some(next) and earlier < next {
    later_leg_is_farther(map, ice, legs, spans, next, earlier)
  }
}

proof fn lane_is_behind(
  found: Approaches,
  map: RoadMap,
  ice: Place,
  approach: ApproachId,
  back: Place,
  back_lane: Place,
  back_distance: Int,
  front: Place,
  front_lane: Place,
  front_distance: Int,
) {
  require is_tree(map, ice, found.legs) and front_distance <= back_distance
  require map.is_on_spot(back_lane.road, back_lane.offset, back)
  require map.is_on_spot(front_lane.road, front_lane.offset, front)
  require found.is_lane_of(back_lane, approach, back_distance)
  require found.is_lane_of(front_lane, approach, front_distance)

  claim drives.is_behind(map, back, front, front_distance, ice)

  (back_leg, front_leg) = (found.leg_on[back_lane.road], found.leg_on[front_lane.road])
  if front_leg <= back_leg {
    later_leg_leads_past(
      map, ice, found.legs, found.spans, back_leg, front_leg, front_lane.offset, front,
    )
  } else {
    // Both spots are the junction where the one leg leads into the other.
    later_leg_is_farther(map, ice, found.legs, found.spans, front_leg, back_leg)
    later_leg_leads_past(map, ice, found.legs, found.spans, back_leg, back_leg, 0, front)
  }

  to_ice = Metres(back_distance)
  prove drives.leads_past(
    map,
    back_lane.road,
    back_lane.offset + to_ice - front_distance,
    front,
    back_lane.offset + to_ice,
    ice,
  )
}
