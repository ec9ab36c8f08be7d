// What a driver can do on a map. Only claims use this, to say what the approaches have to mean. It
// goes by the roads' ends and lengths alone, and knows nothing of how approaches are worked out.
import ./geometry { Metres }
import ./roads { Place, RoadId, RoadMap }

// Whether one road leads into the other, without a U-turn.
pub spec fn can_turn(map: RoadMap, from: RoadId, onto: RoadId) -> Bool {
  map.roads.get(Int(from)) is some(first)
    and map.roads.get(Int(onto)) is some(second)
    and first.to == second.from
    and first.from != second.to
}

// Whether a driver who enters this road can be at the goal after just so many metres.
pub spec fn leads_to(map: RoadMap, id: RoadId, metres: Int, goal: Place) -> Bool {
  decreases metres

  road = map.roads.get(Int(id)) else return false
  map.is_on_spot(id, metres, goal)
    or (metres >= road.length and any next: RoadId {
      can_turn(map, id, next) and leads_to(map, next, metres - road.length, goal)
    })
}

// The same, by a drive that's on another spot after `to_spot` metres.
pub spec fn leads_past(
  map: RoadMap,
  id: RoadId,
  to_spot: Int,
  spot: Place,
  to_goal: Int,
  goal: Place,
) -> Bool {
  decreases to_spot

  road = map.roads.get(Int(id)) else return false
  (map.is_on_spot(id, to_spot, spot) and leads_to(map, id, to_goal, goal))
    or (to_spot >= road.length and any next: RoadId {
      can_turn(map, id, next)
        and leads_past(map, next, to_spot - road.length, spot, to_goal - road.length, goal)
    })
}

// Whether the shortest drive on from this lane to the ice is just so long. A way round doesn't
// count for a lane that's leaving the ice.
pub spec fn is_shortest(map: RoadMap, lane: Place, metres: Int, ice: Place) -> Bool {
  (metres == 0 or not is_leaving(map, lane, ice))
    and leads_to(map, lane.road, lane.offset + metres, ice)
    and every fewer in 1..metres { not leads_to(map, lane.road, lane.offset + fewer, ice) }
}

// Whether a spot is so many metres before the ice. It's the shortest drive in any of its lanes that
// counts, and not the way round the block.
pub spec fn is_before(map: RoadMap, spot: Place, metres: Int, ice: Place) -> Bool {
  not is_approaching(map, spot, metres - 1, ice) and any lane: Place {
    map.is_on_spot(lane.road, lane.offset, spot) and is_shortest(map, lane, metres, ice)
  }
}

// Whether a shortest drive from `back`, of all those in any of its lanes, passes `front` with
// `distance` metres left to the ice, and does so within its first `gap` metres.
pub spec fn is_behind(
  map: RoadMap,
  back: Place,
  front: Place,
  distance: Int,
  gap: Int,
  ice: Place,
) -> Bool {
  any lane: Place {
    any to_ice: Metres {
      map.is_on_spot(lane.road, lane.offset, back)
        and distance <= to_ice <= distance + gap
        and is_shortest(map, lane, to_ice, ice)
        and not is_approaching(map, back, to_ice - 1, ice)
        and leads_past(
          map,
          lane.road,
          lane.offset + to_ice - distance,
          front,
          lane.offset + to_ice,
          ice,
        )
    }
  }
}

// Whether a driver at this spot can reach the ice within so many metres. One who's on the ice, or
// has crossed it at or since the last junction, is leaving it.
pub spec fn is_approaching(map: RoadMap, spot: Place, reach: Int, ice: Place) -> Bool {
  any lane: Place {
    any to_ice in 0..=reach {
      map.is_on_spot(lane.road, lane.offset, spot)
        and not is_leaving(map, lane, ice)
        and leads_to(map, lane.road, lane.offset + to_ice, ice)
    }
  }
}

// Whether a spot is neither on the ice nor on a way to it that's within so many metres.
pub spec fn is_on_no_approach(map: RoadMap, spot: Place, reach: Int, ice: Place) -> Bool {
  not is_approaching(map, spot, reach, ice) and every lane: Place {
    not (map.is_on_spot(lane.road, lane.offset, spot)
      and map.is_on_spot(lane.road, lane.offset, ice))
  }
}

// Whether a lane is on the ice, or between it and the next junction. Ice at a junction is at the
// start of every lane that leaves it.
pub spec fn is_leaving(map: RoadMap, lane: Place, ice: Place) -> Bool {
  any passed in 0..=lane.offset { map.is_on_spot(lane.road, passed, ice) }
}
