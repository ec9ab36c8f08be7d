// The rules in every vehicle, which decide when its driver is alerted, and when an alert is lifted.
import ./roads { RoadMap }
import ./routes { Route }
import ./warnings { Kind, Observation, Patch, Settings }

// One time that a route drives over a patch, `along` metres from its start.
pub data Crossing { patch: Patch, along: Size }

// A crossing that's `distance` metres ahead, and the newest observation of its patch. Both an alert
// and a lifting are about one.
pub data CrossingAhead { observation: Observation, crossing: Crossing, distance: Int }

pub type Driver {
  pub readonly route: Route,
  pub readonly heard: Map<Patch, Observation> = Map(),  // The newest observation of each patch.
  pub readonly alerted: Set<Crossing> = Set(),  // Those whose alerts still stand.
  pub readonly ever_heard: ProofOnly<List<Observation>> = proof_only([]),  // All that came live.
}
  claim every patch, observation in @heard { observation.patch == patch }
  claim every earlier in @ever_heard { warnings.is_up_to(@heard.get(earlier.patch), earlier) }

  // Only an all-clear makes a driver forget an alert, so until then `check` can't raise it again.
  claim every method {
    every crossing in old @alerted {
      @alerted.has(crossing)
        or (@heard.get(crossing.patch) is some(held) and held.kind is :all_clear)
    }
  }
  claim every method { @route == old @route }
  claim every method {
    every earlier in old @ever_heard { @ever_heard.has(earlier) }
  }

pub fn Driver.new(take route: Route) -> Driver {
  claim result.route == route and result.heard.is_empty() and result.alerted.is_empty()

  Driver { route }
}

// Keeps an observation if it's news, and returns whether it was. If so, call `lift` and `check`.
pub fn Driver.hear(edit self, settings: Settings, now: Moment, observation: Observation) -> Bool {
  // A live observation is kept exactly as it came, unless one that's at least as new is known.
  claim result
    == (warnings.is_in_date(observation, settings, now)
      and not warnings.is_up_to((old @heard).get(observation.patch), observation))
  claim every patch: Patch {
    @heard.get(patch)
      == if result and patch == observation.patch {
        some(observation)
      } else {
        (old @heard).get(patch)
      }
  }

  claim @alerted == old @alerted
  claim if warnings.is_in_date(observation, settings, now) { @ever_heard.has(observation) }

  @ever_heard = proof_only(
    if warnings.is_in_date(observation, settings, now) {
      @ever_heard + [observation]
    } else {
      @ever_heard
    }
  )
  if not observation.is_news(settings, now, @heard.get(observation.patch)) { return false }

  @heard[observation.patch] = observation
  true
}

// Lifts the alerts that are still ahead, for each patch whose newest observation is an all-clear.
pub fn Driver.lift(
  edit self,
  map: RoadMap,
  settings: Settings,
  now: Moment,
  travelled: Size,
) -> List<CrossingAhead> {
  // Only an alert that stands is lifted, before its crossing, by a live all-clear of that patch.
  claim every lifted in result {
    (old @alerted).has(lifted.crossing)
      and is_true(lifted, map, @route, travelled)
      and @heard.get(lifted.crossing.patch) == lifted.observation
      and lifted.observation.kind is :all_clear
      and warnings.is_in_date(lifted.observation, settings, now)
  }

  // That all-clear was observed strictly later than every warning of the patch that was heard.
  claim every lifted in result {
    every earlier in @ever_heard {
      if earlier.patch == lifted.crossing.patch and earlier.kind is :warning {
        lifted.observation.observed_at > earlier.observed_at
      }
    }
  }

  // No alert is left standing ahead while a live all-clear of its patch is held.
  claim every patch, observation in @heard {
    every along: Size {
      if observation.kind is :all_clear
          and warnings.is_in_date(observation, settings, now)
          and along > travelled
          and routes.is_at(map, @route.roads, along, patch.place) {
        not @alerted.has(Crossing { patch, along })
      }
    }
  }

  claim result.all_distinct(lifted => lifted.crossing)
  claim identical(@heard, old @heard)
  claim every crossing: Crossing {
    @alerted.has(crossing)
      == ((old @alerted).has(crossing) and not result.any(lifted => lifted.crossing == crossing))
  }

  liftings = @known_ahead(:all_clear, map, settings, now, travelled)
    .filter(ahead => @alerted.has(ahead.crossing))
  for lifted in liftings { _ = @alerted.swap_remove(lifted.crossing) }

  liftings
}

// Alerts the driver to the ice that has come within the warning distance, unless an alert stands.
pub fn Driver.check(
  edit self,
  map: RoadMap,
  settings: Settings,
  now: Moment,
  travelled: Size,
) -> List<CrossingAhead> {
  // Every alert is true: after just that many more metres of the route, the driver is on the ice.
  claim every alert in result {
    0 < alert.distance <= settings.warning_distance
      and routes.is_at(map, @route.roads, travelled + alert.distance, alert.observation.patch.place)
  }

  // It rests on a warning that was heard, and that isn't too old.
  claim every alert in result {
    @heard.get(alert.observation.patch) == alert.observation
      and alert.observation.kind is :warning
      and 0s <= now - alert.observation.observed_at < settings.lifetime
  }

  // No warning alerts a driver who has ever heard a later all-clear of its patch.
  claim every alert in result {
    every earlier in @ever_heard {
      if earlier.patch == alert.crossing.patch and earlier.kind is :all_clear {
        alert.observation.observed_at >= earlier.observed_at
      }
    }
  }

  // No live ice within the distance goes without an alert, now or earlier.
  claim every patch, observation in @heard {
    every along: Size {
      if observation.kind is :warning
          and 0s <= now - observation.observed_at < settings.lifetime
          and travelled < along <= travelled + settings.warning_distance
          and routes.is_at(map, @route.roads, along, patch.place) {
        (old @alerted).has(Crossing { patch, along }) or result.has(CrossingAhead {
          observation,
          crossing: Crossing { patch, along },
          distance: along - travelled,
        })
      }
    }
  }

  // A crossing has only one alert at a time.
  claim every alert in result {
    alert.crossing.patch == alert.observation.patch
      and alert.crossing.along == travelled + alert.distance
      and not (old @alerted).has(alert.crossing)
  }

  claim result.all_distinct(alert => alert.crossing)
  claim identical(@heard, old @heard)
  claim every crossing: Crossing {
    @alerted.has(crossing)
      == ((old @alerted).has(crossing) or result.any(alert => alert.crossing == crossing))
  }

  alerts = @known_ahead(:warning, map, settings, now, travelled).filter(ahead => {
    ahead.distance <= settings.warning_distance and not @alerted.has(ahead.crossing)
  })

  for alert in alerts { @alerted.add(alert.crossing) }

  alerts
}

// How far along the route the next known ice will come within the warning distance. Call `check`
// again there.
pub fn Driver.next_check(
  self,
  map: RoadMap,
  settings: Settings,
  now: Moment,
  travelled: Size,
) -> Size? {
  // The next check is still to come, and isn't too late for any ice that's known.
  claim if result is some(next) { next > travelled }
  claim every patch, observation in @heard {
    every along: Size {
      if observation.kind is :warning
          and observation.is_live(settings, now)
          and along > travelled + settings.warning_distance
          and routes.is_at(map, @route.roads, along, patch.place) {
        result is some(next) and next + settings.warning_distance <= along
      }
    }
  }

  @known_ahead(:warning, map, settings, now, travelled)
    .filter(ahead => ahead.distance > settings.warning_distance)
    .map(ahead => Size(ahead.crossing.along - settings.warning_distance))
    .min()
}

// All the crossings with a live observation of this kind on the rest of the route, however far
// away.
fn Driver.known_ahead(
  self,
  kind: Kind,
  map: RoadMap,
  settings: Settings,
  now: Moment,
  travelled: Size,
) -> List<CrossingAhead> {
  claim every ahead in result { is_true(ahead, map, @route, travelled) }
  claim every ahead in result {
    @heard.get(ahead.observation.patch) == ahead.observation
      and ahead.observation.kind == kind
      and ahead.observation.is_live(settings, now)
  }

  claim every _, observation in @heard {
    if observation.kind == kind and observation.is_live(settings, now) {
      covers(result, observation, map, @route, travelled)
    }
  }

  claim result.all_distinct(ahead => ahead.crossing)

  var found = List<CrossingAhead>()
  for _, observation in @heard {
    if observation.kind == kind and observation.is_live(settings, now) {
      found.append(crossings_of(observation, map, @route, travelled))
    }
  }

  found
}

fn crossings_of(
  observation: Observation,
  map: RoadMap,
  route: Route,
  travelled: Size,
) -> List<CrossingAhead> {
  claim every ahead in result {
    ahead.observation == observation and is_true(ahead, map, route, travelled)
  }

  claim covers(result, observation, map, route, travelled)
  claim result.all_distinct(ahead => ahead.crossing)

  route.crossings(map, observation.patch.place).filter(along => along > travelled).map(along => {
    CrossingAhead {
      observation,
      crossing: Crossing { patch: observation.patch, along },
      distance: along - travelled,
    }
  })
}

// After just `ahead.distance` more metres of the route, the driver is on the patch.
spec fn is_true(ahead: CrossingAhead, map: RoadMap, route: Route, travelled: Size) -> Bool {
  ahead.distance > 0
    and ahead.crossing.patch == ahead.observation.patch
    and ahead.crossing.along == travelled + ahead.distance
    and routes.is_at(map, route.roads, ahead.crossing.along, ahead.observation.patch.place)
}

// The list has a crossing for each time that the rest of the route crosses this observation's ice.
spec fn covers(
  found: [CrossingAhead],
  observation: Observation,
  map: RoadMap,
  route: Route,
  travelled: Size,
) -> Bool {
  every along: Size {
    if along > travelled and routes.is_at(map, route.roads, along, observation.patch.place) {
      found.has(CrossingAhead {
        observation,
        crossing: Crossing { patch: observation.patch, along },
        distance: along - travelled,
      })
    }
  }
}
