// The rules in every vehicle, which decide when its driver is alerted.
import ./roads { RoadMap }
import ./routes { Route }
import ./warnings { Patch, Settings, Warning }

// One time that a route drives over a patch, `along` metres from its start.
pub data Crossing { patch: Patch, along: Size }

// Tells a driver that ice lies `distance` metres ahead.
pub data Alert { warning: Warning, crossing: Crossing, distance: Int }

pub type Driver {
  pub readonly route: Route,
  pub readonly heard: Map<Patch, Warning> = Map(),  // The newest warning of each patch.
  pub readonly alerted: Set<Crossing> = Set(),
}

pub fn Driver.new(take route: Route) -> Driver { Driver { route } }

// Keeps a warning if it's news, and returns whether it was. If so, call `check` next.
pub fn Driver.hear(edit self, settings: Settings, now: Moment, warning: Warning) -> Bool {
  if not warning.is_live(settings, now) { return false }
  if @heard.get(warning.patch) is some(known) and not warning.is_newer_than(known) { return false }

  @heard[warning.patch] = warning
  true
}

// Alerts the driver, once for each crossing, to the ice that has come within the warning distance.
pub fn Driver.check(
  edit self,
  map: RoadMap,
  settings: Settings,
  now: Moment,
  travelled: Size,
) -> List<Alert> {
  alerts = @ice_ahead(map, settings, now, travelled).filter(alert => {
    alert.distance <= settings.warning_distance and not @alerted.has(alert.crossing)
  })

  for alert in alerts { @alerted.add(alert.crossing) }

  alerts
}

// How far along the route the next known ice will come within the warning distance. Call `check`
// again there.
pub fn Driver.next_check(
  self,
  map: RoadMap,
  settings: Settings,
  now: Moment,
  travelled: Size,
) -> Size? {
  @ice_ahead(map, settings, now, travelled)
    .filter(alert => alert.distance > settings.warning_distance)
    .map(alert => Size(alert.crossing.along - settings.warning_distance))
    .min()
}

// All the ice with a live warning on the rest of the route, however far away.
fn Driver.ice_ahead(
  self,
  map: RoadMap,
  settings: Settings,
  now: Moment,
  travelled: Size,
) -> List<Alert> {
  var ahead = List<Alert>()
  for patch, warning in @heard {
    if not warning.is_live(settings, now) { continue }
    for along in @route.crossings(map, patch.place) {
      if along > travelled {
        ahead.push(Alert {
          warning,
          crossing: Crossing { patch, along },
          distance: along - travelled,
        })
      }
    }
  }

  ahead
}
