// Judges each crossing of a finished run: whether its driver was warned, and whether that was due.
import ./driver { Crossing, CrossingAhead }
import ./history { History }
import ./moments
import ./routes { Trip }
import ./scenario { NodeId, Scenario }
import ./tally { Tally }
import ./warnings { Patch }

// How a driver came to one crossing. It's `missed` only if there was a live report to hear.
pub type Outcome = warned(at: Moment, CrossingAhead) | missed | unreported | cleared(AlertState)

// What had become of the alert by the time that the driver reached cleared ice.
pub type AlertState = standing | lifted | never_raised

pub data Row { driver: NodeId, crossing: Crossing, arrival: Moment, outcome: Outcome }

// A row for each time that ice lies ahead of this driver, in the order of the route.
pub fn rows(
  tally: Tally,
  scenario: Scenario,
  history: History,
  driver: NodeId,
  trip: Trip,
) -> List<Row> {
  proved require history.is_of(scenario.reports)

  claim result.map(row => row.crossing) == crossings_ahead(scenario, trip)

  claim every row in result {
    (row.outcome is :cleared(_))
      == is_cleared(scenario, row.crossing.patch, trip.time_at(row.crossing.along))
  }

  // A driver who has no alert is shown as missed just if there was a report to be alerted by.
  claim every row in result {
    match row.outcome {
      :warned(at, alert) => tally.alerts.get((driver, row.crossing)) == (at, alert)
      :missed | :unreported => not tally.alerts.has((driver, row.crossing))
        and (trip.time_at(row.crossing.along) == moments.last
          or (row.outcome is :missed) == could_be_warned(scenario, trip, row.crossing))
      :cleared(state) => (state is :standing) == tally.alerts.has((driver, row.crossing))
        and (state is :standing or (state is :lifted) == tally.lifted.has((driver, row.crossing)))
    }
  }

  crossings_ahead(scenario, trip).map(crossing => {
    arrival = trip.time_at(crossing.along)
    outcome: Outcome = if had_all_clear(scenario, history, crossing.patch, arrival) {
      :cleared(alert_state(tally, driver, crossing))
    } else {
      match tally.alerts.get((driver, crossing)) {
        some((at, alert)) => :warned(at, alert)
        none => if had_live_report(scenario, history, trip, crossing) {
          :missed
        } else {
          :unreported
        }
      }
    }

    Row { driver, crossing, arrival, outcome }
  })
}

fn alert_state(tally: Tally, driver: NodeId, crossing: Crossing) -> AlertState {
  if tally.alerts.has((driver, crossing)) { return :standing }
  if tally.lifted.has((driver, crossing)) { :lifted } else { :never_raised }
}

fn crossings_ahead(scenario: Scenario, trip: Trip) -> List<Crossing> {
  claim every crossing: Crossing {
    result.has(crossing)
      == (crossing.along > 0
        and scenario.ice.any(ice => ice.patch == crossing.patch)
        and routes.is_at(scenario.map, trip.route.roads, crossing.along, crossing.patch.place))
  }

  crossings = scenario.ice.flat_map(ice => {
    trip.route.crossings(scenario.map, ice.patch.place)
      .map(along => Crossing { patch: ice.patch, along })
  })

  crossings.filter(crossing => crossing.along > 0).sorted_by(crossing => crossing.along)
}

// Whether an all-clear from before the arrival is later than every warning from before it.
spec fn is_cleared(scenario: Scenario, patch: Patch, arrival: Moment) -> Bool {
  any clear in scenario.reports {
    clear.patch == patch
      and clear.kind is :all_clear
      and clear.at < arrival
      and every report in scenario.reports {
        if report.patch == patch and report.kind is :warning and report.at < arrival {
          report.at < clear.at
        }
      }
  }
}

// A `clear` line that its node didn't act on ties with a warning, so it needn't be left out.
fn had_all_clear(scenario: Scenario, history: History, patch: Patch, arrival: Moment) -> Bool {
  proved require history.is_of(scenario.reports)

  claim result == is_cleared(scenario, patch, arrival)

  cleared = history.last_before(patch, :all_clear, arrival) else return false
  not (history.last_before(patch, :warning, arrival) is some(warned) and warned >= cleared)
}

// Whether a report of ice was live at any time while the ice was within the warning distance.
spec fn could_be_warned(scenario: Scenario, trip: Trip, crossing: Crossing) -> Bool {
  any report in scenario.reports {
    report.patch == crossing.patch and report.kind is :warning and any now: Moment {
      0s <= now - report.at < scenario.settings.lifetime and is_near(scenario, trip, crossing, now)
    }
  }
}

spec fn is_near(scenario: Scenario, trip: Trip, crossing: Crossing, now: Moment) -> Bool {
  now >= trip.departure
    and 0 < crossing.along - trip.metres_by(now) <= scenario.settings.warning_distance
}

fn had_live_report(scenario: Scenario, history: History, trip: Trip, crossing: Crossing) -> Bool {
  proved require history.is_of(scenario.reports)

  claim if crossing.along > 0 and trip.time_at(crossing.along) < moments.last {
    result == could_be_warned(scenario, trip, crossing)
  }

  entered = trip.time_at(max(crossing.along - scenario.settings.warning_distance, 0))
  arrival = trip.time_at(crossing.along)

  // The ice is near from `entered` until `arrival`, so a report has to be live in between.
  prove if crossing.along > 0 and arrival < moments.last {
    entered < arrival and every now: Moment {
      is_near(scenario, trip, crossing, now) == (entered <= now < arrival)
    }
  }

  history.last_before(crossing.patch, :warning, arrival) is some(warned)
    and entered - warned < scenario.settings.lifetime
}
