// Adds up a run: each driver's warning distance, and the transmissions used.
import unicode
import ./driver { Crossing, CrossingAhead }
import ./history { History }
import ./routes { Trip }
import ./scenario { NodeId, Scenario }
import ./simulation { Entry }
import ./warnings { Patch }

data Counts {
  reports: Int = 0,
  repeats: Int = 0,
  carried: Int = 0,
  silenced: Int = 0,
  heard: Int = 0,
  lost: Int = 0,
}

pub type Summary {
  counts: SideTable<NodeId, Counts>,
  alerts: Map<(NodeId, Crossing), (Moment, CrossingAhead)> = Map(),  // Those that still stand.
  lifted: Set<(NodeId, Crossing)> = Set(),
}

// How a driver came to one crossing. It's `missed` only if there was a live report to hear.
type Outcome = warned(at: Moment, CrossingAhead) | missed | unreported | cleared(AlertState)

// What had become of the alert by the time that the driver reached cleared ice.
type AlertState = standing | lifted | never_raised

data Row { driver: NodeId, crossing: Crossing, arrival: Moment, outcome: Outcome }

pub fn Summary.new(scenario: Scenario) -> Summary {
  Summary { counts: SideTable<NodeId, Counts>.filled(scenario.nodes, Counts {}) }
}

pub fn Summary.add(edit self, entry: Entry) {
  edit counts = @counts[entry.node]
  match entry.event {
    :sent(_, :report) => counts.reports += 1
    :sent(_, :repeat) => counts.repeats += 1
    :sent(_, :carry) => counts.carried += 1
    :heard(_, _) => counts.heard += 1
    :lost(_, _) => counts.lost += 1
    :silenced(_, _) => counts.silenced += 1
    :alerted(alert) => @alerts[(entry.node, alert.crossing)] = (entry.at, alert)
    :lifted(lifted) => {
      _ = @alerts.swap_remove((entry.node, lifted.crossing))
      @lifted.add((entry.node, lifted.crossing))
    }
  }
}

pub fn Summary.text(self, scenario: Scenario) -> Text {
  "{@drivers_text(scenario)}\n{@transmissions_text(scenario)}"
}

// A row for each time that ice lies ahead of this driver, in the order of the route.
fn Summary.rows(
  self,
  scenario: Scenario,
  history: History,
  driver: NodeId,
  trip: Trip,
) -> List<Row> {
  proved require history.is_of(scenario.reports)

  claim result.map(row => row.crossing) == crossings_ahead(scenario, trip)

  claim every row in result {
    (row.outcome is :cleared(_))
      == is_cleared(scenario, row.crossing.patch, trip.time_at(row.crossing.along))
  }

  // A driver who has no alert is shown as missed just if there was a report to be alerted by.
  claim every row in result {
    match row.outcome {
      :warned(at, alert) => @alerts.get((driver, row.crossing)) == (at, alert)
      :missed | :unreported => not @alerts.has((driver, row.crossing))
        and (trip.time_at(row.crossing.along).micros() == 1 << 59
          or (row.outcome is :missed) == could_be_warned(scenario, trip, row.crossing))
      :cleared(state) => (state is :standing) == @alerts.has((driver, row.crossing))
        and (state is :standing or (state is :lifted) == @lifted.has((driver, row.crossing)))
    }
  }

  crossings_ahead(scenario, trip).map(crossing => {
    arrival = trip.time_at(crossing.along)
    outcome: Outcome = if had_all_clear(scenario, history, crossing.patch, arrival) {
      :cleared(@alert_state(driver, crossing))
    } else {
      match @alerts.get((driver, crossing)) {
        some((at, alert)) => :warned(at, alert)
        none => if had_live_report(scenario, history, trip, crossing) {
          :missed
        } else {
          :unreported
        }
      }
    }

    Row { driver, crossing, arrival, outcome }
  })
}

fn Summary.alert_state(self, driver: NodeId, crossing: Crossing) -> AlertState {
  if @alerts.has((driver, crossing)) { return :standing }
  if @lifted.has((driver, crossing)) { :lifted } else { :never_raised }
}

fn crossings_ahead(scenario: Scenario, trip: Trip) -> List<Crossing> {
  claim every crossing: Crossing {
    result.has(crossing)
      == (crossing.along > 0
        and scenario.ice.any(ice => ice.patch == crossing.patch)
        and routes.is_at(scenario.map, trip.route.roads, crossing.along, crossing.patch.place))
  }

  crossings = scenario.ice.flat_map(ice => {
    trip.route.crossings(scenario.map, ice.patch.place)
      .map(along => Crossing { patch: ice.patch, along })
  })

  crossings.filter(crossing => crossing.along > 0).sorted_by(crossing => crossing.along)
}

// Whether an all-clear from before the arrival is later than every warning from before it.
spec fn is_cleared(scenario: Scenario, patch: Patch, arrival: Moment) -> Bool {
  any clear in scenario.reports {
    clear.patch == patch
      and clear.kind is :all_clear
      and clear.at < arrival
      and every report in scenario.reports {
        if report.patch == patch and report.kind is :warning and report.at < arrival {
          report.at < clear.at
        }
      }
  }
}

// A `clear` line that its node didn't act on ties with a warning, so it needn't be left out.
fn had_all_clear(scenario: Scenario, history: History, patch: Patch, arrival: Moment) -> Bool {
  proved require history.is_of(scenario.reports)

  claim result == is_cleared(scenario, patch, arrival)

  cleared = history.last_before(patch, :all_clear, arrival) else return false
  not (history.last_before(patch, :warning, arrival) is some(warned) and warned >= cleared)
}

// Whether a report of ice was live at any time while the ice was within the warning distance.
spec fn could_be_warned(scenario: Scenario, trip: Trip, crossing: Crossing) -> Bool {
  any report in scenario.reports {
    report.patch == crossing.patch and report.kind is :warning and any now: Moment {
      0s <= now - report.at < scenario.settings.lifetime and is_near(scenario, trip, crossing, now)
    }
  }
}

spec fn is_near(scenario: Scenario, trip: Trip, crossing: Crossing, now: Moment) -> Bool {
  now >= trip.departure
    and 0 < crossing.along - trip.metres_by(now) <= scenario.settings.warning_distance
}

fn had_live_report(scenario: Scenario, history: History, trip: Trip, crossing: Crossing) -> Bool {
  proved require history.is_of(scenario.reports)

  claim if crossing.along > 0 and trip.time_at(crossing.along).micros() < 1 << 59 {
    result == could_be_warned(scenario, trip, crossing)
  }

  entered = trip.time_at(max(crossing.along - scenario.settings.warning_distance, 0))
  arrival = trip.time_at(crossing.along)

  // The ice is near from `entered` until `arrival`, so a report has to be live in between.
  prove if crossing.along > 0 and arrival.micros() < 1 << 59 {
    entered < arrival and every now: Moment {
      is_near(scenario, trip, crossing, now) == (entered <= now < arrival)
    }
  }

  history.last_before(crossing.patch, :warning, arrival) is some(warned)
    and entered - warned < scenario.settings.lifetime
}

fn Summary.drivers_text(self, scenario: Scenario) -> Text {
  var lines: List<List<Text>> = [
    ["driver", "ice", "reached at", "warning distance", "notice", "report's age"],
  ]
  has_all_clears = scenario.reports.any(report => report.kind is :all_clear)
  history = History(scenario.reports)
  var all_rows = List<Row>()
  for id: NodeId, node in scenario.nodes {
    rows = @rows(scenario, history, id, node.trip() else continue)
    if rows.is_empty() { lines.push([node.name, "-", "-", "no ice ahead"]) }
    for row in rows { lines.push(row.cells(scenario)) }
    all_rows.append(rows)
  }

  warned = all_rows.count(row => row.outcome is :warned(_, _))
  missed = all_rows.count(row => row.outcome is :missed)
  unicode.format_table(lines, [:left, :left, :right, :right, :right, :right])
    + "Warned before {warned} of {(warned + missed).with_noun("crossing", "crossings")} of reported ice.\n"
    + if has_all_clears { false_alarms_text(all_rows) } else { "" }
}

fn false_alarms_text(rows: [Row]) -> Text {
  false_alarms = rows.count(row => row.outcome is :cleared(:standing))
  cleared = rows.count(row => row.outcome is :cleared(_))
  "False alarms at {false_alarms} of {cleared.with_noun("crossing", "crossings")} of cleared ice.\n"
}

fn Row.cells(self, scenario: Scenario) -> List<Text> {
  outcome: List<Text> = match @outcome {
    :warned(at, alert) => [
      "{alert.distance} m",
      seconds(@arrival - at),
      seconds(at - alert.observation.observed_at),
    ]
    :missed => ["NOT WARNED"]
    :unreported => ["no live report"]
    :cleared(:standing) => ["FALSE ALARM"]
    :cleared(:lifted) => ["alert lifted"]
    :cleared(:never_raised) => ["cleared"]
  }

  [
    scenario.nodes[@driver].name,
    scenario.ice[@crossing.patch.number].name,
    seconds(@arrival - Moment.epoch()),
  ] + outcome
}

fn seconds(time: Duration) -> Text { "{time.float_seconds().to_fixed(1)} s" }

fn Summary.transmissions_text(self, scenario: Scenario) -> Text {
  var lines: List<List<Text>> = [["relay", "reports", "repeats", "carried", "silenced"]]
  for id: NodeId, node in scenario.nodes {
    if node.body is :car(_) { continue }
    counts = @counts[id]
    lines.push([
      node.name,
      "{counts.reports}",
      "{counts.repeats}",
      "{counts.carried}",
      "{counts.silenced}",
    ])
  }

  sent = @counts.items.sum(counts => counts.reports + counts.repeats + counts.carried)
  heard = @counts.items.sum(counts => counts.heard)
  lost = @counts.items.sum(counts => counts.lost)
  unicode.format_table(lines, [:left, :right, :right, :right, :right])
    + "Used {sent.with_noun("transmission", "transmissions")}. Receptions: {heard} heard, {lost} lost.\n"
}
