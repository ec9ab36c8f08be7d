// Checks every word of both tables in generated towns, against a slow model of them.
import server/scenarios
import ./simulation { Entry }
import ./test_command { lines_shown }
import ./test_runs { run_of }
import ./test_towns { Seen, Town }

fn seconds(time: Duration) -> Text { "{time.float_seconds().to_fixed(1)} s" }

fn newest_made(ice: Int, before: Moment, entries: [Entry]) -> Seen? {
  made = entries.filter_map(entry => {
    :sent(message, :report) = entry.event else return none
    if message.observation.patch.number != ice or entry.at >= before { return none }
    test_towns.seen_in(message.observation)
  })

  made.max_by(seen => seen.rank())
}

// The drivers' table, with one space between its columns. A driver is NOT WARNED if there would
// have been an alert, had every report been heard at once.
fn drivers_table(town: Town, entries: [Entry]) -> List<Text> {
  var lines: List<Text> = ["driver ice reached at warning distance notice report's age"]
  var warned = 0, missed = 0, cleared = 0, false_alarms = 0
  for node, vehicle in town.vehicles {
    var crossings = List<(Int, Int)>()
    for ice, spot in town.ice {
      for metre in town.metres_on(vehicle, spot) {
        if metre > 0 { crossings.push((metre, ice)) }
      }
    }

    if crossings.is_empty() { lines.push("n{node} - - no ice ahead") }
    for (metre, ice) in crossings.sorted() {
      arrival = vehicle.time_at(metre)
      given = entries.filter_map(entry => {
        :alerted(ahead) | :lifted(ahead) = entry.event else return none
        is_this = Int(entry.node) == node
          and ahead.observation.patch.number == ice
          and vehicle.metres_at(entry.at) + ahead.distance == metre
        if is_this { (entry.at, ahead.distance, ahead.observation.observed_at) } else { none }
      })

      // Alerts and liftings alternate.
      standing = if given.size % 2 == 1 { given.last() } else { none }
      reported = town.reports
        .filter(report => report.ice == ice and not report.is_clear)
        .map(report => (report.at, report.at))
      outcome: Text = if newest_made(ice, arrival, entries)?.is_clear == true {
        cleared += 1
        if standing is not none {
          false_alarms += 1
          "FALSE ALARM"
        } else if given.is_empty() {
          "cleared"
        } else {
          "alert lifted"
        }
      } else if standing is some((at, distance, seen_at)) {
        warned += 1
        "{distance} m {seconds(arrival - at)} {seconds(at - seen_at)}"
      } else if town.alert_time(vehicle, metre, reported) is not none {
        missed += 1
        "NOT WARNED"
      } else {
        "no live report"
      }

      lines.push("n{node} i{ice} {seconds(arrival - Moment.epoch())} {outcome}")
    }
  }

  lines.push(
    "Warned before {warned} of {(warned + missed).with_noun("crossing", "crossings")} of reported ice."
  )
  if town.reports.any(report => report.is_clear) {
    lines.push(
      "False alarms at {false_alarms} of {cleared.with_noun("crossing", "crossings")} of cleared ice."
    )
  }

  lines
}

fn relays_table(town: Town, entries: [Entry]) -> List<Text> {
  var lines: List<Text> = ["relay reports repeats carried silenced"]
  made = town.reports_made(entries)
  for node in 0..town.node_count() {
    if town.vehicles.get(node)?.is_truck == false { continue }
    own = entries.filter(entry => Int(entry.node) == node)
    reports = made.count(report => report.node == node)
    repeats = own.count(entry => entry.event is :sent(_, :repeat))
    carried = own.count(entry => entry.event is :sent(_, :carry))
    silenced = own.count(entry => entry.event is :silenced(_, _))
    lines.push("n{node} {reports} {repeats} {carried} {silenced}")
  }

  sent = entries.count(entry => entry.event is :sent(_, _))
  heard = entries.count(entry => entry.event is :heard(_, _))
  lost = entries.count(entry => entry.event is :lost(_, _))
  lines + [
    "Used {sent.with_noun("transmission", "transmissions")}. Receptions: {heard} heard, {lost} lost.",
  ]
}

// The run's entries have their own checks, in generated_runs.tests and generated_repeats.tests.
test "the tables say what happened in a generated town" (seed: u32) with scenarios {
  town = test_towns.town_of(seed)
  entries = run_of(town.text, seed: seed).entries
  expect lines_shown(town.text, "- --seed {seed}")
    == drivers_table(town, entries) + [""] + relays_table(town, entries)
}
