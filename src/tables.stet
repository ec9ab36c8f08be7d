// Lays out the two tables: each driver's warning distance, and the transmissions used.
import unicode
import ./history { History }
import ./outcomes { Row }
import ./scenario { NodeId, Scenario }
import ./tally { Tally }

pub fn text(tally: Tally, scenario: Scenario) -> Text {
  "{drivers_table(tally, scenario)}\n{relays_table(tally, scenario)}"
}

fn drivers_table(tally: Tally, scenario: Scenario) -> Text {
  var lines: List<List<Text>> = [
    ["driver", "ice", "reached at", "warning distance", "notice", "report's age"],
  ]
  has_all_clears = scenario.reports.any(report => report.kind is :all_clear)
  history = History(scenario.reports)
  var all_rows = List<Row>()
  for id: NodeId, node in scenario.nodes {
    rows = outcomes.rows(tally, scenario, history, id, node.trip() else continue)
    if rows.is_empty() { lines.push([node.name, "-", "-", "no ice ahead"]) }
    for row in rows { lines.push(cells(row, scenario)) }
    all_rows.append(rows)
  }

  warned = all_rows.count(row => row.outcome is :warned(_, _))
  missed = all_rows.count(row => row.outcome is :missed)
  unicode.format_table(lines, [:left, :left, :right, :right, :right, :right])
    + "Warned before {warned} of {(warned + missed).with_noun("crossing", "crossings")} of reported ice.\n"
    + if has_all_clears { false_alarms_text(all_rows) } else { "" }
}

fn false_alarms_text(rows: [Row]) -> Text {
  false_alarms = rows.count(row => row.outcome is :cleared(:standing))
  cleared = rows.count(row => row.outcome is :cleared(_))
  "False alarms at {false_alarms} of {cleared.with_noun("crossing", "crossings")} of cleared ice.\n"
}

fn cells(row: Row, scenario: Scenario) -> List<Text> {
  outcome: List<Text> = match row.outcome {
    :warned(at, alert) => [
      "{alert.distance} m",
      seconds(row.arrival - at),
      seconds(at - alert.observation.observed_at),
    ]
    :missed => ["NOT WARNED"]
    :unreported => ["no live report"]
    :cleared(:standing) => ["FALSE ALARM"]
    :cleared(:lifted) => ["alert lifted"]
    :cleared(:never_raised) => ["cleared"]
  }

  [
    scenario.nodes[row.driver].name,
    scenario.ice[row.crossing.patch.number].name,
    seconds(row.arrival - Moment.epoch()),
  ] + outcome
}

fn seconds(time: Duration) -> Text { "{time.float_seconds().to_fixed(1)} s" }

fn relays_table(tally: Tally, scenario: Scenario) -> Text {
  var lines: List<List<Text>> = [["relay", "reports", "repeats", "carried", "silenced"]]
  for id: NodeId, node in scenario.nodes {
    if node.body is :car(_) { continue }
    counts = tally.counts[id]
    lines.push([
      node.name,
      "{counts.reports}",
      "{counts.repeats}",
      "{counts.carried}",
      "{counts.silenced}",
    ])
  }

  sent = tally.counts.items.sum(counts => counts.reports + counts.repeats + counts.carried)
  heard = tally.counts.items.sum(counts => counts.heard)
  lost = tally.counts.items.sum(counts => counts.lost)
  unicode.format_table(lines, [:left, :right, :right, :right, :right])
    + "Used {sent.with_noun("transmission", "transmissions")}. Receptions: {heard} heard, {lost} lost.\n"
}
