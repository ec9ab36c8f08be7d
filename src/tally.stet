// Adds up the events of a run.
import ./driver { Crossing, CrossingAhead }
import ./scenario { NodeId, Scenario }
import ./simulation { Entry }

pub data Counts {
  reports: Int = 0,
  repeats: Int = 0,
  carried: Int = 0,
  silenced: Int = 0,
  heard: Int = 0,
  lost: Int = 0,
}

pub type Tally {
  pub readonly counts: SideTable<NodeId, Counts>,
  // Those that still stand.
  pub readonly alerts: Map<(NodeId, Crossing), (Moment, CrossingAhead)> = Map(),
  pub readonly lifted: Set<(NodeId, Crossing)> = Set(),
}

pub fn Tally.new(scenario: Scenario) -> Tally {
  Tally { counts: SideTable<NodeId, Counts>.filled(scenario.nodes, Counts {}) }
}

pub fn Tally.add(edit self, entry: Entry) {
  edit counts = @counts[entry.node]
  match entry.event {
    :sent(_, :report) => counts.reports += 1
    :sent(_, :repeat) => counts.repeats += 1
    :sent(_, :carry) => counts.carried += 1
    :heard(_, _) => counts.heard += 1
    :lost(_, _) => counts.lost += 1
    :silenced(_, _) => counts.silenced += 1
    :alerted(alert) => @alerts[(entry.node, alert.crossing)] = (entry.at, alert)
    :lifted(lifted) => {
      _ = @alerts.swap_remove((entry.node, lifted.crossing))
      @lifted.add((entry.node, lifted.crossing))
    }
  }
}
