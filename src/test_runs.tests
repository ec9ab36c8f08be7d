// Runs a scenario through the simulation, for tests of what happens in it.
import ./scenario { Scenario }
import ./scenario_file
import ./simulation { Entry }

pub data Run { scenario: Scenario, entries: List<Entry> }

pub fn run_of(base: Str, more: Str = "", seed: Int = 1) -> Run {
  scenario = scenario_file.parse("{base}\n{more}") catch e { panic("line {e.number}: {e.reason}") }
  var entries = List<Entry>()
  simulation.run(scenario, seed, entry => entries.push(entry))
  Run { scenario, entries }
}

pub fn Run.name(self, entry: Entry) -> Text { @scenario.nodes[entry.node].name }

pub fn Run.senders(self) -> Text {
  @entries.filter(entry => entry.event is :sent(_, _)).map(entry => @name(entry)).join(" ")
}

pub fn Run.alerts(self) -> Text {
  @entries
    .filter_map(entry => {
      if entry.event is :alerted(alert) { "{@name(entry)} {alert.distance}" } else { none }
    })
    .join(", ")
}

pub fn Run.alert_distances(self) -> List<Int> {
  @entries.filter_map(entry => if entry.event is :alerted(alert) { alert.distance } else { none })
}
