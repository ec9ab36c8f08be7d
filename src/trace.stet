// The trace, which has one line for each thing that happens in a run.
import printf
import ./scenario { Scenario }
import ./simulation { Entry, Purpose }
import ./warnings { Kind, Observation }

pub fn line(scenario: Scenario, entry: Entry) -> Text {
  what = match entry.event {
    :sent(message, purpose) => "{verb(purpose)} {describe(scenario, message.observation)}"
    :heard(observation, sender) =>
      "hears {describe(scenario, observation)} from {scenario.nodes[sender].name}"
    :lost(observation, sender) =>
      "misses {describe(scenario, observation)} from {scenario.nodes[sender].name}"
    :silenced(observation, sender) =>
      "is silenced on {describe(scenario, observation)} by {scenario.nodes[sender].name}"
    :alerted(alert) =>
      "is ALERTED to {describe(scenario, alert.observation)}, {alert.distance} m ahead"
    :lifted(lifted) =>
      "has an alert LIFTED for {describe(scenario, lifted.observation)}, {lifted.distance} m ahead"
  }

  time = seconds(entry.at, 4).pad_start(10)
  printf.replace_control_chars("{time}  {scenario.nodes[entry.node].name} {what}")
}

table verb(purpose: Purpose) -> Str {
  :report => "reports"
  :repeat => "repeats"
  :carry  => "carries"
}

table finding(kind: Kind) -> Str {
  :warning   => "seen"
  :all_clear => "clear"
}

fn describe(scenario: Scenario, observation: Observation) -> Text {
  ice = scenario.ice[observation.patch.number]
  "{ice.name} ({finding(observation.kind)} at {seconds(observation.observed_at, 1)} s)"
}

fn seconds(time: Moment, places: u8) -> Text {
  (time - Moment.epoch()).float_seconds().to_fixed(places)
}
