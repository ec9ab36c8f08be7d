// One line for each thing that happens in a run.
import printf
import ./scenario { Scenario }
import ./simulation { Entry, Purpose }
import ./warnings { Warning }

pub fn line(scenario: Scenario, entry: Entry) -> Text {
  what = match entry.event {
    :sent(message, purpose) => "{verb(purpose)} {describe(scenario, message.warning)}"
    :heard(warning, sender) =>
      "hears {describe(scenario, warning)} from {scenario.nodes[sender].name}"
    :lost(warning, sender) =>
      "misses {describe(scenario, warning)} from {scenario.nodes[sender].name}"
    :silenced(warning, sender) =>
      "is silenced on {describe(scenario, warning)} by {scenario.nodes[sender].name}"
    :alerted(alert) => "is ALERTED to {describe(scenario, alert.warning)}, {alert.distance} m ahead"
  }

  time = seconds(entry.at, 4).pad_start(10)
  printf.replace_control_chars("{time}  {scenario.nodes[entry.node].name} {what}")
}

table verb(purpose: Purpose) -> Str {
  :report => "reports"
  :repeat => "repeats"
  :carry  => "carries"
}

fn describe(scenario: Scenario, warning: Warning) -> Text {
  "{scenario.ice[warning.patch.number].name} (seen at {seconds(warning.observed_at, 1)} s)"
}

fn seconds(time: Moment, places: u8) -> Text {
  (time - Moment.epoch()).float_seconds().to_fixed(places)
}
