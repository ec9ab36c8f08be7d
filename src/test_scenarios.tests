// The beginnings of scenarios, for tests in several files to add to.

// A straight road with ice near its west end, which a unit reports at the start.
pub const straight = """
  warn-within 1000
  radio-range 300
  expire-after 5
  junction W 0 0
  junction E 3000 0
  road W E
  ice dip on W E 100
  unit sensor on W E 100
  report dip by sensor at 0
  """

// Units named for their distance from the ice.
pub fn units_at(distances: [Int]) -> Text {
  distances.map(distance => "unit u{distance} on W E {100 + distance}\n").join("")
}

// A cross street joins the two branches. D is 100 m from the ice, or 1,052 m the long way round.
pub const block = """
  warn-within 1200
  expire-after 5
  junction W 0 0
  junction F 50 0
  junction C 550 0
  junction D 50 50
  one-way F W
  road F C
  road F D
  road C D
  ice dip on F W 50
  unit sensor on F W 50
  report dip by sensor at 0
  """

// The car passes 1,000 m from the ice at 100 s, when the truck is level with it. At 135 s it comes
// within range of the sensor, and drives 2 m more while the sensor waits for its turn.
pub const gap = """
  warn-within 1000
  expire-after 200
  junction W 0 0
  junction E 3000 0
  road W E
  ice dip on W E 0
  unit sensor on W E 0
  report dip by sensor at 0
  car ann leaves 0 speed 72 via E W
  """

// Three units, each just within range of the next, on the way from a village to ice on a bridge.
pub const three_units = """
  junction bridge 0 0
  junction village 2000 0
  road bridge village
  ice black on bridge village 0
  unit sensor on bridge village 0
  unit mid on bridge village 290
  unit back on bridge village 580
  """
