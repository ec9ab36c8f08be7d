import ./test_maps { at_second, place, route }
import ./warnings { Settings }

const town = """
  junction A 0 0
  junction B 1000 0    # A comment.
  junction C 1000 -500

  road A B
  one-way B C 800
  unit mast on B A 100
  truck gritter leaves 10 speed 36 via A B C
  car ann leaves 20 speed 72 via B A
  ice bend on B C 200
  """

test "every kind of line is read" {
  read = parse(
    town + "\n" + """
      report bend by gritter
      report bend by mast at 7
      outage ann from 1 to 2
      warn-within 900
      expire-after 60
      clear-expire-after 20
      repeat-every 3
      radio-range 250
      radio-loss 15
      carry-within 2500
      """
  )
  map = read.map
  expect read.settings == Settings {
    warning_distance: 900,
    lifetime: 60s,
    clear_lifetime: 20s,
    radio_range: 250,
    round_length: 3s,
    carry_distance: 2500,
  }

  expect read.radio_loss == 15
  expect map.junctions[2].point == Point { x: 1000, y: -500 }
  expect map.roads.map(road => Int(road.length)) == [1000, 1000, 800]
  expect read.nodes.map(node => node.name) == ["mast", "gritter", "ann"]
  expect read.nodes[0].place_at(at_second(0)) == place(map, "BA", 100)
  expect read.nodes[1].body is :truck(trip) and trip.route.roads == route(map, "ABC").roads
  expect read.nodes[2].body is :car(_)
    and read.nodes[2].place_at(at_second(25)) == place(map, "BA", 100)
  expect read.nodes[2].outages == [Outage { from: at_second(1), until: at_second(2) }]
  expect read.ice
    == [Ice { name: "bend", patch: Patch { number: 0, place: place(map, "BC", 200) } }]
  expect read.reports.map(report => (Int(report.reporter), report.at))
    == [(1, at_second(130)), (0, at_second(7))]
}

test "carry-within is 5,000 m unless it's set, to anything from 0 to the largest distance" {
  expect parse(town).settings.carry_distance == 5000
  metres = each(0, 1_000_000_000)
  expect parse("carry-within {metres}").settings.carry_distance == metres
}

test "with no time, a truck reports on its first crossing, and clears on its last" {
  read = parse(
    town + "\n" + """
      ice dip on A B 100
      truck shuttle leaves 0 speed 36 via A B A B
      clear dip by shuttle
      clear dip by shuttle at 7
      report dip by shuttle
      """
  )
  expect read.reports.map(report => (report.kind, report.at.seconds()))
    == [(:all_clear, 210), (:all_clear, 7), (:warning, 10)]
}

test "a file from Windows is read" {
  expect parse("\u{feff}junction A 0 0\r\njunction B 1 0\r\n").map.junctions.size == 2
}

fn mistake_in(lines: Str) -> Text {
  _ = parse("{town}\n{lines}") catch e {
    expect e.number == town.lines().size + lines.lines().size
    return e.reason
  }

  "none"
}

test mistake_in {
  "road A"                             => "expected: road FROM TO [METRES]"
  "car bo leaves 0 speed 50 via A"     => "expected: car NAME leaves SECONDS speed KMH via JUNCTION JUNCTION..."
  "radio-loss 101"                     => "expected a whole number from 0 to 100, but found 101"
  "repeat-every 0"                     => "expected a whole number from 1 to 1000000000, but found 0"
  "warn-within 1km"                    => "expected a whole number from 1 to 1000000000, but found 1km"
  "radio-loss 1\nradio-loss 2"         => "radio-loss is already set"
  "carry-within"                       => "expected: carry-within METRES"
  "carry-within -1"                    => "expected a whole number from 0 to 1000000000, but found -1"
  "carry-within 1000000001"            => "expected a whole number from 0 to 1000000000, but found 1000000001"
  "carry-within 0\ncarry-within 2000"  => "carry-within is already set"
  "clear-expire-after"                 => "expected: clear-expire-after SECONDS"
  "clear-expire-after 1 2"             => "expected: clear-expire-after SECONDS"
  "clear-expire-after 0"               => "expected a whole number from 1 to 1000000000, but found 0"
  "clear-expire-after 1000000001"      => "expected a whole number from 1 to 1000000000, but found 1000000001"
  "junction A 5 5"                     => "there's already a junction named A"
  "unit ann on A B 5"                  => "there's already a node named ann"
  "ice bend on A B 5"                  => "there's already ice named bend"
  "road A Z"                           => "no line above declares a junction named Z"
  "road C B"                           => "these junctions are already joined"
  "ice dip on C B 5"                   => "no road leads from C to B"
  "ice dip on B C 801"                 => "expected a whole number from 0 to 800, but found 801"
  "car bo leaves 0 speed 0 via A B"    => "expected a whole number from 1 to 1000, but found 0"
  "car bo leaves 0 speed 50 via B C B" => "no road leads from C to B"
  "road A C 1000000000\ncar bo leaves 0 speed 50 via A C A" => "a route can be at most 1000000000 m long"
  "report bend by ann at 30"           => "ann is a car, and only trucks and units report"
  "report bend by mast"                => "a unit's report needs a time: at SECONDS"
  "report bend by gritter at 9"        => "gritter isn't on the road at that time"
  "report bend by gritter at 191"      => "gritter isn't on the road at that time"
  "truck t leaves 0 speed 50 via A B\nreport bend by t" => "t never drives over bend"
  "clear bend"                         => "expected: clear ICE by NODE [at SECONDS]"
  "clear dip by mast at 1"             => "no line above declares ice named dip"
  "clear bend by mast at -1"           => "expected a whole number from 0 to 1000000000, but found -1"
  "clear bend by ann at 30"            => "ann is a car, and only trucks and units report"
  "clear bend by mast"                 => "a unit's report needs a time: at SECONDS"
  "clear bend by gritter at 191"       => "gritter isn't on the road at that time"
  "truck t leaves 0 speed 50 via A B\nclear bend by t" => "t never drives over bend"
  "outage ann from 5 to 5"             => "an outage has to end after it begins"
}

expect mistake_in("bus 7").starts_with("a line can't begin with bus, only with warn-within, ")
expect parse(['\n', 0xff]) fails BadLine { number: 2, reason: "the line isn't UTF-8" }
