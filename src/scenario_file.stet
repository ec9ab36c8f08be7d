// Reads a scenario from its text, which README.md describes.
import ./geometry { Point }
import ./radio { Outage }
import ./roads { JunctionId, Place, Traffic }
import ./routes { Route, Trip }
import ./scenario { Body, Ice, Node, NodeId, Report, Scenario }
import ./warnings { Kind, Patch }

pub data BadLine { number: Size, reason: Text }

type Mistake { reason: Text }

const max_metres = 1_000_000_000
const max_seconds = 1_000_000_000

// How each kind of line is written, for the message about one that isn't.
const forms = [
  "warn-within METRES",
  "expire-after SECONDS",
  "clear-expire-after SECONDS",
  "repeat-every SECONDS",
  "radio-range METRES",
  "radio-loss PERCENT",
  "carry-within METRES",
  "junction NAME X Y",
  "road FROM TO [METRES]",
  "one-way FROM TO [METRES]",
  "unit NAME on FROM TO METRES",
  "truck NAME leaves SECONDS speed KMH via JUNCTION JUNCTION...",
  "car NAME leaves SECONDS speed KMH via JUNCTION JUNCTION...",
  "ice NAME on FROM TO METRES",
  "report ICE by NODE [at SECONDS]",
  "clear ICE by NODE [at SECONDS]",
  "outage NODE from SECONDS to SECONDS",
]

// The names that have been declared for one kind of thing.
type Names<T> { kind: Text, values: Map<Text, T> = Map() }

fn Names.declare<T: Plain>(edit self, name: Str, value: T) {
  if @values.has(name) {
    fail Mistake { reason: "there's already {@kind} named {name}" }
  }

  @values[name] = value
}

fn Names.find<T: Plain>(self, name: Str) -> T {
  @values.get(name) else fail Mistake { reason: "no line above declares {@kind} named {name}" }
}

type Reader {
  scenario: Scenario = Scenario {},
  junctions: Names<JunctionId> = Names { kind: "a junction" },
  nodes: Names<NodeId> = Names { kind: "a node" },
  patches: Names<Patch> = Names { kind: "ice" },
  settings_given: Set<Text> = Set(),
}

pub fn parse(file: [u8]) -> Scenario {
  var reader = Reader {}
  for index, bytes in (file.strip_prefix("\u{feff}") else file).split('\n').list() {
    line = bytes.utf8() else fail BadLine { number: index + 1, reason: "the line isn't UTF-8" }
    words = line.cut('#').0.words().list()
    if words.is_empty() { continue }
    reader.read_line(words) catch mistake {
      fail BadLine { number: index + 1, reason: mistake.reason }
    }
  }

  take reader.scenario
}

fn Reader.read_line(edit self, words: [Str]) {
  match words {
    ["warn-within", metres] =>
      @scenario.settings.warning_distance = @setting(words[0], metres, 1, max_metres)
    ["expire-after", seconds] =>
      @scenario.settings.lifetime = @setting(words[0], seconds, 1, max_seconds) * 1s
    ["clear-expire-after", seconds] =>
      @scenario.settings.clear_lifetime = @setting(words[0], seconds, 1, max_seconds) * 1s
    ["repeat-every", seconds] =>
      @scenario.settings.round_length = @setting(words[0], seconds, 1, max_seconds) * 1s
    ["radio-range", metres] =>
      @scenario.settings.radio_range = @setting(words[0], metres, 1, max_metres)
    ["radio-loss", percent] => @scenario.radio_loss = @setting(words[0], percent, 0, 100)
    ["carry-within", metres] =>
      @scenario.settings.carry_distance = @setting(words[0], metres, 0, max_metres)
    ["junction", name, x, y] => {
      point = Point { x: coordinate(x), y: coordinate(y) }
      @junctions.declare(name, @scenario.map.add_junction(point))
    }
    ["road", from, to] => @add_street(from, to, :two_way, none)
    ["road", from, to, length] => @add_street(from, to, :two_way, length)
    ["one-way", from, to] => @add_street(from, to, :one_way, none)
    ["one-way", from, to, length] => @add_street(from, to, :one_way, length)
    ["unit", name, "on", from, to, offset] => @add_node(name, :unit(@place(from, to, offset)))
    ["truck", name, "leaves", departure, "speed", speed, "via", _, _, ..] =>
      @add_node(name, :truck(@trip(departure, speed, words[7..])))
    ["car", name, "leaves", departure, "speed", speed, "via", _, _, ..] =>
      @add_node(name, :car(@trip(departure, speed, words[7..])))
    ["ice", name, "on", from, to, offset] => {
      patch = Patch { number: @scenario.ice.size, place: @place(from, to, offset) }
      @patches.declare(name, patch)
      @scenario.ice.push(Ice { name, patch })
    }
    ["report", ice, "by", reporter] => @add_report(:warning, ice, reporter, none)
    ["report", ice, "by", reporter, "at", at] => @add_report(:warning, ice, reporter, moment(at))
    ["clear", ice, "by", reporter] => @add_report(:all_clear, ice, reporter, none)
    ["clear", ice, "by", reporter, "at", at] => @add_report(:all_clear, ice, reporter, moment(at))
    ["outage", node, "from", from, "to", until] => {
      outage = Outage { from: moment(from), until: moment(until) }
      if outage.until <= outage.from {
        fail Mistake { reason: "an outage has to end after it begins" }
      }

      @scenario.nodes[@nodes.find(node)].outages.push(outage)
    }
    else => fail misshapen(words[0])
  }
}

fn misshapen(keyword: Str) -> Mistake {
  form = forms.first_where(form => form.cut(' ').0 == keyword) else {
    keywords = forms.map(form => form.cut(' ').0).join(", ")
    return Mistake { reason: "a line can't begin with {keyword}, only with {keywords}" }
  }

  Mistake { reason: "expected: {form}" }
}

fn number(word: Str, low: Int, high: Int) -> Int {
  if word.to_int() is some(value) and low <= value <= high { return value }
  fail Mistake { reason: "expected a whole number from {low} to {high}, but found {word}" }
}

fn coordinate(word: Str) -> geometry.Coordinate { number(word, -100_000_000, 100_000_000) }

fn moment(word: Str) -> Moment { Moment.from_seconds(number(word, 0, max_seconds)) }

fn Reader.setting(edit self, keyword: Str, word: Str, low: Int, high: Int) -> Int {
  if @settings_given.has(keyword) { fail Mistake { reason: "{keyword} is already set" } }
  @settings_given.add(keyword)
  number(word, low, high)
}

fn Reader.add_street(edit self, from: Str, to: Str, traffic: Traffic, length: Str?) {
  metres: geometry.Length? = if length is some(word) { number(word, 1, max_metres) } else { none }
  @scenario.map.add_street(
    @junctions.find(from),
    @junctions.find(to),
    traffic,
    metres,
  ) catch roads.RoadError(e) {
    fail Mistake { reason: e.message }
  }
}

fn no_road(from: Str, to: Str) -> Mistake {
  Mistake { reason: "no road leads from {from} to {to}" }
}

fn Reader.place(self, from: Str, to: Str, offset: Str) -> Place {
  road = @scenario.map.road_between(@junctions.find(from), @junctions.find(to))
    else fail no_road(from, to)
  Place { road, offset: number(offset, 0, @scenario.map.roads[road].length) }
}

fn Reader.trip(self, departure: Str, speed: Str, stops: [Str]) -> Trip {
  junctions = stops.map(name => @junctions.find(name))
  route = Route.through(@scenario.map, junctions) catch e {
    fail match e {
      routes.NoRoad(gap) => no_road(stops[gap.position], stops[gap.position + 1])
      routes.TooLong(_) => Mistake { reason: "a route can be at most {routes.max_length} m long" }
    }
  }

  Trip { route, departure: moment(departure), speed: number(speed, 1, 1000) }
}

fn Reader.add_node(edit self, name: Str, take body: Body) {
  @scenario.nodes.push(Node { name, body })
  @nodes.declare(name, NodeId.at(@scenario.nodes, @scenario.nodes.size - 1))
}

// With no time given, a truck reports ice on its first crossing, and the all-clear on its last.
fn Reader.add_report(edit self, kind: Kind, ice: Str, name: Str, given_time: Moment?) {
  (patch, reporter) = (@patches.find(ice), @nodes.find(name))
  node = @scenario.nodes[reporter]
  at = match node.body {
    :car(_) => fail Mistake { reason: "{name} is a car, and only trucks and units report" }
    :unit(_) => given_time else fail Mistake { reason: "a unit's report needs a time: at SECONDS" }
    :truck(trip) => given_time else {
      crossings = trip.route.crossings(@scenario.map, patch.place)
      along = match kind {
        :warning => crossings.first()
        :all_clear => crossings.last()
      }

      trip.time_at(along else fail Mistake { reason: "{name} never drives over {ice}" })
    }
  }

  if node.place_at(at) is none {
    fail Mistake { reason: "{name} isn't on the road at that time" }
  }

  @scenario.reports.push(Report { patch, kind, reporter, at })
}
