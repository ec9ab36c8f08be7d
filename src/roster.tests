import ./scenario_file

// Each car takes 5 s, so they come and go on whole seconds, and several often do so together.
type Second = Int where 0 <= it <= 20
type Seconds = List<Second> where it.size <= 12

test "the roster has just the nodes that are on the road, in their order" (
  departures: Seconds,
  checks: Seconds,
) {
  var text = "junction A 0 0\njunction B 100 0\nroad A B\n"
  for index, second in departures {
    text.add("car c{index} leaves {second} speed 72 via A B\nunit u{index} on A B 0\n")
  }

  given = scenario_file.parse(text)
  var roster = Roster(given)
  for now in checks
      .flat_map(second => [second * 1s - 1us, second * 1s, second * 1s + 1us])
      .sorted() {
    var expected = List<Text>()
    for index, second in departures {
      if 0s <= now - second * 1s <= 5s { expected.push("c{index}") }
      expected.push("u{index}")
    }

    roster.advance(given, Moment.epoch() + now)
    expect roster.present.map(id => given.nodes[id].name) == expected
  }
}

test "a node is near if its road comes within range, up to the very edge" {
  (x, y) = each((400, 0), (-400, 0), (0, 400), (0, -400))
  given = scenario_file.parse("""
    junction A 0 0
    junction B {x / 4} {y / 4}
    junction C {x} {y}
    junction D {2 * x} {2 * y}
    road A B
    road C D
    unit far on D C 400
    """)
  place = Place { road: RoadId.at(given.map.roads, 0), offset: 100 }
  expect Roster(given).near(given.map, place, 300).size == 1
  expect Roster(given).near(given.map, place, 299).is_empty()
}
