import server/scenarios
import ./test_command { expect_output }
import ./test_maps { fork, junction, place, road }

test "a one-way street can only be driven one way" {
  map = fork("A>B B-C")
  expect map.road_between(junction(map, 'A'), junction(map, 'B')) is not none
  expect map.road_between(junction(map, 'B'), junction(map, 'A')) is none
  expect map.roads[road(map, "AB")].opposite is none
  expect map.roads[road(map, "BC")].opposite == road(map, "CB")
  expect map.roads[road(map, "CB")].opposite == road(map, "BC")
}

test "a street is straight unless it's given a length" {
  var map = fork("B-C")
  map.add_street(junction(map, 'A'), junction(map, 'B'), :two_way, 4000)
  expect map.roads[road(map, "BC")].length == 1000
  (ends, offset, x, y) = each(("BC", 500, 1400, 300), ("AB", 1000, 250, 0))
  expect geometry.line_is_at_most(0, map.point_at(place(map, ends, offset)), ExactPoint {
    x,
    y,
    parts: 1,
  })
}

test "impossible streets are refused" {
  var map = fork("A>B")
  (a, b, c) = (junction(map, 'A'), junction(map, 'B'), junction(map, 'C'))
  also_at_a = map.add_junction(Point { x: 0, y: 0 })
  expect map.add_street(a, a, :two_way, 10) fails :same_junction
  expect map.add_street(a, b, :two_way) fails :already_joined
  expect map.add_street(b, a, :one_way) fails :already_joined
  expect map.add_street(b, c, :two_way, 999) fails :too_short
  expect map.add_street(a, also_at_a, :two_way) fails :too_short
}

test "a spot covers both directions of a street, and every road at a junction" {
  map = fork("A-B C>B B>D")
  expect map.lanes_at(place(map, "AB", 300)) == [place(map, "AB", 300), place(map, "BA", 700)]
  expect map.lanes_at(place(map, "CB", 300)) == [place(map, "CB", 300)]
  expect map.lanes_at(place(map, each("BA", "BD"), 0))
    == [place(map, "AB", 1000), place(map, "CB", 1000), place(map, "BA", 0), place(map, "BD", 0)]
}

test "the lanes of a spot are at the same point" {
  map = fork()
  spot = place(map, each("BC", "DB"), each(0, 1, 333, 999, 1000))
  expect map.lanes_at(spot)
    .all(lane => geometry.line_is_at_most(0, map.point_at(lane), map.point_at(spot)))
}

// Each of the 52 streets is 19.85 m in a straight line, so Ann starts 1,032 m from the ice.
test "a road in many short pieces is no shorter than the straight line" with scenarios {
  var text = "radio-range 2000\njunction j0 0 0\n", route = "j0"
  for i in 1..=52 {
    text.add("junction j{i} {13 * i} {15 * i}\nroad j{i - 1} j{i}\n")
    route = "j{i} {route}"
  }

  text.add("""
    ice black on j0 j1 0
    unit sensor on j0 j1 0
    report black by sensor at 0
    car ann leaves 0 speed 72 via {route}
    """)
  expect_output(text, """
    driver  ice    reached at  warning distance  notice  report's age
    ann     black      52.0 s            1000 m  50.0 s         2.0 s
    Warned before 1 of 1 crossing of reported ice.

    relay   reports  repeats  carried  silenced
    sensor        1      119        0         0
    Used 120 transmissions. Receptions: 11 heard, 0 lost.

    """)
}
