import ./test_maps { at_second, fork, junction, place, route }
import ./geometry

test "a route can't go the wrong way along a one-way street" {
  map = fork("A-B C>B")
  expect route(map, "CBA").length() == 2000
  expect Route.through(map, "ABC".bytes.map(letter => junction(map, letter))) fails NoRoad {
    position: 1,
  }
}

test "a distance along a route is a place on one of its roads" {
  map = fork()
  expect route(map, "CBA").place_at(0) == place(map, "CB", 0)
  expect route(map, "CBA").place_at(1000) == place(map, "CB", 1000)
  expect route(map, "CBA").place_at(1001) == place(map, "BA", 1)
  expect route(map, "CBA").place_at(2000) == place(map, "BA", 1000)
}

test "a route crosses a spot in either direction, and a junction once each time" {
  map = fork()
  expect route(map, "CBABD").crossings(map, place(map, "AB", 300)) == [1700, 2300]
  expect route(map, "CBD").crossings(map, place(map, "AB", 300)) == []
  expect route(map, "CBDB").crossings(map, place(map, "AB", 1000)) == [1000, 3000]
  expect route(map, "BCB").crossings(map, place(map, "BC", 0)) == [0, 2000]
}

test "a vehicle is on the road from its departure to its arrival" {
  trip = Trip { route: route(fork(), "AB"), departure: at_second(10), speed: 72 }
  expect trip.travelled_at(at_second(10) - 1us) is none
  expect trip.travelled_at(at_second(10)) == 0
  expect trip.travelled_at(at_second(35)) == 500
  expect trip.travelled_at(at_second(60)) == 1000
  expect trip.travelled_at(at_second(60) + 1us) is none
}

test "a vehicle reaches each metre just when it's said to" (speed: Speed, metres: u16) {
  travelled = Int(metres) % 2000 + 1
  trip = Trip { route: route(fork(), "ABC"), departure: at_second(7), speed }
  expect trip.travelled_at(trip.time_at(travelled)) == travelled
  expect trip.travelled_at(trip.time_at(travelled) - 1us) == travelled - 1
}

type Step = Int where -40 <= it <= 40
type Steps = List<(Step, Step)> where 1 <= it.size <= 20

test "no drive is shorter than the straight line, and no street is a metre too long" (
  steps: Steps,
) {
  var map = RoadMap(), x = 0, y = 0
  var stops: List<JunctionId> = [map.add_junction(geometry.Point { x, y })]
  for (across, along) in steps {
    if (across, along) == (0, 0) { continue }
    x += across
    y += along
    stops.push(map.add_junction(geometry.Point { x, y }))
    last_two = stops.last_items(2)
    map.add_street(last_two[0], last_two[1], :one_way)
    expect (Route.through(map, last_two).length() - 1).pow(2) < across * across + along * along
    expect Route.through(map, stops).length().pow(2) >= x * x + y * y
  }
}
