import ./test_maps { at_second, fork, place, route }

const settings = Settings { warning_distance: 800, lifetime: 60s }

// The ice is on the trunk road, 700 m from the fork at B.
fn seen_at(second: Int) -> Observation {
  warnings.observe(
    Patch { number: 0, place: place(fork(), "BA", 700) },
    :warning,
    at_second(second),
  )
}

fn warned_driver(letters: Str) -> Driver {
  var driver = Driver(route(fork(), letters))
  _ = driver.hear(settings, at_second(0), seen_at(0))
  driver
}

fn Driver.distances(edit self, travelled: Size, second: Int = 1) -> List<Int> {
  @check(fork(), settings, at_second(second), travelled).map(alert => alert.distance)
}

test "a driver who hears early is alerted at the set distance, and only once" {
  var driver = warned_driver("CBA")
  expect driver.next_check(fork(), settings, at_second(1), 0) == 900
  expect driver.distances(899) == []
  expect driver.distances(900) == [800]
  expect driver.distances(901) == []
  expect driver.next_check(fork(), settings, at_second(1), 900) is none
}

test "a newer observation of the same ice doesn't alert again" {
  var driver = warned_driver("CBA")
  expect driver.distances(900) == [800]
  expect driver.hear(settings, at_second(70), seen_at(65))
  expect driver.distances(1000, second: 70) == []
}

test "ice that's under the wheels or behind them raises no alert" {
  var driver = warned_driver("CBA")
  expect driver.distances(1700) == [] and driver.distances(1701) == []
  expect driver.distances(1699) == [1]
}

test "a driver who turns off before the ice isn't alerted" {
  var driver = warned_driver("CBD")
  expect driver.distances(each(0, 900, 1000, 2000)) == []
}

test "a detour counts at its full length" {
  var driver = warned_driver("CBDBA")
  expect driver.distances(1000) == []
  expect driver.distances(2900) == [800]
}

test "a driver who comes back is alerted again" {
  var driver = warned_driver("BAB")
  expect driver.distances(0) == [700]
  expect driver.next_check(fork(), settings, at_second(1), 0) == 500
  expect driver.distances(500) == [800]
}

test "a repeat doesn't keep a warning alive, but a new observation does" {
  var driver = warned_driver("CBA")
  expect not driver.hear(settings, at_second(59), seen_at(0))
  expect driver.distances(1000, second: 60) == []
  expect driver.hear(settings, at_second(61), seen_at(30))
  expect not driver.hear(settings, at_second(61), seen_at(20))
  expect driver.distances(1100, second: 89) == [600]
}

test "a warning from the future can't displace a true one" {
  var driver = warned_driver("CBA")
  expect not driver.hear(settings, at_second(1), seen_at(1_000_000))
  expect driver.distances(900) == [800]
}

fn clear_at(second: Int, number: Size = 0) -> Observation {
  warnings.observe(Patch { ..seen_at(second).patch, number }, :all_clear, at_second(second))
}

fn Driver.lifted(edit self, travelled: Size, second: Int = 1) -> List<Int> {
  @lift(fork(), settings, at_second(second), travelled).map(lifted => lifted.distance)
}

test "a driver who holds an all-clear isn't alerted, even if the older warning comes again" {
  var driver = warned_driver("CBA")
  expect driver.hear(settings, at_second(1), clear_at(1))
  expect not driver.hear(settings, at_second(1), seen_at(0))
  expect driver.lifted(900) == [] and driver.distances(900) == []
}

// The route crosses the ice after 700 m and 1,300 m.
test "an all-clear lifts each alert that's still ahead, once" {
  (travelled, left) = each((699, "[1, 601]"), (700, "[600]"), (1300, "[]"))
  var driver = warned_driver("BAB")
  expect driver.distances(600) == [100, 700]
  expect driver.hear(settings, at_second(1), clear_at(1))
  expect "{driver.lifted(travelled)}" == left
  expect driver.lifted(travelled) == []
}

test "after a lifting, a newer warning alerts again" {
  var driver = warned_driver("CBA")
  expect driver.distances(900) == [800]
  expect driver.hear(settings, at_second(1), clear_at(1)) and driver.lifted(1000) == [700]
  expect driver.hear(settings, at_second(2), seen_at(each(1, 2)))
  expect driver.distances(1100, second: 2) == [600]
}

test "an all-clear that's overridden before the vehicle checks leaves the alert standing" {
  var driver = warned_driver("CBA")
  expect driver.distances(900) == [800]
  expect driver.hear(settings, at_second(1), clear_at(1))
  expect driver.hear(settings, at_second(1), seen_at(1))
  expect driver.lifted(1000) == [] and driver.distances(1000) == []
}

test "an all-clear lifts nothing if it's no later than the warning, expired or of another patch" {
  (all_clear, second) = each((clear_at(0), 1), (clear_at(1), 61), (clear_at(1, number: 1), 1))
  var driver = warned_driver("CBA")
  expect driver.distances(900) == [800]
  _ = driver.hear(settings, at_second(second), all_clear)
  expect driver.lifted(1000, second) == []
}

const brief = Settings { ..settings, clear_lifetime: 10s }

test "an all-clear that expires sooner lifts an alert until that very instant" {
  (now, count) = each((at_second(11) - 1us, 1), (at_second(11), 0))
  var driver = warned_driver("CBA")
  expect driver.distances(900) == [800]
  _ = driver.hear(brief, each(at_second(1), now), clear_at(1))
  expect driver.lift(fork(), brief, now, 1000).size == count
}

test "once that all-clear has expired, only a newer warning alerts, and for its whole lifetime" {
  var driver = warned_driver("CBA")
  expect driver.hear(brief, at_second(1), clear_at(1))
  expect not driver.hear(brief, at_second(20), seen_at(0))
  expect driver.check(fork(), brief, at_second(20), 900).is_empty()

  (second, count) = each((61, 1), (62, 0))
  expect driver.hear(brief, at_second(20), seen_at(2))
  expect driver.check(fork(), brief, at_second(second), 900).size == count
}
