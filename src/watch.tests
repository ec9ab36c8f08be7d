import ./roads { Metres }
import ./test_maps { at_second, fork, place }
import ./warnings { Patch }

const settings = Settings { warning_distance: 1000, round_length: 5s }

// A relay that has just heard of ice on the trunk road, 200 m from the fork at B.
fn contending_at(ends: Str, offset: Metres, map: RoadMap = fork()) -> Watch {
  warning = warnings.observe(Patch { number: 0, place: place(map, "BA", 200) }, at_second(0))
  var watch = Watch(map, settings, at_second(1), warning)
  watch.contend(map, settings, at_second(1), place(map, ends, offset))
  watch
}

fn Watch.is_silenced_from(edit self, ends: Str, offset: Metres) -> Bool {
  @hear_repeat(fork(), settings, at_second(1), place(fork(), ends, offset))
}

fn Watch.repeats_at(edit self, now: Moment, ends: Str, offset: Metres) -> Bool {
  @wake(fork(), settings, now, place(fork(), ends, offset))
}

test "the farthest relay is due first, whichever way it faces" {
  expect contending_at("CB", 200).next_wake() == at_second(1) + 100us
  expect contending_at("BC", 799).next_wake() == at_second(1) + 200us
  expect contending_at("CB", 900).next_wake() == at_second(1) + 70100us
}

test "a relay is silenced from as far back or farther, but not from nearer the ice" {
  var watch = contending_at("CB", 700)
  expect not watch.is_silenced_from("CB", 701)
  expect not watch.is_silenced_from("BA", 100)
  expect watch.is_silenced_from("CB", each(700, 699, 200))
  expect watch.next_wake() == at_second(5)
}

test "a repeat from another branch, from across the ice or from out of reach silences nobody" {
  var watch = contending_at("CB", 900)
  due = watch.next_wake()
  expect not watch.is_silenced_from("DB", 500)
  expect not watch.is_silenced_from("AB", 100)
  expect not watch.is_silenced_from("CB", 199)
  expect watch.repeats_at(due, "CB", 900)
}

test "a relay on the trunk still repeats for the branch that wasn't served" {
  var watch = contending_at("BA", 50)
  due = watch.next_wake()
  expect not watch.is_silenced_from("CB", 900)
  expect not watch.is_silenced_from("CB", 800)
  expect watch.repeats_at(due, "BA", 50)
}

test "a relay on the trunk is silent once both branches and the other side of the ice are served" {
  var watch = contending_at("BA", 50)
  due = watch.next_wake()
  expect not watch.is_silenced_from("CB", 900) and not watch.is_silenced_from("DB", 900)
  expect watch.is_silenced_from("AB", 700)
  expect not watch.repeats_at(due, "BA", 50)
}

test "across the ice, the relay that's nearest to it is the farthest back" {
  var watch = contending_at("BA", 50)
  expect not watch.is_silenced_from("CB", 900) and not watch.is_silenced_from("DB", 900)
  expect watch.next_wake() == at_second(1) + 115100us
  expect not watch.is_silenced_from("BA", 49) and watch.is_silenced_from("BA", 51)
}

// The street from C to D is 1,200 m long, and so is the drive to the ice from each of its ends.
test "a relay that can reach the ice both ways round goes by the shorter" {
  (map, far) = (fork("A-B B-C B-D C-D"), Settings { warning_distance: 3000 })
  warning = warnings.observe(Patch { number: 0, place: place(map, "BA", 200) }, at_second(0))
  var watch = Watch(map, far, at_second(0), warning)
  watch.contend(map, far, at_second(0), place(map, "CD", 100))
  expect watch.duties.map(duty => duty.distance) == [1300]
  expect watch.next_wake() == at_second(0) + 170100us
}

test "a relay on a road that doesn't lead to the ice has no duty" {
  expect contending_at("BD", 100, fork("A-B C>B B>D")).duties == []
}

test "a relay repeats once a round, from wherever it is by then" {
  var watch = contending_at("BC", 100)
  due = watch.next_wake()
  expect not watch.repeats_at(due - 1us, "BC", 100)
  expect watch.repeats_at(due, "BC", 100) and not watch.repeats_at(due, "BC", 100)

  expect watch.next_wake() == at_second(5) and not watch.repeats_at(at_second(5), "BC", 800)
  expect watch.repeats_at(at_second(5) + 100us, "BC", 800)

  expect not watch.repeats_at(at_second(10), "BC", 801)
  expect watch.next_wake() == at_second(15)
}

test "a wait that's longer than a round isn't cut short by the next one" {
  far = Settings { warning_distance: 100_000, round_length: 5s }
  spot = place(fork(), "BA", 200)
  var watch = Watch(
    fork(),
    far,
    at_second(0),
    warnings.observe(Patch { number: 0, place: spot }, at_second(0)),
  )
  watch.contend(fork(), far, at_second(0), spot)
  expect not watch.wake(fork(), far, at_second(5), spot)
  expect watch.wake(fork(), far, at_second(10) + 100us, spot)
  expect watch.next_wake() == at_second(15)
}
