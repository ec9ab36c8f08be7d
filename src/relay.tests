import ./geometry { Metres }
import ./test_maps { at_second, fork, place }

const settings = Settings { warning_distance: 1000, lifetime: 20s, round_length: 5s }

// The relay is on a branch, 500 m from the ice.
fn here() -> Place { place(fork(), "CB", 700) }

fn seen_at(second: Int, number: Size = 0) -> Observation {
  warnings.observe(Patch { number, place: place(fork(), "BA", 200) }, :warning, at_second(second))
}

fn clear_at(second: Int) -> Observation {
  warnings.observe(seen_at(second).patch, :all_clear, at_second(second))
}

fn Relay.hears(
  edit self,
  second: Int,
  observation: Observation,
  from_offset: Metres = 900,
  rules: Settings = settings,
) -> Bool {
  message = Message { observation, sender: place(fork(), "CB", from_offset) }
  @hear(fork(), rules, at_second(second), here(), message)
}

// Leaves the relay alone until it has nothing to do, and returns what it sent in which second.
fn Relay.run_out(edit self, rules: Settings = settings) -> List<(Int, Observation)> {
  var sent = List<(Int, Observation)>()
  while @next_wake() is some(now) {
    for message in @wake(fork(), rules, now, here()) {
      expect message.sender == here()
      sent.push((now.seconds(), message.observation))
    }
  }

  sent
}

test "a warning is repeated unchanged until its observation is too old" {
  var relay = Relay(:unit)
  expect not relay.hears(12, seen_at(1))
  expect relay.run_out() == [(12, seen_at(1)), (16, seen_at(1))]
}

test "a late repeat doesn't bring an expired warning back" {
  var relay = Relay(:unit)
  expect not relay.hears(21, seen_at(1))
  expect relay.run_out() == []
}

test "a reporter sends at once, and then joins the rounds" {
  var relay = Relay(:unit)
  expect relay.report(fork(), settings, here(), seen_at(1))
    == Message { observation: seen_at(1), sender: here() }
  expect relay.run_out() == [(6, seen_at(1)), (11, seen_at(1)), (16, seen_at(1))]
}

test "a relay that first hears from farther back waits for the next round" {
  var relay = Relay(:unit)
  expect relay.hears(12, seen_at(1), from_offset: 500)
  expect relay.run_out() == [(16, seen_at(1))]
}

test "a newer observation replaces an older one, which can no longer silence the relay" {
  var relay = Relay(:unit)
  expect not relay.hears(19, seen_at(1)) and not relay.hears(19, seen_at(2))
  expect not relay.hears(19, seen_at(1), from_offset: 500)
  expect relay.run_out() == [(19, seen_at(2))]
}

// The older observation expires at 21 s, and the relay waits for 50.1 ms.
test "a newer observation takes over the turn of an older one, unless that has expired" {
  (heard_at, due) = each((20_999ms, 21_040_100us), (21s, 21_050_100us))
  var relay = Relay(:unit)
  for (at, observation) in [(20_990ms, seen_at(1)), (heard_at, seen_at(20))] {
    message = Message { observation, sender: place(fork(), "CB", 900) }
    expect not relay.hear(fork(), settings, Moment.epoch() + at, here(), message)
  }

  expect relay.next_wake() == Moment.epoch() + due
  expect relay.run_out()[0] == (21, seen_at(20))
}

test "a repeat about one patch doesn't silence the relay about another" {
  var relay = Relay(:unit)
  expect not relay.hears(19, seen_at(1, number: 0)) and not relay.hears(19, seen_at(1, number: 1))
  expect relay.hears(19, seen_at(1, number: 0), from_offset: 500)
  expect relay.run_out() == [(19, seen_at(1, number: 1))]
}

// The truck is 1,100 m from the ice by road when it first hears of it, and waits for 100.1 ms.
test "a newer observation takes over a turn from no approach, wherever the truck is by then" {
  var relay = Relay(:truck)
  for (at, observation, offset) in [
    (19s, seen_at(1), 100),
    (19_050ms, seen_at(2), each(100, 700)),
  ] {
    message = Message { observation, sender: place(fork(), "CB", 500) }
    expect not relay.hear(
      fork(),
      settings,
      Moment.epoch() + at,
      place(fork(), "CB", offset),
      message,
    )
  }

  expect relay.next_wake() == at_second(19) + 100_100us
  expect relay.run_out() == [(19, seen_at(2))]
}

test "an all-clear replaces an older warning, which is never repeated again" {
  var relay = Relay(:unit)
  expect not relay.hears(12, seen_at(1)) and not relay.hears(12, clear_at(3))
  expect not relay.hears(12, seen_at(each(1, 2)), from_offset: each(500, 900))
  expect relay.run_out() == [(12, clear_at(3)), (13, clear_at(3)), (18, clear_at(3))]

  // The all-clear has now expired, and is all that the relay remembers.
  expect relay.watches.is_empty() and relay.expired.values() == [clear_at(3)]
  expect not relay.hears(23, seen_at(2))
  expect relay.run_out() == []
}

test "a warning replaces an all-clear from the same instant, which can't silence the relay" {
  var relay = Relay(:unit)
  expect not relay.hears(19, clear_at(1)) and not relay.hears(19, seen_at(1))
  expect not relay.hears(19, clear_at(1), from_offset: 500)
  expect relay.run_out() == [(19, seen_at(1))]
}

test "a relay that holds a warning from this instant makes no all-clear, and keeps its turn" {
  var relay = Relay(:unit)
  expect not relay.hears(1, seen_at(1))
  expect relay.report(fork(), settings, here(), clear_at(1)) is none
  expect relay.run_out()[0] == (1, seen_at(1))
}

test "neither an earlier warning nor another all-clear keeps a relay from making its own" {
  var relay = Relay(:unit)
  expect not relay.hears(1, each(seen_at(0), clear_at(1)))
  expect relay.report(fork(), settings, here(), clear_at(1))
    == Message { observation: clear_at(1), sender: here() }
  expect relay.run_out() == [(6, clear_at(1)), (11, clear_at(1)), (16, clear_at(1))]
}

const brief = Settings { ..settings, clear_lifetime: 6s }

test "an all-clear that expires sooner has no round from then on, and leaves nothing to wake for" {
  var relay = Relay(:unit)
  _ = relay.report(fork(), brief, here(), clear_at(1))
  expect relay.run_out(brief) == [(6, clear_at(1))]
  expect relay.watches.is_empty()
}

test "an all-clear that has expired still keeps out the older warnings, but no newer one" {
  var relay = Relay(:unit)
  expect not relay.hears(4, clear_at(3), rules: brief)
  expect relay.run_out(brief) == [(4, clear_at(3)), (8, clear_at(3))]

  expect not relay.hears(14, each(seen_at(2), clear_at(3)), each(500, 900), brief)
  expect relay.next_wake() is none

  expect not relay.hears(14, seen_at(3), rules: brief)
  expect relay.run_out(brief) == [(14, seen_at(3)), (18, seen_at(3))]
}

test "an all-clear that's first heard once it has expired withdraws nothing" {
  var relay = Relay(:unit)
  expect not relay.hears(12, seen_at(1), rules: brief)
  expect not relay.hears(12, clear_at(6), each(500, 900), brief)
  expect relay.run_out(brief) == [(12, seen_at(1)), (16, seen_at(1))]
}
