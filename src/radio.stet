// The simulated radio. A message arrives at once, or not at all.
import random

pub type Percent = Int where 0 <= it <= 100

// A time when every message to or from a node is lost. Its radio works again at `until`.
pub data Outage { from: Moment, until: Moment }

pub fn is_down(outages: [Outage], now: Moment) -> Bool {
  outages.any(outage => outage.from <= now < outage.until)
}

// Draws whether one receiver misses one message.
pub fn loses(loss: Percent, edit noise: random.Rng) -> Bool { noise.below(100) < loss }

test "an outage includes its start but not its end" {
  start = Moment.epoch()
  outages = [Outage { from: start + 1s, until: start + 2s }]
  expect [999ms, 1s, 1999ms, 2s].map(time => is_down(outages, start + time))
    == [false, true, true, false]
}

fn losses_in_10_000(loss: Percent) -> Int {
  var noise = random.new(1)
  List.filled_by(10_000, _ => loses(loss, edit noise)).count(is_lost => is_lost)
}

test "the set share of messages is lost" {
  expect losses_in_10_000(0) == 0 and losses_in_10_000(100) == 10_000
  expect 2850 < losses_in_10_000(30) < 3150
}
