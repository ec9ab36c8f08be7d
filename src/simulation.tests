import ./test_runs { run_of }
import ./test_scenarios { gap, straight, units_at }

test "a nearer relay steps in for one that missed the warning" {
  expect run_of(straight, units_at([100, 200, 300]) + "outage u300 from 0 to 1").senders()
    == "sensor u200"
}

test "a report that nobody heard gets through in the next round" {
  expect run_of(straight, units_at([100, 200]) + "repeat-every 3\noutage sensor from 0 to 1")
      .senders()
    == "sensor sensor u200"
}

// The car hears the report at 136 s, and is 200 m from the ice at 140 s.
test "a report comes before whatever else is due at that instant" {
  near = gap.replace("within 1000", "within 200").replace("at 0", "at 136")
  seen = run_of(near, "report dip by sensor at 140").entries.filter_map(entry => {
    if entry.event is :alerted(alert) {
      (entry.at.seconds(), alert.observation.observed_at.seconds())
    } else {
      none
    }
  })

  expect seen == [(140, 140)]
}

test "with every message lost, nobody is alerted" {
  expect run_of(gap, "truck gritter leaves 0 speed 36 via W E\nradio-loss 100").alerts() == ""
}

test "the seed decides what's lost" {
  lossy = "truck gritter leaves 0 speed 36 via W E\nradio-loss 50"
  expect run_of(gap, lossy, seed: 1).entries == run_of(gap, lossy, seed: 1).entries
  expect run_of(gap, lossy, seed: 1).entries != run_of(gap, lossy, seed: 2).entries
}

test "at one instant, ice is reported first, and only those who missed that give the all-clear" {
  clears = "clear dip by u2000 at 0\nclear dip by u1500 at 0\nclear dip by u100 at 0\nreport"
  expect run_of(straight.replace("report", units_at([100, 1500, 2000]) + clears)).senders()
    == "sensor u2000 u1500 u100"
}
