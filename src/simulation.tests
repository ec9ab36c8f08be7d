// The order of events within one instant.
import ./test_runs { run_of }
import ./test_scenarios { gap, straight, units_at }

// The car hears the report at 136 s, and is 200 m from the ice at 140 s.
test "a report comes before whatever else is due at that instant" {
  near = gap.replace("within 1000", "within 200").replace("at 0", "at 136")
  seen = run_of(near, "report dip by sensor at 140").entries.filter_map(entry => {
    if entry.event is :alerted(alert) {
      (entry.at.seconds(), alert.observation.observed_at.seconds())
    } else {
      none
    }
  })

  expect seen == [(140, 140)]
}

test "at one instant, ice is reported first, and only those who missed that give the all-clear" {
  clears = "clear dip by u2000 at 0\nclear dip by u1500 at 0\nclear dip by u100 at 0\nreport"
  expect run_of(straight.replace("report", units_at([100, 1500, 2000]) + clears)).senders()
    == "sensor u2000 u1500 u100"
}
