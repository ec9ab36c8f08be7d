import ./test_runs { run_of }
import ./test_scenarios { block, gap, straight, units_at }

test "the farthest receiver of each hop repeats, and nobody beyond the set distance does" {
  expect run_of(straight, units_at([100, 200, 300, 400, 550, 601, 800, 1000, 1100])).senders()
    == "sensor u300 u550 u800 u1000"
}

test "a nearer relay steps in for one that missed the warning" {
  expect run_of(straight, units_at([100, 200, 300]) + "outage u300 from 0 to 1").senders()
    == "sensor u200"
}

test "a report that nobody heard gets through in the next round" {
  expect run_of(straight, units_at([100, 200]) + "repeat-every 3\noutage sensor from 0 to 1")
      .senders()
    == "sensor sensor u200"
}

// With this distance, each unit waits for more than a second.
test "reports that keep coming don't keep the relays from repeating" {
  reports = List.filled_by(20, second => "report dip by sensor at {second + 1}\n").join("")
  run = run_of(straight.replace("within 1000", "within 12000"), units_at([250, 500, 750]) + reports)
  first = run.entries.first_where(entry => run.name(entry) == "u750") else panic("it hears nothing")
  expect first.at - Moment.epoch() == 1175100us + 1150100us
}

test "farthest is by road, and not as the crow flies" {
  winding = """
    junction N 100 50
    road W N 600
    unit in-sight on W N 0
    unit round-the-bend on W N 600
    """
  expect run_of(straight, winding).senders() == "sensor round-the-bend in-sight"
  expect run_of(straight, winding.replace("600", "300")).senders() == "sensor round-the-bend"
}

test "both sides of the ice are served, though their relays hear each other" {
  expect run_of(straight, units_at([50, 150]) + "unit west on W E 0").senders()
    == "sensor u150 west"
}

test "a side that missed the report gets it from across the ice" {
  passing = """
    expire-after 10
    junction W 0 0
    junction E 1400 0
    road W E
    ice dip on W E 1000
    unit west on W E 800
    unit east-1 on W E 1050
    unit east-2 on W E 1100
    unit east-3 on W E 1300
    truck gritter leaves 0 speed 360 via W E
    report dip by gritter
    outage west from 0 to 11
    """
  expect run_of(passing).senders() == "gritter east-3 east-3 east-1 west"
}

// The two branches part slowly, so each one's relays hear the other's.
const fork = """
  warn-within 600
  expire-after 5
  junction W 0 0
  junction F 100 0
  junction L 900 60
  junction R 900 -60
  road W F
  road F L
  road F R
  ice dip on W F 0
  unit sensor on W F 0
  report dip by sensor at 0
  unit left on F L 190
  """

test "a repeat on one branch doesn't silence the relay on the other" {
  expect run_of(fork, "unit right on F R 150\nunit trunk on W F 90").senders()
    == "sensor left right"
}

test "the trunk repeats for a branch whose relay only it can reach" {
  wide = fork.replace("R 900 -60", "R 100 -900")
  expect run_of(wide, "unit right on F R 290\nunit trunk on F R 0").senders()
    == "sensor left trunk right"
}

test "a street that joins two branches doesn't let one silence the other" {
  run = run_of(block, """
    unit far on F C 240
    unit near on {each("F D 49", "F D 50", "D C 20")}
    car ann leaves 0 speed 50 via C F W
    """)
  expect run.senders().starts_with("sensor far near") and run.alerts() == "ann 549"
}

test "a truck that drives away from the ice carries, even if its street leads back round" {
  run = run_of(block, "truck gritter leaves 0 speed 50 via D C")
  expect run.entries.count(entry => entry.event is :sent(_, :carry)) == 1
}

// When it hears the report, a truck from L is 1 m short of the fork. It's past it before the unit
// on that branch repeats, and then nobody else can reach the car.
test "a truck that has left a branch isn't silenced for the others by a repeat on it" {
  (goal, distance) = each(("R", 587), ("W", 584))
  turning = """
    warn-within 2000
    expire-after 5
    junction W 0 0
    junction F 300 0
    junction L 300 201
    junction R 300 -490
    one-way F W
    road F L
    road F R
    ice dip on F W 300
    unit sensor on F W 200
    unit left on F L 200
    truck gritter leaves 0 speed 72 via L F {goal}
    car ann leaves 0 speed 72 via R F W
    report dip by sensor at 10
    """
  expect run_of(turning).senders() == "sensor left gritter"
  expect run_of(turning).alerts().ends_with("ann {distance}")
}

test "of trucks that drive toward the ice side by side, only one repeats" {
  convoy = """
    expire-after 5
    junction W 0 0
    junction E 250 0
    one-way E W
    ice dip on E W 250
    unit sensor on E W 250
    truck first leaves 0 speed 72 via E W
    truck second leaves 0 speed 72 via E W
    report dip by sensor at 0
    """
  expect run_of(convoy).senders() == "sensor first"
}

test "an oncoming truck carries the warning over a gap" {
  expect run_of(gap).alerts() == "ann 298"

  carried = run_of(gap, "truck gritter leaves 0 speed 36 via W E")
  expect carried.alerts() == "ann 1000"
  expect carried.entries.all(entry => {
    (entry.event is :sent(_, :carry))
      == (entry.event is :sent(_, _) and carried.name(entry) == "gritter")
  })
}

test "a car doesn't carry it" {
  expect run_of(gap, "car bo leaves 0 speed 36 via W E").alerts() == "ann 298"
}

test "a carried warning expires with its observation" {
  truck = "truck gritter leaves 0 speed 36 via W E"
  expect run_of(gap.replace("after 200", "after 100"), truck).alerts() == ""
  expect run_of(gap.replace("after 200", "after 101"), truck).alerts() == "ann 1000"
  expect run_of(gap.replace("after 200", "after 100"), "{truck}\nreport dip by sensor at 1")
      .alerts()
    == "ann 1000"
}

// The car hears the report at 136 s, and is 200 m from the ice at 140 s.
test "a report comes before whatever else is due at that instant" {
  near = gap.replace("within 1000", "within 200").replace("at 0", "at 136")
  seen = run_of(near, "report dip by sensor at 140").entries.filter_map(entry => {
    if entry.event is :alerted(alert) {
      (entry.at.seconds(), alert.observation.observed_at.seconds())
    } else {
      none
    }
  })

  expect seen == [(140, 140)]
}

test "with every message lost, nobody is alerted" {
  expect run_of(gap, "truck gritter leaves 0 speed 36 via W E\nradio-loss 100").alerts() == ""
}

test "the seed decides what's lost" {
  lossy = "truck gritter leaves 0 speed 36 via W E\nradio-loss 50"
  expect run_of(gap, lossy, seed: 1).entries == run_of(gap, lossy, seed: 1).entries
  expect run_of(gap, lossy, seed: 1).entries != run_of(gap, lossy, seed: 2).entries
}

test "at one instant, ice is reported first, and only those who missed that give the all-clear" {
  clears = "clear dip by u2000 at 0\nclear dip by u1500 at 0\nclear dip by u100 at 0\nreport"
  expect run_of(straight.replace("report", units_at([100, 1500, 2000]) + clears)).senders()
    == "sensor u2000 u1500 u100"
}

// The car is alerted at 135 s, and is on the ice at 150 s.
test "an all-clear lifts an alert until the ice is under the wheels" {
  (second, left) = each((140, "[200]"), (149, "[20]"), (150, "[]"))
  lifted = run_of(gap, "clear dip by sensor at {second}").entries.filter_map(entry => {
    if entry.event is :lifted(alert) { alert.distance } else { none }
  })

  expect "{lifted}" == left
}

// The truck misses the all-clear, and carries the warning within range of both units until 200 s.
test "a relay whose all-clear has expired doesn't take up a truck's older warning" {
  run = run_of(gap, """
    clear-expire-after 2
    clear dip by sensor at 3
    unit back on W E 200
    truck slow leaves 0 speed 1 via W E
    outage slow from 2 to 10
    """)
  expect run.senders() == "sensor back sensor back" + " slow".repeat(39)
}

test "a run ends with its all-clear, however long a warning would last" {
  endless = straight.replace("after 5", "after 1000000000").replace("report", "clear")
  expect run_of(endless, "clear-expire-after 11").senders() == "sensor sensor sensor"
}

// The unit is 281 m past the ice, and is on its approach by the way round.
test "a unit beyond the next junction doesn't silence the sensor by a way round" {
  run = run_of("""
    warn-within 1500
    junction W -400 0
    junction A 0 0
    junction B 300 0
    junction C 0 100
    one-way W A
    one-way A B
    one-way B C
    one-way C W
    ice black on W A 399
    unit sensor on W A 390
    unit past on A B 280
    report black by sensor at 0
    car ann leaves 12 speed 72 via W A B
    """)
  expect run.alerts() == "ann 237"
}
