// Which relays repeat an observation, and which of them are silenced, in whole runs.
import server/scenarios
import ./test_command { expect_output }
import ./test_runs { run_of }
import ./test_scenarios { block, straight, units_at }

test "the farthest receiver of each hop repeats, and nobody beyond the set distance does" {
  expect run_of(straight, units_at([100, 200, 300, 400, 550, 601, 800, 1000, 1100])).senders()
    == "sensor u300 u550 u800 u1000"
}

// With this distance, each unit waits for more than a second.
test "reports that keep coming don't keep the relays from repeating" {
  reports = List.filled_by(20, second => "report dip by sensor at {second + 1}\n").join("")
  run = run_of(straight.replace("within 1000", "within 12000"), units_at([250, 500, 750]) + reports)
  first = run.entries.first_where(entry => run.name(entry) == "u750") else panic("it hears nothing")
  expect first.at - Moment.epoch() == 1175100us + 1150100us
}

test "farthest is by road, and not as the crow flies" {
  winding = """
    junction N 100 50
    road W N 600
    unit in-sight on W N 0
    unit round-the-bend on W N 600
    """
  expect run_of(straight, winding).senders() == "sensor round-the-bend in-sight"
  expect run_of(straight, winding.replace("600", "300")).senders() == "sensor round-the-bend"
}

test "both sides of the ice are served, though their relays hear each other" {
  expect run_of(straight, units_at([50, 150]) + "unit west on W E 0").senders()
    == "sensor u150 west"
}

test "a side that missed the report gets it from across the ice" {
  passing = """
    expire-after 10
    junction W 0 0
    junction E 1400 0
    road W E
    ice dip on W E 1000
    unit west on W E 800
    unit east-1 on W E 1050
    unit east-2 on W E 1100
    unit east-3 on W E 1300
    truck gritter leaves 0 speed 360 via W E
    report dip by gritter
    outage west from 0 to 11
    """
  expect run_of(passing).senders() == "gritter east-3 east-3 east-1 west"
}

// The two branches part slowly, so each one's relays hear the other's.
const fork = """
  warn-within 600
  expire-after 5
  junction W 0 0
  junction F 100 0
  junction L 900 60
  junction R 900 -60
  road W F
  road F L
  road F R
  ice dip on W F 0
  unit sensor on W F 0
  report dip by sensor at 0
  unit left on F L 190
  """

test "a repeat on one branch doesn't silence the relay on the other" {
  expect run_of(fork, "unit right on F R 150\nunit trunk on W F 90").senders()
    == "sensor left right"
}

test "the trunk repeats for a branch whose relay only it can reach" {
  wide = fork.replace("R 900 -60", "R 100 -900")
  expect run_of(wide, "unit right on F R 290\nunit trunk on F R 0").senders()
    == "sensor left trunk right"
}

test "a street that joins two branches doesn't let one silence the other" {
  run = run_of(block, """
    unit far on F C 240
    unit near on {each("F D 49", "F D 50", "D C 20")}
    car ann leaves 0 speed 50 via C F W
    """)
  expect run.senders().starts_with("sensor far near") and run.alerts() == "ann 549"
}

// When it hears the report, a truck from L is 1 m short of the fork. It's past it before the unit
// on that branch repeats, and then nobody else can reach the car.
test "a truck that has left a branch isn't silenced for the others by a repeat on it" {
  (goal, distance) = each(("R", 587), ("W", 584))
  turning = """
    warn-within 2000
    expire-after 5
    junction W 0 0
    junction F 300 0
    junction L 300 201
    junction R 300 -490
    one-way F W
    road F L
    road F R
    ice dip on F W 300
    unit sensor on F W 200
    unit left on F L 200
    truck gritter leaves 0 speed 72 via L F {goal}
    car ann leaves 0 speed 72 via R F W
    report dip by sensor at 10
    """
  expect run_of(turning).senders() == "sensor left gritter"
  expect run_of(turning).alerts().ends_with("ann {distance}")
}

test "of trucks that drive toward the ice side by side, only one repeats" {
  convoy = """
    expire-after 5
    junction W 0 0
    junction E 250 0
    one-way E W
    ice dip on E W 250
    unit sensor on E W 250
    truck first leaves 0 speed 72 via E W
    truck second leaves 0 speed 72 via E W
    report dip by sensor at 0
    """
  expect run_of(convoy).senders() == "sensor first"
}

// The unit is 281 m past the ice, and is on its approach by the way round.
test "a unit beyond the next junction doesn't silence the sensor by a way round" {
  run = run_of("""
    warn-within 1500
    junction W -400 0
    junction A 0 0
    junction B 300 0
    junction C 0 100
    one-way W A
    one-way A B
    one-way B C
    one-way C W
    ice black on W A 399
    unit sensor on W A 390
    unit past on A B 280
    report black by sensor at 0
    car ann leaves 12 speed 72 via W A B
    """)
  expect run.alerts() == "ann 237"
}

test "with ice at a junction, a unit just past it doesn't silence the one before it"
    with scenarios {
  expect_output(
    """
      junction W -400 0
      junction A 0 0
      junction B 300 0
      junction C 0 100
      one-way W A
      one-way A B
      one-way B C
      one-way C W
      warn-within 1500
      ice black on A B 0
      unit sensor on W A 390
      unit past on A B 280
      report black by sensor at 0
      car ann leaves 12 speed 72 via W A B
      """,
    """
      driver  ice    reached at  warning distance  notice  report's age
      ann     black      32.0 s             238 m  11.9 s        20.1 s
      Warned before 1 of 1 crossing of reported ice.

      relay   reports  repeats  carried  silenced
      sensor        1      119        0         0
      past          0      120        0         0
      Used 240 transmissions. Receptions: 249 heard, 0 lost.

      """,
  )
}

test "nor does it if the way round is within the radio's range" with scenarios {
  expect_output(
    """
      expire-after 60
      junction W -100 0
      junction A 0 0
      junction B 40 0
      junction C 0 30
      one-way W A
      one-way A B
      one-way B C
      one-way C W
      ice black on A B 0
      unit sensor on W A 90
      unit past on A B 20
      report black by sensor at 0
      car ann leaves 2 speed 72 via W A B
      """,
    """
      driver  ice    reached at  warning distance  notice  report's age
      ann     black       7.0 s              39 m   1.9 s         5.1 s
      Warned before 1 of 1 crossing of reported ice.

      relay   reports  repeats  carried  silenced
      sensor        1       11        0         0
      past          0       12        0         0
      Used 24 transmissions. Receptions: 26 heard, 0 lost.

      """,
  )
}

test "on a hairpin, a unit that the driver has passed doesn't silence the sensor" with scenarios {
  expect_output(
    """
      junction A 0 0
      junction B 350 0
      junction C 350 290
      junction D 0 290
      road A B
      road B C
      road C D
      ice black on A B 0
      unit sensor on A B 0
      unit top on D C 0
      report black by sensor at 20
      car ann leaves 0 speed 72 via D C B A
      """,
    """
      driver  ice    reached at  warning distance  notice  report's age
      ann     black      49.5 s             288 m  14.4 s        15.1 s
      Warned before 1 of 1 crossing of reported ice.

      relay   reports  repeats  carried  silenced
      sensor        1      119        0         0
      top           0      120        0         0
      Used 240 transmissions. Receptions: 243 heard, 0 lost.

      """,
  )
}

// On each map, the road between two units is 300 m or 301 m. On a and b they're on one side of the
// ice, and on c and d they're on opposite sides.
test "a repeat silences from as far by road as the radio's range, and no farther" with scenarios {
  expect_output(
    """
      expire-after 60
      junction a1 0 0
      junction a2 200 0
      junction a3 200 800
      road a1 a2
      road a2 a3
      ice a on a1 a2 0
      unit sensor-a on a1 a2 0
      unit back-a on a2 a3 100
      report a by sensor-a at 0
      junction b1 0 5000
      junction b2 200 5000
      junction b3 200 5800
      road b1 b2
      road b2 b3
      ice b on b1 b2 0
      unit sensor-b on b1 b2 0
      unit back-b on b2 b3 101
      report b by sensor-b at 0
      junction c1 800 10000
      junction c2 0 10000
      junction c3 0 10800
      road c1 c2
      road c2 c3
      ice c on c2 c3 0
      unit east-c on c2 c1 200
      unit behind-c on c2 c1 450
      unit north-c on c2 c3 100
      report c by east-c at 0
      junction d1 800 15000
      junction d2 0 15000
      junction d3 0 15800
      road d1 d2
      road d2 d3
      ice d on d2 d3 0
      unit east-d on d2 d1 200
      unit behind-d on d2 d1 450
      unit north-d on d2 d3 101
      report d by east-d at 0
      """,
    """
      driver  ice  reached at  warning distance  notice  report's age
      Warned before 0 of 0 crossings of reported ice.

      relay     reports  repeats  carried  silenced
      sensor-a        1        0        0        11
      back-a          0       12        0         0
      sensor-b        1       11        0         0
      back-b          0       12        0         0
      east-c          1        0        0        11
      behind-c        0       12        0         0
      north-c         0       12        0         0
      east-d          1       11        0         0
      behind-d        0       12        0         0
      north-d         0       12        0         0
      Used 98 transmissions. Receptions: 111 heard, 0 lost.

      """,
  )
}

// On map a, east is 300 m by road from north. On map b, it's 350 m from north and from south.
test "where three roads meet at the ice, the road between any two sides is the sum of the drives"
    with scenarios {
  expect_output(
    """
      expire-after 60
      junction a 0 0
      junction a-east 800 0
      junction a-north 0 800
      junction a-south 0 -800
      road a a-east
      road a a-north
      road a a-south
      ice a on a a-east 0
      unit east-a on a a-east 200
      unit behind-a on a a-east 450
      unit north-a on a a-north 100
      report a by east-a at 0
      junction b 5000 0
      junction b-east 5800 0
      junction b-north 5000 800
      junction b-south 5000 -800
      road b b-east
      road b b-north
      road b b-south
      ice b on b b-east 0
      unit east-b on b b-east 200
      unit behind-b on b b-east 450
      unit north-b on b b-north 150
      unit south-b on b b-south 150
      report b by east-b at 0
      """,
    """
      driver  ice  reached at  warning distance  notice  report's age
      Warned before 0 of 0 crossings of reported ice.

      relay     reports  repeats  carried  silenced
      east-a          1        0        0        11
      behind-a        0       12        0         0
      north-a         0       12        0         0
      east-b          1       11        0         0
      behind-b        0       12        0         0
      north-b         0       12        0         0
      south-b         0       12        0         0
      Used 73 transmissions. Receptions: 122 heard, 0 lost.

      """,
  )
}

// `left` and `right` are 250 m and 240 m from the ice, and 470 m apart by the fork.
test "between two branches of one side, the road is the difference between the drives"
    with scenarios {
  expect_output(
    """
      expire-after 10
      junction W -500 0
      junction F 10 0
      junction L 970 280
      junction R 970 -280
      road W F
      road F L
      road F R
      ice black on W F 500
      unit left on F L 240
      unit behind on F L 490
      unit right on F R 230
      report black by left at 0
      """,
    """
          0.0000  left reports black (seen at 0.0 s)
          0.0000  behind hears black (seen at 0.0 s) from left
          0.0000  right hears black (seen at 0.0 s) from left
          0.0501  behind repeats black (seen at 0.0 s)
          0.0501  left hears black (seen at 0.0 s) from behind
          0.0761  right repeats black (seen at 0.0 s)
          0.0761  left hears black (seen at 0.0 s) from right
          5.0501  behind repeats black (seen at 0.0 s)
          5.0501  left hears black (seen at 0.0 s) from behind
          5.0761  right repeats black (seen at 0.0 s)
          5.0761  left hears black (seen at 0.0 s) from right
          5.0761  left is silenced on black (seen at 0.0 s) by right

      driver  ice  reached at  warning distance  notice  report's age
      Warned before 0 of 0 crossings of reported ice.

      relay   reports  repeats  carried  silenced
      left          1        0        0         1
      behind        0        2        0         0
      right         0        2        0         0
      Used 5 transmissions. Receptions: 6 heard, 0 lost.

      """,
    args: "- --trace",
  )
}

test "a repeat from no approach silences nobody, and nobody silences it" with scenarios {
  parallel = """
    expire-after 10
    junction A 0 0
    junction B 1000 0
    junction C 0 50
    junction D 1000 50
    road A B
    road C D
    ice black on A B 0
    unit near on A B 100
    unit far on A B 250
    truck one leaves 0 speed 36 via C D
    truck two leaves 0 speed 18 via C D
    report black by one at 0
    """
  expect_output(
    parallel,
    stdout: """
          0.0000  one reports black (seen at 0.0 s)
          0.0000  near hears black (seen at 0.0 s) from one
          0.0000  far hears black (seen at 0.0 s) from one
          0.0000  two hears black (seen at 0.0 s) from one
          0.0751  far repeats black (seen at 0.0 s)
          0.0751  near hears black (seen at 0.0 s) from far
          0.0751  near is silenced on black (seen at 0.0 s) by far
          0.0751  one hears black (seen at 0.0 s) from far
          0.0751  two hears black (seen at 0.0 s) from far
          0.1001  two carries black (seen at 0.0 s)
          0.1001  near hears black (seen at 0.0 s) from two
          0.1001  far hears black (seen at 0.0 s) from two
          0.1001  one hears black (seen at 0.0 s) from two
          5.0751  far repeats black (seen at 0.0 s)
          5.0751  near hears black (seen at 0.0 s) from far
          5.0751  near is silenced on black (seen at 0.0 s) by far
          5.0751  one hears black (seen at 0.0 s) from far
          5.0751  two hears black (seen at 0.0 s) from far
          5.1001  one carries black (seen at 0.0 s)
          5.1001  near hears black (seen at 0.0 s) from one
          5.1001  far hears black (seen at 0.0 s) from one
          5.1001  two hears black (seen at 0.0 s) from one
          5.1001  two carries black (seen at 0.0 s)
          5.1001  near hears black (seen at 0.0 s) from two
          5.1001  far hears black (seen at 0.0 s) from two
          5.1001  one hears black (seen at 0.0 s) from two

      driver  ice  reached at  warning distance  notice  report's age
      one     -             -      no ice ahead
      two     -             -      no ice ahead
      Warned before 0 of 0 crossings of reported ice.

      relay  reports  repeats  carried  silenced
      near         0        0        0         2
      far          0        2        0         0
      one          1        0        1         0
      two          0        0        2         0
      Used 6 transmissions. Receptions: 18 heard, 0 lost.

      """,
    args: "- --trace",
  )
}
