// Who is in range of a message, who misses it, and what makes up for that, in whole runs.
import server/scenarios
import ./test_command { expect_output }
import ./test_runs { run_of }
import ./test_scenarios { gap, straight, units_at }

test "a unit that's exactly the radio's range away hears" with scenarios {
  expect_output(
    """
      junction A 0 0
      junction B 500 1200
      road A B
      ice black on A B 600
      unit sign on A B 600
      unit sensor on A B 900
      report black by sensor at 0
      car ann leaves 10 speed 72 via A B
      """,
    """
      driver  ice    reached at  warning distance  notice  report's age
      ann     black      40.0 s             298 m  14.9 s        25.1 s
      Warned before 1 of 1 crossing of reported ice.

      relay   reports  repeats  carried  silenced
      sign          0      120        0         0
      sensor        1      119        0         0
      Used 240 transmissions. Receptions: 252 heard, 0 lost.

      """,
  )
}

// `out` is 301 m from its sensor, and `in` is just under 299 m from its own.
test "a unit just inside the range hears, and one just outside doesn't" with scenarios {
  expect_output(
    """
      expire-after 60
      junction A 0 0
      junction B 600 800
      junction C 0 5000
      junction D 1200 6100
      road A B
      road C D
      ice one on A B 600
      ice two on C D 28
      unit out on A B 600
      unit sensor-1 on A B 901
      unit in on C D 28
      unit sensor-2 on C D 327
      report one by sensor-1 at 0
      report two by sensor-2 at 0
      """,
    """
      driver  ice  reached at  warning distance  notice  report's age
      Warned before 0 of 0 crossings of reported ice.

      relay     reports  repeats  carried  silenced
      out             0        0        0         0
      sensor-1        1       11        0         0
      in              0       12        0         0
      sensor-2        1       11        0         0
      Used 36 transmissions. Receptions: 24 heard, 0 lost.

      """,
  )
}

test "a nearer relay steps in for one that missed the warning" {
  expect run_of(straight, units_at([100, 200, 300]) + "outage u300 from 0 to 1").senders()
    == "sensor u200"
}

test "a report that nobody heard gets through in the next round" {
  expect run_of(straight, units_at([100, 200]) + "repeat-every 3\noutage sensor from 0 to 1")
      .senders()
    == "sensor sensor u200"
}

test "with every message lost, nobody is alerted" {
  expect run_of(gap, "truck gritter leaves 0 speed 36 via W E\nradio-loss 100").alerts() == ""
}

test "the seed decides what's lost" {
  lossy = "truck gritter leaves 0 speed 36 via W E\nradio-loss 50"
  expect run_of(gap, lossy, seed: 1).entries == run_of(gap, lossy, seed: 1).entries
  expect run_of(gap, lossy, seed: 1).entries != run_of(gap, lossy, seed: 2).entries
}

test "a seed always gives the same losses" with scenarios {
  expect_output(
    """
      expire-after 120
      radio-loss 40
      junction A 0 0
      junction B 2000 0
      road A B
      ice black on A B 0
      unit sensor on A B 0
      unit near on A B 140
      unit mid on A B 280
      unit back on A B 560
      report black by sensor at 0
      car ann leaves 0 speed 72 via B A
      car bob leaves 10 speed 72 via B A
      """,
    """
      driver  ice    reached at  warning distance  notice  report's age
      ann     black     100.0 s             800 m  40.0 s        60.0 s
      bob     black     110.0 s             800 m  40.0 s        70.0 s
      Warned before 2 of 2 crossings of reported ice.

      relay   reports  repeats  carried  silenced
      sensor        1        8        0        15
      near          0       14        0        10
      mid           0       11        0        13
      back          0       24        0         0
      Used 58 transmissions. Receptions: 89 heard, 39 lost.

      """,
    args: "- --seed 7",
  )
}
