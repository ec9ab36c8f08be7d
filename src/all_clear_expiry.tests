// When an all-clear expires, and what follows from that, in whole runs.
import server/scenarios
import ./test_command { expect_output }
import ./test_runs { run_of }
import ./test_scenarios { gap, straight, three_units }

test "a short all-clear saves transmissions, and the ice stays cleared" with scenarios {
  expect_output(
    """
      expire-after 300
      clear-expire-after 30
      {three_units}
      report black by sensor at 0
      clear black by sensor at 150
      car early leaves 0 speed 72 via village bridge
      car told leaves 80 speed 72 via village bridge
      car later leaves 120 speed 72 via village bridge
      car latest leaves 400 speed 72 via village bridge
      """,
    """
      driver  ice    reached at  warning distance  notice  report's age
      early   black     100.0 s             800 m  40.0 s        60.0 s
      told    black     180.0 s      alert lifted
      later   black     220.0 s           cleared
      latest  black     500.0 s           cleared
      Warned before 1 of 1 crossing of reported ice.
      False alarms at 0 of 3 crossings of cleared ice.

      relay   reports  repeats  carried  silenced
      sensor        2       34        0         0
      mid           0        2        0        34
      back          0       37        0         0
      Used 75 transmissions. Receptions: 96 heard, 0 lost.

      """,
  )
}

test "a driver whom the all-clear doesn't reach in time has a false alarm" with scenarios {
  expect_output(
    """
      expire-after 300
      clear-expire-after 20
      {three_units}
      report black by sensor at 0
      clear black by sensor at 150
      car in-time leaves 80 speed 72 via village bridge
      car too-late leaves 80 speed 72 via village bridge
      outage in-time from 149 to 165
      outage too-late from 149 to 166
      """,
    """
      driver    ice    reached at  warning distance  notice  report's age
      in-time   black     180.0 s      alert lifted
      too-late  black     180.0 s       FALSE ALARM
      Warned before 0 of 0 crossings of reported ice.
      False alarms at 1 of 2 crossings of cleared ice.

      relay   reports  repeats  carried  silenced
      sensor        2       32        0         0
      mid           0        2        0        32
      back          0       35        0         0
      Used 71 transmissions. Receptions: 79 heard, 10 lost.

      """,
  )
}

test "an all-clear has no round at the instant when it expires" with scenarios {
  expect_output(
    """
      clear-expire-after 10
      junction bridge 0 0
      junction village 2000 0
      road bridge village
      ice black on bridge village 0
      unit sensor on bridge village 0
      clear black by sensor at 20
      """,
    """
         20.0000  sensor reports black (clear at 20.0 s)
         25.1001  sensor repeats black (clear at 20.0 s)

      driver  ice  reached at  warning distance  notice  report's age
      Warned before 0 of 0 crossings of reported ice.
      False alarms at 0 of 0 crossings of cleared ice.

      relay   reports  repeats  carried  silenced
      sensor        1        1        0         0
      Used 2 transmissions. Receptions: 0 heard, 0 lost.

      """,
    args: "- --trace",
  )
}

test "an all-clear never outlasts expire-after" with scenarios {
  expect_output(
    """
      expire-after 20
      clear-expire-after 1000000000
      {three_units}
      clear black by sensor at 0
      car ann leaves 0 speed 72 via village bridge
      """,
    """
      driver  ice    reached at  warning distance  notice  report's age
      ann     black     100.0 s           cleared
      Warned before 0 of 0 crossings of reported ice.
      False alarms at 0 of 1 crossing of cleared ice.

      relay   reports  repeats  carried  silenced
      sensor        1        3        0         0
      mid           0        1        0         3
      back          0        4        0         0
      Used 9 transmissions. Receptions: 10 heard, 0 lost.

      """,
  )
}

test "a warning that's reported after an all-clear has its whole lifetime" with scenarios {
  expect_output(
    """
      expire-after 200
      clear-expire-after 10
      {three_units}
      clear black by sensor at 0
      report black by sensor at 30
      car ann leaves 100 speed 72 via village bridge
      car bob leaves 160 speed 72 via village bridge
      car cy leaves 190 speed 72 via village bridge
      """,
    """
      driver  ice    reached at  warning distance  notice  report's age
      ann     black     200.0 s             800 m  40.0 s       130.0 s
      bob     black     260.0 s             800 m  40.0 s       190.0 s
      cy      black     290.0 s    no live report
      Warned before 2 of 2 crossings of reported ice.
      False alarms at 0 of 0 crossings of cleared ice.

      relay   reports  repeats  carried  silenced
      sensor        2       40        0         0
      mid           0        2        0        40
      back          0       42        0         0
      Used 86 transmissions. Receptions: 99 heard, 0 lost.

      """,
  )
}

test "a turn that falls due once the all-clear has expired sends nothing" with scenarios {
  expect_output(
    """
      warn-within 20000
      clear-expire-after 2
      {three_units}
      clear black by sensor at 0
      """,
    """
          0.0000  sensor reports black (clear at 0.0 s)
          0.0000  mid hears black (clear at 0.0 s) from sensor
          1.9711  mid repeats black (clear at 0.0 s)
          1.9711  sensor hears black (clear at 0.0 s) from mid
          1.9711  back hears black (clear at 0.0 s) from mid

      driver  ice  reached at  warning distance  notice  report's age
      Warned before 0 of 0 crossings of reported ice.
      False alarms at 0 of 0 crossings of cleared ice.

      relay   reports  repeats  carried  silenced
      sensor        1        0        0         0
      mid           0        1        0         0
      back          0        0        0         0
      Used 2 transmissions. Receptions: 3 heard, 0 lost.

      """,
    args: "- --trace",
  )
}

test "a truck stops carrying an expired all-clear, wherever the setting stands" with scenarios {
  expect_output(
    """
      junction bridge 0 0
      junction village 2000 0
      road bridge village
      ice black on bridge village 0
      truck gritter leaves 0 speed 36 via bridge village
      clear black by gritter
      car ann leaves 0 speed 72 via village bridge
      clear-expire-after 42
      """,
    """
      driver   ice    reached at  warning distance  notice  report's age
      gritter  -               -      no ice ahead
      ann      black     100.0 s           cleared
      Warned before 0 of 0 crossings of reported ice.
      False alarms at 0 of 1 crossing of cleared ice.

      relay    reports  repeats  carried  silenced
      gritter        1        0        8         0
      Used 9 transmissions. Receptions: 0 heard, 0 lost.

      """,
  )
}

test "a truck that missed the all-clear alerts a driver, but no unit takes up its warning"
    with scenarios {
  expect_output(
    """
      expire-after 200
      clear-expire-after 8
      junction A 0 0
      junction B 3000 0
      road A B
      ice black on A B 0
      unit sensor on A B 0
      unit back on A B 200
      truck slow leaves 0 speed 2 via A B
      report black by sensor at 0
      clear black by sensor at 3
      outage slow from 2 to 12
      car ann leaves 0 speed 72 via B A
      """,
    """
      driver  ice    reached at  warning distance  notice  report's age
      slow    -               -      no ice ahead
      ann     black     150.0 s       FALSE ALARM
      Warned before 0 of 0 crossings of reported ice.
      False alarms at 1 of 1 crossing of cleared ice.

      relay   reports  repeats  carried  silenced
      sensor        2        0        0         1
      back          0        3        0         0
      slow          0        0       39         1
      Used 44 transmissions. Receptions: 84 heard, 7 lost.

      """,
  )
}

// The truck misses the all-clear, and carries the warning within range of both units until 200 s.
test "a relay whose all-clear has expired doesn't take up a truck's older warning" {
  run = run_of(gap, """
    clear-expire-after 2
    clear dip by sensor at 3
    unit back on W E 200
    truck slow leaves 0 speed 1 via W E
    outage slow from 2 to 10
    """)
  expect run.senders() == "sensor back sensor back" + " slow".repeat(39)
}

test "a run ends with its all-clear, however long a warning would last" {
  endless = straight.replace("after 5", "after 1000000000").replace("report", "clear")
  expect run_of(endless, "clear-expire-after 11").senders() == "sensor sensor sensor"
}
