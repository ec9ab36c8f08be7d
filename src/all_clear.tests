// How an all-clear travels, which warnings it withdraws and which alerts it lifts, in whole runs.
import server/scenarios
import ./test_command { expect_output }
import ./test_runs { run_of }
import ./test_scenarios { gap, three_units }

test "a crossing of cleared ice shows what became of the alert" with scenarios {
  expect_output(
    """
      expire-after 300
      {three_units}
      report black by sensor at 0
      clear black by sensor at 150
      car early leaves 0 speed 72 via village bridge
      car just leaves 50 speed 72 via village bridge
      car told leaves 80 speed 72 via village bridge
      car deaf leaves 80 speed 72 via village bridge
      car later leaves 120 speed 72 via village bridge
      car morning leaves 1000 speed 72 via village bridge
      outage deaf from 149 to 200
      """,
    """
      driver   ice    reached at  warning distance  notice  report's age
      early    black     100.0 s             800 m  40.0 s        60.0 s
      just     black     150.0 s             800 m  40.0 s       110.0 s
      told     black     180.0 s      alert lifted
      deaf     black     180.0 s       FALSE ALARM
      later    black     220.0 s           cleared
      morning  black    1100.0 s           cleared
      Warned before 2 of 2 crossings of reported ice.
      False alarms at 1 of 4 crossings of cleared ice.

      relay   reports  repeats  carried  silenced
      sensor        2       88        0         0
      mid           0        2        0        88
      back          0       91        0         0
      Used 183 transmissions. Receptions: 225 heard, 8 lost.

      """,
  )
}

test "a truck gives the all-clear when it last drives over the ice" with scenarios {
  expect_output(
    """
      junction A 0 0
      junction B 4000 0
      road A B
      ice black on A B 3500
      truck gritter leaves 0 speed 36 via A B A
      report black by gritter
      clear black by gritter
      car ann leaves 400 speed 72 via A B
      car bob leaves 410 speed 36 via B A
      """,
    """
      driver   ice    reached at  warning distance   notice  report's age
      gritter  black     350.0 s    no live report
      gritter  black     450.0 s            1000 m  100.0 s         0.0 s
      ann      black     575.0 s           cleared
      bob      black     460.0 s      alert lifted
      Warned before 1 of 1 crossing of reported ice.
      False alarms at 0 of 2 crossings of cleared ice.

      relay    reports  repeats  carried  silenced
      gritter        2        9       79         0
      Used 90 transmissions. Receptions: 82 heard, 0 lost.

      """,
  )
}

test "a truck that still carries the old warning can't undo the all-clear" with scenarios {
  expect_output(
    """
      junction A 0 0
      junction B 6000 0
      road A B
      ice black on A B 0
      truck slow leaves 0 speed 18 via A B
      truck fast leaves 100 speed 72 via A B
      report black by slow
      clear black by fast
      outage slow from 100 to 180
      car ann leaves 60 speed 72 via B A
      car bob leaves 60 speed 72 via B A
      outage bob from 200 to 250
      """,
    """
      driver  ice    reached at  warning distance  notice  report's age
      slow    -               -      no ice ahead
      fast    -               -      no ice ahead
      ann     black     360.0 s           cleared
      bob     black     360.0 s       FALSE ALARM
      Warned before 0 of 0 crossings of reported ice.
      False alarms at 1 of 2 crossings of cleared ice.

      relay  reports  repeats  carried  silenced
      slow         1        0      119         0
      fast         1        0       50         0
      Used 171 transmissions. Receptions: 11 heard, 19 lost.

      """,
  )
}

test "a later report overrides an all-clear, and a lifted alert counts as none" with scenarios {
  expect_output(
    """
      expire-after 100
      radio-range 1500
      junction A 0 0
      junction B 2000 0
      road A B
      ice black on A B 0
      unit sensor on A B 0
      report black by sensor at 0
      clear black by sensor at 60
      report black by sensor at 80
      car ann leaves 0 speed 72 via B A
      car bob leaves 0 speed 72 via B A
      outage bob from 75 to 200
      """,
    """
      driver  ice    reached at  warning distance  notice  report's age
      ann     black     100.0 s             400 m  20.0 s         0.0 s
      bob     black     100.0 s        NOT WARNED
      Warned before 1 of 2 crossings of reported ice.
      False alarms at 0 of 0 crossings of cleared ice.

      relay   reports  repeats  carried  silenced
      sensor        3       33        0         0
      Used 36 transmissions. Receptions: 25 heard, 5 lost.

      """,
  )
}

test "a warning is newer than an all-clear from the same instant" with scenarios {
  expect_output(
    """
      expire-after 5
      junction A 0 0
      junction B 2000 0
      road A B
      ice black on A B 0
      unit one on A B 0
      unit two on A B 200
      unit three on A B 450
      clear black by two at 80
      clear black by three at 80
      report black by one at 80
      car ann leaves 10 speed 72 via B A
      """,
    """
         80.0000  one reports black (seen at 80.0 s)
         80.0000  two hears black (seen at 80.0 s) from one
         80.0000  three reports black (clear at 80.0 s)
         80.0000  two hears black (clear at 80.0 s) from three
         80.0000  ann hears black (clear at 80.0 s) from three
         80.0801  two repeats black (seen at 80.0 s)
         80.0801  one hears black (seen at 80.0 s) from two
         80.0801  three hears black (seen at 80.0 s) from two
         80.1352  three repeats black (seen at 80.0 s)
         80.1352  two hears black (seen at 80.0 s) from three
         80.1352  ann hears black (seen at 80.0 s) from three
         80.1352  ann is ALERTED to black (seen at 80.0 s), 598 m ahead

      driver  ice    reached at  warning distance  notice  report's age
      ann     black     110.0 s             598 m  29.9 s         0.1 s
      Warned before 1 of 1 crossing of reported ice.
      False alarms at 0 of 0 crossings of cleared ice.

      relay  reports  repeats  carried  silenced
      one          1        0        0         0
      two          0        1        0         0
      three        1        1        0         0
      Used 4 transmissions. Receptions: 7 heard, 0 lost.

      """,
    args: "- --trace",
  )
}

test "an all-clear is repeated and silenced on each branch as a warning is" with scenarios {
  expect_output(
    """
      expire-after 4
      junction A 0 0
      junction F 100 0
      junction N 100 1000
      junction E 1100 0
      road A F
      road F N
      road F E
      ice black on A F 0
      unit sensor on A F 0
      unit north-1 on F N 50
      unit north-2 on F N 200
      unit east on F E 150
      report black by sensor at 30
      clear black by sensor at 32
      car ann leaves 0 speed 72 via E F A
      """,
    """
         30.0000  sensor reports black (seen at 30.0 s)
         30.0000  north-1 hears black (seen at 30.0 s) from sensor
         30.0000  north-2 hears black (seen at 30.0 s) from sensor
         30.0000  east hears black (seen at 30.0 s) from sensor
         30.0701  north-2 repeats black (seen at 30.0 s)
         30.0701  sensor hears black (seen at 30.0 s) from north-2
         30.0701  north-1 hears black (seen at 30.0 s) from north-2
         30.0701  north-1 is silenced on black (seen at 30.0 s) by north-2
         30.0701  east hears black (seen at 30.0 s) from north-2
         30.0751  east repeats black (seen at 30.0 s)
         30.0751  sensor hears black (seen at 30.0 s) from east
         30.0751  north-1 hears black (seen at 30.0 s) from east
         30.0751  north-2 hears black (seen at 30.0 s) from east
         30.0751  ann hears black (seen at 30.0 s) from east
         30.0751  ann is ALERTED to black (seen at 30.0 s), 499 m ahead
         32.0000  sensor reports black (clear at 32.0 s)
         32.0000  north-1 hears black (clear at 32.0 s) from sensor
         32.0000  north-2 hears black (clear at 32.0 s) from sensor
         32.0000  east hears black (clear at 32.0 s) from sensor
         32.0701  north-2 repeats black (clear at 32.0 s)
         32.0701  sensor hears black (clear at 32.0 s) from north-2
         32.0701  north-1 hears black (clear at 32.0 s) from north-2
         32.0701  north-1 is silenced on black (clear at 32.0 s) by north-2
         32.0701  east hears black (clear at 32.0 s) from north-2
         32.0751  east repeats black (clear at 32.0 s)
         32.0751  sensor hears black (clear at 32.0 s) from east
         32.0751  north-1 hears black (clear at 32.0 s) from east
         32.0751  north-2 hears black (clear at 32.0 s) from east
         32.0751  ann hears black (clear at 32.0 s) from east
         32.0751  ann has an alert LIFTED for black (clear at 32.0 s), 459 m ahead

      driver  ice    reached at  warning distance  notice  report's age
      ann     black      55.0 s      alert lifted
      Warned before 0 of 0 crossings of reported ice.
      False alarms at 0 of 1 crossing of cleared ice.

      relay    reports  repeats  carried  silenced
      sensor         2        0        0         0
      north-1        0        0        0         2
      north-2        0        2        0         0
      east           0        2        0         0
      Used 6 transmissions. Receptions: 20 heard, 0 lost.

      """,
    args: "- --trace",
  )
}

test "an all-clear is for its own patch alone, and needs no earlier report" with scenarios {
  expect_output(
    """
      expire-after 120
      radio-range 1500
      junction A 0 0
      junction B 2000 0
      road A B
      ice bridge on A B 0
      ice bend on A B 200
      ice dip on A B 400
      unit sensor on A B 0
      report bridge by sensor at 0
      report bend by sensor at 1
      clear dip by sensor at 2
      clear bend by sensor at 63
      car ann leaves 0 speed 72 via B A
      """,
    """
      driver  ice     reached at  warning distance  notice  report's age
      ann     dip         80.0 s           cleared
      ann     bend        90.0 s      alert lifted
      ann     bridge     100.0 s            1000 m  50.0 s        50.0 s
      Warned before 1 of 1 crossing of reported ice.
      False alarms at 0 of 2 crossings of cleared ice.

      relay   reports  repeats  carried  silenced
      sensor        4       81        0         0
      Used 85 transmissions. Receptions: 46 heard, 0 lost.

      """,
  )
}

// The car is alerted at 135 s, and is on the ice at 150 s.
test "an all-clear lifts an alert until the ice is under the wheels" {
  (second, left) = each((140, "[200]"), (149, "[20]"), (150, "[]"))
  lifted = run_of(gap, "clear dip by sensor at {second}").entries.filter_map(entry => {
    if entry.event is :lifted(ahead) { ahead.distance } else { none }
  })

  expect "{lifted}" == left
}
