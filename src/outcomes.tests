// What the drivers' table says of each crossing, in whole runs.
import server/scenarios
import ./test_command { expect_output, lines_shown }

test "each driver is alerted by the route that it takes, at each crossing" with scenarios {
  expect_output(
    """
      radio-range 2000
      warn-within 800
      junction A 0 0
      junction F 1000 0
      junction L 1800 600
      junction R 1800 -600
      road A F
      road F L
      road F R 1400
      ice black on F A 700
      unit sensor on F A 700
      report black by sensor at 0
      car straight leaves 0 speed 72 via L F A
      car turns-off leaves 0 speed 72 via L F R
      car detour leaves 0 speed 72 via L F R F A
      car returns leaves 0 speed 72 via F A F
      """,
    """
      driver     ice    reached at  warning distance  notice  report's age
      straight   black      85.0 s             800 m  40.0 s        45.0 s
      turns-off  -               -      no ice ahead
      detour     black     225.0 s             800 m  40.0 s       185.0 s
      returns    black      35.0 s             700 m  35.0 s         0.0 s
      returns    black      65.0 s             800 m  40.0 s        25.0 s
      Warned before 4 of 4 crossings of reported ice.

      relay   reports  repeats  carried  silenced
      sensor        1      119        0         0
      Used 120 transmissions. Receptions: 112 heard, 0 lost.

      """,
  )
}

// Ann is within the warning distance from 175 s, and on the ice at 200 s. She hears nothing.
test "a driver is NOT WARNED only if a report was live while the ice was near" with scenarios {
  (reported_at, outcome) =
    each((125, "no live report"), (126, "NOT WARNED"), (199, "NOT WARNED"), (200, "no live report"))
  deaf = """
    warn-within 500
    expire-after 50
    radio-loss 100
    junction A 0 0
    junction B 3000 0
    road A B
    ice dip on A B 2000
    unit sensor on A B 2000
    report dip by sensor at {reported_at}
    car ann leaves 100 speed 72 via A B
    """
  expect lines_shown(deaf)[1] == "ann dip 200.0 s {outcome}"
}

test "a crossing counts toward the total only if a report was live while the ice was near"
    with scenarios {
  expect_output(
    """
      warn-within 500
      expire-after 50
      radio-loss 100
      junction A 0 0
      junction B 3000 0
      road A B
      ice black on A B 2000
      unit sensor on A B 2000
      report black by sensor at 100
      car first leaves 0 speed 72 via A B
      car second leaves 1 speed 72 via A B
      car third leaves 74 speed 72 via A B
      car fourth leaves 75 speed 72 via A B
      """,
    """
      driver  ice    reached at  warning distance  notice  report's age
      first   black     100.0 s    no live report
      second  black     101.0 s        NOT WARNED
      third   black     174.0 s        NOT WARNED
      fourth  black     175.0 s    no live report
      Warned before 0 of 2 crossings of reported ice.

      relay   reports  repeats  carried  silenced
      sensor        1        9        0         0
      Used 10 transmissions. Receptions: 0 heard, 7 lost.

      """,
  )
}
