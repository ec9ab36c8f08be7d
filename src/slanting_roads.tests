// Runs the real main on roads that go neither east to west nor north to south.
import server/scenarios
import ./test_command { expect_output, expect_refusal, lines_shown }

test "a unit that's exactly the radio's range away hears" with scenarios {
  expect_output(
    """
      junction A 0 0
      junction B 500 1200
      road A B
      ice black on A B 600
      unit sign on A B 600
      unit sensor on A B 900
      report black by sensor at 0
      car ann leaves 10 speed 72 via A B
      """,
    """
      driver  ice    reached at  warning distance  notice  report's age
      ann     black      40.0 s             298 m  14.9 s        25.1 s
      Warned before 1 of 1 crossing of reported ice.

      relay   reports  repeats  carried  silenced
      sign          0      120        0         0
      sensor        1      119        0         0
      Used 240 transmissions. Receptions: 252 heard, 0 lost.

      """,
  )
}

// `out` is 301 m from its sensor, and `in` is just under 299 m from its own.
test "a unit just inside the range hears, and one just outside doesn't" with scenarios {
  expect_output(
    """
      expire-after 60
      junction A 0 0
      junction B 600 800
      junction C 0 5000
      junction D 1200 6100
      road A B
      road C D
      ice one on A B 600
      ice two on C D 28
      unit out on A B 600
      unit sensor-1 on A B 901
      unit in on C D 28
      unit sensor-2 on C D 327
      report one by sensor-1 at 0
      report two by sensor-2 at 0
      """,
    """
      driver  ice  reached at  warning distance  notice  report's age
      Warned before 0 of 0 crossings of reported ice.

      relay     reports  repeats  carried  silenced
      out             0        0        0         0
      sensor-1        1       11        0         0
      in              0       12        0         0
      sensor-2        1       11        0         0
      Used 36 transmissions. Receptions: 24 heard, 0 lost.

      """,
  )
}

// Each of the 52 streets is 19.85 m in a straight line, so Ann starts 1,032 m from the ice.
test "a road in many short pieces is no shorter than the straight line" with scenarios {
  var text = "radio-range 2000\njunction j0 0 0\n", route = "j0"
  for i in 1..=52 {
    text.add("junction j{i} {13 * i} {15 * i}\nroad j{i - 1} j{i}\n")
    route = "j{i} {route}"
  }

  text.add("""
    ice black on j0 j1 0
    unit sensor on j0 j1 0
    report black by sensor at 0
    car ann leaves 0 speed 72 via {route}
    """)
  expect_output(text, """
    driver  ice    reached at  warning distance  notice  report's age
    ann     black      52.0 s            1000 m  50.0 s         2.0 s
    Warned before 1 of 1 crossing of reported ice.

    relay   reports  repeats  carried  silenced
    sensor        1      119        0         0
    Used 120 transmissions. Receptions: 11 heard, 0 lost.

    """)
}
