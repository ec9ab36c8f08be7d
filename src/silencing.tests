// Runs the real main on scenarios in which a repeat mustn't silence the relay that drivers need.
import server/scenarios
import ./test_command { expect_output }

test "with ice at a junction, a unit just past it doesn't silence the one before it"
    with scenarios {
  expect_output(
    """
      junction W -400 0
      junction A 0 0
      junction B 300 0
      junction C 0 100
      one-way W A
      one-way A B
      one-way B C
      one-way C W
      warn-within 1500
      ice black on A B 0
      unit sensor on W A 390
      unit past on A B 280
      report black by sensor at 0
      car ann leaves 12 speed 72 via W A B
      """,
    """
      driver  ice    reached at  warning distance  notice  report's age
      ann     black      32.0 s             238 m  11.9 s        20.1 s
      Warned before 1 of 1 crossing of reported ice.

      relay   reports  repeats  carried  silenced
      sensor        1      119        0         0
      past          0      120        0         0
      Used 240 transmissions. Receptions: 249 heard, 0 lost.

      """,
  )
}

test "nor does it if the way round is within the radio's range" with scenarios {
  expect_output(
    """
      expire-after 60
      junction W -100 0
      junction A 0 0
      junction B 40 0
      junction C 0 30
      one-way W A
      one-way A B
      one-way B C
      one-way C W
      ice black on A B 0
      unit sensor on W A 90
      unit past on A B 20
      report black by sensor at 0
      car ann leaves 2 speed 72 via W A B
      """,
    """
      driver  ice    reached at  warning distance  notice  report's age
      ann     black       7.0 s              39 m   1.9 s         5.1 s
      Warned before 1 of 1 crossing of reported ice.

      relay   reports  repeats  carried  silenced
      sensor        1       11        0         0
      past          0       12        0         0
      Used 24 transmissions. Receptions: 26 heard, 0 lost.

      """,
  )
}
