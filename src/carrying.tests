// How a warning gets over a stretch with no units, on an approach or off one, in whole runs.
import server/scenarios
import ./test_command { expect_output }
import ./test_runs { run_of }
import ./test_scenarios { block, gap }

test "an oncoming truck carries the warning over a gap" {
  expect run_of(gap).alerts() == "ann 298"

  carried = run_of(gap, "truck gritter leaves 0 speed 36 via W E")
  expect carried.alerts() == "ann 1000"
  expect carried.entries.all(entry => {
    (entry.event is :sent(_, :carry))
      == (entry.event is :sent(_, _) and carried.name(entry) == "gritter")
  })
}

test "a car doesn't carry it" {
  expect run_of(gap, "car bo leaves 0 speed 36 via W E").alerts() == "ann 298"
}

test "a truck that drives away from the ice carries, even if its street leads back round" {
  run = run_of(block, "truck gritter leaves 0 speed 50 via D C")
  expect run.entries.count(entry => entry.event is :sent(_, :carry)) == 1
}

test "a carried warning expires with its observation" {
  truck = "truck gritter leaves 0 speed 36 via W E"
  expect run_of(gap.replace("after 200", "after 100"), truck).alerts() == ""
  expect run_of(gap.replace("after 200", "after 101"), truck).alerts() == "ann 1000"
  expect run_of(gap.replace("after 200", "after 100"), "{truck}\nreport dip by sensor at 1")
      .alerts()
    == "ann 1000"
}

// Ann meets the gritter 2.7 km from the ice, and Bob meets it 4.7 km out.
const long_road = """
  junction bridge 0 0
  junction village 8000 0
  road bridge village
  ice black on bridge village 0
  truck gritter leaves 0 speed 36 via bridge village
  report black by gritter
  car ann leaves 0 speed 72 via village bridge
  car bob leaves 300 speed 72 via village bridge
  """

test "a car that meets the truck beyond the warning distance keeps the warning until it's near"
    with scenarios {
  expect_output(long_road, """
    driver   ice    reached at  warning distance  notice  report's age
    gritter  -               -      no ice ahead
    ann      black     400.0 s            1000 m  50.0 s       350.0 s
    bob      black     700.0 s    no live report
    Warned before 1 of 1 crossing of reported ice.

    relay    reports  repeats  carried  silenced
    gritter        1        0      100         0
    Used 101 transmissions. Receptions: 8 heard, 0 lost.

    """)
}

test "with carry-within 0, a truck repeats only on an approach" with scenarios {
  expect_output(
    "carry-within 0\n{long_road}",
    """
      driver   ice    reached at  warning distance  notice  report's age
      gritter  -               -      no ice ahead
      ann      black     400.0 s        NOT WARNED
      bob      black     700.0 s    no live report
      Warned before 0 of 1 crossing of reported ice.

      relay    reports  repeats  carried  silenced
      gritter        1        0       20         0
      Used 21 transmissions. Receptions: 0 heard, 0 lost.

      """,
  )
}

test "a warning that's carried far still expires with its observation" with scenarios {
  expect_output(
    "expire-after 350\n{long_road}",
    """
      driver   ice    reached at  warning distance  notice  report's age
      gritter  -               -      no ice ahead
      ann      black     400.0 s    no live report
      bob      black     700.0 s    no live report
      Warned before 0 of 0 crossings of reported ice.

      relay    reports  repeats  carried  silenced
      gritter        1        0       69         0
      Used 70 transmissions. Receptions: 4 heard, 0 lost.

      """,
  )
}

test "carry-within is a straight line, however the road winds" with scenarios {
  winding = """
    carry-within 1000
    junction bridge 0 0
    junction village 3000 0
    road bridge village 6000
    ice black on bridge village 0
    truck gritter leaves 0 speed 36 via bridge village
    report black by gritter
    car ann leaves 0 speed 72 via village bridge
    car bob leaves 100 speed 72 via village bridge
    """
  expect_output(winding, """
    driver   ice    reached at  warning distance  notice  report's age
    gritter  -               -      no ice ahead
    ann      black     300.0 s            1000 m  50.0 s       250.0 s
    bob      black     400.0 s        NOT WARNED
    Warned before 1 of 2 crossings of reported ice.

    relay    reports  repeats  carried  silenced
    gritter        1        0       40         0
    Used 41 transmissions. Receptions: 5 heard, 0 lost.

    """)
}

test "a truck on the other carriageway warns only the car that's heading for the ice"
    with scenarios {
  divided = """
    expire-after 120
    junction w1 0 0
    junction e1 2000 0
    junction e2 2000 20
    junction w2 0 20
    one-way w1 e1
    one-way e2 w2
    ice black on w1 e1 1500
    truck gritter leaves 0 speed 36 via e2 w2
    report black by gritter at 50
    car ann leaves 40 speed 72 via w1 e1
    car bob leaves 40 speed 72 via e2 w2
    """
  expect_output(divided, """
    driver   ice    reached at  warning distance  notice  report's age
    gritter  -               -      no ice ahead
    ann      black     115.0 s             598 m  29.9 s        35.1 s
    bob      -               -      no ice ahead
    Warned before 1 of 1 crossing of reported ice.

    relay    reports  repeats  carried  silenced
    gritter        1        0       23         0
    Used 24 transmissions. Receptions: 16 heard, 0 lost.

    """)
}

test "a unit past the ice on a one-way street repeats, if the ice is within its radio's range"
    with scenarios {
  one_way = """
    expire-after 120
    junction A 0 0
    junction B 2000 0
    one-way A B
    ice black on A B 1000
    unit sensor on A B 1001
    unit edge on A B 1300
    unit beyond on A B 1301
    report black by sensor at 0
    car ann leaves 0 speed 72 via A B
    """
  expect_output(one_way, """
    driver  ice    reached at  warning distance  notice  report's age
    ann     black      50.0 s             298 m  14.9 s        35.1 s
    Warned before 1 of 1 crossing of reported ice.

    relay   reports  repeats  carried  silenced
    sensor        1       23        0         0
    edge          0       24        0         0
    beyond        0        0        0         0
    Used 48 transmissions. Receptions: 108 heard, 0 lost.

    """)
}

// When the second round begins, the truck is 139,000 km from the ice.
test "the largest carry-within reaches across the largest map" with scenarios {
  huge = """
    carry-within 1000000000
    warn-within 1000000000
    expire-after 1000000000
    repeat-every 500000000
    junction A -100000000 -100000000
    junction B 100000000 100000000
    one-way A B
    ice dip on A B 0
    truck slow leaves 0 speed 1 via A B
    report dip by slow
    """
  expect_output(huge, """
    driver  ice  reached at  warning distance  notice  report's age
    slow    -             -      no ice ahead
    Warned before 0 of 0 crossings of reported ice.

    relay  reports  repeats  carried  silenced
    slow         1        0        1         0
    Used 2 transmissions. Receptions: 0 heard, 0 lost.

    """)
}

test "a truck's repeats count as carried until it's on an approach, and once it's past the ice"
    with scenarios {
  expect_output(
    """
      expire-after 400
      repeat-every 20
      junction A 0 0
      junction B 3000 0
      road A B
      ice black on A B 1500
      unit sensor on A B 1500
      truck gritter leaves 0 speed 36 via A B
      report black by gritter at 10
      """,
    """
      driver   ice    reached at  warning distance   notice  report's age
      gritter  black     150.0 s            1000 m  100.0 s        40.0 s
      Warned before 1 of 1 crossing of reported ice.

      relay    reports  repeats  carried  silenced
      sensor         0       14        0         0
      gritter        1        5        9         0
      Used 29 transmissions. Receptions: 6 heard, 0 lost.

      """,
  )
}
