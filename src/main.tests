// These tests run the real main on a simulated machine.
import server/scenarios { CommandResult, run_command }
import ./test_command { expect_output, expect_refusal, lines_shown, with_tool }

const valley: [u8] = embed "../examples/valley.txt"

// All drive at 20 m/s toward ice that's 2,000 m away, and is known from 100 s to 300 s.
const lane = """
  warn-within 500
  expire-after 200
  repeat-every 10
  junction A 0 0
  junction B 3000 0
  junction C 0 900
  one-way A B
  road A C
  ice dip on A B 2000
  unit sensor on A B 2000
  unit near on A B 1900
  unit far on A B 1750
  report dip by sensor at 100
  car too-early leaves 0 speed 72 via A B
  car close leaves 10 speed 72 via A B
  car in-time leaves 56 speed 72 via A B
  car deaf leaves 50 speed 72 via A B
  outage deaf from 0 to 1000
  car too-late leaves 225 speed 72 via A B
  car elsewhere leaves 100 speed 72 via A C
  """

test "each driver's warning distance and the transmissions are shown" with scenarios {
  with_tool([("lane.txt", lane.bytes)], () => {
    expect run_command("lane.txt") == CommandResult {
      stdout: """
        driver     ice  reached at  warning distance  notice  report's age
        too-early  dip     100.0 s    no live report
        close      dip     110.0 s             200 m  10.0 s         0.0 s
        in-time    dip     156.0 s             500 m  25.0 s        31.0 s
        deaf       dip     150.0 s        NOT WARNED
        too-late   dip     325.0 s    no live report
        elsewhere  -             -      no ice ahead
        Warned before 2 of 3 crossings of reported ice.

        relay   reports  repeats  carried  silenced
        sensor        1        0        0        19
        near          0        0        0        20
        far           0       20        0         0
        Used 21 transmissions. Receptions: 50 heard, 3 lost.

        """,
    }
  })
}

test "a seed repeats a run, from a file or from standard input" with scenarios {
  with_tool([("valley.txt", valley)], () => {
    seven = run_command("valley.txt --seed 7")
    expect seven.exit_code == 0 and seven == run_command("- --seed 7", input: valley)
    expect seven != run_command("valley.txt --seed 8")
  })
}

test "a trace lists what happened before the summary" with scenarios {
  short = lane
    .replace("after 200", "after 5")
    .replace("deaf leaves 50", "deaf leaves 25")
    .replace("too-early leaves 0", "too-early leaves 900")
  with_tool(() => {
    expect run_command("- --trace", input: short).stdout
      == """
          100.0000  sensor reports dip (seen at 100.0 s)
          100.0000  near hears dip (seen at 100.0 s) from sensor
          100.0000  far hears dip (seen at 100.0 s) from sensor
          100.0000  close hears dip (seen at 100.0 s) from sensor
          100.0000  close is ALERTED to dip (seen at 100.0 s), 200 m ahead
          100.0251  far repeats dip (seen at 100.0 s)
          100.0251  sensor hears dip (seen at 100.0 s) from far
          100.0251  near hears dip (seen at 100.0 s) from far
          100.0251  near is silenced on dip (seen at 100.0 s) by far
          100.0251  close hears dip (seen at 100.0 s) from far
          100.0251  deaf misses dip (seen at 100.0 s) from far


        """
        + run_command("-", input: short).stdout
  })
}

test "a name can't send commands to the terminal" with scenarios {
  with_tool(() => {
    shown = run_command("- --trace", input: lane.replace("dip", "\u{1b}[2J"))
    expect shown.exit_code == 0 and not shown.stdout.contains("\u{1b}")
  })
}

test "the largest numbers that a scenario may have don't overflow" with scenarios {
  huge = """
    warn-within 1000000000
    expire-after 1000000000
    repeat-every 1000000000
    radio-range 1000000000
    junction A -100000000 -100000000
    junction B 100000000 100000000
    road A B 1000000000
    ice dip on A B 1000000000
    unit sensor on B A 0
    report dip by sensor at 1000000000
    truck slow leaves 1000000000 speed 1 via A B
    car fast leaves 1000000000 speed 1000 via A B
    """
  lines = lines_shown(huge)
  expect lines[1] == "slow dip 4600000000.0 s 1000000000 m 3600000000.0 s 0.0 s"
  expect lines[2] == "fast dip 1003600000.0 s 1000000000 m 3600000.0 s 0.0 s"
}

test "an empty scenario has nothing to show" with scenarios {
  with_tool(() => {
    expect run_command("-", input: "").stdout
      .ends_with("Used 0 transmissions. Receptions: 0 heard, 0 lost.\n")
  })
}

test "mistakes have a message and an exit code" with scenarios {
  expect_refusal("\nroad A B\n", "line 2: no line above declares a junction named A")
  expect_refusal("carry-within 0\ncarry-within 2000\n", "line 2: carry-within is already set")
  with_tool(() => {
    expect run_command("nowhere")
      == CommandResult { exit_code: 2, stderr: "icewarn: \"nowhere\": no such file or folder\n" }
    expect run_command("").exit_code == 2
  })
}

// Ann is within the warning distance from 175 s, and on the ice at 200 s. She hears nothing.
test "a driver is NOT WARNED only if a report was live while the ice was near" with scenarios {
  (reported_at, outcome) =
    each((125, "no live report"), (126, "NOT WARNED"), (199, "NOT WARNED"), (200, "no live report"))
  deaf = """
    warn-within 500
    expire-after 50
    radio-loss 100
    junction A 0 0
    junction B 3000 0
    road A B
    ice dip on A B 2000
    unit sensor on A B 2000
    report dip by sensor at {reported_at}
    car ann leaves 100 speed 72 via A B
    """
  expect lines_shown(deaf)[1] == "ann dip 200.0 s {outcome}"
}

test "each driver is alerted by the route that it takes, at each crossing" with scenarios {
  expect_output(
    """
      radio-range 2000
      warn-within 800
      junction A 0 0
      junction F 1000 0
      junction L 1800 600
      junction R 1800 -600
      road A F
      road F L
      road F R 1400
      ice black on F A 700
      unit sensor on F A 700
      report black by sensor at 0
      car straight leaves 0 speed 72 via L F A
      car turns-off leaves 0 speed 72 via L F R
      car detour leaves 0 speed 72 via L F R F A
      car returns leaves 0 speed 72 via F A F
      """,
    """
      driver     ice    reached at  warning distance  notice  report's age
      straight   black      85.0 s             800 m  40.0 s        45.0 s
      turns-off  -               -      no ice ahead
      detour     black     225.0 s             800 m  40.0 s       185.0 s
      returns    black      35.0 s             700 m  35.0 s         0.0 s
      returns    black      65.0 s             800 m  40.0 s        25.0 s
      Warned before 4 of 4 crossings of reported ice.

      relay   reports  repeats  carried  silenced
      sensor        1      119        0         0
      Used 120 transmissions. Receptions: 112 heard, 0 lost.

      """,
  )
}

test "a crossing counts toward the total only if a report was live while the ice was near"
    with scenarios {
  expect_output(
    """
      warn-within 500
      expire-after 50
      radio-loss 100
      junction A 0 0
      junction B 3000 0
      road A B
      ice black on A B 2000
      unit sensor on A B 2000
      report black by sensor at 100
      car first leaves 0 speed 72 via A B
      car second leaves 1 speed 72 via A B
      car third leaves 74 speed 72 via A B
      car fourth leaves 75 speed 72 via A B
      """,
    """
      driver  ice    reached at  warning distance  notice  report's age
      first   black     100.0 s    no live report
      second  black     101.0 s        NOT WARNED
      third   black     174.0 s        NOT WARNED
      fourth  black     175.0 s    no live report
      Warned before 0 of 2 crossings of reported ice.

      relay   reports  repeats  carried  silenced
      sensor        1        9        0         0
      Used 10 transmissions. Receptions: 0 heard, 7 lost.

      """,
  )
}

test "a seed always gives the same losses" with scenarios {
  expect_output(
    """
      expire-after 120
      radio-loss 40
      junction A 0 0
      junction B 2000 0
      road A B
      ice black on A B 0
      unit sensor on A B 0
      unit near on A B 140
      unit mid on A B 280
      unit back on A B 560
      report black by sensor at 0
      car ann leaves 0 speed 72 via B A
      car bob leaves 10 speed 72 via B A
      """,
    """
      driver  ice    reached at  warning distance  notice  report's age
      ann     black     100.0 s             800 m  40.0 s        60.0 s
      bob     black     110.0 s             800 m  40.0 s        70.0 s
      Warned before 2 of 2 crossings of reported ice.

      relay   reports  repeats  carried  silenced
      sensor        1        8        0        15
      near          0       14        0        10
      mid           0       11        0        13
      back          0       24        0         0
      Used 58 transmissions. Receptions: 89 heard, 39 lost.

      """,
    args: "- --seed 7",
  )
}

test "a route against a one-way street is refused" with scenarios {
  expect_refusal(
    """
      junction A 0 0
      junction B 1000 0
      junction C 1000 500
      road A B
      one-way B C
      car ann leaves 0 speed 50 via C B A
      """,
    "line 6: no road leads from C to B",
  )
}

test "a car can't give the all-clear" with scenarios {
  by_car = """
    junction A 0 0
    junction B 2000 0
    road A B
    ice black on A B 0
    car ann leaves 0 speed 72 via B A
    clear black by ann
    """
  expect_refusal(by_car, "line 6: ann is a car, and only trucks and units report")
}

test "clear-expire-after can be set only once" with scenarios {
  twice = """
    clear-expire-after 30
    expire-after 300
    clear-expire-after 60
    junction bridge 0 0
    junction village 2000 0
    road bridge village
    ice black on bridge village 0
    unit sensor on bridge village 0
    """
  expect_refusal(twice, "line 3: clear-expire-after is already set")
}

test "a length that's short of the straight line by a fraction is refused" with scenarios {
  short = """
    junction A 0 0
    junction B 13 15
    road A B 19
    ice black on A B 0
    unit sensor on A B 0
    report black by sensor at 0
    """
  expect_refusal(short, "line 3: a road can't be shorter than the straight line between its ends")
  expect not lines_shown(short.replace("19", "20")).is_empty()
}
