// The command's options, streams, exit codes and refusals.
import server/scenarios { CommandResult, run_command }
import ./test_command { expect_output, expect_refusal, lines_shown, with_tool }

const readme: [u8] = embed "../README.md"
const first: [u8] = embed "../examples/first.txt"
const valley: [u8] = embed "../examples/valley.txt"

// All drive at 20 m/s toward ice that's 2,000 m away, and is known from 100 s to 300 s.
const lane = """
  warn-within 500
  expire-after 200
  repeat-every 10
  junction A 0 0
  junction B 3000 0
  junction C 0 900
  one-way A B
  road A C
  ice dip on A B 2000
  unit sensor on A B 2000
  unit near on A B 1900
  unit far on A B 1750
  report dip by sensor at 100
  car too-early leaves 0 speed 72 via A B
  car close leaves 10 speed 72 via A B
  car in-time leaves 56 speed 72 via A B
  car deaf leaves 50 speed 72 via A B
  outage deaf from 0 to 1000
  car too-late leaves 225 speed 72 via A B
  car elsewhere leaves 100 speed 72 via A C
  """

test "the first scenario in README.md runs as shown" with scenarios {
  [_, scenario, _, output, ..] = readme.utf8_lossy()
      .split_text("```")
      .list()
      .map(block => Text(block.trim_prefix("text\n")))
    else panic("README.md shows a scenario and its output")
  expect scenario.bytes == first
  expect_output(scenario, output)
}

test "each driver's warning distance and the transmissions are shown" with scenarios {
  with_tool([("lane.txt", lane.bytes)], () => {
    expect run_command("lane.txt") == CommandResult {
      stdout: """
        driver     ice  reached at  warning distance  notice  report's age
        too-early  dip     100.0 s    no live report
        close      dip     110.0 s             200 m  10.0 s         0.0 s
        in-time    dip     156.0 s             500 m  25.0 s        31.0 s
        deaf       dip     150.0 s        NOT WARNED
        too-late   dip     325.0 s    no live report
        elsewhere  -             -      no ice ahead
        Warned before 2 of 3 crossings of reported ice.

        relay   reports  repeats  carried  silenced
        sensor        1        0        0        19
        near          0        0        0        20
        far           0       20        0         0
        Used 21 transmissions. Receptions: 50 heard, 3 lost.

        """,
    }
  })
}

test "a seed repeats a run, from a file or from standard input" with scenarios {
  with_tool([("valley.txt", valley)], () => {
    seven = run_command("valley.txt --seed 7")
    expect seven.exit_code == 0 and seven == run_command("- --seed 7", input: valley)
    expect seven != run_command("valley.txt --seed 8")
  })
}

test "a trace lists what happened before the summary" with scenarios {
  short = lane
    .replace("after 200", "after 5")
    .replace("deaf leaves 50", "deaf leaves 25")
    .replace("too-early leaves 0", "too-early leaves 900")
  with_tool(() => {
    expect run_command("- --trace", input: short).stdout
      == """
          100.0000  sensor reports dip (seen at 100.0 s)
          100.0000  near hears dip (seen at 100.0 s) from sensor
          100.0000  far hears dip (seen at 100.0 s) from sensor
          100.0000  close hears dip (seen at 100.0 s) from sensor
          100.0000  close is ALERTED to dip (seen at 100.0 s), 200 m ahead
          100.0251  far repeats dip (seen at 100.0 s)
          100.0251  sensor hears dip (seen at 100.0 s) from far
          100.0251  near hears dip (seen at 100.0 s) from far
          100.0251  near is silenced on dip (seen at 100.0 s) by far
          100.0251  close hears dip (seen at 100.0 s) from far
          100.0251  deaf misses dip (seen at 100.0 s) from far


        """
        + run_command("-", input: short).stdout
  })
}

test "a name can't send commands to the terminal" with scenarios {
  with_tool(() => {
    shown = run_command("- --trace", input: lane.replace("dip", "\u{1b}[2J"))
    expect shown.exit_code == 0 and not shown.stdout.contains("\u{1b}")
  })
}

test "the largest numbers that a scenario may have don't overflow" with scenarios {
  huge = """
    warn-within 1000000000
    expire-after 1000000000
    repeat-every 1000000000
    radio-range 1000000000
    junction A -100000000 -100000000
    junction B 100000000 100000000
    road A B 1000000000
    ice dip on A B 1000000000
    unit sensor on B A 0
    report dip by sensor at 1000000000
    truck slow leaves 1000000000 speed 1 via A B
    car fast leaves 1000000000 speed 1000 via A B
    """
  lines = lines_shown(huge)
  expect lines[1] == "slow dip 4600000000.0 s 1000000000 m 3600000000.0 s 0.0 s"
  expect lines[2] == "fast dip 1003600000.0 s 1000000000 m 3600000.0 s 0.0 s"
}

test "an empty scenario has nothing to show" with scenarios {
  with_tool(() => {
    expect run_command("-", input: "").stdout
      .ends_with("Used 0 transmissions. Receptions: 0 heard, 0 lost.\n")
  })
}

test "mistakes have a message and an exit code" with scenarios {
  expect_refusal("\nroad A B\n", "line 2: no line above declares a junction named A")
  expect_refusal("carry-within 0\ncarry-within 2000\n", "line 2: carry-within is already set")
  with_tool(() => {
    expect run_command("nowhere")
      == CommandResult { exit_code: 2, stderr: "icewarn: \"nowhere\": no such file or folder\n" }
    expect run_command("").exit_code == 2
  })
}

test "a route against a one-way street is refused" with scenarios {
  expect_refusal(
    """
      junction A 0 0
      junction B 1000 0
      junction C 1000 500
      road A B
      one-way B C
      car ann leaves 0 speed 50 via C B A
      """,
    "line 6: no road leads from C to B",
  )
}

test "a car can't give the all-clear" with scenarios {
  by_car = """
    junction A 0 0
    junction B 2000 0
    road A B
    ice black on A B 0
    car ann leaves 0 speed 72 via B A
    clear black by ann
    """
  expect_refusal(by_car, "line 6: ann is a car, and only trucks and units report")
}

test "clear-expire-after can be set only once" with scenarios {
  twice = """
    clear-expire-after 30
    expire-after 300
    clear-expire-after 60
    junction bridge 0 0
    junction village 2000 0
    road bridge village
    ice black on bridge village 0
    unit sensor on bridge village 0
    """
  expect_refusal(twice, "line 3: clear-expire-after is already set")
}

test "a length that's short of the straight line by a fraction is refused" with scenarios {
  short = """
    junction A 0 0
    junction B 13 15
    road A B 19
    ice black on A B 0
    unit sensor on A B 0
    report black by sensor at 0
    """
  expect_refusal(short, "line 3: a road can't be shorter than the straight line between its ends")
  expect not lines_shown(short.replace("19", "20")).is_empty()
}
