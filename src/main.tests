// These tests run the real main on a simulated machine.
import server/scenarios { CommandResult, run_command }
import ./simulation { Entry }
import ./test_command { expect_output, expect_refusal, lines_shown, with_tool }
import ./test_runs { run_of }
import ./test_towns { Seen, Town }

const valley: [u8] = embed "../examples/valley.txt"

// All drive at 20 m/s toward ice that's 2,000 m away, and is known from 100 s to 300 s.
const lane = """
  warn-within 500
  expire-after 200
  repeat-every 10
  junction A 0 0
  junction B 3000 0
  junction C 0 900
  one-way A B
  road A C
  ice dip on A B 2000
  unit sensor on A B 2000
  unit near on A B 1900
  unit far on A B 1750
  report dip by sensor at 100
  car too-early leaves 0 speed 72 via A B
  car close leaves 10 speed 72 via A B
  car in-time leaves 56 speed 72 via A B
  car deaf leaves 50 speed 72 via A B
  outage deaf from 0 to 1000
  car too-late leaves 225 speed 72 via A B
  car elsewhere leaves 100 speed 72 via A C
  """

test "each driver's warning distance and the transmissions are shown" with scenarios {
  with_tool([("lane.txt", lane.bytes)], () => {
    expect run_command("lane.txt") == CommandResult {
      stdout: """
        driver     ice  reached at  warning distance  notice  report's age
        too-early  dip     100.0 s    no live report
        close      dip     110.0 s             200 m  10.0 s         0.0 s
        in-time    dip     156.0 s             500 m  25.0 s        31.0 s
        deaf       dip     150.0 s        NOT WARNED
        too-late   dip     325.0 s    no live report
        elsewhere  -             -      no ice ahead
        Warned before 2 of 3 crossings of reported ice.

        relay   reports  repeats  carried  silenced
        sensor        1        0        0        19
        near          0        0        0        20
        far           0       20        0         0
        Used 21 transmissions. Receptions: 50 heard, 3 lost.

        """,
    }
  })
}

test "a seed repeats a run, from a file or from standard input" with scenarios {
  with_tool([("valley.txt", valley)], () => {
    seven = run_command("valley.txt --seed 7")
    expect seven.exit_code == 0 and seven == run_command("- --seed 7", input: valley)
    expect seven != run_command("valley.txt --seed 8")
  })
}

test "a trace lists what happened before the summary" with scenarios {
  short = lane
    .replace("after 200", "after 5")
    .replace("deaf leaves 50", "deaf leaves 25")
    .replace("too-early leaves 0", "too-early leaves 900")
  with_tool(() => {
    expect run_command("- --trace", input: short).stdout
      == """
          100.0000  sensor reports dip (seen at 100.0 s)
          100.0000  near hears dip (seen at 100.0 s) from sensor
          100.0000  far hears dip (seen at 100.0 s) from sensor
          100.0000  close hears dip (seen at 100.0 s) from sensor
          100.0000  close is ALERTED to dip (seen at 100.0 s), 200 m ahead
          100.0251  far repeats dip (seen at 100.0 s)
          100.0251  sensor hears dip (seen at 100.0 s) from far
          100.0251  near hears dip (seen at 100.0 s) from far
          100.0251  near is silenced on dip (seen at 100.0 s) by far
          100.0251  close hears dip (seen at 100.0 s) from far
          100.0251  deaf misses dip (seen at 100.0 s) from far


        """
        + run_command("-", input: short).stdout
  })
}

test "a name can't send commands to the terminal" with scenarios {
  with_tool(() => {
    shown = run_command("- --trace", input: lane.replace("dip", "\u{1b}[2J"))
    expect shown.exit_code == 0 and not shown.stdout.contains("\u{1b}")
  })
}

test "the largest numbers that a scenario may have don't overflow" with scenarios {
  huge = """
    warn-within 1000000000
    expire-after 1000000000
    repeat-every 1000000000
    radio-range 1000000000
    junction A -100000000 -100000000
    junction B 100000000 100000000
    road A B 1000000000
    ice dip on A B 1000000000
    unit sensor on B A 0
    report dip by sensor at 1000000000
    truck slow leaves 1000000000 speed 1 via A B
    car fast leaves 1000000000 speed 1000 via A B
    """
  lines = lines_shown(huge)
  expect lines[1] == "slow dip 4600000000.0 s 1000000000 m 3600000000.0 s 0.0 s"
  expect lines[2] == "fast dip 1003600000.0 s 1000000000 m 3600000.0 s 0.0 s"
}

test "an empty scenario has nothing to show" with scenarios {
  with_tool(() => {
    expect run_command("-", input: "").stdout
      .ends_with("Used 0 transmissions. Receptions: 0 heard, 0 lost.\n")
  })
}

test "mistakes have a message and an exit code" with scenarios {
  expect_refusal("\nroad A B\n", "line 2: no line above declares a junction named A")
  expect_refusal("carry-within 0\ncarry-within 2000\n", "line 2: carry-within is already set")
  with_tool(() => {
    expect run_command("nowhere")
      == CommandResult { exit_code: 2, stderr: "icewarn: \"nowhere\": no such file or folder\n" }
    expect run_command("").exit_code == 2
  })
}

fn seconds(time: Duration) -> Text { "{time.float_seconds().to_fixed(1)} s" }

fn newest_made(ice: Int, before: Moment, entries: [Entry]) -> Seen? {
  made = entries.filter_map(entry => {
    :sent(message, :report) = entry.event else return none
    if message.observation.patch.number != ice or entry.at >= before { return none }
    test_towns.seen_in(message.observation)
  })

  made.max_by(seen => seen.rank())
}

// The drivers' table, with one space between its columns. A driver is NOT WARNED if there would
// have been an alert, had every report been heard at once.
fn drivers_table(town: Town, entries: [Entry]) -> List<Text> {
  var lines: List<Text> = ["driver ice reached at warning distance notice report's age"]
  var warned = 0, missed = 0, cleared = 0, false_alarms = 0
  for node, vehicle in town.vehicles {
    var crossings = List<(Int, Int)>()
    for ice, spot in town.ice {
      for metre in town.metres_on(vehicle, spot) {
        if metre > 0 { crossings.push((metre, ice)) }
      }
    }

    if crossings.is_empty() { lines.push("n{node} - - no ice ahead") }
    for (metre, ice) in crossings.sorted() {
      arrival = vehicle.time_at(metre)
      given = entries.filter_map(entry => {
        :alerted(alert) | :lifted(alert) = entry.event else return none
        is_this = Int(entry.node) == node
          and alert.observation.patch.number == ice
          and vehicle.metres_at(entry.at) + alert.distance == metre
        if is_this { (entry.at, alert.distance, alert.observation.observed_at) } else { none }
      })

      // Alerts and liftings take turns.
      standing = if given.size % 2 == 1 { given.last() } else { none }
      reported = town.reports
        .filter(report => report.ice == ice and not report.is_clear)
        .map(report => (report.at, report.at))
      outcome: Text = if newest_made(ice, arrival, entries)?.is_clear == true {
        cleared += 1
        if standing is not none {
          false_alarms += 1
          "FALSE ALARM"
        } else if given.is_empty() {
          "cleared"
        } else {
          "alert lifted"
        }
      } else if standing is some((at, distance, seen_at)) {
        warned += 1
        "{distance} m {seconds(arrival - at)} {seconds(at - seen_at)}"
      } else if town.alert_time(vehicle, metre, reported) is not none {
        missed += 1
        "NOT WARNED"
      } else {
        "no live report"
      }

      lines.push("n{node} i{ice} {seconds(arrival - Moment.epoch())} {outcome}")
    }
  }

  lines.push(
    "Warned before {warned} of {(warned + missed).with_noun("crossing", "crossings")} of reported ice."
  )
  if town.reports.any(report => report.is_clear) {
    lines.push(
      "False alarms at {false_alarms} of {cleared.with_noun("crossing", "crossings")} of cleared ice."
    )
  }

  lines
}

fn relays_table(town: Town, entries: [Entry]) -> List<Text> {
  var lines: List<Text> = ["relay reports repeats carried silenced"]
  made = town.reports_made(entries)
  for node in 0..town.node_count() {
    if town.vehicles.get(node)?.is_truck == false { continue }
    own = entries.filter(entry => Int(entry.node) == node)
    reports = made.count(report => report.node == node)
    repeats = own.count(entry => entry.event is :sent(_, :repeat))
    carried = own.count(entry => entry.event is :sent(_, :carry))
    silenced = own.count(entry => entry.event is :silenced(_, _))
    lines.push("n{node} {reports} {repeats} {carried} {silenced}")
  }

  sent = entries.count(entry => entry.event is :sent(_, _))
  heard = entries.count(entry => entry.event is :heard(_, _))
  lost = entries.count(entry => entry.event is :lost(_, _))
  lines + [
    "Used {sent.with_noun("transmission", "transmissions")}. Receptions: {heard} heard, {lost} lost.",
  ]
}

// The run's entries have their own checks, in generated_runs.tests and generated_repeats.tests.
test "the tables say what happened in a generated town" (seed: u32) with scenarios {
  town = test_towns.town_of(seed)
  entries = run_of(town.text, seed: seed).entries
  expect lines_shown(town.text, "- --seed {seed}")
    == drivers_table(town, entries) + [""] + relays_table(town, entries)
}

// Ann is within the warning distance from 175 s, and on the ice at 200 s. She hears nothing.
test "a driver is NOT WARNED only if a report was live while the ice was near" with scenarios {
  (reported_at, outcome) =
    each((125, "no live report"), (126, "NOT WARNED"), (199, "NOT WARNED"), (200, "no live report"))
  deaf = """
    warn-within 500
    expire-after 50
    radio-loss 100
    junction A 0 0
    junction B 3000 0
    road A B
    ice dip on A B 2000
    unit sensor on A B 2000
    report dip by sensor at {reported_at}
    car ann leaves 100 speed 72 via A B
    """
  expect lines_shown(deaf)[1] == "ann dip 200.0 s {outcome}"
}

test "each driver is alerted by the route that it takes, at each crossing" with scenarios {
  expect_output(
    """
      radio-range 2000
      warn-within 800
      junction A 0 0
      junction F 1000 0
      junction L 1800 600
      junction R 1800 -600
      road A F
      road F L
      road F R 1400
      ice black on F A 700
      unit sensor on F A 700
      report black by sensor at 0
      car straight leaves 0 speed 72 via L F A
      car turns-off leaves 0 speed 72 via L F R
      car detour leaves 0 speed 72 via L F R F A
      car returns leaves 0 speed 72 via F A F
      """,
    """
      driver     ice    reached at  warning distance  notice  report's age
      straight   black      85.0 s             800 m  40.0 s        45.0 s
      turns-off  -               -      no ice ahead
      detour     black     225.0 s             800 m  40.0 s       185.0 s
      returns    black      35.0 s             700 m  35.0 s         0.0 s
      returns    black      65.0 s             800 m  40.0 s        25.0 s
      Warned before 4 of 4 crossings of reported ice.

      relay   reports  repeats  carried  silenced
      sensor        1      119        0         0
      Used 120 transmissions. Receptions: 112 heard, 0 lost.

      """,
  )
}

test "a crossing counts toward the total only if a report was live while the ice was near"
    with scenarios {
  expect_output(
    """
      warn-within 500
      expire-after 50
      radio-loss 100
      junction A 0 0
      junction B 3000 0
      road A B
      ice black on A B 2000
      unit sensor on A B 2000
      report black by sensor at 100
      car first leaves 0 speed 72 via A B
      car second leaves 1 speed 72 via A B
      car third leaves 74 speed 72 via A B
      car fourth leaves 75 speed 72 via A B
      """,
    """
      driver  ice    reached at  warning distance  notice  report's age
      first   black     100.0 s    no live report
      second  black     101.0 s        NOT WARNED
      third   black     174.0 s        NOT WARNED
      fourth  black     175.0 s    no live report
      Warned before 0 of 2 crossings of reported ice.

      relay   reports  repeats  carried  silenced
      sensor        1        9        0         0
      Used 10 transmissions. Receptions: 0 heard, 7 lost.

      """,
  )
}

test "a seed always gives the same losses" with scenarios {
  expect_output(
    """
      expire-after 120
      radio-loss 40
      junction A 0 0
      junction B 2000 0
      road A B
      ice black on A B 0
      unit sensor on A B 0
      unit near on A B 140
      unit mid on A B 280
      unit back on A B 560
      report black by sensor at 0
      car ann leaves 0 speed 72 via B A
      car bob leaves 10 speed 72 via B A
      """,
    """
      driver  ice    reached at  warning distance  notice  report's age
      ann     black     100.0 s             800 m  40.0 s        60.0 s
      bob     black     110.0 s             800 m  40.0 s        70.0 s
      Warned before 2 of 2 crossings of reported ice.

      relay   reports  repeats  carried  silenced
      sensor        1        8        0        15
      near          0       14        0        10
      mid           0       11        0        13
      back          0       24        0         0
      Used 58 transmissions. Receptions: 89 heard, 39 lost.

      """,
    args: "- --seed 7",
  )
}

test "a route against a one-way street is refused" with scenarios {
  expect_refusal(
    """
      junction A 0 0
      junction B 1000 0
      junction C 1000 500
      road A B
      one-way B C
      car ann leaves 0 speed 50 via C B A
      """,
    "line 6: no road leads from C to B",
  )
}
