// Runs the real main on a simulated machine, for tests of its whole output.
import server/scenarios { CommandResult, run_command }
import ./main

// Within `scene`, `run_command` runs the program, on a disk that has these files.
pub fn with_tool(files: [(Str, [u8])] = [], scene: fn()) {
  scenarios.run(main.main, autostart: false, files: files, scene)
}

pub fn expect_output(scenario: Str, stdout: Str, args: Str = "-") {
  expect_result(scenario, args, CommandResult { stdout })
}

// The scenario has a mistake, which this is the message for.
pub fn expect_refusal(scenario: Str, message: Str) {
  expect_result(scenario, "-", CommandResult { exit_code: 1, stderr: "icewarn: {message}\n" })
}

fn expect_result(scenario: Str, args: Str, expected: CommandResult) {
  with_tool(() => { expect run_command(args, input: scenario) == expected })
}

// The lines that a successful run prints, with one space between their columns.
pub fn lines_shown(scenario: Str, args: Str = "-") -> List<Text> {
  var lines = List<Text>()
  with_tool(() => {
    shown = run_command(args, input: scenario)
    expect shown.exit_code == 0 and shown.stderr == ""
    lines = shown.stdout.lines().map(line => line.words().list().join(" "))
  })

  lines
}
