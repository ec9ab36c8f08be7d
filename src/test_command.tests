// Runs the real main on a simulated machine, for tests of its whole output.
import server/scenarios { CommandResult, run_command }
import ./main

pub fn expect_output(scenario: Str, stdout: Str, args: Str = "-") {
  scenarios.run(main.main, autostart: false, () => {
    expect run_command(args, input: scenario) == CommandResult { stdout }
  })
}

// The scenario has a mistake, which this is the message for.
pub fn expect_refusal(scenario: Str, message: Str) {
  scenarios.run(main.main, autostart: false, () => {
    expect run_command("-", input: scenario)
      == CommandResult { exit_code: 1, stderr: "icewarn: {message}\n" }
  })
}
