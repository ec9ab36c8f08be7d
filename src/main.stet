import cli
import io
import system
import ./scenario { Scenario }
import ./scenario_file
import ./simulation
import ./tables
import ./tally { Tally }
import ./trace

// Simulates ice warnings, and shows each driver's warning distance and the transmissions used.
data Options {
  scenario: cli.FileOrDash,  // the map, routes, ice reports and radio losses
  seed: Int = 1,             // chooses which messages are lost
  trace: Bool,               // first list every transmission, reception and alert
}

Options is cli.Cli { scenario as "SCENARIO" }

fn load(file: cli.FileOrDash) -> Scenario {
  scenario_file.parse(io.reader_or_stdin(file.path()).read_all())
}

fn simulate_and_print(scenario: Scenario, options: Options) {
  var results = Tally(scenario)
  io.with_stdout(print => {
    simulation.run(scenario, options.seed, entry => {
      results.add(entry)
      if options.trace { print("{trace.line(scenario, entry)}\n") }
    })

    if options.trace { print("\n") }
    print(tables.text(results, scenario))
  })
}

fn main() -> u8 {
  options = cli.read<Options>("icewarn") catch e { return cli.report(e) }
  given = load(options.scenario) catch e {
    return match e {
      io.Error(reason) => io.report(2, "icewarn: {reason}")
      scenario_file.BadLine(line) =>
        io.report(1, "icewarn: line {line.number}: {system.unquoted_line(line.reason)}")
    }
  }

  simulate_and_print(given, options) catch e {
    return io.report(3, "icewarn: output was lost: {e}")
  }

  0
}
