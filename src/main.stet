import cli
import io
import system
import ./fleet { Days }
import ./fleet_file { Scenario }
import ./network { Conditions, Hours, Percent }
import ./report
import ./simulation { CrashesPerYear, Faults, Simulation }
import ./timeline

// Simulates storage nodes that stagger the wear of their flash drives, and prints a replacement
// calendar, the risky groups and the extra wear from moving.
data Options {
  fleet: cli.File,              // a JSON file that describes the drives, the data and the crew
  days: Days = 90,              // how many days to simulate
  seed: Int = 1,                // chooses the faults; a seed repeats its run
  log: Bool,                    // first print what each node did
  lost: Percent = 5,            // the share of messages that are lost
  repeated: Percent = 2,        // the share of messages that arrive twice
  late: Percent = 10,           // the share of messages that are late
  max_delay: Hours = 48,        // how late a message can be
  crashes: CrashesPerYear = 4,  // how often each node crashes in a year
  max_downtime: Hours = 72,     // how long a crashed node can stay down
}

Options is cli.Cli {
  fleet as "FLEET",
  lost as "--lost PERCENT",
  repeated as "--repeated PERCENT",
  late as "--late PERCENT",
  max_delay as "--max-delay HOURS",
  max_downtime as "--max-downtime HOURS"
}

fn Options.faults(self) -> Faults {
  Faults {
    network: Conditions { lost: @lost, repeated: @repeated, late: @late, max_delay: @max_delay },
    crashes_per_year: @crashes,
    max_downtime: @max_downtime,
  }
}

fn report_error(exit_code: u8, message: Str) -> u8 {
  io.report(exit_code, "stagger: {system.unquoted_line(message)}")
}

fn main() -> u8 {
  options = cli.read<Options>("stagger") catch e { return cli.report(e) }
  source = io.read(options.fleet.path()) catch e { return report_error(2, "{e}") }
  Scenario { fleet: parsed, surprises } = fleet_file.parse(source) catch e {
    return report_error(2, e.message)
  }

  var run = Simulation(parsed, options.faults(), options.seed, surprises)
  var without_moves = Simulation.without_moves(parsed, options.faults(), surprises)
  run.run(options.days)
  without_moves.run(options.days)

  var output = report.text(run, without_moves)
  if options.log { output = timeline.text(run) + "\n" + output }
  io.with_stdout(add => add(output)) catch e {
    return report_error(3, "the output is incomplete: {e}")
  }

  0
}
