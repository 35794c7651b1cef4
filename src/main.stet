import cli
import io
import system
import ./fleet_file

// Simulates storage nodes that stagger the wear of their flash drives.
data Options {
  fleet: cli.File,  // a JSON file that describes the drives, the data and the crew
}

Options is cli.Cli { fleet as "FLEET" }

fn report_error(exit_code: u8, message: Str) -> u8 {
  io.report(exit_code, "stagger: {system.unquoted_line(message)}")
}

fn main() -> u8 {
  options = cli.read<Options>("stagger") catch e { return cli.report(e) }
  source = io.read(options.fleet.path()) catch e { return report_error(2, "{e}") }
  fleet = fleet_file.parse(source) catch e { return report_error(2, e.message) }

  output = "{fleet.drives.size.with_noun("drive")}, {fleet.groups.size.with_noun("group")}\n"
  io.with_stdout(add => add(output)) catch e {
    return report_error(3, "the output is incomplete: {e}")
  }

  0
}
