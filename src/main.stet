// carupdate CAR RELEASE [--faults FILE]
//
// Reads the files, connects the worker to a simulated car, and prints how it went.
import cli
import io
import system
import ./bench { Bench, SimulatedCar }
import ./car { Car }
import ./faults
import ./input { Invalid }
import ./link { Link }
import ./release { Group }
import ./report
import ./simulator { Simulator }
import ./update { Update }
import ./verdict
import ./worker

// Updates the control units of a simulated, parked car.
data Options {
  car: cli.File,      // the car's battery, lines and units, in JSON
  release: cli.File,  // the groups of units to change, in JSON
  faults: cli.File?,  // what goes wrong in the car, in JSON
}

Options is cli.Cli { car as "CAR", release as "RELEASE" }

// Reads and parses a file, and names it in any complaint.
fn load<T: Owned>(file: cli.File, parse: fn([u8]) -> T fails Invalid) -> T {
  source = io.read(file.path()) catch e { fail Invalid { why: e.unquoted() } }
  parse(source) catch e { fail Invalid { why: "{file.text()}: {e.why}" } }
}

fn update_and_report(vehicle: Car, groups: [Group]) -> u8 {
  worker.drive(Update.new(vehicle, groups))
  findings = worker.inspect(vehicle.units.size)
  outcome = verdict.judge(groups, findings)
  Console.print("\n{report.version_list(vehicle, groups, findings)}")
  Console.print(report.verdict_line(outcome, vehicle, groups, findings))
  outcome.exit_code
}

fn run(options: Options) -> u8 {
  vehicle = load(options.car, car.parse)
  groups = load(options.release, source => release.parse(source, vehicle))
  mishaps = if options.faults is some(file) {
    load(file, source => faults.parse(source, vehicle))
  } else {
    []
  }

  with SimulatedCar = Simulator.new(vehicle, mishaps) {
    with Link = (Bench {}) { update_and_report(vehicle, groups) }
  }
}

fn main() -> u8 {
  options = cli.read<Options>("carupdate") catch e { return cli.report(e) }
  run(options) catch e { io.report(2, "carupdate: {system.unquoted_line(e.why)}") }
}
