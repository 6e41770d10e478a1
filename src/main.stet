// carupdate CAR RELEASE [--speed N] [--parked SECONDS] [--charge WH] [--save FILE]
//   [--faults FILE]... [--skip GROUP]...
//
// Connects the worker to a simulated car, has the car saved if that's asked for, and prints how it
// went. src/setup.stet reads the command line and the files.
import cli
import io
import system
import ./bench { Bench, SimulatedCar }
import ./exit_code
import ./input { Invalid, WrongOption }
import ./interruptions
import ./link { Link }
import ./report
import ./saving { Destination }
import ./setup { Options, Setup }
import ./simulator { Simulator }
import ./update { Update }
import ./verdict
import ./worker

// The worker's claims cover every order that the car gets.
claim never uses Link.send except [worker.drive, worker.inspect]

// No file is changed but by `save`, which first makes sure that it isn't the release or the faults.
claim never uses files except [files.read, Destination.save]

fn main() -> u8 {
  options = cli.read<Options>("carupdate") catch e { return cli.report(e) }
  given = Setup.read(options) catch e {
    why = match e {
      Invalid(mistake) => mistake.why
      WrongOption(mistake) => mistake.why
    }

    return io.report(exit_code.refused, "carupdate: {system.unquoted_line(why)}")
  }

  with SimulatedCar = Simulator.new(given.vehicle, given.mishaps) {
    with Link = (Bench { pace: given.pace }) {
      interruptions.run_cancelable(() => update_and_report(given))
    }
  }
}

fn update_and_report(given: Setup) -> u8 {
  Setup { as_read, vehicle, groups, destination, .. } = given
  ended = worker.drive(Update.new(vehicle, groups, may_load_ahead: destination is not none))
  findings = worker.inspect(vehicle.units.size)
  outcome = verdict.judge(groups, findings)
  Console.print("\n{report.version_list(vehicle, groups, findings)}")

  var has_failed_to_save = false
  if destination is some(chosen) {
    spares = ended.spares(vehicle)
    {
      chosen.save(as_read, findings, spares)
      if report.spares_line(as_read, spares) is some(line) { Console.print(line) }
    } catch e {
      io.print_error("carupdate: the car wasn't saved: {e.why}")
      has_failed_to_save = true
    }
  }

  Console.print(report.verdict_line(outcome, vehicle, groups, findings))
  exit_code.after_run(outcome, has_failed_to_save)
}
