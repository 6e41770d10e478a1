// carupdate CAR RELEASE [--speed N] [--parked SECONDS] [--charge WH] [--save FILE]
//   [--faults FILE]... [--skip GROUP]...
//
// Reads the files, connects the worker to a simulated car, and prints how it went.
import cli
import io
import sockets
import system
import ./bench { Bench, SimulatedCar }
import ./car { Car }
import ./exit_code
import ./faults
import ./input { Invalid, Seconds, WattHours, WrongOption }
import ./link { Link }
import ./release { Group }
import ./report
import ./saving { Destination }
import ./simulator { Simulator }
import ./update { Update }
import ./verdict
import ./worker

// Updates the control units of a simulated, parked car.
data Options {
  car: cli.File,           // the car's battery, lines and units, in JSON
  release: cli.File,       // the groups of units to change, in JSON
  speed: Speed?,           // run at N times real time, and not as fast as possible
  parked: Seconds?,        // the time until the car is needed, in place of its parked_seconds
  charge: WattHours?,      // the battery's charge, in place of its charge_wh
  save: cli.File?,         // write the car for the next run, which may replace CAR
  faults: List<cli.File>,  // what goes wrong in the car, in JSON
  skip: List<Text>,        // leave this group alone for this run
}

type Speed = Int where 1 <= it, "must be at least 1"

Options is cli.Cli {
  car as "CAR"
  release as "RELEASE"
  parked as "--parked SECONDS"
  charge as "--charge WH"
  skip as "--skip GROUP"
}

// The worker's claims cover every order that the car gets.
claim never uses Link.send except [worker.drive, worker.inspect]

// No file is changed but by `save`, which first makes sure that it isn't the release or the faults.
claim never uses files except [files.read, Destination.save]

// Reads and parses a file, and names it in any complaint.
fn load<T: Owned>(file: cli.File, parse: fn([u8]) -> T fails Invalid) -> T {
  source = io.read(file.path()) catch e { fail Invalid { why: e.unquoted() } }
  parse(source) catch e { fail Invalid { why: "{file.text()}: {e.why}" } }
}

// `as_read` is the car without this stop's options.
fn update_and_report(vehicle: Car, as_read: Car, groups: [Group], destination: Destination?) -> u8 {
  proved require release.changes_no_unit_twice(groups)

  ended = worker.drive(Update.new(vehicle, groups, may_load_ahead: destination is not none))
  findings = worker.inspect(vehicle.units.size)
  outcome = verdict.judge(groups, findings)
  Console.print("\n{report.version_list(vehicle, groups, findings)}")

  var has_failed_to_save = false
  if destination is some(chosen) {
    spares = ended.spares(vehicle)
    {
      chosen.save(as_read, findings, spares)
      if report.spares_line(as_read, spares) is some(line) { Console.print(line) }
    } catch e {
      io.print_error("carupdate: the car wasn't saved: {e.why}")
      has_failed_to_save = true
    }
  }

  Console.print(report.verdict_line(outcome, vehicle, groups, findings))
  exit_code.after_run(outcome, has_failed_to_save)
}

fn run(options: Options) -> u8 {
  as_read = load(options.car, car.parse)
  vehicle = as_read.at_stop(options.parked, options.charge)
  listed = load(options.release, source => release.parse(source, vehicle))
  mishaps =
    options.faults.flat_map(file => load(file, source => faults.parse(source, vehicle, listed)))

  groups = release.skip(listed, options.skip)
  destination =
    options.save.map(file => Destination { file, release: options.release, faults: options.faults })
  if destination is some(chosen) { chosen.check() }

  pace = if options.speed is some(speed) { 1s / speed } else { 0s }
  (code, signal) = with SimulatedCar = Simulator.new(vehicle, mishaps) {
    with Link = (Bench { pace }) {
      // A Ctrl-C kills the run if it follows a signal that the same call caught, so it has a call
      // of its own.
      sockets.until_signal([:term, :hup], forever, () => {
        sockets.until_signal([:int], forever, () => {
          update_and_report(vehicle, as_read, groups, destination)
        }).0
      })
    }
  }

  // After any other signal the report has been printed, and the exit code should agree with it.
  if signal == :pipe { Signals.exit_with_signal(:pipe) }
  code
}

fn main() -> u8 {
  options = cli.read<Options>("carupdate") catch e { return cli.report(e) }
  run(options) catch e {
    why = match e {
      Invalid(mistake) => mistake.why
      WrongOption(mistake) => mistake.why
    }

    io.report(exit_code.refused, "carupdate: {system.unquoted_line(why)}")
  }
}
