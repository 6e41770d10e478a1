// Reads the command line and the files that it names, and checks them all before the car is
// touched.
import cli
import io
import ./car { Car }
import ./faults { Fault }
import ./input { Invalid, Seconds, WattHours }
import ./release { Group }
import ./saving { Destination }

// The comments on Options are the text of --help, which lists the fields in this order.
//
// If `stet prove` hangs after a change here, suspect that order. While Options was passed on to the
// update and the save, having `faults` above the numbers made it run for 20 minutes with no answer.
// The cause wasn't found, but the hang went away once everything after this module took a Setup.

// Updates the control units of a simulated, parked car.
pub data Options {
  car: cli.File,           // the car's battery, lines and units, in JSON
  release: cli.File,       // the groups of units to change, in JSON
  speed: Speed?,           // run at N times real time, and not as fast as possible
  parked: Seconds?,        // the time until the car is needed, in place of its parked_seconds
  charge: WattHours?,      // the battery's charge, in place of its charge_wh
  save: cli.File?,         // write the car for the next run, which may replace CAR
  faults: List<cli.File>,  // what goes wrong in the car, in JSON
  skip: List<Text>,        // leave this group alone for this run
}

type Speed = Int where 1 <= it, "must be at least 1"

pub Options is cli.Cli {
  car as "CAR"
  release as "RELEASE"
  parked as "--parked SECONDS"
  charge as "--charge WH"
  skip as "--skip GROUP"
}

// All that one run needs.
pub type Setup {
  pub readonly as_read: Car,  // the car as its file has it, which is what a saved car starts from
  pub readonly vehicle: Car,  // the same, with --parked and --charge
  pub readonly groups: List<Group>,
  pub readonly mishaps: List<Fault>,
  pub readonly destination: Destination?,
  pub readonly pace: Duration,  // how long one second of the car's time really takes
}
  claim release.changes_no_unit_twice(@groups)

// Fails at the first mistake. The files are checked first, then --skip, and then --save.
pub fn Setup.read(options: Options) -> Setup {
  as_read = load(options.car, car.parse)
  vehicle = as_read.at_stop(options.parked, options.charge)
  listed = load(options.release, source => release.parse(source, vehicle))
  mishaps =
    options.faults.flat_map(file => load(file, source => faults.parse(source, vehicle, listed)))

  groups = release.skip(listed, options.skip)
  destination =
    options.save.map(file => Destination { file, release: options.release, faults: options.faults })
  if destination is some(chosen) { chosen.check() }

  pace = if options.speed is some(speed) { 1s / speed } else { 0s }
  Setup { as_read, vehicle, groups, mishaps, destination, pace }
}

// Reads and parses a file, and names it in any complaint.
fn load<T: Owned>(file: cli.File, parse: fn([u8]) -> T fails Invalid) -> T {
  source = io.read(file.path()) catch e { fail Invalid { why: e.unquoted() } }
  parse(source) catch e { fail Invalid { why: "{file.text()}: {e.why}" } }
}
