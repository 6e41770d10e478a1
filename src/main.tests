// Runs the real main on a simulated machine, for the tests in end_to_end/.
import json
import server/scenarios { CommandResult, main_host, read_file, run_command, write_file }
import ./car { Battery }
import ./samples { LoneUnit, PlainCar, car_json, release_json }

pub fn with_tool(scene: fn()) {
  scenarios.run(
    main,
    autostart: false,
    files: [("car", car_json), ("release", release_json)],
    scene,
  )
}

pub fn run_with_faults(faults: Str) -> CommandResult {
  write_file("faults", faults)
  run_command("car release --faults faults")
}

// Expects the run to stop with that one message, and to leave every file as it was.
pub fn expect_refusal(arguments: Str, why: Str) {
  before = main_host().edit_disk(disk => copy disk.files)
  expect run_command(arguments) == CommandResult { exit_code: 2, stderr: "carupdate: {why}\n" }
  expect main_host().edit_disk(disk => copy disk.files) == before
}

// The lines of the news that are about whole groups.
pub fn group_news(result: CommandResult) -> List<Text> {
  result.stdout.lines().filter(line => line.contains("  group ")).map(line => copy line)
}

// Whether a file has this JSON, however it's laid out.
pub fn holds(path: Str, expected: Str) -> Bool {
  read_file(path) is some(saved) and json.equals(saved, expected)
}

pub fn write_plain_car(plain: PlainCar) {
  write_file("car", plain.car_file())
  write_file("release", plain.release_file())
}

// The car draws 0.1 Wh a second. Each unit is a group, with estimates of 20 s to install and 20 s
// to undo.
pub fn write_small_car(names: [Str], parked_seconds: Int = 3600, charge_wh: Int = 420) {
  units = names.map(name => LoneUnit {
    name,
    group: "{name}s",
    has_spare: false,
    joules_per_mb: 0,
    restart_seconds: 1,
    old_bytes: 13_000,
    new_bytes: 13_000,
  })

  battery = Battery { charge_wh, start_wh: 300, awake_watts: 360 }
  write_plain_car(PlainCar { units, bytes_per_second: 1000, parked_seconds, battery })
}
