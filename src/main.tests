// These tests, and those in end_to_end/, run the real main on a simulated machine.
import json
import server/scenarios { CommandResult, main_host, read_file, run_command, write_file }
import ./car { Battery }
import ./samples {
  LoneUnit, PlainCar, car_json, half_changed_car, release_json, sample_car, sample_groups,
  with_battery, with_charge, with_parked_seconds,
}

pub fn with_tool(scene: fn()) {
  scenarios.run(
    main,
    autostart: false,
    files: [("car", car_json), ("release", release_json)],
    scene,
  )
}

pub fn run_with_faults(faults: Str) -> CommandResult {
  write_file("faults", faults)
  run_command("car release --faults faults")
}

// Expects the run to stop with that one message, and to leave every file as it was.
pub fn expect_refusal(arguments: Str, why: Str) {
  before = main_host().edit_disk(disk => copy disk.files)
  expect run_command(arguments) == CommandResult { exit_code: 2, stderr: "carupdate: {why}\n" }
  expect main_host().edit_disk(disk => copy disk.files) == before
}

// The lines of the news that are about whole groups.
pub fn group_news(result: CommandResult) -> List<Text> {
  result.stdout.lines().filter(line => line.contains("  group ")).map(line => copy line)
}

// Whether a file has this JSON, however it's laid out.
pub fn holds(path: Str, expected: Str) -> Bool {
  read_file(path) is some(saved) and json.equals(saved, expected)
}

pub fn write_plain_car(plain: PlainCar) {
  write_file("car", plain.car_file())
  write_file("release", plain.release_file())
}

// The car draws 0.1 Wh a second. Each unit is a group, with estimates of 20 s to install and 20 s
// to undo.
pub fn write_small_car(names: [Str], parked_seconds: Int = 3600, charge_wh: Int = 420) {
  units = names.map(name => LoneUnit {
    name,
    group: "{name}s",
    has_spare: false,
    joules_per_mb: 0,
    restart_seconds: 1,
    old_bytes: 13_000,
    new_bytes: 13_000,
  })

  battery = Battery { charge_wh, start_wh: 300, awake_watts: 360 }
  write_plain_car(PlainCar { units, bytes_per_second: 1000, parked_seconds, battery })
}

test "an empty release lists the car's versions" with scenarios {
  with_tool(() => {
    write_file("release", `{"groups": []}`)
    result = run_command("car release")
    expect result.exit_code == 0
    expect result.stdout.contains("\nbrakes    2.0   2.0   -      not in the release\n")
    expect result.stdout.ends_with("\nReady to drive. Every group is up to date.\n")
  })
}

test "a car that's too low to start isn't ready" with scenarios {
  with_tool(() => {
    write_file("car", with_charge(car_json, 299))
    result = run_command("car release")
    expect result.exit_code == 3
    expect result.stdout.ends_with("\nNOT ready to drive. The battery is too low to start.\n")
  })
}

test "wrong input is refused before the car is touched" with scenarios {
  with_tool(() => {
    expect_refusal("car gone", "gone: no such file or folder")

    write_file("release", release_json.replace(`"mirror"`, `"wiper"`))
    expect_refusal("car release", "release: the car has no unit wiper")
    expect_refusal("car", "too few arguments for CAR RELEASE: expected 2 (see --help)")
    expect run_command("--help").stdout.contains("usage")
  })
}

test "the sample is installed, with its groups side by side" with scenarios {
  with_tool(() => {
    result = run_command("car release")
    expect result.exit_code == 0
    expect group_news(result) == [
      "0:00:00  group driving: started; it needs 0:05:12 and 8.5 Wh to install and undo",
      "0:00:00  group network: started; it needs 0:01:12 and 1.9 Wh to install and undo",
      "0:00:00  group doors: started; it needs 0:02:38 and 4.0 Wh to install and undo",
      "0:00:00  group display: started; it needs 0:10:42 and 17.3 Wh to install and undo",
      "0:01:02  group doors: installed",
      "0:02:12  group driving: installed",
      "0:02:25  group network: installed",
      "0:08:17  group display: installed",
    ]
    expect result.stdout.contains("0:00:30  central: held steady for the units behind it\n")
    expect result.stdout.contains("0:02:12  central: restarting into 4.1\n")
    expect result.stdout.contains("\nbrakes    2.0   2.1   driving  up to date\n")
  })
}

test "a group waits until others have freed enough time" with scenarios {
  with_tool(() => {
    write_file("car", with_parked_seconds(car_json, 900))
    result = run_command("car release")
    expect result.exit_code == 0
    expect result.stdout.contains("0:02:12  group display: started")
  })
}

test "a group that the battery can't cover is left for another day" with scenarios {
  with_tool(() => {
    write_file("car", with_charge(car_json, 316))
    result = run_command("car release")
    expect result.exit_code == 1
    expect result.stdout.contains("group display: not started; it needs 0:10:42 and 17.3 Wh")
    expect result.stdout.contains("\nscreen    11.2  11.2  display  not updated\n")
    expect result.stdout.ends_with("\nReady to drive. Still to be updated: display.\n")
  })
}

test "a fault has to name a unit of the car" with scenarios {
  with_tool(() => {
    write_file("faults", `[{"type": "silence", "unit": "wiper", "at": 0}]`)
    expect_refusal("car release --faults faults", "faults: the car has no unit wiper")
  })
}

test "a fault with a mistyped version is refused" with scenarios {
  with_tool(() => {
    write_file("faults", `[{"type": "wont_start", "unit": "motor", "version": "6.00"}]`)
    expect_refusal(
      "car release --faults faults",
      "faults: the release has no version 6.00 for motor, only 5.1 and 6.0",
    )
  })
}

test "a unit that the release changes can only fail to start one of its own two versions"
    with scenarios {
  with_tool(() => {
    changes = sample_groups().flat_map(group => copy group.changes)
    images = changes.flat_map(change => [(change.unit, change.from), (change.unit, change.to)])
    unit = each(0..sample_car().units.size)
    name = sample_car().units[unit].name
    own = changes.first_where(change => change.unit == unit)
    for (owner, image) in images {
      // The early return only keeps the run short.
      faults_file = """
        [\{"type": "early_return", "at": 0, "seconds": 0},
        \{"type": "wont_start", "unit": "{name}", "version": "{image.version}"}]
        """

      if own is some(change) and owner != unit {
        write_file("faults", faults_file)
        known = "{change.from.version} and {change.to.version}"
        expect_refusal(
          "car release --faults faults",
          "faults: the release has no version {image.version} for {name}, only {known}",
        )
      } else {
        expect run_with_faults(faults_file).exit_code == 1
      }
    }
  })
}

test "a group is mismatched if the units that are heard disagree" with scenarios {
  with_tool(() => {
    write_file("car", with_parked_seconds(half_changed_car(), 0))
    result = run_with_faults(`[{"type": "silence", "unit": "motor", "at": 0}]`)
    expect result.stdout.contains("\nsteering  7.3   7.3      driving  MISMATCHED\n")
    problems = "Versions don't match in: driving. Not heard running: motor."
    expect result.stdout.ends_with("\nNOT ready to drive. {problems} Finished 0:00:30 late.\n")
  })
}

test "a group that can't be heard isn't called mismatched" with scenarios {
  with_tool(() => {
    // Every group behind the gateway is installed before it goes silent.
    result = run_with_faults(`[{"type": "silence", "unit": "central", "at": 200}]`)
    expect result.exit_code == 3
    expect result.stdout.contains("group driving: installed\n")
    expect result.stdout.contains("\nbrakes    2.0   unknown  driving  unknown\n")
    unheard = "central, brakes, steering, motor, door, mirror, lights"
    expect result.stdout.ends_with("\nNOT ready to drive. Not heard running: {unheard}.\n")
  })
}

const late: Str = embed "expected/late.txt"

test "a car that's finished after it's needed is called late" with scenarios {
  with_tool(() => {
    expect run_with_faults(`[{"type": "early_return", "at": 131, "seconds": 30}]`)
      == CommandResult { exit_code: 1, stdout: late }
  })
}

test "the version check counts toward being late, but its last second and later calls don't"
    with scenarios {
  with_tool(() => {
    // The update ends at 497 s, and the lights are then waited for until 510 s.
    silence = `{"type": "silence", "unit": "lights", "at": 490, "seconds": 20}`
    (at, ending) = each((509, " Finished 0:00:01 late."), (510, ""), (511, ""))
    call = `{"type": "early_return", "seconds": 0, "at": ` + "{at}}"
    result = run_with_faults("[{silence}, {call}]")
    expect result.exit_code == 0
    expect result.stdout.lines().last() == "Ready to drive. Every group is up to date.{ending}"
  })
}

const charge_for_one: Str = embed "expected/charge_for_one.txt"

test "a group starts if it just fits beside the charge for 30 seconds" with scenarios {
  with_tool(() => {
    write_small_car(["door", "seat"], charge_wh: 307)
    expect run_with_faults("[]") == CommandResult { exit_code: 1, stdout: charge_for_one }
  })
}

test "a silent unit is only waited for while there's charge to spare" with scenarios {
  with_tool(() => {
    // There's 1 Wh to spare, which starts no group, and keeps the car awake for 18 s.
    battery = Battery { charge_wh: 301, start_wh: 300, awake_watts: 200 }
    write_file("car", with_battery(car_json, battery))
    heard = run_with_faults(`[{"type": "silence", "unit": "lights", "at": 0, "seconds": 18}]`)
    expect heard.exit_code == 1

    unheard = run_with_faults(`[{"type": "silence", "unit": "lights", "at": 0, "seconds": 19}]`)
    expect unheard.stdout.lines().last() == "NOT ready to drive. Not heard running: lights."
  })
}

test "waiting for a silent unit doesn't flatten a battery that needs nothing to start"
    with scenarios {
  with_tool(() => {
    // The battery holds exactly 18 s.
    battery = Battery { charge_wh: 1, start_wh: 0, awake_watts: 200 }
    write_file("car", with_battery(car_json, battery))
    result = run_with_faults(`[{"type": "silence", "unit": "lights", "at": 0, "seconds": 19}]`)
    expect result.stdout.lines().last() == "NOT ready to drive. Not heard running: lights."
  })
}

test "a second's orders are in flight together, and the speed changes nothing else" with scenarios {
  with_tool(() => {
    began = Clock.monotonic()
    paced = run_command("car release --speed 1")

    // The update takes 497 s of the car's time, in which it gives about 1,000 orders.
    expect 497s <= Clock.monotonic() - began < 510s
    expect paced == run_command("car release")
    expect_refusal("car release --speed 0", "--speed: must be at least 1 (see --help)")
  })
}

test "--parked and --charge stand in for the car's own, with the same limits" with scenarios {
  with_tool(() => {
    value = each(-1, 0, 306, 1_000_000_000, 1_000_000_001)
    (option, own) = each(
      ("--parked", with_parked_seconds(car_json, value)),
      ("--charge", with_charge(car_json, value)),
    )

    given = run_command("car release {option} {value}")
    if 0 <= value <= 1_000_000_000 {
      expect given.exit_code != 2
    } else {
      expect_refusal(
        "car release {option} {value}",
        "{option} must be 0 to 1000000000 (see --help)",
      )
    }

    write_file("car", own)
    in_file = run_command("car release")
    expect given.exit_code == in_file.exit_code and given.stdout == in_file.stdout
  })
}

const two_files_of_faults: Str = embed "expected/two_files_of_faults.txt"

test "a second --faults adds to the first" with scenarios {
  with_tool(() => {
    write_file("faults", `[{"type": "wont_start", "unit": "motor", "version": "6.0"}]`)
    write_file("more", `[{"type": "damaged_image", "unit": "door"}]`)
    expect run_command("car release --faults faults --faults more")
      == CommandResult { exit_code: 1, stdout: two_files_of_faults }
  })
}

test "however the faults are dealt among files, the run is as if they were in one" with scenarios {
  with_tool(() => {
    // Each of these changes the news.
    all = [
      `{"type": "wont_start", "unit": "motor", "version": "6.0"}`,
      `{"type": "damaged_image", "unit": "door", "times": 2}`,
      `{"type": "early_return", "at": 140, "seconds": 90}`,
    ]

    var files: List<List<Str>> = [[], [], []]
    for fault in all { files[each(0..3)].push(fault) }
    for i, dealt in files { write_file("part{i}", "[{dealt.join(",")}]") }
    expect run_command("car release --faults part0 --faults part1 --faults part2")
      == run_with_faults("[{all.join(",")}]")
  })
}

test "every file of faults is checked, and the first wrong one is named" with scenarios {
  with_tool(() => {
    write_file("right", "[]")
    write_file("broken", "[")
    write_file("mistyped", `[{"type": "silence", "unit": "wiper", "at": 0}]`)
    names = List.filled_by(3, _ => each("right", "broken", "mistyped", "gone"))
    first_wrong = names.first_where(name => name != "right") else "right"
    expect run_command("car release --parked 0 --faults {names.join(" --faults ")}")
      == run_command("car release --parked 0 --faults {first_wrong}")
  })
}
