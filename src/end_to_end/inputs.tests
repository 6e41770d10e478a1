// The files and options, and mistakes in them.
import server/scenarios { CommandResult, run_command, write_file }
import ../main { expect_refusal, run_with_faults, with_tool }
import ../samples {
  car_json, release_json, sample_car, sample_groups, with_charge, with_parked_seconds,
}

test "wrong input is refused before the car is touched" with scenarios {
  with_tool(() => {
    expect_refusal("car gone", "gone: no such file or folder")

    write_file("release", release_json.replace(`"mirror"`, `"wiper"`))
    expect_refusal("car release", "release: the car has no unit wiper")
    expect_refusal("car", "too few arguments for CAR RELEASE: expected 2 (see --help)")
    expect run_command("--help").stdout.contains("usage")
  })
}

test "a car whose gateways form a loop is refused" with scenarios {
  with_tool(() => {
    write_file("car", car_json.replace(`"gateway": "door"`, `"gateway": "mirror"`))
    expect_refusal("car release", "car: mirror can't be reached, since its gateways form a loop")
  })
}

test "--parked and --charge stand in for the car's own, with the same limits" with scenarios {
  with_tool(() => {
    value = each(-1, 0, 306, 1_000_000_000, 1_000_000_001)
    (option, own) = each(
      ("--parked", with_parked_seconds(car_json, value)),
      ("--charge", with_charge(car_json, value)),
    )

    given = run_command("car release {option} {value}")
    if 0 <= value <= 1_000_000_000 {
      expect given.exit_code != 2
    } else {
      expect_refusal(
        "car release {option} {value}",
        "{option} must be 0 to 1000000000 (see --help)",
      )
    }

    write_file("car", own)
    in_file = run_command("car release")
    expect given.exit_code == in_file.exit_code and given.stdout == in_file.stdout
  })
}

test "a fault has to name a unit of the car" with scenarios {
  with_tool(() => {
    write_file("faults", `[{"type": "silence", "unit": "wiper", "at": 0}]`)
    expect_refusal("car release --faults faults", "faults: the car has no unit wiper")
  })
}

test "a fault with a mistyped version is refused" with scenarios {
  with_tool(() => {
    write_file("faults", `[{"type": "wont_start", "unit": "motor", "version": "6.00"}]`)
    expect_refusal(
      "car release --faults faults",
      "faults: the release has no version 6.00 for motor, only 5.1 and 6.0",
    )
  })
}

test "a unit that the release changes can only fail to start one of its own two versions"
    with scenarios {
  with_tool(() => {
    changes = sample_groups().flat_map(group => copy group.changes)
    images = changes.flat_map(change => [(change.unit, change.from), (change.unit, change.to)])
    unit = each(0..sample_car().units.size)
    name = sample_car().units[unit].name
    own = changes.first_where(change => change.unit == unit)
    for (owner, image) in images {
      // The early return only keeps the run short.
      faults_file = """
        [\{"type": "early_return", "at": 0, "seconds": 0},
        \{"type": "wont_start", "unit": "{name}", "version": "{image.version}"}]
        """

      if own is some(change) and owner != unit {
        write_file("faults", faults_file)
        known = "{change.from.version} and {change.to.version}"
        expect_refusal(
          "car release --faults faults",
          "faults: the release has no version {image.version} for {name}, only {known}",
        )
      } else {
        expect run_with_faults(faults_file).exit_code == 1
      }
    }
  })
}

const two_files_of_faults: Str = embed "../expected/two_files_of_faults.txt"

test "a second --faults adds to the first" with scenarios {
  with_tool(() => {
    write_file("faults", `[{"type": "wont_start", "unit": "motor", "version": "6.0"}]`)
    write_file("more", `[{"type": "damaged_image", "unit": "door"}]`)
    expect run_command("car release --faults faults --faults more")
      == CommandResult { exit_code: 1, stdout: two_files_of_faults }
  })
}

test "however the faults are dealt among files, the run is as if they were in one" with scenarios {
  with_tool(() => {
    // Each of these changes the news.
    all = [
      `{"type": "wont_start", "unit": "motor", "version": "6.0"}`,
      `{"type": "damaged_image", "unit": "door", "times": 2}`,
      `{"type": "early_return", "at": 140, "seconds": 90}`,
    ]

    var files: List<List<Str>> = [[], [], []]
    for fault in all { files[each(0..3)].push(fault) }
    for i, dealt in files { write_file("part{i}", "[{dealt.join(",")}]") }
    expect run_command("car release --faults part0 --faults part1 --faults part2")
      == run_with_faults("[{all.join(",")}]")
  })
}

test "every file of faults is checked, and the first wrong one is named" with scenarios {
  with_tool(() => {
    write_file("right", "[]")
    write_file("broken", "[")
    write_file("mistyped", `[{"type": "silence", "unit": "wiper", "at": 0}]`)
    names = List.filled_by(3, _ => each("right", "broken", "mistyped", "gone"))
    first_wrong = names.first_where(name => name != "right") else "right"
    expect run_command("car release --parked 0 --faults {names.join(" --faults ")}")
      == run_command("car release --parked 0 --faults {first_wrong}")
  })
}
