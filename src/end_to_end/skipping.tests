// Groups that --skip leaves alone. Those that are half changed are in half_changed.tests.
import server/scenarios { CommandResult, run_command, write_file }
import ../main { expect_refusal, holds, with_tool }
import ../samples { car_json, release_json, with_charge, with_spare, with_version }

const skipped_driving: Str = embed "../expected/skipped_driving.txt"

test "a skipped group is left alone, though a fault may still name its units" with scenarios {
  with_tool(() => {
    write_file("faults", `[{"type": "wont_start", "unit": "motor", "version": "6.0"}]`)
    expect run_command("car release --faults faults --skip driving")
      == CommandResult { exit_code: 0, stdout: skipped_driving }
  })
}

const skipped_twice: Str = embed "../expected/skipped_twice.txt"

test "skipped groups load nothing ahead, and are named once, in the release's order"
    with scenarios {
  with_tool(() => {
    skips = "--skip display --skip driving --skip display"
    expect run_command("car release --parked 300 {skips} --save car")
      == CommandResult { exit_code: 0, stdout: skipped_twice }
  })
}

const skipped_spare: Str = embed "../expected/skipped_spare.txt"
const after_skip: Str = embed "../expected/after_skip.txt"

test "a skipped group's spare is saved as it was read, and the skip is forgotten" with scenarios {
  with_tool(() => {
    source = with_spare(car_json, "screen", "12.0", 900_000_000, 400_000_000)
    write_file("car", source)
    expect run_command("car release --parked 200 --skip display --save car")
      == CommandResult { exit_code: 1, stdout: skipped_spare }

    updated = with_charge(with_version(source, "central", "4.1"), 417)
    expect holds("car", with_spare(updated, "motor", "6.0", 3_000_000, 3_000_000))
    expect run_command("car release --save car")
      == CommandResult { exit_code: 0, stdout: after_skip }
  })
}

const skipped_gateway: Str = embed "../expected/skipped_gateway.txt"

test "a skipped gateway still passes transfers, and being late is said last" with scenarios {
  with_tool(() => {
    write_file("faults", `[{"type": "early_return", "at": 131, "seconds": 30}]`)
    expect run_command("car release --faults faults --skip network")
      == CommandResult { exit_code: 1, stdout: skipped_gateway }
  })
}

const skipped_all: Str = embed "../expected/skipped_all.txt"

test "every group may be skipped, even one that's up to date" with scenarios {
  with_tool(() => {
    write_file("car", with_version(car_json, "central", "4.1"))
    expect run_command("car release --skip doors --skip display --skip network --skip driving")
      == CommandResult { exit_code: 0, stdout: skipped_all }
  })
}

const skipped_not_ready: Str = embed "../expected/skipped_not_ready.txt"

test "a verdict of not ready names the skipped groups" with scenarios {
  with_tool(() => {
    write_file("faults", `[{"type": "silence", "unit": "lights", "at": 0}]`)
    expect run_command("car release --faults faults --skip display --skip doors")
      == CommandResult { exit_code: 3, stdout: skipped_not_ready }
  })
}

test "skipping a group whose unit isn't heard doesn't make the car ready" with scenarios {
  with_tool(() => {
    write_file("faults", `[{"type": "silence", "unit": "brakes", "at": 0}]`)
    result = run_command("car release --faults faults --skip driving")
    expect result.exit_code == 3
    expect result.stdout.contains("\nbrakes    2.0   unknown  driving  skipped\n")
    expect result.stdout.lines().last()
      == "NOT ready to drive. Not heard running: brakes. Skipped: driving."
  })
}

test "a name to skip has to be exactly a group's" with scenarios {
  with_tool(() => {
    name = each("motor", "Driving", "driv", "driving,display", "")
    expect_refusal(
      "car release --skip doors --skip={name} --save next",
      "--skip: the release has no group \"{name}\"",
    )
  })
}

test "a mistake in a file is refused, even if it's in a skipped group" with scenarios {
  with_tool(() => {
    write_file("faults", "[]")
    (file, source, why) = each(
      ("car", with_version(car_json, "brakes", "1.9"), "release: brakes runs 1.9, not 2.0 or 2.1"),
      (
        "release",
        release_json.replace(`"brakes"`, `"wiper"`),
        "release: the car has no unit wiper",
      ),
      (
        "release",
        release_json.replace(`"mirror"`, `"brakes"`).replace(`"1.0"`, `"2.0"`),
        "release: brakes is changed twice",
      ),
      (
        "faults",
        copy `[{"type": "wont_start", "unit": "motor", "version": "6.00"}]`,
        "faults: the release has no version 6.00 for motor, only 5.1 and 6.0",
      ),
    )

    write_file(file, source)
    expect_refusal("car release --faults faults", why)
    expect_refusal("car release --faults faults --skip driving", why)
  })
}
