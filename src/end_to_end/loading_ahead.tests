// Spares that are loaded at one stop and used at another.
import server/scenarios { CommandResult, run_command, write_file }
import ../car { Battery }
import ../main { expect_refusal, with_tool, write_plain_car }
import ../samples {
  Grouping, LoneUnit, PlainCar, car_json, display, doors, driving, network, partly_updated_car,
  release_of, with_parked_seconds, with_spare,
}

const spares_found: Str = embed "../expected/spares_found.txt"

test "a spare of the right image is resumed, even after its gateway has restarted" with scenarios {
  with_tool(() => {
    var source = with_spare(car_json, "central", "4.1", 24_000_000, 24_000_000)
    source = with_spare(source, "screen", "12.0", 800_000_000, 800_000_000)
    write_file("car", with_spare(source, "motor", "6.0", 3_000_000, 300_000))
    write_file("release", release_of([network, driving, doors, display]))
    expect run_command("car release --parked 400")
      == CommandResult { exit_code: 1, stdout: spares_found }
  })
}

const first_stop: Str = embed "../expected/first_stop.txt"
const second_stop: Str = embed "../expected/second_stop.txt"
const third_stop: Str = embed "../expected/third_stop.txt"

test "the sample is updated over three stops" with scenarios {
  with_tool(() => {
    expect run_command("car release --parked 300 --save car")
      == CommandResult { exit_code: 1, stdout: first_stop }
    expect run_command("car release --parked 300 --save car")
      == CommandResult { exit_code: 1, stdout: second_stop }
    expect run_command("car release --charge 400 --save car")
      == CommandResult { exit_code: 0, stdout: third_stop }
  })
}

const rejected_ahead: Str = embed "../expected/rejected_ahead.txt"

test "a rejected image ends one unit's loading ahead, and a low charge ends the rest"
    with scenarios {
  with_tool(() => {
    write_file("faults", `[{"type": "damaged_image", "unit": "motor"}]`)
    expect run_command("car release --faults faults --charge 306 --save car")
      == CommandResult { exit_code: 1, stdout: rejected_ahead }
  })
}

const silent_ahead: Str = embed "../expected/silent_ahead.txt"

test "loading ahead pauses for a group that comes to fit, and ends at a silence" with scenarios {
  with_tool(() => {
    write_file("car", with_parked_seconds(partly_updated_car(), 300))
    write_file("faults", `[{"type": "silence", "unit": "screen", "at": 150}]`)
    expect run_command("car release --faults faults --save car")
      == CommandResult { exit_code: 3, stdout: silent_ahead }

    expect_refusal(
      "car release --save car",
      "car: screen has no version, since it wasn't heard at the last stop",
    )
  })
}

test "a group may still start after one of its units has failed to load ahead" with scenarios {
  with_tool(() => {
    // Central now changes along with the screen, whose loading makes them fit.
    write_file("release", release_of([Grouping { name: "both", units: ["central", "screen"] }]))
    (fault, failure, resumed) = each(
      (`{"type": "damaged_image", "unit": "central"}`, "0:00:30  central: rejected the image", ""),
      (
        `{"type": "silence", "unit": "central", "at": 3, "seconds": 30}`,
        "0:00:33  central: stopped answering",
        ", from 10%",
      ),
    )

    write_file("faults", "[{fault}]")
    result = run_command("car release --faults faults --parked 680 --save car")
    expect result.stdout.contains(failure) and result.stdout.count("central: loading ahead") == 1
    expect result.stdout.contains("central: loading its spare with 4.1{resumed}\n")
    expect result.exit_code == 0
  })
}

const resumed_after_silence: Str = embed "../expected/resumed_after_silence.txt"

test "a group that starts goes on from what a silent unit had loaded ahead" with scenarios {
  with_tool(() => {
    write_file("release", release_of([Grouping { name: "both", units: ["central", "screen"] }]))
    write_file("faults", `[{"type": "silence", "unit": "central", "at": 3, "seconds": 30}]`)
    expect run_command("car release --faults faults --parked 680 --save car")
      == CommandResult { exit_code: 0, stdout: resumed_after_silence }
  })
}

// A screen whose update never fits. It loads 1% of its image each second.
fn write_screen(charge_wh: Int, start_wh: Int, awake_watts: Int, joules_per_mb: Int) {
  screen = LoneUnit {
    name: "screen",
    group: "display",
    has_spare: true,
    joules_per_mb,
    restart_seconds: 100,
    old_bytes: 1,
    new_bytes: 100_000_000,
  }

  battery = Battery { charge_wh, start_wh, awake_watts }
  write_plain_car(PlainCar {
    units: [screen],
    bytes_per_second: 1_000_000,
    parked_seconds: 100,
    battery,
  })
}

test "loading ahead uses the last second and the last charge that it may, but leaves the car able to start"
    with scenarios {
  with_tool(() => {
    (charge_wh, start_wh, awake_watts, joules_per_mb, percent) = each(
      (420, 300, 90, 4, 70),       // until 30 s are left
      (350, 300, 3600, 3600, 10),  // 2 Wh a second, with 30 Wh set aside
      (349, 300, 3600, 3600, 9),
      (310, 300, 0, 3600, 10),
      (10, 0, 0, 3600, 9),  // A tenth block would leave the battery flat.
    )

    write_screen(charge_wh, start_wh, awake_watts, joules_per_mb)
    result = run_command("car release --save car")
    expect result.exit_code == 1
    expect result.stdout.contains("\nLoaded for next time: screen {percent}%.\n")
  })
}

test "loading ahead isn't announced if it can't begin" with scenarios {
  with_tool(() => {
    write_screen(420, 300, 3600, 3600)
    stop = each("--parked 30", "--charge 331")
    expect run_command("car release {stop} --save next") == run_command("car release {stop}")
  })
}

const too_low_to_start: Str = embed "../expected/too_low_to_start.txt"

test "a car that's too low to start loads nothing ahead" with scenarios {
  with_tool(() => {
    expect run_command("car release --charge 299 --save car")
      == CommandResult { exit_code: 3, stdout: too_low_to_start }
  })
}
