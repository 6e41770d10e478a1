// The final version check, and what the verdict says.
import server/scenarios { CommandResult, run_command, write_file }
import ../car { Battery }
import ../main { run_with_faults, with_tool }
import ../samples { car_json, half_changed_car, with_battery, with_charge, with_parked_seconds }

test "a car that's too low to start isn't ready" with scenarios {
  with_tool(() => {
    write_file("car", with_charge(car_json, 299))
    result = run_command("car release")
    expect result.exit_code == 3
    expect result.stdout.ends_with("\nNOT ready to drive. The battery is too low to start.\n")
  })
}

test "a group is mismatched if the units that are heard disagree" with scenarios {
  with_tool(() => {
    write_file("car", with_parked_seconds(half_changed_car(), 0))
    result = run_with_faults(`[{"type": "silence", "unit": "motor", "at": 0}]`)
    expect result.stdout.contains("\nsteering  7.3   7.3      driving  MISMATCHED\n")
    problems = "Versions don't match in: driving. Not heard running: motor."
    expect result.stdout.ends_with("\nNOT ready to drive. {problems} Finished 0:00:30 late.\n")
  })
}

test "a group that can't be heard isn't called mismatched" with scenarios {
  with_tool(() => {
    // Every group behind the gateway is installed before it goes silent.
    result = run_with_faults(`[{"type": "silence", "unit": "central", "at": 200}]`)
    expect result.exit_code == 3
    expect result.stdout.contains("group driving: installed\n")
    expect result.stdout.contains("\nbrakes    2.0   unknown  driving  unknown\n")
    unheard = "central, brakes, steering, motor, door, mirror, lights"
    expect result.stdout.ends_with("\nNOT ready to drive. Not heard running: {unheard}.\n")
  })
}

test "a silent unit is only waited for while there's charge to spare" with scenarios {
  with_tool(() => {
    // There's 1 Wh to spare, which starts no group, and keeps the car awake for 18 s.
    battery = Battery { charge_wh: 301, start_wh: 300, awake_watts: 200 }
    write_file("car", with_battery(car_json, battery))
    heard = run_with_faults(`[{"type": "silence", "unit": "lights", "at": 0, "seconds": 18}]`)
    expect heard.exit_code == 1

    unheard = run_with_faults(`[{"type": "silence", "unit": "lights", "at": 0, "seconds": 19}]`)
    expect unheard.stdout.lines().last() == "NOT ready to drive. Not heard running: lights."
  })
}

test "waiting for a silent unit doesn't flatten a battery that needs nothing to start"
    with scenarios {
  with_tool(() => {
    // The battery holds exactly 18 s.
    battery = Battery { charge_wh: 1, start_wh: 0, awake_watts: 200 }
    write_file("car", with_battery(car_json, battery))
    result = run_with_faults(`[{"type": "silence", "unit": "lights", "at": 0, "seconds": 19}]`)
    expect result.stdout.lines().last() == "NOT ready to drive. Not heard running: lights."
  })
}

const late: Str = embed "../expected/late.txt"

test "a car that's finished after it's needed is called late" with scenarios {
  with_tool(() => {
    expect run_with_faults(`[{"type": "early_return", "at": 131, "seconds": 30}]`)
      == CommandResult { exit_code: 1, stdout: late }
  })
}

test "the version check counts toward being late, but its last second and later calls don't"
    with scenarios {
  with_tool(() => {
    // The update ends at 497 s, and the lights are then waited for until 510 s.
    silence = `{"type": "silence", "unit": "lights", "at": 490, "seconds": 20}`
    (at, ending) = each((509, " Finished 0:00:01 late."), (510, ""), (511, ""))
    call = `{"type": "early_return", "seconds": 0, "at": ` + "{at}}"
    result = run_with_faults("[{silence}, {call}]")
    expect result.exit_code == 0
    expect result.stdout.lines().last() == "Ready to drive. Every group is up to date.{ending}"
  })
}
