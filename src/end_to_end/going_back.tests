// Faults that send groups back, and units that are tried again or lost.
import server/scenarios { CommandResult, run_command, write_file }
import ../main { group_news, run_with_faults, with_tool, write_small_car }
import ../samples {
  Grouping, car_json, display, driving, faults_json, network, release_of, with_charge,
  with_parked_seconds,
}

test "a unit that won't start takes its group back, and a short silence does no harm"
    with scenarios {
  with_tool(() => {
    result = run_with_faults(faults_json)
    expect result.exit_code == 1
    expect result.stdout.contains("group driving: going back, because motor failed\n")
    expect result.stdout.contains("\nbrakes    2.0   2.0   driving  not updated\n")
    expect result.stdout.ends_with("\nReady to drive. Still to be updated: driving.\n")
  })
}

test "a gateway whose image is damaged is rewritten, twice if need be" with scenarios {
  with_tool(() => {
    times = each(1, 2)
    result = run_with_faults(`[{"type": "damaged_image", "unit": "door", "times": ` + "{times}}]")
    expect result.stdout.count("door: being rewritten with 1.4") == times
    expect result.stdout.ends_with("\nReady to drive. Still to be updated: doors.\n")
  })
}

test "when the driver comes back early, the car is put back in time" with scenarios {
  with_tool(() => {
    result = run_with_faults(`[{"type": "early_return", "at": 70, "seconds": 150}]`)
    expect result.exit_code == 1
    expect result.stdout.contains("group display: going back, because only the reserve is left")
    expect group_news(result).all(line => line[..7] <= "0:03:40")
  })
}

test "when the driver comes back with no warning, the groups are put back late" with scenarios {
  with_tool(() => {
    result = run_with_faults(`[{"type": "early_return", "at": 70, "seconds": 0}]`)
    expect result.exit_code == 1

    // The brakes take 55 s to rewrite on the line that they share, and 5 s to restart.
    expect group_news(result).last() == "0:02:10  group driving: put back"
  })
}

test "a drain on the battery stops the update while the car can still start" with scenarios {
  with_tool(() => {
    result = run_with_faults(`[{"type": "drain", "at": 70, "watts": 1500}]`)
    expect result.stdout.contains("group display: going back, because only the reserve is left")
    expect result.stdout.ends_with("\nReady to drive. Still to be updated: display.\n")
  })
}

const flat_battery: Str = embed "../expected/flat_battery.txt"

test "a flat battery ends the update" with scenarios {
  with_tool(() => {
    expect run_with_faults(`[{"type": "drain", "at": 70, "watts": 1000000}]`)
      == CommandResult { exit_code: 3, stdout: flat_battery }
  })
}

const low_charge: Str = embed "../expected/low_charge.txt"

test "a short silence doesn't strand a car that's low on charge" with scenarios {
  with_tool(() => {
    write_file("car", with_charge(car_json, 302))
    expect run_with_faults(`[{"type": "silence", "unit": "central", "at": 39, "seconds": 29}]`)
      == CommandResult { exit_code: 1, stdout: low_charge }
  })
}

test "a unit that never answers again leaves the car not ready" with scenarios {
  with_tool(() => {
    write_file("car", with_parked_seconds(car_json, 800))
    result = run_with_faults(`[{"type": "silence", "unit": "brakes", "at": 70}]`)
    expect result.exit_code == 3

    // They're tried from 100 s until 700 s, which leaves 30 s, 53 s for them and 17 s for central.
    expect result.stdout.count("brakes: being rewritten with 2.0") == 21
    expect result.stdout.contains("group driving: couldn't be put back\n")
    expect result.stdout.contains("group display: not started; the car needs repair\n")
    expect result.stdout.contains("\nsteering  7.3   7.3      driving  unknown\n")
    expect result.stdout.ends_with("\nNOT ready to drive. Not heard running: brakes.\n")
  })
}

const long_silence: Str = embed "../expected/long_silence.txt"

test "a unit that's silent for more than five tries is still put back" with scenarios {
  with_tool(() => {
    expect run_with_faults(`[{"type": "silence", "unit": "brakes", "at": 70, "seconds": 200}]`)
      == CommandResult { exit_code: 1, stdout: long_silence }
  })
}

const out_of_time: Str = embed "../expected/out_of_time.txt"

test "a silent unit is tried until there's no time for another try" with scenarios {
  with_tool(() => {
    write_small_car(["door"], parked_seconds: 280)
    expect run_with_faults(`[{"type": "silence", "unit": "door", "at": 5}]`)
      == CommandResult { exit_code: 3, stdout: out_of_time }
  })
}

test "a sixth try back counts the other groups, but not one that ends in that second"
    with scenarios {
  with_tool(() => {
    // The door's fifth try fails at 185 s, which leaves just enough for it alone.
    write_small_car(["door", "seat"], parked_seconds: 235)
    door = `{"type": "silence", "unit": "door", "at": 5, "seconds": 190}`
    seat = `{"type": "silence", "unit": "seat", "at": 5, "seconds": 163}`
    saved = run_with_faults("[{door}, {seat}]")
    expect saved.stdout.contains("0:03:05  group seats: put back\n") and saved.exit_code == 1

    lost = run_with_faults("[{door}, {seat.replace("163", "164")}]")
    expect lost.stdout.contains("0:03:05  door: can't be brought back\n")
    expect lost.stdout.contains("0:03:06  group seats: put back\n")
  })
}

test "a sixth try back can't count on the charge that's set aside" with scenarios {
  with_tool(() => {
    // By 185 s the car has used 18.5 Wh. Another try needs 5 Wh, and 3 Wh are set aside.
    charge_wh = each(326, 327)
    write_small_car(["door"], charge_wh: charge_wh)
    result = run_with_faults(`[{"type": "silence", "unit": "door", "at": 5, "seconds": 200}]`)
    expect result.stdout.contains("0:03:05  door: can't be brought back\n") == (charge_wh == 326)
    expect result.exit_code == if charge_wh == 326 { 3 } else { 1 }
  })
}

const five_rejections: Str = embed "../expected/five_rejections.txt"

test "a unit is lost at its fifth rejected image, however long it was silent" with scenarios {
  with_tool(() => {
    write_small_car(["door"])
    silence = `{"type": "silence", "unit": "door", "at": 5, "seconds": 200}`
    damage = `{"type": "damaged_image", "unit": "door", "times": 5}`
    expect run_with_faults("[{silence}, {damage}]")
      == CommandResult { exit_code: 3, stdout: five_rejections }
  })
}

const five_bad_starts: Str = embed "../expected/five_bad_starts.txt"

test "a unit is lost at its fifth failed start, and no more groups start" with scenarios {
  with_tool(() => {
    write_file("release", release_of([driving, display]))
    crash_new = `{"type": "wont_start", "unit": "brakes", "version": "2.1"}`
    crash_old = `{"type": "wont_start", "unit": "brakes", "version": "2.0"}`
    write_file("faults", "[{crash_new}, {crash_old}]")
    expect run_command("car release --faults faults --parked 700")
      == CommandResult { exit_code: 3, stdout: five_bad_starts }
  })
}

const cut_off: Str = embed "../expected/cut_off.txt"

test "a unit behind a lost gateway isn't waited for" with scenarios {
  with_tool(() => {
    door = Grouping { name: "doors", units: ["door"] }
    mirror = Grouping { name: "mirrors", units: ["mirror"] }
    damage = `[{"type": "damaged_image", "unit": "door", "times": 99}]`
    write_file("release", release_of([door, mirror]))
    expect run_with_faults(damage) == CommandResult { exit_code: 3, stdout: cut_off }

    // A group that's underway elsewhere is still installed.
    write_file("release", release_of([driving, network, door, mirror, display]))
    result = run_with_faults(damage)
    expect result.exit_code == 3
    expect result.stdout.contains("mirror: is cut off by a lost gateway\n")
    expect result.stdout.contains("group mirrors: put back\n")
    expect result.stdout.contains("group driving: installed\n")
  })
}
