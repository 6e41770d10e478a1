// These tests run the real main on a simulated machine.
import server/scenarios { CommandResult, run_command, write_file }
import ./samples { car_json, release_json }

fn with_tool(scene: fn()) {
  scenarios.run(
    main,
    autostart: false,
    files: [("car", car_json), ("release", release_json)],
    scene,
  )
}

test "an empty release lists the car's versions" with scenarios {
  with_tool(() => {
    write_file("release", `{"groups": []}`)
    result = run_command("car release")
    expect result.exit_code == 0
    expect result.stdout.contains("\nbrakes    2.0   2.0   -      not in the release\n")
    expect result.stdout.ends_with("\nReady to drive. Every group is up to date.\n")
  })
}

test "a car that's too low to start isn't ready" with scenarios {
  with_tool(() => {
    write_file("car", car_json.replace(`"charge_wh": 420`, `"charge_wh": 299`))
    result = run_command("car release")
    expect result.exit_code == 3
    expect result.stdout.ends_with("\nNOT ready to drive. The battery is too low to start.\n")
  })
}

test "wrong input is refused before the car is touched" with scenarios {
  with_tool(() => {
    expect run_command("car gone")
      == CommandResult { exit_code: 2, stderr: "carupdate: gone: no such file or folder\n" }

    write_file("release", release_json.replace(`"mirror"`, `"wiper"`))
    expect run_command("car release")
      == CommandResult { exit_code: 2, stderr: "carupdate: release: the car has no unit wiper\n" }
    expect run_command("car").exit_code == 2
    expect run_command("--help").stdout.contains("usage")
  })
}
