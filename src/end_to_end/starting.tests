// Runs with no faults, and which groups start in them.
import server/scenarios { CommandResult, run_command, write_file }
import ../main { expect_refusal, group_news, run_with_faults, with_tool, write_small_car }
import ../samples { car_json, with_charge, with_parked_seconds }

test "an empty release lists the car's versions" with scenarios {
  with_tool(() => {
    write_file("release", `{"groups": []}`)
    result = run_command("car release")
    expect result.exit_code == 0
    expect result.stdout.contains("\nbrakes    2.0   2.0   -      not in the release\n")
    expect result.stdout.ends_with("\nReady to drive. Every group is up to date.\n")
  })
}

test "the sample is installed, with its groups side by side" with scenarios {
  with_tool(() => {
    result = run_command("car release")
    expect result.exit_code == 0
    expect group_news(result) == [
      "0:00:00  group driving: started; it needs 0:05:12 and 8.5 Wh to install and undo",
      "0:00:00  group network: started; it needs 0:01:12 and 1.9 Wh to install and undo",
      "0:00:00  group doors: started; it needs 0:02:38 and 4.0 Wh to install and undo",
      "0:00:00  group display: started; it needs 0:10:42 and 17.3 Wh to install and undo",
      "0:01:02  group doors: installed",
      "0:02:12  group driving: installed",
      "0:02:25  group network: installed",
      "0:08:17  group display: installed",
    ]
    expect result.stdout.contains("0:00:30  central: held steady for the units behind it\n")
    expect result.stdout.contains("0:02:12  central: restarting into 4.1\n")
    expect result.stdout.contains("\nbrakes    2.0   2.1   driving  up to date\n")
  })
}

test "a group waits until others have freed enough time" with scenarios {
  with_tool(() => {
    write_file("car", with_parked_seconds(car_json, 900))
    result = run_command("car release")
    expect result.exit_code == 0
    expect result.stdout.contains("0:02:12  group display: started")
  })
}

test "a group that the battery can't cover is left for another day" with scenarios {
  with_tool(() => {
    write_file("car", with_charge(car_json, 316))
    result = run_command("car release")
    expect result.exit_code == 1
    expect result.stdout.contains("group display: not started; it needs 0:10:42 and 17.3 Wh")
    expect result.stdout.contains("\nscreen    11.2  11.2  display  not updated\n")
    expect result.stdout.ends_with("\nReady to drive. Still to be updated: display.\n")
  })
}

const charge_for_one: Str = embed "../expected/charge_for_one.txt"

test "a group starts if it just fits beside the charge for 30 seconds" with scenarios {
  with_tool(() => {
    write_small_car(["door", "seat"], charge_wh: 307)
    expect run_with_faults("[]") == CommandResult { exit_code: 1, stdout: charge_for_one }
  })
}

test "a second's orders are in flight together, and the speed changes nothing else" with scenarios {
  with_tool(() => {
    began = Clock.monotonic()
    paced = run_command("car release --speed 1")

    // The update takes 497 s of the car's time, in which it gives about 1,000 orders.
    expect 497s <= Clock.monotonic() - began < 510s
    expect paced == run_command("car release")
    expect_refusal("car release --speed 0", "--speed: must be at least 1 (see --help)")
  })
}
