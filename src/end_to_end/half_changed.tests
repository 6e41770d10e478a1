// Groups that are found with both old and new units.
import server/scenarios { CommandResult, run_command, write_file }
import ../main { run_with_faults, with_tool }
import ../samples {
  display, doors, driving, faults_json, half_changed_car, network, release_of, with_parked_seconds,
  with_version,
}

test "a group that's found half changed is finished, or else the car isn't ready" with scenarios {
  with_tool(() => {
    write_file("car", half_changed_car())
    finished = run_command("car release")
    expect finished.exit_code == 0 and not finished.stdout.contains("brakes:")

    write_file("car", with_parked_seconds(half_changed_car(), 0))
    refused = run_command("car release")
    expect refused.exit_code == 3
    expect refused.stdout.ends_with("\nNOT ready to drive. Versions don't match in: driving.\n")
  })
}

const half_changed_first: Str = embed "../expected/half_changed.txt"

test "a group that's found half changed goes first, though it's listed last" with scenarios {
  with_tool(() => {
    write_file("car", with_parked_seconds(half_changed_car(), 300))
    write_file("release", release_of([network, doors, display, driving]))
    expect run_command("car release") == CommandResult { exit_code: 1, stdout: half_changed_first }

    // The verdict still names it last.
    put_back = run_with_faults(`[{"type": "early_return", "at": 1, "seconds": 100}]`)
    expect put_back.stdout.ends_with("Still to be updated: network, doors, display, driving.\n")
  })
}

test "a group that's found half changed goes back whole" with scenarios {
  with_tool(() => {
    write_file("car", half_changed_car())
    result = run_with_faults(faults_json)
    expect result.stdout.contains("group driving: put back\n")
    expect result.stdout.contains("\nbrakes    2.1   2.0   driving  not updated\n")
    expect result.exit_code == 1
  })
}

const half_changed_back: Str = embed "../expected/half_changed_back.txt"

test "a unit that's found new is sent its old image when its group goes back" with scenarios {
  with_tool(() => {
    write_file("car", half_changed_car())
    write_file("release", release_of([driving]))
    expect run_with_faults(`[{"type": "wont_start", "unit": "motor", "version": "6.0"}]`)
      == CommandResult { exit_code: 1, stdout: half_changed_back }
  })
}

const half_changed_ahead: Str = embed "../expected/half_changed_ahead.txt"

test "a half-changed group loads ahead until it fits, though other groups would fit first"
    with scenarios {
  with_tool(() => {
    write_file("car", half_changed_car())
    expect run_command("car release --parked 245 --save car")
      == CommandResult { exit_code: 1, stdout: half_changed_ahead }
  })
}

const half_changed_silent: Str = embed "../expected/half_changed_silent.txt"

test "the other groups start on the second that a half-changed one can't load ahead"
    with scenarios {
  with_tool(() => {
    write_file("car", half_changed_car())
    write_file("faults", `[{"type": "silence", "unit": "motor", "at": 10, "seconds": 40}]`)
    expect run_command("car release --faults faults --parked 245 --save car")
      == CommandResult { exit_code: 3, stdout: half_changed_silent }
  })
}

const half_changed_in_turn: Str = embed "../expected/half_changed_in_turn.txt"

test "the other groups wait while one half-changed group waits for another" with scenarios {
  with_tool(() => {
    write_file("car", with_version(half_changed_car(), "door", "1.5"))
    write_file("release", release_of([display, doors, network, driving]))
    expect run_command("car release --parked 292")
      == CommandResult { exit_code: 1, stdout: half_changed_in_turn }
  })
}

const half_changed_handover: Str = embed "../expected/half_changed_handover.txt"

test "the other groups' loading ahead is announced when it takes over from a half-changed one's"
    with scenarios {
  with_tool(() => {
    write_file("car", half_changed_car())
    expect run_command("car release --parked 100 --save car")
      == CommandResult { exit_code: 3, stdout: half_changed_handover }
  })
}

test "skipping a half-changed group doesn't make the car ready" with scenarios {
  with_tool(() => {
    write_file("car", half_changed_car())
    result = run_command("car release --skip driving")
    expect result.exit_code == 3 and not result.stdout.contains("group driving")
    expect result.stdout.contains("group display: installed\n")
    expect result.stdout.contains("\nbrakes    2.1   2.1   driving  skipped\n")
    expect result.stdout.lines().last()
      == "NOT ready to drive. Versions don't match in: driving. Skipped: driving."
  })
}

const skipped_half_changed: Str = embed "../expected/skipped_half_changed.txt"

test "a skipped group that's half changed holds up nothing, though it could load ahead"
    with scenarios {
  with_tool(() => {
    write_file("car", half_changed_car())
    expect run_command("car release --parked 245 --skip driving --save car")
      == CommandResult { exit_code: 3, stdout: skipped_half_changed }
  })
}
