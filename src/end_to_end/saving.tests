// What --save writes, and the files that it refuses to write.
import file_details
import io
import server/scenarios {
  CommandResult, check_all_or_nothing, main_host, read_file, run_command, start_command, wait,
  write_file,
}
import ../main { expect_refusal, holds, with_tool }
import ../samples {
  car_json, partly_updated_car, release_json, with_charge, with_spare, with_version,
}

const gone_back: Str = embed "../expected/gone_back.txt"

test "a spare is saved though its group went back, unless it was restarted into" with scenarios {
  with_tool(() => {
    crash = `{"type": "wont_start", "unit": "motor", "version": "6.0"}`
    call = `{"type": "early_return", "at": 240, "seconds": 60}`
    write_file("faults", "[{crash}, {call}]")
    expect run_command("car release --faults faults --save car")
      == CommandResult { exit_code: 1, stdout: gone_back }

    drained = with_charge(partly_updated_car(), 412)
    expect holds("car", with_spare(drained, "screen", "12.0", 900_000_000, 487_736_000))
  })
}

test "a saved car keeps its own parked_seconds, and the spares that were sent nothing"
    with scenarios {
  with_tool(() => {
    source = with_spare(with_spare(car_json, "motor", "9", 1000, 999), "screen", "9", 1000, 1)
    write_file("car", source)
    write_file("release", each(release_json, `{"groups": []}`))
    result = run_command("car release --parked 0 --charge 333 --save next")
    expect result.stdout.contains("\n\nLoaded for next time: screen 0%, motor 99%.\nReady")
    expect holds("next", with_charge(source, 333)) and read_file("car") == source
  })
}

test "a unit that wasn't heard is saved with no version, and that car is refused" with scenarios {
  with_tool(() => {
    write_file("faults", `[{"type": "silence", "unit": "lights", "at": 0}]`)
    expect run_command("car release --faults faults --parked 0 --save car").exit_code == 3
    expect holds("car", with_charge(with_version(car_json, "lights", none), 419))
    expect_refusal(
      "car release --save next",
      "car: lights has no version, since it wasn't heard at the last stop",
    )
  })
}

test "the car's file is replaced whole or not at all" with scenarios {
  with_tool(() => check_all_or_nothing("car release --parked 0 --charge 333 --save car"))
}

test "a car that can't be saved is still reported, with 4 in place of 0 or 1" with scenarios {
  with_tool(() => {
    write_file("car", with_spare(car_json, "motor", "9", 1000, 999))
    (stop, exit_code) = each(("--parked 3600", 4), ("--parked 0", 4), ("--charge 299", 3))
    (is_full, why) = each((true, "the disk is full"), (false, "access is denied"))
    main_host().edit_disk(disk => {
      if is_full { disk.free_bytes = 0 } else { disk.denied = ["next"] }
    })

    expect run_command("car release {stop} --save next") == CommandResult {
      exit_code,
      stdout: run_command("car release {stop}").stdout,
      stderr: "carupdate: the car wasn't saved: next: {why}\n",
    }
  })
}

test "--save may not replace the release" with scenarios {
  with_tool(() => {
    expect_refusal("car release --save ./release", "--save: ./release is the release")
  })
}

test "--save is refused each of several files of faults" with scenarios {
  with_tool(() => {
    write_file("faults", `[{"type": "wont_start", "unit": "motor", "version": "6.0"}]`)
    write_file("more", "[]")
    saved = each("faults", "more")
    expect_refusal(
      "car release --faults faults --faults more --save {saved}",
      "--save: {saved} is a file of faults",
    )
  })
}

// Gives a file more names, and returns all the ways to spell it.
fn names_for(file: Literal) -> List<Text> {
  main_host().run_function(() => {
    io.make_folders("folder")
    file_details.make_symlink("{file}", "{file}-link")
    file_details.make_symlink("../{file}-link", "folder/{file}")
    file_details.make_symlink(".", "here")
    file_details.make_hard_link("{file}", "{file}-twin")
  })

  spellings = ["", "./", "/here/", "folder/../", "folder/", "here/"].map(way => "{way}{file}")
  spellings + ["{file}-link", "{file}-twin"]
}

test "under whatever names they're given, --save is refused the release and the faults"
    with scenarios {
  with_tool(() => {
    write_file("faults", "[]")
    is_release = each(true, false)
    names = if is_release { names_for("release") } else { names_for("faults") }
    for given in names {
      (inputs, what) = if is_release {
        ("{given} --faults faults", "the release")
      } else {
        ("release --faults {given}", "a file of faults")
      }

      for saved in names {
        expect_refusal("car {inputs} --parked 0 --save {saved}", "--save: {saved} is {what}")
      }
    }
  })
}

test "--save may replace the car under any name, or a copy of the release" with scenarios {
  with_tool(() => {
    write_file("copy", release_json)
    for i, saved in names_for("car") + ["copy"] {
      saving = run_command("car release --parked 0 --charge {333 + i} --save {saved}")
      expect saving.exit_code == 1 and run_command("{saved} release --parked 0") == saving
    }
  })
}

test "--save doesn't replace the release by a link that's made during the run" with scenarios {
  with_tool(() => {
    process = start_command("car release --speed 1 --save release-link")
    wait(90s)
    _ = names_for("release")
    expect process.wait_for_exit(10m) == 4
    expect process.stderr() == "carupdate: the car wasn't saved: release-link is the release\n"
    expect read_file("release") == release_json
  })
}

test "a mistyped folder for --save is refused before the car is touched" with scenarios {
  with_tool(() => {
    expect_refusal("car release --save missing/car", "--save: missing/car has no folder to go in")
  })
}

// Makes a folder, and links that lead to it, into it and to nowhere.
fn make_places() {
  main_host().run_function(() => {
    io.make_folders("folder")
    file_details.make_symlink("folder", "to-folder")
    file_details.make_symlink("folder/new", "to-new")
    file_details.make_symlink("missing/new", "to-missing")
    file_details.make_symlink("../to-missing", "folder/to-link")
    file_details.make_symlink("car/new", "to-file")
  })
}

test "whatever names make up the path for --save, the car is either saved or never touched"
    with scenarios {
  with_tool(() => {
    make_places()
    way = each("", "./", "folder/", "to-folder/", "folder/../", "missing/", "missing/../", "car/")
    name = each("new", "folder", "to-folder", "to-new", "to-missing", "to-link", "to-file", ".")
    path = way + name + each("", "/")
    command = "car release --parked 0 --charge 333 --save {path}"
    saving = run_command(command)
    if saving.exit_code == 2 {
      why = if saving.stderr.contains("is a folder") {
        "is a folder"
      } else {
        "has no folder to go in"
      }

      expect_refusal(command, "--save: {path} {why}")
    } else {
      expect saving.exit_code == 1 and run_command("{path} release --parked 0") == saving
    }
  })
}

test "--save is refused a folder, or a file with no folder to go in, and makes any other"
    with scenarios {
  with_tool(() => {
    make_places()
    for path in ["folder", "folder/", "to-folder", ".", "folder/.."] {
      expect_refusal("car release --save {path}", "--save: {path} is a folder")
    }

    for path in ["missing/", "car/", "car/new", "missing/../new", "folder/to-link", "to-file"] {
      expect_refusal("car release --save {path}", "--save: {path} has no folder to go in")
    }

    for path in ["new", "to-new", "folder/other", "to-folder/third"] {
      expect run_command("car release --parked 0 --save {path}").exit_code == 1
    }
  })
}

test "the files and --skip are checked before --save" with scenarios {
  with_tool(() => {
    (wrong, why) = each(
      ("gone release", "gone: no such file or folder"),
      ("car gone", "gone: no such file or folder"),
      ("car release --faults gone", "gone: no such file or folder"),
      ("car release --skip gone", `--skip: the release has no group "gone"`),
    )

    expect_refusal(wrong, why)
    expect_refusal("{wrong} --save {each("release", "missing/car", ".")}", why)
  })
}
