// Each group takes 10 s and 1 J to install, and 20 s and 2 J to undo.
fn three_groups() -> Schedule {
  estimate = Estimate {
    install: Work { seconds: 10, microjoules: 1_000_000 },
    undo: Work { seconds: 20, microjoules: 2_000_000 },
  }

  Schedule.new([estimate, estimate, estimate])
}

// The car draws 2 W, and has 60 J set aside on top of `joules`.
fn supply_of(seconds: Int, joules: Int) -> Supply {
  Supply { seconds, microjoules: (joules + 60) * 1_000_000, watts: 2 }
}

test "a group needs the time and the charge to install and to undo" {
  var schedule = three_groups()
  expect schedule.start_next(supply_of(29, 63), 0, 3) is none
  expect schedule.start_next(supply_of(30, 62), 0, 3) is none
  expect schedule.start_next(supply_of(-1, -1), 0, 3) is none
  expect schedule.start_next(supply_of(30, 63), 0, 3) == 0
}

test "groups underway count until they've finished" {
  var schedule = three_groups()
  expect schedule.start_next(supply_of(60, 126), 0, 3) == 0
  expect schedule.start_next(supply_of(59, 126), 0, 3) is none

  undo = Work { seconds: 5 }
  schedule.revise(0, Entry { stage: :going_back, estimate: Estimate { undo } })
  expect schedule.start_next(supply_of(34, 126), 0, 3) is none

  schedule.revise(0, Entry { stage: :finished, estimate: Estimate { undo } })
  expect schedule.start_next(supply_of(30, 63), 0, 3) == 1
}

test "the last group is given up a second before the reserve would be touched" {
  var schedule = three_groups()
  expect schedule.start_next(supply_of(99, 999), 0, 3) == 0
    and schedule.start_next(supply_of(99, 999), 0, 3) == 1
  expect schedule.group_to_give_up(supply_of(41, 88)) is none
  expect schedule.group_to_give_up(supply_of(40, 88)) == 1
  expect schedule.group_to_give_up(supply_of(41, 87)) == 1
}
