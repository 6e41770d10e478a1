import ./samples { car_json, sample_car, sample_groups, with_spare, with_version }

// The brakes have no spare, and the motor has one.
fn brakes() -> Job { Job.new(sample_car(), sample_groups()[0].changes[0]) }
fn motor() -> Job { Job.new(sample_car(), sample_groups()[0].changes[2]) }

const plenty = Supply { seconds: 1000, microjoules: 1_000_000_000, watts: 0 }

// Answers every block at full speed, and returns how many there were.
fn Job.load_all(edit self) -> Int {
  @begin_step()
  var blocks = 1
  while @hear(:stored, @largest_block().size) is :working { blocks += 1 }
  blocks
}

test "a job loads its image, and restarts into it" {
  var job = brakes()
  expect job.activity() == :rewriting
  expect job.load_all() == 40
  expect job.activity() == :restarting
  expect job.hear(:restarting, 0) == :working
  expect job.hear(:running("2.1"), 0) == :restarted
  expect job.estimate().install == Work {}
}

test "an estimate covers the load, the restart and a quarter more" {
  // 40 + 1 + 4 + 1 seconds and 400 J to install, and 36 + 1 + 4 + 1 seconds and 360 J to undo
  expect brakes().estimate() == Estimate {
    install: Work { seconds: 58, microjoules: 500_000_000 },
    undo: Work { seconds: 53, microjoules: 450_000_000 },
  }

  expect motor().estimate().undo == Work { seconds: 9 }
}

test "a unit with no spare is rewritten to go back, even if it never answered" {
  var job = brakes()
  job.begin_step()
  job.turn_back()
  expect job.largest_block()
    == Block { image: Image { version: "2.0", bytes: 1_800_000 }, at: 0, size: 50_000 }
  expect job.estimate() == Estimate { undo: brakes().estimate().undo }
}

test "a unit with a spare goes back by a restart, and only if it was restarted" {
  var job = motor()
  _ = job.load_all()
  was_restarted = each(false, true)
  if was_restarted { job.begin_step() }
  job.turn_back()
  expect job.step == if was_restarted { Step.restart } else { Step.done }
}

// The job for a unit of the first group, if the release led to the version that it already runs.
fn found_up_to_date(position: Size) -> Job {
  change = sample_groups()[0].changes[position]
  Job.new(sample_car(), Change { ..change, from: change.to, to: change.from })
}

test "a unit that's found up to date has nothing to install, but is loaded to go back" {
  var job = found_up_to_date(each(0, 2))
  reserved = job.estimate()
  expect job.step == :done and reserved.install == Work {}
  job.turn_back()
  expect job.step == :load(0) and job.estimate() == reserved
}

test "a spare that has been loaded to go back isn't loaded again" {
  var job = found_up_to_date(2)
  job.turn_back()
  _ = job.load_all()
  job.begin_step()
  job.retry_or_give_up(:bad_start, plenty, Work {})
  expect job.step == :restart
}

test "a silent unit is probed for 30 seconds" {
  var job = brakes()
  for _ in 0..29 { expect job.hear(:no_answer, 1) == :working }
  expect job.largest_block().size == 1
  expect job.hear(:no_answer, 1) == :failed(:silence)
}

test "a unit that comes up on the wrong version has failed" {
  var job = motor()
  _ = job.load_all()
  job.begin_step()
  expect job.hear(:running("5.1"), 0) == :failed(:bad_start)
}

// How many tries back the brakes get, if each fails in the same way with that many seconds left.
fn tries_until_lost(trouble: Trouble, seconds: Int) -> Int {
  var job = brakes(), tries = 0
  job.begin_step()
  job.turn_back()
  while job.step is not :lost {
    job.retry_or_give_up(trouble, Supply { ..plenty, seconds }, Work {})
    tries += 1
  }

  tries
}

test tries_until_lost {
  :silence, -1      => 5
  :silence, 53 + 29 => 5
  :silence, 53 + 30 => 120
  :bad_image, 1000  => 5
  :bad_start, 1000  => 5
  :cut_off, 1000    => 1
}

fn motor_with_spare(runs: Str, version: Str, bytes: Int, loaded: Int) -> Job {
  source = with_spare(with_version(car_json, "motor", runs), "motor", version, bytes, loaded)
  Job.new(car.parse(source) catch e { panic("{e.why}") }, sample_groups()[0].changes[2])
}

fn first_step_with_spare(runs: Str, version: Str, bytes: Int, loaded: Int) -> Step {
  motor_with_spare(runs, version, bytes, loaded).step
}

test first_step_with_spare {
  "5.1", "6.0", 3_000_000, 7         => :load(7)
  "5.1", "6.0", 3_000_000, 3_000_000 => :restart
  "5.1", "6.0", 3_000_001, 3_000_000 => :load(0)
  "5.1", "6.1", 3_000_000, 3_000_000 => :load(0)
  "6.0", "6.0", 3_000_000, 7         => :done
}

test "a spare of the old image doesn't shorten the way back" {
  var job = motor_with_spare("6.0", "5.1", 2_900_000, each(7, 2_900_000))
  job.turn_back()
  expect job.step == :load(0)
}

test "an unanswered block only costs the spare if it's the first of an image" {
  version = each("6.0", "5.9")
  var job = motor_with_spare("5.1", version, 3_000_000, 7)
  job.begin_step()
  expect job.spare == Spare { version, bytes: 3_000_000, loaded: 7 }
  expect job.hear(:no_answer, 1) == :working
  expect job.spare?.loaded == if version == "6.0" { some(7) } else { none }
}
