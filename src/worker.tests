// The worker's tasks, with their orders lost, held up, delivered late and reordered.
import random
import system { FakeStdout }
import ./bench { Bench, SimulatedCar }
import ./car { Battery }
import ./faults { Drain, EarlyReturn, Fault, Silence }
import ./random_cars { WatchedCar, World, random_faults, random_world, roomy_world, tight_world }
import ./simulator { Simulator }
import ./verdict { judge }

shared type WatchedLink { watched: WatchedCar }

WatchedLink is Link {
  fn gauges(self) -> Gauges { @watched.simulator.gauges() }
  fn next_second(edit self) { @watched.next_second() }

  fn send(edit self, second: Int, order: Order) -> Link.send {
    :ok(@watched.carry_out(second, order))
  }
}

// Runs the update and the version check, on the caller's Link.
fn drive_and_inspect(world: World, may_load_ahead: Bool = false) -> Findings {
  _ = drive(Update.new(world.vehicle, world.groups, may_load_ahead))
  inspect(world.vehicle.units.size)
}

// Does that on a car with these faults, and then reads its gauges.
fn run_to_the_end(world: World, faults: [Fault]) -> (Findings, Gauges) {
  with Link = (WatchedLink { watched: WatchedCar.new(world, faults) }) {
    (drive_and_inspect(world), Link.gauges())
  }
}

test "a few lost or late orders cost only time"
    with Link = WatchedLink { watched: WatchedCar.new(roomy_world()) },
      Stdout, Console = FakeStdout.new() {
  world = roomy_world()

  // An outage can outlast the worker's patience, so it has a test of its own.
  findings = simulate(except: [:outage], () => drive_and_inspect(world))
  expect judge(world.groups, findings) == :up_to_date
}

test "through any outage, the car is only called ready if its groups match"
    with Link = WatchedLink { watched: WatchedCar.new(roomy_world()) },
      Stdout, Console = FakeStdout.new() {
  world = roomy_world()
  findings = simulate(() => drive_and_inspect(world))
  if judge(world.groups, findings) is :not_ready { return }
  expect Link.watched.has_matching_groups()
  for unit, listed in findings.versions { expect listed == Link.watched.version_of(unit) }
}

test "whatever breaks, the version list is true, and a ready car is fit to drive" (seed: u32)
    with Stdout, Console = FakeStdout.new() {
  var rng = random.new(seed)
  unit_count = 1 + rng.below(7)
  world = random_world(edit rng, unit_count)
  with Link = (WatchedLink { watched: WatchedCar.new(world, random_faults(world, edit rng)) }) {
    findings = drive_and_inspect(world)
    really = List.filled_by(unit_count, unit => Link.watched.version_of(unit))
    for unit, listed in findings.versions { expect listed is none or listed == really[unit] }

    if judge(world.groups, findings) is :not_ready { return }
    expect not really.has(none) and Link.gauges().supply.microjoules >= 0
    expect Link.watched.has_matching_groups()
  }
}

test "the last question is asked again until it's answered"
    with Link = WatchedLink { watched: WatchedCar.new(roomy_world()) } {
  Link.send.answer_next(:timed_out)
  for reply in [Reply.no_answer, :failed, :restarting] { Link.send.answer_next(:ok(reply)) }
  expect inspect(1).versions == ["old"]
}

test "asking for the versions waits as long as it can, and leaves the charge to start" (seed: u32) {
  var rng = random.new(seed)
  world = random_world(edit rng, 3)
  silence = Silence { unit: "{rng.below(3)}", at: 0, seconds: rng.below(40) }
  drain = Drain { at: rng.below(30), watts: rng.below(2000) }
  with Link = (WatchedLink { watched: WatchedCar.new(world, [:silence(silence), :drain(drain)]) }) {
    findings = inspect(3)
    gauges = Link.gauges()
    expect gauges.supply.microjoules >= 0 and findings.has_charge_to_start
    if findings.versions.has(none) and gauges.second < 30 {
      expect silence.lasts_over(gauges.second)
      Link.next_second()
      expect Link.gauges().supply.microjoules < 0
    }
  }
}

test "one silence of under 30 seconds never leaves a car unable to start" (seed: u32)
    with Stdout, Console = FakeStdout.new() {
  var rng = random.new(seed)
  unit_count = 1 + rng.below(4)
  world = tight_world(rng, unit_count)
  (_, undisturbed) = run_to_the_end(world, [])
  for _ in 0..8 {
    silence = Silence {
      unit: "{rng.below(unit_count)}",
      at: rng.below(undisturbed.second + 1),
      seconds: 29 - rng.below(2) * rng.below(29),
    }

    (findings, _) = run_to_the_end(world, [:silence(silence)])
    expect findings.has_charge_to_start
  }
}

test "a silence of 29 seconds leaves the charge to start, even after loading ahead" (seed: u32)
    with Stdout, Console = FakeStdout.new() {
  var rng = random.new(seed)
  unit_count = 1 + rng.below(4)
  start_wh = 100 * rng.below(2)

  // There's the charge for 30 to 60 s.
  battery = Battery { charge_wh: start_wh + 1, start_wh, awake_watts: 60 + rng.below(61) }
  world = random_world(edit rng, unit_count, battery)
  for at in 0..30 by 3 {
    silence = Silence { unit: "{rng.below(unit_count)}", at, seconds: 29 }
    with SimulatedCar = Simulator.new(world.vehicle, [:silence(silence)]) {
      with Link = (Bench {}) {
        expect drive_and_inspect(world, may_load_ahead: true).has_charge_to_start
      }
    }
  }
}

test "the verdict says late exactly when the run ended after the car was needed" (seed: u32)
    with Stdout, Console = FakeStdout.new() {
  var rng = random.new(seed)
  unit_count = 1 + rng.below(4)
  world = random_world(edit rng, unit_count)
  var faults = random_faults(world, edit rng)
  faults.push(:early_return(EarlyReturn { at: rng.below(60), seconds: rng.below(10) }))
  (findings, ended) = run_to_the_end(world, faults)

  var needed_at: Int = world.vehicle.parked_seconds
  for fault in faults {
    if fault is :early_return(call) { needed_at = min(needed_at, call.at + call.seconds) }
  }

  line = report.verdict_line(judge(world.groups, findings), world.vehicle, world.groups, findings)
  if ended.second > needed_at {
    expect line.ends_with(". Finished {report.clock_text(ended.second - needed_at)} late.")
  } else {
    expect not line.contains("late")
  }
}
