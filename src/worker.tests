// The worker's tasks, with their orders lost, held up, delivered late and reordered.
import random
import system { FakeStdout }
import ./link { Gauges }
import ./random_cars { WatchedCar, World, random_world }
import ./verdict { judge }

shared type WatchedLink { watched: WatchedCar }

WatchedLink is Link {
  fn gauges(self) -> Gauges { @watched.simulator.gauges() }
  fn next_second(edit self) { @watched.next_second() }

  fn send(edit self, second: Int, order: Order) -> Link.send {
    :ok(@watched.carry_out(second, order))
  }
}

// A world that has the time and charge for all its groups.
fn roomy_world() -> World {
  var rng = random.new(1)
  loop {
    world = random_world(edit rng, 4)
    if world.vehicle.parked_seconds == 100_000 and world.vehicle.battery.charge_wh > 1000 {
      return world
    }
  }
}

test "a few lost or late orders cost only time"
    with Link = WatchedLink { watched: WatchedCar.new(roomy_world()) },
      Stdout, Console = FakeStdout.new() {
  world = roomy_world()
  expect world.line_of.has(1) and world.groups.size > 1

  // An outage can outlast the worker's patience, so it has a test of its own.
  findings = simulate(except: [:outage], () => {
    drive(Update.new(world.vehicle, world.groups))
    inspect(4)
  })

  expect judge(world.groups, findings) == :up_to_date
}

test "through any outage, the car is only called ready if its groups match"
    with Link = WatchedLink { watched: WatchedCar.new(roomy_world()) },
      Stdout, Console = FakeStdout.new() {
  world = roomy_world()
  findings = simulate(() => {
    drive(Update.new(world.vehicle, world.groups))
    inspect(4)
  })

  if judge(world.groups, findings) is :not_ready { return }
  var watched = copy Link.watched
  for group in world.groups {
    expect findings.versions[group.changes[0].unit] == watched.version_of(group)
  }
}

test "the last question is asked again until it's answered"
    with Link = WatchedLink { watched: WatchedCar.new(roomy_world()) } {
  Link.send.answer_next(:timed_out)
  for reply in [Reply.no_answer, :failed, :restarting] { Link.send.answer_next(:ok(reply)) }
  expect inspect(1).versions == ["old"]
}
