// Whole updates of made-up cars. WatchedCar checks the lines and the gateways in every second.
import random
import ./faults { DamagedImage, Fault, Silence, WontStart }
import ./link { Command }
import ./random_cars { WatchedCar, World, random_world }

// What happens to the worker. It loses `lost_percent` of the orders that install the new software.
data Weather { lost_percent: Int = 0, stop_at: Int? = none }

data Ending { watched: WatchedCar, news: Text }

fn installs(command: Command) -> Bool {
  command == :restart("new") or (command is :write(block) and block.image.version == "new")
}

fn run(world: World, faults: [Fault], weather: Weather, edit rng: random.Rng) -> Ending {
  var update = Update.new(world.vehicle, world.groups), watched = WatchedCar.new(world, faults)
  loop {
    gauges = watched.simulator.gauges()
    expect gauges.second < 20_000  // It always ends.
    if weather.stop_at == gauges.second { update.stop() }
    orders = update.plan_second(gauges.supply) else break

    var replies = List<Reply>()
    for order in orders {
      is_lost = installs(order.command) and rng.below(100) < weather.lost_percent
      replies.push(if is_lost { :no_answer } else { watched.carry_out(gauges.second, order) })
    }

    watched.next_second()
    update.hear(orders, replies)
  }

  Ending { watched, news: update.take_news().join("\n") }
}

fn expect_nothing_overdrawn(ending: Ending) {
  supply = ending.watched.simulator.gauges().supply
  expect supply.seconds >= 0 and supply.microjoules >= 0
}

// A group that has started is wholly new or wholly old, as the news says, and any other unit is as
// it was found.
fn expect_whole_groups(world: World, ending: Ending) {
  var expected: List<Text> = world.vehicle.units.map(unit => copy unit.version)
  for group in world.groups {
    if not ending.news.contains("{group.name}: started") { continue }
    is_installed = ending.news.contains("{group.name}: installed")
    expect is_installed != ending.news.contains("{group.name}: put back")
    for change in group.changes {
      expected[change.unit] = if is_installed { "new" } else { "old" }
    }
  }

  for unit, version in expected { expect ending.watched.version_of(unit) == version }
}

test "if nothing fails, every group that starts is installed, within the supply" (seed: u32) {
  var rng = random.new(seed)
  for unit_count in 1..=7 {
    world = random_world(edit rng, unit_count)
    ending = run(world, [], Weather {}, edit rng)
    expect_nothing_overdrawn(ending)
    expect_whole_groups(world, ending)
    for group in world.groups {
      if world.has_plenty() or ending.news.contains("{group.name}: started") {
        expect group.changes.all(change => ending.watched.version_of(change.unit) == "new")
      }
    }
  }
}

test "however installs fail, drag on or are stopped, the reserve puts them back" (seed: u32) {
  var rng = random.new(seed)
  for unit_count in 1..=7 {
    world = random_world(edit rng, unit_count)
    var faults = List<Fault>()
    for unit in world.vehicle.units {
      if rng.below(8) == 0 {
        faults.push(:wont_start(WontStart { unit: unit.name, version: "new" }))
      }
    }

    stop_at = if rng.below(4) == 0 { some(rng.below(100)) } else { none }
    ending = run(world, faults, Weather { lost_percent: 20 * rng.below(5), stop_at }, edit rng)
    expect_nothing_overdrawn(ending)
    expect_whole_groups(world, ending)
  }
}

test "whatever breaks, the update ends, and no group is left mixed without saying so" (seed: u32) {
  var rng = random.new(seed)
  for unit_count in 1..=7 {
    world = random_world(edit rng, unit_count)
    var faults = List<Fault>()
    for unit in world.vehicle.units {
      name = unit.name
      match rng.below(10) {
        0 => faults.push(:damaged_image(DamagedImage { unit: name, times: 1 + rng.below(8) }))
        1 => faults.push(:silence(Silence {
          unit: name,
          at: rng.below(60),
          seconds: rng.below(300),
        }))
        2 => faults.push(:wont_start(WontStart { unit: name, version: "new" }))
        3 => faults.push(:wont_start(WontStart { unit: name, version: "old" }))
        else => {}
      }
    }

    var ending = run(world, faults, Weather {}, edit rng)
    if ending.news.contains("couldn't be put back") { continue }

    // Any silence is over by the time that the units are asked.
    while ending.watched.simulator.gauges().second < 360 { ending.watched.next_second() }
    if ending.watched.simulator.gauges().is_flat { continue }
    expect_whole_groups(world, ending)
  }
}
