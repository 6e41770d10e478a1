// Whole updates of made-up cars. WatchedCar checks the lines, gateways and images in every second.
import random
import ./faults { Drain, EarlyReturn, Fault, WontStart }
import ./random_cars {
  WatchedCar, World, half_changed_world, hurried_world, is_mixed, leads_to, random_faults,
  random_world,
}
import ./release { Image }

// What happens to the worker. It loses `lost_percent` of the orders that install the new software.
data Weather { lost_percent: Int = 0, stop_at: Int? = none, loads_ahead: Bool = false }

// What was left at the start of a second, and the units of the groups that were underway.
data Reading { supply: Supply, underway: List<UnitId> }

// One second's orders. They're ahead if no group was underway. `started` counts the groups that
// weren't waiting.
data Plan { orders: List<Order>, is_ahead: Bool, started: Size }

data Ending { watched: WatchedCar, news: Text, readings: List<Reading>, plans: List<Plan> }

fn Ending.is_lost(self, unit: Size) -> Bool { @news.contains("\n{unit}: can't be brought back") }

fn Update.units_underway(self) -> List<UnitId> {
  @groups_underway().flat_map(group => @rollouts[group].jobs.map(job => job.unit))
}

fn run(world: World, faults: [Fault], weather: Weather, edit rng: random.Rng) -> Ending {
  var update = Update.new(world.vehicle, world.groups, weather.loads_ahead)
  var watched = WatchedCar.new(world, faults)
  var readings = List<Reading>(), plans = List<Plan>()
  loop {
    gauges = watched.simulator.gauges()
    expect gauges.second < 20_000 + 115 * 35 * world.vehicle.units.size  // It always ends.
    readings.push(Reading { supply: gauges.supply, underway: update.units_underway() })
    if weather.stop_at == gauges.second { update.stop() }
    orders = update.plan_second(gauges.supply, gauges.charge) else break
    is_ahead = update.units_underway().is_empty()
    expect_no_needless_wait(world, update, orders, gauges.supply)
    started = update.schedule.entries.count(entry => entry.stage is not :waiting)
    plans.push(Plan { orders, is_ahead, started })

    var replies = List<Reply>()
    for order in orders {
      is_lost = leads_to(order.command, "new") and rng.below(100) < weather.lost_percent
      replies.push(
        if is_lost { watched.lose(order) } else { watched.carry_out(gauges.second, order) }
      )
    }

    watched.next_second()
    if is_ahead { watched.pause_loads() }
    update.hear(orders, replies, watched.simulator.gauges().supply)
  }

  expect_true_spares(update.spares(world.vehicle), watched)
  Ending { watched, news: update.take_news().join("\n"), readings, plans }
}

fn is_only_for(groups: [Group], orders: [Order]) -> Bool {
  orders.all(order => groups.any(group => group.changes.any(change => change.unit == order.unit)))
}

// A group that fits is only left waiting for a half-changed one that's being brought to fit.
fn expect_no_needless_wait(world: World, update: Update, orders: [Order], supply: Supply) {
  var schedule = copy update.schedule
  fitting = schedule.start_next(supply, 0, schedule.entries.size) else return
  if update.closed_because is not none { return }

  mixed = world.groups.filter(group => not group.is_skipped and is_mixed(group, world))
  stages = schedule.entries[..mixed.size].map(entry => entry.stage)
  expect fitting >= mixed.size and stages.has(:waiting)
  expect stages.any(stage => stage.is_underway)
    or (update.units_underway().is_empty() and is_only_for(mixed, orders))
}

// The spares are all that was acknowledged, and no byte that a unit doesn't really hold.
fn expect_true_spares(spares: [Spare?], watched: WatchedCar) {
  expect spares == watched.spares
  for unit, known in spares {
    spare = known else continue
    really = watched.simulator.units[unit].download
    expect really?.image == Image { version: spare.version, bytes: spare.bytes }
    expect really?.received == spare.loaded
  }
}

fn expect_nothing_overdrawn(ending: Ending) {
  supply = ending.watched.simulator.gauges().supply
  expect supply.seconds >= 0 and supply.microjoules >= 0
}

// A group that has started is wholly new or wholly old, as the news says, and any other unit is as
// it was found. Only a unit that's reported lost is excused, and not the rest of its group.
fn expect_whole_groups(world: World, ending: Ending) {
  var expected: List<Text> = world.vehicle.units.map(unit => copy unit.version)
  for group in world.groups {
    if not ending.news.contains("{group.name}: started") { continue }
    is_installed = ending.news.contains("{group.name}: installed")
    has_loss = group.changes.any(change => ending.is_lost(change.unit))
    expect not (is_installed and has_loss)
    expect ending.news.contains("{group.name}: couldn't be put back") == has_loss
    expect ending.news.contains("{group.name}: put back") == not (is_installed or has_loss)
    for change in group.changes {
      expected[change.unit] = if is_installed { "new" } else { "old" }
    }
  }

  for unit, version in expected {
    expect ending.is_lost(unit) or ending.watched.version_of(unit) == version
  }
}

// The most tries at putting a unit back that these faults could spoil.
fn tries_spoiled(world: World, faults: [Fault], unit: Size) -> Int {
  way = ([unit] + world.wiring.gateways_of(unit)).map(hop => "{hop}")
  var spoiled = 0, silent_seconds = 0
  for fault in faults {
    match fault {
      :damaged_image(damage) if damage.unit == way[0] => spoiled += damage.times
      :wont_start(crash) if crash.unit == way[0] and crash.version == "old" => spoiled += 5
      :silence(silence) if way.has(silence.unit) =>
        silent_seconds += silence.seconds else (120 * 30)
      else => {}
    }
  }

  spoiled + silent_seconds / 30
}

// The charge for 30 s is set aside.
fn can_afford(supply: Supply, seconds: Int, microjoules: Int) -> Bool {
  seconds <= supply.seconds
    and microjoules + (seconds + 30) * supply.watts * 1_000_000 <= supply.microjoules
}

// Whether there were 30 s to spare, even if every group underway had to be undone from its worst.
fn Ending.had_room_to_retry(self, world: World, second: Int) -> Bool {
  units = @readings[second - 1].underway + @readings[second].underway
  (seconds, microjoules) = plain_undo(world, units)
  rounding = world.vehicle.units.size
  can_afford(@readings[second].supply, 30 + seconds * 5 / 4 + rounding, microjoules * 5 / 4)
}

// A unit is only given up if it's hopeless, cut off, or out of time or charge after five tries. A
// later try is always paid for, and no try fails through the worker's own doing.
fn expect_no_needless_loss(world: World, faults: [Fault], ending: Ending) {
  is_flat = ending.watched.simulator.gauges().is_flat()  // Then nothing answers.
  for unit in 0..world.vehicle.units.size {
    tries = ending.watched.tries_of(unit)
    failed = tries.failed_at.size
    expect failed <= if is_flat { 120 } else { min(120, tries_spoiled(world, faults, unit)) }
    expect tries.rejected <= 5
    for i, second in tries.failed_at {
      was_retried = i + 1 < failed or not ending.is_lost(unit)
      if i + 1 >= 5 and was_retried {
        restart_seconds = world.vehicle.units[unit].restart_seconds
        expect can_afford(ending.readings[second].supply, 30 + restart_seconds, 0)
      }
    }

    is_cut_off = world.wiring.gateways_of(unit).any(gateway => {
      ending.is_lost(gateway) and ending.watched.may_be_down.has(gateway)
    })

    if failed == 120 or tries.rejected == 5 {
      expect ending.is_lost(unit)
    } else if ending.is_lost(unit) and not is_cut_off {
      expect failed >= 5 and not ending.had_room_to_retry(world, tries.failed_at[failed - 1])
    }
  }
}

test "if nothing fails, every group that starts is installed, within the supply" (seed: u32) {
  loads_ahead = each(false, true)
  var rng = random.new(seed)
  for unit_count in 1..=7 {
    world = random_world(edit rng, unit_count)
    ending = run(world, [], Weather { loads_ahead }, edit rng)
    expect_nothing_overdrawn(ending)
    expect_whole_groups(world, ending)
    expect_no_needless_loss(world, [], ending)
    for group in world.groups {
      if world.has_plenty() or ending.news.contains("{group.name}: started") {
        expect group.changes.all(change => ending.watched.version_of(change.unit) == "new")
      }
    }
  }
}

test "however installs fail, drag on or are stopped, the reserve puts them back" (seed: u32) {
  loads_ahead = each(false, true)
  var rng = random.new(seed)
  for unit_count in 1..=7 {
    world = random_world(edit rng, unit_count)
    var faults = List<Fault>()
    for unit in world.vehicle.units {
      if rng.below(8) == 0 {
        faults.push(:wont_start(WontStart { unit: unit.name, version: "new" }))
      }
    }

    stop_at = if rng.below(4) == 0 { some(rng.below(100)) } else { none }
    ending = run(
      world,
      faults,
      Weather { lost_percent: 20 * rng.below(5), stop_at, loads_ahead },
      edit rng,
    )
    expect_nothing_overdrawn(ending)
    expect_whole_groups(world, ending)
    expect_no_needless_loss(world, faults, ending)
  }
}

test "whatever breaks, every group ends whole but for units that can't be saved" (seed: u32) {
  loads_ahead = each(false, true)
  var rng = random.new(seed)
  for unit_count in 1..=7 {
    world = random_world(edit rng, unit_count)
    faults = random_faults(world, edit rng)
    ending = run(world, faults, Weather { loads_ahead }, edit rng)
    expect_whole_groups(world, ending)
    expect_no_needless_loss(world, faults, ending)

    (_, after_loss) = ending.news.cut_text("can't be brought back")
    expect not (after_loss else "").contains(": started")
  }
}

test "no optional work comes before a half-changed group, wherever that's listed" (seed: u32) {
  var rng = random.new(seed)
  for unit_count in 5..=7 {
    world = random_world(edit rng, unit_count)
    mixed = world.groups.filter(group => is_mixed(group, world))
    whole = world.groups.filter(group => not is_mixed(group, world))

    // The first is installed if it would have been with nothing else to do.
    first = mixed.first() else continue
    installed = "{first.name}: installed"
    if run(World { ..world, groups: [first] }, [], Weather {}, edit rng).news.contains(installed) {
      expect run(world, [], Weather {}, edit rng).news.contains(installed)
    }

    // An early return shows the order of giving up too.
    call = Fault.early_return(EarlyReturn { at: rng.below(60), seconds: rng.below(200) })
    expect run(world, [call], Weather {}, edit rng).news
      == run(World { ..world, groups: mixed + whole }, [call], Weather {}, edit rng).news
  }
}

fn skipping_optional_groups(world: World) -> World {
  groups = world.groups.map(group => Group { ..group, is_skipped: not is_mixed(group, world) })
  World { ..world, groups }
}

fn ends_ready(world: World, loads_ahead: Bool, edit rng: random.Rng) -> Bool {
  watched = run(world, [], Weather { loads_ahead }, edit rng).watched
  gauges = watched.simulator.gauges()
  gauges.supply.microjoules >= 0 and not gauges.is_flat() and watched.has_matching_groups()
}

test "a car that would end ready with its optional groups skipped ends ready with none skipped" (
  seed: u32,
) {
  loads_ahead = each(false, true)
  var rng = random.new(seed)
  var world = half_changed_world(edit rng)

  // This closes in on the shortest stop that leaves the car ready, where there's the least to
  // spare.
  var too_short = 0, enough = 512
  while enough - too_short > 1 {
    seconds = (too_short + enough) / 2
    world.vehicle = world.vehicle.at_stop(seconds, none)
    if ends_ready(skipping_optional_groups(world), loads_ahead, edit rng) {
      expect ends_ready(world, loads_ahead, edit rng)
      enough = seconds
    } else {
      too_short = seconds
    }
  }
}

test "whatever breaks, only half-changed groups get orders until all have started or can't go on" (
  seed: u32,
) {
  weather = Weather { loads_ahead: each(false, true) }
  var rng = random.new(seed)
  var world = half_changed_world(edit rng)
  for _ in 0..4 {
    world.vehicle = world.vehicle.at_stop(rng.below(200), none)
    faults = random_faults(world, edit rng)
    alone = run(skipping_optional_groups(world), faults, weather, edit rng).plans
    mixed_count = world.groups.count(group => is_mixed(group, world))
    wait = alone.count(plan => plan.started < mixed_count)
    expect run(world, faults, weather, edit rng).plans.first_items(wait) == alone[..wait]
  }
}

// The seconds and microjoules that undoing some units takes, one at a time and with no margin.
fn plain_undo(world: World, units: [UnitId]) -> (Int, Int) {
  var seconds = 0, microjoules = 0
  for group in world.groups {
    for change in group.changes {
      if not units.has(change.unit) { continue }
      unit = world.vehicle.units[change.unit]
      seconds += unit.restart_seconds + 1
      if unit.has_spare and unit.version == "old" { continue }

      var speed = unit.bytes_per_second
      for line in world.wiring.lines_to(change.unit) {
        speed = min(speed, world.vehicle.lines[line].bytes_per_second)
      }

      seconds += change.from.bytes.ceil_div(speed) + 1
      microjoules += change.from.bytes * unit.joules_per_mb
    }
  }

  (seconds, microjoules)
}

test "a drain or an early return that leaves just enough to go back does no harm" (seed: u32) {
  var rng = random.new(seed)
  for unit_count in 1..=7 {
    // A run with no surprise shows how the update will stand when one comes.
    world = random_world(edit rng, unit_count)
    readings = run(world, [], Weather {}, edit rng).readings
    at = rng.below(readings.size)
    (undo_seconds, microjoules) = plain_undo(world, readings[at].underway)
    seconds = undo_seconds + rng.below(2) * rng.below(undo_seconds + 1)

    // This draw uses up the spare charge in that time.
    supply = readings[at].supply
    watts = (supply.microjoules - microjoules) / 1_000_000 / max(seconds, 1) - supply.watts
    drain = Drain { at, watts: watts.clamp(0, 1_000_000) }
    for surprise in [Fault.early_return(EarlyReturn { at, seconds }), :drain(drain)] {
      ending = run(world, [surprise], Weather {}, edit rng)
      expect_nothing_overdrawn(ending)
      expect_whole_groups(world, ending)
      expect_no_needless_loss(world, [], ending)
    }
  }
}

test "loading ahead only adds blocks for spares, with time and charge that no group could use" (
  seed: u32,
) {
  var rng = random.new(seed)
  for unit_count in 1..=7 {
    world = hurried_world(edit rng, unit_count)
    faults = random_faults(world, edit rng)
    weather = Weather { stop_at: rng.below(200) }
    plain = run(world, faults, weather, edit rng)
    ending = run(world, faults, Weather { ..weather, loads_ahead: true }, edit rng)
    expect_whole_groups(world, ending)

    // It only changes the run if a half-changed group loads ahead, alone, before the others.
    mixed = world.groups.filter(group => is_mixed(group, world))
    same = ending.plans.find_where(plan => plan.is_ahead and is_only_for(mixed, plan.orders))
      else plain.plans.size
    expect ending.plans.first_items(min(same, plain.plans.size)) == plain.plans.first_items(same)
    expect not plain.news.contains("loading ahead")

    (_, after_loss) = ending.news.cut_text("can't be brought back")
    expect not (after_loss else "").contains("loading ahead")
    for second, plan in ending.plans {
      if not plan.is_ahead { continue }
      var microjoules = 0
      for order in plan.orders {
        unit = world.vehicle.units[order.unit]
        :write(block) = order.command else panic("{unit.name} was restarted")
        expect unit.has_spare and block.image.version == "new"
        microjoules += block.size * unit.joules_per_mb
      }

      supply = ending.readings[second].supply
      expect supply.seconds > 30 and can_afford(supply, 1, microjoules)
      expect weather.stop_at is some(stop_at) and second < stop_at
    }
  }
}

test "over enough short stops every spare is filled, and no byte is sent ahead twice" (seed: u32) {
  var rng = random.new(seed)
  var world = hurried_world(edit rng, 1 + rng.below(5)), sent_ahead = Map<UnitId, Int>()
  for _ in 0..300 {
    ending = run(world, [], Weather { loads_ahead: true }, edit rng)
    if ending.plans.is_empty() { break }
    for order in ending.plans.filter(plan => plan.is_ahead).flat_map(plan => copy plan.orders) {
      if order.command is :write(block) { sent_ahead.get_or_insert(order.unit, 0) += block.size }
    }

    versions = List.filled_by(world.vehicle.units.size, unit => ending.watched.version_of(unit))
    saved = world.vehicle.next_file(200, versions, ending.watched.spares)
    world.vehicle = car.parse(saved)
  }

  for change in world.groups.flat_map(group => copy group.changes) {
    unit = world.vehicle.units[change.unit]
    full = Spare { version: "new", bytes: change.to.bytes, loaded: change.to.bytes }
    expect unit.version == "new" or not unit.has_spare or unit.spare == full
    expect (sent_ahead.get(change.unit) else 0) <= change.to.bytes
  }
}

test "skipped groups get no orders, and the rest go as if those weren't in the release" (
  seed: u32,
) {
  loads_ahead = each(false, true)
  var rng = random.new(seed)
  for unit_count in 1..=7 {
    var world = random_world(edit rng, unit_count), rest = List<Group>()
    if rng.below(2) == 0 { world = hurried_world(edit rng, unit_count) }
    for edit group in world.groups {
      if rng.below(3) == 0 { group.is_skipped = true } else { rest.push(group) }
    }

    faults = random_faults(world, edit rng)
    weather = Weather { stop_at: rng.below(400), loads_ahead }
    ending = run(world, faults, weather, edit rng)
    without = run(World { ..world, groups: rest }, faults, weather, edit rng)
    expect ending.plans == without.plans and ending.news == without.news

    ordered = ending.plans.flat_map(plan => plan.orders.map(order => order.unit))
    for group in world.groups {
      if not group.is_skipped { continue }
      expect not ending.news.contains(group.name)
      for change in group.changes {
        found = world.vehicle.units[change.unit]
        expect not ordered.has(change.unit)
        expect ending.watched.version_of(change.unit) == found.version
        expect ending.watched.spares[change.unit] == found.spare
      }
    }
  }
}
