// Makes up small cars and releases, and watches the orders that they're given.
import random
import ./car { Car }
import ./faults { Fault }
import ./link { Order, Reply }
import ./release { Change, Group, Image }
import ./simulator { Simulator }

// Every unit goes from "old" to "new". Line i + 1 is behind unit i, and line 0 is the worker's.
pub data World { vehicle: Car, groups: List<Group>, line_of: List<Size> }

// Half the worlds are short of time and half are short of charge, independently.
pub fn random_world(edit rng: random.Rng, unit_count: Size) -> World {
  var lines: List<Text> = [`{"name": "0", "bytes_per_second": ` + "{1 + rng.below(12)}}"]
  var units = List<Text>(), line_of = List<Size>()
  var groups = List.filled_by(4, i => Group { name: "group {i}", changes: [] })
  for unit in 0..unit_count {
    line_of.push(rng.below(unit + 1))
    lines.push("""
      \{"name": "{unit + 1}", "bytes_per_second": {1 + rng.below(12)}, "gateway": "{unit}"}
      """)
    units.push("""
      \{"name": "{unit}", "line": "{line_of[unit]}", "version": "old",
      "has_spare": {rng.below(2) == 0}, "bytes_per_second": {1 + rng.below(12)},
      "joules_per_mb": {rng.below(3) * 500_000}, "restart_seconds": {1 + rng.below(5)}}
      """)

    from = Image { version: "old", bytes: 1 + rng.below(60) }
    to = Image { version: "new", bytes: 1 + rng.below(60) }
    groups[rng.below(4)].changes.push(Change { unit, from, to })
  }

  seconds = if rng.below(2) == 0 { rng.below(60 * unit_count) } else { 100_000 }
  spare_wh = if rng.below(2) == 0 { 1 + rng.below(3) } else { 10_000 }
  source = """
    \{"parked_seconds": {seconds}, "lines": [{lines.join(",")}], "units": [{units.join(",")}],
    "battery": \{"charge_wh": {100 + spare_wh}, "start_wh": 100, "awake_watts": {rng.below(90)}}}
    """

  vehicle = car.parse(source) catch e { panic("{e.why}") }
  World { vehicle, groups: groups.filter(group => not group.changes.is_empty()), line_of }
}

// The units between one and the worker, worked out without the program's routes.
fn World.gateways_of(self, unit: Size) -> List<Size> {
  line = @line_of[unit]
  if line == 0 { [] } else { [Size(line - 1)] + @gateways_of(line - 1) }
}

// A simulated car that checks the rules about lines and gateways, from the orders alone.
pub type WatchedCar {
  world: World,
  pub simulator: Simulator,
  orders: List<Order> = [],      // those of this second
  disturbed: Set<Size> = Set(),  // units that have had a gateway go down since their first block
}

pub fn WatchedCar.new(world: World, faults: [Fault] = []) -> WatchedCar {
  WatchedCar { world, simulator: Simulator.new(world.vehicle, faults) }
}

pub fn WatchedCar.carry_out(edit self, second: Int, order: Order) -> Reply {
  if second == @simulator.gauges().second { @orders.push(order) }
  @simulator.carry_out(second, order)
}

pub fn WatchedCar.next_second(edit self) {
  going_down = @orders.filter_map(order => {
    is_erased = order.command is :write(_) and not @world.vehicle.units[order.unit].has_spare
    if is_erased or order.command is :restart(_) { order.unit } else { none }
  })

  var loads = List.filled(@world.vehicle.lines.size, 0)
  for unit in 0..@world.line_of.size {
    gateways = @world.gateways_of(unit)
    command = @orders.first_where(order => order.unit == unit)?.command
    if command is some(:write(block)) and block.at == 0 { @disturbed.swap_remove(unit) }
    if gateways.any(gateway => going_down.has(gateway)) { @disturbed.add(unit) }

    some(:write(block)) = command else continue
    expect not @disturbed.has(unit)
    for hop in [Size(unit)] + gateways { loads[@world.line_of[hop]] += block.size }
  }

  for line, load in loads { expect load <= @world.vehicle.lines[line].bytes_per_second }
  @orders.clear()
  @simulator.next_second()
}

// The version that a group's units all run. It fails the test if there's no such version.
pub fn WatchedCar.version_of(edit self, group: Group) -> Text {
  second = @simulator.gauges().second
  var replies = List<Reply>()
  for change in group.changes {
    replies.push(@simulator.carry_out(second, Order { unit: change.unit, command: :report }))
  }

  expect replies.all(reply => reply == replies[0])
  :running(version) = replies[0] else panic("{group.name} isn't running")
  version
}
