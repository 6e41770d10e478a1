// Makes up small cars and releases, and watches the orders that they're given.
import json
import random
import ./car { Battery, Car, Spare }
import ./faults { DamagedImage, Drain, EarlyReturn, Fault, Silence, WontStart }
import ./input { Version }
import ./link { Command, Order, Reply }
import ./release { Change, Group, Image }
import ./simulator { Simulator }
import ./update { Update }

// Units and lines are named by their positions, and the release goes from "old" to "new".
pub data World { vehicle: Car, groups: List<Group>, wiring: Wiring }

// Each unit's line, and each line's gateway.
pub data Wiring { line_of: List<Size>, gateway_of: List<Size?> }

// The worker and each unit have one or two lines behind them. The units are wired in any order.
fn random_wiring(edit rng: random.Rng, unit_count: Size) -> Wiring {
  var line_of = List.filled(unit_count, Size(0))
  var gateway_of: List<Size?> = List.filled(1 + rng.below(2), none)
  var units = List.filled_by(unit_count, unit => Size(unit))
  rng.shuffle(edit units)
  for unit in units {
    line_of[unit] = rng.below(gateway_of.size)
    gateway_of.grow_by(1 + rng.below(2), unit)
  }

  Wiring { line_of, gateway_of }
}

// The units between one and the worker, worked out without the program's routes.
pub fn Wiring.gateways_of(self, unit: Size) -> List<Size> {
  gateway = @gateway_of[@line_of[unit]] else return []
  [gateway] + @gateways_of(gateway)
}

pub fn Wiring.lines_to(self, unit: Size) -> List<Size> {
  ([unit] + @gateways_of(unit)).map(hop => @line_of[hop])
}

// Half the spares are empty, and some of the rest hold an image that's of no use.
fn random_spare(edit rng: random.Rng, from: Image, to: Image) -> Spare? {
  image = try [to, to, from, Image { ..to, bytes: to.bytes + 1 }].get(rng.below(8))
  loaded = if rng.below(3) == 0 { Int(image.bytes) } else { 1 + rng.below(image.bytes) }
  Spare { version: image.version, bytes: image.bytes, loaded }
}

// Half the worlds are short of time and half are short of charge, independently. One unit in eight
// is found on its new version, and one in eight isn't in the release. A `battery` replaces the
// random one.
pub fn random_world(edit rng: random.Rng, unit_count: Size, battery: Battery? = none) -> World {
  wiring = random_wiring(edit rng, unit_count)
  var lines = List<Text>(), units = List<Text>()
  for line, gateway in wiring.gateway_of {
    name = if gateway is some(unit) { "\"{unit}\"" } else { "null" }
    lines.push("""
      \{"name": "{line}", "bytes_per_second": {1 + rng.below(12)}, "gateway": {name}}
      """)
  }

  var groups = List.filled_by(4, i => Group { name: "group {i}", changes: [] })
  for unit, line in wiring.line_of {
    version = if rng.below(8) == 0 { "new" } else { "old" }
    from = Image { version: "old", bytes: 1 + rng.below(60) }
    to = Image { version: "new", bytes: 1 + rng.below(60) }
    has_spare = rng.below(2) == 0
    spare = if has_spare { random_spare(edit rng, from, to) } else { none }
    units.push("""
      \{"name": "{unit}", "line": "{line}", "version": "{version}", "spare": {json.encode(spare)},
      "has_spare": {has_spare}, "bytes_per_second": {1 + rng.below(12)},
      "joules_per_mb": {rng.below(3) * 500_000}, "restart_seconds": {1 + rng.below(5)}}
      """)

    if rng.below(8) == 0 { continue }
    groups[rng.below(4)].changes.push(Change { unit, from, to })
  }

  seconds = if rng.below(2) == 0 { rng.below(60 * unit_count) } else { 100_000 }
  spare_wh = if rng.below(2) == 0 { 1 + rng.below(3) } else { 10_000 }
  usual = Battery { charge_wh: 100 + spare_wh, start_wh: 100, awake_watts: rng.below(90) }
  source = """
    \{"parked_seconds": {seconds}, "lines": [{lines.join(",")}], "units": [{units.join(",")}],
    "battery": {json.encode(battery else usual)}}
    """

  vehicle = car.parse(source) catch e { panic("{e.why}") }
  World { vehicle, groups: groups.filter(group => not group.changes.is_empty()), wiring }
}

// Whether there's the time and charge for all its groups.
pub fn World.has_plenty(self) -> Bool {
  @vehicle.parked_seconds == 100_000 and @vehicle.battery.charge_wh > 1000
}

// A world whose stop is too short for most groups.
pub fn hurried_world(edit rng: random.Rng, unit_count: Size) -> World {
  world = random_world(edit rng, unit_count)
  World { ..world, vehicle: world.vehicle.at_stop(31 + rng.below(60), none) }
}

// A world with several groups and a gateway to hold, and the time and charge to change every unit.
pub fn roomy_world() -> World {
  var rng = random.new(1)
  loop {
    world = random_world(edit rng, 4)
    changes_all = world.groups.sum(group => group.changes.size) == 4
      and world.vehicle.units.all(unit => unit.version == "old")
    has_gateway = world.vehicle.routes.any(route => not route.gateways.is_empty())
    if world.has_plenty() and world.groups.size > 1 and changes_all and has_gateway { return world }
  }
}

// A world that draws so much that one watt more would start no group.
pub fn tight_world(rng: random.Rng, unit_count: Size) -> World {
  var low = 0, high = 4000
  loop {
    var same_rng = copy rng
    awake_watts = (low + high) / 2
    battery = Battery { charge_wh: 102, start_wh: 100, awake_watts }
    world = random_world(edit same_rng, unit_count, battery)
    if awake_watts == low { return world }

    var update = Update.new(world.vehicle, world.groups)
    gauges = WatchedCar.new(world).simulator.gauges()
    if update.plan_second(gauges.supply, gauges.charge) is none {
      high = awake_watts
    } else {
      low = awake_watts
    }
  }
}

// The tests' own way to tell that a group is half changed.
pub fn is_mixed(group: Group, world: World) -> Bool {
  Set.of(group.changes.map(change => copy world.vehicle.units[change.unit].version)).size > 1
}

// A world in which some groups are found half changed, and the rest are all old.
pub fn half_changed_world(edit rng: random.Rng) -> World {
  loop {
    var world = random_world(edit rng, 7)
    var versions: List<Version?> = List.filled(7, "old")
    for group in world.groups {
      if group.changes.size > 1 and rng.below(3) > 0 { versions[group.changes[0].unit] = "new" }
    }

    spares = world.vehicle.units.map(unit => copy unit.spare)
    source = world.vehicle.next_file(world.vehicle.battery.charge_wh, versions, spares)
    world.vehicle = car.parse(source) catch e { panic("{e.why}") }
    if 0 < world.groups.count(group => is_mixed(group, world)) < world.groups.size { return world }
  }
}

// A unit may have several faults at once.
pub fn random_faults(world: World, edit rng: random.Rng) -> List<Fault> {
  var faults = List<Fault>()
  for _ in 0..rng.below(world.vehicle.units.size + 2) {
    unit = "{rng.below(world.vehicle.units.size)}"
    faults.push(match rng.below(9) {
      0 | 1 => :damaged_image(DamagedImage { unit, times: 1 + rng.below(8) })
      2 | 3 => :silence(Silence { unit, at: rng.below(60), seconds: rng.below(300) })
      4 => :silence(Silence { unit, at: rng.below(60) })
      5 => :wont_start(WontStart { unit, version: "new" })
      6 => :drain(Drain { at: rng.below(60), watts: rng.below(10_000) })
      7 => :early_return(EarlyReturn { at: rng.below(60), seconds: rng.below(60) })
      else => :wont_start(WontStart { unit, version: "old" })
    })
  }

  faults
}

// Whether a command loads this version, or restarts into it.
pub fn leads_to(command: Command, version: Str) -> Bool {
  match command {
    :write(block) => block.image.version == version
    :restart(target) => target == version
    :report => false
  }
}

// A unit's tries at going back.
pub data Tries {
  failed_at: List<Int> = [],  // the second that follows each failure
  rejected: Int = 0,          // how many of those weren't silences
  stuck_seconds: Int = 0,
}

// A simulated car that checks the rules about lines, gateways and images, from the orders alone.
pub type WatchedCar {
  world: World,
  pub simulator: Simulator,
  orders: List<Order> = [],  // those of this second
  loading: Set<Size> = Set(),  // units that have been sent a block since the last pause
  written: Map<Size, List<Image>>,  // the image that each byte of a unit's load came from
  pub spares: List<Spare?>,  // what a saved car should show
  disturbed: Set<Size> = Set(),  // units that have had a gateway go down since their first block
  pub may_be_down: Set<Size> = Set(),  // units told to go down, and not heard running since
  tries: Map<Size, Tries> = Map(),
}

pub fn WatchedCar.new(world: World, faults: [Fault] = []) -> WatchedCar {
  var written = Map<Size, List<Image>>()
  for id, unit in world.vehicle.units {
    spare = unit.spare else continue
    written[id] = List.filled(spare.loaded, Image { version: spare.version, bytes: spare.bytes })
  }

  spares = world.vehicle.units.map(unit => copy unit.spare)
  WatchedCar { world, simulator: Simulator.new(world.vehicle, faults), written, spares }
}

pub fn WatchedCar.carry_out(edit self, second: Int, order: Order) -> Reply {
  if second == @simulator.gauges().second { @orders.push(order) }
  reply = @simulator.carry_out(second, order)
  if @takes_down(order) { @may_be_down.add(order.unit) }
  if reply is :running(_) { @may_be_down.swap_remove(order.unit) }
  if leads_to(order.command, "old") { @count_try(order, reply) }
  @watch_image(order, reply)
  if @world.vehicle.units[order.unit].has_spare { @watch_spare(order, reply) }
  reply
}

// The order was sent, but never reaches the car.
pub fn WatchedCar.lose(edit self, order: Order) -> Reply {
  @watch_spare(order, :no_answer)
  :no_answer
}

// A unit is only restarted into its new software when it has every byte, and all of that one image.
fn WatchedCar.watch_image(edit self, order: Order, reply: Reply) {
  edit written = @written.get_or_insert(order.unit, [])
  if order.command is :write(block) and reply is :stored | :failed {
    written.truncate(block.at)
    written.grow_by(block.size, block.image)
    if reply is :failed { written.clear() }
  }

  if order.command != :restart("new") { return }
  for group in @world.groups {
    change = group.changes.first_where(change => change.unit == order.unit) else continue
    expect written == List.filled(change.to.bytes, change.to)
  }
}

fn WatchedCar.watch_spare(edit self, order: Order, reply: Reply) {
  edit spare = @spares[order.unit]
  if order.command is :restart(_) { spare = none }
  :write(block) = order.command else return
  if block.at == 0 or reply is :failed { spare = none }
  if reply is :stored {
    image = block.image
    spare = Spare { version: image.version, bytes: image.bytes, loaded: block.at + block.size }
  }
}

fn WatchedCar.takes_down(self, order: Order) -> Bool {
  is_erased = order.command is :write(_) and not @world.vehicle.units[order.unit].has_spare
  is_erased or order.command is :restart(_)
}

fn WatchedCar.count_try(edit self, order: Order, reply: Reply) {
  restart_seconds = @world.vehicle.units[order.unit].restart_seconds
  patience = if order.command is :restart(_) { restart_seconds + 30 } else { 30 }
  edit tries = @tries.get_or_insert(order.unit, Tries {})
  tries.stuck_seconds = if reply is :no_answer | :restarting { tries.stuck_seconds + 1 } else { 0 }
  if reply is :failed or tries.stuck_seconds == patience {
    tries.failed_at.push(@simulator.gauges().second + 1)
    tries.stuck_seconds = 0
    if reply is :failed { tries.rejected += 1 }
  }
}

// The tries at putting a unit back, going by its orders and replies alone.
pub fn WatchedCar.tries_of(self, unit: Size) -> Tries { @tries.get(unit) else Tries {} }

pub fn WatchedCar.next_second(edit self) {
  going_down = @orders.filter(order => @takes_down(order)).map(order => order.unit)
  var loads = List.filled(@world.vehicle.lines.size, 0)
  for unit in 0..@world.vehicle.units.size {
    gateways = @world.wiring.gateways_of(unit)
    command = @orders.first_where(order => order.unit == unit)?.command
    if command is some(:write(block)) and block.at == 0 { @disturbed.swap_remove(unit) }
    if command is some(:write(_)) { @loading.add(unit) }
    if @loading.has(unit) and gateways.any(gateway => going_down.has(gateway)) {
      @disturbed.add(unit)
    }

    some(:write(block)) = command else continue
    expect not @disturbed.has(unit)
    for line in @world.wiring.lines_to(unit) { loads[line] += block.size }
  }

  for line, load in loads { expect load <= @world.vehicle.lines[line].bytes_per_second }
  @orders.clear()
  @simulator.next_second()
}

// Loading ahead may pause after any second, and then holds no gateway.
pub fn WatchedCar.pause_loads(edit self) { @loading.clear() }

// What a unit really runs, even if it can't be heard.
pub fn WatchedCar.version_of(self, unit: Size) -> Version? {
  :running(version) = @simulator.units[unit].report() else return none
  version
}

// Whether, in each group, every unit really runs one and the same version.
pub fn WatchedCar.has_matching_groups(self) -> Bool {
  @world.groups.all(group => {
    first = @version_of(group.changes[0].unit)
    first is not none and group.changes.all(change => @version_of(change.unit) == first)
  })
}
