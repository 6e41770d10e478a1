// The simulated car. It doesn't protect itself: a worker that overloads a line or restarts a busy
// gateway loses data, as it would in a real one.
import ./car { Car, UnitId }
import ./faults { Fault }
import ./link { Block, Gauges, Order, Reply }
import ./simulated_unit { SimulatedUnit }
import ./supply { Supply, microjoules_per_joule, microjoules_per_wh }

pub type Simulator {
  vehicle: Car,
  faults: List<Fault>,
  pub readonly units: List<SimulatedUnit>,
  microjoules: Int,
  carried: List<Int>,  // the bytes that have crossed each line in this second
  second: Int = 0,
}

pub fn Simulator.new(vehicle: Car, faults: [Fault] = []) -> Simulator {
  Simulator {
    vehicle,
    faults: copy faults,
    units: vehicle.units.map(unit => SimulatedUnit.new(unit, faults)),
    microjoules: vehicle.battery.charge_wh * microjoules_per_wh,
    carried: List.filled(vehicle.lines.size, 0),
  }
}

pub fn Simulator.gauges(self) -> Gauges {
  var deadline: Int = @vehicle.parked_seconds, watts: Int = @vehicle.battery.awake_watts
  for fault in @faults {
    if fault is :drain(drain) and drain.at <= @second { watts += drain.watts }
    if fault is :early_return(call) and call.at <= @second {
      deadline = min(deadline, call.at + call.seconds)
    }
  }

  supply = Supply {
    seconds: deadline - @second,
    microjoules: @microjoules - @vehicle.battery.start_wh * microjoules_per_wh,
    watts,
  }

  Gauges { second: @second, supply, charge: @microjoules }
}

pub fn Simulator.carry_out(edit self, second: Int, order: Order) -> Reply {
  if second != @second or not @can_hear(order.unit) { return :no_answer }

  was_running = @units[order.unit].is_running()
  reply = match order.command {
    :write(block) => @write(order.unit, block)
    :restart(version) => @units[order.unit].restart(version)
    :report => @units[order.unit].report()
  }

  if was_running and not @units[order.unit].is_running() { @cut_transfers_through(order.unit) }
  reply
}

fn Simulator.can_hear(self, unit: UnitId) -> Bool {
  if @microjoules == 0 or @units[unit].is_silent(@second) { return false }
  @vehicle.routes[unit].gateways.all(gateway => {
    @units[gateway].is_running() and not @units[gateway].is_silent(@second)
  })
}

fn Simulator.write(edit self, unit: UnitId, block: Block) -> Reply {
  var is_lost = block.size > @vehicle.units[unit].bytes_per_second
  for line in @vehicle.routes[unit].lines {
    @carried[line] += block.size
    if @carried[line] > @vehicle.lines[line].bytes_per_second { is_lost = true }
  }

  if is_lost { return :no_answer }
  @draw(block.size * @vehicle.units[unit].joules_per_mb)
  @units[unit].write(block)
}

fn Simulator.cut_transfers_through(edit self, gateway: UnitId) {
  for unit, route in @vehicle.routes {
    if route.gateways.has(gateway) { @units[unit].lose_connection() }
  }
}

// A battery stops at empty.
fn Simulator.draw(edit self, microjoules: Int) { @microjoules = max(@microjoules - microjoules, 0) }

pub fn Simulator.next_second(edit self) {
  @draw(@gauges().supply.watts * microjoules_per_joule)
  for edit unit in @units { unit.next_second() }
  for edit bytes in @carried { bytes = 0 }
  @second += 1
}
