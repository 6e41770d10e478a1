import ./link { Command }
import ./release { Image }
import ./samples { id_of, sample_car }

fn new_car() -> Simulator { Simulator.new(sample_car()) }

fn Simulator.tell(edit self, name: Str, command: Command) -> Reply {
  @carry_out(@second, Order { unit: id_of(name), command })
}

fn Simulator.wait(edit self, seconds: Int) {
  for _ in 0..seconds { @next_second() }
}

// A part of version "new", whose image has 80,000 bytes.
fn part(at: Size, size: Size) -> Command {
  :write(Block { image: Image { version: "new", bytes: 80_000 }, at, size })
}

test "a unit with a spare runs while it loads, and can switch back" {
  var simulator = new_car()
  expect simulator.tell("motor", part(0, 40_000)) == :stored
  expect simulator.tell("motor", :restart("new")) == :failed
  simulator.wait(1)
  expect simulator.tell("motor", part(40_000, 40_000)) == :stored
  expect simulator.tell("motor", :report) == :running("5.1")

  for version in ["new", "5.1"] {
    expect simulator.tell("motor", :restart(version)) == :restarting
    simulator.wait(5)
    expect simulator.tell("motor", :restart(version)) == :restarting
    simulator.wait(1)
    expect simulator.tell("motor", :restart(version)) == :running(version)
  }
}

test "a unit with no spare loses its software at the first block" {
  var simulator = new_car()
  expect simulator.tell("door", part(0, 1)) == :stored
  expect simulator.tell("door", :restart("1.4")) == :failed
  expect simulator.tell("mirror", :report) == :no_answer
}

test "a block is lost if its line or its unit can't take it" {
  var simulator = new_car()
  expect simulator.tell("brakes", part(0, 30_000)) == :stored
  expect simulator.tell("motor", part(0, 30_001)) == :no_answer
  simulator.wait(1)
  expect simulator.tell("steering", part(0, 40_001)) == :no_answer
}

test "a gateway's restart breaks a transfer through it" {
  var simulator = new_car()
  expect simulator.tell("central", part(0, 80_000)) == :stored
  expect simulator.tell("motor", part(0, 40_000)) == :stored
  expect simulator.tell("central", :restart("new")) == :restarting
  expect simulator.tell("motor", :report) == :no_answer
  simulator.wait(12)
  expect simulator.tell("motor", part(40_000, 40_000)) == :failed
}

test "a paused load survives a gateway's restart, but only in a spare" {
  (unit, reply) = each(("motor", Reply.stored), ("brakes", Reply.failed))
  var simulator = new_car()
  expect simulator.tell("central", part(0, 80_000)) == :stored
  expect simulator.tell(unit, part(0, 40_000)) == :stored
  simulator.wait(1)
  expect simulator.tell("central", :restart("new")) == :restarting
  simulator.wait(12)
  expect simulator.tell(unit, part(40_000, 40_000)) == reply
}

test "a late order is ignored" {
  var simulator = new_car()
  simulator.wait(1)
  expect simulator.carry_out(0, Order { unit: id_of("door"), command: part(0, 1) }) == :no_answer
  expect simulator.tell("door", :report) == :running("1.4")
}

test "staying awake and writing both use the battery, until it's flat" {
  var simulator = new_car()
  expect simulator.tell("brakes", part(0, 50_000)) == :stored  // 10 J
  simulator.wait(2)                                            // 180 J
  expect simulator.gauges().supply
    == Supply { seconds: 3598, microjoules: (120 * 3600 - 190) * 1_000_000, watts: 90 }

  simulator.wait(5 * 3600)
  expect simulator.gauges().is_flat()
  expect simulator.tell("screen", :report) == :no_answer
}
