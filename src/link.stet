// How the worker talks to a car. The car's time passes in whole seconds, and in each one the worker
// may give every unit one order.
import ./car { UnitId }
import ./input { Version }
import ./release { Image }
import ./supply { Supply }

pub data Block { image: Image, at: Size, size: Size }

// Every command is safe to repeat, so a lost reply costs only time. A new one interrupts a restart.
pub type Command =
  | write(Block)      // the first block erases the spare, or the unit's only software
  | restart(Version)  // repeated until the unit says how it went
  | report

pub data Order { unit: UnitId, command: Command }

pub type Reply =
  | stored
  | restarting
  | running(Version)
  | failed  // an image didn't pass its check, or the unit has no software that starts
  | no_answer

// `charge` is all that the battery holds, in microjoules.
pub data Gauges { second: Int, supply: Supply, charge: Int }

pub fn Gauges.is_flat(self) -> Bool { @charge == 0 }

pub port Link {
  gauges() -> Gauges

  // The car ignores an order that arrives after its `second`, since it may no longer be safe.
  send(second: Int, order: Order) within 5s -> Reply

  next_second()
}
