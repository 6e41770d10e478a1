// Compares the work that's to be done with the charge and time that are left.
import ./patience { patience_seconds }

pub const microjoules_per_joule = 1_000_000
pub const microjoules_per_wh = 3600 * microjoules_per_joule

// The charge for staying awake this long is set aside, so that any silence which the worker
// waits out still leaves the car able to start.
const set_aside_seconds = patience_seconds

// `microjoules` is the energy for writing images. Staying awake for `seconds` comes on top of it.
pub data Work { seconds: i128 = 0, microjoules: i128 = 0 } where seconds >= 0 and microjoules >= 0

pub fn Work.plus(self, other: Work) -> Work {
  Work { seconds: @seconds + other.seconds, microjoules: @microjoules + other.microjoules }
}

pub fn Work.minus(self, part: Work) -> Work {
  Work { seconds: @seconds - part.seconds, microjoules: @microjoules - part.microjoules }
}

// Work as a claim counts it, with no limit on its size.
pub spec data Cost { seconds: Int, microjoules: Int }

pub spec fn Work.is_exactly(self, cost: Cost) -> Bool {
  @seconds == cost.seconds and @microjoules == cost.microjoules
}

// What the update may still spend. Both amounts go below zero once they're overdrawn.
pub data Supply {
  seconds: Int,      // until the driver is back
  microjoules: Int,  // above the charge that the car needs to start
  watts: Size,       // what the car draws now, apart from writing images
}

pub spec fn is_enough(supply: Supply, seconds: Int, microjoules: Int) -> Bool {
  seconds <= supply.seconds
    and microjoules + (seconds + 30) * supply.watts * 1_000_000 <= supply.microjoules
}

pub fn Supply.charge_for(self, work: Work) -> i128 {
  work.microjoules + work.seconds * @watts * microjoules_per_joule
}

// The charge that a plan may count on.
pub fn Supply.usable_charge(self) -> i128 {
  @microjoules - @charge_for(Work { seconds: set_aside_seconds })
}

// Unlike `covers`, this may spend what's set aside.
pub fn Supply.has_charge_for(self, work: Work) -> Bool { @charge_for(work) <= @microjoules }

// Whether some work would use up `charge`, which is all that the battery holds. A flat battery
// starts no car, however little it needs.
pub fn Supply.would_flatten(self, work: Work, charge: Int) -> Bool { @charge_for(work) >= charge }

pub fn Supply.covers(self, work: Work) -> Bool {
  claim result == is_enough(self, work.seconds, work.microjoules)

  work.seconds <= @seconds and @charge_for(work) <= @usable_charge()
}
