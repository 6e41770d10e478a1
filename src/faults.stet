// Things that go wrong in the simulated car. The worker isn't told of them.
import json { Json }
import ./car { Car, UnitId }
import ./input { Invalid, Name, Seconds, Version, Watts }
import ./release { Group }

// The next `times` images that the unit receives fail their check.
pub data DamagedImage { unit: Name, times: Times = 1 }
pub type Times = Int where it >= 1

pub data WontStart { unit: Name, version: Version }

// The unit neither answers nor passes anything on. With no `seconds`, that's for good.
pub data Silence { unit: Name, at: Seconds, seconds: Seconds? = none }

// Something else draws on the battery from then on.
pub data Drain { at: Seconds, watts: Watts }

// The driver calls to say that the car is needed in `seconds`.
pub data EarlyReturn { at: Seconds, seconds: Seconds }

pub type Fault =
  | damaged_image(DamagedImage)
  | wont_start(WontStart)
  | silence(Silence)
  | drain(Drain)
  | early_return(EarlyReturn)

pub Fault is Json { tag = :member("type") }

pub fn parse(source: [u8], vehicle: Car, groups: [Group]) -> List<Fault> {
  faults = input.decode<List<Fault>>(source)
  for fault in faults {
    name = fault.unit() else continue
    unit = vehicle.find_unit(name) else fail Invalid { why: "the car has no unit {name}" }
    if fault is :wont_start(crash) { check_version(crash, unit, groups) }
  }

  faults
}

// A unit is only restarted into its two versions in the release, so any other is a mistake.
fn check_version(crash: WontStart, unit: UnitId, groups: [Group]) {
  for group in groups {
    change = group.changes.first_where(change => change.unit == unit) else continue
    if crash.version == change.from.version or crash.version == change.to.version { return }
    known = "{change.from.version} and {change.to.version}"
    fail Invalid {
      why: "the release has no version {crash.version} for {crash.unit}, only {known}",
    }
  }
}

// The unit that a fault strikes, or none if it's about the whole car.
pub fn Fault.unit(self) -> Str? {
  match self {
    :damaged_image(damage) => damage.unit
    :wont_start(crash) => crash.unit
    :silence(silence) => silence.unit
    :drain(_) | :early_return(_) => none
  }
}

pub fn Silence.lasts_over(self, second: Int) -> Bool {
  second >= @at and not (@seconds is some(length) and second >= @at + length)
}
