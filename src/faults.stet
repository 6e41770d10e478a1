// Things that go wrong in the simulated car. The worker isn't told of them.
import json { Json }
import ./car { Car }
import ./input { Invalid, Name, Seconds, Version, Watts }

// The next `times` images that the unit receives fail their check.
pub data DamagedImage { unit: Name, times: Times = 1 }
pub type Times = Int where it >= 1

pub data WontStart { unit: Name, version: Version }

// The unit neither answers nor passes anything on. With no `seconds`, that's for good.
pub data Silence { unit: Name, at: Seconds, seconds: Seconds? = none }

// Something else draws on the battery from then on.
pub data Drain { at: Seconds, watts: Watts }

// The driver calls to say that the car is needed in `seconds`.
pub data EarlyReturn { at: Seconds, seconds: Seconds }

pub type Fault =
  | damaged_image(DamagedImage)
  | wont_start(WontStart)
  | silence(Silence)
  | drain(Drain)
  | early_return(EarlyReturn)

pub Fault is Json { tag = :member("type") }

pub fn parse(source: [u8], vehicle: Car) -> List<Fault> {
  faults = input.decode<List<Fault>>(source)
  for fault in faults {
    if fault.unit() is some(name) and vehicle.find_unit(name) is none {
      fail Invalid { why: "the car has no unit {name}" }
    }
  }

  faults
}

// The unit that a fault strikes, or none if it's about the whole car.
pub fn Fault.unit(self) -> Str? {
  match self {
    :damaged_image(damage) => damage.unit
    :wont_start(crash) => crash.unit
    :silence(silence) => silence.unit
    :drain(_) | :early_return(_) => none
  }
}

pub fn Silence.lasts_over(self, second: Int) -> Bool {
  second >= @at and not (@seconds is some(length) and second >= @at + length)
}
