// The files in examples/, for the tests of every module.
import ./car { Car, UnitId }

pub const car_json: Str = embed "../examples/car.json"

pub fn sample_car() -> Car {
  car.parse(car_json) catch e { panic("{e.why}") }
}

pub fn id_of(name: Str) -> UnitId { sample_car().find_unit(name) else panic("no such unit") }
