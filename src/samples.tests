// The files in examples/, for the tests of every module.
import ./car { Car, UnitId }
import ./release { Group }

pub const car_json: Str = embed "../examples/car.json"
pub const release_json: Str = embed "../examples/release.json"

pub fn sample_car() -> Car {
  car.parse(car_json) catch e { panic("{e.why}") }
}

pub fn id_of(name: Str) -> UnitId { sample_car().find_unit(name) else panic("no such unit") }

pub fn sample_groups() -> List<Group> {
  release.parse(release_json, sample_car()) catch e { panic("{e.why}") }
}
