// The files in examples/, for the tests of every module.
import ./car { Car, UnitId }
import ./release { Group }

pub const car_json: Str = embed "../examples/car.json"
pub const release_json: Str = embed "../examples/release.json"

pub fn sample_car() -> Car {
  car.parse(car_json) catch e { panic("{e.why}") }
}

pub fn id_of(name: Str) -> UnitId { sample_car().find_unit(name) else panic("no such unit") }

pub fn sample_groups() -> List<Group> {
  release.parse(release_json, sample_car()) catch e { panic("{e.why}") }
}

// A car file with a spare added to one of its units.
pub fn with_spare(source: Str, unit: Str, version: Str, bytes: Int, loaded: Int) -> Text {
  name = "\"name\": \"{unit}\""
  source.replace(name, """
    {name}, "spare": \{"version": "{version}", "bytes": {bytes}, "loaded": {loaded}}
    """)
}
