// The files in examples/, variations on them, and plainer cars, for the tests of every module.
import json { Tree }
import ./car { Battery, Car, UnitId }
import ./release { Group }

pub const car_json: Str = embed "../examples/car.json"
pub const release_json: Str = embed "../examples/release.json"
pub const faults_json: Str = embed "../examples/faults.json"

pub fn sample_car() -> Car {
  car.parse(car_json) catch e { panic("{e.why}") }
}

pub fn id_of(name: Str) -> UnitId { sample_car().find_unit(name) else panic("no such unit") }

pub fn sample_groups() -> List<Group> {
  release.parse(release_json, sample_car()) catch e { panic("{e.why}") }
}

fn tree_of(source: Str) -> Tree { Tree.read_json(source) else panic("it isn't JSON") }

fn with_field(source: Str, path: [Str], take value: Tree) -> Text {
  var tree = tree_of(source)
  if not tree.put_at(path, value) { panic("there's no place for {path.join(".")}") }
  tree.json()
}

// Each of these takes a file of the sample car, and returns it with one thing changed.

pub fn with_parked_seconds(source: Str, seconds: Int) -> Text {
  with_field(source, ["parked_seconds"], json.from_int(seconds))
}

pub fn with_charge(source: Str, charge_wh: Int) -> Text {
  with_field(source, ["battery", "charge_wh"], json.from_int(charge_wh))
}

pub fn with_battery(source: Str, battery: Battery) -> Text {
  with_field(source, ["battery"], tree_of(json.encode(battery)))
}

// With no version, the unit is as a saved car shows one that wasn't heard.
pub fn with_version(source: Str, unit: Str, version: Str?) -> Text {
  value = if version is some(known) { json.from_text(known) } else { Tree.null }
  with_field(source, ["units", "{id_of(unit)}", "version"], value)
}

pub fn with_spare(source: Str, unit: Str, version: Str, bytes: Int, loaded: Int) -> Text {
  spare = "\{\"version\": \"{version}\", \"bytes\": {bytes}, \"loaded\": {loaded}}"
  with_field(source, ["units", "{id_of(unit)}", "spare"], tree_of(spare))
}

// The brakes are new and their partners are old, so driving is half changed.
pub fn half_changed_car() -> Text { with_version(car_json, "brakes", "2.1") }

// The network and the doors are up to date, and driving and the display aren't.
pub fn partly_updated_car() -> Text {
  source = with_version(car_json, "central", "4.1")
  with_version(with_version(source, "door", "1.5"), "mirror", "1.1")
}

// A group's name, and the names of its units.
pub data Grouping { name: Text, units: List<Text> }

pub const driving = Grouping { name: "driving", units: ["brakes", "steering", "motor"] }
pub const network = Grouping { name: "network", units: ["central"] }
pub const doors = Grouping { name: "doors", units: ["door", "mirror"] }
pub const display = Grouping { name: "display", units: ["screen"] }

// A release file that puts the sample's changes in these groups.
pub fn release_of(groupings: [Grouping]) -> Text {
  sample = tree_of(release_json)
  changes = (sample.list_at("groups") else panic("it has no groups")).flat_map(group => {
    copy (group.list_at("changes") else panic("it has no changes"))
  })

  groups = groupings.map(grouping => {
    chosen = grouping.units.map(unit => {
      change = changes.first_where(change => change.at("unit").as_text() == unit)
      copy (change else panic("the sample doesn't change {unit}"))
    })

    json.from_members([("name", :text(grouping.name)), ("changes", :list(chosen))])
  })

  json.from_members([("groups", :list(groups))]).json()
}

expect json.equals(release_of([driving, network, doors, display]), release_json)

// A unit that's a group of its own, and goes from version 1 to version 2.
pub data LoneUnit {
  name: Text,
  group: Text,
  has_spare: Bool,
  joules_per_mb: Int,
  restart_seconds: Int,
  old_bytes: Int,
  new_bytes: Int,
}

// A car that has one line, which is as fast as each of its units.
pub data PlainCar {
  units: List<LoneUnit>,
  bytes_per_second: Int,
  parked_seconds: Int,
  battery: Battery,
}

pub fn PlainCar.car_file(self) -> Text {
  units = @units.map(unit => """
    \{"name": "{unit.name}", "line": "body", "version": "1", "has_spare": {unit.has_spare},
    "bytes_per_second": {@bytes_per_second}, "joules_per_mb": {unit.joules_per_mb},
    "restart_seconds": {unit.restart_seconds}}
    """)

  """
    \{"parked_seconds": {@parked_seconds}, "battery": {json.encode(@battery)},
    "lines": [\{"name": "body", "bytes_per_second": {@bytes_per_second}}],
    "units": [{units.join(",")}]}
    """
}

pub fn PlainCar.release_file(self) -> Text {
  groups = @units.map(unit => """
    \{"name": "{unit.group}", "changes": [\{"unit": "{unit.name}",
    "from": \{"version": "1", "bytes": {unit.old_bytes}},
    "to": \{"version": "2", "bytes": {unit.new_bytes}}}]}
    """)

  "\{\"groups\": [{groups.join(",")}]}"
}
