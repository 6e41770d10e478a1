// Describes a car: its battery, its data lines and the control units on them.
import json { Json }
import ./input { ImageSize, Invalid, Name, Rate, Seconds, Version, WattHours, Watts }

// A position in `Car.units`, and one in `Car.lines`.
pub type UnitId = Size
pub type LineId = Size

pub data Battery is Json {
  charge_wh: WattHours,
  start_wh: WattHours,  // what the car needs to start, which isn't the update's to spend
  awake_watts: Watts,   // what the car draws for as long as the update keeps it awake
}

// A line with no gateway is wired to the worker itself.
pub data Line is Json { name: Name, bytes_per_second: Rate, gateway: Name? = none }

// What a unit's spare holds: the first `loaded` bytes of an image.
pub data Spare is Json { version: Version, bytes: ImageSize, loaded: ImageSize }
  where loaded <= bytes, "has more loaded than its bytes"

pub data UnitWith<V> {
  name: Name,
  line: Name,
  version: V,
  has_spare: Bool,  // whether it keeps running its old software while it loads the new
  bytes_per_second: Rate,
  joules_per_mb: input.JoulesPerMegabyte,
  restart_seconds: input.PositiveSeconds,
  spare: Spare? = none,
} where has_spare or spare is none, "has a spare, but has_spare is false"

pub UnitWith<V: Json> is Json

pub type Unit = UnitWith<Version>

// A saved car has null for a unit that wasn't heard, which is some(none). A plain none is left out.
type SavedVersion = Version??

data CarFile<V> {
  parked_seconds: Seconds,
  battery: Battery,
  lines: List<Line>,
  units: List<UnitWith<V>>,
}

CarFile<V: Json> is Json { is_saved = true }

// All that a transfer to one unit passes through, from the unit's end to the worker's.
pub data Route { lines: List<LineId> = [], gateways: List<UnitId> = [] }

pub type Car {
  pub readonly parked_seconds: Seconds,
  pub readonly battery: Battery,
  pub readonly lines: List<Line>,
  pub readonly units: List<Unit>,
  pub readonly routes: List<Route>,  // one for each unit
  unit_ids: Map<Text, Size>,
}
  // A name means just one line, or one unit.
  claim every i, line in @lines {
    every j in 0..i { @lines[j].name != line.name }
  }
  claim every i, unit in @units {
    every j in 0..i { @units[j].name != unit.name }
  }

  // The routes are the wiring that those names describe.
  claim @routes.size == @units.size
  claim every unit, route in @routes { follows_wiring(route, unit, @lines, @units) }

// A route starts on its unit's line, goes through each line's gateway to the line that the gateway
// is on, and ends on a line that's wired to the worker.
spec fn follows_wiring(route: Route, unit: UnitId, lines: [Line], units: [Unit]) -> Bool {
  route.lines.size == route.gateways.size + 1 and every hop, line in route.lines {
    near = if hop == 0 { unit } else { route.gateways[hop - 1] }
    near < units.size
      and line < lines.size
      and units[near].line == lines[line].name
      and match route.gateways.get(hop) {
        some(far) => far < units.size and lines[line].gateway == units[far].name
        none => lines[line].gateway is none
      }
  }
}

pub fn parse(source: [u8]) -> Car {
  file = input.decode<CarFile<Version>>(source) catch e {
    name = unheard_unit(source) else fail e
    fail Invalid { why: "{name} has no version, since it wasn't heard at the last stop" }
  }

  line_ids = input.positions("lines", file.lines.map(line => copy line.name))
  unit_ids = input.positions("units", file.units.map(unit => copy unit.name))

  line_of: List<LineId> = file.units.map(unit => {
    line_ids.get(unit.line) else fail Invalid { why: "{unit.name}: there's no line {unit.line}" }
  })

  gateway_of: List<UnitId?> = file.lines.map(line => {
    name = line.gateway else return none
    some(unit_ids.get(name) else fail Invalid { why: "{line.name}: there's no unit {name}" })
  })

  var routes = List<Route>()
  for id, unit in file.units {
    route = find_route(id, line_of, gateway_of)
      else fail Invalid { why: "{unit.name} can't be reached, since its gateways form a loop" }
    routes.push(route)
  }

  CarFile { parked_seconds, battery, lines, units } = take file
  Car { parked_seconds, battery, lines, units, routes, unit_ids }
}

fn unheard_unit(source: [u8]) -> Name? {
  saved = input.decode<CarFile<SavedVersion>>(source) catch _ { return none }
  (try saved.units.first_where(unit => unit.version is some(none))).name
}

// The car's file for the next run. There's a version and a spare for each unit.
pub fn Car.next_file(self, charge_wh: WattHours, versions: [Version?], spares: [Spare?]) -> Text {
  require versions.size == @units.size, spares.size == @units.size
  claim json.try_decode<CarFile<SavedVersion>>(result) is some(saved)
    and saved.parked_seconds == @parked_seconds
    and saved.battery.charge_wh == charge_wh
    and saved.units.size == @units.size
    and every id, unit in saved.units {
      unit.name == @units[id].name
        and unit.version == some(versions[id])
        and unit.spare == spares[id]
    }

  var units = List<UnitWith<SavedVersion>>()
  for id, unit in @units {
    units.push(UnitWith<SavedVersion> {
      name: unit.name,
      line: unit.line,
      version: some(versions[id]),
      has_spare: unit.has_spare,
      bytes_per_second: unit.bytes_per_second,
      joules_per_mb: unit.joules_per_mb,
      restart_seconds: unit.restart_seconds,
      spare: spares[id],
    })
  }

  battery = Battery { ..@battery, charge_wh }
  file = CarFile { parked_seconds: @parked_seconds, battery, lines: @lines, units }
  "{json.pretty(json.encode(file))}\n"
}

// Follows the gateways from a unit to the worker. Returns none if they lead in a circle.
fn find_route(unit: UnitId, line_of: [LineId], gateway_of: [UnitId?]) -> Route? {
  claim if result is some(route) {
    route.lines.size == route.gateways.size + 1 and follows_ids(route, unit, line_of, gateway_of)
  }

  var route = Route {}, line = line_of[unit]
  while route.lines.size < gateway_of.size {
    route.lines.push(line)
    gateway = gateway_of[line] else return route
    route.gateways.push(gateway)
    line = line_of[gateway]
  }

  none
}

spec fn follows_ids(route: Route, unit: UnitId, line_of: [LineId], gateway_of: [UnitId?]) -> Bool {
  route.lines.size <= route.gateways.size + 1 and every hop, line in route.lines {
    near = if hop == 0 { unit } else { route.gateways[hop - 1] }
    line_of.get(near) == line
      and line < gateway_of.size
      and gateway_of[line] == route.gateways.get(hop)
  }
}

// The same car, with whichever of these are given in place of its own.
pub fn Car.at_stop(self, parked_seconds: Seconds?, charge_wh: WattHours?) -> Car {
  Car {
    ..self,
    parked_seconds: parked_seconds else @parked_seconds,
    battery: Battery { ..@battery, charge_wh: charge_wh else @battery.charge_wh },
  }
}

pub fn Car.find_unit(self, name: Str) -> UnitId? { @unit_ids.get(name) }

// How fast a unit loads when it has its lines to itself.
pub fn Car.top_speed(self, unit: UnitId) -> Rate {
  claim result <= @units[unit].bytes_per_second
  claim every line in @routes[unit].lines { result <= @lines[line].bytes_per_second }

  var speed = @units[unit].bytes_per_second
  for line in @routes[unit].lines { speed = min(speed, @lines[line].bytes_per_second) }
  speed
}
