import ./samples { car_json, id_of, sample_car, with_spare }

// Why the sample is refused, once a part of it is replaced.
fn refusal(part: Str, replacement: Str) -> Text {
  _ = parse(car_json.replace(part, replacement)) catch e { return e.why }
  "accepted"
}

test "a route lists every line and gateway on the way" {
  routes = sample_car().routes
  expect routes[id_of("screen")] == Route { lines: [0] }
  expect routes[id_of("mirror")]
    == Route { lines: [3, 2, 0], gateways: [id_of("door"), id_of("central")] }
}

test "a unit loads no faster than itself or its slowest line" {
  expect sample_car().top_speed(id_of("brakes")) == 50_000
  expect parse(car_json.replace("30000", "900")).top_speed(id_of("mirror")) == 900
}

test "wiring that makes no sense is refused" {
  expect refusal(`"name": "motor"`, `"name": "brakes"`) == "two units are named brakes"
  expect refusal(`"name": "body"`, `"name": "chassis"`) == "two lines are named chassis"
  expect refusal(`"line": "door-wire"`, `"line": "roof"`) == "mirror: there's no line roof"
  expect refusal(`"gateway": "door"`, `"gateway": "hatch"`) == "door-wire: there's no unit hatch"
  expect refusal(`"gateway": "door"`, `"gateway": "mirror"`)
    == "mirror can't be reached, since its gateways form a loop"
  expect refusal(`"line": "backbone", "version": "4.0"`, `"line": "door-wire", "version": "4.0"`)
    == "central can't be reached, since its gateways form a loop"
}

test "a wrong field or value is refused" {
  expect refusal(`"gateway": "door"`, `"gatway": "door"`).contains("gatway")
  expect refusal("60000", "0").contains("lines[1].bytes_per_second")
  expect refusal(`"11.2"`, `"11\n2"`).contains("control characters")
  expect refusal(`"screen"`, `" "`).contains("blank")
  expect refusal(`"version": "11.2", `, "") == `"units[1].version": is needed`
}

fn accepts_spare(unit: Str, loaded: Int) -> Bool {
  _ = parse(with_spare(car_json, unit, "9", 100, loaded)) catch _ { return false }
  true
}

test accepts_spare {
  "motor", 0   => false
  "motor", 1   => true
  "motor", 100 => true
  "motor", 101 => false
  "brakes", 50 => false
}
