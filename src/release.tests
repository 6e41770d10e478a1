import ./samples { id_of, release_json, sample_car, sample_groups }

// Why the sample is refused, once a part of it is replaced.
fn refusal(part: Str, replacement: Str) -> Text {
  _ = parse(release_json.replace(part, replacement), sample_car()) catch e { return e.why }
  "accepted"
}

test "groups keep their order, and name units of the car" {
  groups = sample_groups()
  expect groups.map(group => copy group.name) == ["driving", "network", "doors", "display"]
  expect groups[2].changes.map(change => change.unit) == [id_of("door"), id_of("mirror")]
  expect groups[2].changes[1].to == Image { version: "1.1", bytes: 64_000 }
}

test "a release for another car is refused" {
  expect refusal(`"mirror"`, `"wiper"`) == "the car has no unit wiper"
  expect refusal(`"2.0"`, `"1.9"`) == "brakes runs 2.0, not 1.9 or 2.1"
}

test "a unit may be on its new version already" {
  source = release_json.replace(`"2.0"`, `"1.9"`).replace(`"2.1"`, `"2.0"`)
  expect parse(source, sample_car())[0].changes[0].to.version == "2.0"
}

test "a release that contradicts itself is refused" {
  expect refusal(`"doors"`, `"network"`) == "two groups are named network"
  expect refusal(`"2.1"`, `"2.0"`).contains("the same version")
  expect parse(`{"groups": [{"name": "a", "changes": []}]}`, sample_car()) fails Invalid { .. }

  twice = release_json.replace(`"mirror"`, `"door"`).replace(`"1.0"`, `"1.4"`)
  expect parse(twice, sample_car()) fails Invalid { why: "door is changed twice" }
}
