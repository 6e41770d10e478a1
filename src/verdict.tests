import ./release { Change, Image }

fn upgrade(unit: Size) -> Change {
  Change { unit, from: Image { version: "1", bytes: 1 }, to: Image { version: "2", bytes: 1 } }
}

// Units 0 and 1 are a pair, and the release leaves unit 2 alone. "?" stands for no answer.
fn verdict_on(
  versions: Str,
  has_charge_to_start: Bool = true,
  is_skipped: Bool = false,
) -> Verdict {
  var found = List<Version?>()
  for word in versions.words() {
    found.push(if word == "?" { none } else { some(copy word) })
  }

  pair = Group { name: "pair", changes: [upgrade(0), upgrade(1)], is_skipped }
  judge([pair], Findings { versions: found, charge: 1, has_charge_to_start, seconds_left: 0 })
}

test verdict_on {
  "2 2 7", true  => :up_to_date
  "1 1 7", true  => :ready
  "2 1 7", true  => :not_ready
  "1 2 7", true  => :not_ready
  "3 3 7", true  => :not_ready
  "2 ? 7", true  => :not_ready
  "2 2 ?", true  => :not_ready
  "2 2 7", false => :not_ready
}

test "a skipped group needn't be new, but it has to match" {
  for versions in ["2 2 7", "1 1 7"] {
    expect verdict_on(versions, is_skipped: true) == :up_to_date
  }

  for versions in ["2 1 7", "1 2 7", "3 3 7", "1 ? 7"] {
    expect verdict_on(versions, is_skipped: true) == :not_ready
  }
}
