// Words the amounts in the news, the version list and the verdict.
import unicode
import ./car { Car, Spare }
import ./input { ImageSize }
import ./release { Group, without_skipped }
import ./schedule { Estimate }
import ./supply { Supply, microjoules_per_wh }
import ./verdict { Findings, Verdict, standing }

// Hours, minutes and seconds, as in 1:02:03.
pub fn clock_text(seconds: i128) -> Text {
  require seconds >= 0

  "{seconds / 3600}:{Int(seconds / 60 % 60).zero_pad(2)}:{Int(seconds % 60).zero_pad(2)}"
}

const microjoules_per_tenth = microjoules_per_wh / 10

fn amounts_text(seconds: i128, tenths_of_wh: i128) -> Text {
  "{clock_text(seconds)} and {tenths_of_wh / 10}.{tenths_of_wh % 10} Wh"
}

// A need is rounded up and a supply down, so that a group that doesn't fit never seems to.
pub fn need_text(estimate: Estimate, supply: Supply) -> Text {
  work = estimate.both_ways()
  tenths = (supply.charge_for(work) + microjoules_per_tenth - 1) / microjoules_per_tenth
  "it needs {amounts_text(work.seconds, tenths)} to install and undo"
}

pub fn supply_text(supply: Supply) -> Text {
  amounts_text(max(supply.seconds, 0), max(supply.usable_charge(), 0) / microjoules_per_tenth)
}

// It's rounded down, so that only a whole image shows 100%.
pub fn percent_text(loaded: ImageSize, bytes: ImageSize) -> Text { "{loaded * 100 / bytes}%" }

pub fn version_list(vehicle: Car, groups: [Group], findings: Findings) -> Text {
  var notes = List.filled(vehicle.units.size, ["-", "not in the release"])
  for group in groups {
    note = match standing(group, findings.versions) {
      _ if group.is_skipped => "skipped"
      :all_new => "up to date"
      :all_old => "not updated"
      :mismatched => "MISMATCHED"
      :unknown => "unknown"
    }

    for change in group.changes { notes[change.unit] = [group.name, note] }
  }

  var rows: List<List<Text>> = [["UNIT", "WAS", "NOW", "GROUP", "STATE"]]
  for id, unit in vehicle.units {
    now = findings.versions[id] else "unknown"
    rows.push([unit.name, unit.version, now, notes[id][0], notes[id][1]])
  }

  unicode.format_table(rows, [])
}

pub fn spares_line(vehicle: Car, spares: [Spare?]) -> Text? {
  var parts = List<Text>()
  for id, unit in vehicle.units {
    spare = spares[id] else continue
    parts.push("{unit.name} {percent_text(spare.loaded, spare.bytes)}")
  }

  if parts.is_empty() { return none }
  "Loaded for next time: {parts.join(", ")}."
}

pub fn verdict_line(outcome: Verdict, vehicle: Car, groups: [Group], findings: Findings) -> Text {
  var line = readiness(outcome, vehicle, groups, findings)
  skipped = groups.filter(group => group.is_skipped)
  if not skipped.is_empty() { line.add(" Skipped: {names_of(skipped)}.") }
  if findings.seconds_left >= 0 { return line }
  "{line} Finished {clock_text(-findings.seconds_left)} late."
}

fn readiness(outcome: Verdict, vehicle: Car, groups: [Group], findings: Findings) -> Text {
  match outcome {
    :up_to_date if groups.any(group => group.is_skipped) =>
      "Ready to drive. Every other group is up to date."
    :up_to_date => "Ready to drive. Every group is up to date."
    :ready => {
      left = without_skipped(groups).filter(group => standing(group, findings.versions) is :all_old)
      "Ready to drive. Still to be updated: {names_of(left)}."
    }
    :not_ready => "NOT ready to drive. {problems(vehicle, groups, findings).join(" ")}"
  }
}

fn problems(vehicle: Car, groups: [Group], findings: Findings) -> List<Text> {
  mismatched = groups.filter(group => standing(group, findings.versions) is :mismatched)
  var unknown = List<Text>()
  for id, unit in vehicle.units {
    if findings.versions[id] is none { unknown.push(unit.name) }
  }

  var sentences = List<Text>()
  if not mismatched.is_empty() {
    sentences.push("Versions don't match in: {names_of(mismatched)}.")
  }

  if not unknown.is_empty() { sentences.push("Not heard running: {unknown.join(", ")}.") }
  if not findings.has_charge_to_start { sentences.push("The battery is too low to start.") }
  sentences
}

fn names_of(groups: [Group]) -> Text { groups.map(group => copy group.name).join(", ") }
