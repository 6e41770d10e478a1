// Words the version list and the verdict.
import unicode
import ./car { Car }
import ./release { Group }
import ./verdict { Findings, Verdict, standing }

pub fn version_list(vehicle: Car, groups: [Group], findings: Findings) -> Text {
  var notes = List.filled(vehicle.units.size, ["-", "not in the release"])
  for group in groups {
    note = match standing(group, findings.versions) {
      :all_new => "up to date"
      :all_old => "not updated"
      :mismatched => "MISMATCHED"
    }

    for change in group.changes { notes[change.unit] = [group.name, note] }
  }

  var rows: List<List<Text>> = [["UNIT", "WAS", "NOW", "GROUP", "STATE"]]
  for id, unit in vehicle.units {
    now = findings.versions[id] else "unknown"
    rows.push([unit.name, unit.version, now, notes[id][0], notes[id][1]])
  }

  unicode.format_table(rows, [])
}

pub fn verdict_line(outcome: Verdict, vehicle: Car, groups: [Group], findings: Findings) -> Text {
  match outcome {
    :up_to_date => "Ready to drive. Every group is up to date."
    :ready => {
      left = groups.filter(group => standing(group, findings.versions) is :all_old)
      "Ready to drive. Still to be updated: {names_of(left)}."
    }
    :not_ready => "NOT ready to drive. {problems(vehicle, groups, findings).join(" ")}"
  }
}

fn problems(vehicle: Car, groups: [Group], findings: Findings) -> List<Text> {
  mismatched = groups.filter(group => standing(group, findings.versions) is :mismatched)
  var unknown = List<Text>()
  for id, unit in vehicle.units {
    if findings.versions[id] is none { unknown.push(unit.name) }
  }

  var sentences = List<Text>()
  if not mismatched.is_empty() {
    sentences.push("Versions don't match in: {names_of(mismatched)}.")
  }

  if not unknown.is_empty() { sentences.push("Not heard running: {unknown.join(", ")}.") }
  if not findings.has_charge_to_start { sentences.push("The battery is too low to start.") }
  sentences
}

fn names_of(groups: [Group]) -> Text { groups.map(group => copy group.name).join(", ") }
