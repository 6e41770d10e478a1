// Judges the car by what its units say that they run, and not by what the worker believes it did.
import ./input { Version }
import ./release { Group, Image }

// `versions` has an entry for each unit, which is none if it isn't running or doesn't answer.
pub data Findings {
  versions: List<Version?>,
  charge: Int,  // all that the battery holds, in microjoules
  has_charge_to_start: Bool,
  seconds_left: Int,  // until the car is needed, and below zero if it's late
}

// A group is unknown if it may match, but some of its units weren't heard running.
pub type Standing = all_new | all_old | mismatched | unknown

pub type Verdict = up_to_date | ready | not_ready

spec fn runs_new(group: Group, versions: [Version?]) -> Bool {
  every change in group.changes {
    change.unit < versions.size and versions[change.unit] == change.to.version
  }
}

spec fn runs_old(group: Group, versions: [Version?]) -> Bool {
  every change in group.changes {
    change.unit < versions.size and versions[change.unit] == change.from.version
  }
}

spec fn is_heard_off(image: Image, heard: Version?) -> Bool {
  heard is some(version) and version != image.version
}

pub fn standing(group: Group, versions: [Version?]) -> Standing {
  require every change in group.changes { change.unit < versions.size }
  claim (result is :all_new) == runs_new(group, versions)
  claim (result is :all_new | :all_old) == (runs_new(group, versions) or runs_old(group, versions))

  // A group is called mismatched exactly when what was heard rules out both all new and all old.
  claim (result is :mismatched)
    == (group.changes.any(change => is_heard_off(change.to, versions[change.unit]))
      and group.changes.any(change => is_heard_off(change.from, versions[change.unit])))

  may_be_new = group.changes.all(change => may_run(change.to, versions[change.unit]))
  may_be_old = group.changes.all(change => may_run(change.from, versions[change.unit]))
  if not may_be_new and not may_be_old { return :mismatched }
  if group.changes.any(change => versions[change.unit] is none) { return :unknown }
  if may_be_new { :all_new } else { :all_old }
}

fn may_run(image: Image, heard: Version?) -> Bool { heard is none or heard == image.version }

pub fn judge(groups: [Group], findings: Findings) -> Verdict {
  require every group in groups {
    every change in group.changes { change.unit < findings.versions.size }
  }

  // The car is ready exactly when it can start, every unit runs, and every group's versions match.
  claim (result is not :not_ready)
    == (findings.has_charge_to_start
      and findings.versions.all(version => version is not none)
      and every group in groups {
        runs_new(group, findings.versions) or runs_old(group, findings.versions)
      })

  // A skipped group has to match like any other, but needn't be new.
  claim (result is :up_to_date)
    == (result is not :not_ready
      and every group in groups { group.is_skipped or runs_new(group, findings.versions) })

  // Nobody drives off with one unit changed and its partner left behind.
  claim result is :not_ready or every group in groups {
    every unit in group.changes {
      every partner in group.changes {
        findings.versions[unit.unit] == unit.from.version
          or findings.versions[partner.unit] == partner.to.version
      }
    }
  }

  if not findings.has_charge_to_start or findings.versions.has(none) { return :not_ready }
  if groups.any(group => standing(group, findings.versions) is :mismatched) { return :not_ready }
  if groups.all(group => group.is_skipped or standing(group, findings.versions) is :all_new) {
    return :up_to_date
  }

  :ready
}
