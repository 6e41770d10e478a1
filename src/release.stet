// Describes a release: groups of units that must change together.
import json { Json }
import ./car { Car, Spare, UnitId }
import ./input { ImageSize, Invalid, Name, Version, WrongOption }

pub data Image is Json { version: Version, bytes: ImageSize }

// How much of this image a spare holds. Any other image counts for nothing.
pub fn Image.bytes_in(self, spare: Spare?) -> Size {
  claim result <= @bytes
  claim every loaded in 1..=@bytes {
    (result == loaded) == (spare == Spare { version: @version, bytes: @bytes, loaded })
  }

  held = spare else return 0
  if held.version == @version and held.bytes == @bytes { held.loaded } else { 0 }
}

// A release carries the old image too, since a unit with no spare has to be rewritten to go back.
pub data Change { unit: UnitId, from: Image, to: Image }

// A skipped group is left alone for this run, but the car still isn't ready unless it matches.
pub data Group { name: Name, changes: List<Change>, is_skipped: Bool = false }

data ChangeInFile is Json { unit: Name, from: Image, to: Image }
  where from.version != to.version, "has the same version in from and to"

data GroupInFile is Json { name: Name, changes: List<ChangeInFile> }
  where not changes.is_empty(), "has no changes"

data ReleaseFile is Json { groups: List<GroupInFile> }

pub spec fn Group.has_unit(self, unit: UnitId) -> Bool {
  any change in @changes { change.unit == unit }
}

pub spec fn Group.has_no_repeats(self) -> Bool {
  every i, change in @changes {
    every j in 0..i { @changes[j].unit != change.unit }
  }
}

pub spec fn changes_no_unit_twice(groups: [Group]) -> Bool {
  every i, group in groups {
    group.has_no_repeats() and every j in 0..i {
      every change in group.changes { not groups[j].has_unit(change.unit) }
    }
  }
}

// Returns the groups, most important first. No unit is in two of them, and each unit runs one of
// its two versions.
pub fn parse(source: [u8], vehicle: Car) -> List<Group> {
  claim if succeeds { changes_no_unit_twice(result) }

  file = input.decode<ReleaseFile>(source)
  _ = input.positions("groups", file.groups.map(group => copy group.name))

  var groups = List<Group>(), changed = Set<UnitId>()
  for group in file.groups {
    invariant every earlier in groups {
      every done in earlier.changes { changed.has(done.unit) }
    }

    var changes = List<Change>()
    for change in group.changes {
      invariant every earlier in groups {
        every done in earlier.changes { changed.has(done.unit) }
      }

      invariant every i, done in changes {
        changed.has(done.unit) and every j in 0..i { changes[j].unit != done.unit }
      }

      invariant every earlier in groups {
        every done in changes { not earlier.has_unit(done.unit) }
      }

      unit = find_unit(change, vehicle)
      if not changed.add(unit) { fail Invalid { why: "{change.unit} is changed twice" } }
      changes.push(Change { unit, from: change.from, to: change.to })
    }

    groups.push(Group { name: group.name, changes })
  }

  groups
}

// A unit on some third version has no image here to go back to, so the release isn't for this car.
fn find_unit(change: ChangeInFile, vehicle: Car) -> UnitId {
  unit = vehicle.find_unit(change.unit)
    else fail Invalid { why: "the car has no unit {change.unit}" }
  found = vehicle.units[unit].version
  if found != change.from.version and found != change.to.version {
    fail Invalid {
      why: "{change.unit} runs {found}, not {change.from.version} or {change.to.version}",
    }
  }

  unit
}

// Marks the groups with these names as skipped.
pub fn skip(groups: [Group], names: [Text]) -> List<Group> {
  proved require changes_no_unit_twice(groups)
  claim succeeds == names.all(name => groups.any(group => group.name == name))
  claim if succeeds {
    changes_no_unit_twice(result) and result.size == groups.size and every i, group in groups {
      result[i] == Group { ..group, is_skipped: names.has(group.name) }
    }
  }

  known = Set.of(groups.map(group => copy group.name))
  for name in names {
    if not known.has(name) {
      fail WrongOption { why: "--skip: the release has no group \"{name}\"" }
    }
  }

  skipped = Set.of(names)
  groups.map(group => Group { ..group, is_skipped: skipped.has(group.name) })
}

pub fn without_skipped(groups: [Group]) -> List<Group> {
  groups.filter(group => not group.is_skipped)
}

// Whether the car was found with some of the group's units old and some new.
pub fn Group.is_half_changed(self, vehicle: Car) -> Bool {
  @changes.any(change => is_found_on(change.from, change.unit, vehicle))
    and @changes.any(change => is_found_on(change.to, change.unit, vehicle))
}

fn is_found_on(image: Image, unit: UnitId, vehicle: Car) -> Bool {
  vehicle.units.get(unit) is some(found) and found.version == image.version
}

// Whether no group that the car could be driven without comes before one that it needs.
pub spec fn has_half_changed_first(groups: [Group], vehicle: Car) -> Bool {
  every i, group in groups {
    if group.is_half_changed(vehicle) {
      every earlier in 0..i { groups[earlier].is_half_changed(vehicle) }
    }
  }
}

// Whether the half-changed groups keep their listed order, and so do the rest.
pub spec fn keeps_listed_order(groups: [Group], listed: [Group], vehicle: Car) -> Bool {
  every is_half_changed: Bool {
    groups.filter(group => group.is_half_changed(vehicle) == is_half_changed)
      == listed.filter(group => group.is_half_changed(vehicle) == is_half_changed)
  }
}

// The car can't be driven while a group is half changed, so those come before the rest.
pub fn in_working_order(groups: [Group], vehicle: Car) -> List<Group> {
  proved require changes_no_unit_twice(groups)
  claim changes_no_unit_twice(result) and is_permutation(result, groups)
  claim has_half_changed_first(result, vehicle) and keeps_listed_order(result, groups, vehicle)

  groups.filter(group => group.is_half_changed(vehicle))
    + groups.filter(group => not group.is_half_changed(vehicle))
}
