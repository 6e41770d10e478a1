// Decides when a group may start, and when it has to be given up to keep the reserve.
import ./supply { Supply, Work, is_enough }

// A position in the list of groups, in the order that they're worked on.
pub type GroupId = Size

pub table Stage | is_underway: Bool {
  waiting       | false
  installing    | true
  going_back    | true
  finished      | false
}

// What's left of a group's install, and what it would take to put the group back from the worst
// point that it can still reach.
pub data Estimate { install: Work = Work {}, undo: Work = Work {} }

pub fn Estimate.plus(self, other: Estimate) -> Estimate {
  Estimate { install: @install.plus(other.install), undo: @undo.plus(other.undo) }
}

pub fn Estimate.both_ways(self) -> Work { @install.plus(@undo) }

pub data Entry { stage: Stage, estimate: Estimate }

pub type Schedule { pub readonly entries: List<Entry> }
  // There's no other way for a group to start.
  claim every method except [start_next] { none_started(old self, self) }

pub spec fn none_started(before: Schedule, after: Schedule) -> Bool {
  after.entries.size == before.entries.size and every group, entry in before.entries {
    if entry.stage is :waiting { after.entries[group].stage is :waiting }
  }
}

// Whether the supply covers both installing and undoing all groups underway.
pub spec fn covers_everything(supply: Supply, entries: [Entry]) -> Bool {
  is_enough(
    supply,
    total(entries, it => it.install.seconds) + total(entries, it => it.undo.seconds),
    total(entries, it => it.install.microjoules) + total(entries, it => it.undo.microjoules),
  )
}

// Whether all groups underway could still be undone after one more second, whatever is written in
// it.
spec fn keeps_reserve(supply: Supply, entries: [Entry]) -> Bool {
  is_enough(
    supply,
    1 + total(entries, it => it.undo.seconds),
    total(entries, it => it.install.microjoules) + total(entries, it => it.undo.microjoules),
  )
}

pub spec fn is_reserve_safe(supply: Supply, entries: [Entry]) -> Bool {
  keeps_reserve(supply, entries) or every entry in entries { entry.stage is not :installing }
}

pub spec fn is_same_outside(first: Int, end: Int, before: [Entry], after: [Entry]) -> Bool {
  after.size == before.size
    and every group, entry in before { first <= group < end or after[group] == entry }
}

pub spec fn is_any_underway(entries: [Entry]) -> Bool {
  any entry in entries { entry.stage.is_underway }
}

// Whether no waiting group in `first..end` would fit, even by itself.
pub spec fn none_can_start(first: Int, end: Int, supply: Supply, entries: [Entry]) -> Bool {
  every group, entry in entries {
    Estimate { install, undo } = entry.estimate
    fits = is_enough(supply, install.seconds + undo.seconds, install.microjoules + undo.microjoules)
    if first <= group < end and entry.stage is :waiting { not fits }
  }
}

spec fn total(entries: [Entry], amount: fn(Estimate) -> Int) -> Int {
  entries.sum(entry => {
    if entry.stage is :installing | :going_back { amount(entry.estimate) } else { 0 }
  })
}

// A group with nothing to install is finished from the outset.
pub fn Schedule.new(estimates: [Estimate]) -> Schedule {
  claim every entry in result.entries { entry.stage is :waiting | :finished }

  entries = estimates.map(estimate => {
    Entry { stage: if estimate.install.seconds > 0 { :waiting } else { :finished }, estimate }
  })

  Schedule { entries }
}

// Starts the first waiting group in `first..end` for which there's enough, along with all groups
// underway.
pub fn Schedule.start_next(edit self, supply: Supply, first: GroupId, end: GroupId) -> GroupId? {
  require first <= end <= @entries.size
  proved require every entry in @entries {
    if entry.stage is :waiting { entry.estimate.install.seconds > 0 }
  }

  claim if result is some(group) {
    group < @entries.size
      and is_any_underway(@entries)
      and covers_everything(supply, @entries)
      and is_reserve_safe(supply, @entries)
  }

  claim if result is none { @entries == old @entries }
  claim is_same_outside(first, end, old @entries, @entries)
  claim none_can_start(first, end, supply, @entries) or is_any_underway(@entries)

  underway = @underway()
  place = try @entries[first..end].find_where(entry => {
    entry.stage is :waiting and supply.covers(underway.plus(entry.estimate).both_ways())
  })

  group = first + place
  @entries[group].stage = :installing
  group
}

// The least important group that's installing, if going on would eat into the reserve.
//
// This asks for less than `start_next` does. The estimates add up work that really overlaps, so an
// install that no longer fits on paper often still finishes, and trying costs nothing until here.
pub fn Schedule.group_to_give_up(self, supply: Supply) -> GroupId? {
  claim (result is none) == is_reserve_safe(supply, @entries)

  underway = @underway()
  next_second = Work { seconds: 1, microjoules: underway.install.microjoules }
  if supply.covers(underway.undo.plus(next_second)) { return none }
  @entries.find_last_where(entry => entry.stage is :installing)
}

// Records how a group stands now. Only one that's underway can change its stage.
pub fn Schedule.revise(edit self, group: GroupId, entry: Entry) {
  require group < @entries.size,
    match @entries[group].stage {
      :waiting => entry.stage is :waiting
      :installing | :going_back => true
      :finished => @entries[group] == entry
    }

  @entries[group] = entry
}

// What it would take to undo all groups underway but this one.
pub fn Schedule.undo_without(self, group: GroupId) -> Work {
  require group < @entries.size
  claim result.seconds == total(@entries.without(group), it => it.undo.seconds)
  claim result.microjoules == total(@entries.without(group), it => it.undo.microjoules)

  entry = @entries[group]
  @underway().undo.minus(if entry.stage.is_underway { entry.estimate.undo } else { Work {} })
}

fn Schedule.underway(self) -> Estimate {
  claim adds_up(result, @entries)

  var sum = Estimate {}
  for entry in @entries {
    if entry.stage.is_underway { sum = sum.plus(entry.estimate) }
  }

  sum
}

spec fn adds_up(sum: Estimate, entries: [Entry]) -> Bool {
  sum.install.seconds == total(entries, it => it.install.seconds)
    and sum.install.microjoules == total(entries, it => it.install.microjoules)
    and sum.undo.seconds == total(entries, it => it.undo.seconds)
    and sum.undo.microjoules == total(entries, it => it.undo.microjoules)
}
