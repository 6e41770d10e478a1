// The whole update, one second at a time. It uses no ports: it gives orders and is told the
// replies. This file has its state, each second's plan and turning groups back.
part update/starting, update/loading_ahead, update/orders, update/replies, update/rules

import ./car { Car, LineId, Route, Spare, UnitId }
import ./input { JoulesPerMegabyte }
import ./job { Progress }
import ./lines { Transfer }
import ./link { Block, Order, Reply }
import ./patience { patience_seconds }
import ./release { Group, changes_no_unit_twice, in_working_order, without_skipped }
import ./report
import ./rollout { Answer, Rollout, only_busy_answer, only_changes }
import ./schedule {
  Entry, GroupId, Schedule, covers_everything, is_any_underway, is_reserve_safe, is_same_outside,
  none_can_start, none_started,
}
import ./supply { Supply, Work, is_enough }
import ./traffic { Traffic }

pub type Update {
  // Only claims can read these three, and a build leaves them out. The rules about skipping need
  // all of the release, and the rest need just the groups that are worked on.
  pub readonly vehicle: ProofOnly<Car>,
  pub readonly listed: ProofOnly<List<Group>>,  // the release, with its skipped groups
  pub readonly groups: ProofOnly<List<Group>>,  // those that aren't skipped, in working order

  // Since the code can't read `vehicle`, it has its own copy of the figures that it needs.
  capacities: List<Size>,                  // each line's bytes per second
  joules_per_mb: List<JoulesPerMegabyte>,  // for each unit

  rollouts: List<Rollout>,
  half_changed_count: Size,  // how many of the first groups were found half changed
  pub readonly schedule: Schedule,
  pub readonly traffic: Traffic,
  news: List<Text> = [],
  closed_because: Text? = none,  // why no more groups may start
  may_load_ahead: Bool,
  announced_count: Size = 0,  // how many of the first groups the news has as loading ahead
}
  // It goes by the wiring of the car that it was made for.
  claim @traffic.routes == @vehicle.routes
  claim @capacities.size == @vehicle.lines.size
  claim every id, line in @vehicle.lines { @capacities[id] == line.bytes_per_second }
  claim @joules_per_mb.size == @vehicle.units.size
  claim every id, unit in @vehicle.units { @joules_per_mb[id] == unit.joules_per_mb }

  // It has a rollout for each group of its release that isn't skipped.
  claim changes_no_unit_twice(@groups) and @rollouts.size == @groups.size
  claim every id, rollout in @rollouts { rollout.group == @groups[id] }
  claim every rollout in @rollouts { rollout.knows_spares_of(@vehicle) }
  claim every method { identical(@vehicle, old @vehicle) and @groups == old @groups }
  claim every method { @may_load_ahead == old @may_load_ahead }

  // None of those groups has a unit of a skipped one.
  claim every group in @groups {
    every change in group.changes { not is_unit_skipped(change.unit, @listed) }
  }
  claim every method { @listed == old @listed }

  // The groups that the others wait for are just the half-changed ones.
  claim @half_changed_count <= @groups.size and every id, group in @groups {
    group.is_half_changed(@vehicle) == (id < @half_changed_count)
  }

  // The schedule is never out of date, so its rules are about the real work.
  claim @schedule.entries.size == @rollouts.size
  claim every group, rollout in @rollouts { rollout.is_described_by(@schedule.entries[group]) }
  claim every method except [plan_second, start_or_load_ahead, start_groups] {
    none_started(old @schedule, @schedule)
  }

  // Nor is the traffic, so its rule about gateways is about the real transfers.
  claim every rollout in @rollouts { rollout.is_tracked_by(@traffic.activities) }

  // A group that's waiting has begun no step, and holds no gateway.
  claim every group, rollout in @rollouts {
    if @schedule.entries[group].stage is :waiting {
      every job in rollout.jobs {
        not job.has_begun and @traffic.activities.get(job.unit) == :idle
      }
    }
  }

  // Once it's closed, it stays closed, and starts nothing.
  claim every method {
    if (old self).closed_because is not none {
      @closed_because is not none and none_started(old @schedule, @schedule)
    }
  }

pub fn Update.new(vehicle: Car, listed: [Group], may_load_ahead: Bool = false) -> Update {
  proved require changes_no_unit_twice(listed)
  spec wanted = listed.filter(group => not group.is_skipped)
  claim identical(result.vehicle, vehicle) and is_permutation(result.groups, wanted)
  claim result.listed == listed and result.may_load_ahead == may_load_ahead
  claim release.has_half_changed_first(result.groups, vehicle)
  claim release.keeps_listed_order(result.groups, wanted, vehicle)

  groups = in_working_order(without_skipped(listed), vehicle)
  rollouts = groups.map(group => Rollout.new(vehicle, group))
  Update {
    vehicle: proof_only(vehicle),
    groups: proof_only(groups),
    listed: proof_only(copy listed),
    capacities: vehicle.lines.map(line => Size(line.bytes_per_second)),
    joules_per_mb: vehicle.units.map(unit => unit.joules_per_mb),
    schedule: Schedule.new(rollouts.map(rollout => rollout.estimate())),
    rollouts,
    half_changed_count: groups.find_where(group => not group.is_half_changed(vehicle))
      else groups.size,
    traffic: Traffic.new(vehicle.routes),
    may_load_ahead,
  }
}

// Returns this second's orders, or none if the update is over. `charge` is all that the battery
// holds.
pub fn Update.plan_second(edit self, supply: Supply, charge: Int) -> List<Order>? {
  // If a group starts, there's enough to install and undo it and all the others underway.
  claim covers_everything(supply, @schedule.entries) or none_started(old @schedule, @schedule)

  // No other group starts while one half-changed group is waiting and another is underway.
  claim @has_kept_others_waiting(old @schedule)

  // No group goes on installing at the cost of the reserve.
  claim is_reserve_safe(supply, @schedule.entries)

  // No gateway is restarted or erased in a second when a block passes through it.
  claim if result is some(orders) {
    every order in orders {
      every write in orders {
        if takes_down(order, @vehicle) and write.command is :write(_) {
          not @vehicle.routes[write.unit].gateways.has(order.unit)
        }
      }
    }
  }

  // Nor is one restarted or erased in the middle of a transfer to a unit behind it.
  claim if result is some(orders) {
    every rollout in @rollouts {
      every job in rollout.jobs {
        every order in orders {
          if job.is_in_mid_transfer() and @vehicle.routes[job.unit].gateways.has(order.unit) {
            not takes_down(order, @vehicle)
          }
        }
      }
    }
  }

  // A unit is only sent the software that its group is heading for, and only once that has started,
  // unless it's loading ahead.
  claim if result is some(orders) {
    every order in orders { @may_give(order, @groups.size) }
  }

  // A skipped group's units get no orders, so they're never loaded, erased or restarted.
  claim if result is some(orders) {
    every order in orders { not is_unit_skipped(order.unit, @listed) }
  }

  // Orders that are given with no group underway load ahead. That's only done if it was asked for,
  // and never once the update is closed.
  claim if result is not none and not is_any_underway(@schedule.entries) {
    @may_load_ahead and @closed_because is none
  }

  // It delays no half-changed group, and only delays another when it's for the half-changed alone.
  claim if result is some(orders) and not is_any_underway(@schedule.entries) {
    @only_delays_for_half_changed(orders, supply)
  }

  // It takes no unit down, and leaves 30 seconds, the charge for them and the charge for starting.
  claim if result is some(orders) and not is_any_underway(@schedule.entries) {
    orders.all(order => not takes_down(order, @vehicle))
      and can_afford_ahead(supply, charge, charge_written(orders, @vehicle))
  }

  // No line is sent more than it can carry.
  claim if result is some(orders) {
    every id, line in @vehicle.lines {
      bytes_on(id, orders, @vehicle.routes) <= line.bytes_per_second
    }
  }

  // The update doesn't end until every group that started is installed whole or put back whole.
  claim if result is none {
    every group, rollout in @rollouts {
      @schedule.entries[group].stage is :waiting or rollout.is_whole()
    }
  }

  @protect_reserve(supply)
  if @start_or_load_ahead(supply, charge) is some(orders) { return orders }
  @announced_count = 0  // Loading ahead is announced again if it resumes.

  underway = @groups_underway()
  if underway.is_empty() {
    @explain_waiting_groups(supply)
    return none
  }

  for group in underway { @begin_steps(group) }
  @orders(ahead_count: 0)
}

fn Update.begin_steps(edit self, group: GroupId) {
  require group < @rollouts.size, @schedule.entries[group].stage.is_underway

  @rollouts[group].begin_steps(edit @traffic, edit @news)
}

// Starts nothing more, and sends back the groups that are installing. It's safe to call again.
pub fn Update.stop(edit self) {
  claim @closed_because is not none
  claim every entry in @schedule.entries { entry.stage is not :installing }

  why = "the update was interrupted"
  @closed_because = why
  for group in 0..@rollouts.size {
    invariant every done in 0..group { @schedule.entries[done].stage is not :installing }

    if @schedule.entries[group].stage is :installing { @turn_back(group, why) }
  }
}

fn Update.protect_reserve(edit self, supply: Supply) {
  claim is_reserve_safe(supply, @schedule.entries) and none_started(old @schedule, @schedule)

  while @schedule.group_to_give_up(supply) is some(group) {
    @turn_back(group, "only the reserve is left ({report.supply_text(supply)})")
  }
}

fn Update.turn_back(edit self, group: GroupId, why: Str) {
  claim @rollouts[group].is_going_back

  @rollouts[group].turn_back(why, edit @traffic, edit @news)
  @schedule.revise(group, @rollouts[group].entry())
  @note_outcome(group)
}

fn Update.note_outcome(edit self, group: GroupId) {
  rollout = @rollouts[group]
  if rollout.stage() is :finished { @news.push("group {rollout.name}: {rollout.ending()}") }
  if rollout.has_lost_a_unit() { @closed_because = "the car needs repair" }
}

fn Update.is_waiting(self, group: GroupId) -> Bool { @schedule.entries[group].stage is :waiting }

fn Update.has_group_underway(self) -> Bool {
  @schedule.entries.any(entry => entry.stage.is_underway)
}

fn Update.groups_underway(self) -> List<GroupId> {
  claim every group, entry in @schedule.entries { result.has(group) == entry.stage.is_underway }

  var groups = List<GroupId>()
  for group, entry in @schedule.entries {
    if entry.stage.is_underway { groups.push(group) }
  }

  groups
}

// What each unit's spare is known to hold now.
pub fn Update.spares(self, vehicle: Car) -> List<Spare?> {
  claim result.size == vehicle.units.size

  var spares = vehicle.units.map(unit => copy unit.spare)
  for rollout in @rollouts {
    for job in rollout.jobs { spares[job.unit] = job.spare }
  }

  spares
}

// Returns what has happened since the last call, a line for each event.
pub fn Update.take_news(edit self) -> List<Text> { replace(edit @news, []) }
