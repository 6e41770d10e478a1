// The whole update, one second at a time. It uses no ports: it gives orders and is told the
// replies.
import ./car { Car, LineId, Route, Spare, UnitId }
import ./input { JoulesPerMegabyte }
import ./job { Progress }
import ./lines { Transfer }
import ./link { Block, Order, Reply }
import ./release { Group, changes_no_unit_twice, in_working_order, without_skipped }
import ./report
import ./rollout { Answer, Rollout, only_busy_answer, only_changes }
import ./schedule {
  Entry, GroupId, Schedule, covers_everything, is_any_underway, is_reserve_safe, is_same_outside,
  none_can_start, none_started,
}
import ./supply { Supply, Work, is_enough }
import ./traffic { Traffic }

pub type Update {
  // Only claims can read these three, and a build leaves them out. The rules about skipping need
  // all of the release, and the rest need just the groups that are worked on.
  pub readonly vehicle: ProofOnly<Car>,
  pub readonly listed: ProofOnly<List<Group>>,  // the release, with its skipped groups
  pub readonly groups: ProofOnly<List<Group>>,  // those that aren't skipped, in working order

  // Since the code can't read `vehicle`, it has its own copy of the figures that it needs.
  capacities: List<Size>,                  // each line's bytes per second
  joules_per_mb: List<JoulesPerMegabyte>,  // for each unit

  rollouts: List<Rollout>,
  half_changed_count: Size,  // how many of the first groups were found half changed
  pub readonly schedule: Schedule,
  pub readonly traffic: Traffic,
  news: List<Text> = [],
  closed_because: Text? = none,  // why no more groups may start
  may_load_ahead: Bool,
  announced_count: Size = 0,  // how many of the first groups the news has as loading ahead
}
  // It goes by the wiring of the car that it was made for.
  claim @traffic.routes == @vehicle.routes
  claim @capacities.size == @vehicle.lines.size
  claim every id, line in @vehicle.lines { @capacities[id] == line.bytes_per_second }
  claim @joules_per_mb.size == @vehicle.units.size
  claim every id, unit in @vehicle.units { @joules_per_mb[id] == unit.joules_per_mb }

  // It has a rollout for each group of its release that isn't skipped.
  claim changes_no_unit_twice(@groups) and @rollouts.size == @groups.size
  claim every id, rollout in @rollouts { rollout.group == @groups[id] }
  claim every rollout in @rollouts { rollout.knows_spares_of(@vehicle) }
  claim every method { identical(@vehicle, old @vehicle) and @groups == old @groups }
  claim every method { @may_load_ahead == old @may_load_ahead }

  // None of those groups has a unit of a skipped one.
  claim every group in @groups {
    every change in group.changes { not is_unit_skipped(change.unit, @listed) }
  }
  claim every method { @listed == old @listed }

  // The groups that the others wait for are just the half-changed ones.
  claim @half_changed_count <= @groups.size and every id, group in @groups {
    group.is_half_changed(@vehicle) == (id < @half_changed_count)
  }

  // The schedule is never out of date, so its rules are about the real work.
  claim @schedule.entries.size == @rollouts.size
  claim every group, rollout in @rollouts { rollout.is_described_by(@schedule.entries[group]) }
  claim every method except [plan_second, start_or_load_ahead, start_groups] {
    none_started(old @schedule, @schedule)
  }

  // Nor is the traffic, so its rule about gateways is about the real transfers.
  claim every rollout in @rollouts { rollout.is_tracked_by(@traffic.activities) }

  // A group that's waiting has begun no step, and holds no gateway.
  claim every group, rollout in @rollouts {
    if @schedule.entries[group].stage is :waiting {
      every job in rollout.jobs {
        not job.has_begun and @traffic.activities.get(job.unit) == :idle
      }
    }
  }

  // Once it's closed, it stays closed, and starts nothing.
  claim every method {
    if (old self).closed_because is not none {
      @closed_because is not none and none_started(old @schedule, @schedule)
    }
  }

pub fn Update.new(vehicle: Car, listed: [Group], may_load_ahead: Bool = false) -> Update {
  proved require changes_no_unit_twice(listed)
  spec wanted = listed.filter(group => not group.is_skipped)
  claim identical(result.vehicle, vehicle) and is_permutation(result.groups, wanted)
  claim result.listed == listed and result.may_load_ahead == may_load_ahead
  claim release.has_half_changed_first(result.groups, vehicle)
  claim release.keeps_listed_order(result.groups, wanted, vehicle)

  groups = in_working_order(without_skipped(listed), vehicle)
  rollouts = groups.map(group => Rollout.new(vehicle, group))
  Update {
    vehicle: proof_only(vehicle),
    groups: proof_only(groups),
    listed: proof_only(copy listed),
    capacities: vehicle.lines.map(line => Size(line.bytes_per_second)),
    joules_per_mb: vehicle.units.map(unit => unit.joules_per_mb),
    schedule: Schedule.new(rollouts.map(rollout => rollout.estimate())),
    rollouts,
    half_changed_count: groups.find_where(group => not group.is_half_changed(vehicle))
      else groups.size,
    traffic: Traffic.new(vehicle.routes),
    may_load_ahead,
  }
}

// Returns this second's orders, or none if the update is over. `charge` is all that the battery
// holds.
pub fn Update.plan_second(edit self, supply: Supply, charge: Int) -> List<Order>? {
  // If a group starts, there's enough to install and undo it and all the others underway.
  claim covers_everything(supply, @schedule.entries) or none_started(old @schedule, @schedule)

  // No other group starts while one half-changed group is waiting and another is underway.
  claim @has_kept_others_waiting(old @schedule)

  // No group goes on installing at the cost of the reserve.
  claim is_reserve_safe(supply, @schedule.entries)

  // No gateway is restarted or erased in a second when a block passes through it.
  claim if result is some(orders) {
    every order in orders {
      every write in orders {
        if takes_down(order, @vehicle) and write.command is :write(_) {
          not @vehicle.routes[write.unit].gateways.has(order.unit)
        }
      }
    }
  }

  // Nor is one restarted or erased in the middle of a transfer to a unit behind it.
  claim if result is some(orders) {
    every rollout in @rollouts {
      every job in rollout.jobs {
        every order in orders {
          if job.is_in_mid_transfer() and @vehicle.routes[job.unit].gateways.has(order.unit) {
            not takes_down(order, @vehicle)
          }
        }
      }
    }
  }

  // A unit is only sent the software that its group is heading for, and only once that has started,
  // unless it's loading ahead.
  claim if result is some(orders) {
    every order in orders { @may_give(order, @groups.size) }
  }

  // A skipped group's units get no orders, so they're never loaded, erased or restarted.
  claim if result is some(orders) {
    every order in orders { not is_unit_skipped(order.unit, @listed) }
  }

  // Orders that are given with no group underway load ahead. That's only done if it was asked for,
  // and never once the update is closed.
  claim if result is not none and not is_any_underway(@schedule.entries) {
    @may_load_ahead and @closed_because is none
  }

  // It delays no half-changed group, and only delays another when it's for the half-changed alone.
  claim if result is some(orders) and not is_any_underway(@schedule.entries) {
    @only_delays_for_half_changed(orders, supply)
  }

  // It takes no unit down, and leaves 30 seconds, the charge for them and the charge for starting.
  claim if result is some(orders) and not is_any_underway(@schedule.entries) {
    orders.all(order => not takes_down(order, @vehicle))
      and can_afford_ahead(supply, charge, charge_written(orders, @vehicle))
  }

  // No line is sent more than it can carry.
  claim if result is some(orders) {
    every id, line in @vehicle.lines {
      bytes_on(id, orders, @vehicle.routes) <= line.bytes_per_second
    }
  }

  // The update doesn't end until every group that started is installed whole or put back whole.
  claim if result is none {
    every group, rollout in @rollouts {
      @schedule.entries[group].stage is :waiting or rollout.is_whole()
    }
  }

  @protect_reserve(supply)
  if @start_or_load_ahead(supply, charge) is some(orders) { return orders }
  @announced_count = 0  // Loading ahead is announced again if it resumes.

  underway = @groups_underway()
  if underway.is_empty() {
    @explain_waiting_groups(supply)
    return none
  }

  for group in underway { @begin_steps(group) }
  @orders(ahead_count: 0)
}

// Starts nothing more, and sends back the groups that are installing. It's safe to call again.
pub fn Update.stop(edit self) {
  claim @closed_because is not none
  claim every entry in @schedule.entries { entry.stage is not :installing }

  why = "the update was interrupted"
  @closed_because = why
  for group in 0..@rollouts.size {
    invariant every done in 0..group { @schedule.entries[done].stage is not :installing }

    if @schedule.entries[group].stage is :installing { @turn_back(group, why) }
  }
}

fn Update.protect_reserve(edit self, supply: Supply) {
  claim is_reserve_safe(supply, @schedule.entries) and none_started(old @schedule, @schedule)

  while @schedule.group_to_give_up(supply) is some(group) {
    @turn_back(group, "only the reserve is left ({report.supply_text(supply)})")
  }
}

// Starts the groups that may. If none is then underway, returns any blocks for loading ahead.
//
// The car can't be driven while a group is half changed. One that doesn't fit may come to, by
// loading ahead or when another has finished, so the rest mustn't use up the stop meanwhile.
fn Update.start_or_load_ahead(edit self, supply: Supply, charge: Int) -> List<Order>? {
  claim @schedule.entries == (old @schedule).entries
    or (covers_everything(supply, @schedule.entries) and is_reserve_safe(supply, @schedule.entries))
  claim @has_kept_others_waiting(old @schedule)
  claim if result is some(orders) {
    @may_send_ahead(orders, @groups.size, supply, charge)
      and @only_delays_for_half_changed(orders, supply)
  }

  @start_groups(supply, 0, @half_changed_count)
  if @has_half_changed_waiting() {
    if @has_half_changed_underway() { return none }
    if @load_ahead(@half_changed_count, supply, charge) is some(orders) { return orders }
  }

  @start_groups(supply, @half_changed_count, @rollouts.size)
  @load_ahead(@rollouts.size, supply, charge)
}

// Starts the groups in `first..end` that fit. One that doesn't yet holds up none of the others.
fn Update.start_groups(edit self, supply: Supply, first: GroupId, end: GroupId) {
  require first <= end <= @rollouts.size
  claim @schedule.entries == (old @schedule).entries
    or (covers_everything(supply, @schedule.entries) and is_reserve_safe(supply, @schedule.entries))
  claim @schedule.entries == (old @schedule).entries or is_any_underway(@schedule.entries)
  claim is_same_outside(first, end, (old @schedule).entries, @schedule.entries)
  claim @closed_because is not none
    or none_can_start(first, end, supply, @schedule.entries)
    or is_any_underway(@schedule.entries)

  if @closed_because is not none { return }

  // This runs every second, and `start_next` adds up all the groups underway.
  if not @schedule.entries[first..end].any(entry => entry.stage is :waiting) { return }
  while @schedule.start_next(supply, first, end) is some(group) {
    rollout = @rollouts[group]
    @news.push("group {rollout.name}: started; {report.need_text(rollout.estimate(), supply)}")
  }
}

fn Update.begin_steps(edit self, group: GroupId) {
  require group < @rollouts.size, @schedule.entries[group].stage.is_underway

  @rollouts[group].begin_steps(edit @traffic, edit @news)
}

// Returns a second's blocks for the spares of those of the first `count` groups that are waiting,
// or none if they can't load ahead.
//
// It waits until no group is underway, so no gateway can go down, and these loads needn't hold any.
// They're paused just by not being planned.
fn Update.load_ahead(edit self, count: Size, supply: Supply, charge: Int) -> List<Order>? {
  require count <= @rollouts.size
  claim @schedule.entries == (old @schedule).entries
  claim if result is some(orders) { @may_send_ahead(orders, count, supply, charge) }

  if not @may_load_ahead or @closed_because is not none or supply.seconds <= job.patience {
    return none
  }

  if @has_group_underway() { return none }

  var announcements = List<Text>()
  for group in @announced_count..count {
    if @is_waiting(group) { @rollouts[group].resume_ahead(edit announcements) }
  }

  orders = @orders(ahead_count: count)
  second = Work { seconds: 1, microjoules: @charge_for_blocks(orders) }

  // A flat battery starts no car, however little it needs.
  is_affordable = supply.covers(second) and supply.charge_for(second) < charge
  if not is_affordable or orders.is_empty() { return none }

  @news.append(announcements)
  @announced_count = count
  orders
}

fn Update.is_waiting(self, group: GroupId) -> Bool { @schedule.entries[group].stage is :waiting }

fn Update.has_group_underway(self) -> Bool {
  @schedule.entries.any(entry => entry.stage.is_underway)
}

fn Update.has_half_changed_waiting(self) -> Bool {
  @schedule.entries[..@half_changed_count].any(entry => entry.stage is :waiting)
}

fn Update.has_half_changed_underway(self) -> Bool {
  @schedule.entries[..@half_changed_count].any(entry => entry.stage.is_underway)
}

fn Update.charge_for_blocks(self, orders: [Order]) -> i128 {
  claim result == charge_written(orders, @vehicle)

  var microjoules: i128 = 0
  for order in orders {
    if order.command is :write(block) {
      microjoules += i128(block.size) * @joules_per_mb[order.unit]
    }
  }

  microjoules
}

fn Update.explain_waiting_groups(edit self, supply: Supply) {
  for group, rollout in @rollouts {
    if not @is_waiting(group) { continue }
    why = @closed_because
      else "{report.need_text(rollout.estimate(), supply)}, and has {report.supply_text(supply)}"
    @news.push("group {rollout.name}: not started; {why}")
  }
}

// One order for each unit that's busy or loading ahead, if it has a share of its lines, or needs
// none. Of the groups that are waiting, only those among the first `ahead_count` load ahead.
fn Update.orders(self, ahead_count: Size) -> List<Order> {
  proved require ahead_count == 0 or not is_any_underway(@schedule.entries)
  claim every order in result { @may_give(order, ahead_count) }
  claim every line, capacity in @capacities { bytes_on(line, result, @traffic.routes) <= capacity }

  (restarts, loads) = @restarts_and_loads(ahead_count)
  transfers = loads.map(((unit, block)) => {
    Transfer { lines: @traffic.routes[unit].lines, wanted: block.size }
  })

  var orders = restarts
  shares = lines.divide(@capacities, transfers)
  for i, size in shares {
    invariant every order in orders { @may_give(order, ahead_count) }
    invariant every line in 0..@capacities.size {
      bytes_on(line, orders, @traffic.routes)
        == range_list(0, i).sum(k => if transfers[k].lines.has(line) { Int(shares[k]) } else { 0 })
    }

    (unit, block) = loads[i]
    if size > 0 {
      proof may_give_less(self, ahead_count, unit, block, size)
      orders.push(Order { unit, command: :write(Block { ..block, size }) })
    }
  }

  orders
}

// What those units would be sent if each had its lines to itself.
fn Update.restarts_and_loads(self, ahead_count: Size) -> (List<Order>, List<(UnitId, Block)>) {
  proved require ahead_count == 0 or not is_any_underway(@schedule.entries)
  claim @may_give_all(result.0, result.1, ahead_count)

  var restarts = List<Order>(), loads = List<(UnitId, Block)>()
  for group, rollout in @rollouts {
    is_waiting = @is_waiting(group)
    if is_waiting and group >= ahead_count { continue }
    for job in rollout.jobs {
      match @traffic.activities[job.unit] {
        :loading_spare | :rewriting => loads.push((job.unit, job.largest_block()))
        :restarting =>
          restarts.push(Order { unit: job.unit, command: :restart(job.target().version) })
        :idle if is_waiting and job.can_load_ahead() => loads.push((job.unit, job.largest_block()))
        :idle | :halted | :lost => {}
      }
    }
  }

  (restarts, loads)
}

proof fn may_give_less(update: Update, ahead_count: Size, unit: UnitId, block: Block, size: Size) {
  require update.may_give(Order { unit, command: :write(block) }, ahead_count), size <= block.size
  claim update.may_give(Order { unit, command: :write(Block { ..block, size }) }, ahead_count)
}

spec fn bytes_on(line: LineId, orders: [Order], routes: [Route]) -> Int {
  orders.sum(order => {
    if order.command is :write(block)
        and routes.get(order.unit) is some(route)
        and route.lines.has(line) {
      Int(block.size)
    } else {
      0
    }
  })
}

spec fn Update.has_kept_others_waiting(self, before: Schedule) -> Bool {
  if @has_half_changed_waiting() and @has_half_changed_underway() {
    every group, entry in before.entries {
      if group >= @half_changed_count and entry.stage is :waiting {
        @schedule.entries.get(group)?.stage == :waiting
      }
    }
  }
}

spec fn Update.only_delays_for_half_changed(self, orders: [Order], supply: Supply) -> Bool {
  none_can_start(0, @half_changed_count, supply, @schedule.entries)
    and (none_can_start(0, @groups.size, supply, @schedule.entries)
      or (@has_half_changed_waiting()
        and orders.all(order => @may_give(order, @half_changed_count))))
}

spec fn Update.may_send_ahead(
  self,
  orders: [Order],
  count: Size,
  supply: Supply,
  charge: Int,
) -> Bool {
  @may_load_ahead
    and @closed_because is none
    and not is_any_underway(@schedule.entries)
    and can_afford_ahead(supply, charge, charge_written(orders, @vehicle))
    and orders.all(order => @may_give(order, count))
    and every line, capacity in @capacities { bytes_on(line, orders, @traffic.routes) <= capacity }
}

spec fn can_afford_ahead(supply: Supply, charge: Int, microjoules: Int) -> Bool {
  supply.seconds > 30
    and is_enough(supply, 1, microjoules)
    and microjoules + supply.watts * 1_000_000 < charge
}

spec fn charge_written(orders: [Order], vehicle: Car) -> Int {
  orders.sum(order => {
    if order.command is :write(block) and vehicle.units.get(order.unit) is some(unit) {
      block.size * unit.joules_per_mb
    } else {
      0
    }
  })
}

spec fn is_unit_skipped(unit: UnitId, listed: [Group]) -> Bool {
  any group in listed { group.is_skipped and group.has_unit(unit) }
}

spec fn takes_down(order: Order, vehicle: Car) -> Bool {
  match order.command {
    :write(_) => not (vehicle.units.get(order.unit) is some(unit) and unit.has_spare)
    :restart(_) => true
    :report => false
  }
}

// Whether an order is called for, if only the first `ahead_count` groups may load ahead.
pub spec fn Update.may_give(self, order: Order, ahead_count: Size) -> Bool {
  @is_next_underway(order) or @is_next_ahead(order, ahead_count)
}

// Whether an order is the next block for a spare in a waiting group, while no group is underway.
spec fn Update.is_next_ahead(self, order: Order, ahead_count: Size) -> Bool {
  not is_any_underway(@schedule.entries) and any group, rollout in @rollouts {
    group < ahead_count
      and @schedule.entries.get(group) is some(entry)
      and entry.stage is :waiting
      and any job in rollout.jobs { job.can_load_ahead() and job.calls_for(order) }
  }
}

// Whether an order is the next that a group underway needs, and its way is clear.
spec fn Update.is_next_underway(self, order: Order) -> Bool {
  is_allowed(order, @traffic) and any group, rollout in @rollouts {
    @schedule.entries.get(group) is some(entry)
      and entry.stage.is_underway
      and any job in rollout.jobs { job.calls_for(order) }
  }
}

spec fn Update.may_give_all(
  self,
  restarts: [Order],
  loads: [(UnitId, Block)],
  ahead_count: Size,
) -> Bool {
  restarts.all(order => order.command is :restart(_) and @may_give(order, ahead_count))
    and loads.all(((unit, block)) => @may_give(Order { unit, command: :write(block) }, ahead_count))
}

spec fn is_allowed(order: Order, traffic: Traffic) -> Bool {
  order.unit < traffic.activities.size and match order.command {
    :write(_) => traffic.activities[order.unit] is :loading_spare | :rewriting
    :restart(_) => traffic.activities[order.unit] is :restarting
    :report => false
  }
}

// Takes in the replies to this second's orders, in the same order, and what that second has left.
pub fn Update.hear(edit self, orders: [Order], replies: [Reply], supply: Supply) {
  proved require not is_any_underway(@schedule.entries)
    or every order in orders { is_allowed(order, @traffic) }

  var answers = Map<UnitId, Answer>()
  for i, order in orders {
    block_size = if order.command is :write(block) { block.size } else { 0 }
    answers[order.unit] = Answer { reply: replies[i], block_size }
  }

  // With no group underway, the orders were for loading ahead.
  if not @has_group_underway() {
    for group in 0..@rollouts.size {
      if @is_waiting(group) { @hear_ahead(group, answers) }
    }

    return
  }

  var heard = List<GroupId>(), outcomes = Map<UnitId, Progress>()
  for group in 0..@rollouts.size {
    invariant every later in group..@groups.size {
      only_busy_answer(@groups[later], answers, @traffic.activities)
    }

    if not @schedule.entries[group].stage.is_underway { continue }
    @hear_group(group, answers, edit outcomes)
    heard.push(group)
  }

  // Every group is heard first, since another try depends on the work that they all have left.
  for group in heard {
    if @rollouts[group].has_outcome(outcomes, @traffic) { @respond(group, outcomes, supply) }
  }
}

fn Update.hear_ahead(edit self, group: GroupId, answers: Map<UnitId, Answer>) {
  require group < @rollouts.size, @schedule.entries[group].stage is :waiting

  @rollouts[group].hear_ahead(answers, edit @news)
  @schedule.revise(group, Entry { stage: :waiting, estimate: @rollouts[group].estimate() })
}

fn Update.hear_group(
  edit self,
  group: GroupId,
  answers: Map<UnitId, Answer>,
  edit outcomes: Map<UnitId, Progress>,
) {
  proved require group < @groups.size
    and only_busy_answer(@groups[group], answers, @traffic.activities)
  claim only_changes(@groups[group], (old @traffic).activities, @traffic.activities)

  @rollouts[group].hear(answers, edit @traffic, edit outcomes)
  @schedule.revise(group, @rollouts[group].entry())
}

fn Update.respond(edit self, group: GroupId, outcomes: Map<UnitId, Progress>, supply: Supply) {
  require group < @rollouts.size, @schedule.entries[group].stage is not :waiting

  others = @schedule.undo_without(group)
  @rollouts[group].respond(outcomes, supply, others, edit @traffic, edit @news)
  @schedule.revise(group, @rollouts[group].entry())
  @note_outcome(group)
}

fn Update.turn_back(edit self, group: GroupId, why: Str) {
  claim @rollouts[group].is_going_back

  @rollouts[group].turn_back(why, edit @traffic, edit @news)
  @schedule.revise(group, @rollouts[group].entry())
  @note_outcome(group)
}

fn Update.note_outcome(edit self, group: GroupId) {
  rollout = @rollouts[group]
  if rollout.stage() is :finished { @news.push("group {rollout.name}: {rollout.ending()}") }
  if rollout.has_lost_a_unit() { @closed_because = "the car needs repair" }
}

fn Update.groups_underway(self) -> List<GroupId> {
  claim every group, entry in @schedule.entries { result.has(group) == entry.stage.is_underway }

  var groups = List<GroupId>()
  for group, entry in @schedule.entries {
    if entry.stage.is_underway { groups.push(group) }
  }

  groups
}

// What each unit's spare is known to hold now.
pub fn Update.spares(self, vehicle: Car) -> List<Spare?> {
  claim result.size == vehicle.units.size

  var spares = vehicle.units.map(unit => copy unit.spare)
  for rollout in @rollouts {
    for job in rollout.jobs { spares[job.unit] = job.spare }
  }

  spares
}

// Returns what has happened since the last call, a line for each event.
pub fn Update.take_news(edit self) -> List<Text> { replace(edit @news, []) }
