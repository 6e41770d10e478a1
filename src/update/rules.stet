// The terms that the update's claims are written in. None of this is built. Some of it looks like
// the code that it judges, and is kept apart so that one slip can't change both.
part of update

// Whether an order is called for, if only the first `ahead_count` groups may load ahead.
pub spec fn Update.may_give(self, order: Order, ahead_count: Size) -> Bool {
  @is_next_underway(order) or @is_next_ahead(order, ahead_count)
}

// Whether an order is the next block for a spare in a waiting group, while no group is underway.
spec fn Update.is_next_ahead(self, order: Order, ahead_count: Size) -> Bool {
  not is_any_underway(@schedule.entries) and any group, rollout in @rollouts {
    group < ahead_count
      and @schedule.entries.get(group) is some(entry)
      and entry.stage is :waiting
      and any job in rollout.jobs { job.can_load_ahead() and job.calls_for(order) }
  }
}

// Whether an order is the next that a group underway needs, and its way is clear.
spec fn Update.is_next_underway(self, order: Order) -> Bool {
  is_allowed(order, @traffic) and any group, rollout in @rollouts {
    @schedule.entries.get(group) is some(entry)
      and entry.stage.is_underway
      and any job in rollout.jobs { job.calls_for(order) }
  }
}

spec fn Update.may_give_all(
  self,
  restarts: [Order],
  loads: [(UnitId, Block)],
  ahead_count: Size,
) -> Bool {
  restarts.all(order => order.command is :restart(_) and @may_give(order, ahead_count))
    and loads.all(((unit, block)) => @may_give(Order { unit, command: :write(block) }, ahead_count))
}

spec fn is_allowed(order: Order, traffic: Traffic) -> Bool {
  order.unit < traffic.activities.size and match order.command {
    :write(_) => traffic.activities[order.unit] is :loading_spare | :rewriting
    :restart(_) => traffic.activities[order.unit] is :restarting
    :report => false
  }
}

spec fn bytes_on(line: LineId, orders: [Order], routes: [Route]) -> Int {
  orders.sum(order => {
    if order.command is :write(block)
        and routes.get(order.unit) is some(route)
        and route.lines.has(line) {
      Int(block.size)
    } else {
      0
    }
  })
}

spec fn takes_down(order: Order, vehicle: Car) -> Bool {
  match order.command {
    :write(_) => not (vehicle.units.get(order.unit) is some(unit) and unit.has_spare)
    :restart(_) => true
    :report => false
  }
}

spec fn is_unit_skipped(unit: UnitId, listed: [Group]) -> Bool {
  any group in listed { group.is_skipped and group.has_unit(unit) }
}

spec fn Update.has_kept_others_waiting(self, before: Schedule) -> Bool {
  if @has_half_changed_waiting() and @has_half_changed_underway() {
    every group, entry in before.entries {
      if group >= @half_changed_count and entry.stage is :waiting {
        @schedule.entries.get(group)?.stage == :waiting
      }
    }
  }
}

spec fn Update.only_delays_for_half_changed(self, orders: [Order], supply: Supply) -> Bool {
  none_can_start(0, @half_changed_count, supply, @schedule.entries)
    and (none_can_start(0, @groups.size, supply, @schedule.entries)
      or (@has_half_changed_waiting()
        and orders.all(order => @may_give(order, @half_changed_count))))
}

spec fn Update.may_send_ahead(
  self,
  orders: [Order],
  count: Size,
  supply: Supply,
  charge: Int,
) -> Bool {
  @may_load_ahead
    and @closed_because is none
    and not is_any_underway(@schedule.entries)
    and can_afford_ahead(supply, charge, charge_written(orders, @vehicle))
    and orders.all(order => @may_give(order, count))
    and every line, capacity in @capacities { bytes_on(line, orders, @traffic.routes) <= capacity }
}

spec fn can_afford_ahead(supply: Supply, charge: Int, microjoules: Int) -> Bool {
  supply.seconds > 30
    and is_enough(supply, 1, microjoules)
    and microjoules + supply.watts * 1_000_000 < charge
}

spec fn charge_written(orders: [Order], vehicle: Car) -> Int {
  orders.sum(order => {
    if order.command is :write(block) and vehicle.units.get(order.unit) is some(unit) {
      block.size * unit.joules_per_mb
    } else {
      0
    }
  })
}
