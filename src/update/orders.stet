// Builds one second's orders, with each load cut down to its share of the lines.
part of update

// One order for each unit that's busy or loading ahead, if it has a share of its lines, or needs
// none. Of the groups that are waiting, only those among the first `ahead_count` load ahead.
fn Update.orders(self, ahead_count: Size) -> List<Order> {
  proved require ahead_count == 0 or not is_any_underway(@schedule.entries)
  claim every order in result { @may_give(order, ahead_count) }
  claim every line, capacity in @capacities { bytes_on(line, result, @traffic.routes) <= capacity }

  (restarts, loads) = @restarts_and_loads(ahead_count)
  transfers = loads.map(((unit, block)) => {
    Transfer { lines: @traffic.routes[unit].lines, wanted: block.size }
  })

  var orders = restarts
  shares = lines.divide(@capacities, transfers)
  for i, size in shares {
    invariant every order in orders { @may_give(order, ahead_count) }
    invariant every line in 0..@capacities.size {
      bytes_on(line, orders, @traffic.routes)
        == range_list(0, i).sum(k => if transfers[k].lines.has(line) { Int(shares[k]) } else { 0 })
    }

    (unit, block) = loads[i]
    if size > 0 {
      proof may_give_less(self, ahead_count, unit, block, size)
      orders.push(Order { unit, command: :write(Block { ..block, size }) })
    }
  }

  orders
}

// What those units would be sent if each had its lines to itself.
fn Update.restarts_and_loads(self, ahead_count: Size) -> (List<Order>, List<(UnitId, Block)>) {
  proved require ahead_count == 0 or not is_any_underway(@schedule.entries)
  claim @may_give_all(result.0, result.1, ahead_count)

  var restarts = List<Order>(), loads = List<(UnitId, Block)>()
  for group, rollout in @rollouts {
    is_waiting = @is_waiting(group)
    if is_waiting and group >= ahead_count { continue }
    for job in rollout.jobs {
      match @traffic.activities[job.unit] {
        :loading_spare | :rewriting => loads.push((job.unit, job.largest_block()))
        :restarting =>
          restarts.push(Order { unit: job.unit, command: :restart(job.target().version) })
        :idle if is_waiting and job.can_load_ahead() => loads.push((job.unit, job.largest_block()))
        :idle | :halted | :lost => {}
      }
    }
  }

  (restarts, loads)
}

proof fn may_give_less(update: Update, ahead_count: Size, unit: UnitId, block: Block, size: Size) {
  require update.may_give(Order { unit, command: :write(block) }, ahead_count), size <= block.size
  claim update.may_give(Order { unit, command: :write(Block { ..block, size }) }, ahead_count)
}
