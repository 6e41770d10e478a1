// Loads the spares of groups that haven't started, when there's nothing else to do.
part of update

// Loading ahead leaves this much of the stop, so that the version check can wait out a silence
// without making the car late.
const seconds_to_leave = patience_seconds

// Returns a second's blocks for the spares of those of the first `count` groups that are waiting,
// or none if they can't load ahead.
//
// It waits until no group is underway, so no gateway can go down, and these loads needn't hold any.
// They're paused just by not being planned.
fn Update.load_ahead(edit self, count: Size, supply: Supply, charge: Int) -> List<Order>? {
  require count <= @rollouts.size
  claim @schedule.entries == (old @schedule).entries
  claim if result is some(orders) { @may_send_ahead(orders, count, supply, charge) }

  if not @may_load_ahead or @closed_because is not none or supply.seconds <= seconds_to_leave {
    return none
  }

  if @has_group_underway() { return none }

  var announcements = List<Text>()
  for group in @announced_count..count {
    if @is_waiting(group) { @rollouts[group].resume_ahead(edit announcements) }
  }

  orders = @orders(ahead_count: count)
  second = Work { seconds: 1, microjoules: @charge_for_blocks(orders) }
  is_affordable = supply.covers(second) and not supply.would_flatten(second, charge)
  if not is_affordable or orders.is_empty() { return none }

  @news.append(announcements)
  @announced_count = count
  orders
}

fn Update.charge_for_blocks(self, orders: [Order]) -> i128 {
  claim result == charge_written(orders, @vehicle)

  var microjoules: i128 = 0
  for order in orders {
    if order.command is :write(block) {
      microjoules += i128(block.size) * @joules_per_mb[order.unit]
    }
  }

  microjoules
}
