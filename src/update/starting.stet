// Decides which groups start, and when the others wait for the half-changed ones.
part of update

// Starts the groups that may. If none is then underway, returns any blocks for loading ahead.
//
// The car can't be driven while a group is half changed. One that doesn't fit may come to, by
// loading ahead or when another has finished, so the rest mustn't use up the stop meanwhile.
fn Update.start_or_load_ahead(edit self, supply: Supply, charge: Int) -> List<Order>? {
  claim @schedule.entries == (old @schedule).entries
    or (covers_everything(supply, @schedule.entries) and is_reserve_safe(supply, @schedule.entries))
  claim @has_kept_others_waiting(old @schedule)
  claim if result is some(orders) {
    @may_send_ahead(orders, @groups.size, supply, charge)
      and @only_delays_for_half_changed(orders, supply)
  }

  @start_groups(supply, 0, @half_changed_count)
  if @has_half_changed_waiting() {
    if @has_half_changed_underway() { return none }
    if @load_ahead(@half_changed_count, supply, charge) is some(orders) { return orders }
  }

  @start_groups(supply, @half_changed_count, @rollouts.size)
  @load_ahead(@rollouts.size, supply, charge)
}

// Starts the groups in `first..end` that fit. One that doesn't yet holds up none of the others.
fn Update.start_groups(edit self, supply: Supply, first: GroupId, end: GroupId) {
  require first <= end <= @rollouts.size
  claim @schedule.entries == (old @schedule).entries
    or (covers_everything(supply, @schedule.entries) and is_reserve_safe(supply, @schedule.entries))
  claim @schedule.entries == (old @schedule).entries or is_any_underway(@schedule.entries)
  claim is_same_outside(first, end, (old @schedule).entries, @schedule.entries)
  claim @closed_because is not none
    or none_can_start(first, end, supply, @schedule.entries)
    or is_any_underway(@schedule.entries)

  if @closed_because is not none { return }

  // This runs every second, and `start_next` adds up all the groups underway.
  if not @schedule.entries[first..end].any(entry => entry.stage is :waiting) { return }
  while @schedule.start_next(supply, first, end) is some(group) {
    rollout = @rollouts[group]
    @news.push("group {rollout.name}: started; {report.need_text(rollout.estimate(), supply)}")
  }
}

fn Update.has_half_changed_waiting(self) -> Bool {
  @schedule.entries[..@half_changed_count].any(entry => entry.stage is :waiting)
}

fn Update.has_half_changed_underway(self) -> Bool {
  @schedule.entries[..@half_changed_count].any(entry => entry.stage.is_underway)
}

fn Update.explain_waiting_groups(edit self, supply: Supply) {
  for group, rollout in @rollouts {
    if not @is_waiting(group) { continue }
    why = @closed_because
      else "{report.need_text(rollout.estimate(), supply)}, and has {report.supply_text(supply)}"
    @news.push("group {rollout.name}: not started; {why}")
  }
}
