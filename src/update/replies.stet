// Takes in the replies to one second's orders, and acts on the failures among them.
part of update

// Takes in the replies to this second's orders, in the same order, and what that second has left.
pub fn Update.hear(edit self, orders: [Order], replies: [Reply], supply: Supply) {
  proved require not is_any_underway(@schedule.entries)
    or every order in orders { is_allowed(order, @traffic) }

  var answers = Map<UnitId, Answer>()
  for i, order in orders {
    block_size = if order.command is :write(block) { block.size } else { 0 }
    answers[order.unit] = Answer { reply: replies[i], block_size }
  }

  // With no group underway, the orders were for loading ahead.
  if not @has_group_underway() {
    for group in 0..@rollouts.size {
      if @is_waiting(group) { @hear_ahead(group, answers) }
    }

    return
  }

  var heard = List<GroupId>(), outcomes = Map<UnitId, Progress>()
  for group in 0..@rollouts.size {
    invariant every later in group..@groups.size {
      only_busy_answer(@groups[later], answers, @traffic.activities)
    }

    if not @schedule.entries[group].stage.is_underway { continue }
    @hear_group(group, answers, edit outcomes)
    heard.push(group)
  }

  // Every group is heard first, since another try depends on the work that they all have left.
  for group in heard {
    if @rollouts[group].has_outcome(outcomes, @traffic) { @respond(group, outcomes, supply) }
  }
}

fn Update.hear_ahead(edit self, group: GroupId, answers: Map<UnitId, Answer>) {
  require group < @rollouts.size, @schedule.entries[group].stage is :waiting

  @rollouts[group].hear_ahead(answers, edit @news)
  @schedule.revise(group, Entry { stage: :waiting, estimate: @rollouts[group].estimate() })
}

fn Update.hear_group(
  edit self,
  group: GroupId,
  answers: Map<UnitId, Answer>,
  edit outcomes: Map<UnitId, Progress>,
) {
  proved require group < @groups.size
    and only_busy_answer(@groups[group], answers, @traffic.activities)
  claim only_changes(@groups[group], (old @traffic).activities, @traffic.activities)

  @rollouts[group].hear(answers, edit @traffic, edit outcomes)
  @schedule.revise(group, @rollouts[group].entry())
}

fn Update.respond(edit self, group: GroupId, outcomes: Map<UnitId, Progress>, supply: Supply) {
  require group < @rollouts.size, @schedule.entries[group].stage is not :waiting

  others = @schedule.undo_without(group)
  @rollouts[group].respond(outcomes, supply, others, edit @traffic, edit @news)
  @schedule.revise(group, @rollouts[group].entry())
  @note_outcome(group)
}
