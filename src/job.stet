// Takes one unit to its new software, or back to its old: load an image, and then restart into it.
import ./car { Car, Spare, UnitId }
import ./input { JoulesPerMegabyte, Name, PositiveSeconds, Rate, Version }
import ./link { Block, Order, Reply }
import ./patience { patience_seconds }
import ./release { Change, Image }
import ./schedule { Estimate }
import ./supply { Cost, Supply, Work, is_enough }
import ./traffic { Activity }

// An install is only tried once. Going back is tried a few times whatever it costs, and then for as
// long as the supply allows, unless the unit keeps rejecting its old software.
const sure_tries_back = 5
const max_tries_back = 120
const max_rejections = 5

pub type Step = load(sent: Size) | restart | done | lost

pub table Trouble | message: Str {
  bad_image       | "rejected the image"
  bad_start       | "didn't start"
  silence         | "stopped answering"
  cut_off         | "is cut off by a lost gateway"
}

pub type Progress = working | loaded | restarted | failed(Trouble)

pub type Job {
  pub readonly unit: UnitId,
  pub readonly name: Name,
  pub readonly has_spare: Bool,
  pub readonly step: Step,
  pub readonly change: Change,
  top_speed: Rate,
  joules_per_mb: JoulesPerMegabyte,
  restart_seconds: PositiveSeconds,
  // what the unit was found or last heard running, unless it may have stopped
  pub readonly runs: Version?,
  pub readonly spare: Spare?,            // what its spare is known to hold
  keeps_old: Bool,                       // whether its old software is safe in one of two copies
  pub readonly has_begun: Bool = false,  // whether its group has begun any of its steps
  has_failed_ahead: Bool = false,
  tries_back: Int = 0,
  rejections: Int = 0,  // tries back that ended in a bad image or a bad start
  waited: Int = 0,      // seconds since the step last got any further
}
  claim @unit == @change.unit and @tries_back >= 0
  claim @has_spare or not @keeps_old
  claim if @step is :load(sent) { sent < @target().bytes }
  claim every method { is_same_job(old self, self) }
  claim every method except [turn_back, retry_or_give_up] { @tries_back == old @tries_back }
  claim every method except [retry_or_give_up] { @rejections == old @rejections }
  claim every method except [begin_step] { @has_begun == old @has_begun }

  // A spare is only loaded while its unit runs, and the old software is there before any restart.
  claim if @has_spare and @step is :load(_) { @runs is not none }
  claim if @has_spare and not @keeps_old {
    @runs is not none and @step is not :restart and (@is_going_back() or @step is :done)
  }

  // Only a reply changes what the spare is known to hold.
  claim @has_spare or @spare is none
  claim every method except [hear, hear_ahead] { @spare == old @spare }

  // An install goes on from just what the spare holds, and only switches to it once that's whole.
  claim if @has_spare and not @is_going_back() and @step is :load(sent) {
    @change.to.bytes_in(@spare) == sent
  }
  claim if @has_spare and @step is :restart and @runs is not none and not @is_going_back() {
    @change.to.bytes_in(@spare) == @change.to.bytes
  }

  // A job is only done when its unit runs the right version, and only the unit can say so.
  claim if @step is :done { @runs == @target().version }
  claim every method except [hear] { @runs is none or @runs == old @runs }

  // A unit can only be given up on its way back, after a failure.
  claim if @step is :lost { @is_going_back() }
  claim every method except [retry_or_give_up] { @step is not :lost or (old self).step is :lost }

  // What's reserved for a unit covers going back from wherever its install has got to.
  claim every method {
    if not (old self).is_going_back() {
      @undo_cost().seconds <= (old self).undo_cost().seconds
        and @undo_cost().microjoules <= (old self).undo_cost().microjoules
    }
  }

spec fn is_same_job(a: Job, b: Job) -> Bool {
  a.change == b.change
    and a.has_spare == b.has_spare
    and a.top_speed == b.top_speed
    and a.joules_per_mb == b.joules_per_mb
    and a.restart_seconds == b.restart_seconds
}

pub fn Job.new(vehicle: Car, change: Change) -> Job {
  require vehicle.units[change.unit].version == change.from.version
    or vehicle.units[change.unit].version == change.to.version
  spec found = vehicle.units[change.unit]
  claim result.change == change and result.runs == found.version and not result.is_going_back()
  claim result.has_spare == found.has_spare and result.top_speed == vehicle.top_speed(change.unit)
  claim result.joules_per_mb == found.joules_per_mb
  claim result.restart_seconds == found.restart_seconds and result.rejections == 0
  claim if result.keeps_old { found.version == change.from.version }

  // It goes on from just what the spare holds of the new image.
  claim result.spare == found.spare
  claim if found.version != change.to.version {
    loaded = change.to.bytes_in(found.spare)
    result.step == if loaded == change.to.bytes { Step.restart } else { Step.load(loaded) }
  }

  unit = vehicle.units[change.unit]
  first_step = step_after(change.to.bytes_in(unit.spare), change.to.bytes)
  Job {
    unit: change.unit,
    name: unit.name,
    has_spare: unit.has_spare,
    step: if unit.version == change.to.version { :done } else { first_step },
    change,
    top_speed: vehicle.top_speed(change.unit),
    joules_per_mb: unit.joules_per_mb,
    restart_seconds: unit.restart_seconds,
    runs: unit.version,
    spare: unit.spare,
    keeps_old: unit.has_spare and unit.version == change.from.version,
  }
}

fn step_after(loaded: Size, bytes: Size) -> Step {
  if loaded == bytes { :restart } else { :load(loaded) }
}

pub fn Job.is_going_back(self) -> Bool { @tries_back > 0 }

pub fn Job.target(self) -> read Image {
  if @is_going_back() { @change.from } else { @change.to }
}

pub fn Job.has_work(self) -> Bool { @step is :load(_) | :restart }

// What the current step does to the unit.
pub fn Job.activity(self) -> Activity {
  match @step {
    :load(_) => if @has_spare { :loading_spare } else { :rewriting }
    :restart => :restarting
    :done | :lost => panic("a finished job has no step")
  }
}

// Whether the traffic has the unit as down unless it's known to be running, as busy only with its
// current step, and as busy from the first block that its group sends to the last.
pub spec fn Job.is_tracked_by(self, activities: [Activity]) -> Bool {
  activity = activities.get(@unit) else return false
  activity.is_down == (@runs is none) and (@has_begun or not activity.is_busy) and match activity {
    :loading_spare => @step is :load(_) and @has_spare
    :rewriting => @step is :load(_) and not @has_spare
    :restarting => @step is :restart
    :idle | :halted | :lost => not @is_in_mid_transfer()
  }
}

// A load that's paused, or not yet resumed, isn't a transfer.
pub spec fn Job.is_in_mid_transfer(self) -> Bool {
  @has_begun and @step is :load(sent) and sent > 0
}

// Whether an order is this job's next: more of its image, or the restart into it.
pub spec fn Job.calls_for(self, order: Order) -> Bool {
  order.unit == @unit and match order.command {
    :write(block) => @step == :load(block.at)
      and block.image == @target()
      and block.at + block.size <= block.image.bytes
    :restart(version) => @step is :restart and version == @target().version
    :report => false
  }
}

// Call this before a step's first order, since an order can take effect without being answered.
pub fn Job.begin_step(edit self) {
  if @activity().is_down { @runs = none }
  @has_begun = true
  @waited = 0
}

// The largest block that the job can use now. A unit that isn't answering is only probed, so that
// it doesn't take the lines from the others.
pub fn Job.largest_block(self) -> Block {
  :load(sent) = @step else panic("only a job that's loading has blocks")
  size = if @waited > 0 { 1 } else { min(@target().bytes - sent, @top_speed) }
  Block { image: @target(), at: sent, size }
}

// Takes in the reply to this second's order. `block_size` is 0 for an order to restart.
pub fn Job.hear(edit self, reply: Reply, block_size: Size) -> Progress {
  require if @step is :load(sent) { 1 <= block_size <= @target().bytes - sent }
  proved require if @step is :restart { @runs is none }
  claim @runs == old @runs or (reply is :running(version) and @runs == version)

  // A spare has all that was acknowledged, until it's rejected, restarted into or begun afresh.
  claim match (old @step, reply) {
    (:load(sent), :stored) if @has_spare => @target().bytes_in(@spare) == sent + block_size
    (:load(sent), _) if sent > 0 and reply is not :failed => @spare == old @spare
    else => @spare is none
  }

  // A first block or a restart can take effect without being answered.
  if @step is :load(0) | :restart { @spare = none }
  match (@step, reply) {
    (:load(sent), :stored) => {
      Image { version, bytes } = copy @target()
      loaded = sent + block_size
      is_whole = loaded == bytes
      if is_whole and @has_spare and @is_going_back() { @keeps_old = true }
      if @has_spare { @spare = Spare { version, bytes, loaded } }
      @step = step_after(loaded, bytes)
      @waited = 0
      if is_whole { :loaded } else { :working }
    }
    (:load(_), :failed) => {
      if @has_spare and not @is_going_back() { @step = :load(0) }  // Its group may yet start.
      @spare = none
      :failed(:bad_image)
    }
    (:load(_), _) => @wait(patience_seconds)
    (:restart, :running(version)) if version == @target().version => {
      @step = :done
      @runs = version
      :restarted
    }
    (:restart, :running(_) | :failed) => :failed(:bad_start)
    (:restart, _) => @wait(@restart_seconds + patience_seconds)
    (:done | :lost, _) => panic("a finished job gives no orders")
  }
}

fn Job.wait(edit self, limit: Int) -> Progress {
  @waited += 1
  if @waited >= limit { :failed(:silence) } else { :working }
}

// Whether its spare can take more of the new image before its group starts.
pub fn Job.can_load_ahead(self) -> Bool {
  @has_spare and @step is :load(_) and not @has_failed_ahead
}

// A pause breaks a silence, since the unit isn't asked meanwhile.
pub fn Job.resume_ahead(edit self) { @waited = 0 }

// Takes in the reply to a block that was sent ahead. Any trouble ends the unit's loading ahead.
pub fn Job.hear_ahead(edit self, reply: Reply, block_size: Size) -> Trouble? {
  require @can_load_ahead(), not @is_going_back()
  claim @has_work() and @runs == old @runs
  claim if result is not none { not @can_load_ahead() }

  :failed(trouble) = @hear(reply, block_size) else return none
  @has_failed_ahead = true
  trouble
}

// Heads for the old software, from the beginning.
pub fn Job.turn_back(edit self) {
  claim @is_going_back() and @target() == @change.from

  @step = if @runs == @change.from.version { :done } else { @first_step_back() }
  @tries_back += 1
}

// Follows a failure on the way back with another try, unless that's hopeless or can't be afforded.
// `others` is the work of undoing every other unit of the groups underway.
pub fn Job.retry_or_give_up(edit self, trouble: Trouble, supply: Supply, others: Work) {
  require @is_going_back()
  claim (@step is :lost)
    == (old self).is_lost_by(trouble, supply, others.seconds, others.microjoules)
  claim @tries_back == old @tries_back + if @step is :lost { 0 } else { 1 }
  claim @rejections == (old self).rejections_after(trouble)

  if trouble is :bad_image | :bad_start { @rejections += 1 }
  is_hopeless =
    trouble is :cut_off or @rejections >= max_rejections or @tries_back >= max_tries_back

  next_try = @work_from(@first_step_back(), @change.from)
  is_affordable = @tries_back < sure_tries_back
    or supply.covers(others.plus(next_try).plus(Work { seconds: patience_seconds }))
  if is_affordable and not is_hopeless { @turn_back() } else { @step = :lost }
}

// Whether this failure is the unit's last, given what it would take to undo all the others.
pub spec fn Job.is_lost_by(
  self,
  trouble: Trouble,
  supply: Supply,
  seconds: Int,
  microjoules: Int,
) -> Bool {
  next_try = @cost_of(if @keeps_old { 0 } else { @change.from.bytes })
  has_room = is_enough(supply, 30 + seconds + next_try.seconds, microjoules + next_try.microjoules)
  trouble is :cut_off
    or @rejections_after(trouble) >= 5
    or @tries_back >= 120
    or (@tries_back >= 5 and not has_room)
}

spec fn Job.rejections_after(self, trouble: Trouble) -> Int {
  @rejections + if trouble is :bad_image | :bad_start { 1 } else { 0 }
}

fn Job.first_step_back(self) -> Step {
  if @keeps_old { :restart } else { :load(0) }
}

// Loading some bytes and then restarting, with a quarter more, rounded up.
spec fn Job.cost_of(self, bytes: Int) -> Cost {
  loading = if bytes > 0 { bytes.ceil_div(@top_speed) + 1 } else { 0 }
  Cost {
    seconds: (5 * (loading + @restart_seconds + 1) + 3) / 4,
    microjoules: (5 * (bytes * @joules_per_mb) + 3) / 4,
  }
}

spec fn Job.cost_left(self) -> Cost {
  claim result.microjoules >= 0 and result.seconds >= 0 and (result.seconds > 0) == @has_work()

  match @step {
    :load(sent) => @cost_of(@target().bytes - sent)
    :restart => @cost_of(0)
    :done | :lost => Cost { seconds: 0, microjoules: 0 }
  }
}

pub spec fn Job.install_cost(self) -> Cost {
  if @is_going_back() { Cost { seconds: 0, microjoules: 0 } } else { @cost_left() }
}

pub spec fn Job.undo_cost(self) -> Cost {
  if @is_going_back() { return @cost_left() }
  @cost_of(if @keeps_old { 0 } else { @change.from.bytes })
}

pub fn Job.estimate(self) -> Estimate {
  claim result.install.is_exactly(@install_cost()) and result.undo.is_exactly(@undo_cost())

  // A unit with no spare is never short of the time or the charge to be rewritten.
  claim if not @has_spare and not @is_going_back() {
    (result.undo.seconds - @restart_seconds) * @top_speed >= @change.from.bytes
      and result.undo.microjoules >= @change.from.bytes * @joules_per_mb
  }

  if @is_going_back() { return Estimate { undo: @work_from(@step, @change.from) } }
  Estimate {
    install: @work_from(@step, @change.to),
    undo: @work_from(@first_step_back(), @change.from),
  }
}

// The work that's left if the unit has its lines to itself, and a quarter more for lost orders.
//
// Adding these up over all jobs is safe, however they share lines and wait for gateways. In every
// second some unit is restarting or loading at its top speed, or else some line is full, and each
// of those takes at least a second off the sum.
fn Job.work_from(self, step: Step, image: Image) -> Work {
  // It takes one more second to hear that a restart has ended.
  var seconds: Int = @restart_seconds + 1, microjoules = 0
  match step {
    :done | :lost => return Work {}
    :restart => {}
    :load(sent) => {
      // On a shared line, the last block can fall in a second of its own.
      seconds += (image.bytes - sent).ceil_div(@top_speed) + 1
      microjoules = (image.bytes - sent) * @joules_per_mb
    }
  }

  Work { seconds: with_margin(seconds), microjoules: with_margin(microjoules) }
}

fn with_margin(amount: Int) -> Int { amount + amount.ceil_div(4) }
