// Takes one unit to its new software, or back to its old: load an image, and then restart into it.
import ./car { Car, UnitId }
import ./input { JoulesPerMegabyte, Name, PositiveSeconds, Rate, Version }
import ./link { Block, Reply }
import ./release { Change, Image }
import ./schedule { Estimate }
import ./supply { Work }
import ./traffic { Activity }

// How many seconds a unit may leave its orders unanswered before its step has failed.
pub const patience = 30

// How many times a job tries to bring its unit back. An install is only tried once.
const max_tries_back = 5

pub type Step = load(sent: Size) | restart | done | lost

pub table Trouble | message: Str {
  bad_image       | "rejected the image"
  bad_start       | "didn't start"
  silence         | "stopped answering"
  cut_off         | "is cut off by a lost gateway"
}

pub type Progress = working | loaded | restarted | failed(Trouble)

pub type Job {
  pub readonly unit: UnitId,
  pub readonly name: Name,
  pub readonly has_spare: Bool,
  pub readonly step: Step,
  change: Change,
  top_speed: Rate,
  joules_per_mb: JoulesPerMegabyte,
  restart_seconds: PositiveSeconds,
  runs: Version?,   // what the unit was found or last heard running, unless it may have stopped
  keeps_old: Bool,  // whether its old software is safe in one of two copies
  tries_back: Int = 0,
  waited: Int = 0,  // seconds since the step last got any further
}

pub fn Job.new(vehicle: Car, change: Change) -> Job {
  unit = vehicle.units[change.unit]
  Job {
    unit: change.unit,
    name: unit.name,
    has_spare: unit.has_spare,
    step: if unit.version == change.to.version { :done } else { :load(0) },
    change,
    top_speed: vehicle.top_speed(change.unit),
    joules_per_mb: unit.joules_per_mb,
    restart_seconds: unit.restart_seconds,
    runs: unit.version,
    keeps_old: unit.has_spare and unit.version == change.from.version,
  }
}

pub fn Job.target(self) -> read Image {
  if @tries_back > 0 { @change.from } else { @change.to }
}

pub fn Job.has_work(self) -> Bool { @step is :load(_) | :restart }

// What the current step does to the unit.
pub fn Job.activity(self) -> Activity {
  match @step {
    :load(_) => if @has_spare { :loading_spare } else { :rewriting }
    :restart => :restarting
    :done | :lost => panic("a finished job has no step")
  }
}

// Call this before a step's first order, since an order can take effect without being answered.
pub fn Job.begin_step(edit self) {
  if @activity().is_down { @runs = none }
  @waited = 0
}

// The largest block that the job can use now. A unit that isn't answering is only probed, so that
// it doesn't take the lines from the others.
pub fn Job.largest_block(self) -> Block {
  :load(sent) = @step else panic("only a job that's loading has blocks")
  size = if @waited > 0 { 1 } else { min(@target().bytes - sent, @top_speed) }
  Block { image: @target(), at: sent, size }
}

// Takes in the reply to this second's order. `block_size` is 0 for an order to restart.
pub fn Job.hear(edit self, reply: Reply, block_size: Size) -> Progress {
  match (@step, reply) {
    (:load(sent), :stored) => {
      is_whole = sent + block_size == @target().bytes
      @step = if is_whole { :restart } else { :load(sent + block_size) }
      @waited = 0
      if is_whole and @has_spare and @tries_back > 0 { @keeps_old = true }
      if is_whole { :loaded } else { :working }
    }
    (:load(_), :failed) => :failed(:bad_image)
    (:load(_), _) => @wait(patience)
    (:restart, :running(version)) if version == @target().version => {
      @step = :done
      @runs = version
      :restarted
    }
    (:restart, :running(_) | :failed) => :failed(:bad_start)
    (:restart, _) => @wait(@restart_seconds + patience)
    (:done | :lost, _) => panic("a finished job gives no orders")
  }
}

fn Job.wait(edit self, limit: Int) -> Progress {
  @waited += 1
  if @waited >= limit { :failed(:silence) } else { :working }
}

// Heads for the old software, from the beginning.
pub fn Job.turn_back(edit self) {
  @tries_back += 1
  @step = if @runs == @change.from.version { :done } else { @first_step_back() }
}

// Follows a failure on the way back with another try, unless that's hopeless.
pub fn Job.retry_or_give_up(edit self, trouble: Trouble) {
  if trouble is :cut_off or @tries_back == max_tries_back { @step = :lost } else { @turn_back() }
}

fn Job.first_step_back(self) -> Step {
  if @keeps_old { :restart } else { :load(0) }
}

pub fn Job.estimate(self) -> Estimate {
  if @tries_back > 0 { return Estimate { undo: @work_from(@step, @change.from) } }
  Estimate {
    install: @work_from(@step, @change.to),
    undo: @work_from(@first_step_back(), @change.from),
  }
}

// The work that's left if the unit has its lines to itself, and a quarter more for lost orders.
//
// Adding these up over all jobs is safe, however they share lines and wait for gateways. In every
// second some unit is restarting or loading at its top speed, or else some line is full, and each
// of those takes at least a second off the sum.
fn Job.work_from(self, step: Step, image: Image) -> Work {
  // It takes one more second to hear that a restart has ended.
  var seconds: Int = @restart_seconds + 1, microjoules = 0
  match step {
    :done | :lost => return Work {}
    :restart => {}
    :load(sent) => {
      // On a shared line, the last block can fall in a second of its own.
      seconds += (image.bytes - sent).ceil_div(@top_speed) + 1
      microjoules = (image.bytes - sent) * @joules_per_mb
    }
  }

  Work { seconds: with_margin(seconds), microjoules: with_margin(microjoules) }
}

fn with_margin(amount: Int) -> Int { amount + amount.ceil_div(4) }
