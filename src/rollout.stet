// Changes the units of one group together: if any of them fails, they all go back.
import ./car { Car, UnitId }
import ./input { Name }
import ./job { Job, Progress }
import ./link { Reply }
import ./release { Group }
import ./schedule { Estimate, Stage }
import ./traffic { Traffic }

// A reply, and the size of the block that it answers, if any.
pub data Answer { reply: Reply, block_size: Size = 0 }

pub type Rollout {
  pub readonly name: Name,
  pub readonly jobs: List<Job>,
  is_going_back: Bool = false,
  held: Set<UnitId> = Set(),  // gateways whose present wait has been reported
}

pub fn Rollout.new(vehicle: Car, group: Group) -> Rollout {
  Rollout { name: group.name, jobs: group.changes.map(change => Job.new(vehicle, change)) }
}

// An install does what's cheapest to undo first: it loads the spares, then rewrites the units that
// have none, and only then switches to the spares. A rewritten unit restarts without waiting for
// the rest, which may be behind it.
fn round_of(job: Job) -> Int {
  if not job.has_spare { 2 } else if job.step is :load(_) { 1 } else { 3 }
}

// Begins every step whose turn has come and whose way is clear.
pub fn Rollout.begin_steps(edit self, edit traffic: Traffic, edit news: List<Text>) {
  round = @jobs.filter_map(job => if job.has_work() { round_of(job) } else { none }).min()
  for edit job in @jobs {
    if not job.has_work() or traffic.activities[job.unit].is_busy { continue }
    if not @is_going_back and round != round_of(job) { continue }

    if traffic.begin(job.unit, job.activity()) {
      job.begin_step()
      @held.swap_remove(job.unit)
      news.push("{job.name}: {doing(job)} {job.target().version}")
    } else if traffic.is_reachable(job.unit) and @held.add(job.unit) {
      news.push("{job.name}: held steady for the units behind it")
    }
  }
}

fn doing(job: Job) -> Str {
  if job.step is :restart { return "restarting into" }
  if job.has_spare { "loading its spare with" } else { "being rewritten with" }
}

// Takes in one second's answers, which are keyed by unit.
pub fn Rollout.hear(
  edit self,
  answers: Map<UnitId, Answer>,
  edit traffic: Traffic,
  edit news: List<Text>,
) {
  var reason: Text? = none
  for edit job in @jobs {
    progress: Progress = if answers.get(job.unit) is some(answer) {
      job.hear(answer.reply, answer.block_size)
    } else if job.has_work() and traffic.is_cut_off(job.unit) {
      :failed(:cut_off)
    } else {
      :working
    }

    match progress {
      :working => {}
      :loaded => traffic.end(job.unit)
      :restarted => {
        traffic.heard_running(job.unit)
        news.push("{job.name}: running {job.target().version}")
      }
      :failed(trouble) => {
        traffic.end(job.unit)
        news.push("{job.name}: {trouble.message}")
        if @is_going_back { job.retry_or_give_up(trouble) } else { reason = "{job.name} failed" }
        if job.step is :lost {
          traffic.give_up(job.unit)
          news.push("{job.name}: can't be brought back")
        }
      }
    }
  }

  if reason is some(why) { @turn_back(why, edit traffic, edit news) }
}

pub fn Rollout.turn_back(edit self, why: Str, edit traffic: Traffic, edit news: List<Text>) {
  require not @is_going_back

  news.push("group {@name}: going back, because {why}")
  @is_going_back = true
  for edit job in @jobs {
    traffic.end(job.unit)
    job.turn_back()
  }
}

pub fn Rollout.estimate(self) -> Estimate {
  var sum = Estimate {}
  for job in @jobs { sum = sum.plus(job.estimate()) }
  sum
}

// Where the group stands, once it has started.
pub fn Rollout.stage(self) -> Stage {
  if not @jobs.any(job => job.has_work()) { return :finished }
  if @is_going_back { :going_back } else { :installing }
}

pub fn Rollout.has_lost_a_unit(self) -> Bool { @jobs.any(job => job.step is :lost) }

// How a finished group ended.
pub fn Rollout.ending(self) -> Str {
  if @has_lost_a_unit() { return "couldn't be put back" }
  if @is_going_back { "put back" } else { "installed" }
}
