// Changes the units of one group together: if any of them fails, they all go back.
import ./car { Car, UnitId }
import ./input { Name }
import ./job { Job, Progress, Trouble }
import ./link { Reply }
import ./release { Group }
import ./report
import ./schedule { Entry, Estimate, Stage }
import ./supply { Supply, Work }
import ./traffic { Activity, Traffic }

// A reply, and the size of the block that it answers, if any.
pub data Answer { reply: Reply, block_size: Size = 0 }

pub type Rollout {
  pub readonly group: ProofOnly<Group>,
  pub readonly name: Name,
  pub readonly jobs: List<Job>,
  pub readonly is_going_back: Bool = false,
  held: Set<UnitId> = Set(),  // gateways whose present wait has been reported
}
  // All its units head the same way, and a group that has turned back never turns again.
  claim every job in @jobs { job.is_going_back() == @is_going_back }
  claim every method { @is_going_back or not old @is_going_back }

  // It has a job for each of the group's changes.
  claim @group.has_no_repeats() and @jobs.size == @group.changes.size
  claim every i, job in @jobs { job.change == @group.changes[i] }
  claim every method { @group == old @group }
  claim every method {
    every i, job in @jobs { job.has_spare == (old @jobs)[i].has_spare }
  }

pub fn Rollout.new(vehicle: Car, group: Group) -> Rollout {
  proved require group.has_no_repeats()
  claim result.group == group and not result.is_going_back
  claim every job in result.jobs { job.runs is not none and not job.has_begun }
  claim result.knows_spares_of(vehicle)

  // With `map`, the claims above can't be proved. `Job.new` may panic, and the prover won't assume
  // that a closure which calls it returns.
  var jobs = List<Job>()
  for change in group.changes { jobs.push(Job.new(vehicle, change)) }
  Rollout { group: proof_only(group), name: group.name, jobs }
}

pub spec fn Rollout.knows_spares_of(self, vehicle: Car) -> Bool {
  every job in @jobs {
    vehicle.units.get(job.unit) is some(unit) and unit.has_spare == job.has_spare
  }
}

pub spec fn Rollout.is_tracked_by(self, activities: [Activity]) -> Bool {
  every job in @jobs { job.is_tracked_by(activities) }
}

// Whether each of the group's units that has answered is one that's being worked on.
pub spec fn only_busy_answer(
  group: Group,
  answers: Map<UnitId, Answer>,
  activities: [Activity],
) -> Bool {
  every unit, activity in activities {
    if group.has_unit(unit) and answers.has(unit) { activity.is_busy }
  }
}

// Whether every unit outside the group is left as it was.
pub spec fn only_changes(group: Group, before: [Activity], after: [Activity]) -> Bool {
  after.size == before.size
    and every unit, activity in before { group.has_unit(unit) or after[unit] == activity }
}

// An install does what's cheapest to undo first: it loads the spares, then rewrites the units that
// have none, and only then switches to the spares. A rewritten unit restarts without waiting for
// the rest, which may be behind it. The rounds are taken in this order.
type Round = loading_spares | rewriting | switching_to_spares

fn round_of(job: Job) -> Round {
  if not job.has_spare { return :rewriting }
  if job.step is :load(_) { :loading_spares } else { :switching_to_spares }
}

// Begins every step whose turn has come and whose way is clear.
pub fn Rollout.begin_steps(edit self, edit traffic: Traffic, edit news: List<Text>) {
  proved require @is_tracked_by(traffic.activities)
  claim @is_tracked_by(traffic.activities)
  claim only_changes(@group, (old traffic).activities, traffic.activities)
  claim every entry: Entry {
    if (old self).is_described_by(entry) { @is_described_by(entry) }
  }

  rounds = @jobs.filter_map(job => if job.has_work() { round_of(job) } else { none })
  round = rounds.min_by(it => Int(it))
  for edit job in @jobs {
    invariant every other in @jobs { other.is_tracked_by(traffic.activities) }
    invariant only_changes(@group, (old traffic).activities, traffic.activities)

    if not job.has_work() or traffic.activities[job.unit].is_busy { continue }
    if not @is_going_back and round != round_of(job) { continue }

    if traffic.begin(job.unit, job.activity()) {
      job.begin_step()
      @held.swap_remove(job.unit)
      news.push("{job.name}: {doing(job)} {target_text(job)}")
    } else if traffic.is_reachable(job.unit) and @held.add(job.unit) {
      news.push("{job.name}: held steady for the units behind it")
    }
  }
}

fn doing(job: Job) -> Str {
  if job.step is :restart { return "restarting into" }
  if job.has_spare { "loading its spare with" } else { "being rewritten with" }
}

fn target_text(job: Job) -> Text {
  image = job.target()
  if job.step is :load(sent) and sent > 0 {
    return "{image.version}, from {report.percent_text(sent, image.bytes)}"
  }

  image.version
}

// Takes in one second's answers, and adds each finished restart and each failure to `outcomes`.
pub fn Rollout.hear(
  edit self,
  answers: Map<UnitId, Answer>,
  edit traffic: Traffic,
  edit outcomes: Map<UnitId, Progress>,
) {
  proved require @is_tracked_by(traffic.activities)
  proved require only_busy_answer(@group, answers, traffic.activities)
  claim @is_tracked_by(traffic.activities)
  claim only_changes(@group, (old traffic).activities, traffic.activities)

  for at, edit job in @jobs {
    invariant every other in @jobs { other.is_tracked_by(traffic.activities) }
    invariant every i in at..@jobs.size {
      if answers.has(@jobs[i].unit) { traffic.activities[@jobs[i].unit].is_busy }
    }

    answer = answers.get(job.unit) else continue
    progress = job.hear(answer.reply, answer.block_size)
    if progress is :loaded { traffic.end(job.unit) }
    if progress is :restarted { traffic.heard_running(job.unit) }
    if progress is :restarted | :failed(_) { outcomes[job.unit] = progress }
  }
}

// Begins or resumes loading the spares of a group that hasn't started.
pub fn Rollout.resume_ahead(edit self, edit news: List<Text>) {
  claim is_undisturbed(old self, self)
  claim every entry: Entry {
    if (old self).is_described_by(entry) { @is_described_by(entry) }
  }

  for edit job in @jobs {
    if not job.can_load_ahead() { continue }
    job.resume_ahead()
    news.push("{job.name}: loading ahead with {target_text(job)}")
  }
}

// Takes in one second's answers to loading ahead. A failure doesn't turn the group back.
pub fn Rollout.hear_ahead(edit self, answers: Map<UnitId, Answer>, edit news: List<Text>) {
  require not @is_going_back
  claim is_undisturbed(old self, self)

  for edit job in @jobs {
    answer = answers.get(job.unit) else continue
    trouble = job.hear_ahead(answer.reply, answer.block_size) else continue
    news.push("{job.name}: {trouble.message}")
  }
}

// Whether the group heads the same way, and none of its jobs has begun, ended or stopped its unit.
spec fn is_undisturbed(before: Rollout, after: Rollout) -> Bool {
  after.is_going_back == before.is_going_back
    and after.jobs.size == before.jobs.size
    and every i, job in after.jobs {
      job.has_begun == before.jobs[i].has_begun
        and job.has_work() == before.jobs[i].has_work()
        and job.runs == before.jobs[i].runs
    }
}

// A unit behind a lost gateway fails without being asked.
fn outcome_of(job: Job, outcomes: Map<UnitId, Progress>, traffic: Traffic) -> Progress {
  if job.has_work() and traffic.is_cut_off(job.unit) { return :failed(:cut_off) }
  outcomes.get(job.unit) else :working
}

pub fn Rollout.has_outcome(self, outcomes: Map<UnitId, Progress>, traffic: Traffic) -> Bool {
  @jobs.any(job => outcome_of(job, outcomes, traffic) is not :working)
}

// Reports one second's outcomes, and acts on its failures. `others` is the work of undoing the
// other groups underway.
pub fn Rollout.respond(
  edit self,
  outcomes: Map<UnitId, Progress>,
  supply: Supply,
  others: Work,
  edit traffic: Traffic,
  edit news: List<Text>,
) {
  proved require @is_tracked_by(traffic.activities)
  claim @is_tracked_by(traffic.activities)
  claim only_changes(@group, (old traffic).activities, traffic.activities)

  var reason: Text? = none
  for at in 0..@jobs.size {
    job = @jobs[at]
    match outcome_of(job, outcomes, traffic) {
      :working | :loaded => {}
      :restarted => news.push("{job.name}: running {job.target().version}")
      :failed(trouble) => {
        news.push("{job.name}: {trouble.message}")
        if @is_going_back {
          @retry_or_give_up(at, trouble, supply, others, edit traffic, edit news)
        } else {
          reason = "{job.name} failed"  // Turning back, below, ends its step.
        }
      }
    }
  }

  if reason is some(why) { @turn_back(why, edit traffic, edit news) }
}

fn Rollout.retry_or_give_up(
  edit self,
  at: Size,
  trouble: Trouble,
  supply: Supply,
  others: Work,
  edit traffic: Traffic,
  edit news: List<Text>,
) {
  require at < @jobs.size, @is_going_back
  proved require @is_tracked_by(traffic.activities)
  claim @is_tracked_by(traffic.activities)
  claim only_changes(@group, (old traffic).activities, traffic.activities)

  // The try is weighed along with all the other groups, and the rest of this one.
  spec rest = (old @jobs).without(at)
  claim (@jobs[at].step is :lost) == (old @jobs)[at].is_lost_by(
    trouble,
    supply,
    others.seconds + rest.sum(other => other.undo_cost().seconds),
    others.microjoules + rest.sum(other => other.undo_cost().microjoules),
  )

  partners = @estimate().undo.minus(@jobs[at].estimate().undo)
  edit job = @jobs[at]
  traffic.end(job.unit)
  job.retry_or_give_up(trouble, supply, others.plus(partners))
  if job.step is :lost {
    traffic.give_up(job.unit)
    news.push("{job.name}: can't be brought back")
  }
}

pub fn Rollout.turn_back(edit self, why: Str, edit traffic: Traffic, edit news: List<Text>) {
  require not @is_going_back
  proved require @is_tracked_by(traffic.activities)
  claim @is_going_back and @is_tracked_by(traffic.activities)
  claim only_changes(@group, (old traffic).activities, traffic.activities)

  news.push("group {@name}: going back, because {why}")
  @is_going_back = true
  for edit job in @jobs {
    traffic.end(job.unit)
    job.turn_back()
  }
}

pub fn Rollout.estimate(self) -> Estimate {
  claim @is_estimated_by(result)
  claim @is_going_back or (result.install.seconds > 0) == @jobs.any(job => job.has_work())

  var sum = Estimate {}
  for job in @jobs { sum = sum.plus(job.estimate()) }
  sum
}

spec fn Rollout.is_estimated_by(self, estimate: Estimate) -> Bool {
  estimate.install.seconds == @jobs.sum(job => job.install_cost().seconds)
    and estimate.install.microjoules == @jobs.sum(job => job.install_cost().microjoules)
    and estimate.undo.seconds == @jobs.sum(job => job.undo_cost().seconds)
    and estimate.undo.microjoules == @jobs.sum(job => job.undo_cost().microjoules)
}

// Whether an entry in the schedule has the work that the group has left, and the way that it heads.
pub spec fn Rollout.is_described_by(self, entry: Entry) -> Bool {
  has_work = @jobs.any(job => job.has_work())
  @is_estimated_by(entry.estimate) and match entry.stage {
    :waiting | :installing => has_work and not @is_going_back
    :going_back => has_work and @is_going_back
    :finished => not has_work
  }
}

// The group's entry in the schedule, once it has started.
pub fn Rollout.entry(self) -> Entry {
  claim @is_described_by(result) and result.stage is not :waiting

  Entry { stage: @stage(), estimate: @estimate() }
}

// Where the group stands, once it has started.
pub fn Rollout.stage(self) -> Stage {
  if not @jobs.any(job => job.has_work()) { return :finished }
  if @is_going_back { :going_back } else { :installing }
}

pub fn Rollout.has_lost_a_unit(self) -> Bool { @jobs.any(job => job.step is :lost) }

// Whether all its units run their new versions, or all but the lost ones run their old.
pub spec fn Rollout.is_whole(self) -> Bool {
  @jobs.all(job => job.runs == job.change.to.version)
    or @jobs.all(job => job.runs == job.change.from.version or job.step is :lost)
}

// How a finished group ended.
pub fn Rollout.ending(self) -> Str {
  proved require @stage() is :finished
  claim if result == "installed" {
    every job in @jobs { job.runs == job.change.to.version }
  }

  claim if result == "put back" {
    every job in @jobs { job.runs == job.change.from.version }
  }

  if @has_lost_a_unit() { return "couldn't be put back" }
  if @is_going_back { "put back" } else { "installed" }
}
