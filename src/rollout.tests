import ./samples { id_of, sample_car, sample_groups }

// Runs a group of the sample to its end, and returns the news. Every step takes a second, and the
// unit named `failing` doesn't start on its new software.
fn story_of(group: Size, failing: Str = "") -> List<Text> {
  var rollout = Rollout.new(sample_car(), sample_groups()[group])
  var traffic = Traffic.new(sample_car().routes), news = List<Text>()
  while rollout.stage().is_underway {
    rollout.begin_steps(edit traffic, edit news)
    var answers = Map<UnitId, Answer>()
    for job in rollout.jobs {
      if not traffic.activities[job.unit].is_busy { continue }
      answers[job.unit] = match job.step {
        :load(_) => Answer { reply: :stored, block_size: job.target().bytes }
        _ if job.name == failing and not rollout.is_going_back => Answer { reply: :failed }
        else => Answer { reply: :running(job.target().version) }
      }
    }

    var outcomes = Map<UnitId, Progress>()
    rollout.hear(answers, edit traffic, edit outcomes)
    supply = Supply { seconds: 0, microjoules: 0, watts: 0 }
    rollout.respond(outcomes, supply, Work {}, edit traffic, edit news)
  }

  news.filter(line => not line.contains(": running")) + [copy rollout.ending()]
}

test "spares are loaded first and switched to last" {
  expect story_of(0) == [
    "motor: loading its spare with 6.0",
    "brakes: being rewritten with 2.1",
    "steering: being rewritten with 7.4",
    "brakes: restarting into 2.1",
    "steering: restarting into 7.4",
    "motor: restarting into 6.0",
    "installed",
  ]
}

test "one failure puts back every unit that was touched" {
  expect story_of(0, "brakes")[5..] == [
    "brakes: didn't start",
    "group driving: going back, because brakes failed",
    "brakes: being rewritten with 2.0",
    "steering: being rewritten with 7.3",
    "brakes: restarting into 2.0",
    "steering: restarting into 7.3",
    "put back",
  ]
}

test "a gateway and a unit behind it take turns" {
  expect story_of(2) == [
    "door: being rewritten with 1.5",
    "door: restarting into 1.5",
    "mirror: being rewritten with 1.1",
    "mirror: restarting into 1.1",
    "installed",
  ]
}

test "a gateway's wait is reported once" {
  var rollout = Rollout.new(sample_car(), sample_groups()[2])
  var traffic = Traffic.new(sample_car().routes), news = List<Text>()
  expect traffic.begin(id_of("mirror"), :rewriting)
  for _ in 0..3 { rollout.begin_steps(edit traffic, edit news) }
  expect news == ["door: held steady for the units behind it"]
}
