// Drives the car through the Link. Each order is sent by a task of its own.
import tasks
import ./input { Version }
import ./link { Gauges, Link, Order, Reply }
import ./patience { patience_seconds }
import ./report
import ./supply { Work }
import ./update { Update }
import ./verdict { Findings }

// Runs the update to its end, and prints its news as it goes. A cancel doesn't end it at once:
// it first puts the unfinished groups back. Returns the update as it ended.
pub fn drive(take update: Update) -> Update {
  // It plans by the latest gauges, sends just what was planned, and passes on what came back.
  claim before Update.plan_second(_, supply, charge) {
    last Link.gauges returned seen and seen.supply == supply and seen.charge == charge
  }

  claim before send_all(_, sent) {
    last Update.plan_second returned plan and plan is some(given) and given == sent
  }

  claim before Update.hear(_, given, heard, _) {
    last send_all(_, sent) returned answered and sent == given and answered == heard
  }

  claim never uses Link.send except [send_all]

  // Each second has a reading and a plan of its own, and its orders are only sent once.
  claim before Update.plan_second {
    after Link.next_second returned _ { Link.gauges called }
  }

  claim before send_all {
    after send_all returned _ { Link.next_second called }
  }

  claim before send_all {
    after Link.next_second returned _ { Update.plan_second called }
  }

  // Another try is judged by what's left after the second in which the last one failed.
  claim before Update.hear(_, _, _, supply) {
    last Link.gauges returned seen and seen.supply == supply
  }

  claim before Update.hear {
    after Link.next_second returned _ { Link.gauges called }
  }

  // It only ends when the plan does, or at a flat battery.
  claim last Update.plan_second returned none or (last Link.gauges returned seen and seen.is_flat())

  loop {
    gauges = Link.gauges()
    if gauges.is_flat() {
      print_news(gauges.second, ["the battery is flat"])
      return update
    }

    if tasks.is_canceled() { update.stop() }
    planned = update.plan_second(gauges.supply, gauges.charge)
    print_news(gauges.second, update.take_news())
    orders = planned else return update

    replies = send_all(gauges.second, orders)
    Link.next_second()
    update.hear(orders, replies, Link.gauges().supply)
    print_news(gauges.second + 1, update.take_news())
  }
}

fn print_news(second: Int, news: [Text]) {
  for line in news { Console.print("{report.clock_text(second)}  {line}") }
}

// Asks every unit what it runs. It's as patient with a silent one as during the update, if there's
// the charge to wait.
pub fn inspect(unit_count: Size) -> Findings {
  // It only asks, and changes nothing.
  claim before send_all(_, sent) {
    every order in sent { order.command is :report }
  }

  claim never uses Link.send except [send_all]

  // It never keeps the car awake on the charge that's needed to start it.
  claim before Link.next_second {
    last Link.gauges returned seen and seen.supply.microjoules >= seen.supply.watts * 1_000_000
  }

  // Nor until the battery is flat, which starts no car, however little it needs.
  claim before Link.next_second {
    last Link.gauges returned seen and seen.charge > seen.supply.watts * 1_000_000
  }

  // That reading is always of this second.
  claim before Link.next_second {
    after Link.next_second returned _ { Link.gauges called }
  }

  // Whether the car can start, and whether it's late, are read from the gauges, after the last
  // wait.
  claim last Link.gauges returned seen
    and result.has_charge_to_start == (seen.supply.microjoules >= 0 and not seen.is_flat())
    and result.seconds_left == seen.supply.seconds
    and result.charge == seen.charge
  claim after Link.next_second returned _ { Link.gauges called }

  var versions: List<Version?> = List.filled(unit_count, none)
  var questions = List.filled_by(unit_count, unit => Order { unit, command: :report })
  for _ in 0..patience_seconds {
    now = Link.gauges()
    for i, reply in send_all(now.second, questions) {
      if reply is :running(version) { versions[questions[i].unit] = version }
    }

    questions.retain(question => versions[question.unit] is none)
    if questions.is_empty() or not can_wait_a_second(now) { break }
    Link.next_second()
  }

  gauges = Link.gauges()
  Findings {
    versions,
    charge: gauges.charge,
    has_charge_to_start: gauges.supply.microjoules >= 0 and not gauges.is_flat(),
    seconds_left: gauges.supply.seconds,
  }
}

// Whether the car could still start after one more second awake.
fn can_wait_a_second(gauges: Gauges) -> Bool {
  wait = Work { seconds: 1 }
  gauges.supply.has_charge_for(wait) and not gauges.supply.would_flatten(wait, gauges.charge)
}

// A cancel mustn't reach these tasks, since it takes orders to put a group back.
fn send_all(second: Int, orders: [Order]) -> List<Reply> {
  tasks.uncanceled(forever, () => tasks.map(orders, order => send(second, order)))
}

fn send(second: Int, order: Order) -> Reply {
  match Link.send(second, order) {
    :ok(reply) | :cut_short(:ok(reply)) => reply
    :timed_out | :canceled | :malformed => :no_answer
  }
}
