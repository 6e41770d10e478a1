// Drives the car through the Link. Each order is sent by a task of its own.
import tasks
import ./car { UnitId }
import ./input { Version }
import ./link { Link, Order, Reply }
import ./report
import ./update { Update }
import ./verdict { Findings }

const roll_call_tries = 3

// Runs the update to its end, and prints its news as it goes. A cancel doesn't end it at once:
// it first puts the unfinished groups back.
pub fn drive(take update: Update) {
  loop {
    gauges = Link.gauges()
    if gauges.is_flat { return print_news(gauges.second, ["the battery is flat"]) }

    if tasks.is_canceled() { update.stop() }
    planned = update.plan_second(gauges.supply)
    print_news(gauges.second, update.take_news())
    orders = planned else return

    replies =
      tasks.uncanceled(forever, () => tasks.map(orders, order => send(gauges.second, order)))
    Link.next_second()
    update.hear(orders, replies)
    print_news(gauges.second + 1, update.take_news())
  }
}

fn print_news(second: Int, news: [Text]) {
  for line in news { Console.print("{report.clock_text(second)}  {line}") }
}

// Asks every unit what it runs.
pub fn inspect(unit_count: Size) -> Findings {
  gauges = Link.gauges()
  versions = tasks.uncanceled(forever, () => {
    tasks.map_index(unit_count, unit => ask_version(gauges.second, unit))
  })

  Findings { versions, has_charge_to_start: gauges.supply.microjoules >= 0 and not gauges.is_flat }
}

fn ask_version(second: Int, unit: UnitId) -> Version? {
  for _ in 0..roll_call_tries {
    if send(second, Order { unit, command: :report }) is :running(version) { return version }
  }

  none
}

fn send(second: Int, order: Order) -> Reply {
  match Link.send(second, order) {
    :ok(reply) | :cut_short(:ok(reply)) => reply
    :timed_out | :canceled | :malformed => :no_answer
  }
}
