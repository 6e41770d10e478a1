// Drives the car through the Link. Each order is sent by a task of its own.
import tasks
import ./car { UnitId }
import ./input { Version }
import ./link { Link, Order, Reply }
import ./verdict { Findings }

const roll_call_tries = 3

// Asks every unit what it runs.
pub fn inspect(unit_count: Size) -> Findings {
  gauges = Link.gauges()
  Findings {
    versions: tasks.map_index(unit_count, unit => ask_version(gauges.second, unit)),
    has_charge_to_start: gauges.supply.microjoules >= 0 and not gauges.is_flat,
  }
}

fn ask_version(second: Int, unit: UnitId) -> Version? {
  for _ in 0..roll_call_tries {
    if send(second, Order { unit, command: :report }) is :running(version) { return version }
  }

  none
}

fn send(second: Int, order: Order) -> Reply {
  match Link.send(second, order) {
    :ok(reply) | :cut_short(:ok(reply)) => reply
    :timed_out | :canceled | :malformed => :no_answer
  }
}
