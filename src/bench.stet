// Connects the worker to the simulated car.
import tasks
import ./link { Gauges, Link, Order }
import ./simulator { Simulator }

pub shared port SimulatedCar = Simulator { gauges, carry_out, next_second }

// `pace` is how long one second of the car's time really takes. It changes nothing else, since the
// car's clock only moves at `next_second`.
pub data Bench { pace: Duration = 0s }

pub Bench is Link {
  fn gauges(self) -> Gauges { SimulatedCar.gauges() }

  // An order lasts for the whole of its second.
  fn send(self, second: Int, order: Order) -> Link.send {
    reply = SimulatedCar.carry_out(second, order)
    if @pace > 0s { _ = tasks.sleep(@pace) }
    :ok(reply)
  }

  fn next_second(self) { SimulatedCar.next_second() }
}
