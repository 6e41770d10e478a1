// Holds gateways steady while the units behind them are worked on.
import ./car { Route, UnitId }

// A busy unit needs its gateways. A unit that's down passes nothing on to the lines behind it.
pub table Activity | is_busy: Bool | is_down: Bool {
  idle             | false         | false
  loading_spare    | true          | false
  rewriting        | true          | true
  restarting       | true          | true
  halted           | false         | true
  lost             | false         | true
}

pub type Traffic { pub readonly routes: List<Route>, pub readonly activities: List<Activity> }
  claim @activities.size == @routes.size
  claim every unit, route in @routes { is_route_to(unit, route, @routes.size) }

  // A gateway is never restarting or erased during a transfer through it.
  claim every unit, route in @routes {
    if @activities[unit] is :loading_spare | :rewriting | :restarting {
      every gateway in route.gateways { @activities[gateway] is :idle | :loading_spare }
    }
  }

  claim every method { @routes == old @routes }

fn is_route_to(unit: UnitId, route: Route, unit_count: Size) -> Bool {
  route.gateways.all(gateway => gateway < unit_count and gateway != unit)
}

pub fn Traffic.new(routes: [Route]) -> Traffic {
  require every unit, route in routes { is_route_to(unit, route, routes.size) }
  claim result.routes == routes

  Traffic { routes: copy routes, activities: List.filled(routes.size, Activity.idle) }
}

pub fn Traffic.is_reachable(self, unit: UnitId) -> Bool {
  @routes[unit].gateways.all(gateway => not @activities[gateway].is_down)
}

pub fn Traffic.is_cut_off(self, unit: UnitId) -> Bool {
  @routes[unit].gateways.any(gateway => @activities[gateway] is :lost)
}

// Whether a unit has to stay up for the sake of one behind it.
pub fn Traffic.is_held(self, gateway: UnitId) -> Bool {
  any unit, route in @routes { @activities[unit].is_busy and route.gateways.has(gateway) }
}

// Returns false if the unit has to wait, for a gateway before it or for a unit behind it.
pub fn Traffic.begin(edit self, unit: UnitId, activity: Activity) -> Bool {
  if not @is_reachable(unit) or (activity.is_down and @is_held(unit)) { return false }
  @activities[unit] = activity
  true
}

// Lets go of a unit's gateways. If it was down, it counts as down until it's heard running.
pub fn Traffic.end(edit self, unit: UnitId) {
  match @activities[unit] {
    :loading_spare => @activities[unit] = :idle
    :rewriting | :restarting => @activities[unit] = :halted
    :idle | :halted | :lost => {}
  }
}

// Nothing more will be tried on this unit, so if it's down, it's down for good.
pub fn Traffic.give_up(edit self, unit: UnitId) {
  if @activities[unit].is_down { @activities[unit] = :lost }
}

pub fn Traffic.heard_running(edit self, unit: UnitId) { @activities[unit] = :idle }
