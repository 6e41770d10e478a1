import ./samples { id_of, sample_car }

fn quiet_car() -> Traffic { Traffic.new(sample_car().routes) }

test "a gateway waits for a transfer through it, however far behind" {
  var traffic = quiet_car()
  gateway = id_of(each("door", "central"))
  step = each(Activity.restarting, Activity.rewriting)
  expect traffic.begin(id_of("mirror"), :rewriting)
  expect not traffic.begin(gateway, step)

  traffic.end(id_of("mirror"))
  expect traffic.begin(gateway, step)
}

test "a gateway loads its spare while it carries transfers" {
  var traffic = quiet_car()
  expect traffic.begin(id_of("brakes"), :rewriting)
  expect traffic.begin(id_of("central"), :loading_spare)
  expect traffic.begin(id_of("motor"), :loading_spare)
}

test "nothing begins behind a gateway until it's heard running again" {
  var traffic = quiet_car()
  expect traffic.begin(id_of("door"), :rewriting)
  expect traffic.begin(id_of("lights"), :rewriting)  // This one is beside it.
  expect not traffic.begin(id_of("mirror"), :rewriting)

  traffic.end(id_of("door"))
  expect not traffic.begin(id_of("mirror"), :rewriting)

  traffic.heard_running(id_of("door"))
  expect traffic.begin(id_of("mirror"), :rewriting)
}
