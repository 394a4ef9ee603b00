const first_module = ModuleId { cabinet: 0, index: 0 }

// Bus 0 has all of the first cabinet's modules, and bus 3, which can wait longer, has the second's.
fn two_charging_buses() -> Depot {
  var site = Depot(small, 0)
  plug_in(edit site, 0, Arrival { kind: :fast, charge: 0, stay: 50 })
  plug_in(edit site, 3, Arrival { kind: :fast, charge: 0, stay: 60 })
  for _ in 0..6 { site.step() }

  expect look(site).map(bus => bus.kw) == [150, 100]
  site
}

test "a disabled module's power goes elsewhere at once, but its switch waits for the next step" {
  var site = two_charging_buses()
  site.set_service(first_module, false)
  expect look(site).map(bus => (bus.kw, bus.modules)) == [(100, 3), (150, 3)]

  _ = checked_step(edit site)
  expect look(site).map(bus => (bus.kw, bus.modules)) == [(100, 2), (150, 3)]
}

test "a module that's enabled before it has left its bus feeds it again at once" {
  var site = two_charging_buses()
  before = site
  for is_in_service in [false, true] { site.set_service(first_module, is_in_service) }
  expect look(site) == look(before)

  _ = checked_step(edit site)
  expect look(site).map(bus => bus.kw) == [150, 100]
}

test "a repeated DISABLE or ENABLE doesn't pass power to a bus that's now more urgent" {
  var site = two_charging_buses()
  is_in_service = each(false, true)
  site.set_allowance(100)
  site.set_service(first_module, is_in_service)
  site.step()
  site.set_departure("3", 600)

  before = site
  site.set_service(first_module, is_in_service)
  expect site == before and look(site).map(bus => bus.kw) == [100, 0]
}
