test "a departure that's refused leaves the depot as it was" {
  var site = Depot(small, 0)
  plug_in(edit site, 0, Arrival { kind: :usual, charge: 0, stay: 1 })
  for _ in 0..6 { site.step() }

  before = site
  expect site.set_departure("0", 600) fails :leaving
  expect site == before
}
