fn cap_from(first_minute: Int, second_minute: Int, kw: Kw) -> Terms {
  Terms { begins: 60 * first_minute, ends: 60 * second_minute, kw, is_daily: false }
}

test "the draw follows a cap in the step that begins it, and in the one that ends it" {
  var site = Depot(small, 0), draws = List<Int>()
  plug_in(edit site, 0, Arrival { kind: :fast, charge: 0, stay: none })
  site.book_cap("grid", cap_from(1, 2, 20))
  for _ in 0..12 {
    site.step()
    draws.push(site.draw())
  }

  expect draws == [0, 0, 0, 150, 150, 20, 20, 20, 20, 20, 20, 150]
  expect site.caps.is_empty()
}

test "a cap that leaves the allowance as it is doesn't pass power to a bus that's now more urgent" {
  var site = Depot(small, 0)
  plug_in(edit site, 0, Arrival { kind: :fast, charge: 0, stay: 50 })
  plug_in(edit site, 3, Arrival { kind: :fast, charge: 0, stay: 60 })
  site.set_allowance(100)
  for _ in 0..6 { site.step() }
  site.set_departure("3", 600)

  site.book_cap("loose", cap_from(0, 30, 100))
  site.book_cap("later", cap_from(20, 30, 0))
  site.remove_cap("loose")
  expect look(site).map(bus => bus.kw) == [100, 0]

  site.book_cap("tight", cap_from(0, 30, 99))
  expect look(site).map(bus => bus.kw) == [0, 99]
}

test "with 100 caps, one can be replaced, but a new one has to wait until another has gone" {
  var site = Depot(small, 0)
  for number in 1..=100 { site.book_cap("{number}", cap_from(0, number, 200)) }

  before = site
  expect site.book_cap("new", cap_from(0, 5, 0)) fails :too_many
  expect site.book_cap("new", cap_from(0, 5, 251)) fails :over_limit
  expect site == before

  site.book_cap("100", cap_from(0, 5, 250))
  for _ in 0..6 { site.step() }
  site.book_cap("new", cap_from(0, 5, 0))
  expect site.caps.size == 100 and site.allowance == 0
}
