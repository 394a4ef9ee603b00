import ./layout { Layout }

test "a full journal drops its oldest events, and a reader who has fallen behind skips them" {
  var site = Depot(Layout { cabinets: 1, cables: 1, modules: 1, module_kw: 60, site_kw: 60 }, 0)
  var journal = Journal(capacity: 3)
  for kw in 1..=5 {
    before = site
    site.set_allowance(kw)
    expect journal.record(before, site)
  }

  expect not journal.record(site, site)
  expect journal.page(1, 2) == Page {
    text: "EVENT 3 1/00:00:00 allowance kw=3\nEVENT 4 1/00:00:00 allowance kw=4\n",
    next_number: 5,
  }

  expect journal.page(5, 2).next_number == 6
  expect journal.page(6, 2) == Page { text: "", next_number: 6 }
}
