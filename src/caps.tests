import ./times { day, hour, minute }

fn between(first_hour: Int, second_hour: Int, kw: Kw = 60, is_daily: Bool = false) -> Terms {
  Terms { begins: first_hour * hour, ends: second_hour * hour, kw, is_daily }
}

fn hours_of(cap: Cap) -> Text { "{times.label(cap.from)} {times.label(cap.until)}" }

fn booked(first_hour: Int, second_hour: Int, now: Time) -> Text {
  hours_of(Cap(between(first_hour, second_hour), now))
}

test booked {
  22, 23, 20 * hour      => "1/22:00:00 1/23:00:00"
  22, 1, 20 * hour       => "1/22:00:00 2/01:00:00"
  22, 0, 20 * hour       => "1/22:00:00 2/00:00:00"
  0, 1, 20 * hour        => "2/00:00:00 2/01:00:00"
  22, 23, 22 * hour      => "1/22:00:00 1/23:00:00"
  22, 23, 23 * hour - 10 => "1/22:59:50 1/23:00:00"
  22, 23, 23 * hour      => "2/22:00:00 2/23:00:00"
  22, 21, 20 * hour      => "1/20:00:00 1/21:00:00"
  22, 21, 21 * hour      => "1/22:00:00 2/21:00:00"
  22, 1, 0               => "1/00:00:00 1/01:00:00"
}

test "a cap holds at its beginning, and no longer at its end" {
  cap = Cap(between(22, 23), 0)
  expect [22 * hour - 10, 22 * hour, 23 * hour - 10, 23 * hour].map(now => cap.holds(now))
    == [false, true, true, false]
}

test "a cap that ends is gone, but a daily one comes back for all of its hours" {
  late = 22 * hour + 30 * minute
  var all = Caps()
  all["once"] = Cap(between(22, 23), late)
  all["daily"] = Cap(between(22, 23, is_daily: true), late)

  before = all
  expire(edit all, 23 * hour - 10)
  expect all == before

  expire(edit all, 23 * hour)
  expect all.keys() == ["daily"]
  expect hours_of(all["daily"]) == "2/22:00:00 2/23:00:00"

  expire(edit all, day + 23 * hour)
  expect hours_of(all["daily"]) == "3/22:00:00 3/23:00:00"
}

test "the allowance is the lowest of the caps that hold and the uncapped one" {
  var all = Caps()
  all["wide"] = Cap(between(1, 6, kw: 90), 0)
  all["deep"] = Cap(between(2, 3, kw: 0), 0)
  all["loose"] = Cap(between(5, 8, kw: 150), 0)
  expect List.filled_by(7, hours => allowance(all, 100, hours * hour))
    == [100, 90, 0, 90, 90, 90, 100]
}
