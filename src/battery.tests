test "a percentage reads back as it was given" (capacity: CapacityKwh, percent: Percent) {
  battery = Battery(capacity, 150, percent, 100)
  expect battery.percent_of(battery.charge) == percent
}

test "a battery accepts less as it fills, and nothing from its target on" {
  for (percent, kw) in [(0, 200), (69, 200), (70, 150), (80, 100), (90, 50), (99, 50), (100, 0)] {
    expect Battery(400, 200, percent, 100).accepts() == kw
  }

  expect Battery(400, 200, each(50, 51), 50).accepts() == 0
}

expect Battery(300, 150, 10, 60).steps_to_target(600) * times.step == times.hour
expect Battery(300, 150, 10, 60).steps_to_target(50) * times.step == 3 * times.hour

type SmallCapacity = Int where 1 <= it <= 50

test "the estimate is exactly how long a battery takes to fill" (
  capacity: SmallCapacity,
  max_kw: RatingKw,
  supply: RatingKw,
  charge: Percent,
  target: Percent,
) {
  var battery = Battery(capacity, max_kw, charge, target), steps = 0
  estimate = battery.steps_to_target(supply)
  while battery.missing() > 0 {
    battery.fill(min(battery.accepts(), supply))
    steps += 1
  }

  expect steps == estimate
  expect battery.percent_of(battery.charge) == max(charge, target)
}
