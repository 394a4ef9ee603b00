test "a percentage reads back as it was given" (capacity: CapacityKwh, percent: Percent) {
  battery = Battery(capacity, percent, 100)
  expect battery.percent_of(battery.charge) == percent
}
