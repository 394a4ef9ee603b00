// A bus's battery.

pub type Percent = Int where 0 <= it <= 100
pub type CapacityKwh = Int where 1 <= it <= 2_000

// Energy is counted in units of one kilowatt for ten seconds.
const units_per_kwh = 360
pub type Energy = Int where 0 <= it <= 2_000 * units_per_kwh

pub type Battery {
  pub readonly capacity_kwh: CapacityKwh,
  pub readonly charge: Energy,
  pub readonly target: Energy,  // What the bus needs when it leaves. It may arrive with more.
}

pub fn Battery.new(capacity_kwh: CapacityKwh, charge: Percent, target: Percent) -> Battery {
  Battery {
    capacity_kwh,
    charge: energy_at(capacity_kwh, charge),
    target: energy_at(capacity_kwh, target),
  }
}

// This rounds up and `percent_of` rounds down, so a percentage reads back as it was given.
fn energy_at(capacity_kwh: CapacityKwh, percent: Percent) -> Energy {
  (capacity_kwh * units_per_kwh * percent).ceil_div(100)
}

pub fn Battery.percent_of(self, energy: Energy) -> Int {
  energy * 100 / (@capacity_kwh * units_per_kwh)
}
