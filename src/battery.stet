// A bus's battery, which accepts less power as it fills.
import ./times

pub type Percent = Int where 0 <= it <= 100
pub type CapacityKwh = Int where 1 <= it <= 2_000
pub type Kw = Int where 0 <= it <= 1_000_000
pub type RatingKw = Int where 1 <= it <= 2_000  // The most that a battery or a module can handle.

// Energy is counted in units of one kilowatt for one step of the clock, so nothing is rounded away.
const units_per_kwh = times.hour / times.step
pub type Energy = Int where 0 <= it <= 2_000 * units_per_kwh

// Until a battery is `until` percent full, it accepts `share` percent of its rating.
table Band | until: Percent | share: Percent {
  bulk     | 70             | 100
  easing   | 80             | 75
  tapering | 90             | 50
  topping  | 100            | 25
}

pub type Battery {
  pub readonly capacity_kwh: CapacityKwh,
  pub readonly max_kw: RatingKw,
  pub readonly charge: Energy,
  pub readonly target: Energy,  // What the bus needs when it leaves. It may arrive with more.
}
  claim @target <= @capacity_kwh * units_per_kwh and @charge <= @capacity_kwh * units_per_kwh

pub fn Battery.new(
  capacity_kwh: CapacityKwh,
  max_kw: RatingKw,
  charge: Percent,
  target: Percent,
) -> Battery {
  claim result.capacity_kwh == capacity_kwh and result.max_kw == max_kw
  claim result.percent_of(result.charge) == charge and result.percent_of(result.target) == target

  Battery {
    capacity_kwh,
    max_kw,
    charge: energy_at(capacity_kwh, charge),
    target: energy_at(capacity_kwh, target),
  }
}

// This rounds up and `percent_of` rounds down, so a percentage reads back as it was given.
fn energy_at(capacity_kwh: CapacityKwh, percent: Percent) -> Energy {
  (capacity_kwh * units_per_kwh * percent).ceil_div(100)
}

pub fn Battery.percent_of(self, energy: Energy) -> Int {
  energy * 100 / (@capacity_kwh * units_per_kwh)
}

pub fn Battery.missing(self) -> Energy { max(@target - @charge, 0) }

// This rounds up, so that a battery that's short never seems to be missing nothing.
pub fn Battery.missing_kwh(self) -> Int { @missing().ceil_div(units_per_kwh) }

fn Battery.band_end(self, band: Band) -> Energy { energy_at(@capacity_kwh, band.until) }

fn Battery.band_kw(self, band: Band) -> Kw { (@max_kw * band.share).ceil_div(100) }

// The curve as NOTES.md gives it: how many quarters of its rating it accepts at this charge.
spec fn quarters_at(battery: Battery, charge: Int) -> Int {
  full = battery.capacity_kwh * 360
  if charge * 100 < full * 70 { return 4 }
  if charge * 100 < full * 80 { return 3 }
  if charge * 100 < full * 90 { 2 } else { 1 }
}

pub spec fn accepts_at(battery: Battery, charge: Int) -> Int {
  min((battery.max_kw * quarters_at(battery, charge)).ceil_div(4), max(battery.target - charge, 0))
}

// Counts the steps to the target, by taking them one at a time.
pub spec fn steps_from(battery: Battery, charge: Int, supply: Int) -> Int {
  decreases max(battery.target - charge, 0)

  kw = min(accepts_at(battery, charge), supply)
  if kw <= 0 { 0 } else { 1 + steps_from(battery, charge + kw, supply) }
}

// Returns the most power that it can take for the next step.
pub fn Battery.accepts(self) -> Kw {
  claim result == accepts_at(self, @charge)
  claim (result == 0) == (@charge >= @target)
  claim result <= @max_kw and (result == 0 or @charge + result <= @target)

  band = Band.all.first_where(each => @charge < @band_end(each)) else return 0
  min(@band_kw(band), @missing())
}

pub spec fn has_gained(before: Battery, after: Battery, energy: Int) -> Bool {
  after.charge == before.charge + energy
    and after.target == before.target
    and after.capacity_kwh == before.capacity_kwh
    and after.max_kw == before.max_kw
}

// Takes this much power for one step.
pub fn Battery.fill(edit self, kw: Kw) {
  proved require kw <= @accepts()
  claim has_gained(old self, self, kw)
  claim kw == 0 or @charge <= @target

  @charge += kw
}

// Returns how many steps it would take to reach the target, with `supply` all to itself.
pub fn Battery.steps_to_target(self, supply: Kw) -> Int {
  require supply > 0
  claim result == steps_from(self, @charge, supply)

  var charge: Int = @charge, total = 0
  for index, band in Band.all {
    invariant total + steps_from(self, charge, supply) == steps_from(self, @charge, supply)
    invariant index == 0 or charge >= min(@band_end(Band.all[index - 1]), @target)

    to_go = min(@band_end(band), @target) - charge
    if to_go <= 0 { continue }
    kw = min(@band_kw(band), supply)
    steps = to_go.ceil_div(kw)
    proof steady_run(self, charge, supply, kw, steps)
    charge += steps * kw
    total += steps
  }

  total
}

// While the power stays the same, each step adds the same charge.
proof fn steady_run(battery: Battery, charge: Int, supply: Int, kw: Int, steps: Int) {
  require kw > 0 and steps >= 1 and charge + (steps - 1) * kw < battery.target
  require kw == min((battery.max_kw * quarters_at(battery, charge)).ceil_div(4), supply)
  require quarters_at(battery, charge + (steps - 1) * kw) == quarters_at(battery, charge)
  claim steps_from(battery, charge, supply)
    == steps + steps_from(battery, charge + steps * kw, supply)
  decreases steps

  if steps > 1 { steady_run(battery, charge + kw, supply, kw, steps - 1) }
}
