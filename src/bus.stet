// A bus that's plugged in.
import ./battery { Battery, Kw }
import ./checks { Stage, Wiring }
import ./rejection { Rejection }
import ./times { Time }

pub type Name = Text where is_name(it)

// Replies use a dash to mean no bus, so a name can't begin with one. A listing's lines begin with
// names, and mustn't pass for events.
fn is_name(text: Str) -> Bool {
  1 <= text.size <= 32
    and text[0] != '-'
    and text != "EVENT"
    and text.bytes.all(c => c is 'a'..='z' | 'A'..='Z' | '0'..='9' | '-')
}

pub type Bus {
  pub readonly name: Name,
  pub readonly battery: Battery,
  pub readonly wiring: Wiring,
  pub readonly stage: Stage = :locking,
  pub readonly departure: Time? = none,
}
  // A bus only passes with a usable voltage and sound insulation, and only fails without them.
  claim checks.is_deserved(@stage, @wiring)

pub fn Bus.new(take name: Name, battery: Battery, wiring: Wiring) -> Bus {
  claim result.stage is :locking and result.wiring == wiring
  claim result.name == old name and result.battery == battery and result.departure is none

  Bus { name, battery, wiring }
}

// It's the same bus one step later, and its battery has gained just `kw` for that step.
pub spec fn has_taken_step(before: Bus, after: Bus, kw: Int) -> Bool {
  after.name == before.name
    and after.wiring == before.wiring
    and after.departure == before.departure
    and after.stage == checks.next_stage(before.stage, before.wiring)
    and battery.has_gained(before.battery, after.battery, kw)
}

// Plays out a step in which it was given `kw`.
pub fn Bus.step(edit self, kw: Kw) {
  proved require kw <= @battery.accepts()
  claim has_taken_step(old self, self, kw)

  @battery.fill(kw)
  @stage = checks.next_stage(@stage, @wiring)
}

pub fn Bus.is_leaving(self, now: Time) -> Bool {
  claim result == (now >= (@departure else now + 1))

  @departure is some(time) and time <= now
}

pub fn Bus.set_departure(edit self, time: Time, now: Time) {
  if @is_leaving(now) { fail Rejection.leaving }
  @departure = time
}

// Its time to spare as README.md defines it. A bus with no departure has all the time there is.
pub spec fn spare_of(bus: Bus, now: Time, supply: Int) -> Int {
  departure = bus.departure else return Int.max_value()
  departure - now - 10 * battery.steps_from(bus.battery, bus.battery.charge, supply)
}

// A bus needs all that its battery accepts, from when it has passed its checks until it's due out.
pub spec fn need_of(bus: Bus, now: Time) -> Int {
  if bus.stage is not :passed or bus.is_leaving(now) { return 0 }
  battery.accepts_at(bus.battery, bus.battery.charge)
}

// Returns how many seconds it could wait and still reach its target, if it then had `supply` all to
// itself. That's negative if it's too late already, and none if it has no departure.
pub fn Bus.time_to_spare(self, now: Time, supply: Kw) -> Int? {
  claim if result is some(spare) { spare == spare_of(self, now, supply) }
  claim (result is none) == (@departure is none)

  (try @departure) - now - @battery.steps_to_target(supply) * times.step
}

// A lower rank is served first. A bus with no departure comes after all that have one.
pub fn Bus.rank(self, now: Time, supply: Kw) -> Int {
  claim result == spare_of(self, now, supply)

  @time_to_spare(now, supply) else Int.max_value()
}

pub fn Bus.wanted_kw(self, now: Time) -> Kw {
  claim result == need_of(self, now)

  if @stage is :passed and not @is_leaving(now) { @battery.accepts() } else { 0 }
}
