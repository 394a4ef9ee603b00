// One power module. Its output goes through a selector switch, which is open or on one cable, so
// there's no way for it to feed two buses.
import ./battery { Kw }
import ./layout { Cable }

pub type PowerModule {
  pub readonly cable: Cable? = none,
  pub readonly is_switching: Bool = false,  // It carries no current during such a step.
  pub readonly kw: Kw = 0,
  pub readonly is_in_service: Bool = true,
}
  claim @kw == 0 or (@cable is not none and not @is_switching and @is_in_service)
  claim every method { is_switched_safely(old self, self) }
  claim every method except [set_service] { @is_in_service == old @is_in_service }

// The switch has stayed where it was, or else there's no current on either side of its move.
pub spec fn is_switched_safely(before: PowerModule, after: PowerModule) -> Bool {
  after.cable == before.cable or (before.kw == 0 and after.kw == 0)
}

// The module is off, and if its switch has just moved, it can't be driven during this step.
pub spec fn has_begun_step(before: PowerModule, after: PowerModule) -> Bool {
  after.kw == 0 and (after.cable == before.cable or (before.kw == 0 and after.is_switching))
}

pub fn PowerModule.new() -> PowerModule { PowerModule {} }

pub fn PowerModule.can_feed(self, cable: Cable) -> Bool {
  @cable == cable and not @is_switching and @is_in_service
}

// Begins a new step, in which the module should be on `goal`, and leaves it off until it's driven.
// If current was flowing, the switch waits for a step, so a handover takes two.
pub fn PowerModule.head_for(edit self, goal: Cable?) {
  @is_switching = @cable != goal
  if @kw == 0 { @cable = goal }
  @kw = 0
}

pub fn PowerModule.drive(edit self, kw: Kw) {
  require kw == 0 or (@cable is not none and not @is_switching and @is_in_service)

  @kw = kw
}

// Leaves it off until it's driven. Current may have been flowing, so the switch waits for a step.
pub fn PowerModule.set_service(edit self, is_in_service: Bool) {
  @kw = 0
  @is_in_service = is_in_service
}
