// One power module. Its output goes through a selector switch, which is open or on one cable, so
// there's no way for it to feed two buses.
import ./battery { Kw }
import ./layout { Cable }

pub type PowerModule {
  pub readonly cable: Cable? = none,
  pub readonly is_switching: Bool = false,  // It carries no current during such a step.
  pub readonly kw: Kw = 0,
}

pub fn PowerModule.new() -> PowerModule { PowerModule {} }

pub fn PowerModule.can_feed(self, cable: Cable) -> Bool { @cable == cable and not @is_switching }

// Begins a new step, in which the module should be on `goal`, and leaves it off until it's driven.
// If current was flowing, the switch waits for a step, so a handover takes two.
pub fn PowerModule.head_for(edit self, goal: Cable?) {
  @is_switching = @cable != goal
  if @kw == 0 { @cable = goal }
  @kw = 0
}

pub fn PowerModule.drive(edit self, kw: Kw) {
  require kw == 0 or (@cable is not none and not @is_switching)

  @kw = kw
}
