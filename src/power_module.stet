// One power module. Its output goes through a selector switch, which is open or on one cable, so
// there's no way for it to feed two buses.
import ./layout { Cable }

pub type PowerModule {
  pub readonly cable: Cable? = none,
  pub readonly is_switching: Bool = false,  // It carries no current during such a step.
}

pub fn PowerModule.new() -> PowerModule { PowerModule {} }

// Begins a new step, in which the module should be on `goal`.
pub fn PowerModule.head_for(edit self, goal: Cable?) {
  @is_switching = @cable != goal
  @cable = goal
}
