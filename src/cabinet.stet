// One cabinet, and the buses on its cables.
import ./bus { Bus }
import ./layout { Cable, Layout }
import ./rejection { Rejection }

pub type Cabinet { pub readonly buses: List<Bus?> }  // There's an item for each cable.

pub fn Cabinet.new(layout: Layout) -> Cabinet {
  Cabinet { buses: List.filled(layout.cables, none) }
}

pub fn Cabinet.plug(edit self, cable: Cable, take bus: Bus) {
  if cable >= @buses.size { fail Rejection.no_cable }
  if @buses[cable] is not none { fail Rejection.occupied }
  @buses[cable] = bus
}

pub fn Cabinet.step(edit self) {
  for edit slot in @buses {
    if edit slot is some(bus) { bus.step() }
  }
}
