// One cabinet, and the buses on its cables.
import ./bus { Bus }
import ./layout { Cable, Layout }
import ./rejection { Rejection }
import ./times { Time }

pub type Cabinet { pub readonly buses: List<Bus?> }  // There's an item for each cable.

pub fn Cabinet.new(layout: Layout) -> Cabinet {
  Cabinet { buses: List.filled(layout.cables, none) }
}

pub fn Cabinet.plug(edit self, cable: Cable, take bus: Bus) {
  if cable >= @buses.size { fail Rejection.no_cable }
  if @buses[cable] is not none { fail Rejection.occupied }
  @buses[cable] = bus
}

pub fn Cabinet.set_departure(edit self, cable: Cable, time: Time, now: Time) {
  edit bus = @buses[cable] else fail Rejection.no_bus
  bus.set_departure(time, now)
}

// Plays out the step that ends at `now`, and returns the buses that left.
pub fn Cabinet.step(edit self, now: Time) -> List<Bus> {
  for edit slot in @buses {
    if edit slot is some(bus) { bus.step() }
  }

  var departed = List<Bus>()
  for edit slot in @buses {
    if slot is some(bus) and bus.is_leaving(now) {
      departed.push(bus)
      slot = none
    }
  }

  departed
}
