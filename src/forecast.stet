// Finds the buses that will leave short, by playing the night out on a copy of the depot. So it
// takes in everything that the real one will meet: checks, taper, switching and the other buses.
import ./bus { Bus }
import ./depot { Depot }

// Returns them as they'll be when they leave, in that order, if no caller changes anything.
pub fn short_buses(depot: Depot) -> List<Bus> {
  var future = copy depot, short = List<Bus>()

  // This ends, as no departure is more than a day away.
  while future.cabinets.any(cabinet => cabinet.buses.any(slot => may_leave_short(slot))) {
    short.append(future.step().filter(bus => bus.battery.missing() > 0))
  }

  short
}

fn may_leave_short(slot: Bus?) -> Bool {
  slot is some(bus) and bus.departure is not none and bus.battery.missing() > 0
}
