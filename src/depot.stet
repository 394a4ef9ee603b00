// The whole site. Nothing here waits or uses a port.
import ./bus { Bus }
import ./cabinet { Cabinet }
import ./layout { Layout, Place }
import ./rejection { Rejection }
import ./times { Time }

pub type Depot {
  pub readonly layout: Layout,
  pub readonly cabinets: List<Cabinet>,
  pub readonly now: Time,
}

pub fn Depot.new(layout: Layout, now: Time) -> Depot {
  Depot { layout, cabinets: List.filled(layout.cabinets, Cabinet(layout)), now }
}

// Returns the cables that have a bus, in order.
pub fn Depot.occupied_places(self) -> List<Place> {
  var places = List<Place>()
  for index, cabinet in @cabinets {
    for cable, bus in cabinet.buses {
      if bus is not none { places.push(Place { cabinet: index, cable }) }
    }
  }

  places
}

pub fn Depot.bus_at(self, place: Place) -> read Bus {
  @cabinets[place.cabinet].buses[place.cable] else panic("the place is occupied")
}

pub fn Depot.find(self, name: Str) -> Place? {
  @occupied_places().first_where(place => @bus_at(place).name == name)
}

pub fn Depot.plug(edit self, place: Place, take bus: Bus) {
  if place.cabinet >= @cabinets.size { fail Rejection.no_cable }
  if @find(bus.name) is not none { fail Rejection.duplicate }
  @cabinets[place.cabinet].plug(place.cable, bus)
}

pub fn Depot.set_departure(edit self, name: Str, time: Time) {
  place = @find(name) else fail Rejection.no_bus
  @cabinets[place.cabinet].set_departure(place.cable, time, @now)
}

// Lets ten seconds pass, and returns the buses that left.
pub fn Depot.step(edit self) -> ignorable List<Bus> {
  @now += times.step
  var departed = List<Bus>()
  for edit cabinet in @cabinets { departed.append(cabinet.step(@now)) }

  departed
}
