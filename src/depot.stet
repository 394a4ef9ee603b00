// The whole site. Nothing here waits or uses a port.
import ./battery { Kw }
import ./bus { Bus }
import ./cabinet { Cabinet }
import ./layout { Layout, Place }
import ./rejection { Rejection }
import ./times { Time }

pub type Depot {
  pub readonly layout: Layout,
  pub readonly cabinets: List<Cabinet>,
  pub readonly now: Time,
  pub readonly allowance: Kw,
}

pub fn Depot.new(layout: Layout, now: Time) -> Depot {
  Depot {
    layout,
    cabinets: List.filled(layout.cabinets, Cabinet(layout)),
    now,
    allowance: layout.site_kw,
  }
}

pub fn Depot.draw(self) -> Int { @cabinets.sum(cabinet => cabinet.draw()) }

// Returns the cables that have a bus, in order.
pub fn Depot.occupied_places(self) -> List<Place> {
  var places = List<Place>()
  for index, cabinet in @cabinets {
    for cable, bus in cabinet.buses {
      if bus is not none { places.push(Place { cabinet: index, cable }) }
    }
  }

  places
}

pub fn Depot.bus_at(self, place: Place) -> read Bus {
  @cabinets[place.cabinet].buses[place.cable] else panic("the place is occupied")
}

pub fn Depot.find(self, name: Str) -> Place? {
  @occupied_places().first_where(place => @bus_at(place).name == name)
}

pub fn Depot.plug(edit self, place: Place, take bus: Bus) {
  if place.cabinet >= @cabinets.size { fail Rejection.no_cable }
  if @find(bus.name) is not none { fail Rejection.duplicate }
  @cabinets[place.cabinet].plug(place.cable, bus)
}

pub fn Depot.set_departure(edit self, name: Str, time: Time) {
  place = @find(name) else fail Rejection.no_bus
  @cabinets[place.cabinet].set_departure(place.cable, time, @now)
}

// The draw follows at once, and doesn't wait for the next step.
pub fn Depot.set_allowance(edit self, allowance: Kw) {
  if allowance > @layout.site_kw { fail Rejection.over_limit }
  for edit cabinet in @cabinets { cabinet.turn_off() }
  @allowance = allowance
  @share_allowance()
}

// Lets ten seconds pass, and returns the buses that left.
pub fn Depot.step(edit self) -> ignorable List<Bus> {
  @now += times.step
  var departed = List<Bus>()
  for edit cabinet in @cabinets { departed.append(cabinet.step(@now)) }
  @share_allowance()

  departed
}

// Powers the buses in order of their time to spare, until the allowance is used up.
fn Depot.share_allowance(edit self) {
  supply = @layout.cabinet_kw()
  var queue = @occupied_places().map(place => (@bus_at(place).rank(@now, supply), place))
  queue.sort_by_int(((rank, _)) => rank)

  var left = @allowance - @draw()
  for (_, place) in queue {
    left -= @cabinets[place.cabinet].feed(place.cable, left, @now)
  }
}
