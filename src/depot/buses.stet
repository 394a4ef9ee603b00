// The requests about buses: PLUG, DEPART and UNPLUG.
part of depot

// Returns the cables that have a bus, in order.
pub fn Depot.occupied_places(self) -> List<Place> {
  claim every place: Place { result.has(place) == has_bus(@cabinets, place) }

  var places = List<Place>()
  for index, cabinet in @cabinets {
    for cable, bus in cabinet.buses {
      if bus is not none { places.push(Place { cabinet: index, cable }) }
    }
  }

  places
}

pub fn Depot.bus_at(self, place: Place) -> read Bus {
  @cabinets[place.cabinet].buses[place.cable] else panic("the place is occupied")
}

spec fn is_named(cabinets: [Cabinet], place: Place, name: Str) -> Bool {
  cabinets.get(place.cabinet) is some(cabinet)
    and cabinet.buses.get(place.cable) is some(some(bus))
    and bus.name == name
}

pub fn Depot.find(self, name: Str) -> Place? {
  claim if result is some(found) {
    is_named(@cabinets, found, name)
  } else {
    every place: Place { not is_named(@cabinets, place, name) }
  }

  @occupied_places().first_where(place => @bus_at(place).name == name)
}

pub fn Depot.plug(edit self, place: Place, take bus: Bus) {
  // A bus with a new name can have any free cable.
  claim succeeds
    == (place.cabinet < @layout.cabinets
      and place.cable < @layout.cables
      and not has_bus(old @cabinets, place)
      and (old self).find(old bus.name) is none)
  claim if succeeds { @cabinets[place.cabinet].buses[place.cable] == old bus }
  claim changes_only(if succeeds { place } else { none }, old @cabinets, @cabinets)

  if place.cabinet >= @cabinets.size { fail Rejection.no_cable }
  if @find(bus.name) is not none { fail Rejection.duplicate }
  @cabinets[place.cabinet].plug(place.cable, bus)
}

pub fn Depot.set_departure(edit self, name: Str, time: Time) {
  // Any bus that's plugged in can be given a departure, unless it's already leaving.
  claim succeeds
    == ((old self).find(name) is some(found)
      and (old @cabinets)[found.cabinet].buses[found.cable] is some(bus)
      and not bus.is_leaving(@now))
  claim if succeeds {
    any each in @cabinets {
      any slot in each.buses {
        slot is some(bus) and bus.name == name and bus.departure == time
      }
    }
  }

  claim changes_only(if succeeds { (old self).find(name) } else { none }, old @cabinets, @cabinets)

  place = @find(name) else fail Rejection.no_bus
  @cabinets[place.cabinet].set_departure(place.cable, time, @now)
}
