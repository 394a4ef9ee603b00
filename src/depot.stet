// The whole site. Nothing here waits or uses a port.
import ./battery { Kw }
import ./bus { Bus }
import ./cabinet { Cabinet, total_kw }
import ./layout { Layout, Place }
import ./rejection { Rejection }
import ./times { Time }

pub type Depot {
  pub readonly layout: Layout,
  pub readonly cabinets: List<Cabinet>,
  pub readonly now: Time,
  pub readonly allowance: Kw,
}
  claim @cabinets.size == @layout.cabinets and every each in @cabinets { each.layout == @layout }

  // The site never draws more than it's allowed, or than its grid connection can carry.
  claim @cabinets.sum(each => total_kw(each.modules)) <= @allowance <= @layout.site_kw

  // No module is switched while current flows.
  claim every method {
    @cabinets.size == old @cabinets.size and every index, each in @cabinets {
      cabinet.is_switched_safely((old @cabinets)[index], each)
    }
  }

  // Nothing but a caller's request changes the allowance, and nothing changes the limit.
  claim every method except [set_allowance] { @allowance == old @allowance }
  claim every method { @layout == old @layout }

  // Between steps, no time passes, no bus leaves and no battery changes.
  claim every method except [step] {
    @now == old @now
      and every index, each in @cabinets { cabinet.keeps_buses((old @cabinets)[index], each) }
  }

pub fn Depot.new(layout: Layout, now: Time) -> Depot {
  claim result.layout == layout and result.allowance == layout.site_kw

  Depot {
    layout,
    cabinets: List.filled(layout.cabinets, Cabinet(layout)),
    now,
    allowance: layout.site_kw,
  }
}

pub fn Depot.draw(self) -> Int {
  claim result == @cabinets.sum(each => total_kw(each.modules))

  @cabinets.sum(cabinet => cabinet.draw())
}

// Returns the cables that have a bus, in order.
pub fn Depot.occupied_places(self) -> List<Place> {
  var places = List<Place>()
  for index, cabinet in @cabinets {
    for cable, bus in cabinet.buses {
      if bus is not none { places.push(Place { cabinet: index, cable }) }
    }
  }

  places
}

pub fn Depot.bus_at(self, place: Place) -> read Bus {
  @cabinets[place.cabinet].buses[place.cable] else panic("the place is occupied")
}

pub fn Depot.find(self, name: Str) -> Place? {
  @occupied_places().first_where(place => @bus_at(place).name == name)
}

pub fn Depot.plug(edit self, place: Place, take bus: Bus) {
  if place.cabinet >= @cabinets.size { fail Rejection.no_cable }
  if @find(bus.name) is not none { fail Rejection.duplicate }
  @cabinets[place.cabinet].plug(place.cable, bus)
}

pub fn Depot.set_departure(edit self, name: Str, time: Time) {
  place = @find(name) else fail Rejection.no_bus
  @cabinets[place.cabinet].set_departure(place.cable, time, @now)
}

// The draw follows at once, and doesn't wait for the next step.
pub fn Depot.set_allowance(edit self, allowance: Kw) {
  claim succeeds == (allowance <= @layout.site_kw)
  claim if succeeds { @allowance == allowance } else { self == old self }

  if allowance > @layout.site_kw { fail Rejection.over_limit }
  for edit cabinet in @cabinets { cabinet.turn_off() }
  @allowance = allowance
  share_allowance(edit @cabinets, @allowance, @layout.cabinet_kw(), @now)
}

// Lets ten seconds pass, and returns the buses that left.
pub fn Depot.step(edit self) -> ignorable List<Bus> {
  claim @now == old @now + 10
  claim every index, each in @cabinets {
    cabinet.has_charged_buses((old @cabinets)[index], each, @now)
  }

  @now += times.step
  var departed = List<Bus>()
  for edit cabinet in @cabinets { departed.append(cabinet.step(@now)) }
  prove every index, each in @cabinets { cabinet.has_begun_step((old @cabinets)[index], each) }
  share_allowance(edit @cabinets, @allowance, @layout.cabinet_kw(), @now)

  departed
}

// Powers the buses in order of their time to spare, until the allowance is used up.
fn share_allowance(edit cabinets: List<Cabinet>, allowance: Kw, supply: Kw, now: Time) {
  proved require every each in cabinets { total_kw(each.modules) == 0 }
  claim cabinets.sum(each => total_kw(each.modules)) <= allowance
  claim has_same_switches(old cabinets, cabinets)
  claim every index, each in cabinets { each.buses == (old cabinets)[index].buses }

  var left = allowance
  for place in by_urgency(cabinets, supply, now) {
    invariant cabinets.sum(each => total_kw(each.modules)) + left == allowance

    left -= cabinets[place.cabinet].feed(place.cable, left, now)
  }
}

spec fn has_same_switches(before: [Cabinet], after: [Cabinet]) -> Bool {
  after.size == before.size
    and every index, each in after { cabinet.has_same_switches(before[index], each) }
}

fn by_urgency(cabinets: [Cabinet], supply: Kw, now: Time) -> List<Place> {
  var ranked = List<(Int, Place)>()
  for index, cabinet in cabinets {
    for cable, slot in cabinet.buses {
      if slot is some(bus) {
        ranked.push((bus.rank(now, supply), Place { cabinet: index, cable }))
      }
    }
  }

  ranked.sort_by_int(((rank, _)) => rank)
  ranked.map(((_, place)) => place)
}
