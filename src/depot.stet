// The whole site. Nothing here waits or uses a port.
import ./battery { Kw }
import ./bus { Bus, Name }
import ./cabinet { Cabinet, total_kw }
import ./caps { Cap, Caps, Terms }
import ./layout { Layout, ModuleId, Place }
import ./power_module { PowerModule }
import ./rejection { Rejection }
import ./sharing {
  has_bus, has_same_service, has_same_switches, serves_most_urgent, serves_only_needs,
}
import ./times { Time }

const max_caps = 100

pub type Depot {
  pub readonly layout: Layout,
  pub readonly cabinets: List<Cabinet>,
  pub readonly now: Time,
  pub readonly allowance: Kw,  // The one in force.
  pub readonly uncapped: Kw,   // The allowance while no cap holds, which is what ALLOW sets.
  pub readonly caps: Caps = Caps(),
}
  claim @cabinets.size == @layout.cabinets and every each in @cabinets { each.layout == @layout }

  // The site never draws more than it's allowed, or than its grid connection can carry.
  claim @cabinets.sum(each => total_kw(each.modules)) <= @allowance <= @uncapped <= @layout.site_kw

  // While the clock is within a cap's hours, the site never draws more than that cap.
  claim every _, cap in @caps {
    if caps.is_in_hours(cap.terms, @now) {
      @cabinets.sum(each => total_kw(each.modules)) <= @allowance <= cap.terms.kw
    }
  }

  // Nothing else holds the allowance down, so it's the uncapped one when no cap holds.
  claim @allowance == @uncapped or any _, cap in @caps {
    caps.is_in_hours(cap.terms, @now) and @allowance == cap.terms.kw
  }

  claim @now >= 0 and every _, cap in @caps { caps.is_up_to_date(cap, @now) }

  // No cabinet goes by a deal that's five minutes old.
  claim every each in @cabinets { cabinet.has_recent_deal(each, @now) }

  // No module is switched while current flows.
  claim every method {
    @cabinets.size == old @cabinets.size and every index, each in @cabinets {
      cabinet.is_switched_safely((old @cabinets)[index], each)
    }
  }

  // Nothing but a caller's request changes the uncapped allowance, and nothing changes the limit.
  claim every method except [set_allowance] { @uncapped == old @uncapped }
  claim every method except [step, set_allowance, book_cap, remove_cap, set_cap] {
    @allowance == old @allowance
  }

  claim every method { @layout == old @layout }

  // Only the clock and a request about a cap change the caps.
  claim every method except [step, book_cap, remove_cap, set_cap] { @caps == old @caps }

  // Only UNCAP lifts a cap before its end. `set_cap` does the lifting for it, and so is left out
  // too, but any other method that calls `set_cap` has to prove that it lifts none.
  claim every method except [remove_cap, set_cap] { keeps_caps_in_force(old self, self) }

  // Only a request about a module changes which of them are in service.
  claim every method except [set_service] { has_same_service(old @cabinets, @cabinets) }

  // Between steps, no time passes, no bus leaves, no battery changes and no deal is held.
  claim every method except [step] {
    @now == old @now and every index, each in @cabinets {
      cabinet.keeps_buses((old @cabinets)[index], each)
        and cabinet.keeps_deal((old @cabinets)[index], each)
    }
  }

  // Only a step moves a switch or ends its rest, and an arrival, a departure time or a cap that
  // doesn't change the allowance leaves the power as it is until then.
  claim every method except [step] { has_same_switches(old @cabinets, @cabinets) }
  claim every method except [step, set_allowance, set_service] {
    if @allowance == old @allowance {
      every index, each in @cabinets { each.modules == (old @cabinets)[index].modules }
    }
  }

pub fn Depot.new(layout: Layout, now: Time) -> Depot {
  require now >= 0
  claim result.layout == layout and result.allowance == layout.site_kw
  claim result.uncapped == layout.site_kw and result.caps.is_empty()
  claim every each in result.cabinets {
    each.modules.all(power_module => power_module.is_in_service)
  }

  Depot {
    layout,
    cabinets: List.filled(layout.cabinets, Cabinet(layout)),
    now,
    allowance: layout.site_kw,
    uncapped: layout.site_kw,
  }
}

pub fn Depot.draw(self) -> Int {
  claim result == @cabinets.sum(each => total_kw(each.modules))

  @cabinets.sum(cabinet => cabinet.draw())
}

// Returns the cables that have a bus, in order.
pub fn Depot.occupied_places(self) -> List<Place> {
  claim every place: Place { result.has(place) == has_bus(@cabinets, place) }

  var places = List<Place>()
  for index, cabinet in @cabinets {
    for cable, bus in cabinet.buses {
      if bus is not none { places.push(Place { cabinet: index, cable }) }
    }
  }

  places
}

pub fn Depot.bus_at(self, place: Place) -> read Bus {
  @cabinets[place.cabinet].buses[place.cable] else panic("the place is occupied")
}

spec fn is_named(cabinets: [Cabinet], place: Place, name: Str) -> Bool {
  cabinets.get(place.cabinet) is some(cabinet)
    and cabinet.buses.get(place.cable) is some(some(bus))
    and bus.name == name
}

pub fn Depot.find(self, name: Str) -> Place? {
  claim if result is some(found) {
    is_named(@cabinets, found, name)
  } else {
    every place: Place { not is_named(@cabinets, place, name) }
  }

  @occupied_places().first_where(place => @bus_at(place).name == name)
}

// Every other cable has just what it had: the same bus with the same departure, or none.
spec fn changes_only(place: Place?, before: [Cabinet], after: [Cabinet]) -> Bool {
  every index, each in after {
    every cable, slot in each.buses {
      place == Place { cabinet: index, cable } or slot == before[index].buses[cable]
    }
  }
}

pub fn Depot.plug(edit self, place: Place, take bus: Bus) {
  // A bus with a new name can have any free cable.
  claim succeeds
    == (place.cabinet < @layout.cabinets
      and place.cable < @layout.cables
      and not has_bus(old @cabinets, place)
      and (old self).find(old bus.name) is none)
  claim if succeeds { @cabinets[place.cabinet].buses[place.cable] == old bus }
  claim changes_only(if succeeds { place } else { none }, old @cabinets, @cabinets)

  if place.cabinet >= @cabinets.size { fail Rejection.no_cable }
  if @find(bus.name) is not none { fail Rejection.duplicate }
  @cabinets[place.cabinet].plug(place.cable, bus)
}

pub fn Depot.set_departure(edit self, name: Str, time: Time) {
  // Any bus that's plugged in can be given a departure, unless it's already leaving.
  claim succeeds
    == ((old self).find(name) is some(found)
      and (old @cabinets)[found.cabinet].buses[found.cable] is some(bus)
      and not bus.is_leaving(@now))
  claim if succeeds {
    any each in @cabinets {
      any slot in each.buses {
        slot is some(bus) and bus.name == name and bus.departure == time
      }
    }
  }

  claim changes_only(if succeeds { (old self).find(name) } else { none }, old @cabinets, @cabinets)

  place = @find(name) else fail Rejection.no_bus
  @cabinets[place.cabinet].set_departure(place.cable, time, @now)
}

// It can't lift a cap. It always shares the power afresh, even if the allowance stays the same.
pub fn Depot.set_allowance(edit self, allowance: Kw) {
  claim succeeds == (allowance <= @layout.site_kw)
  claim if succeeds { @uncapped == allowance } else { self == old self }
  claim changes_only(none, old @cabinets, @cabinets)
  claim if succeeds { serves_only_needs(@cabinets, @now) }
  claim if succeeds {
    serves_most_urgent(@cabinets, @allowance, @layout.modules * @layout.module_kw, @now)
  }

  if not @layout.can_carry(allowance) { fail Rejection.over_limit }
  @uncapped = allowance
  @allowance = caps.allowance(@caps, @uncapped, @now)
  sharing.share_afresh(edit @cabinets, @allowance, @layout.cabinet_kw(), @now)
}

pub fn Depot.module_at(self, id: ModuleId) -> read PowerModule {
  @cabinets[id.cabinet].modules[id.index]
}

// This module is in service or out of it as `is_in_service` says, and every other is as it was.
spec fn sets_only(id: ModuleId, is_in_service: Bool, before: [Cabinet], after: [Cabinet]) -> Bool {
  every cabinet_index, cabinet in after {
    every module_index, each in cabinet.modules {
      is_chosen = id == ModuleId { cabinet: cabinet_index, index: module_index }
      was = before[cabinet_index].modules[module_index]
      each.is_in_service == if is_chosen { is_in_service } else { was.is_in_service }
    }
  }
}

// Takes a module out of service, or puts it back. It only shares the power afresh if that's a
// change. The module stays on any bus that it's on until the next step.
pub fn Depot.set_service(edit self, id: ModuleId, is_in_service: Bool) {
  claim succeeds == (id.cabinet < @layout.cabinets and 0 <= id.index < @layout.modules)
  claim sets_only(id, is_in_service, old @cabinets, @cabinets)
  claim changes_only(none, old @cabinets, @cabinets)

  // A refusal or a repeat changes nothing, and otherwise the allowance is shared out afresh.
  claim if fails or (old @cabinets)[id.cabinet].modules[id.index].is_in_service == is_in_service {
    self == old self
  } else {
    serves_only_needs(@cabinets, @now)
      and serves_most_urgent(@cabinets, @allowance, @layout.modules * @layout.module_kw, @now)
  }

  named = @cabinets.get(id.cabinet)?.modules.get(id.index) else fail Rejection.no_module
  if named.is_in_service == is_in_service { return }

  @cabinets[id.cabinet].set_service(id.index, is_in_service)
  sharing.share_afresh(edit @cabinets, @allowance, @layout.cabinet_kw(), @now)
}

spec fn keeps_other_caps(name: Str, before: Caps, after: Caps) -> Bool {
  every other: Text { other == name or after.get(other) == before.get(other) }
}

// Each cap that held has reached its end, or else a cap of its name holds and limits the allowance.
spec fn keeps_caps_in_force(before: Depot, after: Depot) -> Bool {
  every name, was in before.caps {
    if was.from <= before.now and after.now < was.until {
      after.caps.get(name) is some(cap)
        and cap.from <= after.now < cap.until
        and after.allowance <= cap.terms.kw
    }
  }
}

// No bus has changed. A new allowance has been shared out, and otherwise no module has changed.
spec fn has_followed_allowance(before: Depot, after: Depot) -> Bool {
  supply = after.layout.modules * after.layout.module_kw
  if after.allowance == before.allowance {
    after.cabinets == before.cabinets
  } else {
    after.cabinets.size == before.cabinets.size
      and (every index, each in after.cabinets { each.buses == before.cabinets[index].buses })
      and serves_only_needs(after.cabinets, after.now)
      and serves_most_urgent(after.cabinets, after.allowance, supply, after.now)
  }
}

// This replaces any cap of the same name, but one that holds only by one that begins at once.
pub fn Depot.book_cap(edit self, name: Name, terms: Terms) {
  claim succeeds
    == (terms.kw <= @layout.site_kw and match (old @caps).get(name) {
      some(was) => caps.is_in_hours(terms, @now) or not caps.is_in_hours(was.terms, @now)
      none => old @caps.size < 100
    })

  claim if succeeds {
    @caps.get(name) is some(cap) and cap.terms == terms and cap.from >= @now
  } else {
    self == old self
  }

  claim keeps_other_caps(name, old @caps, @caps) and has_followed_allowance(old self, self)

  if not @layout.can_carry(terms.kw) { fail Rejection.over_limit }
  if @caps.size >= max_caps and not @caps.has(name) { fail Rejection.too_many }
  booked = Cap(terms, @now)
  if @caps.get(name) is some(was) and was.holds(@now) and not booked.holds(@now) {
    fail Rejection.in_force
  }

  @set_cap(name, booked)
}

pub fn Depot.remove_cap(edit self, name: Name) {
  claim succeeds == (old @caps).has(name)
  claim if succeeds { not @caps.has(name) } else { self == old self }
  claim keeps_other_caps(name, old @caps, @caps) and has_followed_allowance(old self, self)

  if not @caps.has(name) { fail Rejection.no_cap }
  @set_cap(name, none)
}

// Returns a copy of the depot with one more cap, however many it has. TRY forecasts from it.
pub fn Depot.with_extra_cap(self, terms: Terms) -> Depot {
  claim if succeeds {
    every name, cap in @caps { result.caps.get(name) == cap }
  }

  if not @layout.can_carry(terms.kw) { fail Rejection.over_limit }
  var trial = copy self
  trial.set_cap(caps.unused_name(@caps), Cap(terms, @now))
  trial
}

// Puts a cap under this name, or none. It only shares the power afresh if the allowance changes.
fn Depot.set_cap(edit self, name: Name, cap: Cap?) {
  proved require if cap is some(booked) { caps.is_up_to_date(booked, @now) }
  claim @caps.get(name) == cap and keeps_other_caps(name, old @caps, @caps)
  claim has_followed_allowance(old self, self)

  if cap is some(booked) { @caps[name] = booked } else { @caps.swap_remove(name) }
  allowance = caps.allowance(@caps, @uncapped, @now)
  if allowance == @allowance { return }

  @allowance = allowance
  sharing.share_afresh(edit @cabinets, @allowance, @layout.cabinet_kw(), @now)
}

// Lets ten seconds pass, and returns the buses that left.
pub fn Depot.step(edit self) -> ignorable List<Bus> {
  claim @now == old @now + 10
  claim caps.has_expired_on_time(old @caps, @caps, @now)
  claim serves_only_needs(@cabinets, @now)
  claim serves_most_urgent(@cabinets, @allowance, @layout.modules * @layout.module_kw, @now)
  claim every each in @cabinets { cabinet.serves_those_who_cannot_wait(each, @now) }
  claim every each in @cabinets { cabinet.has_opened_disabled(each) }
  claim every index, each in @cabinets {
    cabinet.has_charged_buses((old @cabinets)[index], each, @now)
      and cabinet.has_renewed_deal((old @cabinets)[index], each, @now)
      and cabinet.has_followed_deal((old @cabinets)[index], each)
  }

  @now += times.step
  caps.expire(edit @caps, @now)
  @allowance = caps.allowance(@caps, @uncapped, @now)

  var departed = List<Bus>()
  for edit cabinet in @cabinets { departed.append(cabinet.step(@now)) }
  prove every index, each in @cabinets { cabinet.has_begun_step((old @cabinets)[index], each) }
  sharing.share_allowance(edit @cabinets, @allowance, @layout.cabinet_kw(), @now)

  departed
}
