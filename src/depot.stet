// The whole site: the rules that it always keeps, ALLOW and the clock's step. The other requests
// are in its parts. Nothing here waits or uses a port.
part depot/booking, depot/buses, depot/service

import ./battery { Kw }
import ./bus { Bus, Name }
import ./cabinet { Cabinet, total_kw }
import ./caps { Cap, Caps, Terms }
import ./layout { Layout, ModuleId, Place }
import ./power_module { PowerModule }
import ./rejection { Rejection }
import ./sharing {
  has_bus, has_same_service, has_same_switches, serves_most_urgent, serves_only_needs,
}
import ./times { Time }

pub type Depot {
  pub readonly layout: Layout,
  pub readonly cabinets: List<Cabinet>,
  pub readonly now: Time,
  pub readonly allowance: Kw,  // The one in force.
  pub readonly uncapped: Kw,   // The allowance while no cap holds, which is what ALLOW sets.
  pub readonly caps: Caps = Caps(),
}
  claim @cabinets.size == @layout.cabinets and every each in @cabinets { each.layout == @layout }

  // The site never draws more than it's allowed, or than its grid connection can carry.
  claim @cabinets.sum(each => total_kw(each.modules)) <= @allowance <= @uncapped <= @layout.site_kw

  // While the clock is within a cap's hours, the site never draws more than that cap.
  claim every _, cap in @caps {
    if caps.is_in_hours(cap.terms, @now) {
      @cabinets.sum(each => total_kw(each.modules)) <= @allowance <= cap.terms.kw
    }
  }

  // Nothing else holds the allowance down, so it's the uncapped one when no cap holds.
  claim @allowance == @uncapped or any _, cap in @caps {
    caps.is_in_hours(cap.terms, @now) and @allowance == cap.terms.kw
  }

  claim @now >= 0 and every _, cap in @caps { caps.is_up_to_date(cap, @now) }

  // No cabinet goes by a deal that's five minutes old.
  claim every each in @cabinets { cabinet.has_recent_deal(each, @now) }

  // No module is switched while current flows.
  claim every method {
    @cabinets.size == old @cabinets.size and every index, each in @cabinets {
      cabinet.is_switched_safely((old @cabinets)[index], each)
    }
  }

  // Nothing but a caller's request changes the uncapped allowance, and nothing changes the limit.
  claim every method except [set_allowance] { @uncapped == old @uncapped }
  claim every method except [step, set_allowance, book_cap, remove_cap, set_cap] {
    @allowance == old @allowance
  }

  claim every method { @layout == old @layout }

  // Only the clock and a request about a cap change the caps.
  claim every method except [step, book_cap, remove_cap, set_cap] { @caps == old @caps }

  // Only UNCAP lifts a cap before its end. `set_cap` does the lifting for it, and so is left out
  // too, but any other method that calls `set_cap` has to prove that it lifts none.
  claim every method except [remove_cap, set_cap] { keeps_caps_in_force(old self, self) }

  // Only a request about a module changes which of them are in service.
  claim every method except [set_service] { has_same_service(old @cabinets, @cabinets) }

  // Between steps, no time passes, no bus leaves, no battery changes and no deal is held.
  claim every method except [step] {
    @now == old @now and every index, each in @cabinets {
      cabinet.keeps_buses((old @cabinets)[index], each)
        and cabinet.keeps_deal((old @cabinets)[index], each)
    }
  }

  // Only a step moves a switch or ends its rest, and an arrival, a departure time or a cap that
  // doesn't change the allowance leaves the power as it is until then.
  claim every method except [step] { has_same_switches(old @cabinets, @cabinets) }
  claim every method except [step, set_allowance, set_service] {
    if @allowance == old @allowance {
      every index, each in @cabinets { each.modules == (old @cabinets)[index].modules }
    }
  }

pub fn Depot.new(layout: Layout, now: Time) -> Depot {
  require now >= 0
  claim result.layout == layout and result.allowance == layout.site_kw
  claim result.uncapped == layout.site_kw and result.caps.is_empty()
  claim every each in result.cabinets {
    each.modules.all(power_module => power_module.is_in_service)
  }

  Depot {
    layout,
    cabinets: List.filled(layout.cabinets, Cabinet(layout)),
    now,
    allowance: layout.site_kw,
    uncapped: layout.site_kw,
  }
}

pub fn Depot.draw(self) -> Int {
  claim result == @cabinets.sum(each => total_kw(each.modules))

  @cabinets.sum(cabinet => cabinet.draw())
}

// Every other cable has just what it had: the same bus with the same departure, or none.
spec fn changes_only(place: Place?, before: [Cabinet], after: [Cabinet]) -> Bool {
  every index, each in after {
    every cable, slot in each.buses {
      place == Place { cabinet: index, cable } or slot == before[index].buses[cable]
    }
  }
}

// It can't lift a cap. It always shares the power afresh, even if the allowance stays the same.
pub fn Depot.set_allowance(edit self, allowance: Kw) {
  claim succeeds == (allowance <= @layout.site_kw)
  claim if succeeds { @uncapped == allowance } else { self == old self }
  claim changes_only(none, old @cabinets, @cabinets)
  claim if succeeds { serves_only_needs(@cabinets, @now) }
  claim if succeeds {
    serves_most_urgent(@cabinets, @allowance, @layout.modules * @layout.module_kw, @now)
  }

  if not @layout.can_carry(allowance) { fail Rejection.over_limit }
  @uncapped = allowance
  @allowance = caps.allowance(@caps, @uncapped, @now)
  sharing.share_afresh(edit @cabinets, @allowance, @layout.cabinet_kw(), @now)
}

// Lets ten seconds pass, and returns the buses that left.
pub fn Depot.step(edit self) -> ignorable List<Bus> {
  claim @now == old @now + 10
  claim caps.has_expired_on_time(old @caps, @caps, @now)
  claim serves_only_needs(@cabinets, @now)
  claim serves_most_urgent(@cabinets, @allowance, @layout.modules * @layout.module_kw, @now)
  claim every each in @cabinets { cabinet.serves_those_who_cannot_wait(each, @now) }
  claim every each in @cabinets { cabinet.has_opened_disabled(each) }
  claim every index, each in @cabinets {
    cabinet.has_charged_buses((old @cabinets)[index], each, @now)
      and cabinet.has_renewed_deal((old @cabinets)[index], each, @now)
      and cabinet.has_followed_deal((old @cabinets)[index], each)
  }

  @now += times.step
  caps.expire(edit @caps, @now)
  @allowance = caps.allowance(@caps, @uncapped, @now)

  var departed = List<Bus>()
  for edit cabinet in @cabinets { departed.append(cabinet.step(@now)) }
  prove every index, each in @cabinets { cabinet.has_begun_step((old @cabinets)[index], each) }
  sharing.share_allowance(edit @cabinets, @allowance, @layout.cabinet_kw(), @now)

  departed
}
