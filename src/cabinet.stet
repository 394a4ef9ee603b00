// One cabinet: its power modules, and the buses on its cables.
import ./battery { Kw }
import ./bus { Bus, has_taken_step, need_of, spare_of }
import ./checks
import ./dealing { Bid, Plan }
import ./layout { Cable, Layout }
import ./power_module { PowerModule }
import ./rejection { Rejection }
import ./times { Time }

// A waiting bus loses spare time and a charging one doesn't. If close rivals competed at every
// step, their module would do little but switch between them.
const deal_interval = 5 * times.minute

// A module that's in use has to stop and then switch before it can feed another bus.
const handover_time = 2 * times.step

// How and when the modules were last dealt out. A new departure makes it outdated, and so does a
// module's going out of service or coming back.
type Deal {
  bids: List<Bid>,
  in_service: List<Bool>,  // There's an item for each module.
  plan: Plan,
  held_at: Time,
  is_outdated: Bool = false,
}
  claim dealing.is_within_bids(@plan, @bids) and dealing.is_within_service(@plan, @in_service)
  claim dealing.favors_least_spare(@plan, @in_service, @bids)

pub type Cabinet {
  pub readonly layout: Layout,
  pub readonly buses: List<Bus?>,  // There's an item for each cable.
  pub readonly modules: List<PowerModule>,
  deal: Deal,
}
  claim @deal.plan.size == @modules.size and @deal.bids.size == @buses.size
  claim @modules.size == @layout.modules and @buses.size == @layout.cables

  // A module stays within its own rating.
  claim every each in @modules { each.kw <= @layout.module_kw }

  // A module that's out of service gives no power.
  claim every each in @modules { each.is_in_service or each.kw == 0 }

  // The deal was among just the modules that are in service, or else the next step replaces it.
  claim @deal.is_outdated
    or every index, each in @modules { @deal.in_service[index] == each.is_in_service }

  // A module is on the cable that it was dealt to, or else it's switching and carries no current.
  claim every index, each in @modules { each.is_switching or each.cable == @deal.plan[index] }

  // A module is never on an empty cable, or on a bus that hasn't passed its checks.
  claim every each in @modules {
    if each.cable is some(cable) { has_passed(@buses, cable) }
  }

  // Current never flows into a bus whose voltage is unusable or whose insulation is weak.
  claim every each in @modules {
    if each.kw > 0 {
      each.cable is some(cable)
        and @buses.get(cable) is some(some(bus))
        and checks.is_sound(bus.wiring)
    }
  }

  // No battery is given more than it accepts.
  claim every cable, slot in @buses {
    if slot is some(bus) { kw_on(@modules, cable) <= bus.battery.accepts() }
  }

spec fn has_passed(buses: [Bus?], cable: Cable) -> Bool {
  cable < buses.size and buses[cable] is some(bus) and bus.stage is :passed
}

pub spec fn kw_on(modules: [PowerModule], cable: Int) -> Int {
  modules.sum(each => if each.cable == cable { each.kw } else { 0 })
}

pub fn Cabinet.new(layout: Layout) -> Cabinet {
  claim total_kw(result.modules) == 0 and result.layout == layout and result.deal.is_outdated
  claim every each in result.modules { each.is_in_service }

  Cabinet {
    layout,
    buses: List.filled(layout.cables, none),
    modules: List.filled(layout.modules, PowerModule()),
    deal: Deal {
      bids: List.filled(layout.cables, no_bid),
      in_service: List.filled(layout.modules, true),
      plan: List.filled(layout.modules, none),
      held_at: 0,
      is_outdated: true,
    },
  }
}

pub fn Cabinet.draw(self) -> Int { @modules.sum(each => each.kw) }

pub spec fn total_kw(modules: [PowerModule]) -> Int { modules.sum(each => each.kw) }

pub fn power_on(modules: [PowerModule], cable: Cable) -> Int {
  claim result == kw_on(modules, cable)

  modules.sum(each => if each.cable == cable { each.kw } else { 0 })
}

pub spec fn is_switched_safely(before: Cabinet, after: Cabinet) -> Bool {
  after.modules.size == before.modules.size and every index, each in after.modules {
    power_module.is_switched_safely(before.modules[index], each)
  }
}

pub spec fn has_begun_step(before: Cabinet, after: Cabinet) -> Bool {
  after.modules.size == before.modules.size and every index, each in after.modules {
    power_module.has_begun_step(before.modules[index], each)
  }
}

pub spec fn has_same_switches(before: Cabinet, after: Cabinet) -> Bool {
  after.modules.size == before.modules.size and every index, each in after.modules {
    each.cable == before.modules[index].cable
      and each.is_switching == before.modules[index].is_switching
  }
}

pub spec fn has_same_service(before: [PowerModule], after: [PowerModule]) -> Bool {
  after.size == before.size
    and every index, each in after { each.is_in_service == before[index].is_in_service }
}

// Each battery has gained just what its modules gave it. A bus has gone if its time had come and no
// current was flowing, and for no other reason.
pub spec fn has_charged_buses(before: Cabinet, after: Cabinet, now: Time) -> Bool {
  after.buses.size == before.buses.size and every cable, slot in before.buses {
    if slot is some(was) and not (was.is_leaving(now) and kw_on(before.modules, cable) == 0) {
      after.buses[cable] is some(same) and has_taken_step(was, same, kw_on(before.modules, cable))
    } else {
      after.buses[cable] is none
    }
  }
}

// Every bus is still on its cable, with the same charge, and no further through its checks.
pub spec fn keeps_buses(before: Cabinet, after: Cabinet) -> Bool {
  after.buses.size == before.buses.size and every cable, slot in before.buses {
    if slot is some(was) {
      after.buses[cable] is some(same)
        and (same.name, same.battery, same.stage) == (was.name, was.battery, was.stage)
    }
  }
}

// How many whole modules it takes to cover the need of the bus on this cable, if there is one.
spec fn modules_needed(slot: Bus?, layout: Layout, now: Time) -> Int {
  if slot is some(bus) { need_of(bus, now).ceil_div(layout.module_kw) } else { 0 }
}

// Each bid is that of the bus that's now on its cable.
spec fn are_true_bids(bids: [Bid], buses: [Bus?], layout: Layout, now: Time) -> Bool {
  bids.size == buses.size and every cable, slot in buses {
    bids[cable].modules == modules_needed(slot, layout, now)
      and if slot is some(bus) {
        bids[cable].spare == spare_of(bus, now, layout.modules * layout.module_kw)
      }
  }
}

// A step brings a new deal if a departure or a bus's needs have changed, a module has been disabled
// or enabled, or five minutes are up. Otherwise the old deal stands. A bus's needs are how many
// modules it wants, and whether it can wait for them.
pub spec fn has_renewed_deal(before: Cabinet, after: Cabinet, now: Time) -> Bool {
  has_new_needs = any cable, slot in after.buses {
    needed = modules_needed(slot, after.layout, now)
    bid = before.deal.bids[cable]
    bid.modules != needed or (needed > 0 and (bid.spare <= 20) != cannot_wait(after, cable, now))
  }

  if before.deal.is_outdated or has_new_needs or now - before.deal.held_at >= 300 {
    after.deal.held_at == now
      and not after.deal.is_outdated
      and are_true_bids(after.deal.bids, after.buses, after.layout, now)
  } else {
    after.deal == before.deal
  }
}

// This bus has no more time to spare than the twenty seconds that a handover takes.
spec fn cannot_wait(cabinet: Cabinet, cable: Int, now: Time) -> Bool {
  cabinet.buses.get(cable) is some(some(bus))
    and spare_of(bus, now, cabinet.layout.modules * cabinet.layout.module_kw) <= 20
}

// However old the deal is, a bus that can't wait only lacks a module if all those in service are
// for buses that can't wait either.
pub spec fn serves_those_who_cannot_wait(cabinet: Cabinet, now: Time) -> Bool {
  every cable, slot in cabinet.buses {
    if cannot_wait(cabinet, cable, now)
        and cabinet.deal.plan.count(owner => owner == cable)
          < modules_needed(slot, cabinet.layout, now) {
      every index, owner in cabinet.deal.plan {
        if cabinet.modules[index].is_in_service {
          owner is some(winner) and cannot_wait(cabinet, winner, now)
        }
      }
    }
  }
}

// The deal stands, except that it's outdated if a bus's departure has changed, or which modules are
// in service.
pub spec fn keeps_deal(before: Cabinet, after: Cabinet) -> Bool {
  has_new_departure = any cable, slot in before.buses {
    slot is some(was)
      and after.buses.get(cable) is some(some(same))
      and same.departure != was.departure
  }

  (after.deal.bids, after.deal.plan, after.deal.held_at)
      == (before.deal.bids, before.deal.plan, before.deal.held_at)
    and after.deal.in_service == before.deal.in_service
    and after.deal.is_outdated
      == (before.deal.is_outdated
        or has_new_departure
        or not has_same_service(before.modules, after.modules))
}

pub spec fn has_recent_deal(cabinet: Cabinet, now: Time) -> Bool {
  cabinet.deal.is_outdated or now - 300 < cabinet.deal.held_at <= now
}

// Each module has gone where it was dealt, unless its current had to stop first. One that was
// there already isn't switching.
pub spec fn has_followed_deal(before: Cabinet, after: Cabinet) -> Bool {
  after.modules.size == before.modules.size and every index, each in after.modules {
    (each.cable == after.deal.plan[index] or before.modules[index].kw > 0)
      and each.is_switching == (before.modules[index].cable != after.deal.plan[index])
  }
}

// No module that's out of service is on a bus, or dealt to one.
pub spec fn has_opened_disabled(cabinet: Cabinet) -> Bool {
  every index, each in cabinet.modules {
    each.is_in_service or (each.cable is none and cabinet.deal.plan[index] is none)
  }
}

pub spec fn has_same_buses_and_deal(before: Cabinet, after: Cabinet) -> Bool {
  after.buses == before.buses and after.deal == before.deal
}

pub fn Cabinet.plug(edit self, cable: Cable, take bus: Bus) {
  if cable >= @buses.size { fail Rejection.no_cable }
  if @buses[cable] is not none { fail Rejection.occupied }
  @buses[cable] = bus
}

pub fn Cabinet.set_departure(edit self, cable: Cable, time: Time, now: Time) {
  edit bus = @buses[cable] else fail Rejection.no_bus
  is_change = bus.departure != time
  bus.set_departure(time, now)
  if is_change { @deal.is_outdated = true }
}

pub fn Cabinet.set_service(edit self, index: Size, is_in_service: Bool) {
  @modules[index].set_service(is_in_service)
  @deal.is_outdated = true
}

pub fn Cabinet.turn_off(edit self) {
  claim total_kw(@modules) == 0 and has_same_switches(old self, self)
  claim has_same_service(old @modules, @modules)

  for edit each in @modules { each.drive(0) }
}

// The bus on this cable needs more power than it has, and one of its modules could give more.
pub spec fn could_take_more(cabinet: Cabinet, cable: Int, now: Time) -> Bool {
  cabinet.buses.get(cable) is some(some(bus))
    and kw_on(cabinet.modules, cable) < need_of(bus, now)
    and any each in cabinet.modules {
      each.cable == cable
        and not each.is_switching
        and each.is_in_service
        and each.kw < cabinet.layout.module_kw
    }
}

// Gives the bus on a cable as much more power as it and its modules can take, up to `budget`.
// Returns how much that was.
pub fn Cabinet.feed(edit self, cable: Cable, budget: Kw, now: Time) -> Kw {
  claim result <= budget and total_kw(@modules) == total_kw(old @modules) + result
  claim has_same_switches(old self, self) and has_same_buses_and_deal(old self, self)
  claim has_same_service(old @modules, @modules)
  claim every other: Int {
    if other != cable {
      kw_on(@modules, other) == kw_on(old @modules, other)
        and could_take_more(self, other, now) == could_take_more(old self, other, now)
    }
  }

  claim kw_on(@modules, cable) == kw_on(old @modules, cable) + result
  claim if result > 0 {
    @buses[cable] is some(fed) and kw_on(@modules, cable) <= need_of(fed, now)
  }

  claim if budget == 0 or not could_take_more(old self, cable, now) { @modules == old @modules }
  claim if kw_on(old @modules, cable) == 0 and result < budget {
    not could_take_more(self, cable, now)
  }

  bus = @buses[cable] else return 0
  limit = min(budget, bus.wanted_kw(now) - power_on(@modules, cable))
  var given = 0
  for index in 0..@modules.size {
    invariant total_kw(@modules) == total_kw(old @modules) + given
    invariant every at, each in @modules {
      if at >= index or not each.can_feed(cable) { each == (old @modules)[at] }
    }

    invariant if given < limit and kw_on(old @modules, cable) == 0 {
      every each in @modules[..index] {
        if each.can_feed(cable) { each.kw == @layout.module_kw }
      }
    }

    invariant if budget == 0 or not could_take_more(old self, cable, now) {
      @modules == old @modules
    }

    invariant every other: Int {
      kw_on(@modules, other) == kw_on(old @modules, other) + if other == cable { given } else { 0 }
    }

    if given < limit and @modules[index].can_feed(cable) and @modules[index].kw == 0 {
      kw = min(@layout.module_kw, limit - given)
      @modules[index].drive(kw)
      given += kw
    }
  }

  given
}

// Plays out the step that ends at `now`, and returns the buses that left. The modules are then
// all off, until the depot shares out its allowance.
pub fn Cabinet.step(edit self, now: Time) -> List<Bus> {
  claim total_kw(@modules) == 0 and has_begun_step(old self, self)
  claim has_charged_buses(old self, self, now)
  claim has_renewed_deal(old self, self, now) and has_followed_deal(old self, self)
  claim serves_those_who_cannot_wait(self, now)
  claim has_same_service(old @modules, @modules) and has_opened_disabled(self)

  step_buses(edit @buses, @modules)
  @deal.renew(collect_bids(@buses, @layout, now), @modules, now)
  follow_plan(edit @modules, @deal.plan)
  @release_buses(now)
}

fn step_buses(edit buses: List<Bus?>, modules: [PowerModule]) {
  proved require every cable, slot in buses {
    if slot is some(bus) { kw_on(modules, cable) <= bus.battery.accepts() }
  }

  claim buses.size == old buses.size
  claim every cable, slot in old buses {
    if slot is some(was) {
      buses[cable] is some(same) and has_taken_step(was, same, kw_on(modules, cable))
    } else {
      buses[cable] is none
    }
  }

  for cable, edit slot in buses {
    if edit slot is some(bus) { bus.step(power_on(modules, cable)) }
  }
}

fn follow_plan(edit modules: List<PowerModule>, plan: [Cable?]) {
  proved require plan.size == modules.size
  claim modules.size == old modules.size and has_same_service(old modules, modules)
  claim every index, each in modules {
    power_module.has_begun_step((old modules)[index], each)
      and each.is_switching == ((old modules)[index].cable != plan[index])
      and each.cable
        == if (old modules)[index].kw == 0 { plan[index] } else { (old modules)[index].cable }
  }

  for index, goal in plan { modules[index].head_for(goal) }
}

const no_bid = Bid { modules: 0, spare: Int.max_value() }

fn collect_bids(buses: [Bus?], layout: Layout, now: Time) -> List<Bid> {
  claim are_true_bids(result, buses, layout, now)
  claim every cable, bid in result { bid.modules == 0 or has_passed(buses, cable) }

  buses.map(slot => bid_of(slot, layout, now))
}

fn bid_of(slot: Bus?, layout: Layout, now: Time) -> Bid {
  bus = slot else return no_bid
  Bid {
    modules: bus.wanted_kw(now).ceil_div(layout.module_kw),
    spare: bus.rank(now, layout.cabinet_kw()),
  }
}

// A bus that's about to run out of time mustn't be left to wait for the next deal.
fn has_same_needs(bid: Bid, earlier: Bid) -> Bool {
  bid.modules == earlier.modules
    and (bid.modules == 0 or (bid.spare <= handover_time) == (earlier.spare <= handover_time))
}

fn Deal.renew(edit self, take bids: List<Bid>, modules: [PowerModule], now: Time) {
  proved require bids.size == @bids.size and modules.size == @plan.size
  claim @bids.size == bids.size and @plan.size == modules.size
  claim every cable, bid in @bids { has_same_needs(bids[cable], bid) }
  spec has_new_needs = any cable, bid in old bids { not has_same_needs(bid, (old @bids)[cable]) }
  claim if old @is_outdated or has_new_needs or now - old @held_at >= 300 {
    @bids == old bids
      and @held_at == now
      and not @is_outdated
      and every index, each in modules { @in_service[index] == each.is_in_service }
  } else {
    self == old self
  }

  is_unchanged = every cable, bid in bids { has_same_needs(bid, @bids[cable]) }
  if is_unchanged and not @is_outdated and now < @held_at + deal_interval { return }

  in_service = modules.map(each => each.is_in_service)
  plan = dealing.deal(modules.map(each => each.cable), in_service, bids)
  self = Deal { bids, in_service, plan, held_at: now }
}

// A cable stays locked until every module has been switched off it.
fn Cabinet.release_buses(edit self, now: Time) -> List<Bus> {
  claim @modules == old @modules
  claim @buses.size == old @buses.size and every cable, slot in old @buses {
    has_left =
      slot is some(bus) and bus.is_leaving(now) and @modules.all(each => each.cable != cable)
    @buses[cable] == if has_left { none } else { slot }
  }

  var departed = List<Bus>()
  for cable in 0..@buses.size {
    bus = @buses[cable] else continue
    if bus.is_leaving(now) and @modules.all(each => each.cable != cable) {
      departed.push(bus)
      @buses[cable] = none
    }
  }

  departed
}
