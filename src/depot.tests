// Plays generated nights in small, crowded depots, and watches the rules from outside.
import ./battery { Battery, Percent }
import ./checks { Wiring }
import ./forecast

const small = Layout { cabinets: 2, cables: 3, modules: 3, module_kw: 50, site_kw: 250 }

type Spot = Int where 0 <= it < 6
type Minutes = Int where 1 <= it <= 60
type Steps = Int where 1 <= it <= 60
type Offset = Int where -5 <= it <= 60
type CapName = grid | peak | late
type Allowance = Int where 0 <= it <= 250

type FewCabinets = Int where 1 <= it <= 3
type Few = Int where 1 <= it <= 6
type ModuleKw = Int where 1 <= it <= 250
type SiteKw = Int where 0 <= it <= 600

data Shape {
  cabinets: FewCabinets,
  cables: Few,
  modules: Few,
  module_kw: ModuleKw,
  site_kw: SiteKw,
}

table BusKind | kwh: Int | kw: Int {
  tiny        | 1        | 500
  slow        | 20       | 40
  usual       | 40       | 101
  fast        | 60       | 200
}

data Arrival { kind: BusKind, charge: Percent, stay: Minutes? }

type Action =
  | plug(Spot, Arrival, target: Percent, is_leaky: Bool)
  | depart(Spot, Minutes)
  | unplug(Spot)
  | allow(Allowance)
  | cap(CapName, from: Offset, length: Minutes, Allowance, is_daily: Bool)
  | uncap(CapName)
  | service(Spot, is_in_service: Bool)
  | wait(Steps)

type Actions = List<Action> where it.size <= 24

fn plug_in(
  edit site: Depot,
  spot: Spot,
  arrival: Arrival,
  target: Percent = 100,
  is_leaky: Bool = false,
) {
  battery = Battery(arrival.kind.kwh, arrival.kind.kw, arrival.charge, target)
  wiring = Wiring { volts: 650, insulation_kohm: if is_leaky { 1 } else { 1_000 } }
  place = Place { cabinet: spot / site.layout.cables, cable: spot % site.layout.cables }
  site.plug(place, Bus("{spot}", battery, wiring))
  if arrival.stay is some(minutes) { site.set_departure("{spot}", site.now + 60 * minutes) }
}

fn play(layout: Layout, arrivals: [Arrival; 5], actions: [Action]) -> Depot {
  var site = Depot(layout, 0)
  for spot, arrival in arrivals {
    if spot < layout.cabinets * layout.cables { plug_in(edit site, spot, arrival) }
  }

  for action in actions {
    before = site
    act(edit site, action) catch _ { expect site == before }
    check_safety(site)
    if action is not :service(_, _) { expect disabled(site) == disabled(before) }
  }

  site
}

fn act(edit site: Depot, action: Action) {
  match action {
    :plug(spot, arrival, target, is_leaky) => plug_in(edit site, spot, arrival, target, is_leaky)
    :depart(spot, minutes) => site.set_departure("{spot}", site.now + 60 * minutes)
    :unplug(spot) => site.set_departure("{spot}", site.now)
    :allow(kw) => {
      site.set_allowance(kw)
      check_power(site)
    }
    :cap(name, from, length, kw, is_daily) => change_caps(
      edit site,
      each => each.book_cap(name.name, Terms {
        begins: minutes_on(each, from),
        ends: minutes_on(each, from + length),
        kw,
        is_daily,
      }),
    )
    :uncap(name) => change_caps(edit site, each => each.remove_cap(name.name))
    :service(spot, is_in_service) => set_service(edit site, spot, is_in_service)
    :wait(steps) => for _ in 0..steps { _ = checked_step(edit site) }
  }
}

fn minutes_on(site: Depot, minutes: Int) -> Int {
  (site.now / 60 + minutes).floor_mod(24 * 60) * 60
}

fn change_caps(edit site: Depot, change: fn(edit Depot) fails Rejection) {
  before = site
  change(edit site)
  if site.allowance == before.allowance {
    expect site.cabinets == before.cabinets
  } else {
    check_power(site)
  }
}

// The modules are numbered from 0 across the whole depot.
fn disabled(site: Depot) -> Set<Int> {
  var spots = Set<Int>()
  for spot, each in site.cabinets.flat_map(cabinet => cabinet.modules) {
    if not each.is_in_service { spots.add(spot) }
  }

  spots
}

fn set_service(edit site: Depot, spot: Spot, is_in_service: Bool) {
  before = site
  id = ModuleId { cabinet: spot / site.layout.modules, index: spot % site.layout.modules }
  site.set_service(id, is_in_service)

  var expected = disabled(before)
  if is_in_service { expected.swap_remove(spot) } else { expected.add(spot) }
  expect disabled(site) == expected
  if expected == disabled(before) { expect site == before } else { check_power(site) }
  expect switches(site) == switches(before)
}

fn switches(site: Depot) -> List<Int?> {
  site.cabinets.flat_map(cabinet => cabinet.modules.map(each => each.cable))
}

fn checked_step(edit site: Depot) -> List<Bus> {
  before = site
  departed = site.step()
  check_safety(site)
  check_power(site)
  check_modules(site)
  check_change(before, site, departed)
  departed
}

const far_off = 1 << 40  // The time to spare of a bus that has no departure.

// What an onlooker can tell about one bus.
data Seen { cabinet: Size, spare: Int, wants_kw: Int, usable_kw: Int, kw: Int, modules: Int }

fn look_at(site: Depot, place: Place) -> Seen {
  bus = site.bus_at(place)
  own = site.cabinets[place.cabinet].modules.filter(each => each.cable == place.cable)
  is_staying = (bus.departure else Int.max_value()) > site.now
  module_kw = site.layout.module_kw
  charging_time = 10 * bus.battery.steps_to_target(site.layout.modules * module_kw)
  wants_kw = if is_staying and bus.stage is :passed { bus.battery.accepts() } else { 0 }
  Seen {
    cabinet: place.cabinet,
    spare: bus.departure.map(time => time - site.now - charging_time) else far_off,
    wants_kw,
    usable_kw: min(
      wants_kw,
      own.count(each => each.is_in_service and not each.is_switching) * module_kw,
    ),
    kw: own.sum(each => each.kw),
    modules: own.size,
  }
}

fn look(site: Depot) -> List<Seen> { site.occupied_places().map(place => look_at(site, place)) }

fn check_safety(site: Depot) {
  modules = site.cabinets.flat_map(cabinet => cabinet.modules)
  expect modules.sum(each => each.kw) <= site.allowance
  expect site.caps.all((_, cap) => site.now < cap.from or site.allowance <= cap.terms.kw)
  expect modules.all(each => each.kw <= site.layout.module_kw)
  expect modules.all(each => each.kw == 0 or not each.is_switching)
  expect modules.all(each => each.kw == 0 or each.is_in_service)
  for cabinet in site.cabinets {
    for each in cabinet.modules {
      if each.cable is some(cable) { expect cabinet.buses[cable]?.stage == :passed }
    }
  }
}

// No allowance goes to waste, and none goes to a bus while a more urgent one could use it.
fn check_power(site: Depot) {
  buses = look(site)
  expect buses.sum(bus => bus.kw) == min(site.allowance, buses.sum(bus => bus.usable_kw))
  for bus in buses {
    expect bus.kw <= bus.usable_kw
    if bus.kw < bus.usable_kw {
      expect buses.all(other => other.kw == 0 or other.spare <= bus.spare)
    }
  }
}

// After a step, no disabled module is on a bus. Once a cabinet has finished switching, a bus only
// lacks a module if all those in service are needed by buses that it hadn't overtaken five minutes
// ago. If it can't wait, then nor can they.
fn check_modules(site: Depot) {
  module_kw = site.layout.module_kw
  for index, cabinet in site.cabinets {
    expect cabinet.modules.all(each => each.is_in_service or each.cable is none)
    if cabinet.modules.any(each => each.is_switching) { continue }
    buses = look(site).filter(bus => bus.cabinet == index)
    for bus in buses {
      expect bus.modules <= bus.wants_kw.ceil_div(module_kw)
      if bus.modules * module_kw >= bus.wants_kw { continue }
      expect buses.sum(other => other.modules) == cabinet.modules.count(each => each.is_in_service)
      expect buses.all(other => other.modules == 0 or other.spare <= bus.spare + 300)
      if bus.spare <= 20 {
        expect buses.all(other => other.modules == 0 or other.spare <= 20)
      }
    }
  }
}

fn check_change(before: Depot, after: Depot, departed: [Bus]) {
  for cabinet_index, cabinet in after.cabinets {
    for module_index, each in cabinet.modules {
      earlier = before.cabinets[cabinet_index].modules[module_index]
      expect each.cable == earlier.cable or (earlier.kw == 0 and each.kw == 0)
    }
  }

  for place in before.occupied_places() {
    was = before.bus_at(place)
    kw = look_at(before, place).kw
    if after.cabinets[place.cabinet].buses[place.cable] is some(bus) {
      expect bus.battery.charge == was.battery.charge + kw
      expect after.now < (bus.departure else 1_000_000) + 20
    } else {
      expect was.departure is some(time) and time <= after.now
      expect kw == 0 and departed.any(bus => bus.name == was.name and bus.battery == was.battery)
    }
  }
}

test "every rule holds all night, and the buses that leave short are those that were forecast" (
  arrivals: [Arrival; 5],
  actions: Actions,
) {
  check_night(small, arrivals, actions)
}

test "the same goes for depots of other shapes" (
  shape: Shape,
  arrivals: [Arrival; 5],
  actions: Actions,
) {
  Shape { cabinets, cables, modules, module_kw, site_kw } = shape
  check_night(Layout { cabinets, cables, modules, module_kw, site_kw }, arrivals, actions)
}

fn check_night(layout: Layout, arrivals: [Arrival; 5], actions: [Action]) {
  var site = play(layout, arrivals, actions), departed = List<Bus>()
  predicted = forecast.short_buses(site)
  while site.occupied_places().any(place => site.bus_at(place).departure is not none) {
    departed.append(checked_step(edit site))
  }

  expect predicted == departed.filter(bus => bus.battery.charge < bus.battery.target)
}

test "a bus with a minute to spare and the depot to itself leaves full" (
  kind: BusKind,
  charge: Percent,
) {
  var site = Depot(small, 0)
  plug_in(edit site, 0, Arrival { kind, charge, stay: none })
  battery = site.bus_at(Place { cabinet: 0, cable: 0 }).battery
  site.set_departure("0", 10 * battery.steps_to_target(3 * small.module_kw) + 60)
  expect forecast.short_buses(site).is_empty()
}
