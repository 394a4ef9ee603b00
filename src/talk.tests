// Plays generated nights through the protocol, and compares each reply and event with a plain
// model.
import tasks
import ./layout { Layout }
import ./ledger { Booking, Ledger, Parked, Switch }
import ./scenes/helpers { field }
import ./state { Shared }

const start = 86_400 - 300  // So most nights run past midnight.

type Few = Int where 1 <= it <= 3
type Spot = Int where 0 <= it < 6
type BusName = ann | bo | cy | di | ed
type Charge = Int where 0 <= it <= 100
type Minutes = Int where 1 <= it <= 12
type Offset = Int where -3 <= it <= 8  // Minutes from now.
type Steps = Int where 1 <= it <= 30
type Power = Int where 0 <= it <= 300

table BusKind | kwh: Int | kw: Int | volts: Int | kohm: Int {
  usual       | 20       | 150     | 650        | 1_000
  small       | 3        | 61      | 200        | 20
  fast        | 12       | 333     | 1_000      | 100
  tiny        | 1        | 112     | 400        | 500
  leaky       | 20       | 150     | 651        | 65
  too_high    | 20       | 150     | 1_001      | 1_000
}

data Shape { cabinets: Few, cables: Few, modules: Few, has_large_modules: Bool }
data Arrival { kind: BusKind, charge: Charge, stay: Minutes? }

data Cut { first: Offset, second: Offset, kw: Power, is_daily: Bool }

type Action =
  | plug(BusName, Spot, Arrival, target: Charge)
  | depart(BusName, Minutes)
  | unplug(BusName)
  | allow(Power)
  | cap(BusName, Cut)  // Caps have the names of buses, which mustn't matter.
  | uncap(BusName)
  | disable(Spot)
  | enable(Spot)
  | wait(Steps)

type Cuts = List<Cut> where it.size <= 3
type Actions = List<Action> where it.size <= 12

// Returns the reply, or just the first two words of a refusal.
fn ask(line: Str) -> Text {
  var next_event: Int? = none
  respond(protocol.parse(line), edit next_event) catch reason { "ERR {reason.name}" }
}

fn list(line: Str) -> List<Text> {
  reply = ask(line)
  lines = reply.lines()
  expect lines[0] == "OK {lines.size - 1}"
  lines[1..].map(each => copy each)
}

fn kw_of(line: Str) -> Int { field(line, "kw").to_int() else panic("it's a number") }

fn act(edit model: Ledger, action: Action) {
  match action {
    :plug(name, spot, arrival, target) => plug(edit model, name, spot, arrival, target)
    :depart(name, minutes) => depart(edit model, name, minutes)
    :unplug(name) => expect ask("UNPLUG {name.name}") == model.depart(name.name, model.now)
    :allow(kw) => expect ask("ALLOW {kw}") == model.allow(kw)
    :cap(name, cut) => {
      booking = booking_of(name.name, cut, model.now)
      expect ask("CAP {name.name} {terms_of(booking)}") == model.cap(booking)
    }
    :uncap(name) => expect ask("UNCAP {name.name}") == model.uncap(name.name)
    :disable(spot) => expect ask("DISABLE {model.module_name(spot)}") == model.disable(spot)
    :enable(spot) => expect ask("ENABLE {model.module_name(spot)}") == model.enable(spot)
    :wait(steps) => for _ in 0..steps { step(edit model) }
  }

  compare(model)
}

fn plug(edit model: Ledger, name: BusName, spot: Spot, arrival: Arrival, target: Charge) {
  kind = arrival.kind
  details =
    "battery={kind.kwh} max={kind.kw} target={target} volts={kind.volts} insulation={kind.kohm}"
  reply = ask("PLUG {name.name} {model.cable_name(spot)} {arrival.charge} {details}")
  expect reply == model.plug(Parked {
    name: name.name,
    spot,
    kwh: kind.kwh,
    max_kw: kind.kw,
    charge: ledger.energy(kind.kwh, arrival.charge),
    target: ledger.energy(kind.kwh, target),
    volts: kind.volts,
    kohm: kind.kohm,
  })

  if arrival.stay is some(minutes) { depart(edit model, name, minutes) }
}

fn depart(edit model: Ledger, name: BusName, minutes: Minutes) {
  time = (model.now / 60 + minutes) * 60
  expect ask("DEPART {name.name} {ledger.hours_and_minutes(time)}") == model.depart(name.name, time)
}

fn booking_of(name: Str, cut: Cut, now: Int) -> Booking {
  Booking {
    name,
    first: ledger.hours_and_minutes(now + 60 * cut.first),
    second: ledger.hours_and_minutes(now + 60 * cut.second),
    kw: cut.kw,
    is_daily: cut.is_daily,
  }
}

fn terms_of(booking: Booking) -> Text {
  "{booking.first} {booking.second} {booking.kw}{if booking.is_daily { " daily" } else { "" }}"
}

// TRY changes nothing, and gives what SHORT does once that cap is booked under a new name.
fn try_and_book(edit model: Ledger, cut: Cut) {
  booking = booking_of("new", cut, model.now)
  tried = ask("TRY {terms_of(booking)}")
  compare(model)

  reply = ask("CAP new {terms_of(booking)}")
  expect reply == model.cap(booking)
  expect tried == if reply.starts_with("OK") { ask("SHORT") } else { reply }
}

fn step(edit model: Ledger) {
  before = list("MODULES")
  reply = ask("ADVANCE 10s")
  after = list("MODULES")
  expect reply == model.step(after.map(line => Switch {
    bus: field(line, "bus"),
    is_moving: line.contains(" switching "),
  }))

  for index, line in after {
    expect line.ends_with(" disabled bus=- kw=0") == model.disabled.has(index)
    if field(line, "bus") != field(before[index], "bus") {
      expect kw_of(before[index]) == 0 and kw_of(line) == 0
    }
  }

  compare(model)
}

fn compare(model: Ledger) {
  expect ask("SITE") == model.site()
  expect list("CAPS") == model.cap_lines()
  expect list("STATUS") == model.buses.map(bus => model.status_line(bus))

  modules = list("MODULES")
  for index, each in model.switches {
    kw = kw_of(modules[index])
    state = if model.disabled.has(index) {
      if each.bus == "-" { "disabled" } else { "switching" }
    } else if each.is_moving {
      "switching"
    } else if each.bus == "-" {
      "open"
    } else {
      "connected"
    }

    expect modules[index] == "{model.module_name(index)} {state} bus={each.bus} kw={kw}"
    expect kw <= if state == "connected" { model.layout.module_kw } else { 0 }
  }

  for bus in model.buses {
    expect bus.kw
      == modules.sum(line => if field(line, "bus") == bus.name { kw_of(line) } else { 0 })
  }
}

// The events of one moment may come in any order that `check_story` accepts.
fn compare_events(model: Ledger) {
  page = read_journal(journal => journal.page(1, 100_000))
  var events = List<Text>()
  for index, line in page.text.lines() {
    events.push(line.strip_prefix("EVENT {index + 1} ") else panic("it's misnumbered: {line}"))
  }

  expect events.sorted() == model.events.sorted()
  expect events.map(event => event.first_bytes(10)).is_sorted()
  check_story(events)
}

// A watcher who reads the events in order never sees a module on a bus that hasn't passed its
// checks, or on one that has left.
fn check_story(events: [Text]) {
  var passed = Set<Text>(), bus_on = Map<Text, Text>()
  for event in events {
    match event.words().list()[1] {
      "passed" => passed.add(field(event, "bus"))
      "left" => passed.swap_remove(field(event, "bus"))
      "switched" => bus_on[field(event, "module")] = field(event, "to")
      else => {}
    }

    expect bus_on.all((_, bus) => bus == "-" or passed.has(bus))
  }
}

test "all night, the replies and events are those of a plain model, and SHORT comes true" (
  shape: Shape,
  arrivals: [Arrival; 4],
  cuts: Cuts,
  actions: Actions,
  last_cut: Cut?,
) {
  Shape { cabinets, cables, modules, has_large_modules } = shape
  module_kw = if has_large_modules { 140 } else { 50 }
  layout = Layout { cabinets, cables, modules, module_kw, site_kw: 260 }
  with Shared = state.new(Depot(layout, start)) {
    var model = Ledger(layout, start)
    for spot, arrival in arrivals {
      act(edit model, :plug(BusName.all[spot], spot, arrival, 100))
    }

    for index, cut in cuts { act(edit model, :cap(BusName.all[index], cut)) }
    for action in actions { act(edit model, action) }
    if last_cut is some(cut) { try_and_book(edit model, cut) }

    predicted = list("SHORT")
    model.left_short.clear()
    while model.buses.any(bus => bus.departure is not none) { step(edit model) }
    expect predicted == model.left_short
    compare_events(model)
  }
}

const one_cable = Layout { cabinets: 1, cables: 1, modules: 1, module_kw: 60, site_kw: 60 }

test "the latest 100,000 events are kept" with Shared = state.new(Depot(one_cable, 0)) {
  for count in 1..=100_001 { change_depot(depot => depot.set_allowance(count % 2)) }
  expect read_journal(journal => journal.page(1, 1)).text.starts_with("EVENT 2 ")
}

test "an ADVANCE that's cut short doesn't say OK" with Shared = state.new(Depot(one_cable, 0)) {
  expect tasks.cancel_when(() => ask("ADVANCE 24h"), () => {}) == "ERR interrupted"
}

test "a SHORT or a TRY that's cut short doesn't say that all is well"
    with Shared = state.new(Depot(one_cable, 0)) {
  expect ask("PLUG 42 A1 0 battery=2000") == "OK"
  expect ask("DEPART 42 00:00") == "OK departs=2/00:00:00"
  request = each("SHORT", "TRY 22:00 23:00 0")
  expect tasks.cancel_when(() => ask(request), () => {}) == "ERR interrupted"
  expect list(request).size == 1
}
