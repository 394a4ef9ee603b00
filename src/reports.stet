// Words the replies that describe the depot.
import ./battery { Battery }
import ./bus { Bus, Name }
import ./cabinet { power_on }
import ./caps { Cap }
import ./depot { Depot }
import ./layout { ModuleId, Place }
import ./power_module { PowerModule }
import ./rejection { Rejection }
import ./times { Time }

fn listing(lines: [Text]) -> Text {
  // A watcher tells events from replies by their first word.
  proved require every line in lines { not line.starts_with("EVENT ") }

  var reply = "OK {lines.size}"
  for line in lines { reply.add("\n{line}") }
  reply
}

// Lists one bus, or all of them.
pub fn status(depot: Depot, only: Name?) -> Text {
  name = only else return listing(depot.occupied_places().map(place => bus_line(depot, place)))
  listing([bus_line(depot, depot.find(name) else fail Rejection.no_bus)])
}

fn bus_line(depot: Depot, place: Place) -> Text {
  claim not result.starts_with("EVENT ")

  bus = depot.bus_at(place)
  cabinet = depot.cabinets[place.cabinet]
  kw = power_on(cabinet.modules, place.cable)
  spare = bus.time_to_spare(depot.now, depot.layout.cabinet_kw())
  fields: List<Text> = [
    "{place.label()} {activity(bus, kw, depot.now)}",
    charge_fields(bus.battery),
    "kw={kw} accepts={bus.battery.accepts()}",
    "modules={cabinet.modules.count(each => each.cable == place.cable)}",
    departure_field(bus),
    "spare={spare.map(seconds => "{seconds.floor_div(times.minute)}m") else "-"}",
  ]
  "{bus.name} {fields.join(" ")}"
}

fn charge_fields(battery: Battery) -> Text {
  "charge={battery.percent_of(battery.charge)} target={battery.percent_of(battery.target)}"
}

pub fn departure_field(bus: Bus) -> Text {
  "departs={bus.departure.map(time => times.label(time)) else "-"}"
}

fn activity(bus: Bus, kw: Int, now: Time) -> Str {
  if bus.is_leaving(now) { return "leaving" }
  if bus.stage is not :passed { return bus.stage.name }
  if bus.battery.missing() == 0 { "ready" } else if kw > 0 { "charging" } else { "waiting" }
}

pub fn short(buses: [Bus]) -> Text {
  listing(buses.map(bus => "{bus.name} {departure_field(bus)} {outcome_fields(bus.battery)}"))
}

pub fn outcome_fields(battery: Battery) -> Text {
  "{charge_fields(battery)} short_kwh={battery.missing_kwh()}"
}

pub fn modules(depot: Depot) -> Text {
  var lines = List<Text>()
  for cabinet_index, cabinet in depot.cabinets {
    for module_index, each in cabinet.modules {
      id = ModuleId { cabinet: cabinet_index, index: module_index }
      name = bus_on_module(depot, id)
      lines.push("{id.label()} {module_activity(each)} bus={name} kw={each.kw}")
    }
  }

  listing(lines)
}

// Returns the bus's name, or a dash if the module's switch is open.
pub fn bus_on_module(depot: Depot, id: ModuleId) -> Str {
  cable = depot.module_at(id).cable else return "-"
  depot.bus_at(Place { cabinet: id.cabinet, cable }).name
}

fn module_activity(power_module: PowerModule) -> Str {
  // One that was disabled on a bus has yet to be switched off it.
  if not power_module.is_in_service {
    return if power_module.cable is none { "disabled" } else { "switching" }
  }

  if power_module.is_switching { return "switching" }
  if power_module.cable is none { "open" } else { "connected" }
}

pub fn caps(depot: Depot) -> Text {
  ordered = depot.caps.entry_list().sorted_by(entry => (entry.value.from, entry.key[..]))
  var lines = List<Text>()
  for entry in ordered { lines.push(cap_line(entry.key, entry.value, depot.now)) }
  listing(lines)
}

fn cap_line(name: Name, cap: Cap, now: Time) -> Text {
  claim not result.starts_with("EVENT ")

  state = if cap.holds(now) { "active" } else { "booked" }
  repeat = if cap.terms.is_daily { " daily" } else { "" }
  "{name} {state} {period_fields(cap)} kw={cap.terms.kw}{repeat}"
}

pub fn period_fields(cap: Cap) -> Text {
  "from={times.label(cap.from)} until={times.label(cap.until)}"
}

pub fn site(depot: Depot) -> Text {
  power = "draw={depot.draw()} allowance={depot.allowance} limit={depot.layout.site_kw}"
  uncapped = if depot.allowance < depot.uncapped { " uncapped={depot.uncapped}" } else { "" }
  "OK time={times.label(depot.now)} {power} buses={depot.occupied_places().size}{uncapped}"
}
