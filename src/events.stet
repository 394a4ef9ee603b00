// What has happened in the depot. Events are found by comparing it before and after each change, so
// the depot's own rules don't have to report anything.
import shared_state { Queue, Visitor }
import ./bus { Bus }
import ./depot { Depot }
import ./layout { ModuleId, Place }
import ./reports
import ./times

const progress_step = 10  // A battery's progress is reported at each multiple of this percentage.

// The latest events, as lines for callers. They're numbered from 1.
pub type Journal { capacity: Size, lines: Queue<Text> = Queue(), pub readonly next_number: Int = 1 }

pub fn Journal.new(capacity: Size) -> Journal { Journal { capacity } }

pub fn Journal.visit(edit self, edit visitor: Visitor) { @lines.visit(edit visitor) }

// Returns whether anything happened.
pub fn Journal.record(edit self, before: Depot, after: Depot) -> Bool {
  events = between(before, after)
  for event in events {
    @lines.push_back("EVENT {@next_number} {times.label(after.now)} {event}\n")
    @next_number += 1
    if @lines.size() > @capacity { @lines.pop_front() }
  }

  not events.is_empty()
}

pub data Page { text: Text, next_number: Int }

// Returns up to `limit` events from number `from` on, or from the oldest if that one is gone.
pub fn Journal.page(self, from: Int, limit: Size) -> Page {
  require from <= @next_number

  oldest = @next_number - @lines.size()
  start = max(from, oldest)
  end = min(start + limit, @next_number)
  var text = ""
  for number in start..end {
    text.add(@lines.get(number - oldest) else panic("it's still kept"))
  }

  Page { text, next_number: end }
}

fn between(before: Depot, after: Depot) -> List<Text> {
  var events = List<Text>()
  if after.allowance != before.allowance { events.push("allowance kw={after.allowance}") }
  for cabinet_index, cabinet in after.cabinets {
    earlier = before.cabinets[cabinet_index]
    for cable, slot in cabinet.buses {
      bus = slot else continue
      place = Place { cabinet: cabinet_index, cable }
      add_bus_events(edit events, earlier.buses[cable], bus, place)
    }

    for module_index in 0..cabinet.modules.size {
      id = ModuleId { cabinet: cabinet_index, index: module_index }
      add_module_events(edit events, before, after, id)
    }

    // Departures come last, or a watcher would see a bus drive off with a module still on it.
    for cable, slot in earlier.buses {
      // A bus takes no charge in its last step, so `gone` has what it left with.
      if slot is some(gone) and cabinet.buses[cable] is none {
        events.push("left bus={gone.name} {reports.outcome_fields(gone.battery)}")
      }
    }
  }

  events
}

fn add_bus_events(edit events: List<Text>, before: Bus?, bus: Bus, place: Place) {
  was = before else return events.push("plugged bus={bus.name} cable={place.label()}")

  if bus.stage != was.stage and bus.stage is :passed | :failed_voltage | :failed_insulation {
    events.push("{bus.stage.name} bus={bus.name}")
  }

  if bus.departure != was.departure {
    events.push("scheduled bus={bus.name} {reports.departure_field(bus)}")
  }

  if bus.battery.charge == was.battery.charge { return }
  percent = bus.battery.percent_of(bus.battery.charge)
  if bus.battery.missing() == 0 {
    events.push("ready bus={bus.name} charge={percent}")
  } else if percent / progress_step > was.battery.percent_of(was.battery.charge) / progress_step {
    events.push("progress bus={bus.name} charge={percent}")
  }
}

fn add_module_events(edit events: List<Text>, before: Depot, after: Depot, id: ModuleId) {
  was = before.module_at(id)
  power_module = after.module_at(id)
  if power_module.is_in_service != was.is_in_service {
    kind = if power_module.is_in_service { "enabled" } else { "disabled" }
    events.push("{kind} module={id.label()}")
  }

  if power_module.cable != was.cable {
    from = reports.bus_on_module(before, id)
    to = reports.bus_on_module(after, id)
    events.push("switched module={id.label()} from={from} to={to}")
  }
}
