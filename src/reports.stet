// Words the replies that describe the depot.
import ./bus { Name }
import ./depot { Depot }
import ./layout { Place }
import ./rejection { Rejection }
import ./times

fn listing(lines: [Text]) -> Text {
  var reply = "OK {lines.size}"
  for line in lines { reply.add("\n{line}") }
  reply
}

// Lists one bus, or all of them.
pub fn status(depot: Depot, only: Name?) -> Text {
  name = only else return listing(depot.occupied_places().map(place => bus_line(depot, place)))
  listing([bus_line(depot, depot.find(name) else fail Rejection.no_bus)])
}

fn bus_line(depot: Depot, place: Place) -> Text {
  bus = depot.bus_at(place)
  battery = bus.battery
  fields: List<Text> = [
    "{bus.name} {place.label()} {bus.stage.name}",
    "charge={battery.percent_of(battery.charge)} target={battery.percent_of(battery.target)}",
  ]
  fields.join(" ")
}

pub fn site(depot: Depot) -> Text {
  "OK time={times.label(depot.now)} buses={depot.occupied_places().size}"
}
