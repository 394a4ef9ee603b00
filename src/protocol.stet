// Parses a line into a request. README.md lists the commands.
import ./battery { Battery, CapacityKwh, Percent }
import ./bus { Bus, Name }
import ./layout { Place }
import ./rejection { Rejection }

pub type Request = plug(Place, Bus) | status(Name?)

pub fn parse(line: [u8]) -> Request {
  words = (line.utf8() else fail Rejection.unknown).words().list()
  match words[..] {
    ["PLUG", name, place, charge, ..] =>
      :plug(layout.parse_place(place) else fail Rejection.bad, parse_bus(name, charge, words[4..]))
    ["STATUS"] => :status(none)
    ["STATUS", name] => :status(parse_name(name))
    ["PLUG" | "STATUS", ..] => fail Rejection.args
    else => fail Rejection.unknown
  }
}

// What PLUG can say about a bus, as in `target=90`. The defaults are those of a usual city bus.
table Detail | default: Int {
  battery    | 400
  target     | 100
}

fn parse_details(words: [Str]) -> Map<Detail, Int> {
  var details = Map<Detail, Int>()
  for word in words {
    (key, value) = word.cut('=')
    detail = Detail.from_name(key) else fail Rejection.args
    if details.has(detail) { fail Rejection.args }
    details[detail] = parse_number(value else fail Rejection.args)
  }

  for detail in Detail.all { _ = details.get_or_insert(detail, detail.default) }
  details
}

fn parse_bus(name: Str, charge: Str, words: [Str]) -> Bus {
  details = parse_details(words)
  battery = Battery(
    capacity_kwh: CapacityKwh.of(details[:battery]) else fail Rejection.bad,
    charge: Percent.of(parse_number(charge)) else fail Rejection.bad,
    target: Percent.of(details[:target]) else fail Rejection.bad,
  )
  Bus { name: parse_name(name), battery }
}

fn parse_number(word: Str) -> Int { word.parse_digits(10) else fail Rejection.bad }

fn parse_name(word: Str) -> Name { Name.of(word) else fail Rejection.bad }
