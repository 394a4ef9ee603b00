// Parses a line into a request. README.md lists the commands.
import ./battery { Battery, CapacityKwh, Kw, Percent, RatingKw }
import ./bus { Bus, Name }
import ./caps { Terms }
import ./checks { Volts, Wiring }
import ./layout { ModuleId, Place }
import ./rejection { Rejection }
import ./times { TimeOfDay }

pub type Request =
  | plug(Place, Bus)
  | depart(Name, TimeOfDay)
  | unplug(Name)
  | allow(Kw)
  | cap(Name, Terms)
  | uncap(Name)
  | caps
  | status(Name?)
  | short
  | try_cap(Terms)
  | modules
  | disable(ModuleId)
  | enable(ModuleId)
  | site
  | watch(from: Int?)
  | advance(steps: Int)

// Other white space, such as a form feed, doesn't count.
pub fn is_blank(line: [u8]) -> Bool { line.all(byte => byte is ' ' | '\t') }

pub fn parse(line: [u8]) -> Request {
  claim if succeeds and result is :allow(kw) {
    line.word_list() is [command, number] and command == "ALLOW" and number.parse_digits(10) == kw
  }

  claim if succeeds and result is :disable(_) {
    line.word_list() is [command, _] and command == "DISABLE"
  }

  claim if succeeds and result is :enable(_) {
    line.word_list() is [command, _] and command == "ENABLE"
  }

  words = (line.utf8() else fail Rejection.unknown).words().list()
  command = words.first() else fail Rejection.unknown
  args = words[1..]
  match command {
    "PLUG" => {
      [name, place, charge, ..] = args else fail Rejection.args
      :plug(layout.parse_place(place) else fail Rejection.bad, parse_bus(name, charge, args[3..]))
    }
    "DEPART" => {
      [name, time] = args else fail Rejection.args
      :depart(parse_name(name), parse_time(time))
    }
    "UNPLUG" => :unplug(parse_name(only_arg(args)))
    "ALLOW" => :allow(Kw.of(parse_number(only_arg(args))) else fail Rejection.bad)
    "CAP" => {
      [name, begins, ends, kw, ..] = args else fail Rejection.args
      is_daily = parse_daily(args[4..])
      :cap(parse_name(name), parse_terms(begins, ends, kw, is_daily))
    }
    "UNCAP" => :uncap(parse_name(only_arg(args)))
    "CAPS" => without_args(:caps, args)
    "STATUS" => :status(if args.is_empty() { none } else { parse_name(only_arg(args)) })
    "SHORT" => without_args(:short, args)
    "TRY" => {
      [begins, ends, kw, ..] = args else fail Rejection.args
      :try_cap(parse_terms(begins, ends, kw, is_daily: parse_daily(args[3..])))
    }
    "MODULES" => without_args(:modules, args)
    "DISABLE" => :disable(parse_module(only_arg(args)))
    "ENABLE" => :enable(parse_module(only_arg(args)))
    "SITE" => without_args(:site, args)
    "WATCH" => :watch(if args.is_empty() { none } else { parse_number(only_arg(args)) })
    "ADVANCE" => :advance(parse_steps(only_arg(args)))
    else => fail Rejection.unknown
  }
}

fn without_args(take request: Request, args: [Str]) -> Request {
  if not args.is_empty() { fail Rejection.args }
  request
}

fn only_arg(args: [Str]) -> Str {
  [word] = args else fail Rejection.args
  word
}

// Reads what follows a cap's kW, and returns whether the cap is daily.
fn parse_daily(words: [Str]) -> Bool {
  match words {
    [] => false
    ["daily"] => true
    else => fail Rejection.args
  }
}

// What PLUG can say about a bus, as in `target=90`. The defaults are those of a usual city bus.
table Detail | default: Int {
  battery    | 400
  max        | 150
  target     | 100
  volts      | 650
  insulation | 1_000
}

fn parse_details(words: [Str]) -> Map<Detail, Int> {
  var details = Map<Detail, Int>()
  for word in words {
    (key, value) = word.cut('=')
    detail = Detail.from_name(key) else fail Rejection.args
    if details.has(detail) { fail Rejection.args }
    details[detail] = parse_number(value else fail Rejection.args)
  }

  for detail in Detail.all { _ = details.get_or_insert(detail, detail.default) }
  details
}

fn parse_bus(name: Str, charge: Str, words: [Str]) -> Bus {
  details = parse_details(words)
  battery = Battery(
    capacity_kwh: CapacityKwh.of(details[:battery]) else fail Rejection.bad,
    max_kw: RatingKw.of(details[:max]) else fail Rejection.bad,
    charge: Percent.of(parse_number(charge)) else fail Rejection.bad,
    target: Percent.of(details[:target]) else fail Rejection.bad,
  )
  wiring = Wiring {
    volts: Volts.of(details[:volts]) else fail Rejection.bad,
    insulation_kohm: Size.of(details[:insulation]) else fail Rejection.bad,
  }

  Bus(parse_name(name), battery, wiring)
}

fn parse_terms(first: Str, second: Str, kw: Str, is_daily: Bool) -> Terms {
  (begins, ends) = (parse_time(first), parse_time(second))
  if begins == ends { fail Rejection.bad }

  // A number that's too large for a Kw is over any site's limit.
  Terms { begins, ends, kw: Kw.of(parse_number(kw)) else fail Rejection.over_limit, is_daily }
}

// Reads a span such as 30s, 5m or 2h, which has to be a whole number of steps, and a day at most.
fn parse_steps(word: Str) -> Int {
  for (suffix, unit) in [("s", 1), ("m", times.minute), ("h", times.hour)] {
    count = parse_number(word.strip_suffix(suffix) else continue)
    if count > times.day / unit or count * unit % times.step != 0 { fail Rejection.bad }
    return count * unit / times.step
  }

  fail Rejection.bad
}

fn parse_number(word: Str) -> Int { word.parse_digits(10) else fail Rejection.bad }

fn parse_time(word: Str) -> TimeOfDay { times.parse_time_of_day(word) else fail Rejection.bad }

fn parse_module(word: Str) -> ModuleId { layout.parse_module(word) else fail Rejection.bad }

fn parse_name(word: Str) -> Name { Name.of(word) else fail Rejection.bad }

expect parse("PLUG 42 A1 20")
  == parse("PLUG 42 A1 20 battery=400 max=150 target=100 volts=650 insulation=1000")
