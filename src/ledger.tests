// A plain model of the depot, written from README.md and NOTES.md, which calls none of its code.
// It's told where the modules' switches are, and works out every other reply and event by itself.
import ./layout { Layout }

pub data Parked {
  name: Text,
  spot: Int,  // The cables are numbered from 0 across the whole depot.
  kwh: Int,
  max_kw: Int,
  charge: Int,  // This and the target are in kilowatts for ten seconds.
  target: Int,
  volts: Int,
  kohm: Int,
  steps_here: Int = 0,
  departure: Int? = none,
  kw: Int = 0,
}

pub data Switch { bus: Text = "-", is_moving: Bool = false }

pub data Ledger {
  layout: Layout,
  now: Int,
  allowance: Int,
  switches: List<Switch>,
  buses: List<Parked> = [],  // They're in the order of their cables.
  events: List<Text> = [],
  left_short: List<Text> = [],  // Each is worded as SHORT words it.
}

pub fn Ledger.new(layout: Layout, now: Int) -> Ledger {
  switches = List.filled(layout.cabinets * layout.modules, Switch {})
  Ledger { layout, now, allowance: layout.site_kw, switches }
}

pub fn energy(kwh: Int, percent: Int) -> Int { (kwh * 360 * percent).ceil_div(100) }

pub fn hours_and_minutes(time: Int) -> Text {
  "{(time / 3_600 % 24).zero_pad(2)}:{(time / 60 % 60).zero_pad(2)}"
}

fn clock(time: Int) -> Text {
  "{1 + time / 86_400}/{hours_and_minutes(time)}:{(time % 60).zero_pad(2)}"
}

fn letter(cabinet: Int) -> Str { ["A", "B", "C", "D", "E", "F"][cabinet] }

fn Parked.percent(self, amount: Int) -> Int { amount * 100 / (@kwh * 360) }

fn Parked.accepts_at(self, charge: Int) -> Int {
  quarters = 1 + [70, 80, 90].count(percent => @percent(charge) < percent)
  min((@max_kw * quarters).ceil_div(4), max(@target - charge, 0))
}

fn Parked.check(self) -> Str {
  if @steps_here == 0 { return "locking" }
  if @steps_here == 1 { return "handshake" }
  if @volts < 200 or @volts > 1_000 { return "failed_voltage" }
  if @steps_here == 2 { return "insulation_test" }
  if @kohm * 1_000 < @volts * 100 { "failed_insulation" } else { "passed" }
}

fn Parked.is_due(self, now: Int) -> Bool { @departure is some(time) and time <= now }

fn Parked.charges(self) -> Text { "charge={@percent(@charge)} target={@percent(@target)}" }

fn Parked.departs(self) -> Text { "departs={@departure.map(time => clock(time)) else "-"}" }

fn Ledger.spare(self, bus: Parked) -> Int? {
  var spare = (try bus.departure) - @now, charge = bus.charge
  while charge < bus.target {
    charge += min(bus.accepts_at(charge), @layout.modules * @layout.module_kw)
    spare -= 10
  }

  spare
}

pub fn Ledger.cable_name(self, spot: Int) -> Text {
  "{letter(spot / @layout.cables)}{1 + spot % @layout.cables}"
}

pub fn Ledger.module_name(self, index: Int) -> Text {
  "{letter(index / @layout.modules)}.m{1 + index % @layout.modules}"
}

fn Ledger.note(edit self, event: Str) { @events.push("{clock(@now)} {event}") }

// This and the other commands return the reply, or just the first two words of a refusal.
pub fn Ledger.plug(edit self, bus: Parked) -> Text {
  if bus.spot >= @layout.cabinets * @layout.cables { return "ERR no_cable" }
  if @buses.any(other => other.name == bus.name) { return "ERR duplicate" }
  if @buses.any(other => other.spot == bus.spot) { return "ERR occupied" }
  @buses.push(bus)
  @buses.sort_by(each => each.spot)
  @note("plugged bus={bus.name} cable={@cable_name(bus.spot)}")
  "OK"
}

pub fn Ledger.depart(edit self, name: Str, time: Int) -> Text {
  at = @buses.find_where(bus => bus.name == name) else return "ERR no_bus"
  if @buses[at].is_due(@now) { return "ERR leaving" }
  if @buses[at].departure != time { @note("scheduled bus={name} departs={clock(time)}") }
  @buses[at].departure = time
  if time == @now { "OK" } else { "OK departs={clock(time)}" }
}

pub fn Ledger.allow(edit self, kw: Int) -> Text {
  if kw > @layout.site_kw { return "ERR over_limit" }
  if kw != @allowance { @note("allowance kw={kw}") }
  @allowance = kw
  @share_allowance()
  "OK draw={@buses.sum(bus => bus.kw)}"
}

fn Ledger.share_allowance(edit self) {
  var left = @allowance
  turns = List.filled_by(@buses.size, at => (@spare(@buses[at]) else Int.max_value(), at))
  for (_, at) in turns.sorted() {
    edit bus = @buses[at]
    supply =
      @layout.module_kw * @switches.count(each => each.bus == bus.name and not each.is_moving)
    bus.kw = if bus.is_due(@now) { 0 } else { min(min(bus.accepts_at(bus.charge), supply), left) }
    left -= bus.kw
  }
}

// `switches` says where the modules are after this step.
pub fn Ledger.step(edit self, switches: [Switch]) -> Text {
  @now += 10
  before = replace(edit @buses, [])
  for bus in before {
    if bus.is_due(@now) and bus.kw == 0 { @see_off(bus) } else { @play_step(bus) }
  }

  for index, each in switches {
    if each.bus == @switches[index].bus { continue }
    @note("switched module={@module_name(index)} from={@switches[index].bus} to={each.bus}")
  }

  @switches = copy switches
  @share_allowance()
  "OK time={clock(@now)}"
}

fn Ledger.see_off(edit self, bus: Parked) {
  outcome = "{bus.charges()} short_kwh={max(bus.target - bus.charge, 0).ceil_div(360)}"
  @note("left bus={bus.name} {outcome}")
  if bus.charge < bus.target { @left_short.push("{bus.name} {bus.departs()} {outcome}") }
}

fn Ledger.play_step(edit self, was: Parked) {
  bus = Parked { ..was, charge: was.charge + was.kw, steps_here: was.steps_here + 1 }
  if bus.check() != was.check() and bus.check() is not "handshake" | "insulation_test" {
    @note("{bus.check()} bus={bus.name}")
  }

  percent = bus.percent(bus.charge)
  if was.charge < bus.target <= bus.charge {
    @note("ready bus={bus.name} charge={percent}")
  } else if percent / 10 > was.percent(was.charge) / 10 {
    @note("progress bus={bus.name} charge={percent}")
  }

  @buses.push(bus)
}

pub fn Ledger.status_line(self, bus: Parked) -> Text {
  modules = @switches.count(each => each.bus == bus.name)
  spare = @spare(bus).map(seconds => "{seconds.floor_div(60)}m") else "-"
  power = "kw={bus.kw} accepts={bus.accepts_at(bus.charge)} modules={modules}"
  "{bus.name} {@cable_name(bus.spot)} {@state(bus)} {bus.charges()} {power} {bus.departs()} spare={spare}"
}

fn Ledger.state(self, bus: Parked) -> Str {
  if bus.is_due(@now) { return "leaving" }
  if bus.check() != "passed" { return bus.check() }
  if bus.kw > 0 { "charging" } else if bus.charge < bus.target { "waiting" } else { "ready" }
}

pub fn Ledger.site(self) -> Text {
  power = "draw={@buses.sum(bus => bus.kw)} allowance={@allowance} limit={@layout.site_kw}"
  "OK time={clock(@now)} {power} buses={@buses.size}"
}
