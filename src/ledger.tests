// A plain model of the depot, written from README.md and NOTES.md, which calls none of its code.
// It's told where the modules' switches are, and works out every other reply and event by itself.
import ./layout { Layout }

pub data Parked {
  name: Text,
  spot: Int,  // The cables are numbered from 0 across the whole depot.
  kwh: Int,
  max_kw: Int,
  charge: Int,  // This and the target are in kilowatts for ten seconds.
  target: Int,
  volts: Int,
  kohm: Int,
  steps_here: Int = 0,
  departure: Int? = none,
  kw: Int = 0,
}

pub data Switch { bus: Text = "-", is_moving: Bool = false }

// A cap, whose times of day are as they were typed.
pub data Booking { name: Text, first: Text, second: Text, kw: Int, is_daily: Bool }

data Booked { booking: Booking, from: Int, until: Int, full_from: Int }

pub data Ledger {
  layout: Layout,
  now: Int,
  allowance: Int,
  allowed: Int,  // ALLOW's latest number.
  switches: List<Switch>,
  buses: List<Parked> = [],  // They're in the order of their cables.
  caps: List<Booked> = [],
  disabled: Set<Int> = Set(),  // The modules are numbered as in `switches`.
  events: List<Text> = [],
  left_short: List<Text> = [],  // Each is worded as SHORT words it.
}

pub fn Ledger.new(layout: Layout, now: Int) -> Ledger {
  switches = List.filled(layout.cabinets * layout.modules, Switch {})
  Ledger { layout, now, allowance: layout.site_kw, allowed: layout.site_kw, switches }
}

pub fn energy(kwh: Int, percent: Int) -> Int { (kwh * 360 * percent).ceil_div(100) }

pub fn hours_and_minutes(time: Int) -> Text {
  "{(time / 3_600 % 24).zero_pad(2)}:{(time / 60 % 60).zero_pad(2)}"
}

fn clock(time: Int) -> Text {
  "{1 + time / 86_400}/{hours_and_minutes(time)}:{(time % 60).zero_pad(2)}"
}

fn letter(cabinet: Int) -> Str { ["A", "B", "C", "D", "E", "F"][cabinet] }

fn Parked.percent(self, amount: Int) -> Int { amount * 100 / (@kwh * 360) }

fn Parked.accepts_at(self, charge: Int) -> Int {
  quarters = 1 + [70, 80, 90].count(percent => @percent(charge) < percent)
  min((@max_kw * quarters).ceil_div(4), max(@target - charge, 0))
}

fn Parked.check(self) -> Str {
  if @steps_here == 0 { return "locking" }
  if @steps_here == 1 { return "handshake" }
  if @volts < 200 or @volts > 1_000 { return "failed_voltage" }
  if @steps_here == 2 { return "insulation_test" }
  if @kohm * 1_000 < @volts * 100 { "failed_insulation" } else { "passed" }
}

fn Parked.is_due(self, now: Int) -> Bool { @departure is some(time) and time <= now }

fn Parked.charges(self) -> Text { "charge={@percent(@charge)} target={@percent(@target)}" }

fn Parked.departs(self) -> Text { "departs={@departure.map(time => clock(time)) else "-"}" }

fn Ledger.spare(self, bus: Parked) -> Int? {
  var spare = (try bus.departure) - @now, charge = bus.charge
  while charge < bus.target {
    charge += min(bus.accepts_at(charge), @layout.modules * @layout.module_kw)
    spare -= 10
  }

  spare
}

pub fn Ledger.cable_name(self, spot: Int) -> Text {
  "{letter(spot / @layout.cables)}{1 + spot % @layout.cables}"
}

pub fn Ledger.module_name(self, index: Int) -> Text {
  "{letter(index / @layout.modules)}.m{1 + index % @layout.modules}"
}

fn Ledger.note(edit self, event: Str) { @events.push("{clock(@now)} {event}") }

// This and the other commands return the reply, or just the first two words of a refusal.
pub fn Ledger.plug(edit self, bus: Parked) -> Text {
  if bus.spot >= @layout.cabinets * @layout.cables { return "ERR no_cable" }
  if @buses.any(other => other.name == bus.name) { return "ERR duplicate" }
  if @buses.any(other => other.spot == bus.spot) { return "ERR occupied" }
  @buses.push(bus)
  @buses.sort_by(each => each.spot)
  @note("plugged bus={bus.name} cable={@cable_name(bus.spot)}")
  "OK"
}

pub fn Ledger.depart(edit self, name: Str, time: Int) -> Text {
  at = @buses.find_where(bus => bus.name == name) else return "ERR no_bus"
  if @buses[at].is_due(@now) { return "ERR leaving" }
  if @buses[at].departure != time { @note("scheduled bus={name} departs={clock(time)}") }
  @buses[at].departure = time
  if time == @now { "OK" } else { "OK departs={clock(time)}" }
}

pub fn Ledger.allow(edit self, kw: Int) -> Text {
  if kw > @layout.site_kw { return "ERR over_limit" }
  @allowed = kw
  _ = @update_allowance()
  @share_allowance()
  "OK draw={@buses.sum(bus => bus.kw)}"
}

pub fn Ledger.cap(edit self, booking: Booking) -> Text {
  if booking.first == booking.second { return "ERR bad" }
  if booking.kw > @layout.site_kw { return "ERR over_limit" }
  others = @caps.filter(cap => cap.booking.name != booking.name)
  if others.size == 100 { return "ERR too_many" }

  // It watches the clock go forward to the second time, and then back to the first.
  var until = (@now / 60 + 1) * 60
  while hours_and_minutes(until) != booking.second { until += 60 }
  var full_from = until
  while hours_and_minutes(full_from + 86_400) != booking.first { full_from -= 60 }

  is_holding = @caps.any(cap => cap.booking.name == booking.name and cap.from <= @now)
  if is_holding and full_from > @now { return "ERR in_force" }

  from = if full_from > @now { full_from } else { @now }
  @caps = others + [Booked { booking, from, until, full_from }]
  if @update_allowance() { @share_allowance() }
  "OK from={clock(from)} until={clock(until)} draw={@buses.sum(bus => bus.kw)}"
}

pub fn Ledger.uncap(edit self, name: Str) -> Text {
  @caps.remove(@caps.find_where(cap => cap.booking.name == name) else return "ERR no_cap")
  if @update_allowance() { @share_allowance() }
  "OK draw={@buses.sum(bus => bus.kw)}"
}

pub fn Ledger.disable(edit self, index: Int) -> Text {
  if index >= @switches.size { return "ERR no_module" }
  if not @disabled.has(index) {
    @disabled.add(index)
    @note("disabled module={@module_name(index)}")
    @share_allowance()
  }

  "OK draw={@buses.sum(bus => bus.kw)}"
}

pub fn Ledger.enable(edit self, index: Int) -> Text {
  if index >= @switches.size { return "ERR no_module" }
  if @disabled.has(index) {
    @disabled.swap_remove(index)
    @note("enabled module={@module_name(index)}")
    @share_allowance()
  }

  "OK draw={@buses.sum(bus => bus.kw)}"
}

fn Ledger.end_caps(edit self) {
  for cap in replace(edit @caps, []) {
    if cap.until != @now {
      @caps.push(cap)
    } else if cap.booking.is_daily {
      from = cap.full_from + 86_400
      @caps.push(Booked { ..cap, from, until: cap.until + 86_400, full_from: from })
    }
  }
}

// Returns whether it changed.
fn Ledger.update_allowance(edit self) -> Bool {
  limits = @caps.filter(cap => cap.from <= @now).map(cap => cap.booking.kw) + [@allowed]
  lowest = limits.sorted()[0]
  if lowest == @allowance { return false }
  @note("allowance kw={lowest}")
  @allowance = lowest
  true
}

fn Ledger.share_allowance(edit self) {
  var left = @allowance, working = List<Switch>()
  for index, each in @switches {
    if not @disabled.has(index) { working.push(each) }
  }

  turns = List.filled_by(@buses.size, at => (@spare(@buses[at]) else Int.max_value(), at))
  for (_, at) in turns.sorted() {
    edit bus = @buses[at]
    supply = @layout.module_kw * working.count(each => each.bus == bus.name and not each.is_moving)
    bus.kw = if bus.is_due(@now) { 0 } else { min(min(bus.accepts_at(bus.charge), supply), left) }
    left -= bus.kw
  }
}

// `switches` says where the modules are after this step.
pub fn Ledger.step(edit self, switches: [Switch]) -> Text {
  @now += 10
  before = replace(edit @buses, [])
  for bus in before {
    if bus.is_due(@now) and bus.kw == 0 { @see_off(bus) } else { @play_step(bus) }
  }

  for index, each in switches {
    if each.bus == @switches[index].bus { continue }
    @note("switched module={@module_name(index)} from={@switches[index].bus} to={each.bus}")
  }

  @switches = copy switches
  @end_caps()
  _ = @update_allowance()
  @share_allowance()
  "OK time={clock(@now)}"
}

fn Ledger.see_off(edit self, bus: Parked) {
  outcome = "{bus.charges()} short_kwh={max(bus.target - bus.charge, 0).ceil_div(360)}"
  @note("left bus={bus.name} {outcome}")
  if bus.charge < bus.target { @left_short.push("{bus.name} {bus.departs()} {outcome}") }
}

fn Ledger.play_step(edit self, was: Parked) {
  bus = Parked { ..was, charge: was.charge + was.kw, steps_here: was.steps_here + 1 }
  if bus.check() != was.check() and bus.check() is not "handshake" | "insulation_test" {
    @note("{bus.check()} bus={bus.name}")
  }

  percent = bus.percent(bus.charge)
  if was.charge < bus.target <= bus.charge {
    @note("ready bus={bus.name} charge={percent}")
  } else if percent / 10 > was.percent(was.charge) / 10 {
    @note("progress bus={bus.name} charge={percent}")
  }

  @buses.push(bus)
}

pub fn Ledger.status_line(self, bus: Parked) -> Text {
  modules = @switches.count(each => each.bus == bus.name)
  spare = @spare(bus).map(seconds => "{seconds.floor_div(60)}m") else "-"
  power = "kw={bus.kw} accepts={bus.accepts_at(bus.charge)} modules={modules}"
  "{bus.name} {@cable_name(bus.spot)} {@state(bus)} {bus.charges()} {power} {bus.departs()} spare={spare}"
}

fn Ledger.state(self, bus: Parked) -> Str {
  if bus.is_due(@now) { return "leaving" }
  if bus.check() != "passed" { return bus.check() }
  if bus.kw > 0 { "charging" } else if bus.charge < bus.target { "waiting" } else { "ready" }
}

pub fn Ledger.site(self) -> Text {
  power = "draw={@buses.sum(bus => bus.kw)} allowance={@allowance} limit={@layout.site_kw}"
  reply = "OK time={clock(@now)} {power} buses={@buses.size}"
  if @allowance == @allowed { reply } else { "{reply} uncapped={@allowed}" }
}

pub fn Ledger.cap_lines(self) -> List<Text> {
  @caps.sorted_by(cap => cap.booking.name[..]).sorted_by(cap => cap.from).map(cap => {
    state = if cap.from > @now { "booked" } else { "active" }
    period = "from={clock(cap.from)} until={clock(cap.until)}"
    line = "{cap.booking.name} {state} {period} kw={cap.booking.kw}"
    if cap.booking.is_daily { "{line} daily" } else { line }
  })
}
