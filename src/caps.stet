// Caps on the site's power, which are booked ahead of time.
import ./battery { Kw }
import ./bus { Name }
import ./times { Time, TimeOfDay }

// A cap as it's typed. Its hours run past midnight if `ends` is the lower.
pub data Terms { begins: TimeOfDay, ends: TimeOfDay, kw: Kw, is_daily: Bool } where begins != ends

fn Terms.length(self) -> Int { (@ends - @begins).floor_mod(times.day) }

// At this time, the clock shows the first time that was typed, or is between that and the second.
pub spec fn is_in_hours(terms: Terms, time: Int) -> Bool {
  clock = time % 86_400
  if terms.begins < terms.ends {
    terms.begins <= clock < terms.ends
  } else {
    clock >= terms.begins or clock < terms.ends
  }
}

// A cap that's booked. If it's daily, these are the times of its current or next turn.
pub type Cap { pub readonly terms: Terms, pub readonly from: Time, pub readonly until: Time }

// It ends when the clock next shows its second time. It has begun if the clock is within its hours,
// and otherwise it begins when the clock next shows its first.
pub spec fn is_up_to_date(cap: Cap, now: Int) -> Bool {
  now < cap.until <= now + 86_400
    and cap.until % 86_400 == cap.terms.ends
    and if is_in_hours(cap.terms, now) {
      cap.from <= now
    } else {
      now < cap.from < cap.until and cap.from % 86_400 == cap.terms.begins
    }
}

pub fn Cap.new(terms: Terms, now: Time) -> Cap {
  require now >= 0
  claim result.terms == terms and result.from >= now and is_up_to_date(result, now)

  until = times.next(terms.ends, now)
  Cap { terms, from: max(until - terms.length(), now), until }
}

pub fn Cap.holds(self, now: Time) -> Bool { @from <= now < @until }

// The caps that haven't ended, by their names.
pub type Caps = Map<Name, Cap>

pub fn unused_name(caps: Caps) -> Name {
  claim not caps.has(result)

  var number = 1
  loop {
    name: Name = "extra-{number}"
    if not caps.has(name) { return name }
    number += 1
  }
}

// A cap stays as it is until it ends. Then it's gone, or if it's daily, it ends a day later.
pub spec fn has_expired_on_time(before: Caps, after: Caps, now: Int) -> Bool {
  every name: Text {
    match before.get(name) {
      some(was) if now < was.until => after.get(name) == was
      some(was) if was.terms.is_daily =>
        after.get(name) is some(cap) and cap.terms == was.terms and cap.until == was.until + 86_400
      else => not after.has(name)
    }
  }
}

// Drops the caps that have ended by `now`, and books the daily ones again.
pub fn expire(edit caps: Caps, now: Time) {
  proved require now >= 10 and every _, cap in caps { is_up_to_date(cap, now - 10) }
  claim every _, cap in caps { is_up_to_date(cap, now) }
  claim has_expired_on_time(old caps, caps, now)

  caps.retain((_, cap) => now < cap.until or cap.terms.is_daily)
  for _, edit cap in caps {
    if cap.until <= now { cap = Cap(cap.terms, now) }
  }
}

// Returns the lowest of `uncapped` and every cap that holds.
pub fn allowance(caps: Caps, uncapped: Kw, now: Time) -> Kw {
  claim result <= uncapped and every _, cap in caps {
    if cap.from <= now < cap.until { result <= cap.terms.kw }
  }

  claim result == uncapped
    or any _, cap in caps { cap.from <= now < cap.until and result == cap.terms.kw }

  var lowest = uncapped
  for _, cap in caps {
    if cap.holds(now) { lowest = min(lowest, cap.terms.kw) }
  }

  lowest
}
