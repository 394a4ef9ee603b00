// Caps on the site's power, which are booked ahead of time.
import ./battery { Kw }
import ./times { Time, TimeOfDay }

// A cap as it's typed. Its hours run past midnight if `ends` is the lower.
pub data Terms { begins: TimeOfDay, ends: TimeOfDay, kw: Kw, is_daily: Bool } where begins != ends

fn Terms.length(self) -> Int { (@ends - @begins).floor_mod(times.day) }

// A cap that's booked. If it's daily, these are the times of its current or next turn.
pub type Cap { pub readonly terms: Terms, pub readonly from: Time, pub readonly until: Time }

pub fn Cap.new(terms: Terms, now: Time) -> Cap {
  until = times.next(terms.ends, now)
  Cap { terms, from: max(until - terms.length(), now), until }
}

pub fn Cap.holds(self, now: Time) -> Bool { @from <= now < @until }

// The caps that haven't ended, by their names.
pub type Caps = Map<Text, Cap>

// Drops the caps that have ended by `now`, and books the daily ones again.
pub fn expire(edit caps: Caps, now: Time) {
  caps.retain((_, cap) => now < cap.until or cap.terms.is_daily)
  for _, edit cap in caps {
    if cap.until <= now { cap = Cap(cap.terms, now) }
  }
}

// Returns the lowest of `uncapped` and every cap that holds.
pub fn allowance(caps: Caps, uncapped: Kw, now: Time) -> Kw {
  var lowest = uncapped
  for _, cap in caps {
    if cap.holds(now) { lowest = min(lowest, cap.terms.kw) }
  }

  lowest
}
