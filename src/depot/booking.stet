// The requests about caps: CAP, UNCAP and TRY.
part of depot

const max_caps = 100

spec fn keeps_other_caps(name: Str, before: Caps, after: Caps) -> Bool {
  every other: Text { other == name or after.get(other) == before.get(other) }
}

// Each cap that held has reached its end, or else a cap of its name holds and limits the allowance.
spec fn keeps_caps_in_force(before: Depot, after: Depot) -> Bool {
  every name, was in before.caps {
    if was.from <= before.now and after.now < was.until {
      after.caps.get(name) is some(cap)
        and cap.from <= after.now < cap.until
        and after.allowance <= cap.terms.kw
    }
  }
}

// No bus has changed. A new allowance has been shared out, and otherwise no module has changed.
spec fn has_followed_allowance(before: Depot, after: Depot) -> Bool {
  supply = after.layout.modules * after.layout.module_kw
  if after.allowance == before.allowance {
    after.cabinets == before.cabinets
  } else {
    after.cabinets.size == before.cabinets.size
      and (every index, each in after.cabinets { each.buses == before.cabinets[index].buses })
      and serves_only_needs(after.cabinets, after.now)
      and serves_most_urgent(after.cabinets, after.allowance, supply, after.now)
  }
}

// This replaces any cap of the same name, but one that holds only by one that begins at once.
pub fn Depot.book_cap(edit self, name: Name, terms: Terms) {
  claim succeeds
    == (terms.kw <= @layout.site_kw and match (old @caps).get(name) {
      some(was) => caps.is_in_hours(terms, @now) or not caps.is_in_hours(was.terms, @now)
      none => old @caps.size < 100
    })

  claim if succeeds {
    @caps.get(name) is some(cap) and cap.terms == terms and cap.from >= @now
  } else {
    self == old self
  }

  claim keeps_other_caps(name, old @caps, @caps) and has_followed_allowance(old self, self)

  if not @layout.can_carry(terms.kw) { fail Rejection.over_limit }
  if @caps.size >= max_caps and not @caps.has(name) { fail Rejection.too_many }
  booked = Cap(terms, @now)
  if @caps.get(name) is some(was) and was.holds(@now) and not booked.holds(@now) {
    fail Rejection.in_force
  }

  @set_cap(name, booked)
}

pub fn Depot.remove_cap(edit self, name: Name) {
  claim succeeds == (old @caps).has(name)
  claim if succeeds { not @caps.has(name) } else { self == old self }
  claim keeps_other_caps(name, old @caps, @caps) and has_followed_allowance(old self, self)

  if not @caps.has(name) { fail Rejection.no_cap }
  @set_cap(name, none)
}

// Returns a copy of the depot with one more cap, however many it has. TRY forecasts from it.
pub fn Depot.with_extra_cap(self, terms: Terms) -> Depot {
  claim if succeeds {
    every name, cap in @caps { result.caps.get(name) == cap }
  }

  if not @layout.can_carry(terms.kw) { fail Rejection.over_limit }
  var trial = copy self
  trial.set_cap(caps.unused_name(@caps), Cap(terms, @now))
  trial
}

// Puts a cap under this name, or none. It only shares the power afresh if the allowance changes.
fn Depot.set_cap(edit self, name: Name, cap: Cap?) {
  proved require if cap is some(booked) { caps.is_up_to_date(booked, @now) }
  claim @caps.get(name) == cap and keeps_other_caps(name, old @caps, @caps)
  claim has_followed_allowance(old self, self)

  if cap is some(booked) { @caps[name] = booked } else { @caps.swap_remove(name) }
  allowance = caps.allowance(@caps, @uncapped, @now)
  if allowance == @allowance { return }

  @allowance = allowance
  sharing.share_afresh(edit @cabinets, @allowance, @layout.cabinet_kw(), @now)
}
