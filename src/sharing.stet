// Shares the site's allowance among the buses, through the modules that are connected to them.
import ./battery { Kw }
import ./bus { need_of, spare_of }
import ./cabinet { Cabinet, could_take_more, kw_on, total_kw }
import ./layout { Place }
import ./times { Time }

pub spec fn has_bus(cabinets: [Cabinet], place: Place) -> Bool {
  place.cabinet < cabinets.size and cabinets[place.cabinet].buses.get(place.cable) is some(some(_))
}

spec fn spare_at(cabinets: [Cabinet], place: Place, supply: Int, now: Time) -> Int {
  cabinet = cabinets.get(place.cabinet) else return 0
  if cabinet.buses.get(place.cable) is some(some(bus)) { spare_of(bus, now, supply) } else { 0 }
}

spec fn is_powered(cabinets: [Cabinet], place: Place) -> Bool {
  has_bus(cabinets, place) and kw_on(cabinets[place.cabinet].modules, place.cable) > 0
}

spec fn is_held_back(cabinets: [Cabinet], place: Place, now: Time) -> Bool {
  has_bus(cabinets, place) and could_take_more(cabinets[place.cabinet], place.cable, now)
}

// A bus only gets less power than it and its modules could take if the whole allowance is in use,
// and none of it by a bus with more time to spare.
pub spec fn serves_most_urgent(
  cabinets: [Cabinet],
  allowance: Int,
  supply: Int,
  now: Time,
) -> Bool {
  every place: Place {
    if is_held_back(cabinets, place, now) {
      cabinets.sum(each => total_kw(each.modules)) == allowance and every other: Place {
        if is_powered(cabinets, other) {
          spare_at(cabinets, other, supply, now) <= spare_at(cabinets, place, supply, now)
        }
      }
    }
  }
}

// Current only flows into a bus that has passed its checks, isn't full and isn't due out.
pub spec fn serves_only_needs(cabinets: [Cabinet], now: Time) -> Bool {
  every each in cabinets {
    every cable, slot in each.buses {
      if slot is some(bus) { kw_on(each.modules, cable) <= need_of(bus, now) }
    }
  }
}

pub spec fn has_same_switches(before: [Cabinet], after: [Cabinet]) -> Bool {
  after.size == before.size
    and every index, each in after { cabinet.has_same_switches(before[index], each) }
}

pub spec fn has_same_service(before: [Cabinet], after: [Cabinet]) -> Bool {
  after.size == before.size and every index, each in after {
    cabinet.has_same_service(before[index].modules, each.modules)
  }
}

// Takes all the power back and shares it out again, without waiting for the next step.
pub fn share_afresh(edit cabinets: List<Cabinet>, allowance: Kw, supply: Kw, now: Time) {
  for edit cabinet in cabinets { cabinet.turn_off() }
  share_allowance(edit cabinets, allowance, supply, now)
}

// Powers the buses in order of their time to spare, until the allowance is used up.
pub fn share_allowance(edit cabinets: List<Cabinet>, allowance: Kw, supply: Kw, now: Time) {
  proved require every each in cabinets { total_kw(each.modules) == 0 }
  claim cabinets.sum(each => total_kw(each.modules)) <= allowance
  claim has_same_switches(old cabinets, cabinets) and has_same_service(old cabinets, cabinets)
  claim every index, each in cabinets {
    cabinet.has_same_buses_and_deal((old cabinets)[index], each)
  }

  claim serves_only_needs(cabinets, now)
  claim serves_most_urgent(cabinets, allowance, supply, now)

  var left = allowance
  order = by_urgency(cabinets, supply, now)
  for turn, place in order {
    invariant cabinets.sum(each => total_kw(each.modules)) + left == allowance
    invariant serves_only_needs(cabinets, now)

    invariant every other: Place {
      if is_powered(cabinets, other) {
        (left == 0 or not is_held_back(cabinets, other, now)) and every later in turn..order.size {
          spare_at(old cabinets, other, supply, now)
            <= spare_at(old cabinets, order[later], supply, now)
        }
      }
    }

    invariant every earlier in 0..turn {
      if is_held_back(cabinets, order[earlier], now) {
        left == 0 and every other: Place {
          if is_powered(cabinets, other) {
            spare_at(old cabinets, other, supply, now)
              <= spare_at(old cabinets, order[earlier], supply, now)
          }
        }
      }
    }

    left -= cabinets[place.cabinet].feed(place.cable, left, now)
  }
}

fn by_urgency(cabinets: [Cabinet], supply: Kw, now: Time) -> List<Place> {
  claim every place: Place { result.has(place) == has_bus(cabinets, place) }
  claim every later, place in result {
    every earlier in 0..later {
      spare_at(cabinets, result[earlier], supply, now) <= spare_at(cabinets, place, supply, now)
    }
  }

  var ranked = List<(Int, Place)>()
  for index, cabinet in cabinets {
    invariant every item in ranked {
      has_bus(cabinets, item.1) and item.0 == spare_at(cabinets, item.1, supply, now)
    }

    for cable, slot in cabinet.buses {
      invariant every place: Place {
        if has_bus(cabinets, place)
            and (place.cabinet < index or (place.cabinet == index and place.cable < cable)) {
          any item in ranked { item.1 == place }
        }
      }

      if slot is some(bus) {
        ranked.push((bus.rank(now, supply), Place { cabinet: index, cable }))
      }
    }
  }

  ranked.sort_by_int(((rank, _)) => rank)
  ranked.map(((_, place)) => place)
}
