// Decides which bus should have each of a cabinet's modules.
import ./layout { Cable }

// What the bus on one cable asks for: how many modules it could use, and its seconds to spare.
pub data Bid { modules: Size, spare: Int }

// For each module, the cable that it should feed.
pub type Plan = List<Cable?>

pub fn share_of(plan: [Cable?], cable: Cable) -> Size { plan.count(owner => owner == cable) }

// Every module that's in use goes to a bus that asked for it.
pub spec fn is_within_bids(plan: [Cable?], bids: [Bid]) -> Bool {
  (every owner in plan {
    if owner is some(cable) { cable < bids.size }
  }) and every cable, bid in bids { plan.count(owner => owner == cable) <= bid.modules }
}

// A module that's out of service goes to no bus.
pub spec fn is_within_service(plan: [Cable?], in_service: [Bool]) -> Bool {
  plan.size == in_service.size and every index, owner in plan { in_service[index] or owner is none }
}

// A bus only gets fewer modules than it asked for if every module in service has gone to a bus with
// no more time to spare than it has.
pub spec fn favors_least_spare(plan: [Cable?], in_service: [Bool], bids: [Bid]) -> Bool {
  plan.size == in_service.size and every cable, bid in bids {
    if plan.count(owner => owner == cable) < bid.modules {
      every index, owner in plan {
        if in_service[index] {
          owner is some(winner) and winner < bids.size and bids[winner].spare <= bid.spare
        }
      }
    }
  }
}

// Each move in a deal lowers this, since it gives a module to a bus with less time to spare.
spec fn slack_of(owner: Cable?, bids: [Bid]) -> Int {
  if owner is some(cable) and cable < bids.size { bids[cable].spare + (1 << 63) } else { 1 << 64 }
}

// `connected` says where the modules are now. Moving one costs charging time, so a bus keeps what
// it has unless it can't use it, or a bus with less time to spare can.
pub fn deal(connected: [Cable?], in_service: [Bool], bids: [Bid]) -> Plan {
  require in_service.size == connected.size
  claim result.size == connected.size
  claim is_within_bids(result, bids) and is_within_service(result, in_service)
  claim favors_least_spare(result, in_service, bids)
  claim terminates  // Every caller waits while a deal is held.

  var plan = without_surplus(connected, in_service, bids)
  loop {
    invariant is_within_bids(plan, bids) and is_within_service(plan, in_service)
    decreases plan.sum(owner => slack_of(owner, bids))

    needy = most_urgent_in_need(plan, bids) else return plan
    index = easiest_to_give(plan, in_service, bids) else return plan
    if plan[index] is some(holder) and bids[holder].spare <= bids[needy].spare { return plan }
    plan[index] = needy
  }
}

fn without_surplus(connected: [Cable?], in_service: [Bool], bids: [Bid]) -> Plan {
  require in_service.size == connected.size
  claim is_within_bids(result, bids) and is_within_service(result, in_service)

  var plan = Plan()
  for index, owner in connected {
    is_needed =
      owner is some(cable) and cable < bids.size and share_of(plan, cable) < bids[cable].modules
    plan.push(if is_needed and in_service[index] { owner } else { none })
  }

  plan
}

spec fn is_most_urgent_in_need(choice: Cable?, plan: [Cable?], bids: [Bid]) -> Bool {
  (if choice is some(best) {
    best < bids.size and plan.count(owner => owner == best) < bids[best].modules
  })
    and every cable, bid in bids {
      if plan.count(owner => owner == cable) < bid.modules {
        choice is some(best) and bids[best].spare <= bid.spare
      }
    }
}

fn most_urgent_in_need(plan: [Cable?], bids: [Bid]) -> Cable? {
  claim is_most_urgent_in_need(result, plan, bids)

  var best: Cable? = none
  for cable, bid in bids {
    if share_of(plan, cable) >= bid.modules { continue }
    if best is some(rival) and bids[rival].spare <= bid.spare { continue }
    best = cable
  }

  best
}

spec fn is_easiest_to_give(choice: Size?, plan: [Cable?], in_service: [Bool], bids: [Bid]) -> Bool {
  (if choice is some(best) { best < plan.size and in_service[best] })
    and every index, owner in plan {
      if in_service[index] {
        choice is some(best) and slack_of(owner, bids) <= slack_of(plan[best], bids)
      }
    }
}

// Of the modules in service, returns a free one, or else one whose bus has the most time to spare.
fn easiest_to_give(plan: [Cable?], in_service: [Bool], bids: [Bid]) -> Size? {
  require in_service.size == plan.size
  claim is_easiest_to_give(result, plan, in_service, bids)

  var best: Size? = none, most_spare = 0
  for index, owner in plan {
    invariant if best is some(at) {
      plan[at] is some(holder) and holder < bids.size and bids[holder].spare == most_spare
    }

    if not in_service[index] { continue }
    spare = bids[owner else return index].spare
    if best is none or spare > most_spare { (best, most_spare) = (index, spare) }
  }

  best
}
