fn bid(modules: Size, spare: Int) -> Bid { Bid { modules, spare } }

fn deal_all(connected: [Cable?], bids: [Bid]) -> Plan {
  deal(connected, List.filled(connected.size, true), bids)
}

test "free modules go first to the bus with the least time to spare" {
  expect deal_all([none, none, none], [bid(2, 600), bid(2, 590)]) == [1, 1, 0]
}

test "a module is taken from the bus that can best wait" {
  expect deal_all([0, 1], [bid(1, 100), bid(1, 200), bid(1, -50)]) == [0, 2]
}

test "a free module is used before one is taken" {
  expect deal_all([0, none], [bid(1, 900), bid(1, 0)]) == [0, 1]
}

test "a tie goes to the bus that has the module, and then to the lower cable" {
  expect deal_all([1], [bid(1, 60), bid(1, 60)]) == [1]
  expect deal_all([none], [bid(1, 60), bid(1, 60)]) == [0]
}

test "a module that its bus can't use is passed on, or else left open" {
  expect deal_all([0, 0, 0], [bid(1, 0), bid(1, 900)]) == [0, 1, none]
}

test "a module that's out of service is taken from its bus, which takes another in its place" {
  expect deal([0, none], [false, true], [bid(1, 0)]) == [none, 0]
  expect deal([0, 1], [false, true], [bid(1, 0), bid(1, 900)]) == [none, 0]
}

test "with no module in service, every bus goes without" {
  expect deal([0, none], [false, false], [bid(1, 0), bid(2, -50)]) == [none, none]
}

test "in every small cabinet, each bus gets its due and no module moves without need" {
  owners: List<Cable?> = [none, 0, 1, 2]
  for wants in 0..64 {
    for spares in 0..27 {
      bids = List.filled_by(3, i => bid(wants / 4.pow(i) % 4, spares / 3.pow(i) % 3))
      for start in 0..64 {
        connected = List.filled_by(3, i => owners[start / 4.pow(i) % 4])
        check_deal(connected, bids)
        check_deal_without(start % 3, connected, bids)
      }
    }
  }
}

fn check_deal(connected: [Cable?], bids: [Bid]) {
  plan = deal_all(connected, bids)
  for cable, own in bids {
    got = plan.count(owner => owner == cable)
    asked_earlier = bids.sum(other => if other.spare < own.spare { other.modules } else { 0 })
    asked_no_later = bids.sum(other => if other.spare <= own.spare { other.modules } else { 0 })
    expect got <= min(own.modules, max(plan.size - asked_earlier, 0))
    expect got >= min(own.modules, plan.size - (asked_no_later - own.modules))

    kept = List.filled_by(plan.size, i => plan[i] == cable and connected[i] == cable)
    expect kept.count(is_kept => is_kept) == min(got, connected.count(owner => owner == cable))
  }
}

// The others are dealt just as they would be in a cabinet that didn't have this module.
fn check_deal_without(disabled: Size, connected: [Cable?], bids: [Bid]) {
  var plan = deal(connected, List.filled_by(connected.size, i => i != disabled), bids)
  expect plan.remove(disabled) is none
  expect plan == deal_all(connected[..disabled] + connected[disabled + 1..], bids)
}
