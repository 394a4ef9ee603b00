fn bid(modules: Size, spare: Int) -> Bid { Bid { modules, spare } }

test "free modules go first to the bus with the least time to spare" {
  expect deal([none, none, none], [bid(2, 600), bid(2, 590)]) == [1, 1, 0]
}

test "a module is taken from the bus that can best wait" {
  expect deal([0, 1], [bid(1, 100), bid(1, 200), bid(1, -50)]) == [0, 2]
}

test "a free module is used before one is taken" {
  expect deal([0, none], [bid(1, 900), bid(1, 0)]) == [0, 1]
}

test "a tie goes to the bus that has the module, and then to the lower cable" {
  expect deal([1], [bid(1, 60), bid(1, 60)]) == [1]
  expect deal([none], [bid(1, 60), bid(1, 60)]) == [0]
}

test "a module that its bus can't use is passed on, or else left open" {
  expect deal([0, 0, 0], [bid(1, 0), bid(1, 900)]) == [0, 1, none]
}

test "in every small cabinet, each bus gets its due and no module moves without need" {
  owners: List<Cable?> = [none, 0, 1, 2]
  for wants in 0..64 {
    for spares in 0..27 {
      bids = List.filled_by(3, i => bid(wants / 4.pow(i) % 4, spares / 3.pow(i) % 3))
      for start in 0..64 {
        connected = List.filled_by(3, i => owners[start / 4.pow(i) % 4])
        check_deal(connected, bids)
      }
    }
  }
}

fn check_deal(connected: [Cable?], bids: [Bid]) {
  plan = deal(connected, bids)
  for cable, own in bids {
    got = plan.count(owner => owner == cable)
    asked_earlier = bids.sum(other => if other.spare < own.spare { other.modules } else { 0 })
    asked_no_later = bids.sum(other => if other.spare <= own.spare { other.modules } else { 0 })
    expect got <= min(own.modules, max(plan.size - asked_earlier, 0))
    expect got >= min(own.modules, plan.size - (asked_no_later - own.modules))

    kept = List.filled_by(plan.size, i => plan[i] == cable and connected[i] == cable)
    expect kept.count(is_kept => is_kept) == min(got, connected.count(owner => owner == cable))
  }
}
