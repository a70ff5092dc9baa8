// Sends 1,000 numbered messages at tick 0, and returns each arrival's tick and number.
fn arrivals(conditions: Conditions, seed: Int = 1) -> List<(Int, Int)> {
  var network = Network.new(conditions, seed), arrived = List<(Int, Int)>()
  for round in 0..1000 {
    network.send(0, :orders(0, Orders { round, transfers: [], deletions: [] }))
  }

  for now in 0..20 {
    while network.receive(now) is some(:orders(_, orders)) { arrived.push((now, orders.round)) }
  }

  arrived
}

test "a steady network delivers each message once, in order" {
  expect arrivals(Conditions { min_delay: 3, max_delay: 3 }) == List.filled_by(1000, at => (3, at))
}

test "delays cover their range, and so reorder messages" {
  arrived = arrivals(Conditions { min_delay: 2, max_delay: 4 })
  expect Set.of(arrived.map(each => each.0)) == Set.of([2, 3, 4])
  expect arrived.size == 1000 and not arrived.map(each => each.1).is_sorted()
}

test "messages are lost and repeated as often as asked" {
  expect arrivals(Conditions { loss_percent: 100 }).is_empty()
  expect arrivals(Conditions { duplicate_percent: 100 }).size == 2000
  expect 650 < arrivals(Conditions { loss_percent: 30 }).size < 750
}

test "the seed decides what happens" {
  lossy = Conditions { loss_percent: 50 }
  expect arrivals(lossy, 7) == arrivals(lossy, 7) and arrivals(lossy, 7) != arrivals(lossy, 8)
}

test "the longest delay doesn't overflow the clock" {
  var network =
    Network.new(Conditions { min_delay: Int.max_value(), max_delay: Int.max_value() }, 1)
  network.send(5, :orders(0, Orders { round: 1, transfers: [], deletions: [] }))
  expect network.receive(6) is none
}
