import ./rankjoin { no_budget }

// Flights have been read from 100 to 130, rooms from 200 to 210, and transfers from 10 to 50.
fn partly_read() -> Bound {
  var bound = Bound.new(no_budget)
  for price in [Price(100), 120, 130] { bound.record_offer(:flight, price) }
  for price in [Price(200), 210] { bound.record_offer(:room, price) }
  for price in [Price(10), 50] { bound.record_offer(:transfer, price) }
  bound
}

test "at first, anything is possible and each list is read in turn" {
  var bound = Bound.new(no_budget)
  expect bound.threshold() == Threshold { total: 0, list: :flight }
  bound.record_offer(:flight, 100)
  expect bound.threshold() == Threshold { total: 100, list: :room }
  bound.record_offer(:room, 200)
  expect bound.threshold() == Threshold { total: 300, list: :transfer }
}

test "while no two offers match, a trip needs two unread ones" {
  expect partly_read().threshold() == Threshold { total: 130 + 210 + 10, list: :room }
}

test "a cheap matching pair sends the join to the list that would complete it" {
  var bound = partly_read()
  bound.record_pair(:flight, 200, 10)
  bound.record_pair(:flight, 210, 50)
  expect bound.threshold() == Threshold { total: 130 + 200 + 10, list: :flight }
}

test "a closed list has no unread offers" {
  var bound = partly_read()
  bound.close(:room)
  expect bound.threshold() == Threshold { total: 130 + 200 + 50, list: :transfer }
  bound.close(:transfer)
  expect bound.threshold() is none
  bound.record_pair(:flight, 210, 50)
  expect bound.threshold() == Threshold { total: 130 + 210 + 50, list: :flight }
}

test "an empty list rules out every trip" {
  var bound = Bound.new(no_budget)
  bound.close(each(Kind.all))
  expect bound.threshold() is none
}

test "the highest prices aren't mistaken for unavailable ones" {
  var bound = Bound.new(no_budget)
  for kind in Kind.all { bound.record_offer(kind, 1_000_000_000_000_000) }
  expect bound.threshold()?.total == Money(3_000_000_000_000_000)
}

test "a turn lasts as long as the threshold would name its list" (
  reads: [u8; 3],
  rises: [Bool; 3],
) {
  var bound = Bound.new(no_budget)
  for kind in Kind.all {
    bound.record_offer(kind, 1)
    last = Price(if rises[Int(kind)] { 2 } else { 1 })
    bound.record_offers(kind, 1 + reads[Int(kind)] % 8, 1, last)
    bound.record_pair(kind, 1, 1)
  }

  turn = bound.turn()
  for taken in 0..20 {
    expect (bound.threshold()?.list == turn.list) == (taken < turn.offers)
    bound.record_offer(turn.list, Price(bound.last_price(turn.list)))
  }
}

test "once stays are full, it goes by the offers and pairs that are left" {
  var bound = partly_read()
  bound.record_pair(:flight, 200, 10)
  bound.set_cheapest(:flight, Money(120), none)
  bound.set_cheapest(:room, none, none)
  bound.set_cheapest(:transfer, none, none)
  expect bound.threshold() == Threshold { total: 120 + 210 + 50, list: :room }

  bound.close(:flight)
  bound.set_cheapest(:flight, none, none)
  expect bound.threshold() is none
}
