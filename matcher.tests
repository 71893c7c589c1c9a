import ./rankjoin { no_budget }
import ./tests/samples { offer }

fn new_matcher(budget: Budget = no_budget) -> Matcher {
  Matcher.new(max_offers: 0xffff_ffff, seed: 0, quota: Quota.new(none, none), budget: budget)
}

// Adds an offer for each stay, as if a pair that costs nothing had been found for every kind.
fn Matcher.add_each(edit self, kind: Kind, from: Int, to: Int, cents: Int) {
  var bound = Bound.new(@budget)
  for missing in Kind.all { bound.record_pair(missing, 0, 0) }
  for stay in from..to {
    added = offer(stay, stay, cents)
    @tend_backlog()
    expect @has_room(added.stay)
    @add(kind, added, edit bound)
  }
}

test "offers aren't filed until the threshold reaches their trips" {
  var matcher = new_matcher()
  for kind in Kind.all { matcher.add_each(kind, 0, 2000, 100) }
  matcher.catch_up(Money(2.99), 6000)
  expect matcher.table.entries.is_empty()
  matcher.catch_up(Money(3.00), 6000)
  expect matcher.table.entries.size == 6000
}

test "offers aren't filed for trips that are over the budget, even with no threshold" {
  (budget, filed) = each((Budget(2.99), 0), (Budget(3.00), 6000))
  var matcher = new_matcher(budget)
  for kind in Kind.all { matcher.add_each(kind, 0, 2000, 100) }
  matcher.catch_up(none, 6000)
  expect matcher.table.entries.size == filed
}

test "a short list that has ended keeps the backlog small" {
  var matcher = new_matcher()
  first = each(0, 30_000, 70_001)
  matcher.add_each(:flight, first, first + 10, 100)
  matcher.end(:flight)
  matcher.add_each(:room, 10, 20_000, 100)
  expect matcher.admitted() < 500
}

test "it gives up on the backlog if most offers are filed anyway" {
  set_time_limit(120s)
  var matcher = new_matcher()
  matcher.add_each(:flight, 0, 40_000, 1 << 40)
  expect matcher.is_eager and matcher.table.entries.size == 40_000
}

test "offers that are waiting when it gives up on the backlog still make their trips" {
  set_time_limit(120s)
  var matcher = new_matcher()
  for kind in Kind.all { matcher.add_each(kind, 50_000, 50_100, 100) }
  matcher.add_each(:flight, 0, 30_000, 1 << 40)
  expect not matcher.is_eager and matcher.table.entries.size < 30_300

  matcher.add_each(:flight, 30_000, 40_000, 1 << 40)
  expect matcher.is_eager and matcher.table.entries.size == 40_300
  rooms = List.filled_by(101, _ => matcher.pop()).filter_map(trip => trip?.room.id)
  expect rooms.sorted() == List.filled_by(100, n => u64(50_000 + n))
}

test "the sieve is only used if nearly all of the newest offers are useless" {
  var matcher = new_matcher()
  matcher.add_each(:flight, 0, 1000, 100)
  (one_useful_in, is_sifted) = each((1, false), (3, false), (50, true))
  for at in 0..3000 {
    stay = if at % one_useful_in == 0 { at % 1000 } else { 1000 + at % 300 }
    matcher.add_each(:room, stay, stay + 1, 100)
  }

  // The flights only end now, so that none of the rooms has been dropped for its bucket.
  matcher.end(:flight)
  matcher.sift_if_flooded()
  expect matcher.sieve.is_in_use() == is_sifted
}

test "the backlog grows as it would have, if a budget has left its buckets crowded" {
  (is_past_budget, offers_read, bucket_bits) =
    each((true, 4096, 16), (true, 4095, 12), (false, 4096, 12))

  var matcher = new_matcher(400)
  for kind in Kind.all { matcher.add_each(kind, 0, 700, 100) }
  matcher.end(:transfer, is_past_budget)
  matcher.catch_up(none, offers_read)
  expect matcher.backlog.bucket_bits == bucket_bits and matcher.table.entries.size == 2100
}
