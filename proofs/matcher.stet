// Why the matcher loses no offer that matters, files none twice, and hides no trip or pair.

part of matcher

// Whether the stay isn't full, and every list that has ended had an offer for it within the budget.
// If not, it can have no more trips.
spec fn Matcher.is_live(self, stay: Stay) -> Bool {
  is_live(@history, @endings, stay, @budget) and not @quota.fills(stay)
}

// Whether the offer could still be in a trip that's given.
spec fn Matcher.matters(self, offer: Offer) -> Bool {
  @is_live(offer.stay) and offer.price <= @budget
}

// Whether the queue and `cheapest` have lost only full stays, and the next trip isn't for one.
spec fn leave_out_full(
  queue: TripQueue,
  cheapest: Cheapest,
  table: OfferTable,
  quota: Quota,
) -> Bool {
  opaque

  queue.has_only_passed_full(table, quota)
    and queue.next_is_allowed(table, quota)
    and cheapest.covers(table, quota)
}

spec fn is_live(history: [Listing], endings: Endings, stay: Stay, budget: Money) -> Bool {
  opaque

  (not endings.has(:flight) or has_offer(history, :flight, stay, budget))
    and (not endings.has(:room) or has_offer(history, :room, stay, budget))
    and (not endings.has(:transfer) or has_offer(history, :transfer, stay, budget))
}

spec fn Matcher.has_every_offer(self) -> Bool {
  @is_consistent() and every each in @history {
    not @matters(each.offer)
      or @filed.has(each)
      or (@held.has(each) and not @backlog.is_open_for(each.offer.stay))
  }
}

spec fn Matcher.is_consistent(self) -> Bool {
  is_history(@history)
    and is_log(@held, @history, @backlog.kinds, @backlog.offers)
    and is_table(@filed, @history, @table)
    and are_choices(@released, @filed, @queue.taken)
    and are_within(@held, @budget)
    and are_within(@filed, @budget)
    and @has_endings()
    and are_plans(@plans, @endings)
    and is_sieve(@sieve, @held, @endings, @budget)
    and (if @is_eager {
      @held.size == 0 and @routine_size == 0
    } else {
      every stay in @table.stays { @backlog.is_open_for(stay) }
    })
}

spec fn is_history(history: [Listing]) -> Bool {
  opaque

  is_in_order(history) and every number, each in history { each.number == number }
}

spec fn are_within(listings: [Listing], budget: Money) -> Bool {
  opaque

  every each in listings { each.offer.price <= budget }
}

spec fn is_log(held: [Listing], history: [Listing], kinds: [Kind], offers: [Offer]) -> Bool {
  held.size == kinds.size
    and held.size == offers.size
    and (every at in 0..held.size {
      held[at].is_in(history) and held[at].kind == kinds[at] and held[at].offer == offers[at]
    })
    and have_rising_numbers(held)
}

spec fn have_rising_numbers(held: [Listing]) -> Bool {
  opaque

  every later in 0..held.size {
    every at in 0..later { held[at].number < held[later].number }
  }
}

spec fn is_table(filed: [Listing], history: [Listing], table: OfferTable) -> Bool {
  opaque

  claim if result { filed.size == table.entries.size }

  filed.size == table.entries.size
    and (every at in 0..filed.size {
      filed[at].is_in(history) and is_entry(table, at, filed[at].kind, filed[at].offer)
    })
    and every later in 0..filed.size {
      every at in 0..later { may_precede(filed[at], filed[later]) }
    }
}

// A chain of the table has its offers in the order that they came.
spec fn may_precede(a: Listing, b: Listing) -> Bool {
  a.kind != b.kind or a.offer.stay != b.offer.stay or a.number < b.number
}

spec fn is_entry(table: OfferTable, at: Int, kind: Kind, offer: Offer) -> Bool {
  0 <= at < table.entries.size
    and table.kinds[at] == kind
    and table.stay_of(at) == offer.stay
    and table.entries[at].id == offer.id
    and table.entries[at].price == offer.price
}

spec fn has_appended(before: OfferTable, now: OfferTable, kind: Kind, offer: Offer) -> Bool {
  now.extends(before)
    and now.entries.size == before.entries.size + 1
    and is_entry(now, before.entries.size, kind, offer)
    and (now.stays == before.stays or now.stays == before.stays + [offer.stay])
}

spec fn are_choices(released: [Choice], filed: [Listing], taken: [[u32; 3]]) -> Bool {
  opaque

  claim if result { released.size == taken.size }

  released.size == taken.size and every at in 0..taken.size {
    filed.get(taken[at][0]) == released[at].flight
      and filed.get(taken[at][1]) == released[at].room
      and filed.get(taken[at][2]) == released[at].transfer
  }
}

spec fn Matcher.choice(self, entries: [u32; 3]) -> Choice {
  require entries[0] < @filed.size, entries[1] < @filed.size, entries[2] < @filed.size

  Choice { flight: @filed[entries[0]], room: @filed[entries[1]], transfer: @filed[entries[2]] }
}

// The offers of the trip that the queue gave last, as a list of one.
spec fn last_choice(filed: [Listing], taken: [[u32; 3]]) -> [Choice] {
  entries = taken.last() else return []
  flight = filed.get(entries[0]) else return []
  room = filed.get(entries[1]) else return []
  transfer = filed.get(entries[2]) else return []
  [Choice { flight, room, transfer }]
}

// Only the backlog's offers are compared with where a list ended, and an eager matcher has none.
spec fn Matcher.has_endings(self) -> Bool { @is_eager or are_endings(@endings, @backlog.kinds) }

spec fn are_endings(endings: Endings, kinds: [Kind]) -> Bool {
  opaque

  endings.agree_with(kinds)
}

spec fn are_plans(plans: [Plan; 3], endings: Endings) -> Bool {
  opaque

  every kind: Kind {
    plans[Int(kind)].is_quiet_for(kind) and every state: backlog.State {
      if includes(plans[Int(kind)].drop, state) { lacks_one_of(state, endings) }
    }
  }
}

// Whether it lets through each stay that has a held offer from every list that has ended.
spec fn is_sieve(sieve: Sieve, held: [Listing], endings: Endings, budget: Money) -> Bool {
  opaque

  every stay: Stay {
    if is_live(held, endings, stay, budget) { sieve.lets_through(stay) }
  }
}

spec fn lacks_one_of(state: u8, endings: Endings) -> Bool {
  state < 8
    and ((endings.has(:flight) and not has_kind(state, :flight))
      or (endings.has(:room) and not has_kind(state, :room))
      or (endings.has(:transfer) and not has_kind(state, :transfer)))
}

// Whether the plan only holds a bucket's first offer of a kind if that can't make a cheaper pair.
spec fn holds_no_pair(plan: Plan, kind: Kind, bound: Bound, endings: Endings) -> Bool {
  every state: backlog.State {
    every other: Kind {
      if plan.may_hold(state) and has_kind(state, other) and not has_kind(state, kind) {
        not wants_pair(bound, endings, kind, other, third_kind(kind, other))
      }
    }
  }
}

spec fn Matcher.makes_no_cheaper_pair(self, bound: Bound, kind: Kind, offer: Offer) -> Bool {
  every each in @held {
    if @backlog.bucket_for(each.offer.stay) == @backlog.bucket_for(offer.stay) {
      bound.has_pair_within(next_listing(@history, kind, offer), each, @budget)
    }
  }
}

spec fn has_paired(bound: Bound, table: OfferTable, group: u32, kind: Kind, price: Price) -> Bool {
  every at, entry in table.entries {
    if entry.group == group and table.kinds[at] != kind {
      bound.cheapest_pair(third_kind(kind, table.kinds[at])) <= price + entry.price
    }
  }
}

spec fn has_only_paired(
  was: Bound,
  bound: Bound,
  table: OfferTable,
  group: u32,
  kind: Kind,
  price: Price,
) -> Bool {
  every missing: Kind {
    bound.cheapest_pair(missing) == was.cheapest_pair(missing) or any at, entry in table.entries {
      entry.group == group
        and table.kinds[at] != kind
        and third_kind(kind, table.kinds[at]) == missing
        and bound.cheapest_pair(missing) == price + entry.price
    }
  }
}

// Taking an offer

proof fn history_grows(before: Matcher, now: Matcher, kind: Kind, offer: Offer) {
  require is_history(before.history), before.is_next(kind, offer)
  require now.has_taken(before, kind, offer), now.endings == before.endings
  require identical(now.quota, before.quota), now.budget == before.budget
  claim is_history(now.history)
  claim every stay: Stay { now.is_live(stay) == before.is_live(stay) }
  claim if is_table(before.filed, before.history, before.table) {
    is_table(before.filed, now.history, before.table)
  }
}

// Prices only rise and pairs only get cheaper, so the plans stay safe.
internal proof fn Matcher.still_fits(self, earlier: Bound, bound: Bound) {
  require @fits(earlier)
  require bound.has_first_prices(@history)
    or every kind: Kind { bound.cheapest_offer(kind) == earlier.cheapest_offer(kind) }
  require every kind: Kind {
    bound.has_ended(kind, @budget) == earlier.has_ended(kind, @budget)
      and bound.cheapest_offer(kind) >= earlier.cheapest_offer(kind)
      and bound.last_price(kind) >= earlier.last_price(kind)
      and bound.cheapest_pair(kind) <= earlier.cheapest_pair(kind)
  }

  claim @fits(bound)
}

// The offers that matter for a stay are all filed if its bucket is open, and otherwise all held.
proof fn Matcher.offers_are_together(self, stay: Stay) {
  require @is_valid(), @is_live(stay)
  claim every each in @history {
    if each.offer.stay == stay and each.offer.price <= @budget {
      if @is_eager or @backlog.is_open_for(stay) { @filed.has(each) } else { @held.has(each) }
    }
  }
}

// No offer is filed twice.
proof fn Matcher.files_no_more_than_it_took(self) {
  require @is_valid()
  claim @table.entries.size <= @history.size

  pigeonhole_in_range(@filed, each => each.number, 0, @history.size)
}

proof fn Matcher.state_has_held_kinds(self, stay: Stay, kind: Kind) {
  require @is_valid(), not @backlog.is_open_for(stay)
  claim has_kind(@backlog.state_for(stay), kind) == any each in @held {
    each.kind == kind and @backlog.bucket_for(each.offer.stay) == @backlog.bucket_for(stay)
  }

  @backlog.state_is_exact(stay, kind)
}

proof fn Matcher.lacking_is_hopeless(self, stay: Stay) {
  require @is_valid(), not @is_eager, lacks_one_of(@backlog.state_for(stay), @endings)
  claim not @is_live(stay)

  if @is_live(stay) { @offers_are_together(stay) }
}

proof fn Matcher.sifted_is_hopeless(self, stay: Stay) {
  require @is_valid(), not @is_eager, not @backlog.is_open_for(stay), not @sieve.lets_through(stay)
  claim not @is_live(stay)

  if @is_live(stay) {
    @offers_are_together(stay)
    prove is_live(@held, @endings, stay, @budget)
  }
}

proof fn Matcher.live_stay_is_in_table(self, stay: Stay) {
  require @is_valid(), @is_eager or @backlog.is_open_for(stay)
  claim every kind: Kind {
    if @is_live(stay) and @endings.has(kind) {
      any at in 0..@table.entries.size { @table.stay_of(at) == stay and @table.kinds[at] == kind }
    }
  } by {
    prove has_offer(@history, kind, stay, @budget)
  }
}

proof fn valid_after_dropping(before: Matcher, now: Matcher, kind: Kind, offer: Offer) {
  require before.is_valid(), before.is_next(kind, offer), not before.matters(offer)
  require now.has_taken(before, kind, offer),
    identical(now, Matcher { ..before, history: now.history })
  claim now.is_valid()
  claim every bound: Bound {
    if before.fits(bound) and bound.last_price(kind) <= offer.price { now.fits(bound) }
  }

  history_grows(before, now, kind, offer)
}

spec fn Matcher.has_held(self, before: Matcher, kind: Kind, offer: Offer) -> Bool {
  not @is_eager
    and not @is_too_dear(offer)
    and @has_taken(before, kind, offer)
    and @backlog.is_valid()
    and @backlog.has_held(before.backlog, kind, offer)
    and @held == before.held + [next_listing(before.history, kind, offer)]
    and identical(self, Matcher { ..before, backlog: @backlog, history: @history, held: @held })
}

proof fn valid_after_holding(before: Matcher, now: Matcher, kind: Kind, offer: Offer) {
  require before.is_valid(), before.is_next(kind, offer), now.has_held(before, kind, offer)
  require not before.backlog.is_open_for(offer.stay)
  claim now.is_valid()

  history_grows(before, now, kind, offer)

  prove now.has_endings()
  prove have_rising_numbers(now.held)
  prove every stay: Stay {
    is_live(now.held, now.endings, stay, now.budget)
      == is_live(before.held, now.endings, stay, now.budget)
  }
}

proof fn fits_after_holding(before: Matcher, now: Matcher, bound: Bound, kind: Kind, offer: Offer) {
  require before.is_valid(), before.is_next(kind, offer), now.has_held(before, kind, offer)
  require before.fits(bound), bound.last_price(kind) <= offer.price
  require not before.backlog.is_open_for(offer.stay),
    before.makes_no_cheaper_pair(bound, kind, offer)
  claim now.fits(bound)

  history_grows(before, now, kind, offer)
  if before.is_live(offer.stay) {
    before.offers_are_together(offer.stay)
    prove every each in before.history {
      if each.offer.stay == offer.stay and before.matters(each.offer) {
        bound.has_pair_within(next_listing(before.history, kind, offer), each, before.budget)
      }
    }
  }
}

// Whatever a plan holds or drops needs no more care.
proof fn plan_is_safe(before: Matcher, now: Matcher, kind: Kind, offer: Offer) {
  spec state = before.backlog.state_for(offer.stay)
  spec plan = before.plans[Int(kind)]
  spec is_held = now.held.size > before.held.size
  spec is_sifted_out = plan.may_hold(state) and not before.sieve.lets_through(offer.stay)

  require before.is_valid(), before.is_next(kind, offer), not before.is_eager
  require now.has_taken(before, kind, offer)
  require if is_held {
    plan.may_hold(state) and now.has_held(before, kind, offer)
  } else {
    (is_sifted_out or includes(plan.drop, state))
      and identical(now, Matcher { ..before, history: now.history })
  }

  claim now.is_valid()
  claim every bound: Bound {
    if before.fits(bound) and bound.last_price(kind) <= offer.price { now.fits(bound) }
  }

  if is_held {
    prove not before.backlog.is_open_for(offer.stay)
    valid_after_holding(before, now, kind, offer)
    prove every bound: Bound {
      if before.fits(bound) and bound.last_price(kind) <= offer.price { now.fits(bound) }
    } by {
      before.plan_hides_no_pair(bound, kind, offer)
      fits_after_holding(before, now, bound, kind, offer)
    }
  } else {
    if is_sifted_out {
      before.sifted_is_hopeless(offer.stay)
    } else {
      before.lacking_is_hopeless(offer.stay)
    }

    valid_after_dropping(before, now, kind, offer)
  }
}

proof fn Matcher.plan_hides_no_pair(self, bound: Bound, kind: Kind, offer: Offer) {
  require @is_valid(), @is_next(kind, offer), @fits(bound), bound.last_price(kind) <= offer.price
  require not @backlog.is_open_for(offer.stay),
    @plans[Int(kind)].may_hold(@backlog.state_for(offer.stay))
  claim @makes_no_cheaper_pair(bound, kind, offer)

  @state_has_held_kinds(offer.stay, kind)
}

proof fn table_grows(
  filed: [Listing],
  history: [Listing],
  before: OfferTable,
  now: OfferTable,
  added: Listing,
) {
  require is_table(filed, history, before), has_appended(before, now, added.kind, added.offer)
  require added.is_in(history), every each in filed { may_precede(each, added) }
  claim is_table(filed + [added], history, now)
}

proof fn table_is_sorted(filed: [Listing], history: [Listing], table: OfferTable) {
  require is_table(filed, history, table), is_history(history)
  claim table.is_sorted()
}

spec fn Matcher.has_filed(self, before: Matcher, kind: Kind, offer: Offer) -> Bool {
  (@is_eager or @backlog.is_open_for(offer.stay))
    and not @is_too_dear(offer)
    and @has_taken(before, kind, offer)
    and has_appended(before.table, @table, kind, offer)
    and @filed == before.filed + [next_listing(before.history, kind, offer)]
    and @queue.taken == before.queue.taken
    and identical(@backlog, before.backlog)
    and identical(@quota, before.quota)
    and @has_plans_of(before)
}

proof fn Matcher.has_nothing_dearer(self, kind: Kind, offer: Offer) {
  require @is_valid(), @is_next(kind, offer)
  claim @table.is_sorted()
  claim every at, entry in @table.entries { @table.kinds[at] != kind or entry.price <= offer.price }

  table_is_sorted(@filed, @history, @table)
}

proof fn valid_after_filing(before: Matcher, now: Matcher, kind: Kind, offer: Offer) {
  require before.is_valid(), before.is_next(kind, offer), now.has_filed(before, kind, offer)
  claim now.is_valid() and now.table.is_sorted()

  history_grows(before, now, kind, offer)
  table_is_sorted(now.filed, now.history, now.table)
}

// The offer has been paired, unless its chain had an earlier one, whose pairs are no dearer.
proof fn fits_after_filing(
  before: Matcher,
  now: Matcher,
  was: Bound,
  bound: Bound,
  kind: Kind,
  offer: Offer,
) {
  spec entry = before.table.entries.size

  require before.is_valid(), before.is_next(kind, offer), now.has_filed(before, kind, offer)
  require before.fits(was), was.last_price(kind) <= offer.price, bound.has_prices_of(was)
  require has_paired(bound, now.table, now.table.entries[entry].group, kind, offer.price)
    or any at in 0..entry {
      now.table.stay_of(at) == offer.stay and now.table.kinds[at] == kind
    }

  claim now.fits(bound)

  history_grows(before, now, kind, offer)
  prove before.fits(bound)
  if before.matters(offer) {
    added = next_listing(before.history, kind, offer)
    prove every at in 0..entry {
      before.filed[at].is_in(before.history)
        and is_entry(now.table, at, before.filed[at].kind, before.filed[at].offer)
    }

    prove every each in before.filed {
      if each.offer.stay == offer.stay and before.matters(each.offer) {
        bound.has_pair_within(added, each, before.budget)
      }
    }

    before.offers_are_together(offer.stay)
    prove every each in before.history {
      if each.offer.stay == offer.stay and before.matters(each.offer) {
        bound.has_pair_within(added, each, before.budget)
      }
    }
  }
}

proof fn pairs_stay_real(
  before: Matcher,
  now: Matcher,
  was: Bound,
  bound: Bound,
  kind: Kind,
  offer: Offer,
) {
  require now.is_valid(), now.has_filed(before, kind, offer)

  spec group = now.table.entries[before.table.entries.size].group

  require has_only_paired(was, bound, now.table, group, kind, offer.price)

  claim if was.has_real_pairs(before.history, before.budget) {
    bound.has_real_pairs(now.history, now.budget)
  }

  prove every at, each in now.filed {
    each.is_in(now.history) and is_entry(now.table, at, each.kind, each.offer)
  }
}

// Opening a bucket

spec fn Matcher.has_plans_of(self, before: Matcher) -> Bool {
  @held == before.held
    and @budget == before.budget
    and @plans == before.plans
    and identical(@sieve, before.sieve)
    and @is_eager == before.is_eager
    and @routine_size == before.routine_size
    and @endings == before.endings
}

spec fn Matcher.has_only_filed_since(self, before: Matcher) -> Bool {
  @has_plans_of(before)
    and identical(@quota, before.quota)
    and @history == before.history
    and @released == before.released
    and @backlog.bucket_bits == before.backlog.bucket_bits
}

// Whether it would be valid, but that the first `left` of `places` have yet to be filed.
spec fn Matcher.is_opening(self, bucket: Int, left: Int) -> Bool {
  @backlog.is_valid()
    and @is_consistent()
    and 0 <= left <= @places.size
    and backlog.is_backward(@places, @backlog.kinds, @endings.order)
    and (every at in @places {
      @backlog.bucket_for(@held[at].offer.stay) == bucket
        and @backlog.is_open_for(@held[at].offer.stay)
    })
    and (every each in @filed {
      every i in 0..left { may_precede(each, @held[@places[i]]) }
    })
    and every each in @history {
      not @matters(each.offer)
        or @filed.has(each)
        or (@held.has(each) and not @backlog.is_open_for(each.offer.stay))
        or any i in 0..left { @held[@places[i]] == each }
    }
}

proof fn opening_starts(before: Matcher, now: Matcher, bucket: Int) {
  require before.has_every_offer(), now.backlog.is_valid()
  require identical(now, Matcher { ..before, backlog: now.backlog, places: now.places })
  require now.backlog.has_opened(before.backlog, bucket, now.places)
  require backlog.is_backward(now.places, now.backlog.kinds, now.endings.order)
  claim now.is_opening(bucket, now.places.size)

  prove now.is_consistent()
  prove every at, each in before.filed { before.table.stay_of(at) == each.offer.stay }
}

proof fn opening_files(before: Matcher, now: Matcher, bucket: Int, left: Int) {
  require left >= 0, before.is_opening(bucket, left + 1)

  spec added = before.held[before.places[left]]

  require now.has_only_filed_since(before),
    identical(now.backlog, before.backlog),
    now.places == before.places
  require has_appended(before.table, now.table, added.kind, added.offer)
  require now.filed == before.filed + [added], now.queue.taken == before.queue.taken

  claim now.is_opening(bucket, left)

  table_grows(before.filed, now.history, before.table, now.table, added)
  prove now.is_consistent()
}

// A list that had ended when an offer came has an earlier turn, so its offers are filed by now.
proof fn Matcher.opening_drops(self, bucket: Int, left: Int) {
  require left >= 0, @is_opening(bucket, left + 1)

  spec arrival = @places[left]
  spec stay = @held[arrival].offer.stay

  require any kind: Kind {
    @endings.had(kind, arrival) and every at in 0..@table.entries.size {
      @table.stay_of(at) != stay or @table.kinds[at] != kind
    }
  }

  claim @is_opening(bucket, left)

  prove every kind: Kind {
    if @is_live(stay) and @endings.had(kind, arrival) {
      any at in 0..@table.entries.size { @table.stay_of(at) == stay and @table.kinds[at] == kind }
    }
  } by {
    prove has_offer(@history, kind, stay, @budget)
  }
}

// Other changes

// Growing splits buckets, so an offer that was waiting still is.
proof fn valid_after_growing(before: Matcher, now: Matcher) {
  require before.is_valid(),
    not before.is_eager,
    identical(now, Matcher { ..before, backlog: now.backlog })
  require now.backlog.is_valid(), now.backlog.bucket_bits >= before.backlog.bucket_bits
  require now.backlog.kinds == before.backlog.kinds, now.backlog.offers == before.backlog.offers
  require every stay: Stay {
    now.backlog.is_open_for(stay) == any other in now.table.stays {
      now.backlog.bucket_for(other) == now.backlog.bucket_for(stay)
    }
  }

  claim now.is_valid() and now.stands_in_for(before)

  prove every a: Stay {
    every b: Stay {
      if now.backlog.bucket_for(a) == now.backlog.bucket_for(b) {
        before.backlog.bucket_for(a) == before.backlog.bucket_for(b)
      }
    }
  } by {
    // Stays that share a bucket now shared one before.
    backlog.growing_merges_no_buckets(before.backlog, now.backlog, a, b)
  }

  prove every stay: Stay {
    if now.backlog.is_open_for(stay) { before.backlog.is_open_for(stay) }
  }
}

proof fn valid_after_sifting(before: Matcher, now: Matcher) {
  require before.is_valid(), now.backlog.is_valid(), now.backlog.has_buckets_of(before.backlog)
  require now.backlog.kinds == before.backlog.kinds, now.backlog.offers == before.backlog.offers
  require now.plans == before.plans or now.plans == [Plan {}; 3]
  require every stay: Stay {
    if before.sieve.lets_through(stay) and is_in_each(now.backlog, now.endings, stay) {
      now.sieve.lets_through(stay)
    }
  }

  require identical(now, Matcher {
    ..before,
    backlog: now.backlog,
    plans: now.plans,
    sieve: now.sieve,
  })

  claim now.is_valid() and now.stands_in_for(before)

  prove are_plans(now.plans, now.endings)
}

proof fn valid_when_eager(before: Matcher, now: Matcher) {
  require before.is_valid(), every stay: Stay { before.backlog.is_open_for(stay) }
  require now.backlog.is_valid(), now.backlog.size() == 0, now.held.size == 0
  require not now.sieve.is_in_use()
  require identical(now, Matcher {
    ..before,
    backlog: now.backlog,
    held: now.held,
    sieve: now.sieve,
    is_eager: true,
    routine_size: 0,
  })

  claim now.is_valid() and now.stands_in_for(before)
}

proof fn valid_after_ending(before: Matcher, now: Matcher, kind: Kind) {
  require before.is_valid(), now.has_endings()
  require every stay: Stay {
    now.sieve.lets_through(stay) == before.sieve.lets_through(stay)
  }

  require every other: Kind {
    now.endings.has(other) == (other == kind or before.endings.has(other))
  }

  require identical(now, Matcher {
    ..before,
    plans: [Plan {}; 3],
    endings: now.endings,
    sieve: now.sieve,
  })

  claim now.is_valid() and now.follows_ending(before, kind)

  prove every stay: Stay {
    if now.is_live(stay) { before.is_live(stay) }
  }

  prove are_plans(now.plans, now.endings)
}

proof fn Matcher.fits_after_ending_again(self, kind: Kind) {
  require @endings.has(kind)
  claim @follows_ending(self, kind)
}

// Trips

proof fn valid_after_popping(before: Matcher, now: Matcher, trip: Trip) {
  require before.is_valid(), now.queue.taken.size > before.released.size

  spec entries = now.queue.taken[before.released.size]

  require now.queue.taken == before.queue.taken + [entries], not before.queue.taken.has(entries)
  require is_made_of(trip, before.table, entries)
  require now.released == before.released + [before.choice(entries)]
  require now.has_plans_of(before), now.history == before.history, now.filed == before.filed
  require identical(now.backlog, before.backlog), identical(now.table, before.table)
  require now.quota.has_limits_of(before.quota), not before.quota.fills(trip.stay)
  require every stay: Stay {
    if before.quota.fills(stay) { now.quota.fills(stay) }
  }

  claim now.is_valid() and now.has_released(before.released, trip)
  claim every bound: Bound {
    if before.fits(bound) { now.fits(bound) }
  }

  prove are_choices(now.released, now.filed, now.queue.taken)
  prove every a in 0..now.filed.size {
    every b in 0..now.filed.size {
      if now.filed[a] == now.filed[b] { a == b }
    }
  }

  prove every at in 0..before.released.size { before.released[at] != before.choice(entries) }

  prove before.choice(entries).is_trip_in(now.history)
  prove before.choice(entries).is_shown_by(trip)
}

// No trip that the limits and the budget allow costs less than `lowest_total`, wherever its offers
// are.
internal proof fn Matcher.hides_no_trip(self, choice: Choice) {
  require @is_valid(), choice.is_trip_in(@history), not @released.has(choice)
  require not @quota.fills(choice.flight.offer.stay), choice.total() <= @budget
  claim @lowest_total() <= choice.total()

  stay = choice.flight.offer.stay
  @offers_are_together(stay)
  if @is_eager or @backlog.is_open_for(stay) {
    prove @filed.has(choice.flight) and @filed.has(choice.room) and @filed.has(choice.transfer)
    if @filed.find(choice.flight) is some(flight)
        and @filed.find(choice.room) is some(room)
        and @filed.find(choice.transfer) is some(transfer) {
      entries: [u32; 3] = [u32(flight), u32(room), u32(transfer)]
      prove @table.is_trip(entries) and @table.total(entries) == choice.total()
      table_is_sorted(@filed, @history, @table)
      @queue.lowest_is_cheapest(@table, entries)
    }
  } else {
    prove @held.has(choice.flight) and @held.has(choice.room) and @held.has(choice.transfer)
    if @held.find(choice.flight) is some(flight)
        and @held.find(choice.room) is some(room)
        and @held.find(choice.transfer) is some(transfer) {
      @backlog.lowest_is_cheapest(@backlog.bucket_for(stay), flight, room, transfer)
    }
  }
}

// The bound knows of a pair that's as cheap as any that an unread offer could complete.
internal proof fn Matcher.hides_no_pair(self, bound: Bound, a: Listing, b: Listing) {
  require @fits(bound), a.offer.stay == b.offer.stay, a.kind != b.kind
  require not @quota.fills(a.offer.stay), a.offer.price <= @budget, b.offer.price <= @budget
  claim if a.is_in(@history)
      and b.is_in(@history)
      and not bound.has_ended(third_kind(a.kind, b.kind), @budget) {
    bound.has_pair_within(a, b, @budget)
  }
}

// It also knows of an offer that's as cheap as any that could still be in a trip.
internal proof fn Matcher.hides_no_offer(self, bound: Bound, choice: Choice) {
  spec parts = [choice.flight, choice.room, choice.transfer]

  require @fits(bound), choice.is_trip(), not @quota.fills(choice.flight.offer.stay)
  require choice.total() <= @budget
  require every each in parts {
    each.is_in(@history) or not bound.has_ended(each.kind, @budget)
  }

  claim every each in parts {
    if each.is_in(@history) { bound.cheapest_offer(each.kind) <= each.offer.price }
  }
}

// A search with limits has filed every offer that matters, so `cheapest` has them all.
proof fn Matcher.fits_its_cheapest(self, earlier: Bound, bound: Bound) {
  require @is_valid(), @fits(earlier), @quota.has_limits
  require every kind: Kind {
    bound.has_ended(kind, @budget) == earlier.has_ended(kind, @budget)
      and bound.cheapest_offer(kind) <= (@cheapest.offer(kind) else unavailable)
      and bound.cheapest_pair(kind) <= (@cheapest.pair(kind) else unavailable)
  }

  claim @fits(bound)

  prove every a in @history {
    every b in @history {
      if a.offer.stay == b.offer.stay and @matters(a.offer) and @matters(b.offer) {
        bound.cheapest_offer(a.kind) <= a.offer.price and bound.has_pair_within(a, b, @budget)
      }
    }
  } by {
    if @filed.find(a) is some(one) and @filed.find(b) is some(other) {
      prove is_entry(@table, one, a.kind, a.offer) and is_entry(@table, other, b.kind, b.offer)
      @cheapest.hides_nothing(@table, @quota, one, other)
    }
  }
}
