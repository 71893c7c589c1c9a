// Matches offers into trips, as late as it can.
//
// An offer starts in the backlog, which is cheap. It's only filed in the table, and its trips
// queued, once its bucket could have the next trip or a cheapest pair. From then on that bucket's
// offers are filed as they come. Only the order of ties shows that any offer had to wait.
//
// A search with limits files every offer as it comes, unless its stay is full. It has to know the
// cheapest pairs that are left whenever a stay fills, and the backlog can't tell it those.
//
// An offer that's over the budget on its own is neither held nor filed. No later offer of its list
// can be within the budget, so here that list has *ended*, just like one that has been closed.
//
// The matcher carries out two policies that it doesn't decide: sizing.stet says when the backlog
// grows or is given up, and sieve.stet keeps a flood of useless offers out of it. Its part
// shortcut.stet is the quick way that most offers take.

part shortcut, proofs/matcher

import ./backlog { Backlog, Plan, can_hold, ceiling_for, has_kind, having, includes, lacking }
import ./bound { Bound, is_real_pair, third_kind, unavailable }
import ./cheapest { Cheapest }
import ./endings { Endings }
import ./history {
  Choice, Listing, has_offer, is_followed_by, is_in_order, next_listing, offers_of,
}
import ./offer_table { OfferTable, no_entry }
import ./quota { Quota }
import ./sieve { Sieve, is_in_each }
import ./sizing
import ./trip_queue { TripQueue, is_made_of }
import ./rankjoin { Budget, Kind, Money, Offer, Price, Stay, Trip }

internal type Matcher {
  backlog: Backlog,
  internal readonly table: OfferTable,
  internal readonly queue: TripQueue,
  internal readonly max_offers: u32,
  internal readonly quota: Quota,
  internal readonly budget: Budget,
  // `try_hold` only takes an offer that costs fewer cents than this.
  ceiling: u32,
  // This stays empty unless the quota has limits.
  cheapest: Cheapest,
  // How many offers have been filed without being held first.
  filed_directly: Size = 0,
  // Whether it does without the backlog, which then stays empty.
  is_eager: Bool,
  // For each Kind, what `try_hold` may do with its offers.
  plans: [Plan; 3] = [Plan {}; 3],
  // The size at which the backlog next needs `tend_backlog`.
  routine_size: Int = 0,
  endings: Endings = Endings.new(),
  sieve: Sieve = Sieve.new(),
  // The offers of the bucket that was last opened. It's only kept to save allocating it again.
  places: List<u32> = [],
  // Every offer that it has taken, in the order that they came.
  internal readonly history: ProofOnly<List<Listing>> = proof_only([]),
  // Which of those each item of the backlog, each entry of the table and each popped trip is.
  held: ProofOnly<List<Listing>> = proof_only([]),
  filed: ProofOnly<List<Listing>> = proof_only([]),
  internal readonly released: ProofOnly<List<Choice>> = proof_only([]),
}
  claim @queue.covers(@table, @table.entries.size)
  claim @ceiling <= @budget.units + 1
  // No destination and no stay has had more trips than its limit.
  claim @quota.is_respected_by(@released)
  claim @quota.has_counted(@released)
  claim if @quota.has_limits {
    @is_eager
      and @backlog.lowest_total() is none
      and leave_out_full(@queue, @cheapest, @table, @quota)
  } else {
    @queue.passed.size == 0
  }

internal fn Matcher.new(max_offers: u32, seed: u64, take quota: Quota, budget: Budget) -> Matcher {
  proved require quota.has_counted([]), quota.is_respected_by([])
  claim identical(result.quota, quota) and result.budget == budget
  claim result.is_valid() and result.fits(Bound.new(budget)) and result.is_caught_up(none)
  claim result.history.size == 0 and result.released.size == 0 and result.max_offers == max_offers

  Matcher {
    backlog: Backlog.new(sizing.initial_bucket_bits),
    table: OfferTable.new(seed),
    queue: TripQueue.new(),
    max_offers,
    is_eager: quota.has_limits,
    quota,
    budget,
    ceiling: ceiling_for(budget),
    cheapest: Cheapest.new(),
  }
}

// Whether the offer is over the budget on its own, so that it needs no room and isn't to be added.
internal inline fn Matcher.is_too_dear(self, offer: Offer) -> Bool { offer.price > @budget }

// Takes an offer that's too dear, which ends its list.
internal inline fn Matcher.discard(edit self, kind: Kind, offer: Offer) {
  proved require @is_valid(), @is_next(kind, offer), @is_too_dear(offer)
  claim @is_valid() and @has_taken(old self, kind, offer)
  claim every was: Bound {
    every bound: Bound {
      if (old self).fits(was)
          and bound.has_only_ended(was, kind, old @history, @budget)
          and bound.last_price(kind) <= offer.price {
        @fits(bound)
      }
    }
  }

  if not @endings.has(kind) { @end(kind, is_past_budget: true) }
  @note_dropped(kind, offer)
}

// Grows the backlog, sifts it or gives it up, if the time has come. This has to come before each
// `has_room` and `add`.
internal inline fn Matcher.tend_backlog(edit self) {
  proved require @is_valid()
  claim @is_valid() and @stands_in_for(old self)

  if @is_eager { return }

  // This count includes held offers that can't match, so only the table can refuse one.
  if @admitted() >= @max_offers {
    @turn_eager()
  } else if sizing.is_crowded(@backlog, @table) {
    @grow()
  }

  if @sieve.is_due(@backlog) { @sift_if_flooded() }
}

// Whether an offer can be added without going over `max_offers`. One that won't be kept always can.
internal inline fn Matcher.has_room(self, stay: Stay) -> Bool {
  proved require @is_valid()
  claim result or (@max_offers <= @history.size and not @quota.is_full_after(@released, stay))
  claim result or every kind: Kind {
    if @endings.has(kind) { has_offer(@history, kind, stay, @budget) }
  }

  proof @files_no_more_than_it_took()
  @table.entries.size < @max_offers
    or @quota.is_full(stay)
    or not @endings.could_match(@table, stay)
}

// Takes an offer that there's room for, and tells the bound of any cheaper pair that it makes.
internal inline fn Matcher.add(edit self, kind: Kind, offer: Offer, edit bound: Bound) {
  proved require @is_valid(),
    @is_next(kind, offer),
    not @is_too_dear(offer),
    @fits(bound),
    bound.last_price(kind) <= offer.price
  claim @is_valid() and @has_taken(old self, kind, offer)
  claim @fits(bound) and bound.has_prices_of(old bound)
  claim if (old bound).has_real_pairs(old @history, @budget) {
    bound.has_real_pairs(@history, @budget)
  }

  if @is_eager or not @hold_or_open(kind, offer, bound) { @file_directly(kind, offer, edit bound) }
  if not @is_eager { @plan(kind, bound) }
}

// Whether an unread offer and one of another kind could make a cheaper pair that matters. None does
// once the third list has ended, and then a pair might never be found, since the offers that it
// can't match are dropped.
fn wants_pair(bound: Bound, endings: Endings, unread: Kind, other: Kind, missing: Kind) -> Bool {
  not endings.has(missing) and bound.could_pair(unread, other, missing)
}

// Notes that a list has no more offers within the budget, which it may have been told already.
internal fn Matcher.end(edit self, kind: Kind, is_past_budget: Bool = false) {
  proved require @is_valid()
  claim @is_valid() and @history == old @history and @released == old @released
  claim @follows_ending(old self, kind)

  if @endings.has(kind) {
    // Without this step the search is so long that it fails in some programs that import this.
    proof @fits_after_ending_again(kind)
    return
  }

  @endings.record(kind, @backlog.size(), is_past_budget)
  @plans = [Plan {}; 3]
  @sieve.note_ending(@backlog)
  proof valid_after_ending(old self, self, kind)
}

// Opens buckets until the queue has every trip that ties for cheapest, or until none that's held
// could be within both `threshold` and the budget. `offers_read` includes those that weren't kept.
internal inline fn Matcher.catch_up(edit self, threshold: Money?, offers_read: Int) {
  proved require @is_valid()
  claim @is_caught_up(threshold)
  claim @is_valid() and @stands_in_for(old self)

  while @backlog.lowest_total() is some(lowest)
      and lowest <= (threshold else lowest)
      and lowest <= @budget
      and lowest <= (@queue.lowest_total() else lowest) {
    invariant @is_valid() and @stands_in_for(old self)

    if @endings.any_past_budget
        and sizing.should_grow_early(@backlog, @table, offers_read - @filed_directly) {
      @grow()
    } else {
      @open(@backlog.pop_ready() else panic("a bucket is ready"))
    }
  }
}

// Raises the bound of a search with limits, so that it leaves out the stays that are full.
internal fn Matcher.raise(self, edit bound: Bound) {
  proved require @is_valid(), @fits(bound), @quota.has_limits
  claim @fits(bound) and bound.has_read_as_far_as(old bound)

  for kind in Kind.all {
    bound.set_cheapest(kind, @cheapest.offer(kind), @cheapest.pair(kind))
  }

  proof @fits_its_cheapest(old bound, bound)
}

// No trip of the offers so far costs less than this, which is `unavailable` if there are none.
internal fn Matcher.lowest_total(self) -> Money {
  min(@backlog.lowest_total() else unavailable, @queue.lowest_total() else unavailable)
}

// Returns the queue's cheapest trip, unless it's over the budget.
internal fn Matcher.pop(edit self) -> Trip? {
  proved require @is_valid()
  claim @is_valid()
  claim identical(self, Matcher {
    ..old self,
    queue: @queue,
    quota: @quota,
    cheapest: @cheapest,
    released: @released,
  })

  claim if (old self).queue.lowest_total() is some(total) and total <= @budget {
    result?.total == total
  } else {
    result is none
  }

  claim @has_released(old @released, result) and @quota.has_limits_of(old @quota)
  claim every bound: Bound {
    if (old self).fits(bound) { @fits(bound) }
  }

  if @queue.lowest_total() is some(total) and total > @budget { return none }

  trip = try @queue.pop(@table)
  @released = proof_only(@released + last_choice(@filed, @queue.taken))
  if @quota.has_limits {
    @quota.count_trip(trip.stay)
    @queue.pass_over_full(@table, @quota)
    proof @cheapest.covers_as_stays_fill(@table, old @quota, @quota)
    @cheapest.pass_over_full(@table, @quota)
  }

  proof @quota.counts_one_more(old @quota, old @released, @released[@released.size - 1])
  proof valid_after_popping(old self, self, trip)
  trip
}

// Returns true if the offer has been held or dropped, and otherwise leaves its bucket open.
inline fn Matcher.hold_or_open(edit self, kind: Kind, offer: Offer, bound: Bound) -> Bool {
  proved require @is_valid(),
    @is_next(kind, offer),
    not @is_too_dear(offer),
    @fits(bound),
    bound.last_price(kind) <= offer.price
  proved require not @is_eager
  claim @is_valid() and @fits(bound)
  claim if result {
    @has_taken(old self, kind, offer)
  } else {
    @has_only_filed_since(old self) and @backlog.is_open_for(offer.stay)
  }

  bucket = @backlog.bucket(offer.stay)
  if @backlog.is_open(bucket) { return false }
  if not @backlog.has_all(bucket, @endings.kinds) {
    proof @lacking_is_hopeless(offer.stay)
    @note_dropped(kind, offer)
    return true
  }

  if can_hold(offer) and not @might_pair(bucket, kind, offer, bound) {
    @backlog.hold(bucket, kind, offer)
    @held = proof_only(@held + [next_listing(@history, kind, offer)])
    @history = proof_only(@history + [next_listing(@history, kind, offer)])
    proof valid_after_holding(old self, self, kind, offer)
    proof fits_after_holding(old self, self, bound, kind, offer)
    return true
  }

  @open(bucket)
  false
}

inline fn Matcher.file_directly(edit self, kind: Kind, offer: Offer, edit bound: Bound) {
  proved require @is_valid(),
    @is_next(kind, offer),
    not @is_too_dear(offer),
    @fits(bound),
    bound.last_price(kind) <= offer.price
  proved require @is_eager or @backlog.is_open_for(offer.stay)
  claim @is_valid() and @has_taken(old self, kind, offer)
  claim @fits(bound) and bound.has_prices_of(old bound)
  claim if (old bound).has_real_pairs(old @history, @budget) {
    bound.has_real_pairs(@history, @budget)
  }

  if @quota.is_full(offer.stay) or not @endings.could_match(@table, offer.stay) {
    proof @live_stay_is_in_table(offer.stay)
    @note_dropped(kind, offer)
    return
  }

  proof @has_nothing_dearer(kind, offer)
  @filed_directly += 1
  @filed = proof_only(@filed + [next_listing(@history, kind, offer)])
  @history = proof_only(@history + [next_listing(@history, kind, offer)])
  first_in = file(edit @table, edit @queue, kind, offer)
  if first_in is some(group) {
    record_first(edit bound, edit @cheapest, @quota, @table, group, kind, offer.price)
  }

  if @quota.has_limits {
    proof @cheapest.covers_newest(old @cheapest, old @table, @table, @quota)

    // A heap may put any of its cheapest items first, even one for a full stay.
    @queue.pass_over_full(@table, @quota)
  }

  proof valid_after_filing(old self, self, kind, offer)
  proof fits_after_filing(old self, self, old bound, bound, kind, offer)
  proof pairs_stay_real(old self, self, old bound, bound, kind, offer)
}

// Pairs a group's first offer of one kind with its cheapest of each other kind. Later offers can't
// make cheaper pairs. A search with limits also keeps the offer and its pairs in `cheapest`.
fn record_first(
  edit bound: Bound,
  edit cheapest: Cheapest,
  quota: Quota,
  table: OfferTable,
  group: u32,
  kind: Kind,
  price: Price,
) {
  proved require table.is_sorted()
  claim bound.has_prices_of(old bound) and has_paired(bound, table, group, kind, price)
  claim has_only_paired(old bound, bound, table, group, kind, price)
  claim if quota.has_limits {
    cheapest.keeps_all_of(old cheapest) and cheapest.has_recorded(table, group, kind, price)
  }

  if quota.has_limits { cheapest.record_offer(kind, group, price) }
  (one, other) = kind.partners()
  for (present, missing) in [(one, other), (other, one)] {
    partner = table.cheapest(group, present)
    if partner == no_entry { continue }
    partner_price = table.entries[partner].price
    bound.record_pair(missing, price, partner_price)
    if quota.has_limits { cheapest.record_pair(missing, group, price + partner_price) }
  }
}

// This compiles to nothing. It puts an offer in the history, if no trip that's wanted could have
// it.
internal inline fn Matcher.note_dropped(edit self, kind: Kind, offer: Offer) {
  proved require @is_valid(), @is_next(kind, offer), not @matters(offer)
  claim @is_valid() and @has_taken(old self, kind, offer)
  claim every bound: Bound {
    if (old self).fits(bound) and bound.last_price(kind) <= offer.price { @fits(bound) }
  }

  claim identical(self, Matcher { ..old self, history: @history })

  @history = proof_only(@history + [next_listing(@history, kind, offer)])
  proof valid_after_dropping(old self, self, kind, offer)
}

fn Matcher.admitted(self) -> Int { @backlog.size() + @filed_directly }

// Whether the offer and one that's held might be the cheapest pair of their kinds.
fn Matcher.might_pair(self, bucket: Int, kind: Kind, offer: Offer, bound: Bound) -> Bool {
  proved require @is_valid(), @fits(bound), bound.last_price(kind) <= offer.price
  proved require bucket == @backlog.bucket_for(offer.stay), not @backlog.is_open_for(offer.stay)
  claim result or @makes_no_cheaper_pair(bound, kind, offer)

  (one, other) = kind.partners()
  [(one, other), (other, one)].any(((present, missing)) => {
    wants_pair(bound, @endings, kind, present, missing)
      and @backlog.floor(bucket, present) is some(floor)
      and offer.price + floor < bound.cheapest_pair(missing)
  })
}

// Lists that have ended are filed first, so that `could_match` finds their offers.
fn Matcher.open(edit self, bucket: Int) {
  proved require @has_every_offer(), @backlog.is_whole(), @backlog.is_queued(bucket)
  claim @is_valid() and @has_only_filed_since(old self)
  claim every stay: Stay {
    @backlog.is_open_for(stay)
      == ((old @backlog).is_open_for(stay) or @backlog.bucket_for(stay) == bucket)
  }

  @backlog.open(bucket, @endings.order, edit @places)
  proof opening_starts(old self, self, bucket)
  for left, arrival in reverse @places {
    invariant @queue.covers(@table, @table.entries.size) and @is_opening(bucket, left)

    spec before = self
    (kind, offer) = @backlog.get(arrival)
    if @endings.could_match(@table, offer.stay, arrival) {
      _ = file(edit @table, edit @queue, kind, offer)
      @filed = proof_only(@filed + [@held[arrival]])
      proof opening_files(before, self, bucket, left)
    } else {
      proof @opening_drops(bucket, left)
    }
  }
}

// Returns the offer's group if it's the first of its kind there.
fn file(edit table: OfferTable, edit queue: TripQueue, kind: Kind, offer: Offer) -> u32? {
  proved require queue.covers(table, table.entries.size)
  claim queue.covers(table, table.entries.size) and queue.taken == old queue.taken
  claim has_appended(old table, table, kind, offer)
  claim if result is some(group) {
    group == table.entries[old table.entries.size].group
  } else {
    any at in 0..old table.entries.size {
      table.stay_of(at) == offer.stay and table.kinds[at] == kind
    }
  }

  group = table.find_or_add_group(offer.stay)
  entry = table.append(group, kind, offer)
  proof queue.still_covers(old table, table)
  queue.match_newest(table, group, kind, entry)
  if table.cheapest(group, kind) == entry { group } else { none }
}

fn Matcher.grow(edit self) {
  proved require @is_valid(), not @is_eager
  claim @is_valid() and @stands_in_for(old self)

  bits = sizing.next_bucket_bits(@backlog.bucket_bits, @table.entries.size, @admitted()) else {
    @turn_eager()
    return
  }

  @backlog.grow(bits, @table)
  @backlog.reserve(min(sizing.capacity(bits), @max_offers))
  proof valid_after_growing(old self, self)
}

fn Matcher.sift_if_flooded(edit self) {
  proved require @is_valid()
  claim @is_valid() and @stands_in_for(old self)

  @backlog.link_all()
  if @sieve.check(@backlog, @endings) { @plans = [Plan {}; 3] }
  proof valid_after_sifting(old self, self)
}

fn Matcher.turn_eager(edit self) {
  proved require @is_valid(), not @is_eager
  claim @is_valid() and @stands_in_for(old self)

  for bucket in 0..1 << @backlog.bucket_bits {
    invariant every stay: Stay {
      @backlog.bucket_for(stay) >= bucket or @backlog.is_open_for(stay)
    }

    @open(bucket)
  }

  spec emptied = self
  @backlog = Backlog.new(1)
  @sieve = Sieve.new()
  @held = proof_only([])
  @is_eager = true
  @routine_size = 0
  proof valid_when_eager(emptied, self)
}

// Other modules' claims are written in terms of these definitions, which are never compiled.

// Whether every offer that could be in a trip within the budget is either filed once, or waiting in
// the backlog.
internal spec fn Matcher.is_valid(self) -> Bool { @backlog.is_valid() and @has_every_offer() }

// Whether the bound knows of the cheapest pairs and the lists that have ended, and no plan would
// hide a cheaper pair from it. A search with limits uses no plans.
internal spec fn Matcher.fits(self, bound: Bound) -> Bool {
  opaque

  (every kind: Kind {
    bound.has_ended(kind, @budget) == @endings.has(kind)
      and (@quota.has_limits or holds_no_pair(@plans[Int(kind)], kind, bound, @endings))
  })
    and (every each in @history {
      bound.cheapest_offer(each.kind) <= each.offer.price
        or (@quota.has_limits and not @matters(each.offer))
    })
    and (every a in @history {
      every b in @history {
        if a.offer.stay == b.offer.stay and @matters(a.offer) and @matters(b.offer) {
          bound.has_pair_within(a, b, @budget)
        }
      }
    })
    and (every a in @held {
      every b in @held {
        if @backlog.bucket_for(a.offer.stay) == @backlog.bucket_for(b.offer.stay) {
          bound.has_pair_within(a, b, @budget)
        }
      }
    })
}

// Whether every trip in the backlog costs more than the threshold, the budget or one in the queue.
internal spec fn Matcher.is_caught_up(self, threshold: Money?) -> Bool {
  lowest = @backlog.lowest_total() else return true
  lowest > (threshold else lowest)
    or lowest > @budget
    or lowest > (@queue.lowest_total() else lowest)
}

// Whether the offer's list has had nothing dearer, and hasn't ended unless this is over the budget.
internal spec fn Matcher.is_next(self, kind: Kind, offer: Offer) -> Bool {
  (not @endings.has(kind) or @is_too_dear(offer))
    and every each in @history { each.kind != kind or each.offer.price <= offer.price }
}

// Whether it fits any bound that fitted `before`, once that list has ended there too.
internal spec fn Matcher.follows_ending(self, before: Matcher, kind: Kind) -> Bool {
  every was: Bound {
    every bound: Bound {
      if before.fits(was) and bound.has_only_ended(was, kind, @history, @budget) { @fits(bound) }
    }
  }
}

internal spec fn Matcher.has_taken(self, before: Matcher, kind: Kind, offer: Offer) -> Bool {
  @history == before.history + [next_listing(before.history, kind, offer)]
    and @released == before.released
}

// Whether it only differs from `before` in where it keeps its offers.
internal spec fn Matcher.stands_in_for(self, before: Matcher) -> Bool {
  @history == before.history
    and @released == before.released
    and @endings == before.endings
    and every bound: Bound {
      if before.fits(bound) { @fits(bound) }
    }
}

// Whether this is all that it has released since `before`, and is a real trip, a new one, and one
// that the limits allowed.
internal spec fn Matcher.has_released(self, before: [Choice], given: Trip?) -> Bool {
  trip = given else return @released == before
  @released.last() is some(choice)
    and @released == before + [choice]
    and not before.has(choice)
    and choice.is_trip_in(@history)
    and choice.is_shown_by(trip)
    and not @quota.is_full_after(before, trip.stay)
}
