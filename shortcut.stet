// The matcher's quick way to take an offer that only has to be held or dropped, as nearly all do.
// It's only here for speed. After each offer that took the full way, `plan` works out which buckets
// can take more with no such care, so that `try_hold` only has to look at a bucket's state.

part of matcher

// How many offers ahead `take_run` starts to load its page.
const lookahead = 24

// The fewest and the most offers that `try_hold` takes before `plan` links them.
const smallest_batch = 64
const largest_batch = 2048

// Takes an offer and returns true, if it only has to be held or dropped. It then makes no cheaper
// pair, and no trip below `lowest_total`. Otherwise the offer has to go to `discard` or `add`.
internal inline fn Matcher.try_hold(edit self, kind: Kind, offer: Offer) -> Bool {
  proved require @is_valid(), @is_next(kind, offer)
  claim @is_valid() and @lowest_total() == (old self).lowest_total()
  claim if result { @has_taken(old self, kind, offer) } else { identical(self, old self) }
  claim if result { not @quota.has_limits and not @is_too_dear(offer) }
  claim every bound: Bound {
    if (old self).fits(bound) and bound.last_price(kind) <= offer.price { @fits(bound) }
  }

  plan = @plans[Int(kind)]

  // An early return here makes `next` measurably slower.
  is_taken =
    @backlog.size() < @routine_size and @backlog.try_hold(kind, offer, plan, @ceiling, @sieve)
  spec listing = next_listing(@history, kind, offer)
  @held = proof_only(if @backlog.size() > @held.size { @held + [listing] } else { @held })
  @history = proof_only(if is_taken { @history + [listing] } else { @history })
  proof if is_taken { plan_is_safe(old self, self, kind, offer) }
  is_taken
}

// Takes the first offers of a page, up to one that's out of order or needs more care, and returns
// how many it took. It does just what `discard` or `try_hold` would do with each. Speed needs these
// second copies, whose loops leave the bound to be told once at the end.
internal inline fn Matcher.take_run(edit self, kind: Kind, offers: [Offer], bound: Bound) -> Size {
  proved require @may_take_run(kind, bound)
  claim result <= offers.size and @has_taken_run(old self, kind, offers[..result], bound)
  claim result == 0 or @endings.has(kind) or not @quota.has_limits

  if @endings.has(kind) { return @discard_run(kind, offers, bound) }

  // Each offer has to be filed, so all that can be done is to start its lookup early.
  if @is_eager {
    @table.prefetch(offers)
    return 0
  }

  // The two calls are the same, but the compiler leaves the sieve's code out of the second's loop.
  // That saves a tenth of the loop's instructions in bench/booking.stet.
  if @sieve.is_in_use() { @hold_run(kind, offers, bound) } else { @hold_run(kind, offers, bound) }
}

// The list has already gone past the budget, so each offer that's in order is too dear.
inline fn Matcher.discard_run(edit self, kind: Kind, offers: [Offer], bound: Bound) -> Size {
  proved require @may_take_run(kind, bound), @endings.has(kind)
  claim result <= offers.size and @has_taken_run(old self, kind, offers[..result], bound)

  var price = bound.last_price(kind)
  for at, offer in offers {
    invariant @has_taken_run(old self, kind, offers[..at], bound)
    invariant price == if at == 0 { bound.last_price(kind) } else { offers[at - 1].price }

    offers.prefetch(at + lookahead)
    if offer.price < price { return at }
    @note_dropped(kind, offer)
    price = offer.price
  }

  offers.size
}

inline fn Matcher.hold_run(edit self, kind: Kind, offers: [Offer], bound: Bound) -> Size {
  proved require @may_take_run(kind, bound), not @endings.has(kind)
  claim result <= offers.size and @has_taken_run(old self, kind, offers[..result], bound)

  var price = bound.last_price(kind)
  for at, offer in offers {
    invariant @has_taken_run(old self, kind, offers[..at], bound)
    invariant price == if at == 0 { bound.last_price(kind) } else { offers[at - 1].price }

    offers.prefetch(at + lookahead)
    if offer.price < price or not @try_hold(kind, offer) { return at }
    price = offer.price
  }

  offers.size
}

// Works out what `try_hold` may take, after each `add` until the matcher is eager. Prices only rise
// and pairs only get cheaper, so an older plan for another kind is just more careful than it need
// be.
fn Matcher.plan(edit self, kind: Kind, bound: Bound) {
  require not @is_eager
  proved require @is_valid(), @fits(bound)
  claim @is_valid() and @fits(bound) and @history == old @history and @released == old @released

  // Floors are loose until they're linked, so the batch is a small part of the whole.
  batch = min(@backlog.size() / 16, largest_batch)
  if @backlog.size() >= @backlog.linked + batch { @backlog.link_all() }
  room = min(sizing.capacity(@backlog.bucket_bits), @max_offers - @filed_directly)
  @routine_size = min(room, @backlog.linked + max(batch, smallest_batch))
  @plans[Int(kind)] = plan_for(kind, bound, @endings, @sieve.is_in_use())
}

fn plan_for(kind: Kind, bound: Bound, endings: Endings, has_sieve: Bool) -> Plan {
  claim result.is_quiet_for(kind) and holds_no_pair(result, kind, bound, endings)
  claim every state: backlog.State {
    if includes(result.drop, state) {
      state < 8 and any other: Kind { bound.is_closed(other) and not has_kind(state, other) }
    }
  }

  (one, other) = kind.partners()
  var hold = backlog.quiet_for(kind), drop: backlog.States = 0

  // Only a bucket's first offer of a kind can lower its floors.
  if wants_pair(bound, endings, kind, one, other) { hold &= having(kind) | lacking(one) }
  if wants_pair(bound, endings, kind, other, one) { hold &= having(kind) | lacking(other) }

  // A list that's only past the budget is left to the sieve. These branches are often mispredicted,
  // which would make a small search slower than with no budget.
  if bound.is_closed(one) { drop |= lacking(one) }
  if bound.is_closed(other) { drop |= lacking(other) }

  if has_sieve { Plan { sift: hold & ~drop, drop } } else { Plan { hold: hold & ~drop, drop } }
}

// Other modules' claims are written in terms of these definitions, which are never compiled.

internal spec fn Matcher.may_take_run(self, kind: Kind, bound: Bound) -> Bool {
  @is_valid() and @fits(bound) and bound.describes(@history) and not bound.is_closed(kind)
}

// Whether these are just the offers that it has taken since `before`. They're in order after the
// bound's last price, and they're only over the budget if their list had already ended.
internal spec fn Matcher.has_taken_run(
  self,
  before: Matcher,
  kind: Kind,
  offers: [Offer],
  bound: Bound,
) -> Bool {
  @is_valid()
    and @fits(bound)
    and @released == before.released
    and (every offer in offers {
      bound.last_price(kind) <= offers[0].price <= offer.price <= offers[offers.size - 1].price
        and @is_too_dear(offer) == @endings.has(kind)
    })
    and is_in_order(@history)
    and is_followed_by(before.history, @history, kind, offers)
    and every other: Kind {
      offers_of(@history, other)
        == offers_of(before.history, other) + offers[..if other == kind { offers.size } else { 0 }]
    }
}
