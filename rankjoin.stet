// Finds the cheapest trips in three price-sorted lists of flights, rooms and transfers, and reads
// only as far into each as it needs to be certain. This is a hash rank join.

pub module

part proofs/rankjoin

import time { Date }
import ./bound { Bound, Prospect }
import ./history {
  Choice, Listing, has_offer, is_followed_by, is_in_order, next_listing, offers_of,
}
import ./matcher { Matcher }
import ./quota { Quota }

// An exact amount, in whichever one currency all the suppliers quote.
pub type Money = Decimal(2)

// What one offer costs. The maximum keeps every total and bound within 64 bits.
pub type Price = Money where 0 <= it <= 1_000_000_000_000_000

// What an offer is for, which also names the list that it comes from.
pub type Kind = flight | room | transfer

// Where and when a trip goes. Offers match if their stays are equal. The caller numbers the
// destinations.
pub data Stay { destination: u32, start: Date, end: Date }

// The id is the caller's, for finding the offer's details again. The join only hands it back.
pub data Offer { id: u64, stay: Stay, price: Price }

// The offer that a trip uses for its flight, room or transfer.
pub data Part { id: u64, price: Price }

pub data Trip { stay: Stay, total: Money, flight: Part, room: Part, transfer: Part }

// The most trips that a search may give for any one destination, or for any one stay.
pub type TripLimit = Int where it >= 1

// The most that a whole trip may cost.
pub type Budget = Money where it >= 0

// The largest amount there is, which every trip is within.
internal const no_budget: Budget = Money.units(Int.max_value())

// The other two kinds that a trip needs.
internal table Kind.partners(self) -> (Kind, Kind) {
  :flight   => (:room, :transfer)
  :room     => (:flight, :transfer)
  :transfer => (:flight, :room)
}

// What the join can do next: release a trip, ask for more of one list, or say that it's done.
pub type Step = trip(Trip) | needs(Kind) | done

// Why a join has stopped. From then on, every call that could give a trip fails in the same way.
pub type Problem = out_of_order(OutOfOrder) | too_many_offers(Int)

// `position` counts from 0 in the list. Trips that were released before this was found may not have
// been the cheapest.
pub data OutOfOrder { list: Kind, position: Int, id: u64, price: Money, previous_price: Money }

Problem is Shown {
  fn text(self) -> Text {
    match self {
      :out_of_order(e) => "the {e.list.name} list is out of order at position {e.position}: "
        + "offer {e.id} costs {e.price}, after one at {e.previous_price}"
      :too_many_offers(most) => "the join can't keep more than {most} offers (max_offers)"
    }
  }
}

// One search. It does no input or output, so the caller reads the suppliers' lists.
pub type RankJoin {
  matcher: Matcher,
  bound: Bound,
  problem: Problem?,
  // The offers that `draw` gave in the latest call of `next`, and the lists that it had no more of.
  drawn: ProofOnly<List<Listing>> = proof_only([]),
  drained: ProofOnly<List<Kind>> = proof_only([]),
}
  // No call accepts an offer that's out of order.
  claim is_in_order(@matcher.history)
  // The bound has each list's last price. With no limits it also has the first, and only pairs that
  // really match or are over the budget.
  claim @bound.describes(@matcher.history)
  claim @matcher.quota.has_limits or @bound.has_first_prices(@matcher.history)
  claim @matcher.quota.has_limits or @bound.has_real_pairs(@matcher.history, @matcher.budget)
  // No offer that matters is lost, and no pair that matters is cheaper than the bound's.
  claim @matcher.is_valid() and @matcher.fits(@bound)
  // A join that has stopped stays stopped.
  claim every pub method {
    if old @problem is not none { @problem == old @problem }
  }
  // It's caught up when it's new and after every call, so a caller never sees one that isn't.
  claim every pub method {
    if (old self).is_caught_up() { @is_caught_up() }
  }
  // The limits and the budget stay as they were given.
  claim every pub method { @matcher.budget == old @matcher.budget }
  claim every pub method { @matcher.max_offers == old @matcher.max_offers }
  claim every pub method { @matcher.quota.has_limits_of(old @matcher.quota) }
  // A trip only counts as released if a call returned it.
  claim every pub method except [next, step] { @released() == (old self).released() }

// `max_offers` is the most offers that are kept in memory, and by default is as many as can be
// indexed. The seed changes no result. Pass a random one if a supplier might choose its stays to
// collide in the hash table.
//
// A stay is full once it has had `max_per_stay` trips, or its destination has had
// `max_per_destination`. The search passes over the rest of its trips, and drops its later offers.
// Asking for more trips than these limits can yield may read the lists to their ends.
//
// No trip costs more than `budget`, and the search is done as soon as the next one would have to.
// An offer that's over it is checked for order and counted as read, but isn't kept. From then on,
// nor are the other lists' offers for the stays that its list lacks.
pub fn RankJoin.new(
  max_offers: u32 = 0xffff_ffff,
  seed: u64 = 0,
  max_per_destination: TripLimit? = none,
  max_per_stay: TripLimit? = none,
  budget: Budget? = none,
) -> RankJoin {
  claim result.is_caught_up() and result.history().size == 0 and result.released().size == 0
  claim result.problem is none and every list: Kind { not result.is_closed(list) }
  claim result.matcher.max_offers == max_offers
  claim result.matcher.quota.max_per_destination == max_per_destination
  claim result.matcher.quota.max_per_stay == max_per_stay
  claim if budget is some(most) {
    result.matcher.budget == most
  } else {
    every choice: Choice { choice.total() <= result.matcher.budget }
  }

  quota = Quota.new(max_per_destination, max_per_stay)
  matcher = Matcher.new(max_offers, seed, quota, budget else no_budget)
  RankJoin { matcher, bound: Bound.new(matcher.budget), problem: none }
}

// Returns the cheapest trip that hasn't been returned, or none if there are no more. It calls
// `draw` for each offer that it needs, which returns that list's next one, or none at its end. If
// `draw` fails, nothing is lost, and calling this again asks for the same offer.
pub fn RankJoin.next<E>(edit self, draw: fn(Kind) -> Offer? fails E) -> Trip? fails Problem | E {
  claim if fails Problem(problem) { @problem == problem }
  claim @has_closed(old self, @drained)
  claim if old @problem is not none { fails }
  claim if @problem is not none { fails }
  claim if old @problem is none { @has_taken((old self).history() + @drawn) }
  claim if succeeds {
    @matcher.has_released((old self).released(), result)
  } else {
    @released() == (old self).released()
  }

  claim if succeeds and result is some(trip) { trip.total <= @matcher.budget }
  claim if succeeds and (old self).is_caught_up() {
    @has_none_below(result?.total, (old self).released())
  }

  (@drawn, @drained) = (proof_only([]), proof_only([]))
  loop {
    invariant @problem == old @problem and @history() == (old self).history() + @drawn
    invariant @has_closed(old self, @drained)

    match @step() {
      :trip(trip) => return trip
      :needs(_) => @draw_routine(draw)
      :done => return none
    }
  }
}

// Releases the next trip if no unread offer could make a cheaper one. Otherwise it names the list
// to read, which the caller answers with `add`, `add_page` or `close`. It never names a closed
// list.
pub fn RankJoin.step(edit self) -> Step fails Problem {
  claim if fails Problem(problem) { @problem == problem }
  claim fails == (old @problem is not none)
  claim @problem == old @problem and @bound.has_read_as_far_as(old @bound)
  claim @matcher.quota.has_limits or @bound == old @bound
  claim if succeeds and result is :needs(list) { not @is_closed(list) and @may_ask(list) }
  claim if succeeds and result is :trip(trip) { trip.total <= @matcher.budget }

  // A trip is three accepted offers for its stay, has their sum, and hasn't been released before.
  // Its stay wasn't full.
  claim @history() == (old self).history()
  claim if succeeds and result is :trip(trip) {
    @matcher.has_released((old self).released(), trip)
  } else {
    @released() == (old self).released()
  }

  // No trip that was left and allowed is cheaper, however the lists go on, and after `done` there's
  // none. That goes by what was full before the call, so it covers a stay that this trip fills.
  claim if succeeds and (old self).is_caught_up() {
    match result {
      :trip(trip) => @has_none_below(trip.total, (old self).released())
      :done => @has_none_below(none, @released())
      :needs(_) => true
    }
  }

  if @problem is some(problem) { fail problem }

  if @bound.threshold() is some(threshold) and threshold.total <= @matcher.budget {
    is_certain = @matcher.queue.lowest_total() is some(total) and total <= threshold.total
    if not is_certain { return :needs(threshold.list) }
  }

  proof @hides_no_trip()
  trip = @matcher.pop() else return :done
  @catch_up()
  @raise_bound()
  :trip(trip)
}

// Takes the next offer of a list. It needn't be the list that `step` asked for.
pub fn RankJoin.add(edit self, list: Kind, offer: Offer) fails Problem {
  require not @is_closed(list)
  claim if fails Problem(problem) { @problem == problem }
  claim @has_closed(old self, [])
  claim fails == (@problem is not none)
  claim if old @problem is not none {
    @problem == old @problem
  } else {
    (@problem is some(:out_of_order(_))) == (offer.price < old @bound.last_price(list))
  }

  claim if old @problem is none {
    @has_taken((old self).history() + [next_listing((old self).history(), list, offer)])
  }

  claim if succeeds { @bound.last_price(list) == offer.price }
  claim every other: Kind {
    other == list or @bound.last_price(other) == (old @bound).last_price(other)
  }

  // This is the shortcut that `take_offer` describes.
  if @problem is none
      and offer.price >= @bound.last_price(list)
      and @matcher.try_hold(list, offer) {
    @bound.record_offer(list, offer.price)

    // These steps save a long search in the programs that have to prove this again.
    proof @bound.describes_next(old @bound, (old self).history(), list, offer)
    proof @matcher.still_fits(old @bound, @bound)
  } else {
    @take_offer(list, offer)
  }

  @catch_up()
}

// Takes a list's next offers, as `add` would one at a time, but faster. Its loop is a little slower
// if it isn't inlined.
pub inline fn RankJoin.add_page(edit self, list: Kind, page: [Offer]) fails Problem {
  require page.is_empty() or not @is_closed(list)
  claim if fails Problem(problem) { @problem == problem }
  claim @has_closed(old self, [])
  claim if succeeds {
    @has_added(old self, list, page) and @problem == old @problem
  }

  claim if old @problem is not none {
    fails == (page.size > 0) and @history() == (old self).history()
  }

  claim if old @problem is none and fails {
    count = @history().size - (old self).history().size
    0 <= count < page.size
      and @has_added(old self, list, page[..count])
      and @has_refused(next_listing(@history(), list, page[count]))
  }

  var at = 0
  while at < page.size {
    invariant 0 <= at <= page.size and @has_added(old self, list, page[..at])
    invariant @problem == old @problem and (at == 0 or @problem is none)

    if @problem is none { at += @take_run(list, page[at..]) }
    @take_offer(list, page.get(at) else break)
    at += 1
  }

  @catch_up()
}

// Says that a list has no more offers. Don't call it for a supplier that merely failed to answer,
// since the join would then release trips that the rest of the list could beat.
pub fn RankJoin.close(edit self, list: Kind) {
  claim @is_caught_up() and @history() == (old self).history()
  claim @is_closed(list)
  claim every other: Kind {
    other == list or @bound.last_price(other) == (old @bound).last_price(other)
  }

  @bound.close(list)
  @matcher.end(list)
  @catch_up()
  @raise_bound()
}

// Returns the least that the next trip could cost, or none if there can't be one within the budget.
pub fn RankJoin.lowest_possible(self) -> Money? fails Problem {
  claim if fails Problem(problem) { @problem == problem }
  claim if succeeds and @is_caught_up() { @has_none_below(result, @released()) }
  claim if succeeds and result is some(lowest) { lowest <= @matcher.budget }
  claim fails == (@problem is not none)

  if @problem is some(problem) { fail problem }

  proof @hides_no_trip()
  queued = @matcher.queue.lowest_total()
  lowest = if @bound.threshold() is some(threshold) {
    min(threshold.total, queued else threshold.total)
  } else {
    try queued
  }

  if lowest <= @matcher.budget { lowest } else { none }
}

pub fn RankJoin.is_closed(self, list: Kind) -> Bool { @bound.is_closed(list) }

// How many of a list's offers have been accepted, which is also the position of its next one.
pub fn RankJoin.offers_read(self, list: Kind) -> Size { @bound.offers_read(list) }

// Decides what happens to an offer, whichever call brought it. The caller has to catch up
// afterward.
//
// Nearly every offer only has to be held or dropped, so for speed `add`, `draw_run` and `take_run`
// try a shortcut first (shortcut.stet). That only takes an offer that's in order, for a join that
// hasn't stopped. Anything that it won't take comes here.
fn RankJoin.take_offer(edit self, list: Kind, offer: Offer) fails Problem {
  proved require not @is_closed(list)
  claim if fails Problem(problem) { @problem == problem }
  claim @has_closed(old self, [])
  claim @released() == (old self).released()
  claim @drawn == old @drawn and @drained == old @drained
  claim fails == (@problem is not none)
  claim if old @problem is not none { @problem == old @problem }
  claim if old @problem is none and fails { @has_refused(next_listing(@history(), list, offer)) }
  claim if fails { @history() == (old self).history() and @bound == old @bound }
  claim if succeeds {
    @history() == (old self).history() + [next_listing((old self).history(), list, offer)]
      and @offers_read(list) == (old self).offers_read(list) + 1
      and old @bound.last_price(list) <= offer.price
      and @bound.last_price(list) == offer.price
  }

  claim every other: Kind {
    other == list or @bound.last_price(other) == (old @bound).last_price(other)
  }

  if @problem is some(problem) { fail problem }

  // Disorder is reported even past the budget, since it could hide a trip that's within it.
  if offer.price < @bound.last_price(list) { fail @stop(@disorder(list, offer)) }

  if @matcher.is_too_dear(offer) {
    @bound.record_offer(list, offer.price)
    @matcher.discard(list, offer)
  } else {
    @matcher.tend_backlog()
    if not @matcher.has_room(offer.stay) { fail @stop(:too_many_offers(@matcher.max_offers)) }
    @bound.record_offer(list, offer.price)
    @matcher.add(list, offer, edit @bound)
  }

  @raise_bound()
}

// Stops the join for good, and returns the reason to fail with.
inline fn RankJoin.stop(edit self, problem: Problem) -> Problem {
  @problem = problem
  problem
}

// The report of an offer that costs less than the one before it.
inline fn RankJoin.disorder(self, list: Kind, offer: Offer) -> Problem {
  (position, previous_price) = (@offers_read(list), @bound.last_price(list))
  :out_of_order(OutOfOrder { list, position, id: offer.id, price: offer.price, previous_price })
}

// Draws the offers that `step` would ask for, until a trip might be certain, or the search might be
// done, or an offer needs more than to be held. If `draw` fails, there's nothing to catch up with.
fn RankJoin.draw_routine<E>(edit self, draw: fn(Kind) -> Offer? fails E) fails Problem | E {
  proved require @problem is none
  claim if fails Problem(problem) { @problem == problem }
  claim @is_caught_up()
  claim @released() == (old self).released()
  claim if @problem is not none { fails }
  claim @has_drawn_since(old self)

  lowest = @matcher.lowest_total()
  loop {
    invariant @problem is none and @has_drawn_since(old self)
    invariant @released() == (old self).released() and lowest == @matcher.lowest_total()

    turn = @bound.turn()
    if turn.total >= lowest or turn.total > @matcher.budget { break }

    // This step saves a long search in the programs that have to prove this again.
    proof @goes_on_drawing(old self)

    // With a loop for each list, the processor can tell their runs apart.
    was_routine = match turn.list {
      :flight => @draw_run(:flight, turn.offers, draw)
      :room => @draw_run(:room, turn.offers, draw)
      :transfer => @draw_run(:transfer, turn.offers, draw)
    }

    if not was_routine { break }
  }

  @catch_up()
}

// Draws up to `count` offers from one list, and stops when its price rises, since nothing else can
// move the threshold. Returns false if the last one needed more than to be held, or the list was
// closed.
inline fn RankJoin.draw_run<E>(
  edit self,
  list: Kind,
  count: Int,
  draw: fn(Kind) -> Offer? fails E,
) -> Bool fails Problem | E {
  proved require not @is_closed(list)
  proved require @problem is none
  proved require @bound.turn().total < @matcher.lowest_total(), @may_ask(list)
  claim if fails Problem(problem) { @problem == problem }
  claim if fails { @is_caught_up() }
  claim if succeeds and result { @matcher.lowest_total() == (old @matcher).lowest_total() }
  claim @released() == (old self).released()
  claim if @problem is not none { fails }
  claim @has_drawn_since(old self)

  price = @bound.last_price(list)
  for _ in 0..count {
    invariant @problem is none and @has_drawn_since(old self)
    invariant @bound.last_price(list) == price and @bound.turn().total == (old @bound).turn().total

    offer = @draw_one(list, draw) else {
      @close(list)
      return false
    }

    // This is a copy of `add`'s shortcut, which spares the loop a catching up for each offer.
    spec before = self
    if offer.price < price or not @matcher.try_hold(list, offer) {
      @take_offer(list, offer)
      return false
    }

    @bound.record_offer(list, offer.price)

    // These steps save a long search in the programs that have to prove this again.
    prove @history() == before.history() + [next_listing(before.history(), list, offer)]
    prove @has_drawn_since(old self)
    proof @bound.describes_next(before.bound, before.history(), list, offer)
    proof @matcher.still_fits(before.bound, @bound)
    if offer.price != price { break }
    proof @bound.keeps_its_total(before.bound)
  }

  true
}

// This is the only call of `draw`, so that the claims know of every offer that it gives.
inline fn RankJoin.draw_one<E>(edit self, list: Kind, draw: fn(Kind) -> Offer? fails E) -> Offer?
    fails E {
  proved require @may_ask(list)

  offer = draw(list) else {
    @drained = proof_only(@drained + [list])
    return none
  }

  @drawn = proof_only(@drawn + [next_listing(@history(), list, offer)])
  offer
}

// The shortcut for a page. It takes offers up to the first that needs `take_offer`, and returns how
// many it took.
inline fn RankJoin.take_run(edit self, list: Kind, offers: [Offer]) -> Size {
  proved require not @is_closed(list)
  claim @has_closed(old self, [])
  claim @released() == (old self).released()
  claim @problem == old @problem
  claim result <= offers.size and @has_added(old self, list, offers[..result])

  // It needn't call `raise_bound`. In a search with limits it only takes the rest of a list that's
  // past the budget, and those prices can't decide anything within it.
  count = @matcher.take_run(list, offers, @bound)
  if count > 0 {
    @bound.record_offers(list, count, offers[0].price, offers[count - 1].price)

    // Without this step the search is so long that it fails in some programs that import this.
    proof @matcher.still_fits(old @bound, @bound)
  }

  count
}

// Every call that changes the join has to call this, so that a trip that's certain is in the queue.
inline fn RankJoin.catch_up(edit self) {
  offers_read = Int(@offers_read(:flight)) + @offers_read(:room) + @offers_read(:transfer)
  @matcher.catch_up(@bound.threshold()?.total, offers_read)
}

// This has to follow each offer, closing and trip, so that no full stay holds the bound down. A
// search with limits holds no offers, so it never has any to catch up with.
inline fn RankJoin.raise_bound(edit self) {
  if @matcher.quota.has_limits { @matcher.raise(edit @bound) }
}

// The claims are written in terms of these definitions, which are never compiled.

// The offers that it has accepted, in the order that they came.
spec fn RankJoin.history(self) -> [Listing] { @matcher.history }

// The offers of each trip that it has returned.
spec fn RankJoin.released(self) -> [Choice] { @matcher.released }

spec fn RankJoin.is_caught_up(self) -> Bool {
  @problem is not none or @matcher.is_caught_up(@bound.threshold()?.total)
}

// Whether neither the bound nor the list's last offer is over the budget.
spec fn RankJoin.may_ask(self, list: Kind) -> Bool {
  @bound.turn().total <= @matcher.budget and @bound.last_price(list) <= @matcher.budget
}

// Whether no trip that may be left after those that were given costs less than `total`. If that's
// none, no trip may be left.
spec fn RankJoin.has_none_below(self, total: Money?, given: [Choice]) -> Bool {
  every choice: Choice {
    if @may_be_left(choice, given) { total is some(lowest) and lowest <= choice.total() }
  }
}

// Whether a full join of the whole lists might have this trip, it's within the budget, and those
// that were given neither include it nor fill its stay.
spec fn RankJoin.may_be_left(self, choice: Choice, given: [Choice]) -> Bool {
  choice.is_trip()
    and choice.total() <= @matcher.budget
    and not given.has(choice)
    and not @matcher.quota.is_full_after(given, choice.flight.offer.stay)
    and @may_be_listed(choice.flight)
    and @may_be_listed(choice.room)
    and @may_be_listed(choice.transfer)
}

// Whether the offer has been accepted, or could still come without its list going out of order.
spec fn RankJoin.may_be_listed(self, listing: Listing) -> Bool {
  listing.is_in(@history())
    or (not @is_closed(listing.kind) and every earlier in offers_of(@history(), listing.kind) {
      earlier.price <= listing.offer.price
    })
}

// Whether it has accepted just these offers, or else all but the last, which stopped it.
spec fn RankJoin.has_taken(self, offers: [Listing]) -> Bool {
  if @problem is none { return @history() == offers }
  offers.last() is some(last) and @history() + [last] == offers and @has_refused(last)
}

// Whether it has stopped at this offer, and reports disorder exactly if the price fell. Otherwise
// it must have accepted at least `max_offers`, the offer must be within the budget, and its stay
// mustn't be full, or lacking from another list.
spec fn RankJoin.has_refused(self, refused: Listing) -> Bool {
  previous_price = @bound.last_price(refused.kind)
  match @problem {
    some(:out_of_order(report)) => refused.offer.price < previous_price
      and report.list == refused.kind
      and report.position == @offers_read(refused.kind)
      and report.id == refused.offer.id
      and report.price == refused.offer.price
      and report.previous_price == previous_price
    some(:too_many_offers(most)) => refused.offer.price >= previous_price
      and most == @matcher.max_offers
      and most <= @history().size
      and refused.offer.price <= @matcher.budget
      and not @matcher.quota.is_full_after(@released(), refused.offer.stay)
      and every list: Kind { list == refused.kind or not @lacks(list, refused.offer.stay) }
    none => false
  }
}

// Whether the list has been closed or gone past the budget, with no offer within it for the stay.
spec fn RankJoin.lacks(self, list: Kind, stay: Stay) -> Bool {
  (@is_closed(list) or @bound.last_price(list) > @matcher.budget)
    and not has_offer(@history(), list, stay, @matcher.budget)
}

// Whether these are just the lists that it has closed since it was `before`.
spec fn RankJoin.has_closed(self, before: RankJoin, lists: [Kind]) -> Bool {
  every list: Kind {
    @is_closed(list) == (before.is_closed(list) or lists.has(list))
  }
}

spec fn RankJoin.has_drawn_since(self, before: RankJoin) -> Bool {
  before.drained.is_prefix_of(@drained)
    and @has_closed(before, @drained[before.drained.size..])
    and before.drawn.is_prefix_of(@drawn)
    and @has_taken(before.history() + @drawn[before.drawn.size..])
}

// Whether these are just the offers that it has accepted since it was `before`.
spec fn RankJoin.has_added(self, before: RankJoin, list: Kind, offers: [Offer]) -> Bool {
  @offers_read(list) == before.offers_read(list) + offers.size
    and is_followed_by(before.history(), @history(), list, offers)
}
