// Records which lists have ended, which is to say that they're closed or have gone past the budget.
// Either way a list has no more offers that could be in a trip, so an offer of another list is
// useless if it's for a stay that this one lacks.

import ./backlog { Kinds, has_kind, is_every_kind, only, turn_of }
import ./offer_table { OfferTable }
import ./rankjoin { Kind, Stay }

// Later than any place in the backlog.
const just_now = Int.max_value()

// Only `kinds` says which lists have ended. The other fields say how and when they did.
internal type Endings {
  internal readonly kinds: Kinds = 0,
  // Whether going past the budget is what ended any of them.
  internal readonly any_past_budget: Bool = false,
  // They come first here, in the order that they ended.
  internal readonly order: [Kind; 3] = [:flight, :room, :transfer],
  // For each of them, by Kind, the size of the backlog when it ended.
  backlog_sizes: [Size; 3] = [0; 3],
}
  claim is_every_kind(@order)
  claim every kind: Kind { @has(kind) == (turn_of(@order, kind) < @kinds.count_ones()) }

internal fn Endings.new() -> Endings { Endings {} }

internal fn Endings.record(edit self, kind: Kind, backlog_size: Size, is_past_budget: Bool) {
  proved require not @has(kind)
  claim every other: Kind { @has(other) == (other == kind or (old self).has(other)) }
  claim every held: [Kind] {
    if (old self).agree_with(held) and held.size == backlog_size { @agree_with(held) }
  }

  place = @order.find(kind) else panic("every kind is listed")
  @order.swap(place, @kinds.count_ones())
  @kinds |= only(kind)
  @backlog_sizes[Int(kind)] = backlog_size
  if is_past_budget { @any_past_budget = true }
}

internal fn Endings.has(self, kind: Kind) -> Bool {
  claim result == has_kind(@kinds, kind)

  (@kinds & only(kind)) != 0
}

// Whether the table has the stay from each list that had ended when an offer came. For an offer
// that was held, `arrival` is its place in the backlog.
internal inline fn Endings.could_match(
  self,
  table: OfferTable,
  stay: Stay,
  arrival: Int = just_now,
) -> Bool {
  claim result or any kind: Kind { @had(kind, arrival) and not table.has_entry(stay, kind) }
  claim if result and arrival == just_now {
    every kind: Kind { not @has(kind) or table.has_entry(stay, kind) }
  }

  // Most offers come while every list is open, and this test is quicker than the loop's.
  if @kinds == 0 { return true }

  for ended in @order[..@kinds.count_ones()] {
    if arrival < @backlog_sizes[Int(ended)] { break }
    if not table.has(stay, ended) { return false }
  }

  true
}

// Other modules' claims are written in terms of these definitions, which are never compiled.

// Whether the list had ended when the offer at this place in the backlog came.
internal spec fn Endings.had(self, kind: Kind, arrival: Int) -> Bool {
  @has(kind) and @backlog_sizes[Int(kind)] <= arrival
}

// Whether the lists ended in order as a backlog of these kinds grew, each after its own offers.
internal spec fn Endings.agree_with(self, held: [Kind]) -> Bool {
  (every a: Kind {
    every b: Kind {
      if @has(b) and turn_of(@order, a) < turn_of(@order, b) { @had(a, @backlog_sizes[Int(b)]) }
    }
  })
    and (every kind: Kind { @has(kind) == @had(kind, held.size) })
    and every at, kind in held { not @had(kind, at) }
}
