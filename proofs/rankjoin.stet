// Puts together what the matcher knows of the offers that were read, and the bound of the rest.

part of rankjoin

proof fn RankJoin.hides_no_trip(self) {
  spec queued = @matcher.queue.lowest_total()
  spec lowest = if @bound.threshold() is some(threshold) {
    some(min(threshold.total, queued else threshold.total))
  } else {
    queued
  }

  claim if @problem is none and @is_caught_up() { @has_none_below(lowest, @released()) }

  prove every choice: Choice {
    if @may_be_left(choice, @released()) {
      @matcher.lowest_total() <= choice.total()
        or (@bound.threshold() is some(threshold) and threshold.total <= choice.total())
    }
  } by {
    // The matcher goes by the quota's counts, and the claim by the trips that were released.
    @matcher.quota.fills_as_counted(@released(), choice.flight.offer.stay)
    if choice.is_trip_in(@history()) {
      @matcher.hides_no_trip(choice)
    } else {
      @is_at_least_threshold(choice)
    }
  }
}

// No trip with an unread offer costs less than the threshold.
proof fn RankJoin.is_at_least_threshold(self, choice: Choice) {
  require @may_be_left(choice, @released()), not choice.is_trip_in(@history())
  claim @bound.threshold() is some(threshold) and threshold.total <= choice.total()

  Choice { flight, room, transfer } = choice

  // The bound has an offer and a pair that are as cheap as any of the trip's that have been read.
  @matcher.hides_no_offer(@bound, choice)
  @matcher.hides_no_pair(@bound, flight, room)
  @matcher.hides_no_pair(@bound, flight, transfer)
  @matcher.hides_no_pair(@bound, room, transfer)

  // So the trip is one of those that the bound allows for.
  prospect = Prospect {
    prices: [flight.offer.price, room.offer.price, transfer.offer.price],
    is_unread: [
      not flight.is_in(@history()),
      not room.is_in(@history()),
      not transfer.is_in(@history()),
    ],
  }

  // The threshold is no higher than any of those.
  prove @bound.allows(prospect) and prospect.total() == choice.total()
}

// What's drawn from now on follows what has been drawn since `before`.
proof fn RankJoin.goes_on_drawing(self, before: RankJoin) {
  require @problem is none, @has_drawn_since(before)
  claim every later: RankJoin {
    if later.has_drawn_since(self) { later.has_drawn_since(before) }
  }
}
