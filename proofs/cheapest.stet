// Why the heaps lose no offer or pair of a stay that isn't full.

part of cheapest

// Whether it has the first of two entries of a group, and their pair if their kinds differ.
spec fn Cheapest.has_both(self, table: OfferTable, a: Int, b: Int) -> Bool {
  require 0 <= a < table.entries.size, 0 <= b < table.entries.size

  (one, other) = (table.entries[a], table.entries[b])
  @offers[Int(table.kinds[a])].has_within(one.group, one.price)
    and (table.kinds[a] == table.kinds[b]
      or @pairs[Int(third_kind(table.kinds[a], table.kinds[b]))].has_within(
        one.group,
        one.price + other.price,
      ))
}

// Whether it has an offer of the group, and that offer's pair with each of another kind.
internal spec fn Cheapest.has_recorded(
  self,
  table: OfferTable,
  group: u32,
  kind: Kind,
  price: Price,
) -> Bool {
  @has_offer(kind, group, price) and every at, entry in table.entries {
    if entry.group == group and table.kinds[at] != kind {
      @has_pair(third_kind(kind, table.kinds[at]), group, price + entry.price)
    }
  }
}

internal spec fn Cheapest.has_offer(self, kind: Kind, group: u32, price: Money) -> Bool {
  @offers[Int(kind)].has_within(group, price)
}

internal spec fn Cheapest.has_pair(self, missing: Kind, group: u32, total: Money) -> Bool {
  @pairs[Int(missing)].has_within(group, total)
}

internal spec fn Cheapest.keeps_all_of(self, before: Cheapest) -> Bool {
  every k in 0..3 {
    @offers[k].keeps_all_of(before.offers[k]) and @pairs[k].keeps_all_of(before.pairs[k])
  }
}

spec fn CheapestGroups.has_within(self, group: u32, price: Money) -> Bool {
  any each in @heap.items() { each.group == group and each.price <= price }
}

spec fn CheapestGroups.keeps_all_of(self, before: CheapestGroups) -> Bool {
  every each in before.heap.items() { @heap.items().has(each) }
}

spec fn CheapestGroups.keeps_allowed_of(
  self,
  before: CheapestGroups,
  table: OfferTable,
  quota: Quota,
) -> Bool {
  every each in before.heap.items() {
    @heap.items().has(each) or (table.stays.get(each.group) is some(stay) and quota.fills(stay))
  }
}

// The newest entry has been recorded, unless its chain had an earlier one, which is no dearer.
internal proof fn Cheapest.covers_newest(
  self,
  before: Cheapest,
  earlier: OfferTable,
  table: OfferTable,
  quota: Quota,
) {
  spec newest = earlier.entries.size

  require before.covers(earlier, quota), @keeps_all_of(before), table.is_sorted()
  require table.extends(earlier),
    table.entries.size == newest + 1,
    earlier.stays.is_prefix_of(table.stays)
  require @has_recorded(
    table,
    table.entries[newest].group,
    table.kinds[newest],
    table.entries[newest].price,
  )
    or any at in 0..newest {
      table.stay_of(at) == table.stay_of(newest) and table.kinds[at] == table.kinds[newest]
    }

  claim @covers(table, quota)

  prove every a in 0..table.entries.size {
    every b in 0..table.entries.size {
      if table.entries[a].group == table.entries[b].group and not quota.fills(table.stay_of(a)) {
        @has_both(table, a, b)
      }
    }
  } by {
    first = table.cheapest(table.entries[newest].group, table.kinds[newest])
    if @has_recorded(
      table,
      table.entries[newest].group,
      table.kinds[newest],
      table.entries[newest].price,
    ) {
      if a < newest and b < newest {
        prove before.has_both(earlier, a, b)
      } else if a < newest {
        prove before.has_both(earlier, a, a)
      }
    } else {
      prove first < newest
      (c, d) = (if a == newest { Int(first) } else { a }, if b == newest { Int(first) } else { b })
      prove before.has_both(earlier, c, d)
      prove @has_both(table, c, d)
    }
  }
}

internal proof fn Cheapest.covers_as_stays_fill(
  self,
  table: OfferTable,
  before: Quota,
  quota: Quota,
) {
  require @covers(table, before),
    every stay: Stay {
      if before.fills(stay) { quota.fills(stay) }
    }

  claim @covers(table, quota)
}

// No offer or pair of a stay that isn't full costs less than the cheapest that it has.
internal proof fn Cheapest.hides_nothing(self, table: OfferTable, quota: Quota, a: Int, b: Int) {
  require @covers(table, quota), 0 <= a < table.entries.size, 0 <= b < table.entries.size
  require table.stay_of(a) == table.stay_of(b), not quota.fills(table.stay_of(a))
  claim @offer(table.kinds[a]) is some(lowest) and lowest <= table.entries[a].price
  claim if table.kinds[a] != table.kinds[b] {
    @pair(third_kind(table.kinds[a], table.kinds[b])) is some(lowest)
      and lowest <= table.entries[a].price + table.entries[b].price
  }
}
