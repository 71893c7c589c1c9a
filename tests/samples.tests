// Short ways to make the values that tests need.

import time { Date }
import ../rankjoin { Money, Offer, Stay }

// Each number gives a different stay. Neighbors differ in only a date or the destination.
pub fn stay_number(number: Int) -> Stay {
  Stay {
    destination: u32(number / 4),
    start: Date { year: 2027, month: 3, day: 1 + number % 2 },
    end: Date { year: 2027, month: 3, day: 8 + number / 2 % 2 },
  }
}

pub fn offer(id: Int, stay: Int, cents: Int) -> Offer {
  Offer { id: u64(id), stay: stay_number(stay), price: Money.units(cents) }
}
