// Packs a date into 23 bits, in a way that keeps dates in order and takes no division.

import time { Date }

pub type PackedDate = Int where 0 <= it < 1 << 23

pub fn pack_date(date: Date) -> PackedDate { date.year * 512 + date.month * 32 + date.day }

pub fn unpack_date(packed: u32) -> Date {
  Date.of(packed / 512, packed / 32 % 16, packed % 32) else panic("only real dates are packed")
}
