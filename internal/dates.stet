// Packs a date into 23 bits, in a way that keeps dates in order and takes no division.

import time { Date }

pub fn pack_date(date: Date) -> u32 { u32(date.year * 512 + date.month * 32 + date.day) }

pub fn unpack_date(packed: u32) -> Date {
  Date.of(packed / 512, packed / 32 % 16, packed % 32) else panic("only real dates are packed")
}
