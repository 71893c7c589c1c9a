// Packs a date into 23 bits, in a way that keeps dates in order and takes no division.

import time { Date }

internal type PackedDate = Int where 0 <= it < 1 << 23

internal fn pack_date(date: Date) -> PackedDate { date.year * 512 + date.month * 32 + date.day }

internal fn unpack_date(packed: u32) -> Date {
  claim every date: Date {
    if pack_date(date) == packed { result == date }
  }

  Date.of(packed / 512, packed / 32 % 16, packed % 32) else panic("only real dates are packed")
}
