// The integers that items are stored in. A vector holds twice as many i32s as Ints.

pub trait Word: Number {
  // Holds the total of a section, and the difference of two such totals.
  type Total: Number

  // Holds the size of a section, and is small enough that a word holds a node's worth of them.
  type Count: Plain + Equal

  const lowest: Self
  const highest: Self
  const per_cache_line: Int

  // Keeps the low bits of a number.
  wrapping(number: Int) -> Self
  wrapping_plus(self, other: Self) -> Self
  wrapping_minus(self, other: Self) -> Self

  // Flips every bit. That reverses the order of values as negating does, but can't overflow.
  flipped(self) -> Self

  // The larger of two words, if their bits are read as a number with no sign.
  unsigned_max(self, other: Self) -> Self

  // The upper and lower halves of the bits, which can be added up apart without overflow.
  high_half(self) -> Self
  low_half(self) -> Self
  total_of_halves(high: Self, low: Self) -> Self.Total

  int(self) -> Int
  count(self) -> Self.Count
  of_count(count: Self.Count) -> Self
  times(self, count: Int) -> Self.Total
  unsigned_times(self, count: Self) -> Self.Total
  total_of(amount: Int, count: Int) -> Self.Total
  scaled(total: Self.Total, count: Int) -> Self.Total
  widen(total: Self.Total) -> i128
}

pub type NarrowCount = u32 where it <= 1 << 26

pub i32 is Word {
  Total = Int
  Count = NarrowCount
  lowest = i32.min_value()
  highest = i32.max_value()
  per_cache_line = 16

  inline fn wrapping(number: Int) -> i32 { i32.wrap(number) }
  inline fn wrapping_plus(self, other: i32) -> i32 { self +% other }
  inline fn wrapping_minus(self, other: i32) -> i32 { self -% other }
  inline fn flipped(self) -> i32 { ~self }
  inline fn unsigned_max(self, other: i32) -> i32 { i32.wrap(max(u32.wrap(self), u32.wrap(other))) }
  inline fn high_half(self) -> i32 { self >> 16 }
  inline fn low_half(self) -> i32 { self & 0xffff }
  inline fn total_of_halves(high: i32, low: i32) -> Int { Int(high) * (1 << 16) + low }
  inline fn int(self) -> Int { self }
  inline fn count(self) -> NarrowCount { u32(self) }
  inline fn of_count(count: NarrowCount) -> i32 { i32(count) }
  inline fn times(self, count: Int) -> Int { Int(self) * count }
  inline fn unsigned_times(self, count: i32) -> Int { Int(u32.wrap(self)) * count }
  inline fn total_of(amount: Int, count: Int) -> Int { amount * count }
  inline fn scaled(total: Int, count: Int) -> Int { total * count }
  inline fn widen(total: Int) -> i128 { total }
}

pub Int is Word {
  Total = i128
  Count = Size
  lowest = Int.min_value()
  highest = Int.max_value()
  per_cache_line = 8

  inline fn wrapping(number: Int) -> Int { number }
  inline fn wrapping_plus(self, other: Int) -> Int { self +% other }
  inline fn wrapping_minus(self, other: Int) -> Int { self -% other }
  inline fn flipped(self) -> Int { ~self }
  inline fn unsigned_max(self, other: Int) -> Int { Int.wrap(max(u64.wrap(self), u64.wrap(other))) }
  inline fn high_half(self) -> Int { self >> 32 }
  inline fn low_half(self) -> Int { self & 0xffff_ffff }
  inline fn total_of_halves(high: Int, low: Int) -> i128 { i128(high) * (1 << 32) + low }
  inline fn int(self) -> Int { self }
  inline fn count(self) -> Size { self }
  inline fn of_count(count: Size) -> Int { count }
  inline fn times(self, count: Int) -> i128 { i128(self) * count }
  inline fn unsigned_times(self, count: Int) -> i128 { i128(u64.wrap(self)) * count }
  inline fn total_of(amount: Int, count: Int) -> i128 { i128(amount) * count }
  inline fn scaled(total: i128, count: Int) -> i128 { total * count }
  inline fn widen(total: i128) -> i128 { total }
}
