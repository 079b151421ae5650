// The integers that items are stored in. A vector holds twice as many i32s as Ints.
//
// A node keeps its counts and totals per item of a section: as shares of it, and as means. Those
// are fixed-point numbers, and exact, since a section's size is a power of two that's no more than
// `1 << point`. So a node needn't know its size, and its sums have ranges that can't overflow.

pub trait Word: Number {
  // Holds a total, or the sum of a node's means.
  type Total: Number

  // A fraction from 0 to 1.
  type Share: Plain + Equal

  // The mean of some distances between words.
  type Gap: Plain + Equal

  // The number of bits after the point, in a share or a mean.
  const point: Int
  const lowest: Self
  const highest: Self
  const per_cache_line: Int

  int(self) -> Int

  // Keeps the low bits of a number.
  wrapping(number: Int) -> Self
  wrapping_plus(self, other: Self) -> Self
  wrapping_minus(self, other: Self) -> Self

  // Flips every bit. That reverses the order of values as negating does, but can't overflow.
  flipped(self) -> Self

  // These two read a word's bits as a number with no sign.
  unsigned_max(self, other: Self) -> Self
  unsigned_times(self, share: Self.Share) -> Self.Total

  // The upper and lower halves of the bits, which can be added up apart without overflow.
  high_half(self) -> Self
  low_half(self) -> Self
  total_of_halves(high: Self, low: Self) -> Self.Total

  // The share that's this word divided by `1 << bits`.
  share(self, bits: Int) -> Self.Share
    require 0 <= bits <= 4, 0 <= @int() >> bits <= 1 << Self.point

  of_share(share: Self.Share) -> Self

  gap(total: Self.Total) -> Self.Gap
    proved require is_a_gap<Self>(Self.widen(total))

  of_gap(gap: Self.Gap) -> Self.Total

  total(number: Int) -> Self.Total

  // This has no guard, which would cost the vector code. Each caller's claim shows that it's exact.
  times(total: Self.Total, factor: Int) -> Self.Total

  shifted_down(total: Self.Total, bits: Int) -> Self.Total
    require 0 <= bits <= Self.point

  widen(total: Self.Total) -> i128
}

pub spec fn fits<T: Word>(number: Int) -> Bool { T.lowest.int() <= number <= T.highest.int() }

// Whether a number could be the mean of some distances between words.
pub spec fn is_a_gap<T: Word>(number: Int) -> Bool {
  0 <= number < (-2 * T.lowest.int()) << T.point
}

// A word's bits, read as a number with no sign.
pub spec fn unsigned<T: Word>(word: T) -> Int {
  word.int() + if word.int() < 0 { -2 * T.lowest.int() } else { 0 }
}

// The share that's all of a section.
pub inline fn whole_share<T: Word>() -> T { T.wrapping(1 << T.point) }

// The mean of items that all equal `word`.
pub inline fn mean_of<T: Word>(word: T) -> T.Total {
  claim T.widen(result) == word.int() * (1 << T.point)

  T.times(T.total(word.int()), 1 << T.point)
}

pub type NarrowShare = i32 where 0 <= it <= 1 << 26
pub type NarrowGap = Int where 0 <= it < 1 << (32 + 26)

pub i32 is Word {
  Total = Int
  Share = NarrowShare
  Gap = NarrowGap
  point = 26
  lowest = i32.min_value()
  highest = i32.max_value()
  per_cache_line = 16

  inline fn int(self) -> Int { self }
  inline fn wrapping(number: Int) -> i32 { i32.wrap(number) }
  inline fn wrapping_plus(self, other: i32) -> i32 { self +% other }
  inline fn wrapping_minus(self, other: i32) -> i32 { self -% other }
  inline fn flipped(self) -> i32 { ~self }
  inline fn unsigned_max(self, other: i32) -> i32 { i32.wrap(max(u32.wrap(self), u32.wrap(other))) }

  inline fn unsigned_times(self, share: NarrowShare) -> Int {
    Int(u32.wrap(self)) * Int(u32(share))
  }

  inline fn high_half(self) -> i32 { self >> 16 }
  inline fn low_half(self) -> i32 { self & 0xffff }
  inline fn total_of_halves(high: i32, low: i32) -> Int { Int(high) * (1 << 16) + low }
  inline fn share(self, bits: Int) -> NarrowShare { self >> bits }
  inline fn of_share(share: NarrowShare) -> i32 { share }
  inline fn gap(total: Int) -> NarrowGap { total }
  inline fn of_gap(gap: NarrowGap) -> Int { gap }
  inline fn total(number: Int) -> Int { number }
  inline fn times(total: Int, factor: Int) -> Int { total *% factor }
  inline fn shifted_down(total: Int, bits: Int) -> Int { total >> bits }
  inline fn widen(total: Int) -> i128 { total }
}

pub type WideShare = Int where 0 <= it <= 1 << 54
pub type WideGap = i128 where 0 <= it < 1 << (64 + 54)

pub Int is Word {
  Total = i128
  Share = WideShare
  Gap = WideGap
  point = 54
  lowest = Int.min_value()
  highest = Int.max_value()
  per_cache_line = 8

  inline fn int(self) -> Int { self }
  inline fn wrapping(number: Int) -> Int { number }
  inline fn wrapping_plus(self, other: Int) -> Int { self +% other }
  inline fn wrapping_minus(self, other: Int) -> Int { self -% other }
  inline fn flipped(self) -> Int { ~self }
  inline fn unsigned_max(self, other: Int) -> Int { Int.wrap(max(u64.wrap(self), u64.wrap(other))) }
  inline fn unsigned_times(self, share: WideShare) -> i128 { i128(u64.wrap(self)) * share }
  inline fn high_half(self) -> Int { self >> 32 }
  inline fn low_half(self) -> Int { self & 0xffff_ffff }
  inline fn total_of_halves(high: Int, low: Int) -> i128 { i128(high) * (1 << 32) + low }
  inline fn share(self, bits: Int) -> WideShare { self >> bits }
  inline fn of_share(share: WideShare) -> Int { share }
  inline fn gap(total: i128) -> WideGap { total }
  inline fn of_gap(gap: WideGap) -> i128 { gap }
  inline fn total(number: Int) -> i128 { number }
  inline fn times(total: i128, factor: Int) -> i128 { total *% i128(factor) }
  inline fn shifted_down(total: i128, bits: Int) -> i128 { total >> bits }
  inline fn widen(total: i128) -> i128 { total }
}
