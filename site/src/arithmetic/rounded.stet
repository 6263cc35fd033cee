// A rounded figure, as the range of values that it could stand for.
//
// Every value is a whole number of millionths, of a dollar or of a percentage point, so nothing is
// ever lost to floating point.

pub const one: i128 = 1_000_000
pub const hundred_percent: i128 = 100 * one

// Larger figures aren't read, which keeps an amount times a percentage well inside an i128.
pub const max_amount: i128 = 1_000_000_000_000_000 * one
pub const max_percent: i128 = 100_000 * one

pub table Scale | size: i128 {
  hundredth     | 10_000
  unit          | 1_000_000
  thousand      | 1_000_000_000
  million       | 1_000_000_000_000
  billion       | 1_000_000_000_000_000
  trillion      | 1_000_000_000_000_000_000
}

// Both ends are included.
pub data Range { low: i128, high: i128 } where low <= high

pub fn Range.has(self, value: i128) -> Bool { @low <= value <= @high }

pub fn Range.middle(self) -> i128 { (@low + @high) / 2 }

pub data Rounded { written: i128, range: Range }

// The range includes both of its ends, since people round a half in either direction.
pub fn Rounded.new(written: i128, step: i128) -> Rounded {
  require step >= 0 and step % 2 == 0
  claim result.written == written
  claim 2 * (written - result.range.low) == step and 2 * (result.range.high - written) == step

  Rounded { written, range: Range { low: written - step / 2, high: written + step / 2 } }
}

pub fn Rounded.negated(self) -> Rounded {
  claim result.written == -@written
  claim result.range.low == -@range.high and result.range.high == -@range.low

  Rounded { written: -@written, range: Range { low: -@range.high, high: -@range.low } }
}

// Rounding errors pile up, so a sum's range is as wide as those of its parts together.
pub fn sum_of(parts: [Rounded]) -> Rounded {
  Rounded {
    written: parts.sum(part => part.written),
    range: Range {
      low: parts.sum(part => part.range.low),
      high: parts.sum(part => part.range.high),
    },
  }
}

// What the last digit is worth in a figure with this many decimals, which for "4.6 million" is a
// hundred thousand. It's none if half of that would be less than a millionth.
pub fn last_place(scale: Scale, decimals: Size) -> i128? {
  claim if result is some(place) { place * 10.power(decimals) == scale.size }
  claim if result is some(place) { place > 0 and place % 10 == 0 }
  claim if decimals <= 3 { result is not none }

  if decimals == 0 { return scale.size }
  larger = try last_place(scale, decimals - 1)
  if larger % 100 == 0 { larger / 10 } else { none }
}

// The value of a figure, given its digits without the point. "4.6 million" is (46, 1, :million).
pub fn value_of(digits: Int, decimals: Size, scale: Scale) -> i128? {
  spec in_hundredths = match scale {
    :hundredth => digits
    :unit => digits * 100
    :thousand => digits * 100 * 1000
    :million => digits * 100 * 1000 * 1000
    :billion => digits * 100 * 1000 * 1000 * 1000
    :trillion => digits * 100 * 1000 * 1000 * 1000 * 1000
  }

  // Thousands, millions and billions are converted exactly.
  claim if result is some(value) { 100 * value * 10.power(decimals) == in_hundredths * one }
  claim if decimals <= 3 { result is not none }

  place = try last_place(scale, decimals)
  place * digits
}
