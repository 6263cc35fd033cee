// Decides whether several figures could all stand for one value.
import ./facts { is_in }
import ./rounded { Range }

// A value before it was rounded, which may have any precision.
pub spec data Fraction { value: Int, per: Int }

pub spec fn is_within(exact: Fraction, range: Range) -> Bool {
  exact.per > 0 and is_in(exact.value, exact.per, range)
}

pub spec fn is_within_all(exact: Fraction, ranges: [Range]) -> Bool {
  every range in ranges { is_within(exact, range) }
}

pub spec fn could_be_equal(ranges: [Range]) -> Bool {
  any exact: Fraction { is_within_all(exact, ranges) }
}

// The values that are in all of them. It's none if they can't be equal.
pub fn common_range(ranges: [Range]) -> Range? {
  require not ranges.is_empty()
  claim (result is not none) == could_be_equal(ranges)
  claim every exact: Fraction {
    is_within_all(exact, ranges) == (result is some(common) and is_within(exact, common))
  }

  low = ranges.map(range => range.low).max() else panic("there's a range")
  high = ranges.map(range => range.high).min() else panic("there's a range")
  if low > high { return none }
  prove is_within_all(Fraction { value: low, per: 1 }, ranges)
  Range { low, high }
}

pub fn range_around(ranges: [Range]) -> Range {
  require not ranges.is_empty()
  claim every range in ranges { result.low <= range.low and range.high <= result.high }

  Range {
    low: ranges.map(range => range.low).min() else panic("there's a range"),
    high: ranges.map(range => range.high).max() else panic("there's a range"),
  }
}
