// Decides whether several figures could all stand for one value.
import ./facts { is_in }
import ./rounded { Range }

// Whether the fraction value / per is in all of these.
pub spec fn is_in_all(value: Int, per: Int, ranges: [Range]) -> Bool {
  per > 0 and every range in ranges { is_in(value, per, range) }
}

pub spec fn could_be_equal(ranges: [Range]) -> Bool {
  any value: Int {
    any per: Int { is_in_all(value, per, ranges) }
  }
}

// The values that are in all of them. It's none if they can't be equal.
pub fn common_range(ranges: [Range]) -> Range? {
  require not ranges.is_empty()
  claim (result is not none) == could_be_equal(ranges)
  claim every value: Int {
    every per: Int {
      is_in_all(value, per, ranges)
        == (per > 0 and result is some(common) and is_in(value, per, common))
    }
  }

  low = ranges.map(range => range.low).max() else panic("there's a range")
  high = ranges.map(range => range.high).min() else panic("there's a range")
  if low <= high { Range { low, high } } else { none }
}

pub fn range_around(ranges: [Range]) -> Range {
  require not ranges.is_empty()
  claim every range in ranges { result.low <= range.low and range.high <= result.high }

  Range {
    low: ranges.map(range => range.low).min() else panic("there's a range"),
    high: ranges.map(range => range.high).max() else panic("there's a range"),
  }
}
