// Places values along a bar, as percentages of its width.
import ../arithmetic/rounded { Range }

pub type Axis { low: i128, high: i128 } where low < high

pub data Bar { left: F64, width: F64 }

pub fn Axis.new(values: [i128]) -> Axis {
  low = values.min() else 0
  Axis { low, high: max(values.max() else 0, low + 1) }
}

// The values may come in either order, and whatever is off the axis is cut off.
pub fn Axis.between(self, a: i128, b: i128) -> Bar {
  (left, right) = (@thousandths(min(a, b)), @thousandths(max(a, b)))
  Bar { left: F64(left) / 10.0, width: F64(right - left) / 10.0 }
}

pub fn Axis.over(self, range: Range) -> Bar { @between(range.low, range.high) }

fn Axis.thousandths(self, value: i128) -> Int {
  Int((value.clamp(@low, @high) - @low) * 1000 / (@high - @low))
}
