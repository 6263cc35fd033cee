// Works out what values the other figures leave for one of them. These answers are only shown or
// offered, and never decide what's flagged.
import ./agreement { Flatness, StartSign, could_agree, limits_of }
import ./facts { Facts, Repeat, Total }
import ./limits { Limit, can_meet }
import ./rounded { Range, Rounded, hundred_percent, max_amount, max_percent, sum_of }

pub type Quantity = start | end | change | percent

pub table quantity_of(total: Total) -> Quantity {
  :change  => :change
  :percent => :percent
  :end     => :end
}

// It's none if the facts don't pin the quantity down, or if they can't agree.
fn room_for(facts: Facts, quantity: Quantity) -> Range? {
  if not could_agree(facts) { return none }
  is_flat_at_level =
    facts.directions.has(:flat) and (is_given(facts, :start) or is_given(facts, :end))
  if Quantity.all.count(known => is_given(facts, known)) < 2 and not is_flat_at_level {
    ranges = given(facts, quantity).map(figure => figure.range)
    return Range {
      low: try ranges.map(range => range.low).max(),
      high: try ranges.map(range => range.high).min(),
    }
  }

  signs = StartSign.all.filter(sign => not regions_of(facts, sign).is_empty())
  first = try room_with_sign(facts, quantity, signs[0])

  // A rise of $1m and 10% could be from minus $10m, but nobody would mean that.
  if signs.size == 1 or (facts.start is none and is_given(facts, :percent)) { return first }
  second = try room_with_sign(facts, quantity, signs[1])
  Range { low: min(first.low, second.low), high: max(first.high, second.high) }
}

// The limits that can be met with this sign. There may be one lot for each way of being flat.
fn regions_of(facts: Facts, sign: StartSign) -> List<List<Limit>> {
  Flatness.all
    .filter(flatness => flatness == :slight or facts.directions.has(:flat))
    .map(flatness => limits_of(facts, sign, flatness))
    .filter(limits => can_meet(limits))
}

// The quantity's range, along with the value in it that a reader would expect.
pub fn implied(facts: Facts, quantity: Quantity) -> Rounded? {
  range = try room_for(facts, quantity)

  // From a start that's written as zero, a percentage can be as large as you like.
  if quantity == :percent and max(range.high, -range.low) >= max_percent {
    return Rounded { written: i128(0).clamp(range.low, range.high), range }
  }

  Rounded {
    written: calculated(facts, quantity).first_where(value => range.has(value)) else range.middle(),
    range,
  }
}

// What a calculator would give from the figures as they're written. Those may only agree before
// rounding, so it's tried with fewer and fewer of them, down to the start and the end. Failing
// those, "flat" is no change.
fn calculated(facts: Facts, quantity: Quantity) -> List<i128> {
  var attempts: List<Facts> = [
    facts,
    Facts { ..facts, causes: [] },
    Facts { ..facts, causes: [], repeats: [] },
    Facts { ..facts, causes: [], repeats: [], percent: none },
    Facts { start: facts.start, end: facts.end },
  ]
  if facts.directions.has(:flat) {
    attempts.push(Facts { start: facts.start, end: facts.end, change: Rounded(0, 0) })
  }

  attempts.filter_map(attempt => room_for(as_exact(attempt), quantity)?.middle())
}

fn as_exact(facts: Facts) -> Facts {
  Facts {
    ..facts,
    directions: facts.directions.filter(direction => direction != :flat),
    start: facts.start.map(exactly),
    end: facts.end.map(exactly),
    change: facts.change.map(exactly),
    percent: facts.percent.map(exactly),
    repeats: facts.repeats.map(repeat => Repeat { ..repeat, value: exactly(repeat.value) }),
    causes: facts.causes.map(exactly),
  }
}

fn exactly(figure: Rounded) -> Rounded { Rounded(figure.written, 0) }

fn is_given(facts: Facts, quantity: Quantity) -> Bool { not given(facts, quantity).is_empty() }

fn given(facts: Facts, quantity: Quantity) -> List<Rounded> {
  stated: Rounded? = match quantity {
    :start => facts.start
    :end => facts.end
    :change => facts.change
    :percent => facts.percent
  }

  figures = [stated].filter_map(figure => figure)
    + facts.repeats
      .filter(repeat => quantity == if repeat.is_percent { :percent } else { :change })
      .map(repeat => repeat.value)
  is_total = not facts.causes.is_empty() and quantity_of(facts.total) == quantity
  if figures.is_empty() and is_total { [sum_of(facts.causes)] } else { figures }
}

// No figure is this large, so a region that reaches it has no end.
const farthest_x = 4 * max_amount / hundred_percent

// After "more than 50%" the change has no end either, so it's cut off far beyond any figure.
const fence: List<Limit> = [
  Limit { x_times: -1, plus: farthest_x },
  Limit { y_times: -1, plus: 8 * max_amount },
  Limit { y_times: 1, plus: 8 * max_amount },
]

// The limits mark out a polygon, and each quantity is largest and smallest at one of its corners.
fn room_with_sign(facts: Facts, quantity: Quantity, sign: StartSign) -> Range? {
  var values = List<i128>()
  for corner in regions_of(facts, sign).flat_map(limits => corners_of(limits + copy fence)) {
    if corner.x == farthest_x * corner.per { return none }

    values.push(match quantity {
      :start => sign.per_x * corner.x / corner.per
      :end => (sign.per_x * corner.x + corner.y) / corner.per
      :change => corner.y / corner.per
      :percent if corner.x == 0 => corner.y.sign() * max_percent
      :percent => corner.y / corner.x
    })
  }

  Range { low: try values.min(), high: try values.max() }
}

// The point (x / per, y / per), where `per` is positive.
data Corner { x: i128, y: i128, per: i128 }

fn corners_of(limits: [Limit]) -> List<Corner> {
  var corners = List<Corner>()
  for index, first in limits {
    for second in limits[..index] {
      corner = crossing(first, second) else continue
      if limits.all(
        limit => limit.x_times * corner.x + limit.y_times * corner.y + limit.plus * corner.per >= 0
      ) {
        corners.push(corner)
      }
    }
  }

  corners
}

fn crossing(a: Limit, b: Limit) -> Corner? {
  per = a.x_times * b.y_times - b.x_times * a.y_times
  if per == 0 { return none }
  Corner {
    x: (a.y_times * b.plus - b.y_times * a.plus) * per.sign(),
    y: (b.x_times * a.plus - a.x_times * b.plus) * per.sign(),
    per: per.abs(),
  }
}
