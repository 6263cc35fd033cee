// Proves that the limits say no less than the facts, by turning any point that meets them into
// values that make the facts true.
part of agreement

// What the limits say of a point.
spec fn fits(point: Point, facts: Facts, sign: StartSign) -> Bool {
  start = sign.per_x * point.x

  point.per > 0
    and point.x >= 0
    and goes_its_way(point.y, facts.directions)
    and fits_flat(point, facts, sign)
    and (start >= 0 or not facts.is_never_negative)
    and rounds_to(start, point.per, facts.start)
    and rounds_to(start + point.y, point.per, facts.end)
    and rounds_to(point.y, point.per, facts.change)
    and (facts.percent is none or point.x > 0)
    and percent_rounds_to(point.y, point.x, facts.percent)
    and (every repeat in facts.repeats { fits_again(point, repeat) })
    and fits_causes(point, facts, sign)
}

spec fn fits_again(point: Point, repeat: Repeat) -> Bool {
  if repeat.is_percent {
    point.x > 0 and percent_rounds_to(point.y, point.x, repeat.value)
  } else {
    rounds_to(point.y, point.per, repeat.value)
  }
}

spec fn fits_flat(point: Point, facts: Facts, sign: StartSign) -> Bool {
  start = sign.per_x * point.x
  move = Actual { start, end: start + point.y, percent: 0, causes: [], per: point.per }
  is_flat(move, facts.end) or not facts.directions.has(:flat)
}

spec fn fits_causes(point: Point, facts: Facts, sign: StartSign) -> Bool {
  facts.causes.size == 0 or match facts.total {
    :change => is_within_sum(point.y, point.per, facts.causes)
    :percent => point.x > 0 and is_within_sum(point.y, point.x, facts.causes)
    :end => is_within_sum(sign.per_x * point.x + point.y, point.per, facts.causes)
  }
}

spec fn least(figures: [Rounded]) -> Int { figures.sum(part => part.range.low) }

spec fn most(figures: [Rounded]) -> Int { figures.sum(part => part.range.high) }

spec fn is_within_sum(total: Int, per: Int, figures: [Rounded]) -> Bool {
  least(figures) * per <= total <= most(figures) * per
}

// Each figure takes as much of the total as it can, while leaving enough for the rest.
spec fn shares_of(total: Int, per: Int, figures: [Rounded]) -> [Int] {
  claim result.size == figures.size

  first = figures.first() else return []
  share = min(first.range.high * per, total - least(figures[1..]) * per)
  [share] + shares_of(total - share, per, figures[1..])
}

proof fn shares_add_up(total: Int, per: Int, figures: [Rounded]) {
  require per > 0 and is_within_sum(total, per, figures)
  claim shares_of(total, per, figures).sum() == total
  claim every i in 0..figures.size {
    is_in(shares_of(total, per, figures)[i], per, figures[i].range)
  }

  if figures.first() is some(first) {
    prove least(figures) == first.range.low + least(figures[1..])
    shares_add_up(total - shares_of(total, per, figures)[0], per, figures[1..])
  }
}

// The percentage is y / x, so every fraction is widened by x to give them all one `per`.
spec fn actual_of(point: Point, facts: Facts, sign: StartSign) -> Actual {
  wider = max(point.x, 1)
  start = sign.per_x * point.x
  move = Actual {
    start: start * wider,
    end: (start + point.y) * wider,
    percent: point.y * point.per,
    causes: [],
    per: point.per * wider,
  }

  Actual { ..move, causes: shares_of(actual_total(facts.total, move), move.per, facts.causes) }
}

proof fn widening_keeps_order(low: Int, value: Int, high: Int, per: Int, wider: Int) {
  require wider > 0
  claim if low * per <= value { low * (per * wider) <= value * wider }
  claim if value <= high * per { value * wider <= high * (per * wider) }
}

proof fn widening_keeps_rounding(value: Int, per: Int, figure: Rounded?, wider: Int) {
  require wider > 0
  claim if rounds_to(value, per, figure) { rounds_to(value * wider, per * wider, figure) }
  claim if percent_rounds_to(value, per, figure) {
    percent_rounds_to(value * wider, per * wider, figure)
  }
}

proof fn widening_keeps_flatness(point: Point, facts: Facts, sign: StartSign) {
  require facts.directions.has(:flat) and fits_flat(point, facts, sign)
  claim is_flat(actual_of(point, facts, sign), facts.end)

  (start, wider) = (sign.per_x * point.x, max(point.x, 1))
  widening_keeps_slightness(start, start + point.y, wider)
}

proof fn widening_keeps_slightness(start: Int, end: Int, wider: Int) {
  require wider > 0
  claim if is_slight(start, end) { is_slight(start * wider, end * wider) }
}

proof fn total_is_within_sum(point: Point, facts: Facts, sign: StartSign) {
  require point.per > 0 and facts.causes.size > 0 and fits_causes(point, facts, sign)

  spec actual = actual_of(point, facts, sign)
  claim is_within_sum(actual_total(facts.total, actual), actual.per, facts.causes)

  (low, high, wider) = (least(facts.causes), most(facts.causes), max(point.x, 1))
  match facts.total {
    :change => widening_keeps_order(low, point.y, high, point.per, wider)
    :percent => widening_keeps_order(low, point.y, high, point.x, point.per)
    :end => widening_keeps_order(low, sign.per_x * point.x + point.y, high, point.per, wider)
  }
}

proof fn percent_is_right(point: Point, facts: Facts, sign: StartSign) {
  require point.x > 0
  claim has_its_percent(actual_of(point, facts, sign))
}

proof fn fitting_point_is_true(point: Point, facts: Facts, sign: StartSign) {
  require fits(point, facts, sign)
  claim could_be_true(facts)

  (actual, wider) = (actual_of(point, facts, sign), max(point.x, 1))
  widening_keeps_rounding(sign.per_x * point.x, point.per, facts.start, wider)
  widening_keeps_rounding(sign.per_x * point.x + point.y, point.per, facts.end, wider)
  widening_keeps_rounding(point.y, point.per, facts.change, wider)
  widening_keeps_rounding(point.y, point.x, facts.percent, point.per)
  if facts.directions.has(:flat) { widening_keeps_flatness(point, facts, sign) }
  if point.x > 0 { percent_is_right(point, facts, sign) }
  prove every repeat in facts.repeats { is_true_again(repeat, actual) } by {
    widening_keeps_rounding(point.y, point.per, repeat.value, wider)
    widening_keeps_rounding(point.y, point.x, repeat.value, point.per)
  }

  if facts.causes.size > 0 {
    total_is_within_sum(point, facts, sign)
    shares_add_up(actual_total(facts.total, actual), actual.per, facts.causes)
  }
}
