// Decides whether some unrounded values could make all of a statement's facts true.
//
// Let x be the size of the start divided by 100%, and y the change. Every fact is then a
// straight-line limit on x and y, even a percentage, which says that y / x is in some range.
import ./facts {
  Actual, Direction, Facts, Repeat, is_true_again, actual_total, could_be_true, goes_its_way,
  has_its_percent, is_flat, is_in, is_slight, is_true_of, percent_rounds_to, rounds_to,
  rounds_to_digits,
}
import ./limits { Limit, Point, can_meet, meets, meets_all }
import ./rounded { Rounded, hundred_percent, max_percent, sum_of }

part proofs/agreement

// The start is x times this. A percentage is taken of the start's size, so the two are tried apart.
pub table StartSign | per_x: i128 {
  positive          | hundred_percent
  negative          | -hundred_percent
}

// The two ways to be flat are tried apart too.
pub type Flatness = slight | rounds_alike

pub fn could_agree(facts: Facts) -> Bool {
  claim every actual: Actual {
    if is_true_of(facts, actual) { result }
  }

  // Figures that can't agree are caught.
  claim if result { could_be_true(facts) }

  could_agree_by(facts, :slight)
    or (facts.directions.has(:flat) and could_agree_by(facts, :rounds_alike))
}

fn could_agree_by(facts: Facts, flatness: Flatness) -> Bool {
  claim every actual: Actual {
    if is_true_of(facts, actual) and flatness == flatness_of(facts, actual) { result }
  }

  claim if result { could_be_true(facts) }

  prove every sign: StartSign {
    every point: Point {
      if fits(point, facts, sign) { could_be_true(facts) }
    }
  } by {
    fitting_point_is_true(point, facts, sign)
  }

  can_meet(limits_of(facts, :positive, flatness)) or can_meet(limits_of(facts, :negative, flatness))
}

spec fn flatness_of(facts: Facts, actual: Actual) -> Flatness {
  if facts.directions.has(:flat) and not is_slight(actual.start, actual.end) {
    :rounds_alike
  } else {
    :slight
  }
}

spec fn sign_of(actual: Actual) -> StartSign {
  if actual.start < 0 { :negative } else { :positive }
}

spec fn point_of(actual: Actual) -> Point {
  Point {
    x: actual.start.abs(),
    y: (actual.end - actual.start) * hundred_percent,
    per: actual.per * hundred_percent,
  }
}

pub fn limits_of(facts: Facts, sign: StartSign, flatness: Flatness) -> List<Limit> {
  claim every actual: Actual {
    if is_true_of(facts, actual)
        and sign == sign_of(actual)
        and flatness == flatness_of(facts, actual) {
      meets_all(point_of(actual), result)
    }
  }

  claim every point: Point {
    if meets_all(point, result) { fits(point, facts, sign) }
  }

  var found: List<Limit> = [Limit { x_times: 1 }]
  if facts.is_never_negative { found.push(Limit { x_times: sign.per_x }) }
  found.append(direction_limits(facts.directions))
  found.append(flat_limits(facts, sign, flatness))
  found.append(amount_limits(sign.per_x, 0, facts.start))
  found.append(amount_limits(sign.per_x, 1, facts.end))
  found.append(amount_limits(0, 1, facts.change))
  found.append(stated_percent_limits(facts.percent))
  found.append(repeat_limits(facts.repeats))
  found.append(cause_limits(facts, sign))
  found
}

fn direction_limits(directions: [Direction]) -> List<Limit> {
  claim every actual: Actual {
    if actual.per > 0 and goes_its_way(actual.end - actual.start, directions) {
      meets_all(point_of(actual), result)
    }
  }

  claim every point: Point {
    if meets_all(point, result) { goes_its_way(point.y, directions) }
  }

  var found = List<Limit>()
  if directions.has(:rise) { found.push(Limit { y_times: 1, is_strict: true }) }
  if directions.has(:fall) { found.push(Limit { y_times: -1, is_strict: true }) }
  found
}

const flat_percent = hundred_percent / 200

fn flat_limits(facts: Facts, sign: StartSign, flatness: Flatness) -> List<Limit> {
  claim every actual: Actual {
    if is_true_of(facts, actual)
        and sign == sign_of(actual)
        and flatness == flatness_of(facts, actual) {
      meets_all(point_of(actual), result)
    }
  }

  claim every point: Point {
    if meets_all(point, result) { fits_flat(point, facts, sign) }
  }

  if not facts.directions.has(:flat) { return [] }
  if flatness == :slight {
    return [
      Limit { x_times: flat_percent, y_times: 1 },
      Limit { x_times: flat_percent, y_times: -1 },
    ]
  }

  end = facts.end else return [unmeetable]
  reach = min(end.written - end.range.low, end.range.high - end.written)
  if reach < 0 { return [unmeetable] }
  digits = Rounded(end.written, 2 * reach)
  amount_limits(sign.per_x, 0, digits) + amount_limits(sign.per_x, 1, digits)
}

const unmeetable = Limit { plus: -1 }

// Keeps `x_times * x + y_times * y` inside the figure's range.
fn amount_limits(x_times: i128, y_times: i128, figure: Rounded?) -> List<Limit> {
  claim every point: Point {
    if point.per > 0 and rounds_to(x_times * point.x + y_times * point.y, point.per, figure) {
      meets_all(point, result)
    }
  }

  claim every point: Point {
    if meets_all(point, result) {
      rounds_to(x_times * point.x + y_times * point.y, point.per, figure)
    }
  }

  range = figure?.range else return []
  [
    Limit { x_times, y_times, plus: -range.low },
    Limit { x_times: -x_times, y_times: -y_times, plus: range.high },
  ]
}

// Keeps y / x inside the figure's range.
fn percent_limits(figure: Rounded?) -> List<Limit> {
  claim if figure is none { result.is_empty() }
  claim every actual: Actual {
    if actual.per > 0
        and has_its_percent(actual)
        and rounds_to(actual.percent, actual.per, figure) {
      meets_all(point_of(actual), result)
    }
  }

  claim every point: Point {
    if meets_all(point, result) {
      (figure is none or point.x > 0) and rounds_to(point.y, point.x, figure)
    }
  }

  range = figure?.range else return []
  [nonzero_start, percent_at_least(range.low), percent_at_most(range.high)]
}

// A thing can grow by more than the largest percentage that's read, so that one is no limit.
fn stated_percent_limits(figure: Rounded?) -> List<Limit> {
  claim if figure is none { result.is_empty() }
  claim every actual: Actual {
    if actual.per > 0
        and has_its_percent(actual)
        and percent_rounds_to(actual.percent, actual.per, figure) {
      meets_all(point_of(actual), result)
    }
  }

  claim every point: Point {
    if meets_all(point, result) {
      (figure is none or point.x > 0) and percent_rounds_to(point.y, point.x, figure)
    }
  }

  range = figure?.range else return []
  var found: List<Limit> = [nonzero_start]
  if range.low != -max_percent { found.push(percent_at_least(range.low)) }
  if range.high != max_percent { found.push(percent_at_most(range.high)) }
  found
}

fn repeat_limits(repeats: [Repeat]) -> List<Limit> {
  claim every actual: Actual {
    if actual.per > 0 and (every repeat in repeats { is_true_again(repeat, actual) }) {
      meets_all(point_of(actual), result)
    }
  }

  claim every point: Point {
    if meets_all(point, result) {
      every repeat in repeats { fits_again(point, repeat) }
    }
  }

  repeats.flat_map(repeat => if repeat.is_percent {
    stated_percent_limits(repeat.value)
  } else {
    amount_limits(0, 1, repeat.value)
  })
}

// Nothing is a percentage of zero.
const nonzero_start = Limit { x_times: 1, is_strict: true }

fn percent_at_least(low: i128) -> Limit {
  claim every actual: Actual {
    if actual.per > 0 and has_its_percent(actual) and low * actual.per <= actual.percent {
      meets(point_of(actual), result)
    }
  }

  Limit { x_times: -low, y_times: 1 }
}

fn percent_at_most(high: i128) -> Limit {
  claim every actual: Actual {
    if actual.per > 0 and has_its_percent(actual) and actual.percent <= high * actual.per {
      meets(point_of(actual), result)
    }
  }

  Limit { x_times: high, y_times: -1 }
}

fn cause_limits(facts: Facts, sign: StartSign) -> List<Limit> {
  claim every actual: Actual {
    if is_true_of(facts, actual) and sign == sign_of(actual) { meets_all(point_of(actual), result) }
  }

  claim every point: Point {
    if meets_all(point, result) { fits_causes(point, facts, sign) }
  }

  if facts.causes.is_empty() { return [] }
  sum = sum_of(facts.causes)
  prove every actual: Actual {
    if is_true_of(facts, actual) {
      is_in(actual_total(facts.total, actual), actual.per, sum.range)
    }
  } by {
    sum_stays_in_range(actual.causes, actual.per, facts.causes)
  }

  match facts.total {
    :change => amount_limits(0, 1, sum)
    :percent => percent_limits(sum)
    :end => amount_limits(sign.per_x, 1, sum)
  }
}

proof fn sum_stays_in_range(values: [Int], per: Int, figures: [Rounded]) {
  require values.size == figures.size
  require every i in 0..figures.size { is_in(values[i], per, figures[i].range) }
  claim figures.sum(part => part.range.low) * per <= values.sum()
  claim values.sum() <= figures.sum(part => part.range.high) * per

  if values.size > 0 { sum_stays_in_range(values[1..], per, figures[1..]) }
}
