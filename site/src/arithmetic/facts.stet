// What a statement asserts, with its words taken away.
import ./rounded { Range, Rounded, hundred_percent, max_percent }

pub type Direction = rise | fall | flat

// What a list of causes has to add up to.
pub type Total = change | percent | end

// The change or the percentage, given again.
pub data Repeat { is_percent: Bool, value: Rounded }

// Every figure has its sign, so "fell 3%" has a negative percentage. When the start and the end are
// rates themselves, the change is in percentage points. The start of a thing that
// `is_never_negative` is zero or more.
pub data Facts {
  directions: List<Direction> = [],
  start: Rounded? = none,
  end: Rounded? = none,
  change: Rounded? = none,
  percent: Rounded? = none,
  repeats: List<Repeat> = [],
  causes: List<Rounded> = [],
  total: Total = :change,
  is_never_negative: Bool = false,
}

// The values before they were rounded. Each is a fraction over `per`, so it may have any precision.
pub spec data Actual { start: Int, end: Int, percent: Int, causes: [Int], per: Int }

pub spec fn is_in(value: Int, per: Int, range: Range) -> Bool {
  range.low * per <= value <= range.high * per
}

// Whether someone who had these values could honestly have written these facts.
pub spec fn is_true_of(facts: Facts, actual: Actual) -> Bool {
  change = actual.end - actual.start
  has_percent = facts.percent is not none or (facts.total == :percent and facts.causes.size > 0)

  actual.per > 0
    and goes_its_way(change, facts.directions)
    and (is_flat(actual, facts.end) or not facts.directions.has(:flat))
    and (actual.start >= 0 or not facts.is_never_negative)
    and rounds_to(actual.start, actual.per, facts.start)
    and rounds_to(actual.end, actual.per, facts.end)
    and rounds_to(change, actual.per, facts.change)
    and percent_rounds_to(actual.percent, actual.per, facts.percent)
    and (has_its_percent(actual) or not has_percent)
    and (every repeat in facts.repeats { is_true_again(repeat, actual) })
    and (facts.causes.size == 0 or causes_add_up(facts, actual))
}

pub spec fn is_true_again(repeat: Repeat, actual: Actual) -> Bool {
  if repeat.is_percent {
    has_its_percent(actual) and percent_rounds_to(actual.percent, actual.per, repeat.value)
  } else {
    rounds_to(actual.end - actual.start, actual.per, repeat.value)
  }
}

pub spec fn could_be_true(facts: Facts) -> Bool {
  any actual: Actual { is_true_of(facts, actual) }
}

pub spec fn goes_its_way(change: Int, directions: [Direction]) -> Bool {
  (change > 0 or not directions.has(:rise)) and (change < 0 or not directions.has(:fall))
}

// The move is at most 0.5% of the start, or the start and the end both round to the end's figure.
pub spec fn is_flat(actual: Actual, end: Rounded?) -> Bool {
  is_slight(actual.start, actual.end)
    or (rounds_to_digits(actual.start, actual.per, end)
      and rounds_to_digits(actual.end, actual.per, end))
}

pub spec fn is_slight(start: Int, end: Int) -> Bool { 200 * (end - start).abs() <= start.abs() }

// A hedge opens one side of a range, but $9m doesn't round to "over $4m". So this reaches only as
// far as the nearer side does.
pub spec fn rounds_to_digits(value: Int, per: Int, figure: Rounded?) -> Bool {
  given = figure else return false
  reach = min(given.written - given.range.low, given.range.high - given.written)
  (given.written - reach) * per <= value <= (given.written + reach) * per
}

pub spec fn rounds_to(value: Int, per: Int, figure: Rounded?) -> Bool {
  if figure is some(given) { is_in(value, per, given.range) } else { true }
}

// "More than 50%" has no top, which its range shows by ending at the largest percentage.
pub spec fn percent_rounds_to(value: Int, per: Int, figure: Rounded?) -> Bool {
  range = figure?.range else return true
  (range.low == -max_percent or range.low * per <= value)
    and (range.high == max_percent or value <= range.high * per)
}

pub spec fn has_its_percent(actual: Actual) -> Bool {
  change = actual.end - actual.start
  actual.start != 0 and actual.percent * actual.start.abs() == change * hundred_percent * actual.per
}

spec fn causes_add_up(facts: Facts, actual: Actual) -> Bool {
  actual.causes.size == facts.causes.size
    and (every i in 0..facts.causes.size {
      is_in(actual.causes[i], actual.per, facts.causes[i].range)
    })
    and actual.causes.sum() == actual_total(facts.total, actual)
}

pub spec fn actual_total(total: Total, actual: Actual) -> Int {
  match total {
    :change => actual.end - actual.start
    :percent => actual.percent
    :end => actual.end
  }
}
