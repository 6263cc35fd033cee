// The fair ways to take a statement. readings.stet is proved against this. So that one slip can't
// change both, the only code that they share is `Figure.size`, which has its own claims.
import ../arithmetic/facts { Facts, Repeat, Total }
import ../arithmetic/rounded { Rounded }
import ../reading/cause { Cause }
import ../reading/figure { Figure, Zeros }
import ../reading/statement { Statement }

pub spec fn is_reading_of(statement: Statement, zeros: Zeros, facts: Facts) -> Bool {
  is_reading_with(statement, zeros, :as_written, facts)
    or (statement.has_negative_costs and is_reading_with(statement, zeros, :reversed, facts))
}

// Beside costs in brackets, the signs on a change and its causes may all mean the opposite.
pub type Signs = as_written | reversed

pub spec fn is_reading_with(
  statement: Statement,
  zeros: Zeros,
  signs: Signs,
  facts: Facts,
) -> Bool {
  said = statement.words
    .filter_map(word => word.wording.direction)
    .first_where(direction => direction != :flat)

  (said != some(:fall) and is_reading_as(statement, true, signs, zeros, facts))
    or (said != some(:rise) and is_reading_as(statement, false, signs, zeros, facts))
}

// The change, the percentage, their repeats and the causes all take their sign from the same move.
pub spec fn is_reading_as(
  statement: Statement,
  is_rise: Bool,
  signs: Signs,
  zeros: Zeros,
  facts: Facts,
) -> Bool {
  facts.directions == statement.words.filter_map(word => word.wording.direction)
    and is_fact_for(statement.start, true, :as_written, zeros, facts.start)
    and is_fact_for(statement.end, true, :as_written, zeros, facts.end)
    and is_fact_for(statement.change, is_rise, signs, zeros, facts.change)
    and is_fact_for(statement.percent, is_rise, signs, zeros, facts.percent)
    and are_repeats_of(statement.repeats, is_rise, signs, zeros, facts.repeats)
    and facts.is_never_negative == has_unstated_revenue(statement)
    and may_be_total(statement, facts.total)
    and has_causes(statement, is_rise or facts.total == :end, signs, zeros, facts.causes)
}

pub spec fn are_repeats_of(
  figures: [Figure],
  is_rise: Bool,
  signs: Signs,
  zeros: Zeros,
  repeats: [Repeat],
) -> Bool {
  repeats.size == figures.size and every i in 0..figures.size {
    repeats[i].is_percent == (figures[i].unit == :percent)
      and stands_for(figures[i], is_rise, signs, zeros, repeats[i].value)
  }
}

// Revenue that ends as an amount above zero, from a start that isn't given.
spec fn has_unstated_revenue(statement: Statement) -> Bool {
  end = statement.end else return false
  is_above_zero = end.value > 0 and end.sign != :minus and not statement.is_by_size
  statement.is_about_revenue and statement.start is none and is_above_zero and not is_rate(end)
}

spec fn is_fact_for(
  figure: Figure?,
  is_positive: Bool,
  signs: Signs,
  zeros: Zeros,
  fact: Rounded?,
) -> Bool {
  match (figure, fact) {
    (some(given), some(value)) => stands_for(given, is_positive, signs, zeros, value)
    (none, none) => true
    else => false
  }
}

// `is_positive` is what the words say, for a figure with no sign of its own.
pub spec fn stands_for(
  figure: Figure,
  is_positive: Bool,
  signs: Signs,
  zeros: Zeros,
  value: Rounded,
) -> Bool {
  size = figure.size(zeros)
  keeps_size = match figure.sign {
    :unsigned => is_positive
    :plus => signs == :as_written
    :minus => signs == :reversed
  }

  if keeps_size { return value == size }
  value.written == -size.written
    and value.range.low == -size.range.high
    and value.range.high == -size.range.low
}

pub spec fn has_causes(
  statement: Statement,
  is_rise: Bool,
  signs: Signs,
  zeros: Zeros,
  shares: [Rounded],
) -> Bool {
  if statement.causes is some(causes) and has_to_add_up(statement) {
    are_shares_of(causes.items, is_rise, signs, zeros, shares)
  } else {
    shares.size == 0
  }
}

pub spec fn are_shares_of(
  causes: [Cause],
  is_rise: Bool,
  signs: Signs,
  zeros: Zeros,
  shares: [Rounded],
) -> Bool {
  shares.size == causes.size
    and every i in 0..causes.size { is_share_of(causes[i], is_rise, signs, zeros, shares[i]) }
}

pub spec fn is_share_of(
  cause: Cause,
  is_rise: Bool,
  signs: Signs,
  zeros: Zeros,
  share: Rounded,
) -> Bool {
  (cause.effect != :against_move and stands_for(cause.figure, is_rise, signs, zeros, share))
    or (cause.effect != :with_move and stands_for(cause.figure, not is_rise, signs, zeros, share))
}

spec fn has_to_add_up(statement: Statement) -> Bool {
  statement.causes is some(causes)
    and causes.is_complete
    and causes.items.count(cause => cause.effect == :either) <= 6
}

// A list that may be parts of the end can't be of a move as well, unless a move is given.
pub spec fn may_be_total(statement: Statement, total: Total) -> Bool {
  may_be_parts = has_to_add_up(statement)
    and statement.causes?.may_be_parts == some(true)
    and statement.end is not none
  if total == :end { return may_be_parts }
  if may_be_parts
      and statement.start is none
      and statement.change is none
      and statement.percent is none {
    return false
  }

  level = if statement.end is none { statement.start } else { statement.end }
  lists_points = statement.causes is some(causes)
    and any cause in causes.items { is_rate(cause.figure) }
  (total == :percent) == (lists_points and not is_rate(level) and not is_rate(statement.change))
}

spec fn is_rate(figure: Figure?) -> Bool { figure?.unit is some(:percent | :points) }
