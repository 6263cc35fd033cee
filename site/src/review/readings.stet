// Turns a statement into facts. Some wording can be taken in more than one way, and the statement
// then gets the benefit of the doubt.
import ../arithmetic/facts { Actual, Facts, Repeat, Total, is_true_of }
import ../arithmetic/room { implied, quantity_of }
import ../arithmetic/rounded { Rounded, sum_of }
import ../arithmetic/verdict { Stage, Verdict, judge }
import ../reading/figure { Figure, Zeros }
import ../reading/statement { Statement }
import ./meaning {
  Signs, are_repeats_of, are_shares_of, has_causes, is_reading_as, is_reading_of, is_reading_with,
  is_share_of, may_be_total, stands_for,
}
import ../reading/cause

// Each cause that may count either way doubles the readings, so a list with more isn't added up.
const max_open_causes = 6

pub fn readings_of(statement: Statement, zeros: Zeros) -> List<Facts> {
  // No way of taking a statement lets it off one of its direction words.
  claim every reading in result {
    reading.directions == statement.words.filter_map(word => word.wording.direction)
  }

  // Every fair way to take it is here, and nothing else is.
  claim every facts: Facts { result.has(facts) == is_reading_of(statement, zeros, facts) }
  claim not result.is_empty()

  // Beside negative costs, "$(2.0)m" may be either two million less cost or two million more.
  as_written = readings_with(statement, :as_written, zeros)
  if not statement.has_negative_costs { return as_written }
  as_written + readings_with(statement, :reversed, zeros)
}

fn readings_with(statement: Statement, signs: Signs, zeros: Zeros) -> List<Facts> {
  claim every reading in result { is_reading_with(statement, zeros, signs, reading) }
  claim every reading: Facts {
    if is_reading_with(statement, zeros, signs, reading) { result.has(reading) }
  }

  claim not result.is_empty()

  possible_moves(statement, zeros)
    .flat_map(is_rise => readings_of_move(statement, is_rise, signs, zeros))
}

fn readings_of_move(
  statement: Statement,
  is_rise: Bool,
  signs: Signs,
  zeros: Zeros,
) -> List<Facts> {
  claim every reading in result { is_reading_as(statement, is_rise, signs, zeros, reading) }
  claim every reading: Facts {
    if is_reading_as(statement, is_rise, signs, zeros, reading) { result.has(reading) }
  }

  claim not result.is_empty()

  facts = Facts {
    directions: statement.words.filter_map(word => word.wording.direction),
    start: statement.start.map(figure => signed(figure, true, :as_written, zeros)),
    end: statement.end.map(figure => signed(figure, true, :as_written, zeros)),
    change: statement.change.map(figure => signed(figure, is_rise, signs, zeros)),
    percent: statement.percent.map(figure => signed(figure, is_rise, signs, zeros)),
    repeats: repeats_of(statement.repeats, is_rise, signs, zeros),
    is_never_negative: statement.is_about_revenue
      and statement.start is none
      and not statement.is_by_size
      and statement.end
        is some(Figure { unit: :money | :count, sign: :unsigned | :plus, value, .. })
      and value > 0,
  }

  var readings = List<Facts>()
  if total_of_move(statement) is some(total) {
    readings.append(with_each(facts, possible_causes(statement, is_rise, signs, zeros), total))
  }

  if may_break_down_end(statement) {
    readings.append(with_each(facts, possible_causes(statement, true, signs, zeros), :end))
  }

  readings
}

fn repeats_of(figures: [Figure], is_rise: Bool, signs: Signs, zeros: Zeros) -> List<Repeat> {
  claim every repeats: List<Repeat> {
    (repeats == result) == are_repeats_of(figures, is_rise, signs, zeros, repeats)
  }

  figures.map(figure => Repeat {
    is_percent: figure.unit == :percent,
    value: signed(figure, is_rise, signs, zeros),
  })
}

fn with_each(facts: Facts, lists: [List<Rounded>], total: Total) -> List<Facts> {
  claim every reading: Facts {
    result.has(reading)
      == (lists.has(reading.causes) and reading == Facts { ..facts, causes: reading.causes, total })
  }

  lists.map(causes => Facts { ..facts, causes, total })
}

pub fn fairest(readings: [Facts]) -> Facts {
  require not readings.is_empty()
  claim readings.has(result)

  // A statement isn't flagged if any way of taking it could be true.
  claim every reading in readings {
    every actual: Actual {
      if is_true_of(reading, actual) { judge(result) is not :conflict(_) }
    }
  }

  if readings.first_where(facts => judge(facts) is not :conflict(_)) is some(facts) { return facts }
  readings.min_by(facts => (-stages_passed(judge(facts)), (shortfall(facts) else 0).abs()))
    else panic("there's a reading")
}

pub fn stages_passed(verdict: Verdict) -> Int {
  if verdict is :conflict(stage) { Int(stage) } else { Stage.all.size }
}

// What the causes are meant to reach, going by the other figures.
pub fn total_to_explain(facts: Facts) -> Rounded? {
  total = try implied(Facts { ..facts, causes: [] }, quantity_of(facts.total))
  stated = match facts.total {
    :change => facts.change
    :percent => facts.percent
    :end => facts.end
  }

  Rounded { ..total, written: stated?.written else total.written }
}

pub fn shortfall(facts: Facts) -> i128? {
  total_to_explain(facts).map(total => total.written - sum_of(facts.causes).written)
}

fn is_summed(statement: Statement) -> Bool {
  (statement.causes?.is_complete else false)
    and statement.listed().count(cause => cause.effect == :either) <= max_open_causes
}

// As in "Sales were $5m, comprising $3m of goods and $2m of services".
fn may_break_down_end(statement: Statement) -> Bool {
  is_summed(statement) and (statement.causes?.may_be_parts else false) and statement.end is not none
}

// Whether the move is a rise. "Changed" may be either, and the way that the figures go comes first.
fn possible_moves(statement: Statement, zeros: Zeros) -> List<Bool> {
  if statement.direction() is some(:rise) { return [true] }
  if statement.direction() is some(:fall) { return [false] }
  looks_like_fall = (statement.start, statement.end) is (some(start), some(end))
    and signed(end, true, :as_written, zeros).written
      < signed(start, true, :as_written, zeros).written
  [not looks_like_fall, looks_like_fall]
}

fn possible_causes(
  statement: Statement,
  is_rise: Bool,
  signs: Signs,
  zeros: Zeros,
) -> List<List<Rounded>> {
  claim every list: List<Rounded> {
    result.has(list) == has_causes(statement, is_rise, signs, zeros, list)
  }

  claim not result.is_empty()

  var lists: List<List<Rounded>> = [[]]
  if not is_summed(statement) { return lists }
  causes = statement.listed()
  for index, cause in causes {
    invariant every list in lists { are_shares_of(causes[..index], is_rise, signs, zeros, list) }
    invariant every list: List<Rounded> {
      if are_shares_of(causes[..index], is_rise, signs, zeros, list) { lists.has(list) }
    }

    prove every list: List<Rounded> {
      if are_shares_of(causes[..index + 1], is_rise, signs, zeros, list) {
        any shorter in lists { shorter == list[..index] }
      }
    } by {
      prove are_shares_of(causes[..index], is_rise, signs, zeros, list[..index])
    }

    lists = each_extended(lists, possible_shares(cause, is_rise, signs, zeros))
  }

  lists
}

fn each_extended(lists: [List<Rounded>], shares: [Rounded]) -> List<List<Rounded>> {
  claim every list in result { is_extension(list, lists, shares) }
  claim every list: List<Rounded> {
    if is_extension(list, lists, shares) { result.has(list) }
  }

  claim result.is_empty() == (lists.is_empty() or shares.is_empty())

  lists.flat_map(list => shares.map(next => list + [next]))
}

spec fn is_extension(list: [Rounded], lists: [List<Rounded>], shares: [Rounded]) -> Bool {
  list.size > 0
    and shares.has(list[list.size - 1])
    and any shorter in lists { shorter == list[..list.size - 1] }
}

fn possible_shares(cause: cause.Cause, is_rise: Bool, signs: Signs, zeros: Zeros) -> List<Rounded> {
  claim every value: Rounded {
    result.has(value) == is_share_of(cause, is_rise, signs, zeros, value)
  }

  share = signed(cause.figure, is_rise != (cause.effect == :against_move), signs, zeros)
  is_open = cause.effect == :either and cause.figure.sign == :unsigned
  if is_open { [share, share.negated()] } else { [share] }
}

// In "Sales rose 12%, driven by 8 points of volume…", the points are parts of the percentage.
fn total_of_move(statement: Statement) -> Total? {
  claim every total: Total {
    (result == some(total)) == (total != :end and may_be_total(statement, total))
  }

  has_move =
    statement.start is not none or statement.change is not none or statement.percent is not none
  if not has_move and may_break_down_end(statement) { return none }
  moves_by_points =
    [statement.level(), statement.change].any(figure => figure?.unit is some(:percent | :points))
  has_points = statement.listed().any(cause => cause.figure.unit is :percent | :points)
  if has_points and not moves_by_points { :percent } else { :change }
}

// A figure's own sign counts for more than the words around it.
fn signed(figure: Figure, is_positive: Bool, signs: Signs, zeros: Zeros) -> Rounded {
  claim every value: Rounded {
    (value == result) == stands_for(figure, is_positive, signs, zeros, value)
  }

  is_negative = if figure.sign == :unsigned {
    not is_positive
  } else {
    (figure.sign == :minus) == (signs == :as_written)
  }

  if is_negative { figure.size(zeros).negated() } else { figure.size(zeros) }
}
