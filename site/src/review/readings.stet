// Turns a statement into facts. Some wording can be taken in more than one way, and the statement
// then gets the benefit of the doubt.
import ../arithmetic/facts { Actual, Facts, Total, is_true_of }
import ../arithmetic/room { implied, quantity_of }
import ../arithmetic/rounded { Rounded, sum_of }
import ../arithmetic/verdict { Stage, Verdict, judge }
import ../reading/figure { Figure, Zeros }
import ../reading/statement { Statement }

// Each cause that may count either way doubles the readings, so a list with more isn't added up.
const max_open_causes = 6

pub fn readings_of(statement: Statement, zeros: Zeros) -> List<Facts> {
  // No way of taking a statement lets it off one of its direction words.
  claim every reading in result {
    reading.directions == statement.words.filter_map(word => word.wording.direction)
  }

  // Beside negative costs, "$(2.0)m" may be either two million less cost or two million more.
  as_signed = readings_as_signed(statement, zeros)
  if not statement.has_negative_costs { return as_signed }
  as_signed + readings_as_signed(with_changes_reversed(statement), zeros)
}

fn with_changes_reversed(statement: Statement) -> Statement {
  var reversed = statement
  reversed.change = statement.change.map(with_other_sign)
  reversed.percent = statement.percent.map(with_other_sign)
  if edit reversed.causes is some(causes) {
    for edit cause in causes.items { cause.figure = with_other_sign(cause.figure) }
  }

  reversed
}

fn with_other_sign(figure: Figure) -> Figure {
  match figure.sign {
    :unsigned => figure
    :plus => Figure { ..figure, sign: :minus }
    :minus => Figure { ..figure, sign: :plus }
  }
}

fn readings_as_signed(statement: Statement, zeros: Zeros) -> List<Facts> {
  var readings = List<Facts>()
  for is_rise in possible_moves(statement, zeros) {
    facts = Facts {
      directions: statement.words.filter_map(word => word.wording.direction),
      start: statement.start.map(figure => signed(figure, true, zeros)),
      end: statement.end.map(figure => signed(figure, true, zeros)),
      change: statement.change.map(figure => signed(figure, is_rise, zeros)),
      percent: statement.percent.map(figure => signed(figure, is_rise, zeros)),
    }

    for causes in possible_causes(statement, is_rise, zeros) {
      for total in possible_totals(statement) { readings.push(Facts { ..facts, causes, total }) }
    }

    if may_break_down_end(statement) {
      for causes in possible_causes(statement, true, zeros) {
        readings.push(Facts { ..facts, causes, total: :end })
      }
    }
  }

  readings
}

pub fn fairest(readings: [Facts]) -> Facts {
  require not readings.is_empty()
  claim readings.has(result)

  // A statement isn't flagged if any way of taking it could be true.
  claim every reading in readings {
    every actual: Actual {
      if is_true_of(reading, actual) { judge(result) is not :conflict(_) }
    }
  }

  if readings.first_where(facts => judge(facts) is not :conflict(_)) is some(facts) { return facts }
  readings.min_by(facts => (-stages_passed(judge(facts)), (shortfall(facts) else 0).abs()))
    else panic("there's a reading")
}

pub fn stages_passed(verdict: Verdict) -> Int {
  if verdict is :conflict(stage) { Int(stage) } else { Stage.all.size }
}

// What the causes are meant to reach, going by the other figures.
pub fn total_to_explain(facts: Facts) -> Rounded? {
  total = try implied(Facts { ..facts, causes: [] }, quantity_of(facts.total))
  stated = match facts.total {
    :change => facts.change
    :percent => facts.percent
    :end => facts.end
  }

  Rounded { ..total, written: stated?.written else total.written }
}

pub fn shortfall(facts: Facts) -> i128? {
  total_to_explain(facts).map(total => total.written - sum_of(facts.causes).written)
}

fn is_summed(statement: Statement) -> Bool {
  (statement.causes?.is_complete else false)
    and statement.listed().count(cause => cause.effect == :either) <= max_open_causes
}

// As in "Sales were $5m, comprising $3m of goods and $2m of services".
fn may_break_down_end(statement: Statement) -> Bool {
  is_summed(statement) and (statement.causes?.may_be_parts else false) and statement.end is not none
}

// Whether the move is a rise. "Changed" may be either, and the way that the figures go comes first.
fn possible_moves(statement: Statement, zeros: Zeros) -> List<Bool> {
  if statement.direction() is some(:rise) { return [true] }
  if statement.direction() is some(:fall) { return [false] }
  looks_like_fall = (statement.start, statement.end) is (some(start), some(end))
    and signed(end, true, zeros).written < signed(start, true, zeros).written
  [not looks_like_fall, looks_like_fall]
}

fn possible_causes(statement: Statement, is_rise: Bool, zeros: Zeros) -> List<List<Rounded>> {
  var lists: List<List<Rounded>> = [[]]
  if not is_summed(statement) { return lists }
  for cause in statement.listed() {
    share = signed(cause.figure, is_rise != (cause.effect == :against_move), zeros)
    is_open = cause.effect == :either and cause.figure.sign == :unsigned
    shares: List<Rounded> = if is_open { [share, share.negated()] } else { [share] }
    lists = lists.flat_map(list => shares.map(next => list + [next]))
  }

  lists
}

// In "Sales rose 12%, driven by 8 points of volume…", the points are parts of the percentage.
fn possible_totals(statement: Statement) -> List<Total> {
  has_move =
    statement.start is not none or statement.change is not none or statement.percent is not none
  if not has_move and may_break_down_end(statement) { return [] }
  moves_by_points =
    [statement.level(), statement.change].any(figure => figure?.unit is some(:percent | :points))
  has_points = statement.listed().any(cause => cause.figure.unit is :percent | :points)
  if has_points and not moves_by_points { [:percent] } else { [:change] }
}

// A figure's own sign counts for more than the words around it.
fn signed(figure: Figure, is_positive: Bool, zeros: Zeros) -> Rounded {
  is_negative = figure.sign == :minus or (figure.sign == :unsigned and not is_positive)
  if is_negative { figure.size(zeros).negated() } else { figure.size(zeros) }
}
