// Checks a statement, and names what's wrong with it.
import ../arithmetic/facts { Direction, Facts, could_be_true, is_slight }
import ../arithmetic/room { implied }
import ../arithmetic/verdict { Stage, Verdict, judge }
import ../reading/clauses { Word }
import ../reading/figure { Figure, Zeros }
import ../reading/statement { Statement }
import ./meaning { is_reading_of }
import ./readings { fairest, readings_of, stages_passed, total_to_explain }
import ./skipped { statements_in }

pub type Problem =
  | direction
  | change
  | percent
  | repeat
  | causes
  | means_points
  | means_percent
  | count

// A statement that's in `doubt` could be true, but only by a stretch of its rounding. One has its
// `word_unchecked` if its figures agree, but there's no telling which way its words say they went.
// One has its `scale_unclear` if it's true or false by whether two figures share a scale word.
pub type Outcome =
  | flagged(Problem)
  | doubt(Problem)
  | scale_unclear
  | agrees
  | word_unchecked
  | unchecked

pub data Check { statement: Statement, facts: Facts, verdict: Verdict, outcome: Outcome }

pub fn checks_in(passage: Str, zeros: Zeros) -> List<Check> {
  // Every statement is checked, with the analyst's setting.
  claim result.size == statements_in(passage).size
  claim every i, statement in statements_in(passage) { result[i] == check_of(statement, zeros) }

  statements_in(passage).map(statement => check_of(statement, zeros))
}

// Whether its figures are only in conflict, as far as they got, because a start can't be negative.
pub fn Check.needs_negative_start(self) -> Bool {
  @facts.is_never_negative
    and stages_passed(judge(Facts { ..@facts, is_never_negative: false })) > stages_passed(@verdict)
}

fn check_of(statement: Statement, zeros: Zeros) -> Check {
  spec is_possible = has_true_reading(statement, zeros)
    or (may_be_bare(statement)
      and has_true_reading(Statement { ..statement, start: statement.bare_start }, zeros))

  claim result.statement == statement and is_reading_of(statement, zeros, result.facts)

  // Figures that could agree before rounding are never flagged, and those that can't always are.
  claim if is_possible and not has_wrong_wording(statement) { result.outcome is not :flagged(_) }
  claim if not is_possible or has_wrong_wording(statement) { result.outcome is :flagged(_) }

  // Being true without a shared scale word only puts it in doubt.
  claim if not has_true_reading(statement, zeros) { result.outcome is :flagged(_) | :scale_unclear }

  // A slip of scale such as "Revenue rose $500 million to $4.6 million" is flagged.
  claim every word in statement.words {
    if word.wording.direction == some(:rise) and dwarfs_its_revenue(statement) {
      result.outcome is :flagged(_)
    }
  }

  // Money in millions or more has no such excuse, even if the word is shared.
  claim if starts_in_millions_of_money(statement) and not has_true_reading(statement, zeros) {
    result.outcome is :flagged(_)
  }

  // "Rose" is never accepted for a fall, and nor is any other word that goes against its figures.
  claim every word in statement.words {
    if word.wording.direction is some(direction) and levels_deny(direction, statement) {
      result.outcome is :flagged(_) | :doubt(:direction) | :scale_unclear
    }
  }

  // A word for a rise beside one for a fall is flagged, even with no start or end to go by.
  claim every word in statement.words {
    every other in statement.words {
      if word.wording.direction == some(:rise) and other.wording.direction == some(:fall) {
        result.outcome is :flagged(_)
      }
    }
  }

  // "Rose -5%" and "fell +$1m" are flagged, with or without a start and an end.
  claim every word in statement.words {
    if word.wording.direction is some(direction)
        and not statement.has_negative_costs
        and (sign_denies(direction, statement.change)
          or sign_denies(direction, statement.percent)) {
      result.outcome is :flagged(_)
    }
  }

  // A statement only adds up if each of its words for better or worse has been given a direction,
  // and its figures as written don't go the other way.
  claim every word in statement.words {
    if result.outcome is :agrees and word.wording.merit is not none {
      word.wording.direction is not none
        and (if result.facts.start is some(start) and result.facts.end is some(end) {
          (end.written >= start.written or word.wording.direction != some(:rise))
            and (end.written <= start.written or word.wording.direction != some(:fall))
        })
    }
  }

  // Nor does it add up if its direction went unread: a word that has an opposite was given no
  // direction, or there's no word at all for a move that has no sign.
  claim if result.outcome is :agrees {
    (every word in statement.words {
      word.wording.opposite == "" or word.wording.direction is not none
    }) and (not statement.words.is_empty() or not has_only_unsigned_moves(statement))
  }

  // Nor does it add up beside a skipped amount, which may be the start or the end that it lacks.
  claim if statement.skipped is not none { result.outcome is not :agrees }

  facts = fairest(readings_of(statement, zeros))
  verdict = judge(facts)

  prove every word in statement.words {
    if word.wording.direction is some(direction)
        and not statement.has_negative_costs
        and (sign_denies(direction, statement.change)
          or sign_denies(direction, statement.percent)) {
      not has_true_reading(statement, zeros)
        and not has_true_reading(Statement { ..statement, start: statement.bare_start }, zeros)
    }
  } by {
    wrong_sign_is_never_true(statement, zeros, word)
    wrong_sign_is_never_true(Statement { ..statement, start: statement.bare_start }, zeros, word)
  }

  is_excused = verdict is :conflict(_) and fits_with_bare_start(statement, zeros)
  Check { statement, facts, verdict, outcome: outcome_of(statement, facts, verdict, is_excused) }
}

spec fn has_true_reading(statement: Statement, zeros: Zeros) -> Bool {
  any facts: Facts {
    is_reading_of(statement, zeros, facts) and could_be_true(facts)
  }
}

// No rounding closes a gap of three times, since a figure is never out by more than half of itself.
spec fn dwarfs_its_revenue(statement: Statement) -> Bool {
  (none, some(end), some(change)) =
    (statement.start, statement.end, statement.change) else return false
  statement.is_about_revenue
    and not statement.is_by_size
    and (end.unit, end.sign) == (:money, :unsigned)
    and (end.hedge, change.hedge) == (:plain, :plain)
    and 0 < 3 * end.value < change.value
}

spec fn starts_in_millions_of_money(statement: Statement) -> Bool {
  statement.start is some(start)
    and start.unit == :money
    and start.scale is :million | :billion | :trillion
}

// As in "rose from $500 to $100k".
fn fits_with_bare_start(statement: Statement, zeros: Zeros) -> Bool {
  claim result
    == (may_be_bare(statement)
      and has_true_reading(Statement { ..statement, start: statement.bare_start }, zeros))

  if not may_be_bare(statement) { return false }
  readings = readings_of(Statement { ..statement, start: statement.bare_start }, zeros)
  judge(fairest(readings)) is not :conflict(_)
}

// Whether a start that was given the end's scale word may have been meant without it. Nobody sets
// $46 beside $41 million.
fn may_be_bare(statement: Statement) -> Bool {
  (some(bare), some(end)) = (statement.bare_start, statement.end) else return false
  statement.is_unsure_of_shared_scale() and bare.may_stand_beside(end)
}

// Whether the start and the end, as they're written, go some other way.
spec fn levels_deny(direction: Direction, statement: Statement) -> Bool {
  (some(start), some(end)) = (statement.start, statement.end) else return false
  match direction {
    :rise => as_written(end) < as_written(start)
    :fall => as_written(end) > as_written(start)
    :flat => not is_slight(as_written(start), as_written(end))
  }
}

spec fn as_written(figure: Figure) -> Int {
  if figure.sign == :minus { -figure.value } else { figure.value }
}

spec fn sign_denies(direction: Direction, move: Figure?) -> Bool {
  figure = move else return false
  figure.value > 0 and (direction, figure.sign) is (:rise, :minus) | (:fall, :plus)
}

proof fn wrong_sign_is_never_true(statement: Statement, zeros: Zeros, word: Word) {
  claim if statement.words.has(word)
      and word.wording.direction is some(direction)
      and not statement.has_negative_costs
      and (sign_denies(direction, statement.change) or sign_denies(direction, statement.percent)) {
    every facts: Facts {
      if is_reading_of(statement, zeros, facts) { not could_be_true(facts) }
    }
  }
}

spec fn has_only_unsigned_moves(statement: Statement) -> Bool {
  (statement.change is not none or statement.percent is not none)
    and statement.change?.sign is none | some(:unsigned)
    and statement.percent?.sign is none | some(:unsigned)
}

// The two warnings that aren't about arithmetic: an amount that moves by points, and a whole list
// that has fewer items than it announces, or more even without those that may be offsets.
spec fn has_wrong_wording(statement: Statement) -> Bool {
  if statement.percent is some(percent) and percent.unit == :points { return true }
  causes = statement.causes else return false
  count = causes.announced?.count else return false
  causes.is_complete
    and causes.items.size > 0
    and (causes.items.size < count
      or causes.items.count(cause => cause.effect == :with_move and cause.figure.sign == :unsigned)
        > count)
}

fn outcome_of(statement: Statement, facts: Facts, verdict: Verdict, is_excused: Bool) -> Outcome {
  claim if result is :agrees { verdict is :agrees }
  claim (result is :flagged(_))
    == ((verdict is :conflict(_) and not is_excused)
      or has_stray_points(statement)
      or is_miscounted(statement))

  if verdict is :conflict(stage) and not is_excused {
    return :flagged(diagnosis(statement, facts, stage))
  }

  if has_stray_points(statement) { return :flagged(:means_percent) }
  if is_miscounted(statement) { return :flagged(:count) }
  if verdict is :conflict(_) or seems_to_omit_scale_word(statement) { return :scale_unclear }
  if verdict is :too_rounded { return :doubt(:direction) }
  if looks_like_points(statement, facts) { return :doubt(:means_points) }
  has_move = facts.start is not none and facts.end is not none
  if statement.has_unchecked_word() and (has_move or has_cross_check(facts)) {
    return :word_unchecked
  }

  if has_cross_check(facts) and statement.skipped is none { :agrees } else { :unchecked }
}

// Percent and points are taken to be confused if the same number fits as the other one.
fn diagnosis(statement: Statement, facts: Facts, stage: Stage) -> Problem {
  may_mean_points = statement.is_about_rate() and statement.change is none
  may_mean_percent = statement.change?.unit is some(:points) and statement.percent is none
  swapped = Facts { ..facts, change: facts.percent, percent: facts.change }
  if (may_mean_points or may_mean_percent)
      and stages_passed(judge(swapped)) > max(Int(stage), Int(Stage.percent)) {
    return if may_mean_points { :means_points } else { :means_percent }
  }

  match stage {
    :direction => :direction
    :change => :change
    :percent => :percent
    :repeat => :repeat
    :causes => :causes
  }
}

// As in "Sales rose 12 points to $4.6m from $4.1m".
fn has_stray_points(statement: Statement) -> Bool { statement.percent?.unit is some(:points) }

// "Three items" may or may not count the ones that offset.
fn is_miscounted(statement: Statement) -> Bool {
  causes = statement.causes else return false
  announced = causes.announced else return false
  fewest =
    causes.items.count(cause => cause.effect == :with_move and cause.figure.sign == :unsigned)
  causes.is_complete
    and not causes.items.is_empty()
    and not (fewest <= announced.count <= causes.items.size)
}

// "Rose to $4.1 million from $4.6" is a rise as it stands, but far more likely lacks a word. A
// change that fits would show that it doesn't.
fn seems_to_omit_scale_word(statement: Statement) -> Bool {
  (some(start), some(end)) = (statement.start, statement.end) else return false
  (bare, scaled) = if start.scale == :unit { (start, end) } else { (end, start) }
  shared = bare.sharing_scale(scaled).value
  statement.direction() is not none
    and statement.change is none
    and statement.percent is none
    and bare.sign == scaled.sign
    and bare.value < scaled.value < shared
    and (shared <= 2 * scaled.value or not bare.may_stand_beside(scaled))
}

// "Rose 1% to 5% from 4%" could be from 4.48% to 4.52%, but it far more likely means one point.
fn looks_like_points(statement: Statement, facts: Facts) -> Bool {
  (some(start), some(end), some(percent)) =
    (facts.start, facts.end, facts.percent) else return false
  if not statement.is_about_rate() or not percent.range.has(end.written - start.written) {
    return false
  }

  relative = implied(Facts { start, end }, :percent) else return true
  not percent.range.has(relative.written)
}

// Whether the statement says anything twice, so that its agreeing means something.
fn has_cross_check(facts: Facts) -> Bool {
  figures =
    [facts.start, facts.end, facts.change, facts.percent].count(figure => figure is not none)
  figures >= 3
    or not facts.repeats.is_empty()
    or (facts.start is not none and facts.end is not none and not facts.directions.is_empty())
    or (not facts.causes.is_empty() and total_to_explain(facts) is not none)
}
