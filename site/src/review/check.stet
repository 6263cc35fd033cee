// Checks a statement, and names what's wrong with it.
import ../arithmetic/facts { Facts }
import ../arithmetic/room { implied }
import ../arithmetic/verdict { Stage, Verdict, judge }
import ../reading/figure { Zeros }
import ../reading/passages { statements_in }
import ../reading/statement { Statement }
import ./readings { fairest, readings_of, stages_passed, total_to_explain }

pub type Problem = direction | change | percent | causes | means_points | means_percent | count

// A statement that's in `doubt` could be true, but only by a stretch of its rounding. One has its
// `word_unchecked` if its figures agree, but there's no telling whether they got better or worse.
pub type Outcome = flagged(Problem) | doubt(Problem) | agrees | word_unchecked | unchecked

pub data Check { statement: Statement, facts: Facts, verdict: Verdict, outcome: Outcome }

pub fn checks_in(passage: Str, zeros: Zeros) -> List<Check> {
  statements_in(passage).map(statement => check_of(statement, zeros))
}

fn check_of(statement: Statement, zeros: Zeros) -> Check {
  // A statement only adds up if each of its words for better or worse has been given a direction,
  // and its figures as written don't go the other way.
  claim every word in statement.words {
    if result.outcome is :agrees and word.wording.merit is not none {
      word.wording.direction is not none
        and (if result.facts.start is some(start) and result.facts.end is some(end) {
          (end.written >= start.written or word.wording.direction != some(:rise))
            and (end.written <= start.written or word.wording.direction != some(:fall))
        })
    }
  }

  facts = fairest(readings_of(statement, zeros))
  verdict = judge(facts)
  Check { statement, facts, verdict, outcome: outcome_of(statement, facts, verdict) }
}

fn outcome_of(statement: Statement, facts: Facts, verdict: Verdict) -> Outcome {
  claim if result is :agrees { verdict is :agrees }
  claim (result is :flagged(_))
    == (verdict is :conflict(_) or has_stray_points(statement) or is_miscounted(statement))

  if verdict is :conflict(stage) { return :flagged(diagnosis(statement, facts, stage)) }
  if has_stray_points(statement) { return :flagged(:means_percent) }
  if is_miscounted(statement) { return :flagged(:count) }
  if verdict is :too_rounded { return :doubt(:direction) }
  if looks_like_points(statement, facts) { return :doubt(:means_points) }
  has_move = facts.start is not none and facts.end is not none
  if statement.has_unchecked_word() and (has_move or has_cross_check(facts)) {
    return :word_unchecked
  }

  if has_cross_check(facts) { :agrees } else { :unchecked }
}

// Percent and points are taken to be confused if the same number fits as the other one.
fn diagnosis(statement: Statement, facts: Facts, stage: Stage) -> Problem {
  may_mean_points = statement.is_about_rate() and statement.change is none
  may_mean_percent = statement.change?.unit is some(:points) and statement.percent is none
  swapped = Facts { ..facts, change: facts.percent, percent: facts.change }
  if (may_mean_points or may_mean_percent)
      and stages_passed(judge(swapped)) > max(Int(stage), Int(Stage.percent)) {
    return if may_mean_points { :means_points } else { :means_percent }
  }

  match stage {
    :direction => :direction
    :change => :change
    :percent => :percent
    :causes => :causes
  }
}

// As in "Sales rose 12 points to $4.6m from $4.1m".
fn has_stray_points(statement: Statement) -> Bool { statement.percent?.unit is some(:points) }

// "Three items" may or may not count the ones that offset.
fn is_miscounted(statement: Statement) -> Bool {
  causes = statement.causes else return false
  announced = causes.announced else return false
  fewest =
    causes.items.count(cause => cause.effect == :with_move and cause.figure.sign == :unsigned)
  causes.is_complete
    and not causes.items.is_empty()
    and not (fewest <= announced.count <= causes.items.size)
}

// "Rose 1% to 5% from 4%" could be from 4.48% to 4.52%, but it far more likely means one point.
fn looks_like_points(statement: Statement, facts: Facts) -> Bool {
  (some(start), some(end), some(percent)) =
    (facts.start, facts.end, facts.percent) else return false
  if not statement.is_about_rate() or not percent.range.has(end.written - start.written) {
    return false
  }

  relative = implied(Facts { start, end }, :percent) else return true
  not percent.range.has(relative.written)
}

// Whether the statement says anything twice, so that its agreeing means something.
fn has_cross_check(facts: Facts) -> Bool {
  figures =
    [facts.start, facts.end, facts.change, facts.percent].count(figure => figure is not none)
  figures >= 3
    or (facts.start is not none and facts.end is not none and not facts.directions.is_empty())
    or (not facts.causes.is_empty() and total_to_explain(facts) is not none)
}
