// The rules about what's flagged and what's accepted.
import ./agreement { could_agree }
import ./facts { Actual, Direction, Facts, is_true_of }

// Facts are taken on in this order, and a conflict is named for the first that doesn't fit. The
// ones before it agree, so there's always some value for it that would.
pub type Stage = direction | change | percent | causes

// A statement is `too_rounded` if its figures go against its word as they're written, but might not
// have before rounding, as in "rose to $4.6 million from $5 million".
pub type Verdict = conflict(Stage) | too_rounded | agrees

pub fn judge(facts: Facts) -> Verdict {
  // Figures that could agree before rounding are never flagged.
  claim every actual: Actual {
    if is_true_of(facts, actual) { result is not :conflict(_) }
  }

  // "Rose" is never accepted for a fall, nor "fell" for a rise, whatever else is said.
  claim if result is :agrees and facts.start is some(start) and facts.end is some(end) {
    (end.written >= start.written or not facts.directions.has(:rise))
      and (end.written <= start.written or not facts.directions.has(:fall))
      and (end.written == start.written or not facts.directions.has(:flat))
  }

  // Where rounding can't excuse the word, it's the word that's flagged.
  claim if facts.start is some(start) and facts.end is some(end) {
    if (facts.directions.has(:rise) and end.range.high <= start.range.low)
        or (facts.directions.has(:fall) and end.range.low >= start.range.high) {
      result == :conflict(:direction)
    }
  }

  if not facts.directions.all(direction => is_possible(direction, facts)) {
    return :conflict(:direction)
  }

  if not could_agree(facts) { return :conflict(first_misfit(facts)) }
  if facts.directions.all(direction => is_as_written(direction, facts)) {
    :agrees
  } else {
    :too_rounded
  }
}

fn first_misfit(facts: Facts) -> Stage {
  if not could_agree(Facts { ..facts, percent: none, causes: [] }) { return :change }
  if not could_agree(Facts { ..facts, causes: [] }) { return :percent }
  :causes
}

fn is_possible(direction: Direction, facts: Facts) -> Bool {
  claim every actual: Actual {
    if is_true_of(facts, actual) and facts.directions.has(direction) { result }
  }

  if facts.directions.any(other => other != direction) { return false }
  (some(start), some(end)) = (facts.start, facts.end) else return true
  match direction {
    :rise => end.range.high > start.range.low
    :fall => end.range.low < start.range.high
    :flat => end.range.high >= start.range.low and end.range.low <= start.range.high
  }
}

// Two figures that are written alike can hide a small move either way.
pub fn is_as_written(direction: Direction, facts: Facts) -> Bool {
  (some(start), some(end)) = (facts.start, facts.end) else return true
  match direction {
    :rise => end.written >= start.written
    :fall => end.written <= start.written
    :flat => end.written == start.written
  }
}
