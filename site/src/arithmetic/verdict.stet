// The rules about what's flagged and what's accepted.
import ./agreement { could_agree }
import ./facts { Actual, Direction, Facts, could_be_true, is_slight, is_true_of }
import ./rounded { Rounded }

// Facts are taken on in this order, and a conflict is named for the first that doesn't fit. The
// ones before it agree, so there's always some value for it that would.
pub type Stage = direction | change | percent | repeat | causes

// A statement is `too_rounded` if its figures go against its word as they're written, but might not
// have before rounding, as in "rose to $4.6 million from $5 million".
pub type Verdict = conflict(Stage) | too_rounded | agrees

pub fn judge(facts: Facts) -> Verdict {
  // Figures that could agree before rounding are never flagged.
  claim every actual: Actual {
    if is_true_of(facts, actual) { result is not :conflict(_) }
  }

  // Figures that can't agree always are.
  claim if not could_be_true(facts) { result is :conflict(_) }

  // A conflict is blamed on the percentage, a repeat or the causes only if the facts before them
  // agree.
  claim if result == :conflict(:percent) {
    could_be_true(Facts { ..facts, percent: none, repeats: [], causes: [] })
  }

  claim if result == :conflict(:repeat) {
    could_be_true(Facts { ..facts, repeats: [], causes: [] })
  }

  claim if result == :conflict(:causes) { could_be_true(Facts { ..facts, causes: [] }) }

  // "Rose" is never accepted for a fall, nor "fell" for a rise, whatever else is said.
  claim if result is :agrees and facts.start is some(start) and facts.end is some(end) {
    (end.written >= start.written or not facts.directions.has(:rise))
      and (end.written <= start.written or not facts.directions.has(:fall))
      and (is_slight(start.written, end.written) or not facts.directions.has(:flat))
  }

  // Where rounding can't excuse the word, it's the word that's flagged.
  claim if facts.start is some(start) and facts.end is some(end) {
    if (facts.directions.has(:rise) and end.range.high <= start.range.low)
        or (facts.directions.has(:fall) and end.range.low >= start.range.high) {
      result == :conflict(:direction)
    }
  }

  // A change or a percentage that goes against its word is flagged, even with no start or end.
  claim every direction in facts.directions {
    if goes_against(direction, facts.change) or goes_against(direction, facts.percent) {
      result is :conflict(_)
    }
  }

  if not facts.directions.all(direction => is_possible(direction, facts)) {
    return :conflict(:direction)
  }

  if not could_agree(facts) { return :conflict(first_misfit(facts)) }
  if facts.directions.all(direction => is_as_written(direction, facts)) {
    :agrees
  } else {
    :too_rounded
  }
}

// Whether no value that the move could stand for goes this way.
pub spec fn goes_against(direction: Direction, move: Rounded?) -> Bool {
  range = move?.range else return false
  match direction {
    :rise => range.high <= 0
    :fall => range.low >= 0
    // Any move is flat from a start that's large enough.
    :flat => false
  }
}

fn first_misfit(facts: Facts) -> Stage {
  if not could_agree(Facts { ..facts, percent: none, repeats: [], causes: [] }) { return :change }
  if not could_agree(Facts { ..facts, repeats: [], causes: [] }) { return :percent }
  if not could_agree(Facts { ..facts, causes: [] }) { return :repeat }
  :causes
}

// How many of the repeats fit the figures before them, up to the first that doesn't.
pub fn repeats_passed(facts: Facts) -> Int {
  var so_far = Facts { ..facts, repeats: [], causes: [] }
  for index, repeat in facts.repeats {
    so_far.repeats.push(repeat)
    if not could_agree(so_far) { return index }
  }

  facts.repeats.size
}

fn is_possible(direction: Direction, facts: Facts) -> Bool {
  claim every actual: Actual {
    if is_true_of(facts, actual) and facts.directions.has(direction) { result }
  }

  if facts.directions.has(:rise) and facts.directions.has(:fall) { return false }
  (some(start), some(end)) = (facts.start, facts.end) else return true
  match direction {
    :rise => end.range.high > start.range.low
    :fall => end.range.low < start.range.high
    :flat => could_agree(Facts { directions: facts.directions, start, end })
  }
}

// Two figures that are written alike can hide a small move either way.
fn is_as_written(direction: Direction, facts: Facts) -> Bool {
  (some(start), some(end)) = (facts.start, facts.end) else return true
  match direction {
    :rise => end.written >= start.written
    :fall => end.written <= start.written
    :flat => 200 * (end.written - start.written).abs() <= start.written.abs()
  }
}
