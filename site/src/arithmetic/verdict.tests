import ./facts { Repeat }
import ./rounded { Rounded, one }

// A figure with one decimal, so tenths(46) is 4.6.
fn tenths(digits: Int) -> Rounded { Rounded(one / 10 * digits, one / 10) }

fn whole(digits: Int) -> Rounded { Rounded(one * digits, one) }

fn revenue() -> Facts {
  Facts { directions: [:rise], start: tenths(41), end: tenths(46) }
}

test "from 4.1 to 4.6 is anything from 9.6% to 14.8%" (percent: u8) {
  expected: Verdict = if 10 <= percent <= 15 { :agrees } else { :conflict(:percent) }
  expect judge(Facts { ..revenue(), percent: whole(percent) }) == expected
}

test "figures that fit in pairs are flagged if they can't all be true" {
  expect judge(Facts { ..revenue(), change: tenths(4) }) == :agrees
  expect judge(Facts { ..revenue(), percent: whole(14) }) == :agrees
  expect judge(Facts { ..revenue(), change: tenths(4), percent: whole(14) }) == :conflict(:percent)
}

test "a repeat has to fit all the other figures at once" {
  (change, percent) =
    (Repeat { is_percent: false, value: tenths(4) }, Repeat { is_percent: true, value: whole(14) })
  expect judge(Facts { ..revenue(), change: tenths(5), repeats: [change] }) == :agrees
  expect judge(Facts { ..revenue(), percent: whole(13), repeats: [percent] }) == :agrees
  expect judge(Facts { change: tenths(6), repeats: [change] }) == :conflict(:repeat)
  expect judge(Facts { percent: whole(12), repeats: [percent] }) == :conflict(:repeat)

  both = Facts { ..revenue(), change: tenths(5), percent: whole(13), repeats: [percent, change] }
  expect judge(both) == :conflict(:repeat) and repeats_passed(both) == 1
}

test "rose is neither accepted nor flagged for a fall that may only be rounding" {
  expect judge(Facts { ..revenue(), start: tenths(47) }) == :conflict(:direction)
  expect judge(Facts { ..revenue(), start: whole(5) }) == :too_rounded
  expect judge(Facts { ..revenue(), start: tenths(46) }) == :agrees
}

test "two words that disagree are flagged" {
  expect judge(Facts { ..revenue(), directions: [:rise, :fall] }) == :conflict(:direction)
}

test "causes reach their total if their rounding could make up the gap" {
  facts = Facts { directions: [:rise], change: tenths(5) }
  expect judge(Facts { ..facts, causes: [tenths(2), tenths(2)] }) == :agrees
  expect judge(Facts { ..facts, causes: [tenths(2), tenths(1)] }) == :conflict(:causes)
  expect judge(Facts { ..facts, causes: [tenths(7), tenths(-2)] }) == :agrees
  expect judge(Facts { ..facts, causes: [tenths(7), tenths(2)] }) == :conflict(:causes)
}

type Small = Int where -12 <= it <= 12
type Percent = Int where -300 <= it <= 300

// The model tries every start and end in halves. Every corner of the region that the three amounts
// allow is among them, and so are the smallest and largest percentages.
test "matches a search of the unrounded values" (
  start: Small,
  end: Small,
  slip: Small,
  percent: Percent,
) {
  if start == 0 { return }
  change = end - start + slip / 4
  var percents = List<F64>()
  for from in 2 * start - 1..=2 * start + 1 {
    for to in 2 * end - 1..=2 * end + 1 {
      if (to - from - 2 * change).abs() <= 1 {
        percents.push(F64(100 * (to - from)) / F64(from.abs()))
      }
    }
  }

  is_reached =
    percents.any(p => p >= F64(percent) - 0.5) and percents.any(p => p <= F64(percent) + 0.5)
  expected: Verdict = if percents.is_empty() {
    :conflict(:change)
  } else if is_reached {
    :agrees
  } else {
    :conflict(:percent)
  }

  facts = Facts {
    start: whole(start),
    end: whole(end),
    change: whole(change),
    percent: whole(percent),
  }

  expect judge(facts) == expected
}

test "a start that's written as zero may have been small enough for any large percentage" {
  facts = Facts { start: whole(0), end: whole(2) }
  expect judge(Facts { ..facts, percent: whole(9000) }) == :agrees
  expect judge(Facts { ..facts, percent: whole(100) }) == :conflict(:percent)
}

type Level = Int where -700 <= it <= 700

// The start is in tenths and the end is whole. The model tries every pair of values in twentieths,
// which takes in the ends of both ranges, and so the pair that comes nearest to being flat.
test "flat matches a search of the unrounded values" (end: Level, gap: i8) {
  start = 10 * end + gap / 2
  var could_be_flat = false
  for from in 2 * start - 1..=2 * start + 1 {
    for to in 20 * end - 10..=20 * end + 10 {
      rounds_alike = (from - 20 * end).abs() <= 10
      if rounds_alike or F64((to - from).abs()) <= F64(from.abs()) / 200.0 { could_be_flat = true }
    }
  }

  expected: Verdict = if not could_be_flat {
    :conflict(:direction)
  } else if F64((10 * end - start).abs()) > F64(start.abs()) / 200.0 {
    :too_rounded
  } else {
    :agrees
  }

  expect judge(Facts { directions: [:flat], start: tenths(start), end: whole(end) }) == expected
}
