import ./rounded { one }
import ./verdict { judge }

fn whole(digits: Int) -> Rounded { Rounded(one * digits, one) }

test "41 to 46 is 12.2% as written, and from 4/41.5 to 6/40.5 before rounding" {
  expect implied(Facts { start: whole(41), end: whole(46) }, :percent)
    == some(Rounded { written: 12_195_121, range: Range { low: 9_638_554, high: 14_814_814 } })
}

test "a start is worked back from the end" {
  expect implied(Facts { end: whole(90), percent: whole(-10) }, :start)?.written == some(100 * one)
  expect room_for(Facts { end: whole(3), change: whole(3) }, :start)
    == some(Range { low: -one, high: one })
}

test "from zero, the percentage is the least that would do" {
  expect implied(Facts { start: whole(0), end: whole(5) }, :percent)
    == some(Rounded { written: 800 * one, range: Range { low: 800 * one, high: max_percent } })
}

test "a move of more than a percentage leaves the end no limit on that side" {
  over_half = Rounded { written: 50 * one, range: Range { low: 50 * one, high: max_percent } }
  start = Rounded(10 * one, 0)
  risen = room_for(Facts { start, percent: over_half }, :end)
  fallen = room_for(Facts { start, percent: over_half.negated() }, :end)
  expect risen is some(range) and range.low == 15 * one and range.high > max_amount
  expect fallen is some(range) and range.high == 5 * one and range.low < -max_amount
}

test "causes stand in for their total" {
  expect implied(Facts { start: whole(10), causes: [whole(3), whole(-1)] }, :end)?.written
    == some(12 * one)
}

test "there's no answer from too few figures, or from figures that disagree" {
  expect room_for(Facts { end: whole(46) }, :start) is none
  expect room_for(Facts { change: whole(5), percent: whole(0) }, :start) is none
  expect room_for(Facts { start: whole(41), end: whole(46), change: whole(9) }, :percent) is none
}

test "a percentage is flagged just when it misses its room" (start: i8, end: i8, slip: i8) {
  if start == 0 { return }
  facts = Facts { start: whole(start), end: whole(end) }
  room = room_for(facts, :percent) else panic("a start and an end give a percentage")
  percent = whole(Int(room.middle() / one) + slip / 8)
  overlaps = percent.range.low <= room.high and room.low <= percent.range.high
  expect (judge(Facts { ..facts, percent }) == :agrees) == overlaps
}

test "flat is no change as written, with room for half a percent or for the end's rounding" {
  expect implied(Facts { directions: [:flat], end: whole(10) }, :change)
    == some(Rounded { written: 0, range: Range { low: -one, high: one } })
  expect implied(Facts { directions: [:flat], start: Rounded(1000 * one, 0) }, :end)
    == some(Rounded { written: 1000 * one, range: Range { low: 995 * one, high: 1005 * one } })
}
