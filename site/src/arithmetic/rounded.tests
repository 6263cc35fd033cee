test "the same amount has the same value at every scale" {
  expect value_of(46, 1, :million) == some(4_600_000 * one)
  expect value_of(4600, 0, :thousand) == some(4_600_000 * one)
  expect value_of(46, 4, :billion) == some(4_600_000 * one)
  expect value_of(46, 7, :trillion) == some(4_600_000 * one)
  expect value_of(150, 0, :hundredth) == value_of(15, 1, :unit)
}

test "a figure too fine to hold exactly is refused" {
  expect value_of(1, 5, :unit) == some(10)
  expect value_of(1, 6, :unit) is none
}

test "a figure stands for half a step on each side" {
  expect Rounded(460, 10).range == Range { low: 455, high: 465 }
  expect Rounded(460, 10).negated().range == Range { low: -465, high: -455 }
}

test "an offset widens a sum's range as much as any other part" {
  total = sum_of([Rounded(300, 100), Rounded(50, 10).negated()])
  expect total == Rounded { written: 250, range: Range { low: 195, high: 305 } }
}
