const x_at_least_1 = Limit { x_times: 1, plus: -1 }
const y_at_least_1 = Limit { y_times: 1, plus: -1 }

fn sum_at_most(most: i128) -> Limit { Limit { x_times: -1, y_times: -1, plus: most } }

expect can_meet([])

test "limits that any two can meet may still be too much for all three" {
  expect can_meet([x_at_least_1, sum_at_most(1)])
  expect can_meet([y_at_least_1, sum_at_most(1)])
  expect not can_meet([x_at_least_1, y_at_least_1, sum_at_most(1)])
}

test "a single point is enough, unless a strict limit leaves it out" {
  expect can_meet([x_at_least_1, y_at_least_1, sum_at_most(2)])
  expect not can_meet([x_at_least_1, y_at_least_1, Limit { ..sum_at_most(2), is_strict: true }])
}

test "the unknowns needn't be whole" {
  expect can_meet([Limit { x_times: 3, plus: -1 }, Limit { x_times: -3, plus: 2 }])
}
