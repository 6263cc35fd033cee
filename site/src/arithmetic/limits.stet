// Decides whether two unknowns, x and y, can meet some straight-line limits all at once.
//
// Checking a sentence's figures a pair at a time isn't enough. Its amount might only fit if the
// start was rounded up, and its percentage only if the start was rounded down.

// Says that `x_times * x + y_times * y + plus` is at least zero, or above zero if it's strict.
pub data Limit { x_times: i128 = 0, y_times: i128 = 0, plus: i128 = 0, is_strict: Bool = false }

// The two fractions x / per and y / per, so that the claims cover values of any precision.
pub spec data Point { x: Int, y: Int, per: Int }

pub spec fn slack(limit: Limit, point: Point) -> Int {
  limit.x_times * point.x + limit.y_times * point.y + limit.plus * point.per
}

pub spec fn meets(point: Point, limit: Limit) -> Bool {
  if limit.is_strict { slack(limit, point) > 0 } else { slack(limit, point) >= 0 }
}

pub spec fn meets_all(point: Point, limits: [Limit]) -> Bool {
  point.per > 0 and every limit in limits { meets(point, limit) }
}

// This is Fourier-Motzkin elimination. With both unknowns gone, each limit is plainly true or
// false.
pub fn can_meet(limits: [Limit]) -> Bool {
  claim every point: Point {
    if meets_all(point, limits) { result }
  }

  on_x = without_y(limits)
  on_nothing = without_y(on_x)

  on_nothing.all(limit => if limit.is_strict { limit.plus > 0 } else { limit.plus >= 0 })
}

spec fn shifted(point: Point) -> Point { Point { x: 0, y: point.x, per: point.per } }

// The limits that these put on x alone. They have x in y's place, ready to be eliminated next.
fn without_y(limits: [Limit]) -> List<Limit> {
  claim every point: Point {
    if meets_all(point, limits) { meets_all(shifted(point), result) }
  }

  var found = List<Limit>()
  for floor in limits {
    invariant every point: Point {
      if meets_all(point, limits) { meets_all(shifted(point), found) }
    }

    if floor.y_times == 0 {
      found.push(Limit { ..floor, x_times: 0, y_times: floor.x_times })
    }

    for ceiling in limits {
      if floor.y_times > 0 and ceiling.y_times < 0 { found.push(cancel_y(floor, ceiling)) }
    }
  }

  found
}

// Adds a floor and a ceiling on y, in the proportion that makes y drop out.
fn cancel_y(floor: Limit, ceiling: Limit) -> Limit {
  proved require floor.y_times > 0 and ceiling.y_times < 0
  claim every point: Point {
    if meets(point, floor) and meets(point, ceiling) { meets(shifted(point), result) }
  } by {
    prove slack(result, shifted(point))
      == floor.y_times * slack(ceiling, point) - ceiling.y_times * slack(floor, point)
  }

  Limit {
    y_times: floor.y_times * ceiling.x_times - ceiling.y_times * floor.x_times,
    plus: floor.y_times * ceiling.plus - ceiling.y_times * floor.plus,
    is_strict: floor.is_strict or ceiling.is_strict,
  }
}
