// Decides whether two unknowns, x and y, can meet some straight-line limits all at once.
//
// Checking a sentence's figures a pair at a time isn't enough. Its amount might only fit if the
// start was rounded up, and its percentage only if the start was rounded down.
part proofs/limits

// Says that `x_times * x + y_times * y + plus` is at least zero, or above zero if it's strict.
pub data Limit { x_times: i128 = 0, y_times: i128 = 0, plus: i128 = 0, is_strict: Bool = false }

// The two fractions x / per and y / per, so that the claims cover values of any precision.
pub spec data Point { x: Int, y: Int, per: Int }

pub spec fn slack(limit: Limit, point: Point) -> Int {
  limit.x_times * point.x + limit.y_times * point.y + limit.plus * point.per
}

pub spec fn meets(point: Point, limit: Limit) -> Bool {
  if limit.is_strict { slack(limit, point) > 0 } else { slack(limit, point) >= 0 }
}

pub spec fn meets_all(point: Point, limits: [Limit]) -> Bool {
  point.per > 0 and every limit in limits { meets(point, limit) }
}

pub spec fn is_solvable(limits: [Limit]) -> Bool {
  any point: Point { meets_all(point, limits) }
}

// This is Fourier-Motzkin elimination. With both unknowns gone, each limit is plainly true or
// false.
pub fn can_meet(limits: [Limit]) -> Bool {
  claim every point: Point {
    if meets_all(point, limits) { result }
  }

  // Limits that no point meets are caught.
  claim if result { is_solvable(limits) }

  on_x = without_y(limits)
  on_nothing = without_y(on_x)

  // Any point will do for limits that have no unknowns.
  prove if (every limit in on_nothing { is_enough(limit.plus, limit.is_strict) }) {
    meets_all(Point { x: 0, y: 0, per: 1 }, on_nothing)
  }

  on_nothing.all(limit => if limit.is_strict { limit.plus > 0 } else { limit.plus >= 0 })
}

spec fn shifted(point: Point) -> Point { Point { x: 0, y: point.x, per: point.per } }

// The limits that these put on x alone. They have x in y's place, ready to be eliminated next.
fn without_y(limits: [Limit]) -> List<Limit> {
  claim every point: Point {
    if meets_all(point, limits) { meets_all(shifted(point), result) }
  }

  claim if is_solvable(result) { is_solvable(limits) }

  var found = List<Limit>()
  for index, floor in limits {
    invariant every at: Point {
      if meets_all(at, found) {
        every done in limits[..index] { leaves_room(done, limits, at) }
      }
    }

    invariant every point: Point {
      if meets_all(point, limits) { meets_all(shifted(point), found) }
    }

    if floor.y_times == 0 {
      found.push(Limit { ..floor, x_times: 0, y_times: floor.x_times })
    }

    for paired, ceiling in limits {
      // What's been found leaves room between this floor and each ceiling so far.
      invariant every at: Point {
        if meets_all(at, found) { leaves_room(floor, limits[..paired], at) }
      }

      if floor.y_times > 0 and ceiling.y_times < 0 { found.push(cancel_y(floor, ceiling)) }
    }
  }

  prove every at: Point {
    if meets_all(at, found) { is_solvable(limits) }
  } by {
    gap_has_a_point(limits, at)
  }

  found
}

// Adds a floor and a ceiling on y, in the proportion that makes y drop out.
fn cancel_y(floor: Limit, ceiling: Limit) -> Limit {
  proved require floor.y_times > 0 and ceiling.y_times < 0
  claim every point: Point {
    if meets(point, floor) and meets(point, ceiling) { meets(shifted(point), result) }
  } by {
    prove slack(result, shifted(point))
      == floor.y_times * slack(ceiling, point) - ceiling.y_times * slack(floor, point)
  }

  claim every at: Point { meets(at, result) == is_under(floor, ceiling, at) }

  Limit {
    y_times: floor.y_times * ceiling.x_times - ceiling.y_times * floor.x_times,
    plus: floor.y_times * ceiling.plus - ceiling.y_times * floor.plus,
    is_strict: floor.is_strict or ceiling.is_strict,
  }
}
