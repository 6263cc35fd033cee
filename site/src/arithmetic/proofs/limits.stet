// Proves that eliminating y loses nothing. At any x that's left, there's a y between the highest
// floor and the lowest ceiling.
part of limits

// The fraction y / per. With a `per` of zero, it's beyond every other in the direction of its y.
spec data Height { y: Int, per: Int }

// The limit's slack when y is zero. `at` has its x in y's place, as `without_y` leaves it.
spec fn base(limit: Limit, at: Point) -> Int { limit.x_times * at.y + limit.plus * at.per }

spec fn room(limit: Limit, at: Point, height: Height) -> Int {
  limit.y_times * height.y + base(limit, at) * height.per
}

// The height at which the limit has no room to spare.
spec fn edge(limit: Limit, at: Point) -> Height {
  if limit.y_times > 0 {
    Height { y: -base(limit, at), per: limit.y_times }
  } else {
    Height { y: base(limit, at), per: -limit.y_times }
  }
}

type Side = floor | ceiling

spec fn is_on(side: Side, limit: Limit) -> Bool {
  if side == :floor { limit.y_times > 0 } else { limit.y_times < 0 }
}

spec fn endless(side: Side) -> Height {
  Height { y: if side == :floor { -1 } else { 1 }, per: 0 }
}

// The highest floor, or the lowest ceiling.
spec fn tightest(side: Side, limits: [Limit], at: Point) -> Limit? {
  claim if result is some(limit) { limits.has(limit) and is_on(side, limit) }
  claim if result is none {
    every limit in limits { not is_on(side, limit) }
  }

  first = try limits.first()
  rest = tightest(side, limits[1..], at)
  if not is_on(side, first) { return rest }
  if rest is some(other) and room(first, at, edge(other, at)) >= 0 { other } else { first }
}

spec fn bound(side: Side, limits: [Limit], at: Point) -> Height {
  if tightest(side, limits, at) is some(limit) { edge(limit, at) } else { endless(side) }
}

proof fn tighter_is_transitive(side: Side, loose: Limit, middle: Limit, tight: Limit, at: Point) {
  require is_on(side, loose) and is_on(side, middle) and is_on(side, tight)
  require room(loose, at, edge(middle, at)) >= 0 and room(tight, at, edge(middle, at)) < 0
  claim room(loose, at, edge(tight, at)) >= 0

  prove middle.y_times * room(loose, at, edge(tight, at))
    == tight.y_times * room(loose, at, edge(middle, at))
      - loose.y_times * room(tight, at, edge(middle, at))
}

proof fn bound_suits_its_side(side: Side, limits: [Limit], at: Point, limit: Limit) {
  require limits.has(limit) and is_on(side, limit)
  claim room(limit, at, bound(side, limits, at)) >= 0

  if limit != limits[0] {
    bound_suits_its_side(side, limits[1..], at, limit)
    if tightest(side, limits[1..], at) is some(other)
        and is_on(side, limits[0])
        and room(limits[0], at, edge(other, at)) < 0 {
      tighter_is_transitive(side, limit, other, limits[0], at)
    }
  }
}

spec fn is_enough(slack: Int, is_strict: Bool) -> Bool {
  if is_strict { slack > 0 } else { slack >= 0 }
}

// At this x, the limits without a y are met, and every floor is under every ceiling.
spec fn leaves_a_gap(limits: [Limit], at: Point) -> Bool {
  at.per > 0 and every limit in limits { leaves_room(limit, limits, at) }
}

spec fn leaves_room(limit: Limit, others: [Limit], at: Point) -> Bool {
  if limit.y_times == 0 { return is_enough(base(limit, at), limit.is_strict) }
  every ceiling in others {
    if limit.y_times > 0 and ceiling.y_times < 0 { is_under(limit, ceiling, at) }
  }
}

spec fn is_under(floor: Limit, ceiling: Limit, at: Point) -> Bool {
  is_enough(
    floor.y_times * base(ceiling, at) - ceiling.y_times * base(floor, at),
    floor.is_strict or ceiling.is_strict,
  )
}

// Adding two fractions' tops and bottoms gives one between them.
spec fn between(low: Height, high: Height, at: Point) -> Point {
  per = max(low.per + high.per, 1)
  Point { x: at.y * per, y: low.y + high.y, per: at.per * per }
}

spec fn with_y(limits: [Limit], at: Point) -> Point {
  between(bound(:floor, limits, at), bound(:ceiling, limits, at), at)
}

proof fn meets_between(limit: Limit, low: Height, high: Height, at: Point) {
  require low.per + high.per > 0
  require room(limit, at, low) >= 0 and room(limit, at, high) >= 0
  require is_enough(room(limit, at, low) + room(limit, at, high), limit.is_strict)
  claim meets(between(low, high, at), limit)
}

proof fn gap_suits(limits: [Limit], at: Point, limit: Limit) {
  require leaves_a_gap(limits, at) and limits.has(limit)
  claim meets(with_y(limits, at), limit)

  (low, high) = (bound(:floor, limits, at), bound(:ceiling, limits, at))
  if limit.y_times > 0 {
    // A floor is no higher than the highest floor, and is under the lowest ceiling.
    bound_suits_its_side(:floor, limits, at, limit)
    prove if tightest(:ceiling, limits, at) is some(ceiling) { is_under(limit, ceiling, at) }
    meets_between(limit, low, high, at)
  } else if limit.y_times < 0 {
    // A ceiling is no lower than the lowest ceiling, and is over the highest floor.
    bound_suits_its_side(:ceiling, limits, at, limit)
    prove if tightest(:floor, limits, at) is some(floor) { is_under(floor, limit, at) }
    meets_between(limit, low, high, at)
  }
}

proof fn gap_has_a_point(limits: [Limit], at: Point) {
  require leaves_a_gap(limits, at)
  claim is_solvable(limits)

  prove every limit in limits { meets(with_y(limits, at), limit) } by {
    gap_suits(limits, at, limit)
  }
}
