// Proves that two products decide a ratio, by looking only at the ends of the ranges of sizes.
part of ratio

proof fn ratio_is_within_ends(amounts: Unrounded, part: Range, base: Range, percent: Range) {
  require is_ratio_in(amounts, part, base, percent)

  spec top = sizes_in(part)
  spec bottom = sizes_in(base)
  claim hundred_percent * top.high >= percent.low * bottom.low
  claim hundred_percent * top.low <= percent.high * bottom.high

  (above, below, per) = (amounts.part.abs(), amounts.base.abs(), amounts.per)
  prove is_in(above, per, top)
  prove is_in(below, per, bottom)
  prove hundred_percent * top.high * per >= percent.low * bottom.low * per
  prove percent.high >= 0
  prove hundred_percent * top.low * per <= percent.high * bottom.high * per
}

// The sizes that give the smallest percentage that's allowed.
spec fn least_sizes(top: Range, bottom: Range, percent: Range) -> Unrounded {
  if hundred_percent * top.low >= percent.low * bottom.high {
    Unrounded { part: top.low, base: bottom.high, per: 1 }
  } else if hundred_percent * top.high >= percent.low * bottom.high {
    Unrounded {
      part: percent.low * bottom.high,
      base: hundred_percent * bottom.high,
      per: hundred_percent,
    }
  } else {
    Unrounded { part: percent.low * top.high, base: hundred_percent * top.high, per: percent.low }
  }
}

proof fn least_sizes_fit(top: Range, bottom: Range, percent: Range) {
  require top.low >= 0 and bottom.low > 0
  require hundred_percent * top.high >= percent.low * bottom.low
  require hundred_percent * top.low <= percent.high * bottom.high
  claim is_ratio_in(least_sizes(top, bottom, percent), top, bottom, percent)
}

// Gives a size the sign of whichever end of the range is further from zero.
spec fn signed_for(range: Range, size: Int) -> Int {
  if range.high >= -range.low { size } else { -size }
}

proof fn sign_fits(range: Range, size: Int, per: Int) {
  require per > 0 and is_in(size, per, sizes_in(range))
  claim size >= 0 and is_in(signed_for(range, size), per, range)
}

proof fn ends_give_a_ratio(part: Range, base: Range, percent: Range) {
  require not base.has(0)
  require hundred_percent * sizes_in(part).high >= percent.low * sizes_in(base).low
  require hundred_percent * sizes_in(part).low <= percent.high * sizes_in(base).high
  claim any amounts: Unrounded { is_ratio_in(amounts, part, base, percent) }

  sizes = least_sizes(sizes_in(part), sizes_in(base), percent)
  least_sizes_fit(sizes_in(part), sizes_in(base), percent)
  sign_fits(part, sizes.part, sizes.per)
  sign_fits(base, sizes.base, sizes.per)
  signed = Unrounded {
    ..sizes,
    part: signed_for(part, sizes.part),
    base: signed_for(base, sizes.base),
  }

  prove is_ratio_in(signed, part, base, percent)
}
