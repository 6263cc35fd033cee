// Decides whether one amount could be some percentage of another, going by their sizes.
import ./facts { is_in }
import ./rounded { Range, hundred_percent }
import ./sameness { range_around }

part proofs/ratio

// Two amounts before they were rounded. Each is a fraction over `per`.
pub spec data Unrounded { part: Int, base: Int, per: Int }

pub spec fn gives_percent(amounts: Unrounded, percent: Range) -> Bool {
  amounts.per > 0
    and amounts.base != 0
    and is_in(hundred_percent * amounts.part.abs(), amounts.base.abs(), percent)
}

pub spec fn is_ratio_in(amounts: Unrounded, part: Range, base: Range, percent: Range) -> Bool {
  gives_percent(amounts, percent)
    and is_in(amounts.part, amounts.per, part)
    and is_in(amounts.base, amounts.per, base)
}

pub spec fn is_ratio_among(
  amounts: Unrounded,
  parts: [Range],
  bases: [Range],
  percent: Range,
) -> Bool {
  gives_percent(amounts, percent)
    and (any part in parts { is_in(amounts.part, amounts.per, part) })
    and any base in bases { is_in(amounts.base, amounts.per, base) }
}

pub fn could_any_be_ratio(parts: [Range], bases: [Range], percent: Range) -> Bool {
  require not bases.is_empty() and not bases.any(base => base.has(0))
  claim every amounts: Unrounded {
    if is_ratio_among(amounts, parts, bases, percent) { result }
  }

  claim if result {
    any amounts: Unrounded { is_ratio_among(amounts, parts, bases, percent) }
  }

  // There may be many of each, so a part is first tried against a range that takes in every base.
  reach = range_around(bases)
  parts.any(
    part => (reach.has(0) or could_be_ratio(part, reach, percent))
      and bases.any(base => could_be_ratio(part, base, percent))
  )
}

pub fn could_be_ratio(part: Range, base: Range, percent: Range) -> Bool {
  require not base.has(0)
  claim every amounts: Unrounded {
    if is_ratio_in(amounts, part, base, percent) { result }
  } by {
    if is_ratio_in(amounts, part, base, percent) {
      ratio_is_within_ends(amounts, part, base, percent)
    }
  }

  claim if result {
    any amounts: Unrounded { is_ratio_in(amounts, part, base, percent) }
  }

  (top, bottom) = (sizes_in(part), sizes_in(base))
  if hundred_percent * top.high < percent.low * bottom.low { return false }
  if hundred_percent * top.low > percent.high * bottom.high { return false }
  proof ends_give_a_ratio(part, base, percent)
  true
}

pub fn sizes_in(range: Range) -> Range {
  Range { low: max(0, max(range.low, -range.high)), high: max(range.high, -range.low) }
}
