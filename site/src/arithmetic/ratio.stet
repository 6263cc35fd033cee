// Decides whether one amount could be some percentage of another, going by their sizes.
import ./facts { is_in }
import ./rounded { Range, hundred_percent }

// Two amounts before they were rounded. Each is a fraction over `per`.
pub spec data Unrounded { part: Int, base: Int, per: Int }

pub spec fn gives_percent(amounts: Unrounded, percent: Range) -> Bool {
  amounts.per > 0
    and amounts.base != 0
    and is_in(hundred_percent * amounts.part.abs(), amounts.base.abs(), percent)
}

pub spec fn is_ratio_in(amounts: Unrounded, part: Range, base: Range, percent: Range) -> Bool {
  gives_percent(amounts, percent)
    and is_in(amounts.part, amounts.per, part)
    and is_in(amounts.base, amounts.per, base)
}

pub fn could_be_ratio(part: Range, base: Range, percent: Range) -> Bool {
  require not base.has(0)
  claim every amounts: Unrounded {
    if is_ratio_in(amounts, part, base, percent) { result }
  }

  claim if result {
    any amounts: Unrounded { is_ratio_in(amounts, part, base, percent) }
  }

  (top, bottom) = (sizes_in(part), sizes_in(base))
  hundred_percent * top.high >= percent.low * bottom.low
    and hundred_percent * top.low <= percent.high * bottom.high
}

pub fn sizes_in(range: Range) -> Range {
  Range { low: max(0, max(range.low, -range.high)), high: max(range.high, -range.low) }
}
