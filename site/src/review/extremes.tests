// The proofs only cover calls that return, so this looks for an overflow among the largest and
// smallest figures that are read.
import ./check { checks_in }
import ./explanation { explanation }
import ./fixes { fixes_for }
import ./helpers { pick }
import ./working { comparisons_of }
import ../reading/figure { Zeros }

const hedges = "||about|more than|less than"
const amounts = """
  $0|$0.00001|-$0.00001|$3|$0 trillion|$4.6m|$500 trillion|$1,000 trillion|-$1,000 trillion|
  $999,999,999,999,999.999
  """
const too_coarse = "0 trillion percent"
const percents = "0%|0.00001%|100%|-100%|99,999.99999%|100,000%|-100,000%|0.0m%|{too_coarse}"
const points = "0 points|0.001 bps|100 points|100,000 points|-100,000 points"

data Choice { hedge: u8, figure: u8 }

fn Choice.of(self, figures: Str) -> Text { "{pick(hedges, @hedge)} {pick(figures, @figure)}" }

test "the largest and smallest figures are checked, explained and mended" (
  choices: [Choice; 6],
  verb: u8,
  zeros: Zeros,
) {
  set_time_limit(120s)
  [a, b, c, d, e, f] = choices
  move = each(
    "{a.of(percents)} to {b.of(amounts)} from {c.of(amounts)}",
    "{a.of(amounts)}, or {b.of(percents)}, to {c.of(amounts)}, due to {d.of(amounts)} from price and {e.of(amounts)} from costs",
    "{a.of(percents)} to {b.of(amounts)} from {c.of(amounts)}, due to {e.of(points)} from price and {f.of(points)} from mix",
    "{a.of(points)} to {b.of(percents)} from {c.of(percents)}",
    "{a.of(amounts)} to {b.of(amounts)}",
  )
  text = "Sales {pick("rose|fell|changed|were flat, up", verb)} {move}."
  checks = checks_in(text, zeros)
  expect checks.size == 1 or text.contains(too_coarse)
  for position, check in checks {
    expect explanation(check, text) != ""
    for comparison in comparisons_of(check, text) {
      expect comparison.range_text(comparison.needs else comparison.stated) != ""
    }

    expect fixes_for(text, position, zeros)
      .all(fix => fix.proposal.replacement.applied_to(text) is not none)
  }
}

test "a zero whose range would overflow is left out" {
  expect checks_in("Sales rose {too_coarse} to $0 from more than $0.", :exact) is [check]
    and check.facts.percent is none
}
