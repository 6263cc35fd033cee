// "Flat" and "unchanged", which allow a move that rounds to nothing.
import ./better_or_worse { outcomes }
import ./check { Outcome, checks_in }
import ./explanation { explanation }
import ./fixes { fixes_for }

test "flat allows half a percent, or a move that the end's figure is too coarse to show" {
  bridge = "Gross margin was flat at 10%, due to 30 bps from price, offset by 10 bps from mix."
  (text, outcome) = each(
    ("Revenue was flat at $462.3 million compared with $461.9 million.", Outcome.agrees),
    ("Revenue was flat at $201.0m versus $200.0m.", Outcome.agrees),
    ("Revenue was flat at $201.1m versus $200.0m.", Outcome.doubt(:direction)),
    ("Revenue was flat at $201.2m versus $200.0m.", Outcome.flagged(:direction)),
    ("Revenue was flat at $4.6m versus $4.5m.", Outcome.doubt(:direction)),
    ("Revenue was flat at $5m versus $4.6m.", Outcome.doubt(:direction)),
    ("Revenue was flat at $4.60m versus $4.5m.", Outcome.flagged(:direction)),
    ("Gross margin was flat at 40.4% versus 40.0%.", Outcome.flagged(:direction)),
    ("Income was unchanged at $(462.3)m versus $(461.9)m.", Outcome.agrees),
    (bridge, Outcome.agrees),
    (bridge.replace("30 bps", "300 bps"), Outcome.flagged(:causes)),
    ("Revenue was broadly flat at $4.6m versus $4.1m.", Outcome.unchecked),
  )
  expect outcomes(text) == [outcome]
}

test "a hedge on the end doesn't make any move flat" {
  expect outcomes("Sales were flat at over $4m, due to $0.2m from price.") == [:agrees]
  expect outcomes("Sales were flat at over $4m versus $9m.") == [:doubt(:direction)]
  expect outcomes("Sales were flat at under $9m, due to $5m from price.") == [:flagged(:causes)]
}

test "causes that aren't flat are held to a total of nothing" {
  text = "Gross margin was flat at 10%, due to 300 bps from price, offset by 10 bps from mix."
  expect explanation(checks_in(text, :exact)[0], text)
    == "The causes come to 290 bps, against a total of 0 bps. Rounding can’t close a gap of 290 bps."
  expect fixes_for(text, 0, :exact).any(fix => fix.proposal.offered == "10 bps")
}
