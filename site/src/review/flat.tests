// "Flat" and "unchanged", which allow a move that rounds to nothing.
import ./check { Outcome, checks_in }
import ./explanation { explanation }
import ./fixes { fixes_for }
import ./helpers { first_fix, passage_outcomes, pick }

test "flat allows half a percent, or a move that the end's figure is too coarse to show" {
  bridge = "Gross margin was flat at 10%, due to 30 bps from price, offset by 10 bps from mix."
  (text, outcome) = each(
    ("Revenue was flat at $462.3 million compared with $461.9 million.", Outcome.agrees),
    ("Revenue was flat at $201.0m versus $200.0m.", Outcome.agrees),
    ("Revenue was flat at $201.1m versus $200.0m.", Outcome.doubt(:direction)),
    ("Revenue was flat at $201.2m versus $200.0m.", Outcome.flagged(:direction)),
    ("Revenue was flat at $4.6m versus $4.5m.", Outcome.doubt(:direction)),
    ("Revenue was flat at $5m versus $4.6m.", Outcome.doubt(:direction)),
    ("Revenue was flat at $4.60m versus $4.5m.", Outcome.flagged(:direction)),
    ("Gross margin was flat at 40.4% versus 40.0%.", Outcome.flagged(:direction)),
    ("Income was unchanged at $(462.3)m versus $(461.9)m.", Outcome.agrees),
    (bridge, Outcome.agrees),
    (bridge.replace("30 bps", "300 bps"), Outcome.flagged(:causes)),
    ("Revenue was broadly flat at $4.6m versus $4.1m.", Outcome.unchecked),
  )
  expect passage_outcomes(text) == [outcome]
}

test "a hedge on the end doesn't make any move flat" {
  expect passage_outcomes("Sales were flat at over $4m, due to $0.2m from price.") == [:agrees]
  expect passage_outcomes("Sales were flat at over $4m versus $9m.") == [:doubt(:direction)]
  expect passage_outcomes("Sales were flat at under $9m, due to $5m from price.")
    == [:flagged(:causes)]
}

test "causes that aren't flat are held to a total of nothing" {
  text = "Gross margin was flat at 10%, due to 300 bps from price, offset by 10 bps from mix."
  expect explanation(checks_in(text, :exact)[0], text)
    == "The causes come to 290 bps, against a total of 0 bps. Rounding can’t close a gap of 290 bps."
  expect fixes_for(text, 0, :exact).any(fix => fix.proposal.offered == "10 bps")
}

test "beside up or down, both words have to be true" {
  (text, outcome) = each(
    ("Revenue was flat at $4.6m versus $4.1m, up 12%.", Outcome.flagged(:direction)),
    ("Revenue was flat at $462.3m versus $461.9m, up 0.1%.", Outcome.agrees),
    ("Revenue was flat at $462.3m versus $461.9m, down 0.1%.", Outcome.flagged(:direction)),
    ("Revenue was flat at $4.6m, up 12%.", Outcome.flagged(:percent)),
    ("Revenue was flat at $4.6m, up 1%.", Outcome.unchecked),
    ("Revenue rose to $4.6m from $4.1m last year, flat year on year.", Outcome.flagged(:direction)),
  )
  expect passage_outcomes(text) == [outcome]
  expect first_fix("Revenue was flat at $4.6m, down 12%.")
    == some("Revenue was down at $4.6m, down 12%.")
}

// W is "up" or "down", and V a verb.
const flat_moves = """
  was flat at E versus S, W C|was flat at E, W C from S|was unchanged, W C to E from S|
  was flat at E (W C from S)|V C to E from S, flat|was flat at E, W from S
  """

type Gap = Int where 1 <= it <= 99

test "a move that's called flat adds up just when it's slight and its other word is right" (
  template: u8,
  gap: Gap,
  is_rise: Bool,
  says_up: Bool,
) {
  end = if is_rise { 10_000 + gap } else { 10_000 - gap }
  move = pick(flat_moves, template)
    .replace("W", if says_up { "up" } else { "down" })
    .replace("V", if says_up { "rose" } else { "fell" })
    .replace("S", "$10000.0")
    .replace("E", "${end}.0")
    .replace("C", "${gap}.0")
  expected: Outcome = if says_up == is_rise and gap <= 50 { :agrees } else { :flagged(:direction) }
  expect (move, passage_outcomes("Sales {move}.")) == (move, [expected])
}

test "flat against something else isn't held to the move" {
  text = each(
    "Sales rose 12% to $4.6m from $4.1m, flat sequentially.",
    "Sales rose 12% to $4.6m from $4.1m, unchanged from last quarter.",
    "Sales rose 12% to $4.6m from $4.1m (flat organically).",
    "Sales rose 12% to $4.6m from $4.1m, flat excluding acquisitions.",
    "Sales improved 12% to $4.6m from $4.1m, flat compared with Q2.",
    "Sales were flat sequentially at $4.6m, up 12% from $4.1m.",
    "Sales were $4.6m, flat versus Q2, up 12% from $4.1m.",
    "Compared with Q2, sales were flat at $4.6m, up 12% from $4.1m.",
    "Sales were flat at $4.6m, up 12% from $4.1m last year.",
    "Sales were flat at $4.6m, up 12% from $4.1m, excluding FX.",
  )
  expect passage_outcomes(text).has(:agrees)
    and passage_outcomes(text).all(outcome => outcome is not :flagged(_))
}

test "a change that's too large to be flat is offered as zero, in its own scale" {
  expect fixes_for("Sales were flat at $4.6m, up $2.0m.", 0, :exact)
      .map(fix => fix.proposal.offered)
    == ["up", "$0.0m"]
}

test "flat is mended together with a word that's wrong too" {
  expect first_fix("Sales were flat at $0.1m versus $0.3m, up 200.1%.")
    == some("Sales were down at $0.1m versus $0.3m, down 200.1%.")
}
