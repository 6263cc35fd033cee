import ../reading/figure { Zeros }
import ./cards { cards_in }
import ./explanation { explanation }
import ./findings { Finding, findings_in }
import ./fixes { fixes_for }
import ./helpers { pick_untrimmed }
import ./tie_out { tie_out_of }
import ./tie_working { rows_of, tie_explanation }
import ./working { bridge_of, comparisons_of }

const links = """
  to|from|by|to|from|, or|, up|, down| rose| fell| was| flat at| improved|, an increase of| versus| of
  |, driven by|, due to three items:| and|, offset by|. Mix added|, comprising|:|;| to a loss of| about
  | more than| less than| (|)|. Café sales rose| while|, which rose| on| we cut debt to|,|. This was| -
  |, an improvement,|, a deterioration of|, but weakened| in|; net loss recovered to|. Costs rose to
  |. Sales were flat at|, flat|, which was a marked increase of|. Net loss attributable to| for| St.
  |. Costs associated with it fell to|. Revenue rose| at|. The increase was due to|. This decline in
  |. Growth in Asia reflects|. The higher sales came from|. The improvement from|, however,
  |. This represents an increase of|. The decrease of|. The| increase was due to|, or
  | of sales|. Sales were|. Gross margin was|. Gross profit was|, a margin of|; in Asia,|\n\n|\n-
  |. Tax as a percentage of sales was|. Q3:| on sales of| margin
  """
const figures = """
  $4.6m|$4.1 million|$0m|€3bn|12%|40.0%|0%|120%|2 points|150 bps|-$2m|(5)%|+3%|1,200|5 cents|$4.1|($2m)
  |$1,000 trillion|100,000%|$0.00001|$0.3m from price|9% higher|2026|last year|two points|costs
  |$0.05 per share|45% for peers|$(5.0)m|Louis|attributable
  """

test "any jumble of commentary can be marked, explained and searched for fixes" (
  steps: List<(u8, u8)>,
  zeros: Zeros,
) {
  text = "Sales rose "
    + steps
      .map(((link, figure)) => "{pick_untrimmed(links, link)} {pick_untrimmed(figures, figure)}")
      .join(" ")
  findings = findings_in(text, zeros)
  tie_out = tie_out_of(text, zeros)
  cards = cards_in(findings, tie_out)
  expect runs_of(text, cards, cards.map(card => card.status()), tie_out)
      .map(run => run.text)
      .join("")
    == text
  for card in cards {
    :tie(tie) = card else continue
    expect tie_explanation(tie, tie_out, text) != ""
    expect rows_of(tie, tie_out, text).map(row => row.amount) == tie.amounts(tie_out)
  }

  for Finding { passage, position, check, .. } in findings {
    expect explanation(check, passage) != ""
    expect comparisons_of(check, passage).all(row => row.stated.range.has(row.stated.written))
    if bridge_of(check, passage) is some(bridge) {
      expect bridge.steps.last()?.to == some(bridge.sum.written)
    }

    for fix in fixes_for(passage, position, zeros) {
      expect fix.proposal.replacement.before != fix.proposal.replacement.after
    }
  }
}
