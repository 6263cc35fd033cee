import ./clauses { clauses_of }
import ./tokens { tokens_of }

fn measure_in(lead: Str) -> Measure {
  text = "{lead} to $2m from $1m"
  tokens = tokens_of(text)
  measure_of(clauses_of(tokens, text).last() else panic("there's a clause"), 0, tokens, text)
}

test "the last word before any qualifier decides" {
  higher = each(
    "Profit before exceptional costs improved",
    "Earnings before interest, tax and restructuring costs improved",
    "Profit, excluding costs, improved",
    "Profit — excluding costs — improved",
    "Profit (net of interest, tax and costs) improved",
    "Other income (expense), net improved",
    "Net (loss)/income improved",
    "Net income/(loss) improved",
    "Revenue from products that carry higher costs improved",
    "Per-share earnings improved",
    "On-site revenue from repairs improved",
    "Adjusted EBITDA* improved",
  )
  expect measure_in(higher).better == some(:rise)
  smaller = each(
    "Cost of sales improved",
    "Loss per share improved",
    "Net loss margin improved",
    "Negative EBITDA improved",
  )
  expect measure_in(smaller).better == some(:fall)
}

test "the words around the subject don't decide" {
  lead = each(
    "In Q3, churn improved",
    "In Q3 churn improved",
    "Mainly due to sales in Europe, churn improved",
    "Sales in Europe: churn improved",
    "Sales in Europe lagged, but churn improved",
    "Sales were strong and churn improved",
    "Profit was higher as churn improved",
    "Profit was helped by churn, which improved",
    "Churn, a drag on revenue, improved",
    "Churn, a drag on revenue, has improved",
    "Churn, despite lower sales, improved",
    "Profit was good (churn improved",
    "Revenue (see note 3) churn improved",
    "Churn, however, improved",
    "Churn has also steadily improved",
    "Churn was much improved",
    "Churn improved strongly this quarter",
  )
  expect measure_in(lead).better == some(:fall)
}

test "a subject that's in doubt isn't guessed at" {
  lead = each(
    "Improved",
    "Sales and marketing improved",
    "Cost reduction from automation improved",
    "Revenue growth from fees, interest and debt improved",
    "Revenue less costs improved",
    "Debt-to-EBITDA improved",
    "Lower costs improved the margin",
    "Due to sales in Europe costs improved",
  )
  expect measure_in(lead).better is none
}
