// Figures that stand beside a move, but measure something else.
import ./check { checks_in }
import ./helpers { Tenths, millions, passage_outcomes, pick }

test "a figure for peers isn't a start, but one for a period is" {
  expect passage_outcomes("Margin rose to 42%, compared with 45% for peers.") == [:unchecked]
  expect passage_outcomes("Revenue rose to $4.1m, compared with $4.6m for the prior-year period.")
    == [:flagged(:direction)]
}

test "a change per share isn't held to totals, but is to figures per share" {
  expect passage_outcomes("Profit rose $0.05 per share to $4.6m from $4.1m.") == [:agrees]
  expect passage_outcomes("EPS rose $0.15 per share to $0.55 from $0.50.") == [:flagged(:change)]
}

const links = ", compared with| compared to| versus|, against| vs."

const others = """
  peers|our peers in 2025|peers last year|the industry|the Russell 2000|the S&P 500|3M|12 rivals|
  last year's acquisitions|the 2025 peer group|Europe|the same stores|year-round stores|the budget
  """

const periods = """
  the prior-year period|the same period last year|last year|2025|fiscal 2025|FY25|FY 2024/25|Q3|3Q25|
  Q3 2025|the third quarter of 2025|the three months ended June 30, 2025|the 13 weeks to May 3|June|
  the year-ago quarter|the first half|H1|the comparable period in 2025|the year|all of 2025|
  the previous fiscal year|the year to date|the same period a year earlier|the preceding 90 days|
  the 3rd quarter|the linked quarter|the year-end
  """

data Comparison { picks: [u8; 3], end: Tenths, gap: Tenths }

// It's a fall, if the second figure is the start.
fn Comparison.with_figure_for(self, things: Str) -> Text {
  lead = ["", " on average", " a year ago"][@picks[2] % 3]
  figure = "{millions(@end + @gap)}{lead} for {pick(things, @picks[1])}"
  "Sales rose to {millions(@end)} {pick(links, @picks[0])} {figure}"
}

test "a compared figure is the start just when it's for a period" (comparison: Comparison) {
  ending = each(".", ", due to price.", " amid strong demand.")
  (right, wrong) =
    (comparison.with_figure_for(others) + ending, comparison.with_figure_for(periods) + ending)
  expect (right, passage_outcomes(right)) == (right, [:unchecked])
  expect (wrong, passage_outcomes(wrong)) == (wrong, [:flagged(:direction)])
}

test "a change that follows a figure for peers may be against that figure" {
  text = "Sales rose $0.5m to $4.6m, compared with $4.0m for peers, up 15%."
  expect passage_outcomes(text).all(outcome => outcome is not :flagged(_))
}

type Cents = Int where 1 <= it <= 99

test "a change per share is left out just when it's beside a scale word" (
  cents: Cents,
  low: Tenths,
  gap: Tenths,
) {
  amount = each("$0.{cents.zero_pad(2)}", "{cents} cents", "{cents}%")
  change = amount + each(" per share", " a share", "/share", " per diluted common share")
  (start, end) = (millions(low), millions(low + gap))
  text = each(
    "Profit rose {change} to {end} from {start}.",
    "Profit was {end} versus {start}, an increase of {change}.",
    "Profit rose {change} to {end}, driven by {millions(gap)} from price.",
    "Profit rose {change} to $5.55, driven by {millions(gap)} from price.",
  )
  [check] = checks_in(text, :exact) else panic("it's one statement")
  expect (text, check.facts.change, check.facts.percent) == (text, none, none)
  expect check.outcome is not :flagged(_)
  expect passage_outcomes("EPS rose {change} to $9.00 from $4.00.")
    is [:flagged(:change | :percent)]
}
