// Words such as "improved", from the sentence through to its verdict and its fixes.
import ./check { Outcome }
import ./findings { findings_in }
import ./helpers { Tenths, first_fix, millions, passage_outcomes, pick }

test "a word for better or worse that goes against its figures is flagged, and can be reversed" {
  (before, wrong, right, after) = each(
    ("Gross margin ", "improved", "worsened", " 200 basis points to 38.0% from 40.0%."),
    ("Net loss ", "improved", "worsened", " by $2.0m to $5.0m from $3.0m."),
    (
      "Operating profit was $4.0m versus $5.0m, ",
      "an improvement",
      "a deterioration",
      " of $1.0m.",
    ),
    ("Costs ", "improved", "worsened", " 10% to $2.2m from $2.0m."),
    ("Revenue ", "weakened", "strengthened", " 12% to $4.6m from $4.1m."),
  )
  expect passage_outcomes("{before}{wrong}{after}") == [:flagged(:direction)]
  expect first_fix("{before}{wrong}{after}") == some("{before}{right}{after}")
  expect passage_outcomes("{before}{right}{after}") == [:agrees]
}

test "a word for better or worse that goes with its figures adds up" {
  text = each(
    "Net loss improved to $(1.2) million from $(3.4) million.",
    "Operating income improved to $(1.0) million from $(3.0) million.",
    "Cost of sales improved 10% to $1.8m from $2.0m.",
    "Profit before exceptional costs improved 10% to $2.2m from $2.0m.",
  )
  expect passage_outcomes(text) == [:agrees]
}

test "a word for better or worse has the same allowance for rounding as any other" {
  expect passage_outcomes("Revenue improved to $4.6m from $5m.") == [:doubt(:direction)]
  expect passage_outcomes("Revenue improved to $4.6m from $4.6m.") == [:agrees]
}

test "if there's no telling which way is better, only the figures are checked" {
  right = "SG&A as a percentage of sales improved 80 basis points to 27.5% from 28.3%."
  wrong = right.replace("80", "180")
  expect passage_outcomes(right) == [:word_unchecked]
  expect passage_outcomes(wrong) == [:flagged(:change)]
  expect first_fix(wrong) == some(right)
}

test "a subject with to, on or with has no deciding word, unless that's in a period" {
  move = each("to 2.5x from 2.1x", "to 2.1x from 2.5x")
  expect passage_outcomes("Net debt {each("to", "compared with")} EBITDA improved {move}.")
    == [:word_unchecked]
  subject = each(
    "Year to date revenue",
    "In the year to date revenue",
    "Revenue year on year",
    "Revenue from sales to banks",
    "With strong demand, revenue",
    "Due to pricing revenue",
  )
  expect passage_outcomes("{subject} improved to $4.1m from $4.6m.") == [:flagged(:direction)]
}

test "words that go wrong together are mended together" {
  expect first_fix("Sales rose to $4m from $5m, an improvement, up 20%.")
    == some("Sales fell to $4m from $5m, a deterioration, down 20%.")
}

test "growth isn't taken for the thing that grew" {
  expect passage_outcomes("Revenue growth improved 2 points to 8% from 10%.") == [:word_unchecked]
  expect passage_outcomes("Revenue growth of tea was $0.1m versus $0.2m, an improvement of $0.1m.")
    == [:unchecked, :unchecked]
}

test "less usual wording is held to its figures too" {
  (before, right, wrong, after) = each(
    ("Sales rose 12% to $4.6m, but ", "weakened", "improved", " to $4.6m from $4.8m in Q2."),
    ("Sales improved 12% to $4.6m, ", "down", "up", " from $4.8m last quarter."),
    ("Sales improved 12% to $4.6m, ", "a deterioration", "an improvement", " from $4.8m in Q2."),
    ("Sales fell 20% to $4.0m from $5.0m, a big ", "deterioration", "improvement", "."),
    ("Margin ", "worsened", "improved", " 200 bps to 38.0%, down from 40.0%."),
    ("Costs rose to $2.2m from $2.0m, a 10% ", "deterioration", "improvement", "."),
    ("Net loss was $5m versus a loss of $3m, a $2m ", "deterioration", "improvement", "."),
    ("Net loss ", "improved", "worsened", " $4m to a profit of $1m from $3m."),
    ("Net (loss) income ", "improved", "worsened", " $3m to $2m from $(1)m."),
    ("Margin narrowed to (5)% from (8)%, a 3 point ", "improvement", "deterioration", "."),
    ("Negative EBITDA ", "improved", "worsened", " to $1m from $3m."),
    ("Net churn ", "improved", "worsened", " to negative 2% from positive 1%."),
    ("Net loss ", "worsened", "improved", " to $3.5m from $3.0m, as FX subtracted $0.5m."),
  )
  expect passage_outcomes("{before}{right}{after}").last() == some(:agrees)
  expect passage_outcomes("{before}{wrong}{after}").last() == some(:flagged(:direction))
}

test "a word that may not be about these figures isn't checked" {
  text = each(
    "Sales fell 20% to $4.0m from $5.0m, an improvement on the recent trend.",
    "Sales improved $1m to $4m, a decrease of 20%.",
    "We saw an improvement in sales by 20% to $4m from $5m.",
    "Sales were $5m, and a 10% improvement in costs to $1.8m from $2.0m helped.",
    "Lower costs improved margin to 42% from 40%.",
  )
  expect passage_outcomes(text) == [:word_unchecked]
}

test "a word that passes no judgment on the move leaves it to add up" {
  verb = each("changed", "moved", "swung")
  text = each(
    "Revenue {verb} $1m to $4m from $5m.",
    "Revenue {verb} $1m to $5m from $4m.",
    "Headcount {verb} by 5 to 45 from 50.",
    "Due to an improvement in pricing, sales rose 25% to $5m from $4m.",
    "Sales rose 25% to $5m from $4m, on an improvement in pricing.",
    "Sales fell 20% on weakened demand to $4m from $5m.",
    "Home improvement sales rose 25% to $5m from $4m.",
    "Sales fell 20% to $4m from $5m despite improved pricing.",
  )
  expect passage_outcomes(text) == [:agrees]
}

const higher_is_better = """
  Revenue|Revenues|Net sales|Gross profit|Profits|Net income|Earnings|Adjusted EBITDA|Diluted EPS|
  Gross margin|Margins|Net income (loss)|Net (loss) income|After-tax profit|Debt advisory revenue
  """
const smaller_is_better = """
  Unit cost|Costs|Income tax expense|Sales and marketing expenses|Net loss|Fixed income losses|
  Net debt|Bad debts|Revenue churn|Net loss margin|Loss margins|All-in costs|Year to date costs|
  Month on month churn|January to March expenses|Go-to-market costs|Add-on costs
  """
const neither_is_better = """
  Headcount|SG&A|The loss ratio|Sales growth rate|Sales and marketing|Cost savings|The deficit|
  Debt-to-EBITDA|Cost/income|Cash used|Revenue guidance|It|Net debt to EBITDA|Return on sales|
  Interest expense on debt|Costs associated with sales|Debt together with sales|
  Year to date debt to EBITDA
  """

// None of these has any say in which way is better.
const openings = "|In Q3,|As a share of sales,|Despite a higher cost of sales,|Costs were high and"
const qualifiers = """
  |as a percentage of sales|of debt|for the year|in sales|from fees, interest and debt|per sale|
  before interest, tax and other costs|after credit losses|excluding other income|(at cost)|
  (including fees, net of losses)|, excluding one-off costs,|, our largest expense,
  """

table Verb     | noun: Str         | is_better: Bool {
  improved     | "an improvement"  | true
  recovered    | "an improvement"  | true
  strengthened | "an improvement"  | true
  worsened     | "a deterioration" | false
  deteriorated | "a deterioration" | false
  weakened     | "a deterioration" | false
}

data Sentence { picks: [u8; 4], verb: Verb, low: Tenths, gap: Tenths, is_rise: Bool }

// The change is out by `slip`.
fn Sentence.about(self, subjects: Str, slip: Int = 0) -> Text {
  (low, high, change) = (millions(@low), millions(@low + @gap), millions(@gap + slip))
  (start, end) = if @is_rise { (low, high) } else { (high, low) }
  move = match @picks[0] % 4 {
    0 => "{@verb.name} {change} to {end} from {start}"
    1 => "has {@verb.name} by {change}, from {start} to {end}"
    2 => "was {end} versus {start}, {@verb.noun} of {change}"
    else =>
      "{@verb.name}, {if @is_rise { "rising" } else { "falling" }} {change} to {end} from {start}"
  }

  "{pick(openings, @picks[1])} {pick(subjects, @picks[2])} {pick(qualifiers, @picks[3])} {move}."
}

test "a statement adds up just when its word for better or worse is true" (sentence: Sentence) {
  (subjects, is_better) =
    each((higher_is_better, sentence.is_rise), (smaller_is_better, not sentence.is_rise))
  text = sentence.about(subjects)
  expected: Outcome = if is_better == sentence.verb.is_better {
    :agrees
  } else {
    :flagged(:direction)
  }

  expect (text, passage_outcomes(text)) == (text, [expected])
}

test "any other subject never adds up, and is only flagged for its figures" (sentence: Sentence) {
  text = sentence.about(neither_is_better)
  expect (text, findings_in(text, :exact).map(finding => finding.status())) == (text, [:unchecked])
  expect passage_outcomes(sentence.about(neither_is_better, slip: 2)) == [:flagged(:change)]
}

test "from a loss to a profit is better, whatever the subject and the sizes" (
  verb: Verb,
  loss: Tenths,
  profit: Tenths,
) {
  subject = each("Net income", "Net loss", "The result")
  (worse, better) = ("a loss of {millions(loss)}", "a profit of {millions(profit)}")
  (start, end) = if verb.is_better { (worse, better) } else { (better, worse) }
  expect passage_outcomes("{subject} {verb.name} to {end} from {start}.") == [:agrees]
  expect passage_outcomes("{subject} {verb.name} to {start} from {end}.") == [:flagged(:direction)]
}
