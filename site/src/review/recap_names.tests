// A sentence that explains a move, and names the thing that moved or what it's compared with.
import ./check { Outcome }
import ./findings { findings_in }
import ./helpers { Tenths, millions, pick }

// Each statement's outcome, and how many causes it was given.
fn readings(draft: Str) -> List<(Outcome, Int)> {
  findings_in(draft, :in_long_numbers)
    .map(finding => (finding.check.outcome, finding.check.statement.listed().size))
}

test "a statement isn't held to the causes of some other thing" {
  opening = each(
    "The increase in costs was due to",
    "The increase in subscription revenue was due to",
    "Growth in Asia was driven by",
  )
  expect readings(
    "Revenue rose to $4.6m from $4.1m. {opening} $0.9m from rent and $0.4m from wages."
  ) == [(:agrees, 0)]
}

test "it is held to them if the thing is its own subject" {
  rest = "rose to $4.6m from $4.1m. The increase in revenue was due to $0.9m from rent and $0.4m from wages."
  expect readings("{each("Revenue", "Total revenue")} {rest}") == [(:flagged(:causes), 2)]
  expect readings("Cost of revenue {rest}") == [(:agrees, 0)]
}

test "causes are left out if their word goes against the statement and may be about something else" {
  text = each(
    "Profit fell to $10.0m from $15.0m due to higher costs. The increase was due to $3.0m from wages and $4.0m from rent.",
    "Revenue rose to $4.6m from $4.1m, while costs fell to $2.0m from $3.0m. The increase was due to $0.3m from price and $0.2m from volume.",
    "Revenue was $4.6m against a budget of $5.0m. The increase was due to new customers.",
    "Revenue growth slowed to 8% from 12%. The increase was due to price.",
    "Revenue was $4.1m, compared with $4.6m. The increase from last quarter was due to $0.9m from price and $0.2m from volume.",
  )
  expect readings(text).all(((outcome, causes)) => outcome is :agrees | :unchecked and causes == 0)
}

test "a sentence that only gives an offset joins its list, whatever it names" {
  expect readings(
    "Profit fell $5.0m, driven by a $6.0m increase in costs. This increase was partly offset by $1.0m from price."
  ) == [(:agrees, 2)]
  expect readings(
    "Revenue rose $5.0m, driven by $6.0m from price. The increase in price was partly offset by $1.0m from currency."
  ) == [(:unchecked, 2)]
}

// Each subject has names that mean it, and names that mean something else.
const subjects = [
  (
    "Revenue",
    "revenue|our revenues",
    "costs|sales|total revenue|Asia|Italy|revenue in Asia|key accounts",
  ),
  ("In Q3, total net sales", "sales|net sales|the total net sales", "cost of sales|online sales"),
  ("Cost of revenue", "cost of revenue|costs", "revenue|labor costs|cost of sales"),
  ("Revenue from services", "revenue from services|services revenue", "services|revenue (Asia)"),
  ("Sales and marketing expenses", "sales and marketing expense", "sales|sales and marketing"),
  (
    "Selling, general and administrative costs",
    "selling, general and administrative costs",
    "selling",
  ),
  ("Net loss attributable to holders", "net loss attributable to holders|losses", "net income"),
  ("Inventory", "inventory|inventories", "inventory costs|inventory attributable to Acme"),
]

data Story { picks: [u8; 5], low: Tenths, first: Tenths, second: Tenths, is_rise: Bool }

fn Story.move(self, subject: Str) -> Text {
  (low, high) = (millions(@low), millions(@low + @first + @second))
  if @is_rise {
    "{subject} rose to {high} from {low}"
  } else {
    "{subject} fell to {low} from {high}"
  }
}

fn Story.noun(self, is_true: Bool) -> Text {
  if @is_rise == is_true { "increase" } else { "decline" }
}

// These come to the move, plus the `slip`.
fn Story.causes(self, slip: Int) -> Text {
  (rent, wages) = (millions(@first + slip), millions(@second))
  pick(
    """
      was due to {rent} from rent and {wages} from wages.|reflects {rent} of rent and {wages} of wages.|
      was driven by:\n- Rent: {rent}\n- Wages: {wages}
      """,
    @picks[0],
  )
}

test "a sentence that names another thing makes no difference to the statement" (story: Story) {
  (subject, _, others) = subjects[each(0..8)]
  (name, noun) = (pick(others, story.picks[1]), story.noun(each(true, false)))
  opening = pick(
    """
      The {noun} in {name}|This {noun} in {name} from last year|Growth in {name}|The change in {name}|
      The {noun} in the quarter in {name}|This surge in {name}|An {noun} in {name}
      """,
    story.picks[2],
  )
  own = pick(
    """
      |, due to {millions(story.first)} from price and {millions(story.second)} from mix|
      , due to {millions(story.first + story.second + 9)} from price|
      . This was due to {millions(story.first + story.second)} from price
      """,
    story.picks[3],
  )
  before = "{story.move(subject)}{own}."
  text = "{before} {opening} {story.causes(slip: 9)}"
  expect (text, readings(text)) == (text, readings(before))
}

test "one that names the subject is held to it, with its word and its causes" (story: Story) {
  (subject, names, _) = subjects[each(0..8)]
  for (is_true, slip, outcome) in [
    (true, 0, Outcome.agrees),
    (true, 9, Outcome.flagged(:causes)),
    (false, 0, Outcome.flagged(:direction)),
  ] {
    opening = "The {story.noun(is_true)} in {pick(names, story.picks[1])}"
    text = "{story.move(subject)}. {opening} {story.causes(slip)}"
    expect (text, readings(text)) == (text, [(outcome, 2)])
  }
}

const comparisons = """
  from last quarter|in Q3|in 2026|for the year|over the prior year|compared with 2025|against budget|
  from plan|relative to peers|
  year over year|since June|this quarter|year to date|versus peers|in revenue from a year ago|
  in the three months ended June 30, 2026|for the third quarter of 2026 compared to the same period
  """

test "where the word may be about something else, its causes count unless it goes the other way" (
  story: Story,
) {
  move = story.move("Revenue")
  (before, qualifier) = each(
    (move, pick(comparisons, story.picks[1])),
    ("{move}, against costs of $3.0m", pick("|in revenue", story.picks[1])),
    ("After the merger, {move}", ""),
  )
  for (is_true, slip, reading) in [
    (true, 0, (Outcome.agrees, 2)),
    (true, 9, (Outcome.flagged(:causes), 2)),
    (false, 9, (Outcome.agrees, 0)),
  ] {
    text = "{before}. The {story.noun(is_true)} {qualifier} {story.causes(slip)}"
    expect (text, readings(text)) == (text, [reading])
  }
}

test "other ways to name a thing are left out too" {
  opening = each(
    "Cost growth was",
    "Organic growth was",
    "Growth internationally was",
    "This cost increase was",
    "The higher costs were",
    "The expansion costs were",
    "These increases in costs were",
    "This year's costs were",
    "The increase in costs, net of rebates, was",
    "The increase, mainly in Asia, was",
    "The increase, net of fees, was",
    "The increase in annual fees was",
    "The increase in the pension plan was",
    "The increase in costs was offset by savings and was",
  )
  text = "Revenue rose to $4.6m from $4.1m. {opening} due to $0.9m from rent and $0.4m from wages."
  expect (text, readings(text)) == (text, [(:agrees, 0)])
}

test "a bare Growth isn't checked, but the growth of the subject is" {
  causes = "was driven by $0.3m from price and $0.2m from volume."
  expect readings("Revenue rose to $4.6m from $4.1m. Growth {causes}") == [(:agrees, 2)]
  fall = "Revenue was $4.1m, compared with $4.6m."
  expect readings("{fall} {each("Growth", "Strong growth", "Q3 growth")} {causes}")
    == [(:unchecked, 0)]
  expect readings("{fall} {each("The growth", "Growth in revenue", "Revenue growth")} {causes}")
    == [(:flagged(:direction), 2)]
}

test "what follows a sentence that's left out is left out with it" {
  costs = "The increase in costs was due to $0.9m from rent."
  expect readings("Revenue rose to $4.6m from $4.1m. {costs} This was offset by $0.2m from fuel.")
    == [(:agrees, 0)]
}

test "a list that may go on after a sentence that's left out isn't added up" {
  text = each(
    "Revenue rose $5.0m, driven by $6.0m from price. The increase in price was due to $6.0m from Asia. This was offset by $1.0m from FX.",
    "Revenue rose $5.0m, driven by:\n- Price: $3.0m. The increase in price was due to Asia.\n- Mix: $2.0m",
  )
  expect readings(text) == [(:unchecked, 1)]
}

test "a cause that's left out gets no card of its own" {
  expect readings(
    "Revenue rose to $4.6m from $4.1m. The increase in costs was due to a $0.9m increase in rent."
  ) == [(:agrees, 0)]
}

test "a statement inside a sentence that's left out is still checked" {
  expect readings(
    "Revenue rose to $4.6m from $4.1m. The increase in costs was due to rent, which rose to $2m from $3m."
  ) == [(:agrees, 0), (:flagged(:direction), 0)]
}

test "a subject with no deciding word isn't matched by any name" {
  expect readings(
    "Net debt to EBITDA rose to 2.5x from 2.1x. The decrease in {each("EBITDA", "net debt")} was due to rent."
  ) == [(:agrees, 0)]
}

test "an item in the statement's own list may name a thing and give its reason" {
  list = each(
    ":\n- Growth in Asia due to new stores: $3.0m\n- Price: $2.0m",
    ":\nGrowth in Asia due to new stores: $3.0m\nPrice: $2.0m",
    " two items. The increase in Asia due to new stores added $3.0m. Price added $2.0m.",
  )
  expect readings("Revenue rose $5.0m, driven by{list}") == [(:agrees, 2)]
}
