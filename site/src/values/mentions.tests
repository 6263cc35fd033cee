import ../reading/tokens { tokens_of }
import ./sentence { sentences_in }

// Each value as its name and period, and then its end and its start.
fn values(text: Str) -> List<Text> {
  sentences_in(tokens_of(text), text)
    .flat_map(sentence => mentions_in(sentence, text))
    .filter(
      mention => mention.standing == :value and not mention.is_share and mention.end is not none
    )
    .map(mention => {
      figures = [mention.end, mention.start]
        .filter_map(figure => figure)
        .map(
          figure => "{if figure.sign == :minus { "minus " } else { "" }}{figure.span.text_in(text)}"
        )
      "{mention.name.words} [{mention.period}] {figures.join(" from ")}"
    })
}

test "a measure gets a value where it's the subject" {
  text = each(
    "Revenue was $4.6m",
    "Our total revenues were $4.6m",
    "The revenue of $4.6m was a record",
    "Revenue of $4.6m was in line with guidance",
    "Revenue of $4.6m was higher than expected",
    "Revenue of $4.6m beat the plan",
    "Revenue of $4.6m was driven by growth in Europe",
    "In summary, revenue was a record $4.6m, as expected",
    "- Revenue of $4.6m, up 12%",
    "Revenue: $4.6m",
    "Revenue came in at $4.6m",
    "Revenue amounted to $4.6m",
    "Revenue was steady at $4.6m",
    "Revenue has risen 12% to $4.6m on strong demand in Asia",
    "Revenue, which rose 12% to $4.6m, beat the plan",
    "Demand was weak and revenue fell to $4.6m",
    "Revenue rose 12% (9% in constant currency) to $4.6m",
    "Revenue was $4.6m, or $0.46 per share",
    "Revenue was $4.6m, including $2.0m from Acme",
    "Revenue was $4.6m against a budget of $5.0m",
    "Revenue was $4.6m versus $4.5m expected",
    "Revenue rose to $4.6m, driven by cloud, which rose to $3m from $2m",
  )
  expect (text, values(text)) == (text, ["revenue [] $4.6m"])
}

test "it has its start and its period" {
  text = each(
    "In Q3, revenue rose to $4.6m from $4.1m a year ago",
    "Q3 revenue was $4.6m, compared with revenue of $4.1m in Q2",
    "Revenue rose from $4.1m in Q2 to $4.6m in Q3",
    "Revenue was $4.6m, or 90% of bookings, in Q3, up from $4.1m",
  )
  expect (text, values(text)) == (text, ["revenue [q3] $4.6m from $4.1m"])
}

test "forecasts, targets, causes and qualified figures are no values" {
  text = each(
    "Revenue is expected to rise to $12m",
    "Revenue will rise to $12m",
    "Revenue may reach $12m",
    "We expect revenue of $12m",
    "We expect costs to be flat and revenue to rise to $12m",
    "Revenue of $12m is expected",
    "Revenue of $12m is our target",
    "Revenue guidance was $12m",
    "Revenue was $12m in our forecast",
    "Next year, revenue rises to $12m",
    "Revenue excluding Acme was $9m",
    "Revenue, excluding Acme, was $9m",
    "Revenue (excluding Acme) was $9m",
    "Revenue including Acme was $9m",
    "Excluding Acme, revenue was $9m",
    "Revenue was $9m, excluding Acme",
    "Revenue was $9m including Acme",
    "Revenue was $9m on a pro forma basis",
    "Revenue rose to $9m from $8m at constant currency",
    "Revenue was $0.90 per share",
    "Revenue per share was $0.90",
    "Revenue was $1m a month",
    "Revenue was $2m in Europe",
    "Revenue rose 5% in Europe to $2m",
    "Revenue of $2m came from Acme",
    "Revenue of $2m was deferred",
    "Revenue was $1m ahead of plan",
    "Revenue was $4m to $5m",
    "Profit rose, driven by revenue of $2m",
    "Profit rose due to price, and mix was $2m",
    "Acme contributed revenue of $2m",
    "Europe was strong, with revenue of $2m",
    "We grew revenue 12% to $4.6m",
    "It was $4.6m",
    "A charge of $2m was booked",
    "Revenue and profit were $4m and $2m, respectively",
  )
  expect (text, values(text)) == (text, [])
}

test "a sentence may have several" {
  link = each(" and", ", and", ", while", ";", " in total, due to price, and")
  expect values("In Q3, revenue was $9m{link} gross profit was $4m")
    == ["revenue [q3] $9m", "gross profit [q3] $4m"]
  expect values("In Q3, revenue was $9m, while in Q2, revenue was $8m")
    == ["revenue [q3] $9m", "revenue [q2] $8m"]
}

test "a loss or a cost goes by its size, and anything else by its sign" {
  expect values("Net loss was $(5.0)m") == ["net loss [] $(5.0)m"]
  expect values("Tax expense was -$5.0m") == ["tax expense [] -$5.0m"]
  expect values("Net income was a loss of $5.0m") == ["net income [] minus $5.0m"]
  expect values("Margin narrowed to -5% from -8%") == ["margin [] minus -5% from minus -8%"]
}

test "a start whose scale is unclear is left out" {
  expect values("Sales rose from $500 to $100k") == ["sale [] $100k"]
  expect values("Sales rose from $4.1 to $4.6 million") == ["sale [] $4.6 million from $4.1"]
}
