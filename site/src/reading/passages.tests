import ./statements { Passage }

// Each statement as its subject, and then its start, end, change and percentage.
fn readings(text: Str) -> List<Text> {
  Passage(text).statements().map(statement => {
    figures = [statement.start, statement.end, statement.change, statement.percent].map(figure => {
      given = figure else return "_"
      "{if given.sign == :minus { "minus " } else { "" }}{given.span.text_in(text)}"
    })

    "{statement.subject}: {figures.join(" | ")}"
  })
}

test "the usual ways to report a move are all read alike" {
  text = each(
    "Revenue rose 12% to $4.6m from $4.1m.",
    "Revenue rose by 12%, from $4.1m in 2025 to $4.6m in 2026.",
    "In Q3, Revenue was $4.6m, up 12% from $4.1m a year ago.",
    "Revenue of $4.6m was up 12% from $4.1m.",
    "Revenue was $4.6m, compared with $4.1m, an increase of 12%.",
    "Revenue was $4.6m, a 12% increase from $4.1m.",
    "Revenue was $4.6m, 12% higher than last year's $4.1m.",
    "Revenue rose 12% to $4.6m, up from $4.1m.",
    "Revenue rose 12% to $4.6m (2025: $4.1m).",
    "Revenue, which rose 12% to $4.6m from $4.1m, beat the plan.",
    "Revenue rose 12% to $4.6m in the year to June 30, 2026, from $4.1m.",
  )
  expect readings(text) == ["Revenue: $4.1m | $4.6m | _ | 12%"]
  expect readings("Revenue: $4.6m (+12%) vs. $4.1m") == ["Revenue: $4.1m | $4.6m | _ | +12%"]
}

test "parentheticals aren't taken for the statement's own figures" {
  expect readings(
    "Income rose $0.5m, or 10%, to $5.5m, or $0.55 per share, from $5.0m, or $0.50 per share."
  ) == ["Income: $5.0m | $5.5m | $0.5m | 10%"]
  expect readings("Sales rose 12% (9% in constant currency) to $4.6m from $4.1m.")
    == ["Sales: $4.1m | $4.6m | _ | 12%"]
}

test "two things in one sentence are kept apart" {
  link = each(" while", " and", ",", ";", ", but")
  expect readings("Sales rose 12% to $4.6m{link} costs fell 3% from $2.0m.")
    == ["Sales: _ | $4.6m | _ | 12%", "costs: $2.0m | _ | _ | 3%"]
}

test "two comparisons of one thing are kept apart" {
  expect readings("Sales rose 12% to $4.6m, down 4% from $4.8m last quarter.")
    == ["Sales: _ | $4.6m | _ | 12%", "Sales: $4.8m | $4.6m | _ | 4%"]
  expect readings("Sales rose 12% to $4.6m, compared with a budget of $4.5m.")
    == ["Sales: _ | $4.6m | _ | 12%"]
  expect readings("Sales rose 12% year on year to $4.6m, versus $4.5m last quarter.")
    == ["Sales: _ | $4.6m | _ | 12%"]
}

test "a rate moves by points" {
  expect readings("Gross margin fell 150 bps to 40.5% from 42.0%.")
    == ["Gross margin: 42.0% | 40.5% | 150 bps | _"]
  expect readings("Revenue growth slowed to 8% from 12%.") == ["Revenue growth: 12% | 8% | _ | _"]
  expect readings("Costs rose $1m to 30% of sales from 32%.") == ["Costs: _ | _ | $1m | _"]
}

test "a loss is negative unless it's the loss that moved" {
  expect readings("Income fell $3m to a loss of $2m from a profit of $1m.")
    == ["Income: $1m | minus $2m | $3m | _"]
  expect readings("Net loss rose to $5m from $4m.") == ["Net loss: $4m | $5m | _ | _"]
  expect readings("Net loss widened to $(5)m from $(4)m.") == ["Net loss: $(4)m | $(5)m | _ | _"]
}

test "figures that can't be compared aren't" {
  expect readings("Sales rose to €4.6m from $5.1m.") == ["Sales: _ | €4.6m | _ | _"]
  expect readings("Sales rose to $4.6m from 300 customers.") == ["Sales: _ | $4.6m | _ | _"]
  expect readings("Sales and profit rose 5% and 9% to $4m and $2m, respectively.") == []
  expect readings("Cash was $4m.") == []
}

test "one scale word can serve two figures" {
  expect Passage("Sales rose from $4.1 to $4.6 million.").statements()[0].start?.scale
    == some(:million)
  expect Passage("Sales rose from $900 to $1.2 million.").statements()[0].start?.scale
    == some(:unit)
}
