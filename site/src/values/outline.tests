// Whether the draft's first and last values are tied.
fn are_tied(text: Str) -> Bool {
  ends = outline_of(text).values.filter(value => not value.key.place.is_start)
  ends is [first, .., last] and first.key == last.key
}

const revenue = "Revenue was $10.0m."

test "values are tied if their names, units, sections and periods match" {
  later = each(
    "Our total revenues were $9m.",
    "In summary, revenue of $9m was a record.",
    "- Revenue: $9m",
    "Revenue\n\nRevenue was $9m.",
    "## Gross profit\nGross profit was $4m. Revenue was $9m.",
    "2. Gross margin\n\nGross margin rose 2 points. Revenue was $9m.",
    "Revenue: revenue was $9m.",
    "Revenue. Revenue was $9m.",
    "Demand held up. Revenue was $9m.",
    "In Europe, revenue was $2m.\n\nRevenue was $9m.",
    "- Europe: revenue was $2m. Costs were $1m.\n- Revenue was $9m.",
    "Revenue is expected to be $12m next year. Revenue was $9m.",
    "The main points were:\n- Revenue was $9m.",
    "Costs rose $1m, driven by:\n- Rent: $1m\n\nRevenue was $9m.",
  )
  text = "{revenue}\n\n{later}"
  expect (text, are_tied(text)) == (text, true)
}

test "they aren't if any of those differs" {
  later = each(
    "Subscription revenue was $6.0m.",
    "Net revenue was $6.0m.",
    "Revenue was €9.1m.",
    "Revenue was 9.1m.",
    "Last year, revenue was $8.0m.",
    "Revenue for the six months was $19.0m.",
    "Revenue for the six months was $19.0m. Revenue was $19.0m.",
    "Europe\n\nRevenue was $2m.",
    "Europe:\nRevenue was $2m.",
    "North America. Revenue was $2m.",
    "2. Europe\nRevenue was $2m.",
    "Europe (20% of sales)\n\nRevenue was $2m.",
    "Europe\n\nGross profit\n\nGross profit was $1m. Revenue was $2m.",
    "Gross profit\n\nRevenue was $2m.",
    "In Europe, revenue was $2m.",
    "In Europe, demand was weak. Revenue was $2m.",
    "In Europe, the results were:\n\n- Costs were $1m.\n- Revenue was $2m.",
    "- Europe: costs were $1m. Revenue was $2m.",
    "- Europe\n  - Revenue was $2m.",
    "Costs were $9m; in Europe, revenue was $2m.",
    "Profit rose $1m, driven by:\n- Revenue: $2m",
    "Profit rose $1m, driven by two items.\n- Rent: $1m\n- Revenue: $2m",
  )
  text = "{revenue}\n\n{later}"
  expect (text, are_tied(text)) == (text, false)
}

test "each opening name has a section to itself" {
  expect are_tied("In Europe, revenue was $2m. Revenue was $3m.")
  expect not are_tied("In Europe, revenue was $2m. In Asia, revenue was $3m.")
  expect not are_tied("In Europe, revenue was $2m.\n\nIn Europe, revenue was $3m.")
}

test "a value with no period shares that of the first, until a value has another" {
  first = "Revenue for the quarter was $10m."
  expect are_tied("{first} Revenue was $9m.")
  expect are_tied("{first} Costs in the quarter were $5m. Revenue was $9m.")
  expect outline_of("{first} Costs in June were $2m. Revenue was $9m.").values.size == 2
  expect are_tied("{first} Costs in June were $2m. In the quarter, revenue was $9m.")
  expect not are_tied("Revenue was $9m. {first}")
}

test "starts are left out if the section names more than one comparison" {
  (other, count) = each(
    ("Costs rose to $5m from $4m.", 2),
    ("Costs rose to $5m from $4m last year.", 2),
    ("Our guidance is unchanged.", 1),
    ("\n\nEurope\n\nCosts rose to $5m from $4m last quarter.", 2),
    ("Costs rose to $5m from $4m last quarter.", 0),
    ("Costs rose to $5m from $4m in Q2.", 0),
    ("Costs rose 5% sequentially.", 0),
    ("Costs were $5m against a budget of $4m.", 0),
    ("Margin was 42%, compared with 45% for peers.", 0),
  )
  values = outline_of("Revenue rose to $10m from $8m a year ago. {other}").values
  expect (other, values.count(value => value.key.place.is_start)) == (other, count)
}
