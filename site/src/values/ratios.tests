import ./outline { Source, outline_of }

fn shown(source: Source, text: Str) -> Text {
  match source {
    :own(amount) => amount.figure.span.text_in(text)
    :tied(key) => "{key.name}{if key.place.is_start { " before" } else { "" }}"
    :missing(_) => "?"
  }
}

fn shares(text: Str) -> List<Text> {
  outline_of(text).shares.map(
    share => "{share.percent.figure.span.text_in(text)} = {shown(share.part, text)} / {shown(share.base, text)}"
  )
}

const values =
  "Revenue rose to $50m from $40m. Gross profit rose to $20m from $15m. R&D rose to $5m from $4m."

test "an amount may be followed by its share" {
  said = each(
    "SG&A was $9m, or 18% of revenue.",
    "SG&A was $9m (18% of total revenues), up 5%.",
    "SG&A rose 5% to $9m, representing about 18% of our revenue, due to wages.",
    "SG&A of $9m was 18% of revenue.",
    "SG&A was $9m, which was 18% of revenue.",
    "We spent $9m, or 18% of revenue, on SG&A.",
    "Net loss was $9m, equal to 18% of revenue.",
  )
  expect (said, shares("{values} {said}")) == (said, ["18% = $9m / revenue"])
  expect shares("{values} Tax was $2m, or 10% of gross profit.") == ["10% = $2m / gross profit"]
}

test "a subject may be given as a share" {
  said = each(
    "R&D as a percentage of revenue was 9%, compared with 8%.",
    "R&D, as a share of revenue, rose to 9% from 8%.",
    "As a percentage of revenue, R&D rose to 9% from 8%.",
    "R&D was 9% of revenue, up from 8%.",
  )
  expect (said, shares("{values} {said}"))
    == (said, ["9% = r&d / revenue", "8% = r&d before / revenue before"])
}

test "a margin may follow a profit" {
  said = each(
    "Operating income was $7m, a margin of 14%.",
    "Profit before tax was $7m for a margin of 14%.",
    "EBITDA was $7m (14% margin).",
    "Adjusted EBITDA rose to $7m from $6m, an EBITDA margin of 14%.",
    "Net income was $7m, or $0.70 per share, representing a 14% margin.",
    "We reported operating profit of $7m, a margin of 14%.",
  )
  expect (said, shares("{values} {said}")) == (said, ["14% = $7m / revenue"])
  expect shares("{values} EBIT was $7m. This represents a margin of 14%.")
    == ["14% = ebit / revenue"]
}

test "a named margin is of its own profit" {
  (profit, margin) = each(
    ("gross income", "Gross margin"),
    ("operating profit", "Our operating margin"),
    ("net loss", "Net margin"),
    ("net income", "Net profit margin"),
    ("adjusted ebitda", "Adjusted EBITDA margin"),
    ("pretax income", "Pretax margin"),
  )
  expect shares("Revenue was $50m. EBITDA was $6m. The {profit} was $5m. {margin} was 10%.")
    == ["10% = {profit} / revenue"]
}

test "IFRS is a kind of profit, though it looks like a plural" {
  expect shares("Revenue was $50m. IFRS gross profit was $5m. IFRS gross margin was 10%.")
    == ["10% = ifr gross profit / revenue"]
  expect shares("Revenue was $50m. IFRS profit was $5m, or 10% of revenue.")
    == ["10% = $5m / revenue"]
}

test "a margin's base is revenue, or failing that net revenue, net sales or sales" {
  names = ["revenue", "net revenue", "net sale", "sale"]
  first = each(0..4)
  given = names[first..].reversed().map(name => "The {name}s were $50m.").join(" ")
  expect shares("EBIT was $5m, a margin of 10%. {given}") == ["10% = $5m / {names[first]}"]
}

test "the sentence's own amounts come first" {
  (said, found) = each(
    ("EBIT was $7m on revenue of $60m, a margin of 14%.", "14% = $7m / $60m"),
    ("Cloud profit was $7m on cloud sales of $60m, a margin of 14%.", "14% = $7m / $60m"),
    ("Revenue was $60m and tax was $7m, or 14% of revenue.", "14% = $7m / $60m"),
    ("Tax was $7m, or 14% of revenue of $60m.", "14% = $7m / $60m"),
    ("Revenue was $60m, with a gross margin of 14%.", "14% = gross profit / $60m"),
    ("We expect EBIT of $7m on revenue of $60m, a margin of 14%.", "14% = $7m / $60m"),
  )
  expect (said, shares("{values} {said}")) == (said, [found])
}

test "a compared share goes with the starts" {
  said = each(
    "Tax was $9m, or 18% of revenue, compared with $8m, or 20% of revenue, a year ago.",
    "EBIT was $9m, a margin of 18%, compared with $8m, a margin of 20%.",
  )
  expect (said, shares("{values} {said}"))
    == (said, ["18% = $9m / revenue", "20% = $8m / revenue before"])
}

test "no tied value is used for what may be another thing" {
  said = each(
    "Excluding Acme, tax was $9m, or 18% of revenue.",
    "Tax is expected to be $9m, or 18% of revenue.",
    "Tax was €9m, or 18% of revenue.",
    "Tax was $9m, or 18% of revenue for the six months.",
    "Tax was $9m, or 18% of last year's revenue.",
    "Tax was $9m, or 18% of cloud revenue.",
    "Revenue was $9m, or 18% of total revenue.",
    "Cloud profit was $9m, a margin of 18%.",
    "Tax was $1m against a budget of $9m, or 18% of revenue.",
    "Acme had a profit of $9m, a margin of 18%.",
    "In Asia, tax was $9m, or 18% of revenue.",
  )
  expect (said, shares("{values} {said}").map(share => share.ends_with("m / ?"))) == (said, [true])
}

test "these aren't read as shares" {
  said = each(
    "Price added $3m, or 30% of the increase.",
    "Tax was $9m, or 90% of budget.",
    "Tax was $9m, or 18% of revenue excluding Acme.",
    "Tax rose to $9m from $8m, or 18% of revenue.",
    "Tax rose $1m, or 18%.",
    "Tax rose by $1m, to 18% of revenue.",
    "Rent was $9m, a margin of 18%.",
    "Margin was 18%.",
    "Cloud gross margin was 18%.",
    "Net interest margin was 3%.",
    "Gross margin was 18% in Europe.",
    "Gross margin was 18%, excluding Acme.",
    "We had a gross margin of 18% in Europe.",
  )
  expect (said, shares("{values} {said}")) == (said, [])
}
