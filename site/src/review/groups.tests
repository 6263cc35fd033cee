import ../values/outline { outline_of }
import ./helpers { pick }

// Each clash as its figures.
fn clashes(text: Str) -> List<Text> {
  groups_of(outline_of(text).values, :in_long_numbers)
    .values()
    .filter(group => group.is_clash)
    .map(group => group.amounts.map(amount => amount.figure.span.text_in(text)).join(" and "))
}

test "tied values clash just when they can't be equal before rounding" {
  (figure, expected): (Str, List<Text>) = each(
    ("$1,262 million", []),
    ("$1.3 billion", []),
    ("over $1 billion", []),
    ("$1,226 million", ["$1.26 billion and $1,226 million"]),
    ("under $1.2 billion", ["$1.26 billion and $1.2 billion"]),
  )
  expect clashes("Revenue was $1.26 billion.\n\nTotal revenues of {figure} were a record.")
    == expected
}

test "a measure has one clash, however many values it has" {
  expect clashes("Revenue was $5m. Revenue was $4.6m. Tax was $1m. Revenue rose to $5.4m.")
    == ["$5m and $4.6m and $5.4m"]
}

test "starts clash with starts" {
  text = "Revenue rose to $4.6m from $4.1m. Revenue was $4.6m, up from $3.9m a year ago."
  expect clashes(text) == ["$4.1m and $3.9m"]
  expect clashes("{text} Costs fell 2% on last quarter.") == []
}

test "a sign counts, except on a loss or a cost" {
  expect clashes("Net income was $(5.0)m. Net income was $5.0m.").size == 1
  expect clashes("Net loss was $(5.0)m. Net loss was $5.0m.") == []
}

type Thousands = Int where 1 <= it <= 9999
type Variation = name | currency | section | opening | period

// The model compares them in hundreds of dollars.
test "only values that match in every way are held to each other" (
  first: Thousands,
  gap: i8,
  variation: Variation?,
  wording: u8,
) {
  tenths = max(1, first / 100 + gap / 64)
  figure = "{if variation == :currency { "€" } else { "$" }}{tenths / 10}.{tenths % 10}m"
  subject = match variation {
    some(:name) => "Other revenue"
    some(:section) => "Asia\n\nRevenue"
    some(:opening) => "In Asia, revenue"
    some(:period) => "Revenue for the year"
    else => "Our revenues"
  }

  said = pick("was {figure}|of {figure} was a record|rose 5% to {figure}", wording)
  text = "Revenue was ${first}.0k.\n\n{subject} {said}."
  could_be_same = (10 * first - 1000 * tenths).abs() <= 500
  expect (text, clashes(text).size)
    == (text, if variation is none and not could_be_same { 1 } else { 0 })
}
