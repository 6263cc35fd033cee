import ../reading/tokens { tokens_of }
import ./timing { periods_in, without_periods }

fn opening(text: Str) -> Opening {
  tokens = tokens_of(text)
  opening_of(without_periods(tokens, periods_in(tokens, text)), text)
}

test "a place or a label is a name" {
  words = each(
    "In Europe,",
    "Europe:",
    "Europe —",
    "Europe -",
    "- Europe:",
    "In Q3, for Acme,",
    "Internationally,",
    "In Europe",
    "However, in the U.S.,",
    "Turning to retail,",
    "Italy:",
    "Key accounts:",
    "Europe/Asia:",
    "But in Europe,",
  )
  expect opening("{words} revenue was $2m").name is not none
}

test "other openings aren't, and leave the subject after them" {
  words = each(
    "In summary,",
    "In summary",
    "Overall,",
    "Summary:",
    "In Q3,",
    "Q3:",
    "As a result,",
    "As expected,",
    "Despite the strike,",
    "Happily,",
    "Although costs rose,",
    "In line with plan,",
    "-",
  )
  text = "{words} revenue was $2m"
  tokens = tokens_of(text)
  expect opening(text)
    == Opening { size: without_periods(tokens, periods_in(tokens, text)).size - 3 }
}

test "a subject isn't an opening" {
  text =
    each("Revenue: $4m", "Revenue: up 5%", "Selling, general and administrative costs were $4m")
  expect opening(text) == Opening {}
}

test "a qualifier or a forecast leaves its sentence out" {
  words = each(
    "Excluding Acme,",
    "On an adjusted basis,",
    "At constant currency,",
    "Looking ahead,",
    "After tax,",
  )
  expect opening("{words} revenue was $2m") is Opening { is_left_out: true, name: none, .. }
}
