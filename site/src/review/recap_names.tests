// A sentence that explains a move, and names the thing that moved or what it's compared with.
import ./check { Outcome }
import ./findings { findings_in }

// Each statement's outcome, and how many causes it was given.
fn readings(draft: Str) -> List<(Outcome, Int)> {
  findings_in(draft, :in_long_numbers)
    .map(finding => (finding.check.outcome, finding.check.statement.listed().size))
}

test "a statement isn't held to the causes of some other thing" {
  opening = each(
    "The increase in costs was due to",
    "The increase in subscription revenue was due to",
    "Growth in Asia was driven by",
  )
  expect readings(
    "Revenue rose to $4.6m from $4.1m. {opening} $0.9m from rent and $0.4m from wages."
  ) == [(:agrees, 0)]
}

test "it is held to them if the thing is its own subject" {
  rest = "rose to $4.6m from $4.1m. The increase in revenue was due to $0.9m from rent and $0.4m from wages."
  expect readings("{each("Revenue", "Total revenue")} {rest}") == [(:flagged(:causes), 2)]
  expect readings("Cost of revenue {rest}") == [(:agrees, 0)]
}

test "causes are left out if their word goes against the statement and may be about something else" {
  text = each(
    "Profit fell to $10.0m from $15.0m due to higher costs. The increase was due to $3.0m from wages and $4.0m from rent.",
    "Revenue rose to $4.6m from $4.1m, while costs fell to $2.0m from $3.0m. The increase was due to $0.3m from price and $0.2m from volume.",
    "Revenue was $4.6m against a budget of $5.0m. The increase was due to new customers.",
    "Revenue growth slowed to 8% from 12%. The increase was due to price.",
    "Revenue was $4.1m, compared with $4.6m. The increase from last quarter was due to $0.9m from price and $0.2m from volume.",
  )
  expect readings(text).all(((outcome, causes)) => outcome is :agrees | :unchecked and causes == 0)
}

test "a sentence that only gives an offset joins its list, whatever it names" {
  expect readings(
    "Profit fell $5.0m, driven by a $6.0m increase in costs. This increase was partly offset by $1.0m from price."
  ) == [(:agrees, 2)]
  expect readings(
    "Revenue rose $5.0m, driven by $6.0m from price. The increase in price was partly offset by $1.0m from currency."
  ) == [(:unchecked, 2)]
}
