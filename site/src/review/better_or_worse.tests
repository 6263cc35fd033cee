// Words such as "improved", from the sentence through to its verdict and its fixes.
import ./check { Outcome, checks_in }
import ./fixes { fixes_for }

fn outcomes(text: Str) -> List<Outcome> {
  checks_in(text, :in_long_numbers).map(check => check.outcome)
}

fn first_fix(text: Str) -> Text? {
  (try fixes_for(text, 0, :in_long_numbers).first()).proposal.replacement.applied_to(text)
}

test "a word for better or worse that goes against its figures is flagged, and can be reversed" {
  (before, wrong, right, after) = each(
    ("Gross margin ", "improved", "worsened", " 200 basis points to 38.0% from 40.0%."),
    ("Net loss ", "improved", "worsened", " by $2.0m to $5.0m from $3.0m."),
    (
      "Operating profit was $4.0m versus $5.0m, ",
      "an improvement",
      "a deterioration",
      " of $1.0m.",
    ),
    ("Costs ", "improved", "worsened", " 10% to $2.2m from $2.0m."),
    ("Revenue ", "weakened", "strengthened", " 12% to $4.6m from $4.1m."),
  )
  expect outcomes("{before}{wrong}{after}") == [:flagged(:direction)]
  expect first_fix("{before}{wrong}{after}") == some("{before}{right}{after}")
  expect outcomes("{before}{right}{after}") == [:agrees]
}

test "a word for better or worse that goes with its figures adds up" {
  text = each(
    "Net loss improved to $(1.2) million from $(3.4) million.",
    "Operating income improved to $(1.0) million from $(3.0) million.",
    "Cost of sales improved 10% to $1.8m from $2.0m.",
    "Profit before exceptional costs improved 10% to $2.2m from $2.0m.",
  )
  expect outcomes(text) == [:agrees]
}

test "a word for better or worse has the same allowance for rounding as any other" {
  expect outcomes("Revenue improved to $4.6m from $5m.") == [:doubt(:direction)]
  expect outcomes("Revenue improved to $4.6m from $4.6m.") == [:agrees]
}

test "if there's no telling which way is better, only the figures are checked" {
  right = "SG&A as a percentage of sales improved 80 basis points to 27.5% from 28.3%."
  wrong = right.replace("80", "180")
  expect outcomes(right) is [outcome] and outcome is not :agrees | :flagged(_) | :doubt(_)
  expect outcomes(wrong) == [:flagged(:change)]
  expect first_fix(wrong) == some(right)
}
