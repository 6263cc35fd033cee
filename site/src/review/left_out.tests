// Figures that stand beside a move, but measure something else.
import ./better_or_worse { outcomes }

test "a figure for peers isn't a start, but one for a period is" {
  expect outcomes("Margin rose to 42%, compared with 45% for peers.") == [:unchecked]
  expect outcomes("Revenue rose to $4.1m, compared with $4.6m for the prior-year period.")
    == [:flagged(:direction)]
}

test "a change per share isn't held to totals, but is to figures per share" {
  expect outcomes("Profit rose $0.05 per share to $4.6m from $4.1m.") == [:agrees]
  expect outcomes("EPS rose $0.15 per share to $0.55 from $0.50.") == [:flagged(:change)]
}
