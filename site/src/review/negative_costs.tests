// Costs that are written as negatives, from the sentence through to its verdict and its fixes.
import ./better_or_worse { first_fix, outcomes }

test "an expense in brackets increases when it gets larger" {
  right = "Interest expense increased $2.0 million, or 67%, to $(5.0) million from $(3.0) million."
  wrong = right.replace("increased", "decreased")
  expect outcomes(right) == [:agrees]
  expect outcomes(wrong) == [:flagged(:direction)]
  expect first_fix(wrong) == some(right)
}

test "cash used moves by its size, and net income or expense by its sign" {
  text = each(
    "Net cash used in investing activities increased to $(5.0) million from $(3.0) million.",
    "Other income (expense), net decreased $2.0 million to $(5.0) million from $(3.0) million.",
  )
  expect outcomes(text) == [:agrees]
}
