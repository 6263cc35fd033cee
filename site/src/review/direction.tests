// A direction word that's wrong must never get a tick, however the sentence is put.
import ./better_or_worse { outcomes }

test "a move doesn't add up if its verb wasn't read" {
  text = each(
    "Sales rose, as expected, by $0.5m to $4.1m from $4.6m.",
    "Sales rose 12% to $4.6m from $4.1m in Europe and 20% to $2.0m from $2.5m in Asia.",
    "Sales cratered 12% to $4.6m from $4.1m.",
    "Net loss fell $4.0m to $3.0m from a profit of $1.0m.",
  )
  expect outcomes(text).last() == some(:word_unchecked)
}
