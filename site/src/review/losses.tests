// A loss with words that say what kind it is.
import ./better_or_worse { first_fix, outcomes }

test "a move from a profit to a loss of some kind isn't a rise" {
  text = each(
    "Net income rose to a $2.0m net loss from a $1.0m profit.",
    "Earnings improved to a $2.0m operating loss from a $1.0m operating profit.",
    "EPS rose to a $0.20 per share loss from $0.10.",
  )
  expect outcomes(text) == [:flagged(:direction)]
}

test "it's offered the word for a fall, and then adds up" {
  mended = "Net income fell to a $2.0m net loss from a $1.0m profit."
  expect first_fix(mended.replace("fell", "rose")) == some(mended)
  expect outcomes(mended) == [:agrees]
}

test "a true move adds up, and a reserve for losses is no loss" {
  text = each(
    "Net income rose $3.0m to $1.0m from a $2.0m pre-tax loss.",
    "Net loss widened to a $2.0m net loss from a $1.0m net loss.",
    "Provisions rose to a $2.0m loan loss reserve from $1.0m.",
  )
  expect outcomes(text) == [:agrees]
}
