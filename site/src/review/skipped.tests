// Amounts that follow a move, and that the page gave no part.
import ./better_or_worse { outcomes }
import ./check { checks_in }
import ./explanation { explanation, headline }

const move = "Revenue rose $0.5m, or 14%, to $4.1m"

fn card_for(text: Str) -> Text {
  check = checks_in(text, :in_long_numbers)[0]
  "{headline(check.outcome)}. {explanation(check, text)}"
}

fn is_unchecked_for(text: Str, amount: Str) -> Bool {
  card = card_for(text)
  card.starts_with("Not checked") and card.contains("“{amount}”")
}

test "a move doesn't add up if an amount that may be its start was skipped" {
  (text, amount) = each(
    ("{move} from a restated $4.6m.", "$4.6m"),
    ("{move} from Q2's $4.6m.", "$4.6m"),
    ("{move} from 4.6m.", "4.6m"),
    ("{move} (prior year: $4.6m).", "$4.6m"),
    ("Net income fell $1.0m, or 25%, to $3.0m from $(4.0m).", "$(4.0m)"),
  )
  expect is_unchecked_for(text, amount)
}

test "it still adds up beside a figure that can't be its start" {
  ending = each(
    ".",
    " across 12 stores.",
    ", or $0.41 per share.",
    ", compared with $4.6m for peers.",
    ", and costs were $3.0m.",
    " as we signed a $2.0m contract.",
  )
  expect outcomes(move + ending) == [:agrees]
}

test "a warning stays a warning" {
  expect outcomes("Revenue rose $0.5m, or 40%, to $4.1m from a restated $3.6m.")
    == [:flagged(:percent)]
}
