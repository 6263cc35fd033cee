// The period of an abbreviation, which may or may not end its sentence.
import ./cards { cards_in }
import ./findings { findings_in }
import ./tie_out { tie_out_of }

fn cards(text: Str) -> List<Text> {
  cards_in(findings_in(text, :in_long_numbers), tie_out_of(text, :in_long_numbers))
    .map(card => "{card.title()}: {card.headline()}")
}

test "a sentence that ends in an abbreviation doesn't run into the next" {
  place = each("in the U.S.", "at Acme Ltd.")
  expect cards("Revenue rose 12% {place} Costs fell to $3.0m from $3.3m.")
    == ["Revenue: Not checked", "Costs: Adds up"]
  expect cards("Revenue was $4.6m {place} Costs rose 50% from $2.0m.") == ["Costs: Not checked"]
}

test "a name that goes on after its abbreviation leaves one statement" {
  text = each(
    "Revenue from the U.S. Government rose 12% to $4.6m from $4.1m.",
    "Revenue rose 12% in the U.S. Retail segment to $4.6m from $4.1m.",
    "Revenue rose $0.5m, driven by $0.3m from U.S. Retail and $0.2m from Asia.",
  )
  expect cards(text) is [card] and card.starts_with("Revenue") and card.ends_with("Adds up")
}
