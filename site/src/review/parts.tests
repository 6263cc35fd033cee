// The margins of a part of the business, or of someone else, beside the whole's figures.
import ../reading/figure { Zeros }
import ./cards { Card, cards_in }
import ./findings { findings_in }
import ./offers { choices_for }
import ./tie_out { tie_out_of }

const zeros = Zeros.in_long_numbers

const whole = "Revenue was $100.0m. Gross profit was $40.0m. Operating income was $19.0m."

fn cards_of(text: Str) -> List<Card> { cards_in(findings_in(text, zeros), tie_out_of(text, zeros)) }

// The headline of each card that has a verdict, with the first offer of a share that's off.
fn verdicts(said: Str, before: Str = whole) -> List<Text> {
  text = "{before}\n\n{said}"
  cards_of(text).filter(card => card.status() != :unchecked).map(card => match card {
    :statement(_) => "Move: {card.headline()}"
    :tie(tie) if card.status() == :flagged => "{card.headline()}: {choices_for(tie, text)[0].after}"
    :tie(_) => Text(card.headline())
  })
}

test "a margin isn't held to the whole in a sentence that opens with a part's revenue" {
  expect verdicts(
    "Cloud revenue rose 20% to $30.0m from $25.0m, with a gross margin of {each(70, 40)}%."
  ) == ["Move: Adds up"]
  said = each(
    "Cloud revenue was $30.0m and gross margin was 70%.",
    "Sales in Europe were $30.0m (10% operating margin).",
    "- Services revenue of $30.0m, gross margin of 25%\n- Product revenue of $70.0m, gross margin of 46%",
  )
  expect (said, verdicts(said)) == (said, [])
}

test "nor is one whose own subject isn't the whole" {
  said = each(
    "Our Retail segment reported an operating margin of 8%.",
    "Our competitors have a gross margin of 55%.",
    "Services grew 8%, with a gross margin of 25%.",
    "The Retail segment reported operating income of $2.0m, or 8% of revenue.",
    "Services gross profit was $7.5m, or 25% of revenue.",
  )
  expect (said, verdicts(said)) == (said, [])
}

test "profits and margins after a part's revenue aren't the whole's values" {
  (said, found) = each(
    ("Cloud revenue was $30.0m, with gross profit of $21.0m and a gross margin of 70%.", ""),
    ("Cloud revenue was $30.0m and gross profit was $21.0m, a margin of 70%.", ""),
    ("Cloud revenue was $30.0m, and gross profit was $21.0m, or 70% of revenue.", ""),
    ("Cloud revenue was $30.0m, with a gross margin of 70%. Gross margin was 40%.", "Adds up"),
  )
  expect (said, verdicts(said).join("; ")) == (said, found)
}

test "a part's margin is checked against the amounts in its own sentence" {
  retail = "The Retail segment reported revenue of $25.0m and operating income of $2.0m"
  expect verdicts("{retail}, a margin of 8%.") == ["Adds up"]
  expect verdicts("{retail}, a margin of 12%.") == ["Share is off: 8%"]
  expect verdicts("Cloud profit was $3.0m on cloud sales of $6.0m, a margin of 70%.")
    == ["Share is off: 50%"]
}

test "the whole's margin is held to the whole's figures" {
  said = each(
    "Gross margin was 45%.",
    "We reported a gross margin of 45%.",
    "The company reported a gross margin of 45%.",
    "Total revenue was $100.0m, with a gross margin of 45%.",
    "Group revenue was $100.0m, with a gross margin of 45%.",
    "Revenue was $100.0m, including cloud revenue of $30.0m, and gross margin was 45%.",
    "Cost of sales was $60.0m, and gross margin was 45%.",
    "Gross profit was $40.0m, or 45% of revenue.",
  )
  expect (said, verdicts(said)) == (said, ["Share is off: 40%"])
}

test "so is a share that isn't a margin" {
  (said, offer) = each(
    ("Cloud revenue was $30.0m, or 35% of revenue.", "30%"),
    ("SG&A was $12.0m, or 15% of revenue.", "12%"),
    ("Cloud gross profit was $21.0m, or 25% of total revenue.", "21%"),
  )
  expect (said, verdicts(said)) == (said, ["Share is off: {offer}"])
}
