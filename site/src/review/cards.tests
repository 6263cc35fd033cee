import ./helpers { cards_of, pick }
import ./tie_out { tie_out_of }
import ./tie_working { tie_explanation }

fn headlines(text: Str) -> List<Text> { cards_of(text).map(card => Text(card.headline())) }

const amounts = "Revenue rose to $100.0m from $80.0m. Gross profit rose to $40.0m from $28.0m."

test "two figures that are checked as shares have no card that says they weren't" {
  said = each(
    "Gross margin was 40%, compared with <S>.",
    "Gross margin was 40%, from <S>.",
    "Gross margin was 40% versus <S> a year ago, due to mix.",
    "Gross profit was 40% of revenue, compared with <S>.",
  )
  (start, headline) = each(("35%", "Adds up"), ("30%", "Share is off"))
  expect (said, headlines("{amounts} {said.replace("<S>", start)}"))
    == (said, ["Adds up", "Adds up", "Adds up", headline])
}

test "the card stays if one of its figures isn't checked" {
  expect headlines(
    "Revenue was $100.0m. Gross profit rose to $40.0m from $28.0m. Gross margin was 40%, compared with 35%."
  ) == ["Adds up", "Not checked", "Adds up"]
}

test "it stays if it has another figure or a direction word, even one that isn't known" {
  (said, headline) = each(
    ("Gross margin fell to 40% from 35%.", "Wrong direction"),
    ("Gross margin rose to 40% from 35%.", "Adds up"),
    ("Gross margin moved to 40% from 35%.", "Not checked"),
    ("Gross margin cratered to 40% from 35%.", "Not checked"),
    ("Gross margin was 40%, compared with 35%. The decrease was due to mix.", "Wrong direction"),
    ("Gross margin was 40%, compared with 35%, mainly due to 2 points from mix.", "Not checked"),
  )
  expect (said, headlines("{amounts} {said}"))
    == (said, ["Adds up", "Adds up", headline, "Adds up", "Adds up"])
}

test "a margin's title keeps the analyst's spelling" {
  cards = cards_of(
    "Revenue was $100.0m. Non-GAAP gross profit was $44.0m, representing a non-GAAP gross margin of 44%."
  )
  expect cards.map(card => "{card.title()}: {card.headline()}")
    == ["Non-GAAP gross margin: Adds up"]
}

test "however a margin is named, its card uses those words" (picks: [u8; 3]) {
  basis = pick("|non-GAAP|IFRS|pre-tax|adjusted|post-tax", picks[0])
  (name, profit) =
    pick("gross:gross profit|EBITDA:EBITDA|net earnings:net earnings|FCF:FCF", picks[1]).cut(':')
  margin = "{basis} {name} margin".trim()
  text = pick("<M> was 44%.|Sales were $9m, with a <M> of 44%.|We had a 44% <M>.", picks[2])
    .replace("<M>", margin)
  [card] = cards_of(text) else panic("it has one card")
  :tie(tie) = card else panic("that's its share's")
  expect card.title() == capitalized(margin)
  missing = "{basis} {profit else ""}".trim()
  expect (
    text,
    tie_explanation(tie, tie_out_of(text, :in_long_numbers), text)
      .replace(" or revenue", "")
      .cut_text(" that’s").0,
  ) == (text, "Found no value for {missing}")
}
