// A start that isn't given, which for revenue can't be below zero.
import ./check { checks_in }
import ./explanation { explanation }
import ./fixes { fixes_for }
import ./helpers { Tenths, millions, passage_outcomes, pick }

fn offers(text: Str) -> List<Text> { fixes_for(text, 0, :exact).map(fix => fix.proposal.offered) }

test "revenue that would start below zero is flagged, with figures that would fit" {
  slip = "Revenue rose $500 million to $4.6 million."
  expect passage_outcomes(slip) == [:flagged(:change)]
  expect offers(slip) == ["fell", "$0.5 million", "$4.6 billion"]
  expect explanation(checks_in(slip, :exact)[0], slip)
    == "To end at $4.6 million, it would have had to start below zero, which revenue and sales can’t."

  // 4.0 less 4.0 / 2.8 is 2.57, and 9.0 / 1.8 plus 9.0 is 14.
  expect passage_outcomes("Sales rose $9.0m, or 180%, to $4.0m.") == [:flagged(:change)]
  expect offers("Sales rose $9.0m, or 180%, to $4.0m.") == ["$2.6m", "$14.0m", "fell"]
}

test "a start of zero will do" {
  expect passage_outcomes("Sales rose $4.1m to $4.0m.") == [:unchecked]
  expect passage_outcomes("Sales rose $4.2m to $4.0m.") == [:flagged(:change)]
}

test "any other start may be below zero" {
  text = each(
    "Profit rose $9.0m, or 180%, to $4.0m.",
    "Cost of sales rose $9.0m, or 180%, to $4.0m.",
    "Gain on sales rose $9.0m, or 180%, to $4.0m.",
    "Sales rose $9.0m, or 180%, to $4.0m from $(5.0)m.",
    "Sales rose $4.0m, or 80%, to $(1.0)m.",
    "Sales rose $4.0m, or 100%, to $0.0m.",
    "Sales rose 9.0 points, or 180%, to 4.0%.",
  )
  expect passage_outcomes(text) == [:agrees]
}

test "a price or a place isn't taken for where revenue ended" {
  text = each("Sales rose $50m at $20 per unit.", "Sales rose 5,001 at 400 stores.")
  expect passage_outcomes(text) == [:unchecked]
  expect passage_outcomes("Sales were up $500m at $4.6m.") == [:flagged(:change)]
}

const revenues = "Revenue|Net sales|In Q3, revenues|Year to date sales|Revenue from tea"

test "a rise in revenue is flagged just when it's larger than its end, and can be mended" (
  subject: u8,
  end: Tenths,
  first: Tenths,
  second: Tenths,
) {
  scale = each("m", "")
  [rise, to, price, mix] = [first + second, end + 0, first + 0, second + 0].map(
    tenths => millions(tenths).replace("m", scale)
  ) else panic("there are four")
  move = each(
    "rose {rise} to {to}",
    "was {to}, up {rise}",
    "rose to {to}, due to {price} from price and {mix} from mix",
  )
  text = "{pick(revenues, subject)} {move}."

  // Each figure may be out by half a tenth.
  is_too_large = first + second > end + 1
  expect (text, passage_outcomes(text) is [:flagged(_)]) == (text, is_too_large)
  mends_end =
    fixes_for(text, 0, :exact).any(fix => fix.is_enough and fix.proposal.suspect == :figure(:end))
  expect (text, mends_end) == (text, is_too_large)
}
