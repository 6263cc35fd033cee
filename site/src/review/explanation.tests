import ./check { checks_in }

fn explained(text: Str) -> Text { explanation(checks_in(text, :in_long_numbers)[0], text) }

test "a warning says what the other figures allow" {
  expect explained("Sales rose 20% to $4.6m from $4.1m.")
    == "The other figures make it 12%. Rounding allows 9.6% to 14.8%, but not 20%."
  expect explained("Sales fell $0.9m to $4.1m from $4.6m.")
    == "The other figures make it $0.5m. Rounding allows $0.4m to $0.6m, but not $0.9m."
  expect explained("Sales rose 9% to $5m from $0m.")
    == "The other figures make it 800%. Rounding allows 800% or more, but not 9%."
  expect explained("Sales fell 120% to $4m.")
    == "No values could make this true, however they were rounded."
}

test "a wrong direction is named" {
  expect explained("Debt rose to $900m from $1.2bn.")
    == "$1.2bn to $900m is a fall, but the text says “rose”."
  expect explained("Debt fell to $1.2bn from $900m.")
    == "$900m to $1.2bn is a rise, but the text says “fell”."
}

test "a missed total gives the gap, with offsets taken off" {
  expect explained("Sales fell $0.9m, due to $0.7m from price, offset by $0.2m from mix.")
    == "The causes come to −$0.5m, against a total of −$0.9m. Rounding can’t close a gap of $0.4m."
}

test "it says when only rounding saves a figure" {
  expect explained("Sales rose 14% to $4.6m from $4.1m.")
    == "The other figures suggest 12%, but 14% is possible before rounding."
}

test "it says what it didn't check" {
  expect explained("Sales cratered 12% to $4.6m from $4.1m.")
    == "The figures agree, but the word wasn’t checked. The page can’t tell which way the text says they went."
  expect explained("Interest expense increased $2.0m, or 67%, to $(5.0)m.")
    == "The figures agree, but the word wasn’t checked. The page can’t tell which way it points for a cost that’s written as a negative."
  expect explained("Sales rose 12% to $4.6m.") == "Found no starting value to check this against."
  expect explained("Sales rose to $4.6m from $4.1m, mainly due to $0.1m from mix.")
    == "These figures can all be true together. The causes weren’t added up, since the list may not be the whole story."
}

test "percent and points are told apart" {
  expect explained("Margin rose 2% to 42.0% from 40.0%.")
    == "The number in “2%” only fits as percentage points. As a relative change, the move is 5%."
  expect explained("Margin rose 5 points to 42% from 40%.")
    == "The number in “5 points” only fits as a relative change. As percentage points, the move is 2 points."
}
