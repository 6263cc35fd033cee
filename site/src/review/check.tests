import ./helpers { passage_outcomes }

test "what could be true before rounding agrees" {
  text = each(
    "Revenue rose 12% to $4.6 million from $4.1 million, driven by three items.",
    "Revenue rose 15% to $4.6 million from $4.1 million.",
    "Revenue rose 2% to $4.6 million from $4.6 million.",
    "Revenue rose $250,000 to $1.2 million from $950 thousand.",
    "Debt fell $300 million to $900 million from $1.2 billion.",
    "Margin rose 2 points, or 5%, to 42% from 40%.",
    "Margin rose 5% to 42% from 40%.",
    "Uptime rose 1% to 99% from 98%.",
    "Margin fell 150 bps to 40.5% from 42.0%, due to 200 bps from freight, offset by 50 bps from mix.",
    "Sales rose 12%, driven by 8 points of volume and 4 points of price.",
    "Sales were $4.6m, comprising $3.0m of goods and $1.6m of services.",
    "Sales fell 8% to $4.6m from $5.0m: $3.0m from goods and $1.6m from services.",
    "Costs improved 10% to $1.8m from $2.0m.",
    "The net loss narrowed 20% to $4.0m from $5.0m.",
    "Income fell $3.0m to a loss of $2.0m from a profit of $1.0m.",
    "EPS rose 5 cents to $1.05 from $1.00.",
    "The index rose 12 points to 4,612 from 4,600.",
    "Revenue rose more than 5% to $4.6m from $4.1m.",
    "Revenue rose about 20% to $4.75m from $4.10m.",
    "Profit rose $5.0m, reflecting a $7.0m increase in sales and a $2.0m increase in costs.",
    "Cash was unchanged at $4.6m, compared with $4.6m.",
  )
  expect passage_outcomes(text) == [:agrees]
}

test "what can't be true is flagged for the right reason" {
  (text, problem) = each(
    ("Revenue rose to $4.1m from $4.6m.", Problem.direction),
    ("Revenue rose to $900 million from $1.2 billion.", Problem.direction),
    ("Revenue rose to $4m from $5m.", Problem.direction),
    ("Income rose to a loss of $2m from a profit of $1m.", Problem.direction),
    ("The net loss narrowed to $5m from $3m.", Problem.direction),
    ("Revenue rose to $4.6m from $4.1m, a decrease of 12%.", Problem.direction),
    ("Cash was flat at $4.6m versus $4.1m.", Problem.direction),
    ("Revenue rose -5%.", Problem.percent),
    ("Revenue fell +5%.", Problem.percent),
    ("Revenue rose $(0.1)m.", Problem.change),
    ("Revenue fell +$0.1m to $4.6m.", Problem.change),
    ("Revenue rose 16% to $4.6m from $4.1m.", Problem.percent),
    ("Revenue rose 9% to $4.6m from $4.1m.", Problem.percent),
    ("Revenue rose 15% to $4.60m from $4.10m.", Problem.percent),
    ("Revenue rose more than 20% to $4.6m from $4.1m.", Problem.percent),
    ("Revenue rose $0.5m, or 20%, to $4.6m.", Problem.percent),
    ("Revenue rose $0.5 billion to $4.6 million from $4.1 million.", Problem.change),
    ("Margin rose 2% to 42.0% from 40.0%.", Problem.means_points),
    ("Margin rose 5 points to 42% from 40%.", Problem.means_percent),
    ("Revenue rose 12 points to $4.6m from $4.1m.", Problem.means_percent),
    ("Sales rose $0.9m, driven by $0.3m from price and $0.2m from mix.", Problem.causes),
    ("Sales fell $0.9m, due to $0.7m from price, offset by $0.2m from mix.", Problem.causes),
    ("Sales were $4.6m, comprising $3.0m of goods and $1.2m of services.", Problem.causes),
    (
      "Sales rose $0.5m, driven by three items: $0.3m from price and $0.2m from mix.",
      Problem.count,
    ),
  )
  expect passage_outcomes(text) == [:flagged(problem)]
}

test "what only a stretch of rounding saves is neither flagged nor accepted" {
  expect passage_outcomes("Revenue rose to $4.6m from $5m.") == [:doubt(:direction)]
  expect passage_outcomes("The rate rose 1% to 5% from 4%.") == [:doubt(:means_points)]
}

test "a statement that nothing could contradict isn't said to add up" {
  text = each(
    "Revenue rose 12% to $4.6m.",
    "Sales rose $0.9m, mainly due to $0.3m from price.",
    "Sales were $5m versus $4m.",
    "Sales rose to $5m, driven by $1m from price and $2m from mix.",
    "Sales rose $5m, driven by €1m from price and €2m from mix.",
  )
  expect passage_outcomes(text) == [:unchecked]
}

test "the setting for trailing zeros decides a round figure's range" {
  expect passage_outcomes("Staff rose by 50 to 1,200 from 1,123.") == [:agrees]
  expect passage_outcomes("Staff rose by 50 to 1,200 from 1,123.", zeros: :exact)
    == [:flagged(:change)]
  expect passage_outcomes("Sales rose 30% to $120m from $100m.") == [:flagged(:percent)]
  expect passage_outcomes("Sales rose 30% to $120m from $100m.", zeros: :all_rounded) == [:agrees]
}

test "a scale word is shared across a hedge, or any kind of space" {
  link = each(" to ", " to about ", "  to ", " to\u{a0}", " to \n")
  expect passage_outcomes("Sales rose 12% from $4.1{link}$4.6 million.") == [:agrees]
  expect passage_outcomes("Sales rose from $4.6{link}$4.1 million.") == [:flagged(:direction)]
}

test "a scale word isn't shared across other words" {
  expect passage_outcomes("Sales rose from $900 in our first week to $100 million.") == [:agrees]
}

test "more than a percentage has no top" {
  text = each(
    "Users grew more than 1,000% to 2 million from 500.",
    "Income fell more than 100% to a loss of $5m from a profit of $2k.",
    "Sales rose more than 99,999% to $999 trillion from $0.01.",
  )
  expect passage_outcomes(text) == [:agrees]
  expect passage_outcomes(text.replace("more than ", "")) == [:flagged(:percent)]
}

test "each hedge makes room on its own side of a figure" {
  (hedges, agreeing) = each(
    ("about,approximately,approx,around,roughly,nearly,almost,some,~,circa,c.", "117 120 123"),
    ("more than,over,at least,in excess of,>", "120 123 135"),
    ("less than,under,at most,no more than,as much as,<", "105 117 120"),
    ("", "120"),
  )
  for hedge in hedges.split(',') {
    for end in ["105", "117", "120", "123", "135"] {
      text = "Sales rose {hedge} 20% to ${end}.0m from $100.0m."
      expected: Outcome = if agreeing.contains(end) { :agrees } else { :flagged(:percent) }
      expect (text, passage_outcomes(text)) == (text, [expected])
    }
  }
}

test "a hedge isn't read backwards, or missed when it comes after its figure" {
  text = each(
    "Sales rose no less than 5% to $4.6m from $4.1m.",
    "Sales rose not more than 20% to $4.6m from $4.1m.",
    "Sales rose 5% or more to $4.6m from $4.1m.",
    "Sales rose 5%+ to $4.6m from $4.1m.",
    "Sales rose c.20% to $4.75m from $4.10m.",
  )
  expect passage_outcomes(text) == [:agrees]
}

test "every way to put a bound allows its own side, and no other" {
  (sign, is_floor) =
    each(("more than", true), ("greater than", true), ("less than", false), ("fewer than", false))
  (hedged, allows_more) = each(
    ("{sign} 20%", is_floor),
    ("no {sign} 20%", not is_floor),
    ("not {sign} 20%", not is_floor),
    ("20% or {sign.cut(' ').0}", is_floor),
    ("20%+", true),
  )
  for (end, is_true) in [("105", not allows_more), ("120", true), ("135", allows_more)] {
    text = "Sales rose {hedged} to ${end}.0m from $100.0m."
    expected: Outcome = if is_true { :agrees } else { :flagged(:percent) }
    expect (text, passage_outcomes(text)) == (text, [expected])
  }
}

test "words that lead to the next figure aren't a hedge on the last" {
  expect passage_outcomes("Sales rose $0.3m or more than 5% to $4.6m from $4.1m.")
    == [:flagged(:change)]
}

test "a list isn't added up if over six of its causes may count either way" {
  opening = "Profit rose $90m, driven by $1m from price"
  expect passage_outcomes(opening + ", $2m from costs".repeat(6)) == [:flagged(:causes)]
  expect passage_outcomes(opening + ", $2m from costs".repeat(7)) == [:unchecked]
}

type Dollars = Int where 1 <= it <= 9_000_000_000
type Decimals = Int where 0 <= it <= 3

table Scale | word: Str  | size: Int {
  dollars   | ""         | 1
  thousands | "k"        | 1000
  millions  | " million" | 1_000_000
  billions  | "bn"       | 1_000_000_000
}

data Style { scale: Scale, decimals: Decimals }

// Rounds as an analyst's spreadsheet would, with none of the page's own code.
fn decimal(top: Int, bottom: Int, decimals: Decimals) -> Text {
  shift = 10.pow(decimals)
  digits = (2 * top.abs() * shift + bottom) / (2 * bottom)
  whole = (digits / shift).with_commas()
  if decimals == 0 { whole } else { "{whole}.{(digits % shift).zero_pad(decimals)}" }
}

fn money(dollars: Int, style: Style) -> Text {
  "${decimal(dollars, style.scale.size, style.decimals)}{style.scale.word}"
}

test "a true sentence is never flagged, however each figure is rounded" (
  start: Dollars,
  price: Dollars,
  volume: Dollars,
  offset: Dollars,
  styles: [Style; 7],
  is_rise: Bool,
) {
  size = price + volume - offset
  if size <= 0 { return }
  (from, to) = if is_rise { (start + 0, start + size) } else { (start + size, start + 0) }
  text = "Sales {if is_rise { "rose" } else { "fell" }} {money(size, styles[0])}, "
    + "or {decimal(100 * size, from, styles[1].decimals)}%, "
    + "to {money(to, styles[2])} from {money(from, styles[3])}, "
    + "driven by {money(price, styles[4])} from price and {money(volume, styles[5])} from volume, "
    + "partly offset by {money(offset, styles[6])} from FX."
  [check] = checks_in(text, :exact) else panic("it's one statement")
  expect check.outcome is :agrees | :doubt(:direction)
  expect check.facts.causes.size == 3
}

test "one figure that's out by more than rounding is always flagged" (
  start: Dollars,
  price: Dollars,
  offset: Dollars,
  slip: Dollars,
  is_rise: Bool,
) {
  (from, to) = if is_rise { (start + 0, start + price) } else { (start + price, start + 0) }
  var amounts: List<Int> = [price, to, from, price + offset, offset]

  // Each sum has three figures, which may be out by half a dollar each.
  amounts[each(0..5)] += slip + 1
  written = amounts.map(amount => money(amount, Style { scale: :thousands, decimals: 3 }))
  text =
    "Sales {if is_rise { "rose" } else { "fell" }} {written[0]} to {written[1]} from {written[2]}, "
      + "driven by {written[3]} from price, partly offset by {written[4]} from FX."
  expect passage_outcomes(text) is [:flagged(:direction | :change | :causes)]
}

test "rose is never accepted for a fall, whatever the scales" (
  end: Dollars,
  drop: Dollars,
  style: Style,
) {
  exact = Style { scale: :thousands, decimals: 3 }
  plain = Style { scale: :dollars, decimals: style.decimals }
  expect passage_outcomes(
    "Sales rose to {money(end, plain)} from {money(end + drop, exact)}.",
    zeros: :exact,
  ) == [:flagged(:direction)]

  (to, from) = (money(end, style), money(end + drop, style))
  if to != from {
    expect passage_outcomes("Sales rose to {to} from {from}.")
      is [:flagged(:direction) | :doubt(:direction)]
  }
}
