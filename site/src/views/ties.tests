// Shares and two values, as the page shows them.
import test_tabs { css }
import ./helpers { tab_with, tally }

with test_tabs

const note = """
  Revenue was $164.2m, compared with $151.9m a year ago. This represents an increase of 8.1%. The increase of $12.3m was due to price.

  Gross profit rose to $67.6m from $60.8m. Gross margin was 41.2%, compared with 40.0%.

  SG&A was $45.2m, or 27.5% of revenue.

  Operating income was $22.4m, a margin of 13.6%.

  In summary, revenue of $164.2m was a record.
  """

const stale_share =
  "Revenue rose to $4.6m from $4.1m.\n\nGross profit was $2.0m, or 53% of revenue."

test "a true note has no warning, and each of its shares adds up" {
  tab = tab_with(note)
  expect tally(tab) == ["No warnings", "6 add up"]
  expect tab.texts(css("article[data-status=agrees] .subject")) == [
    "Revenue",
    "Gross profit",
    "Gross margin",
    "Gross margin, at the start",
    "SG&A as a share of revenue",
    "Operating income margin",
  ]
  expect tab.texts(css(".marks [data-mark=share]")) == ["41.2%", "40.0%", "27.5%", "13.6%"]
  expect tab.texts(css(".marks [data-mark=value]")) == ["$45.2m", "$22.4m", "$164.2m"]
}

test "a compared margin has just its two shares' cards, and both figures are tinted" {
  tab = tab_with(
    "Revenue rose to $100.0m from $80.0m. Gross profit rose to $40.0m from $28.0m. Gross margin was 40%, compared with 35%."
  )
  expect tally(tab) == ["No warnings", "4 add up"]
  expect tab.texts(css(".subject"))
    == ["Revenue", "Gross profit", "Gross margin", "Gross margin, at the start"]
  expect tab.texts(css(".marks [data-mark=share]")) == ["40%", "35%"]
}

test "a share shows its working, and marks its figures wherever they stand" {
  tab = tab_with(stale_share)
  expect tab.texts(css(".headline")) == ["Adds up", "Share is off"]
  expect tab.texts(css("article.selected .explanation"))
    == ["$2.0m over $4.6m is 43%. Rounding allows 41.9% to 45.1%, but not 53%."]
  expect tab.texts(css(".gauge .name")) == ["Percentage", "Gross profit", "Revenue"]
  expect tab.texts(css(".gauge .value:not(.muted)"))
    == ["52.5% to 53.5%", "$1.95m to $2.05m", "$4.55m to $4.65m"]
  expect tab.texts(css(".gauge .value.muted"))
    == ["41.9% to 45.1%", "$2.39m to $2.49m", "$3.64m to $3.9m"]
  expect tab.texts(css(".marks .selected")) == ["$4.6m", "$2.0m", "53%"]
  expect tab.texts(css(".marks [data-status=flagged]")) == ["53%"]
}

test "two values are in doubt, and each statement keeps its verdict" {
  tab = tab_with(note.replace("of $164.2m", "of $146.2m"))
  expect tally(tab) == ["No warnings", "1 in doubt · 6 add up"]
  expect tab.texts(css("article.selected .title > span")) == ["Revenue", "Two values"]
  expect tab.texts(css("article.selected .explanation"))[0]
    .starts_with("$164.2m and $146.2m can’t be equal")
  expect tab.texts(css(".gauge .value")) == ["$164.15m to $164.25m", "$146.15m to $146.25m"]
  expect tab.texts(css(".marks [data-status=doubt]")) == ["$164.2m", "$146.2m"]
}

test "a share that isn't checked says what's missing" {
  tab = tab_with("Revenue was $10.0m.\n\nEurope\n\nGross profit was $4.0m, or 50% of revenue.")
  expect tally(tab) == ["No warnings", "1 not checked"]
  expect tab.texts(css(".explanation"))
    == ["Found no value for revenue that’s tied to this by its section, period and currency."]
}

test "a division's margin has no warning and no offer, and its card says why" {
  tab = tab_with(
    "Revenue was $100.0m. Gross profit was $40.0m.\n\nCloud revenue rose 20% to $30.0m from $25.0m, with a gross margin of 70%."
  )
  expect tally(tab) == ["No warnings", "1 adds up · 1 not checked"]
  tab.click(css("article[data-status=unchecked] .title"))
  expect tab.texts(css(".explanation"))[0]
    .starts_with("This may be the margin of part of the business")
  expect tab.count(css(".choice")) == 0
  expect tab.texts(css(".marks .selected")) == ["70%"]
}

test "a jump brings a figure into view, and its card stays open until the analyst types" {
  set_time_limit(120s)
  tab = tab_with(stale_share.replace("\n\n", "\n\nAll is well.\n".repeat(30)))
  tab.click("Next warning")
  tab.click("Go to $4.6m in “Revenue rose to $4.6m…”")
  expect tab.texts(css(".marks .visited")) == ["$4.6m"]
  expect 0.0 < tab.bounding_box(css(".marks .visited")).y < 400.0
  expect tab.texts(css("article.selected .headline")) == ["Share is off"]
  tab.click("Go to 53% in “Gross profit was $2.0m,…”")
  expect 0.0 < tab.bounding_box(css(".marks .visited")).y < 800.0
  tab.press("1")
  expect tab.value("Commentary").ends_with("or 153% of revenue.")
  expect tab.count(css(".visited")) == 0
}

test "Next goes round shares and statements alike" {
  tab = tab_with("{stale_share} Tax rose to 3 from 5. Gross margin was 9%, up from 19%.")
  var seen = List<Text>()
  for _ in 0..4 {
    tab.click("Next warning")
    seen.extend(tab.texts(css("article.selected .subject")))
  }

  expect seen == ["Gross margin", "Gross profit as a share of revenue", "Tax", "Gross margin"]
}

test "a tie's card goes with its text" {
  tab = tab_with(note.replace("of $164.2m", "of $146.2m"))
  tab.click(css("article[data-status=doubt] .title"))
  tab.type("Commentary", "€")
  expect tab.is_visible("Nothing to check yet")
}

test "each slip in the note gives one warning, which offers the original figure" {
  set_time_limit(120s)
  (right, wrong) = each(
    ("8.1%", "9.1%"),
    ("$12.3m", "$13.3m"),
    ("41.2%", "44.2%"),
    ("40.0%", "38.0%"),
    ("27.5%", "29.5%"),
    ("13.6%", "15.6%"),
  )
  tab = tab_with(note.replace(right, wrong))
  expect tally(tab) == ["1 warning", "5 add up"]
  tab.click(css(".choice ins", text: right))
  expect tab.value("Commentary") == note
}

test "a stale summary is offered the other value, and the other says what it would break" {
  tab = tab_with(note.replace("of $164.2m", "of $146.2m"))
  expect tab.texts(css(".choice .place"))
    == ["“In summary, revenue of…”", "“Revenue was $164.2m, compared…”"]
  expect tab.texts(css(".choice ins")) == ["$164.2m", "$146.2m"]
  expect tab.texts(css(".choice .breaks"))
    == ["Would break “Revenue was $164.2m, compared…” and 3 more"]
  tab.click(css(".choice ins", text: "$164.2m"))
  expect tab.value("Commentary") == note
}

test "a choice changes one figure in another paragraph, and Undo puts it back" {
  tab = tab_with(stale_share)
  expect tab.texts(css(".choice .suspect")) == ["Percentage", "Gross profit", "Revenue"]
  expect tab.texts(css(".choice ins")) == ["43%", "$2.4m", "$3.8m"]
  expect tab.count(css(".breaks")) == 1
  expect tab.texts(css(".choice:last-of-type .breaks")) == ["Would break “Revenue rose to $4.6m…”"]
  tab.hover(css(".choice ins", text: "$3.8m"))
  expect tab.texts(css(".previewed")) == ["$4.6m"] and tab.value("Commentary") == stale_share
  tab.click(css(".choice ins", text: "$3.8m"))
  expect tab.value("Commentary") == stale_share.replace("$4.6m", "$3.8m")
  expect tab.texts(css(".headline")) == ["Wrong direction", "Adds up"]
  tab.click("Undo")
  expect tab.value("Commentary") == stale_share
}

test "a statement's own fix says if it would break a share" {
  tab = tab_with("Revenue rose 20% to $4.6m from $4.1m.\n\nTax was $2.00m, or 43.5% of revenue.")
  expect tab.texts(css(".choice ins")) == ["12%", "$3.8m", "$4.9m"]
  expect tab.texts(css(".breaks")) == ["Would break “Tax as a share of revenue”"]
  expect tab.count(css(".choice:last-of-type .breaks")) == 1
}

test "a card with many values offers the likeliest, and all of them once it's open" {
  tab = tab_with("Revenue was $5.0m. ".repeat(4) + "Revenue was $6.0m. That is all.")
  expect tab.texts(css(".choice ins")) == ["$5.0m", "$6.0m", "$6.0m"]
  expect tab.is_visible("Open the card for all 5 of its figures.")
  tab.click(css(".title"))
  expect tab.count(css(".choice")) == 5 and tab.count(css(".suspect small")) == 4
}

test "a long draft is tied out to its end, and a late warning has its choices once it's open" {
  set_time_limit(120s)
  tab = tab_with("{stale_share}\n\n".repeat(12))
  expect tally(tab) == ["12 warnings", "12 add up"]
  expect tab.count(css("#card-21 .choice")) == 0
  expect tab.is_visible("Open the card to choose which figure is wrong.")
  tab.click(css("#card-21 .title"))
  tab.click(css("#card-21 .choice ins", text: "43%"))
  expect tally(tab) == ["11 warnings", "13 add up"]
}

test "two values that differ by a loss are told apart, in words and in the chart" {
  tab = tab_with("Net income was $5.0m. Net income was a loss of $5.0m.")
  tab.click(css(".title"))
  expect tab.texts(css(".explanation"))[0].starts_with("$5.0m and −$5.0m can’t be equal")
  expect tab.texts(css(".gauge .name")) == ["$5.0m", "−$5.0m"]
  expect tab.texts(css(".gauge .value")) == ["$4.95m to $5.05m", "−$5.05m to −$4.95m"]
}
