import test_tabs { css, open_tab }
import ./examples
import ./views/helpers { tab_with, tally }

with test_tabs

test "the first screen checks a sample that has one mistake of each kind" {
  tab = open_tab("/")
  expect tally(tab) == ["4 warnings", "2 add up"]
  expect tab.texts(css(".subject"))
    == ["Revenue", "Operating profit", "Gross margin", "Operating expenses", "Cash", "Net debt"]
  expect tab.texts(css(".headline")) == [
    "Adds up",
    "Can’t all be true",
    "Points, not percent",
    "Causes miss the total",
    "Wrong direction",
    "Adds up",
  ]
  expect tab.texts(css("article.selected .subject")) == ["Operating profit"]
}

test "the example in README.md runs as it's shown there" {
  text = "Revenue rose 21% to $4.6m from $4.1m."
  tab = tab_with(text)
  expect tab.texts(css(".headline")) == ["Can’t all be true"]
  expect tab.texts(css(".explanation"))
    == ["The other figures make it 12%. Rounding allows 9.6% to 14.8%, but not 21%."]
  expect tab.texts(css(".suspect")) == ["Percentage", "Starting value", "Ending value"]
  expect tab.texts(css(".choice ins")) == ["12%", "$3.8m", "$5.0m"]
  tab.click(css(".choice ins", text: "12%"))
  expect tab.texts(css(".headline")) == ["Adds up"]
  tab.press_in("Commentary", "ctrl+z")
  expect tab.value("Commentary") == text
  tab.press_in("Commentary", "ctrl+y")
  expect tab.value("Commentary") == text.replace("21%", "12%")
}

test "each figure is marked with its part, and only a false statement is underlined" {
  tab = open_tab("/")
  tab.type(
    "Commentary",
    "Café sales rose 12% to €4.6m from €4.1m, due to €0.5m from tea. Tax fell to 9 from 5.",
  )
  expect tab.texts(css(".marks [data-mark=start]")) == ["€4.1m", "5"]
  expect tab.texts(css(".marks [data-mark=end]")) == ["€4.6m", "9"]
  expect tab.texts(css(".marks [data-mark=change]")) == ["12%"]
  expect tab.texts(css(".marks [data-mark=cause]")) == ["€0.5m"]
  expect tab.texts(css(".marks [data-status=flagged]")).join(" ") == "Tax fell to 9 from 5"
  expect tab.texts(css("article.selected .explanation"))
    == ["5 to 9 is a rise, but the text says “fell”."]
}

test "the tally doesn't count a doubtful or unchecked statement as adding up" {
  tab = open_tab("/")
  tab.type(
    "Commentary",
    "Sales rose 5%. Tax rose 2%. Cash rose to $4.6m from $5m. Debt fell to 1 from 3.",
  )
  expect tally(tab) == ["No warnings", "1 in doubt · 1 adds up · 2 not checked"]
  tab.type("Commentary", "")
  expect tab.is_visible("Nothing to check yet") and tab.count(css("article")) == 0
}

test "a wrong word for better or worse is mended without changing a figure" {
  tab = open_tab("/")
  tab.type("Commentary", "Gross margin improved 200 basis points to 38.0% from 40.0%.")
  expect tab.texts(css(".headline")) == ["Wrong direction"]
  tab.click(css(".choice ins", text: "worsened"))
  expect tab.value("Commentary") == "Gross margin worsened 200 basis points to 38.0% from 40.0%."
  expect tab.texts(css(".headline")) == ["Adds up"]
}

test "a card says that its word wasn't checked, even when it isn't selected" {
  tab = open_tab("/")
  tab.type(
    "Commentary",
    "SG&A as a percentage of sales improved 80 basis points to 27.5% from 28.3%. That is all.",
  )
  expect tally(tab) == ["No warnings", "1 not checked"]
  expect tab.texts(css(".headline")) == ["Not checked"]
  expect tab.texts(css("article:not(.selected) .explanation")) == [
    "The figures agree, but the word wasn’t checked. The page can’t tell which way is better here.",
  ]
}

test "a sentence that hangs on a shared scale word is in doubt, and its card says why" {
  tab = open_tab("/")
  tab.type("Commentary", "Sales rose from $500 to $100k.")
  expect tally(tab) == ["No warnings", "1 in doubt"]
  expect tab.texts(css(".headline")) == ["Scale unclear"]
  expect tab.texts(css(".explanation")) == [
    "Whether this is true depends on whether $500 and $100k share a scale word. Writing both in the same way would settle it.",
  ]
}

test "opening a card selects its sentence" {
  tab = open_tab("/")
  tab.click(css("#card-4 .title"))
  expect tab.texts(css(".marks .selected")).join(" ")
    == "Cash rose to $950 thousand from $1.2 million"
}

test "Next goes round the warnings, and the first fix for each clears the sample" {
  tab = open_tab("/")
  for subject in ["Gross margin", "Operating expenses", "Cash", "Operating profit"] {
    tab.click("Next warning")
    expect tab.texts(css("article.selected .subject")) == [subject]
    tab.click(css("article.selected .choice:first-of-type"))
  }

  expect tally(tab) == ["No warnings", "6 add up"]
  expect not tab.is_visible("Next warning")
}

test "Next and Copy text pass over a card that's only in doubt" {
  tab = tab_with("Revenue was $5.0m. Revenue was $4.6m. Costs fell to $3.3m from $3.0m.")
  expect tally(tab) == ["1 warning", "1 in doubt"]
  expect tab.texts(css(".headline")) == ["Two values", "Wrong direction"]
  for _ in 0..3 {
    tab.click("Next warning")
    expect tab.texts(css("article.selected .subject")) == ["Costs"]
  }

  tab.click("Copy text")
  expect tab.is_visible("Copied, with 1 warning still open.")
}

test "a click in a sentence opens its card, even after wide characters" {
  tab = open_tab("/")
  tab.type("Commentary", "€€€€€€€€€€€€ tax rose 2%.\nRent rose 3%.\nFuel rose 4%.")
  figure = tab.bounding_box(css(".marks [data-mark=change]", text: "3%"))
  field = tab.bounding_box("Commentary")
  tab.point_at("Commentary", figure.x - field.x + 2.0, figure.y - field.y + 5.0)
  tab.pointer_down()
  tab.pointer_up()
  expect tab.texts(css("article.selected .subject")) == ["Rent"]
}

test "on a phone the page fits, and Next scrolls to the sentence" {
  tab = open_tab("/")
  tab.resize(390, 800)
  for _ in 0..3 { tab.click("Next warning") }
  expect not tab.overflows_horizontally(css("html"))
  expect 0.0 < tab.bounding_box(css(".marks .selected[data-mark=end]")).y < 400.0
}

test "a long draft is checked to its end, and can still be typed in" {
  set_time_limit(120s)
  tab = open_tab("/")
  tab.type("Commentary", "")
  tab.paste("Commentary", "{examples.quarter_end}\n\n".repeat(40) + "Tax rose to 5 from ")
  expect tally(tab) == ["160 warnings", "80 add up · 1 not checked"]
  tab.press("3")
  expect tally(tab) == ["160 warnings", "81 add up"]
  tab.press("0")
  expect tally(tab) == ["161 warnings", "80 add up"]
}

test "random clicking, typing and reloading never breaks the page" {
  set_time_limit(120s)
  open_tab("/").run_random_steps(60)
}

test "a lone cost in brackets has its change tinted, but its word isn't checked" {
  tab = tab_with("Interest expense increased $2.0 million, or 67%, to $(5.0) million.")
  expect tab.texts(css(".headline")) == ["Not checked"]
  expect tab.texts(css(".explanation"))[0].contains("the word wasn’t checked")
  expect tab.count(css(".marks [data-mark=start]")) == 0
  expect tab.texts(css(".marks [data-mark=change]")) == ["$2.0 million", "67%"]
}

test "a figure for peers is left out, and has no tint" {
  tab = tab_with("Margin rose to 42%, compared with 45% for peers.")
  expect tab.texts(css(".headline")) == ["Not checked"]
  expect tab.count(css(".marks [data-mark=start], .marks [data-mark=change]")) == 0
}

test "a closing phrase is checked with the figures before it" {
  tab = tab_with("Revenue fell to $4.0m from $4.5m, which was a decrease of 11%.")
  expect tab.texts(css(".headline")) == ["Adds up"]
  expect tab.texts(css(".marks [data-mark=start]")) == ["$4.5m"]
  expect tab.texts(css(".marks [data-mark=change]")) == ["11%"]
}

test "flat and up are checked as one statement" {
  tab = tab_with("Revenue was flat at $4.6m versus $4.4m, up 5%.")
  expect tab.texts(css(".headline")) == ["Wrong direction"]
  expect tab.texts(css(".marks [data-mark=start]")) == ["$4.4m"]
  expect tab.texts(css(".marks [data-mark=change]")) == ["5%"]
}

test "statements on two lines keep their verdicts beside the card for their two values" {
  tab = tab_with("""
    Revenue fell to $4.0m from $4.5m, which was a decrease of 11%.
    Revenue was flat at $4.6m versus $4.4m, up 5%.
    """)
  expect tab.texts(css(".headline")) == ["Adds up", "Two values", "Wrong direction"]
}

test "a slip of scale in revenue is mended by a button" {
  tab = open_tab("/")
  tab.type("Commentary", "Revenue rose $500 million to $4.6 million.")
  tab.click(css(".choice ins", text: "$4.6 billion"))
  expect tab.value("Commentary") == "Revenue rose $500 million to $4.6 billion."
  expect tab.is_visible("No warnings")
}

test "a stale word in the next sentence is tinted, and mended without changing a figure" {
  text = "Revenue was $4.1 million, compared with $4.6 million. The increase was due to $0.3 million from price and $0.2 million from volume."
  tab = open_tab("/")
  tab.type("Commentary", text)
  expect tab.texts(css(".headline")) == ["Wrong direction"]
  expect tab.texts(css(".marks [data-mark=word]")) == ["increase"]
  expect tab.texts(css(".explanation"))
    == ["$4.6 million to $4.1 million is a fall, but the text says “increase”."]
  tab.click(css(".choice ins", text: "decrease"))
  expect tab.value("Commentary") == text.replace("increase", "decrease")
  expect tab.texts(css(".headline")) == ["Adds up"]
}

test "a sentence about some other thing has no tint" {
  tab = open_tab("/")
  tab.type(
    "Commentary",
    "Revenue rose to $4.6m from $4.1m. The increase in costs was due to $0.9m from rent and $0.4m from wages.",
  )
  expect tab.texts(css(".headline")) == ["Adds up"]
  expect tab.texts(css(".marks [data-mark=word]")) == ["rose"]
  expect tab.count(css(".marks [data-mark=cause]")) == 0
}
