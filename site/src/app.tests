import test_tabs { css, open_tab }

with test_tabs

test "the first screen checks a sample that has one mistake of each kind" {
  tab = open_tab("/")
  expect tab.texts(css("hgroup > *")) == ["4 warnings", "2 add up"]
  expect tab.texts(css(".subject"))
    == ["Revenue", "Operating profit", "Gross margin", "Operating expenses", "Cash", "Net debt"]
  expect tab.texts(css(".headline")) == [
    "Adds up",
    "Can’t all be true",
    "Points, not percent",
    "Causes miss the total",
    "Wrong direction",
    "Adds up",
  ]
  expect tab.texts(css("article.selected .subject")) == ["Operating profit"]
}

test "each figure is marked with its part, and only a false statement is underlined" {
  tab = open_tab("/")
  tab.type(
    "Commentary",
    "Café sales rose 12% to €4.6m from €4.1m, due to €0.5m from tea. Tax fell to 9 from 5.",
  )
  expect tab.texts(css(".marks [data-mark=start]")) == ["€4.1m", "5"]
  expect tab.texts(css(".marks [data-mark=end]")) == ["€4.6m", "9"]
  expect tab.texts(css(".marks [data-mark=change]")) == ["12%"]
  expect tab.texts(css(".marks [data-mark=cause]")) == ["€0.5m"]
  expect tab.texts(css(".marks [data-status=flagged]")).join(" ") == "Tax fell to 9 from 5"
  expect tab.texts(css("article.selected .explanation"))
    == ["5 to 9 is a rise, but the text says “fell”."]
}

test "the tally doesn't count a doubtful or unchecked statement as adding up" {
  tab = open_tab("/")
  tab.type(
    "Commentary",
    "Sales rose 5%. Tax rose 2%. Cash rose to $4.6m from $5m. Debt fell to 1 from 3.",
  )
  expect tab.texts(css("hgroup > *")) == ["No warnings", "1 in doubt · 1 adds up · 2 not checked"]
  tab.type("Commentary", "")
  expect tab.is_visible("Nothing to check yet") and tab.count(css("article")) == 0
}

test "opening a card selects its sentence" {
  tab = open_tab("/")
  tab.click(css("#card-4 .title"))
  expect tab.texts(css(".marks .selected")).join(" ")
    == "Cash rose to $950 thousand from $1.2 million"
}
