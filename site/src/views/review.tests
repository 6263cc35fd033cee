import test_tabs { css, open_tab }

test "a skipped amount is untinted, and named even on a closed card" with test_tabs {
  tab = open_tab("/")
  tab.type(
    "Commentary",
    """
      Revenue rose $0.5m, or 14%, to $4.1m from a restated $4.6m.

      Cash rose $2.0m, or 17%, to $10.0m at June 30, 2026 from $12.0m at December 31, 2025.
      """,
  )
  expect tab.texts(css(".headline")) == ["Not checked", "Wrong direction"]
  expect tab.texts(css("#card-0:not(.selected) .explanation")) == [
    "Found no starting value to check this against. The page couldn’t tell what part “$4.6m” plays.",
  ]
  expect tab.texts(css(".marks [data-mark=start]")) == ["$12.0m"]
  expect tab.texts(css(".marks [data-mark=end]")) == ["$4.1m", "$10.0m"]
}
