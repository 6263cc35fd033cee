import test_tabs { css, open_tab, wait }

test "each choice for zeros gives the ranges that it says, and outlasts a reload" with test_tabs {
  (zeros, ranges) = each(
    ("exact", ["$499,999.5 to $500,000.5", "19.5% to 20.5%"]),
    ("in_long_numbers", ["$495,000 to $505,000", "19.5% to 20.5%"]),
    ("all_rounded", ["$450,000 to $550,000", "15% to 25%"]),
  )
  tab = open_tab("/")
  tab.click("How it reads")
  tab.click(css("input[value={zeros}]"))
  tab.click("Done")
  wait(1s)
  tab.reload()
  tab.type("Commentary", "Sales rose 20% to $500,000.")
  expect tab.texts(css(".gauge .value")) == [ranges[0], ranges[1]]
}

test "a warning that the choice brings about has its fixes" with test_tabs {
  tab = open_tab("/")
  tab.type("Commentary", "Staff rose by 50 to 1,200 from 1,123.")
  expect tab.is_visible("No warnings")
  tab.click("How it reads")
  tab.click(css("input[value=exact]"))
  tab.click("Done")
  expect tab.texts(css(".choice ins")) == ["77", "1,150", "1,173"]
}

test "it gives the rule for better and worse, and that rule's limit" with test_tabs {
  tab = open_tab("/")
  tab.click("How it reads")
  expect tab.screen().contains("Higher is better for revenue")
  expect tab.screen().contains("For any other subject the figures are checked and the word isn’t.")
}

test "on a phone it opens at its top" with test_tabs {
  tab = open_tab("/")
  tab.resize(390, 800)
  tab.click("How it reads")
  wait(1s)
  expect tab.bounding_box(css("dialog h2")).y > 0.0
}

test "it gives the rules for flat, for subjects with to, and for revenue's start" with test_tabs {
  tab = open_tab("/")
  tab.click("How it reads")
  rule = each("up to 0.5% of the start", "has “to”, “on” or “with”", "don’t start below zero")
  expect tab.screen().contains(rule)
}

test "it gives the rules for a sentence that explains the one before" with test_tabs {
  tab = open_tab("/")
  tab.click("How it reads")
  rule = each("belongs to the statement before it", "left out, with its causes", "a bare “Growth”")
  expect tab.screen().contains(rule)
}

test "it gives the rules for tying figures out" with test_tabs {
  tab = open_tab("/")
  tab.click("How it reads")
  rules = [
    "is checked alone",
    "“Two values”",
    "A heading starts a section",
    "A margin’s base is revenue",
    "A part’s margin never uses tied values",
  ]
  expect rules.all(rule => tab.screen().contains(rule))
}

test "it says how to set a warning aside, and when that comes back" with test_tabs {
  tab = open_tab("/")
  tab.click("How it reads")
  rules = ["choose “Set aside” on its card", "a figure with a new value", "“Bring back”"]
  expect rules.all(rule => tab.screen().contains(rule))
}

test "it gives the rules for a skipped amount, brackets and a new direction" with test_tabs {
  tab = open_tab("/")
  tab.click("How it reads")
  rules = ["an amount that was skipped", "“net of” in brackets", "a word for a new direction"]
  expect rules.all(rule => tab.screen().contains(rule))
}
