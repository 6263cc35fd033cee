import test_tabs { css, open_tab, wait }

test "each choice for zeros gives the ranges that it says, and outlasts a reload" with test_tabs {
  (zeros, ranges) = each(
    ("exact", ["$499,999.5 to $500,000.5", "19.5% to 20.5%"]),
    ("in_long_numbers", ["$495,000 to $505,000", "19.5% to 20.5%"]),
    ("all_rounded", ["$450,000 to $550,000", "15% to 25%"]),
  )
  tab = open_tab("/")
  tab.click("How it reads")
  tab.click(css("input[value={zeros}]"))
  tab.click("Done")
  wait(1s)
  tab.reload()
  tab.type("Commentary", "Sales rose 20% to $500,000.")
  expect tab.texts(css(".gauge .value")) == [ranges[0], ranges[1]]
}

test "a warning that the choice brings about has its fixes" with test_tabs {
  tab = open_tab("/")
  tab.type("Commentary", "Staff rose by 50 to 1,200 from 1,123.")
  expect tab.is_visible("No warnings")
  tab.click("How it reads")
  tab.click(css("input[value=exact]"))
  tab.click("Done")
  expect tab.texts(css(".choice ins")) == ["77", "1,150", "1,173"]
}

test "on a phone it opens at its top" with test_tabs {
  tab = open_tab("/")
  tab.resize(390, 800)
  tab.click("How it reads")
  wait(1s)
  expect tab.bounding_box(css("dialog h2")).y > 0.0
}

// When the guide gains a rule, add a few of its words here.
const words_of_rules = [
  // Setting a warning aside.
  "choose “Set aside” on its card",
  "a figure with a new value",
  "a word for a new direction",
  "“Bring back”",

  // Moves and their causes.
  "“net of” in brackets",
  "up to 0.5% of the start",
  "don’t start below zero",
  "an amount that was skipped",

  // The next sentence.
  "belongs to the statement before it",
  "left out, with its causes",
  "a bare “Growth”",
  "is checked alone",

  // Better and worse.
  "Higher is better for revenue",
  "For any other subject the figures are checked and the word isn’t.",
  "has “to”, “on” or “with”",

  // Values, shares and margins.
  "“Two values”",
  "A heading starts a section",
  "A margin’s base is revenue",
  "A part’s margin never uses tied values",
]

test "it gives the page's rules" with test_tabs {
  tab = open_tab("/")
  tab.click("How it reads")
  screen = tab.screen()
  for words in words_of_rules { expect screen.contains(words) }
}
