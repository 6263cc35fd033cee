import test_tabs { css, open_tab }

with test_tabs

test "the examples show what they say they do" {
  tab = open_tab("/")
  tab.click("New")
  tab.click("Example: Close calls")
  expect tab.texts(css(".headline"))
    == ["Adds up", "Adds up", "Can’t all be true", "Points, not percent", "Too rounded to confirm"]
  tab.click("New")
  tab.click("Example: An annual report")
  expect tab.texts(css(".headline"))
    == ["Miscounted", "Causes miss the total", "Can’t all be true", "Wrong direction"]
}

test "the analyst's own draft is only replaced if they agree, and Undo brings it back" {
  tab = open_tab("/")
  tab.type("Commentary", "My notes")
  for (answer, text) in [("Cancel", "My notes"), ("Replace", "")] {
    tab.click("New")
    tab.click("Blank page")
    tab.click(answer)
    expect tab.value("Commentary") == text
  }

  tab.click("Undo")
  expect tab.value("Commentary") == "My notes"
}

test "copying gives the text as it stands, and mentions open warnings" {
  tab = open_tab("/")
  tab.click("Copy text")
  expect tab.copied() == tab.value("Commentary")
  expect tab.is_visible("Copied, with 4 warnings still open.")
}
