import test_tabs { css, open_tab, wait }

with test_tabs

const mistaken = "Café tax rose 20%. Sales rose 20% to $4.6m from $4.1m. Cash is $4.6m."

test "a fix changes just the figure that was chosen" {
  (suspect, sentence) = each(
    ("Percentage", "Sales rose 12% to $4.6m from $4.1m"),
    ("Starting value", "Sales rose 20% to $4.6m from $3.8m"),
    ("Ending value", "Sales rose 20% to $4.9m from $4.1m"),
  )
  tab = open_tab("/")
  tab.type("Commentary", mistaken)
  expect tab.texts(css(".choice del")) == ["20%", "$4.1m", "$4.6m"]
  expect tab.texts(css(".choice ins")) == ["12%", "$3.8m", "$4.9m"]
  tab.click(css(".suspect", text: suspect))
  expect tab.value("Commentary") == "Café tax rose 20%. {sentence}. Cash is $4.6m."
  expect tab.texts(css("article.selected .headline")) == ["Adds up"]
}

test "nothing changes while the analyst only looks" {
  tab = open_tab("/")
  tab.type("Commentary", mistaken)
  tab.click(css("#card-1 .title"))
  tab.hover(css(".suspect", text: "Starting value"))
  expect tab.texts(css(".previewed")) == ["$4.1m"]
  tab.press_in(css(".choice:first-of-type"), "tab")
  wait(10m)
  expect tab.value("Commentary") == mistaken
}

test "a double click doesn't also choose the fix that takes the first one's place" {
  tab = open_tab("/")
  tab.type("Commentary", "Sales rose $0.9m, or 40%, to $4.6m from $4.1m.")
  tab.double_click(css(".choice:first-of-type"))
  expect tab.value("Commentary") == "Sales rose $0.5m, or 40%, to $4.6m from $4.1m."
}

test "a fix is one step to undo, by a button or by the keys" {
  tab = open_tab("/")
  expect tab.is_disabled("Undo")
  tab.type("Commentary", mistaken)
  tab.click(css(".suspect", text: "Percentage"))
  mended = tab.value("Commentary")
  tab.type("Commentary", "{mended}!")
  tab.click("Undo")
  expect tab.value("Commentary") == mended
  tab.press_in("Commentary", "ctrl+z")
  expect tab.value("Commentary") == mistaken
  tab.press_in("Commentary", "ctrl+shift+z")
  expect tab.value("Commentary") == mended
}

test "typing is undone as far as its last pause" {
  tab = open_tab("/")
  tab.type("Commentary", "Sales")
  wait(2s)
  tab.type("Commentary", "Sales r")
  tab.type("Commentary", "Sales ro")
  tab.click("Undo")
  expect tab.value("Commentary") == "Sales"
  tab.click("Redo")
  expect tab.value("Commentary") == "Sales ro"
}

test "the draft is still there after a reload, even if it's empty" {
  typed = each(mistaken, "")
  tab = open_tab("/")
  tab.type("Commentary", typed)
  wait(1s)
  tab.reload()
  expect tab.value("Commentary") == typed
}

test "typing and checking go on when the draft can't be saved" {
  tab = open_tab("/")
  tab.set_storage_full(true)
  tab.type("Commentary", mistaken)
  expect tab.value("Commentary") == mistaken and tab.is_visible("1 warning")
}

test "two tabs work on one draft, and neither can undo the other's work" {
  first = open_tab("/")
  second = open_tab("/")
  first.type("Commentary", mistaken)
  wait(1s)
  second.type("Commentary", "Note. {mistaken}")
  wait(1s)
  expect first.is_disabled("Undo")
  first.click(css(".suspect", text: "Percentage"))
  wait(1s)
  expect second.value("Commentary")
    == "Note. Café tax rose 20%. Sales rose 12% to $4.6m from $4.1m. Cash is $4.6m."
}
