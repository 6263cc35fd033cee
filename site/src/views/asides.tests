// Setting a warning aside, as the page shows it.
import test_tabs { BrowserTab, css, open_tab, wait }
import ./helpers { tally }

with test_tabs

const commentary = """
  Revenue rose 12% to $4.6m from $4.1m.

  Operating expenses were $12.0m, up from $10.0m, reflecting $0.5m of restructuring charges.

  Headcount rose 30% to 220 from 200.
  """
const headcount = "Headcount rose 30% to 220 from 200"

fn underlined(tab: BrowserTab) -> Text {
  tab.texts(css(".marks [data-status=flagged], .marks [data-status=doubt]"))
    .filter(run => run != "")
    .join(" ")
}

fn set_aside(tab: BrowserTab, index: Int) {
  tab.click(css("#card-{index} button", text: "Set aside"))
}

fn with_expenses_aside() -> BrowserTab {
  tab = open_tab("/")
  tab.type("Commentary", commentary)
  expect tally(tab) == ["2 warnings", "1 adds up"]
  set_aside(tab, 1)
  tab
}

test "a card that's set aside is closed and quiet, and is counted apart" {
  tab = with_expenses_aside()
  expect tally(tab) == ["1 warning", "1 adds up · 1 set aside"]
  expect tab.value("Commentary") == commentary and underlined(tab) == headcount
  expect tab.texts(css("#card-1 .title > span")) == ["Operating expenses", "Set aside"]
  expect tab.count(css("#card-1 > *")) == 1
  expect tab.texts(css(".marks [data-status=aside]:not([data-mark=plain])"))
    == ["$12.0m", "up", "$10.0m", "$0.5m"]
  for _ in 0..3 {
    tab.click("Next warning")
    expect tab.texts(css("article.selected .subject")) == ["Headcount"]
  }

  tab.click("Copy text")
  expect tab.is_visible("Copied, with 1 warning still open.")
  tab.click(css("#card-0 .title"))
  expect tab.count(css("#card-0 .aside")) == 0 and tab.count(css("#card-2 .aside")) == 1
}

test "it stays aside as text is added and its sentence is touched up, and after a reload" {
  set_time_limit(120s)
  tab = with_expenses_aside()
  tab.press_in("Commentary", "ctrl+home")
  tab.paste("Commentary", "Cash rose to $9.0m from $8.0m.\n\n")
  tab.press("ctrl+end")
  for _ in 0.."restructuring charges.\n\n{headcount}.".size { tab.press("left") }
  for key in ["p", "l", "a", "n", "n", "e", "d", "space"] {
    tab.press(key)
    expect tally(tab) == ["1 warning", "2 add up · 1 set aside"]
  }

  expect tab.value("Commentary")
    == "Cash rose to $9.0m from $8.0m.\n\n{commentary.replace("restr", "planned restr")}"
  wait(1s)
  tab.reload()
  expect tally(tab) == ["1 warning", "2 add up · 1 set aside"]
  expect tab.texts(css("article.selected .subject")) == ["Headcount"]
}

test "mending the other warning leaves none open" {
  tab = with_expenses_aside()
  tab.click(css("#card-2 .choice ins", text: "10%"))
  expect tally(tab) == ["No warnings", "2 add up · 1 set aside"]
  expect not tab.is_visible("Next warning")
  tab.click("Copy text")
  expect tab.is_visible("Copied.")
}

test "setting aside and bringing back are each one step to undo" {
  back: List<Text> = ["2 warnings", "1 adds up"]
  aside: List<Text> = ["1 warning", "1 adds up · 1 set aside"]
  tab = with_expenses_aside()
  tab.click("Undo")
  expect tally(tab) == back and tab.value("Commentary") == commentary
  tab.click("Redo")
  expect tally(tab) == aside
  tab.click(css("#card-1 .title"))
  expect tab.texts(css("#card-1 .headline")) == ["Causes miss the total"]
  expect tab.count(css("#card-1 .choice")) == 5 and tally(tab) == aside
  tab.click("Bring back")
  expect tally(tab) == back and underlined(tab).starts_with("Operating expenses were")
  expect tab.value("Commentary") == commentary
  tab.press("ctrl+z")
  expect tally(tab) == aside
}

test "typing straight afterward is a step of its own" {
  tab = with_expenses_aside()
  tab.type("Commentary", "Note. {commentary}")
  tab.click("Undo")
  expect tab.value("Commentary") == commentary and tally(tab)[1] == "1 adds up · 1 set aside"
}

test "another sentence with the same warning isn't aside" {
  set_time_limit(120s)
  tab = with_expenses_aside()
  tab.type(
    "Commentary",
    "{commentary}\n\nMarketing costs were $6.0m, up from $4.0m, reflecting $0.5m of launch events.",
  )
  expect tab.texts(css("#card-3 .headline")) == ["Causes miss the total"]
  expect tally(tab) == ["2 warnings", "1 adds up · 1 set aside"]
}

test "a card that's no longer flagged shows its verdict" {
  tab = with_expenses_aside()
  tab.type("Commentary", commentary.replace("reflecting", "including"))
  expect tab.texts(css("#card-1 .headline")) == ["Adds up"]
  expect tally(tab) == ["1 warning", "2 add up"]
}

test "New has nothing set aside, and undoing it brings that back" {
  tab = with_expenses_aside()
  for label in ["New", "Blank page", "Replace"] { tab.click(label) }
  tab.paste("Commentary", commentary)
  expect tally(tab) == ["2 warnings", "1 adds up"]
  for _ in 0..2 { tab.click("Undo") }
  expect tally(tab) == ["1 warning", "1 adds up · 1 set aside"]
}

test "a draft that was saved before there was a button opens, with its choice for zeros" {
  tab = open_tab("/")
  tab.store(:unsent, "draft", `{"text":"` + commentary.replace("\n", `\n`) + `","zeros":"exact"}`)
  tab.reload()
  expect tab.value("Commentary") == commentary and tally(tab) == ["2 warnings", "1 adds up"]
  tab.click("How it reads")
  expect tab.is_checked(css("input[value=exact]"))
}

test "two values and a share go aside too" {
  tab = open_tab("/")
  tab.type(
    "Commentary",
    """
      Revenue was $100.0m. Gross profit was $40.0m.

      We had cloud revenue of $30.0m, with a gross margin of 70%. Revenue of $3.0m slipped into Q4.
      """,
  )
  tinted = tab.texts(css(".marks span:not([data-mark=plain])"))
  expect tally(tab) == ["1 warning", "1 in doubt · 1 not checked"]
  set_aside(tab, 0)
  expect tally(tab) == ["1 warning", "1 not checked · 1 set aside"] and underlined(tab) == "70%"
  set_aside(tab, 1)
  expect tally(tab) == ["No warnings", "1 not checked · 2 set aside"] and underlined(tab) == ""
  expect tab.texts(css(".marks span:not([data-mark=plain])")) == tinted
  tab.click(css("#card-1 .title"))
  expect tab.texts(css("#card-1 .choice ins")).size == 4 and tab.is_visible("Share is off")
}

test "an open card closes, opens at a click in its sentence, and closes as that's typed in" {
  tab = open_tab("/")
  tab.type("Commentary", "{headcount}.")
  tab.click(css(".title"))
  set_aside(tab, 0)
  expect tab.texts(css(".headline")) == ["Set aside"]
  figure = tab.bounding_box(css(".marks [data-mark=word]"))
  field = tab.bounding_box("Commentary")
  tab.point_at("Commentary", figure.x - field.x + 1.0, figure.y - field.y + 5.0)
  tab.pointer_down()
  tab.pointer_up()
  expect tab.is_visible("Bring back")
  for key in ["t", "h", "e", "n", "space"] { tab.press(key) }
  expect tab.value("Commentary") == "Headcount then rose 30% to 220 from 200."
  expect tab.texts(css(".headline")) == ["Set aside"]
}

test "a double click doesn't set aside the card that takes its place" {
  tab = open_tab("/")
  tab.type("Commentary", "{headcount}. Rent rose 40% to 330 from 300. That is all.")
  tab.double_click(css("#card-0 .aside"))
  expect tally(tab) == ["1 warning", "1 set aside"]
    and tab.value("Commentary").contains("40% to 330 from 300")
}

test "two tabs share what's set aside" {
  first = with_expenses_aside()
  wait(1s)
  second = open_tab("/")
  second.type("Commentary", "Note. {commentary}")
  wait(1s)
  set_aside(first, 2)
  wait(1s)
  expect tally(second) == ["No warnings", "1 adds up · 2 set aside"]
  expect second.is_disabled("Undo") and first.value("Commentary") == "Note. {commentary}"
}

test "in a long draft, every copy stays aside as it's typed in" {
  set_time_limit(120s)
  tab = open_tab("/")
  tab.type("Commentary", "")
  tab.paste("Commentary", "{commentary}\n\n".repeat(60) + headcount)
  set_aside(tab, 2)
  tab.focus("Commentary")
  for key in ["space", "n", "o", "w"] { tab.press(key) }
  expect tab.value("Commentary").ends_with("{headcount} now")
  expect tally(tab) == ["60 warnings", "60 add up · 61 set aside"]
}

fn press_keys(tab: BrowserTab, words: Str) {
  for key in words.chars {
    tab.press(match key {
      ' ' => "space"
      '\n' => "enter"
      else => "{key}"
    })
  }
}

test "a new sentence that's typed in front of one that's aside has its own warning" {
  set_time_limit(120s)
  opening = "Revenue was $100.0m. Gross profit was $40.0m.\n\n"
  cloud = "We had cloud revenue of $30.0m, with a gross margin of 70%."
  typed = "Gross margin was 70%." + each(" ", "\n\n")
  tab = open_tab("/")
  tab.type("Commentary", opening + cloud)
  set_aside(tab, 0)
  tab.press_in("Commentary", "ctrl+end")
  for _ in 0..cloud.size { tab.press("left") }
  press_keys(tab, typed)
  for _ in 0..2 {
    expect tab.value("Commentary") == opening + typed + cloud
    expect tally(tab) == ["1 warning", "1 set aside"] and underlined(tab) == "70%"
    expect tab.texts(css(".headline")) == ["Share is off", "Set aside"]
    wait(1s)
    tab.reload()
  }
}

// The page saved this before it kept direction words, and before it read a start after a date.
const earlier_draft = `{"text":"Revenue was flat at $10.0m, compared with $10.2m.\n\nCash rose $2.0m, or 40%, to $10.0m as of June 30 from $8.0m.","zeros":"in_long_numbers","asides":[`
  + `{"headline":"Wrong direction","figures":["start money $10200000000000","end money $10000000000000"],"title":"Revenue","words":"Revenue was flat at $10.0m, compared with $10.2m","place":{"start":0,"end":48},"spots":[{"start":42,"end":48},{"start":20,"end":26}]},`
  + `{"headline":"Can’t all be true","figures":["end money $10000000000000","change money $2000000000000","change percent 40000000"],"title":"Cash","words":"Cash rose $2.0m, or 40%, to $10.0m as of June 30 from $8.0m","place":{"start":51,"end":85},"spots":[{"start":79,"end":85},{"start":61,"end":66},{"start":71,"end":74}]}]}`

test "an earlier draft's cards are still aside, until one gains a direction" {
  tab = open_tab("/")
  tab.store(:unsent, "draft", earlier_draft)
  tab.reload()
  text = tab.value("Commentary")
  expect text.starts_with("Revenue was flat") and tally(tab) == ["No warnings", "2 set aside"]
  tab.type("Commentary", text.replace("flat", "unchanged"))
  expect tally(tab) == ["No warnings", "2 set aside"]
  tab.type("Commentary", text.replace("was flat at", "rose to"))
  wait(1s)
  tab.reload()
  expect tab.texts(css(".headline")) == ["Wrong direction", "Set aside"]
}

// The page saved this while it cut a sentence at "plc.", and so hadn't read the second cause.
const cut_entry = `{"headline":"Causes miss the total","figures":["change money $1500000000000","cause money $300000000000"],"senses":["up"],"title":"Revenue","words":"Revenue rose $1.5m, driven by $0.3m from Acme plc","place":{"start":0,"end":49},"spots":[{"start":13,"end":18},{"start":30,"end":35}],"offset":0,"hold":"chosen"}`

test "a card that was cut short at initials is still aside, until it gains a figure" {
  text = "Revenue rose $1.5m, driven by $0.3m from Acme plc. and $0.6m from Asia."
  tab = open_tab("/")
  tab.store(:unsent, "draft", `{"text":"` + text + `","asides":[` + cut_entry + `]}`)
  tab.reload()
  expect tab.value("Commentary") == text and tally(tab) == ["No warnings", "1 set aside"]
  for (cause, headline) in [("$600k", "Set aside"), ("$0.7m", "Causes miss the total")] {
    tab.type("Commentary", text.replace("$0.6m", cause))
    wait(1s)
    tab.reload()
    expect tab.texts(css(".headline")) == [headline]
  }
}
