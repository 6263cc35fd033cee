import ./draft_helpers { Draft, all_aside }
import ./helpers { cards_of, pick }

const expenses =
  "Operating expenses were $12.0m, up from $10.0m, reflecting $0.5m of restructuring charges."

const cloud = """
  Revenue was $100.0m. Gross profit was $40.0m.

  We had cloud revenue of $30.0m, with a gross margin of 70%. Revenue of $3.0m slipped into Q4.
  """

test "each card that's flagged or in doubt goes aside alone, and comes back" {
  var draft = Draft {
    text: "{cloud}\n\n{expenses} Cash rose to $4.6m from $5m. Tax rose to 5 from 3.",
  }

  verdicts = draft.statuses()
  expect verdicts == [:doubt, :flagged, :unchecked, :flagged, :doubt, :agrees]
  for index, verdict in verdicts {
    var expected = copy verdicts
    if verdict is :flagged | :doubt { expected[index] = :aside }
    draft.set_aside(index)
    expect draft.statuses() == expected
    draft.bring_back(index)
    expect draft.statuses() == verdicts and draft.asides.is_empty()
  }
}

test "another statement with the same figures and warning stays as it was" {
  text = each(
    "Sales rose 30% to 220 from 200. Costs rose 30% to 220 from 200.",
    "Sales rose 30% to 220 from 200, and costs rose 30% to 220 from 200.",
    "In Asia, sales rose 30% to 220 from 200.\n\nIn Europe, sales rose 30% to 220 from 200.",
  )
  var draft = Draft { text }
  draft.set_aside(1)
  expect draft.statuses() == [:flagged, :aside]
}

test "so does another share in its sentence" {
  var draft = Draft {
    text: "Sales were $9.0m. Gross profit was $4.0m. Net income was $1.0m. Gross margin was 70% and net margin was 70%.",
  }

  draft.set_aside(1)
  expect draft.statuses() == [:flagged, :aside]
}

test "word-for-word copies go aside together, and come back together" {
  var draft = Draft { text: "{expenses}\n\n{expenses}" }
  draft.set_aside(0)
  expect draft.statuses() == [:aside, :aside]
  draft.bring_back(1)
  expect draft.statuses() == [:flagged, :flagged]
}

test "a statement stays aside as it's touched up" {
  (old_words, new_words) = each(
    ("Operating expenses", "Total opex"),
    ("Operating", "Cash rose to $9.0m from $8.0m. Operating"),
    ("reflecting", "due to"),
    ("$12.0m", "$12.0 million"),
    ("$0.5m", "about $500k"),
    ("up from", "compared with"),
    ("charges.", "charges, as planned. Tax rose 2%."),
  )
  var draft = all_aside(expenses)
  draft.change(old_words, new_words, each(true, false))
  expect (draft.text, draft.warnings(), draft.asides.size) == (draft.text, ["Aside"], 1)
}

test "a share and two values stay aside as their sentences and others change" {
  (old_words, new_words) = each(
    ("We had cloud", "Last, we booked cloud"),
    ("70%", "about 70.0%"),
    ("with a gross margin of 70%", "at a 70% gross margin"),
    ("$40.0m", "$41.0m"),
    ("Revenue was $100.0m", "Total revenue reached $100 million"),
    ("Revenue was", "Revenue of $100.0m is a record. Revenue was"),
    ("Revenue was", "Outlook\n\nRevenue was $7.0m.\n\nResults\n\nRevenue was"),
    ("slipped into", "moved into"),
  )
  var draft = all_aside(cloud)
  draft.change(old_words, new_words, each(true, false))
  expect (draft.text, draft.warnings()) == (draft.text, ["Aside", "Aside"])
}

test "a new mistake isn't hidden by an old one, which is aside again once that's mended" {
  (text, right, wrong, warnings) = each(
    (expenses, "up from", "down from", "Wrong direction"),
    (expenses, "up from", "up 50% from", "Can’t all be true"),
    (expenses, "$12.0m", "$21.0m", "Causes miss the total"),
    (expenses, "$0.5m", "$0.5bn", "Causes miss the total"),
    ("Cash rose to $4.6m from $5m.", "$5m", "$5.0m", "Wrong direction"),
    ("Profit was $2.0m on sales of $9.0m, a margin of 50%.", "$2.0m", "$3.0m", "Share is off"),
    (cloud, "70%", "170%", "Aside, Share is off"),
    (cloud, "Q4.", "Q4. Revenue was $110.0m.", "Two values, Aside"),
  )
  is_typed = each(true, false)
  var draft = all_aside(text)
  draft.change(right, wrong, is_typed)
  expect (draft.text, draft.warnings().join(", ")) == (draft.text, warnings)
  draft.change(wrong, right, is_typed)
  expect draft.warnings().all(warning => warning == "Aside")
}

test "a like sentence that's put beside it, or where it was, isn't aside" {
  like = expenses.replace("restructuring charges", "launch events")
  gap = each(" ", "\n\n")
  var draft = all_aside(expenses)
  draft.rewrite("{like}{gap}{expenses}")
  expect draft.warnings() == ["Causes miss the total", "Aside"]
  draft.rewrite("{like}{gap}{expenses}{gap}{like}")
  expect draft.warnings() == ["Causes miss the total", "Aside", "Causes miss the total"]
  draft.rewrite("{like}{gap}{like}")
  expect draft.warnings() == ["Causes miss the total", "Causes miss the total"]
  draft.rewrite("")
  draft.rewrite(like)
  expect draft.warnings() == ["Causes miss the total"]
}

test "it stays aside when it's cut and pasted, and can be touched up there" {
  var draft = all_aside("{expenses}\n\nTax rose 2%.")
  draft.retype("charges", "costs")
  moved = expenses.replace("charges", "costs")
  draft.rewrite("Tax rose 2%.")
  draft.rewrite("Tax rose 2%.\n\n{moved}")
  draft.retype("reflecting", "due to")
  expect (draft.warnings(), draft.asides.size) == (["Aside"], 1)
}

test "retyping the whole draft leaves no entry behind" {
  var draft = all_aside(expenses)
  draft.rewrite("N")
  draft.rewrite("Note. {expenses}")
  draft.retype("reflecting", "due to")
  expect (draft.warnings(), draft.asides.size) == (["Aside"], 1)
}

test "copies each stay aside as they're touched up, and then come back apart" {
  var draft = all_aside("{expenses}\n\n{expenses}")
  draft.retype("reflecting", "due to")
  expect draft.warnings() == ["Aside", "Aside"]
  draft.bring_back(1)
  expect draft.warnings() == ["Aside", "Causes miss the total"]
}

// Each paragraph has the same figures and warning. The model knows them by their place in a list.
data Paragraph { name: Text, opening: Text = "", closing: Text = "", is_aside: Bool = false }
type Step = add | remove | reword | extend | move | toggle

fn text_of(paragraphs: [Paragraph]) -> Text {
  paragraphs
    .map(it => "{it.opening}{it.name} sales rose 30% to 220 from 200{it.closing}.")
    .join("\n\n")
}

test "through any edits, just the sentences that were set aside are" (steps: List<(Step, u8, u8)>) {
  var paragraphs: List<Paragraph> = [Paragraph { name: "Café", is_aside: true }]
  var draft = all_aside(text_of(paragraphs))
  for number, (step, here, there) in steps.first_items(20) {
    (at, to) = (here % paragraphs.size, there % paragraphs.size)
    match step {
      :add => paragraphs.insert(to + here % 2, Paragraph { name: "Bra{"n".repeat(number)}d" })
      :remove => if paragraphs.size > 1 { _ = paragraphs.remove(at) }
      :reword => paragraphs[at].opening = if there % 2 == 0 { "Our " } else { "In all, " }
      :extend => paragraphs[at].closing += ", we think"
      :move => {
        cut = paragraphs.remove(at)
        draft.rewrite(text_of(paragraphs))
        paragraphs.insert(to, cut)
      }
      :toggle => {
        if paragraphs[at].is_aside { draft.bring_back(at) } else { draft.set_aside(at) }
        paragraphs[at].is_aside = not paragraphs[at].is_aside
      }
    }

    draft.rewrite(text_of(paragraphs))
    expect draft.statuses()
      == paragraphs.map(it => if it.is_aside { Status.aside } else { Status.flagged })
  }
}

// In each pair, the second sentence has the first one's warning and figures.
const look_alikes = [
  ("We had cloud revenue of $30.0m, with a gross margin of 70%.", "Gross margin was 70%."),
  ("Gross margin was 70%.", "Gross margin was 70%, a record."),
  ("Headcount rose 30% to 220 from 200.", "Headcount rose 30% to 220 from 200 in Asia."),
  ("Headcount rose 30% to 220 from 200.", "In all, headcount rose 30% to 220 from 200."),
  ("Cash rose to $4.1m from $4.6m.", "Debt was $4.1m, up from $4.6m."),
  ("Rent rose $2.0m, due to $0.5m from moves.", "Rent rose $2.0m, due to $0.5m from leases."),
]

const amounts = "Revenue was $100.0m. Gross profit was $40.0m.\n\n"

test "a new sentence has its own warning, however it's put beside one that's aside" (
  picks: [u8; 4],
  is_before: Bool,
) {
  (aside, added) = look_alikes[picks[0] % look_alikes.size]
  head = amounts + ["", "- "][picks[1] % 2]
  gap = [" ", "\n", "\n\n", "\n- "][picks[2] % 4]
  step = [1, 7, added.size, 999][picks[3] % 4]
  var draft = all_aside(head + aside)
  if is_before {
    draft.insert(head.size, added + gap, step)
  } else {
    draft.insert(draft.text.size, gap + added, step)
  }

  for _ in 0..2 {
    hidden = draft.warnings().map(warning => warning == "Aside")
    expect (draft.text, hidden) == (draft.text, [not is_before, is_before])
    draft.insert(draft.text.size, "\n", 1)
  }
}

test "so has one that's typed beside a sentence that has since lost its warning" {
  (aside, added) = look_alikes[0]
  var draft = all_aside(amounts + aside)
  draft.retype(", with a gross margin of 70%", each("", ", with a gross margin of 40%"))
  draft.insert(amounts.size, "{added} ", 1)
  expect draft.warnings() == ["Share is off"]
}

test "so has a second mistake in the same sentence" {
  var draft = all_aside("{amounts}Gross margin was 70%.")
  draft.insert(draft.text.size - 1, ", and gross margin was 70%", 1)
  draft.insert(0, "\n", 1)
  expect draft.warnings() == ["Aside", "Share is off"]
}

test "a later copy is aside until it's reworded, unless it has taken the first one's place" {
  var draft = all_aside(expenses)
  draft.insert(expenses.size, "\n\n{expenses}", each(1, 999))
  var moved = copy draft
  draft.retype("reflecting", "due to")
  expect draft.warnings() == ["Aside", "Aside"]
  draft.retype("reflecting", "driven by")
  expect draft.warnings() == ["Aside", "Causes miss the total"]
  moved.insert(moved.text.size, "\n", 1)
  moved.rewrite("{expenses}\n", caret: 0)
  moved.retype("reflecting", "driven by")
  expect (moved.warnings(), moved.asides.size) == (["Aside"], 1)
}

const flat = "Revenue was flat at $10.0m, compared with $10.2m."

test "a card comes back with a word for another direction, but not with one for the same" {
  (text, old_words, new_words, warning) = each(
    (flat, "was flat at", "rose to", "Wrong direction"),
    (flat, "flat", "unchanged", "Aside"),
    ("Tax expense worsened to $4.0m from $6.0m.", "worsened", "rose", "Wrong direction"),
    ("Headcount rose 30% to 220 from 200.", "rose", "grew", "Aside"),
  )
  var draft = all_aside(text)
  draft.change(old_words, new_words, each(true, false))
  expect draft.warnings() == [warning]
}

// Each row's words say one thing: up, down, flat, better, worse, or nothing.
const sayings = [
  "rose|grew|Increased|was up|widened",
  "fell|declined|was down|narrowed",
  "was flat|was unchanged",
  "improved|recovered|strengthened",
  "worsened|deteriorated|weakened",
  "changed|moved",
]

test "a card stays aside just when its warning is the same, and its word says nothing new" (
  picks: [u8; 2],
  first: u8,
  second: u8,
) {
  (was, now) = (first % sayings.size, second % sayings.size)
  template = each(
    "Sales <> 50% to $5m from $5m.",
    "Costs <> 50% to $4.0m from $6.0m.",
    "Backlog <> 30% to 220 from 200.",
    "Net loss <> $9.0m to a profit of $1.0m from a loss of $2.0m.",
  )
  (old_word, new_word) = (pick(sayings[was], picks[0]), pick(sayings[now], picks[1]))
  var draft = all_aside(template.replace("<>", old_word))
  warning = cards_of(draft.text)[0].headline()
  draft.change(old_word, new_word, each(true, false))
  stays = cards_of(draft.text)[0].headline() == warning and (now == was or now == sayings.size - 1)
  expect (old_word, draft.text, draft.warnings() == ["Aside"]) == (old_word, draft.text, stays)
}
