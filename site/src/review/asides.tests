import ./cards { cards_in }
import ./findings { findings_in }
import ./tie_out { tie_out_of }

const expenses =
  "Operating expenses were $12.0m, up from $10.0m, reflecting $0.5m of restructuring charges."

const cloud = """
  Revenue was $100.0m. Gross profit was $40.0m.

  We had cloud revenue of $30.0m, with a gross margin of 70%. Revenue of $3.0m slipped into Q4.
  """

data Draft { text: Text, asides: List<Warning> = [] }

fn Draft.cards(self) -> List<Card> {
  cards_in(findings_in(@text, :in_long_numbers), tie_out_of(@text, :in_long_numbers))
}

fn Draft.statuses(self) -> List<Status> { statuses_of(@cards(), @asides, @text) }

fn Draft.set_aside(edit self, index: Int) { @asides = with_aside(@asides, @cards()[index], @text) }

fn Draft.bring_back(edit self, index: Int) {
  @asides = without_aside(@asides, @cards()[index], @text)
}

test "each card that's flagged or in doubt goes aside alone, and comes back" {
  var draft = Draft {
    text: "{cloud}\n\n{expenses} Cash rose to $4.6m from $5m. Tax rose to 5 from 3.",
  }

  verdicts = draft.statuses()
  expect verdicts == [:doubt, :flagged, :unchecked, :flagged, :doubt, :agrees]
  for index, verdict in verdicts {
    var expected = copy verdicts
    if verdict is :flagged | :doubt { expected[index] = :aside }
    draft.set_aside(index)
    expect draft.statuses() == expected
    draft.bring_back(index)
    expect draft.statuses() == verdicts and draft.asides.is_empty()
  }
}

test "another statement with the same figures and warning stays as it was" {
  text = each(
    "Sales rose 30% to 220 from 200. Costs rose 30% to 220 from 200.",
    "Sales rose 30% to 220 from 200, and costs rose 30% to 220 from 200.",
    "In Asia, sales rose 30% to 220 from 200.\n\nIn Europe, sales rose 30% to 220 from 200.",
  )
  var draft = Draft { text }
  draft.set_aside(1)
  expect draft.statuses() == [:flagged, :aside]
}

test "word-for-word copies go aside together, and come back together" {
  var draft = Draft { text: "{expenses}\n\n{expenses}" }
  draft.set_aside(0)
  expect draft.statuses() == [:aside, :aside]
  draft.bring_back(1)
  expect draft.statuses() == [:flagged, :flagged]
}
