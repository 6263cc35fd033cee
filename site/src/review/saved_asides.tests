import ../reading/tokens { tokens_of }
import ./draft_helpers { Draft, all_aside }
import ./helpers { cards_of }

test "respelled initials end a sentence after just the letters that they did in the earlier page" {
  letter = Char(each("ABCDEFGHIJKLMNOPQRSTUVWXYZ".bytes))
  text = as_read_before_initials("Sales at Acme A.{letter}. rose")
  has_stop = tokens_of(text).any(token => token.meaning is :stop)
  expect (text, has_stop) == (text, letter is not 'E' | 'G' | 'I' | 'S' | 'U')
}

test "an entry with no offset covers each like card in its sentence, and is saved with none" {
  text = "Sales rose 30% to 220 from 200, and Sales rose 30% to 220 from 200."
  var draft = Draft { text }
  draft.set_aside(1)
  expect draft.statuses() == [:flagged, :aside]
  saved = draft.asides.map(aside => SavedAside { ..saved_form(aside), offset: none })
  draft.asides = up_to_date(saved, cards_of(text), text, :in_long_numbers)
  expect draft.statuses() == [:aside, :aside]
  expect draft.asides.map(saved_form) == saved
}

// The earlier page read "U.K." as this one reads "U-K.", and its entries had the draft's own words.
fn Draft.reopened(self) -> Draft {
  text = @text.replace("U-K", "U.K")
  saved = @asides.map(saved_form).map(it => SavedAside {
    ..it,
    title: it.title.replace("U-K", "U.K"),
    words: it.words.replace("U-K", "U.K"),
    knows_initials: false,
  })

  Draft { text, asides: up_to_date(saved, cards_of(text), text, :in_long_numbers) }
}

const cut_short = "Revenue rose $5.0m, or 14%, to $4.1m in the U-K. from $3.6m."

test "a card that was aside before initials were read stays aside, and can be brought back" {
  text = each(
    cut_short,
    "Revenue rose $5.0m, or 14%, to $4.1m in the U-K., an improvement on last year's $3.6m.",
    "Revenue rose $0.5m in the U-K. to $4.1m from $4.6m, an increase of 11%.",
    "Net loss in the U-K. fell 50% to $(5.0)m from $(4.0)m, an increase of $1.0m.",
    "U-K. revenue rose to $4.1m from $4.6m.",
    "Revenue was $10.0m. U-K. revenue was $3.0m. U-K. revenue was $3.5m.",
  )
  var draft = all_aside(text).reopened()
  expect (text, draft.warnings()) == (text, ["Aside"])
  draft.insert(0, "Note. ", 1)
  expect (text, draft.warnings(), draft.asides.size) == (text, ["Aside"], 1)
  draft.bring_back(draft.statuses().find(:aside) else panic("it's aside"))
  expect draft.asides.is_empty()
}

test "so does one that had just been reworded, moved or copied" {
  (text, warnings) = each(
    (cut_short.replace("rose", "grew"), "Aside"),
    ("Tax was low.\n\n{cut_short}", "Aside"),
    ("{cut_short}\n\nTax was low.\n\n{cut_short}", "Aside, Aside"),
  )
  var draft = all_aside("{cut_short}\n\nTax was low.")
  draft.rewrite(text)
  expect draft.reopened().warnings().join(", ") == warnings
}

test "one that wasn't aside then, or has another warning now, is shown" {
  var draft = all_aside(cut_short)
  draft.retype("14%", "41%")
  expect draft.reopened().warnings() == ["Can’t all be true"]
  expect all_aside(cut_short.replace("$3.6m", "$4.6m")).reopened().warnings() == ["Wrong direction"]

  // These two moves have the same end.
  draft = Draft {
    text: "U-K. sales rose 50% to $4.6m from $4.1m, and down 30% from $4.8m last quarter.",
  }

  draft.set_aside(0)
  expect draft.reopened().warnings() == ["Aside", "Can’t all be true"]
}
