// A direction word that's wrong must never get a tick, however the sentence is put.
import ./helpers { Tenths, first_fix, millions, passage_outcomes, pick }

test "a move doesn't add up if its verb wasn't read" {
  text = each(
    "Sales rose, as expected, by $0.5m to $4.1m from $4.6m.",
    "Sales rose 12% to $4.6m from $4.1m in Europe and 20% to $2.0m from $2.5m in Asia.",
    "Sales cratered 12% to $4.6m from $4.1m.",
    "Net loss fell $4.0m to $3.0m from a profit of $1.0m.",
  )
  expect passage_outcomes(text).last() == some(:word_unchecked)
}

// The last two aren't words that the page knows.
const rises = "rose|grew|were up|surged|leapt|spiked|rocketed|ballooned|are firming"
const falls = "fell|shrank|were down|slid|slumped|plummeted|dived|cratered|are sagging"
const parentheticals = "|, as expected,|, driven by price,| with volume| in Q3| 5% in Asia and"

data Move { picks: [u8; 3], low: Tenths, gap: Tenths, is_rise: Bool }

// Its figures all agree with each other.
fn Move.told_with(self, verbs: Str) -> Text {
  (low, high, change) = (millions(@low), millions(@low + @gap), millions(@gap))
  (start, end) = if @is_rise { (low, high) } else { (high, low) }
  figures = pick(
    "by {change} to {end} from {start}|from {start} to {end}, due to {change} from mix",
    @picks[0],
  )
  "Sales {pick(verbs, @picks[1])} {pick(parentheticals, @picks[2])} {figures}."
}

test "a wrong verb never adds up, whether or not it's known, and a right one isn't flagged" (
  move: Move,
) {
  (right, wrong) = if move.is_rise { (rises, falls) } else { (falls, rises) }
  expect not passage_outcomes(move.told_with(wrong)).has(:agrees)
  expect passage_outcomes(move.told_with(right)).all(outcome => outcome is not :flagged(_))
}

test "a move that needs no word for its direction still adds up" {
  text = each(
    "Sales went from $4.1m to $4.6m, or 12%.",
    "Sales +12% to $4.6m from $4.1m.",
    "Sales were $4.6m versus $4.1m, due to $0.3m from price and $0.2m from mix.",
  )
  expect passage_outcomes(text) == [:agrees]
}

test "a verb with an object is held to that object's figures" {
  expect passage_outcomes("Higher prices lifted revenue 11% to $4.1m from $4.6m.")
    == [:flagged(:direction)]
  expect passage_outcomes("We cut costs 12% to $4.6m from $4.1m.") == [:flagged(:direction)]
  expect passage_outcomes("Growth of 12% lifted margin to 42% from 40%.").last() == some(:agrees)
}

test "a wrong verb isn't excused by a right word after it" {
  text = each("Sales rose to $4.1m, down from $4.6m.", "Sales rose, falling to $4.1m from $4.6m.")
  expect passage_outcomes(text) == [:flagged(:direction)]
}

// V is a verb and W is a second word, which has a form for a rise and a form for a fall.
const two_word_sentences = [
  ("V to E, W from S", "up", "down"),
  ("V C to E, W from S", "up", "down"),
  ("V to E, W C from S", "up", "down"),
  ("V to E, W from S", "an increase", "a decrease"),
  ("V to E, W of C from S", "an increase", "a decrease"),
  ("V to E from S, W C", "up", "down"),
  ("V, W to E from S", "rising", "falling"),
  ("V, W C to E from S", "up", "down"),
]

test "with two words for one move, either is flagged if it's wrong, and is mended" (
  low: Tenths,
  gap: Tenths,
  is_rise: Bool,
  says_rose: Bool,
  says_up: Bool,
) {
  (template, up, down) = two_word_sentences[each(0..8)]
  (start, end) = if is_rise { (low + 0, low + gap) } else { (low + gap, low + 0) }
  move =
    template.replace("S", millions(start)).replace("E", millions(end)).replace("C", millions(gap))
  [text, right] = [(says_rose, says_up), (is_rise, is_rise)].map(((first, second)) => {
    verb = if first { "rose" } else { "fell" }
    "Sales {move.replace("V", verb).replace("W", if second { up } else { down })}."
  }) else panic("there are two")

  if text == right {
    expect passage_outcomes(text) == [:agrees]
  } else {
    expect (text, passage_outcomes(text)) == (text, [:flagged(:direction)])
    expect first_fix(text) == some(right)
  }
}

test "a second word that may be about something else isn't held against the verb" {
  text = each(
    "Sales rose to $4.1m, down from $4.6m last quarter.",
    "Sales rose to $4.1m, down from a record $4.6m.",
    "Sales rose to $4.1m, but were down from $4.6m.",
    "Sales rose sequentially to $4.1m, down from $4.6m.",
    "Sales grew 12%, down from 15%.",
    "Net loss narrowed to $(2)m, up from $(3)m.",
    "Sales slowed, rising 3% to $5.15m from $5.00m.",
  )
  expect passage_outcomes(text).all(outcome => outcome is not :flagged(_))
}

test "a second change that goes the same way is still checked" {
  expect passage_outcomes("Sales rose 12% to $4.6m, up 20% from $4.1m.").last()
    == some(:flagged(:percent))
}
