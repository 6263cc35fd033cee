// A direction word that's wrong must never get a tick, however the sentence is put.
import ./better_or_worse { Tenths, millions, outcomes, pick }

test "a move doesn't add up if its verb wasn't read" {
  text = each(
    "Sales rose, as expected, by $0.5m to $4.1m from $4.6m.",
    "Sales rose 12% to $4.6m from $4.1m in Europe and 20% to $2.0m from $2.5m in Asia.",
    "Sales cratered 12% to $4.6m from $4.1m.",
    "Net loss fell $4.0m to $3.0m from a profit of $1.0m.",
  )
  expect outcomes(text).last() == some(:word_unchecked)
}

// The last two aren't words that the page knows.
const rises = "rose|grew|were up|surged|leapt|spiked|rocketed|ballooned|are firming"
const falls = "fell|shrank|were down|slid|slumped|plummeted|dived|cratered|are sagging"
const asides = "|, as expected,|, driven by price,| with volume| in Q3| 5% in Asia and"

data Move { picks: [u8; 3], low: Tenths, gap: Tenths, is_rise: Bool }

// Its figures all agree with each other.
fn Move.told_with(self, verbs: Str) -> Text {
  (low, high, change) = (millions(@low), millions(@low + @gap), millions(@gap))
  (start, end) = if @is_rise { (low, high) } else { (high, low) }
  figures = pick(
    "by {change} to {end} from {start}|from {start} to {end}, due to {change} from mix",
    @picks[0],
  )
  "Sales {pick(verbs, @picks[1])} {pick(asides, @picks[2])} {figures}."
}

test "a wrong verb never adds up, whether or not it's known, and a right one isn't flagged" (
  move: Move,
) {
  (right, wrong) = if move.is_rise { (rises, falls) } else { (falls, rises) }
  expect not outcomes(move.told_with(wrong)).has(:agrees)
  expect outcomes(move.told_with(right)).all(outcome => outcome is not :flagged(_))
}

test "a move that needs no word for its direction still adds up" {
  text = each(
    "Sales went from $4.1m to $4.6m, or 12%.",
    "Sales +12% to $4.6m from $4.1m.",
    "Sales were $4.6m versus $4.1m, due to $0.3m from price and $0.2m from mix.",
  )
  expect outcomes(text) == [:agrees]
}

test "a verb with an object is held to that object's figures" {
  expect outcomes("Higher prices lifted revenue 11% to $4.1m from $4.6m.") == [:flagged(:direction)]
  expect outcomes("We cut costs 12% to $4.6m from $4.1m.") == [:flagged(:direction)]
  expect outcomes("Growth of 12% lifted margin to 42% from 40%.").last() == some(:agrees)
}

test "a wrong verb isn't excused by a right word after it" {
  text = each("Sales rose to $4.1m, down from $4.6m.", "Sales rose, falling to $4.1m from $4.6m.")
  expect outcomes(text) == [:flagged(:direction)]
}
