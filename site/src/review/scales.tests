// One figure has a scale word and the other has none, which it may or may not share.
import ./check { Outcome, checks_in }
import ./helpers { Tenths, card_headings, millions, passage_outcomes }
import ./working { comparisons_of }

test "a guess about a scale word neither flags a true sentence nor ticks a false one" {
  expect passage_outcomes("Sales rose from $500 to $100k.") is not [:flagged(_)]
  expect passage_outcomes("Sales rose to $4.1 million from $4.6.") != [:agrees]
}

test "a t after a number means trillions" {
  expect card_headings("Assets rose $200bn to $1.2t from $1.0t.") == ["Assets: Adds up"]
  expect card_headings("Assets rose $500bn to $1.2t from $1.0t.") == ["Assets: Can’t all be true"]
}

type Whole = Int where 1 <= it <= 999

test "what's true of a whole number as it stands is never flagged" (start: Whole, end: Whole) {
  (word, size) = each(("k", 1000), (" million", 1_000_000))
  (currency, cents) = each(("", ""), ("$", ""), ("$", ".00"))
  change = each("", "by {currency}{(end * size - start).with_commas()}")
  (from, to) = ("from {currency}{start}{cents}", "to {currency}{end}{word}")
  is_start_first = each(true, false)

  // Such money shares the word for certain, so it doesn't stand as it's written.
  if is_start_first and currency == "$" and word == " million" and start <= 10 * end { return }
  text = "Sales rose {change} {if is_start_first { "{from} {to}" } else { "{to} {from}" }}."
  expect (text, passage_outcomes(text).any(outcome => outcome is :flagged(_))) == (text, false)
}

test "a wrong word never adds up because a scale word was left off" (low: Tenths, gap: Tenths) {
  // Both figures are in millions, and neither is over twice the other.
  high = low + 1 + gap % low
  (verb, start, end) = each(("rose", high, low + 0), ("fell", low + 0, high))
  written = each(
    [millions(start).replace("m", ""), millions(end)],
    [millions(start), millions(end).replace("m", "")],
    ["${start}", "${end} million"],
    ["${start} million", "${end}"],
  )
  move = each("from S to E", "to E from S", "from S last year to E")
  text = "Sales {verb} {move.replace("S", written[0]).replace("E", written[1])}."
  expect (text, passage_outcomes(text).has(:agrees)) == (text, false)
}

test "what hangs on a shared scale word is in doubt, and the rest is settled" {
  (text, outcome) = each(
    ("Sales rose from $500 to $100k.", Outcome.scale_unclear),
    ("Sales rose to $4.1 million from $4.6.", Outcome.scale_unclear),
    ("Net loss rose from $500 to $100k.", Outcome.scale_unclear),
    ("Users rose from 46 to 41 million.", Outcome.scale_unclear),
    ("Sales rose to $41 million from $46.", Outcome.scale_unclear),
    ("Sales rose from $900 to $41 million.", Outcome.agrees),
    ("Sales fell from $900 to $800 million.", Outcome.agrees),
    ("Sales rose to $4.6 million from $4.1.", Outcome.agrees),
    ("Sales rose from $4.65 to $4.10 million.", Outcome.flagged(:direction)),
    ("Sales rose 50% from $900 to $800 million.", Outcome.flagged(:direction)),
  )
  expect passage_outcomes(text) == [outcome]
}

test "money shares a million for certain" {
  expect passage_outcomes("Revenue rose from $46 to $41 million.") == [:flagged(:direction)]
}

test "money that shares a million or more reads as if it had the word itself" (
  start: Whole,
  end: Whole,
) {
  if start > 10 * end { return }
  word = each(" million", "m", " billion", " trillion")
  opening = "{each("Sales", "Net loss")} {each("rose", "fell")} from €{start}{each("", ".00")}"
  text = "{opening} to €{end}{word}."
  expect (text, passage_outcomes(text))
    == (text, passage_outcomes("{opening}{word} to €{end}{word}."))
}

// Each range in the chart, for a figure and then for what the rest allow.
fn charted(text: Str) -> List<Text> {
  comparisons_of(checks_in(text, :exact)[0], text).flat_map(
    comparison => [some(comparison.stated), comparison.needs].filter_map(
      value => value.map(given => comparison.range_text(given))
    )
  )
}

test "the chart is the same whether the start shares a scale word or has its own" (
  low: Tenths,
  gap: Tenths,
) {
  (before, word, after) = each(
    ("$", " million", ""),
    ("£", "k", ""),
    ("", " billion", ""),
    ("", " million", " euros"),
    ("-$", "m", ""),
  )
  [start, end] = [low + 0, low + gap].map(tenths => "{before}{tenths / 10}.{tenths % 10}")
    else panic("there are two")
  opening = "Profit changed {each("", "12% ")}from {start}"
  text = "{opening}{after} to {end}{word}{after}."
  expect (text, charted(text)) == (text, charted("{opening}{word}{after} to {end}{word}{after}."))
}
