// A phrase that closes a sentence by saying its move again.
import ./check { checks_in }
import ./helpers { Tenths, first_fix, millions, passage_outcomes, pick }

test "a closing phrase is held to the figures before it" {
  wrong = "Revenue fell to $4.0m from $4.5m, which was an increase of 11%."
  right = wrong.replace("an increase", "a decrease")
  expect passage_outcomes(wrong) == [:flagged(:direction)]
  expect first_fix(wrong) == some(right)
  expect passage_outcomes(right) == [:agrees]
  expect checks_in(right, :exact)[0].statement.percent?.span.text_in(right) == some("11%")
  expect passage_outcomes("Revenue fell to $4.0m from $5.0m, a marked improvement of $1.0m.")
    == [:flagged(:direction)]
}

test "one that goes on, or may be about something else, isn't" {
  closing = each(
    "which was an increase of 11% on 2024",
    "which was an increase of 11% year over year",
    "which was a sequential increase of 11%",
    "which was an increase of 11%, compared with the plan",
    "which was an increase of 11% from $3.6m",
    "which was an increase of 11% and a record",
    "a marked improvement of $1.0m on the forecast",
    "a price increase of 11%",
  )
  [first, second] = passage_outcomes("Revenue fell to $4.0m from $4.5m, {closing}.")[..2]
    else panic("there are two")
  expect (first, second) == (:agrees, :unchecked)
}

test "a second percentage stays unchecked" {
  closing = each("down 12%", "which was a decrease of 12%", "a marked increase of 20%")
  expect passage_outcomes("Revenue rose 12% to $4.6m from $4.1m, {closing}.")
    == [:agrees, :unchecked]
}

const openings = "which was a|which is a big|which represents a|a marked|a very welcome|a major"
const nouns = "rise|decrease|gain|deterioration"

test "a closing phrase reads as its plain form does, whether it's right or wrong" (
  picks: [u8; 4],
  start: Tenths,
  end: Tenths,
  slip: Bool,
) {
  (from, to) = (millions(start), millions(end))
  change = millions((end - start).abs() + if slip { 3 } else { 0 })
  percent = "{100 * (end - start).abs() / start}%"
  noun = pick(nouns, picks[0])
  move = pick("fell to {to} from {from}|was {to} versus {from}|improved to {to}", picks[1])
  closing = pick(
    "{noun} of {change}|{noun} of about {percent}|{percent} {noun}|{noun} of {change}, or {percent}|{noun} of {change} ({percent})",
    picks[2],
  )
  text = "Sales {move}, {pick(openings, picks[3])} {closing}. Tax was steady."
  plain = "Sales {move}, a {closing}. Tax was steady."
  expect (text, checks_in(text, :exact).map(check => (check.facts, check.outcome)))
    == (text, checks_in(plain, :exact).map(check => (check.facts, check.outcome)))
}
