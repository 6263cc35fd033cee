// Amounts that follow a move, and that the page gave no part.
import ./check { checks_in }
import ./explanation { explanation, headline }
import ./helpers { Tenths, millions, passage_outcomes, pick }

const move = "Revenue rose $0.5m, or 14%, to $4.1m"

fn card_for(text: Str) -> Text {
  check = checks_in(text, :in_long_numbers)[0]
  "{headline(check.outcome)}. {explanation(check, text)}"
}

fn is_unchecked_for(text: Str, amount: Str) -> Bool {
  card = card_for(text)
  card.starts_with("Not checked") and card.contains("“{amount}”")
}

test "a move doesn't add up if an amount that may be its start was skipped" {
  (text, amount) = each(
    ("{move} from a restated $4.6m.", "$4.6m"),
    ("{move} from Q2's $4.6m.", "$4.6m"),
    ("{move} from 4.6m.", "4.6m"),
    ("{move} (prior year: $4.6m).", "$4.6m"),
    ("Net income fell $1.0m, or 25%, to $3.0m from $(4.0m).", "$(4.0m)"),
  )
  expect is_unchecked_for(text, amount)
}

test "it still adds up beside a figure that can't be its start" {
  ending = each(
    ".",
    " across 12 stores.",
    ", or $0.41 per share.",
    ", compared with $4.6m for peers.",
    ", and costs were $3.0m.",
    " as we signed a $2.0m contract.",
  )
  expect passage_outcomes(move + ending) == [:agrees]
}

test "a warning stays a warning" {
  expect passage_outcomes("Revenue rose $0.5m, or 40%, to $4.1m from a restated $3.6m.")
    == [:flagged(:percent)]
}

const links = """
  _from|, from|_versus|, compared with|, down from|, against|, which compares with|_(|, but below|;|
  _—|_in Europe and Asia from|_in Europe, Asia, and Africa, from|_after tax from|_as reported from|
  _on a reported basis from|_as of June 30, 2026 from|_through June 30 from|_excluding FX from|
  , net of rebates, from|_when compared with|, and was short of|, or $0.41 per share, from
  """

const unknown_words = """
  a restated|Q2's|an unusually strong|what had been|2025 restated:|the previously reported|
  last year's result of|a base of|that quarter's|December 31, 2025's
  """

test "however its start is worded, a fall is flagged or has that amount named" (
  picks: [u8; 3],
  end: Tenths,
  gap: Tenths,
) {
  // Its other figures agree on a rise from half of the end.
  (to, by) = (millions(2 * end), millions(end))
  digits = millions(2 * end + gap).replace("$", "").replace("m", "")
  start = pick("$Nm|Nm|N million|USD N million|€Nm|$N-999.9m|₹N crore|$N0,0|N dollars", picks[0])
    .replace("N", digits)
  ending = "{pick(links, picks[1]).replace("_", " ")} {pick(unknown_words, picks[2])} {start}"
  text = each(
    "Revenue rose {by}, or 100%, to {to}{ending}.",
    "Revenue was {to}, up {by}, or 100%{ending} for the year.",
    "Revenue rose {by} to {to}{ending}, driven by {by} from price.",
  )
  is_flagged = passage_outcomes(text)[0] is :flagged(_)
  expect (text, is_flagged or is_unchecked_for(text, start)) == (text, true)
}

test "the amount is named wherever in the move it stands, and however it's written" {
  (text, amount) = each(
    ("Revenue rose to $4.1m from a restated $4.6m.", "$4.6m"),
    ("Revenue rose from a restated $4.6m to $4.1m, an increase of $0.5m, or 14%.", "$4.6m"),
    ("Revenue rose $0.5m, or 11%, from $4.6m to an estimated $4.1m.", "$4.1m"),
    ("Revenue was $4.1m. The increase of $0.5m, or 14%, was from a restated $4.6m.", "$4.6m"),
    ("EPS rose $0.05, or 14%, to $0.41 from a restated $0.46 per share.", "$0.46"),
    ("Backlog improved $0.5m, or 14%, to $4.1m from a restated $4.6m.", "$4.6m"),
    ("{move} from a restated $4.6m for the group.", "$4.6m"),
    ("{move} (prior year: $4.6m), driven by $0.3m from price and strong demand.", "$4.6m"),
    ("{move} (prior year: $4.6m restated), driven by $0.3m from price and demand.", "$4.6m"),
    ("{move} — versus $4,6m, driven by $0.3m from price and $0.2m from mix.", "$4,6m"),
    ("{move} from a restated 4,600,000 dollars.", "4,600,000 dollars"),
    ("Revenue rose $0.1m to $0.2m — a restated $0.3m, driven by $0.1m from price.", "$0.3m"),
    ("Revenue rose $0.1m to $0.2m from 2025 restated: $0.3m, driven by $0.1m from price.", "$0.3m"),
    ("{move}, up on Q2's $4.6m.", "$4.6m"),
    ("{move} from €4.6m.", "€4.6m"),
    ("{move} from ₩4,600.", "₩4,600"),
    ("{move} from twenty million.", "twenty million"),
  )
  expect is_unchecked_for(text, amount)
}

test "an amount doesn't count if it's tinted or left out, or follows a reason or a new subject" {
  ending = each(
    ", down from $4.8m last quarter",
    ", or 10% of group sales of $41.0m",
    ": price $0.3m, mix $0.2m, total $0.5m",
    " ($0.41 per basic and diluted share)",
    ", compared with a budget of $4.6m",
    " (net of $1.0m of rebates)",
    " (see Form 10-K)",
    " on a $2.0m contract",
    " in Q3 with $2.0m from Europe",
    " despite a $1.0m charge",
    " after a $1.0m refund",
    " in 2026 and we signed a $2.0m contract and a $1.0m lease",
    ", while costs stayed at $3.0m",
    ", and costs of $3.0m were as planned",
    ", and in Europe costs were $3.0m, versus a restated $2.9m",
    ". This was before a $1.0m refund",
  )
  expect passage_outcomes("{move}{ending}.")[0] == :agrees
}
