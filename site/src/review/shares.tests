import ./helpers { Tenths, millions, pick }
import ./tie_out { tie_out_of }

fn fits(text: Str) -> List<Fit> {
  tie_out_of(text, :in_long_numbers).shares.map(check => check.fit)
}

test "a share adds up just when rounding allows it, whichever paragraph comes first" {
  (percent, fit) =
    each((41, Fit.off), (42, Fit.agrees), (45, Fit.agrees), (46, Fit.off), (53, Fit.off))
  revenue = "Revenue rose to $4.6m from $4.1m."
  profit = "Gross profit was $2.0m, or {percent}% of revenue."
  expect fits(each("{revenue}\n\n{profit}", "{profit}\n\n{revenue}")) == [fit]
}

test "a share is held to its own section and period" {
  (later, fit) = each(
    ("Revenue for the six months was $19.0m. SG&A was $3.8m, or 20% of revenue.", Fit.lacks_amount),
    ("In Europe, revenue was $2.0m. Gross profit was $1.0m, or 50% of revenue.", Fit.agrees),
    ("Gross profit\n\nGross profit was $4.0m, or 50% of revenue.", Fit.off),
    ("Europe\n\nGross profit was $4.0m, or 50% of revenue.", Fit.lacks_amount),
  )
  expect fits("Revenue was $10.0m.\n\n{later}") == [fit]
}

test "each way to give a share is checked" {
  (text, fit) = each(
    ("Operating income was $22.4m on revenue of $164.2m, a margin of 15.6%.", Fit.off),
    ("Revenue was $50.0m. Net loss was $(5.0)m, or 10% of revenue.", Fit.agrees),
    ("Revenue was $50.0m. Net income was $(5.0)m. Net margin was (10)%.", Fit.agrees),
    ("Revenue was $50.0m. R&D was $5.0m. R&D as a percentage of revenue was 14%.", Fit.off),
    ("Net sales were $50.0m. EBITDA was $5.0m. EBITDA margin was 14%.", Fit.off),
    ("Net sales were $50.0m. EBITDA was $5.0m. Adjusted EBITDA margin was 14%.", Fit.lacks_amount),
  )
  expect fits(text) == [fit]
}

test "a compared margin isn't checked if there's more than one comparison" {
  expect fits(
    "Revenue rose to $10.0m from $8.0m a year ago. Gross profit was $4.0m against a budget of $4.5m. Gross margin was 40%, compared with 35%."
  ) == [:agrees, :lacks_amount]
}

test "it isn't checked if the base could be zero" {
  expect fits("Revenue was {each("$0m", "under $5m")}. Tax was $9m, or 1% of revenue.")
    == [:base_may_be_zero]
}

test "it has to fit all the values that agree, but only one of those that clash" {
  share = "Tax was $1.00m, or 21.5% of revenue."
  expect fits("Revenue was $5m. {share}") == [:agrees]
  expect fits("Revenue was $5m. {share} Revenue was $5.2m.") == [:off]
  expect fits("Revenue was $4.65m. {share} Revenue was $5.2m.") == [:agrees]
  expect fits("Revenue was $4.0m. {share} Revenue was $5.2m.") == [:off]
}

// The model tries the corners of the two ranges, in twentieths of a million.
test "matches a search of the unrounded amounts" (
  part: Tenths,
  base: Tenths,
  slip: i8,
  wording: u8,
) {
  tenths = max(0, 1000 * part / base + slip / 8)
  var percents = List<F64>()
  for top in [2 * part - 1, 2 * part + 1] {
    for bottom in [2 * base - 1, 2 * base + 1] { percents.push(F64(2000 * top) / F64(bottom)) }
  }

  is_reached =
    percents.any(p => p >= F64(2 * tenths - 1)) and percents.any(p => p <= F64(2 * tenths + 1))
  said = pick(
    ", or <P> of revenue|, a margin of <P>|. Gross margin was <P>|. Gross profit as a share of revenue was <P>",
    wording,
  ).replace("<P>", "{tenths / 10}.{tenths % 10}%")
  text = "Gross profit was {each("", "-")}{millions(part)}{said}.\n\nRevenue was {millions(base)}."
  expect (text, fits(text)) == (text, [if is_reached { Fit.agrees } else { Fit.off }])
}

test "the largest and smallest figures are checked" (picks: [u8; 6]) {
  hedges = "|about|more than|less than"
  amounts = "$0.00001|-$3|$0 trillion|$1,000 trillion|-$1,000 trillion|$999,999,999,999,999.999"
  part = "{pick(hedges, picks[0])} {pick(amounts, picks[1])}"
  base = "{pick(hedges, picks[2])} {pick(amounts, picks[3])}"
  percent = "{pick(hedges, picks[4])} {pick("0%|0.00001%|100,000%|-100,000%", picks[5])}"
  expect fits("Revenue was {base}. Tax was {part}, or {percent} of revenue.") is [fit]
    and fit != :lacks_amount
}
