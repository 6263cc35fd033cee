import ./helpers { Tenths, millions }

fn statuses(text: Str) -> List<Status> {
  findings_in(text, :in_long_numbers).map(finding => finding.status())
}

test "a figure that's about something else doesn't get a true sentence flagged" {
  text = each(
    "Revenue rose 12% year over year to $4.6m, up from $4.5m in Q2.",
    "Revenue rose 12% to $4.6m versus analysts' estimates of $4.5m.",
    "Revenue rose 12% to $4.6m vs. $4.5m expected.",
    "Revenue rose 12% to $4.6m, against costs of $3.0m.",
    "Revenue rose to $4.6m from $4.1m, down 3% in Europe.",
    "Profit rose to $5.0m from $4.0m on a 3% decline in costs.",
    "Profit rose to $5.0m from $4.0m on sales up 5%.",
    "Profit rose $1.0m to $5.0m from a $2.0m increase in sales.",
    "Sales grew at 5%, compared with 8% last year.",
    "Sales rose 5% to $4.6m, down from 8% growth last year.",
    "Revenue rose $0.5m due to the acquisition of Acme for $20m.",
    "Interest rose $0.5m due to a $10m increase in borrowings.",
    "Profit rose 12%, driven by a 150 basis point improvement in gross margin.",
    "Sales rose $0.5m, due to $0.3m from price and $0.2m from mix. Europe contributed $1.2m.",
    "Sales rose $5m, driven by $3m from price and $2m from selling 400 items.",
    "Sales rose $50m, driven by three items: pricing $40m, volume $20m and FX ($10m).",
  )
  expect not statuses(text).is_empty() and not statuses(text).has(:flagged)
}

test "less usual wording is checked too" {
  (before, right, wrong, after) = each(
    ("Revenue rose from $4.1m to $4.6m, or ", "12%", "20%", "."),
    ("Revenue went from $4.1m to $4.6m, a ", "12%", "20%", " gain."),
    ("Higher prices lifted revenue ", "12%", "20%", " to $4.6m from $4.1m."),
    ("We expect revenue to increase ", "12%", "20%", " to $4.6m from $4.1m."),
    ("Revenue was $4.6m, up ", "12%", "20%", " over the prior year's $4.1m."),
    ("Revenue was $4.6m, up 12% on last year but down ", "4%", "20%", " from $4.8m in Q2."),
    ("We ", "reduced", "raised", " debt to $2.0m from $2.5m."),
    ("The loss before income taxes ", "widened", "narrowed", " to $5m from a loss of $3m."),
  )
  expect statuses("{before}{right}{after}").last() == some(:agrees)
  expect statuses("{before}{wrong}{after}").last() == some(:flagged)
}

test "part of a figure isn't taken for the whole of it" {
  text = each(
    "Sales rose to $1.2 bil from $900 mil.",
    "Sales rose to ₹1.2 crore from ₹90 lakh.",
    "Sales rose 20% to €1 200 from €999.",
    "Sales rose twenty-five percent to $5.0m from $4.0m.",
    "Margin rose 1% point to 41.0% from 40.0%.",
  )
  expect not statuses(text).has(:flagged)
}

test "a figure isn't taken for the move just because it follows the verb" {
  text = each(
    "Sales rose to an estimated $4.6m from $4.1m, up 12%.",
    "Sales rose 1% per month to $4.6m from $4.1m.",
    "Sales rose 12% in local currency to $4.6m from $4.3m.",
    "Costs rose 2% of sales to $4.6m from $4.1m.",
  )
  expect not statuses(text).has(:flagged)
}

test "no word before a start or an end gets a true sentence flagged" (
  letters: [u8; 6],
  low: Tenths,
) {
  word = letters.map(letter => "{Char('a' + letter % 26)}").join("")
  (start, end) = (millions(4 * low), millions(5 * low))
  move = each(
    "to an {word} {end} from {start}",
    "from the {word} {start} to {end}",
    "to {word}{end} from {start}",
    "to {end} from {word} {start}",
  )
  expect not statuses("Sales rose {move}, up 25%.").has(:flagged)
}

test "a percentage that's of something else isn't held to the start and the end" (low: Tenths) {
  basis = each(
    "a month",
    "per quarter",
    "per store",
    "on average",
    "of sales",
    "in local currency",
    "on an adjusted basis",
    "on a comparable basis",
  )
  move = "to {millions(5 * low)} from {millions(4 * low)}"
  expect statuses("Costs rose 2% {basis} {move}.") == [:agrees]
  expect statuses("Costs fell 2% {basis} {move}.") == [:flagged]
}

test "a period that's compared with doesn't let a percentage off" {
  period = each("from a month ago", "on a quarter earlier", "on last year")
  expect statuses("Sales rose 20% {period} to $4.6m from $4.1m.") == [:flagged]
}
