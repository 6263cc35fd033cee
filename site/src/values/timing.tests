import ../reading/clauses { clauses_of }
import ../reading/tokens { tokens_of }

// A period that's compared with has a "vs" before it.
fn timings(text: Str) -> List<Text> {
  tokens = tokens_of(text)
  clauses = clauses_of(tokens, text)
  periods_in(tokens, text).map(period => {
    is_compared = period.is_comparison(tokens, compared_spans(tokens, clauses), clauses)
    if is_compared { "vs {period.comparison}" } else { copy period.wording }
  })
}

test "a period has one wording wherever it stands" {
  text = each(
    "In the third quarter, revenue was $4m",
    "Third-quarter net revenue was $4m",
    "Our third quarter revenue was $4m",
    "Revenue for the third quarter was $4m",
    "Revenue rose 5% during the third quarter to $4m",
    "Revenue was $4m in the third quarter",
  )
  expect (text, timings(text)) == (text, ["third quarter"])
}

test "a period is told from what's compared with" {
  (text, found): (Str, List<Text>) = each(
    ("Last year, revenue was $8m", ["last year"]),
    ("Revenue was $8m last year", ["last year"]),
    ("Revenue was $9m, compared with $8m a year ago", ["vs last year"]),
    ("Revenue rose 5% year over year to $9m", ["vs last year"]),
    ("Revenue was $9m, up 5% on last year", ["vs last year"]),
    ("Revenue rose from $8m in 2025 to $9m in 2026", ["vs 2025", "2026"]),
    ("Revenue was $9m (2025: $8m)", ["vs 2025"]),
    ("Revenue rose to $9m from $8m for the six months", ["six month"]),
    ("Revenue was $9m over the six months", ["six month"]),
    ("As of June 30, 2026, cash was $9m versus $8m at year end", ["june 30 2026", "vs year end"]),
    ("Year-to-date revenue was $9m", ["year to date"]),
  )
  expect (text, timings(text)) == (text, found)
}

test "some words only look like a period" {
  text = each(
    "Rent was $4m a month",
    "Revenue was $4m, a record quarter",
    "Revenue may rise to $4m",
    "Annual recurring revenue was $4m",
    "Days sales outstanding were 40",
    "Revenue rose to $4m on strong December sales",
  )
  expect (text, timings(text)) == (text, [])
}
