// Dates that stand between a move's figures.
import ./better_or_worse { outcomes }
import ./check { checks_in }

// The words of the start and the end, in a text that has just one statement.
fn levels(text: Str) -> List<Text> {
  [check] = checks_in(text, :in_long_numbers) else return []
  [check.statement.start, check.statement.end].filter_map(level => level?.span.text_in(text))
}

test "a fall with a date between its figures isn't a rise" {
  (text, start, end) = each(
    (
      "Cash rose $2.0m, or 17%, to $10.0m at June 30, 2026 from $12.0m at December 31, 2025.",
      "$12.0m",
      "$10.0m",
    ),
    (
      "Revenue rose $0.5m, or 11%, from $4.6m for the year ended December 31, 2025 to $4.1m for the year ended December 31, 2026.",
      "$4.6m",
      "$4.1m",
    ),
    ("Cash rose from $10.0m at Dec. 31, 2025 to $8.0m at June 30, 2026.", "$10.0m", "$8.0m"),
    ("Cash rose to $10.0m as of June 30 from $12.0m.", "$12.0m", "$10.0m"),
    ("Cash rose to $10.0m as of 30 June from $12.0m.", "$12.0m", "$10.0m"),
  )
  expect outcomes(text) == [:flagged(:direction)]
  expect levels(text) == [start, end]
  expect outcomes(text.replace("rose", "fell")) == [:agrees]
}
